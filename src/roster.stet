// Looks ahead through a roster of planned events, and books the drills that its sailings will need.

pub module

import ./events { Attendance, Event, Refusal }
import ./fleet { Fleet }
import ./plan { Name }
import ./readiness { Due, Readiness }

// A planned sailing that couldn't leave as it stood. `readiness` has what would stop it without its
// bookings, which are in the plan's order.
pub data Sailing { readiness: Readiness, bookings: List<Booking> }

// A drill to hold just before a sailing. `due` has only the calls that would stop the ferry. The
// attendees are everyone aboard whom the drill is for, in order of name.
pub data Booking { due: Due, attendees: List<Name> }

// What a roster needs, as far as it has been followed.
pub type Forecast {
  // This is a private copy, so that no planned or booked drill can pass for a real one.
  fleet: Fleet,
  latest: Moment? = none,  // The time of the roster's last event, even if that was skipped.
  pub readonly start: Moment,
  pub readonly vessel: Name?,  // The one that's asked about, or none for them all.
  pub readonly sailing_count: Int = 0,
  // Those that are stopped or need a drill, in the roster's order.
  pub readonly sailings: List<Sailing> = [],
}

// Looks ahead from `start`, by the fleet's events so far, none of which may be later than it.
pub fn Forecast.new(take fleet: Fleet, start: Moment, vessel: Name? = none) -> Forecast
    fails Refusal {
  if vessel is some(name) and not fleet.plan.vessels.has(name) { fail Refusal.unknown_vessel(name) }
  if fleet.latest is some(latest) and start < latest { fail Refusal.too_early(latest) }
  Forecast { fleet, start, vessel }
}

// Takes the roster's next event. One that isn't after the start only has to be in order of time.
//
// Returns the names on a drill's attendance that get no credit because they won't be aboard.
pub fn Forecast.follow(edit self, event: Event) -> List<Name> fails Refusal {
  var uncredited = List<Name>()
  if event.at > @start {
    if event.action is :sail and @asks_about(event.vessel) { @book(event.vessel, event.at) }
    uncredited = @fleet.record(event)
  } else if @latest is some(latest) and event.at < latest {
    fail Refusal.too_early(latest)
  }

  @latest = event.at
  uncredited
}

pub fn Forecast.booking_count(self) -> Int { @sailings.sum(sailing => sailing.bookings.size) }
pub fn Forecast.stopped_count(self) -> Int { @sailings.count(sailing => sailing.is_stopped()) }

// Nobody is aboard or a duty is unfilled, which no drill mends.
pub fn Sailing.is_stopped(self) -> Bool {
  @readiness.crew_size == 0 or not @readiness.vacancies.is_empty()
}

fn Forecast.asks_about(self, vessel: Name) -> Bool { @vessel is none or @vessel == vessel }

// Judges a sailing, and holds each drill that would stop it.
fn Forecast.book(edit self, vessel: Name, at: Moment) {
  readiness = @fleet.obstacles(vessel, at)
  bookings = readiness.due.map(due => booking_for(due, @fleet, vessel))
  for booking in bookings {
    held = Attendance { drill: booking.due.drill, attendees: Set.of(booking.attendees) }
    _ = @fleet.record(Event { at, vessel, action: :drill(held) })
  }

  @sailing_count += 1
  if not readiness.may_sail() { @sailings.push(Sailing { readiness, bookings }) }
}

fn booking_for(due: Due, fleet: Fleet, vessel: Name) -> Booking {
  crew = fleet.crews[vessel]
  drill = fleet.plan.drills[due.drill]
  Booking {
    due,
    attendees: crew.duties.keys().filter(person => crew.takes_part(drill, person)).sorted(),
  }
}
