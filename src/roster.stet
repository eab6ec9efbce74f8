// Looks ahead through a roster of planned events, and books the drills that its sailings will need.

pub module

import ./events { Attendance, Event, Refusal, is_before_end_of_time, is_too_early }
import ./fleet { Fleet }
import ./plan { Name }
import ./readiness { Due, Readiness }

// A planned sailing that couldn't leave as it stood. `readiness` has what would stop it without its
// bookings, which are in the plan's order.
pub data Sailing { readiness: Readiness, bookings: List<Booking> }

// A drill to hold just before a sailing. `due` has only the calls that would stop the ferry. The
// attendees are everyone aboard whom the drill is for, in order of name.
pub data Booking { due: Due, attendees: List<Name> }

// What a roster needs, as far as it has been followed.
pub type Forecast {
  // This is a private copy, so that no planned or booked drill can pass for a real one.
  fleet: Fleet,
  latest: Moment? = none,  // The time of the roster's last event, even if that was skipped.
  pub readonly start: Moment,
  pub readonly vessel: Name?,  // The one that's asked about, or none for them all.
  pub readonly sailing_count: Int = 0,
  // Those that are stopped or need a drill, in the roster's order.
  pub readonly sailings: List<Sailing> = [],
}

// Looks ahead from `start`, by the fleet's events so far, none of which may be later than it.
pub fn Forecast.new(take fleet: Fleet, start: Moment, vessel: Name? = none) -> Forecast
    fails Refusal {
  claim fails
    == ((vessel is some(name) and not fleet.plan.vessels.has(name))
      or is_too_early(start, fleet.latest))

  // A forecast starts from the fleet as it is, with nothing counted or booked.
  claim if succeeds { identical(result, Forecast { fleet, start, vessel }) }

  if vessel is some(name) and not fleet.plan.vessels.has(name) { fail Refusal.unknown_vessel(name) }
  if fleet.latest is some(latest) and start < latest { fail Refusal.too_early(latest) }
  Forecast { fleet, start, vessel }
}

// Takes the roster's next event. One that isn't after the start only has to be in order of time,
// and not be a drill that's held after it's entered.
//
// Returns the names on a drill's attendance that get no credit because they won't be aboard.
pub fn Forecast.follow(edit self, event: Event) -> List<Name> fails Refusal {
  spec is_counted = event.at > old @start
  spec is_judged =
    is_counted and event.action is :sail and (old @vessel is none or old @vessel == event.vessel)

  // An event after the start is refused exactly when the log would refuse it, and then changes
  // nothing.
  claim succeeds
    == if is_counted {
      (old @fleet).accepts(event)
    } else {
      not is_too_early(event.at, old @latest) and not event.is_held_after_entry()
    }

  claim if fails { identical(self, old self) } else { @latest == event.at }
  claim @start == old @start and @vessel == old @vessel

  // The private fleet is just what a real one would be, if it held the bookings and then took the
  // event.
  claim if not is_counted { identical(@fleet, old @fleet) }
  claim if succeeds and is_counted {
    spec bookings = @bookings_since(old self)
    identical(@fleet, after(after_drills(old @fleet, bookings, event.vessel, event.at), event))
  }

  // Only a sailing that's asked about adds to the answer.
  claim if succeeds and is_judged {
    @judges(old self, event.vessel, event.at)
  } else {
    identical(@sailings, old @sailings) and @sailing_count == old @sailing_count
  }

  // With its bookings held, it passes the ordinary check as it leaves, unless it's shown as
  // stopped.
  claim if succeeds and is_judged and is_before_end_of_time(event.at) {
    @fleet.readiness(event.vessel, event.at).may_sail()
      == not @sailings[old @sailings.size..].any(sailing => sailing.is_stopped())
  }

  var uncredited = List<Name>()
  event.check_held()
  if event.at > @start {
    if event.action is :sail and @asks_about(event.vessel) { @book(event.vessel, event.at) }
    uncredited = @fleet.record(event)
  } else if @latest is some(latest) and event.at < latest {
    fail Refusal.too_early(latest)
  }

  @latest = event.at
  uncredited
}

pub fn Forecast.booking_count(self) -> Int { @sailings.sum(sailing => sailing.bookings.size) }
pub fn Forecast.stopped_count(self) -> Int { @sailings.count(sailing => sailing.is_stopped()) }

// Nobody is aboard or a duty is unfilled, which no drill mends.
pub fn Sailing.is_stopped(self) -> Bool {
  @readiness.crew_size == 0 or not @readiness.vacancies.is_empty()
}

fn Forecast.asks_about(self, vessel: Name) -> Bool { @vessel is none or @vessel == vessel }

spec fn Forecast.bookings_since(self, before: Forecast) -> [Booking] {
  if @sailings.size > before.sailings.size { @sailings[before.sailings.size].bookings } else { [] }
}

// For claims, which can't edit a fleet.
fn after(take fleet: Fleet, event: Event) -> Fleet {
  _ = fleet.record(event) catch _ {}
  fleet
}

spec fn after_drills(fleet: Fleet, bookings: [Booking], vessel: Name, at: Moment) -> Fleet {
  last = bookings.last() else return fleet
  sheet = Attendance { drill: last.due.drill, attendees: Set.of(last.attendees) }
  before = after_drills(fleet, bookings[..bookings.size - 1], vessel, at)
  after(before, Event { at, vessel, action: :drill(sheet) })
}

// The answer is as it was before, but for one more sailing, which is shown unless it may just
// leave.
spec fn Forecast.judges(self, before: Forecast, vessel: Name, at: Moment) -> Bool {
  fleet = before.fleet
  is_ready = fleet.is_manned(vessel)
    and every name, _ in fleet.plan.drills { not fleet.is_stopped_by(vessel, name, at) }
  @sailing_count == before.sailing_count + 1
    and if is_ready {
      identical(@sailings, before.sailings)
    } else {
      @sailings.last() is some(sailing)
        and identical(@sailings, before.sailings + [sailing])
        and sailing.describes(fleet, vessel, at)
    }
}

// It's stopped exactly when the vessel isn't manned. It books exactly the drills that would stop
// it, each for everyone aboard whom it's for.
spec fn Sailing.describes(self, fleet: Fleet, vessel: Name, at: Moment) -> Bool {
  @readiness.vessel == vessel
    and @readiness.departure == at
    and @is_stopped() == not fleet.is_manned(vessel)
    and (every booking in @bookings { booking.is_needed(fleet, vessel, at) })
    and every name, _ in fleet.plan.drills {
      if fleet.is_stopped_by(vessel, name, at) {
        any booking in @bookings { booking.due.drill == name }
      }
    }
}

spec fn Booking.is_needed(self, fleet: Fleet, vessel: Name, at: Moment) -> Bool {
  fleet.plan.drills.get(@due.drill) is some(drill)
    and fleet.is_stopped_by(vessel, @due.drill, at)
    and @attendees.size > 0
    and every person: Name {
      @attendees.has(person) == fleet.crews[vessel].takes_part(drill, person)
    }
}

// Judges a sailing, and holds each drill that would stop it.
fn Forecast.book(edit self, vessel: Name, at: Moment) {
  spec sailing = Event { at, vessel, action: :sail }
  claim succeeds == (old @fleet).accepts(sailing)
  claim if fails { identical(self, old self) }
  claim @start == old @start and @vessel == old @vessel
  claim if succeeds {
    @judges(old self, vessel, at)
      and identical(@fleet, after_drills(old @fleet, @bookings_since(old self), vessel, at))
      and @fleet.accepts(sailing)
      and identical(@fleet.plan, old @fleet.plan)
      and identical(@fleet.crews, old @fleet.crews)
  }

  claim if succeeds and is_before_end_of_time(at) {
    every name, _ in @fleet.plan.drills { not @fleet.is_stopped_by(vessel, name, at) }
  }

  readiness = @fleet.obstacles(vessel, at)
  prove every due in readiness.due {
    due.calls.size > 0
      and @fleet.crews[vessel].takes_part(@fleet.plan.drills[due.drill], due.calls[0].person)
  }

  bookings = readiness.due.map(due => booking_for(due, @fleet, vessel))
  hold(edit @fleet, bookings, vessel, at)
  @sailing_count += 1
  if not readiness.may_sail() { @sailings.push(Sailing { readiness, bookings }) }
}

fn hold(edit fleet: Fleet, bookings: [Booking], vessel: Name, at: Moment) {
  spec sailing = Event { at, vessel, action: :sail }
  proved require fleet.accepts(sailing)
  proved require every booking in bookings { booking.is_needed(fleet, vessel, at) }

  claim succeeds and fleet.accepts(sailing)
  claim identical(fleet, after_drills(old fleet, bookings, vessel, at))
  claim identical(fleet.plan, old fleet.plan) and identical(fleet.crews, old fleet.crews)
  claim every name, _ in fleet.plan.drills {
    if is_before_end_of_time(at) {
      fleet.is_stopped_by(vessel, name, at)
        == ((old fleet).is_stopped_by(vessel, name, at)
          and not bookings.any(booking => booking.due.drill == name))
    }
  }

  for index, booking in bookings {
    invariant fleet.accepts(sailing)
    invariant identical(fleet, after_drills(old fleet, bookings[..index], vessel, at))
    invariant identical(fleet.plan, old fleet.plan) and identical(fleet.crews, old fleet.crews)
    invariant every name, _ in fleet.plan.drills {
      if is_before_end_of_time(at) {
        fleet.is_stopped_by(vessel, name, at)
          == ((old fleet).is_stopped_by(vessel, name, at)
            and not bookings[..index].any(each => each.due.drill == name))
      }
    }

    sheet = Attendance { drill: booking.due.drill, attendees: Set.of(booking.attendees) }
    prove sheet.attendees.has(booking.attendees[0])
    spec before = fleet
    _ = fleet.record(Event { at, vessel, action: :drill(sheet) })

    // The drill no longer stops the ferry, and the others are as they were.
    prove every name, _ in fleet.plan.drills {
      if is_before_end_of_time(at) {
        fleet.is_stopped_by(vessel, name, at)
          == (before.is_stopped_by(vessel, name, at) and name != booking.due.drill)
      }
    }
  }
}

fn booking_for(due: Due, fleet: Fleet, vessel: Name) -> Booking {
  claim identical(result.due, due)
  claim every person: Name {
    result.attendees.has(person)
      == fleet.crews[vessel].takes_part(fleet.plan.drills[due.drill], person)
  }

  claim result.attendees.is_sorted()
  claim every call in due.calls {
    if fleet.crews[vessel].takes_part(fleet.plan.drills[due.drill], call.person) {
      result.attendees.size > 0
    }
  }

  crew = fleet.crews[vessel]
  drill = fleet.plan.drills[due.drill]
  Booking {
    due,
    attendees: crew.duties.keys().filter(person => crew.takes_part(drill, person)).sorted(),
  }
}
