// Checks rules on random plans and logs, with no model of what the answers should be. So a mistake
// that the library shares with model.tests can still show here.
import random
import ./events { Action, Attendance, Event }
import ./fleet { Fleet }
import ./log_search { attended, held_at, is_aboard, is_accepted, is_drill, with_on_time }
import ./plan { Name }
import ./random_logs { Mix, drills, random_events, random_plan, vessels }
import ./roster { Forecast }
import ./samples { day, drill }

// Even the order of each list has to match, since the library's users can see it.
fn expect_same_answers(late: Fleet, timely: Fleet, at: Moment) {
  expect late.training.latest == timely.training.latest
  for vessel in vessels {
    expect late.readiness(vessel, at) == timely.readiness(vessel, at)
    expect late.standings(vessel) == timely.standings(vessel)
    for name in drills {
      expect late.tally(vessel, name) == timely.tally(vessel, name)
    }
  }
}

fn has_missed(log: [Event], vessel: Name, name: Name, person: Name) -> Bool {
  for index, event in log {
    if is_drill(event, vessel, name)
        and is_aboard(log[..index], vessel, person)
        and not attended(log, index, name, person) {
      return true
    }
  }

  false
}

// Each event has its own time, so that `held` says just where a drill was.
test "once its sheets are in, a fleet has the answers that it would with none late" (
  seed: u32,
  is_in_order: Bool,
) {
  var rng = random.new(seed)
  plan = random_plan(edit rng)
  var timely = Fleet.new(plan), late = Fleet.new(plan), waiting = List<(Event, List<Name>)>()
  hourly = Mix { vessels: ["Skua", "Tern"], pauses: [1h] }
  for hour, event in random_events(edit rng, day(0) - 1h, 400, hourly) {
    if hour < 200 {
      uncredited = timely.record(event) catch _ { continue }
      if event.action is :drill(_) {
        waiting.push((event, uncredited))
      } else {
        _ = late.record(event)
      }
    }

    if waiting.is_empty() or (hour < 200 and rng.below(4) > 0) { continue }
    (held, uncredited) = waiting.remove(if is_in_order { 0 } else { rng.below(waiting.size) })
    :drill(sheet) = held.action else panic("only drills wait")
    action = Action.drill(Attendance { ..sheet, held: held.at })
    expect late.record(Event { at: event.at, vessel: held.vessel, action }) == uncredited
  }

  expect_same_answers(late, timely, day(0) + 400h)
}

// Many events share a time, so it covers the ties.
test "after each late sheet, a fleet answers as if they had all been entered on time" (seed: u32) {
  var rng = random.new(seed)
  plan = random_plan(edit rng)
  var late = Fleet.new(plan), log = List<Event>()
  mix = Mix { has_extra_sailings: true, has_late_sheets: true }
  for event in random_events(edit rng, day(0), 200, mix) {
    _ = late.record(event) catch _ { continue }
    log = with_on_time(log, event)
    if held_at(event) == event.at { continue }

    var timely = Fleet.new(plan)
    for each in log { _ = timely.record(each) }
    expect_same_answers(late, timely, event.at)
  }
}

// This only looks for the drill that an absentee is said to have missed.
test "an absentee was aboard for a drill, and isn't on its sheet" (seed: u32) {
  var rng = random.new(seed)
  var fleet = Fleet.new(random_plan(edit rng)), log = List<Event>()
  mix = Mix { has_extra_sailings: true, has_late_sheets: true }
  for event in random_events(edit rng, day(0), 200, mix) {
    _ = fleet.record(event) catch _ { continue }
    log = with_on_time(log, event)
    for due in fleet.readiness(event.vessel, event.at).due {
      for call in due.calls.filter(each => each.reason is :absentee) {
        expect has_missed(log, event.vessel, due.drill, call.person)
      }
    }
  }
}

// This only holds a fleet to what it said when the ferry sailed.
test "only attending lets off a newcomer whom a ferry has sailed with" (seed: u32) {
  var rng = random.new(seed)
  plan = random_plan(edit rng)
  var fleet = Fleet.new(plan), log = List<Event>(), owed = Map<(Name, Name), Moment>()
  mix = Mix { vessels: ["Skua", "Skua", "Skua", "Tern"] }
  for event in random_events(edit rng, day(0), 200, mix) {
    if not is_accepted(plan, log, event) { continue }
    _ = fleet.record(event)
    log.push(event)

    needs = Set.of(fleet.standings("Skua").map(each => (each.drill, each.person)))
    owed.retain(
      ((name, person), _) => not (is_drill(event, "Skua", name)
        and attended(log, log.size - 1, name, person)
        and needs.has((name, person)))
    )

    for (name, person), _ in owed {
      expect fleet.tally("Skua", name).newcomers.has(person) == needs.has((name, person))
    }

    for due in fleet.readiness("Skua", event.at).due {
      for call in due.calls.filter(each => each.reason is :newcomer) {
        key = (due.drill, call.person)
        if owed.get(key) is some(deadline) { expect call.deadline == deadline }
        if event.vessel == "Skua" and event.action is :sail { owed[key] = call.deadline }
      }
    }
  }
}

// This gets the whole answer first, and then acts on it with a real fleet.
test "each booking is needed, and with them every sailing that isn't stopped may go" (
  seed: u32,
  has_late_sheets: Bool,
) {
  var rng = random.new(seed)
  var fleet = Fleet.new(random_plan(edit rng))
  asked: Name? = vessels.get(rng.below(2 * vessels.size))
  var forecast = Forecast.new(fleet, day(0), asked), roster = List<(Event, Bool)>()
  mix = Mix { has_extra_sailings: true, has_late_sheets }
  for event in random_events(edit rng, day(1), 200, mix) {
    shown_so_far = forecast.sailings.size
    _ = forecast.follow(event) catch _ { continue }
    roster.push((event, forecast.sailings.size > shown_so_far))
  }

  var shown = copy forecast.sailings
  for (event, is_shown) in roster {
    Event { at, vessel, action } = event
    var is_stopped = false
    if is_shown {
      sailing = shown.remove(0)
      is_stopped = sailing.is_stopped()
      for booking in sailing.bookings {
        name = booking.due.drill
        expect fleet.readiness(vessel, at).due_before_departure().any(due => due.drill == name)
        expect fleet.record(Event { at, vessel, action: drill(name, booking.attendees) }) == []
      }
    }

    _ = fleet.record(event)
    if action is :sail and (asked is none or asked == vessel) {
      expect fleet.readiness(vessel, at).may_sail() == not is_stopped
      expect fleet.readiness(vessel, at).due_before_departure().is_empty()
    }
  }
}
