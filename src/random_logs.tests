// Draws random plans and logs, for model.tests and properties.tests.
import random
import ./events { Action, Attendance, Event }
import ./plan { Drill, Name, Plan, Threshold, TurnoverRule, Vessel }
import ./samples { assign, drill, join, leave, swap_duties }

pub const people: List<Name> = ["Ann", "Bo", "Cy", "Di", "Ed"]  // These are in order of name.
pub const vessels: List<Name> = ["Skua", "Tern", "Otter"]
pub const drills: List<Name> = ["fire", "boat"]
const all_duties: List<Name> = ["coxswain", "hose"]

// How a log's events are drawn. Each item of a list is as likely as any other.
pub data Mix {
  vessels: List<Name> = ["Skua", "Skua", "Skua", "Tern", "Tern", "Otter"],
  // These add up to the plan's limits exactly, so ties are common.
  pauses: List<Duration> = [0h, 0h, 0h, 0h, 0h, 0h, 12h, 12h, 24h, 336h],
  has_extra_sailings: Bool = false,
  has_late_sheets: Bool = false,
}

// Events in order of time, many of which would be refused.
pub fn random_events(edit rng: random.Rng, from: Moment, count: Size, mix: Mix) -> List<Event> {
  var events = List<Event>(), now = from
  for _ in 0..count {
    now += mix.pauses[rng.below(mix.pauses.size)]
    is_extra = mix.has_extra_sailings and rng.below(4) == 0
    action: Action = if is_extra { :sail } else { random_action(edit rng) }
    event = Event { at: now, vessel: mix.vessels[rng.below(mix.vessels.size)], action }
    events.push(if mix.has_late_sheets { with_random_held(edit rng, event) } else { event })
  }

  events
}

fn random_rule(edit rng: random.Rng) -> TurnoverRule? {
  thresholds: List<Threshold> = [
    :percent(0),
    :percent(25),
    :percent(33),
    :percent(50),
    :percent(99),
    :people(0),
    :people(1),
    :people(2),
  ]
  above = thresholds.get(rng.below(thresholds.size + 2)) else return none
  TurnoverRule { above, grace_hours: 12 * rng.below(4) }
}

// Skua has every duty, so that no drill names one that the fleet lacks.
pub fn random_plan(edit rng: random.Rng) -> Plan {
  var plan = Plan { vessels: Map(), drills: Map(), lookahead_hours: [0, 12, 48, 720][rng.below(4)] }
  classes: List<Name?> = [none, "Seabird", "Seabird", "Seal"]
  for vessel in vessels {
    posts = all_duties.filter(_ => vessel == "Skua" or rng.below(4) > 0)
    plan.vessels[vessel] = Vessel {
      class: classes[rng.below(classes.size)],
      duties: Map.of(posts, duty => (duty, [0, 0, 1, 1, 2][rng.below(5)])),
    }
  }

  for name in drills {
    exercised = all_duties.filter(_ => rng.below(2) == 0)
    plan.drills[name] = Drill {
      interval_days: [1, 2, 14, 90][rng.below(4)],
      all_hands: exercised.is_empty() or rng.below(3) == 0,
      duties: Set.of(exercised),
      credits_sisters: rng.below(2) == 0,
      turnover: random_rule(edit rng),
    }
  }

  plan
}

// Steps are drawn at random here, since a generated list is mostly short and mostly refused.
fn random_action(edit rng: random.Rng) -> Action {
  person = people[rng.below(people.size)]
  posted = all_duties.filter(_ => rng.below(2) == 0)
  match rng.below(12) {
    0..=2 => join(person, posted)
    3 => leave(person)
    4 => assign(person, posted)
    5 => swap_duties(person, people[rng.below(people.size)])
    6 | 7 => drill(drills[rng.below(2)], people)
    8 | 9 => drill(drills[rng.below(2)], people.filter(_ => rng.below(2) == 0))
    else => :sail
  }
}

// Makes some drills' sheets late, and has a few say that they're held as or after they're entered.
fn with_random_held(edit rng: random.Rng, event: Event) -> Event {
  :drill(sheet) = event.action else return event
  delays = [-12h, 0h, 12h, 12h, 24h, 48h, 336h, 720h]
  delay = delays.get(rng.below(delays.size + 4)) else return event
  Event { ..event, action: :drill(Attendance { ..sheet, held: event.at - delay }) }
}
