// Compares a Fleet with a slow model, which keeps only the log and searches it for every answer.
import random
import ./crew { Role }
import ./events { Action, Event }
import ./fleet { Fleet }
import ./plan { Name }
import ./readiness { Call }
import ./samples { assign, day, drill, join, leave, sample_plan, swap_duties }

const people: List<Name> = ["Ann", "Bo", "Cy", "Di", "Ed"]
const vessels: List<Name> = ["Skua", "Tern", "Otter"]
const drills: List<Name> = ["fire", "boat"]

// The duties that a person holds on a vessel after these events, or none if they aren't aboard.
fn duties(log: [Event], vessel: Name, person: Name) -> Set<Name>? {
  for index, event in reverse log {
    if event.vessel != vessel { continue }
    match event.action {
      :join(posting) | :assign(posting) if posting.person == person => return posting.duties
      :leave(leaving) if leaving.person == person => return none
      :swap(pair) if pair.person == person => return duties(log[..index], vessel, pair.other)
      :swap(pair) if pair.other == person => return duties(log[..index], vessel, pair.person)
      else => {}
    }
  }

  none
}

fn is_aboard(log: [Event], vessel: Name, person: Name) -> Bool {
  duties(log, vessel, person) is not none
}

fn holds(log: [Event], vessel: Name, person: Name, duty: Name) -> Bool {
  duties(log, vessel, person) is some(held) and held.has(duty)
}

fn is_accepted(log: [Event], event: Event) -> Bool {
  vessel = event.vessel
  match event.action {
    :join(posting) | :assign(posting) if vessel == "Otter" and posting.duties.has("coxswain") =>
      false
    :join(posting) => not vessels.any(other => is_aboard(log, other, posting.person))
    :assign(posting) => is_aboard(log, vessel, posting.person)
    :leave(leaving) => is_aboard(log, vessel, leaving.person)
    :swap(pair) => is_aboard(log, vessel, pair.person) and is_aboard(log, vessel, pair.other)
    :drill(held) => held.attendees.any(person => is_aboard(log, vessel, person))
    :sail => true
  }
}

// What the sample plan asks of a person.
fn roles(log: [Event], vessel: Name, name: Name, person: Name) -> List<Role> {
  var needed = List<Role>()
  if name == "fire" and is_aboard(log, vessel, person) { needed.push(:hand) }
  duty: Name = if name == "fire" { "hose" } else { "coxswain" }
  if holds(log, vessel, person, duty) { needed.push(:duty(duty)) }
  needed
}

fn attended(log: [Event], index: Int, name: Name, person: Name) -> Bool {
  log[index].action is :drill(held)
    and held.drill == name
    and held.attendees.has(person)
    and is_aboard(log[..index], log[index].vessel, person)
}

fn training_call(
  log: [Event],
  vessel: Name,
  name: Name,
  person: Name,
  role: Role,
  at: Moment,
) -> Call? {
  for index, event in reverse log {
    is_sister = name == "fire" and event.vessel != "Otter" and vessel != "Otter"
    if not attended(log, index, name, person) or not (event.vessel == vessel or is_sister) {
      continue
    }

    if role is :duty(duty) and not holds(log[..index], event.vessel, person, duty) { continue }
    deadline = event.at + if name == "fire" { 720h } else { 2160h }
    return if deadline - at <= 48h { Call { person, reason: :lapse(role), deadline } } else { none }
  }

  Call { person, reason: :untrained(role), deadline: at }
}

fn is_drill(event: Event, vessel: Name, name: Name) -> Bool {
  event.vessel == vessel and event.action is :drill(held) and held.drill == name
}

// Where the vessel last held the drill, or the start of the log, when nobody was aboard.
fn last_drill(log: [Event], vessel: Name, name: Name) -> Int {
  log.find_last_where(event => is_drill(event, vessel, name)) else 0
}

// The newcomers, if there are too many.
fn excess(log: [Event], vessel: Name, name: Name) -> List<Name> {
  then = log[..last_drill(log, vessel, name)]
  all = people.filter(person => not roles(log, vessel, name, person).is_empty())
  new = all.filter(person => not is_aboard(then, vessel, person))
  if name == "boat" or 4 * new.size > all.size { new } else { [] }
}

fn newcomers_deadline(log: [Event], vessel: Name, name: Name, at: Moment) -> Moment {
  grace = if name == "fire" { 24h } else { 0h }
  for index in last_drill(log, vessel, name)..log.size {
    is_sailing = log[index].vessel == vessel and log[index].action is :sail
    if is_sailing and not excess(log[..index], vessel, name).is_empty() {
      return log[index].at + grace
    }
  }

  at + grace
}

// The deadline of the first drill that called the person as a newcomer since they last attended.
fn missed_deadline(log: [Event], vessel: Name, name: Name, person: Name) -> Moment? {
  var deadline: Moment? = none
  for index, event in reverse log {
    if not is_drill(event, vessel, name) { continue }
    was_for_them = not roles(log[..index], vessel, name, person).is_empty()
    if was_for_them and attended(log, index, name, person) { break }
    if excess(log[..index], vessel, name).has(person) {
      deadline = newcomers_deadline(log[..index], vessel, name, event.at)
    }
  }

  deadline
}

fn calls(log: [Event], vessel: Name, name: Name, at: Moment) -> List<Call> {
  var found = List<Call>()
  for person in people {
    needed = roles(log, vessel, name, person)
    found.append(needed.filter_map(role => training_call(log, vessel, name, person, role, at)))
    if not needed.is_empty() and missed_deadline(log, vessel, name, person) is some(deadline) {
      found.push(Call { person, reason: :absentee, deadline })
    }
  }

  found + excess(log, vessel, name).map(person => {
    Call { person, reason: :newcomer, deadline: newcomers_deadline(log, vessel, name, at) }
  })
}

fn is_manned(log: [Event], vessel: Name) -> Bool {
  if vessel == "Otter" { return people.any(person => is_aboard(log, vessel, person)) }
  people.any(person => holds(log, vessel, person, "coxswain"))
    and people.any(person => holds(log, vessel, person, "hose"))
}

fn expect_agreement(fleet: Fleet, log: [Event], vessel: Name, at: Moment) {
  readiness = fleet.readiness(vessel, at)
  var may_sail = is_manned(log, vessel)
  for name in drills {
    expected = calls(log, vessel, name, at)
    actual = readiness.due.filter(due => due.drill == name).flat_map(due => due.calls)
    expect Set.of(actual) == Set.of(expected) and actual.size == expected.size
    if expected.any(call => call.deadline <= at) { may_sail = false }
  }

  expect readiness.may_sail() == may_sail
}

// Steps are drawn at random here, since a generated list is mostly short and mostly refused.
fn random_action(edit rng: random.Rng) -> Action {
  person = people[rng.below(people.size)]
  all_duties: List<Name> = ["coxswain", "hose"]
  posted = all_duties.filter(_ => rng.below(2) == 0)
  match rng.below(12) {
    0..=2 => join(person, posted)
    3 => leave(person)
    4 => assign(person, posted)
    5 => swap_duties(person, people[rng.below(people.size)])
    6 | 7 => drill(drills[rng.below(2)], people)
    8 | 9 => drill(drills[rng.below(2)], people.filter(_ => rng.below(2) == 0))
    else => :sail
  }
}

// These add up to the plan's limits exactly, so ties are common.
const pauses = [0h, 0h, 0h, 0h, 0h, 0h, 12h, 12h, 24h, 336h]

test "a fleet agrees with a search of its log" (seed: u32) {
  var rng = random.new(seed), fleet = Fleet.new(sample_plan()), log = List<Event>(), now = day(0)
  for _ in 0..80 {
    now += pauses[rng.below(pauses.size)]
    vessel = vessels[[0, 0, 0, 0, 1, 1, 2][rng.below(7)]]
    event = Event { at: now, vessel, action: random_action(edit rng) }
    was_recorded = {
      _ = fleet.record(event)
      true
    } catch _ {
      false
    }

    expect was_recorded == is_accepted(log, event)
    if was_recorded { log.push(event) }
    expect_agreement(fleet, log, vessel, now + 24h * rng.below(2))
  }
}
