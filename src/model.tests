// Compares a Fleet with a slow model, which keeps the log and whom it called at each sailing, and
// searches them for every answer. It reads the plan's fields, and calls none of the library's code.
// Its log has no late sheets, since it files each where it would have been if entered on time.
import random
import ./crew { Role }
import ./events { Event }
import ./fleet { Fleet }
import ./log_search {
  attended, duties, held_at, holds, is_aboard, is_accepted, is_drill, until_held, with_on_time,
}
import ./plan { Drill, Name, Plan }
import ./random_logs { Mix, drills, people, random_events, random_plan, vessels }
import ./readiness { Call, Due, Readiness, Standing, Tally, Vacancy }
import ./roster { Forecast, Sailing }
import ./samples { day, drill, record, sample_plan }

data Model { plan: Plan, log: List<Event> = [], sailed: List<Sailed> = [] }

// A newcomer who was called when a vessel sailed, at this place in the log. The model notes these
// as it goes, since to search for one would mean searching again at every earlier sailing.
data Sailed { index: Int, vessel: Name, drill: Name, person: Name, deadline: Moment }

fn Model.accepts(self, event: Event) -> Bool { is_accepted(@plan, @log, event) }

fn Model.add(edit self, event: Event) {
  place = until_held(@log, event).size
  events = with_on_time(@log, event)
  @log.truncate(place)
  @sailed.retain(each => each.index < place)
  for each in events[place..] { @add_at_end(each) }
}

fn Model.add_at_end(edit self, event: Event) {
  vessel = event.vessel
  if event.action is :sail {
    for name in drills {
      for person in @search(vessel, name).excess() {
        deadline = @search(vessel, name).newcomers_deadline(person, event.at)
        @sailed.push(Sailed { index: @log.size, vessel, drill: name, person, deadline })
      }
    }
  }

  @log.push(event)
}

fn Model.crew_size(self, vessel: Name) -> Int {
  people.count(person => is_aboard(@log, vessel, person))
}

fn Model.vacancies(self, vessel: Name) -> List<Vacancy> {
  @plan.vessels[vessel].duties.filter_map((duty, needed) => {
    holders = people.count(person => holds(@log, vessel, person, duty))
    if holders >= needed { none } else { Vacancy { duty, needed, holders } }
  })
}

fn Model.standings(self, vessel: Name) -> List<Standing> {
  var found = List<Standing>()
  for person in people {
    for name in drills {
      search = @search(vessel, name)
      for role in search.roles(person) {
        found.push(Standing {
          person,
          drill: name,
          role,
          lapses_at: search.lapses_at(person, role),
        })
      }
    }
  }

  found
}

// A search of the model's log, or the start of it, about one drill on one vessel.
data Search { model: read Model, log: [Event], vessel: read Name, name: read Name }

fn Model.search(self, vessel: Name, name: Name) -> Search {
  Search { model: self, log: @log, vessel, name }
}

// The same search, as things stood just before an event.
fn Search.before(self, index: Int) -> Search { Search { ..self, log: @log[..index] } }

fn Search.drill(self) -> read Drill { @model.plan.drills[@name] }

// What the drill asks of a person.
fn Search.roles(self, person: Name) -> List<Role> {
  var needed = List<Role>()
  if @drill().all_hands and is_aboard(@log, @vessel, person) { needed.push(:hand) }
  for duty in @drill().duties {
    if holds(@log, @vessel, person, duty) { needed.push(:duty(duty)) }
  }

  needed
}

fn Search.is_for(self, person: Name) -> Bool { not @roles(person).is_empty() }

fn Search.lapses_at(self, person: Name, role: Role) -> Moment? {
  class = @model.plan.vessels[@vessel].class
  for index, event in reverse @log {
    if not attended(@log, index, @name, person) { continue }
    is_sister = class is not none and @model.plan.vessels[event.vessel].class == class
    if event.vessel != @vessel and not (is_sister and @drill().credits_sisters) { continue }
    if role is :duty(duty) and not holds(@log[..index], event.vessel, person, duty) { continue }
    return event.at + 24h * @drill().interval_days
  }

  none
}

fn Search.training_call(self, person: Name, role: Role, at: Moment) -> Call? {
  deadline = @lapses_at(person, role)
    else return Call { person, reason: :untrained(role), deadline: at }
  if deadline - at > 1h * @model.plan.lookahead_hours { return none }
  Call { person, reason: :lapse(role), deadline }
}

// Where the vessel last held the drill, or the start of the log, when nobody was aboard.
fn Search.last_drill(self) -> Int {
  @log.find_last_where(event => is_drill(event, @vessel, @name)) else 0
}

// The deadline of the first sailing that called the person since they last attended.
fn Search.sailed_deadline(self, person: Name) -> Moment? {
  @model.sailed.first_where(each => {
    each.index < @log.size
      and each.vessel == @vessel
      and each.drill == @name
      and each.person == person
      and not @has_drilled_since(each.index, person)
  })?.deadline
}

fn Search.has_drilled_since(self, start: Int, person: Name) -> Bool {
  for index in start..@log.size {
    if is_drill(@log[index], @vessel, @name)
        and attended(@log, index, @name, person)
        and @before(index).is_for(person) {
      return true
    }
  }

  false
}

// Looks back through the drills that the person missed, for one that settled whether they're new.
fn Search.is_new(self, person: Name) -> Bool {
  for index, event in reverse @log {
    if not is_drill(event, @vessel, @name) { continue }
    if not is_aboard(@log[..index], @vessel, person) { return true }
    if @before(index + 1).sailed_deadline(person) is not none { return true }
    if not @before(index).is_for(person) or attended(@log, index, @name, person) { return false }
  }

  true
}

fn Search.tally(self) -> Tally {
  all = people.filter(person => @is_for(person))
  Tally { newcomers: all.filter(person => @is_new(person)), out_of: all.size }
}

// The newcomers, if there are too many.
fn Search.excess(self) -> List<Name> {
  rule = @drill().turnover else return []
  counted = @tally()
  allowed = match rule.above {
    :percent(percent) => counted.out_of * percent / 100
    :people(count) => count
  }

  if counted.newcomers.size > allowed { counted.newcomers } else { [] }
}

fn Search.newcomers_deadline(self, person: Name, at: Moment) -> Moment {
  if @sailed_deadline(person) is some(deadline) { return deadline }

  rule = @drill().turnover else panic("only a turnover rule calls newcomers")
  grace = 1h * rule.grace_hours
  for index in @last_drill()..@log.size {
    is_sailing = @log[index].vessel == @vessel and @log[index].action is :sail
    if is_sailing and not @before(index).excess().is_empty() { return @log[index].at + grace }
  }

  at + grace
}

// The deadline of the first drill that called the person as a newcomer since they last attended.
fn Search.missed_deadline(self, person: Name) -> Moment? {
  var deadline: Moment? = none
  for index, event in reverse @log {
    if not is_drill(event, @vessel, @name) { continue }
    then = @before(index)
    if then.is_for(person) and attended(@log, index, @name, person) { break }
    if then.excess().has(person) { deadline = then.newcomers_deadline(person, event.at) }
  }

  deadline
}

fn Search.calls(self, at: Moment) -> List<Call> {
  var found = List<Call>()
  for person in people {
    found.append(@roles(person).filter_map(role => @training_call(person, role, at)))
    if @is_for(person) and @missed_deadline(person) is some(deadline) {
      found.push(Call { person, reason: :absentee, deadline })
    }
  }

  found + @excess().map(person => {
    Call { person, reason: :newcomer, deadline: @newcomers_deadline(person, at) }
  })
}

// The rest of this file compares the library with the model.

// `expected` has no repeats, so this allows any order and nothing else.
fn has_same_items<T: Equal>(actual: [T], expected: [T]) -> Bool {
  actual.size == expected.size and expected.all(item => actual.has(item))
}

fn is_same_tally(actual: Tally, expected: Tally) -> Bool {
  has_same_items(actual.newcomers, expected.newcomers) and actual.out_of == expected.out_of
}

fn expect_same_readiness(fleet: Fleet, model: Model, vessel: Name, at: Moment) {
  readiness = fleet.readiness(vessel, at)
  var listed = List<Name>(), before = List<Name>(), after = List<Name>()
  for name in drills {
    expected = model.search(vessel, name).calls(at)
    if expected.is_empty() { continue }
    listed.push(name)
    if expected.any(call => call.deadline <= at) { before.push(name) } else { after.push(name) }

    due = readiness.due.first_where(each => each.drill == name) else panic("{name} is due")
    expect has_same_items(due.calls, expected)
    expect due.attendees() == people.filter(person => expected.any(call => call.person == person))
    expect is_same_tally(due.turnover, model.search(vessel, name).tally())
  }

  expect readiness.due.map(due => due.drill) == listed
  expect readiness.due_before_departure().map(due => due.drill) == before
  expect readiness.due_soon_after().map(due => due.drill) == after

  crew_size = model.crew_size(vessel)
  unfilled = model.vacancies(vessel)
  expect readiness.crew_size == crew_size and readiness.vacancies == unfilled
  expect readiness.may_sail() == (crew_size > 0 and unfilled.is_empty() and before.is_empty())

  stopping = readiness.due_before_departure()
    .map(due => Due { ..due, calls: due.calls.filter(call => call.deadline <= at) })
  expect fleet.obstacles(vessel, at) == Readiness { ..readiness, due: stopping }
}

fn expect_same_records(fleet: Fleet, model: Model, vessel: Name) {
  for person in people {
    expect fleet.crews[vessel].duties.get(person) == duties(model.log, vessel, person)
    expect fleet.vessel_of(person)
      == vessels.first_where(each => is_aboard(model.log, each, person))
  }

  for name in drills {
    expect is_same_tally(fleet.tally(vessel, name), model.search(vessel, name).tally())
  }

  actual = fleet.standings(vessel)
  expected = model.standings(vessel)
  expect has_same_items(actual, expected)
  expect actual.map(each => (each.person, each.drill))
    == expected.map(each => (each.person, each.drill))
}

// If everyone who is called attends, no drill stops the ferry.
fn expect_attending_is_enough(take fleet: Fleet, vessel: Name, at: Moment) {
  held =
    fleet.readiness(vessel, at).due_before_departure().map(due => drill(due.drill, due.attendees()))
  record(edit fleet, at, vessel, held)
  expect fleet.readiness(vessel, at).due_before_departure().is_empty()
}

fn follow_random_log(plan: Plan, edit rng: random.Rng, has_late_sheets: Bool = false) {
  var fleet = Fleet.new(plan), model = Model { plan }
  mix = Mix { vessels: ["Skua", "Skua", "Skua", "Skua", "Tern", "Tern", "Otter"], has_late_sheets }
  for event in random_events(edit rng, day(0), 80, mix) {
    was_recorded = {
      _ = fleet.record(event)
      true
    } catch _ {
      false
    }

    expect was_recorded == model.accepts(event)
    if was_recorded { model.add(event) }

    // An event on one vessel mustn't upset the answers for another.
    departure = event.at + 24h * rng.below(2)
    for asked in [event.vessel, vessels[rng.below(vessels.size)]] {
      expect_same_readiness(fleet, model, asked, departure)
      expect_same_records(fleet, model, asked)
    }

    expect_attending_is_enough(fleet, event.vessel, departure)
  }
}

test "a fleet agrees with a search of its log" (seed: u32) {
  var rng = random.new(seed)
  follow_random_log(sample_plan(), edit rng)
}

test "it agrees under any plan" (seed: u32) {
  var rng = random.new(seed)
  plan = random_plan(edit rng)
  follow_random_log(plan, edit rng)
}

test "it agrees when sheets are entered late" (seed: u32) {
  var rng = random.new(seed)
  plan = random_plan(edit rng)
  follow_random_log(plan, edit rng, has_late_sheets: true)
}

// Adds to the log each drill that the model finds due before a sailing, and expects the forecast to
// have shown just that. `shown` is what it added for the sailing.
fn expect_same_bookings(shown: [Sailing], edit model: Model, vessel: Name, at: Moment) {
  unfilled = model.vacancies(vessel)
  is_stopped = model.crew_size(vessel) == 0 or not unfilled.is_empty()
  bookings = shown.flat_map(sailing => sailing.bookings)
  var count = 0
  for name in drills {
    stopping = model.search(vessel, name).calls(at).filter(call => call.deadline <= at)
    if stopping.is_empty() { continue }
    attendees = people.filter(person => model.search(vessel, name).is_for(person))
    booking = bookings[count]
    expect booking.due.drill == name and booking.attendees == attendees
    expect has_same_items(booking.due.calls, stopping)
    expect is_same_tally(booking.due.turnover, model.search(vessel, name).tally())
    model.add(Event { at, vessel, action: drill(name, attendees) })
    count += 1
  }

  expect bookings.size == count
  expect shown.size == if is_stopped or count > 0 { 1 } else { 0 }
  for sailing in shown {
    expect sailing.readiness.vessel == vessel and sailing.readiness.departure == at
    expect sailing.is_stopped() == is_stopped and sailing.readiness.vacancies == unfilled
  }
}

test "a forecast agrees with a search of the log, the roster and its bookings" (
  seed: u32,
  has_late_sheets: Bool,
) {
  var rng = random.new(seed)
  plan = random_plan(edit rng)
  var fleet = Fleet.new(plan), model = Model { plan }
  mix = Mix { has_extra_sailings: true, has_late_sheets }
  history = random_events(edit rng, day(0), 30, mix)
  for event in history {
    if not model.accepts(event) { continue }
    _ = fleet.record(event)
    model.add(event)
  }

  start = history[29].at + 12h * rng.below(2)
  asked: Name? = vessels.get(rng.below(2 * vessels.size))
  var forecast = Forecast.new(fleet, start, asked), sailing_count = 0
  for event in random_events(edit rng, start - 24h, 80, mix) {
    before = forecast
    if held_at(event) > event.at or (event.at > start and not model.accepts(event)) {
      expect forecast.follow(event) fails _
      expect forecast == before
      continue
    }

    _ = forecast.follow(event)
    expect forecast.sailings[..before.sailings.size] == before.sailings
    shown = forecast.sailings[before.sailings.size..]
    if event.at > start and event.action is :sail and (asked is none or asked == event.vessel) {
      expect_same_bookings(shown, edit model, event.vessel, event.at)
      sailing_count += 1
    } else {
      expect shown.is_empty()
    }

    if event.at > start { model.add(event) }
    expect forecast.sailing_count == sailing_count
  }
}
