// One vessel's events in the order that they took place. A late sheet is filed where it would have
// been on time, and the events are replayed, so no other rule has to know that it was late.

part history/lemmas

import ./crew { Crew }
import ./events { Action, Attendance }
import ./plan { Drill, Name }
import ./turnover { Turnover }

// For a drill, `at` is when it was held. Nothing here says when its sheet was entered.
pub data Entry { at: Moment, step: Step }

// An action as it's kept. Most are sailings, which take little room this way, and a copy of a fleet
// shares the rest.
pub type Step = change(Frozen<Action>) | drill(Frozen<Attendance>) | sail

pub fn Entry.new(at: Moment, action: Action) -> Entry {
  step: Step = match action {
    :join(_) | :leave(_) | :assign(_) | :swap(_) => :change(Frozen.of(action))
    :drill(sheet) => :drill(Frozen.of(Attendance { ..sheet, held: none }))
    :sail => :sail
  }

  Entry { at, step }
}

// The crew, and one drill's turnover, after the first `count` entries. With no drill, it has only
// the crew, which is much quicker to replay.
data Checkpoint {
  drill: Name? = none,
  count: Size = 0,
  crew: Crew = Crew.new(),
  turnover: Turnover = Turnover.new(),
}

pub type History {
  pub readonly drills: Map<Name, Drill>,
  pub readonly entries: List<Entry> = [],
  // Where some earlier late sheets were filed, in order, so that a replay needn't go back to the
  // first entry. A log with no late sheets has none.
  checkpoints: List<Checkpoint> = [],
}
  claim is_in_order(@entries)
  claim every checkpoint in @checkpoints { checkpoint.is_true_of(@entries, @drills) }

pub fn History.new(take drills: Map<Name, Drill>) -> History { History { drills } }

// Takes an event that's entered on time.
pub fn History.add(edit self, at: Moment, action: Action) {
  proved require every entry in @entries { entry.at <= at }

  spec entry = Entry.new(at, action)
  claim @files(old self, entry) and identical(@entries, old @entries + [entry])
  claim identical(@drills, old @drills)
  claim if crew_after(old @entries) is some(crew) {
    identical(crew_after(@entries), crew_after_entry(crew, entry))
      and every name, drill in @drills {
        if turnover_after(old @entries, name, drill) is some(turnover) {
          identical(
            turnover_after(@entries, name, drill),
            turnover_after_entry(turnover, entry, name, drill, crew),
          )
        }
      }
  }

  claim every then: Moment {
    identical(
      crew_until(@entries, then),
      if then < at { crew_until(old @entries, then) } else { crew_after(@entries) },
    )
  }

  @entries.push(Entry.new(at, action))
  proof crew_until_is_latest(@entries, at)
}

// Files a late sheet, and returns what its drill's turnover comes to after all the entries.
pub fn History.add_late(edit self, held_at: Moment, sheet: Attendance) -> Turnover {
  proved require @drills.has(sheet.drill) and crew_after(@entries) is not none

  claim @files(old self, Entry.new(held_at, :drill(sheet))) and identical(@drills, old @drills)
  claim every entry in @entries {
    entry.at == held_at or any had in old @entries { had.at == entry.at }
  }

  claim identical(result, turnover_after(@entries, sheet.drill, @drills[sheet.drill]))

  // It changes no crew, at any time, and no other drill's turnover.
  claim identical(crew_after(@entries), crew_after(old @entries))
  claim every at: Moment {
    identical(crew_until(@entries, at), crew_until(old @entries, at))
  }

  claim every name, drill in @drills {
    if name != sheet.drill {
      identical(turnover_after(@entries, name, drill), turnover_after(old @entries, name, drill))
    }
  }

  place = @count_until(held_at)
  @checkpoints.retain(each => each.count <= place)
  @entries.insert(place, Entry.new(held_at, :drill(sheet)))
  proof sheet_changes_no_crew(old @entries, @entries, place)
  prove every name, drill in @drills {
    if name != sheet.drill {
      identical(turnover_after(@entries, name, drill), turnover_after(old @entries, name, drill))
    }
  } by {
    sheet_changes_no_other_drill(old @entries, @entries, place, name, drill)
  }

  prove every each in @checkpoints {
    identical(@entries[..each.count], (old @entries)[..each.count])
  }

  name = sheet.drill
  start = @checkpoints.last_where(each => each.drill == name) else Checkpoint { drill: name }
  checkpoint = @replay(start, place)
  @checkpoints.push(checkpoint)
  @thin_checkpoints()
  @replay(checkpoint, @entries.size).turnover
}

// Carries on from a checkpoint, to the end of the first `count` entries.
fn History.replay(self, take start: Checkpoint, count: Size) -> Checkpoint {
  proved require start.is_true_of(@entries, @drills) and start.count <= count <= @entries.size

  claim result.is_true_of(@entries, @drills)
  claim result.drill == old start.drill and result.count == count

  drill = if start.drill is some(name) { @drills.get(name) } else { none }
  for index in start.count..count {
    invariant identical(start.crew, crew_after(@entries[..index]))
    invariant if start.drill is some(name) {
      identical(start.turnover, turnover_after(@entries[..index], name, @drills[name]))
    }

    entry = @entries[index]
    prove identical(@entries[..index + 1][..index], @entries[..index])
    if start.drill is some(name) and drill is some(rules) {
      apply_to_turnover(edit start.turnover, entry, name, rules, start.crew)
    }

    apply_to_crew(edit start.crew, entry)
  }

  start.count = count
  start
}

// Keeps one checkpoint of each drill for each doubling of age. So there are few, and they're
// closest together where most late sheets fall.
fn History.thin_checkpoints(edit self) {
  var seen = Set<(Name?, Int)>()
  @checkpoints.retain(each => seen.add((each.drill, (@entries.size - each.count).bit_width())))
}

// The crew as it was after the events up to and including a time.
pub fn History.crew_at(self, at: Moment) -> Crew {
  claim identical(result, crew_until(@entries, at))

  count = @count_until(at)
  proof crew_until_is_prefix(@entries, at, count)
  nearest = @checkpoints.last_where(each => each.count <= count)
  start = Checkpoint { count: nearest?.count else 0, crew: nearest?.crew else Crew.new() }
  @replay(start, count).crew
}

fn History.count_until(self, at: Moment) -> Size {
  claim result <= @entries.size
  claim every index in 0..@entries.size { (index < result) == (@entries[index].at <= at) }

  @entries.partition_point(entry => entry.at <= at)
}

fn apply_to_crew(edit crew: Crew, entry: Entry) {
  :change(action) = entry.step else return
  crew.apply(action) catch e {
    panic("no late sheet changes a crew, so this still fits: {e}")
  }
}

// Brings one drill's turnover past an entry, with the crew that was aboard for it.
fn apply_to_turnover(edit turnover: Turnover, entry: Entry, name: Name, drill: Drill, crew: Crew) {
  match entry.step {
    :sail => turnover.note_sailing(drill, crew, entry.at)
    :drill(sheet) if sheet.drill == name =>
      turnover.note_drill(drill, crew, sheet.attendees, entry.at)
    :drill(_) | :change(_) => {}
  }
}

// The rest of this file is only for claims.

spec fn is_in_order(entries: [Entry]) -> Bool {
  opaque
  every later in 0..entries.size {
    every earlier in 0..later { entries[earlier].at <= entries[later].at }
  }
}

spec fn Checkpoint.is_true_of(self, entries: [Entry], drills: Map<Name, Drill>) -> Bool {
  opaque
  @count <= entries.size
    and identical(@crew, crew_after(entries[..@count]))
    and if @drill is some(name) {
      drills.has(name)
        and identical(@turnover, turnover_after(entries[..@count], name, drills[name]))
    }
}

// What some entries leave, if they're taken in order. Each of these is none if a step can't be
// taken.
pub spec fn crew_after(entries: [Entry]) -> Crew? {
  last = entries.last() else return Crew.new()
  crew_after_entry(try crew_after(entries[..entries.size - 1]), last)
}

// This takes just the entries up to and including a time.
pub spec fn crew_until(entries: [Entry], at: Moment) -> Crew? {
  last = entries.last() else return Crew.new()
  before = try crew_until(entries[..entries.size - 1], at)
  if last.at <= at { crew_after_entry(before, last) } else { before }
}

pub spec fn turnover_after(entries: [Entry], name: Name, drill: Drill) -> Turnover? {
  last = entries.last() else return Turnover.new()
  earlier = entries[..entries.size - 1]
  turnover_after_entry(
    try turnover_after(earlier, name, drill),
    last,
    name,
    drill,
    try crew_after(earlier),
  )
}

// Claims can't edit a value, so these two give them `apply_to_crew` and `apply_to_turnover` on a
// copy. No other code calls them.
fn crew_after_entry(take crew: Crew, entry: Entry) -> Crew? {
  if entry.step is :change(action) {
    crew.apply(action) catch _ { return none }
  }

  crew
}

// As code, this never returns none. To a proof, none stands for a call that doesn't return, as when
// memory runs out. Without that, the recursive `turnover_after` couldn't use its result.
pub fn turnover_after_entry(
  take turnover: Turnover,
  entry: Entry,
  name: Name,
  drill: Drill,
  crew: Crew,
) -> Turnover? {
  apply_to_turnover(edit turnover, entry, name, drill, crew)
  turnover
}

// A person was aboard for one of these drills, and isn't on its sheet.
pub spec fn has_missed(entries: [Entry], name: Name, person: Name) -> Bool {
  any index in 0..entries.size {
    entries[index].step is :drill(sheet)
      and sheet.drill == name
      and not sheet.attendees.has(person)
      and crew_after(entries[..index]) is some(crew)
      and crew.has(person)
  }
}

// The entries are as they were, with one more after all those up to and including its time.
pub spec fn History.files(self, before: History, entry: Entry) -> Bool {
  opaque
  place = before.count_until(entry.at)
  identical(@entries, before.entries[..place] + [entry] + before.entries[place..])
}
