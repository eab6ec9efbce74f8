// One vessel's events in the order that they took place. A late sheet is filed where it would have
// been on time, and the events are replayed, so no other rule has to know that it was late.
import ./crew { Crew }
import ./events { Action, Attendance }
import ./plan { Drill, Name }
import ./turnover { Turnover }

// For a drill, `at` is when it was held. Nothing here says when its sheet was entered.
pub data Entry { at: Moment, step: Step }

// An action as it's kept. Most are sailings, which take little room this way, and a copy of a fleet
// shares the rest.
pub type Step = change(Frozen<Action>) | drill(Frozen<Attendance>) | sail

pub fn Entry.new(at: Moment, action: Action) -> Entry {
  step: Step = match action {
    :join(_) | :leave(_) | :assign(_) | :swap(_) => :change(Frozen.of(action))
    :drill(sheet) => :drill(Frozen.of(Attendance { ..sheet, held: none }))
    :sail => :sail
  }

  Entry { at, step }
}

// The crew, and one drill's turnover, after the first `count` entries.
data Checkpoint {
  drill: Name,
  count: Size = 0,
  crew: Crew = Crew.new(),
  turnover: Turnover = Turnover.new(),
}

pub type History {
  pub readonly drills: Map<Name, Drill>,
  pub readonly entries: List<Entry> = [],
  // Where some earlier late sheets were filed, in order, so that a replay needn't go back to the
  // first entry. A log with no late sheets has none.
  checkpoints: List<Checkpoint> = [],
}

pub fn History.new(take drills: Map<Name, Drill>) -> History { History { drills } }

// Takes an event that's entered on time.
pub fn History.add(edit self, at: Moment, action: Action) { @entries.push(Entry.new(at, action)) }

// Files a late sheet, and returns what its drill's turnover comes to after all the entries.
pub fn History.add_late(edit self, held_at: Moment, sheet: Attendance) -> Turnover {
  place = @count_until(held_at)
  @checkpoints.retain(each => each.count <= place)
  @entries.insert(place, Entry.new(held_at, :drill(sheet)))

  name = sheet.drill
  start = @checkpoints.last_where(each => each.drill == name) else Checkpoint { drill: name }
  checkpoint = @replay(start, place)
  @checkpoints.push(checkpoint)
  @thin_checkpoints()
  @replay(checkpoint, @entries.size).turnover
}

// Carries on from a checkpoint, to the end of the first `count` entries.
fn History.replay(self, take start: Checkpoint, count: Size) -> Checkpoint {
  drill = @drills[start.drill]
  for entry in @entries[start.count..count] {
    follow(edit start.turnover, entry, start.drill, drill, start.crew)
    change(edit start.crew, entry)
  }

  start.count = count
  start
}

// Keeps one checkpoint of each drill for each doubling of age. So there are few, and they're
// closest together where most late sheets fall.
fn History.thin_checkpoints(edit self) {
  var seen = Set<(Name, Int)>()
  @checkpoints.retain(each => seen.add((each.drill, (@entries.size - each.count).bit_width())))
}

// The crew as it was after the events up to and including a time.
pub fn History.crew_at(self, at: Moment) -> Crew {
  count = @count_until(at)
  start = @checkpoints.last_where(each => each.count <= count)
  var crew = start?.crew else Crew.new()
  for entry in @entries[(start?.count else 0)..count] { change(edit crew, entry) }
  crew
}

fn History.count_until(self, at: Moment) -> Size {
  @entries.partition_point(entry => entry.at <= at)
}

fn change(edit crew: Crew, entry: Entry) {
  :change(action) = entry.step else return
  crew.apply(action) catch e {
    panic("no late sheet changes a crew, so this still fits: {e}")
  }
}

// Brings one drill's turnover past an entry, with the crew that was aboard for it.
fn follow(edit turnover: Turnover, entry: Entry, name: Name, drill: Drill, crew: Crew) {
  match entry.step {
    :sail => turnover.note_sailing(drill, crew, entry.at)
    :drill(sheet) if sheet.drill == name =>
      turnover.note_drill(drill, crew, sheet.attendees, entry.at)
    :drill(_) | :change(_) => {}
  }
}
