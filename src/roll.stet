// When one vessel last held one kind of drill, and who has been aboard for its recent ones. Sheets
// may be entered out of order, and this tells what an older one still counts for.
import ./crew { Crew }
import ./plan { Name }

pub type Roll {
  pub readonly last_held: Moment? = none,
  // For each person who was aboard then, the last drill that they weren't aboard for, if any.
  ashore_for: Map<Name, Moment?> = Map(),
}
  claim every _, missed in @ashore_for {
    if missed is some(at) { @last_held is some(last) and at <= last }
  }

pub fn Roll.new() -> Roll { Roll {} }

// Whether no drill was held after one at this time.
pub fn Roll.is_last(self, held_at: Moment) -> Bool { not is_after(@last_held, held_at) }

// Whether a person was ashore for some drill that was held after this time.
pub fn Roll.was_ashore_after(self, person: Name, at: Moment) -> Bool {
  claim if @is_last(at) { not result }

  is_after(@last_ashore_for(person), at)
}

// The roll is as it was, but for one more drill, at which just this crew was aboard.
pub spec fn Roll.follows_drill(self, before: Roll, crew: Crew, held_at: Moment) -> Bool {
  @last_held == max(held_at, before.last_held else held_at) and every person: Name {
    every at: Moment {
      @was_ashore_after(person, at)
        == (before.was_ashore_after(person, at) or (held_at > at and not crew.has(person)))
    }
  }
}

// `crew` is everyone who was aboard when the drill was held.
pub fn Roll.add_drill(edit self, crew: Crew, held_at: Moment) {
  claim @follows_drill(old self, crew, held_at)

  if @is_last(held_at) {
    @ashore_for = Map.of(crew.duties.keys(), person => (person, @last_ashore_for(person)))
    @last_held = held_at
  } else {
    @ashore_for = Map.of(@ashore_for.keys(), person => {
      missed = @ashore_for[person]
      (person, if crew.has(person) or is_after(missed, held_at) { missed } else { some(held_at) })
    })
  }
}

fn Roll.last_ashore_for(self, person: Name) -> Moment? {
  if @ashore_for.has(person) { @ashore_for[person] } else { @last_held }
}

fn is_after(drill: Moment?, at: Moment) -> Bool { drill is some(held_at) and held_at > at }
