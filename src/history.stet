// How one vessel's crew came to be as it is, so that a late sheet can go by the crew at its drill.
import ./crew { Crew }
import ./events { Event }
import ./plan { Name }

// The duties that a person had until this time, or none if they weren't aboard.
pub data Change { at: Moment, person: Name, had: Set<Name>? }

pub type History { pub readonly changes: List<Change> = [] }  // These are in order of time.

pub fn History.new() -> History { History {} }

pub fn History.add(edit self, take changes: List<Change>) { @changes.append(changes) }

// What an event would change in its vessel's crew.
pub fn changes_by(event: Event, crew: Crew) -> List<Change> {
  people: List<Name> = match event.action {
    :join(posting) | :assign(posting) => [posting.person]
    :leave(leaving) => [leaving.person]
    :swap(pair) => [pair.person, pair.other]
    :drill(_) | :sail => []
  }

  people.map(person => Change { at: event.at, person, had: crew.duties.get(person) })
}

// The duties that a person had at a time, if these changes have left them with `now`.
pub spec fn duties_at(changes: [Change], person: Name, now: Set<Name>?, at: Moment) -> Set<Name>? {
  last = changes.last() else return now
  if last.at <= at { return now }
  duties_at(
    changes[..changes.size - 1],
    person,
    if last.person == person { last.had } else { now },
    at,
  )
}

// Takes today's crew back to how it was after the events up to and including a time.
pub fn History.rewind(self, take crew: Crew, at: Moment) -> Crew {
  claim every person: Name {
    identical(
      result.duties.get(person),
      duties_at(@changes, person, (old crew).duties.get(person), at),
    )
  }

  for index, change in reverse @changes {
    invariant every person: Name {
      identical(
        duties_at(@changes[..index], person, crew.duties.get(person), at),
        duties_at(@changes, person, (old crew).duties.get(person), at),
      )
    }

    if change.at <= at { break }
    crew.restore(change.person, change.had)
  }

  crew
}
