// Who is aboard one vessel, and which emergency duties they hold. Training is kept elsewhere, under
// each person's name, so nothing here can move it.
import ./events { Refusal }
import ./plan { Name }

pub type Crew { pub readonly duties: Map<Name, Set<Name>> = Map() }

pub fn Crew.new() -> Crew { Crew {} }

pub fn Crew.has(self, person: Name) -> Bool { @duties.has(person) }

// Gives a person these duties and no others, and puts them aboard if they weren't.
pub fn Crew.post(edit self, person: Name, take duties: Set<Name>) { @duties[person] = duties }

pub fn Crew.remove(edit self, person: Name) {
  if not @has(person) { fail Refusal.not_aboard(person) }
  @duties.swap_remove(person)
}

pub fn Crew.swap_duties(edit self, person: Name, other: Name) {
  persons_duties = @duties.get(person) else fail Refusal.not_aboard(person)
  others_duties = @duties.get(other) else fail Refusal.not_aboard(other)
  @duties[person] = others_duties
  @duties[other] = persons_duties
}
