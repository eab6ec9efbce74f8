// Who is aboard one vessel, and which emergency duties they hold. Training is kept elsewhere, under
// each person's name, so nothing here can move it.

pub module

import ./events { Action, Refusal }
import ./plan { Drill, Name }

// What a person drills as. Everyone aboard is a hand, whatever duties they hold as well.
pub type Role = hand | duty(Name)

pub type Crew { pub readonly duties: Map<Name, Set<Name>> = Map() }

pub fn Crew.new() -> Crew { Crew {} }

pub fn Crew.has(self, person: Name) -> Bool {
  claim result == @fills(person, :hand)

  @duties.has(person)
}

pub spec fn Crew.fills(self, person: Name, role: Role) -> Bool {
  held = @duties.get(person) else return false
  match role {
    :hand => true
    :duty(duty) => held.has(duty)
  }
}

// Someone who isn't aboard has no roles.
pub fn Crew.roles_of(self, person: Name) -> List<Role> {
  claim every role: Role { result.has(role) == @fills(person, role) }

  held = @duties.get(person) else return []
  [Role.hand] + held.keys().map(duty => Role.duty(duty))
}

// Whether a person is aboard and the drill is for them, as a hand or by one of their duties.
pub fn Crew.takes_part(self, drill: Drill, person: Name) -> Bool {
  claim result
    == (@has(person)
      and (drill.all_hands or any duty in drill.duties { @fills(person, :duty(duty)) }))

  held = @duties.get(person) else return false
  drill.all_hands or held.has_any(drill.duties)
}

pub fn Crew.count_holders(self, duty: Name) -> Int {
  claim result == @duties.keys().count(person => @fills(person, :duty(duty)))

  @duties.count((_, held) => held.has(duty))
}

// Makes the change that an action asks for, if any. The fleet checks it against the plan first.
internal fn Crew.apply(edit self, action: Action) fails Refusal {
  match action {
    :join(posting) | :assign(posting) => @post(posting.person, posting.duties)
    :leave(leaving) => @remove(leaving.person)
    :swap(pair) => @swap_duties(pair.person, pair.other)
    :drill(_) | :sail => {}
  }
}

// Gives a person these duties and no others, and puts them aboard if they weren't.
pub fn Crew.post(edit self, person: Name, take duties: Set<Name>) { @duties[person] = duties }

pub fn Crew.remove(edit self, person: Name) fails Refusal {
  if not @has(person) { fail Refusal.not_aboard(person) }
  @duties.swap_remove(person)
}

pub fn Crew.swap_duties(edit self, person: Name, other: Name) fails Refusal {
  persons_duties = @duties.get(person) else fail Refusal.not_aboard(person)
  others_duties = @duties.get(other) else fail Refusal.not_aboard(other)
  @duties[person] = others_duties
  @duties[other] = persons_duties
}
