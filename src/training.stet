// When each person last attended each drill, on which vessel and in which role.
import ./crew { Crew, Role }
import ./events { Attendance }
import ./plan { Name, Plan }

pub data Credit { person: Name, drill: Name, role: Role, vessel: Name }

pub type Training { pub readonly latest: Map<Credit, Moment> = Map() }

pub fn Training.new() -> Training { Training {} }

// A drill counts for those who attended it while aboard, in the roles that they had, and for nobody
// else.
pub spec fn is_earned(credit: Credit, held: Attendance, vessel: Name, crew: Crew) -> Bool {
  credit.drill == held.drill
    and credit.vessel == vessel
    and held.attendees.has(credit.person)
    and crew.fills(credit.person, credit.role)
}

pub fn Training.add_drill(edit self, held: Attendance, vessel: Name, crew: Crew, at: Moment) {
  claim every credit: Credit {
    @latest.get(credit)
      == if is_earned(credit, held, vessel, crew) { at } else { (old @latest).get(credit) }
  }

  for person in held.attendees {
    invariant every credit: Credit {
      spec is_done = is_earned(credit, held, vessel, crew) and not _rest.has(credit.person)
      @latest.get(credit) == if is_done { at } else { (old @latest).get(credit) }
    }

    @add(crew.roles_of(person).map(role => Credit { person, drill: held.drill, role, vessel }), at)
  }
}

fn Training.add(edit self, credits: [Credit], at: Moment) {
  claim every credit: Credit {
    @latest.get(credit) == if credits.has(credit) { at } else { (old @latest).get(credit) }
  }

  for credit in credits { @latest[credit] = at }
}

// When a person last drilled in a role, on the vessel that `wanted` names or on one that's credited
// for it.
pub fn Training.last_drilled(self, plan: Plan, wanted: Credit) -> Moment? {
  require plan.drills.has(wanted.drill)

  plan.vessels
    .filter_map((held_on, _) => {
      if not plan.credits(plan.drills[wanted.drill], held_on, wanted.vessel) { return none }
      @latest.get(Credit { ..wanted, vessel: held_on })
    })
    .max()
}
