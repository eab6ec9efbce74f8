// When each person last attended each drill, on which vessel and in which role.

pub module

import ./crew { Crew, Role }
import ./events { Attendance }
import ./plan { Drill, Name, Plan }

pub data Credit { person: Name, drill: Name, role: Role, vessel: Name }

pub type Training { pub readonly latest: Map<Credit, Moment> = Map() }

pub fn Training.new() -> Training { Training {} }

// A drill counts for those who attended it while aboard, in the roles that they had, and for nobody
// else.
pub spec fn is_earned(credit: Credit, sheet: Attendance, vessel: Name, crew: Crew) -> Bool {
  credit.drill == sheet.drill
    and credit.vessel == vessel
    and sheet.attendees.has(credit.person)
    and crew.fills(credit.person, credit.role)
}

// When a person last had a drill, once one that was held at this time is counted too.
pub spec fn Training.latest_with(self, credit: Credit, at: Moment) -> Moment {
  if @latest.get(credit) is some(had) and had > at { had } else { at }
}

// `crew` and `at` are those of the drill itself, and not of its sheet's entry.
pub fn Training.add_drill(edit self, sheet: Attendance, vessel: Name, crew: Crew, at: Moment) {
  claim every credit: Credit {
    @latest.get(credit)
      == if is_earned(credit, sheet, vessel, crew) {
        (old self).latest_with(credit, at)
      } else {
        (old @latest).get(credit)
      }
  }

  for person in sheet.attendees {
    invariant every credit: Credit {
      spec is_done = is_earned(credit, sheet, vessel, crew) and not _rest.has(credit.person)
      @latest.get(credit)
        == if is_done { (old self).latest_with(credit, at) } else { (old @latest).get(credit) }
    }

    @add(crew.roles_of(person).map(role => Credit { person, drill: sheet.drill, role, vessel }), at)
  }
}

fn Training.add(edit self, credits: [Credit], at: Moment) {
  claim every credit: Credit {
    @latest.get(credit)
      == if credits.has(credit) {
        (old self).latest_with(credit, at)
      } else {
        (old @latest).get(credit)
      }
  }

  for credit in credits {
    edit latest = @latest.get_or_insert(credit, at)
    latest = max(latest, at)
  }
}

// A drill asks for training in each role that it exercises, of everyone aboard who fills that role.
pub spec fn is_needed(credit: Credit, name: Name, drill: Drill, vessel: Name, crew: Crew) -> Bool {
  credit.drill == name
    and credit.vessel == vessel
    and crew.fills(credit.person, credit.role)
    and if credit.role is :duty(duty) { drill.duties.has(duty) } else { drill.all_hands }
}

pub fn credits_needed(name: Name, drill: Drill, vessel: Name, crew: Crew) -> List<Credit> {
  claim every credit: Credit {
    result.has(credit) == is_needed(credit, name, drill, vessel, crew)
  }

  var needed = List<Credit>()
  for person, held in crew.duties {
    invariant every credit: Credit {
      needed.has(credit)
        == (is_needed(credit, name, drill, vessel, crew) and not _rest.has(credit.person))
    }

    spec waiting = _rest
    if drill.all_hands {
      needed.push(Credit { person, drill: name, role: :hand, vessel })
    }

    for duty in held {
      invariant every credit: Credit {
        spec is_done = if credit.person == person {
          not (credit.role is :duty(each) and _rest.has(each))
        } else {
          not waiting.has(credit.person)
        }

        needed.has(credit) == (is_needed(credit, name, drill, vessel, crew) and is_done)
      }

      if not drill.duties.has(duty) { continue }
      needed.push(Credit { person, drill: name, role: :duty(duty), vessel })
    }
  }

  needed
}

// Whether, at some time, a person's last drill in a role is less than an interval old, on the
// vessel that `wanted` names or on one that's credited for it.
pub spec fn Training.is_in_date(
  self,
  plan: Plan,
  drill: Drill,
  wanted: Credit,
  at: Moment,
) -> Bool {
  any held_on, _ in plan.vessels {
    plan.credits(drill, held_on, wanted.vessel)
      and @latest.get(Credit { ..wanted, vessel: held_on }) is some(held_at)
      and at < held_at + 24h * drill.interval_days
  }
}

// Whether a person is in date. It's quicker than `lapses_at`, since it stops at the first drill
// that will do, and looks first where most people had theirs.
pub fn Training.covers(self, plan: Plan, drill: Drill, wanted: Credit, at: Moment) -> Bool {
  claim if plan.vessels.has(wanted.vessel) { result == @is_in_date(plan, drill, wanted, at) }

  @is_recent(drill, wanted, at) or plan.vessels.any((held_on, _) => {
    @is_recent(drill, Credit { ..wanted, vessel: held_on }, at)
      and plan.credits(drill, held_on, wanted.vessel)
  })
}

fn Training.is_recent(self, drill: Drill, credit: Credit, at: Moment) -> Bool {
  @latest.get(credit) is some(held_at) and at < held_at + drill.interval()
}

// Whether a person has ever had a drill in a role that counts on the vessel that `wanted` names.
pub spec fn Training.is_trained(self, plan: Plan, drill: Drill, wanted: Credit) -> Bool {
  any held_on, _ in plan.vessels {
    plan.credits(drill, held_on, wanted.vessel)
      and @latest.has(Credit { ..wanted, vessel: held_on })
  }
}

// Whether `end` is exactly one interval after the latest such drill.
pub spec fn Training.ends_at(self, plan: Plan, drill: Drill, wanted: Credit, end: Moment) -> Bool {
  not @is_in_date(plan, drill, wanted, end) and any held_on, _ in plan.vessels {
    plan.credits(drill, held_on, wanted.vessel)
      and @latest.get(Credit { ..wanted, vessel: held_on }) is some(held_at)
      and end == held_at + 24h * drill.interval_days
  }
}

// When a person's training in a role lapses on the vessel that `wanted` names, or none if they've
// had none that counts there.
pub fn Training.lapses_at(self, plan: Plan, drill: Drill, wanted: Credit) -> Moment? {
  claim every at: Moment {
    @is_in_date(plan, drill, wanted, at) == (result is some(end) and at < end)
  }

  claim (result is not none) == @is_trained(plan, drill, wanted)
  claim every end: Moment { (result == end) == @ends_at(plan, drill, wanted, end) }

  var last: Moment? = none
  for held_on, _ in plan.vessels {
    if not plan.credits(drill, held_on, wanted.vessel) { continue }
    held_at = @latest.get(Credit { ..wanted, vessel: held_on }) else continue
    last = max(held_at, last else held_at)
  }

  (try last) + drill.interval()
}
