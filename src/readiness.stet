// The answer for one departure: whether the ferry may sail, which drills are due, and for whom.

pub module

import ./crew { Role }
import ./plan { Name }

pub data Readiness {
  vessel: Name,
  departure: Moment,
  crew_size: Int,
  vacancies: List<Vacancy>,
  due: List<Due>,  // These are in the plan's order.
}

// An emergency duty that too few people hold.
pub data Vacancy { duty: Name, needed: Int, holders: Int }

// A drill that somebody has to attend.
pub data Due { drill: Name, calls: List<Call>, turnover: Tally }

// Of the people aboard whom a drill is for, those who weren't aboard when it was last held, or were
// new then and haven't attended it yet.
pub data Tally { newcomers: List<Name>, out_of: Int }

// One reason that a person has to attend a drill. They may have several.
pub data Call { person: Name, reason: Reason, deadline: Moment }

pub type Reason =
  | untrained(Role)  // The deadline is the departure.
  | lapse(Role)      // The deadline is when the training lapses, or when it did.
  | newcomer         // Turnover is above its threshold, and this person is part of it.
  | absentee         // Turnover called this person to a drill, which was held without them.

// Where a person stands for one drill in one role. `lapses_at` is none if they've had no training
// that counts on this vessel.
pub data Standing { person: Name, drill: Name, role: Role, lapses_at: Moment? }

pub fn Readiness.may_sail(self) -> Bool {
  @crew_size > 0 and @vacancies.is_empty() and not @due.any(due => due.is_due_by(@departure))
}

pub fn Readiness.due_before_departure(self) -> List<Due> {
  claim every due: Due {
    result.has(due) == (@due.has(due) and any call in due.calls { call.deadline <= @departure })
  }

  @due.filter(due => due.is_due_by(@departure))
}

pub fn Readiness.due_soon_after(self) -> List<Due> {
  claim every due: Due {
    result.has(due) == (@due.has(due) and every call in due.calls { call.deadline > @departure })
  }

  @due.filter(due => not due.is_due_by(@departure))
}

pub fn Due.is_due_by(self, at: Moment) -> Bool { @calls.any(call => call.deadline <= at) }

// Everyone who has to attend, once each and in order of name.
pub fn Due.attendees(self) -> List<Name> {
  claim every person: Name {
    result.has(person) == any call in @calls { call.person == person }
  }

  claim every at in 1..result.size { result[at - 1] < result[at] }

  Set.of(@calls.map(call => call.person)).into_list().sorted()
}
