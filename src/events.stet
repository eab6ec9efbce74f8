// What the operator records, and the reasons that a record can be refused.

pub module

import format
import json { Json }
import time
import ./plan { Name }

pub data Event { at: Moment, vessel: Name, action: Action }

pub type Action =
  | join(Posting)
  | leave(Leaving)
  | assign(Posting)  // The duties replace those that the person had.
  | swap(Swap)
  | drill(Attendance)
  | sail  // This is a record of what happened, so it's accepted even if the ferry wasn't ready.

pub data Posting { person: Name, duties: Set<Name> = Set() }
pub data Leaving { person: Name }
pub data Swap { person: Name, other: Name }
pub data Attendance { drill: Name, attendees: Set<Name> }

// In JSON, an action's fields stand beside `at` and `vessel`.
data Line is Json { at: Moment, vessel: Name, action: format.Flat<Action> }

Action is Json { tag = :member("event") }
Posting is Json
Leaving is Json
Swap is Json
Attendance is Json

// Reads an event from JSON, as in
// {"at": "2027-01-04T08:00:00Z", "vessel": "Skua", "event": "leave", "person": "Ann"}.
pub fn Event.parse(source: [u8]) -> Event fails json.Error {
  line = json.decode_strict<Line>(source)
  Event { at: line.at, vessel: line.vessel, action: line.action.value }
}

pub type Refusal =
  | too_early(latest: Moment)
  | unknown_vessel(Name)
  | unknown_duty(Name)
  | unknown_drill(Name)
  | already_aboard(person: Name, vessel: Name)
  | not_aboard(Name)
  | nobody_attended

pub Refusal is Shown {
  fn text(self) -> Text {
    match self {
      :too_early(latest) => "this is before an event at {time.Timestamp.of(latest)}"
      :unknown_vessel(vessel) => "the plan has no vessel named {vessel}"
      :unknown_duty(duty) => "this vessel has no duty named {duty}"
      :unknown_drill(drill) => "the plan has no drill named {drill}"
      :already_aboard(person, vessel) => "{person} is still aboard {vessel}"
      :not_aboard(person) => "{person} isn't aboard this vessel"
      :nobody_attended => "nobody who was aboard attended this drill"
    }
  }
}
