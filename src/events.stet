// What the operator records, and the reasons that a record can be refused.

pub module

import format
import json { Json }
import time
import ./plan { Name }

pub data Event { at: Moment, vessel: Name, action: Action }

pub type Action =
  | join(Posting)
  | leave(Leaving)
  | assign(Posting)  // The duties replace those that the person had.
  | swap(Swap)
  | drill(Attendance)
  | sail  // This is a record of what happened, so it's accepted even if the ferry wasn't ready.

pub data Posting { person: Name, duties: Set<Name> = Set() }
pub data Leaving { person: Name }
pub data Swap { person: Name, other: Name }

// A drill's sheet. If it's entered late, `held` is when the drill took place.
pub data Attendance { drill: Name, attendees: Set<Name>, held: Moment? = none }

// When the drill took place, if its sheet was entered at this time.
pub fn Attendance.held_at(self, entered: Moment) -> Moment { @held else entered }

// In JSON, an action's fields stand beside `at` and `vessel`.
data Line is Json { at: Moment, vessel: Name, action: format.Flat<Action> }

Action is Json { tag = :member("event") }
Posting is Json
Leaving is Json
Swap is Json
Attendance is Json

// Reads an event from JSON, as in
// {"at": "2027-01-04T08:00:00Z", "vessel": "Skua", "event": "leave", "person": "Ann"}.
pub fn Event.parse(source: [u8]) -> Event fails json.Error {
  line = json.decode_strict<Line>(source)
  Event { at: line.at, vessel: line.vessel, action: line.action.value }
}

// This needs no plan or crew, so it applies to a roster's skipped events too.
internal fn Event.check_held(self) fails Refusal {
  if @action is :drill(sheet) and sheet.held_at(@at) > @at { fail Refusal.held_after_entry }
}

// When an event took place, which for a late sheet is when its drill was held. Claims use this, and
// the code uses `held_at`, so that a slip in one can't change both.
internal spec fn Event.took_place_at(self) -> Moment {
  if @action is :drill(sheet) and sheet.held is some(held) { held } else { @at }
}

internal spec fn Event.is_late(self) -> Bool { @took_place_at() < @at }
internal spec fn Event.is_held_after_entry(self) -> Bool { @took_place_at() > @at }

// A time is before the last event, if there has been one.
internal spec fn is_too_early(at: Moment, latest: Moment?) -> Bool {
  latest is some(last) and at < last
}

// Time arithmetic stops about 18,000 years from 1970, and at that last moment, adding a day changes
// nothing. So a drill that's held then lapses at once, and no claim can say that it clears a ferry.
internal spec fn is_before_end_of_time(at: Moment) -> Bool { at < at + 24h }

pub type Refusal =
  | too_early(latest: Moment)
  | unknown_vessel(Name)
  | unknown_duty(Name)
  | unknown_drill(Name)
  | already_aboard(person: Name, vessel: Name)
  | not_aboard(Name)
  | nobody_attended
  | held_after_entry

pub Refusal is Shown {
  fn text(self) -> Text {
    match self {
      :too_early(latest) => "this is before an event at {time.Timestamp.of(latest)}"
      :unknown_vessel(vessel) => "the plan has no vessel named {vessel}"
      :unknown_duty(duty) => "this vessel has no duty named {duty}"
      :unknown_drill(drill) => "the plan has no drill named {drill}"
      :already_aboard(person, vessel) => "{person} is still aboard {vessel}"
      :not_aboard(person) => "{person} isn't aboard this vessel"
      :nobody_attended => "nobody who was aboard attended this drill"
      :held_after_entry => "a drill can't be held after it's entered"
    }
  }
}
