// The operator's plan: the vessels, their emergency duties, and the drills that crews have to hold.

pub module

import json { Json }
import unicode

// The name of a person, a vessel, a duty or a drill. Names are compared exactly, so a stray space,
// which would make "Ann " a second person, is refused.
pub type Name = Text
  where is_name(it), "must be one line, with no space at either end, and not empty"

fn is_name(text: Str) -> Bool {
  not text.is_empty()
    and text == unicode.trim(text)
    and not text.chars.any(char => char.is_unsafe_to_print())
}

pub type Count = Int where it >= 0
pub type Days = Int where it >= 1

pub data Plan {
  vessels: Map<Name, Vessel>,
  drills: Map<Name, Drill>,
  lookahead_hours: Count,  // A lapse that comes this long after departure, or less, is due soon.
}

pub data Vessel {
  class: Name? = none,               // Vessels of the same class are sister ships.
  duties: Map<Name, Count> = Map(),  // Each emergency duty, and how many people have to hold it.
}

pub data Drill {
  interval_days: Days,
  all_hands: Bool = true,     // Everyone aboard needs it, whatever their duties.
  duties: Set<Name> = Set(),  // Whoever holds one of these needs to have drilled in that duty.
  credits_sisters: Bool = false,
  turnover: TurnoverRule? = none,
}

// When turnover is above the threshold, the drill is due this long after the ferry first sails.
// With no grace, it's due before departure.
pub data TurnoverRule { above: Threshold, grace_hours: Count = 0 }

pub type Threshold = percent(Percent) | people(Count)
pub type Percent = Int where 0 <= it <= 99  // Turnover could never be above 100.

pub Plan is Json
Vessel is Json
Drill is Json
TurnoverRule is Json
Threshold is Json

// A mistake in a plan that would leave a drill asking less than the operator meant.
pub type Flaw = for_nobody(drill: Name) | unknown_duty(drill: Name, duty: Name)

pub Flaw is Shown {
  fn text(self) -> Text {
    match self {
      :for_nobody(drill) => "the drill {drill} is for nobody: give it duties, or all_hands"
      :unknown_duty(drill, duty) => "the drill {drill} names the duty {duty}, which no vessel has"
    }
  }
}

// Reads a plan from JSON. A misspelled field is refused, since skipping it would drop a rule.
pub fn Plan.parse(source: [u8]) -> Plan fails json.Error { json.decode_strict<Plan>(source) }

// Every drill is for somebody, and names only duties that some vessel has.
pub spec fn Plan.is_sound(self) -> Bool {
  every _, drill in @drills {
    (drill.all_hands or drill.duties.size > 0) and every duty in drill.duties {
      any _, vessel in @vessels { vessel.duties.has(duty) }
    }
  }
}

pub fn Plan.find_flaw(self) -> Flaw? {
  claim (result is none) == @is_sound()

  for name, drill in @drills {
    if not drill.all_hands and drill.duties.is_empty() { return :for_nobody(name) }
    for duty in drill.duties {
      if not @vessels.any((_, vessel) => vessel.duties.has(duty)) {
        return :unknown_duty(name, duty)
      }
    }
  }

  none
}

pub fn Plan.lookahead(self) -> Duration { 1h * @lookahead_hours }
pub fn Drill.interval(self) -> Duration { 24h * @interval_days }
pub fn TurnoverRule.grace(self) -> Duration { 1h * @grace_hours }

// Whether a drill that was held on one vessel counts for someone who now serves on another.
pub fn Plan.credits(self, drill: Drill, held_on: Name, serving_on: Name) -> Bool {
  claim result
    == (held_on == serving_on
      or (drill.credits_sisters
        and @vessels.get(held_on) is some(there)
        and @vessels.get(serving_on) is some(here)
        and there.class is not none
        and there.class == here.class))

  held_on == serving_on or (drill.credits_sisters and @are_sisters(held_on, serving_on))
}

fn Plan.are_sisters(self, first: Name, second: Name) -> Bool {
  class = @vessels.get(first)?.class else return false
  @vessels.get(second)?.class == class
}
