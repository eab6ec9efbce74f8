// The library's entry point. A Fleet folds events, in order of time, into the state of each vessel.
//
// fleet/recording.stet takes the events, and fleet/recording_rules.stet spells out the rules that
// it's proved to keep. fleet/answers.stet answers questions about the vessels.

pub module

part fleet/recording, fleet/recording_rules, fleet/answers

import ./crew { Crew }
import ./events { Action, Attendance, Event, Posting, Refusal, is_before_end_of_time, is_too_early }
import ./history {
  Entry, History, absentee_has_missed, crew_after, crew_until, crew_until_is_latest,
  turnover_after_entry, has_missed, turnover_after,
}
import ./plan { Flaw, Name, Plan }
import ./readiness { Call, Due, Readiness, Standing, Tally, Vacancy }
import ./training { Credit, Training, credits_needed, is_earned, is_needed }
import ./turnover { Turnover, attends_in_role }

pub type Fleet {
  pub readonly plan: Plan,
  pub readonly crews: Map<Name, Crew>,  // There's one for each vessel in the plan.
  history: Map<Name, History>,          // There's one for each vessel.
  pub readonly training: Training = Training.new(),
  turnover: Map<(Name, Name), Turnover>,  // There's one for each vessel and drill.
  pub readonly latest: Moment? = none,    // The time of the last event.
}
  claim every vessel, _ in @plan.vessels {
    @crews.has(vessel)
      and @history.has(vessel)
      and every drill, _ in @plan.drills { @turnover.has((vessel, drill)) }
  }

  claim every vessel, _ in @crews { @plan.vessels.has(vessel) }

  // Each crew and each turnover is just what its vessel's events leave, taken in the order that
  // they took place. So neither can depend on when a sheet was entered.
  claim every vessel, _ in @plan.vessels { identical(@history[vessel].drills, @plan.drills) }
  claim every vessel, _ in @plan.vessels {
    identical(@crews[vessel], crew_after(@history[vessel].entries))
  }

  claim every vessel, _ in @plan.vessels {
    every name, drill in @plan.drills {
      identical(@turnover[(vessel, name)], turnover_after(@history[vessel].entries, name, drill))
    }
  }

  // Nothing that it remembers is later than the last event.
  claim every _, history in @history {
    every entry in history.entries { @latest is some(latest) and entry.at <= latest }
  }

  claim every _, held_at in @training.latest { @latest is some(latest) and held_at <= latest }

  // A person is aboard one vessel at most.
  claim every vessel, crew in @crews {
    every other, others_crew in @crews {
      every person: Name {
        if crew.has(person) and others_crew.has(person) { vessel == other }
      }
    }
  }

pub fn Fleet.new(take plan: Plan) -> Fleet fails Flaw {
  claim succeeds == plan.is_sound()

  // A fleet starts with nobody aboard, nobody trained, no drill held and no deadline running.
  claim if succeeds {
    identical(result.plan, plan)
      and result.latest is none
      and result.training.latest.size == 0
      and (every _, crew in result.crews { crew.duties.size == 0 })
      and every _, history in result.history { history.entries.size == 0 }
  }

  claim if succeeds {
    every _, turnover in result.turnover {
      turnover.crew_at_drill.size == 0
        and turnover.first_sailing is none
        and turnover.sailed_with.size == 0
        and turnover.absentees.size == 0
    }
  }

  if plan.find_flaw() is some(flaw) { fail flaw }
  crews = Map.of(plan.vessels.keys(), vessel => (vessel, Crew.new()))
  history = Map.of(plan.vessels.keys(), vessel => (vessel, History.new(plan.drills)))
  pairs = plan.vessels.keys().flat_map(vessel => plan.drills.keys().map(drill => (vessel, drill)))
  prove every vessel, _ in plan.vessels {
    every drill, _ in plan.drills { pairs.has((vessel, drill)) }
  }

  Fleet { plan, crews, history, turnover: Map.of(pairs, pair => (pair, Turnover.new())) }
}

// The vessel that a person is aboard, or none if they're ashore.
pub fn Fleet.vessel_of(self, person: Name) -> Name? {
  claim every vessel: Name {
    (result == vessel) == (@crews.get(vessel) is some(crew) and crew.has(person))
  }

  for vessel, crew in @crews {
    if crew.has(person) { return vessel }
  }

  none
}

fn Fleet.check_vessel_and_time(self, vessel: Name, at: Moment) {
  if not @plan.vessels.has(vessel) { fail Refusal.unknown_vessel(vessel) }
  if @latest is some(latest) and at < latest { fail Refusal.too_early(latest) }
}
