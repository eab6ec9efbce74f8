// What a fleet says of a vessel: whether it may sail, which drills are due, and who is trained.
part of fleet

// Which calls an answer lists: all that the rules make, or only those that stop the ferry because
// their deadlines have come.
type Listing = all_calls | stopping_calls

// Judges a departure by the events so far, none of which may be later than it.
pub fn Fleet.readiness(self, vessel: Name, departure: Moment) -> Readiness fails Refusal {
  claim fails == (not @plan.vessels.has(vessel) or is_too_early(departure, @latest))
  claim if succeeds {
    result.may_sail()
      == (@is_manned(vessel)
        and every name, _ in @plan.drills { not @is_stopped_by(vessel, name, departure) })
  }

  // The answer is for this departure. It lists every call that the rules make, and no other, under
  // its own drill. A drill that calls nobody isn't listed.
  claim if succeeds { result.vessel == vessel and result.departure == departure }
  claim if succeeds {
    every due in result.due {
      @plan.drills.has(due.drill) and due.calls.size > 0 and every call: Call {
        due.calls.has(call) == @makes(call, vessel, due.drill, departure)
      }
    }
  }

  claim if succeeds {
    every name, _ in @plan.drills {
      every call: Call {
        if @makes(call, vessel, name, departure) {
          any due in result.due { due.drill == name and due.calls.has(call) }
        }
      }
    }
  }

  // The figures that come with the answer are the vessel's own.
  claim if succeeds {
    result.crew_size == @crews[vessel].duties.size
      and every due in result.due { due.turnover == @tally(vessel, due.drill) }
  }

  claim if succeeds {
    every vacancy: Vacancy {
      result.vacancies.has(vacancy) == @is_vacancy(vacancy, vessel)
    }
  }

  // No drill comes as a surprise. With this crew, one that isn't listed won't stop the ferry at any
  // time within the lookahead.
  claim if succeeds {
    every name, _ in @plan.drills {
      every later: Moment {
        if departure <= later <= departure + 1h * @plan.lookahead_hours
            and every due in result.due { due.drill != name } {
          not @is_stopped_by(vessel, name, later)
        }
      }
    }
  }

  @judge(vessel, departure, :all_calls)
}

// What `readiness` says, less the calls that can wait until after the departure. It's much quicker,
// since it doesn't work out when training that's in date will lapse.
pub fn Fleet.obstacles(self, vessel: Name, departure: Moment) -> Readiness fails Refusal {
  claim fails == (not @plan.vessels.has(vessel) or is_too_early(departure, @latest))
  claim if succeeds {
    result.vessel == vessel
      and result.departure == departure
      and result.crew_size == @crews[vessel].duties.size
      and every vacancy: Vacancy {
        result.vacancies.has(vacancy) == @is_vacancy(vacancy, vessel)
      }
  }

  claim if succeeds {
    (result.crew_size > 0 and result.vacancies.is_empty()) == @is_manned(vessel)
  }

  // It lists exactly the drills that would stop the ferry, each with the calls that would.
  claim if succeeds {
    every due in result.due {
      @plan.drills.has(due.drill)
        and @is_stopped_by(vessel, due.drill, departure)
        and due.is_due_by(departure)
        and due.turnover == @tally(vessel, due.drill)
        and (every call in due.calls {
          @crews[vessel].takes_part(@plan.drills[due.drill], call.person)
        })
        and every call: Call {
          due.calls.has(call)
            == (@makes(call, vessel, due.drill, departure) and call.deadline <= departure)
        }
    }
  }

  claim if succeeds {
    every name, _ in @plan.drills {
      if @is_stopped_by(vessel, name, departure) {
        any due in result.due { due.drill == name }
      }
    }
  }

  @judge(vessel, departure, :stopping_calls)
}

fn Fleet.judge(self, vessel: Name, departure: Moment, listing: Listing) -> Readiness {
  claim if succeeds {
    every due in result.due {
      @plan.drills.has(due.drill) and @is_listed_as(due, vessel, departure, listing)
    }
  }

  claim if succeeds {
    every name, _ in @plan.drills {
      (any due in result.due { due.drill == name })
        or @is_left_out(vessel, name, departure, listing)
    }
  }

  @check_vessel_and_time(vessel, departure)
  Readiness {
    vessel,
    departure,
    crew_size: @crews[vessel].duties.size,
    vacancies: @vacancies(vessel),
    due: @plan.drills.keys().filter_map(name => @due(vessel, name, departure, listing)),
  }
}

fn Fleet.vacancies(self, vessel: Name) -> List<Vacancy> {
  claim every vacancy: Vacancy { result.has(vacancy) == @is_vacancy(vacancy, vessel) }

  @plan.vessels[vessel].duties.filter_map((duty, needed) => {
    holders = @crews[vessel].count_holders(duty)
    if holders < needed { Vacancy { duty, needed, holders } } else { none }
  })
}

// Returns none if the drill has no call to list.
fn Fleet.due(self, vessel: Name, name: Name, departure: Moment, listing: Listing) -> Due? {
  proved require @plan.vessels.has(vessel) and @plan.drills.has(name)

  claim if result is some(due) {
    due.drill == name and @is_listed_as(due, vessel, departure, listing)
  }

  claim if result is none { @is_left_out(vessel, name, departure, listing) }

  turnover = @turnover[(vessel, name)]
  drill = @plan.drills[name]
  crew = @crews[vessel]
  var turnover_calls = turnover.calls(drill, crew, departure)
  if listing is :stopping_calls { turnover_calls.retain(call => call.deadline <= departure) }
  calls = @training_calls(vessel, name, departure, listing) + turnover_calls
  if calls.is_empty() { return none }
  prove every call: Call {
    calls.has(call) == @lists(call, vessel, name, departure, listing)
  }

  prove calls.any(call => call.deadline <= departure) == @is_stopped_by(vessel, name, departure)
  Due { drill: name, calls, turnover: turnover.tally(drill, crew) }
}

fn Fleet.training_calls(
  self,
  vessel: Name,
  name: Name,
  departure: Moment,
  listing: Listing,
) -> List<Call> {
  proved require @plan.vessels.has(vessel)

  claim result.all(call => call.deadline > departure) == @is_drilled(vessel, name, departure)
  claim every call: Call {
    result.has(call)
      == (call.reason is :untrained(_) | :lapse(_)
        and @lists(call, vessel, name, departure, listing))
  }

  claim if listing is :all_calls and result.is_empty() {
    every later: Moment {
      if later <= departure + 1h * @plan.lookahead_hours { @is_drilled(vessel, name, later) }
    }
  }

  drill = @plan.drills[name]
  var needed = credits_needed(name, drill, vessel, @crews[vessel])

  // Someone who is in date can't stop the ferry, and `covers` is the quick way to tell.
  if listing is :stopping_calls {
    needed.retain(wanted => not @training.covers(@plan, drill, wanted, departure))
  }

  prove every wanted: Credit {
    needed.has(wanted)
      == (is_needed(wanted, name, drill, vessel, @crews[vessel])
        and (listing is :all_calls or not @training.is_in_date(@plan, drill, wanted, departure)))
  }

  needed.filter_map(wanted => @training_call(wanted, departure))
}

fn Fleet.training_call(self, wanted: Credit, departure: Moment) -> Call? {
  claim @training.is_in_date(@plan, @plan.drills[wanted.drill], wanted, departure)
    == not (result is some(call) and call.deadline <= departure)
  claim every call: Call {
    (result == call) == @makes_for_training(call, wanted, departure)
  }

  lapses_at = @training.lapses_at(@plan, @plan.drills[wanted.drill], wanted)
    else return Call { person: wanted.person, reason: :untrained(wanted.role), deadline: departure }

  if lapses_at > departure + @plan.lookahead() { return none }
  Call { person: wanted.person, reason: :lapse(wanted.role), deadline: lapses_at }
}

// All the training that a vessel's crew needs, in order of name, whether or not any is due.
pub fn Fleet.standings(self, vessel: Name) -> List<Standing> fails Refusal {
  claim succeeds == @plan.vessels.has(vessel)
  claim if succeeds {
    every standing: Standing { result.has(standing) == @is_standing(standing, vessel) }
  }

  if not @plan.vessels.has(vessel) { fail Refusal.unknown_vessel(vessel) }

  var standings = List<Standing>()
  for name, _ in @plan.drills {
    invariant every standing: Standing {
      standings.has(standing) == (@is_standing(standing, vessel) and not _rest.has(standing.drill))
    }

    standings.append(@drill_standings(vessel, name))
  }

  standings.sorted_by(standing => standing.person[..])
}

fn Fleet.drill_standings(self, vessel: Name, name: Name) -> List<Standing> {
  claim every standing: Standing {
    result.has(standing) == (standing.drill == name and @is_standing(standing, vessel))
  }

  drill = @plan.drills[name]
  credits_needed(name, drill, vessel, @crews[vessel]).map(wanted => {
    lapses_at = @training.lapses_at(@plan, drill, wanted)
    Standing { person: wanted.person, drill: name, role: wanted.role, lapses_at }
  })
}

// Who is new to a vessel since it last held a drill, whether or not that makes the drill due.
pub fn Fleet.tally(self, vessel: Name, drill: Name) -> Tally fails Refusal {
  claim succeeds == (@plan.vessels.has(vessel) and @plan.drills.has(drill))
  claim if succeeds {
    result == @turnover[(vessel, drill)].tally(@plan.drills[drill], @crews[vessel])
  }

  if not @plan.vessels.has(vessel) { fail Refusal.unknown_vessel(vessel) }
  if not @plan.drills.has(drill) { fail Refusal.unknown_drill(drill) }
  @turnover[(vessel, drill)].tally(@plan.drills[drill], @crews[vessel])
}

// Nobody is said to have missed a drill unless they were aboard when it was held, and aren't on its
// sheet. `readiness` and `obstacles` give no call that the rules don't make.
pub proof fn absentees_have_missed_a_drill(
  fleet: Fleet,
  call: Call,
  vessel: Name,
  name: Name,
  departure: Moment,
) {
  require fleet.plan.vessels.has(vessel) and fleet.plan.drills.has(name)
  require fleet.makes(call, vessel, name, departure) and call.reason is :absentee

  claim has_missed(fleet.history[vessel].entries, name, call.person)

  absentee_has_missed(fleet.history[vessel].entries, name, fleet.plan.drills[name], call.person)
}

// The rest of this file is the words that the claims above use.

// A drill that's listed has just the calls that it should, and is due by the departure exactly when
// it stops the ferry.
spec fn Fleet.is_listed_as(
  self,
  due: Due,
  vessel: Name,
  departure: Moment,
  listing: Listing,
) -> Bool {
  opaque
  name = due.drill
  due.calls.size > 0
    and (every call: Call {
      due.calls.has(call) == @lists(call, vessel, name, departure, listing)
    })
    and due.is_due_by(departure) == @is_stopped_by(vessel, name, departure)
    and (listing is :all_calls or due.is_due_by(departure))
    and due.turnover == @turnover[(vessel, name)].tally(@plan.drills[name], @crews[vessel])
}

// A drill that's left out has no call to list, and doesn't stop the ferry. If all calls are being
// listed, it won't within the lookahead either.
spec fn Fleet.is_left_out(
  self,
  vessel: Name,
  name: Name,
  departure: Moment,
  listing: Listing,
) -> Bool {
  opaque
  (every call: Call { not @lists(call, vessel, name, departure, listing) })
    and not @is_stopped_by(vessel, name, departure)
    and every later: Moment {
      if listing is :all_calls and later <= departure + 1h * @plan.lookahead_hours {
        not @is_stopped_by(vessel, name, later)
      }
    }
}

// Whether this call is one that the rules make, and of the kind that's being listed.
spec fn Fleet.lists(
  self,
  call: Call,
  vessel: Name,
  name: Name,
  departure: Moment,
  listing: Listing,
) -> Bool {
  @makes(call, vessel, name, departure) and (listing is :all_calls or call.deadline <= departure)
}

// Whether the rules make this call to a drill, for a departure at this time.
spec fn Fleet.makes(self, call: Call, vessel: Name, name: Name, departure: Moment) -> Bool {
  drill = @plan.drills[name]
  crew = @crews[vessel]
  match call.reason {
    :untrained(role) | :lapse(role) => {
      wanted = Credit { person: call.person, drill: name, role, vessel }
      is_needed(wanted, name, drill, vessel, crew) and @makes_for_training(call, wanted, departure)
    }
    :newcomer | :absentee => @turnover[(vessel, name)].makes(call, drill, crew, departure)
  }
}

// Missing training is due at the departure. Training that lapses by the end of the lookahead is due
// when it lapses.
spec fn Fleet.makes_for_training(self, call: Call, wanted: Credit, departure: Moment) -> Bool {
  drill = @plan.drills[wanted.drill]
  call.person == wanted.person and match call.reason {
    :untrained(role) => role == wanted.role
      and not @training.is_trained(@plan, drill, wanted)
      and call.deadline == departure
    :lapse(role) => role == wanted.role
      and @training.ends_at(@plan, drill, wanted, call.deadline)
      and call.deadline <= departure + 1h * @plan.lookahead_hours
    :newcomer | :absentee => false
  }
}

// The vessel has a crew, and enough of them hold each emergency duty.
pub spec fn Fleet.is_manned(self, vessel: Name) -> Bool {
  crew = @crews[vessel]
  crew.duties.size > 0
    and every duty, needed in @plan.vessels[vessel].duties { crew.count_holders(duty) >= needed }
}

// The ordinary check wouldn't let the vessel leave at this time, on account of this drill.
pub spec fn Fleet.is_stopped_by(self, vessel: Name, name: Name, at: Moment) -> Bool {
  not @is_drilled(vessel, name, at) or @is_overdue_by_turnover(vessel, name, at)
}

// Everyone aboard is in date for a drill, in each role that it asks of them.
spec fn Fleet.is_drilled(self, vessel: Name, name: Name, at: Moment) -> Bool {
  drill = @plan.drills[name]
  every wanted: Credit {
    if is_needed(wanted, name, drill, vessel, @crews[vessel]) {
      @training.is_in_date(@plan, drill, wanted, at)
    }
  }
}

spec fn Fleet.is_vacancy(self, vacancy: Vacancy, vessel: Name) -> Bool {
  @plan.vessels[vessel].duties.get(vacancy.duty) is some(needed)
    and vacancy.needed == needed
    and vacancy.holders == @crews[vessel].count_holders(vacancy.duty)
    and vacancy.holders < needed
}

spec fn Fleet.is_overdue_by_turnover(self, vessel: Name, name: Name, at: Moment) -> Bool {
  @turnover[(vessel, name)].is_overdue(@plan.drills[name], @crews[vessel], at)
}

// Someone aboard needs this training, and it lapses when the standing says, or they've had none.
spec fn Fleet.is_standing(self, standing: Standing, vessel: Name) -> Bool {
  drill = @plan.drills.get(standing.drill) else return false
  wanted = Credit { person: standing.person, drill: standing.drill, role: standing.role, vessel }
  is_needed(wanted, standing.drill, drill, vessel, @crews[vessel]) and match standing.lapses_at {
    none => not @training.is_trained(@plan, drill, wanted)
    some(end) => @training.ends_at(@plan, drill, wanted, end)
  }
}
