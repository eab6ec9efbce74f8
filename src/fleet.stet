// The library's entry point. A Fleet folds events, in order of time, into the state of each vessel.

pub module

import ./crew { Crew }
import ./events { Action, Attendance, Event, Posting, Refusal }
import ./history {
  Entry, History, absentee_has_missed, crew_after, crew_until, crew_until_is_latest, followed,
  has_missed, turnover_after,
}
import ./plan { Flaw, Name, Plan }
import ./readiness { Call, Due, Readiness, Standing, Tally, Vacancy }
import ./training { Credit, Training, credits_needed, is_earned, is_needed }
import ./turnover { Turnover }

pub type Fleet {
  pub readonly plan: Plan,
  pub readonly crews: Map<Name, Crew>,  // There's one for each vessel in the plan.
  history: Map<Name, History>,          // There's one for each vessel.
  pub readonly training: Training = Training.new(),
  turnover: Map<(Name, Name), Turnover>,  // There's one for each vessel and drill.
  pub readonly latest: Moment? = none,    // The time of the last event.
}
  claim every vessel, _ in @plan.vessels {
    @crews.has(vessel)
      and @history.has(vessel)
      and every drill, _ in @plan.drills { @turnover.has((vessel, drill)) }
  }

  claim every vessel, _ in @crews { @plan.vessels.has(vessel) }

  // Each crew and each turnover is just what its vessel's events leave, taken in the order that
  // they took place. So neither can depend on when a sheet was entered.
  claim every vessel, _ in @plan.vessels { identical(@history[vessel].drills, @plan.drills) }
  claim every vessel, _ in @plan.vessels {
    identical(@crews[vessel], crew_after(@history[vessel].entries))
  }

  claim every vessel, _ in @plan.vessels {
    every name, drill in @plan.drills {
      identical(@turnover[(vessel, name)], turnover_after(@history[vessel].entries, name, drill))
    }
  }

  // Nothing that it remembers is later than the last event.
  claim every _, history in @history {
    every entry in history.entries { @latest is some(latest) and entry.at <= latest }
  }

  claim every _, held_at in @training.latest { @latest is some(latest) and held_at <= latest }

  // A person is aboard one vessel at most.
  claim every vessel, crew in @crews {
    every other, others_crew in @crews {
      every person: Name {
        if crew.has(person) and others_crew.has(person) { vessel == other }
      }
    }
  }

pub fn Fleet.new(take plan: Plan) -> Fleet fails Flaw {
  claim succeeds == plan.is_sound()

  // A fleet starts with nobody aboard, nobody trained, no drill held and no deadline running.
  claim if succeeds {
    identical(result.plan, plan)
      and result.latest is none
      and result.training.latest.size == 0
      and (every _, crew in result.crews { crew.duties.size == 0 })
      and every _, history in result.history { history.entries.size == 0 }
  }

  claim if succeeds {
    every _, turnover in result.turnover {
      turnover.crew_at_drill.size == 0
        and turnover.first_sailing is none
        and turnover.sailed_with.size == 0
        and turnover.absentees.size == 0
    }
  }

  if plan.find_flaw() is some(flaw) { fail flaw }
  crews = Map.of(plan.vessels.keys(), vessel => (vessel, Crew.new()))
  history = Map.of(plan.vessels.keys(), vessel => (vessel, History.new(plan.drills)))
  pairs = plan.vessels.keys().flat_map(vessel => plan.drills.keys().map(drill => (vessel, drill)))
  prove every vessel, _ in plan.vessels {
    every drill, _ in plan.drills { pairs.has((vessel, drill)) }
  }

  Fleet { plan, crews, history, turnover: Map.of(pairs, pair => (pair, Turnover.new())) }
}

// Events at the same time take effect in the order that they're recorded. A late sheet takes effect
// as if it had been recorded when its drill was held, after every event up to and including then.
//
// Returns the names on a drill's attendance that got no credit because they weren't aboard when
// it was held.
pub fn Fleet.record(edit self, event: Event) -> List<Name> fails Refusal {
  // For a drill, these are when it was held and who was aboard then.
  spec held_at = if event.action is :drill(sheet) { sheet.held else event.at } else { event.at }
  spec crew_then = (old self).crew_at_event(event)
  spec is_late = held_at < event.at

  // An event is refused exactly when it doesn't fit the plan, the crews or the order of time.
  claim succeeds == (old self).accepts(event)
  claim if succeeds { @latest == event.at }

  // An event that is refused changes nothing.
  claim if fails { identical(self, old self) }

  claim identical(@plan, old @plan)

  // A join, a leave, an assignment or a swap changes just the people that it names, on its own
  // vessel. Nothing else changes who is aboard, or with which duties.
  claim if succeeds { @has_crews_after(old self, event.vessel, event.action) }

  // An event is filed in its own vessel's history, at the time when it took place, after all those
  // up to and including that time. So a late sheet is just where it would have been on time. The
  // claims below that leave out late sheets hold of one there, since a replay takes the same steps.
  claim if succeeds {
    @files(old self, event.vessel, Entry.new(held_at, event.action))
  }

  // The past crews that late sheets go by are the real ones. An event changes none from before its
  // time, and from then on they're today's.
  claim if succeeds { @keeps_past_crews(old self, event.at) }

  // Only a drill changes anyone's training, so a swap of duties never transfers it.
  claim if event.action is not :drill(_) { identical(@training, old @training) }

  // A drill counts for those who attended it while aboard, in the roles that they had then, and
  // for nobody else. It counts from when it was held, unless they've had a later one.
  claim if succeeds and event.action is :drill(sheet) {
    every credit: Credit {
      spec is_new = is_earned(credit, sheet, event.vessel, crew_then)
      @training.latest.get(credit)
        == if is_new {
          (old @training).latest_with(credit, held_at)
        } else {
          (old @training).latest.get(credit)
        }
    }
  }

  // A sheet that's entered on time always counts from its entry.
  claim if succeeds and event.action is :drill(sheet) and held_at == event.at {
    every credit: Credit {
      if is_earned(credit, sheet, event.vessel, @crews[event.vessel]) {
        @training.latest.get(credit) == event.at
      }
    }
  }

  // No sheet shortens anyone's training, on any vessel, or keeps them in date for more than one
  // interval after its drill was held.
  claim every _, drill in @plan.drills {
    every wanted: Credit {
      every at: Moment {
        if (old @training).is_in_date(@plan, drill, wanted, at) {
          @training.is_in_date(@plan, drill, wanted, at)
        } else if @training.is_in_date(@plan, drill, wanted, at) {
          at < held_at + 24h * drill.interval_days
        }
      }
    }
  }

  // Every attendee who got no credit is pointed out, and nobody else.
  claim if succeeds {
    every person: Name {
      result.has(person)
        == (event.action is :drill(sheet)
          and sheet.attendees.has(person)
          and not crew_then.has(person))
    }
  }

  // Only a vessel's own drill changes whom its turnover is counted against, and it makes that
  // everyone aboard but the newcomers who still owe it. So someone who leaves and returns isn't
  // new, and no port of call restarts a grace period.
  claim every vessel, _ in @plan.vessels {
    every name, drill in @plan.drills {
      spec before = (old @turnover)[(vessel, name)]
      spec after = @turnover[(vessel, name)]
      if succeeds
          and event.vessel == vessel
          and event.action is :drill(sheet)
          and sheet.drill == name {
        is_late or every person: Name {
          after.crew_at_drill.has(person)
            == before.is_settled_by(person, drill, crew_then, sheet.attendees)
        }
      } else {
        after.continues(before)
      }
    }
  }

  // Someone stops being new only by being aboard when that vessel's drill is held, and attending it
  // if it's for them.
  claim every vessel, _ in @plan.vessels {
    every name, drill in @plan.drills {
      every person: Name {
        if not (old @turnover)[(vessel, name)].crew_at_drill.has(person)
            and @turnover[(vessel, name)].crew_at_drill.has(person) {
          event.vessel == vessel
            and event.action is :drill(sheet)
            and sheet.drill == name
            and (is_late
              or (crew_then.has(person)
                and (sheet.attendees.has(person) or not crew_then.takes_part(drill, person))))
        }
      }
    }
  }

  // A grace period begins at the vessel's first sailing above the threshold, at that sailing's
  // time, and lasts until it holds the drill.
  claim if succeeds and not is_late {
    every vessel, _ in @plan.vessels {
      every name, drill in @plan.drills {
        spec before = (old @turnover)[(vessel, name)]
        @turnover[(vessel, name)].first_sailing == match event.action {
          :sail if event.vessel == vessel =>
            before.start_after_sailing(drill, @crews[vessel], event.at)
          :drill(sheet) if event.vessel == vessel and sheet.drill == name => none
          else => before.first_sailing
        }
      }
    }
  }

  // A newcomer whom turnover is calling when the ferry sails keeps that deadline, and so stays new,
  // until they attend that vessel's drill while it's for them. Nobody else is held to one.
  claim if succeeds and not is_late {
    every vessel, _ in @plan.vessels {
      every name, drill in @plan.drills {
        spec before = (old @turnover)[(vessel, name)]
        every person: Name {
          @turnover[(vessel, name)].sailed_with.get(person) == match event.action {
            :sail if event.vessel == vessel =>
              before.deadline_after_sailing(person, drill, @crews[vessel], event.at)
            :drill(sheet)
              if event.vessel == vessel
                and sheet.drill == name
                and sheet.attendees.has(person)
                and crew_then.takes_part(drill, person) => none
            else => before.sailed_with.get(person)
          }
        }
      }
    }
  }

  // Sailing puts no deadline off. Whoever turnover called for this departure is still called, by
  // the same time, however late the next one is.
  claim if succeeds and event.action is :sail {
    spec crew = @crews[event.vessel]
    every name, drill in @plan.drills {
      spec key = (event.vessel, name)
      every next: Moment {
        every call: Call {
          @turnover[key].makes(call, drill, crew, next)
            == (old @turnover)[key].makes(call, drill, crew, event.at)
        }
      }
    }
  }

  // A drill never lets off someone whom turnover called and who missed it, or gives them longer.
  claim if succeeds and not is_late and event.action is :drill(sheet) {
    spec key = (event.vessel, sheet.drill)
    every call in (old @turnover)[key].calls(
      @plan.drills[sheet.drill],
      @crews[event.vessel],
      event.at,
    ) {
      (sheet.attendees.has(call.person) and crew_then.has(call.person))
        or @turnover[key].holds_to(call)
    }
  }

  // Nor does it let off an absentee who is ashore or out of the duty, whatever the attendance says.
  // No event does, but their attending that vessel's drill while it's for them.
  claim every key, before in old @turnover {
    every person, had in before.absentees {
      (@turnover.get(key) is some(after)
          and after.absentees.get(person) is some(deadline)
          and deadline <= had)
        or (succeeds
          and event.action is :drill(sheet)
          and key == (event.vessel, sheet.drill)
          and (is_late
            or (sheet.attendees.has(person)
              and crew_then.takes_part(@plan.drills[sheet.drill], person))))
    }
  }

  // Attending does clear them, and the only new absentees are the newcomers who were called and
  // missed it.
  claim if succeeds and not is_late and event.action is :drill(sheet) {
    spec key = (event.vessel, sheet.drill)
    every person: Name {
      @turnover[key].absentees.get(person) == (old @turnover)[key].deadline_after_drill(
        person,
        @plan.drills[sheet.drill],
        crew_then,
        sheet.attendees,
        event.at,
      )
    }
  }

  // A drill that everyone whom it's for attends, and that's entered on time, no longer stops the
  // ferry, short of the end of time.
  claim if succeeds
      and event.action is :drill(sheet)
      and held_at == event.at
      and event.at < event.at + 24h {
    spec crew = @crews[event.vessel]
    if every person: Name {
      not crew.takes_part(@plan.drills[sheet.drill], person) or sheet.attendees.has(person)
    } {
      @is_drilled(event.vessel, sheet.drill, event.at)
        and not @is_overdue_by_turnover(event.vessel, sheet.drill, event.at)
    }
  }

  // Holding one drill, or sailing, makes no difference to whether another stops the ferry then.
  claim if event.action is :drill(_) | :sail { identical(@crews, old @crews) }
  claim if succeeds and event.action is :drill(sheet) {
    every name, _ in @plan.drills {
      if name != sheet.drill {
        identical(@turnover[(event.vessel, name)], (old @turnover)[(event.vessel, name)])
          and @is_drilled(event.vessel, name, event.at)
            == (old self).is_drilled(event.vessel, name, event.at)
      }
    }
  }

  claim if succeeds and event.action is :sail {
    every name, _ in @plan.drills {
      @is_overdue_by_turnover(event.vessel, name, event.at)
        == (old self).is_overdue_by_turnover(event.vessel, name, event.at)
    }
  }

  event.check_held()
  @check_vessel_and_time(event.vessel, event.at)
  match event.action {
    :join(_) | :leave(_) | :assign(_) | :swap(_) =>
      @change_crew(event.vessel, event.at, event.action)
    :drill(sheet) => return @hold_drill(event.vessel, event.at, sheet)
    :sail => @sail(event.vessel, event.at)
  }

  []
}

pub spec fn Fleet.accepts(self, event: Event) -> Bool {
  vessel = @plan.vessels.get(event.vessel) else return false
  if @latest is some(latest) and event.at < latest { return false }

  aboard = @crews[event.vessel].duties
  match event.action {
    :join(posting) => (every duty in posting.duties { vessel.duties.has(duty) })
      and every _, crew in @crews { not crew.duties.has(posting.person) }
    :assign(posting) =>
      (every duty in posting.duties { vessel.duties.has(duty) }) and aboard.has(posting.person)
    :leave(leaving) => aboard.has(leaving.person)
    :swap(pair) => aboard.has(pair.person) and aboard.has(pair.other)
    :drill(sheet) => @plan.drills.has(sheet.drill)
      and not (sheet.held is some(held) and held > event.at)
      and any person in sheet.attendees { @crew_at_event(event).duties.has(person) }
    :sail => true
  }
}

// The crew when the next event took place, which is today's unless that's a late sheet.
spec fn Fleet.crew_at_event(self, event: Event) -> Crew {
  crew = @crews.get(event.vessel) else return Crew.new()
  if event.action is :drill(sheet) and sheet.held is some(held) and held < event.at {
    return crew_until(@history[event.vessel].entries, held) else Crew.new()
  }

  crew
}

// The entry has gone into this vessel's history, and no other has changed.
spec fn Fleet.files(self, before: Fleet, vessel: Name, entry: Entry) -> Bool {
  opaque
  every other, _ in @plan.vessels {
    if other == vessel {
      @history[other].files(before.history[other], entry)
    } else {
      identical(@history[other], before.history[other])
    }
  }
}

spec fn Fleet.keeps_past_crews(self, before: Fleet, now: Moment) -> Bool {
  opaque
  every vessel, _ in @plan.vessels {
    every at: Moment {
      identical(
        crew_until(@history[vessel].entries, at),
        if at < now { crew_until(before.history[vessel].entries, at) } else { @crews[vessel] },
      )
    }
  }
}

spec fn Fleet.has_crews_after(self, before: Fleet, vessel: Name, action: Action) -> Bool {
  every other, _ in @plan.vessels {
    spec crew = before.crews[other]
    every person: Name {
      identical(
        @crews[other].duties.get(person),
        if other == vessel { duties_after(action, crew, person) } else { crew.duties.get(person) },
      )
    }
  }
}

// The duties that a person holds after an action on this crew's vessel, or none if not aboard it.
spec fn duties_after(action: Action, before: Crew, person: Name) -> Set<Name>? {
  match action {
    :join(posting) | :assign(posting) if posting.person == person => posting.duties
    :leave(leaving) if leaving.person == person => none
    :swap(pair) if pair.person == person => before.duties.get(pair.other)
    :swap(pair) if pair.other == person => before.duties.get(pair.person)
    else => before.duties.get(person)
  }
}

// Judges a departure by the events so far, none of which may be later than it.
pub fn Fleet.readiness(self, vessel: Name, departure: Moment) -> Readiness fails Refusal {
  claim fails == (not @plan.vessels.has(vessel) or (@latest is some(latest) and departure < latest))
  claim if succeeds {
    result.may_sail()
      == (@is_manned(vessel) and every name, _ in @plan.drills {
        @is_drilled(vessel, name, departure)
          and not @is_overdue_by_turnover(vessel, name, departure)
      })
  }

  // The answer is for this departure. It lists every call that the rules make, and no other, under
  // its own drill. A drill that calls nobody isn't listed.
  claim if succeeds { result.vessel == vessel and result.departure == departure }
  claim if succeeds {
    every due in result.due {
      @plan.drills.has(due.drill) and due.calls.size > 0 and every call: Call {
        due.calls.has(call) == @makes(call, vessel, due.drill, departure)
      }
    }
  }

  claim if succeeds {
    every name, _ in @plan.drills {
      every call: Call {
        if @makes(call, vessel, name, departure) {
          any due in result.due { due.drill == name and due.calls.has(call) }
        }
      }
    }
  }

  // The figures that come with the answer are the vessel's own.
  claim if succeeds {
    result.crew_size == @crews[vessel].duties.size
      and every due in result.due { due.turnover == @tally(vessel, due.drill) }
  }

  claim if succeeds {
    every vacancy: Vacancy {
      result.vacancies.has(vacancy) == @is_vacancy(vacancy, vessel)
    }
  }

  // No drill comes as a surprise. With this crew, one that isn't listed won't stop the ferry at any
  // time within the lookahead.
  claim if succeeds {
    every name, _ in @plan.drills {
      every later: Moment {
        if departure <= later <= departure + 1h * @plan.lookahead_hours
            and every due in result.due { due.drill != name } {
          @is_drilled(vessel, name, later) and not @is_overdue_by_turnover(vessel, name, later)
        }
      }
    }
  }

  @check_vessel_and_time(vessel, departure)
  due = @plan.drills.keys().map(name => @due(vessel, name, departure))
  Readiness {
    vessel,
    departure,
    crew_size: @crews[vessel].duties.size,
    vacancies: @vacancies(vessel),
    due: due.filter(each => not each.calls.is_empty()),
  }
}

// What `readiness` says, less the calls that can wait until after the departure. It's much quicker,
// since it doesn't work out when training that's in date will lapse.
pub fn Fleet.obstacles(self, vessel: Name, departure: Moment) -> Readiness fails Refusal {
  claim fails == (not @plan.vessels.has(vessel) or (@latest is some(latest) and departure < latest))
  claim if succeeds {
    result.vessel == vessel
      and result.departure == departure
      and result.crew_size == @crews[vessel].duties.size
      and every vacancy: Vacancy {
        result.vacancies.has(vacancy) == @is_vacancy(vacancy, vessel)
      }
  }

  claim if succeeds {
    (result.crew_size > 0 and result.vacancies.is_empty()) == @is_manned(vessel)
  }

  // It lists exactly the drills that would stop the ferry, each with the calls that would.
  claim if succeeds {
    every due in result.due {
      @plan.drills.has(due.drill)
        and @is_stopped_by(vessel, due.drill, departure)
        and due.is_due_by(departure)
        and due.turnover == @tally(vessel, due.drill)
        and (every call in due.calls {
          @crews[vessel].takes_part(@plan.drills[due.drill], call.person)
        })
        and every call: Call {
          due.calls.has(call)
            == (@makes(call, vessel, due.drill, departure) and call.deadline <= departure)
        }
    }
  }

  claim if succeeds {
    every name, _ in @plan.drills {
      if @is_stopped_by(vessel, name, departure) {
        any due in result.due { due.drill == name }
      }
    }
  }

  @check_vessel_and_time(vessel, departure)
  Readiness {
    vessel,
    departure,
    crew_size: @crews[vessel].duties.size,
    vacancies: @vacancies(vessel),
    due: @plan.drills.keys().filter_map(name => @due_now(vessel, name, departure)),
  }
}

fn Fleet.due_now(self, vessel: Name, name: Name, departure: Moment) -> Due? {
  proved require @plan.vessels.has(vessel) and @plan.drills.has(name)

  claim (result is not none) == @is_stopped_by(vessel, name, departure)
  claim if result is some(due) {
    due.drill == name
      and due.is_due_by(departure)
      and due.turnover == @turnover[(vessel, name)].tally(@plan.drills[name], @crews[vessel])
      and every call: Call {
        due.calls.has(call)
          == (@makes(call, vessel, name, departure) and call.deadline <= departure)
      }
  }

  turnover = @turnover[(vessel, name)]
  drill = @plan.drills[name]
  crew = @crews[vessel]
  calls = @training_calls_now(vessel, name, departure)
    + turnover.calls(drill, crew, departure).filter(call => call.deadline <= departure)
  if calls.is_empty() { return none }
  Due { drill: name, calls, turnover: turnover.tally(drill, crew) }
}

fn Fleet.training_calls_now(self, vessel: Name, name: Name, departure: Moment) -> List<Call> {
  proved require @plan.vessels.has(vessel)

  claim result.is_empty() == @is_drilled(vessel, name, departure)
  claim every call: Call {
    result.has(call)
      == (call.reason is :untrained(_) | :lapse(_)
        and @makes(call, vessel, name, departure)
        and call.deadline <= departure)
  }

  drill = @plan.drills[name]
  credits_needed(name, drill, vessel, @crews[vessel]).filter_map(wanted => {
    if @training.covers(@plan, drill, wanted, departure) { return none }
    @training_call(wanted, departure)
  })
}

// Whether the rules make this call to a drill, for a departure at this time.
spec fn Fleet.makes(self, call: Call, vessel: Name, name: Name, departure: Moment) -> Bool {
  drill = @plan.drills[name]
  crew = @crews[vessel]
  match call.reason {
    :untrained(role) | :lapse(role) => {
      wanted = Credit { person: call.person, drill: name, role, vessel }
      is_needed(wanted, name, drill, vessel, crew) and @makes_for_training(call, wanted, departure)
    }
    :newcomer | :absentee => @turnover[(vessel, name)].makes(call, drill, crew, departure)
  }
}

// Nobody is said to have missed a drill unless they were aboard when it was held, and aren't on its
// sheet. `readiness` and `obstacles` give no call that the rules don't make.
pub proof fn absentees_have_missed_a_drill(
  fleet: Fleet,
  call: Call,
  vessel: Name,
  name: Name,
  departure: Moment,
) {
  require fleet.plan.vessels.has(vessel) and fleet.plan.drills.has(name)
  require fleet.makes(call, vessel, name, departure) and call.reason is :absentee

  claim has_missed(fleet.history[vessel].entries, name, call.person)

  absentee_has_missed(fleet.history[vessel].entries, name, fleet.plan.drills[name], call.person)
}

// Missing training is due at the departure. Training that lapses by the end of the lookahead is due
// when it lapses.
spec fn Fleet.makes_for_training(self, call: Call, wanted: Credit, departure: Moment) -> Bool {
  drill = @plan.drills[wanted.drill]
  call.person == wanted.person and match call.reason {
    :untrained(role) => role == wanted.role
      and not @training.is_trained(@plan, drill, wanted)
      and call.deadline == departure
    :lapse(role) => role == wanted.role
      and @training.ends_at(@plan, drill, wanted, call.deadline)
      and call.deadline <= departure + 1h * @plan.lookahead_hours
    :newcomer | :absentee => false
  }
}

// The vessel has a crew, and enough of them hold each emergency duty.
pub spec fn Fleet.is_manned(self, vessel: Name) -> Bool {
  crew = @crews[vessel]
  crew.duties.size > 0
    and every duty, needed in @plan.vessels[vessel].duties { crew.count_holders(duty) >= needed }
}

// The ordinary check wouldn't let the vessel leave at this time, on account of this drill.
pub spec fn Fleet.is_stopped_by(self, vessel: Name, name: Name, at: Moment) -> Bool {
  not @is_drilled(vessel, name, at) or @is_overdue_by_turnover(vessel, name, at)
}

// Everyone aboard is in date for a drill, in each role that it asks of them.
spec fn Fleet.is_drilled(self, vessel: Name, name: Name, at: Moment) -> Bool {
  drill = @plan.drills[name]
  every wanted: Credit {
    if is_needed(wanted, name, drill, vessel, @crews[vessel]) {
      @training.is_in_date(@plan, drill, wanted, at)
    }
  }
}

spec fn Fleet.is_vacancy(self, vacancy: Vacancy, vessel: Name) -> Bool {
  @plan.vessels[vessel].duties.get(vacancy.duty) is some(needed)
    and vacancy.needed == needed
    and vacancy.holders == @crews[vessel].count_holders(vacancy.duty)
    and vacancy.holders < needed
}

fn Fleet.vacancies(self, vessel: Name) -> List<Vacancy> {
  claim every vacancy: Vacancy { result.has(vacancy) == @is_vacancy(vacancy, vessel) }

  @plan.vessels[vessel].duties.filter_map((duty, needed) => {
    holders = @crews[vessel].count_holders(duty)
    if holders < needed { Vacancy { duty, needed, holders } } else { none }
  })
}

spec fn Fleet.is_overdue_by_turnover(self, vessel: Name, name: Name, at: Moment) -> Bool {
  @turnover[(vessel, name)].is_overdue(@plan.drills[name], @crews[vessel], at)
}

fn Fleet.due(self, vessel: Name, name: Name, departure: Moment) -> Due {
  claim result.is_due_by(departure)
    == (not @is_drilled(vessel, name, departure)
      or @is_overdue_by_turnover(vessel, name, departure))
  claim result.drill == name
  claim result.turnover == @turnover[(vessel, name)].tally(@plan.drills[name], @crews[vessel])
  claim every later: Moment {
    if result.calls.is_empty() and later <= departure + 1h * @plan.lookahead_hours {
      @is_drilled(vessel, name, later) and not @is_overdue_by_turnover(vessel, name, later)
    }
  }

  claim every call: Call {
    result.calls.has(call) == @makes(call, vessel, name, departure)
  }

  turnover = @turnover[(vessel, name)]
  drill = @plan.drills[name]
  crew = @crews[vessel]
  calls = @training_calls(vessel, name, departure) + turnover.calls(drill, crew, departure)
  Due { drill: name, calls, turnover: turnover.tally(drill, crew) }
}

fn Fleet.training_calls(self, vessel: Name, name: Name, departure: Moment) -> List<Call> {
  claim result.all(call => call.deadline > departure) == @is_drilled(vessel, name, departure)
  claim every call: Call {
    result.has(call)
      == (call.reason is :untrained(_) | :lapse(_) and @makes(call, vessel, name, departure))
  }

  claim every later: Moment {
    if result.is_empty() and later <= departure + 1h * @plan.lookahead_hours {
      @is_drilled(vessel, name, later)
    }
  }

  needed = credits_needed(name, @plan.drills[name], vessel, @crews[vessel])
  needed.filter_map(wanted => @training_call(wanted, departure))
}

fn Fleet.training_call(self, wanted: Credit, departure: Moment) -> Call? {
  claim @training.is_in_date(@plan, @plan.drills[wanted.drill], wanted, departure)
    == not (result is some(call) and call.deadline <= departure)
  claim every call: Call {
    (result == call) == @makes_for_training(call, wanted, departure)
  }

  lapses_at = @training.lapses_at(@plan, @plan.drills[wanted.drill], wanted)
    else return Call { person: wanted.person, reason: :untrained(wanted.role), deadline: departure }

  if lapses_at > departure + @plan.lookahead() { return none }
  Call { person: wanted.person, reason: :lapse(wanted.role), deadline: lapses_at }
}

// All the training that a vessel's crew needs, in order of name, whether or not any is due.
pub fn Fleet.standings(self, vessel: Name) -> List<Standing> fails Refusal {
  claim succeeds == @plan.vessels.has(vessel)
  claim if succeeds {
    every standing: Standing { result.has(standing) == @is_standing(standing, vessel) }
  }

  if not @plan.vessels.has(vessel) { fail Refusal.unknown_vessel(vessel) }

  var standings = List<Standing>()
  for name, _ in @plan.drills {
    invariant every standing: Standing {
      standings.has(standing) == (@is_standing(standing, vessel) and not _rest.has(standing.drill))
    }

    standings.append(@drill_standings(vessel, name))
  }

  standings.sorted_by(standing => standing.person[..])
}

fn Fleet.drill_standings(self, vessel: Name, name: Name) -> List<Standing> {
  claim every standing: Standing {
    result.has(standing) == (standing.drill == name and @is_standing(standing, vessel))
  }

  drill = @plan.drills[name]
  credits_needed(name, drill, vessel, @crews[vessel]).map(wanted => {
    lapses_at = @training.lapses_at(@plan, drill, wanted)
    Standing { person: wanted.person, drill: name, role: wanted.role, lapses_at }
  })
}

// Someone aboard needs this training, and it lapses when the standing says, or they've had none.
spec fn Fleet.is_standing(self, standing: Standing, vessel: Name) -> Bool {
  drill = @plan.drills.get(standing.drill) else return false
  wanted = Credit { person: standing.person, drill: standing.drill, role: standing.role, vessel }
  is_needed(wanted, standing.drill, drill, vessel, @crews[vessel]) and match standing.lapses_at {
    none => not @training.is_trained(@plan, drill, wanted)
    some(end) => @training.ends_at(@plan, drill, wanted, end)
  }
}

// Who is new to a vessel since it last held a drill, whether or not that makes the drill due.
pub fn Fleet.tally(self, vessel: Name, drill: Name) -> Tally fails Refusal {
  claim succeeds == (@plan.vessels.has(vessel) and @plan.drills.has(drill))
  claim if succeeds {
    result == @turnover[(vessel, drill)].tally(@plan.drills[drill], @crews[vessel])
  }

  if not @plan.vessels.has(vessel) { fail Refusal.unknown_vessel(vessel) }
  if not @plan.drills.has(drill) { fail Refusal.unknown_drill(drill) }
  @turnover[(vessel, drill)].tally(@plan.drills[drill], @crews[vessel])
}

// The vessel that a person is aboard, or none if they're ashore.
pub fn Fleet.vessel_of(self, person: Name) -> Name? {
  claim every vessel: Name {
    (result == vessel) == (@crews.get(vessel) is some(crew) and crew.has(person))
  }

  for vessel, crew in @crews {
    if crew.has(person) { return vessel }
  }

  none
}

// A vessel's crew as it was after the events up to and including a time.
fn Fleet.crew_at(self, vessel: Name, at: Moment) -> Crew { @history[vessel].crew_at(at) }

// From the last event on, each vessel's crew is today's.
proof fn Fleet.has_latest_crews(self, now: Moment) {
  require not (@latest is some(latest) and now < latest)

  claim every vessel, _ in @plan.vessels {
    every at: Moment {
      if now <= at {
        identical(crew_until(@history[vessel].entries, at), @crews[vessel])
      }
    }
  }

  prove every vessel, _ in @plan.vessels {
    every at: Moment {
      if now <= at {
        identical(crew_until(@history[vessel].entries, at), @crews[vessel])
      }
    }
  } by {
    crew_until_is_latest(@history[vessel].entries, now)
  }
}

fn Fleet.check_vessel_and_time(self, vessel: Name, at: Moment) {
  if not @plan.vessels.has(vessel) { fail Refusal.unknown_vessel(vessel) }
  if @latest is some(latest) and at < latest { fail Refusal.too_early(latest) }
}

fn Fleet.change_crew(edit self, vessel: Name, at: Moment, action: Action) {
  proved require @plan.vessels.has(vessel) and not (@latest is some(latest) and at < latest)
  proved require action is not :drill(_) | :sail

  claim succeeds == (old self).accepts(Event { at, vessel, action })
  claim if fails { identical(self, old self) } else { @latest == at }
  claim identical(@plan, old @plan)
    and identical(@training, old @training)
    and identical(@turnover, old @turnover)
  claim if succeeds { @has_crews_after(old self, vessel, action) }
  claim if succeeds { @files(old self, vessel, Entry.new(at, action)) }
  claim if succeeds { @keeps_past_crews(old self, at) }

  proof @has_latest_crews(at)
  if action is :join(posting) and @vessel_of(posting.person) is some(other) {
    fail Refusal.already_aboard(posting.person, other)
  }

  if action is :assign(posting) and not @crews[vessel].has(posting.person) {
    fail Refusal.not_aboard(posting.person)
  }

  if action is :join(posting) | :assign(posting) { @check_duties(vessel, posting) }
  @crews[vessel].apply(action)
  @history[vessel].add(at, action)
  prove every name, drill in @plan.drills {
    identical(@turnover[(vessel, name)], turnover_after(@history[vessel].entries, name, drill))
  } by {
    spec before = (old @turnover)[(vessel, name)]
    prove identical(
      before,
      followed(before, Entry.new(at, action), name, drill, (old @crews)[vessel]),
    )
  }

  @latest = at
}

fn Fleet.check_duties(self, vessel: Name, posting: Posting) {
  for duty in posting.duties {
    if not @plan.vessels[vessel].duties.has(duty) { fail Refusal.unknown_duty(duty) }
  }
}

fn Fleet.hold_drill(edit self, vessel: Name, at: Moment, sheet: Attendance) -> List<Name> {
  proved require @plan.vessels.has(vessel)
  proved require sheet.held_at(at) <= at and not (@latest is some(latest) and at < latest)

  spec event = Event { at, vessel, action: :drill(sheet) }
  spec entry = Entry.new(sheet.held else at, event.action)
  claim succeeds == (old self).accepts(event)
  claim if fails { identical(self, old self) } else { @latest == at }
  claim identical(@plan, old @plan) and identical(@crews, old @crews)
  claim if succeeds { @files(old self, vessel, entry) }
  claim if succeeds { @keeps_past_crews(old self, at) }

  proof @has_latest_crews(at)
  if not @plan.drills.has(sheet.drill) { fail Refusal.unknown_drill(sheet.drill) }
  held_at = sheet.held_at(at)
  crew = if held_at < at { @crew_at(vessel, held_at) } else { @crews[vessel] }
  if not sheet.attendees.any(person => crew.has(person)) { fail Refusal.nobody_attended }

  @latest = at
  @training.add_drill(sheet, vessel, crew, held_at)
  key = (vessel, sheet.drill)
  if held_at < at {
    @turnover[key] = @history[vessel].add_late(held_at, sheet)
  } else {
    @turnover[key].note_drill(@plan.drills[sheet.drill], crew, sheet.attendees, at)
    @history[vessel].add(at, :drill(sheet))
    prove every name, drill in @plan.drills {
      identical(@turnover[(vessel, name)], turnover_after(@history[vessel].entries, name, drill))
    } by {
      spec before = (old @turnover)[(vessel, name)]
      prove identical(turnover_after((old @history)[vessel].entries, name, drill), before)
      prove identical(
        @turnover[(vessel, name)],
        followed(before, Entry.new(at, :drill(sheet)), name, drill, @crews[vessel]),
      )
    }
  }

  sheet.attendees.keys().filter(person => not crew.has(person))
}

fn Fleet.sail(edit self, vessel: Name, at: Moment) {
  proved require @plan.vessels.has(vessel) and not (@latest is some(latest) and at < latest)

  claim @latest == at
  claim identical(@plan, old @plan)
    and identical(@crews, old @crews)
    and identical(@training, old @training)
  claim @files(old self, vessel, Entry.new(at, :sail))
  claim @keeps_past_crews(old self, at)
  claim every key, before in old @turnover {
    @turnover.get(key) is some(after) and after.continues(before)
  }

  claim every other, _ in @plan.vessels {
    every name, drill in @plan.drills {
      spec before = (old @turnover)[(other, name)]
      spec after = @turnover[(other, name)]
      if other == vessel {
        after.follows_sailing(before, drill, @crews[vessel], at)
      } else {
        identical(after, before)
      }
    }
  }

  proof @has_latest_crews(at)
  for name, drill in @plan.drills {
    invariant every other, _ in @plan.vessels {
      every each_name, each_drill in @plan.drills {
        spec before = (old @turnover)[(other, each_name)]
        spec after = @turnover[(other, each_name)]
        if other == vessel and not _rest.has(each_name) {
          after.follows_sailing(before, each_drill, @crews[vessel], at)
            and identical(
              after,
              followed(before, Entry.new(at, :sail), each_name, each_drill, @crews[vessel]),
            )
        } else {
          identical(after, before)
        }
      }
    }

    invariant every key, before in old @turnover {
      @turnover.get(key) is some(after) and after.continues(before)
    }

    @turnover[(vessel, name)].note_sailing(drill, @crews[vessel], at)
  }

  @history[vessel].add(at, :sail)
  prove identical(crew_after((old @history)[vessel].entries), @crews[vessel])
  prove every name, drill in @plan.drills {
    identical(@turnover[(vessel, name)], turnover_after(@history[vessel].entries, name, drill))
  } by {
    spec before = (old @turnover)[(vessel, name)]
    prove identical(turnover_after((old @history)[vessel].entries, name, drill), before)
    prove identical(
      @turnover[(vessel, name)],
      followed(before, Entry.new(at, :sail), name, drill, @crews[vessel]),
    )
  }

  @latest = at
}
