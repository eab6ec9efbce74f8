// How a fleet takes an event.
part of fleet

// Events at the same time take effect in the order that they're recorded. A late sheet takes effect
// as if it had been recorded when its drill was held, after every event up to and including then.
//
// Returns the names on a drill's attendance that got no credit because they weren't aboard when
// it was held.
pub fn Fleet.record(edit self, event: Event) -> List<Name> fails Refusal {
  // For a drill, these are when it was held and who was aboard then.
  spec held_at = event.took_place_at()
  spec crew_then = (old self).crew_at_event(event)
  spec is_late = event.is_late()

  // An event is refused exactly when it doesn't fit the plan, the crews or the order of time.
  claim succeeds == (old self).accepts(event)
  claim if succeeds { @latest == event.at }

  // An event that is refused changes nothing.
  claim if fails { identical(self, old self) }

  claim identical(@plan, old @plan)

  // A join, a leave, an assignment or a swap changes just the people that it names, on its own
  // vessel. Nothing else changes who is aboard, or with which duties.
  claim if succeeds { @has_crews_after(old self, event.vessel, event.action) }

  // An event is filed in its own vessel's history, at the time when it took place, after all those
  // up to and including that time. So a late sheet is just where it would have been on time. The
  // claims below that leave out late sheets hold of one there, since a replay takes the same steps.
  claim if succeeds {
    @files(old self, event.vessel, Entry.new(held_at, event.action))
  }

  // The past crews that late sheets go by are the real ones. An event changes none from before its
  // time, and from then on they're today's.
  claim if succeeds { @keeps_past_crews(old self, event.at) }

  // Only a drill changes anyone's training, so a swap of duties never transfers it.
  claim if event.action is not :drill(_) { identical(@training, old @training) }

  // A drill counts for those who attended it while aboard, in the roles that they had then, and
  // for nobody else. It counts from when it was held, unless they've had a later one.
  claim if succeeds and event.action is :drill(sheet) {
    every credit: Credit {
      spec is_new = is_earned(credit, sheet, event.vessel, crew_then)
      @training.latest.get(credit)
        == if is_new {
          (old @training).latest_with(credit, held_at)
        } else {
          (old @training).latest.get(credit)
        }
    }
  }

  // A sheet that's entered on time always counts from its entry.
  claim if succeeds and event.action is :drill(sheet) and not is_late {
    every credit: Credit {
      if is_earned(credit, sheet, event.vessel, @crews[event.vessel]) {
        @training.latest.get(credit) == event.at
      }
    }
  }

  // No sheet shortens anyone's training, on any vessel, or keeps them in date for more than one
  // interval after its drill was held.
  claim every _, drill in @plan.drills {
    every wanted: Credit {
      every at: Moment {
        if (old @training).is_in_date(@plan, drill, wanted, at) {
          @training.is_in_date(@plan, drill, wanted, at)
        } else if @training.is_in_date(@plan, drill, wanted, at) {
          at < held_at + 24h * drill.interval_days
        }
      }
    }
  }

  // Every attendee who got no credit is pointed out, and nobody else.
  claim if succeeds {
    every person: Name {
      result.has(person)
        == (event.action is :drill(sheet)
          and sheet.attendees.has(person)
          and not crew_then.has(person))
    }
  }

  // Only a vessel's own drill changes whom its turnover is counted against, and it makes that
  // everyone aboard but the newcomers who still owe it. So someone who leaves and returns isn't
  // new, and no port of call restarts a grace period.
  claim every vessel, _ in @plan.vessels {
    every name, drill in @plan.drills {
      spec before = (old @turnover)[(vessel, name)]
      spec after = @turnover[(vessel, name)]
      if succeeds
          and event.vessel == vessel
          and event.action is :drill(sheet)
          and sheet.drill == name {
        is_late or every person: Name {
          after.crew_at_drill.has(person)
            == before.is_settled_by(person, drill, crew_then, sheet.attendees)
        }
      } else {
        after.continues(before)
      }
    }
  }

  // Someone stops being new only by being aboard when that vessel's drill is held, and attending it
  // if it's for them.
  claim every vessel, _ in @plan.vessels {
    every name, drill in @plan.drills {
      every person: Name {
        if not (old @turnover)[(vessel, name)].crew_at_drill.has(person)
            and @turnover[(vessel, name)].crew_at_drill.has(person) {
          event.vessel == vessel
            and event.action is :drill(sheet)
            and sheet.drill == name
            and (is_late
              or (crew_then.has(person)
                and (sheet.attendees.has(person) or not crew_then.takes_part(drill, person))))
        }
      }
    }
  }

  // A grace period begins at the vessel's first sailing above the threshold, at that sailing's
  // time, and lasts until it holds the drill.
  claim if succeeds and not is_late {
    every vessel, _ in @plan.vessels {
      every name, drill in @plan.drills {
        spec before = (old @turnover)[(vessel, name)]
        @turnover[(vessel, name)].first_sailing == match event.action {
          :sail if event.vessel == vessel =>
            before.start_after_sailing(drill, @crews[vessel], event.at)
          :drill(sheet) if event.vessel == vessel and sheet.drill == name => none
          else => before.first_sailing
        }
      }
    }
  }

  // A newcomer whom turnover is calling when the ferry sails keeps that deadline, and so stays new,
  // until they attend that vessel's drill while it's for them. Nobody else is held to one.
  claim if succeeds and not is_late {
    every vessel, _ in @plan.vessels {
      every name, drill in @plan.drills {
        spec before = (old @turnover)[(vessel, name)]
        every person: Name {
          @turnover[(vessel, name)].sailed_with.get(person) == match event.action {
            :sail if event.vessel == vessel =>
              before.deadline_after_sailing(person, drill, @crews[vessel], event.at)
            :drill(sheet)
              if event.vessel == vessel
                and sheet.drill == name
                and sheet.attendees.has(person)
                and crew_then.takes_part(drill, person) => none
            else => before.sailed_with.get(person)
          }
        }
      }
    }
  }

  // Sailing puts no deadline off. Whoever turnover called for this departure is still called, by
  // the same time, however late the next one is.
  claim if succeeds and event.action is :sail {
    spec crew = @crews[event.vessel]
    every name, drill in @plan.drills {
      spec key = (event.vessel, name)
      every next: Moment {
        every call: Call {
          @turnover[key].makes(call, drill, crew, next)
            == (old @turnover)[key].makes(call, drill, crew, event.at)
        }
      }
    }
  }

  // A drill never lets off someone whom turnover called and who missed it, or gives them longer.
  claim if succeeds and not is_late and event.action is :drill(sheet) {
    spec key = (event.vessel, sheet.drill)
    every call in (old @turnover)[key].calls(
      @plan.drills[sheet.drill],
      @crews[event.vessel],
      event.at,
    ) {
      (sheet.attendees.has(call.person) and crew_then.has(call.person))
        or @turnover[key].holds_to(call)
    }
  }

  // Nor does it let off an absentee who is ashore or out of the duty, whatever the attendance says.
  // No event does, but their attending that vessel's drill while it's for them.
  claim every key, before in old @turnover {
    every person, had in before.absentees {
      (@turnover.get(key) is some(after)
          and after.absentees.get(person) is some(deadline)
          and deadline <= had)
        or (succeeds
          and event.action is :drill(sheet)
          and key == (event.vessel, sheet.drill)
          and (is_late
            or (sheet.attendees.has(person)
              and crew_then.takes_part(@plan.drills[sheet.drill], person))))
    }
  }

  // Attending does clear them, and the only new absentees are the newcomers who were called and
  // missed it.
  claim if succeeds and not is_late and event.action is :drill(sheet) {
    spec key = (event.vessel, sheet.drill)
    every person: Name {
      @turnover[key].absentees.get(person) == (old @turnover)[key].deadline_after_drill(
        person,
        @plan.drills[sheet.drill],
        crew_then,
        sheet.attendees,
        event.at,
      )
    }
  }

  // A drill that everyone whom it's for attends, and that's entered on time, no longer stops the
  // ferry, short of the end of time.
  claim if succeeds
      and event.action is :drill(sheet)
      and not is_late
      and is_before_end_of_time(event.at) {
    spec crew = @crews[event.vessel]
    if every person: Name {
      not crew.takes_part(@plan.drills[sheet.drill], person) or sheet.attendees.has(person)
    } {
      @is_drilled(event.vessel, sheet.drill, event.at)
        and not @is_overdue_by_turnover(event.vessel, sheet.drill, event.at)
    }
  }

  // Holding one drill, or sailing, makes no difference to whether another stops the ferry then.
  claim if event.action is :drill(_) | :sail { identical(@crews, old @crews) }
  claim if succeeds and event.action is :drill(sheet) {
    every name, _ in @plan.drills {
      if name != sheet.drill {
        identical(@turnover[(event.vessel, name)], (old @turnover)[(event.vessel, name)])
          and @is_drilled(event.vessel, name, event.at)
            == (old self).is_drilled(event.vessel, name, event.at)
      }
    }
  }

  claim if succeeds and event.action is :sail {
    every name, _ in @plan.drills {
      @is_overdue_by_turnover(event.vessel, name, event.at)
        == (old self).is_overdue_by_turnover(event.vessel, name, event.at)
    }
  }

  event.check_held()
  @check_vessel_and_time(event.vessel, event.at)
  match event.action {
    :join(_) | :leave(_) | :assign(_) | :swap(_) =>
      @change_crew(event.vessel, event.at, event.action)
    :drill(sheet) => return @hold_drill(event.vessel, event.at, sheet)
    :sail => @sail(event.vessel, event.at)
  }

  []
}

pub spec fn Fleet.accepts(self, event: Event) -> Bool {
  vessel = @plan.vessels.get(event.vessel) else return false
  if is_too_early(event.at, @latest) { return false }

  aboard = @crews[event.vessel].duties
  match event.action {
    :join(posting) => (every duty in posting.duties { vessel.duties.has(duty) })
      and every _, crew in @crews { not crew.duties.has(posting.person) }
    :assign(posting) =>
      (every duty in posting.duties { vessel.duties.has(duty) }) and aboard.has(posting.person)
    :leave(leaving) => aboard.has(leaving.person)
    :swap(pair) => aboard.has(pair.person) and aboard.has(pair.other)
    :drill(sheet) => @plan.drills.has(sheet.drill)
      and not event.is_held_after_entry()
      and any person in sheet.attendees { @crew_at_event(event).duties.has(person) }
    :sail => true
  }
}

// The crew when the next event took place, which is today's unless that's a late sheet.
spec fn Fleet.crew_at_event(self, event: Event) -> Crew {
  crew = @crews.get(event.vessel) else return Crew.new()
  if not event.is_late() { return crew }
  crew_until(@history[event.vessel].entries, event.took_place_at()) else Crew.new()
}

// The entry has gone into this vessel's history, and no other has changed.
spec fn Fleet.files(self, before: Fleet, vessel: Name, entry: Entry) -> Bool {
  opaque
  every other, _ in @plan.vessels {
    if other == vessel {
      @history[other].files(before.history[other], entry)
    } else {
      identical(@history[other], before.history[other])
    }
  }
}

spec fn Fleet.keeps_past_crews(self, before: Fleet, now: Moment) -> Bool {
  opaque
  every vessel, _ in @plan.vessels {
    every at: Moment {
      identical(
        crew_until(@history[vessel].entries, at),
        if at < now { crew_until(before.history[vessel].entries, at) } else { @crews[vessel] },
      )
    }
  }
}

spec fn Fleet.has_crews_after(self, before: Fleet, vessel: Name, action: Action) -> Bool {
  every other, _ in @plan.vessels {
    spec crew = before.crews[other]
    every person: Name {
      identical(
        @crews[other].duties.get(person),
        if other == vessel { duties_after(action, crew, person) } else { crew.duties.get(person) },
      )
    }
  }
}

// The duties that a person holds after an action on this crew's vessel, or none if not aboard it.
spec fn duties_after(action: Action, before: Crew, person: Name) -> Set<Name>? {
  match action {
    :join(posting) | :assign(posting) if posting.person == person => posting.duties
    :leave(leaving) if leaving.person == person => none
    :swap(pair) if pair.person == person => before.duties.get(pair.other)
    :swap(pair) if pair.other == person => before.duties.get(pair.person)
    else => before.duties.get(person)
  }
}

// A vessel's crew as it was after the events up to and including a time.
fn Fleet.crew_at(self, vessel: Name, at: Moment) -> Crew { @history[vessel].crew_at(at) }

// From the last event on, each vessel's crew is today's.
proof fn Fleet.has_latest_crews(self, now: Moment) {
  require not is_too_early(now, @latest)

  claim every vessel, _ in @plan.vessels {
    every at: Moment {
      if now <= at {
        identical(crew_until(@history[vessel].entries, at), @crews[vessel])
      }
    }
  }

  prove every vessel, _ in @plan.vessels {
    every at: Moment {
      if now <= at {
        identical(crew_until(@history[vessel].entries, at), @crews[vessel])
      }
    }
  } by {
    crew_until_is_latest(@history[vessel].entries, now)
  }
}

fn Fleet.change_crew(edit self, vessel: Name, at: Moment, action: Action) {
  proved require @plan.vessels.has(vessel) and not is_too_early(at, @latest)
  proved require action is not :drill(_) | :sail

  claim succeeds == (old self).accepts(Event { at, vessel, action })
  claim if fails { identical(self, old self) } else { @latest == at }
  claim identical(@plan, old @plan)
    and identical(@training, old @training)
    and identical(@turnover, old @turnover)
  claim if succeeds { @has_crews_after(old self, vessel, action) }
  claim if succeeds { @files(old self, vessel, Entry.new(at, action)) }
  claim if succeeds { @keeps_past_crews(old self, at) }

  proof @has_latest_crews(at)
  if action is :join(posting) and @vessel_of(posting.person) is some(other) {
    fail Refusal.already_aboard(posting.person, other)
  }

  if action is :assign(posting) and not @crews[vessel].has(posting.person) {
    fail Refusal.not_aboard(posting.person)
  }

  if action is :join(posting) | :assign(posting) { @check_duties(vessel, posting) }
  @crews[vessel].apply(action)
  @history[vessel].add(at, action)
  prove every name, drill in @plan.drills {
    identical(@turnover[(vessel, name)], turnover_after(@history[vessel].entries, name, drill))
  } by {
    spec before = (old @turnover)[(vessel, name)]
    prove identical(
      before,
      followed(before, Entry.new(at, action), name, drill, (old @crews)[vessel]),
    )
  }

  @latest = at
}

fn Fleet.check_duties(self, vessel: Name, posting: Posting) {
  for duty in posting.duties {
    if not @plan.vessels[vessel].duties.has(duty) { fail Refusal.unknown_duty(duty) }
  }
}

fn Fleet.hold_drill(edit self, vessel: Name, at: Moment, sheet: Attendance) -> List<Name> {
  spec event = Event { at, vessel, action: :drill(sheet) }
  proved require @plan.vessels.has(vessel) and not is_too_early(at, @latest)
  proved require not event.is_held_after_entry()

  spec entry = Entry.new(event.took_place_at(), event.action)
  claim succeeds == (old self).accepts(event)
  claim if fails { identical(self, old self) } else { @latest == at }
  claim identical(@plan, old @plan) and identical(@crews, old @crews)
  claim if succeeds { @files(old self, vessel, entry) }
  claim if succeeds { @keeps_past_crews(old self, at) }

  proof @has_latest_crews(at)
  if not @plan.drills.has(sheet.drill) { fail Refusal.unknown_drill(sheet.drill) }
  held_at = sheet.held_at(at)
  crew = if held_at < at { @crew_at(vessel, held_at) } else { @crews[vessel] }
  if not sheet.attendees.any(person => crew.has(person)) { fail Refusal.nobody_attended }

  @latest = at
  @training.add_drill(sheet, vessel, crew, held_at)
  key = (vessel, sheet.drill)
  if held_at < at {
    @turnover[key] = @history[vessel].add_late(held_at, sheet)
  } else {
    @turnover[key].note_drill(@plan.drills[sheet.drill], crew, sheet.attendees, at)
    @history[vessel].add(at, :drill(sheet))
    prove every name, drill in @plan.drills {
      identical(@turnover[(vessel, name)], turnover_after(@history[vessel].entries, name, drill))
    } by {
      spec before = (old @turnover)[(vessel, name)]
      prove identical(turnover_after((old @history)[vessel].entries, name, drill), before)
      prove identical(
        @turnover[(vessel, name)],
        followed(before, Entry.new(at, :drill(sheet)), name, drill, @crews[vessel]),
      )
    }
  }

  sheet.attendees.keys().filter(person => not crew.has(person))
}

fn Fleet.sail(edit self, vessel: Name, at: Moment) {
  proved require @plan.vessels.has(vessel) and not is_too_early(at, @latest)

  claim @latest == at
  claim identical(@plan, old @plan)
    and identical(@crews, old @crews)
    and identical(@training, old @training)
  claim @files(old self, vessel, Entry.new(at, :sail))
  claim @keeps_past_crews(old self, at)
  claim every key, before in old @turnover {
    @turnover.get(key) is some(after) and after.continues(before)
  }

  claim every other, _ in @plan.vessels {
    every name, drill in @plan.drills {
      spec before = (old @turnover)[(other, name)]
      spec after = @turnover[(other, name)]
      if other == vessel {
        after.follows_sailing(before, drill, @crews[vessel], at)
      } else {
        identical(after, before)
      }
    }
  }

  proof @has_latest_crews(at)
  for name, drill in @plan.drills {
    invariant every other, _ in @plan.vessels {
      every each_name, each_drill in @plan.drills {
        spec before = (old @turnover)[(other, each_name)]
        spec after = @turnover[(other, each_name)]
        if other == vessel and not _rest.has(each_name) {
          after.follows_sailing(before, each_drill, @crews[vessel], at)
            and identical(
              after,
              followed(before, Entry.new(at, :sail), each_name, each_drill, @crews[vessel]),
            )
        } else {
          identical(after, before)
        }
      }
    }

    invariant every key, before in old @turnover {
      @turnover.get(key) is some(after) and after.continues(before)
    }

    @turnover[(vessel, name)].note_sailing(drill, @crews[vessel], at)
  }

  @history[vessel].add(at, :sail)
  prove identical(crew_after((old @history)[vessel].entries), @crews[vessel])
  prove every name, drill in @plan.drills {
    identical(@turnover[(vessel, name)], turnover_after(@history[vessel].entries, name, drill))
  } by {
    spec before = (old @turnover)[(vessel, name)]
    prove identical(turnover_after((old @history)[vessel].entries, name, drill), before)
    prove identical(
      @turnover[(vessel, name)],
      followed(before, Entry.new(at, :sail), name, drill, @crews[vessel]),
    )
  }

  @latest = at
}
