// The rules that `Fleet.record` claims, in the order of its claims. In each that has a `before`,
// that is the fleet before the event, and `self` is the fleet after it.
part of fleet

// An event fits the plan, the crews and the order of time.
pub spec fn Fleet.accepts(self, event: Event) -> Bool {
  vessel = @plan.vessels.get(event.vessel) else return false
  if is_too_early(event.at, @latest) { return false }

  aboard = @crews[event.vessel].duties
  match event.action {
    :join(posting) => (every duty in posting.duties { vessel.duties.has(duty) })
      and every _, crew in @crews { not crew.duties.has(posting.person) }
    :assign(posting) =>
      (every duty in posting.duties { vessel.duties.has(duty) }) and aboard.has(posting.person)
    :leave(leaving) => aboard.has(leaving.person)
    :swap(pair) => aboard.has(pair.person) and aboard.has(pair.other)
    :drill(sheet) => @plan.drills.has(sheet.drill)
      and not event.is_held_after_entry()
      and any person in sheet.attendees { @crew_at_event(event).duties.has(person) }
    :sail => true
  }
}

// The crew when the next event took place, which is today's unless that's a late sheet.
spec fn Fleet.crew_at_event(self, event: Event) -> Crew {
  crew = @crews.get(event.vessel) else return Crew.new()
  if not event.is_late() { return crew }
  crew_until(@history[event.vessel].entries, event.took_place_at()) else Crew.new()
}

// Crews, and the order of events.

// A join, a leave, an assignment or a swap changes just the people that it names, on its own
// vessel. Nothing else changes who is aboard, or with which duties.
spec fn Fleet.has_crews_after(self, before: Fleet, vessel: Name, action: Action) -> Bool {
  every other, _ in @plan.vessels {
    spec crew = before.crews[other]
    every person: Name {
      identical(
        @crews[other].duties.get(person),
        if other == vessel { duties_after(action, crew, person) } else { crew.duties.get(person) },
      )
    }
  }
}

// The duties that a person holds after an action on this crew's vessel, or none if not aboard it.
spec fn duties_after(action: Action, before: Crew, person: Name) -> Set<Name>? {
  match action {
    :join(posting) | :assign(posting) if posting.person == person => posting.duties
    :leave(leaving) if leaving.person == person => none
    :swap(pair) if pair.person == person => before.duties.get(pair.other)
    :swap(pair) if pair.other == person => before.duties.get(pair.person)
    else => before.duties.get(person)
  }
}

// An event is filed in its own vessel's history, at the time when it took place, after all those up
// to and including that time. So a late sheet is just where it would have been on time.
spec fn Fleet.files(self, before: Fleet, vessel: Name, entry: Entry) -> Bool {
  opaque
  every other, _ in @plan.vessels {
    if other == vessel {
      @history[other].files(before.history[other], entry)
    } else {
      identical(@history[other], before.history[other])
    }
  }
}

// The past crews that late sheets go by are the real ones. An event changes none from before its
// time, and from then on they're today's.
spec fn Fleet.keeps_past_crews(self, before: Fleet, now: Moment) -> Bool {
  opaque
  every vessel, _ in @plan.vessels {
    every at: Moment {
      identical(
        crew_until(@history[vessel].entries, at),
        if at < now { crew_until(before.history[vessel].entries, at) } else { @crews[vessel] },
      )
    }
  }
}

// Training.

// A drill counts for those who attended it while aboard, in the roles that they had then, and for
// nobody else. It counts from when it was held, unless they've had a later one.
spec fn Fleet.trains_only_attendees(self, before: Fleet, event: Event) -> Bool {
  :drill(sheet) = event.action else return true
  every credit: Credit {
    @training.latest.get(credit)
      == if is_earned(credit, sheet, event.vessel, before.crew_at_event(event)) {
        before.training.latest_with(credit, event.took_place_at())
      } else {
        before.training.latest.get(credit)
      }
  }
}

// A drill counts from its entry, for today's crew.
spec fn Fleet.trains_from_entry(self, event: Event) -> Bool {
  :drill(sheet) = event.action else return true
  every credit: Credit {
    if is_earned(credit, sheet, event.vessel, @crews[event.vessel]) {
      @training.latest.get(credit) == event.at
    }
  }
}

// No sheet shortens anyone's training, on any vessel, or keeps them in date for more than one
// interval after its drill was held.
spec fn Fleet.neither_shortens_nor_stretches_training(self, before: Fleet, event: Event) -> Bool {
  every _, drill in @plan.drills {
    every wanted: Credit {
      every at: Moment {
        if before.training.is_in_date(@plan, drill, wanted, at) {
          @training.is_in_date(@plan, drill, wanted, at)
        } else if @training.is_in_date(@plan, drill, wanted, at) {
          at < event.took_place_at() + 24h * drill.interval_days
        }
      }
    }
  }
}

// These people are just the next event's attendees who weren't aboard for it.
spec fn Fleet.are_uncredited(self, people: [Name], event: Event) -> Bool {
  every person: Name {
    people.has(person)
      == (event.action is :drill(sheet)
        and sheet.attendees.has(person)
        and not @crew_at_event(event).has(person))
  }
}

// Turnover.

// Only a vessel's own sailing, or its own drill of that kind, changes a turnover. So someone who
// leaves and returns isn't new.
spec fn Fleet.keeps_other_turnover(self, before: Fleet, event: Event) -> Bool {
  every key, had in before.turnover {
    spec is_concerned = match event.action {
      :sail => key.0 == event.vessel
      :drill(sheet) => key == (event.vessel, sheet.drill)
      :join(_) | :leave(_) | :assign(_) | :swap(_) => false
    }

    is_concerned or identical(@turnover.get(key), had)
  }
}

// A grace period begins at the vessel's first sailing above the threshold, and each newcomer whom
// turnover is calling keeps that deadline. No port of call restarts the count or a grace period.
spec fn Fleet.starts_grace_on_sailing(self, before: Fleet, event: Event) -> Bool {
  if event.action is not :sail { return true }
  every name, drill in @plan.drills {
    spec had = before.turnover[(event.vessel, name)]
    spec after = @turnover[(event.vessel, name)]
    after.follows_sailing(had, drill, @crews[event.vessel], event.at) and after.continues(had)
  }
}

// Whoever turnover called for this departure is still called, by the same time, however late the
// next one is.
spec fn Fleet.puts_no_deadline_off_by_sailing(self, before: Fleet, event: Event) -> Bool {
  if event.action is not :sail { return true }
  crew = @crews[event.vessel]
  every name, drill in @plan.drills {
    spec key = (event.vessel, name)
    every next: Moment {
      every call: Call {
        @turnover[key].makes(call, drill, crew, next)
          == before.turnover[key].makes(call, drill, crew, event.at)
      }
    }
  }
}

// A drill restarts its own count and ends its grace period. It clears those who attend, and makes
// absentees of the newcomers who were called and missed it.
spec fn Fleet.restarts_turnover_on_drill(self, before: Fleet, event: Event) -> Bool {
  :drill(sheet) = event.action else return true
  key = (event.vessel, sheet.drill)
  drill = @plan.drills[sheet.drill]
  crew = @crews[event.vessel]
  @turnover[key].follows_drill(before.turnover[key], drill, crew, sheet.attendees, event.at)
}

// A drill never lets off someone whom turnover called and who missed it, or gives them longer.
spec fn Fleet.holds_to_missed_calls(self, before: Fleet, event: Event) -> Bool {
  :drill(sheet) = event.action else return true
  key = (event.vessel, sheet.drill)
  crew = @crews[event.vessel]
  every call in before.turnover[key].calls(@plan.drills[sheet.drill], crew, event.at) {
    (sheet.attendees.has(call.person) and crew.has(call.person)) or @turnover[key].holds_to(call)
  }
}

// Nothing lets off an absentee or gives them longer, but their attending that vessel's drill while
// it's for them. So a sheet can't clear one who is ashore or out of the duty.
spec fn Fleet.keeps_absentees(self, before: Fleet, event: Event) -> Bool {
  every key, turnover in before.turnover {
    every person, had in turnover.absentees {
      (@turnover.get(key) is some(after)
          and after.absentees.get(person) is some(deadline)
          and deadline <= had)
        or (event.action is :drill(sheet)
          and key == (event.vessel, sheet.drill)
          and attends_in_role(
            person,
            @plan.drills[sheet.drill],
            @crews[event.vessel],
            sheet.attendees,
          ))
    }
  }
}

// What stops the ferry.

// A drill that's attended by everyone whom it's for no longer stops the ferry.
spec fn Fleet.is_cleared_by_full_attendance(self, event: Event) -> Bool {
  :drill(sheet) = event.action else return true
  is_full = every person: Name {
    not @crews[event.vessel].takes_part(@plan.drills[sheet.drill], person)
      or sheet.attendees.has(person)
  }

  if not is_full or not is_before_end_of_time(event.at) { return true }
  not @is_stopped_by(event.vessel, sheet.drill, event.at)
}

// Holding one drill makes no difference to whether the crew is in date for another, and sailing
// makes none to whether turnover stops the ferry then.
spec fn Fleet.keeps_other_stops(self, before: Fleet, event: Event) -> Bool {
  every name, _ in @plan.drills {
    match event.action {
      :drill(sheet) if sheet.drill != name =>
        @is_drilled(event.vessel, name, event.at) == before.is_drilled(event.vessel, name, event.at)
      :sail => @is_overdue_by_turnover(event.vessel, name, event.at)
        == before.is_overdue_by_turnover(event.vessel, name, event.at)
      else => true
    }
  }
}
