// How a fleet takes an event. The rules that the claims name are in recording_rules.stet.
part of fleet

// Events at the same time take effect in the order that they're recorded. A late sheet takes effect
// as if it had been recorded when its drill was held, after every event up to and including then.
//
// Returns the names on a drill's attendance that got no credit because they weren't aboard when
// it was held.
pub fn Fleet.record(edit self, event: Event) -> List<Name> fails Refusal {
  spec before = old self

  // An event is refused exactly when it doesn't fit, and then it changes nothing.
  claim succeeds == before.accepts(event)
  claim if fails { identical(self, before) } else { @latest == event.at }
  claim identical(@plan, before.plan)

  // Crews, and the order of events.
  claim if succeeds { @has_crews_after(before, event.vessel, event.action) }
  claim if event.action is :drill(_) | :sail { identical(@crews, before.crews) }
  claim if succeeds {
    @files(before, event.vessel, Entry.new(event.took_place_at(), event.action))
  }

  claim if succeeds { @keeps_past_crews(before, event.at) }

  // Training. Only a drill changes it, so a swap of duties never transfers it.
  claim if event.action is not :drill(_) { identical(@training, before.training) }
  claim if succeeds { @trains_only_attendees(before, event) }
  claim if succeeds and not event.is_late() { @trains_from_entry(event) }
  claim @neither_shortens_nor_stretches_training(before, event)
  claim if succeeds { before.are_uncredited(result, event) }

  // Turnover. The claims that leave out late sheets hold of one at the place where it's filed,
  // since a replay takes the same steps.
  claim if succeeds { @keeps_other_turnover(before, event) }
  claim if succeeds { @starts_grace_on_sailing(before, event) }
  claim if succeeds { @puts_no_deadline_off_by_sailing(before, event) }
  claim if succeeds and not event.is_late() { @restarts_turnover_on_drill(before, event) }
  claim if succeeds and not event.is_late() { @holds_to_missed_calls(before, event) }
  claim if succeeds and not event.is_late() { @keeps_absentees(before, event) }

  // What stops the ferry. A roster's bookings rely on these.
  claim if succeeds and not event.is_late() { @is_cleared_by_full_attendance(event) }
  claim if succeeds { @keeps_other_stops(before, event) }

  event.check_held()
  @check_vessel_and_time(event.vessel, event.at)
  match event.action {
    :join(_) | :leave(_) | :assign(_) | :swap(_) =>
      @change_crew(event.vessel, event.at, event.action)
    :drill(sheet) => return @hold_drill(event.vessel, event.at, sheet)
    :sail => @sail(event.vessel, event.at)
  }

  []
}

fn Fleet.change_crew(edit self, vessel: Name, at: Moment, action: Action) {
  proved require @plan.vessels.has(vessel) and not is_too_early(at, @latest)
  proved require action is not :drill(_) | :sail

  claim succeeds == (old self).accepts(Event { at, vessel, action })
  claim if fails { identical(self, old self) } else { @latest == at }
  claim identical(@plan, old @plan)
    and identical(@training, old @training)
    and identical(@turnover, old @turnover)
  claim if succeeds { @has_crews_after(old self, vessel, action) }
  claim if succeeds { @files(old self, vessel, Entry.new(at, action)) }
  claim if succeeds { @keeps_past_crews(old self, at) }

  proof @has_latest_crews(at)
  proof @replays_one_more(vessel, Entry.new(at, action))
  if action is :join(posting) and @vessel_of(posting.person) is some(other) {
    fail Refusal.already_aboard(posting.person, other)
  }

  if action is :assign(posting) and not @crews[vessel].has(posting.person) {
    fail Refusal.not_aboard(posting.person)
  }

  if action is :join(posting) | :assign(posting) { @check_duties(vessel, posting) }
  @crews[vessel].apply(action)
  @history[vessel].add(at, action)
  @latest = at
}

fn Fleet.check_duties(self, vessel: Name, posting: Posting) {
  for duty in posting.duties {
    if not @plan.vessels[vessel].duties.has(duty) { fail Refusal.unknown_duty(duty) }
  }
}

fn Fleet.hold_drill(edit self, vessel: Name, at: Moment, sheet: Attendance) -> List<Name> {
  spec event = Event { at, vessel, action: :drill(sheet) }
  proved require @plan.vessels.has(vessel) and not is_too_early(at, @latest)
  proved require not event.is_held_after_entry()

  spec entry = Entry.new(event.took_place_at(), event.action)
  claim succeeds == (old self).accepts(event)
  claim if fails { identical(self, old self) } else { @latest == at }
  claim identical(@plan, old @plan) and identical(@crews, old @crews)
  claim if succeeds { @files(old self, vessel, entry) }
  claim if succeeds { @keeps_past_crews(old self, at) }
  claim if succeeds { @trains_only_attendees(old self, event) }
  claim if succeeds { (old self).are_uncredited(result, event) }
  claim if succeeds { @keeps_other_turnover(old self, event) }
  claim if succeeds and not event.is_late() { @restarts_turnover_on_drill(old self, event) }
  claim if succeeds and not event.is_late() { @holds_to_missed_calls(old self, event) }

  proof @has_latest_crews(at)
  proof @replays_one_more(vessel, entry)
  if not @plan.drills.has(sheet.drill) { fail Refusal.unknown_drill(sheet.drill) }
  held_at = sheet.held_at(at)
  crew = if held_at < at { @history[vessel].crew_at(held_at) } else { @crews[vessel] }
  prove identical(crew, @crew_at_event(event))
  if not sheet.attendees.any(person => crew.has(person)) { fail Refusal.nobody_attended }

  @latest = at
  @training.add_drill(sheet, vessel, crew, held_at)
  key = (vessel, sheet.drill)
  if held_at < at {
    @turnover[key] = @history[vessel].add_late(held_at, sheet)
  } else {
    @turnover[key].note_drill(@plan.drills[sheet.drill], crew, sheet.attendees, at)
    @history[vessel].add(at, :drill(sheet))
  }

  sheet.attendees.keys().filter(person => not crew.has(person))
}

fn Fleet.sail(edit self, vessel: Name, at: Moment) {
  proved require @plan.vessels.has(vessel) and not is_too_early(at, @latest)

  spec event = Event { at, vessel, action: :sail }
  spec entry = Entry.new(at, :sail)
  claim @latest == at
  claim identical(@plan, old @plan)
    and identical(@crews, old @crews)
    and identical(@training, old @training)
  claim @files(old self, vessel, entry)
  claim @keeps_past_crews(old self, at)
  claim @keeps_other_turnover(old self, event)
  claim @starts_grace_on_sailing(old self, event)
  claim @keeps_absentees(old self, event)

  proof @has_latest_crews(at)
  proof @replays_one_more(vessel, entry)
  spec entries = @history[vessel].entries + [entry]
  for name, drill in @plan.drills {
    invariant every each_name, each_drill in @plan.drills {
      spec before = (old @turnover)[(vessel, each_name)]
      spec after = @turnover[(vessel, each_name)]
      if _rest.has(each_name) {
        identical(after, before)
      } else {
        after.follows_sailing(before, each_drill, @crews[vessel], at)
          and identical(after, turnover_after(entries, each_name, each_drill))
      }
    }

    invariant every key, before in old @turnover {
      @turnover.get(key) is some(after)
        and after.continues(before)
        and (key.0 == vessel or identical(after, before))
    }

    @turnover[(vessel, name)].note_sailing(drill, @crews[vessel], at)
  }

  @history[vessel].add(at, :sail)
  @latest = at
}

// From the last event on, each vessel's crew is today's.
proof fn Fleet.has_latest_crews(self, now: Moment) {
  require not is_too_early(now, @latest)

  claim every vessel, _ in @plan.vessels {
    every at: Moment {
      if now <= at {
        identical(crew_until(@history[vessel].entries, at), @crews[vessel])
      }
    }
  }

  prove every vessel, _ in @plan.vessels {
    every at: Moment {
      if now <= at {
        identical(crew_until(@history[vessel].entries, at), @crews[vessel])
      }
    }
  } by {
    crew_until_is_latest(@history[vessel].entries, now)
  }
}

// To replay a vessel's history with one more entry at its end is to bring today's turnover past
// that entry. So an event that's entered on time needs no replay.
proof fn Fleet.replays_one_more(self, vessel: Name, entry: Entry) {
  require @plan.vessels.has(vessel)

  claim every name, drill in @plan.drills {
    identical(
      turnover_after(@history[vessel].entries + [entry], name, drill),
      turnover_after_entry(@turnover[(vessel, name)], entry, name, drill, @crews[vessel]),
    )
  }
}
