// How far one vessel's crew has changed since it last held one kind of drill.
import ./crew { Crew }
import ./plan { Drill, Name, Threshold, TurnoverRule }
import ./readiness { Call, Tally }

pub type Turnover {
  // Everyone who was aboard at the last drill, but for newcomers who missed it or are still in
  // `sailed_with`. Before the first one, everybody is new.
  pub readonly crew_at_drill: Set<Name> = Set(),
  // The first sailing since then with turnover above its threshold. The grace period runs from it.
  pub readonly first_sailing: Moment? = none,
  // Newcomers whom turnover was calling when the ferry sailed, and the deadline that they had. They
  // stay new and keep it, so nothing is gained by holding the drill while they're away.
  pub readonly sailed_with: Map<Name, Moment> = Map(),
  // Newcomers who missed a drill that turnover called for, and the deadline that they had. Without
  // this, they'd be let off once enough of the others had attended.
  pub readonly absentees: Map<Name, Moment> = Map(),
}
  claim every person, _ in @sailed_with { not @crew_at_drill.has(person) }

pub fn Turnover.new() -> Turnover { Turnover {} }

// A newcomer is someone aboard now, whom the drill is for, who wasn't in the last one's crew.
pub spec fn Turnover.is_newcomer(self, person: Name, drill: Drill, crew: Crew) -> Bool {
  crew.takes_part(drill, person) and not @crew_at_drill.has(person)
}

// A person is on a drill's sheet while they're aboard and it's for them. Only that clears a
// newcomer or an absentee.
pub spec fn attends_in_role(person: Name, drill: Drill, crew: Crew, attendees: Set<Name>) -> Bool {
  attendees.has(person) and crew.takes_part(drill, person)
}

pub fn Turnover.tally(self, drill: Drill, crew: Crew) -> Tally {
  claim every person: Name {
    result.newcomers.has(person) == @is_newcomer(person, drill, crew)
  }

  claim result.newcomers.size
    == crew.duties.keys().count(person => @is_newcomer(person, drill, crew))
  claim result.out_of == crew.duties.keys().count(person => crew.takes_part(drill, person))

  aboard = crew.duties.keys()
  Tally {
    newcomers: aboard.filter(
      person => crew.takes_part(drill, person) and not @crew_at_drill.has(person)
    ),
    out_of: aboard.count(person => crew.takes_part(drill, person)),
  }
}

// Whole numbers are compared, so nothing is rounded, and exactly the threshold isn't above it.
fn is_above(tally: Tally, threshold: Threshold) -> Bool {
  match threshold {
    :percent(percent) => tally.newcomers.size * 100 > percent * tally.out_of
    :people(people) => tally.newcomers.size > people
  }
}

// At a departure at this time, newcomers or absentees would have no grace left.
pub spec fn Turnover.is_overdue(self, drill: Drill, crew: Crew, departure: Moment) -> Bool {
  @has_overdue_newcomers(drill, crew, departure) or any person, deadline in @absentees {
    crew.takes_part(drill, person) and deadline <= departure
  }
}

spec fn Turnover.has_overdue_newcomers(self, drill: Drill, crew: Crew, departure: Moment) -> Bool {
  rule = drill.turnover else return false
  @is_above_threshold(drill, crew) and any person, _ in crew.duties {
    @is_newcomer(person, drill, crew) and departure >= @end_of_grace(person, rule, departure)
  }
}

// A newcomer's deadline, for a departure at this time.
spec fn Turnover.end_of_grace(self, person: Name, rule: TurnoverRule, departure: Moment) -> Moment {
  @sailed_with.get(person) else ((@first_sailing else departure) + 1h * rule.grace_hours)
}

spec fn Turnover.is_above_threshold(self, drill: Drill, crew: Crew) -> Bool {
  rule = drill.turnover else return false
  aboard = crew.duties.keys()
  all = aboard.count(person => crew.takes_part(drill, person))
  new = aboard.count(person => @is_newcomer(person, drill, crew))
  match rule.above {
    :percent(percent) => new * 100 > percent * all
    :people(people) => new > people
  }
}

spec fn Turnover.is_called_as_newcomer(self, person: Name, drill: Drill, crew: Crew) -> Bool {
  @is_newcomer(person, drill, crew) and @is_above_threshold(drill, crew)
}

// Whether turnover makes this call for a departure at this time.
pub spec fn Turnover.makes(self, call: Call, drill: Drill, crew: Crew, departure: Moment) -> Bool {
  match call.reason {
    :newcomer => @is_called_as_newcomer(call.person, drill, crew)
      and drill.turnover is some(rule)
      and call.deadline == @end_of_grace(call.person, rule, departure)
    :absentee =>
      crew.takes_part(drill, call.person) and @absentees.get(call.person) == call.deadline
    :untrained(_) | :lapse(_) => false
  }
}

// Everyone whom turnover calls to the drill, with their deadline for a departure at this time.
pub fn Turnover.calls(self, drill: Drill, crew: Crew, departure: Moment) -> List<Call> {
  claim result.any(call => call.deadline <= departure) == @is_overdue(drill, crew, departure)
  claim every call: Call { result.has(call) == @makes(call, drill, crew, departure) }
  claim every later: Moment {
    if result.is_empty() { not @is_overdue(drill, crew, later) }
  }

  @newcomer_calls(drill, crew, departure) + @absentee_calls(drill, crew)
}

fn Turnover.absentee_calls(self, drill: Drill, crew: Crew) -> List<Call> {
  claim every call: Call {
    result.has(call)
      == (call.reason == :absentee
        and crew.takes_part(drill, call.person)
        and @absentees.get(call.person) == call.deadline)
  }

  @absentees.filter_map((person, deadline) => {
    if crew.takes_part(drill, person) { Call { person, reason: :absentee, deadline } } else { none }
  })
}

fn Turnover.newcomer_calls(self, drill: Drill, crew: Crew, departure: Moment) -> List<Call> {
  claim result.any(call => call.deadline <= departure)
    == @has_overdue_newcomers(drill, crew, departure)
  claim every call: Call {
    result.has(call) == (call.reason == :newcomer and @makes(call, drill, crew, departure))
  }

  claim result.is_empty() == not @is_above_threshold(drill, crew)

  rule = drill.turnover else return []
  tally = @tally(drill, crew)
  if not is_above(tally, rule.above) { return [] }

  grace_ends = (@first_sailing else departure) + rule.grace()
  tally.newcomers.map(person => {
    Call { person, reason: :newcomer, deadline: @sailed_with.get(person) else grace_ends }
  })
}

// The count is against the same crew as before, and every deadline that was running still stands.
pub spec fn Turnover.continues(self, before: Turnover) -> Bool {
  identical(@crew_at_drill, before.crew_at_drill)
    and identical(@absentees, before.absentees)
    and (before.first_sailing is none or @first_sailing == before.first_sailing)
    and every person, deadline in before.sailed_with { @sailed_with.get(person) == deadline }
}

// When the grace period runs from, once the ferry has sailed with this crew at this time.
spec fn Turnover.start_after_sailing(self, drill: Drill, crew: Crew, at: Moment) -> Moment? {
  if @first_sailing is none and @is_above_threshold(drill, crew) { at } else { @first_sailing }
}

// The deadline that a person keeps as a newcomer, once the ferry has sailed with this crew at this
// time.
spec fn Turnover.deadline_after_sailing(
  self,
  person: Name,
  drill: Drill,
  crew: Crew,
  at: Moment,
) -> Moment? {
  had = @sailed_with.get(person)
  rule = drill.turnover else return had
  if @is_called_as_newcomer(person, drill, crew) { @end_of_grace(person, rule, at) } else { had }
}

pub spec fn Turnover.follows_sailing(
  self,
  before: Turnover,
  drill: Drill,
  crew: Crew,
  at: Moment,
) -> Bool {
  @first_sailing == before.start_after_sailing(drill, crew, at) and every person: Name {
    @sailed_with.get(person) == before.deadline_after_sailing(person, drill, crew, at)
  }
}

pub fn Turnover.note_sailing(edit self, drill: Drill, crew: Crew, at: Moment) {
  claim @continues(old self)
  claim @follows_sailing(old self, drill, crew, at)

  calls = @newcomer_calls(drill, crew, at)
  if @first_sailing is none and not calls.is_empty() { @first_sailing = at }
  for index, call in calls {
    invariant every person: Name {
      @sailed_with.get(person)
        == if calls[..index].any(each => each.person == person) {
          (old self).deadline_after_sailing(person, drill, crew, at)
        } else {
          (old @sailed_with).get(person)
        }
    }

    @sailed_with[call.person] = call.deadline
  }

  prove every person: Name {
    @sailed_with.get(person) == (old self).deadline_after_sailing(person, drill, crew, at)
  } by {
    if drill.turnover is some(rule) {
      call = Call { person, reason: :newcomer, deadline: (old self).end_of_grace(person, rule, at) }
      prove if (old self).makes(call, drill, crew, at) { calls.has(call) }
    }
  }
}

// The person who was called is an absentee, whose deadline is no later than the call's.
pub spec fn Turnover.holds_to(self, call: Call) -> Bool {
  @absentees.get(call.person) is some(deadline) and deadline <= call.deadline
}

// The deadline that a person still has after a drill, or none if they're no absentee.
spec fn Turnover.deadline_after_drill(
  self,
  person: Name,
  drill: Drill,
  crew: Crew,
  attendees: Set<Name>,
  at: Moment,
) -> Moment? {
  if attends_in_role(person, drill, crew, attendees) { return none }
  @earliest_deadline(person, drill, crew, at)
}

// The earlier of a person's deadlines as an absentee and as a newcomer who is called at this time.
spec fn Turnover.earliest_deadline(
  self,
  person: Name,
  drill: Drill,
  crew: Crew,
  at: Moment,
) -> Moment? {
  had = @absentees.get(person)
  if not @is_called_as_newcomer(person, drill, crew) { return had }

  rule = drill.turnover else return had
  deadline = @end_of_grace(person, rule, at)
  min(deadline, had else deadline)
}

// Whether a drill with these attendees leaves a person in the crew that turnover is counted
// against.
spec fn Turnover.is_settled_by(
  self,
  person: Name,
  drill: Drill,
  crew: Crew,
  attendees: Set<Name>,
) -> Bool {
  if attends_in_role(person, drill, crew, attendees) { return true }
  crew.has(person) and not @is_newcomer(person, drill, crew) and not @sailed_with.has(person)
}

pub spec fn Turnover.follows_drill(
  self,
  before: Turnover,
  drill: Drill,
  crew: Crew,
  attendees: Set<Name>,
  at: Moment,
) -> Bool {
  @first_sailing is none and every person: Name {
    spec is_cleared = attends_in_role(person, drill, crew, attendees)
    @crew_at_drill.has(person) == before.is_settled_by(person, drill, crew, attendees)
      and @sailed_with.get(person)
        == (if is_cleared { none } else { before.sailed_with.get(person) })
      and @absentees.get(person) == before.deadline_after_drill(person, drill, crew, attendees, at)
  }
}

pub fn Turnover.note_drill(edit self, drill: Drill, crew: Crew, attendees: Set<Name>, at: Moment) {
  claim @follows_drill(old self, drill, crew, attendees, at)

  // Someone stops being new only by being aboard for the drill, and attending it if it's for them.
  claim every person in @crew_at_drill {
    (old @crew_at_drill).has(person)
      or (crew.has(person) and (attendees.has(person) or not crew.takes_part(drill, person)))
  }

  // A drill never lets off someone who missed it, or gives them longer.
  claim every call in (old self).calls(drill, crew, at) {
    attendees.has(call.person) or @holds_to(call)
  }

  // Absentees come first, since clearing the attendees may bring turnover back within its
  // threshold, and then nobody would be called. The count restarts last, since it leaves out
  // whoever is still new once the attendees are cleared.
  @mark_absentees(drill, crew, attendees, at)
  @clear_attendees(drill, crew, attendees)
  @restart_count(drill, crew)
  @first_sailing = none
}

// Makes an absentee of each newcomer who is called to a drill and isn't on its sheet. One who is an
// absentee already keeps the earlier of their two deadlines.
fn Turnover.mark_absentees(edit self, drill: Drill, crew: Crew, attendees: Set<Name>, at: Moment) {
  claim identical(self, Turnover { ..old self, absentees: @absentees })
  claim every person: Name {
    @absentees.get(person)
      == if attendees.has(person) {
        (old @absentees).get(person)
      } else {
        (old self).earliest_deadline(person, drill, crew, at)
      }
  }

  calls = @newcomer_calls(drill, crew, at)
  for index, call in calls {
    invariant every person: Name {
      @absentees.get(person)
        == if not attendees.has(person) and calls[..index].any(each => each.person == person) {
          (old self).earliest_deadline(person, drill, crew, at)
        } else {
          (old @absentees).get(person)
        }
    }

    if attendees.has(call.person) { continue }
    @absentees[call.person] = min(call.deadline, @absentees.get(call.person) else call.deadline)
  }

  prove every person: Name {
    attendees.has(person)
      or @absentees.get(person) == (old self).earliest_deadline(person, drill, crew, at)
  } by {
    if drill.turnover is some(rule) {
      call = Call { person, reason: :newcomer, deadline: (old self).end_of_grace(person, rule, at) }
      prove if (old self).makes(call, drill, crew, at) { calls.has(call) }
    }
  }
}

// Those who attend while the drill is for them are no longer new, and lose their deadlines.
fn Turnover.clear_attendees(edit self, drill: Drill, crew: Crew, attendees: Set<Name>) {
  claim every person: Name {
    if attends_in_role(person, drill, crew, attendees) {
      @crew_at_drill.has(person) and not @sailed_with.has(person) and not @absentees.has(person)
    } else {
      @crew_at_drill.has(person) == (old @crew_at_drill).has(person)
        and @sailed_with.get(person) == (old @sailed_with).get(person)
        and @absentees.get(person) == (old @absentees).get(person)
    }
  }

  var cleared = copy attendees
  cleared.retain(person => crew.takes_part(drill, person))
  @absentees.retain((person, _) => not cleared.has(person))
  for person in cleared {
    invariant every each: Name {
      spec is_done = cleared.has(each) and not _rest.has(each)
      @sailed_with.get(each) == if is_done { none } else { (old @sailed_with).get(each) }
    }

    @sailed_with.swap_remove(person)
  }

  @crew_at_drill.add_all(cleared)
}

// From now on, turnover is counted against this crew, but for those of it who still owe the drill.
fn Turnover.restart_count(edit self, drill: Drill, crew: Crew) {
  claim identical(self, Turnover { ..old self, crew_at_drill: @crew_at_drill })
  claim every person: Name {
    @crew_at_drill.has(person)
      == (crew.has(person)
        and not (old self).is_newcomer(person, drill, crew)
        and not @sailed_with.has(person))
  }

  @crew_at_drill = Set.of(crew.duties.keys().filter(person => {
    @crew_at_drill.has(person) or not (crew.takes_part(drill, person) or @sailed_with.has(person))
  }))
}
