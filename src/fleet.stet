// The library's entry point. A Fleet folds events, in order of time, into the state of each vessel.
import ./crew { Crew }
import ./events { Attendance, Event, Posting, Refusal }
import ./plan { Name, Plan }
import ./training { Credit, Training, is_earned }

pub type Fleet {
  pub readonly plan: Plan,
  pub readonly crews: Map<Name, Crew>,  // There's one for each vessel in the plan.
  pub readonly training: Training = Training.new(),
  latest: Moment? = none,  // The time of the last event.
}

pub fn Fleet.new(take plan: Plan) -> Fleet {
  if plan.find_flaw() is some(flaw) { fail flaw }
  crews = Map.of(plan.vessels.keys(), vessel => (vessel, Crew.new()))
  Fleet { plan, crews }
}

// Events at the same time take effect in the order that they're recorded.
//
// Returns the names on a drill's attendance that got no credit because they weren't aboard.
pub fn Fleet.record(edit self, event: Event) -> List<Name> {
  // An event that is refused changes nothing.
  claim if fails { identical(self, old self) }

  // Only a drill changes anyone's training, so a swap of duties never transfers it.
  claim if event.action is not :drill(_) { identical(@training, old @training) }

  // A drill counts for those who attended it while aboard, in the roles that they had, and for
  // nobody else.
  claim if succeeds and event.action is :drill(held) {
    every credit: Credit {
      spec is_new = is_earned(credit, held, event.vessel, (old @crews)[event.vessel])
      @training.latest.get(credit)
        == if is_new { event.at } else { (old @training).latest.get(credit) }
    }
  }

  var uncredited = List<Name>()
  @check_vessel_and_time(event.vessel, event.at)
  match event.action {
    :join(posting) => {
      if @vessel_of(posting.person) is some(vessel) {
        fail Refusal.already_aboard(posting.person, vessel)
      }

      @post(event.vessel, posting)
    }
    :leave(leaving) => @crews[event.vessel].remove(leaving.person)
    :assign(posting) => {
      if not @crews[event.vessel].has(posting.person) { fail Refusal.not_aboard(posting.person) }
      @post(event.vessel, posting)
    }
    :swap(pair) => @crews[event.vessel].swap_duties(pair.person, pair.other)
    :drill(attendance) => uncredited = @hold_drill(event.vessel, event.at, attendance)
  }

  @latest = event.at
  uncredited
}

// The vessel that a person is aboard, or none if they're ashore.
pub fn Fleet.vessel_of(self, person: Name) -> Name? {
  for vessel, crew in @crews {
    if crew.has(person) { return vessel }
  }

  none
}

fn Fleet.check_vessel_and_time(self, vessel: Name, at: Moment) {
  if not @plan.vessels.has(vessel) { fail Refusal.unknown_vessel(vessel) }
  if @latest is some(latest) and at < latest { fail Refusal.too_early(latest) }
}

fn Fleet.post(edit self, vessel: Name, posting: Posting) {
  for duty in posting.duties {
    if not @plan.vessels[vessel].duties.has(duty) { fail Refusal.unknown_duty(duty) }
  }

  @crews[vessel].post(posting.person, posting.duties)
}

fn Fleet.hold_drill(edit self, vessel: Name, at: Moment, attendance: Attendance) -> List<Name> {
  if not @plan.drills.has(attendance.drill) { fail Refusal.unknown_drill(attendance.drill) }
  crew = @crews[vessel]
  if not attendance.attendees.any(person => crew.has(person)) { fail Refusal.nobody_attended }

  @training.add_drill(attendance, vessel, crew, at)
  attendance.attendees.keys().filter(person => not crew.has(person))
}
