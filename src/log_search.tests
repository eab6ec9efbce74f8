// Reads plain facts off a list of events, for model.tests and properties.tests. It calls none of
// the library's code, and knows nothing of training or turnover.
import ./events { Attendance, Event }
import ./plan { Name, Plan }
import ./random_logs { vessels }

// The duties that a person holds on a vessel after these events, or none if they aren't aboard.
pub fn duties(log: [Event], vessel: Name, person: Name) -> Set<Name>? {
  for index, event in reverse log {
    if event.vessel != vessel { continue }
    match event.action {
      :join(posting) | :assign(posting) if posting.person == person => return posting.duties
      :leave(leaving) if leaving.person == person => return none
      :swap(pair) if pair.person == person => return duties(log[..index], vessel, pair.other)
      :swap(pair) if pair.other == person => return duties(log[..index], vessel, pair.person)
      else => {}
    }
  }

  none
}

pub fn is_aboard(log: [Event], vessel: Name, person: Name) -> Bool {
  duties(log, vessel, person) is not none
}

pub fn holds(log: [Event], vessel: Name, person: Name, duty: Name) -> Bool {
  duties(log, vessel, person) is some(held) and held.has(duty)
}

pub fn held_at(event: Event) -> Moment {
  if event.action is :drill(sheet) and sheet.held is some(held) { held } else { event.at }
}

// The events up to and including the time when the next one took place.
pub fn until_held(log: [Event], event: Event) -> [Event] {
  log[..log.find_where(each => each.at > held_at(event)) else log.size]
}

pub fn is_accepted(plan: Plan, log: [Event], event: Event) -> Bool {
  vessel = event.vessel
  match event.action {
    :join(posting) | :assign(posting)
      if posting.duties.any(duty => not plan.vessels[vessel].duties.has(duty)) => false
    :join(posting) => not vessels.any(other => is_aboard(log, other, posting.person))
    :assign(posting) => is_aboard(log, vessel, posting.person)
    :leave(leaving) => is_aboard(log, vessel, leaving.person)
    :swap(pair) => is_aboard(log, vessel, pair.person) and is_aboard(log, vessel, pair.other)
    :drill(sheet) => held_at(event) <= event.at
      and sheet.attendees.any(person => is_aboard(until_held(log, event), vessel, person))
    :sail => true
  }
}

pub fn attended(log: [Event], index: Int, name: Name, person: Name) -> Bool {
  log[index].action is :drill(sheet)
    and sheet.drill == name
    and sheet.attendees.has(person)
    and is_aboard(log[..index], log[index].vessel, person)
}

pub fn is_drill(event: Event, vessel: Name, name: Name) -> Bool {
  event.vessel == vessel and event.action is :drill(sheet) and sheet.drill == name
}

// The log as it would be if the next event had been entered on time.
pub fn with_on_time(log: [Event], event: Event) -> List<Event> {
  var timely = Event { ..event, at: held_at(event) }
  if event.action is :drill(sheet) { timely.action = :drill(Attendance { ..sheet, held: none }) }
  earlier = until_held(log, event)
  earlier + [timely] + log[earlier.size..]
}
