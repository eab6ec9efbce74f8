// Writes the lines of a log or a roster, for the command's tests. Each helper takes a time and then
// a vessel. Every time is in 2027, and is written from the month on, as in "01-08T12:00:00".

// `fields` is JSON, and begins with the kind of event.
pub fn line(at: Str, vessel: Str, fields: Str) -> Text {
  "\{\"at\": \"2027-{at}Z\", \"vessel\": \"{vessel}\", \"event\": {fields}}\n"
}

pub fn sail(at: Str, vessel: Str) -> Text { line(at, vessel, `"sail"`) }

pub fn joins(at: Str, vessel: Str, people: [Text], duties: [Text] = []) -> Text {
  line_for_each(at, vessel, "join", people, duties)
}

pub fn assigns(at: Str, vessel: Str, people: [Text], duties: [Text] = []) -> Text {
  line_for_each(at, vessel, "assign", people, duties)
}

pub fn leaves(at: Str, vessel: Str, people: [Text]) -> Text {
  line_for_each(at, vessel, "leave", people, duties: [])
}

pub fn swaps(at: Str, vessel: Str, person: Str, other: Str) -> Text {
  line(at, vessel, "\"swap\", \"person\": \"{person}\", \"other\": \"{other}\"")
}

// With `held`, this is a late sheet.
pub fn drill(at: Str, vessel: Str, name: Str, people: [Text], held: Str? = none) -> Text {
  var fields = "\"drill\", \"drill\": \"{name}\", \"attendees\": {json_list(people)}"
  if held is some(time) { fields.add(", \"held\": \"2027-{time}Z\"") }
  line(at, vessel, fields)
}

// If there are no duties, that field is left out.
fn line_for_each(at: Str, vessel: Str, event: Str, people: [Text], duties: [Text]) -> Text {
  rest = if duties.is_empty() { "" } else { ", \"duties\": {json_list(duties)}" }
  people.map(person => line(at, vessel, "\"{event}\", \"person\": \"{person}\"{rest}")).join("")
}

fn json_list(names: [Text]) -> Text { `["` + names.join(`", "`) + `"]` }
