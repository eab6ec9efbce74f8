import ./samples { assign, day, drill, join, late_sheet, leave, swap_duties }

fn action_of(fields: Str) -> Action {
  Event.parse(`{"at": "1970-01-02T00:00:00Z", "vessel": "Skua", ` + fields + `}`).action
}

test "each kind of event is read" {
  expect action_of(`"event": "join", "person": "Ann"`) == join("Ann")
  expect action_of(`"event": "sail"`) == :sail
  expect action_of(`"event": "leave", "person": "Ann"`) == leave("Ann")
  expect action_of(`"event": "assign", "person": "Bo", "duties": ["hose"]`)
    == assign("Bo", ["hose"])
  expect action_of(`"event": "swap", "person": "Ann", "other": "Bo"`) == swap_duties("Ann", "Bo")
  expect action_of(`"event": "drill", "drill": "fire", "attendees": ["Bo"]`)
    == drill("fire", ["Bo"])
}

test "a time may be in any zone" {
  line = `{"event": "leave", "person": "Ann", "vessel": "Skua", "at": "1970-01-02T01:00:00+01:00"}`
  expect Event.parse(line) == Event { at: day(1), vessel: "Skua", action: leave("Ann") }
}

test "a misspelled or missing field is refused" {
  expect action_of(`"event": "join", "person": "Ann", "duty": ["hose"]`) fails json.Error { .. }
  expect action_of(`"event": "swap", "person": "Ann"`) fails json.Error { .. }
  expect action_of(`"event": "board", "person": "Ann"`) fails json.Error { .. }
}

test "a name can't appear twice in one list" {
  expect action_of(`"event": "join", "person": "Bo", "duties": ["hose", "hose"]`) fails json.Error {
    ..,
  }

  expect action_of(
    `"event": "drill", "drill": "fire", "attendees": ["Bo", "Bo"]`
  ) fails json.Error { .. }
}

test "a drill may say when it was held, and no other event may" {
  held = `, "held": "1970-01-01T01:00:00+01:00"`
  expect action_of(`"event": "drill", "drill": "fire", "attendees": ["Bo"]` + held)
    == late_sheet("fire", day(0), ["Bo"])

  other = each(
    `"sail"`,
    `"join", "person": "Ann"`,
    `"leave", "person": "Ann"`,
    `"assign", "person": "Ann"`,
    `"swap", "person": "Ann", "other": "Bo"`,
  )
  expect action_of(`"event": ` + other + held) fails json.Error { .. }
}
