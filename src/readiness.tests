import ./samples {
  assign, crewed_fleet, day, drill, drilled_fleet, join, leave, record, swap_duties,
}

fn names(drills: [Due]) -> List<Text> {
  drills.map(due => "{due.drill}: {due.attendees().join(" ")}")
}

test "a new crew needs each drill that is for them before it sails" {
  readiness = crewed_fleet().readiness("Skua", day(0))
  expect not readiness.may_sail()
  expect names(readiness.due_before_departure()) == ["fire: Ann Bo Cy Di", "boat: Ann"]
}

test "a drill comes due within the lookahead, and stops the ferry once its interval is up" {
  fleet = drilled_fleet()
  expect fleet.readiness("Skua", day(28) - 1s).due.is_empty()

  soon = fleet.readiness("Skua", each(day(28), day(30) - 1s))
  expect soon.may_sail() and names(soon.due_soon_after()) == ["fire: Ann Bo Cy Di"]

  lapsed = fleet.readiness("Skua", day(30))
  expect not lapsed.may_sail() and lapsed.due_soon_after().is_empty()
  expect lapsed.due[0].calls[0] == Call { person: "Ann", reason: :lapse(:hand), deadline: day(30) }
}

test "a recent drill doesn't cover someone who missed it" {
  var fleet = drilled_fleet()
  record(edit fleet, day(29), "Skua", [drill("fire", ["Ann", "Bo", "Di"])])
  expect names(fleet.readiness("Skua", day(30)).due_before_departure()) == ["fire: Cy"]
}

test "after a swap, each has to drill in the new duty, until they swap back" {
  var fleet = drilled_fleet()
  record(edit fleet, day(1), "Skua", [swap_duties("Ann", "Bo")])
  expect names(fleet.readiness("Skua", day(1)).due_before_departure()) == ["fire: Ann", "boat: Bo"]

  record(edit fleet, day(1), "Skua", [swap_duties("Ann", "Bo")])
  expect fleet.readiness("Skua", day(1)).may_sail()
}

test "dropping a duty doesn't get round its drill" {
  var fleet = drilled_fleet()
  record(edit fleet, day(1), "Skua", [each(leave("Ann"), assign("Ann", []))])
  readiness = fleet.readiness("Skua", day(1))
  expect not readiness.may_sail()
  expect readiness.vacancies == [Vacancy { duty: "coxswain", needed: 1, holders: 0 }]
}

test "a vessel with nobody aboard may not sail" {
  expect not drilled_fleet().readiness("Otter", day(1)).may_sail()
}

test "a sister ship credits only the drills that permit it" {
  var fleet = drilled_fleet()
  record(edit fleet, day(1), "Skua", [leave("Ann"), leave("Bo"), leave("Cy")])
  record(edit fleet, day(1), "Tern", [join("Ann", ["coxswain"]), join("Bo", ["hose"])])
  record(edit fleet, day(1), "Otter", [join("Cy")])
  tern = fleet.readiness("Tern", day(1))
  expect names(tern.due_before_departure()) == ["boat: Ann"]
  expect tern.due_before_departure()[0].calls.any(call => call.reason is :untrained(_))
  expect names(tern.due_soon_after()) == ["fire: Ann Bo"]  // They're in date, but new to Tern.
  expect names(fleet.readiness("Otter", day(1)).due_before_departure()) == ["fire: Cy"]
}

test "a departure isn't judged by events that came after it" {
  expect drilled_fleet().readiness("Skua", day(0) - 1s) fails :too_early(_)
  expect drilled_fleet().readiness("Gull", day(0)) fails :unknown_vessel("Gull")
}

test "standings and tallies are only for what the plan has" {
  expect drilled_fleet().standings("Gull") fails :unknown_vessel("Gull")
  expect drilled_fleet().tally("Gull", "fire") fails :unknown_vessel("Gull")
  expect drilled_fleet().tally("Skua", "flood") fails :unknown_drill("flood")
}
