import ./samples { assign, crewed_fleet, day, join, leave, plan_json, record, swap_duties }

fn duties_of(fleet: Fleet, person: Name) -> List<Name> { fleet.crews["Skua"].duties[person].keys() }

test "a plan with a flaw makes no fleet" {
  flawed = Plan.parse(plan_json.replace(`["hose"]`, `["hoes"]`))
  expect Fleet.new(flawed) fails :unknown_duty("fire", "hoes")
}

test "a person is aboard one vessel at a time" {
  var fleet = crewed_fleet()
  vessel: Name = each("Skua", "Tern")
  expect record(edit fleet, day(1), vessel, [join("Cy")]) fails :already_aboard("Cy", "Skua")

  record(edit fleet, day(1), "Skua", [leave("Cy")])
  expect fleet.vessel_of("Cy") is none
  record(edit fleet, day(1), vessel, [join("Cy")])
  expect fleet.vessel_of("Cy") == vessel
}

test "duties are swapped and replaced" {
  var fleet = crewed_fleet()
  record(edit fleet, day(1), "Skua", [swap_duties("Ann", "Bo")])
  expect duties_of(fleet, "Ann") == ["hose"] and duties_of(fleet, "Bo") == ["coxswain"]

  record(edit fleet, day(1), "Skua", [assign("Ann", ["coxswain"]), swap_duties("Bo", "Bo")])
  expect duties_of(fleet, "Ann") == ["coxswain"] and duties_of(fleet, "Bo") == ["coxswain"]
}

test "only someone aboard can leave or change duties" {
  var fleet = crewed_fleet()
  action = each(leave("Ed"), assign("Ed", []), swap_duties("Ann", "Ed"), swap_duties("Ed", "Ann"))
  expect record(edit fleet, day(1), "Skua", [action]) fails :not_aboard("Ed")
  expect fleet == crewed_fleet()
}

test "vessels and duties come from the plan, and time doesn't go back" {
  var fleet = crewed_fleet()
  expect record(edit fleet, day(1), "Gull", [join("Ed")]) fails :unknown_vessel("Gull")
  expect record(edit fleet, day(1), "Otter", [join("Ed", ["coxswain"])]) fails Refusal.unknown_duty(
    "coxswain"
  )
  expect record(edit fleet, day(0) - 1s, "Tern", [join("Ed")]) fails :too_early(_)
}

test "the crew at an earlier time is as the events up to and including it left it" {
  var fleet = crewed_fleet()
  var crews: List<Crew> = [fleet.crews["Skua"]]
  days: List<List<Action>> = [
    [leave("Cy"), join("Ed", ["hose"])],
    [swap_duties("Ann", "Bo"), swap_duties("Di", "Di"), assign("Ed", [])],
    [:sail],
    [join("Cy", ["coxswain"]), leave("Cy"), join("Cy"), leave("Bo")],
  ]
  for index, actions in days {
    record(edit fleet, day(index + 1), "Skua", actions)
    crews.push(fleet.crews["Skua"])
  }

  record(edit fleet, day(5), "Tern", [join("Bo")])
  history = fleet.history["Skua"]
  expect history.crew_at(day(0) - 1s) == Crew.new()
  for number, crew in crews {
    expect history.crew_at(day(number)) == crew
    expect history.crew_at(day(number + 1) - 1s) == crew
  }
}
