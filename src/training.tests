import ./events { Event }
import ./fleet { Fleet }
import ./samples { crewed_fleet, day, drill, join, leave, record, swap_duties }

fn lapse_on_skua(fleet: Fleet, person: Name, name: Name, role: Role = :hand) -> Moment? {
  wanted = Credit { person, drill: name, role, vessel: "Skua" }
  fleet.training.lapses_at(fleet.plan, fleet.plan.drills[name], wanted)
}

test "a drill counts only for those who attended it while aboard" {
  var fleet = crewed_fleet()
  record(edit fleet, day(1), "Skua", [leave("Di")])
  record(edit fleet, day(1), "Tern", [join("Ed")])
  held = Event { at: day(2), vessel: "Skua", action: drill("fire", ["Ann", "Di", "Ed"]) }
  expect fleet.record(held) == ["Di", "Ed"]

  expect lapse_on_skua(fleet, "Ann", "fire") == day(2 + 30)
  expect lapse_on_skua(fleet, "Ann", "boat") is none
  expect lapse_on_skua(fleet, each("Cy", "Di", "Ed"), "fire") is none
}

test "a drill has to be in the plan, and attended by someone aboard" {
  var fleet = crewed_fleet()
  expect record(edit fleet, day(1), "Skua", [drill("flood", ["Ann"])]) fails :unknown_drill("flood")
  expect record(edit fleet, day(1), "Skua", [drill("fire", [])]) fails :nobody_attended
  expect record(edit fleet, day(1), "Tern", [drill("fire", ["Ann"])]) fails :nobody_attended
}

test "training stays with the person when duties are swapped" {
  var fleet = crewed_fleet()
  record(edit fleet, day(1), "Skua", [drill("fire", ["Ann", "Bo"]), swap_duties("Ann", "Bo")])
  expect lapse_on_skua(fleet, "Bo", "fire", :duty("hose")) == day(1 + 30)
  expect lapse_on_skua(fleet, "Ann", "fire", :duty("hose")) is none
}

test "the latest drill is found among the vessels that are credited" {
  var fleet = crewed_fleet()
  record(edit fleet, day(1), "Skua", [drill("fire", ["Cy"]), drill("boat", ["Cy"]), leave("Cy")])
  visit = [join("Cy"), drill("fire", ["Cy"]), drill("boat", ["Cy"]), leave("Cy")]
  record(edit fleet, day(2), "Tern", visit)
  record(edit fleet, day(3), "Otter", visit)
  expect lapse_on_skua(fleet, "Cy", "fire") == day(2 + 30)
  expect lapse_on_skua(fleet, "Cy", "boat") == day(1 + 90)
}
