import ./events { Action, Event, Refusal }
import ./fleet { Fleet }
import ./samples { crewed_fleet, day, drill, join, late_sheet, leave, record, swap_duties }

fn lapse_on_skua(fleet: Fleet, person: Name, name: Name, role: Role = :hand) -> Moment? {
  wanted = Credit { person, drill: name, role, vessel: "Skua" }
  fleet.training.lapses_at(fleet.plan, fleet.plan.drills[name], wanted)
}

test "a drill counts only for those who attended it while aboard" {
  var fleet = crewed_fleet()
  record(edit fleet, day(1), "Skua", [leave("Di")])
  record(edit fleet, day(1), "Tern", [join("Ed")])
  held = Event { at: day(2), vessel: "Skua", action: drill("fire", ["Ann", "Di", "Ed"]) }
  expect fleet.record(held) == ["Di", "Ed"]

  expect lapse_on_skua(fleet, "Ann", "fire") == day(2 + 30)
  expect lapse_on_skua(fleet, "Ann", "boat") is none
  expect lapse_on_skua(fleet, each("Cy", "Di", "Ed"), "fire") is none
}

test "a drill has to be in the plan, and attended by someone aboard" {
  var fleet = crewed_fleet()
  expect record(edit fleet, day(1), "Skua", [drill("flood", ["Ann"])]) fails :unknown_drill("flood")
  expect record(edit fleet, day(1), "Skua", [drill("fire", [])]) fails :nobody_attended
  expect record(edit fleet, day(1), "Tern", [drill("fire", ["Ann"])]) fails :nobody_attended
}

test "training stays with the person when duties are swapped" {
  var fleet = crewed_fleet()
  record(edit fleet, day(1), "Skua", [drill("fire", ["Ann", "Bo"]), swap_duties("Ann", "Bo")])
  expect lapse_on_skua(fleet, "Bo", "fire", :duty("hose")) == day(1 + 30)
  expect lapse_on_skua(fleet, "Ann", "fire", :duty("hose")) is none
}

test "the latest drill is found among the vessels that are credited" {
  var fleet = crewed_fleet()
  record(edit fleet, day(1), "Skua", [drill("fire", ["Cy"]), drill("boat", ["Cy"]), leave("Cy")])
  visit = [join("Cy"), drill("fire", ["Cy"]), drill("boat", ["Cy"]), leave("Cy")]
  record(edit fleet, day(2), "Tern", visit)
  record(edit fleet, day(3), "Otter", visit)
  expect lapse_on_skua(fleet, "Cy", "fire") == day(2 + 30)
  expect lapse_on_skua(fleet, "Cy", "boat") == day(1 + 90)
}

test "a late sheet's training runs from when the drill was held, and shortens nobody's" {
  var fleet = crewed_fleet()
  record(edit fleet, day(1), "Skua", [drill("fire", ["Ann"])])
  record(edit fleet, day(3), "Skua", [drill("fire", ["Bo"])])
  record(edit fleet, day(99), "Skua", [late_sheet("fire", day(2), ["Ann", "Bo", "Cy"])])
  expect lapse_on_skua(fleet, "Bo", "fire", each(Role.hand, :duty("hose"))) == day(3 + 30)
  expect lapse_on_skua(fleet, each("Ann", "Cy"), "fire") == day(2 + 30)
}

test "a late sheet counts for those who were aboard when the drill was held" {
  var fleet = crewed_fleet()
  record(edit fleet, day(1), "Skua", [leave("Cy"), join("Ed")])
  record(edit fleet, day(1) + 1s, "Skua", [join("Cy"), leave("Di"), join("Flo")])
  action = late_sheet("fire", day(1), ["Cy", "Di", "Ed", "Flo"])
  expect fleet.record(Event { at: day(3), vessel: "Skua", action }) == ["Cy", "Flo"]
  expect lapse_on_skua(fleet, each("Di", "Ed"), "fire") == day(1 + 30)
  expect lapse_on_skua(fleet, each("Cy", "Flo"), "fire") is none
}

test "a swap before a late sheet is entered moves nobody's training" {
  var fleet = crewed_fleet()
  sheet = late_sheet("fire", day(1), ["Ann", "Bo"])
  record(edit fleet, day(2), "Skua", [swap_duties("Ann", "Bo"), sheet])
  expect lapse_on_skua(fleet, "Bo", "fire", :duty("hose")) == day(1 + 30)
  expect lapse_on_skua(fleet, "Ann", "fire", :duty("hose")) is none
}

test "a late sheet needs an attendee who was aboard then, and no drill is held after its entry" {
  var fleet = crewed_fleet()
  record(edit fleet, day(2), "Skua", [join("Ed")])
  before = fleet
  (sheet, refusal): (Action, Refusal) = each(
    (late_sheet("fire", day(1), ["Ed"]), :nobody_attended),
    (late_sheet("fire", day(-1), ["Ann"]), :nobody_attended),
    (late_sheet("fire", day(3) + 1us, ["Ann"]), :held_after_entry),
  )
  record(edit fleet, day(3), "Skua", [sheet]) catch e { expect e == refusal }
  expect fleet == before
}

test "a drill that's held as it's entered needn't say so" {
  var said = crewed_fleet(), unsaid = crewed_fleet()
  record(edit said, day(1), "Skua", [join("Ed"), late_sheet("fire", day(1), ["Bo", "Ed"])])
  record(edit unsaid, day(1), "Skua", [join("Ed"), drill("fire", ["Bo", "Ed"])])
  expect said == unsaid
}
