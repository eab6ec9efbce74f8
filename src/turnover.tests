import ./events { Action }
import ./fleet { Fleet }
import ./samples { assign, day, drill, drilled_fleet, join, late_sheet, leave, record, swap_duties }

// Ed, Flo and Gus are in date for fire drills from the sister ship, so only turnover can call them.
fn fleet_with_reliefs() -> Fleet {
  var fleet = drilled_fleet()
  for person in ["Ed", "Flo", "Gus"] {
    record(edit fleet, day(0), "Tern", [join(person), drill("fire", [person]), leave(person)])
  }

  fleet
}

// Half of Skua's crew is new from day 1.
fn relieved_fleet() -> Fleet {
  var fleet = fleet_with_reliefs()
  record(edit fleet, day(1), "Skua", [leave("Cy"), leave("Di"), join("Ed"), join("Flo")])
  fleet
}

fn calls_on(fleet: Fleet, departure: Moment) -> List<Call> {
  fleet.readiness("Skua", departure).due.flat_map(due => due.calls)
}

fn newcomer(person: Name, deadline: Moment) -> Call { Call { person, reason: :newcomer, deadline } }

fn absentee(person: Name, deadline: Moment) -> Call { Call { person, reason: :absentee, deadline } }

test "exactly the threshold calls no drill, and one more calls the newcomers" {
  var fleet = fleet_with_reliefs()
  record(edit fleet, day(1), "Skua", [leave("Cy"), join("Ed")])
  expect calls_on(fleet, day(1)).is_empty()

  record(edit fleet, day(1), "Skua", [join("Flo")])
  expect calls_on(fleet, day(1)) == [newcomer("Ed", day(2)), newcomer("Flo", day(2))]
  expect fleet.readiness("Skua", day(1)).may_sail()
}

test "a share isn't rounded" {
  tally = Tally { newcomers: ["Ed"], out_of: 3 }
  expect is_above(tally, :percent(33)) and not is_above(tally, :percent(34))
  expect is_above(tally, :people(0)) and not is_above(tally, :people(1))
  expect not is_above(Tally { newcomers: [], out_of: 0 }, :percent(0))
}

test "someone who leaves and returns isn't new, and nor is a visitor who has gone" {
  var fleet = relieved_fleet()
  record(edit fleet, day(2), "Skua", [leave("Ed"), leave("Flo"), join("Cy"), join("Di")])
  expect fleet.tally("Skua", "fire") == Tally { newcomers: [], out_of: 4 }
}

test "a berth that changes hands twice counts once" {
  var fleet = fleet_with_reliefs()
  record(edit fleet, day(1), "Skua", [leave("Cy"), join("Ed"), leave("Ed"), join("Flo")])
  expect fleet.tally("Skua", "fire") == Tally { newcomers: ["Flo"], out_of: 4 }
}

test "someone who was ashore for the last drill is new" {
  var fleet = drilled_fleet()
  record(edit fleet, day(1), "Skua", [leave("Cy"), drill("fire", ["Ann"]), join("Cy")])
  expect fleet.tally("Skua", "fire").newcomers == ["Cy"]
}

test "an old hand who misses a drill isn't new, and nor is one who takes on a duty" {
  var fleet = fleet_with_reliefs()
  held = [drill("fire", ["Ann"]), drill("boat", ["Ann"])]
  record(edit fleet, day(1), "Skua", [join("Ed")] + held + [assign("Ed", ["coxswain"])])
  expect fleet.tally("Skua", "fire") == Tally { newcomers: ["Ed"], out_of: 5 }
  expect fleet.tally("Skua", "boat") == Tally { newcomers: [], out_of: 2 }
}

test "a drill for some duties counts only their holders, and with no grace it stops the ferry" {
  var fleet = drilled_fleet()
  record(edit fleet, day(1), "Skua", [leave("Ann"), join("Ed", ["coxswain"]), join("Flo")])
  expect fleet.tally("Skua", "boat") == Tally { newcomers: ["Ed"], out_of: 1 }

  record(edit fleet, day(1), "Skua", [drill("boat", ["Ed"]), leave("Ed"), leave("Flo")])
  record(edit fleet, day(1), "Skua", [join("Ann", ["coxswain"])])
  expect calls_on(fleet, day(1)) == [newcomer("Ann", day(1))]
  expect not fleet.readiness("Skua", day(1)).may_sail()
}

test "the grace period runs from the first sailing, whatever ports come after" {
  var fleet = relieved_fleet()
  expect calls_on(fleet, day(5))[0].deadline == day(6)

  record(edit fleet, day(5), "Skua", [Action.sail])
  record(edit fleet, day(5) + 12h, "Skua", [leave("Flo"), Action.sail, join("Gus"), Action.sail])
  expect calls_on(fleet, day(5) + 13h) == [newcomer("Ed", day(6)), newcomer("Gus", day(6))]
  expect fleet.readiness("Skua", day(6) - 1s).may_sail()
  expect not fleet.readiness("Skua", day(6)).may_sail()
}

test "a sailing within the threshold starts no grace period" {
  var fleet = fleet_with_reliefs()
  record(edit fleet, day(1), "Skua", [join("Ed"), Action.sail, join("Flo")])
  expect calls_on(fleet, day(3))[0].deadline == day(4)
}

test "a grace period keeps running while turnover is back within its threshold" {
  var fleet = relieved_fleet()
  record(edit fleet, day(1), "Skua", [Action.sail, leave("Flo"), join("Cy"), Action.sail])
  expect fleet.readiness("Skua", day(3)).may_sail()

  record(edit fleet, day(3), "Skua", [join("Flo")])
  expect calls_on(fleet, day(3)) == [newcomer("Ed", day(2)), newcomer("Flo", day(2))]
}

test "another vessel's sailing starts no grace period" {
  var fleet = relieved_fleet()
  record(edit fleet, day(1), "Tern", [join("Gus"), Action.sail])
  expect calls_on(fleet, day(3)) == [newcomer("Ed", day(4)), newcomer("Flo", day(4))]
}

test "a drill starts the count and the grace period again" {
  var fleet = relieved_fleet()
  record(edit fleet, day(1), "Skua", [Action.sail, drill("fire", ["Ed", "Flo"])])
  expect calls_on(fleet, day(3)).is_empty()

  record(edit fleet, day(3), "Skua", [join("Cy"), join("Di")])
  expect calls_on(fleet, day(3)) == [newcomer("Cy", day(4)), newcomer("Di", day(4))]
}

test "a newcomer who misses the drill keeps their deadline until they attend one" {
  var fleet = relieved_fleet()
  record(edit fleet, day(1), "Skua", [Action.sail])
  record(edit fleet, day(1) + 6h, "Skua", [drill("fire", ["Ann", "Ed"])])
  record(edit fleet, day(1) + 7h, "Skua", [drill("fire", ["Ann"])])
  expect fleet.tally("Skua", "fire").newcomers == ["Flo"]
  expect calls_on(fleet, day(2)) == [absentee("Flo", day(2))]
  expect not fleet.readiness("Skua", day(2)).may_sail()

  record(edit fleet, day(2), "Skua", [drill("fire", ["Flo"])])
  expect calls_on(fleet, day(2)).is_empty()
}

test "an absentee holds the ferry only while aboard, and can't be signed for while ashore" {
  var fleet = relieved_fleet()
  record(edit fleet, day(1), "Skua", [drill("fire", ["Ed"]), leave("Flo")])
  expect calls_on(fleet, day(3)).is_empty()

  record(edit fleet, day(3), "Skua", [drill("fire", ["Ed", "Flo"]), join("Flo")])
  expect calls_on(fleet, day(3)) == [absentee("Flo", day(2))]
}

test "an absentee who is called again, and misses a second drill, keeps the first deadline" {
  var fleet = relieved_fleet()
  record(edit fleet, day(1), "Skua", [drill("fire", ["Ed"]), leave("Flo"), drill("fire", ["Ed"])])
  record(edit fleet, day(5), "Skua", [join("Flo"), join("Gus"), drill("fire", ["Ed"])])
  expect calls_on(fleet, day(5)) == [
    newcomer("Flo", day(6)),
    newcomer("Gus", day(6)),
    absentee("Flo", day(2)),
    absentee("Gus", day(6)),
  ]
}

test "a newcomer who misses a drill while turnover is within its threshold is still new" {
  var fleet = relieved_fleet()
  record(edit fleet, day(1), "Skua", [leave("Flo"), join("Cy"), drill("fire", ["Ann"])])
  expect calls_on(fleet, day(1)).is_empty()

  record(edit fleet, day(1), "Skua", [join("Flo")])
  expect calls_on(fleet, day(1)) == [newcomer("Ed", day(2)), newcomer("Flo", day(2))]
}

test "drills for one old hand don't hide a crew that is replaced one at a time" {
  var fleet = fleet_with_reliefs()
  record(edit fleet, day(1), "Skua", [leave("Cy"), join("Ed"), drill("fire", ["Ann"])])
  record(edit fleet, day(2), "Skua", [leave("Di"), join("Flo"), drill("fire", ["Ann"])])
  expect fleet.tally("Skua", "fire") == Tally { newcomers: ["Ed", "Flo"], out_of: 4 }
  expect not fleet.readiness("Skua", day(3)).may_sail()
}

test "a drill that is held while newcomers are ashore gives them no new grace period" {
  var fleet = relieved_fleet()
  record(edit fleet, day(1), "Skua", [Action.sail])
  (away, back) = each(
    ([leave("Ed"), leave("Flo")], [join("Ed"), join("Flo")]),
    ([leave("Flo"), join("Cy")], [leave("Cy"), join("Flo")]),
  )
  record(edit fleet, day(3), "Skua", away + [drill("fire", ["Ann"])] + back)
  expect calls_on(fleet, day(3)) == [newcomer("Ed", day(2)), newcomer("Flo", day(2))]
  expect not fleet.readiness("Skua", day(3)).may_sail()
}

test "a newcomer who has sailed isn't let off by swapping their duty away for the drill" {
  var fleet = drilled_fleet()
  visit = [join("Ed", ["coxswain"]), drill("fire", ["Ed"]), drill("boat", ["Ed"]), leave("Ed")]
  record(edit fleet, day(0), "Skua", visit + [drill("boat", ["Ann"])])
  record(edit fleet, day(1), "Skua", [assign("Ann", []), join("Ed", ["coxswain"]), Action.sail])

  trade = swap_duties("Ann", "Ed")
  held = each(drill("boat", ["Ann"]), drill("boat", ["Ann", "Ed"]))
  record(edit fleet, day(2), "Skua", [trade, held, trade])
  expect calls_on(fleet, day(2)) == [newcomer("Ed", day(1))]

  record(edit fleet, day(2), "Skua", [drill("boat", ["Ed"])])
  expect fleet.readiness("Skua", day(2)).may_sail()
}

// Ed relieves Ann as coxswain on day 1, and misses the boat drill that this calls for. He drilled
// as Skua's coxswain on day 0, so only turnover calls him.
fn fleet_with_absent_coxswain() -> Fleet {
  var fleet = drilled_fleet()
  visit = [join("Ed", ["coxswain"]), drill("fire", ["Ed"]), drill("boat", ["Ed"]), leave("Ed")]
  record(edit fleet, day(0), "Skua", visit + [drill("boat", ["Ann"])])
  relief = [leave("Ann"), join("Ed", ["coxswain"]), drill("boat", ["Bo"])]
  record(edit fleet, day(1), "Skua", relief)
  fleet
}

test "a drill that is held while an absentee is away or out of the duty doesn't let them off" {
  var fleet = fleet_with_absent_coxswain()
  (away, back) =
    each((leave("Ed"), join("Ed", ["coxswain"])), (assign("Ed", []), assign("Ed", ["coxswain"])))
  record(edit fleet, day(2), "Skua", [away, drill("boat", ["Bo"]), back])
  expect calls_on(fleet, day(2)).has(absentee("Ed", day(1)))
}

test "an absentee isn't let off by attending without the duty that the drill is for" {
  var fleet = fleet_with_absent_coxswain()
  detour = [assign("Ed", []), drill("boat", ["Ed"]), assign("Ed", ["coxswain"])]
  record(edit fleet, day(2), "Skua", detour)
  expect calls_on(fleet, day(2)) == [absentee("Ed", day(1))]
  expect not fleet.readiness("Skua", day(2)).may_sail()

  record(edit fleet, day(2), "Skua", [drill("boat", ["Ed"])])
  expect fleet.readiness("Skua", day(2)).may_sail()
}

test "a late sheet counts for turnover, and an absentee's deadline runs from the drill" {
  var fleet = relieved_fleet()
  record(edit fleet, day(5), "Skua", [late_sheet("fire", day(2), ["Ed"])])
  expect fleet.tally("Skua", "fire").newcomers == ["Flo"]
  expect calls_on(fleet, day(5)) == [absentee("Flo", day(3))]
}

test "a late sheet clears those who attended, though the ferry has sailed with them since" {
  var fleet = relieved_fleet()
  record(edit fleet, day(3), "Skua", [Action.sail])
  record(edit fleet, day(5), "Skua", [late_sheet("fire", day(2), ["Ed", "Flo"])])
  expect calls_on(fleet, day(5)).is_empty()
}

test "turnover is counted against the crew at the drill, and not at its sheet's entry" {
  var fleet = fleet_with_reliefs()
  sheets = [late_sheet("fire", day(1), ["Ann", "Ed"]), late_sheet("boat", day(1), ["Ann"])]
  record(edit fleet, day(2), "Skua", [leave("Cy"), join("Ed")] + sheets)
  record(edit fleet, day(3), "Skua", [join("Cy"), assign("Ed", ["coxswain"])])
  expect fleet.tally("Skua", each("fire", "boat")).newcomers == ["Ed"]
}

test "a late sheet doesn't let off someone who joined after the drill, though it lists them" {
  var fleet = relieved_fleet()
  record(edit fleet, day(1), "Skua", [Action.sail])
  record(edit fleet, day(3), "Skua", [late_sheet("fire", day(1) - 1s, ["Ann", "Ed", "Flo"])])
  expect calls_on(fleet, day(3)) == [newcomer("Ed", day(2)), newcomer("Flo", day(2))]
}

test "a newcomer who missed a drill isn't let off by being ashore when its sheet is entered" {
  var fleet = relieved_fleet()
  record(edit fleet, day(3), "Skua", [
    leave("Flo"),
    late_sheet("fire", day(2), ["Ed"]),
    join("Flo"),
  ])
  expect calls_on(fleet, day(3)) == [absentee("Flo", day(3))]
}

test "a sheet for an older drill leaves the count against the crew at the last one" {
  var fleet = relieved_fleet()
  record(edit fleet, day(2), "Skua", [drill("fire", ["Ed", "Flo"])])
  record(edit fleet, day(3), "Skua", [late_sheet("fire", day(0), ["Ann", "Cy"]), join("Cy")])
  expect fleet.tally("Skua", "fire").newcomers == ["Cy"]

  record(edit fleet, day(3), "Skua", [join("Di")])
  expect calls_on(fleet, day(3)) == [newcomer("Cy", day(4)), newcomer("Di", day(4))]
}

test "an older drill's sheet clears an attendee who has been aboard for each drill since" {
  var fleet = relieved_fleet()
  record(edit fleet, day(3), "Skua", [drill("fire", ["Ann"]), leave("Ed"), join("Ed")])
  record(edit fleet, day(4), "Skua", [late_sheet("fire", day(2), ["Ed"])])
  expect calls_on(fleet, day(4)) == [absentee("Flo", day(3))]
}

test "an older drill's attendee is new if ashore for a later one, but is no absentee" {
  var fleet = relieved_fleet()
  record(edit fleet, day(3), "Skua", [leave("Ed")])
  record(edit fleet, day(4), "Skua", [join("Ed"), drill("fire", ["Ann"])])
  sheets = [late_sheet("fire", day(3), ["Flo"]), late_sheet("fire", day(2), ["Ed"])]
  record(edit fleet, day(5), "Skua", sheets)
  expect fleet.tally("Skua", "fire").newcomers == ["Ed"]
  expect calls_on(fleet, day(5)).is_empty()
}
