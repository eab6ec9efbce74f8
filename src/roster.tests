import ./events { Action }
import ./readiness { Call, Vacancy }
import ./samples { assign, crewed_fleet, day, drill, drilled_fleet, join, late_sheet, leave }

fn follow(edit forecast: Forecast, at: Moment, vessel: Name, actions: [Action]) {
  for action in actions { _ = forecast.follow(Event { at, vessel, action }) }
}

// Each booking's time, drill and attendees.
fn booked(forecast: Forecast) -> List<(Moment, Name, List<Name>)> {
  forecast.sailings.flat_map(sailing => {
    sailing.bookings.map(each => (sailing.readiness.departure, each.due.drill, each.attendees))
  })
}

test "a drill is booked when it would stop a sailing, and then counts as held" {
  var forecast = Forecast.new(drilled_fleet(), day(0))
  for at in [day(30) - 1s, day(30), day(30), day(60) - 1s, day(60)] {
    follow(edit forecast, at, "Skua", [:sail])
  }

  everyone: List<Name> = ["Ann", "Bo", "Cy", "Di"]
  expect booked(forecast) == [(day(30), "fire", everyone), (day(60), "fire", everyone)]
  expect forecast.sailing_count == 5 and forecast.sailings.size == 2
}

test "everyone whom a drill is for attends, but only the calls that stop the ferry are given" {
  var forecast = Forecast.new(drilled_fleet(), day(0))
  follow(edit forecast, day(29), "Skua", [join("Abe", ["coxswain"]), :sail])
  expect booked(forecast)
    == [(day(29), "fire", ["Abe", "Ann", "Bo", "Cy", "Di"]), (day(29), "boat", ["Abe", "Ann"])]
  expect forecast.sailings[0].bookings[0].due.calls
    == [Call { person: "Abe", reason: :untrained(:hand), deadline: day(29) }]
}

test "a stopped sailing still gets its drills" {
  var forecast = Forecast.new(drilled_fleet(), day(0))
  follow(edit forecast, day(30), "Skua", [leave("Bo"), :sail])
  follow(edit forecast, day(30), "Otter", [:sail])
  expect booked(forecast) == [(day(30), "fire", ["Ann", "Cy", "Di"])]
  expect forecast.sailings[0].readiness.vacancies
    == [Vacancy { duty: "hose", needed: 1, holders: 0 }]
  expect forecast.booking_count() == 1 and forecast.stopped_count() == 2
}

test "a booked drill counts on a sister ship, but only a vessel that's asked about gets one" {
  (asked, expected): (Name?, List<Name>) = each((none, ["Tern"]), ("Skua", ["Skua"]), ("Otter", []))
  var forecast = Forecast.new(drilled_fleet(), day(0), asked)
  follow(edit forecast, day(1), "Tern", [join("Ed"), :sail, leave("Ed")])
  follow(edit forecast, day(2), "Skua", [join("Ed"), :sail])
  expect forecast.sailings.map(sailing => sailing.readiness.vessel) == expected
  expect forecast.booking_count() == expected.size
}

test "a planned drill counts only for those on its list who will be aboard" {
  var forecast = Forecast.new(crewed_fleet(), day(0))
  planned = Event { at: day(1), vessel: "Skua", action: drill("boat", ["Ann", "Ed"]) }
  expect forecast.follow(planned) == ["Ed"]
  follow(edit forecast, day(1), "Skua", [drill("fire", ["Ann", "Bo", "Cy"]), :sail])
  expect booked(forecast) == [(day(1), "fire", ["Ann", "Bo", "Cy", "Di"])]
}

test "events up to the start are skipped, but have to be in order" {
  var forecast = Forecast.new(drilled_fleet(), day(5))
  follow(edit forecast, day(-1), "Gull", [join("Ann")])
  follow(edit forecast, day(5), "Skua", [leave("Bo"), assign("Ed", ["cook"]), :sail])
  expect follow(edit forecast, day(4), "Skua", [:sail]) fails :too_early(_)

  follow(edit forecast, day(6), "Skua", [:sail])
  expect follow(edit forecast, each(day(5), day(6) - 1s), "Skua", [:sail]) fails :too_early(_)
  expect forecast.sailing_count == 1 and forecast.sailings.is_empty()
}

test "an event that the log would refuse changes nothing" {
  var forecast = Forecast.new(crewed_fleet(), day(0))
  follow(edit forecast, day(2), "Skua", [leave("Di")])
  before = forecast
  expect follow(edit forecast, day(1), "Skua", [:sail]) fails :too_early(_)
  expect follow(edit forecast, day(3), "Gull", [:sail]) fails :unknown_vessel("Gull")
  expect follow(edit forecast, day(3), "Tern", [join("Ann")]) fails :already_aboard("Ann", "Skua")
  expect forecast == before
}

test "a forecast needs a known vessel, and a fleet that isn't past the start" {
  expect Forecast.new(crewed_fleet(), day(0), "Gull") fails :unknown_vessel("Gull")
  expect Forecast.new(crewed_fleet(), day(0) - 1s) fails :too_early(_)
}

test "looking ahead leaves the real fleet as it was" {
  fleet = crewed_fleet()
  var forecast = Forecast.new(fleet, day(0))
  follow(edit forecast, day(1), "Skua", [drill("boat", ["Ann"]), :sail])
  expect forecast.booking_count() == 1
  expect fleet == crewed_fleet() and fleet.readiness("Skua", day(1)).due.size == 2
}

test "a roster's late sheet goes by the crew at its drill, even before the start" {
  var forecast = Forecast.new(crewed_fleet(), day(5))
  follow(edit forecast, day(6), "Skua", [join("Ed")])
  action = late_sheet("fire", day(1), ["Ann", "Ed"])
  expect forecast.follow(Event { at: day(7), vessel: "Skua", action }) == ["Ed"]
}

test "a drill can't be held after it's entered, even if it would be skipped" {
  var forecast = Forecast.new(crewed_fleet(), day(5))
  at = each(day(4), day(5), day(6))
  sheet = late_sheet("fire", at + 1s, ["Ann"])
  expect follow(edit forecast, at, "Skua", [sheet]) fails :held_after_entry
  expect forecast == Forecast.new(crewed_fleet(), day(5))
}
