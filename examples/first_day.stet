// Uses the library to find who has to drill before a ferry's first sailing.
import /src/events { Attendance, Event, Posting }
import /src/fleet { Fleet }
import /src/plan { Drill, Name, Plan, Vessel }

fn main() {
  var fleet = Fleet.new(Plan {
    vessels: Map.of_pairs([("Skua", Vessel {})]),
    drills: Map.of_pairs([("fire", Drill { interval_days: 30 })]),
    lookahead_hours: 48,
  })

  now = Clock.now()
  crew: List<Name> = ["Ann", "Bo"]
  for person in crew {
    _ = fleet.record(Event { at: now, vessel: "Skua", action: :join(Posting { person }) })
  }

  for due in fleet.readiness("Skua", now).due_before_departure() {
    Console.print("{due.drill} drill for {due.attendees().join(" and ")}")
    sheet = Attendance { drill: due.drill, attendees: Set.of(due.attendees()) }
    for person in fleet.record(Event { at: now, vessel: "Skua", action: :drill(sheet) }) {
      Console.print("{person} wasn't aboard, so gets no credit")
    }
  }

  Console.print("may sail: {fleet.readiness("Skua", now).may_sail()}")
}
