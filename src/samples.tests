// What the tests share.
import ./events { Action, Attendance, Event, Leaving, Posting, Swap }
import ./fleet { Fleet }
import ./plan { Name, Plan }

// Skua and Tern are sister ships. Only the fire drill credits sisters.
pub const plan_json = `
  {
    "lookahead_hours": 48,
    "vessels": {
      "Skua": {"class": "Seabird", "duties": {"coxswain": 1, "hose": 1}},
      "Tern": {"class": "Seabird", "duties": {"coxswain": 1, "hose": 1}},
      "Otter": {"duties": {"hose": 0}}
    },
    "drills": {
      "fire": {
        "interval_days": 30, "duties": ["hose"], "credits_sisters": true,
        "turnover": {"above": {"percent": 25}, "grace_hours": 24}
      },
      "boat": {
        "interval_days": 90, "all_hands": false, "duties": ["coxswain"],
        "turnover": {"above": {"people": 0}}
      }
    }
  }
  `

pub fn sample_plan() -> Plan {
  Plan.parse(plan_json) catch e { panic("the sample is valid: {e}") }
}

pub fn day(number: Int) -> Moment { Moment.epoch() + 24h * number }

pub fn join(person: Name, duties: [Name] = []) -> Action {
  :join(Posting { person, duties: Set.of(duties) })
}

pub fn assign(person: Name, duties: [Name]) -> Action {
  :assign(Posting { person, duties: Set.of(duties) })
}

pub fn leave(person: Name) -> Action { :leave(Leaving { person }) }
pub fn swap_duties(person: Name, other: Name) -> Action { :swap(Swap { person, other }) }

pub fn drill(name: Name, attendees: [Name]) -> Action {
  :drill(Attendance { drill: name, attendees: Set.of(attendees) })
}

pub fn late_sheet(name: Name, held: Moment, attendees: [Name]) -> Action {
  :drill(Attendance { drill: name, attendees: Set.of(attendees), held })
}

pub fn record(edit fleet: Fleet, at: Moment, vessel: Name, actions: [Action]) {
  for action in actions { _ = fleet.record(Event { at, vessel, action }) }
}

// On day 0, Ann joins Skua as its coxswain, Bo on the hose, and Cy and Di with no duty.
pub fn crewed_fleet() -> Fleet {
  var fleet = Fleet.new(sample_plan())
  joins = [join("Ann", ["coxswain"]), join("Bo", ["hose"]), join("Cy"), join("Di")]
  record(edit fleet, day(0), "Skua", joins)
  fleet
}

// The same crew, after they've all attended both drills on day 0.
pub fn drilled_fleet() -> Fleet {
  var fleet = crewed_fleet()
  everyone: List<Name> = ["Ann", "Bo", "Cy", "Di"]
  record(edit fleet, day(0), "Skua", [drill("fire", everyone), drill("boat", everyone)])
  fleet
}
