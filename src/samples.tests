// What the tests share.
import ./plan { Plan }

// Skua and Tern are sister ships. Only the fire drill credits sisters.
pub const plan_json = `
  {
    "lookahead_hours": 48,
    "vessels": {
      "Skua": {"class": "Seabird", "duties": {"coxswain": 1, "hose": 1}},
      "Tern": {"class": "Seabird", "duties": {"coxswain": 1, "hose": 1}},
      "Otter": {"duties": {"hose": 0}}
    },
    "drills": {
      "fire": {"interval_days": 30, "duties": ["hose"], "credits_sisters": true},
      "boat": {"interval_days": 90, "all_hands": false, "duties": ["coxswain"]}
    }
  }
  `

pub fn sample_plan() -> Plan {
  Plan.parse(plan_json) catch e { panic("the sample is valid: {e}") }
}
