// The plans and logs that several of the command's tests use.
import ./log_lines { drill, joins, leaves, sail }

pub const example_plan: Str = embed "../examples/plan.json"
pub const example_log: Str = embed "../examples/log.jsonl"
pub const example_roster: Str = embed "../examples/roster.jsonl"

pub const sisters_plan = `
  {
    "lookahead_hours": 72,
    "vessels": {"Skua": {"class": "Seabird"}, "Tern": {"class": "Seabird"}},
    "drills": {
      "fire": {
        "interval_days": 30, "credits_sisters": true,
        "turnover": {"above": {"percent": 25}, "grace_hours": 24}
      }
    }
  }
  `

// Its one drill is only for coxswains.
pub const coxswains_plan = `
  {
    "lookahead_hours": 48,
    "vessels": {
      "Skua": {"class": "Seabird", "duties": {"coxswain": 1}},
      "Tern": {"class": "Seabird", "duties": {"coxswain": 1}}
    },
    "drills": {
      "boat": {
        "interval_days": 30, "all_hands": false, "duties": ["coxswain"], "credits_sisters": true,
        "turnover": {"above": {"percent": 25}, "grace_hours": 24}
      }
    }
  }
  `

pub const all_four: List<Text> = ["Ann", "Bo", "Cy", "Di"]
pub const all_five: List<Text> = ["Ann", "Bo", "Cy", "Ed", "Flo"]

// Skua's first crew joins, and has had only the boat drill.
pub fn first_crew() -> Text {
  joins("01-02T07:00:00", "Skua", ["Ann"], duties: ["coxswain"])
    + joins("01-02T07:00:00", "Skua", ["Bo"], duties: ["hose"])
    + joins("01-02T07:00:00", "Skua", ["Cy", "Di"])
    + drill("01-02T07:00:00", "Skua", "rescue boat", ["Ann"])
}

pub fn drilled_crew() -> Text {
  first_crew() + drill("01-02T08:00:00", "Skua", "fire", all_four)
}

// The first fire drill's sheet comes in three days late, after two sailings.
pub fn crew_with_late_sheet() -> Text {
  first_crew()
    + sail("01-02T09:00:00", "Skua")
    + sail("01-04T09:00:00", "Skua")
    + drill("01-05T09:00:00", "Skua", "fire", all_four, held: "01-02T08:00:00")
}

// Ann, Bo and Cy join Skua and drill on the 1st.
pub fn three_drilled() -> Text {
  joins("01-01T08:00:00", "Skua", ["Ann", "Bo", "Cy"])
    + drill("01-01T08:00:00", "Skua", "fire", ["Ann", "Bo", "Cy"])
}

// Each of them drills on Tern on the 1st and goes ashore, so only turnover can call them on Skua.
pub fn reliefs(people: [Text]) -> Text {
  joins("01-01T08:00:00", "Tern", people)
    + drill("01-01T08:00:00", "Tern", "fire", people)
    + leaves("01-01T08:00:00", "Tern", people)
}

// Cy is ashore for a drill on the 3rd, and Skua sails with him twice before its sheet is entered.
pub fn sailings_before_sheet() -> Text {
  leaves("01-02T08:00:00", "Skua", ["Cy"])
    + joins("01-04T08:00:00", "Skua", ["Cy"])
    + sail("01-04T09:00:00", "Skua")
    + sail("01-05T09:00:00", "Skua")
    + drill("01-06T08:00:00", "Skua", "fire", ["Ann", "Bo"], held: "01-03T08:00:00")
}
