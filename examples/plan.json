{
  "lookahead_hours": 72,
  "vessels": {
    "Skua": {"class": "Seabird", "duties": {"coxswain": 1, "hose": 1}},
    "Tern": {"class": "Seabird", "duties": {"coxswain": 1, "hose": 1}}
  },
  "drills": {
    "fire": {
      "interval_days": 30,
      "duties": ["hose"],
      "credits_sisters": true,
      "turnover": {"above": {"percent": 25}, "grace_hours": 24}
    },
    "rescue boat": {"interval_days": 90, "all_hands": false, "duties": ["coxswain"]}
  }
}
