import ./samples { plan_json, sample_plan }

fn edited(before: Str, after: Str) -> Plan { Plan.parse(plan_json.replace(before, after)) }

test "what a drill leaves out takes the stricter choice" {
  plan = sample_plan()
  expect plan.drills["fire"].all_hands
  expect not plan.drills["boat"].credits_sisters
  expect plan.find_flaw() is none
}

test "a misspelled field, a repeated name or a number out of range is refused" {
  expect edited("credits_sisters", "credit_sisters") fails json.Error { .. }
  expect edited(`"Tern"`, `"Skua"`) fails json.Error { .. }
  expect edited("30", "0") fails json.Error { path: "drills.fire.interval_days", .. }
  expect edited("25", "100") fails json.Error { .. }
  expect edited("48", "-1") fails json.Error { path: "lookahead_hours", .. }
}

test "a name can't be blank, padded or on two lines" {
  expect edited("Otter", each("", " Otter", "Otter ", `Ot\nter`)) fails json.Error { .. }
  name: Name = each("Sea Ötter", "Sea\u{a0}Otter", "海獺", "سمور\u{200c}آبی")
  expect edited("Otter", name).vessels.has(name)
}

test "nor can it be with Unicode's spaces, line breaks and control characters" {
  name = each(`Otter\u00a0`, `\u3000Otter`, `\u00a0`, `Ot\u2028ter`, `Ot\u0085ter`, `Otter\u007f`)
  expect edited("Otter", name) fails json.Error { .. }
}

test "a drill that would call nobody is a flaw" {
  expect edited(`["coxswain"]`, "[]").find_flaw() == :for_nobody("boat")
  expect edited(`["coxswain"]`, `["cox"]`).find_flaw() == :unknown_duty("boat", "cox")
}

test "another vessel is credited only if it's a sister and the drill permits it" {
  plan = sample_plan()
  expect plan.credits(plan.drills["fire"], "Tern", "Skua")
  expect not plan.credits(plan.drills["fire"], "Otter", "Skua")
  expect not plan.credits(plan.drills["boat"], "Tern", "Skua")
  expect plan.credits(plan.drills["boat"], "Otter", "Otter")
}

test "two vessels with no class aren't sisters" {
  plan = edited(`"class": "Seabird", `, "")
  expect not plan.credits(plan.drills["fire"], "Tern", "Skua")
}
