// These tests run the real main on a simulated machine.
import server/scenarios { CommandResult, run_command }
import ./log_lines { assigns, drill, joins, leaves, line, sail, swaps }
import ./sample_logs {
  all_five, all_four, coxswains_plan, crew_with_late_sheet, drilled_crew, example_log, example_plan,
  example_roster, first_crew, reliefs, sailings_before_sheet, sisters_plan, three_drilled,
}

// Asks about a day when the example log clears Skua.
const on_quiet_day = "plan - Skua --at 2027-01-03T00:00:00Z"

// The options that ask what the roster needs after noon on the example log's last day.
const from_noon = "--at 2027-01-08T12:00:00Z --roster roster"

const cleared_on_8th = CommandResult { stdout: "Skua may sail at 2027-01-08T08:00:00Z.\n" }

// Runs the command on a new machine, which has files named plan, log, roster and empty. If the
// arguments name the log as `-`, it's also standard input.
fn run_tool(
  arguments: Str,
  plan: Str = example_plan,
  log: Str = example_log,
  roster: Str = "",
) -> CommandResult {
  files = [("plan", plan.bytes), ("log", log.bytes), ("roster", roster.bytes), ("empty", "".bytes)]
  input = if arguments.words().has("-") { log } else { "" }
  var result: CommandResult? = none
  scenarios.run(main, autostart: false, files: files, () => {
    result = run_command(arguments, input)
  })

  result else panic("the scene runs the command")
}

fn refusal(message: Str) -> CommandResult {
  CommandResult { exit_code: 2, stderr: "ferry-drills: {message}\n" }
}

test "a departure is judged by the events up to and including its time" with scenarios {
  expect run_tool("plan log Skua --at 2027-01-08T10:59:59Z").exit_code == 0
  expected = """
    Skua may not sail at 2027-01-08T11:00:00Z.

    Due before departure: rescue boat
      Cy  now  no training as coxswain that counts here

    Due soon after: fire
      Ed   before 2027-01-09T07:00:00Z  turnover: 2 new out of 5
      Flo  before 2027-01-09T07:00:00Z  turnover: 2 new out of 5

    """
  expect run_tool("plan log Skua --at 2027-01-08T12:00:00+01:00")
    == CommandResult { exit_code: 1, stdout: expected }
}

test "each person's reasons are listed, the most urgent first" with scenarios {
  sheet = drill("01-08T12:00:00", "Skua", "fire", ["Ann", "Cy", "Flo"])
  expected = """
    Due before departure: fire
      Di  now                          training lapsed at 2027-02-01T08:00:00Z
      Ed  now                          turnover: missed the drill that it called for
      Ed  before 2027-02-03T08:00:00Z  training lapses then
      Ed  before 2027-02-03T08:00:00Z  training as hose lapses then
    """
  result = run_tool("plan - Skua --at 2027-02-02T00:00:00Z", log: example_log + sheet)
  expect result.stdout.contains(expected)
}

test "--crew lists each person's training, by drill and duty" with scenarios {
  expected = """
    Training
      Ann  fire                     lapsed at 2027-02-01T08:00:00Z
      Cy   fire                     lapsed at 2027-02-01T08:00:00Z
      Cy   rescue boat as coxswain  untrained
      Di   fire                     lapsed at 2027-02-01T08:00:00Z
      Ed   fire                     in date until 2027-02-03T08:00:00Z
      Ed   fire as hose             in date until 2027-02-03T08:00:00Z
      Flo  fire                     in date until 2027-02-03T08:00:00Z

    """
  expect run_tool("plan log Skua --crew --at 2027-02-01T08:00:00Z").stdout.ends_with(expected)
}

test "the largest numbers in a plan wrap no deadline round into the past" with scenarios {
  most = "{Int.max_value()}"
  plan = example_plan.replace("72", most).replace("30", most).replace("24", most)
  end = "9999-12-31T23:59:59.999999999Z"
  expected = """
    Skua may sail at 2027-01-08T07:00:00Z.

    Due soon after: fire
      Ann  before {end}  training lapses then
      Cy   before {end}  training lapses then
      Di   before {end}  training lapses then
      Ed   before {end}  training lapses then
      Ed   before {end}  training as hose lapses then
      Ed   before {end}  turnover: 2 new out of 5
      Flo  before {end}  training lapses then
      Flo  before {end}  turnover: 2 new out of 5

    Due soon after: rescue boat
      Ann  before 2027-04-02T08:30:00Z  training as coxswain lapses then

    """
  expect run_tool("plan log Skua --at 2027-01-08T07:00:00Z", plan)
    == CommandResult { stdout: expected }
}

test "an empty log clears no vessel" with scenarios {
  expected = """
    Tern may not sail at 2027-01-08T00:00:00Z.
    Nobody is aboard.
    Too few hold the duty coxswain: 0 of 1.
    Too few hold the duty hose: 0 of 1.

    """
  expect run_tool("plan - Tern --at 2027-01-08T00:00:00Z", log: "\n")
    == CommandResult { exit_code: 1, stdout: expected }
}

test "an attendee who wasn't aboard is pointed out" with scenarios {
  // The log's last line needs no line break.
  sheet = drill("01-08T12:00:00", "Skua", "fire", ["Ann", "Bo"]).trim_end()
  expect run_tool(on_quiet_day, log: example_log + sheet) == CommandResult {
    stdout: "Skua may sail at 2027-01-03T00:00:00Z.\n",
    stderr: "ferry-drills: log line 17: Bo wasn't aboard, so gets no credit\n",
  }
}

test "a bad line gives no answer, even if it comes after the departure's events" with scenarios {
  late = leaves("01-02T12:00:00", "Skua", ["Ann"])
  expect run_tool(on_quiet_day, log: example_log + late)
    == refusal("log line 17: this is before an event at 2027-01-08T11:00:00Z")
  expect run_tool(on_quiet_day, log: example_log + late[..40])
    == refusal("log line 17: must be JSON, but ends too soon")
}

test "each refusal says what was wrong" with scenarios {
  (fields, message) = each(
    (`"join", "person": "Gus", "duties": ["cook"]`, "this vessel has no duty named cook"),
    (`"assign", "person": "Di", "duties": ["cook"]`, "this vessel has no duty named cook"),
    (`"join", "person": "Ann"`, "Ann is still aboard Skua"),
    (`"leave", "person": "Bo"`, "Bo isn't aboard this vessel"),
    (`"drill", "drill": "flood", "attendees": ["Ann"]`, "the plan has no drill named flood"),
    (`"drill", "drill": "fire", "attendees": ["Bo"]`, "nobody who was aboard attended this drill"),
  )
  last = line("01-08T12:00:00", "Skua", fields)
  expect run_tool(on_quiet_day, log: example_log + last) == refusal("log line 17: {message}")
}

test "a bad plan, file, vessel or time gives no answer" with scenarios {
  typo = example_plan.replace(`["hose"]`, `["hoes"]`)
  expect run_tool("plan log Skua", plan: typo)
    == refusal("the plan: the drill fire names the duty hoes, which no vessel has")
  idle = example_plan.replace(`["coxswain"]`, "[]")
  expect run_tool("plan log Skua", plan: idle)
    == refusal("the plan: the drill rescue boat is for nobody: give it duties, or all_hands")
  expect run_tool("plan lost Skua") == refusal(`"lost": no such file or folder`)
  expect run_tool("plan log Gull") == refusal("the plan has no vessel named Gull")
  expect run_tool("plan log Skua --at noon").exit_code == 2
}

test "a roster's sailings after the start get their drills, or are stopped" with scenarios {
  expected = """
    After 2027-01-08T12:00:00Z: sailings 5, drills to hold 2, stopped 1.

    Hold before Skua sails at 2027-01-08T13:00:00Z: rescue boat
      Attend: Cy
      Cy  no training as coxswain that counts here

    Hold before Skua sails at 2027-01-09T07:00:00Z: fire
      Attend: Ann, Cy, Di, Ed, Flo
      Ed   turnover: 2 new out of 5
      Flo  turnover: 2 new out of 5

    Stopped: Skua at 2027-01-10T07:00:00Z
      Too few hold the duty hose: 0 of 1.

    """
  expect run_tool("plan log Skua {from_noon}", roster: example_roster)
    == CommandResult { exit_code: 1, stdout: expected }
}

test "a booking has only the rows marked now, in their order, aligned by themselves"
    with scenarios {
  roster = joins("01-09T06:00:00", "Skua", ["Bartholomew"])
    + drill("01-09T06:00:00", "Skua", "fire", ["Bartholomew"])
    + joins("01-09T06:00:00", "Skua", ["Al"], duties: ["hose"])
    + joins("01-09T06:00:00", "Skua", ["Bo"])
    + sail("01-09T06:30:00", "Skua")
  expected = """
    Hold before Skua sails at 2027-01-09T06:30:00Z: fire
      Attend: Al, Ann, Bartholomew, Bo, Cy, Di, Ed, Flo
      Al  no training that counts here
      Al  no training as hose that counts here

    Hold before Skua sails at 2027-01-09T06:30:00Z: rescue boat
    """
  expect run_tool("plan log Skua {from_noon}", roster: roster).stdout.contains(expected)
}

test "a roster with nothing after the start needs nothing" with scenarios {
  roster = each("", "\n", sail("01-08T12:00:00", "Gull"))
  expected = "After 2027-01-08T12:00:00Z: sailings 0, drills to hold 0, stopped 0.\n"
  expect run_tool("plan log Skua {from_noon}", roster: roster) == CommandResult { stdout: expected }
}

test "a bad line in a roster gives no answer, even before the start" with scenarios {
  (first, second, message) = each(
    (
      sail("01-09T07:00:00", "Skua"),
      sail("01-09T06:00:00", "Skua"),
      "this is before an event at 2027-01-09T07:00:00Z",
    ),
    (
      sail("01-09T07:00:00", "Skua"),
      sail("01-02T06:00:00", "Skua"),
      "this is before an event at 2027-01-09T07:00:00Z",
    ),
    (
      sail("01-02T07:00:00", "Skua"),
      sail("01-02T06:00:00", "Skua"),
      "this is before an event at 2027-01-02T07:00:00Z",
    ),
    ("\n", sail("01-02T06:00:00", "Skua")[..40] + "", "must be JSON, but ends too soon"),
    (
      sail("01-09T07:00:00", "Skua"),
      sail("01-09T08:00:00", "Gull"),
      "the plan has no vessel named Gull",
    ),
    ("\n", leaves("01-09T07:00:00", "Tern", ["Ed"]), "Ed isn't aboard this vessel"),
  )
  expect run_tool("plan log Skua {from_noon}", roster: first + second)
    == refusal("roster line 2: {message}")
}

test "a roster needs its file, a known vessel, a good log and no --crew" with scenarios {
  expect run_tool("plan log --roster lost") == refusal(`"lost": no such file or folder`)
  expect run_tool("plan log Gull {from_noon}") == refusal("the plan has no vessel named Gull")
  with_crew = each("--crew", "Skua --crew")
  expect run_tool("plan log {with_crew} {from_noon}")
    == refusal("--crew can't be used with --roster (see --help)")

  bad_log = example_log + leaves("01-20T07:00:00", "Skua", ["Bo"])
  expect run_tool("plan log Skua {from_noon}", log: bad_log)
    == refusal("log line 17: Bo isn't aboard this vessel")
}

test "a second --roster or --at is refused, so that the first isn't dropped" with scenarios {
  (arguments, option) = each(
    ("--at 2027-01-08T12:00:00Z --roster roster --roster empty", "--roster"),
    ("--roster=roster Skua --roster roster", "--roster"),
    ("Skua --at 2027-01-08T12:00:00Z --at 2027-01-03T00:00:00Z", "--at"),
    ("--at 2027-01-08T12:00:00Z --roster roster --at=2027-01-08T12:00:00Z", "--at"),
  )
  expect run_tool("plan log {arguments}", roster: example_roster)
    == refusal("{option} was given twice (see --help)")
}

test "a second --crew changes nothing" with scenarios {
  once = "plan log Skua --at 2027-01-08T12:00:00Z --crew"
  expect run_tool("{once} --crew") == run_tool(once)
}

test "without a roster, the vessel is still needed" with scenarios {
  expect run_tool("plan log")
    == refusal("too few arguments for PLAN LOG VESSEL: expected 3 (see --help)")
}

test "drills that the roster plans aren't booked again, and a stranger is pointed out"
    with scenarios {
  roster = drill("01-08T12:30:00", "Skua", "rescue boat", ["Cy"])
    + sail("01-08T13:00:00", "Skua")
    + drill("01-08T20:00:00", "Skua", "fire", ["Ann", "Bo", "Cy", "Di", "Ed", "Flo"])
    + sail("01-09T07:00:00", "Skua")
    + sail("01-09T08:00:00", "Tern")
  expect run_tool("plan log Skua {from_noon}", roster: roster) == CommandResult {
    stdout: "After 2027-01-08T12:00:00Z: sailings 2, drills to hold 0, stopped 0.\n",
    stderr: "ferry-drills: roster line 3: Bo wasn't aboard, so gets no credit\n",
  }
}

test "neither the log after the start nor the lines below a sailing count for it" with scenarios {
  plan = `{"lookahead_hours": 72, "drills": {"fire": {"interval_days": 7}}, `
    + `"vessels": {"Skua": {"class": "Seabird"}, "Tern": {"class": "Seabird"}}}`
  log = joins("01-01T08:00:00", "Skua", ["Bo", "Ann"])
    + drill("01-01T09:00:00", "Skua", "fire", ["Ann", "Bo"])
    + drill("01-07T09:00:00", "Skua", "fire", ["Ann", "Bo"])
  roster = sail("01-08T08:59:59", "Skua")
    + sail("01-08T09:00:00", "Skua")
    + sail("01-14T09:00:00", "Skua")
    + sail("01-15T09:00:00", "Skua")
    + joins("01-15T09:00:00", "Skua", ["Cy"])
    + sail("01-15T12:00:00", "Skua")
  expected = """
    After 2027-01-05T00:00:00Z: sailings 5, drills to hold 3, stopped 0.

    Hold before Skua sails at 2027-01-08T09:00:00Z: fire
      Attend: Ann, Bo
      Ann  training lapsed at 2027-01-08T09:00:00Z
      Bo   training lapsed at 2027-01-08T09:00:00Z

    Hold before Skua sails at 2027-01-15T09:00:00Z: fire
      Attend: Ann, Bo
      Ann  training lapsed at 2027-01-15T09:00:00Z
      Bo   training lapsed at 2027-01-15T09:00:00Z

    Hold before Skua sails at 2027-01-15T12:00:00Z: fire
      Attend: Ann, Bo, Cy
      Cy  no training that counts here

    """
  expect run_tool("plan log Skua --at 2027-01-05T00:00:00Z --roster roster", plan, log, roster)
    == CommandResult { exit_code: 1, stdout: expected }
}

test "a sailing's stop comes first, and then its drills in the plan's order" with scenarios {
  boat = `"rescue boat": {"interval_days": 90, "all_hands": false, "duties": ["coxswain"]}`
  plan = example_plan.replace(",\n    {boat}", "").replace(`"fire"`, boat + `, "fire"`)
  roster = drill("01-08T20:00:00", "Skua", "fire", ["Ann", "Cy", "Di", "Ed"])
    + assigns("01-09T06:00:00", "Skua", ["Ed"])
    + sail("01-09T07:00:00", "Skua")
  expected = """
    After 2027-01-08T12:00:00Z: sailings 1, drills to hold 2, stopped 1.

    Stopped: Skua at 2027-01-09T07:00:00Z
      Too few hold the duty hose: 0 of 1.

    Hold before Skua sails at 2027-01-09T07:00:00Z: rescue boat
      Attend: Cy
      Cy  no training as coxswain that counts here

    Hold before Skua sails at 2027-01-09T07:00:00Z: fire
      Attend: Ann, Cy, Di, Ed, Flo
      Flo  turnover: missed the drill that it called for

    """
  expect run_tool("plan log Skua {from_noon}", plan, example_log, roster)
    == CommandResult { exit_code: 1, stdout: expected }
}

test "a stopped sailing is taken as made, so it starts a grace period" with scenarios {
  plan = sisters_plan.replace(`"Skua": {`, `"Skua": {"duties": {"hose": 1}, `)
  log = joins("01-01T08:00:00", "Skua", ["Ann"], duties: ["hose"])
    + joins("01-01T08:00:00", "Skua", ["Bo"])
    + drill("01-01T09:00:00", "Skua", "fire", ["Ann", "Bo"])
    + joins("01-01T09:00:00", "Tern", ["Ed"])
    + drill("01-01T10:00:00", "Tern", "fire", ["Ed"])
  roster = leaves("01-09T06:00:00", "Tern", ["Ed"])
    + leaves("01-09T06:00:00", "Skua", ["Ann"])
    + joins("01-09T06:00:00", "Skua", ["Ed"])
    + sail("01-09T07:00:00", "Skua")
    + sail("01-09T07:00:00", "Tern")
    + assigns("01-09T12:00:00", "Skua", ["Bo"], duties: ["hose"])
    + sail("01-09T13:00:00", "Skua")
    + sail("01-10T07:00:00", "Skua")
  expected = """
    After 2027-01-08T12:00:00Z: sailings 4, drills to hold 1, stopped 2.

    Stopped: Skua at 2027-01-09T07:00:00Z
      Too few hold the duty hose: 0 of 1.

    Stopped: Tern at 2027-01-09T07:00:00Z
      Nobody is aboard.

    Hold before Skua sails at 2027-01-10T07:00:00Z: fire
      Attend: Bo, Ed
      Ed  turnover: 1 new out of 2

    """
  expect run_tool("plan log {from_noon}", plan, log, roster)
    == CommandResult { exit_code: 1, stdout: expected }
}

test "a vessel that isn't asked about has no drills booked, but its lines count" with scenarios {
  log = joins("01-01T08:00:00", "Skua", ["Ann", "Bo", "Cy"])
    + drill("01-01T09:00:00", "Skua", "fire", ["Ann", "Bo", "Cy"])
  on_tern = joins("01-09T06:00:00", "Tern", ["Gus"]) + sail("01-09T07:00:00", "Tern")
  on_skua = joins("01-11T06:00:00", "Skua", ["Gus"]) + sail("01-11T07:00:00", "Skua")
  roster =
    on_tern + leaves("01-11T06:00:00", "Tern", ["Gus"]) + on_skua + sail("01-13T07:00:00", "Skua")
  for_all = """
    After 2027-01-08T12:00:00Z: sailings 3, drills to hold 1, stopped 0.

    Hold before Tern sails at 2027-01-09T07:00:00Z: fire
      Attend: Gus
      Gus  no training that counts here

    """
  for_skua = """
    After 2027-01-08T12:00:00Z: sailings 2, drills to hold 1, stopped 0.

    Hold before Skua sails at 2027-01-11T07:00:00Z: fire
      Attend: Ann, Bo, Cy, Gus
      Gus  no training that counts here

    """
  expect run_tool("plan log {from_noon}", sisters_plan, log, roster)
    == CommandResult { exit_code: 1, stdout: for_all }
  expect run_tool("plan log Skua {from_noon}", sisters_plan, log, roster)
    == CommandResult { exit_code: 1, stdout: for_skua }

  on_both = on_tern + sail("01-10T07:00:00", "Skua") + on_skua
  expect run_tool("plan log Skua {from_noon}", sisters_plan, log, on_both)
    == refusal("roster line 4: Gus is still aboard Tern")
}

test "a late sheet's training runs from the drill, and it counts for turnover" with scenarios {
  expected = """
    Skua may sail at 2027-01-05T09:00:00Z.

    Training
      Ann  fire                     in date until 2027-02-01T08:00:00Z
      Ann  rescue boat as coxswain  in date until 2027-04-02T07:00:00Z
      Bo   fire                     in date until 2027-02-01T08:00:00Z
      Bo   fire as hose             in date until 2027-02-01T08:00:00Z
      Cy   fire                     in date until 2027-02-01T08:00:00Z
      Di   fire                     in date until 2027-02-01T08:00:00Z

    """
  expect run_tool("plan - Skua --at 2027-01-05T09:00:00Z --crew", log: crew_with_late_sheet())
    == CommandResult { stdout: expected }
}

test "a late sheet doesn't count before it's entered" with scenarios {
  log = drilled_crew() + drill("02-02T09:00:00", "Skua", "fire", all_four, held: "01-30T08:00:00")
  expected = """
    Skua may not sail at 2027-02-02T08:59:59Z.

    Due before departure: fire
      Ann  now  training lapsed at 2027-02-01T08:00:00Z
      Bo   now  training lapsed at 2027-02-01T08:00:00Z
      Bo   now  training as hose lapsed at 2027-02-01T08:00:00Z
      Cy   now  training lapsed at 2027-02-01T08:00:00Z
      Di   now  training lapsed at 2027-02-01T08:00:00Z

    """
  expect run_tool("plan - Skua --at 2027-02-02T08:59:59Z", log: log)
    == CommandResult { exit_code: 1, stdout: expected }
}

test "training that lasts longer than a late sheet's is kept" with scenarios {
  log = drilled_crew()
    + drill("01-20T08:00:00", "Skua", "fire", ["Ann", "Bo"], held: "01-20T08:00:00")
    + drill("01-21T09:00:00", "Skua", "fire", ["Bo", "Cy"], held: "01-10T08:00:00")
  expected = """
    Skua may sail at 2027-01-22T12:00:00Z.

    Training
      Ann  fire                     in date until 2027-02-19T08:00:00Z
      Ann  rescue boat as coxswain  in date until 2027-04-02T07:00:00Z
      Bo   fire                     in date until 2027-02-19T08:00:00Z
      Bo   fire as hose             in date until 2027-02-19T08:00:00Z
      Cy   fire                     in date until 2027-02-09T08:00:00Z
      Di   fire                     in date until 2027-02-01T08:00:00Z

    """
  expect run_tool("plan - Skua --at 2027-01-22T12:00:00Z --crew", log: log)
    == CommandResult { stdout: expected }
}

test "a late sheet's training may have lapsed as it's entered" with scenarios {
  log = drilled_crew()
    + drill("01-20T08:00:00", "Skua", "fire", ["Ann", "Bo", "Cy"])
    + drill("02-04T08:00:00", "Skua", "fire", ["Di"], held: "01-05T08:00:00")
  expected = """
    Skua may not sail at 2027-02-04T08:00:00Z.

    Due before departure: fire
      Di  now  training lapsed at 2027-02-04T08:00:00Z

    """
  expect run_tool("plan - Skua --at 2027-02-04T08:00:00Z", log: log)
    == CommandResult { exit_code: 1, stdout: expected }
}

test "a late sheet's training runs from the drill on a sister ship too" with scenarios {
  log = drilled_crew()
    + joins("01-03T07:00:00", "Tern", ["Ed"])
    + drill("01-06T09:00:00", "Tern", "fire", ["Ed"], held: "01-03T08:00:00")
    + leaves("01-07T07:00:00", "Tern", ["Ed"])
    + drill("01-20T08:00:00", "Skua", "fire", all_four)
    + joins("01-21T07:00:00", "Skua", ["Ed"])
  expected = """
    Skua may sail at 2027-01-31T12:00:00Z.

    Due soon after: fire
      Ed  before 2027-02-02T08:00:00Z  training lapses then

    """
  expect run_tool("plan - Skua --at 2027-01-31T12:00:00Z", log: log)
    == CommandResult { stdout: expected }
}

test "a roster's drills are booked by when late sheets' drills were held" with scenarios {
  roster = drill("01-12T09:00:00", "Skua", "fire", ["Ann", "Bo", "Cy"], held: "01-10T08:00:00")
    + sail("02-01T07:59:59", "Skua")
    + sail("02-01T08:00:00", "Skua")
    + sail("02-04T09:00:00", "Skua")
  expected = """
    After 2027-01-08T12:00:00Z: sailings 3, drills to hold 1, stopped 0.

    Hold before Skua sails at 2027-02-01T08:00:00Z: fire
      Attend: Ann, Bo, Cy, Di
      Di  training lapsed at 2027-02-01T08:00:00Z

    """
  expect run_tool("plan log Skua {from_noon}", example_plan, crew_with_late_sheet(), roster)
    == CommandResult { exit_code: 1, stdout: expected }
}

test "a drill that's held after it's entered is a bad line, even one that's skipped"
    with scenarios {
  message = "a drill can't be held after it's entered"
  log = first_crew() + drill("01-02T08:00:00", "Skua", "fire", all_four, held: "01-02T08:00:01")
  roster = drill("01-05T09:00:00", "Skua", "fire", all_four, held: "01-06T09:00:00")
    + sail("01-09T07:00:00", "Skua")
  expect run_tool("plan - Skua --at 2027-01-08T12:00:00Z", log: log)
    == refusal("log line 6: {message}")
  expect run_tool("plan log Skua {from_noon}", example_plan, drilled_crew(), roster)
    == refusal("roster line 1: {message}")
}

test "a late sheet doesn't train someone who joined after the drill" with scenarios {
  log = drilled_crew()
    + joins("01-04T07:00:00", "Skua", ["Ed"])
    + drill("01-05T09:00:00", "Skua", "fire", ["Ann", "Ed"], held: "01-03T08:00:00")
  expected = """
    Skua may not sail at 2027-01-05T09:00:00Z.

    Due before departure: fire
      Ed  now  no training that counts here

    """
  expect run_tool("plan - Skua --at 2027-01-05T09:00:00Z", log: log) == CommandResult {
    exit_code: 1,
    stdout: expected,
    stderr: "ferry-drills: log line 8: Ed wasn't aboard, so gets no credit\n",
  }
}

test "a sailing between a drill and its sheet starts the grace period" with scenarios {
  stdout = """
    Skua may not sail at 2027-01-08T08:00:00Z.

    Due before departure: fire
      Cy  now  turnover: 1 new out of 3

    """
  log = three_drilled() + sailings_before_sheet()
  expect run_tool("plan log Skua --at 2027-01-08T08:00:00Z", sisters_plan, log)
    == CommandResult { exit_code: 1, stdout }
}

test "a roster's late sheet counts as on time for the sailings below it, and not above"
    with scenarios {
  stdout = """
    After 2027-01-01T12:00:00Z: sailings 3, drills to hold 1, stopped 0.

    Hold before Skua sails at 2027-01-06T09:00:00Z: fire
      Attend: Ann, Bo, Cy
      Cy  turnover: 1 new out of 3

    """
  roster = sailings_before_sheet() + sail("01-06T09:00:00", "Skua")
  arguments = "plan log Skua --at 2027-01-01T12:00:00Z --roster roster"
  expect run_tool(arguments, sisters_plan, three_drilled(), roster)
    == CommandResult { exit_code: 1, stdout }
}

test "a late sheet doesn't end a grace period that began after its drill" with scenarios {
  log = three_drilled()
    + reliefs(["Ed", "Flo", "Gus", "Hal"])
    + joins("01-02T08:00:00", "Skua", ["Ed", "Flo"])
    + sail("01-02T08:00:00", "Skua")
    + leaves("01-02T20:00:00", "Skua", ["Ed", "Flo"])
    + drill("01-04T08:00:00", "Skua", "fire", ["Ann", "Bo", "Cy"], held: "01-01T15:00:00")
    + joins("01-05T08:00:00", "Skua", ["Gus", "Hal"])
  stdout = """
    Skua may not sail at 2027-01-05T08:00:00Z.

    Due before departure: fire
      Gus  now  turnover: 2 new out of 5
      Hal  now  turnover: 2 new out of 5

    """
  expect run_tool("plan log Skua --at 2027-01-05T08:00:00Z", sisters_plan, log)
    == CommandResult { exit_code: 1, stdout }
}

test "two late sheets count in the order of their drills, whichever is entered first"
    with scenarios {
  older = drill("01-05T20:00:00", "Skua", "fire", ["Ann", "Bo", "Cy"], held: "01-03T08:00:00")
  newer = drill("01-05T20:00:00", "Skua", "fire", ["Ann", "Bo", "Cy"], held: "01-05T08:00:00")
  log = joins("01-01T08:00:00", "Skua", all_five)
    + drill("01-01T08:00:00", "Skua", "fire", all_five)
    + leaves("01-02T08:00:00", "Skua", ["Ed", "Flo"])
    + joins("01-04T08:00:00", "Skua", ["Ed", "Flo"])
    + each(newer + older, older + newer)
  stdout = """
    Skua may not sail at 2027-01-06T08:00:00Z.

    Due before departure: fire
      Ed   now                          turnover: missed the drill that it called for
      Flo  now                          turnover: missed the drill that it called for
      Ed   before 2027-01-07T08:00:00Z  turnover: 2 new out of 5
      Flo  before 2027-01-07T08:00:00Z  turnover: 2 new out of 5

    """
  expect run_tool("plan log Skua --at 2027-01-06T08:00:00Z", sisters_plan, log)
    == CommandResult { exit_code: 1, stdout }
}

test "someone who joins between a drill and its sheet hasn't missed it" with scenarios {
  log = three_drilled()
    + reliefs(["Ed", "Flo"])
    + joins("01-02T08:00:00", "Skua", ["Ed"])
    + joins("01-04T08:00:00", "Skua", ["Flo"])
    + drill("01-05T08:00:00", "Skua", "fire", ["Ann", "Bo", "Cy", "Ed"], held: "01-03T08:00:00")
  expect run_tool("plan log Skua --at 2027-01-08T08:00:00Z", sisters_plan, log) == cleared_on_8th
}

test "someone on an older drill's sheet hasn't missed it, though ashore for a later one"
    with scenarios {
  log = joins("01-01T08:00:00", "Skua", all_five)
    + leaves("01-03T08:00:00", "Skua", ["Ed", "Flo"])
    + drill("01-04T08:00:00", "Skua", "fire", ["Ann", "Bo", "Cy"])
    + joins("01-05T08:00:00", "Skua", ["Ed", "Flo"])
    + drill("01-06T08:00:00", "Skua", "fire", all_five, held: "01-02T08:00:00")
    + leaves("01-06T09:00:00", "Skua", ["Flo"])
  expect run_tool("plan log Skua --at 2027-01-08T08:00:00Z", sisters_plan, log) == cleared_on_8th
}

test "someone on a late sheet hasn't missed its drill, though they've since taken the duty"
    with scenarios {
  log = joins("01-01T08:00:00", "Skua", ["Ann"], duties: ["coxswain"])
    + drill("01-01T08:00:00", "Skua", "boat", ["Ann"])
    + joins("01-01T08:00:00", "Tern", ["Cy"], duties: ["coxswain"])
    + drill("01-01T08:00:00", "Tern", "boat", ["Cy"])
    + leaves("01-02T08:00:00", "Tern", ["Cy"])
    + joins("01-02T08:00:00", "Skua", ["Cy"])
    + swaps("01-04T08:00:00", "Skua", "Ann", "Cy")
    + drill("01-05T08:00:00", "Skua", "boat", ["Ann", "Cy"], held: "01-03T08:00:00")
  expect run_tool("plan log Skua --at 2027-01-08T08:00:00Z", coxswains_plan, log) == cleared_on_8th
}

test "a late sheet goes by the duties after a swap at exactly `held`" with scenarios {
  plan = `{"lookahead_hours": 48, "vessels": {"Skua": {"duties": {"coxswain": 1}}}, `
    + `"drills": {"boat": {"interval_days": 30, "all_hands": false, "duties": ["coxswain"]}}}`
  log = joins("01-01T08:00:00", "Skua", ["Ann"], duties: ["coxswain"])
    + joins("01-01T08:00:00", "Skua", ["Bo"])
    + swaps("01-02T08:00:00", "Skua", "Ann", "Bo")
    + drill("01-03T08:00:00", "Skua", "boat", ["Ann", "Bo"], held: "01-02T08:00:00")
  stdout = """
    Skua may sail at 2027-01-03T08:00:00Z.

    Training
      Bo  boat as coxswain  in date until 2027-02-01T08:00:00Z

    """
  expect run_tool("plan log Skua --at 2027-01-03T08:00:00Z --crew", plan, log)
    == CommandResult { stdout }
}

test "with a threshold in people and no grace, turnover stops the ferry at once" with scenarios {
  plan = sisters_plan.replace(`{"percent": 25}, "grace_hours": 24`, `{"people": 1}`)
  log = three_drilled() + reliefs(["Ed", "Flo"]) + joins("01-02T08:00:00", "Skua", ["Ed", "Flo"])
  stdout = """
    Skua may not sail at 2027-01-02T08:00:00Z.

    Due before departure: fire
      Ed   now  turnover: 2 new out of 5
      Flo  now  turnover: 2 new out of 5

    """
  expect run_tool("plan - Skua --at 2027-01-02T09:00:00+01:00", plan, log)
    == CommandResult { exit_code: 1, stdout }
}

test "a drill on another class doesn't count, and a vacancy is listed before it" with scenarios {
  plan = `{"lookahead_hours": 48, "vessels": {"Skua": {"class": "A", "duties": {"hose": 2}}, `
    + `"Tern": {"class": "A"}, "Otter": {"class": "B"}}, `
    + `"drills": {"fire": {"interval_days": 30, "credits_sisters": true}}}`
  log = joins("01-01T08:00:00", "Otter", ["Ed"])
    + drill("01-01T08:00:00", "Otter", "fire", ["Ed"])
    + leaves("01-01T08:00:00", "Otter", ["Ed"])
    + reliefs(["Flo"])
    + joins("01-02T08:00:00", "Skua", ["Ed"])
    + joins("01-02T08:00:00", "Skua", ["Flo"], duties: ["hose"])
  stdout = """
    Skua may not sail at 2027-01-02T08:00:00Z.
    Too few hold the duty hose: 1 of 2.

    Due before departure: fire
      Ed  now  no training that counts here

    """
  expect run_tool("plan log Skua --at 2027-01-02T08:00:00Z", plan, log)
    == CommandResult { exit_code: 1, stdout }
}

test "a drill's misspelled duty gives no answer, though the drill is for all hands" with scenarios {
  plan = `{"lookahead_hours": 48, "vessels": {"Skua": {"duties": {"hose": 1}}}, `
    + `"drills": {"fire": {"interval_days": 30, "duties": ["hoes"]}}}`
  log = joins("01-01T08:00:00", "Skua", ["Ann"], duties: ["hose"])
    + drill("01-01T08:00:00", "Skua", "fire", ["Ann"])
  expect run_tool("plan log Skua --at 2027-01-02T08:00:00Z", plan, log)
    == refusal("the plan: the drill fire names the duty hoes, which no vessel has")
}

// These four tests show the limits that README.md gives.

test "a drill asks nothing of a duty that one vessel spells differently" with scenarios {
  plan = `{"lookahead_hours": 48, `
    + `"vessels": {"Skua": {"duties": {"Coxswain": 1}}, "Tern": {"duties": {"coxswain": 1}}}, `
    + `"drills": {"fire": {"interval_days": 30}, `
    + `"boat": {"interval_days": 30, "all_hands": false, "duties": ["coxswain"]}}}`
  log = joins("01-01T08:00:00", "Skua", ["Ann"], duties: ["Coxswain"])
    + drill("01-01T08:00:00", "Skua", "fire", ["Ann"])
  stdout = """
    Skua may sail at 2027-01-08T08:00:00Z.

    Training
      Ann  fire  in date until 2027-01-31T08:00:00Z

    """
  expect run_tool("plan log Skua --at 2027-01-08T08:00:00Z --crew", plan, log)
    == CommandResult { stdout }
}

test "a roster's crew change up to the start is lost if the log lacks it" with scenarios {
  roster = joins("01-02T08:00:00", "Skua", ["Ivy"]) + sail("01-04T08:00:00", "Skua")
  arguments = "plan log Skua --at 2027-01-03T08:00:00Z --roster roster"
  stdout = "After 2027-01-03T08:00:00Z: sailings 1, drills to hold 0, stopped 0.\n"
  expect run_tool(arguments, sisters_plan, three_drilled(), roster) == CommandResult { stdout }
}

test "a roster with no sailing after the start exits with 0, though the crew is untrained"
    with scenarios {
  log = joins("01-01T08:00:00", "Skua", ["Ann", "Bo", "Cy"])
  roster = sail("01-04T08:00:00", "Skua")
  arguments = "plan log Skua --at 2027-01-04T08:00:00Z --roster roster"
  stdout = "After 2027-01-04T08:00:00Z: sailings 0, drills to hold 0, stopped 0.\n"
  expect run_tool(arguments, sisters_plan, log, roster) == CommandResult { stdout }
}

test "a drill restarts turnover's count even if nobody whom it's for attended" with scenarios {
  log = joins("01-01T08:00:00", "Skua", ["Ann"], duties: ["coxswain"])
    + drill("01-01T08:00:00", "Skua", "boat", ["Ann"])
    + joins("01-02T08:00:00", "Skua", ["Bo"])
    + leaves("01-02T08:00:00", "Skua", ["Ann"])
    + drill("01-03T08:00:00", "Skua", "boat", ["Bo"])
    + joins("01-04T08:00:00", "Skua", ["Ann"], duties: ["coxswain"])
    + sail("01-04T08:00:00", "Skua")
  stdout = """
    Skua may not sail at 2027-01-08T08:00:00Z.

    Due before departure: boat
      Ann  now  turnover: 1 new out of 1

    """
  expect run_tool("plan log Skua --at 2027-01-08T08:00:00Z", coxswains_plan, log)
    == CommandResult { exit_code: 1, stdout }
}
