// These tests run the real main on a simulated machine.
import server/scenarios { CommandResult, run_command }

const example_plan: Str = embed "../examples/plan.json"
const example_log: Str = embed "../examples/log.jsonl"

fn with_tool(scene: fn()) {
  files = [("plan", example_plan.bytes), ("log", example_log.bytes)]
  scenarios.run(main, autostart: false, files: files, scene)
}

fn refusal(message: Str) -> CommandResult {
  CommandResult { exit_code: 2, stderr: "ferry-drills: {message}\n" }
}

// Asks about a quiet day, with one more line at the end of the log.
fn run_with_line(line: Str) -> CommandResult {
  run_command("plan - Skua --at 2027-01-03T00:00:00Z", input: example_log + line)
}

test "a departure is judged by the events up to and including its time" with scenarios {
  with_tool(() => {
    expect run_command("plan log Skua --at 2027-01-08T10:59:59Z").exit_code == 0
    expected = """
      Skua may not sail at 2027-01-08T11:00:00Z.

      Due before departure: rescue boat
        Cy  now  no training as coxswain that counts here

      Due soon after: fire
        Ed   before 2027-01-09T07:00:00Z  turnover: 2 new out of 5
        Flo  before 2027-01-09T07:00:00Z  turnover: 2 new out of 5

      """
    expect run_command("plan log Skua --at 2027-01-08T12:00:00+01:00")
      == CommandResult { exit_code: 1, stdout: expected }
  })
}

test "each person's reasons are listed, the most urgent first" with scenarios {
  drill = `{"at": "2027-01-08T12:00:00Z", "vessel": "Skua", "event": "drill", "drill": "fire", `
    + `"attendees": ["Ann", "Cy", "Flo"]}`
  expected = """
    Due before departure: fire
      Di  now                          training lapsed at 2027-02-01T08:00:00Z
      Ed  now                          turnover: missed the drill that it called for
      Ed  before 2027-02-03T08:00:00Z  training lapses then
      Ed  before 2027-02-03T08:00:00Z  training as hose lapses then
    """
  with_tool(() => {
    result = run_command("plan - Skua --at 2027-02-02T00:00:00Z", input: example_log + drill)
    expect result.stdout.contains(expected)
  })
}

test "--crew lists each person's training, by drill and duty" with scenarios {
  expected = """
    Training
      Ann  fire                     lapsed at 2027-02-01T08:00:00Z
      Cy   fire                     lapsed at 2027-02-01T08:00:00Z
      Cy   rescue boat as coxswain  untrained
      Di   fire                     lapsed at 2027-02-01T08:00:00Z
      Ed   fire                     in date until 2027-02-03T08:00:00Z
      Ed   fire as hose             in date until 2027-02-03T08:00:00Z
      Flo  fire                     in date until 2027-02-03T08:00:00Z

    """
  with_tool(() => {
    expect run_command("plan log Skua --crew --at 2027-02-01T08:00:00Z").stdout.ends_with(expected)
  })
}

test "the largest numbers in a plan wrap no deadline round into the past" with scenarios {
  most = "{Int.max_value()}"
  plan = example_plan.replace("72", most).replace("30", most).replace("24", most)
  end = "9999-12-31T23:59:59.999999999Z"
  expected = """
    Skua may sail at 2027-01-08T07:00:00Z.

    Due soon after: fire
      Ann  before {end}  training lapses then
      Cy   before {end}  training lapses then
      Di   before {end}  training lapses then
      Ed   before {end}  training lapses then
      Ed   before {end}  training as hose lapses then
      Ed   before {end}  turnover: 2 new out of 5
      Flo  before {end}  training lapses then
      Flo  before {end}  turnover: 2 new out of 5

    Due soon after: rescue boat
      Ann  before 2027-04-02T08:30:00Z  training as coxswain lapses then

    """
  with_tool(() => {
    scenarios.write_file("endless", plan)
    expect run_command("endless log Skua --at 2027-01-08T07:00:00Z")
      == CommandResult { stdout: expected }
  })
}

test "an empty log clears no vessel" with scenarios {
  expected = """
    Tern may not sail at 2027-01-08T00:00:00Z.
    Nobody is aboard.
    Too few hold the duty coxswain: 0 of 1.
    Too few hold the duty hose: 0 of 1.

    """
  with_tool(() => {
    expect run_command("plan - Tern --at 2027-01-08T00:00:00Z", input: "\n")
      == CommandResult { exit_code: 1, stdout: expected }
  })
}

test "an attendee who wasn't aboard is pointed out" with scenarios {
  drill = `{"at": "2027-01-08T12:00:00Z", "vessel": "Skua", "event": "drill", "drill": "fire", `
    + `"attendees": ["Ann", "Bo"]}`
  with_tool(() => {
    expect run_with_line(drill) == CommandResult {
      stdout: "Skua may sail at 2027-01-03T00:00:00Z.\n",
      stderr: "ferry-drills: log line 17: Bo wasn't aboard, so gets no credit\n",
    }
  })
}

test "a bad line gives no answer, even if it comes after the departure's events" with scenarios {
  late = `{"at": "2027-01-02T12:00:00Z", "vessel": "Skua", "event": "leave", "person": "Ann"}`
  with_tool(() => {
    expect run_with_line(late)
      == refusal("log line 17: this is before an event at 2027-01-08T11:00:00Z")
    expect run_with_line(late[..40]) == refusal("log line 17: must be JSON, but ends too soon")
  })
}

test "each refusal says what was wrong" with scenarios {
  (fields, message) = each(
    (`"join", "person": "Gus", "duties": ["cook"]`, "this vessel has no duty named cook"),
    (`"assign", "person": "Di", "duties": ["cook"]`, "this vessel has no duty named cook"),
    (`"join", "person": "Ann"`, "Ann is still aboard Skua"),
    (`"leave", "person": "Bo"`, "Bo isn't aboard this vessel"),
    (`"drill", "drill": "flood", "attendees": ["Ann"]`, "the plan has no drill named flood"),
    (`"drill", "drill": "fire", "attendees": ["Bo"]`, "nobody who was aboard attended this drill"),
  )
  line = `{"at": "2027-01-08T12:00:00Z", "vessel": "Skua", "event": ` + fields + `}`
  with_tool(() => {
    expect run_with_line(line) == refusal("log line 17: {message}")
  })
}

test "a bad plan, file, vessel or time gives no answer" with scenarios {
  with_tool(() => {
    scenarios.write_file("typo", example_plan.replace(`["hose"]`, `["hoes"]`))
    expect run_command("typo log Skua")
      == refusal("the plan: the drill fire names the duty hoes, which no vessel has")
    scenarios.write_file("idle", example_plan.replace(`["coxswain"]`, "[]"))
    expect run_command("idle log Skua")
      == refusal("the plan: the drill rescue boat is for nobody: give it duties, or all_hands")
    expect run_command("plan lost Skua") == refusal(`"lost": no such file or folder`)
    expect run_command("plan log Gull") == refusal("the plan has no vessel named Gull")
    expect run_command("plan log Skua --at noon").exit_code == 2
  })
}
