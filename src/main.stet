// The command: reads a plan and a log, and says whether a vessel may sail or what a roster needs.
import cli
import io
import system
import time
import ./events { Event, Refusal }
import ./fleet { Fleet }
import ./plan { Name, Plan }
import ./report
import ./roster { Forecast }

// Says whether a ferry may sail, which drills are due, and who must attend. Exits with 0 if it may
// sail, 1 if it may not, and 2 if there's no answer. With a roster, it books the drills for the
// sailings in it, and exits with 0 if nothing is booked or stopped.
data Options {
  plan: cli.File,       // the vessels, duties and drills, in JSON
  log: cli.FileOrDash,  // the events, as one JSON object on each line
  vessel: Name?,        // the vessel's name in the plan (with a roster, leave it out for them all)
  at: time.Timestamp?,  // when it departs or the roster starts, as in 2027-01-08T09:00:00Z (or now)
  crew: Bool,           // also list the training of everyone aboard
  roster: cli.File?,    // the events that are planned, in the log's form
}
  where not crew or roster is none, "--crew can't be used with --roster",
    vessel is not none or roster is not none, "too few arguments for PLAN LOG VESSEL: expected 3"

Options is cli.Cli {
  plan as "PLAN", log as "LOG", vessel as "VESSEL", at as "--at TIME", roster as "--roster FILE"
}

// Why there's no answer, in words for the user.
data Failure { message: Text }

Failure is Shown {
  fn text(self) -> Text { @message }
}

fn new_fleet(plan_file: cli.File) -> Fleet {
  source = io.read(plan_file.path())
  Fleet.new(Plan.parse(source)) catch e { fail Failure { message: "the plan: {e}" } }
}

// Passes each event of a log or a roster to `accept`, which returns any attendees who weren't
// aboard.
fn read_events(take reader: io.Reader, source: Str, accept: fn(Event) -> List<Name> fails Refusal) {
  var number = 0
  reader.each_line(line => {
    number += 1
    if line.trim().is_empty() { return }
    uncredited = accept(Event.parse(line)) catch e {
      fail Failure { message: "{source} line {number}: {e}" }
    }

    for person in uncredited {
      io.print_error(
        "ferry-drills: {source} line {number}: {person} wasn't aboard, so gets no credit"
      )
    }
  })
}

// Returns the fleet as it was at `until`. The rest of the log is still checked, or an earlier event
// that was filed out of order would go unseen.
fn replay(take fleet: Fleet, log: cli.FileOrDash, until: Moment) -> Fleet {
  var snapshot: Fleet? = none
  read_events(io.reader_or_stdin(log.path()), "log", event => {
    if event.at > until and snapshot is none { snapshot = fleet }
    fleet.record(event)
  })

  snapshot else fleet
}

fn judge_departure(fleet: Fleet, vessel: Name, departure: Moment, lists_crew: Bool) -> u8 {
  readiness = fleet.readiness(vessel, departure)
  var text = report.of_readiness(readiness)
  if lists_crew {
    text.add(report.of_standings(fleet.standings(vessel), departure))
  }

  io.write_stdout(text)
  if readiness.may_sail() { 0 } else { 1 }
}

fn book_drills(take forecast: Forecast, roster_file: Path) -> u8 {
  read_events(io.reader(roster_file), "roster", event => forecast.follow(event))
  io.write_stdout(report.of_forecast(forecast))
  if forecast.sailings.is_empty() { 0 } else { 1 }
}

fn run(options: Options) -> u8 {
  at = options.at?.moment() else Clock.now()
  fleet = replay(new_fleet(options.plan), options.log, at)
  if options.roster is some(file) {
    return book_drills(Forecast.new(fleet, at, options.vessel), file.path())
  }

  vessel = options.vessel else panic("the options have a vessel or a roster")
  judge_departure(fleet, vessel, at, options.crew)
}

fn main() -> u8 {
  options = cli.read<Options>("ferry-drills", reject_repeats: true) catch e { return cli.report(e) }
  run(options) catch e { io.report(2, "ferry-drills: {system.unquoted_line("{e}")}") }
}
