// The command: reads a plan and a log, and says whether a vessel may sail.
import cli
import io
import system
import time
import ./events { Event }
import ./fleet { Fleet }
import ./plan { Name, Plan }
import ./report

// Says whether a ferry may sail, which drills are due, and who must attend. Exits with 0 if it may
// sail, 1 if it may not, and 2 if there's no answer.
data Options {
  plan: cli.File,       // the vessels, duties and drills, in JSON
  log: cli.FileOrDash,  // the events, as one JSON object on each line
  vessel: Name,         // the vessel's name in the plan
  at: time.Timestamp?,  // when it departs, as in 2027-01-08T09:00:00Z (now, if left out)
  crew: Bool,           // also list the training of everyone aboard
}

Options is cli.Cli {
  plan as "PLAN", log as "LOG", vessel as "VESSEL", at as "--at TIME"
}

// Why there's no answer, in words for the user.
data Failure { message: Text }

Failure is Shown {
  fn text(self) -> Text { @message }
}

fn new_fleet(plan_file: cli.File) -> Fleet {
  source = io.read(plan_file.path())
  Fleet.new(Plan.parse(source)) catch e { fail Failure { message: "the plan: {e}" } }
}

// Returns the fleet as it was at `until`. The rest of the log is still checked, or an earlier event
// that was filed out of order would go unseen.
fn replay(take fleet: Fleet, log: cli.FileOrDash, until: Moment) -> Fleet {
  var snapshot: Fleet? = none, number = 0
  io.reader_or_stdin(log.path()).each_line(line => {
    number += 1
    if line.trim().is_empty() { return }
    uncredited = {
      event = Event.parse(line)
      if event.at > until and snapshot is none { snapshot = fleet }
      fleet.record(event)
    } catch e {
      fail Failure { message: "log line {number}: {e}" }
    }

    for person in uncredited {
      io.print_error("ferry-drills: log line {number}: {person} wasn't aboard, so gets no credit")
    }
  })

  snapshot else fleet
}

fn run(options: Options) -> u8 {
  departure = options.at?.moment() else Clock.now()
  fleet = replay(new_fleet(options.plan), options.log, departure)
  readiness = fleet.readiness(options.vessel, departure)
  var text = report.of_readiness(readiness)
  if options.crew {
    text.add(report.of_standings(fleet.standings(options.vessel), departure))
  }

  io.write_stdout(text)
  if readiness.may_sail() { 0 } else { 1 }
}

fn main() -> u8 {
  options = cli.read<Options>("ferry-drills") catch e { return cli.report(e) }
  run(options) catch e { io.report(2, "ferry-drills: {system.unquoted_line("{e}")}") }
}
