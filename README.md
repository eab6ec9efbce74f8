# Ferry Drills Coming Due

A Stet library, with a small command, that folds crew changes and attended drills into whether a
ferry may sail. It says which drills are due before departure or soon after, and who must attend.

A ferry may sail when it has a crew, every emergency duty is filled, everyone aboard is in date for
each drill that's for them, and no drill that turnover called for is overdue.

## The command

Build it with `stet build`, which writes tmp/main.

    $ tmp/main examples/plan.json examples/log.jsonl Skua --at 2027-01-08T12:00:00Z
    Skua may not sail at 2027-01-08T12:00:00Z.

    Due before departure: rescue boat
      Cy  now  no training as coxswain that counts here

    Due soon after: fire
      Ed   before 2027-01-09T07:00:00Z  turnover: 2 new out of 5
      Flo  before 2027-01-09T07:00:00Z  turnover: 2 new out of 5

Cy swapped duties with the coxswain, and didn't get her training. Ed and Flo are in date from the
sister ship, but they're two of five aboard, so a fire drill is due within a day of their first
sailing.

The departure is now if `--at` is left out. `--crew` also lists everyone's training, and a log
named `-` is standard input. The exit code is 0 if the ferry may sail, 1 if it may not, and 2 if
bad input leaves no answer.

### The plan

The plan is JSON, as in [examples/plan.json](examples/plan.json).

| Field | Meaning |
|-|-|
| `lookahead_hours` | A lapse that comes within this time of departure is due soon after. |
| `vessels.NAME.class` | Optional. Vessels of one class are sister ships. |
| `vessels.NAME.duties` | Each emergency duty, and how many people have to hold it. |
| `drills.NAME.interval_days` | How long a person's attendance lasts. |
| `drills.NAME.all_hands` | Whether everyone aboard needs the drill. True by default. |
| `drills.NAME.duties` | Whoever holds one of these has to have attended while holding it. |
| `drills.NAME.credits_sisters` | Whether attendance on a sister ship counts. False by default. |
| `drills.NAME.turnover.above` | `{"percent": 25}` or `{"people": 3}`. More newcomers than this make the drill due. Without `turnover`, they never do. |
| `drills.NAME.turnover.grace_hours` | How long after the ferry first sails with them. With 0, the default, it's due before departure. |

### The log

The log has one JSON object on each line, in order of time, as in
[examples/log.jsonl](examples/log.jsonl). Each has `at`, `vessel` and `event`.

| `event` | Other fields | Meaning |
|-|-|-|
| `join` | `person`, `duties` (optional) | Someone comes aboard. |
| `leave` | `person` | Someone goes ashore. |
| `assign` | `person`, `duties` (optional) | These duties replace the ones that they had. |
| `swap` | `person`, `other` | Two people exchange all their duties. |
| `drill` | `drill`, `attendees` | A drill is held. |
| `sail` | | The ferry leaves a port. **Record these, or a grace period never starts to run out.** |

## The library

The library is all of src/ but main.stet, and does no input or output. Start at
[src/fleet.stet](src/fleet.stet), or copy [examples/first_day.stet](examples/first_day.stet).

| Call | What it does |
|-|-|
| `Fleet.new(plan)` | Starts with nobody aboard. Build the `Plan`, or read it with `Plan.parse`. |
| `fleet.record(event)` | Takes the next `Event`, or fails with a `Refusal`. It returns any attendees who weren't aboard. |
| `fleet.readiness(vessel, departure)` | Returns a `Readiness`, with `may_sail()`, `due_before_departure()` and `due_soon_after()`. Each `Due` has `attendees()`, and `calls` with their reasons and deadlines. |
| `fleet.standings(vessel)` | Says when each person's training lapses, by drill and duty. |
| `fleet.tally(vessel, drill)` | Says who is new since the last drill, and out of how many. |

## What's proved and what's tested

These are proved, for every plan and every call that returns:

- A drill trains exactly those who attended it while aboard, in the duties that they held. No other
  event, such as a swap of duties, changes anyone's training.
- A drill on another vessel counts only if it's of the same class and the plan permits it.
- Newcomers are exactly those aboard, whom the drill is for, who weren't aboard when that vessel last
  held it. So someone who leaves and returns isn't new.
- Only that vessel holding that drill resets a grace period. Someone whom turnover called, and who
  isn't on the attendance, keeps a deadline that's no later than before.
- Given the recorded crew, training and deadlines, `may_sail()` is true exactly when the conditions
  at the top of this page hold.
- An event that is refused changes nothing.

These are only tested, mostly against a slow model that searches random logs: which events are
refused, who is aboard with which duties after a crew change, which sailing starts a grace period,
when an absentee is cleared, and the lists of who must attend and by when. Reading JSON, the
command and its text are tested by examples. A script runs ten years of 20 vessels (760,000 events),
which takes the command about 7 seconds and under 100 MB.

[NOTES.md](NOTES.md) has the open questions and the finer rules.
