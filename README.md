# Ferry Drills Coming Due

A Stet library, with a small command, that folds crew changes and attended drills into whether a
ferry may sail. It says which drills are due before departure or soon after, and who must attend.
Given a roster of planned sailings and crew changes, it books the drills that they will need.

A ferry may sail when it has a crew, every emergency duty is filled, everyone aboard is in date for
each drill that's for them, and no drill that turnover called for is overdue.

## The command

Build it with `stet build`, which writes tmp/main.

    $ tmp/main examples/plan.json examples/log.jsonl Skua --at 2027-01-08T12:00:00Z
    Skua may not sail at 2027-01-08T12:00:00Z.

    Due before departure: rescue boat
      Cy  now  no training as coxswain that counts here

    Due soon after: fire
      Ed   before 2027-01-09T07:00:00Z  turnover: 2 new out of 5
      Flo  before 2027-01-09T07:00:00Z  turnover: 2 new out of 5

Cy swapped duties with the coxswain, and didn't get her training. Ed and Flo are in date from the
sister ship, but they're two of five aboard, so a fire drill is due within a day of their first
sailing.

The departure is now if `--at` is left out. `--crew` also lists everyone's training, and a log
named `-` is standard input. The exit code is 0 if the ferry may sail, 1 if it may not, and 2 if
bad input, such as a second `--at` or `--roster`, leaves no answer.

### The plan

The plan is JSON, as in [examples/plan.json](examples/plan.json).

| Field | Meaning |
|-|-|
| `lookahead_hours` | A lapse that comes within this time of departure is due soon after. |
| `vessels.NAME.class` | Optional. Vessels of one class are sister ships. |
| `vessels.NAME.duties` | Each emergency duty, and how many people have to hold it. |
| `drills.NAME.interval_days` | How long a person's attendance lasts. |
| `drills.NAME.all_hands` | Whether everyone aboard needs the drill. True by default. |
| `drills.NAME.duties` | Whoever holds one of these has to have attended while holding it. |
| `drills.NAME.credits_sisters` | Whether attendance on a sister ship counts. False by default. |
| `drills.NAME.turnover.above` | `{"percent": 25}` or `{"people": 3}`. More newcomers than this make the drill due. Without `turnover`, they never do. |
| `drills.NAME.turnover.grace_hours` | How long after the ferry first sails with them. With 0, the default, it's due before departure. |

### The log

The log has one JSON object on each line, in order of time, as in
[examples/log.jsonl](examples/log.jsonl). Each has `at`, `vessel` and `event`.

| `event` | Other fields | Meaning |
|-|-|-|
| `join` | `person`, `duties` (optional) | Someone comes aboard. |
| `leave` | `person` | Someone goes ashore. |
| `assign` | `person`, `duties` (optional) | These duties replace the ones that they had. |
| `swap` | `person`, `other` | Two people exchange all their duties. |
| `drill` | `drill`, `attendees`, `held` (optional) | A drill is held, or its sheet is entered late. |
| `sail` | | The ferry leaves a port. **Record these, or a grace period never starts to run out.** |

### A late sheet

If a drill's sheet comes in late, `at` is when it's entered, and `held` is when the drill was held.

    {"at": "2027-01-05T09:00:00Z", "vessel": "Skua", "event": "drill", "drill": "fire", "held": "2027-01-02T08:00:00Z", "attendees": ["Ann", "Bo"]}

- Once it's in, every answer is what it would be had the sheet been entered on time: at `held`,
  after every line up to and including that time. Sheets with the same `held` go in order of entry.
  So it can bring a deadline forward, even into the past, or lift one that arose only for want of
  it.
- Its training lapses one interval after `held`, even if that has passed. Anyone whose training
  lasts longer keeps that.
- It counts for the attendees who were aboard at `held`, in the duties that they had then.
- **A crew change or a sailing at exactly `held` counts as before the drill,** since the log can't
  say which came first. If the drill came first, give an earlier `held`.
- `at` keeps the line's place in the log, and an answer for an earlier time doesn't count it. In a
  roster, the sailings above it keep their verdicts and bookings.
- The later it is, the longer it takes, since its vessel's events are replayed from `held` or
  somewhat before. For a crew of 40 and 8 sailings a day, that's about 0.1 ms if it's two days late,
  0.7 ms for a month, 6 ms for a year and 40 to 80 ms for ten years. So a ten-year log of 20
  vessels, with 31,000 sheets, takes 7 seconds if each is two days late, 26 if each is a month late,
  and about 20 minutes if they're all entered on the last day.
- A `held` later than `at` is a bad line, even among a roster's skipped lines.

### A roster

A roster has the log's form, for the whole fleet, but says what is planned.

    $ tmp/main examples/plan.json examples/log.jsonl Skua --at 2027-01-08T12:00:00Z \
        --roster examples/roster.jsonl
    After 2027-01-08T12:00:00Z: sailings 5, drills to hold 2, stopped 1.

    Hold before Skua sails at 2027-01-08T13:00:00Z: rescue boat
      Attend: Cy
      Cy  no training as coxswain that counts here

    Hold before Skua sails at 2027-01-09T07:00:00Z: fire
      Attend: Ann, Cy, Di, Ed, Flo
      Ed   turnover: 2 new out of 5
      Flo  turnover: 2 new out of 5

    Stopped: Skua at 2027-01-10T07:00:00Z
      Too few hold the duty hose: 0 of 1.

- The start is `--at`, or now. The log counts up to and including it, and the roster only after it,
  so one roster serves all month.
- Leave the vessel out to ask about them all. Every vessel's lines take effect, but only those asked
  about have their sailings counted, judged and given drills.
- Each drill that would be due before a departure is booked just before it, for everyone aboard whom
  it's for, and counts as held from then on. So does a drill in the roster, for those that it lists.
- A sailing with nobody aboard or a duty unfilled is stopped. It still gets its drills, and is still
  taken as made.
- Sailings come in the roster's order, and one that needs nothing isn't shown.

The exit code is 0 if nothing is booked or stopped, and 1 otherwise. It's 2, with no answer, for bad
input, such as a roster line that the log would refuse at that point, or `--crew` with `--roster`.

## The library

The library is all of src/ but main.stet, and does no input or output. To use it in another project,
run this there, with DIR as this project's folder:

    $ stet add DIR/src ferry/fleet

Start at [src/fleet.stet](src/fleet.stet), or copy
[examples/first_day.stet](examples/first_day.stet). In your copy, import `ferry/fleet` for
`/src/fleet`, `ferry/fleet/plan` for `/src/plan`, and so on.

| Call | What it does |
|-|-|
| `Fleet.new(plan)` | Starts with nobody aboard. Build the `Plan`, or read it with `Plan.parse`. |
| `fleet.record(event)` | Takes the next `Event`, or fails with a `Refusal`. It returns any attendees who weren't aboard. For a late sheet, set the `Attendance`'s `held`. |
| `fleet.readiness(vessel, departure)` | Returns a `Readiness`, with `may_sail()`, `due_before_departure()` and `due_soon_after()`. Each `Due` has `attendees()`, and `calls` with their reasons and deadlines. |
| `fleet.obstacles(vessel, departure)` | Returns that `Readiness` with only the calls that would stop the ferry, and is much quicker. |
| `fleet.standings(vessel)` | Says when each person's training lapses, by drill and duty. |
| `fleet.tally(vessel, drill)` | Says who is new since the last drill, and out of how many. |
| `Forecast.new(fleet, start, vessel)` | Starts looking ahead, on its own copy of a fleet that has no event after `start`. Leave the vessel out for them all. It's in [src/roster.stet](src/roster.stet). |
| `forecast.follow(event)` | Takes a roster's next `Event`, as `record` does a log's, and books the drills for a sailing. |
| `forecast.sailings` | Lists those that need something, each with `is_stopped()`, `readiness` and `bookings`. A `Booking` has its `due` and its `attendees`. The totals are `sailing_count`, `booking_count()` and `stopped_count()`. |

## What's proved and what's tested

These are proved of the library, for every plan and every call that returns. The claims on
`Fleet.new` say how a fleet starts, and those on `Fleet.record` say what each event does to it, so
they hold after any log.

- **Plans and events.** A plan makes a fleet unless a drill is for nobody or names a duty that no
  vessel has. An event is refused exactly when it doesn't fit the plan, the crews or the order of
  time, or is a drill that's held after it's entered. It then changes nothing.
- **Crews.** A join, a leave, an assignment or a swap does just what the log's table says, to the
  people that it names. No other event changes a crew. A person is aboard one vessel at most, and
  `vessel_of` finds it.
- **Training.** A drill trains exactly those who attended it while aboard, in the duties that they
  held, and `record` returns the attendees who weren't aboard. No other event, such as a swap of
  duties, changes anyone's training. A drill on another vessel counts exactly when that is of the
  same class and the plan permits it.
- **Late sheets.** A sheet goes by who was aboard at `held`, and their duties, after every event up
  to and including that time. Its training runs from `held`. It never shortens anyone's training, on
  any vessel, and never keeps anyone in date beyond one interval after `held`. With no `held`, or
  one equal to `at`, the drill counts as held when it's entered.
- **The order of events.** Each vessel's crew and turnover are exactly what its events leave, with
  each late sheet moved to `held`, after every event up to and including that time. Sheets with the
  same `held` stay in order of entry. The next three rules hold of the events in that order.
- **Turnover.** Newcomers are exactly those aboard, whom the drill is for, who weren't in the crew
  when that vessel last held it. So someone who leaves and returns isn't new, unless it was held
  while they were away. That crew is everyone who was aboard, except newcomers who missed the drill
  and anyone who kept a deadline from a sailing.
- **Grace periods.** One begins at the vessel's first sailing with turnover above the threshold, at
  that sailing's time. No later sailing moves it, and it ends only when that vessel holds that
  drill. Whoever turnover was calling as a newcomer at a sailing stays new and keeps that deadline,
  even while they're ashore or out of the duty, until they attend that vessel's drill while it's for
  them.
- **Absentees.** Whoever turnover is calling when a drill is held, and who doesn't attend, becomes
  an absentee and keeps their deadline. Nothing removes it or puts it off, even while they're ashore
  or out of the duty, until they attend that vessel's drill while it's for them. That does clear it.
  Nobody is called as an absentee unless they were aboard for one of that vessel's drills of that
  kind, and aren't on its sheet.
- **Sailing.** `may_sail()` is true exactly when the conditions at the top of this page hold.
- **Who must attend.** `readiness` lists exactly these people under each drill, each with the right
  reason and deadline: the untrained, those whose training lapses by the end of the lookahead,
  newcomers above the threshold, and absentees aboard whom the drill is for. `attendees()` names
  each once, in order. A listed drill is due before departure if any of its deadlines has come, and
  soon after otherwise. On the events so far, a drill that isn't listed won't stop the ferry within
  the lookahead. A crew change or a late sheet can still make it due.
- **The other answers.** `standings` has exactly the training that the crew needs, and when each
  lapses. The vacancies are exactly the duties that too few hold. `obstacles` has exactly the calls
  whose deadlines have come.
- **Following a roster.** A forecast judges by just what a real fleet would be after the roster's
  events since the start, with the bookings held. It refuses such an event exactly when that fleet
  would, and an earlier one exactly when it's out of order or held after it's entered. A refusal
  changes nothing. Only a sailing after the start that's asked about is counted or shown, and it's
  shown exactly when it couldn't leave as it stood.
- **Bookings.** A drill is booked for a sailing exactly when, with the earlier bookings held, it
  would stop that sailing. Its attendees are exactly those aboard whom it's for. A sailing is shown
  as stopped exactly when nobody is aboard or a duty is unfilled. With its bookings held, a sailing
  that isn't stopped passes `may_sail()` as it leaves.

A planned or booked drill can't count for the real fleet, since a forecast works on a private copy,
which it never gives out. The compiler enforces that, and no claim is needed.

The proofs stop at these, which are only tested:

- The order of the drills, vacancies and standings, and that no drill, call, vacancy or standing is
  listed twice. A slow model that searches the log checks these, and the library's other answers, on
  random plans and logs of three vessels, two drills and five people. The same runs check that if
  everyone who is called attends, no drill is left due before departure.
- The order of a sailing's bookings, that none is listed twice, and the reasons and vacancies that a
  forecast gives. The same model checks these on random rosters. Another test acts on a whole
  forecast with a real fleet, and checks that each booking was needed and that they were enough.
- That a fleet whose sheets came late gives the whole of each answer, in the same order, as one
  whose sheets didn't, on random logs. The slow model checks logs and rosters with late sheets too.
- A forecast's totals of bookings and stops, and the warnings that it returns, by examples.
- Which reason a refusal gives, and which names are refused, by examples.
- That another project can add the library and call it, by a script.
- Reading JSON, and all of the command: which events of the log it counts for a departure or a
  roster, its text and its exit code. These are tested by examples.
- Speed. A script runs ten years of 20 vessels (760,000 events), with and without a roster of 20,000
  lines, and with every sheet two days late, and checks the answers. Measured by hand, the log takes
  the command about 3.5 seconds and 250 MB, of which 165 MB is past events, kept for late sheets.
  The roster, with 6,000 bookings, adds under a second and 60 MB. The cost of late sheets is
  [above](#a-late-sheet).

It isn't proved that no call panics. An index or a sum that the compiler can't show to be safe is
checked at run time, as are the limits on a name or a number in the input. Time arithmetic, in the
claims too, stops about 18,000 years from 1970. And nothing can check that the log is complete.

[NOTES.md](NOTES.md) has the rules that must always hold, and the finer ones.
