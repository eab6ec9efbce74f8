# Ferry Drills Coming Due

Crew on a coastal ferry come and go at many ports, so a recent fire drill may have trained few of
those now aboard. This program reads an operator's plan and a log of crew changes, drills and
sailings, and says whether a ferry may sail. It also says which drills are due before departure or
soon after, and who must attend. Given a roster of planned sailings and crew changes, it books the
drills that they will need.

It is a Stet library, with a small command that drives it.

## Asking whether a ferry may sail

Run these from the project's folder. The first builds the command, and the second asks about the
ferry Skua, in the example plan and log.

    $ stet build
    $ tmp/main examples/plan.json examples/log.jsonl Skua --at 2027-01-08T12:00:00Z
    Skua may not sail at 2027-01-08T12:00:00Z.

    Due before departure: rescue boat
      Cy  now  no training as coxswain that counts here

    Due soon after: fire
      Ed   before 2027-01-09T07:00:00Z  turnover: 2 new out of 5
      Flo  before 2027-01-09T07:00:00Z  turnover: 2 new out of 5

Cy swapped duties with the coxswain, and didn't get her training. Ed and Flo are in date from the
sister ship, but they're two of five aboard, so a fire drill is due within a day of their first
sailing.

The departure is now if `--at` is left out. `--crew` also lists everyone's training, and a log
named `-` is standard input. The exit code is 0 if the ferry may sail, 1 if it may not, and 2 if
bad input, such as a second `--at` or `--roster`, leaves no answer.

## How it decides

A ferry may sail when it has a crew, every emergency duty is filled, everyone aboard is in date for
each drill that's for them, and no drill that turnover called for is overdue.

A drill is for everyone aboard, or for those who hold certain duties. It can *call* a person, which
means that they have to attend by a deadline, for any of three reasons.

- **Their training is missing or is about to lapse.** Attending a drill while aboard keeps a person
  *in date* for that drill's interval, in the duties that they held then. It also counts on a
  *sister ship*, which is a vessel of the same class, if the plan permits that. Training has no
  grace period, so one untrained joiner stops the ferry.
- **They're new, and so are too many others.** A *newcomer* is someone aboard, whom the drill is
  for, who wasn't aboard when this vessel last held it, or who was new then and still owes it.
  *Turnover* is the number or share of newcomers. When it's above the plan's threshold, the drill
  calls the newcomers, and not the whole crew. Their deadline is the end of a *grace period*, which
  runs from the ferry's first sailing above the threshold.
- **They missed a drill that they were called to.** A newcomer who is called and doesn't attend is
  an *absentee*. They keep their deadline whatever the turnover, until they attend that vessel's
  drill while it's for them.

[NOTES.md](NOTES.md) has the rules that must always hold, and the finer ones.

## What it reads

### The plan

The plan is JSON, as in [examples/plan.json](examples/plan.json).

| Field | Meaning |
|-|-|
| `lookahead_hours` | A lapse that comes within this time of departure is due soon after. |
| `vessels.NAME.class` | Optional. Vessels of one class are sister ships. |
| `vessels.NAME.duties` | Each emergency duty, and how many people have to hold it. |
| `drills.NAME.interval_days` | How long a person's attendance lasts. |
| `drills.NAME.all_hands` | Whether everyone aboard needs the drill. True by default. |
| `drills.NAME.duties` | Whoever holds one of these has to have attended while holding it. |
| `drills.NAME.credits_sisters` | Whether attendance on a sister ship counts. False by default. |
| `drills.NAME.turnover.above` | `{"percent": 25}` or `{"people": 3}`. More newcomers than this make the drill due. Without `turnover`, they never do. |
| `drills.NAME.turnover.grace_hours` | How long after the ferry first sails with them. With 0, the default, it's due before departure. |

### The log

The log has one JSON object on each line, in order of time, as in
[examples/log.jsonl](examples/log.jsonl). Each has `at`, `vessel` and `event`.

| `event` | Other fields | Meaning |
|-|-|-|
| `join` | `person`, `duties` (optional) | Someone comes aboard. |
| `leave` | `person` | Someone goes ashore. |
| `assign` | `person`, `duties` (optional) | These duties replace the ones that they had. |
| `swap` | `person`, `other` | Two people exchange all their duties. |
| `drill` | `drill`, `attendees`, `held` (optional) | A drill is held, or its sheet is entered late. |
| `sail` | | The ferry leaves a port. **Record these, or a grace period never starts to run out.** |

### A late sheet

A drill's *sheet* is its list of attendees. If one comes in late, `at` is when it's entered, and
`held` is when the drill was held.

    {"at": "2027-01-05T09:00:00Z", "vessel": "Skua", "event": "drill", "drill": "fire", "held": "2027-01-02T08:00:00Z", "attendees": ["Ann", "Bo"]}

- Once it's in, every answer is what it would be had the sheet been entered on time: at `held`,
  after every line up to and including that time. Sheets with the same `held` go in order of entry.
  So it can bring a deadline forward, even into the past, or lift one that arose only for want of
  it.
- Its training lapses one interval after `held`, even if that has passed. Anyone whose training
  lasts longer keeps that.
- It counts for the attendees who were aboard at `held`, in the duties that they had then.
- **A crew change or a sailing at exactly `held` counts as before the drill,** since the log can't
  say which came first. If the drill came first, give an earlier `held`.
- `at` keeps the line's place in the log, and an answer for an earlier time doesn't count it. In a
  roster, the sailings above it keep their verdicts and bookings.
- The later it is, the longer it takes, since its vessel's events are replayed from `held` or
  somewhat before. For a crew of 40 and 8 sailings a day, that's about 0.1 ms if it's two days late,
  0.7 ms for a month, 6 ms for a year and 40 to 80 ms for ten years. So a ten-year log of 20
  vessels, with 31,000 sheets, takes 7 seconds if each is two days late, 26 if each is a month late,
  and about 20 minutes if they're all entered on the last day.
- A `held` later than `at` is a bad line, even among a roster's skipped lines.

## Booking drills for a roster

A roster has the log's form, for the whole fleet, but says what is planned.

    $ tmp/main examples/plan.json examples/log.jsonl Skua --at 2027-01-08T12:00:00Z \
        --roster examples/roster.jsonl
    After 2027-01-08T12:00:00Z: sailings 5, drills to hold 2, stopped 1.

    Hold before Skua sails at 2027-01-08T13:00:00Z: rescue boat
      Attend: Cy
      Cy  no training as coxswain that counts here

    Hold before Skua sails at 2027-01-09T07:00:00Z: fire
      Attend: Ann, Cy, Di, Ed, Flo
      Ed   turnover: 2 new out of 5
      Flo  turnover: 2 new out of 5

    Stopped: Skua at 2027-01-10T07:00:00Z
      Too few hold the duty hose: 0 of 1.

- The start is `--at`, or now. The log counts up to and including it, and the roster only after it,
  so one roster serves all month.
- Leave the vessel out to ask about them all. Every vessel's lines take effect, but only those asked
  about have their sailings counted, judged and given drills.
- Each drill that would be due before a departure is booked just before it, for everyone aboard whom
  it's for, and counts as held from then on. So does a drill in the roster, for those that it lists.
- A sailing with nobody aboard or a duty unfilled is stopped. It still gets its drills, and is still
  taken as made.
- Sailings come in the roster's order, and one that needs nothing isn't shown.

The exit code is 0 if nothing is booked or stopped, and 1 otherwise. It's 2, with no answer, for bad
input, such as a roster line that the log would refuse at that point, or `--crew` with `--roster`.

## Limits

The program goes by what it's given, and nothing can check that the log is complete. It gives no
warning in these four cases.

- **A duty has to be spelled the same everywhere.** If one vessel spells a duty differently from the
  drill and the other vessels, the drill asks nothing of that duty there. So a ferry whose duty is
  "Coxswain" may sail with a coxswain who has never had the drill for "coxswain".
- **A roster's crew change up to the start is lost if the log lacks it.** If the roster had someone
  join yesterday, and that hasn't reached the log, no drill is booked for them.
- **A roster with no sailing after the start exits with 0,** even if the ferry may not sail. A
  sailing at exactly the start isn't after it. The answer then says "sailings 0".
- **A drill restarts turnover's count even if nobody whom it's for attended.** If the coxswain is
  ashore while only a deckhand attends the coxswains' drill, she is new when she returns, and may
  stop the ferry.

## The library

The library is all of src/ but main.stet, and does no input or output. To use it in another project,
run this there, with DIR as this project's folder:

    $ stet add DIR/src ferry/fleet

Start at [src/fleet.stet](src/fleet.stet), or copy
[examples/first_day.stet](examples/first_day.stet). In your copy, import `ferry/fleet` for
`/src/fleet`, `ferry/fleet/plan` for `/src/plan`, and so on.

| Call | What it does |
|-|-|
| `Fleet.new(plan)` | Starts with nobody aboard. Build the `Plan`, or read it with `Plan.parse`. |
| `fleet.record(event)` | Takes the next `Event`, or fails with a `Refusal`. It returns any attendees who weren't aboard. For a late sheet, set the `Attendance`'s `held`. |
| `fleet.readiness(vessel, departure)` | Returns a `Readiness`, with `may_sail()`, `due_before_departure()` and `due_soon_after()`. Each `Due` has `attendees()`, and `calls` with their reasons and deadlines. |
| `fleet.obstacles(vessel, departure)` | Returns that `Readiness` with only the calls that would stop the ferry, and is much quicker. |
| `fleet.standings(vessel)` | Says when each person's training lapses, by drill and duty. |
| `fleet.tally(vessel, drill)` | Says who is new since the last drill, and out of how many. |
| `Forecast.new(fleet, start, vessel)` | Starts looking ahead, on its own copy of a fleet that has no event after `start`. Leave the vessel out for them all. It's in [src/roster.stet](src/roster.stet). |
| `forecast.follow(event)` | Takes a roster's next `Event`, as `record` does a log's, and books the drills for a sailing. |
| `forecast.sailings` | Lists those that need something, each with `is_stopped()`, `readiness` and `bookings`. A `Booking` has its `due` and its `attendees`. The totals are `sailing_count`, `booking_count()` and `stopped_count()`. |

## What's proved and what's tested

`stet prove --thorough` checks the proofs, and `stet test --thorough --scripts` runs the tests.

### Proved

These are proved of the library, for every plan and every log, in each call that returns. They
go by the order that events took place, with each late sheet moved to when its drill was held.

- **Bad input changes nothing.** A plan is refused exactly when a drill is for nobody or names a
  duty that no vessel has. An event is refused exactly when it doesn't fit the plan, the crews or
  the order of time, and the fleet is then as it was.
- **Crews follow the log.** Each crew change does just what the log's table says, and nobody is
  aboard two vessels at once.
- **Only attending gives training.** A drill trains exactly those who attended it while aboard, in
  the duties that they held. No crew change gives training or takes it away. A drill counts on
  another vessel exactly when that is a sister ship and the plan permits it.
- **Turnover is an exact count.** The newcomers are just those described above, so someone who
  leaves and returns isn't new, unless the drill was held while they were away.
- **Deadlines aren't put off.** A grace period begins at the first sailing above the threshold, and
  no later sailing moves it. An absentee keeps their deadline until they attend, and so does a
  newcomer who was being called when the ferry sailed. Nobody is called as an absentee unless they
  were aboard for that kind of drill on that vessel, and aren't on its sheet.
- **A late sheet counts from when its drill was held.** It leaves the crews and turnover that it
  would have on time, and trains those attendees who were aboard then. It never shortens anyone's
  training, or keeps them in date beyond one interval after the drill.
- **The verdict is right.** A ferry may sail exactly when the conditions above hold. The answer has
  exactly the unfilled duties and the people who are called, each with the right reason and
  deadline. On the events so far, a drill that isn't listed won't stop the ferry within the
  lookahead. The list of everyone's training is exact too, and so is what `obstacles` returns.
- **A roster's bookings are needed, and are enough.** A drill is booked exactly when, with the
  earlier bookings held, it would stop that sailing, and it's booked for everyone aboard whom it's
  for. A sailing is shown as stopped exactly when nobody is aboard or a duty is unfilled, and any
  other may sail once its bookings are held.

A planned or booked drill can't count for the real fleet, since a forecast works on a private copy.
The compiler enforces that.

It isn't proved that no call panics: what the compiler can't show to be safe is checked as the
program runs. Time arithmetic, in the proofs too, stops about 18,000 years from 1970.

### Only tested

- Reading JSON and all of the command are tested by examples. That includes which of the log's
  events it counts, its text and its exit code.
- Examples also test which names are refused, the reason that a refusal gives, and a roster's totals
  and warnings.
- A slow model, which searches the log for every answer, is compared with the library on small
  random plans, logs and rosters. Only tests check the order of an answer's lists, that nothing is
  listed twice, and the reasons and unfilled duties that a roster's answer gives.
- Random logs also check that a fleet with late sheets gives the whole of each answer as one with
  none does, and that if everyone who is called attends, no drill is left due before departure.
- One script checks that another project can add the library and call it. Another checks the answers
  for ten years of 20 vessels (760,000 events), with late sheets and with a roster of 20,000 lines.

Speed is only measured by hand. That ten-year log takes about 3.5 seconds and 250 MB, most of which
is past events, kept for late sheets. The roster adds under a second and 60 MB. The cost of late
sheets is [above](#a-late-sheet).
