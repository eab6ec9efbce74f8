# Reviews

Each review describes the program as it was then. Both bugs have since been fixed, and questions 1,
2, 5, 6, 7 and 8 settled: a late sheet counts as if entered on time, and a second `--roster` or
`--at` is refused. README.md gives question 3's limit.

## 2027-01-08, at cbc43af, after late sheets

There's one bug, which stops a ferry that may sail. The program wasn't changed.

### What was tried
All of it went through the built command.
- Late sheets beside the same drills entered on time: out of order, entered twice, at the time of a
  crew change, and with joins, leaves, swaps and sailings between `held` and `at`.
- 3,000 random logs, whose training and number of warnings matched a separate model. For 700 random
  rosters, the bookings matched asking about each sailing and adding its drills to the log.
- Odd times and zones, the edges of a lapse and of the lookahead, the largest numbers, `held` on
  other events, repeated fields, CR LF, a byte order mark and bad UTF-8. Also a log that's cut short,
  doubled, linked or piped from the command itself. Each was answered rightly or refused.
- Ten years of one vessel and a year's roster, with sheets a year late, or thousands of absentees,
  or a crew of 1,000. None took 2 seconds.

Every case below uses this plan, unless it says otherwise. Dates are in January 2027.

    {"lookahead_hours": 48, "vessels": {"Skua": {"class": "A"}, "Tern": {"class": "A"}}, "drills": {"fire": {"interval_days": 30, "credits_sisters": true, "turnover": {"above": {"percent": 25}, "grace_hours": 24}}}}

### Bug: an older drill's sheet makes absentees of people who attended it
Ed and Flo attend the drill on the 2nd, are ashore for the one on the 4th, and come back. The first
drill's sheet is entered on the 6th.

    {"at": "2027-01-01T08:00:00Z", "vessel": "Skua", "event": "join", "person": "Ann"}
    {"at": "2027-01-01T08:00:00Z", "vessel": "Skua", "event": "join", "person": "Bo"}
    {"at": "2027-01-01T08:00:00Z", "vessel": "Skua", "event": "join", "person": "Cy"}
    {"at": "2027-01-01T08:00:00Z", "vessel": "Skua", "event": "join", "person": "Ed"}
    {"at": "2027-01-01T08:00:00Z", "vessel": "Skua", "event": "join", "person": "Flo"}
    {"at": "2027-01-03T08:00:00Z", "vessel": "Skua", "event": "leave", "person": "Ed"}
    {"at": "2027-01-03T08:00:00Z", "vessel": "Skua", "event": "leave", "person": "Flo"}
    {"at": "2027-01-04T08:00:00Z", "vessel": "Skua", "event": "drill", "drill": "fire", "attendees": ["Ann", "Bo", "Cy"]}
    {"at": "2027-01-05T08:00:00Z", "vessel": "Skua", "event": "join", "person": "Ed"}
    {"at": "2027-01-05T08:00:00Z", "vessel": "Skua", "event": "join", "person": "Flo"}
    {"at": "2027-01-06T08:00:00Z", "vessel": "Skua", "event": "drill", "drill": "fire", "held": "2027-01-02T08:00:00Z", "attendees": ["Ann", "Bo", "Cy", "Ed", "Flo"]}
    {"at": "2027-01-06T09:00:00Z", "vessel": "Skua", "event": "leave", "person": "Flo"}

**The right answer** to `tmp/main plan log Skua --at 2027-01-08T08:00:00Z` is "Skua may sail", with
exit 0. Everyone is in date, and Ed is one new out of four, which isn't above 25%. He missed no drill
that he was aboard for or called to. NOTES.md says that a late sheet makes absentees "of those who
missed the drill", and that if an attendee was ashore for a later one, "it only trains them". The
program does give that answer if the sheet is entered on the 2nd.

**The program** exits with 1:

    Skua may not sail at 2027-01-08T08:00:00Z.

    Due before departure: fire
      Ed  now  turnover: missed the drill that it called for

- Without the last line, it stops the ferry for both Ed and Flo. It hasn't sailed with them, so they
  should still have their 24 hours.
- The same happens if the sheet was entered on the 2nd, and the one on the 6th is a second copy.
- With the last two lines in a roster, and then a sailing on the 8th, it books a needless drill.

### For the owner to decide
NOTES.md allows the first six, but each could hurt a user. Each was seen. Ann, Bo and Cy are aboard
and drilled on the 1st, and anyone who joins is in date from Tern.

These can clear a ferry that would otherwise be stopped:
1. **Should the order of two sheets change the answer?** Ed and Flo drill on the 1st too, and are
   ashore from the 2nd to the 4th. The other three drill on the 3rd and the 5th, and both sheets are
   entered on the 6th. With the older first, Skua may not sail on the 8th. With the older second, it
   may, and nothing is due, since that sheet "makes nobody new".
2. **Should an old sheet end a grace period that began after its drill?** Ed and Flo join, sail and
   leave on the 2nd. Gus and Hal join on the 5th, and Skua may not sail. If the sheet of the 1st is
   entered again on the 4th, it may, though no drill has been held.
3. **Should a late sheet count a crew change at exactly `held` as before the drill?** Take a drill
   for coxswains only. Ann, the coxswain, and Bo attend at 08:00 and then swap, also at 08:00. Entered
   on time, it trains Ann, and Bo stops the ferry. Entered late, it trains Bo, and the ferry may sail.
   There's no warning of the tie.
4. **Should two spellings that look the same be two people?** "Zoë" joins twice, once with a separate
   accent, and fills a duty that needs two.

These can stop a ferry that would be cleared if its sheets were on time:

5. **Should someone who joined after a drill be its absentee?** This is NOTES.md's second question,
   and it takes very little. Ed joins on the 2nd, all four drill on the 3rd, Flo joins on the 4th, and
   the sheet is entered on the 5th. Flo is one new out of five, but stops the ferry on the 8th because
   she "missed the drill".
6. **Should newcomers keep a deadline that they met?** Ed and Flo join, sail and drill on the 2nd,
   and are ashore for a drill on the 4th. The first sheet is entered on the 5th. When they return on
   the 10th, they stop the ferry at once. With that sheet on time, they'd have 24 hours.

And one of the command:

7. **Should a repeated option be refused?** `--roster a --roster b` reads only b, with no warning. So
   it exits with 0 even if a has a stopped sailing. A second `--at` wins in the same way.

## 2027-01-09, at f6ffa71, where the last review didn't look

There's one more bug, which also stops a ferry that may sail. The program wasn't changed, so the bug
above is still open too.

### What was tried
- Turnover, on 5,000 random logs with changes of duty, more than half of them with a drill for one
  duty. Each was run with its sheets on time and late, without its sailings, and with its on-time
  drills and sailings doubled. A few of each kind of difference were shrunk and read. Apart from the
  bug, NOTES.md allows those.
- The library, from another project: calls after a refusal, a copied forecast, times before 1970 and
  thousands of years away, and changing a fleet through its fields, which doesn't compile.
- About 70 odd plans and log lines, such as repeated or escaped names, two thresholds, wrong types,
  two events on a line and deep nesting. Also empty arguments, folders and pipes for files, a full
  disk, and signals in the middle of a log. Each was answered rightly or refused, but see question 11.
- 300 vessels, 12 drills with 5 duties, and ten years of 20 vessels with every sheet entered on the
  last day, or with no newcomer ever attending. With a quarter's roster, the slowest took 8 seconds.

Dates are in January 2027.

### Bug: a late sheet makes an absentee of an attendee who has since taken the duty
This differs from the bug above: the sheet is for the vessel's last drill, and nobody has been ashore
for one. The plan has a drill for coxswains only.

    {"lookahead_hours": 48, "vessels": {"Skua": {"class": "A", "duties": {"coxswain": 1}}, "Tern": {"class": "A", "duties": {"coxswain": 1}}}, "drills": {"boat": {"interval_days": 30, "all_hands": false, "duties": ["coxswain"], "credits_sisters": true, "turnover": {"above": {"percent": 25}, "grace_hours": 24}}}}

Cy is in date as a coxswain from Tern. He joins Skua with no duty, attends its boat drill on the 3rd,
and takes over from Ann on the 4th. The sheet is entered on the 5th.

    {"at": "2027-01-01T08:00:00Z", "vessel": "Skua", "event": "join", "person": "Ann", "duties": ["coxswain"]}
    {"at": "2027-01-01T08:00:00Z", "vessel": "Skua", "event": "drill", "drill": "boat", "attendees": ["Ann"]}
    {"at": "2027-01-01T08:00:00Z", "vessel": "Tern", "event": "join", "person": "Cy", "duties": ["coxswain"]}
    {"at": "2027-01-01T08:00:00Z", "vessel": "Tern", "event": "drill", "drill": "boat", "attendees": ["Cy"]}
    {"at": "2027-01-02T08:00:00Z", "vessel": "Tern", "event": "leave", "person": "Cy"}
    {"at": "2027-01-02T08:00:00Z", "vessel": "Skua", "event": "join", "person": "Cy"}
    {"at": "2027-01-04T08:00:00Z", "vessel": "Skua", "event": "swap", "person": "Ann", "other": "Cy"}
    {"at": "2027-01-05T08:00:00Z", "vessel": "Skua", "event": "drill", "drill": "boat", "attendees": ["Ann", "Cy"], "held": "2027-01-03T08:00:00Z"}

**The right answer** to `tmp/main plan log Skua --at 2027-01-08T08:00:00Z` is "Skua may sail", with
exit 0. Cy is in date until the 31st, and was aboard for the last drill and attended it. NOTES.md says
that a late sheet makes absentees "of those who missed the drill", and that "a change of duties never
makes someone new". None of README.md's exceptions for late sheets covers him. The program does clear
the ferry if the sheet is entered on the 3rd, if it has no `held`, or if it's never entered.

**The program** exits with 1:

    Skua may not sail at 2027-01-08T08:00:00Z.

    Due before departure: boat
      Cy  now  turnover: missed the drill that it called for

- The library's `tally` says that nobody is new, while `readiness` stops the ferry for turnover.
- If Skua sails between the swap and the sheet, Cy is also "1 new out of 1", against rule 3.
- The same happens if Cy didn't attend, though the drill wasn't for him then.
- With the last two lines in a roster, and then a sailing on the 8th, it books a needless drill.

### For the owner to decide
These carry on from the list above. Each was seen, and each could hurt a user, though the documents
allow most of them. Unless a case says otherwise, it has the last review's plan, and Ann, Bo and Cy
are aboard and drilled on the 1st.

These can clear a ferry, or pass a roster, with no warning:

8. **Should a sailing before a late sheet start the grace period?** Cy is ashore for a drill on the
   3rd, returns on the 4th, and sails that day and the next. With the sheet on time, Skua may not sail
   on the 8th. With it entered on the 6th, it may, and Cy has until the 9th.
9. **Should a drill that's for nobody on one vessel be pointed out?** In the bug's plan, spell Skua's
   duty "Coxswain", and leave Tern's and the drill's as "coxswain". The plan is accepted, and Skua may
   sail with a coxswain who has never drilled.
10. **Should a roster's skipped crew change be pointed out if the log lacks it?** The roster has Ivy,
    who is untrained, join on the 2nd, and a sailing on the 4th. Her joining hasn't reached the log.
    From the 3rd, nothing is booked and the exit code is 0.
11. **Should a roster with no sailing to judge exit with 0?** It does, with "sailings 0", if its only
    sailing is at exactly `--at`, though that ferry may not sail. It also does with a log of `-` and
    `--roster /dev/stdin`, where the log has used up the input.
12. **Should a log with no `sail` lines be pointed out?** Ed and Flo, in date from Tern, join on the
    2nd. On the 25th they still have 24 hours. README.md warns of this, but the command doesn't.
13. **Should one person fill several emergency duties at once?** A vessel that needs a coxswain, a
    hose and a bridge may sail with only Ann aboard, if she holds all three and has drilled.

These can stop a ferry:

14. **Should a drill count for turnover if nobody whom it's for attended?** In the bug's plan, Ann,
    the coxswain, drills on the 1st and is ashore on the 3rd, when Bo, who has no duty, is the only
    attendee of a boat drill. She returns and sails on the 4th, and stops the ferry on the 8th as "1
    new out of 1". Without Bo's drill, it may sail.
15. **Should newcomers inherit a grace period that has run out?** Ed and Flo join, sail and leave on
    the 2nd. Gus and Hal, in date from Tern, join on the 20th, and stop the ferry at once.
