# Reviews

## 2027-01-08, at cbc43af, after late sheets

There's one bug, which stops a ferry that may sail. The program wasn't changed.

### What was tried
All of it went through the built command.
- Late sheets beside the same drills entered on time: out of order, entered twice, at the time of a
  crew change, and with joins, leaves, swaps and sailings between `held` and `at`.
- 3,000 random logs, whose training and number of warnings matched a separate model. For 700 random
  rosters, the bookings matched asking about each sailing and adding its drills to the log.
- Odd times and zones, the edges of a lapse and of the lookahead, the largest numbers, `held` on
  other events, repeated fields, CR LF, a byte order mark and bad UTF-8. Also a log that's cut short,
  doubled, linked or piped from the command itself. Each was answered rightly or refused.
- Ten years of one vessel and a year's roster, with sheets a year late, or thousands of absentees,
  or a crew of 1,000. None took 2 seconds.

Every case below uses this plan, unless it says otherwise. Dates are in January 2027.

    {"lookahead_hours": 48, "vessels": {"Skua": {"class": "A"}, "Tern": {"class": "A"}}, "drills": {"fire": {"interval_days": 30, "credits_sisters": true, "turnover": {"above": {"percent": 25}, "grace_hours": 24}}}}

### Bug: an older drill's sheet makes absentees of people who attended it
Ed and Flo attend the drill on the 2nd, are ashore for the one on the 4th, and come back. The first
drill's sheet is entered on the 6th.

    {"at": "2027-01-01T08:00:00Z", "vessel": "Skua", "event": "join", "person": "Ann"}
    {"at": "2027-01-01T08:00:00Z", "vessel": "Skua", "event": "join", "person": "Bo"}
    {"at": "2027-01-01T08:00:00Z", "vessel": "Skua", "event": "join", "person": "Cy"}
    {"at": "2027-01-01T08:00:00Z", "vessel": "Skua", "event": "join", "person": "Ed"}
    {"at": "2027-01-01T08:00:00Z", "vessel": "Skua", "event": "join", "person": "Flo"}
    {"at": "2027-01-03T08:00:00Z", "vessel": "Skua", "event": "leave", "person": "Ed"}
    {"at": "2027-01-03T08:00:00Z", "vessel": "Skua", "event": "leave", "person": "Flo"}
    {"at": "2027-01-04T08:00:00Z", "vessel": "Skua", "event": "drill", "drill": "fire", "attendees": ["Ann", "Bo", "Cy"]}
    {"at": "2027-01-05T08:00:00Z", "vessel": "Skua", "event": "join", "person": "Ed"}
    {"at": "2027-01-05T08:00:00Z", "vessel": "Skua", "event": "join", "person": "Flo"}
    {"at": "2027-01-06T08:00:00Z", "vessel": "Skua", "event": "drill", "drill": "fire", "held": "2027-01-02T08:00:00Z", "attendees": ["Ann", "Bo", "Cy", "Ed", "Flo"]}
    {"at": "2027-01-06T09:00:00Z", "vessel": "Skua", "event": "leave", "person": "Flo"}

**The right answer** to `tmp/main plan log Skua --at 2027-01-08T08:00:00Z` is "Skua may sail", with
exit 0. Everyone is in date, and Ed is one new out of four, which isn't above 25%. He missed no drill
that he was aboard for or called to. NOTES.md says that a late sheet makes absentees "of those who
missed the drill", and that if an attendee was ashore for a later one, "it only trains them". The
program does give that answer if the sheet is entered on the 2nd.

**The program** exits with 1:

    Skua may not sail at 2027-01-08T08:00:00Z.

    Due before departure: fire
      Ed  now  turnover: missed the drill that it called for

- Without the last line, it stops the ferry for both Ed and Flo. It hasn't sailed with them, so they
  should still have their 24 hours.
- The same happens if the sheet was entered on the 2nd, and the one on the 6th is a second copy.
- With the last two lines in a roster, and then a sailing on the 8th, it books a needless drill.

### For the owner to decide
NOTES.md allows the first six, but each could hurt a user. Each was seen. Ann, Bo and Cy are aboard
and drilled on the 1st, and anyone who joins is in date from Tern.

These can clear a ferry that would otherwise be stopped:
1. **Should the order of two sheets change the answer?** Ed and Flo drill on the 1st too, and are
   ashore from the 2nd to the 4th. The other three drill on the 3rd and the 5th, and both sheets are
   entered on the 6th. With the older first, Skua may not sail on the 8th. With the older second, it
   may, and nothing is due, since that sheet "makes nobody new".
2. **Should an old sheet end a grace period that began after its drill?** Ed and Flo join, sail and
   leave on the 2nd. Gus and Hal join on the 5th, and Skua may not sail. If the sheet of the 1st is
   entered again on the 4th, it may, though no drill has been held.
3. **Should a late sheet count a crew change at exactly `held` as before the drill?** Take a drill
   for coxswains only. Ann, the coxswain, and Bo attend at 08:00 and then swap, also at 08:00. Entered
   on time, it trains Ann, and Bo stops the ferry. Entered late, it trains Bo, and the ferry may sail.
   There's no warning of the tie.
4. **Should two spellings that look the same be two people?** "Zoë" joins twice, once with a separate
   accent, and fills a duty that needs two.

These can stop a ferry that would be cleared if its sheets were on time:

5. **Should someone who joined after a drill be its absentee?** This is NOTES.md's second question,
   and it takes very little. Ed joins on the 2nd, all four drill on the 3rd, Flo joins on the 4th, and
   the sheet is entered on the 5th. Flo is one new out of five, but stops the ferry on the 8th because
   she "missed the drill".
6. **Should newcomers keep a deadline that they met?** Ed and Flo join, sail and drill on the 2nd,
   and are ashore for a drill on the 4th. The first sheet is entered on the 5th. When they return on
   the 10th, they stop the ferry at once. With that sheet on time, they'd have 24 hours.

And one of the command:

7. **Should a repeated option be refused?** `--roster a --roster b` reads only b, with no warning. So
   it exits with 0 even if a has a stopped sailing. A second `--at` wins in the same way.
