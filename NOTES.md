# Notes

## Open questions about the spec
None.

## Rules that must always hold
They all go by the log in the order that rule 7 gives it.

1. A drill counts only for people who attended it while aboard, and only in the duties that they
   held then. It counts on another vessel only if that is a sister ship and the plan permits it.
   Swapping duties, or any other crew change, never gives anyone training or takes it away.
2. A drill never lets off someone who missed it, if it was for them or if turnover had called them
   at a sailing. Nobody is said to have missed one unless they were aboard when it was held and
   aren't on its sheet.
3. Turnover is an exact count against the crew at the last drill, so someone who leaves and returns
   isn't new. That crew is everyone who was aboard, except newcomers who still owe the drill.
4. A ferry is never cleared to sail with anyone aboard whose training is missing or has lapsed,
   with an overdue drill, or with an emergency duty unfilled. Otherwise, if it has a crew, it is
   cleared.
5. Calling at another port never puts a drill's deadline off.
6. An event that is refused changes nothing.
7. Once a late sheet is in, every answer is what it would be had the sheet been entered at `held`,
   after every line up to and including that time. Sheets with the same `held` go in order of
   entry. So a late sheet never shortens anyone's training, and the training that it gives never
   lasts beyond one interval after the drill was held.
8. A roster's bookings are enough, and each is needed. If the roster is followed and they're held,
   every sailing asked about that isn't shown as stopped passes the ordinary check as it leaves. No
   drill is booked for a sailing unless, with the earlier bookings held, that drill would stop it.
9. Looking ahead changes nothing: a planned or booked drill never counts in any answer about the
   real fleet.

## Other rules that a user would notice
- A deadline is exclusive. At exactly one interval after a drill, or at the end of a grace period,
  the ferry may not sail. A day is 24 hours, and there are no calendar months.
- Until a vessel first holds a drill, everyone aboard is new to it. A drill on a sister ship keeps a
  person's own training in date, but doesn't make them less new.
- A percentage threshold is a share of the people now aboard whom the drill is for. So people who
  leave and aren't replaced don't count as turnover.
- A drill that turnover calls for is listed as due soon whatever the lookahead.
- If turnover falls back within its threshold, the drill is no longer due. But a grace period that
  has begun keeps running until a drill is held, and applies if turnover rises again.
- Once the ferry has sailed with a newcomer whom turnover is calling, they stay new and keep that
  deadline until they attend, even if a drill is held while they're ashore or out of the duty. It
  applies whenever turnover is above its threshold, however much later that is.
- If the ferry hadn't yet sailed above the threshold, an absentee's grace period runs from the drill
  that they missed. An absentee holds the ferry only while they're aboard and the drill is for them.
- A change of duties never makes someone new. They may need training in the new duty. So a new
  coxswain who hasn't sailed as one yet, and who gives up the duty during the boat drill, isn't new
  on taking it back.
- Every drill applies to every vessel. One person may hold several duties, and fills each of them.
- The command warns of an attendee who wasn't aboard, and a drill that nobody aboard attended is
  refused. For a late sheet, both go by the crew at `held`, and name the line where it was entered.
- A person has to leave one vessel before joining another.
- A sailing is recorded even if the ferry wasn't ready.
- Events are in order of time across the whole fleet, and those at the same time take effect in the
  order given. The command judges by the events up to and including the departure's time, or a
  roster's start, but a bad line anywhere in the log means no answer.
- Names are compared exactly, and a name is one person across the fleet. So "Zoë" typed with a
  separate accent, or with a zero-width space, is a second person.
- A name that appears twice in one list is refused, as is an unknown field. So is a name with any
  kind of space at either end, or with a line break, a control character or a mark that changes the
  direction of text.
- A plan may have no drills, and then any ferry with a crew and its duties filled may sail.
- Times are kept to the microsecond. A `held` of `null` is the same as leaving it out.
- A time after the year 9999 is printed as the end of that year.
- A roster's sailing is judged by the lines above it. A line below it doesn't count for it, even at
  the same time, though `--at` that time would count it once it's in the log.
- A roster's lines up to and including the start have to be well formed and in order of time, but
  needn't fit the plan or the crews.
- Whoever moves from a vessel that isn't asked about brings only the drills that the log or the
  roster gave them. That vessel's roster lines are still checked, and warned of.
- A roster has to be a file. Only the log can be standard input.
