# Notes

## Open questions about the spec
1. **Is "the crew at the last drill" everyone who was aboard, or only those who attended?** We take
   everyone aboard, except newcomers who missed a drill that was for them, who stay new. With only
   those who attended, a make-up drill for one person would make all the others new. With everyone
   aboard, a drill for one old hand would count for newcomers who never came to it. One case is
   left: a new coxswain who hasn't sailed as one yet can give up the duty during the boat drill, and
   isn't new on taking it back, like any hand who is promoted. Their own training still has to be in
   date. To stop that, a promotion would have to count as turnover.
2. **May one untrained joiner sail while turnover is within its threshold?** We say no, which is the
   safer reading. Only turnover has a grace period, and a lapse has none.
3. **What is a percentage threshold a share of?** We take the people now aboard whom the drill is
   for. So people who leave and aren't replaced don't count as turnover.
4. **Does a drill on a sister ship make someone less new?** We say no. It only keeps their own
   training in date.
5. **Is an absentee cleared by attending while the drill isn't for them?** We say no, since by rule
   1 a drill counts only in the duties held then. Otherwise a coxswain who missed the boat drill
   could drop the duty, attend as a hand and take the duty back.
6. **Are two spellings that look alike one person?** We say no. "Zoë" typed with a separate accent,
   or with a zero-width space, is a second person, who is untrained and new. The alternative is to
   match names loosely, which could give one person another's training.
7. **May a plan have no drills?** We say yes, and then any ferry whose duties are filled may sail.
   The alternative is to refuse it, as we do a drill that's for nobody.

## Rules that must always hold
1. A drill counts only for people who attended it while aboard, and only in the duties that they
   held then. It never lets off someone who missed it, if it was for them or if turnover had
   called them at a sailing.
2. Swapping duties, or any other crew change, never gives anyone training or takes it away.
3. Turnover is an exact count against the crew at the last drill (question 1), so someone who leaves
   and returns isn't new.
4. A ferry is never cleared to sail with anyone aboard whose training is missing or has lapsed,
   with an overdue drill, or with an emergency duty unfilled. Otherwise, if it has a crew, it is
   cleared.
5. A drill on another vessel counts only if that is a sister ship and the plan permits it.
6. Calling at another port never puts a drill's deadline off.
7. An event that is refused changes nothing.

## Other rules that a user would notice
- A deadline is exclusive. At exactly one interval after a drill, or at the end of a grace period,
  the ferry may not sail. A day is 24 hours, and there are no calendar months.
- Until a vessel first holds a drill, everyone aboard is new to it.
- Turnover calls the newcomers, and not the whole crew. Its drill is listed as due soon whatever
  the lookahead.
- If turnover falls back within its threshold, the drill is no longer due. But a grace period that
  has begun keeps running until a drill is held, and applies if turnover rises again.
- Once the ferry has sailed with a newcomer whom turnover is calling, they stay new and keep that
  deadline until they attend, even if a drill is held while they're ashore or out of the duty. It
  applies whenever turnover is above its threshold, however much later that is.
- A newcomer who is called to a drill and misses it is an absentee, and keeps their deadline
  whatever the turnover. If the ferry hadn't sailed yet, it runs from the drill. It holds the ferry
  only while they're aboard and the drill is for them, and only attending on that vessel, while the
  drill is for them, clears it.
- A change of duties never makes someone new. They may need training in the new duty.
- Every drill applies to every vessel. One person may hold several duties, and fills each of them.
- An attendee who wasn't aboard gets no credit, and the command warns of it. A drill that nobody
  aboard attended is refused.
- A person has to leave one vessel before joining another.
- A sailing is recorded even if the ferry wasn't ready.
- Events are in order of time across the whole fleet, and those at the same time take effect in the
  order given. The command judges by the events up to and including the departure's time, but a bad
  line anywhere in the log means no answer.
- Names are compared exactly, and a name is one person across the fleet. A name that appears twice
  in one list is refused, as is an unknown field. So is a name with any kind of space at either end,
  or with a line break, a control character or a mark that changes the direction of text.
- A plan is refused if a drill is for nobody, or names a duty that no vessel has.
- A time after the year 9999 is printed as the end of that year.
