# Notes

## Open questions about the spec
1. **Is "the crew at the last drill" everyone who was aboard, or only those who attended?** We take
   everyone aboard, or else a make-up drill for one person would make all the others new. So that a
   token drill can't clear a ferry, a newcomer who misses a drill that turnover called for still
   has to attend one.
2. **May one untrained joiner sail while turnover is within its threshold?** We say no, which is the
   safer reading. Only turnover has a grace period, and a lapse has none.
3. **What is a percentage threshold a share of?** We take the people now aboard whom the drill is
   for. So people who leave and aren't replaced don't count as turnover.
4. **Does a drill on a sister ship make someone less new?** We say no. It only keeps their own
   training in date.

## Rules that must always hold
1. A drill counts only for people who attended it while aboard, and only in the duties that they
   held then. It never lets off someone who missed it.
2. Swapping duties, or any other crew change, never gives anyone training or takes it away.
3. Turnover is an exact count against the crew at the last drill, so someone who leaves and returns
   isn't new.
4. A ferry is never cleared to sail with anyone aboard whose training is missing or has lapsed,
   with an overdue drill, or with an emergency duty unfilled. Otherwise, if it has a crew, it is
   cleared.
5. A drill on another vessel counts only if that is a sister ship and the plan permits it.
6. Calling at another port never puts a drill's deadline off.
7. An event that is refused changes nothing.
