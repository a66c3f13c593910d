# Notes

## Open questions
- **Are the waits that a least confidence adds acceptable too?** They came after the owner accepted
  the others, and README.md gives them. One `next` passes over every frequent route that falls short,
  which can take exponential time to give little or nothing. The alternative is a budget of work for
  each call, which would add "not yet" to what `next` can return.

## Rules that must always hold
1. I get every pattern that qualifies, once, and no other.
2. A pattern's count is the number of sequences that contain it, as brute force would count them.
3. Under a gap limit any valid match counts, even when the earliest one leads nowhere.
4. I never get a pattern that is below my threshold or outside my length limits.
5. The closed filter drops a pattern exactly when a longer one within the same limits contains it
   and has the same count. For a route, those limits include its goal and the least confidence.
6. If I stop early, I don't pay for the patterns that I didn't ask for, beyond counting the first
   event of each waiting branch and comparing those branches with each other.
7. I get every route that qualifies, once, and no other.
8. A route's count and lead count are just as brute force would count them over all my sequences.
9. The closed filter never drops a route unless I get a longer one to the same goal that contains it
   and has the same count.

## Other rules
- The empty pattern is never returned.
- Empty sequences are accepted, and contain no pattern.
- A `min_length` above `max_length` isn't an error, and gives no patterns.
- A gap limit doesn't apply before a pattern's first event or after its last.
- A route has two or more events, and its last is a goal. Its lead is the rest, and may hold goals.
- The threshold, the length limits and the gap limit apply to the whole route.
- A route qualifies only if 100 times its count is at least the least confidence times its lead
  count. That's a whole percent from 0 to 100, and any other is refused.
- A goal that's in no sequence adds no routes, and one that's given twice counts once.
- The order of routes doesn't depend on the order of the goals.
- Asking for routes doesn't wait through the patterns that lead to no goal.

The owner has decided these:
- One pattern or route contains another if it has its events in order, whatever the gap limit. So
  with a gap limit of 0, `a b` is dropped for `a x b` if each is in two sequences, even different ones.
- There's no smallest gap.
- The waits and the memory that README.md gives for patterns are accepted, as is rule 6's exception.
- A sameness that breaks its rules, as `==` does for NaN, is the caller's responsibility.
