# Notes

## Open questions
- Does rule 6 allow the closed filter's catalog? Under a gap limit, the filter has to look at other
  patterns to judge the ones that I asked for. Once that has cost several readings of the input, it
  lists patterns ahead, so as not to search for them again. Where that doesn't help, it can about
  double my wait. It's taken to be part of judging the patterns that I asked for, and so within the
  rule.
- Are the other waits under README.md's "What can be slow" accepted? The owner has accepted those that
  are listed at the end of these notes. The rest aren't new, but README.md didn't give them, or gave
  less.

## Rules that must always hold
1. I get every pattern that qualifies, once, and no other.
2. A pattern's count is the number of sequences that contain it, as brute force would count them.
3. Under a gap limit any valid match counts, even when the earliest one leads nowhere.
4. I never get a pattern that is below my threshold or outside my length limits.
5. The closed filter drops a pattern exactly when a longer one within the same limits contains it
   and has the same count. For a route, those limits include its goal, the least confidence and the
   barred events.
6. If I stop early, I don't pay for the patterns that I didn't ask for, beyond counting the first
   event of each waiting branch and comparing those branches with each other.
7. I get every route that qualifies, once, and no other.
8. A route's count and lead count are just as brute force would count them over all my sequences.
9. The closed filter never drops a route unless I get a longer one to the same goal that contains it
   and has the same count.
10. I never get a route with a barred event in its lead.
11. Barring events never changes a route's count or its lead count.

## Other rules
- The empty pattern is never returned.
- Empty sequences are accepted, and contain no pattern.
- A `min_length` above `max_length` isn't an error, and gives no patterns.
- A gap limit doesn't apply before a pattern's first event or after its last.
- A route has two or more events, and its last is a goal. Its lead is the rest, and may hold goals
  that aren't barred. A barred goal still ends routes.
- The threshold, the length limits and the gap limit apply to the whole route.
- A route qualifies only if 100 times its count is at least the least confidence times its lead
  count. That's a whole percent from 0 to 100, and any other is refused.
- A goal that's in no sequence adds no routes, and one that's given twice counts once.
- The order of routes doesn't depend on the order of the goals.
- Asking for routes doesn't wait through the patterns that lead to no goal, or through the routes
  that barred events leave out.
- No event is barred by default. The caller's own sameness also decides what's barred.
- A barred event that's in no sequence changes nothing, and one that's given twice counts once. Their
  order doesn't matter.
- A barred event keeps its place in a sequence, so it counts toward a gap, and keeps its rank in the
  order of routes.
- By rule 9, the closed filter never drops a route for one that's left out. So with that filter,
  barring an event can bring back a shorter route.

The owner has decided these:
- One pattern or route contains another if it has its events in order, whatever the gap limit. So
  with a gap limit of 0, `a b` is dropped for `a x b` if each is in two sequences, even different ones.
- There's no smallest gap.
- The closed filter may take exponential time with a gap limit above 0, even on a funnel, and may be
  slow on copies of a very long log with no gap limit. A high least or greatest length may need a long
  search. The memory that waiting branches take is accepted too, as is rule 6's exception.
- So are the waits that README.md gives for routes, including those that a least confidence adds. No
  budget of work is wanted.
- A sameness that breaks its rules, as `==` does for NaN, is the caller's responsibility.
