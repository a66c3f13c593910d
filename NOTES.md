# Notes

## Rules that must always hold
1. I get every pattern or route that qualifies, once, and no other. So I never get one that's below my
   threshold or outside my length limits.
2. A count or a lead count is the number of all my sequences that contain the pattern, route or lead,
   as brute force would count them. Under a gap limit any valid match counts, even when the earliest
   one leads nowhere. Barring events changes neither count.
3. The closed filter drops a pattern exactly when a longer one within the same limits contains it and
   has the same count. For a route, those limits include its goal, the least confidence and the barred
   events. So it never drops a route unless I get a longer one to the same goal that contains it and
   has the same count.
4. I never get a route with a barred event in its lead.
5. If I stop early, I don't pay for the patterns that I didn't ask for, beyond counting the first event
   of each waiting branch and comparing those branches with each other. The closed filter's catalog is
   allowed, as part of judging the patterns that I did ask for: under a gap limit, once the filter has
   cost several readings of the input, it lists patterns ahead, which can about double my wait.

## Other rules
- The empty pattern is never returned.
- Empty sequences are accepted, and contain no pattern.
- A `min_length` above `max_length` isn't an error, and gives no patterns.
- A gap limit doesn't apply before a pattern's first event or after its last. There's no smallest gap.
- The longer pattern that the closed filter finds needn't be in the same sequences. With a gap limit of
  0, `a b` is dropped for `a x b` if each is in two sequences, even different ones.
- A sameness that breaks its rules, as `==` does for NaN, is the caller's responsibility.
- The owner accepts the waits and the memory that README.md describes, and wants no budget of work.
