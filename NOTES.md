# Notes

## Open questions
- **What does "contains" mean for the closed filter under a gap limit?** SPEC.md says only that a
  longer pattern "contains it and has the same count". That's taken literally: the longer one has
  the shorter one's events in order, however far apart, and the two counts are equal. So with a gap
  limit of 0, `a b` is dropped for `a x b` if each is in two sequences, even though those are
  different sequences.
- **Is a smallest gap wanted too?** "Gap limits" is read as a largest gap, the only kind that
  SPEC.md goes on to describe.

## Rules that must always hold
1. I get every pattern that qualifies, once, and no other.
2. A pattern's count is the number of sequences that contain it, as brute force would count them.
3. Under a gap limit any valid match counts, even when the earliest one leads nowhere.
4. I never get a pattern that is below my threshold or outside my length limits.
5. The closed filter drops a pattern exactly when a longer one within the same limits contains it
   and has the same count.
6. If I stop early, I don't pay for the patterns that I didn't ask for.

## Other rules
- The empty pattern is never returned.
- Empty sequences are accepted, and contain no pattern.
- A `min_length` above `max_length` isn't an error, and gives no patterns.
- A gap limit doesn't apply before a pattern's first event or after its last.
