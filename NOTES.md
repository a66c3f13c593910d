# Notes

## Open questions
- **What does "contains" mean for the closed filter under a gap limit?** SPEC.md says only that a
  longer pattern "contains it and has the same count". That's taken literally: the longer one has
  the shorter one's events in order, however far apart, and the two counts are equal. So with a gap
  limit of 0, `a b` is dropped for `a x b` if each is in two sequences, even though those are
  different sequences.
- **Is a smallest gap wanted too?** "Gap limits" is read as a largest gap, the only kind that
  SPEC.md goes on to describe.
- **Are the waits and the memory in README.md acceptable?** SPEC.md allows long waits and sets no
  limits, so these stand:
  - With a gap limit and events that repeat, one `next` can take exponential time to give little or
    nothing. The alternative is a budget of work for each call, which would add "not yet" to what
    `next` can return.
  - With `closed_only`, the waiting branches are compared before the first pattern, which is rule 6's
    exception. The alternative is to compare each when it's reached, and keep them all until then.
  - Memory can reach the input's size times the pattern's length. The alternative is to find each
    branch's matches again when it's reached, which is slower.
- **Should `mine_with` refuse an event that isn't the same as itself?** With `==` on floats, each
  NaN is taken as a new event, so `min_support: 1` gives `[NaN]` once for each, with a count of 1.
  README.md rules out such an `is_same`, but nothing checks. The alternative is to panic.

## Rules that must always hold
1. I get every pattern that qualifies, once, and no other.
2. A pattern's count is the number of sequences that contain it, as brute force would count them.
3. Under a gap limit any valid match counts, even when the earliest one leads nowhere.
4. I never get a pattern that is below my threshold or outside my length limits.
5. The closed filter drops a pattern exactly when a longer one within the same limits contains it
   and has the same count.
6. If I stop early, I don't pay for the patterns that I didn't ask for, beyond counting the first
   event of each waiting branch and comparing those branches with each other.

## Other rules
- The empty pattern is never returned.
- Empty sequences are accepted, and contain no pattern.
- A `min_length` above `max_length` isn't an error, and gives no patterns.
- A gap limit doesn't apply before a pattern's first event or after its last.
