// SPEC.md's rules, about the caller's own sequences and events. proved.stet claims them of all that
// a miner returns. They use none of the miner's code, and none of this is compiled.

// The number of sequences that contain a pattern.
pub spec fn count_in<T: Owned + Copy>(
  sequences: [List<T>],
  pattern: [T],
  max_gap: Int?,
  is_same: fn(T, T) -> Bool,
) -> Int {
  sequences.count(events => is_in(events, pattern, max_gap, is_same))
}

// Whether there's any valid match of a pattern in the events.
pub spec fn is_in<T: Owned + Copy>(
  events: [T],
  pattern: [T],
  max_gap: Int?,
  is_same: fn(T, T) -> Bool,
) -> Bool {
  any at in 0..events.size { matches_at(events, pattern, at, max_gap, is_same) }
}

// Whether the pattern's first event is at this position, and the others match from a later one that
// doesn't skip too many.
pub spec fn matches_at<T: Owned + Copy>(
  events: [T],
  pattern: [T],
  at: Int,
  max_gap: Int?,
  is_same: fn(T, T) -> Bool,
) -> Bool {
  decreases pattern.size

  if pattern.size == 0 or not 0 <= at < events.size or not is_same(events[at], pattern[0]) {
    return false
  }

  pattern.size == 1 or any next in at + 1..events.size {
    is_at_most(next - at - 1, max_gap) and matches_at(events, pattern[1..], next, max_gap, is_same)
  }
}

pub spec fn is_at_most(number: Int, limit: Int?) -> Bool {
  if limit is some(most) { number <= most } else { true }
}
