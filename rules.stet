// SPEC.md's rules, about the caller's own sequences and events. proved.stet claims them of all that
// a miner returns. They use none of the miner's code, and none of this is compiled.
import ./search/meaning { comes_before }
import ./search/numbering { first_appearances }
import ./seqminer { Options, Pattern }
import ./translation { numbers_of }

// Stands for any list of events in an `every` or an `any`, with no limit on its size.
pub spec data AnyEvents<T: Owned + Copy> { events: List<T> }

// Whether `all` is what a miner should return.
pub spec fn is_the_answer<T: Owned + Copy>(
  all: [Pattern<T>],
  sequences: [List<T>],
  options: Options,
  is_same: fn(T, T) -> Bool,
) -> Bool {
  are_right(all, sequences, options, is_same)
    and are_complete(all, sequences, options, is_same)
    and are_distinct(all, is_same)
    and are_in_order(all, first_appearances(sequences, is_same), is_same)
}

// Each pattern qualifies, and has its exact count.
pub spec fn are_right<T: Owned + Copy>(
  all: [Pattern<T>],
  sequences: [List<T>],
  options: Options,
  is_same: fn(T, T) -> Bool,
) -> Bool {
  every found in all {
    qualifies(sequences, options, found.events, is_same)
      and found.count == count_in(sequences, found.events, options.max_gap, is_same)
  }
}

// No pattern that qualifies is missing.
pub spec fn are_complete<T: Owned + Copy>(
  all: [Pattern<T>],
  sequences: [List<T>],
  options: Options,
  is_same: fn(T, T) -> Bool,
) -> Bool {
  every pattern: AnyEvents<T> {
    if qualifies(sequences, options, pattern.events, is_same) {
      any found in all { are_same(found.events, pattern.events, is_same) }
    }
  }
}

// None comes twice.
pub spec fn are_distinct<T: Owned + Copy>(all: [Pattern<T>], is_same: fn(T, T) -> Bool) -> Bool {
  every j in 0..all.size {
    every i in 0..j { not are_same(all[i].events, all[j].events, is_same) }
  }
}

// They're made of the alphabet's own events, and are in its dictionary order.
pub spec fn are_in_order<T: Owned + Copy>(
  all: [Pattern<T>],
  alphabet: [T],
  is_same: fn(T, T) -> Bool,
) -> Bool {
  (every found in all {
    every event in found.events {
      any known in alphabet { identical(known, event) }
    }
  })
    and every j in 0..all.size {
      every i in 0..j {
        comes_before(
          numbers_of(alphabet, all[i].events, is_same),
          numbers_of(alphabet, all[j].events, is_same),
        )
      }
    }
}

// Whether the options ask for a pattern.
pub spec fn qualifies<T: Owned + Copy>(
  sequences: [List<T>],
  options: Options,
  pattern: [T],
  is_same: fn(T, T) -> Bool,
) -> Bool {
  pattern.size >= options.min_length
    and is_at_most(pattern.size, options.max_length)
    and count_in(sequences, pattern, options.max_gap, is_same) >= options.min_support
    and not (options.closed_only
      and any longer: AnyEvents<T> { absorbs(sequences, options, longer.events, pattern, is_same) })
}

// Whether a longer pattern within the same limits contains this one, and has the same count.
pub spec fn absorbs<T: Owned + Copy>(
  sequences: [List<T>],
  options: Options,
  longer: [T],
  pattern: [T],
  is_same: fn(T, T) -> Bool,
) -> Bool {
  longer.size > pattern.size
    and is_at_most(longer.size, options.max_length)
    and is_in(longer, pattern, none, is_same)
    and count_in(sequences, longer, options.max_gap, is_same)
      == count_in(sequences, pattern, options.max_gap, is_same)
}

// The number of sequences that contain a pattern.
pub spec fn count_in<T: Owned + Copy>(
  sequences: [List<T>],
  pattern: [T],
  max_gap: Int?,
  is_same: fn(T, T) -> Bool,
) -> Int {
  sequences.count(events => is_in(events, pattern, max_gap, is_same))
}

// Whether there's any valid match of a pattern in the events.
pub spec fn is_in<T: Owned + Copy>(
  events: [T],
  pattern: [T],
  max_gap: Int?,
  is_same: fn(T, T) -> Bool,
) -> Bool {
  any at in 0..events.size { matches_at(events, pattern, at, max_gap, is_same) }
}

// Whether the pattern's first event is at this position, and the others match from a later one that
// doesn't skip too many.
pub spec fn matches_at<T: Owned + Copy>(
  events: [T],
  pattern: [T],
  at: Int,
  max_gap: Int?,
  is_same: fn(T, T) -> Bool,
) -> Bool {
  decreases pattern.size

  if pattern.size == 0 or not 0 <= at < events.size or not is_same(events[at], pattern[0]) {
    return false
  }

  pattern.size == 1 or any next in at + 1..events.size {
    is_at_most(next - at - 1, max_gap) and matches_at(events, pattern[1..], next, max_gap, is_same)
  }
}

pub spec fn is_at_most(number: Int, limit: Int?) -> Bool {
  if limit is some(most) { number <= most } else { true }
}

pub spec fn are_same<T: Owned + Copy>(first: [T], second: [T], is_same: fn(T, T) -> Bool) -> Bool {
  first.size == second.size and every i, event in first { is_same(event, second[i]) }
}
