// Runs the miner at sizes that brute force can't reach, and recounts a sample of what it finds.
import random
import seqminer { Options, Pattern, mine }

// Whether the pattern matches with its first event somewhere in start..end.
// allow(deep-input): it goes one level deeper for each event of a pattern, and these have at most 39.
fn matches(events: [Int], pattern: [Int], start: Int, end: Int, max_gap: Int) -> Bool {
  decreases pattern.size

  if pattern.is_empty() { return true }
  for at in start..min(end, events.size) {
    if events[at] == pattern[0]
        and matches(events, pattern[1..], at + 1, at + max_gap + 2, max_gap) {
      return true
    }
  }

  false
}

data Wrong { what: Text }

fn expect_true(holds: Bool, what: Str) {
  if not holds { fail Wrong { what } }
}

fn mine_and_recount(sequences: [List<Int>], options: Options) {
  found = mine(sequences, options).list()
  expect_true(found.size >= 100, "too few patterns for {options}")
  expect_true(
    Set.of(found.map(pattern => pattern.events)).size == found.size,
    "a repeat for {options}",
  )
  for i in 0..20 {
    pattern = found[i * found.size / 20]
    count = sequences.count(
      events => matches(events, pattern.events, 0, events.size, options.max_gap else events.size)
    )
    expect_true(count == pattern.count, "the count of {pattern.events} for {options}")
  }
}

fn many_sequences() {
  var rng = random.new(1)
  sequences = List.filled_by(
    100_000,
    _ => List.filled_by(1 + rng.below(39), _ => rng.below(1 + rng.below(200))),
  )
  for closed_only in [false, true] {
    mine_and_recount(sequences, Options { min_support: 3000, closed_only })
    mine_and_recount(sequences, Options { min_support: 1500, max_gap: 2, closed_only })
  }
}

fn one_long_pattern() {
  events = List.filled_by(200_000, i => i)
  found = mine([events, events], Options { min_support: 2, max_gap: 1, closed_only: true }).list()
  expect_true(found == [Pattern { events, count: 2 }], "a pattern of 200,000 events")
}

fn main() {
  many_sequences()
  one_long_pattern()
}
