// What the scripts in this folder share. It has no `main`, so it isn't run.
//
// A script here is built like a user's program, and runs the miner on the largest inputs, which
// would be too slow for the tests in tests/. `stet test --scripts` runs them.
import random
import seqminer { Options, Pattern, mine }
import /tests/plain_miner { mine_plainly }

pub data Wrong { what: Text }

pub fn expect_true(holds: Bool, what: Str) {
  if not holds { fail Wrong { what } }
}

pub fn random_sequences() -> List<List<Int>> {
  var rng = random.new(1)
  List.filled_by(
    100_000,
    _ => List.filled_by(1 + rng.below(39), _ => rng.below(1 + rng.below(200))),
  )
}

// Returns the miner's patterns, once it has compared them all with the plain miner's, and recounted
// a sample.
pub fn mine_and_recount(sequences: [List<Int>], options: Options) -> List<Pattern<Int>> {
  found = mine(sequences, options).list()
  expect_true(found == mine_plainly(sequences, options), "the patterns for {options}")
  expect_true(found.size >= 100, "too few patterns for {options}")
  expect_true(
    Set.of(found.map(pattern => pattern.events)).size == found.size,
    "a repeat for {options}",
  )
  for i in 0..20 {
    pattern = found[i * found.size / 20]
    count = recount(sequences, pattern.events, options)
    expect_true(count == pattern.count, "the count of {pattern.events} for {options}")
  }

  found
}

fn recount(sequences: [List<Int>], pattern: [Int], options: Options) -> Int {
  sequences.count(
    events => matches(events, pattern, 0, events.size, options.max_gap else events.size)
  )
}

// Whether the pattern matches with its first event somewhere in start..end.
// allow(deep-input): it goes one level deeper for each event of a pattern, and these have at most 39.
fn matches(events: [Int], pattern: [Int], start: Int, end: Int, max_gap: Int) -> Bool {
  decreases pattern.size

  if pattern.is_empty() { return true }
  for at in start..min(end, events.size) {
    if events[at] == pattern[0]
        and matches(events, pattern[1..], at + 1, at + max_gap + 2, max_gap) {
      return true
    }
  }

  false
}
