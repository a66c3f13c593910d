// Runs the miner at sizes that brute force can't reach. It compares all that it finds with the
// plain miner's answer, and recounts a sample.
import random
import seqminer { Options, Pattern, Route, mine, mine_routes }
import /tests/plain_miner { mine_plainly, mine_routes_plainly }

// Whether the pattern matches with its first event somewhere in start..end.
// allow(deep-input): it goes one level deeper for each event of a pattern, and these have at most 39.
fn matches(events: [Int], pattern: [Int], start: Int, end: Int, max_gap: Int) -> Bool {
  decreases pattern.size

  if pattern.is_empty() { return true }
  for at in start..min(end, events.size) {
    if events[at] == pattern[0]
        and matches(events, pattern[1..], at + 1, at + max_gap + 2, max_gap) {
      return true
    }
  }

  false
}

fn recount(sequences: [List<Int>], pattern: [Int], options: Options) -> Int {
  sequences.count(
    events => matches(events, pattern, 0, events.size, options.max_gap else events.size)
  )
}

pub data Wrong { what: Text }

pub fn expect_true(holds: Bool, what: Str) {
  if not holds { fail Wrong { what } }
}

fn mine_and_recount(sequences: [List<Int>], options: Options) -> List<Pattern<Int>> {
  found = mine(sequences, options).list()
  expect_true(found == mine_plainly(sequences, options), "the patterns for {options}")
  expect_true(found.size >= 100, "too few patterns for {options}")
  expect_true(
    Set.of(found.map(pattern => pattern.events)).size == found.size,
    "a repeat for {options}",
  )
  for i in 0..20 {
    pattern = found[i * found.size / 20]
    count = recount(sequences, pattern.events, options)
    expect_true(count == pattern.count, "the count of {pattern.events} for {options}")
  }

  found
}

fn random_sequences() -> List<List<Int>> {
  var rng = random.new(1)
  List.filled_by(
    100_000,
    _ => List.filled_by(1 + rng.below(39), _ => rng.below(1 + rng.below(200))),
  )
}

fn many_sequences() {
  sequences = random_sequences()
  for closed_only in [false, true] {
    _ = mine_and_recount(sequences, Options { min_support: 3000, closed_only })
    _ = mine_and_recount(sequences, Options { min_support: 1500, max_gap: 2, closed_only })
  }
}

// In random sequences every frequent pattern is closed. So this puts a route in one sequence of
// every ten, and leaves a step out of just the last of those.
fn many_sequences_with_a_route() {
  var sequences = random_sequences()
  for i in 0..sequences.size by 10 {
    route: List<Int> = if i < 99_990 { [-1, -2, -3, -4] } else { [-1, -3, -4] }
    middle = sequences[i].size / 2
    sequences[i] = sequences[i][..middle] + route + sequences[i][middle..]
  }

  for max_gap in [none, some(1)] {
    found = mine_and_recount(sequences, Options { min_support: 4000, max_gap, closed_only: true })
    expect_true(
      found.filter(pattern => pattern.events.all(event => event < 0)) == [
        Pattern { events: [-1, -2, -3, -4], count: 9999 },
        Pattern { events: [-1, -3, -4], count: 10_000 },
      ],
      "the closed parts of the route",
    )
  }
}

fn one_long_pattern() {
  events = List.filled_by(200_000, i => i)
  found = mine([events, events], Options { min_support: 2, max_gap: 1, closed_only: true }).list()
  expect_true(found == [Pattern { events, count: 2 }], "a pattern of 200,000 events")
}

fn routes_in_many_sequences() {
  sequences = random_sequences()
  for options in [
    Options { min_support: 3000 },
    Options { min_support: 1500, max_gap: 2, closed_only: true },
  ] {
    found = mine_routes(sequences, [0, 3, 7], options, 5).list()
    expect_true(
      found == mine_routes_plainly(sequences, [0, 3, 7], options, 5),
      "the routes for {options}",
    )
    expect_true(found.size >= 30, "too few routes for {options}")
  }
}

fn one_long_route() {
  events = List.filled_by(200_000, i => i)
  options = Options { min_support: 2, max_gap: 1, closed_only: true }
  found = mine_routes([events, events, events[..199_999]], [199_999], options, 66).list()
  expect_true(found == [Route { events, count: 2, lead_count: 3 }], "a route of 200,000 events")
}

fn main() {
  many_sequences()
  many_sequences_with_a_route()
  one_long_pattern()
  routes_in_many_sequences()
  one_long_route()
}
