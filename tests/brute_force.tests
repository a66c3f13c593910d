// A model that's written from SPEC.md and shares no code with the miner. It tries every way to
// choose positions in every sequence.
import random
import seqminer { Options, Pattern, Percent, Route, mine, mine_routes, mine_routes_with, mine_with }
import ./plain_miner { mine_plainly }

// Returns every nonempty choice of positions below `size`, each in rising order.
fn choices(size: Int) -> List<List<Int>> {
  var all = List<List<Int>>()
  for position in 0..size {
    longer = all.map(choice => choice + [position])
    all.push([position])
    all.extend(longer)
  }

  all
}

fn is_within_limits(choice: [Int], options: Options) -> Bool {
  if options.max_length is some(limit) and choice.size > limit { return false }
  if options.max_gap is some(limit) {
    for i in 1..choice.size {
      skipped = choice[i] - choice[i - 1] - 1
      if skipped > limit { return false }
    }
  }

  choice.size >= options.min_length
}

fn brute_force(sequences: [List<Int>], options: Options) -> List<Pattern<Int>> {
  var counts = Map<List<Int>, Int>()
  for sequence in sequences {
    matches = choices(sequence.size).filter(choice => is_within_limits(choice, options))
    for events in Set.of(matches.map(choice => choice.map(position => sequence[position]))) {
      counts.increment(events)
    }
  }

  frequent = counts
    .map((events, count) => Pattern { events, count })
    .filter(pattern => pattern.count >= options.min_support)

  if not options.closed_only { return frequent }
  frequent.filter(pattern => not frequent.any(other => absorbs(other, pattern)))
}

fn absorbs(longer: Pattern<Int>, shorter: Pattern<Int>) -> Bool {
  longer.count == shorter.count
    and longer.events.size > shorter.events.size
    and contains(longer.events, shorter.events)
}

fn contains(whole: [Int], part: [Int]) -> Bool {
  var found = 0
  for event in whole {
    if found < part.size and part[found] == event { found += 1 }
  }

  found == part.size
}

// This compares lists, so it also catches a pattern that's repeated or out of order.
fn expect_agreement(sequences: [List<Int>], options: Options) {
  all_events = sequences.flat_map(events => events)
  expected = brute_force(sequences, options).sorted_by(
    pattern => pattern.events.map(event => all_events.find(event) else panic("unknown event"))
  )

  expect mine(sequences, options).list() == expected
  expect mine_with(sequences, options, (a, b) => a == b).list() == expected

  // The model that judges the larger inputs is itself judged here.
  expect mine_plainly(sequences, options) == expected
}

// Returns every sequence of 0s and 1s that has at most `max_size` events.
fn binary_sequences(max_size: Int) -> List<List<Int>> {
  var all = List<List<Int>>()
  for size in 0..=max_size {
    for bits in 0..(1 << size) { all.push(List.filled_by(size, i => (bits >> i) & 1)) }
  }

  all
}

test "every pair of short sequences agrees with brute force" {
  options = Options {
    min_support: each(1, 2),
    max_length: each(none, some(2), some(3)),
    max_gap: each(none, some(0), some(1)),
    closed_only: each(false, true),
  }

  sequences = binary_sequences(4)
  for first in sequences {
    for second in sequences { expect_agreement([first, second], options) }
  }
}

// Some of the sequences are near copies of others, so that long patterns recur and counts tie.
fn random_sequences(edit rng: random.Rng) -> List<List<Int>> {
  event_count = 1 + rng.below(5)
  var sequences = List<List<Int>>()
  for _ in 0..rng.below(8) {
    var events = List.filled_by(rng.below(8), _ => rng.below(event_count))
    if rng.below(2) == 0 and rng.choice(sequences) is some(original) {
      events = original.filter(_ => rng.below(8) > 0).first_items(7)
      if rng.below(2) == 0 {
        events.insert(rng.below(events.size + 1), rng.below(event_count))
      }
    }

    sequences.push(events)
  }

  sequences
}

fn random_options(edit rng: random.Rng) -> Options {
  Options {
    min_support: 1 + rng.below(3),
    min_length: if rng.below(2) == 0 { 1 } else { 1 + rng.below(4) },
    max_length: if rng.below(2) == 0 { none } else { 1 + rng.below(8) },
    max_gap: if rng.below(3) == 0 { none } else { rng.below(4) },
    closed_only: rng.below(3) > 0,
  }
}

test "random sequences agree with brute force" (seed: u64) {
  var rng = random.new(seed)
  for _ in 0..10 {
    expect_agreement(random_sequences(edit rng), random_options(edit rng))
  }
}

// Generated options also reach the ends of their ranges.
test "any options agree with brute force" (seed: u64, options: Options) {
  var rng = random.new(seed)
  expect_agreement(random_sequences(edit rng), options)
}

fn brute_force_routes(
  sequences: [List<Int>],
  goals: [Int],
  options: Options,
  percent: Percent,
  barred: [Int],
) -> List<Route<Int>> {
  counts = Map.of(
    brute_force(sequences, Options { min_support: 1, max_gap: options.max_gap }),
    pattern => (pattern.events, pattern.count),
  )

  var routes = List<Route<Int>>()
  for Pattern { events, count } in brute_force(sequences, Options {
    ..options,
    closed_only: false,
  }) {
    if events.size >= 2 and goals.has(events[events.size - 1]) {
      routes.push(Route { events, count, lead_count: counts[events[..events.size - 1]] })
    }
  }

  routes.retain(route => 100 * route.count >= percent * route.lead_count)
  routes.retain(route => not barred.any(event => route.events[..route.events.size - 1].has(event)))
  if not options.closed_only { return routes }
  routes.filter(route => not routes.any(other => absorbs_route(other, route)))
}

fn absorbs_route(longer: Route<Int>, shorter: Route<Int>) -> Bool {
  longer.count == shorter.count
    and longer.events.size > shorter.events.size
    and longer.events.last() == shorter.events.last()
    and contains(longer.events, shorter.events)
}

fn expect_same_routes(
  sequences: [List<Int>],
  goals: [Int],
  options: Options,
  percent: Percent,
  barred: [Int] = [],
) {
  all_events = sequences.flat_map(events => events)
  expected = brute_force_routes(sequences, goals, options, percent, barred).sorted_by(
    route => route.events.reversed()
      .map(event => all_events.find(event) else panic("unknown event"))
  )

  expect mine_routes(sequences, goals, options, percent, barred).list() == expected
  expect mine_routes_with(sequences, goals, options, (a, b) => a == b, percent, barred).list()
    == expected
}

// There may be none, or one twice, or one that's in no sequence.
fn random_goals(edit rng: random.Rng) -> List<Int> {
  List.filled_by(rng.below(5), _ => rng.below(1 + rng.below(6)))
}

test "the routes of every pair of short sequences agree with brute force" {
  options = Options {
    min_support: each(1, 2),
    max_length: each(none, some(3)),
    max_gap: each(none, some(0), some(1)),
    closed_only: each(false, true),
  }

  percent = each(0, 51)
  sequences = binary_sequences(4)
  for first in sequences {
    for second in sequences { expect_same_routes([first, second], [0], options, percent) }
  }
}

test "the routes of random sequences agree with brute force" (seed: u64) {
  var rng = random.new(seed)
  for _ in 0..10 {
    (sequences, goals) = (random_sequences(edit rng), random_goals(edit rng))
    options = random_options(edit rng)
    for percent in [0, rng.below(101)] { expect_same_routes(sequences, goals, options, percent) }
  }
}

test "routes under any options agree with brute force" (
  seed: u64,
  options: Options,
  percent: Percent,
) {
  var rng = random.new(seed)
  expect_same_routes(random_sequences(edit rng), random_goals(edit rng), options, percent)
}

// The copies without the goal have stray events, which can put a short lead's events too far apart
// and leave a longer one's close enough.
test "routes whose longer forms have commoner leads agree with brute force" (seed: u64) {
  var rng = random.new(seed)
  goal = 0
  lead = List.filled_by(3 + rng.below(3), _ => rng.below(8))
  var sequences = List.filled_by(1 + rng.below(3), _ => lead.filter(_ => rng.below(8) > 0) + [goal])
  for _ in 0..1 + rng.below(4) {
    var events = lead.filter(_ => rng.below(8) > 0)
    for _ in 0..rng.below(4) { events.insert(rng.below(events.size + 1), -1) }
    sequences.push(events)
  }

  options = Options { ..random_options(edit rng), max_gap: rng.below(3), closed_only: true }
  barred = rng.below(8)
  for percent in [30, 50, 60, 100] {
    expect_same_routes(sequences, [goal], options, percent)
    expect_same_routes(sequences, [goal], options, percent, [barred])
  }
}

test "the routes of every pair of short sequences agree with brute force if an event is barred" {
  options = Options {
    min_support: each(1, 2),
    max_gap: each(none, some(0), some(1)),
    closed_only: each(false, true),
  }

  barred = each(0, 1)
  sequences = binary_sequences(4)
  for first in sequences {
    for second in sequences {
      expect_same_routes([first, second], [0, 1], options, 0, [barred])
    }
  }
}

test "the routes of random sequences agree with brute force if events are barred" (seed: u64) {
  var rng = random.new(seed)
  for _ in 0..10 {
    (sequences, goals) = (random_sequences(edit rng), random_goals(edit rng))
    options = random_options(edit rng)

    // One may be a goal, or be given twice, or be in no sequence.
    barred = List.filled_by(1 + rng.below(3), _ => rng.below(6))
    for percent in [0, rng.below(101)] {
      expect_same_routes(sequences, goals, options, percent, barred)
    }
  }
}
