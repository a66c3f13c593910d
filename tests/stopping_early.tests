// Each input has far too many patterns to list, so a miner that searched ahead would run into the
// test's limit on steps.
import seqminer { Miner, Options, Pattern, Route, mine, mine_routes, mine_with }
import ./helpers { each_lacking_a_step, steps, twice }
import ./route_cases { listed, sequences_of }

fn first_patterns(take miner: Miner<Int>, count: Size) -> List<Pattern<Int>> {
  List.filled_by(count, _ => miner.next() else panic("the miner ran out of patterns"))
}

test "the first patterns come at once under any limits, even if only closed ones are wanted" {
  options = Options {
    min_support: each(1, 10),
    min_length: each(1, 30),
    max_length: each(none, some(40)),
    max_gap: each(none, some(1), some(5)),
    closed_only: each(false, true),
  }

  // One sequence has all of 80 events, and each of the others lacks a different one. So each event
  // that's added to a pattern lowers its count, and every pattern is closed.
  all = steps(80, first: 0)
  sequences = [all] + each_lacking_a_step(all)
  expected = List.filled_by(3, i => {
    events = steps(options.min_length + i, first: 0)
    Pattern { events, count: sequences.size - events.size }
  })

  expect first_patterns(mine(sequences, options), 3) == expected
  expect first_patterns(mine_with(sequences, options, (a, b) => a == b), 3) == expected
}

test "the first of a billion runs of adjacent events come at once" {
  events = steps(50_000, first: 0)
  options = Options {
    min_support: 2,
    min_length: each(1, 30),
    max_length: each(none, some(25_000)),
    max_gap: 0,
  }

  expect first_patterns(mine([events, events], options), 2)
    == [0, 1].map(i => Pattern { events: steps(options.min_length + i, first: 0), count: 2 })
}

test "the first closed pattern comes at once when the length limit is what closes it" {
  events = steps(200, first: 0)
  options = Options {
    min_support: 2,
    max_length: 30,
    max_gap: each(none, some(0), some(3)),
    closed_only: true,
  }

  expect first_patterns(mine([events, events], options), 1)
    == [Pattern { events: steps(30, first: 0), count: 2 }]
}

test "a miner goes on from where it stopped, and a copy of it does so separately" {
  sequences: List<List<Int>> = [[0, 1, 2, 0, 3], [1, 0, 2, 3], [0, 2, 1, 3, 3]]
  options = Options {
    min_support: each(1, 2),
    max_gap: each(none, some(1)),
    closed_only: each(false, true),
  }

  all = mine(sequences, options).list()
  var miner = mine(sequences, options)
  for i, pattern in all {
    expect (copy miner).list() == all[i..]
    expect miner.next() == pattern
  }

  expect all.size > 3 and miner.next() is none
}

test "a copy of a route miner goes on separately too" {
  var miner = mine_routes(sequences_of("1 2 9; 1 3 2 9; 1 3; 1 2"), ["9"], twice)
  expect miner.next() == Route { events: ["1", "9"], count: 2, lead_count: 4 }
  expect listed(copy miner) == "2 9 2/3, 1 2 9 2/3"
  expect listed(miner) == "2 9 2/3, 1 2 9 2/3"
}

// No event has a detour here, which mustn't take time in the cube of the size to find out.
test "the first closed pattern doesn't wait long for other events' detours" {
  (max_gap, size) = each((none, 3000), (some(1), 100_000))
  events = steps(size, first: 0)
  options = Options { min_support: 2, max_gap, closed_only: true }
  expect first_patterns(mine([events, events.reversed()], options), 1)
    == [Pattern { events: [0], count: 2 }]
}

test "the first routes come at once under any limits, even if only closed ones are wanted" {
  options = Options {
    min_support: each(1, 10),
    min_length: each(2, 30),
    max_length: each(none, some(40)),
    max_gap: each(none, some(1), some(5)),
    closed_only: each(false, true),
  }

  // The first sequences set the events' ranks. The others count down to the goal, 0, and all but
  // one of those lack a different event, so that every route is closed.
  all = steps(80, first: 0).reversed()
  ranking: List<List<Int>> = List.filled_by(80, event => [event])
  sequences = ranking + [all] + each_lacking_a_step(all)
  var miner = mine_routes(sequences, [0], options, each(0, 90))
  for size in options.min_length..options.min_length + 3 {
    expect miner.next() == Route {
      events: steps(size, first: 0).reversed(),
      count: 81 - size,
      lead_count: if size == 2 { 81 } else { 82 - size },
    }
  }
}

test "the first routes come at once, though too many to list are left out before them" {
  options = Options {
    min_support: each(1, 10),
    min_length: each(2, 30),
    max_gap: each(none, some(60)),
    closed_only: each(false, true),
  }

  // These are like the sequences above, but with barred events before the goal, which rank first.
  barred = List.filled_by(40, i => -1 - i)
  all = steps(79).reversed() + barred + [0]
  ranking: List<List<Int>> = (barred + steps(80, first: 0)).map(event => [event])
  near_copies = each_lacking_a_step(all).filter(way => barred.all(event => way.has(event)))
  sequences = ranking + [all] + near_copies.reversed()
  var miner = mine_routes(sequences, [0], options, each(0, 90), barred)
  for size in options.min_length..options.min_length + 3 {
    expect miner.next() == Route {
      events: steps(size, first: 0).reversed(),
      count: 81 - size,
      lead_count: if size == 2 { 81 } else { 82 - size },
    }
  }
}

test "the first of 2^200 patterns come at once" {
  events = steps(200, first: 0)
  expect mine([events, events], Options { min_support: 2 }).get(2)
    == Pattern { events: [0, 1, 2], count: 2 }
}
