// A pattern grows along a run one event at a time. If each of those steps read the rest of the run,
// or all that follows it, these would run out of time.
import seqminer { Options, Pattern, Route, mine, mine_routes }
import ./helpers { closed, steps }

const stop = 0
const size = 60_000

fn ticks(count: Size) -> List<Int> { List.filled(count, 1) }

test "copies of a log with long runs have just that closed pattern and route" {
  log = each(ticks(size), [2] + ticks(size), ticks(size / 2) + List.filled(size / 2, 2)) + [stop]
  options = Options {
    ..closed,
    max_gap: each(none, some(0), some(2)),
    max_length: each(none, some(2 * size)),
  }

  expect mine([log, log], options).list() == [Pattern { events: log, count: 2 }]
  expect mine_routes([log, log, log[..log.size - 1]], [stop], options, 66).list()
    == [Route { events: log, count: 2, lead_count: 3 }]
}

test "runs of different lengths each close a pattern" {
  logs = [size / 2, size, 2 * size].map(count => ticks(count) + [stop])
  expect mine(logs, Options { ..closed, max_gap: each(none, some(0), some(2)) }).list()
    == [Pattern { events: logs[1], count: 2 }, Pattern { events: logs[0], count: 3 }]
}

test "a least length is reached along a run without the closed filter" {
  log = ticks(size) + [stop]
  options = Options { min_support: 2, min_length: size, max_gap: each(none, some(0)) }
  expect mine([log, log], options).map(pattern => pattern.events) == [ticks(size), log, log[1..]]
}

test "a run costs little if rare events break it up" {
  logs = [-1, -2].map(own => List.filled(20, ticks(size / 20)).join([own]))
  expect mine(logs, Options { ..closed, max_gap: each(none, some(1)) }).list()
    == [Pattern { events: ticks(size), count: 2 }]
}

test "a run costs little between many other events" {
  shared = steps(300, first: 1000) + ticks(size) + steps(300, first: 2000) + [stop]
  logs = [10_000, 20_000].map(own => steps(5000, first: own) + shared + steps(5000, first: own))
  expect mine(logs, closed).list() == [Pattern { events: shared, count: 2 }]
  expect mine_routes(logs, [stop], closed).list()
    == [Route { events: shared, count: 2, lead_count: 2 }]
}

test "a run costs little if few of the logs go on after it" {
  log = ticks(20_000) + [stop]
  logs = [log, log] + List.filled(130, ticks(20_000))
  expect mine(logs, Options { ..closed, max_gap: each(none, some(0)) }).list()
    == [Pattern { events: ticks(20_000), count: 132 }, Pattern { events: log, count: 2 }]
}

test "two logs of 100,000 heartbeats have one closed pattern" {
  log = ticks(100_000) + [stop]
  expect mine([log, log], Options { ..closed, max_gap: each(none, some(0)) }).list()
    == [Pattern { events: log, count: 2 }]
}

test "they have one closed route" {
  log = ticks(100_000) + [stop]
  expect mine_routes([log, log], [stop], closed).list()
    == [Route { events: log, count: 2, lead_count: 2 }]
}

test "an alarm that repeats in the first log isn't tried as a detour each time" {
  logs: List<List<Int>> = [List.filled(60_000, 0) + [1]] + List.filled(60_000, [0, 1]) + [[1, 0]]
  expect mine(logs, closed).list() == [
    Pattern { events: [0], count: 60_002 },
    Pattern { events: [0, 1], count: 60_001 },
    Pattern { events: [1], count: 60_002 },
  ]
}

test "a long stretch of one sequence isn't searched again for each event after it" {
  filler = each(-1, -2)
  max_gap = each(none, some(Int.max_value()))
  (kinds, copies) = each((2, 50_000), (1000, 1))
  events = steps(kinds, first: 0)

  // The filler -1 is frequent, and -2 is rare. The last sequence spoils every detour.
  sequences = [List.filled(1_000_000, filler) + events]
    + List.filled(copies, [-1] + events)
    + [events.reversed() + [-1]]
  options = Options { ..closed, min_support: copies + 2, max_gap }
  first = if filler == -1 { -1 } else { 0 }
  expect mine(sequences, options).get(0) == Pattern { events: [first], count: copies + 2 }
}
