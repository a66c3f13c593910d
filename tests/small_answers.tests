// Cases that were worked out by hand, where the answer is small but a search can be huge.
import seqminer { Options, Pattern, Route, mine, mine_routes }
import ./helpers { closed, each_lacking_a_step, steps }

// Two visits take all the steps. Each of the others skips a different one, and leaves after the
// next.
fn skips(count: Size) -> List<List<Int>> {
  [steps(count), steps(count)] + List.filled_by(count - 1, i => steps(i) + [i + 2])
}

test "a funnel of five steps has seven closed patterns" {
  expect mine(skips(5), closed).map(pattern => "{pattern.events} {pattern.count}").join(", ")
    == "[1] 5, [1, 2] 4, [1, 2, 3, 4, 5] 2, [1, 2, 3, 5] 3, [1, 2, 4] 3, [1, 3] 4, [2] 5"
}

test "a funnel of 40 steps has 77" {
  found = mine(skips(40), closed).list()
  expect found.size == 77 and found.has(Pattern { events: steps(40), count: 2 })
  expect found.first() == Pattern { events: [1], count: 40 }
  expect found.last() == Pattern { events: [2], count: 40 }
}

test "a funnel of 1,480 visits has 54" {
  var visits = List<List<Int>>()
  for k in 1..=30 {
    visits.grow_by(40, steps(k))
    if k <= 28 { visits.grow_by(10, steps(k) + [k + 2]) }
  }

  found = mine(visits, Options { ..closed, min_support: 100 }).list()
  expect found.size == 54 and found.has(Pattern { events: [1], count: 1480 })
  expect found.has(Pattern { events: [1, 2], count: 1430 })
  expect found.has(Pattern { events: [1, 3], count: 1390 })
  expect found.max_by(pattern => pattern.events.size) == Pattern { events: steps(28), count: 130 }
}

test "a funnel that's reversed has its patterns as routes" {
  buy = 0
  found = mine_routes(skips(40).map(visit => visit.reversed() + [buy]), [buy], closed).list()
  expect found.size == 77 and found.has(Route { events: [1, buy], count: 40, lead_count: 40 })
  expect found.has(Route { events: steps(40).reversed() + [buy], count: 2, lead_count: 2 })
  expect found.map(route => (route.events, route.count)).sorted()
    == mine(skips(40), closed)
      .map(pattern => (pattern.events.reversed() + [buy], pattern.count))
      .sorted()
}

fn alarm_logs() -> List<List<Int>> {
  var x = 1
  List.filled_by(20, _ => List.filled_by(10_000, _ => {
    x = 48271 * x % 2147483647
    x % 100
  }))
}

test "the closed filter drops four patterns of adjacent alarms from 20 long logs" {
  logs = alarm_logs()
  expect logs[0][..4] == [71, 94, 86, 37]

  options = Options { ..closed, min_support: 10, max_gap: 0, max_length: each(none, some(3)) }
  found = mine(logs, options).list()
  expect found.size == 9363 and found.count(pattern => pattern.events.size == 1) == 96
  expect found == mine(logs, Options { ..options, closed_only: false })
    .filter(pattern => pattern.events.size == 2 or not [0, 12, 18, 54].has(pattern.events[0]))
}

test "it leaves just the pairs if they may skip one alarm" {
  found = mine(alarm_logs(), Options { ..closed, min_support: 10, max_gap: 1 }).list()
  expect found.size == 10_000 and found.all(pattern => pattern.events.size == 2)
}

test "barred ticks don't make a route long enough" {
  (tick, stop) = (-1, 0)
  ways = [steps(40)] + each_lacking_a_step(steps(40))
  logs = ways.map(way => List.filled(40, tick) + way + [stop])
  options = Options { min_support: 2, min_length: 42 }
  expect mine_routes(logs, [stop], options, barred: [tick]).count() == 0
}

test "events that no other sequence has don't make a pattern long enough" {
  visits = skips(40)
  padded = List.filled_by(visits.size, i => visits[i] + List.filled(40, -1 - i))
  expect mine(padded, Options { min_support: 2, min_length: 41 }).count() == 0
  expect mine(padded, Options { min_support: 2, min_length: 40 }).list()
    == [Pattern { events: steps(40), count: 2 }]
}

test "two logs of 100,000 heartbeats have one closed pattern" {
  (tick, stop) = (1, 0)
  log = List.filled(100_000, tick) + [stop]
  expect mine([log, log], Options { ..closed, max_gap: each(none, some(0)) }).list()
    == [Pattern { events: log, count: 2 }]
}

test "they have one closed route" {
  (tick, stop) = (1, 0)
  log = List.filled(100_000, tick) + [stop]
  expect mine_routes([log, log], [stop], closed).list()
    == [Route { events: log, count: 2, lead_count: 2 }]
}
