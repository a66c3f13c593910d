// Under a gap limit, long logs have many short patterns. The closed filter mustn't search the logs
// again for each of those, or these would run out of time.
import random
import seqminer { Options, Pattern, Positive, mine, mine_routes }
import ./helpers { closed, each_lacking_a_step, steps }

fn random_logs(count: Size, size: Size, kinds: Positive) -> List<List<Int>> {
  var rng = random.new(1)
  List.filled_by(count, _ => List.filled_by(size, _ => rng.below(kinds)))
}

fn shuffles(count: Size, size: Size) -> List<List<Int>> {
  var rng = random.new(1)
  List.filled_by(count, _ => {
    var events = steps(size, first: 0)
    rng.shuffle(edit events)
    events
  })
}

// Returns each shorter pattern that one of these contains, with that one's count.
fn absorbed_by(patterns: [Pattern<Int>]) -> Set<(List<Int>, Size)> {
  var absorbed = Set<(List<Int>, Size)>()
  for Pattern { events, count } in patterns {
    var parts: List<List<Int>> = [[]]
    for event in events { parts.append(parts.map(part => part + [event])) }
    absorbed.extend(parts.filter(part => part.size < events.size).map(part => (part, count)))
  }

  absorbed
}

fn filtered_afterward(logs: [List<Int>], options: Options) -> List<Pattern<Int>> {
  all = mine(logs, options).list()
  absorbed = absorbed_by(all)
  all.filter(pattern => not absorbed.has((pattern.events, pattern.count)))
}

fn mine_closed(logs: [List<Int>], options: Options) -> List<Pattern<Int>> {
  mine(logs, Options { ..options, closed_only: true }).list()
}

test "the closed filter costs little on long logs, with few kinds of event or many" {
  (kinds, min_support, max_gap) = each((5, 8, 0), (20, 9, 1), (100, 2, 0), (100, 8, 2), (900, 2, 1))
  logs = random_logs(10, 4000, kinds)
  options = Options { min_support, max_gap, max_length: each(none, some(3)) }
  expect mine_closed(logs, options) == filtered_afterward(logs, options)
}

test "it costs little if no event repeats" {
  logs = shuffles(200, 500)
  options = Options { min_support: 2, max_gap: 0 }
  expect mine_closed(logs, options) == filtered_afterward(logs, options)
}

test "it costs little for the routes to many goals" {
  (logs, goals) = (random_logs(10, 6000, 50), steps(50, first: 0))
  (options, percent) = (Options { min_support: 3, max_gap: 1 }, each(0, 35))
  all = mine_routes(logs, goals, options, percent, [7]).list()
  by_goal = goals.map(
    goal => absorbed_by(all
      .filter(route => route.events.last() == goal)
      .map(route => Pattern { events: route.events, count: route.count }))
  )

  expect mine_routes(logs, goals, Options { ..options, closed_only: true }, percent, [7]).list()
    == all.filter(
      route => not by_goal[route.events[route.events.size - 1]].has((route.events, route.count))
    )
}

test "it costs little if the logs also share a long route" {
  route = List.filled_by(60, step => -1 - step)
  logs = random_logs(10, 4000, 100)
  options = Options { min_support: 3, max_gap: 1, max_length: each(none, some(70)) }

  // Two events of each log's own keep the route out of any other pattern.
  with_route = List.filled_by(10, i => logs[i] + [100 + i, 100 + i] + route)
  expect mine_closed(with_route, options)
    == filtered_afterward(logs, options) + [Pattern { events: route, count: 10 }]
}

test "it costs little if far too many patterns to list come afterward" {
  logs = random_logs(10, 4000, 100)
  options = Options { min_support: 3, max_gap: 1 }

  // Each of these lacks a different event, so all of their patterns are closed.
  others = each_lacking_a_step(List.filled_by(80, i => -1 - i))
  var miner = mine(logs + others, Options { ..options, closed_only: true })
  for pattern in filtered_afterward(logs, options) { expect miner.next() == pattern }
  expect miner.next() == Pattern { events: [-2], count: 79 }
}

test "it costs little without a gap limit, where each pattern is in different logs" {
  logs = random_logs(20, 2000, 600)
  options = Options { min_support: 19, max_length: 2 }
  expect mine_closed(logs, options) == filtered_afterward(logs, options)
}

test "it costs little without a gap limit on two copies of a very long log" {
  log = random_logs(1, 100_000, 100)[0]
  expect mine_closed([log, log], Options { min_support: 2 }) == [Pattern { events: log, count: 2 }]
}

fn alarm_logs() -> List<List<Int>> {
  var x = 1
  List.filled_by(20, _ => List.filled_by(10_000, _ => {
    x = 48271 * x % 2147483647
    x % 100
  }))
}

test "the closed filter drops four patterns of adjacent alarms from 20 long logs" {
  logs = alarm_logs()
  expect logs[0][..4] == [71, 94, 86, 37]

  options = Options { ..closed, min_support: 10, max_gap: 0, max_length: each(none, some(3)) }
  found = mine(logs, options).list()
  expect found.size == 9363 and found.count(pattern => pattern.events.size == 1) == 96
  expect found == mine(logs, Options { ..options, closed_only: false })
    .filter(pattern => pattern.events.size == 2 or not [0, 12, 18, 54].has(pattern.events[0]))
}

test "a copy of a miner that has made its catalog goes on separately" {
  options = Options { ..closed, min_support: 10, max_gap: 0 }
  all = mine(alarm_logs(), options).list()
  expect all.size == 9363

  var miner = mine(alarm_logs(), options)
  for pattern in all[..5000] { expect miner.next() == pattern }
  expect (copy miner).list() == all[5000..]
  expect (take miner).list() == all[5000..]
}

test "the closed filter leaves just the pairs if they may skip one alarm" {
  found = mine(alarm_logs(), Options { ..closed, min_support: 10, max_gap: 1 }).list()
  expect found.size == 10_000 and found.all(pattern => pattern.events.size == 2)
}
