// In a funnel every visit takes its steps in the same order. So its closed patterns are just what
// some of the visits have in common, which is quick to work out however long the funnel is.
import random
import seqminer { Options, Pattern, Positive, Route, mine, mine_routes }
import ./helpers { closed, skips, steps }

// Returns visits that leave at each step. Some of them skip a few steps just before they leave.
fn random_funnel(edit rng: random.Rng) -> List<List<Int>> {
  way = steps(34 + rng.below(6))
  var visits = List.filled(3, way)
  for size in 1..way.size {
    if rng.below(4) == 0 { visits.push(way[..size]) }
    visits.push(way[..size - 1] + way[size..][Int(rng.below(8) == 0)..].first_items(1))
  }

  // This ranks the steps in any order.
  rng.shuffle(edit visits)
  visits
}

fn common_parts(visits: [List<Int>], min_support: Int) -> List<Pattern<Int>> {
  var parts = Set.of(visits)
  for visit in visits {
    for part in parts.keys() { parts.add(part.filter(step => visit.has(step))) }
  }

  parts
    .map(events => Pattern {
      events,
      count: visits.count(visit => events.all(step => visit.has(step))),
    })
    .filter(part => part.count >= min_support and not part.events.is_empty())
}

fn random_options(edit rng: random.Rng) -> Options {
  Options {
    min_support: 2 + rng.below(2),
    min_length: if rng.below(2) == 0 { 1 } else { 1 + rng.below(30) },
    max_length: if rng.below(2) == 0 { none } else { some(Positive(41 + rng.below(20))) },
    closed_only: true,
  }
}

test "a funnel's closed patterns are found without a visit to each of their parts" (seed: u64) {
  var rng = random.new(seed)
  (visits, options) = (random_funnel(edit rng), random_options(edit rng))
  expect mine(visits, options).list().sorted_by(pattern => pattern.events)
    == common_parts(visits, options.min_support)
      .filter(part => part.events.size >= options.min_length)
      .sorted_by(part => part.events)
}

test "so are its closed routes, even if a step is barred" (seed: u64) {
  var rng = random.new(seed)
  (visits, options) = (random_funnel(edit rng), random_options(edit rng))
  (goal, barred) = (0, 1 + rng.below(60))
  ways_to_goal = visits.map(visit => visit.reversed() + [goal])
  expected = common_parts(
    visits.map(visit => visit.filter(step => step != barred)),
    options.min_support,
  )
    .map(part => Route {
      events: part.events.reversed() + [goal],
      count: part.count,
      lead_count: part.count,
    })

  expect mine_routes(ways_to_goal, [goal], options, rng.below(101), [barred])
      .list()
      .sorted_by(route => route.events)
    == expected
      .filter(route => route.events.size >= options.min_length)
      .sorted_by(route => route.events)
}

test "a funnel of five steps has seven closed patterns" {
  expect mine(skips(5), closed).map(pattern => "{pattern.events} {pattern.count}").join(", ")
    == "[1] 5, [1, 2] 4, [1, 2, 3, 4, 5] 2, [1, 2, 3, 5] 3, [1, 2, 4] 3, [1, 3] 4, [2] 5"
}

test "a funnel of 40 steps has 77" {
  found = mine(skips(40), closed).list()
  expect found.size == 77 and found.has(Pattern { events: steps(40), count: 2 })
  expect found.first() == Pattern { events: [1], count: 40 }
  expect found.last() == Pattern { events: [2], count: 40 }
}

test "a funnel of 1,480 visits has 54" {
  var visits = List<List<Int>>()
  for k in 1..=30 {
    visits.grow_by(40, steps(k))
    if k <= 28 { visits.grow_by(10, steps(k) + [k + 2]) }
  }

  found = mine(visits, Options { ..closed, min_support: 100 }).list()
  expect found.size == 54 and found.has(Pattern { events: [1], count: 1480 })
  expect found.has(Pattern { events: [1, 2], count: 1430 })
  expect found.has(Pattern { events: [1, 3], count: 1390 })
  expect found.max_by(pattern => pattern.events.size) == Pattern { events: steps(28), count: 130 }
}

test "a funnel that's reversed has its patterns as routes" {
  buy = 0
  found = mine_routes(skips(40).map(visit => visit.reversed() + [buy]), [buy], closed).list()
  expect found.size == 77 and found.has(Route { events: [1, buy], count: 40, lead_count: 40 })
  expect found.has(Route { events: steps(40).reversed() + [buy], count: 2, lead_count: 2 })
  expect found.map(route => (route.events, route.count)).sorted()
    == mine(skips(40), closed)
      .map(pattern => (pattern.events.reversed() + [buy], pattern.count))
      .sorted()
}
