// Each input has few patterns for its size, so a miner whose work grew much faster than its input
// would run into the test's limit on steps.
import random
import seqminer { Options, Pattern, Positive, Route, mine, mine_routes }
import ./helpers { closed, each_lacking_a_step, steps }

test "a page that every visit starts at isn't read again for each product" {
  home = -1
  visits: List<List<Int>> = List.filled_by(200_000, i => [home, i / 2])
  found = mine(visits, closed).list()
  expect found[0] == Pattern { events: [home], count: 200_000 }
  expect found[1..] == List.filled_by(100_000, i => Pattern { events: [home, i], count: 2 })
}

test "rare events cost little, wherever they stand among common ones" {
  (before, after) = each((1, 0), (2, 1), (0, 2))
  max_gap = each(none, some(0), some(2))
  common = List.filled_by(before + after, i => -1 - i)
  routes = List.filled_by(60_000, rare => common[..before] + [rare] + common[before..])
  found = mine(routes + routes, Options { ..closed, max_gap }).list()

  // A pattern is either in every sequence, or has a rare event and is closed only as a whole route.
  expect found.filter(pattern => pattern.count < 2 * routes.size)
    == routes.map(events => Pattern { events, count: 2 })
}

test "a rare route is still taken whole when a common event comes before each of its steps" {
  route = List.filled_by(100, step => if step % 2 == 0 { -1 } else { step })
  sequences: List<List<Int>> = [route, route] + List.filled(1000, [-1])
  expect mine(sequences, Options { ..closed, max_gap: each(none, some(0), some(1)) }).list()
    == [Pattern { events: [-1], count: 1002 }, Pattern { events: route, count: 2 }]
}

test "an alarm that repeats in the first log isn't tried as a detour each time" {
  logs: List<List<Int>> = [List.filled(60_000, 0) + [1]] + List.filled(60_000, [0, 1]) + [[1, 0]]
  expect mine(logs, closed).list() == [
    Pattern { events: [0], count: 60_002 },
    Pattern { events: [0, 1], count: 60_001 },
    Pattern { events: [1], count: 60_002 },
  ]
}

test "a long stretch of one sequence isn't searched again for each event after it" {
  filler = each(-1, -2)
  max_gap = each(none, some(Int.max_value()))
  (kinds, copies) = each((2, 50_000), (1000, 1))
  events = steps(kinds, first: 0)

  // The filler -1 is frequent, and -2 is rare. The last sequence spoils every detour.
  sequences = [List.filled(1_000_000, filler) + events]
    + List.filled(copies, [-1] + events)
    + [events.reversed() + [-1]]
  options = Options { ..closed, min_support: copies + 2, max_gap }
  first = if filler == -1 { -1 } else { 0 }
  expect mine(sequences, options).get(0) == Pattern { events: [first], count: copies + 2 }
}

test "one sequence that's longer than max_length doesn't slow down the others" {
  route = steps(60, first: 0)
  expect mine([route, route, List.filled(101, -1)], Options { ..closed, max_length: 100 }).list()
    == [Pattern { events: route, count: 2 }]
}

// Returns sequences that share a route, and have up to two events of their own after each step.
// Some of those are frequent too, since they're also alone in a sequence.
fn noisy_copies(edit rng: random.Rng, route: [Int]) -> List<List<Int>> {
  var copies = List<List<Int>>(), others = List<List<Int>>(), noise = -1
  for _ in 0..2 + rng.below(3) {
    var events = List<Int>()
    for step in route {
      events.push(step)
      for _ in 0..rng.below(3) {
        events.push(noise)
        if rng.below(4) == 0 { others.push([noise]) }
        noise -= 1
      }
    }

    copies.push(events)
  }

  copies + others
}

test "a max_length that no frequent pattern exceeds costs little, and changes nothing" (seed: u64) {
  set_time_limit(120s)
  var rng = random.new(seed)
  route = steps(45 + rng.below(10), first: 0)
  var sequences = noisy_copies(edit rng, route)

  // This ranks each step before its detours.
  if rng.below(2) == 0 { sequences.insert(0, route.reversed()) }

  unlimited = Options { ..closed, max_gap: if rng.below(2) == 0 { none } else { 2 + rng.below(9) } }
  limited = Options { ..unlimited, max_length: route.size + rng.below(3) * rng.below(20) }
  found = mine(sequences, limited).list()
  expect found.any(pattern => pattern.events == route)
  expect found == mine(sequences, unlimited).list()
}

test "a min_length just above the longest route doesn't cost a visit to each of its parts" {
  route = steps(60, first: 0)
  sequences = [-1, -2].map(own => route + List.filled(60, own))
  expect mine(sequences, Options { min_support: 2, min_length: 61 }).count() == 0
}

test "a min_length near the longest route's costs little among other events" (seed: u64) {
  var rng = random.new(seed)
  route = steps(35 + rng.below(10), first: 0)
  var sequences = noisy_copies(edit rng, route)
  if rng.below(2) == 0 { sequences.insert(0, route.reversed()) }

  // Any gap of 5 or more lets a match leave out one step.
  options = Options {
    min_support: 2,
    min_length: route.size - 1 + rng.below(3),
    max_gap: if rng.below(2) == 0 { none } else { 5 + rng.below(6) },
  }

  long_parts = [route] + each_lacking_a_step(route)
  expect mine(sequences, options).map(pattern => pattern.events).sorted()
    == long_parts.filter(part => part.size >= options.min_length).sorted()
}

test "an event long after a shared route is found closed without trying each of the route's parts" {
  route = steps(80, first: 0)
  expect mine([route + [-1, -2, 99], route + [-3, -4, 99]], Options { ..closed, max_gap: 1 }).list()
    == [Pattern { events: route, count: 2 }, Pattern { events: [99], count: 2 }]
}

test "routes that are too far apart to join are each found closed at little cost" (seed: u64) {
  var rng = random.new(seed)
  max_gap = 1 + rng.below(5)
  sizes = [50 + rng.below(10), 1 + rng.below(10), 1 + rng.below(10)]
  var routes = List.filled_by(3, r => List.filled_by(sizes[r], step => 100 * r + step))
  rng.shuffle(edit routes)

  sequences =
    List.filled_by(2 + rng.below(3), own => routes.join(List.filled(max_gap + 1, -1 - own)))
  max_length = if rng.below(2) == 0 { none } else { some(Positive(sizes[0] + rng.below(10))) }
  expect mine(sequences, Options { ..closed, max_gap, max_length }).list()
    == routes.map(events => Pattern { events, count: sequences.size })
}

test "a page just before every checkout isn't read again for each product's lead" {
  (cart, checkout) = (-1, -2)
  visits: List<List<Int>> = List.filled_by(100_000, i => [i / 2, cart, checkout])
  found = mine_routes(visits, [checkout], Options { ..closed, closed_only: each(false, true) })
    .filter(route => route.events.size == 3)
  expect found
    == List.filled_by(50_000, i => Route { events: [i, cart, checkout], count: 2, lead_count: 2 })
}

test "the sequences aren't all read again for each goal" {
  goals = List.filled_by(50_000, i => -1 - i)
  visits: List<List<Int>> = List.filled_by(100_000, i => [i / 2, goals[i / 2]])
  expect mine_routes(visits, goals, Options { ..closed, closed_only: each(false, true) }).list()
    == List.filled_by(50_000, i => Route { events: [i, goals[i]], count: 2, lead_count: 2 })
}

// Returns a way to the goal 0 through 40 steps and 40 barred events, which are negative. Those come
// before the steps, after them, or one after each.
fn each_way_with_barred_events() -> List<Int> {
  allowed = steps(40)
  barred = allowed.map(step => -step)
  each(barred + allowed, allowed + barred, allowed.flat_map(step => [step, -step])) + [0]
}

test "a min_length that only barred events would reach doesn't cost a visit to each shorter route" {
  way = each_way_with_barred_events()
  options = Options { min_support: 2, min_length: 42, closed_only: each(false, true) }
  expect mine_routes([way, way], [0], options, barred: way.filter(event => event < 0)).count() == 0
}

test "a long closed route among barred events is found without a visit to each of its parts" {
  way = each_way_with_barred_events()
  options = Options {
    ..closed,
    max_length: each(none, some(41), some(60)),
    max_gap: each(none, some(40), some(50)),
  }

  barred = way.filter(event => event < 0)
  expect mine_routes([way, way, way[..80]], [0], options, each(0, 66), barred).list()
    == [Route { events: way.filter(event => event >= 0), count: 2, lead_count: 3 }]
}
