// Each input has many rare events beside a very common one. A miner that read the common one's
// matches again for each of those would run into the test's limit on steps.
import seqminer { Options, Pattern, Route, mine, mine_routes }
import ./helpers { closed, steps }

test "a page that every visit starts at isn't read again for each product" {
  home = -1
  visits: List<List<Int>> = List.filled_by(200_000, i => [home, i / 2])
  found = mine(visits, closed).list()
  expect found[0] == Pattern { events: [home], count: 200_000 }
  expect found[1..] == List.filled_by(100_000, i => Pattern { events: [home, i], count: 2 })
}

test "rare events cost little, wherever they stand among common ones" {
  (before, after) = each((1, 0), (2, 1), (0, 2))
  max_gap = each(none, some(0), some(2))
  common = List.filled_by(before + after, i => -1 - i)
  routes = List.filled_by(60_000, rare => common[..before] + [rare] + common[before..])
  found = mine(routes + routes, Options { ..closed, max_gap }).list()

  // A pattern is either in every sequence, or has a rare event and is closed only as a whole route.
  expect found.filter(pattern => pattern.count < 2 * routes.size)
    == routes.map(events => Pattern { events, count: 2 })
}

test "a rare route is still taken whole when a common event comes before each of its steps" {
  route = List.filled_by(100, step => if step % 2 == 0 { -1 } else { step })
  sequences: List<List<Int>> = [route, route] + List.filled(1000, [-1])
  expect mine(sequences, Options { ..closed, max_gap: each(none, some(0), some(1)) }).list()
    == [Pattern { events: [-1], count: 1002 }, Pattern { events: route, count: 2 }]
}

test "a page just before every checkout isn't read again for each product's lead" {
  (cart, checkout) = (-1, -2)
  visits: List<List<Int>> = List.filled_by(100_000, i => [i / 2, cart, checkout])
  found = mine_routes(visits, [checkout], Options { ..closed, closed_only: each(false, true) })
    .filter(route => route.events.size == 3)
  expect found
    == List.filled_by(50_000, i => Route { events: [i, cart, checkout], count: 2, lead_count: 2 })
}

test "the sequences aren't all read again for each goal" {
  goals = List.filled_by(50_000, i => -1 - i)
  visits: List<List<Int>> = List.filled_by(100_000, i => [i / 2, goals[i / 2]])
  expect mine_routes(visits, goals, Options { ..closed, closed_only: each(false, true) }).list()
    == List.filled_by(50_000, i => Route { events: [i, goals[i]], count: 2, lead_count: 2 })
}
