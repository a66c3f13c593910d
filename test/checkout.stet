// Mines over 80,000 routes from 50,000 visits of about 11 pages, and recounts a sample. 9% of the
// visits end in the checkout, which a long one is likelier to. Then it bars some of the pages.
import random
import seqminer { Options, Route, mine_routes }
import ./helpers { expect_true }

fn main() {
  checkout = -1
  var rng = random.new(1)
  visits = List.filled_by(50_000, _ => {
    var size = 1
    while rng.below(11) > 0 { size += 1 }
    var pages = List.filled_by(size, _ => rng.below(1 + rng.below(12)))
    if rng.below(122) < size { pages.push(checkout) }
    pages
  })

  options = Options { min_support: 500 }
  found = mine_routes(visits, [checkout], options).list()
  expect_true(found.size >= 80_000, "too few routes to the checkout")
  for i in 0..20 {
    Route { events, count, lead_count } = found[i * found.size / 20]
    lead = events[..events.size - 1]
    expect_true(
      count == visits.count(pages => has_in_order(pages, lead + [checkout])),
      "the count of {events}",
    )
    expect_true(
      lead_count == visits.count(pages => has_in_order(pages, lead)),
      "the lead count of {events}",
    )
  }

  barred: List<Int> = [0, 3]
  kept = found.filter(route => not route.events.any(page => barred.has(page)))
  expect_true(kept.size >= 100, "too few routes without the barred pages")
  expect_true(
    mine_routes(visits, [checkout], options, barred: barred).list() == kept,
    "the routes without the barred pages",
  )
}

fn has_in_order(events: [Int], pattern: [Int]) -> Bool {
  var found = 0
  for event in events {
    if pattern.get(found) == event { found += 1 }
  }

  found == pattern.size
}
