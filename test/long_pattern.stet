// Mines a pattern and a route of 200,000 events.
import seqminer { Options, Pattern, Route, mine, mine_routes }
import ./helpers { expect_true }

fn one_long_pattern() {
  events = List.filled_by(200_000, i => i)
  found = mine([events, events], Options { min_support: 2, max_gap: 1, closed_only: true }).list()
  expect_true(found == [Pattern { events, count: 2 }], "a pattern of 200,000 events")
}

fn one_long_route() {
  events = List.filled_by(200_000, i => i)
  options = Options { min_support: 2, max_gap: 1, closed_only: true }
  found = mine_routes([events, events, events[..199_999]], [199_999], options, 66).list()
  expect_true(found == [Route { events, count: 2, lead_count: 3 }], "a route of 200,000 events")
}

fn main() {
  one_long_pattern()
  one_long_route()
}
