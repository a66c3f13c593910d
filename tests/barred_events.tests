// Cases of barred events that were worked out by hand. route_cases.tests explains how they're
// written.
import seqminer { Options, Route, mine_routes, mine_routes_with }
import ./helpers { closed, steps, twice }
import ./route_cases { listed, routes, run, sequences_of }

const paid_visits = "home cart pay buy; home search cart pay buy; home search; home cart"

test "a route whose lead holds a barred event is left out" {
  expect routes(paid_visits, "buy", twice, barred: "pay")
    == "home buy 2/4, cart buy 2/3, home cart buy 2/3"
  expect routes(paid_visits, "buy", twice, barred: each("pay cart pay", "cart pay"))
    == "home buy 2/4"
  expect routes(paid_visits, "buy", twice, barred: "home cart pay") == ""
  expect routes(paid_visits, "buy", twice, 60, barred: "pay") == "cart buy 2/3, home cart buy 2/3"
}

test "barring nothing, or an event that's in no sequence, changes nothing" {
  all = "home buy 2/4, cart buy 2/3, home cart buy 2/3, "
    + "pay buy 2/2, home pay buy 2/2, cart pay buy 2/2, home cart pay buy 2/2"
  expect routes(paid_visits, "buy", twice) == all
  expect routes(paid_visits, "buy", twice, barred: each("", "refund")) == all
}

test "a barred goal still ends routes, but is in no lead" {
  logs = "hot stop hot stop; hot stop hot stop; hot"
  expect routes(logs, "stop", twice, barred: "stop") == "hot stop 2/3, hot hot stop 2/2"
  expect routes("hot stop reset; hot stop reset", "stop reset", twice, barred: "stop")
    == "hot stop 2/2, hot reset 2/2"
}

test "a barred event still counts toward a gap" {
  logs = "a x stop; a stop; a x stop"
  expect routes(logs, "stop", Options { min_support: 1, max_gap: 0 }, barred: "x") == "a stop 1/3"
  expect routes(logs, "stop", Options { min_support: 1, max_gap: 1 }, barred: "x") == "a stop 3/3"
}

test "the caller's sameness decides what's barred" {
  logs = sequences_of("Cart Pay Buy; cart PAY buy; CART")
  miner =
    mine_routes_with(logs, ["BUY"], twice, (a, b) => a.equals_no_case_ascii(b), barred: ["pay"])
  expect listed(miner) == "Cart Buy 2/3"
}

test "events that can't be keys can be barred" {
  readings: List<List<F64>> = [[0.5, 2.0, 1.5], [0.5, 2.0, 1.5], [0.5]]
  expect mine_routes_with(readings, [1.5], twice, (a, b) => a == b, barred: [2.0]).list()
    == [Route { events: [0.5, 1.5], count: 2, lead_count: 3 }]
}

type Alarm = hot(Text) | reset | stalled

test "goals and barred events can be of the caller's own type" {
  breakdown: List<Alarm> = [:hot("pump"), :hot("fan"), :reset, :stalled]
  logs: List<List<Alarm>> = [breakdown, breakdown, [:hot("pump")]]
  expect mine_routes(logs, [:stalled], twice, barred: [:hot("fan"), :reset]).list()
    == [Route { events: [:hot("pump"), :stalled], count: 2, lead_count: 3 }]
}

test "the closed filter doesn't drop a route for one that's left out" {
  options = Options { ..closed, max_gap: each(none, some(1), some(5)) }
  expect routes(paid_visits, "buy", options) == "home cart pay buy 2/2"
  expect routes(paid_visits, "buy", options, barred: "pay") == "home cart buy 2/3"
  expect routes(paid_visits, "buy", options, barred: "home") == "cart pay buy 2/2"
  expect routes("stop hot stop; stop hot stop", "stop", options, barred: "stop") == "hot stop 2/2"
}

test "the routes that are left out aren't visited" {
  options = Options { ..each(twice, closed), max_gap: each(none, some(1), some(5)) }
  expect routes("{run} a stop; {run} a stop", "stop", options, barred: run) == "a stop 2/2"
}

// Returns a way to the goal 0 through 40 steps and 40 barred events, which are negative. Those come
// before the steps, after them, or one after each.
fn each_way_with_barred_events() -> List<Int> {
  allowed = steps(40)
  barred = allowed.map(step => -step)
  each(barred + allowed, allowed + barred, allowed.flat_map(step => [step, -step])) + [0]
}

test "a min_length that only barred events would reach doesn't cost a visit to each shorter route" {
  way = each_way_with_barred_events()
  options = Options { min_support: 2, min_length: 42, closed_only: each(false, true) }
  expect mine_routes([way, way], [0], options, barred: way.filter(event => event < 0)).count() == 0
}

test "a long closed route among barred events is found without a visit to each of its parts" {
  way = each_way_with_barred_events()
  options = Options {
    ..closed,
    max_length: each(none, some(41), some(60)),
    max_gap: each(none, some(40), some(50)),
  }

  barred = way.filter(event => event < 0)
  expect mine_routes([way, way, way[..80]], [0], options, each(0, 66), barred).list()
    == [Route { events: way.filter(event => event >= 0), count: 2, lead_count: 3 }]
}

test "a route of 20,000 events goes around a barred one, if the gap limit lets it" {
  way = steps(20_000)
  max_gap = each(none, some(0), some(1))
  events = if max_gap == 0 {
    steps(10_000, first: 10_001)
  } else {
    way.filter(step => step != 10_000)
  }

  options = Options { ..closed, max_gap }
  expect mine_routes([way, way, steps(19_999)], [20_000], options, barred: [10_000]).list()
    == [Route { events, count: 2, lead_count: 3 }]
}
