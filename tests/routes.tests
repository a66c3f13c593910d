// Cases of routes that were worked out by hand. route_cases.tests explains how they're written.
import seqminer { Options, Percent, Route, mine_routes_with }
import ./helpers { closed, each_lacking_a_step, twice }
import ./route_cases { events_of, listed, routes, run, sequences_of }

const visits = "home cart buy; home search cart buy; home search; home cart"

test "a route is two or more events that end in a goal" {
  expect routes(visits, "buy", twice) == "home buy 2/4, cart buy 2/3, home cart buy 2/3"
}

test "there may be no routes" {
  expect routes(visits, each("", "refund", "home"), twice) == ""
  expect routes(visits, "buy", Options { ..twice, max_length: 1 }) == ""
  expect routes(each("", ";", "buy; buy"), "buy", twice) == ""
}

test "routes are in order from the goal backward, however the goals are listed" {
  expect routes("a y b x; a y b x", each("x y", "y x", "x z y x"), Options { ..twice, max_gap: 0 })
    == "a y 2/2, b x 2/2, y b x 2/2, a y b x 2/2"
}

test "a route is dropped only for a longer one to the same goal, within the limits" {
  logs = "hot stop reset; hot stop reset"
  expect routes(logs, "stop", closed) == "hot stop 2/2"
  expect routes(logs, "stop reset stop", closed) == "hot stop 2/2, hot stop reset 2/2"
  expect routes(logs, "reset", Options { ..closed, max_length: 2 })
    == "hot reset 2/2, stop reset 2/2"
}

test "the limits apply to the whole route" {
  options = Options { min_support: 1, max_gap: 0, max_length: 2 }
  expect routes("a x a stop; a x stop; stop a", "stop", options) == "a stop 1/3, x stop 1/2"
}

test "closed routes stay within both length limits, which may cross" {
  logs = "1 2 3 9; 1 2 3 9"
  expect routes(logs, "9", Options { ..closed, min_length: 3, max_length: 3 })
    == "1 2 9 2/2, 1 3 9 2/2, 2 3 9 2/2"
  expect routes(logs, "9", Options { ..closed, min_length: 4, max_length: 3 }) == ""
}

test "the caller's sameness decides what's a goal, and a lead may hold one" {
  logs = sequences_of("Stop a stop; stop A STOP; stop")
  miner = mine_routes_with(logs, ["STOP"], twice, (a, b) => a.equals_no_case_ascii(b))
  expect listed(miner) == "Stop Stop 2/3, a Stop 2/2, Stop a Stop 2/2"
}

test "routes can be of events that can't be keys, and stay finished" {
  readings: List<List<F64>> = [[0.5, 2.0, 1.5], [0.5, 1.5], [0.5]]
  var miner = mine_routes_with(readings, [1.5], twice, (a, b) => a == b)
  expect miner.next() == Route { events: [0.5, 1.5], count: 2, lead_count: 3 }
  expect miner.next() is none and miner.next() is none
}

test "patterns that lead to no goal aren't visited" {
  options = each(twice, closed)
  expect routes("{run}; {run}; a stop {run}; a stop {run}", "stop", options) == "a stop 2/2"
  expect routes("{run} p q a stop; {run} u v a stop", "stop", Options { ..options, max_gap: 1 })
    == "a stop 2/2"
}

test "a long closed route is found without a visit to each of its parts" {
  options = Options { ..closed, max_gap: each(none, some(0), some(1), some(5)) }
  expect routes("{run} stop; {run} stop; {run}", "stop", options) == "{run} stop 2/3"
}

test "a lead is counted under the gap limit, in sequences with or without a goal" {
  options = Options { min_support: 1, min_length: 3, max_gap: 0 }
  expect routes("a b stop; a b; a x b; a x a b", "stop", options) == "a b stop 1/3"
}

test "confidence isn't rounded" {
  expect routes(visits, "buy", twice, 50) == "home buy 2/4, cart buy 2/3, home cart buy 2/3"
  expect routes(visits, "buy", twice, each(51, 66)) == "cart buy 2/3, home cart buy 2/3"
  expect routes(visits, "buy", twice, each(67, 100)) == ""
}

test "a percent that's out of range is refused" {
  expect Percent.of(each(-1, 101)) is none
  expect Percent.of(0) == 0 and Percent.of(100) == 100
}

test "a route is only dropped for one that has the least confidence" {
  logs = "a b stop; a x b stop; a x b"
  options = Options { ..closed, min_support: 1, max_gap: 0 }
  expect routes(logs, "stop", options) == "b stop 2/3, a x b stop 1/2"
  expect routes(logs, "stop", options, 60) == "b stop 2/3, a b stop 1/1"
}

test "a route isn't skipped for a detour that lacks the least confidence" {
  logs = "a x b stop; a x b stop; a x y b"
  expect routes(logs, "stop", Options { ..closed, max_gap: 1 }, 66) == "a x b stop 2/3"
  expect routes(logs, "stop", Options { ..closed, max_gap: 1 }, 67) == "a b stop 2/2"
}

test "a long route's parts are skipped whether or not it has the least confidence" {
  logs = "{run} stop; {run} stop; {run}"
  options = Options { ..closed, max_gap: each(none, some(0), some(1), some(5)) }
  expect routes(logs, "stop", options, 66) == "{run} stop 2/3"
  expect routes(logs, "stop", options, 67) == ""
}

test "they're skipped if their leads are commoner than the whole route's" {
  near_misses = each_lacking_a_step(events_of(run)).map(way => way.join(" ")).join("; ")
  options = Options { ..closed, max_gap: each(none, some(1), some(3)) }
  expect routes("{run} stop; {run} stop; {near_misses}", "stop", options, each(1, 50, 100))
    == "{run} stop 2/2"
}

test "they're skipped if their leads are rarer, but none is common enough to matter" {
  steps = events_of(run)
  strays = List.filled_by(60, at => "{steps[..at].join(" ")} x {steps[at..].join(" ")}").join("; ")
  expect routes("{run} stop; {run} stop; {strays}", "stop", Options { ..closed, max_gap: 1 }, 3)
    == "{run} stop 2/62"
}
