// A shop looks for the common routes to its checkout.
import seqminer { Options, mine_routes }

const visits = [
  "home search product cart checkout",
  "home search product reviews cart checkout",
  "search product cart home search product cart checkout",
  "home offers product cart checkout",
  "home offers product reviews",
  "home search product search product",
]

fn main() {
  sequences: List<List<Text>> = visits.map(visit => visit.words().map(page => "{page}"))

  // A route is in at least three visits, which stray from it by at most one page at a time. The
  // closed filter leaves out the parts of a route that are no more common than the whole.
  options = Options { min_support: 3, max_gap: 1, closed_only: true }
  routes = mine_routes(sequences, ["checkout"], options).list()

  // The shop wants to see the longest routes first.
  for route in routes.sorted_by(route => -route.events.size) {
    Console.print("{route.count} visits: {route.events.join(" > ")}")
  }
}
