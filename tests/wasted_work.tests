// Each input has few patterns for its size, so a miner whose work grew much faster than its input
// would run into the test's time limit.
import seqminer { Options, Pattern, mine }

const closed = Options { min_support: 2, closed_only: true }

test "a page that every visit starts at isn't read again for each product" {
  home = -1
  visits: List<List<Int>> = List.filled_by(200_000, i => [home, i / 2])
  found = mine(visits, closed).list()
  expect found[0] == Pattern { events: [home], count: 200_000 }
  expect found[1..] == List.filled_by(100_000, i => Pattern { events: [home, i], count: 2 })
}
