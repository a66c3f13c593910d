// Mines the routes of 100,000 random sequences, and compares them with the plain miner's.
import seqminer { Options, mine_routes }
import /tests/plain_miner { mine_routes_plainly }
import ./helpers { expect_true, random_sequences }

fn main() {
  sequences = random_sequences()
  for options in [
    Options { min_support: 3000 },
    Options { min_support: 1500, max_gap: 2, closed_only: true },
  ] {
    found = mine_routes(sequences, [0, 3, 7], options, 5).list()
    expect_true(
      found == mine_routes_plainly(sequences, [0, 3, 7], options, 5),
      "the routes for {options}",
    )
    expect_true(found.size >= 30, "too few routes for {options}")
  }
}
