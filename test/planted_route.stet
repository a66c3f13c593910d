// In random sequences every frequent pattern is closed. So this puts a route in one sequence of
// every ten, and leaves a step out of just the last of those.
import seqminer { Options, Pattern }
import ./helpers { expect_true, mine_and_recount, random_sequences }

fn main() {
  var sequences = random_sequences()
  for i in 0..sequences.size by 10 {
    route: List<Int> = if i < 99_990 { [-1, -2, -3, -4] } else { [-1, -3, -4] }
    middle = sequences[i].size / 2
    sequences[i] = sequences[i][..middle] + route + sequences[i][middle..]
  }

  for max_gap in [none, some(1)] {
    found = mine_and_recount(sequences, Options { min_support: 4000, max_gap, closed_only: true })
    expect_true(
      found.filter(pattern => pattern.events.all(event => event < 0)) == [
        Pattern { events: [-1, -2, -3, -4], count: 9999 },
        Pattern { events: [-1, -3, -4], count: 10_000 },
      ],
      "the closed parts of the route",
    )
  }
}
