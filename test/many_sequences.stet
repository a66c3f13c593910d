// Mines the patterns of 100,000 random sequences.
import seqminer { Options }
import ./helpers { mine_and_recount, random_sequences }

fn main() {
  sequences = random_sequences()
  for closed_only in [false, true] {
    _ = mine_and_recount(sequences, Options { min_support: 3000, closed_only })
    _ = mine_and_recount(sequences, Options { min_support: 1500, max_gap: 2, closed_only })
  }
}
