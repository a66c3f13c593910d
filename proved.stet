// Claims about a whole run, from the caller's sequences to the last pattern. This file is only here
// for its proofs, and the package's users can't import it.
import ./rules { count_in, qualifies }
import ./search/numbering { are_equal, is_equivalence }
import ./seqminer { Miner, Options, Pattern, mine, mine_with }
import ./translation { stands_for }

pub fn mine_all(sequences: [List<Text>], options: Options) -> List<Pattern<Text>> {
  claim are_right(result, sequences, options, are_equal)

  drain(mine(sequences, options), sequences, are_equal)
}

pub fn mine_all_with(
  sequences: [List<Int>],
  options: Options,
  is_same: fn(Int, Int) -> Bool,
) -> List<Pattern<Int>> {
  claim if is_equivalence(is_same) { are_right(result, sequences, options, is_same) }

  drain(mine_with(sequences, options, is_same), sequences, is_same)
}

// Each pattern qualifies, and has its exact count.
pub spec fn are_right<T: Owned + Copy>(
  all: [Pattern<T>],
  sequences: [List<T>],
  options: Options,
  is_same: fn(T, T) -> Bool,
) -> Bool {
  every found in all {
    qualifies(sequences, options, found.events, is_same)
      and found.count == count_in(sequences, found.events, options.max_gap, is_same)
  }
}

// Calls `next` until it returns none. The last two arguments are only for the claim.
fn drain<T: Owned + Copy>(
  take miner: Miner<T>,
  _sequences: [List<T>],
  _is_same: fn(T, T) -> Bool,
) -> List<Pattern<T>> {
  spec database = old miner.walk.database
  spec options = old miner.walk.options
  spec alphabet = old miner.alphabet
  spec is_ready =
    stands_for(database, alphabet, _sequences, _is_same) and database.max_gap == options.max_gap
  claim if is_ready { are_right(result, _sequences, options, _is_same) }

  var all = List<Pattern<T>>()
  while miner.next() is some(found) {
    invariant miner.walk.database == database
      and miner.walk.options == options
      and identical(miner.alphabet, alphabet)
    invariant if is_ready { are_right(all, _sequences, options, _is_same) }

    spec numbers = miner.walk.pattern
    proof if is_ready {
      translation.numbers_are_known(database, alphabet, _sequences, numbers, _is_same)
      translation.counts_agree(database, alphabet, _sequences, numbers, found.events, _is_same)
      translation.wishes_agree(
        database, alphabet, _sequences, options, numbers, found.events, _is_same,
      )
    }

    all.push(found)
  }

  all
}
