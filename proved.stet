// Claims about a whole run, from the caller's sequences to the last pattern. This file is only here
// for its proofs, and the package's users can't import it.
import ./rules { count_in }
import ./search/numbering { are_equal, is_equivalence, spells }
import ./seqminer { Miner, Options, Pattern, mine, mine_with }
import ./translation { stands_for }

pub fn mine_all(sequences: [List<Text>], options: Options) -> List<Pattern<Text>> {
  claim every found in result {
    found.count == count_in(sequences, found.events, options.max_gap, are_equal)
  }

  drain(mine(sequences, options), sequences, are_equal)
}

pub fn mine_all_with(
  sequences: [List<Int>],
  options: Options,
  is_same: fn(Int, Int) -> Bool,
) -> List<Pattern<Int>> {
  claim if is_equivalence(is_same) {
    every found in result {
      found.count == count_in(sequences, found.events, options.max_gap, is_same)
    }
  }

  drain(mine_with(sequences, options, is_same), sequences, is_same)
}

// Calls `next` until it returns none. The last two arguments are only for the claim.
fn drain<T: Owned + Copy>(
  take miner: Miner<T>,
  _sequences: [List<T>],
  _is_same: fn(T, T) -> Bool,
) -> List<Pattern<T>> {
  spec database = old miner.walk.database
  spec alphabet = old miner.alphabet
  spec is_ready = stands_for(database, alphabet, _sequences, _is_same)
  claim if is_ready {
    every found in result {
      found.count == count_in(_sequences, found.events, database.max_gap, _is_same)
    }
  }

  var all = List<Pattern<T>>()
  while miner.next() is some(found) {
    invariant miner.walk.database == database and identical(miner.alphabet, alphabet)
    invariant if is_ready {
      every earlier in all {
        earlier.count == count_in(_sequences, earlier.events, database.max_gap, _is_same)
      }
    }

    proof if is_ready {
      translation.numbers_are_known(database, alphabet, _sequences, miner.walk.pattern, _is_same)
      translation.counts_agree(
        database, alphabet, _sequences, miner.walk.pattern, found.events, _is_same,
      )
    }

    all.push(found)
  }

  all
}
