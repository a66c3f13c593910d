// Claims about a whole run, from the caller's sequences to the last pattern. This file is only here
// for its proofs, and the package's users can't import it.
import ./route_rules { Request, have_same_counts }
import ./route_translation { are_spelled_by }
import ./rules { are_right, is_the_answer }
import ./search/counting
import ./search/meaning { comes_before }
import ./search/numbering { are_equal, is_equivalence }
import ./seqminer {
  Miner, Options, Pattern, Percent, Route, RouteMiner, mine, mine_routes, mine_routes_with,
  mine_with,
}
import ./translation { Numbered, nothing_is_missing, order_carries_over, stands_for }

pub fn mine_all(sequences: [List<Text>], options: Options) -> List<Pattern<Text>> {
  claim is_the_answer(result, sequences, options, are_equal)

  drain(mine(sequences, options), sequences, are_equal)
}

// This is proved for any `is_same` only while nothing here calls it. Given a call, the prover
// covers just the function that's passed.
pub fn mine_all_with(
  sequences: [List<Int>],
  options: Options,
  is_same: fn(Int, Int) -> Bool,
) -> List<Pattern<Int>> {
  claim if is_equivalence(is_same) { is_the_answer(result, sequences, options, is_same) }

  drain(mine_with(sequences, options, is_same), sequences, is_same)
}

// Calls `next` until it returns none. The last two arguments are only for the claim.
fn drain<T: Owned + Copy>(
  take miner: Miner<T>,
  _sequences: [List<T>],
  _is_same: fn(T, T) -> Bool,
) -> List<Pattern<T>> {
  spec database = old miner.walk.query.database
  spec options = old miner.walk.query.options
  spec alphabet = old miner.alphabet
  spec is_ready = stands_for(database, alphabet, _sequences, _is_same)
    and database.max_gap == options.max_gap
    and old miner.walk.stack.pattern.size == 0
  claim if is_ready { is_the_answer(result, _sequences, options, _is_same) }

  var all = List<Pattern<T>>()
  spec var numbered = Numbered { patterns: [] }
  spec var previous = miner.walk.stack.pattern

  while miner.next() is some(found) {
    invariant previous == miner.walk.stack.pattern
    invariant if is_ready { are_right(all, _sequences, options, _is_same) }

    // What has been returned is just what's wanted, up to the walk's pattern, and in order.
    invariant if is_ready {
      numbered.stand_for(all, alphabet, _is_same) and numbered.are_ascending_to(previous)
    }

    invariant if is_ready { numbered.have_all_up_to(previous, database, options) }

    spec numbers = miner.walk.stack.pattern
    proof if is_ready {
      translation.counts_agree(database, alphabet, _sequences, numbers, found.events, _is_same)
      translation.wishes_agree(
        database, alphabet, _sequences, options, numbers, found.events, _is_same,
      )
    }

    prove every earlier in numbered.patterns {
      if is_ready { comes_before(earlier, numbers) }
    } by {
      meaning.order_is_transitive(earlier, previous, numbers)
    }

    all.push(found)
    spec numbered = Numbered { patterns: numbered.patterns + [numbers] }
    spec previous = numbers
  }

  proof if is_ready {
    nothing_is_missing(database, alphabet, _sequences, options, numbered, all, _is_same)
    order_carries_over(alphabet, numbered, all, _is_same)
  }

  all
}

pub fn mine_all_routes(
  sequences: [List<Text>],
  goals: [Text],
  options: Options,
  min_confidence: Percent,
  barred: [Text],
) -> List<Route<Text>> {
  spec request = Request { sequences, goals, options, min_confidence, barred }
  claim request.is_answered_by(result, are_equal)
  claim request.loses_nothing(result, are_equal)
  claim request.keeps_out_barred(result, are_equal)

  drain_routes(
    mine_routes(sequences, goals, options, min_confidence, barred),
    proof_only(request),
    are_equal,
  )
}

// Like `mine_all_with`, this is proved for any `is_same` only while nothing here calls it.
pub fn mine_all_routes_with(
  sequences: [List<Int>],
  goals: [Int],
  options: Options,
  is_same: fn(Int, Int) -> Bool,
  min_confidence: Percent,
  barred: [Int],
) -> List<Route<Int>> {
  spec request = Request { sequences, goals, options, min_confidence, barred }
  claim if is_equivalence(is_same) { request.is_answered_by(result, is_same) }
  claim if is_equivalence(is_same) { request.loses_nothing(result, is_same) }
  claim if is_equivalence(is_same) { request.keeps_out_barred(result, is_same) }

  miner = mine_routes_with(sequences, goals, options, is_same, min_confidence, barred)
  drain_routes(miner, proof_only(request), is_same)
}

pub proof fn barring_changes_no_count(
  sequences: List<List<Text>>,
  goals: List<Text>,
  options: Options,
  min_confidence: Percent,
  barred: List<Text>,
) {
  claim have_same_counts(
    mine_all_routes(sequences, goals, options, min_confidence, barred),
    mine_all_routes(sequences, goals, options, min_confidence, []),
  )
}

fn drain_routes<T: Owned + Copy>(
  take miner: RouteMiner<T>,
  request: ProofOnly<Request<T>>,
  _is_same: fn(T, T) -> Bool,
) -> List<Route<T>> {
  spec database = old miner.walk.query.database
  spec options = old miner.walk.query.options
  spec alphabet = old miner.alphabet
  spec is_ready = (old miner).is_at_start_of(request, _is_same)
  claim if is_ready {
    request.is_answered_by(result, _is_same) and request.loses_nothing(result, _is_same)
  }

  var all = List<Route<T>>()
  spec var numbered = Numbered { patterns: [] }
  spec var previous = miner.walk.stack.pattern

  while miner.next() is some(found) {
    invariant previous == miner.walk.stack.pattern
    invariant if is_ready {
      every earlier in all { request.is_right(earlier, _is_same) }
    }

    invariant if is_ready {
      are_spelled_by(all, numbered, alphabet, _is_same) and numbered.are_ascending_to(previous)
    }

    invariant if is_ready { numbered.have_all_up_to(previous, database, options) }

    spec numbers = miner.walk.stack.pattern
    proof if is_ready {
      translation.numbers_are_known(database, alphabet.size, numbers)
      route_translation.limits_agree(database, alphabet, request, numbers, found.events, _is_same)
      route_translation.wishes_agree(database, alphabet, request, numbers, found.events, _is_same)
    }

    prove every earlier in numbered.patterns {
      if is_ready { comes_before(earlier, numbers) }
    } by {
      meaning.order_is_transitive(earlier, previous, numbers)
    }

    all.push(found)
    spec numbered = Numbered { patterns: numbered.patterns + [numbers] }
    spec previous = numbers
  }

  proof if is_ready {
    route_translation.nothing_is_missing(database, alphabet, request, numbered, all, _is_same)
    route_translation.order_carries_over(alphabet, numbered, all, _is_same)
  }

  all
}
