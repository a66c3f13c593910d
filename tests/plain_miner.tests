// Inputs between brute force's and those of the scripts in test/, with enough sequences to need
// each of the closure check's samples, and patterns long enough to have several detours.
import random
import seqminer { mine, mine_routes, mine_with }

// Most sequences hold one of a few routes, some with a step missing, among other events. So counts
// often tie, or miss a tie by one sequence.
fn noisy_routes(edit rng: random.Rng, count: Int) -> List<List<Int>> {
  event_count = 8 + rng.below(40)
  routes = List.filled_by(
    1 + rng.below(3),
    _ => List.filled_by(2 + rng.below(6), _ => rng.below(event_count)),
  )
  noise = 1 + rng.below(4)
  List.filled_by(count, _ => {
    var events = routes[rng.below(routes.size)].filter(_ => rng.below(2 * count) > 0)
    for _ in 0..rng.below(3 * noise) {
      events.insert(rng.below(events.size + 1), rng.below(event_count))
    }

    events
  })
}

fn random_options(edit rng: random.Rng, sequence_count: Size) -> Options {
  Options {
    min_support: 2 + sequence_count / (3 + rng.below(8)),
    min_length: if rng.below(2) == 0 { 1 } else { 1 + rng.below(5) },
    max_length: if rng.below(2) == 0 { none } else { 1 + rng.below(18) },
    max_gap: if rng.below(2) == 0 { none } else { rng.below(6) },
    closed_only: rng.below(4) > 0,
  }
}

test "up to 150 noisy routes agree with the plain miner" (seed: u64) {
  var rng = random.new(seed)
  sequences = noisy_routes(edit rng, 8 + rng.below(143))
  options = random_options(edit rng, sequences.size)
  expected = mine_plainly(sequences, options)
  expect mine(sequences, options).list() == expected
  expect mine_with(sequences, options, (a, b) => a == b).list() == expected
}

test "their routes to a goal agree with the plain miner" (seed: u64) {
  var rng = random.new(seed)
  var sequences = noisy_routes(edit rng, 8 + rng.below(143))
  for edit events in sequences {
    if rng.below(4) > 0 { events.push(-1) }
  }

  goals = [-1, rng.below(8), rng.below(8)]
  options = random_options(edit rng, sequences.size)
  percent = if rng.below(3) == 0 { 0 } else { 50 + rng.below(40) }
  expect mine_routes(sequences, goals, options, percent).list()
    == mine_routes_plainly(sequences, goals, options, percent)

  // Events that are drawn from a sequence are likely to be in its routes.
  barred = sequences[rng.below(sequences.size)].filter(_ => rng.below(4) == 0)
  expect mine_routes(sequences, goals, options, percent, barred).list()
    == mine_routes_plainly(sequences, goals, options, percent, barred)
}

test "sequences with long runs of one event agree with the plain miner" (seed: u64) {
  var rng = random.new(seed)
  sequences = List.filled_by(2 + rng.below(3), _ => {
    var events = List.filled(14 + rng.below(8), rng.below(2))
    for _ in 0..rng.below(4) {
      at = [0, rng.below(events.size), events.size][rng.below(3)]
      events.insert(at, rng.below(4))
    }

    events
  })

  (options, percent) = (random_options(edit rng, sequences.size), rng.below(101))
  expect mine(sequences, options).list() == mine_plainly(sequences, options)
  expect mine_routes(sequences, [0, 2], options, percent, [3]).list()
    == mine_routes_plainly(sequences, [0, 2], options, percent, [3])
}
