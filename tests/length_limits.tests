// Each input has a long route with too many parts to try, so a length limit that cost a visit to
// each of them would run into the test's limit on steps. padding.tests has the cases in which only
// barred or rare events would reach a least length.
import random
import seqminer { Options, Pattern, mine }
import ./helpers { closed, each_lacking_a_step, steps }

test "a high minimum length doesn't cost a visit to every shorter pattern" {
  events = steps(60, first: 0)
  expect mine([events], Options { min_support: 1, min_length: 59 }).count() == 61
  expect mine([events], Options { min_support: 1, min_length: 61 }).count() == 0
  expect mine([events], Options { min_support: 1, min_length: 31, max_length: 30 }).count() == 0
}

test "one sequence that's longer than max_length doesn't slow down the others" {
  route = steps(60, first: 0)
  expect mine([route, route, List.filled(101, -1)], Options { ..closed, max_length: 100 }).list()
    == [Pattern { events: route, count: 2 }]
}

// Returns sequences that share a route, and have up to two events of their own after each step.
// Some of those are frequent too, since they're also alone in a sequence.
fn noisy_copies(edit rng: random.Rng, route: [Int]) -> List<List<Int>> {
  var copies = List<List<Int>>(), others = List<List<Int>>(), noise = -1
  for _ in 0..2 + rng.below(3) {
    var events = List<Int>()
    for step in route {
      events.push(step)
      for _ in 0..rng.below(3) {
        events.push(noise)
        if rng.below(4) == 0 { others.push([noise]) }
        noise -= 1
      }
    }

    copies.push(events)
  }

  copies + others
}

test "a max_length that no frequent pattern exceeds costs little, and changes nothing" (seed: u64) {
  set_time_limit(120s)
  var rng = random.new(seed)
  route = steps(45 + rng.below(10), first: 0)
  var sequences = noisy_copies(edit rng, route)

  // This ranks each step before its detours.
  if rng.below(2) == 0 { sequences.insert(0, route.reversed()) }

  unlimited = Options { ..closed, max_gap: if rng.below(2) == 0 { none } else { 2 + rng.below(9) } }
  limited = Options { ..unlimited, max_length: route.size + rng.below(3) * rng.below(20) }
  found = mine(sequences, limited).list()
  expect found.any(pattern => pattern.events == route)
  expect found == mine(sequences, unlimited).list()
}

test "a min_length near the longest route's costs little among other events" (seed: u64) {
  var rng = random.new(seed)
  route = steps(35 + rng.below(10), first: 0)
  var sequences = noisy_copies(edit rng, route)
  if rng.below(2) == 0 { sequences.insert(0, route.reversed()) }

  // Any gap of 5 or more lets a match leave out one step.
  options = Options {
    min_support: 2,
    min_length: route.size - 1 + rng.below(3),
    max_gap: if rng.below(2) == 0 { none } else { 5 + rng.below(6) },
  }

  long_parts = [route] + each_lacking_a_step(route)
  expect mine(sequences, options).map(pattern => pattern.events).sorted()
    == long_parts.filter(part => part.size >= options.min_length).sorted()
}
