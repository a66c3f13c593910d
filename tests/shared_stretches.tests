// Sequences that share a long stretch have far too many patterns to try, but few closed ones.
import random
import seqminer { Options, Pattern, Positive, mine }
import ./helpers { closed, steps }

test "copies of a long sequence give one closed pattern, without a visit to each of its parts" {
  events = steps(100, first: 0)
  options = Options {
    ..closed,
    min_support: 1,
    max_gap: each(none, some(0), some(3)),
    max_length: each(none, some(100)),
  }

  expect mine([events, events], options).list() == [Pattern { events, count: 2 }]
}

test "so does a long run that's mixed with rare events" {
  events = steps(100, first: 0)
  noisy = [1000, 2000].map(noise => events.flat_map(event => [event, noise + event]))
  options = Options { ..closed, max_gap: each(none, some(3)) }
  expect mine(noisy, options).list() == [Pattern { events, count: 2 }]
}

test "an event long after a shared route is found closed without trying each of the route's parts" {
  route = steps(80, first: 0)
  expect mine([route + [-1, -2, 99], route + [-3, -4, 99]], Options { ..closed, max_gap: 1 }).list()
    == [Pattern { events: route, count: 2 }, Pattern { events: [99], count: 2 }]
}

test "routes that are too far apart to join are each found closed at little cost" (seed: u64) {
  var rng = random.new(seed)
  max_gap = 1 + rng.below(5)
  sizes = [50 + rng.below(10), 1 + rng.below(10), 1 + rng.below(10)]
  var routes = List.filled_by(3, r => List.filled_by(sizes[r], step => 100 * r + step))
  rng.shuffle(edit routes)

  sequences =
    List.filled_by(2 + rng.below(3), own => routes.join(List.filled(max_gap + 1, -1 - own)))
  max_length = if rng.below(2) == 0 { none } else { some(Positive(sizes[0] + rng.below(10))) }
  expect mine(sequences, Options { ..closed, max_gap, max_length }).list()
    == routes.map(events => Pattern { events, count: sequences.size })
}
