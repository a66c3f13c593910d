// Events that no answer may use mustn't change an answer, or make it much slower to find. With the
// padding stripped, each of these inputs is quick under its length limits.
import random
import seqminer { Options, Pattern, mine, mine_routes }
import ./helpers { each_lacking_a_step, skips, steps }

const goal = 0
const barred_event = -1

// Returns a way of 36 steps, and one that lacks each of those. They share too many parts to try.
fn near_copies(edit rng: random.Rng) -> List<List<Int>> {
  way = steps(36)
  var ways = [way] + each_lacking_a_step(way)
  rng.shuffle(edit ways)
  ways
}

// Puts 36 events before the steps, or after them, or one after each.
fn padded(way: [Int], event: Int, place: Int) -> List<Int> {
  match place {
    0 => List.filled(36, event) + way
    1 => way + List.filled(36, event)
    else => way.flat_map(step => [step, event])
  }
}

// Any of these gaps lets a match leave out the few steps that it may, with or without padding.
fn random_options(edit rng: random.Rng, longest: Int) -> Options {
  Options {
    min_support: 2,
    min_length: longest + rng.below(3),
    max_gap: if rng.below(2) == 0 { none } else { 5 + rng.below(50) },
    closed_only: rng.below(2) == 0,
  }
}

fn own_event(sequence: Int) -> Int { -2 - sequence }

test "events that are too rare for any long pattern cost little" (seed: u64) {
  var rng = random.new(seed)
  (ways, options, place) = (near_copies(edit rng), random_options(edit rng, 35), rng.below(3))
  var sequences = List.filled_by(ways.size, i => padded(ways[i], own_event(i), place))

  // These make the padding frequent, but only as a pattern of one event.
  if rng.below(2) == 0 {
    sequences.append(List.filled_by(ways.size, i => [own_event(i)]))
  }

  expect mine(sequences, options).list() == mine(ways, options).list()
}

test "events that are barred, or too rare for any route, cost little" (seed: u64) {
  var rng = random.new(seed)
  (ways, options, place) = (near_copies(edit rng), random_options(edit rng, 36), rng.below(3))
  is_barred = rng.below(2) == 0
  var sequences = List.filled_by(
    ways.size,
    i => padded(ways[i], if is_barred { barred_event } else { own_event(i) }, place) + [goal],
  )

  // These make the padding frequent, but only away from the goal.
  if rng.below(2) == 0 {
    sequences.append(List.filled_by(ways.size, i => List.filled(40, own_event(i))))
  }

  // Padding counts toward a gap, so it can put the goal out of every step's reach.
  is_cut_off = place == 1 and options.max_gap is some(gap) and gap < 36
  stripped = ways.map(way => if is_cut_off { [goal] } else { way + [goal] })
  expect mine_routes(sequences, [goal], options, barred: [barred_event]).list()
    == mine_routes(stripped, [goal], options).list()
}

test "barred ticks don't make a route long enough" {
  ways = [steps(40)] + each_lacking_a_step(steps(40))
  logs = ways.map(way => List.filled(40, barred_event) + way + [goal])
  options = Options { min_support: 2, min_length: 42 }
  expect mine_routes(logs, [goal], options, barred: [barred_event]).count() == 0
}

test "events that no other sequence has don't make a pattern long enough" {
  visits = skips(40)
  padded = List.filled_by(visits.size, i => visits[i] + List.filled(40, -1 - i))
  expect mine(padded, Options { min_support: 2, min_length: 41 }).count() == 0
  expect mine(padded, Options { min_support: 2, min_length: 40 }).list()
    == [Pattern { events: steps(40), count: 2 }]
}

test "a min_length just above the longest route doesn't cost a visit to each of its parts" {
  route = steps(60, first: 0)
  sequences = [-1, -2].map(own => route + List.filled(60, own))
  expect mine(sequences, Options { min_support: 2, min_length: 61 }).count() == 0
}
