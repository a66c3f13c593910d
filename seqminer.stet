// Finds the ordered patterns that recur across sequences of events, by PrefixSpan.
//
// A sequence contains a pattern if it has the pattern's events in order, with or without others
// between them.

pub module

import ./route_rules { Request }
import ./route_translation
import ./search/database { Database }
import ./search/goals { Goals }
import ./search/meaning { AnyPattern, comes_before, support }
import ./search/numbering {
  Numbering, are_equal, first_appearances, is_equivalence, is_numbering, number_by_key, number_with,
}
import ./search/options as search_options
import ./search/walk { Counts, Walk }

pub type Options = search_options.Options
pub type Positive = search_options.Positive
pub type Gap = search_options.Gap
pub type Percent = search_options.Percent

// `count` is the number of sequences that contain the events.
pub data Pattern<T: Owned> { events: List<T>, count: Size }

// An iterator over patterns, which searches only as far as the one that it's asked for.
pub type Miner<T: Owned> { internal readonly alphabet: List<T>, internal readonly walk: Walk }
  claim @walk.is_valid() and @walk.misses_nothing()

// Returns the patterns that meet the options, each once. They come in dictionary order, where
// events rank by their first appearance in the sequences.
pub fn mine<T: Owned + Copy + Key>(sequences: [List<T>], options: Options) -> Miner<T> {
  claim result.walk.query.options == options
    and result.walk.query.database.max_gap == options.max_gap
  claim result.is_at_start_of(sequences, are_equal)

  Miner.new(number_by_key(sequences), options)
}

// Works as `mine` does, for events that can't be keys, such as floats, or that have a sameness of
// their own. `is_same` must be reflexive, symmetric and transitive. Patterns show the first of the
// events that are the same. Each event is compared with the different ones before it, so `mine` is
// faster to start when there are many.
pub fn mine_with<T: Owned + Copy>(
  sequences: [List<T>],
  options: Options,
  is_same: fn(T, T) -> Bool,
) -> Miner<T> {
  claim result.walk.query.options == options
    and result.walk.query.database.max_gap == options.max_gap
  claim if is_equivalence(is_same) { result.is_at_start_of(sequences, is_same) }

  Miner.new(number_with(sequences, is_same), options)
}

fn Miner.new(take numbering: Numbering<T>, options: Options) -> Miner<T> {
  Numbering { alphabet, numbered } = take numbering
  database = Database.new(numbered, alphabet.size, options.max_gap)
  Miner { alphabet, walk: Walk.new(database, options) }
}

// Whether a miner holds these sequences, as numbers, and has returned nothing yet.
spec fn Miner.is_at_start_of<T: Owned + Copy>(
  self,
  sequences: [List<T>],
  is_same: fn(T, T) -> Bool,
) -> Bool {
  @walk.stack.pattern.size == 0
    and @walk.query.database.goals is none
    and is_numbering(@alphabet, @walk.query.database.sequences, sequences, is_same)
}

pub Miner<T: Owned + Copy> is Iterator {
  // Returns the next pattern, or none when there are no more.
  fn next(edit self) -> Pattern<T>? {
    claim identical(@alphabet, old @alphabet) and identical(@walk.query, old @walk.query)

    // The pattern is the walk's, in the caller's events. It's wanted, and its count is exact.
    claim if result is some(found) {
      identical(found.events, @walk.stack.pattern.map(event => @alphabet[event]))
        and @walk.query.wants(@walk.stack.pattern)
        and found.count == support(@walk.query.database, @walk.stack.pattern)
    }

    // It comes after the last one, so none comes twice.
    claim if result is not none { comes_before(old @walk.stack.pattern, @walk.stack.pattern) }

    // Nothing that's wanted lies between the two, or is left at the end.
    claim every other: AnyPattern {
      if @walk.query.wants(other.events) and comes_before(old @walk.stack.pattern, other.events) {
        result is not none
          and (@walk.stack.pattern == other.events
            or comes_before(@walk.stack.pattern, other.events))
      }
    }

    Counts { count, .. } = try @walk.advance()
    Pattern { events: @walk.stack.pattern.map(event => @alphabet[event]), count }
  }
}

// A pattern of two or more events whose last is a goal. `lead_count` is the number of sequences
// that contain the events before that one, whether or not they hold a goal.
pub data Route<T: Owned> { events: List<T>, count: Size, lead_count: Size }

// An iterator over routes, which searches only as far as the one that it's asked for.
pub type RouteMiner<T: Owned> { internal readonly alphabet: List<T>, internal readonly walk: Walk }
  claim @walk.is_valid() and @walk.misses_nothing()

// Returns the routes to any of the goals that meet the options, each once. They come in dictionary
// order when read backward from the goal, where events rank by their first appearance in the
// sequences. A route's count has to be at least `min_confidence` percent of its lead count, and
// its lead can't hold a `barred` event. Those are still counted in gaps, and can still be goals.
pub fn mine_routes<T: Owned + Copy + Key>(
  sequences: [List<T>],
  goals: [T],
  options: Options,
  min_confidence: Percent = 0,
  barred: [T] = [],
) -> RouteMiner<T> {
  claim result.is_at_start_of(
    Request { sequences, goals, options, min_confidence, barred },
    are_equal,
  )

  numbering = number_by_key(sequences)
  (wanted, unwanted) = (Set.of(goals), Set.of(barred))
  is_goal = numbering.alphabet.map(event => wanted.has(event))
  is_barred = numbering.alphabet.map(event => unwanted.has(event))
  RouteMiner.new(numbering, Goals { is_goal, is_barred, min_confidence }, options)
}

// Works as `mine_routes` does, with a sameness like `mine_with`'s, which also decides what's a
// goal and what's barred.
pub fn mine_routes_with<T: Owned + Copy>(
  sequences: [List<T>],
  goals: [T],
  options: Options,
  is_same: fn(T, T) -> Bool,
  min_confidence: Percent = 0,
  barred: [T] = [],
) -> RouteMiner<T> {
  claim if is_equivalence(is_same) {
    result.is_at_start_of(Request { sequences, goals, options, min_confidence, barred }, is_same)
  }

  numbering = number_with(sequences, is_same)
  is_goal = numbering.alphabet.map(event => goals.any(goal => is_same(event, goal)))
  is_barred = numbering.alphabet.map(event => barred.any(other => is_same(event, other)))
  RouteMiner.new(numbering, Goals { is_goal, is_barred, min_confidence }, options)
}

fn RouteMiner.new(
  take numbering: Numbering<T>,
  take goals: Goals,
  options: Options,
) -> RouteMiner<T> {
  Numbering { alphabet, numbered } = take numbering
  database = Database.for_routes(numbered, options.max_gap, goals)
  RouteMiner { alphabet, walk: Walk.new(database, options) }
}

// Whether a miner holds this request, as numbers, and has returned nothing yet.
internal spec fn RouteMiner.is_at_start_of<T: Owned + Copy>(
  self,
  request: Request<T>,
  is_same: fn(T, T) -> Bool,
) -> Bool {
  @walk.stack.pattern.size == 0
    and @walk.query.options == request.options
    and identical(@alphabet, first_appearances(request.sequences, is_same))
    and route_translation.stands_for(@walk.query.database, @alphabet, request, is_same)
}

pub RouteMiner<T: Owned + Copy> is Iterator {
  // Returns the next route, or none when there are no more.
  fn next(edit self) -> Route<T>? {
    claim identical(@alphabet, old @alphabet) and identical(@walk.query, old @walk.query)

    // The route is the walk's pattern, reversed. It's wanted, and its counts are exact.
    claim if result is some(found) and @walk.query.database.goals is not none {
      identical(found.events, @walk.stack.pattern.reversed().map(event => @alphabet[event]))
        and @walk.query.wants(@walk.stack.pattern)
        and found.count == support(@walk.query.database, @walk.stack.pattern)
        and found.lead_count == support(@walk.query.database, @walk.stack.pattern[1..])
    }

    // It comes after the last one, and nothing that's wanted lies between them or is left at the
    // end.
    claim if result is not none { comes_before(old @walk.stack.pattern, @walk.stack.pattern) }
    claim every other: AnyPattern {
      if @walk.query.wants(other.events) and comes_before(old @walk.stack.pattern, other.events) {
        result is not none
          and (@walk.stack.pattern == other.events
            or comes_before(@walk.stack.pattern, other.events))
      }
    }

    Counts { count, lead_count } = try @walk.advance()
    Route {
      events: @walk.stack.pattern.reversed().map(event => @alphabet[event]),
      count,
      lead_count: lead_count else panic("every route has a lead"),
    }
  }
}
