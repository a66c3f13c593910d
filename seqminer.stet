// Finds the ordered patterns that recur across sequences of events, by PrefixSpan.
//
// A sequence contains a pattern if it has the pattern's events in order, with or without others
// between them.

pub module

import ./search/database { Database, Event }
import ./search/options as search_options
import ./search/walk { Walk }

pub type Options = search_options.Options
pub type Positive = search_options.Positive
pub type Gap = search_options.Gap

// `count` is the number of sequences that contain the events.
pub data Pattern<T: Owned> { events: List<T>, count: Size }

// An iterator over patterns, which searches only as far as the one that it's asked for.
pub type Miner<T: Owned> { alphabet: List<T>, walk: Walk }

// Returns the patterns that meet the options, each once. They come in dictionary order, where
// events rank by their first appearance in the sequences.
pub fn mine<T: Owned + Copy + Key>(sequences: [List<T>], options: Options) -> Miner<T> {
  var numbers = Map<T, Event>()
  numbered =
    sequences.map(events => events.map(event => numbers.get_or_insert(event, numbers.size)))
  Miner {
    alphabet: numbers.keys(),
    walk: Walk.new(Database.new(numbered, numbers.size, options.max_gap), options),
  }
}

pub Miner<T: Owned + Copy> is Iterator {
  // Returns the next pattern, or none when there are no more.
  fn next(edit self) -> Pattern<T>? {
    count = try @walk.advance()
    Pattern { events: @walk.pattern.map(event => @alphabet[event]), count }
  }
}
