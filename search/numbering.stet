// Gives each different event a number, in order of first appearance.
import ./database { Event }

// The caller's sequences, with each event replaced by its place in the alphabet.
pub data Numbering<T: Owned> { alphabet: List<T>, numbered: List<List<Event>> }

pub fn number_by_key<T: Owned + Copy + Key>(sequences: [List<T>]) -> Numbering<T> {
  claim is_numbering(result.alphabet, result.numbered, sequences, are_equal)

  var numbers = Map<T, Event>(), numbered = List<List<Event>>()
  for i, events in sequences {
    invariant every place, entry in numbers.entry_list() { entry.value == place }
    invariant is_numbering(numbers.keys(), numbered, sequences[..i], are_equal)

    spec known = numbers.keys()
    var row = List<Event>()
    row.reserve(events.size)
    for at, event in events {
      invariant every place, entry in numbers.entry_list() { entry.value == place }
      invariant numbers_a_row(known, numbers.keys(), row, events[..at], are_equal)

      row.push(numbers.get_or_insert(event, numbers.size))
    }

    numbered.push(row)
  }

  Numbering { alphabet: numbers.keys(), numbered }
}

pub fn number_with<T: Owned + Copy>(
  sequences: [List<T>],
  is_same: fn(T, T) -> Bool,
) -> Numbering<T> {
  spec is_ready = is_equivalence(is_same)
  claim if is_ready {
    is_numbering(result.alphabet, result.numbered, sequences, is_same)
  }

  var alphabet = List<T>(), numbered = List<List<Event>>()
  for i, events in sequences {
    invariant if is_ready { is_numbering(alphabet, numbered, sequences[..i], is_same) }

    spec known = alphabet
    var row = List<Event>()
    row.reserve(events.size)
    for at, event in events {
      invariant if is_ready { numbers_a_row(known, alphabet, row, events[..at], is_same) }

      row.push(number_of(event, edit alphabet, is_same))
    }

    numbered.push(row)
  }

  Numbering { alphabet, numbered }
}

// Returns an event's place in the alphabet, and adds it if it's new.
fn number_of<T: Owned + Copy>(
  event: T,
  edit alphabet: List<T>,
  is_same: fn(T, T) -> Bool,
) -> Event {
  if alphabet.find_where(known => is_same(known, event)) is some(number) { return number }
  alphabet.push(event)
  alphabet.size - 1
}

// The terms that claims use for a numbering.

// This has a name because a proof treats two closures as different functions.
pub fn are_equal<T: Equal>(a: T, b: T) -> Bool { a == b }

pub spec fn is_numbering<T: Owned + Copy>(
  alphabet: [T],
  numbered: [List<Event>],
  sequences: [List<T>],
  is_same: fn(T, T) -> Bool,
) -> Bool {
  identical(alphabet, first_appearances(sequences, is_same))
    and has_no_repeats(alphabet, is_same)
    and numbered.size == sequences.size
    and every i, numbers in numbered { spells(alphabet, numbers, sequences[i], is_same) }
}

// Whether the numbers stand for the events.
pub spec fn spells<T: Owned + Copy>(
  alphabet: [T],
  numbers: [Event],
  events: [T],
  is_same: fn(T, T) -> Bool,
) -> Bool {
  numbers.size == events.size and every i, number in numbers {
    0 <= number < alphabet.size and is_same(alphabet[number], events[i])
  }
}

pub spec fn spells_backward<T: Owned + Copy>(
  alphabet: [T],
  numbers: [Event],
  events: [T],
  is_same: fn(T, T) -> Bool,
) -> Bool {
  numbers.size == events.size and every i, number in numbers {
    0 <= number < alphabet.size and is_same(alphabet[number], events[events.size - 1 - i])
  }
}

pub spec fn has_no_repeats<T: Owned + Copy>(alphabet: [T], is_same: fn(T, T) -> Bool) -> Bool {
  every j in 0..alphabet.size {
    every i in 0..j { not is_same(alphabet[i], alphabet[j]) }
  }
}

// Whether a row stands for the events, and the alphabet has grown from `known` by just the new
// ones.
spec fn numbers_a_row<T: Owned + Copy>(
  known: [T],
  alphabet: [T],
  row: [Event],
  events: [T],
  is_same: fn(T, T) -> Bool,
) -> Bool {
  identical(alphabet, with_new_events(known, events, is_same))
    and known.size <= alphabet.size
    and (every i in 0..known.size { identical(known[i], alphabet[i]) })
    and has_no_repeats(alphabet, is_same)
    and spells(alphabet, row, events, is_same)
}

// The first of each group of events that are the same, in the order that they appear.
pub spec fn first_appearances<T: Owned + Copy>(
  sequences: [List<T>],
  is_same: fn(T, T) -> Bool,
) -> [T] {
  if sequences.size == 0 { return [] }
  earlier = first_appearances(sequences[..sequences.size - 1], is_same)
  with_new_events(earlier, sequences[sequences.size - 1], is_same)
}

spec fn with_new_events<T: Owned + Copy>(
  alphabet: [T],
  events: [T],
  is_same: fn(T, T) -> Bool,
) -> [T] {
  if events.size == 0 { return alphabet }
  earlier = with_new_events(alphabet, events[..events.size - 1], is_same)
  event = events[events.size - 1]
  is_known = any known in earlier { is_same(known, event) }
  if is_known { earlier } else { earlier + [event] }
}

pub spec fn is_equivalence<T: Owned + Copy>(is_same: fn(T, T) -> Bool) -> Bool {
  (every a: T { is_same(a, a) })
    and (every a: T, b: T { is_same(a, b) == is_same(b, a) })
    and every a: T, b: T, c: T {
      if is_same(a, b) and is_same(b, c) { is_same(a, c) }
    }
}
