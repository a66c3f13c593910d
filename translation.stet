// The steps from what's proved of the numbered sequences to the rules about the caller's.
import ./rules { count_in, is_in, matches_at }
import ./search/database { Database, Event }
import ./search/meaning { contains, support }
import ./search/numbering { has_no_repeats, is_equivalence, is_numbering, spells }
import ./search/subsequences
import ./search/suffixes { starts_at }

// Whether a database and an alphabet stand for the caller's sequences.
pub spec fn stands_for<T: Owned + Copy>(
  database: Database,
  alphabet: [T],
  sequences: [List<T>],
  is_same: fn(T, T) -> Bool,
) -> Bool {
  is_equivalence(is_same) and is_numbering(alphabet, database.sequences, sequences, is_same)
}

// Two events are the same just if their numbers are.
proof fn numbers_decide<T: Owned + Copy>(
  alphabet: [T],
  a: T,
  a_number: Int,
  b: T,
  b_number: Int,
  is_same: fn(T, T) -> Bool,
) {
  require is_equivalence(is_same), has_no_repeats(alphabet, is_same)
  require 0 <= a_number < alphabet.size, is_same(alphabet[a_number], a)
  require 0 <= b_number < alphabet.size, is_same(alphabet[b_number], b)
  claim is_same(a, b) == (a_number == b_number)
}

proof fn matches_agree<T: Owned + Copy>(
  database: Database,
  alphabet: [T],
  sequences: [List<T>],
  numbers: [Event],
  pattern: [T],
  sequence: Int,
  at: Int,
  is_same: fn(T, T) -> Bool,
) {
  decreases pattern.size
  require stands_for(database, alphabet, sequences, is_same),
    spells(alphabet, numbers, pattern, is_same)
  require 0 <= sequence < sequences.size

  spec events = sequences[sequence]
  claim matches_at(events, pattern, at, database.max_gap, is_same)
    == starts_at(database, numbers, sequence, at)

  prove spells(alphabet, database.sequences[sequence], events, is_same)
  if pattern.size > 0 and 0 <= at < events.size {
    numbers_decide(
      alphabet,
      events[at],
      database.sequences[sequence][at],
      pattern[0],
      numbers[0],
      is_same,
    )
    prove every next in at + 1..events.size {
      matches_at(events, pattern[1..], next, database.max_gap, is_same)
        == starts_at(database, numbers[1..], sequence, next)
    } by {
      matches_agree(
        database,
        alphabet,
        sequences,
        numbers[1..],
        pattern[1..],
        sequence,
        next,
        is_same,
      )
    }
  }
}

pub proof fn counts_agree<T: Owned + Copy>(
  database: Database,
  alphabet: [T],
  sequences: [List<T>],
  numbers: [Event],
  pattern: [T],
  is_same: fn(T, T) -> Bool,
) {
  require stands_for(database, alphabet, sequences, is_same),
    spells(alphabet, numbers, pattern, is_same)
  claim count_in(sequences, pattern, database.max_gap, is_same) == support(database, numbers)

  prove every sequence, events in sequences {
    is_in(events, pattern, database.max_gap, is_same) == contains(database, sequence, numbers)
  } by {
    suffixes.match_starts(database, numbers, sequence)
    prove every at in 0..events.size {
      matches_at(events, pattern, at, database.max_gap, is_same)
        == starts_at(database, numbers, sequence, at)
    } by {
      matches_agree(database, alphabet, sequences, numbers, pattern, sequence, at, is_same)
    }
  }
}

// Each number of a pattern that's in some sequence stands for an event.
pub proof fn numbers_are_known<T: Owned + Copy>(
  database: Database,
  alphabet: [T],
  sequences: [List<T>],
  numbers: [Event],
  is_same: fn(T, T) -> Bool,
) {
  require stands_for(database, alphabet, sequences, is_same), support(database, numbers) > 0
  claim every number in numbers { 0 <= number < alphabet.size }

  prove every sequence in 0..sequences.size {
    if contains(database, sequence, numbers) {
      every number in numbers { 0 <= number < alphabet.size }
    }
  } by {
    subsequences.part_of_itself(numbers)
    subsequences.sequence_has_part(database, numbers, sequence, numbers)
    subsequences.whole_has_events(numbers, database.sequences[sequence])
    prove spells(alphabet, database.sequences[sequence], sequences[sequence], is_same)
  }
}
