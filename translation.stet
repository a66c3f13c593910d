// The steps from what's proved of the numbered sequences to the rules about the caller's.
import ./rules {
  AnyEvents, absorbs, are_complete, are_distinct, are_in_order, are_same, count_in, is_in,
  matches_at, qualifies,
}
import ./search/database { Database, Event }
import ./search/meaning {
  AnyPattern, comes_before, contains, is_closed, is_part_of, is_wanted, replaces, support,
}
import ./search/numbering { has_no_repeats, is_equivalence, is_numbering, spells }
import ./search/subsequences
import ./search/suffixes { starts_at }
import ./seqminer { Options, Pattern }

// Whether a database and an alphabet stand for the caller's sequences. No real List has more than
// 2^48 items, but a proof's can.
pub spec fn stands_for<T: Owned + Copy>(
  database: Database,
  alphabet: [T],
  sequences: [List<T>],
  is_same: fn(T, T) -> Bool,
) -> Bool {
  is_equivalence(is_same)
    and database.goals is none
    and alphabet.size <= 1 << 48
    and is_numbering(alphabet, database.sequences, sequences, is_same)
}

// Two events are the same just if their numbers are.
proof fn numbers_decide<T: Owned + Copy>(
  alphabet: [T],
  a: T,
  a_number: Int,
  b: T,
  b_number: Int,
  is_same: fn(T, T) -> Bool,
) {
  require is_equivalence(is_same), has_no_repeats(alphabet, is_same)
  require 0 <= a_number < alphabet.size, is_same(alphabet[a_number], a)
  require 0 <= b_number < alphabet.size, is_same(alphabet[b_number], b)
  claim is_same(a, b) == (a_number == b_number)
}

proof fn matches_agree<T: Owned + Copy>(
  database: Database,
  alphabet: [T],
  sequences: [List<T>],
  numbers: [Event],
  pattern: [T],
  sequence: Int,
  at: Int,
  is_same: fn(T, T) -> Bool,
) {
  decreases pattern.size
  require stands_for(database, alphabet, sequences, is_same),
    spells(alphabet, numbers, pattern, is_same)
  require 0 <= sequence < sequences.size

  spec events = sequences[sequence]
  claim matches_at(events, pattern, at, database.max_gap, is_same)
    == starts_at(database, numbers, sequence, at)

  if pattern.size > 0 and 0 <= at < events.size {
    prove every next in at + 1..events.size {
      matches_at(events, pattern[1..], next, database.max_gap, is_same)
        == starts_at(database, numbers[1..], sequence, next)
    } by {
      matches_agree(
        database,
        alphabet,
        sequences,
        numbers[1..],
        pattern[1..],
        sequence,
        next,
        is_same,
      )
    }
  }
}

pub proof fn counts_agree<T: Owned + Copy>(
  database: Database,
  alphabet: [T],
  sequences: [List<T>],
  numbers: [Event],
  pattern: [T],
  is_same: fn(T, T) -> Bool,
) {
  require stands_for(database, alphabet, sequences, is_same),
    spells(alphabet, numbers, pattern, is_same)
  claim count_in(sequences, pattern, database.max_gap, is_same) == support(database, numbers)

  prove every sequence, events in sequences {
    is_in(events, pattern, database.max_gap, is_same) == contains(database, sequence, numbers)
  } by {
    suffixes.match_starts(database, numbers, sequence)
    prove every at in 0..events.size {
      matches_at(events, pattern, at, database.max_gap, is_same)
        == starts_at(database, numbers, sequence, at)
    } by {
      matches_agree(database, alphabet, sequences, numbers, pattern, sequence, at, is_same)
    }
  }
}

// Each number of a pattern that's in some sequence stands for an event.
pub proof fn numbers_are_known(database: Database, alphabet_size: Int, numbers: [Event]) {
  require every events in database.sequences {
    every number in events { number < alphabet_size }
  }

  require support(database, numbers) > 0
  claim every number in numbers { 0 <= number < alphabet_size }

  prove every sequence in 0..database.sequences.size {
    if contains(database, sequence, numbers) {
      every number in numbers { 0 <= number < alphabet_size }
    }
  } by {
    subsequences.sequence_has_part(database, numbers, sequence, numbers)
    subsequences.whole_has_events(numbers, database.sequences[sequence])
  }
}

// Each event's place in the alphabet.
pub spec fn numbers_of<T: Owned + Copy>(
  alphabet: [T],
  events: [T],
  is_same: fn(T, T) -> Bool,
) -> [Event] {
  events.map(event => number_in(alphabet, event, is_same))
}

spec fn number_in<T: Owned + Copy>(alphabet: [T], event: T, is_same: fn(T, T) -> Bool) -> Event {
  claim if alphabet.size <= 1 << 48 and any known in alphabet { is_same(known, event) } {
    result < alphabet.size and is_same(alphabet[result], event)
  }

  min(alphabet.find_where(known => is_same(known, event)) else 0, 1 << 48)
}

// Each event of a pattern that's in some sequence has a number.
proof fn events_are_known<T: Owned + Copy>(
  database: Database,
  alphabet: [T],
  sequences: [List<T>],
  pattern: [T],
  is_same: fn(T, T) -> Bool,
) {
  require stands_for(database, alphabet, sequences, is_same),
    count_in(sequences, pattern, database.max_gap, is_same) > 0
  claim spells(alphabet, numbers_of(alphabet, pattern, is_same), pattern, is_same)

  prove every sequence, events in sequences {
    every at in 0..events.size {
      if matches_at(events, pattern, at, database.max_gap, is_same) {
        every event in pattern {
          any known in alphabet { is_same(known, event) }
        }
      }
    }
  } by {
    match_has_known_events(
      alphabet,
      database.sequences[sequence],
      events,
      pattern,
      at,
      database.max_gap,
      is_same,
    )
  }
}

pub proof fn match_has_known_events<T: Owned + Copy>(
  alphabet: [T],
  numbers: [Event],
  events: [T],
  pattern: [T],
  at: Int,
  max_gap: Int?,
  is_same: fn(T, T) -> Bool,
) {
  decreases pattern.size
  require is_equivalence(is_same),
    spells(alphabet, numbers, events, is_same),
    matches_at(events, pattern, at, max_gap, is_same)
  claim every event in pattern {
    any known in alphabet { is_same(known, event) }
  }

  prove every next in at + 1..events.size {
    if matches_at(events, pattern[1..], next, max_gap, is_same) {
      every event in pattern[1..] {
        any known in alphabet { is_same(known, event) }
      }
    }
  } by {
    match_has_known_events(alphabet, numbers, events, pattern[1..], next, max_gap, is_same)
  }
}

// One pattern contains another just if the same is true of their numbers.
pub proof fn parts_agree<T: Owned + Copy>(
  alphabet: [T],
  whole_numbers: [Event],
  whole: [T],
  part_numbers: [Event],
  part: [T],
  from: Int,
  is_same: fn(T, T) -> Bool,
) {
  decreases whole.size - from
  require is_equivalence(is_same),
    has_no_repeats(alphabet, is_same),
    part.size > 0,
    0 <= from <= whole.size
  require spells(alphabet, whole_numbers, whole, is_same),
    spells(alphabet, part_numbers, part, is_same)
  claim is_part_of(part_numbers, whole_numbers[from..])
    == any at in from..whole.size { matches_at(whole, part, at, none, is_same) }

  if from < whole.size {
    numbers_decide(alphabet, whole[from], whole_numbers[from], part[0], part_numbers[0], is_same)
    subsequences.part_gives_way(part_numbers, whole_numbers[from..])
    parts_agree(alphabet, whole_numbers, whole, part_numbers, part, from + 1, is_same)
    if part.size > 1 {
      parts_agree(alphabet, whole_numbers, whole, part_numbers[1..], part[1..], from + 1, is_same)
    }
  }
}

// A pattern qualifies just if the search wants its numbers.
pub proof fn wishes_agree<T: Owned + Copy>(
  database: Database,
  alphabet: [T],
  sequences: [List<T>],
  options: Options,
  numbers: [Event],
  pattern: [T],
  is_same: fn(T, T) -> Bool,
) {
  require stands_for(database, alphabet, sequences, is_same),
    database.max_gap == options.max_gap,
    spells(alphabet, numbers, pattern, is_same)
  claim qualifies(sequences, options, pattern, is_same) == is_wanted(database, options, numbers)

  counts_agree(database, alphabet, sequences, numbers, pattern, is_same)
  if pattern.size == 0 or support(database, numbers) <= 0 { return }

  prove every longer: AnyEvents<T> {
    if absorbs(sequences, options, longer.events, pattern, is_same) {
      not is_closed(database, options, numbers)
    }
  } by {
    spec numbered = AnyPattern { events: numbers_of(alphabet, longer.events, is_same) }
    events_are_known(database, alphabet, sequences, longer.events, is_same)
    parts_agree(alphabet, numbered.events, longer.events, numbers, pattern, 0, is_same)
  }

  prove every longer: AnyPattern {
    if replaces(database, options, longer.events, numbers) {
      any other: AnyEvents<T> { absorbs(sequences, options, other.events, pattern, is_same) }
    }
  } by {
    numbers_are_known(database, alphabet.size, longer.events)
    spec spelled = AnyEvents { events: longer.events.map(number => alphabet[number]) }
    parts_agree(alphabet, longer.events, spelled.events, numbers, pattern, 0, is_same)
  }
}

// The patterns that a miner has returned, as numbers.
pub spec data Numbered { patterns: List<List<Event>> }

pub spec fn Numbered.stand_for<T: Owned + Copy>(
  self,
  all: [Pattern<T>],
  alphabet: [T],
  is_same: fn(T, T) -> Bool,
) -> Bool {
  @patterns.size == all.size and every i, numbers in @patterns {
    spells(alphabet, numbers, all[i].events, is_same)
      and every at, number in numbers { identical(alphabet[number], all[i].events[at]) }
  }
}

pub spec fn Numbered.are_ascending(self) -> Bool {
  every j in 0..@patterns.size {
    every i in 0..j { comes_before(@patterns[i], @patterns[j]) }
  }
}

pub spec fn Numbered.are_ascending_to(self, last: [Event]) -> Bool {
  @are_ascending() and every numbers in @patterns { numbers == last or comes_before(numbers, last) }
}

pub spec fn Numbered.have_all_up_to(
  self,
  last: [Event],
  database: Database,
  options: Options,
) -> Bool {
  every other: AnyPattern {
    if is_wanted(database, options, other.events) and not comes_before(last, other.events) {
      any numbers in @patterns { numbers == other.events }
    }
  }
}

pub proof fn nothing_is_missing<T: Owned + Copy>(
  database: Database,
  alphabet: [T],
  sequences: [List<T>],
  options: Options,
  numbered: Numbered,
  all: [Pattern<T>],
  is_same: fn(T, T) -> Bool,
) {
  require stands_for(database, alphabet, sequences, is_same),
    database.max_gap == options.max_gap,
    numbered.stand_for(all, alphabet, is_same)
  require every other: AnyPattern {
    if is_wanted(database, options, other.events) {
      any numbers in numbered.patterns { numbers == other.events }
    }
  }

  claim are_complete(all, sequences, options, is_same)

  prove every pattern: AnyEvents<T> {
    if qualifies(sequences, options, pattern.events, is_same) {
      any found in all { are_same(found.events, pattern.events, is_same) }
    }
  } by {
    spec wanted = AnyPattern { events: numbers_of(alphabet, pattern.events, is_same) }
    events_are_known(database, alphabet, sequences, pattern.events, is_same)
    wishes_agree(database, alphabet, sequences, options, wanted.events, pattern.events, is_same)
    prove every i, numbers in numbered.patterns {
      if numbers == wanted.events { are_same(all[i].events, pattern.events, is_same) }
    }
  }
}

pub proof fn order_carries_over<T: Owned + Copy>(
  alphabet: [T],
  numbered: Numbered,
  all: [Pattern<T>],
  is_same: fn(T, T) -> Bool,
) {
  require is_equivalence(is_same), has_no_repeats(alphabet, is_same), alphabet.size <= 1 << 48
  require numbered.stand_for(all, alphabet, is_same), numbered.are_ascending()
  claim are_distinct(all, is_same) and are_in_order(all, alphabet, is_same)

  prove every i, numbers in numbered.patterns {
    numbers_of(alphabet, all[i].events, is_same) == numbers
  }
}
