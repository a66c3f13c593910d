// The steps of the proofs about one list of events being a part of another.
part of subsequences

// Events before the place where a part is found make no difference.
pub proof fn part_of_tail(part: [Event], whole: [Event], from: Int, to: Int) {
  decreases to - from
  require 0 <= from <= to <= whole.size, is_part_of(part, whole[to..])
  claim is_part_of(part, whole[from..])

  if from < to {
    part_of_tail(part, whole, from + 1, to)
    part_gives_way(part, whole[from..])
  }
}

// Taking the first event that fits is never a mistake.
pub proof fn part_gives_way(part: [Event], whole: [Event]) {
  decreases whole.size
  claim if part.size > 0 and is_part_of(part, whole) { is_part_of(part[1..], whole) }
  claim if whole.size > 0 and is_part_of(part, whole[1..]) { is_part_of(part, whole) }

  if whole.size > 0 {
    part_gives_way(part, whole[1..])
    if part.size > 0 { part_gives_way(part[1..], whole[1..]) }
  }
}

// A sequence that has a match of a pattern has each of the pattern's parts.
pub proof fn match_has_part(
  database: Database,
  pattern: [Event],
  sequence: Int,
  position: Int,
  part: [Event],
) {
  decreases pattern.size
  require starts_at(database, pattern, sequence, position), is_part_of(part, pattern)

  spec events = database.sequences[sequence]
  claim is_part_of(part, events[position..])

  if part.size > 0 {
    spec rest = if part[0] == pattern[0] { part[1..] } else { part }
    prove every next: Size {
      if next > position and starts_at(database, pattern[1..], sequence, next) {
        is_part_of(rest, events[position + 1..])
      }
    } by {
      match_has_part(database, pattern[1..], sequence, next, rest)
      part_of_tail(rest, events, position + 1, next)
    }
  }
}

// A way to go on from some windows is a part of what follows the start of one of them.
pub proof fn windows_have_part(database: Database, windows: [Window], rest: [Event]) {
  claim every sequence, events in database.sequences {
    if goes_on(database, windows, sequence, rest) {
      any window in windows {
        window.sequence == sequence
          and window.start <= events.size
          and is_part_of(rest, events[window.start..])
      }
    }
  }

  prove every window in windows {
    every position: Size {
      if window.start <= position and starts_at(database, rest, window.sequence, position) {
        is_part_of(rest, database.sequences[window.sequence][window.start..])
      }
    }
  } by {
    match_has_part(database, rest, window.sequence, position, rest)
    part_of_tail(rest, database.sequences[window.sequence], window.start, position)
  }
}

pub proof fn sequence_has_part(database: Database, pattern: [Event], sequence: Int, part: [Event]) {
  require contains(database, sequence, pattern), is_part_of(part, pattern)

  spec events = database.sequences[sequence]
  claim is_part_of(part, events)

  suffixes.match_starts(database, pattern, sequence)
  prove every position: Size {
    if starts_at(database, pattern, sequence, position) { is_part_of(part, events) }
  } by {
    match_has_part(database, pattern, sequence, position, part)
    part_of_tail(part, events, 0, position)
  }
}

pub proof fn tail_is_part(part: [Event], whole: [Event], from: Int) {
  decreases from
  require 0 <= from <= part.size, is_part_of(part, whole)
  claim is_part_of(part[from..], whole)

  if from > 0 {
    tail_is_part(part, whole, from - 1)
    part_gives_way(part[from - 1..], whole)
  }
}

pub proof fn whole_has_events(part: [Event], whole: [Event]) {
  decreases whole.size
  require is_part_of(part, whole)
  claim every event in part { whole.has(event) }

  if part.size > 0 {
    whole_has_events(if part[0] == whole[0] { part[1..] } else { part }, whole[1..])
  }
}

// Without a gap limit, a sequence that contains a pattern contains each of the pattern's parts.
pub proof fn part_is_contained(database: Database, pattern: [Event], sequence: Int, part: [Event]) {
  require database.max_gap is none,
    contains(database, sequence, pattern),
    is_part_of(part, pattern),
    part.size > 0
  claim contains(database, sequence, part)

  sequence_has_part(database, pattern, sequence, part)
  part_has_match(database, part, sequence, 0)
  suffixes.match_starts(database, part, sequence)
}

pub proof fn part_has_match(database: Database, part: [Event], sequence: Int, from: Int) {
  decreases database.sequences[sequence].size - from
  require database.max_gap is none, 0 <= sequence < database.sequences.size, part.size > 0

  spec events = database.sequences[sequence]

  require 0 <= from <= events.size, is_part_of(part, events[from..])

  claim any position: Size {
    position >= from and starts_at(database, part, sequence, position)
  }

  if events[from] != part[0] {
    part_has_match(database, part, sequence, from + 1)
  } else {
    if part.size > 1 { part_has_match(database, part[1..], sequence, from + 1) }
  }
}

pub proof fn insertion_keeps_part(before: [Event], event: Event, after: [Event]) {
  decreases before.size
  claim is_part_of(before + after, before + [event] + after)

  if before.size > 0 {
    insertion_keeps_part(before[1..], event, after)
  } else {
    part_of_itself(after)
  }
}

pub proof fn part_of_itself(events: [Event]) { claim is_part_of(events, events) }

pub proof fn part_of_a_part(part: [Event], middle: [Event], whole: [Event]) {
  decreases whole.size
  require is_part_of(part, middle), is_part_of(middle, whole)
  claim is_part_of(part, whole)

  if part.size == 0 { return }
  if middle[0] == whole[0] {
    part_of_a_part(if part[0] == whole[0] { part[1..] } else { part }, middle[1..], whole[1..])
  } else {
    part_of_a_part(part, middle, whole[1..])
    part_gives_way(part, whole)
  }
}

pub proof fn parts_join(first: [Event], second: [Event], whole: [Event], middle: Int) {
  decreases middle
  require 0 <= middle <= whole.size,
    is_part_of(first, whole[..middle]),
    is_part_of(second, whole[middle..])
  claim is_part_of(first + second, whole)

  if first.size == 0 {
    part_of_tail(second, whole, 0, middle)
  } else {
    parts_join(
      if first[0] == whole[0] { first[1..] } else { first },
      second,
      whole[1..],
      middle - 1,
    )
  }
}

pub proof fn reversing_keeps_parts(part: [Event], whole: [Event]) {
  decreases whole.size
  claim if is_part_of(part, whole) { is_part_of(part.reversed(), whole.reversed()) }

  if part.size == 0 or not is_part_of(part, whole) { return }

  spec rest = if part[0] == whole[0] { part[1..] } else { part }
  reversing_keeps_parts(rest, whole[1..])
  adding_keeps_parts(rest.reversed(), whole[1..].reversed(), whole[0])
}

proof fn adding_keeps_parts(part: [Event], whole: [Event], event: Event) {
  decreases whole.size
  require is_part_of(part, whole)
  claim is_part_of(part, whole + [event]) and is_part_of(part + [event], whole + [event])

  if whole.size > 0 {
    adding_keeps_parts(
      if part.size > 0 and part[0] == whole[0] { part[1..] } else { part },
      whole[1..],
      event,
    )
  }
}
