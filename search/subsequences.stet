// The steps of the proofs about one pattern that contains another.
import ./database { Database, Event }
import ./meaning { contains, is_part_of }
import ./suffixes { starts_at }

// Events before the place where a part is found make no difference.
pub proof fn part_of_tail(part: [Event], whole: [Event], from: Int, to: Int) {
  decreases to - from
  require 0 <= from <= to <= whole.size, is_part_of(part, whole[to..])
  claim is_part_of(part, whole[from..])

  if from < to {
    part_of_tail(part, whole, from + 1, to)
    prove whole[from..][1..] == whole[from + 1..]
    part_gives_way(part, whole[from..])
  }
}

// Taking the first event that fits is never a mistake.
proof fn part_gives_way(part: [Event], whole: [Event]) {
  decreases whole.size
  claim if part.size > 0 and is_part_of(part, whole) { is_part_of(part[1..], whole) }
  claim if whole.size > 0 and is_part_of(part, whole[1..]) { is_part_of(part, whole) }

  if whole.size > 0 {
    part_gives_way(part, whole[1..])
    if part.size > 0 { part_gives_way(part[1..], whole[1..]) }
  }
}

// A part's first event is somewhere, and its others are after that.
pub proof fn part_starts(part: [Event], whole: [Event], from: Int) {
  decreases whole.size - from
  require part.size > 0, 0 <= from <= whole.size, is_part_of(part, whole[from..])
  claim any at in from..whole.size {
    whole[at] == part[0] and is_part_of(part[1..], whole[at + 1..])
  }

  prove whole[from..][1..] == whole[from + 1..]

  if whole[from] != part[0] { part_starts(part, whole, from + 1) }
}

// A sequence that has a match of a pattern has each of the pattern's parts.
pub proof fn match_has_part(
  database: Database,
  pattern: [Event],
  sequence: Int,
  position: Int,
  part: [Event],
) {
  decreases pattern.size
  require starts_at(database, pattern, sequence, position), is_part_of(part, pattern)

  spec events = database.sequences[sequence]
  claim is_part_of(part, events[position..])

  if part.size > 0 {
    spec rest = if part[0] == pattern[0] { part[1..] } else { part }
    prove events[position..][1..] == events[position + 1..]
    prove every next: Size {
      if next > position and starts_at(database, pattern[1..], sequence, next) {
        is_part_of(rest, events[position + 1..])
      }
    } by {
      match_has_part(database, pattern[1..], sequence, next, rest)
      part_of_tail(rest, events, position + 1, next)
    }
  }
}

pub proof fn sequence_has_part(database: Database, pattern: [Event], sequence: Int, part: [Event]) {
  require contains(database, sequence, pattern), is_part_of(part, pattern)

  spec events = database.sequences[sequence]
  claim is_part_of(part, events)

  suffixes.match_starts(database, pattern, sequence)
  prove events[0..] == events
  prove every position: Size {
    if starts_at(database, pattern, sequence, position) { is_part_of(part, events) }
  } by {
    match_has_part(database, pattern, sequence, position, part)
    part_of_tail(part, events, 0, position)
  }
}

pub proof fn tail_is_part(part: [Event], whole: [Event], from: Int) {
  decreases from
  require 0 <= from <= part.size, is_part_of(part, whole)
  claim is_part_of(part[from..], whole)

  if from > 0 {
    tail_is_part(part, whole, from - 1)
    prove part[from - 1..][1..] == part[from..]
    part_gives_way(part[from - 1..], whole)
  } else {
    prove part[0..] == part
  }
}
