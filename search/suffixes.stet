// The steps of the proofs about the patterns that a projection's own can grow into.
import ./counting
import ./database { Branch, Database, Event }
import ./meaning {
  can_follow, can_go_on_at, contains, continues, event_support, has_event, is_match,
  is_projection_of, support,
}
import ./projection { Projection, Window }

// Whether any valid match of the pattern has its first event at this position.
pub spec fn starts_at(database: Database, pattern: [Event], sequence: Int, position: Int) -> Bool {
  decreases pattern.size
  claim if result {
    has_event(database, sequence, position, pattern[0])
      and position + pattern.size <= database.sequences[sequence].size
  }

  if pattern.size == 0 or not has_event(database, sequence, position, pattern[0]) { return false }
  pattern.size == 1 or any next: Size {
    can_follow(database, sequence, position, next)
      and starts_at(database, pattern[1..], sequence, next)
  }
}

// Whether a match of `rest` starts inside the windows.
pub spec fn goes_on(database: Database, windows: [Window], sequence: Int, rest: [Event]) -> Bool {
  any position: Size {
    starts_at(database, rest, sequence, position)
      and any window in windows { window.covers(sequence, position) }
  }
}

// A match can be split anywhere.
pub proof fn match_splits(database: Database, pattern: [Event], rest: [Event], sequence: Int) {
  decreases rest.size
  require rest.size > 0
  claim contains(database, sequence, pattern + rest) == any position: Size {
    can_go_on_at(database, pattern, sequence, position)
      and starts_at(database, rest, sequence, position)
  }

  spec longer = pattern + [rest[0]]

  if rest.size > 1 { match_splits(database, longer, rest[1..], sequence) }
}

// A projection is all that's needed to tell which sequences contain a longer pattern.
pub proof fn projection_decides(
  database: Database,
  pattern: [Event],
  projection: Projection,
  rest: [Event],
) {
  require is_projection_of(database, pattern, projection), rest.size > 0
  claim every sequence: Size {
    contains(database, sequence, pattern + rest)
      == goes_on(database, projection.windows, sequence, rest)
  } by {
    match_splits(database, pattern, rest, sequence)
  }
}

// This is why a branch can be left out if its event is rare.
pub proof fn longer_is_rarer(
  database: Database,
  pattern: [Event],
  projection: Projection,
  longer: [Event],
) {
  require is_projection_of(database, pattern, projection), pattern.is_prefix_of(longer)
  require pattern.size < longer.size
  claim support(database, longer)
    <= event_support(database, projection.windows, longer[pattern.size])

  spec rest = longer[pattern.size..]
  projection_decides(database, pattern, projection, rest)
  prove every sequence: Size {
    if contains(database, sequence, longer) {
      any position: Size {
        is_match(database, projection.windows, rest[0], sequence, position)
      }
    }
  }
}

pub proof fn match_starts(database: Database, pattern: [Event], sequence: Int) {
  claim contains(database, sequence, pattern)
    == any position: Size { starts_at(database, pattern, sequence, position) }

  if pattern.size > 0 { match_splits(database, [], pattern, sequence) }
}

// The number of sequences in which a match of `rest` starts inside the windows.
pub spec fn support_after(database: Database, windows: [Window], rest: [Event]) -> Int {
  range_list(0, database.sequences.size)
    .count(sequence => goes_on(database, windows, sequence, rest))
}

// The count of a projection's pattern once `rest`, which may be empty, is added to it.
pub spec fn count_after(database: Database, projection: Projection, rest: [Event]) -> Int {
  if rest.size == 0 {
    Int(projection.count)
  } else {
    support_after(database, projection.windows, rest)
  }
}

pub proof fn projection_counts(
  database: Database,
  pattern: [Event],
  projection: Projection,
  rest: [Event],
) {
  require is_projection_of(database, pattern, projection), pattern.size > 0
  claim support(database, pattern + rest) == count_after(database, projection, rest)

  if rest.size > 0 { projection_decides(database, pattern, projection, rest) }
}

pub proof fn first_event_is_commoner(database: Database, windows: [Window], rest: [Event]) {
  require rest.size > 0
  claim support_after(database, windows, rest) <= event_support(database, windows, rest[0])
}

// A branch's projection is what's left of the windows once its event has been matched.
pub proof fn branch_takes_first(
  database: Database,
  windows: [Window],
  branch: Branch,
  rest: [Event],
) {
  require continues(database, windows, branch), rest.size > 0, rest[0] == branch.event
  claim support_after(database, windows, rest)
    == if rest.size == 1 {
      Int(branch.projection.count)
    } else {
      support_after(database, branch.projection.windows, rest[1..])
    }

  if rest.size == 1 {
    counting.branch_has_event_support(database, windows, branch)
    prove every sequence: Size {
      goes_on(database, windows, sequence, rest)
        == any position: Size { is_match(database, windows, rest[0], sequence, position) }
    }
  } else {
    prove every sequence: Size {
      goes_on(database, windows, sequence, rest)
        == goes_on(database, branch.projection.windows, sequence, rest[1..])
    }
  }
}

pub spec fn total_size(database: Database) -> Int { database.sequences.sum(events => events.size) }

pub proof fn match_is_short(database: Database, windows: [Window], rest: [Event]) {
  require support_after(database, windows, rest) > 0
  claim rest.size <= total_size(database)
}

pub proof fn pattern_is_short(database: Database, pattern: [Event]) {
  require support(database, pattern) > 0
  claim pattern.size <= total_size(database)

  prove every sequence in 0..database.sequences.size {
    if contains(database, sequence, pattern) { pattern.size <= database.sequences[sequence].size }
  } by {
    match_starts(database, pattern, sequence)
  }
}
