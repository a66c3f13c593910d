// The steps of the proof that every count is exact.
import ./database { Branch, Database, Event }
import ./meaning {
  Place, can_follow, contains, continues, continues_until, ends_at, event_support, has_position,
  is_counted_until, is_found_before, is_match, is_projection_of, support,
}
import ./projection { Projection, Window, sequence_count }

// The place where a scan begins a window, or where it ends if there are no more.
pub spec fn start_of(database: Database, windows: [Window], at: Int) -> Place {
  window = windows.get(at) else return Place { sequence: database.sequences.size, position: 0 }
  Place { sequence: window.sequence, position: window.start }
}

// A scan can pass over any stretch that has no match.
pub proof fn scan_skips(
  database: Database,
  windows: [Window],
  branch: Branch,
  from: Place,
  to: Place,
) {
  require continues_until(database, windows, branch, from),
    not from.is_after(to.sequence, to.position)
  require every sequence: Size, position: Size {
    if is_match(database, windows, branch.event, sequence, position)
        and to.is_after(sequence, position) {
      from.is_after(sequence, position)
    }
  }

  claim continues_until(database, windows, branch, to)
}

// Once a match reaches the end of its sequence, a scan can pass over the later ones there.
pub proof fn scan_stops_early(
  database: Database,
  windows: [Window],
  branch: Branch,
  sequence: Size,
  position: Size,
  end: Int,
) {
  require continues_until(database, windows, branch, Place { sequence, position: position + 1 })
  require is_match(database, windows, branch.event, sequence, position), position < end
  require every next: Size {
    if next > position and has_position(database, sequence, next) {
      can_follow(database, sequence, position, next)
    }
  }

  claim continues_until(database, windows, branch, Place { sequence, position: end })
}

// A count can pass over any stretch that has no match.
pub proof fn count_skips(
  database: Database,
  windows: [Window],
  event: Int,
  count: Int,
  last: Size?,
  from: Place,
  to: Place,
) {
  require is_counted_until(database, windows, event, count, last, from),
    not from.is_after(to.sequence, to.position)
  require every sequence: Size, position: Size {
    if is_match(database, windows, event, sequence, position) and to.is_after(sequence, position) {
      from.is_after(sequence, position)
    }
  }

  claim is_counted_until(database, windows, event, count, last, to)
}

// A match adds to the count only if it's the first in its sequence. Any more before `end` add
// nothing.
pub proof fn count_takes_match(
  database: Database,
  windows: [Window],
  event: Int,
  count: Int,
  last: Size?,
  sequence: Size,
  position: Size,
  end: Size,
) {
  spec here = Place { sequence, position }
  spec next = Place { sequence, position: end }

  require position < end,
    is_counted_until(database, windows, event, count, last, here),
    is_match(database, windows, event, sequence, position)

  claim is_counted_until(database, windows, event, count + Int(last != sequence), sequence, next)

  count_differs_at(
    range_list(0, database.sequences.size),
    sequence,
    other => is_found_before(database, windows, event, other, here),
    other => is_found_before(database, windows, event, other, next),
  )
}

pub proof fn count_ends(
  database: Database,
  windows: [Window],
  event: Int,
  count: Int,
  last: Size?,
) {
  spec end = start_of(database, windows, windows.size)

  require is_counted_until(database, windows, event, count, last, end)

  claim count == event_support(database, windows, event)
}

// The count that decides whether to build a branch is the count that the branch ends up with.
pub proof fn branch_has_event_support(database: Database, windows: [Window], branch: Branch) {
  require continues(database, windows, branch)
  claim branch.projection.count == event_support(database, windows, branch.event)

  counts_its_sequences(branch.projection.windows, database.sequences.size)
  count_same(
    range_list(0, database.sequences.size),
    sequence => any window in branch.projection.windows { window.sequence == sequence },
    sequence => any position: Size {
      is_match(database, windows, branch.event, sequence, position)
    },
  )
}

// Counting along the windows gives the same answer as asking about each sequence in turn.
pub proof fn counts_its_sequences(windows: [Window], limit: Int) {
  require limit >= 0, every window in windows { window.sequence < limit }
  claim sequence_count(windows)
    == range_list(0, limit).count(sequence => any window in windows { window.sequence == sequence })

  if windows.last() is some(last) {
    earlier = windows[..windows.size - 1]
    counts_its_sequences(earlier, limit)
    count_differs_at(
      range_list(0, limit),
      last.sequence,
      sequence => any window in windows { window.sequence == sequence },
      sequence => any window in earlier { window.sequence == sequence },
    )
  }
}

// This is why PrefixSpan works: going on from a pattern's projection gives the longer pattern's.
pub proof fn branch_is_projection(
  database: Database,
  pattern: [Event],
  projection: Projection,
  branch: Branch,
) {
  require is_projection_of(database, pattern, projection),
    continues(database, projection.windows, branch)

  spec longer = pattern + [branch.event]
  claim is_projection_of(database, longer, branch.projection)

  prove every sequence: Size, position: Size {
    is_match(database, projection.windows, branch.event, sequence, position)
      == ends_at(database, longer, sequence, position)
  }

  prove every sequence: Size {
    branch.projection.has_sequence(sequence) == contains(database, sequence, longer)
  }

  counts_its_sequences(branch.projection.windows, database.sequences.size)
  prove branch.projection.count == support(database, longer)
}
