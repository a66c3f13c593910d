// A tail is what's left of a sequence after a match. A pattern can't grow by more events than its
// tails have, which often settles that question without a search.
part tails_proofs

import ./budget { Meter }
import ./database { Database, Event, Tallies }
import ./growth { has_growth }
import ./meaning {
  AnyPattern, are_allowed, are_valid, event_support, is_barred, is_match, is_part_of,
  is_projection_of, support,
}
import ./projection { Projection, Window }
import ./subsequences
import ./suffixes { support_after }

// Whether fewer than `min_count` of a projection's sequences have a tail of `needed` events. Given
// `usable`, it counts just those events, and returns false if it meets a tail that wasn't measured.
pub fn tails_are_short(
  database: Database,
  projection: Projection,
  needed: Int,
  min_count: Int,
  usable: UsableCounts? = none,
) -> Bool {
  spec windows = projection.windows
  spec is_ready = are_valid(database, windows)
  claim if is_ready {
    result
      == (needed > 0
        and are_measured(database, windows, usable)
        and support_with_tail(database, windows, needed, usable) < min_count)
  }

  claim if is_ready and are_right(database, usable, min_count) and result {
    not has_growth(database, windows, needed, min_count)
  }

  if needed <= 0 { return false }

  var count = 0, last: Size? = none
  for at, window in projection.windows {
    invariant if last is some(sequence) {
      has_tail(database, windows[..at], sequence, needed, usable)
    }

    invariant if is_ready {
      are_measured(database, windows[..at], usable)
        and count == support_with_tail(database, windows[..at], needed, usable)
        and every earlier in windows[..at] {
          if size_of_tail(database, earlier, usable) is some(size) and size >= needed {
            last is some(sequence) and earlier.sequence <= sequence
          }
        }
    }

    proof if is_ready { tails_add_up(database, windows, at, needed, usable) }
    size = tail_size(database, window, usable) else return false
    if size >= needed and last != window.sequence {
      count += 1
      last = window.sequence
      if count >= min_count { return false }
    }
  }

  proof if is_ready and are_right(database, usable, min_count) and count < min_count {
    growth_needs_tails(database, windows, needed, min_count, usable)
  }

  count < min_count
}

// Counts the events from a window's start on, or returns none if they weren't measured.
fn tail_size(database: Database, window: Window, usable: UsableCounts?) -> Int? {
  claim result == size_of_tail(database, window, usable)

  size = database.sequences[window.sequence].size - window.start
  measured = usable else return size
  (try measured.counts.get(window.sequence)).get(size)
}

// How many events in each tail a pattern could use. Those that are barred, or are too rare, make a
// tail longer but don't let a pattern grow any further.
pub type UsableCounts {
  // `counts[sequence][n]` is the number of usable events among that sequence's last n. It only goes
  // back as far as the sequence was measured.
  counts: Map<Size, List<Int>>,
}

// Measures a projection's tails. An event has to be in `min_count` of them to be usable, so a
// longer pattern's projection may show more.
pub fn UsableCounts.after(
  database: Database,
  projection: Projection,
  min_count: Int,
  edit tallies: Tallies,
  edit meter: Meter,
) -> UsableCounts {
  spec is_ready =
    (old tallies).is_blank() and are_valid(database, projection.windows) and min_count >= 1
  claim if (old tallies).is_blank() { tallies.is_blank() }
  claim if is_ready { result.is_valid(database, min_count) }

  tails = tails_of(database, projection)
  events = Set.of(
    database.branches(tails, min_count, edit tallies, edit meter).map(branch => branch.event)
  )
  var counts = Map<Size, List<Int>>()
  for tail in tails {
    invariant if is_ready { are_counts_of(database, tails, events, counts) }

    counts[tail.sequence] = counts_from_end(database.sequences[tail.sequence][tail.start..], events)
  }

  usable = UsableCounts { counts }
  proof if is_ready { counts_are_valid(database, tails, events, usable, min_count) }
  usable
}

// Returns one window for each of a projection's sequences, from its first one's start to the end.
pub fn tails_of(database: Database, projection: Projection) -> List<Window> {
  spec is_ready = are_valid(database, projection.windows)
  claim if is_ready { are_tails(database, result) }

  var tails = Projection.new()
  for at, window in projection.windows {
    invariant if is_ready {
      tails.is_valid()
        and are_tails(database, tails.windows)
        and every later in projection.windows[at..] { tails.can_add(later) }
    }

    tails.add(Window { ..window, end: database.sequences[window.sequence].size })
  }

  tails.windows
}

fn counts_from_end(events: [Event], usable: Set<Event>) -> List<Int> {
  claim result.size == events.size + 1 and are_counts_from_end(events, usable, result)

  var counts: List<Int> = [0]
  for event in reverse events {
    counts.push(counts[counts.size - 1] + Int(usable.has(event)))
  }

  counts
}

// The number of sequences that have a tail of `needed` events from the start of one of the windows.
pub spec fn support_with_tail(
  database: Database,
  windows: [Window],
  needed: Int,
  usable: UsableCounts?,
) -> Int {
  range_list(0, database.sequences.size)
    .count(sequence => has_tail(database, windows, sequence, needed, usable))
}

pub spec fn are_right(database: Database, usable: UsableCounts?, min_count: Int) -> Bool {
  measured = usable else return true
  measured.is_valid(database, min_count)
}

// Whether no way to go on, that's frequent in what was measured, has more events than were counted.
pub spec fn UsableCounts.is_valid(self, database: Database, min_count: Int) -> Bool {
  opaque
  min_count >= 1 and every rest: AnyPattern {
    if are_allowed(database, rest.events)
        and @measured_support(database, rest.events) >= min_count {
      every sequence: Size, start: Size {
        if @left_from(database, sequence, start) is some(left)
            and is_part_of(rest.events, database.sequences[sequence][start..]) {
          rest.events.size <= left
        }
      }
    }
  }
}
