// Limits how far a pattern can grow, by counting just the events that it could use. Those that are
// barred, or are too rare, make a sequence longer but give a pattern no more room.
part room_proofs

import ./database { Database, Event, Tallies }
import ./growth { has_growth }
import ./meaning {
  AnyPattern, are_allowed, are_valid, event_support, is_barred, is_match, is_part_of,
}
import ./projection { Projection, Window }
import ./subsequences
import ./suffixes { goes_on, starts_at, support_after }

pub type Room {
  // The fewest sequences that a pattern has to stay in as it grows.
  pub readonly min_count: Int,
  // `usable[sequence][n]` is the number of usable events among that sequence's last n. It only goes
  // back as far as the sequence was measured.
  usable: Map<Size, List<Int>> = Map(),
}

// Returns a room that rules nothing out.
pub fn Room.unmeasured(min_count: Int) -> Room { Room { min_count } }

// Measures all that follows the start of a projection, in each of its sequences. An event has to be
// frequent there to be usable, so this says more of a longer pattern's projection.
pub fn Room.after(
  database: Database,
  projection: Projection,
  min_count: Int,
  edit tallies: Tallies,
) -> Room {
  spec is_ready =
    (old tallies).is_blank() and are_valid(database, projection.windows) and min_count >= 1
  claim result.min_count == min_count
  claim if (old tallies).is_blank() { tallies.is_blank() }
  claim if is_ready { result.is_valid(database) }

  tails = tails_of(database, projection)
  events = Set.of(database.branches(tails, min_count, edit tallies).map(branch => branch.event))
  var usable = Map<Size, List<Int>>()
  for tail in tails {
    invariant if is_ready { are_counts_of(database, tails, events, usable) }

    usable[tail.sequence] = counts_from_end(database.sequences[tail.sequence][tail.start..], events)
  }

  room = Room { min_count, usable }
  proof if is_ready { counts_make_a_room(database, tails, events, room) }
  room
}

// Returns one window for each of a projection's sequences, from its first one's start to the end.
pub fn tails_of(database: Database, projection: Projection) -> List<Window> {
  spec is_ready = are_valid(database, projection.windows)
  claim if is_ready { are_tails(database, result) }

  var tails = Projection.new()
  for at, window in projection.windows {
    invariant if is_ready {
      tails.is_valid()
        and are_tails(database, tails.windows)
        and every later in projection.windows[at..] { tails.can_add(later) }
    }

    tails.add(Window { ..window, end: database.sequences[window.sequence].size })
  }

  tails.windows
}

fn counts_from_end(events: [Event], usable: Set<Event>) -> List<Int> {
  claim result.size == events.size + 1 and are_counts_from_end(events, usable, result)

  var counts: List<Int> = [0]
  for event in reverse events {
    counts.push(counts[counts.size - 1] + Int(usable.has(event)))
  }

  counts
}

// Whether too few of a projection's sequences have `needed` usable events left.
pub fn Room.rules_out(self, database: Database, projection: Projection, needed: Int) -> Bool {
  spec windows = projection.windows
  spec is_ready = @is_valid(database) and are_valid(database, windows)
  claim if is_ready and result {
    needed > 0 and not has_growth(database, windows, needed, @min_count)
  }

  if needed <= 0 { return false }

  var count = 0, last: Size? = none
  for at, window in projection.windows {
    invariant if last is some(sequence) { @has_enough(database, windows[..at], sequence, needed) }
    invariant if is_ready {
      count >= @support_with_enough(database, windows[..at], needed)
    }

    proof if is_ready { enough_adds_up(database, self, windows, at, needed) }
    left = @usable_from(database, window) else return false
    if left >= needed and last != window.sequence {
      count += 1
      last = window.sequence
      if count >= @min_count { return false }
    }
  }

  proof if is_ready and count < @min_count { growth_needs_room(database, self, windows, needed) }
  count < @min_count
}

// Counts the usable events from a window's start on, or returns none if they weren't measured.
fn Room.usable_from(self, database: Database, window: Window) -> Int? {
  claim result == @left_from(database, window.sequence, window.start)

  counts = try @usable.get(window.sequence)
  counts.get(database.sequences[window.sequence].size - window.start)
}

// Whether no way to go on, that's frequent in what was measured, is longer than the room for it.
pub spec fn Room.is_valid(self, database: Database) -> Bool {
  opaque
  @min_count >= 1 and every rest: AnyPattern {
    if are_allowed(database, rest.events)
        and @measured_support(database, rest.events) >= @min_count {
      every sequence: Size, start: Size {
        if @left_from(database, sequence, start) is some(left)
            and is_part_of(rest.events, database.sequences[sequence][start..]) {
          rest.events.size <= left
        }
      }
    }
  }
}
