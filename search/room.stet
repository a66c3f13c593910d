// Limits how far a pattern can grow, by counting just the events that it could use. Those that are
// barred, or are too rare, make a sequence longer but give a pattern no more room.
import ./database { Database, Event, Tallies }
import ./projection { Projection, Window }

pub type Room {
  // The fewest sequences that a pattern has to stay in as it grows.
  pub readonly min_count: Int,
  // `usable[sequence][n]` is the number of usable events among that sequence's last n. It only goes
  // back as far as the sequence was measured.
  usable: Map<Size, List<Int>> = Map(),
}

// Returns a room that rules nothing out.
pub fn Room.unmeasured(min_count: Int) -> Room { Room { min_count } }

// Measures all that follows the start of a projection, in each of its sequences. An event has to be
// frequent there to be usable, so this says more of a longer pattern's projection.
pub fn Room.after(
  database: Database,
  projection: Projection,
  min_count: Int,
  edit tallies: Tallies,
) -> Room {
  tails = tails_of(database, projection)
  events = Set.of(database.branches(tails, min_count, edit tallies).map(branch => branch.event))
  var usable = Map<Size, List<Int>>()
  for tail in tails {
    usable[tail.sequence] = counts_from_end(database.sequences[tail.sequence][tail.start..], events)
  }

  Room { min_count, usable }
}

// Returns one window for each of a projection's sequences, from its first one's start to the end.
pub fn tails_of(database: Database, projection: Projection) -> List<Window> {
  var tails = Projection.new()
  for window in projection.windows {
    tails.add(Window { ..window, end: database.sequences[window.sequence].size })
  }

  tails.windows
}

fn counts_from_end(events: [Event], usable: Set<Event>) -> List<Int> {
  var counts: List<Int> = [0]
  for event in reverse events {
    counts.push(counts[counts.size - 1] + Int(usable.has(event)))
  }

  counts
}

// Whether too few of a projection's sequences have `needed` usable events left.
pub fn Room.rules_out(self, database: Database, projection: Projection, needed: Int) -> Bool {
  if needed <= 0 { return false }

  var count = 0, last: Size? = none
  for window in projection.windows {
    left = @usable_from(database, window) else return false
    if left >= needed and last != window.sequence {
      count += 1
      last = window.sequence
      if count >= @min_count { return false }
    }
  }

  count < @min_count
}

// Counts the usable events from a window's start on, or returns none if they weren't measured.
fn Room.usable_from(self, database: Database, window: Window) -> Int? {
  counts = try @usable.get(window.sequence)
  counts.get(database.sequences[window.sequence].size - window.start)
}
