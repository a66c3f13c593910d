// Finds the long runs of one event in a sequence, so that a scan can take each in one step. A
// pattern grows along a run one event at a time, and would otherwise read the rest of it each time.
import ./database { Event }

// Shorter runs are read quickly enough, and aren't worth the memory.
const long_run = 16

// Returns where the run at each position ends, or an empty list if no run is long.
pub fn run_ends_of(events: [Event]) -> List<Size> {
  claim are_run_ends(events, result)

  if not has_long_run(events) { return [] }

  var ends: List<Size> = List.filled_by(events.size, position => position + 1)
  for position in reverse 1..events.size {
    if events[position - 1] == events[position] { ends[position - 1] = ends[position] }
  }

  ends
}

fn has_long_run(events: [Event]) -> Bool {
  var start = 0
  for position, event in events {
    if event != events[start] { start = position }
    if position + 1 - start >= long_run { return true }
  }

  false
}

// Returns the next position, up to `limit`, at which the event may change.
pub inline fn end_of_run(ends: [Size], position: Size, limit: Size) -> Size {
  if ends.get(position) is some(end) { min(end, limit) } else { position + 1 }
}

// Whether the same event is at each position from one that's listed up to its end.
pub spec fn are_run_ends(events: [Event], ends: [Size]) -> Bool {
  every start, end in ends {
    start < end <= events.size
      and every position in start..end { events[position] == events[start] }
  }
}
