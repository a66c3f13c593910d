// The sequences that are mined, and the step that grows a pattern by one event.
import ./options { Gap }
import ./projection { Projection, Window }

// Events are numbered from 0, so that the search needn't hash or compare the caller's own.
pub type Event = Size

pub type Database {
  pub readonly sequences: List<List<Event>>,
  pub readonly event_count: Size,
  max_gap: Gap?,
}

pub fn Database.new(
  take sequences: List<List<Event>>,
  event_count: Size,
  max_gap: Gap? = none,
) -> Database {
  Database { sequences, event_count, max_gap }
}

// Returns the projection of the empty pattern, whose next event can be anywhere.
pub fn Database.whole(self) -> Projection {
  var whole = Projection.new()
  for sequence, events in @sequences { whole.add(Window { sequence, start: 0, end: events.size }) }
  whole
}

// Returns the positions where a pattern can go on after it has matched the event at `position`.
fn Database.window_after(self, sequence: Size, position: Size) -> Window {
  size = @sequences[sequence].size
  start = position + 1

  // The limit can be any Int, so it's compared with what's left before it's added to anything.
  end = if @max_gap is some(gap) and gap < size - start { start + gap + 1 } else { size }
  Window { sequence, start, end }
}

// An event that can follow a pattern, and the projection of the pattern with that event added.
pub data Branch { event: Event, projection: Projection }

// What `branches` has found out about one event. `branch` is its place in the result.
type Tally { count: Size = 0, last_sequence: Size? = none, branch: Size? = none }

// Scratch space for `branches`, which leaves it blank again. It's kept from call to call so that a
// call's cost depends on the windows that it reads, and not on how many different events there are.
pub type Tallies { by_event: List<Tally> }

pub fn Tallies.new(database: Database) -> Tallies {
  Tallies { by_event: List.filled(database.event_count, Tally {}) }
}

// Returns a branch for each event that's inside the windows of at least `min_count` sequences, in
// order of the events' numbers. It counts first, so that it builds no projection for a rare event.
pub fn Database.branches(
  self,
  windows: [Window],
  min_count: Int,
  edit tallies: Tallies,
) -> List<Branch> {
  seen = @count_events(windows, edit tallies)
  var frequent = seen.filter(event => tallies.by_event[event].count >= min_count)
  frequent.sort()
  for branch, event in frequent { tallies.by_event[event].branch = branch }

  var branches = frequent.map(event => Branch { event, projection: Projection.new() })
  if not branches.is_empty() { @project(windows, tallies, edit branches) }
  for event in seen { tallies.by_event[event] = Tally {} }
  branches
}

// Counts the sequences in whose windows each event is, and returns the events that it saw.
fn Database.count_events(self, windows: [Window], edit tallies: Tallies) -> List<Event> {
  var seen = List<Event>()
  for window in windows {
    for event in @sequences[window.sequence][window.start..window.end] {
      edit tally = tallies.by_event[event]
      if tally.count == 0 { seen.push(event) }
      tally.count += Int(tally.last_sequence != window.sequence)
      tally.last_sequence = window.sequence
    }
  }

  seen
}

// Adds each match inside the windows to its event's branch, if the event has one. Under a gap
// limit the earliest match isn't enough, since a later one reaches positions that it doesn't.
fn Database.project(self, windows: [Window], tallies: Tallies, edit branches: [Branch]) {
  for window in windows {
    events = @sequences[window.sequence]
    for position in window.start..window.end {
      branch = tallies.by_event[events[position]].branch else continue
      branches[branch].projection.add(@window_after(window.sequence, position))
    }
  }
}

// Whether going on from a projection with the branch's event gives exactly the branch's windows.
pub fn Database.leads_to(self, from: Projection, branch: Branch) -> Bool {
  if from.count < branch.projection.count { return false }

  wanted = branch.projection.windows
  var reached = Projection.new()
  for window in from.windows {
    // The answer is usually no, and the first few sequences usually show it.
    if wanted.get(reached.windows.size) is some(next) and next.sequence < window.sequence {
      return false
    }

    events = @sequences[window.sequence]
    for position in window.start..window.end {
      if events[position] != branch.event { continue }
      after = @window_after(window.sequence, position)
      reached.add(after)
      if after.end == events.size { break }  // A later match would add nothing.
    }
  }

  reached.windows == wanted
}

// Counts the sequences that have at least `needed` events left after a pattern's earliest match.
pub fn Database.count_with_room(self, projection: Projection, needed: Int) -> Int {
  var count = 0, previous: Size? = none
  for window in projection.windows {
    is_earliest = previous != window.sequence
    if is_earliest and @sequences[window.sequence].size - window.start >= needed { count += 1 }
    previous = window.sequence
  }

  count
}
