// The sequences that are mined, and the step that grows a pattern by one event.
import ./budget { Meter }
import ./counting
import ./goals { Goals }
import ./meaning {
  Place, are_ascending, are_valid, can_follow, continues, continues_until, event_support, is_barred,
  is_counted_until, is_match, is_projection_of,
}
import ./options { Gap }
import ./projection { Projection, Window }
import ./runs { are_run_ends, end_of_run, run_ends_of }

// Events are numbered from 0, so that the search needn't hash or compare the caller's own.
pub type Event = Size

pub type Database {
  pub readonly sequences: List<List<Event>>,
  pub readonly event_count: Size,
  pub readonly max_gap: Gap?,
  // This is none unless routes are wanted. Then each sequence is held in reverse.
  pub readonly goals: Goals? = none,
  run_ends: List<List<Size>>,
}
  claim have_run_ends(@sequences, @run_ends)

pub fn Database.new(
  take sequences: List<List<Event>>,
  event_count: Size,
  max_gap: Gap? = none,
) -> Database {
  run_ends = sequences.map(events => run_ends_of(events))
  Database { sequences, event_count, max_gap, run_ends }
}

pub fn Database.for_routes(
  take sequences: List<List<Event>>,
  max_gap: Gap?,
  take goals: Goals,
) -> Database {
  claim result.max_gap == max_gap and result.goals == old goals
  claim result.sequences.size == old sequences.size
  claim every i, events in result.sequences { events == (old sequences)[i].reversed() }

  for edit events in sequences { events.reverse() }
  run_ends = sequences.map(events => run_ends_of(events))
  Database { sequences, event_count: goals.is_goal.size, max_gap, goals, run_ends }
}

// Whether an event has to be kept out of leads.
pub fn Database.bars(self, event: Event) -> Bool {
  claim result == is_barred(self, event)

  @goals is some(goals) and goals.is_barred[event]
}

// Returns the projection of the empty pattern, whose next event can be anywhere.
pub fn Database.whole(self) -> Projection {
  claim is_projection_of(self, [], result)

  var whole = Projection.new()
  for sequence, events in @sequences { whole.add(Window { sequence, start: 0, end: events.size }) }

  whole
}

// Returns the positions where a pattern can go on after it has matched the event at `position`.
fn Database.window_after(self, sequence: Size, position: Size) -> Window {
  claim result.sequence == sequence and result.start == position + 1
  claim every next: Size {
    result.covers(sequence, next) == can_follow(self, sequence, position, next)
  }

  size = @sequences[sequence].size
  start = position + 1

  // The limit can be any Int, so it's compared with what's left before it's added to anything.
  end = if @max_gap is some(gap) and gap < size - start { start + gap + 1 } else { size }
  Window { sequence, start, end }
}

// An event that can follow a pattern, and the projection of the pattern with that event added.
pub data Branch { event: Event, projection: Projection }

// What `branches` has found out about one event. `branch` is its place in the result.
type Tally { count: Size = 0, last_sequence: Size? = none, branch: Size? = none }

// Scratch space for `branches`, which leaves it blank again. It's kept from call to call so that a
// call's cost depends on the windows that it reads, and not on how many different events there are.
pub type Tallies { by_event: List<Tally> }

pub fn Tallies.new(database: Database) -> Tallies {
  claim result.is_blank()

  Tallies { by_event: List.filled(database.event_count, Tally {}) }
}

// Returns a branch for each event that's inside the windows of at least `min_count` sequences, in
// order of the events' numbers. It counts first, so that it builds no projection for a rare event.
// A barred event gets none either, unless it `is_first` in its pattern, where a route has its goal.
pub fn Database.branches(
  self,
  windows: [Window],
  min_count: Int,
  edit tallies: Tallies,
  edit meter: Meter,
  is_first: Bool = false,
) -> List<Branch> {
  claim if (old tallies).is_blank() { tallies.is_blank() and are_ascending(result) }
  claim is_first or every branch in result { not is_barred(self, branch.event) }
  claim if (old tallies).is_blank() and are_valid(self, windows) {
    every branch in result {
      continues(self, windows, branch) and branch.projection.count >= min_count
    }
  }

  claim if (old tallies).is_blank() and are_valid(self, windows) {
    every event: Event {
      if event_support(self, windows, event) >= max(min_count, 1)
          and (is_first or not is_barred(self, event)) {
        any branch in result { branch.event == event }
      }
    }
  }

  seen = @count_events(windows, edit tallies, edit meter)
  var frequent = seen.filter(
    event => tallies.by_event[event].count >= min_count and (is_first or not @bars(event))
  )
  frequent.sort()
  spec is_ready = (old tallies).is_blank() and are_valid(self, windows)

  prove if is_ready {
    every event: Event {
      if event_support(self, windows, event) >= max(min_count, 1)
          and (is_first or not is_barred(self, event)) {
        frequent.has(event)
      }
    }
  }

  tallies.assign_branches(frequent)

  var branches = frequent.map(event => Branch { event, projection: Projection.new() })
  if not branches.is_empty() { @project(windows, tallies, edit meter, edit branches) }
  tallies.erase(seen)
  prove every branch in branches {
    if is_ready {
      branch.projection.count == event_support(self, windows, branch.event)
    }
  } by {
    counting.branch_has_event_support(self, windows, branch)
  }

  branches
}

// Returns a branch for each of the events, however rare it is. They must all be different.
pub fn Database.branches_of(
  self,
  windows: [Window],
  events: [Event],
  edit tallies: Tallies,
  edit meter: Meter,
) -> List<Branch> {
  claim if (old tallies).is_blank() { tallies.is_blank() }
  claim result.size == events.size and every i, branch in result { branch.event == events[i] }
  claim if (old tallies).is_blank() and are_valid(self, windows) and every j in 0..events.size {
    every i in 0..j { events[i] != events[j] }
  } {
    every branch in result { continues(self, windows, branch) }
  }

  tallies.assign_branches(events)
  var branches = events.map(event => Branch { event, projection: Projection.new() })
  if not branches.is_empty() { @project(windows, tallies, edit meter, edit branches) }
  tallies.erase(events)
  branches
}

// Gives each of the events its place in that list as its branch.
fn Tallies.assign_branches(edit self, events: [Event]) {
  spec is_ready = (every tally in old @by_event { tally.branch is none })
    and every event in events { events.count_of(event) == 1 }
  claim @by_event.size == old @by_event.size
  claim every event, tally in @by_event { events.has(event) or tally == (old @by_event)[event] }
  claim if is_ready {
    every i, event in events {
      event < @by_event.size and @by_event[event].branch is some(b) and b == i
    }
  }

  for branch, event in events { @by_event[event].branch = branch }
}

fn Tallies.erase(edit self, events: [Event]) {
  claim @by_event.size == old @by_event.size
  claim every event, tally in @by_event {
    tally == if events.has(event) { Tally {} } else { (old @by_event)[event] }
  }

  for event in events { @by_event[event] = Tally {} }
}

// Counts the sequences in whose windows each event is, and returns the events that it saw.
fn Database.count_events(
  self,
  windows: [Window],
  edit tallies: Tallies,
  edit meter: Meter,
) -> List<Event> {
  spec is_ready = (old tallies).is_blank() and are_valid(self, windows)
  claim if (old tallies).is_blank() { tallies.has_counted(result) }
  claim if is_ready {
    every event, tally in tallies.by_event { tally.count == event_support(self, windows, event) }
  }

  claim if is_ready {
    every event: Event {
      event < tallies.by_event.size or event_support(self, windows, event) == 0
    }
  }

  var seen = List<Event>(), reads: Int = windows.size
  for at, window in windows {
    invariant if is_ready {
      tallies.are_right(self, windows, counting.start_of(self, windows, at))
    }

    events = @sequences[window.sequence]
    ends = @run_ends[window.sequence]
    var position = window.start
    while position < window.end {
      invariant if is_ready {
        window.start <= position <= window.end
          and tallies.are_right(self, windows, Place { sequence: window.sequence, position })
      }

      (event, run_end) = (events[position], end_of_run(ends, position, window.end))
      spec here = Place { sequence: window.sequence, position }
      spec next = Place { sequence: window.sequence, position: run_end }
      prove every other, tally in tallies.by_event {
        if is_ready and other != event { tally.is_right(self, windows, other, next) }
      } by {
        counting.count_skips(self, windows, other, tally.count, tally.last_sequence, here, next)
      }

      edit tally = tallies.by_event[event]
      proof if is_ready {
        counting.count_takes_match(
          self, windows, event, tally.count, tally.last_sequence, window.sequence, position,
          run_end,
        )
      }

      if tally.count == 0 { seen.push(event) }
      tally.count += Int(tally.last_sequence != window.sequence)
      tally.last_sequence = window.sequence
      position = run_end
      reads += 1
    }

    spec end = Place { sequence: window.sequence, position: window.end }
    spec next = counting.start_of(self, windows, at + 1)
    prove every event, tally in tallies.by_event {
      if is_ready { tally.is_right(self, windows, event, next) }
    } by {
      counting.count_skips(self, windows, event, tally.count, tally.last_sequence, end, next)
    }
  }

  prove every event, tally in tallies.by_event {
    if is_ready { tally.count == event_support(self, windows, event) }
  } by {
    counting.count_ends(self, windows, event, tally.count, tally.last_sequence)
  }

  meter.add_reads(reads)
  seen
}

// Adds each match inside the windows to its event's branch, if the event has one. Under a gap
// limit the earliest match isn't enough, since a later one reaches positions that it doesn't.
fn Database.project(
  self,
  windows: [Window],
  tallies: Tallies,
  edit meter: Meter,
  edit branches: [Branch],
) {
  spec is_ready = are_valid(self, windows)
    and tallies.points_to(old branches)
    and every branch in old branches { branch.projection.is_empty() }

  claim every i, branch in branches { branch.event == (old branches)[i].event }
  claim if is_ready {
    every branch in branches { continues(self, windows, branch) }
  }

  var reads: Int = windows.size
  for at, window in windows {
    invariant if is_ready {
      every branch in branches {
        continues_until(self, windows, branch, counting.start_of(self, windows, at))
      }
    }

    events = @sequences[window.sequence]
    ends = @run_ends[window.sequence]
    var position = window.start
    while position < window.end {
      invariant if is_ready {
        window.start <= position <= window.end and every branch in branches {
          continues_until(self, windows, branch, Place { sequence: window.sequence, position })
        }
      }

      run_end = end_of_run(ends, position, window.end)
      spec here = Place { sequence: window.sequence, position }
      spec next = Place { sequence: window.sequence, position: run_end }

      // The other events' branches have no match here, so they stay right as they are.
      prove every branch in branches {
        if is_ready and branch.event != events[position] {
          continues_until(self, windows, branch, next)
        }
      } by {
        counting.scan_skips(self, windows, branch, here, next)
      }

      if tallies.by_event[events[position]].branch is some(branch) {
        @add_matches(proof_only(windows), window.sequence, position, run_end, edit branches[branch])
      }

      position = run_end
      reads += 1
    }
  }

  meter.add_reads(reads)
  meter.add_branches(branches.size)
}

// Adds the run of matches at start..end to its branch. `windows` are those that are being scanned.
fn Database.add_matches(
  self,
  windows: ProofOnly<[Window]>,
  sequence: Size,
  start: Size,
  end: Size,
  edit branch: Branch,
) {
  claim branch.event == old branch.event
  claim if continues_until(self, windows, old branch, Place { sequence, position: start })
      and start < end
      and (every position in start..end {
        is_match(self, windows, branch.event, sequence, position)
      }) {
    continues_until(self, windows, branch, Place { sequence, position: end })
  }

  window = Window { ..@window_after(sequence, end - 1), start: start + 1 }
  prove every next: Size {
    if start < end and window.covers(sequence, next) {
      can_follow(self, sequence, min(next, end) - 1, next)
    }
  }

  branch.projection.add(window)
}

// Whether going on from a projection with the branch's event gives exactly the branch's windows.
pub fn Database.leads_to(self, from: Projection, branch: Branch) -> Bool {
  spec is_ready = are_valid(self, from.windows) and branch.projection.is_valid()
  claim if is_ready and result { continues(self, from.windows, branch) }

  if from.count < branch.projection.count { return false }

  // Each wanted window starts just after a match, which `from` has to reach. The answer is usually
  // no, and this shows it without reading any events.
  wanted = branch.projection.windows
  if not wanted.all(window => from.reaches(window.sequence, window.start - 1)) { return false }

  @follow(from, branch.event).projection.windows == wanted
}

// Returns one event's branch, however rare it is.
pub fn Database.follow(self, from: Projection, event: Event) -> Branch {
  spec is_ready = are_valid(self, from.windows)
  claim result.event == event
  claim if is_ready { continues(self, from.windows, result) }

  var reached = Branch { event, projection: Projection.new() }
  for at, window in from.windows {
    invariant if is_ready {
      continues_until(self, from.windows, reached, counting.start_of(self, from.windows, at))
    }

    spec sequence = window.sequence
    events = @sequences[window.sequence]
    ends = @run_ends[window.sequence]
    var position = window.start
    while position < window.end {
      invariant if is_ready {
        window.start <= position <= window.end
          and continues_until(self, from.windows, reached, Place { sequence, position })
      }

      start = position
      position = end_of_run(ends, start, window.end)
      if events[start] != event { continue }

      @add_matches(proof_only(from.windows), window.sequence, start, position, edit reached)
      if @window_after(window.sequence, position - 1).end == events.size {
        proof if is_ready {
          counting.scan_stops_early(self, from.windows, reached, sequence, position - 1, window.end)
        }

        break  // A later match would add nothing.
      }
    }
  }

  reached
}

spec fn have_run_ends(sequences: [List<Event>], run_ends: [List<Size>]) -> Bool {
  opaque
  run_ends.size == sequences.size and every i, ends in run_ends { are_run_ends(sequences[i], ends) }
}

// Whether the tallies give each branch's place for its event, and no place for any other.
spec fn Tallies.points_to(self, branches: [Branch]) -> Bool {
  (every i, branch in branches {
    branch.event < @by_event.size and @by_event[branch.event].branch is some(b) and b == i
  })
    and every event, tally in @by_event {
      if tally.branch is some(i) { i < branches.size and branches[i].event == event }
    }
}

pub spec fn Tallies.is_blank(self) -> Bool {
  every tally in @by_event {
    tally.count == 0 and tally.last_sequence is none and tally.branch is none
  }
}

// Whether `seen` lists each event that has a count, once, and no event has a branch yet.
spec fn Tallies.has_counted(self, seen: [Event]) -> Bool {
  (every event in seen { event < @by_event.size and seen.count_of(event) == 1 })
    and every event, tally in @by_event {
      tally.branch is none
        and (tally.count > 0) == seen.has(event)
        and (tally.count > 0) == (tally.last_sequence is not none)
    }
}

// Whether each event that a scan has met before `stop` has a tally, and each tally is right.
spec fn Tallies.are_right(self, database: Database, windows: [Window], stop: Place) -> Bool {
  (every event, tally in @by_event { tally.is_right(database, windows, event, stop) })
    and every event: Event, sequence: Size, position: Size {
      if is_match(database, windows, event, sequence, position)
          and stop.is_after(sequence, position) {
        event < @by_event.size
      }
    }
}

spec fn Tally.is_right(
  self,
  database: Database,
  windows: [Window],
  event: Int,
  stop: Place,
) -> Bool {
  is_counted_until(database, windows, event, @count, @last_sequence, stop)
}
