// The steps of the proof that short tails rule out no way to grow.
part of tails

spec fn UsableCounts.left_from(self, database: Database, sequence: Size, start: Size) -> Int? {
  events = try database.sequences.get(sequence)
  (try @counts.get(sequence)).get(events.size - start)
}

// The number of sequences that have these events in order, in the part that was measured.
spec fn UsableCounts.measured_support(self, database: Database, rest: [Event]) -> Int {
  range_list(0, database.sequences.size).count(sequence => @has_measured(database, sequence, rest))
}

spec fn UsableCounts.has_measured(self, database: Database, sequence: Int, rest: [Event]) -> Bool {
  0 <= sequence < database.sequences.size and any start: Size {
    @left_from(database, sequence, start) is not none
      and is_part_of(rest, database.sequences[sequence][start..])
  }
}

spec fn are_tails(database: Database, tails: [Window]) -> Bool {
  are_valid(database, tails) and every tail in tails {
    tail.sequence < database.sequences.size and tail.end == database.sequences[tail.sequence].size
  }
}

spec fn usable_count(events: [Event], usable: Set<Event>) -> Int {
  events.count(event => usable.has(event))
}

spec fn are_counts_from_end(events: [Event], usable: Set<Event>, counts: [Int]) -> Bool {
  counts.size <= events.size + 1
    and every n, count in counts { count == usable_count(events[events.size - n..], usable) }
}

spec fn are_counts_of(
  database: Database,
  tails: [Window],
  events: Set<Event>,
  by_sequence: Map<Size, List<Int>>,
) -> Bool {
  every sequence, counts in by_sequence {
    sequence < database.sequences.size
      and are_counts_from_end(database.sequences[sequence], events, counts)
      and any tail in tails {
        tail.sequence == sequence and counts.size == tail.end - tail.start + 1
      }
  }
}

proof fn part_is_counted(part: [Event], whole: [Event], usable: Set<Event>) {
  decreases whole.size
  require is_part_of(part, whole), every event in part { usable.has(event) }
  claim part.size <= usable_count(whole, usable)

  if part.size > 0 {
    part_is_counted(if part[0] == whole[0] { part[1..] } else { part }, whole[1..], usable)
  }
}

// Each event of a way to go on is at least as common in the tails as the whole way is.
proof fn event_is_commoner(
  database: Database,
  tails: [Window],
  events: Set<Event>,
  usable: UsableCounts,
  rest: [Event],
  event: Event,
) {
  require are_tails(database, tails),
    are_counts_of(database, tails, events, usable.counts),
    rest.has(event)
  claim usable.measured_support(database, rest) <= event_support(database, tails, event)

  prove every sequence: Size, start: Size {
    if usable.left_from(database, sequence, start) is not none
        and is_part_of(rest, database.sequences[sequence][start..]) {
      any position: Size { is_match(database, tails, event, sequence, position) }
    }
  } by {
    spec tail = database.sequences[sequence][start..]
    subsequences.whole_has_events(rest, tail)
  }
}

proof fn counts_are_valid(
  database: Database,
  tails: [Window],
  events: Set<Event>,
  usable: UsableCounts,
  min_count: Int,
) {
  require are_tails(database, tails),
    are_counts_of(database, tails, events, usable.counts),
    min_count >= 1
  require every event: Event {
    if event_support(database, tails, event) >= min_count and not is_barred(database, event) {
      events.has(event)
    }
  }

  claim usable.is_valid(database, min_count)

  prove every rest: AnyPattern, sequence: Size, start: Size {
    if are_allowed(database, rest.events)
        and usable.measured_support(database, rest.events) >= min_count
        and usable.left_from(database, sequence, start) is some(left)
        and is_part_of(rest.events, database.sequences[sequence][start..]) {
      rest.events.size <= left
    }
  } by {
    prove every event in rest.events { events.has(event) } by {
      event_is_commoner(database, tails, events, usable, rest.events, event)
    }

    part_is_counted(rest.events, database.sequences[sequence][start..], events)
  }
}

spec fn size_of_tail(database: Database, window: Window, usable: UsableCounts?) -> Int? {
  events = try database.sequences.get(window.sequence)
  measured = usable else return events.size - window.start
  measured.left_from(database, window.sequence, window.start)
}

spec fn are_measured(database: Database, windows: [Window], usable: UsableCounts?) -> Bool {
  every window in windows { size_of_tail(database, window, usable) is not none }
}

spec fn has_tail(
  database: Database,
  windows: [Window],
  sequence: Int,
  needed: Int,
  usable: UsableCounts?,
) -> Bool {
  any window in windows {
    window.sequence == sequence
      and size_of_tail(database, window, usable) is some(size)
      and size >= needed
  }
}

// A window adds to the count only if it gives its sequence's first tail that's long enough.
proof fn tails_add_up(
  database: Database,
  windows: [Window],
  at: Int,
  needed: Int,
  usable: UsableCounts?,
) {
  require 0 <= at < windows.size, windows[at].sequence < database.sequences.size

  spec sequence = windows[at].sequence
  spec so_far = support_with_tail(database, windows[..at + 1], needed, usable)
  claim so_far
    == support_with_tail(database, windows[..at], needed, usable) + Int(
      has_tail(database, windows[..at + 1], sequence, needed, usable)
        and not has_tail(database, windows[..at], sequence, needed, usable)
    )

  claim so_far <= support_with_tail(database, windows, needed, usable)

  count_differs_at(
    range_list(0, database.sequences.size),
    sequence,
    other => has_tail(database, windows[..at + 1], other, needed, usable),
    other => has_tail(database, windows[..at], other, needed, usable),
  )
}

// A way to go on is only in sequences whose tails are as long as it is.
pub proof fn tail_is_commoner(database: Database, windows: [Window], rest: [Event], needed: Int) {
  require needed <= rest.size
  claim support_after(database, windows, rest) <= support_with_tail(database, windows, needed, none)
}

// So is a longer pattern, which is why a branch can be left out if its tails are short.
pub proof fn longer_needs_tails(
  database: Database,
  pattern: [Event],
  projection: Projection,
  longer: [Event],
  needed: Int,
) {
  require is_projection_of(database, pattern, projection), pattern.is_prefix_of(longer)
  require pattern.size < longer.size, pattern.size + needed <= longer.size
  claim support(database, longer) <= support_with_tail(database, projection.windows, needed, none)

  spec rest = longer[pattern.size..]
  suffixes.projection_decides(database, pattern, projection, rest)
  tail_is_commoner(database, projection.windows, rest, needed)
}

proof fn growth_needs_tails(
  database: Database,
  windows: [Window],
  needed: Int,
  min_count: Int,
  usable: UsableCounts?,
) {
  require are_right(database, usable, min_count), are_measured(database, windows, usable)
  require support_with_tail(database, windows, needed, usable) < min_count
  claim not has_growth(database, windows, needed, min_count)

  prove every rest: AnyPattern {
    if rest.events.size >= needed and are_allowed(database, rest.events) {
      support_after(database, windows, rest.events) < min_count
    }
  } by {
    if usable is some(measured) {
      subsequences.windows_have_part(database, windows, rest.events)
      prove support_after(database, windows, rest.events)
        <= measured.measured_support(database, rest.events)
    } else {
      tail_is_commoner(database, windows, rest.events, needed)
    }
  }
}
