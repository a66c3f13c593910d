// The steps of the proof that a room rules out no way to grow.
part of room

spec fn Room.left_from(self, database: Database, sequence: Size, start: Size) -> Int? {
  events = try database.sequences.get(sequence)
  (try @usable.get(sequence)).get(events.size - start)
}

// The number of sequences that have these events in order, in the part that was measured.
spec fn Room.measured_support(self, database: Database, rest: [Event]) -> Int {
  range_list(0, database.sequences.size).count(sequence => @has_measured(database, sequence, rest))
}

spec fn Room.has_measured(self, database: Database, sequence: Int, rest: [Event]) -> Bool {
  0 <= sequence < database.sequences.size and any start: Size {
    @left_from(database, sequence, start) is not none
      and is_part_of(rest, database.sequences[sequence][start..])
  }
}

spec fn are_tails(database: Database, tails: [Window]) -> Bool {
  are_valid(database, tails) and every tail in tails {
    tail.sequence < database.sequences.size and tail.end == database.sequences[tail.sequence].size
  }
}

spec fn usable_count(events: [Event], usable: Set<Event>) -> Int {
  events.count(event => usable.has(event))
}

spec fn are_counts_from_end(events: [Event], usable: Set<Event>, counts: [Int]) -> Bool {
  counts.size <= events.size + 1
    and every n, count in counts { count == usable_count(events[events.size - n..], usable) }
}

spec fn are_counts_of(
  database: Database,
  tails: [Window],
  events: Set<Event>,
  usable: Map<Size, List<Int>>,
) -> Bool {
  every sequence, counts in usable {
    sequence < database.sequences.size
      and are_counts_from_end(database.sequences[sequence], events, counts)
      and any tail in tails {
        tail.sequence == sequence and counts.size == tail.end - tail.start + 1
      }
  }
}

proof fn part_is_counted(part: [Event], whole: [Event], usable: Set<Event>) {
  decreases whole.size
  require is_part_of(part, whole), every event in part { usable.has(event) }
  claim part.size <= usable_count(whole, usable)

  if part.size > 0 {
    part_is_counted(if part[0] == whole[0] { part[1..] } else { part }, whole[1..], usable)
  }
}

// Each event of a way to go on is at least as common in the tails as the whole way is.
proof fn event_is_commoner(
  database: Database,
  tails: [Window],
  events: Set<Event>,
  room: Room,
  rest: [Event],
  event: Event,
) {
  require are_tails(database, tails),
    are_counts_of(database, tails, events, room.usable),
    rest.has(event)
  claim room.measured_support(database, rest) <= event_support(database, tails, event)

  prove every sequence: Size, start: Size {
    if room.left_from(database, sequence, start) is not none
        and is_part_of(rest, database.sequences[sequence][start..]) {
      any position: Size { is_match(database, tails, event, sequence, position) }
    }
  } by {
    spec tail = database.sequences[sequence][start..]
    subsequences.whole_has_events(rest, tail)
  }
}

proof fn counts_make_a_room(database: Database, tails: [Window], events: Set<Event>, room: Room) {
  require are_tails(database, tails),
    are_counts_of(database, tails, events, room.usable),
    room.min_count >= 1
  require every event: Event {
    if event_support(database, tails, event) >= room.min_count and not is_barred(database, event) {
      events.has(event)
    }
  }

  claim room.is_valid(database)

  prove every rest: AnyPattern, sequence: Size, start: Size {
    if are_allowed(database, rest.events)
        and room.measured_support(database, rest.events) >= room.min_count
        and room.left_from(database, sequence, start) is some(left)
        and is_part_of(rest.events, database.sequences[sequence][start..]) {
      rest.events.size <= left
    }
  } by {
    prove every event in rest.events { events.has(event) } by {
      event_is_commoner(database, tails, events, room, rest.events, event)
    }

    part_is_counted(rest.events, database.sequences[sequence][start..], events)
  }
}

spec fn Room.has_enough(
  self,
  database: Database,
  windows: [Window],
  sequence: Int,
  needed: Int,
) -> Bool {
  any window in windows {
    window.sequence == sequence
      and @left_from(database, window.sequence, window.start) is some(left)
      and left >= needed
  }
}

spec fn Room.support_with_enough(self, database: Database, windows: [Window], needed: Int) -> Int {
  range_list(0, database.sequences.size)
    .count(sequence => @has_enough(database, windows, sequence, needed))
}

proof fn enough_adds_up(database: Database, room: Room, windows: [Window], at: Int, needed: Int) {
  require 0 <= at < windows.size, windows[at].sequence < database.sequences.size

  spec sequence = windows[at].sequence
  claim room.support_with_enough(database, windows[..at + 1], needed)
    == room.support_with_enough(database, windows[..at], needed) + Int(
      room.has_enough(database, windows[..at + 1], sequence, needed)
        and not room.has_enough(database, windows[..at], sequence, needed)
    )

  count_differs_at(
    range_list(0, database.sequences.size),
    sequence,
    other => room.has_enough(database, windows[..at + 1], other, needed),
    other => room.has_enough(database, windows[..at], other, needed),
  )
}

proof fn growth_needs_room(database: Database, room: Room, windows: [Window], needed: Int) {
  require room.is_valid(database),
    room.support_with_enough(database, windows, needed) < room.min_count
  require every window in windows {
    room.left_from(database, window.sequence, window.start) is not none
  }

  claim not has_growth(database, windows, needed, room.min_count)

  prove every rest: AnyPattern {
    if rest.events.size >= needed and are_allowed(database, rest.events) {
      support_after(database, windows, rest.events) < room.min_count
    }
  } by {
    subsequences.windows_have_part(database, windows, rest.events)
    prove support_after(database, windows, rest.events)
      <= room.measured_support(database, rest.events)
  }
}
