// What it means for a sequence to contain a pattern, and for a projection to be right. The search's
// claims are written in these terms. None of this is compiled.
import ./database { Branch, Database, Event }
import ./options { Options }
import ./projection { Projection, Window, are_in_order }

// Stands for any pattern in an `every` or an `any`. Unlike a List, it has no limit on its size.
pub spec data AnyPattern { events: List<Event> }

// Whether the miner should return a pattern.
pub spec fn is_wanted(database: Database, options: Options, pattern: [Event]) -> Bool {
  meets_limits(database, options, pattern)
    and meets_goals(database, pattern)
    and (not options.closed_only or is_closed(database, options, pattern))
}

// Whether a pattern is frequent, and within the length limits.
pub spec fn meets_limits(database: Database, options: Options, pattern: [Event]) -> Bool {
  pattern.size >= options.min_length
    and is_short_enough(options, pattern.size)
    and support(database, pattern) >= options.min_support
}

pub spec fn is_short_enough(options: Options, length: Int) -> Bool {
  if options.max_length is some(limit) { length <= limit } else { true }
}

// If routes are wanted, whether a pattern is one, reversed, that has the least confidence and no
// barred event in its lead.
pub spec fn meets_goals(database: Database, pattern: [Event]) -> Bool {
  starts_with_a_goal(database, pattern)
    and is_confident_route(database, pattern)
    and has_allowed_lead(database, pattern)
}

pub spec fn has_allowed_lead(database: Database, pattern: [Event]) -> Bool {
  every i in 1..pattern.size { not is_barred(database, pattern[i]) }
}

pub spec fn are_allowed(database: Database, events: [Event]) -> Bool {
  every event in events { not is_barred(database, event) }
}

pub spec fn is_barred(database: Database, event: Int) -> Bool {
  goals = database.goals else return false
  0 <= event < goals.is_barred.size and goals.is_barred[event]
}

pub spec fn starts_with_a_goal(database: Database, pattern: [Event]) -> Bool {
  goals = database.goals else return true
  pattern.size > 0 and 0 <= pattern[0] < goals.is_goal.size and goals.is_goal[pattern[0]]
}

pub spec fn has_same_goal(database: Database, first: [Event], second: [Event]) -> Bool {
  database.goals is none or (first.size > 0 and second.size > 0 and first[0] == second[0])
}

pub spec fn is_confident_route(database: Database, pattern: [Event]) -> Bool {
  database.goals is none
    or (pattern.size >= 2
      and is_confident(database, support(database, pattern), support(database, pattern[1..])))
}

pub spec fn is_confident(database: Database, count: Int, lead_count: Int) -> Bool {
  goals = database.goals else return true
  100 * count >= goals.min_confidence * lead_count
}

// Whether no longer pattern within the limits contains this one and has the same count.
pub spec fn is_closed(database: Database, options: Options, pattern: [Event]) -> Bool {
  not any longer: AnyPattern { replaces(database, options, longer.events, pattern) }
}

// Whether a longer pattern absorbs this one, and is itself within the limits. It's frequent and
// long enough if this one is.
pub spec fn replaces(
  database: Database,
  options: Options,
  longer: [Event],
  pattern: [Event],
) -> Bool {
  absorbs(database, longer, pattern)
    and is_short_enough(options, longer.size)
    and is_confident_route(database, longer)
    and has_allowed_lead(database, longer)
}

// Whether one pattern is longer than another and contains it, within the length limit.
pub spec fn is_longer_form(options: Options, longer: [Event], pattern: [Event]) -> Bool {
  longer.size > pattern.size
    and is_short_enough(options, longer.size)
    and is_part_of(pattern, longer)
}

// Whether one pattern is longer than another, contains it, and has the same count and any goal.
pub spec fn absorbs(database: Database, longer: [Event], pattern: [Event]) -> Bool {
  longer.size > pattern.size
    and has_same_goal(database, longer, pattern)
    and is_part_of(pattern, longer)
    and support(database, longer) == support(database, pattern)
}

// Whether `whole` has the events of `part` in order, however far apart.
pub spec fn is_part_of(part: [Event], whole: [Event]) -> Bool {
  decreases whole.size
  claim if result { part.size <= whole.size }

  if part.size == 0 { return true }
  whole.size > 0 and is_part_of(if part[0] == whole[0] { part[1..] } else { part }, whole[1..])
}

// Whether the given sequences include each one that has the pattern's events in order.
pub spec fn are_enough(database: Database, pattern: [Event], sequences: [Size]) -> Bool {
  every sequence, events in database.sequences {
    if is_part_of(pattern, events) { sequences.has(sequence) }
  }
}

// The number of sequences that contain a pattern.
pub spec fn support(database: Database, pattern: [Event]) -> Int {
  range_list(0, database.sequences.size).count(sequence => contains(database, sequence, pattern))
}

pub spec fn contains(database: Database, sequence: Int, pattern: [Event]) -> Bool {
  any position: Size { ends_at(database, pattern, sequence, position) }
}

// Whether any valid match of the pattern has its last event at this position.
pub spec fn ends_at(database: Database, pattern: [Event], sequence: Int, position: Int) -> Bool {
  decreases pattern.size

  last = pattern.last() else return false
  if not has_event(database, sequence, position, last) { return false }
  pattern.size == 1 or any earlier: Size {
    can_follow(database, sequence, earlier, position)
      and ends_at(database, pattern[..pattern.size - 1], sequence, earlier)
  }
}

// Whether a match may go from one position of a sequence to the next.
pub spec fn can_follow(database: Database, sequence: Int, position: Int, next: Int) -> Bool {
  skipped = next - position - 1
  if database.max_gap is some(gap) and skipped > gap { return false }
  skipped >= 0 and has_position(database, sequence, next)
}

pub spec fn has_position(database: Database, sequence: Int, position: Int) -> Bool {
  0 <= sequence < database.sequences.size and 0 <= position < database.sequences[sequence].size
}

pub spec fn has_event(database: Database, sequence: Int, position: Int, event: Int) -> Bool {
  has_position(database, sequence, position) and database.sequences[sequence][position] == event
}

// Whether a longer pattern starts with this one.
pub spec fn grows_into(pattern: [Event], longer: [Event]) -> Bool {
  pattern.is_prefix_of(longer) and pattern.size < longer.size
}

// Dictionary order. The two are the same up to some place, where the first ends or has the lower
// event.
pub spec fn comes_before(first: [Event], second: [Event]) -> Bool {
  any at in 0..second.size { parts_at(first, second, at) }
}

pub spec fn parts_at(first: [Event], second: [Event], at: Int) -> Bool {
  0 <= at <= first.size
    and at < second.size
    and (every i in 0..at { first[i] == second[i] })
    and (at == first.size or first[at] < second[at])
}

pub proof fn order_is_transitive(first: [Event], second: [Event], third: [Event]) {
  require first == second or comes_before(first, second), comes_before(second, third)
  claim comes_before(first, third)
}

// Whether a projection has the pattern's count and sequences, and just the positions where the
// pattern can go on.
pub spec fn is_projection_of(database: Database, pattern: [Event], projection: Projection) -> Bool {
  opaque
  projection.is_valid()
    and are_valid(database, projection.windows)
    and reach_the_ends(database, projection.windows)
    and (pattern.size == 0 or projection.count == support(database, pattern))
    and (pattern.size == 0 or every sequence: Size {
      projection.has_sequence(sequence) == contains(database, sequence, pattern)
    })
    and every sequence: Size, next: Size {
      projection.covers(sequence, next) == can_go_on_at(database, pattern, sequence, next)
    }
}

pub spec fn can_go_on_at(database: Database, pattern: [Event], sequence: Int, next: Int) -> Bool {
  if pattern.size == 0 { return has_position(database, sequence, next) }
  any position: Size {
    ends_at(database, pattern, sequence, position)
      and can_follow(database, sequence, position, next)
  }
}

// Whether windows are in order, and inside the database's sequences.
pub spec fn are_valid(database: Database, windows: [Window]) -> Bool {
  are_in_order(windows) and every window in windows {
    window.sequence < database.sequences.size
      and window.end <= database.sequences[window.sequence].size
  }
}

// Without a gap limit, each window goes on to the end of its sequence.
pub spec fn reach_the_ends(database: Database, windows: [Window]) -> Bool {
  database.max_gap is not none or every window in windows {
    window.sequence < database.sequences.size
      and window.end == database.sequences[window.sequence].size
  }
}

// Whether a branch is made of every match of its event inside the windows, and nothing else.
pub spec fn continues(database: Database, windows: [Window], branch: Branch) -> Bool {
  continues_until(database, windows, branch, Place {
    sequence: database.sequences.size,
    position: 0,
  })
}

pub spec data Place { sequence: Int, position: Int }

pub spec fn Place.is_after(self, sequence: Int, position: Int) -> Bool {
  sequence < @sequence or (sequence == @sequence and position < @position)
}

// The same as `continues`, for a scan that has only got as far as `stop`.
pub spec fn continues_until(
  database: Database,
  windows: [Window],
  branch: Branch,
  stop: Place,
) -> Bool {
  opaque
  projection = branch.projection
  has_right_sequences = every sequence: Size {
    projection.has_sequence(sequence) == any position: Size {
      is_match(database, windows, branch.event, sequence, position)
        and stop.is_after(sequence, position)
    }
  }

  has_right_positions = every sequence: Size, next: Size {
    projection.covers(sequence, next) == any position: Size {
      is_match(database, windows, branch.event, sequence, position)
        and stop.is_after(sequence, position)
        and can_follow(database, sequence, position, next)
    }
  }

  projection.is_valid()
    and are_valid(database, projection.windows)
    and reach_the_ends(database, projection.windows)
    and has_right_sequences
    and has_right_positions
    and every window in projection.windows { stop.is_after(window.sequence, window.start - 1) }
}

pub spec fn is_match(
  database: Database,
  windows: [Window],
  event: Int,
  sequence: Int,
  position: Int,
) -> Bool {
  has_event(database, sequence, position, event)
    and any window in windows { window.covers(sequence, position) }
}

// The number of sequences that have an event inside the windows.
pub spec fn event_support(database: Database, windows: [Window], event: Int) -> Int {
  range_list(0, database.sequences.size).count(sequence => any position: Size {
    is_match(database, windows, event, sequence, position)
  })
}

// Whether a scan that has got as far as `stop` has found an event in `count` sequences, the last of
// which is `last`.
pub spec fn is_counted_until(
  database: Database,
  windows: [Window],
  event: Int,
  count: Int,
  last: Size?,
  stop: Place,
) -> Bool {
  opaque
  count == range_list(0, database.sequences.size)
      .count(sequence => is_found_before(database, windows, event, sequence, stop))
    and (if last is some(sequence) {
      is_found_before(database, windows, event, sequence, stop)
    } else {
      true
    })
    and every sequence: Size {
      if is_found_before(database, windows, event, sequence, stop) {
        last is some(l) and sequence <= l
      }
    }
}

pub spec fn is_found_before(
  database: Database,
  windows: [Window],
  event: Int,
  sequence: Int,
  stop: Place,
) -> Bool {
  any position: Size {
    is_match(database, windows, event, sequence, position) and stop.is_after(sequence, position)
  }
}

pub spec fn are_ascending(branches: [Branch]) -> Bool {
  every j in 0..branches.size {
    every i in 0..j { branches[i].event < branches[j].event }
  }
}
