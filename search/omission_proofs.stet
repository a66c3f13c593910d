// The steps of the proof that skipping a pattern for its omission loses nothing.
part of omission

// Only the length limit can close a pattern that has an omission.
pub proof fn omission_absorbs(database: Database, options: Options, pattern: [Event]) {
  require is_confident_route(database, pattern), has_allowed_lead(database, pattern)
  claim if can_take_one_more(database, pattern) and is_short_enough(options, pattern.size + 1) {
    not is_closed(database, options, pattern)
  }

  prove every longer: AnyPattern {
    if database.max_gap is none
        and is_part_of(pattern, longer.events)
        and has_same_goal(database, longer.events, pattern)
        and support(database, longer.events) == support(database, pattern) {
      is_confident_route(database, longer.events)
    }
  } by {
    leads.longer_stays_confident(database, pattern, longer.events)
  }
}

// Nothing can go before a route's goal.
spec fn is_place_in(database: Database, pattern: [Event], at: Int) -> Bool {
  0 <= at <= pattern.size and (at > 0 or database.goals is none)
}

proof fn insertion_keeps_count(database: Database, pattern: [Event], at: Int, event: Event) {
  require database.max_gap is none,
    pattern.size > 0,
    is_place_in(database, pattern, at),
    not is_barred(database, event)

  spec longer = AnyPattern { events: pattern[..at] + [event] + pattern[at..] }

  require every sequence in 0..database.sequences.size {
    if contains(database, sequence, pattern) { contains(database, sequence, longer.events) }
  }

  claim can_take_one_more(database, pattern)

  prove pattern == pattern[..at] + pattern[at..]
  subsequences.insertion_keeps_part(pattern[..at], event, pattern[at..])
  prove every sequence in 0..database.sequences.size {
    if contains(database, sequence, longer.events) { contains(database, sequence, pattern) }
  } by {
    subsequences.part_is_contained(database, longer.events, sequence, pattern)
  }
}

// If an event fits before each of a pattern's windows, it still fits however the pattern grows.
proof fn omission_stays(
  database: Database,
  pattern: [Event],
  projection: Projection,
  at: Int,
  event: Event,
  grown: [Event],
) {
  require database.max_gap is none,
    pattern.size > 0,
    is_place_in(database, pattern, at),
    not is_barred(database, event)
  require is_projection_of(database, pattern, projection), pattern.is_prefix_of(grown)

  spec longer = pattern[..at] + [event] + pattern[at..]

  require every window in projection.windows {
    is_part_of(longer, database.sequences[window.sequence][..window.start])
  }

  claim can_take_one_more(database, grown)

  spec rest = grown[pattern.size..]
  prove grown == pattern + rest and longer + rest == grown[..at] + [event] + grown[at..]
  if rest.size > 0 {
    suffixes.projection_decides(database, pattern, projection, rest)
    subsequences.windows_have_part(database, projection.windows, rest)
  } else {
    prove grown == pattern
  }

  prove every window in projection.windows {
    if is_part_of(rest, database.sequences[window.sequence][window.start..]) {
      contains(database, window.sequence, longer + rest)
    }
  } by {
    subsequences.parts_join(longer, rest, database.sequences[window.sequence], window.start)
    subsequences.part_has_match(database, longer + rest, window.sequence, 0)
    suffixes.match_starts(database, longer + rest, window.sequence)
  }

  insertion_keeps_count(database, grown, at, event)
}

// An event that each sequence has next loses none of them.
pub proof fn next_keeps_count(
  database: Database,
  pattern: [Event],
  projection: Projection,
  branch: Branch,
) {
  require is_projection_of(database, pattern, projection),
    is_next_in_all(database, projection, branch.event)
  require continues(database, projection.windows, branch)
  claim branch.projection.count >= projection.count

  counting.branch_has_event_support(database, projection.windows, branch)
  counting.counts_its_sequences(projection.windows, database.sequences.size)
  prove every window in projection.windows {
    is_match(database, projection.windows, branch.event, window.sequence, window.start)
  }
}

// To go on with any other event is to leave that one out.
proof fn next_is_omitted(
  database: Database,
  pattern: [Event],
  projection: Projection,
  event: Event,
  grown: [Event],
) {
  require is_projection_of(database, pattern, projection),
    is_next_in_all(database, projection, event)
  require pattern.is_prefix_of(grown), 0 < pattern.size < grown.size, grown[pattern.size] != event
  claim can_take_one_more(database, grown)

  spec rest = grown[pattern.size..]
  spec around = [event] + rest
  prove grown == pattern + rest and pattern + around == grown[..pattern.size] + [event] + rest
  suffixes.projection_decides(database, pattern, projection, rest)
  suffixes.projection_decides(database, pattern, projection, around)
  prove every window in projection.windows {
    every position: Size {
      if window.start <= position and starts_at(database, rest, window.sequence, position) {
        starts_at(database, around, window.sequence, window.start)
      }
    }
  }

  insertion_keeps_count(database, grown, pattern.size, event)
}

// So a closed pattern goes on with that event, unless it could reach the length limit.
pub proof fn wanted_takes_next(
  database: Database,
  options: Options,
  pattern: [Event],
  projection: Projection,
  event: Event,
  wanted: [Event],
) {
  require is_projection_of(database, pattern, projection),
    is_next_in_all(database, projection, event)
  require options.closed_only, is_wanted(database, options, wanted)
  require pattern.is_prefix_of(wanted), 0 < pattern.size < wanted.size
  require if options.max_length is some(limit) {
    not has_growth(database, projection.windows, limit - pattern.size, options.min_support)
  }

  claim wanted[pattern.size] == event

  if wanted[pattern.size] != event {
    next_is_omitted(database, pattern, projection, event, wanted)
    omission_absorbs(database, options, wanted)
    growth.growth_is_a_pattern(
      database,
      pattern,
      projection,
      wanted,
      wanted.size - pattern.size,
      options.min_support,
    )
  }
}
