// The steps of the proofs that a longer route keeps a shorter one's confidence.
part of leads

// Without a gap limit, a longer route's lead is only in sequences that the shorter one's is in.
pub proof fn longer_stays_confident(database: Database, pattern: [Event], longer: [Event]) {
  require not can_lose_confidence(database), is_confident_route(database, pattern)
  require is_part_of(pattern, longer), has_same_goal(database, longer, pattern)
  require support(database, longer) == support(database, pattern)
  claim is_confident_route(database, longer)

  if database.goals is not none and database.max_gap is none {
    prove every sequence in 0..database.sequences.size {
      if contains(database, sequence, longer[1..]) { contains(database, sequence, pattern[1..]) }
    } by {
      subsequences.part_is_contained(database, longer[1..], sequence, pattern[1..])
    }
  }
}

// So is it under any gap limit, if the extra event is at the far end from the goal.
pub proof fn extension_stays_confident(database: Database, pattern: [Event], event: Event) {
  require is_confident_route(database, pattern),
    support(database, pattern + [event]) == support(database, pattern)
  claim is_confident_route(database, pattern + [event])

  if database.goals is not none {
    spec longer = (pattern + [event])[1..]
    prove longer[..longer.size - 1] == pattern[1..]
    prove every sequence in 0..database.sequences.size {
      if contains(database, sequence, longer) { contains(database, sequence, pattern[1..]) }
    }
  }
}

proof fn inner_is_rarer(database: Database, inner: Projection, outer: Projection, rest: [Event]) {
  require inner.is_valid(), are_valid(database, inner.windows)
  require outer.is_valid(), are_valid(database, outer.windows)
  claim count_after(database, inner, rest) <= inner.count
  claim if inner.lies_within(outer) {
    count_after(database, inner, rest) <= count_after(database, outer, rest)
  }

  counting.counts_its_sequences(inner.windows, database.sequences.size)
  counting.counts_its_sequences(outer.windows, database.sequences.size)
  if inner.lies_within(outer) { prove inner.count <= outer.count }
}

proof fn rarer_lead_is_safe(
  database: Database,
  aside: Branch,
  around: Branch,
  straight: Branch,
  min_count: Int,
) {
  require continues(database, aside.projection.windows, around), around.event == straight.event
  require straight.projection.is_valid(), are_valid(database, straight.projection.windows)

  spec is_rare = is_confident(database, min_count, around.projection.count)
    or around.projection.lies_within(straight.projection)
  claim if is_rare { is_safe(database, aside, straight, min_count) }

  prove every rest: AnyPattern {
    if is_rare and rest.events.size > 0 and rest.events[0] == straight.event {
      support_after(database, aside.projection.windows, rest.events)
          <= count_after(database, straight.projection, rest.events[1..])
        or is_confident(
          database,
          min_count,
          support_after(database, aside.projection.windows, rest.events),
        )
    }
  } by {
    suffixes.branch_takes_first(database, aside.projection.windows, around, rest.events)
    inner_is_rarer(database, around.projection, straight.projection, rest.events[1..])
  }
}

// This is what `keeps_confidence` means to the walk.
pub proof fn detour_stays_confident(
  database: Database,
  pattern: [Event],
  branches: [Branch],
  leads: [Branch],
  detour: Event,
  rest: [Event],
  min_count: Int,
) {
  spec grown = pattern + rest
  spec longer = pattern + [detour] + rest

  require pattern.size > 0,
    rest.size > 0,
    are_leads_of(database, pattern, branches, leads),
    branches.size > 0
  require spares_confidence(database, leads, detour, rest[0], min_count),
    is_confident_route(database, grown)
  require support(database, longer) == support(database, grown),
    support(database, grown) >= min_count

  claim is_confident_route(database, longer)

  if not can_lose_confidence(database) {
    subsequences.insertion_keeps_part(pattern, detour, rest)
    longer_stays_confident(database, grown, longer)
    return
  }

  prove grown[1..] == pattern[1..] + [rest[0]] + rest[1..]
  prove every aside in leads {
    every straight in leads {
      if aside.event == detour
          and straight.event == rest[0]
          and is_safe(database, aside, straight, min_count) {
        is_confident_route(database, longer)
      }
    }
  } by {
    suffixes.projection_counts(database, pattern[1..] + [rest[0]], straight.projection, rest[1..])
    suffixes.projection_counts(database, pattern[1..] + [detour], aside.projection, rest)
  }
}

// And this is what it means to the closure check.
pub proof fn detour_stays_confident_after(
  database: Database,
  lead: Projection?,
  branches: [Branch],
  leads: [Branch],
  detour: Event,
  rest: [Event],
  count: Int,
) {
  require rest.size > 0, leads_go_on_from(database, lead, branches, leads), branches.size > 0
  require spares_confidence(database, leads, detour, rest[0], count),
    is_confident_after(database, lead, count, rest)

  spec around = [detour] + rest
  claim is_confident_after(database, lead, count, around)

  if lead is some(shorter) {
    prove every aside in leads {
      every straight in leads {
        if aside.event == detour
            and straight.event == rest[0]
            and is_safe(database, aside, straight, count) {
          is_confident_after(database, lead, count, around)
        }
      }
    } by {
      suffixes.branch_takes_first(database, shorter.windows, aside, around)
    }
  }
}
