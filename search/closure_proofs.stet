// The steps of the proof that the closure check gives the right answer.
part of closure

// Whether a longer pattern, within the length limit, contains this one and is in exactly `count` of
// the given sequences.
spec fn has_longer_among(
  database: Database,
  options: Options,
  pattern: [Event],
  sequences: [Size],
  count: Int,
  lead: Projection?,
) -> Bool {
  opaque
  any longer: AnyPattern {
    is_longer_among(database, options, pattern, sequences, count, lead, longer.events)
  }
}

spec fn is_longer_among(
  database: Database,
  options: Options,
  pattern: [Event],
  sequences: [Size],
  count: Int,
  lead: Projection?,
  longer: [Event],
) -> Bool {
  is_longer_form(options, longer, pattern)
    and support_among(database, sequences, longer) == count
    and has_same_goal(database, longer, pattern)
    and has_allowed_lead(database, longer)
    and is_confident_after(database, lead, count, longer[1..])
}

spec fn support_among(database: Database, sequences: [Size], pattern: [Event]) -> Int {
  range_list(0, database.sequences.size)
    .count(sequence => sequences.has(sequence) and contains(database, sequence, pattern))
}

spec fn are_sequences(database: Database, sequences: [Size]) -> Bool {
  every j in 0..sequences.size {
    sequences[j] < database.sequences.size and every i in 0..j { sequences[i] < sequences[j] }
  }
}

// Whether each event's list is in order, and has each sequence with that event before this place.
spec fn is_index_until(
  database: Database,
  sequences_with: [List<Size>],
  sequence: Int,
  position: Int,
) -> Bool {
  every event, listed in sequences_with {
    are_sequences(database, listed)
      and (every earlier in listed { earlier <= sequence })
      and every earlier: Size, at: Size {
        if has_event(database, earlier, at, event)
            and (earlier < sequence or (earlier == sequence and at < position)) {
          listed.has(earlier)
        }
      }
  }
}

proof fn one_event_is_enough(
  database: Database,
  pattern: [Event],
  event: Event,
  sequences: [Size],
) {
  require pattern.has(event),
    every sequence: Size, at: Size {
      if has_event(database, sequence, at, event) { sequences.has(sequence) }
    }

  claim are_enough(database, pattern, sequences)

  prove every sequence, events in database.sequences {
    if is_part_of(pattern, events) { sequences.has(sequence) }
  } by {
    subsequences.whole_has_events(pattern, events)
  }
}

// A longer pattern can only be in sequences that have all of this one's events.
proof fn enough_count_in_full(
  database: Database,
  pattern: [Event],
  sequences: [Size],
  longer: [Event],
) {
  require are_enough(database, pattern, sequences), is_part_of(pattern, longer)
  claim support_among(database, sequences, longer) == support(database, longer)

  prove every sequence in 0..database.sequences.size {
    if contains(database, sequence, longer) { sequences.has(sequence) }
  } by {
    subsequences.sequence_has_part(database, longer, sequence, pattern)
  }
}

// So a search of those sequences decides, unless what it finds could lack the least confidence.
proof fn sequences_decide(
  database: Database,
  options: Options,
  pattern: [Event],
  sequences: [Size],
) {
  require are_enough(database, pattern, sequences), is_confident_route(database, pattern)

  spec has_longer =
    has_longer_among(database, options, pattern, sequences, support(database, pattern), none)
  claim has_longer or is_closed(database, options, pattern)
  claim if has_longer and not can_lose_confidence(database) {
    not is_closed(database, options, pattern)
  }

  if not can_lose_confidence(database) { confidence_is_kept(database, options, pattern) }
  prove every longer: AnyPattern {
    if is_longer_form(options, longer.events, pattern) {
      support_among(database, sequences, longer.events) == support(database, longer.events)
    }
  } by {
    // No other sequence can hold a longer pattern.
    enough_count_in_full(database, pattern, sequences, longer.events)
  }
}

proof fn confidence_is_kept(database: Database, options: Options, pattern: [Event]) {
  require not can_lose_confidence(database), is_confident_route(database, pattern)
  claim every longer: AnyPattern {
    if is_longer_form(options, longer.events, pattern)
        and has_same_goal(database, longer.events, pattern)
        and support(database, longer.events) == support(database, pattern) {
      is_confident_route(database, longer.events)
    }
  } by {
    longer_stays_confident(database, pattern, longer.events)
  }
}

// A search that also follows the lead, through every sequence that could hold it, always decides.
proof fn lead_decides(
  database: Database,
  options: Options,
  pattern: [Event],
  sequences: [Size],
  lead_sequences: [Size],
  lead: Projection,
) {
  require database.goals is not none, pattern.size >= 2, are_enough(database, pattern, sequences)
  require are_enough(database, pattern[1..], lead_sequences),
    covers_candidates(database, pattern[1..], lead_sequences, lead)
  claim is_closed(database, options, pattern)
    == not has_longer_among(database, options, pattern, sequences, support(database, pattern), lead)

  prove every longer: AnyPattern {
    if is_longer_form(options, longer.events, pattern)
        and has_same_goal(database, longer.events, pattern) {
      support_among(database, sequences, longer.events) == support(database, longer.events)
        and count_after(database, lead, longer.events[1..]) == support(database, longer.events[1..])
    }
  } by {
    enough_count_in_full(database, pattern, sequences, longer.events)
    candidates_count_in_full(database, pattern[1..], lead_sequences, lead, longer.events[1..])
  }
}

// Without a gap limit, a longer pattern has the same count just if it's in all of this one's
// sequences. So any sample of those can show that there's none, and all of them can show that there
// is.
proof fn sample_decides(
  database: Database,
  options: Options,
  pattern: [Event],
  projection: Projection,
  sample: [Size],
) {
  require database.max_gap is none,
    is_projection_of(database, pattern, projection),
    is_confident_route(database, pattern),
    pattern.size > 0
  require sample.size <= projection.windows.size,
    every i, sequence in sample { sequence == projection.windows[i].sequence }

  spec has_longer = has_longer_among(database, options, pattern, sample, sample.size, none)
  claim are_sequences(database, sample) and (projection.count == 0 or projection.windows.size > 0)
  claim has_longer or is_closed(database, options, pattern)
  claim if has_longer and sample.size == projection.windows.size {
    not is_closed(database, options, pattern)
  }

  spec all = range_list(0, database.sequences.size)
  counts_a_sample(database, sample)
  confidence_is_kept(database, options, pattern)
  prove if sample.size == projection.windows.size {
    every sequence in all {
      sample.has(sequence) == contains(database, sequence, pattern)
    }
  }

  prove every longer: AnyPattern {
    if is_longer_form(options, longer.events, pattern) {
      (support(database, longer.events) != support(database, pattern)
          or support_among(database, sample, longer.events) == sample.size)
        and (sample.size != projection.windows.size
          or (support_among(database, sample, longer.events) == support(database, longer.events)
            and sample.size == support(database, pattern)))
    }
  } by {
    prove every sequence in all {
      if contains(database, sequence, longer.events) { contains(database, sequence, pattern) }
    } by {
      subsequences.part_is_contained(database, longer.events, sequence, pattern)
    }

    prove if support(database, longer.events) == support(database, pattern) {
      every sequence in all {
        (sample.has(sequence) and contains(database, sequence, longer.events))
          == sample.has(sequence)
      }
    }
  }
}

proof fn counts_a_sample(database: Database, sample: [Size]) {
  decreases sample.size
  require are_sequences(database, sample)

  spec all = range_list(0, database.sequences.size)
  claim all.count(sequence => sample.has(sequence)) == sample.size

  if sample.last() is some(last) {
    earlier = sample[..sample.size - 1]
    counts_a_sample(database, earlier)
    count_differs_at(all, last, sequence => sample.has(sequence), sequence => earlier.has(sequence))
  }
}

// Whether the pattern's event i is never needed later than `deadlines[i]`.
spec fn are_deadlines(events: [Event], pattern: [Event], deadlines: [Size]) -> Bool {
  deadlines.size == pattern.size
    and every i in 0..pattern.size { is_deadline(events, pattern[i..], deadlines[i]) }
}

spec fn is_deadline(events: [Event], rest: [Event], deadline: Int) -> Bool {
  every position in 0..=events.size {
    if is_part_of(rest, events[position..]) { position <= deadline }
  }
}

// Matching each event as late as possible, from the last to the first, gives the deadlines.
proof fn deadline_moves_back(events: [Event], rest: [Event], end: Int, deadline: Int) {
  require rest.size > 0, is_deadline(events, rest[1..], end), -1 <= deadline, end <= events.size
  require every at in deadline + 1..end { events[at] != rest[0] }
  claim is_deadline(events, rest, deadline)
}

// Whether an attempt is within the limit, and its sequences have their deadlines.
spec fn Attempt.is_valid(
  self,
  database: Database,
  options: Options,
  pattern: [Event],
  deadlines: [List<Size>],
) -> Bool {
  @matched <= pattern.size
    and is_short_enough(options, @length)
    and have_deadlines(database, pattern, @projection.windows, deadlines)
    and is_valid_lead(database, @lead)
}

spec fn is_valid_lead(database: Database, lead: Projection?) -> Bool {
  projection = lead else return true
  can_lose_confidence(database) and are_valid(database, projection.windows)
}

spec fn have_deadlines(
  database: Database,
  pattern: [Event],
  windows: [Window],
  deadlines: [List<Size>],
) -> Bool {
  are_valid(database, windows) and every window in windows {
    window.sequence < deadlines.size
      and are_deadlines(database.sequences[window.sequence], pattern, deadlines[window.sequence])
  }
}

// Whether the attempt and then `rest` make a longer pattern of the kind that's being looked for.
spec fn Attempt.is_finished_by(
  self,
  database: Database,
  options: Options,
  pattern: [Event],
  count: Int,
  rest: [Event],
) -> Bool {
  @matched <= pattern.size
    and is_part_of(pattern[@matched..], rest)
    and @length + rest.size > pattern.size
    and is_short_enough(options, @length + rest.size)
    and count == count_after(database, @projection, rest)
    and is_confident_after(database, @lead, count, rest)
    and are_allowed(database, rest)
}

spec fn Attempt.can_finish(
  self,
  database: Database,
  options: Options,
  pattern: [Event],
  count: Int,
) -> Bool {
  opaque
  any rest: AnyPattern {
    @is_finished_by(database, options, pattern, count, rest.events)
  }
}

// Whether an attempt can be finished, and won't be given up for lack of growth.
spec fn Attempt.will_finish(
  self,
  database: Database,
  options: Options,
  pattern: [Event],
  count: Int,
) -> Bool {
  @can_finish(database, options, pattern, count)
    and (@needed <= 0 or has_growth(database, @projection.windows, @needed, count))
}

// Whether one of the next attempts will be finished if this one can be, and none can be otherwise.
spec fn Attempt.hands_on_to(
  self,
  database: Database,
  options: Options,
  pattern: [Event],
  count: Int,
  next: [Attempt],
) -> Bool {
  if @can_finish(database, options, pattern, count) {
    any later in next { later.will_finish(database, options, pattern, count) }
  } else {
    not any later in next { later.can_finish(database, options, pattern, count) }
  }
}

spec fn Attempt.is_answer(self, database: Database, pattern: [Event], count: Int) -> Bool {
  @matched == pattern.size
    and @length > pattern.size
    and @projection.count == count
    and is_confident_after(database, @lead, count, [])
}

proof fn answer_is_finished(
  database: Database,
  options: Options,
  pattern: [Event],
  count: Int,
  attempt: Attempt,
) {
  require is_short_enough(options, attempt.length)
  claim if attempt.is_answer(database, pattern, count) {
    attempt.can_finish(database, options, pattern, count)
  }
}

proof fn candidates_count_in_full(
  database: Database,
  pattern: [Event],
  sequences: [Size],
  anywhere: Projection,
  longer: [Event],
) {
  require covers_candidates(database, pattern, sequences, anywhere), is_part_of(pattern, longer)
  claim support_among(database, sequences, longer)
    == support_after(database, anywhere.windows, longer)

  prove every sequence in 0..database.sequences.size {
    (sequences.has(sequence) and contains(database, sequence, longer))
      == goes_on(database, anywhere.windows, sequence, longer)
  } by {
    suffixes.match_starts(database, longer, sequence)
    if contains(database, sequence, longer) {
      subsequences.sequence_has_part(database, longer, sequence, pattern)
    }
  }
}

// The first attempt stands for every longer pattern.
proof fn first_attempt_is_general(
  database: Database,
  options: Options,
  pattern: [Event],
  sequences: [Size],
  count: Int,
  lead: Projection?,
  anywhere: Projection,
  attempt: Attempt,
) {
  require covers_candidates(database, pattern, sequences, anywhere),
    attempt.matched == attempt.length
  require if database.goals is none {
    attempt.length == 0 and attempt.projection == anywhere and attempt.lead is none and lead is none
  } else {
    attempt.length == 1
      and attempt.lead == lead
      and pattern.size > 0
      and continues(database, anywhere.windows, Branch {
        event: pattern[0],
        projection: attempt.projection,
      })
  }

  claim attempt.can_finish(database, options, pattern, count)
    == has_longer_among(database, options, pattern, sequences, count, lead)

  prove every longer: AnyPattern {
    if is_longer_form(options, longer.events, pattern)
        and has_same_goal(database, longer.events, pattern) {
      support_among(database, sequences, longer.events)
        == count_after(database, attempt.projection, longer.events[attempt.length..])
    }
  } by {
    candidates_count_in_full(database, pattern, sequences, anywhere, longer.events)
    if database.goals is not none {
      spec goal = Branch { event: pattern[0], projection: attempt.projection }
      suffixes.branch_takes_first(database, anywhere.windows, goal, longer.events)
    }
  }

  prove every rest: AnyPattern {
    if attempt.is_finished_by(database, options, pattern, count, rest.events) {
      has_longer_among(database, options, pattern, sequences, count, lead)
    }
  } by {
    spec longer = AnyPattern { events: pattern[..attempt.length] + rest.events }
    prove is_longer_form(options, longer.events, pattern)
  }
}

// Whether a projection covers the whole of each given sequence that has the pattern's events in
// order, and no sequence that wasn't given.
spec fn covers_candidates(
  database: Database,
  pattern: [Event],
  sequences: [Size],
  projection: Projection,
) -> Bool {
  (every window in projection.windows { sequences.has(window.sequence) })
    and every sequence in sequences {
      if sequence < database.sequences.size and is_part_of(pattern, database.sequences[sequence]) {
        every position in 0..database.sequences[sequence].size {
          projection.covers(sequence, position)
        }
      }
    }
}

// Whether `windows` are an attempt's, less some positions where the rest of the pattern can't
// start.
spec fn Attempt.is_trimmed_to(
  self,
  database: Database,
  pattern: [Event],
  windows: [Window],
) -> Bool {
  are_valid(database, windows)
    and @matched <= pattern.size
    and every sequence: Size, position: Size {
      is_kept = any window in windows { window.covers(sequence, position) }
      if is_kept {
        @projection.covers(sequence, position)
      } else {
        not (@projection.covers(sequence, position)
          and has_position(database, sequence, position)
          and is_part_of(pattern[@matched..], database.sequences[sequence][position..]))
      }
    }
}

// No match that could finish an attempt starts at a position that was trimmed.
proof fn trimming_changes_no_count(
  database: Database,
  pattern: [Event],
  attempt: Attempt,
  windows: [Window],
  rest: [Event],
) {
  require attempt.is_trimmed_to(database, pattern, windows),
    is_part_of(pattern[attempt.matched..], rest)
  claim support_after(database, windows, rest)
    == support_after(database, attempt.projection.windows, rest)

  prove every sequence: Size, position: Size {
    if starts_at(database, rest, sequence, position) {
      is_part_of(pattern[attempt.matched..], database.sequences[sequence][position..])
    }
  } by {
    subsequences.match_has_part(database, rest, sequence, position, pattern[attempt.matched..])
  }

  prove every sequence: Size {
    goes_on(database, windows, sequence, rest)
      == goes_on(database, attempt.projection.windows, sequence, rest)
  }
}

// Whether `next` is the attempt that a branch makes from this one.
spec fn Attempt.steps_to(
  self,
  database: Database,
  pattern: [Event],
  branch: Branch,
  next: Attempt,
) -> Bool {
  next.length == @length + 1
    and next.projection == branch.projection
    and next.matched
      == @matched + Int(@matched < pattern.size and pattern[@matched] == branch.event)
    and if @lead is some(shorter) {
      next.lead is some(projection)
        and continues(database, shorter.windows, Branch { event: branch.event, projection })
    } else {
      next.lead is none
    }
}

// To finish an attempt with an event and then some more is to finish the next attempt with those.
proof fn step_keeps_the_goal(
  database: Database,
  options: Options,
  pattern: [Event],
  count: Int,
  attempt: Attempt,
  windows: [Window],
  branch: Branch,
  next: Attempt,
  rest: [Event],
) {
  require attempt.is_trimmed_to(database, pattern, windows), continues(database, windows, branch)
  require attempt.steps_to(database, pattern, branch, next), rest.size > 0, rest[0] == branch.event
  require not is_barred(database, branch.event)
  claim attempt.is_finished_by(database, options, pattern, count, rest)
    == next.is_finished_by(database, options, pattern, count, rest[1..])

  if is_part_of(pattern[attempt.matched..], rest) {
    trimming_changes_no_count(database, pattern, attempt, windows, rest)
    suffixes.branch_takes_first(database, windows, branch, rest)
  }
}

// Whether `next` has an attempt for each branch that's worth taking and leaves room for the
// pattern, and none that isn't a branch's.
spec fn Attempt.fans_out_to(
  self,
  database: Database,
  options: Options,
  pattern: [Event],
  branches: [Branch],
  needs: [Int?],
  next: [Attempt],
) -> Bool {
  (every later in next {
    any branch in branches { @steps_to(database, pattern, branch, later) }
  })
    and needs.size == branches.size
    and every i, branch in branches {
      matched = @matched + Int(@matched < pattern.size and pattern[@matched] == branch.event)
      if needs[i] is some(needed)
          and is_short_enough(options, @length + 1 + pattern.size - matched) {
        any later in next {
          @steps_to(database, pattern, branch, later) and later.needed == needed
        }
      }
    }
}

// A way to finish an attempt that meets its branch's need finishes one of the next attempts.
proof fn finish_takes_a_branch(
  database: Database,
  options: Options,
  pattern: [Event],
  count: Int,
  attempt: Attempt,
  windows: [Window],
  branches: [Branch],
  needs: [Int?],
  next: [Attempt],
  rest: [Event],
) {
  require attempt.is_trimmed_to(database, pattern, windows),
    attempt.fans_out_to(database, options, pattern, branches, needs, next)
  require every branch in branches {
    continues(database, windows, branch) and not is_barred(database, branch.event)
  }

  require attempt.is_finished_by(database, options, pattern, count, rest),
    meets_a_need(branches, needs, rest)
  claim any later in next { later.will_finish(database, options, pattern, count) }

  prove every branch in branches {
    every later in next {
      if branch.event == rest[0]
          and attempt.steps_to(database, pattern, branch, later)
          and later.needed < rest.size {
        later.will_finish(database, options, pattern, count)
      }
    }
  } by {
    step_keeps_the_goal(database, options, pattern, count, attempt, windows, branch, later, rest)
  }
}

// An attempt can be finished just if it's an answer already, or one of the next attempts can be.
proof fn next_attempts_keep_the_goal(
  database: Database,
  options: Options,
  pattern: [Event],
  count: Int,
  attempt: Attempt,
  windows: [Window],
  branches: [Branch],
  leads: [Branch],
  needs: [Int?],
  room: Int?,
  next: [Attempt],
) {
  require attempt.is_trimmed_to(database, pattern, windows),
    attempt.fans_out_to(database, options, pattern, branches, needs, next)
  require count >= 1,
    is_room_after(options, attempt.length + 1, room),
    are_fair(database, branches, leads, needs, room, count),
    leads_go_on_from(database, attempt.lead, branches, leads)
  require is_short_enough(options, attempt.length),
    every branch in branches {
      continues(database, windows, branch) and not is_barred(database, branch.event)
    }

  require every event: Event {
    if event_support(database, windows, event) >= count and not is_barred(database, event) {
      any branch in branches { branch.event == event }
    }
  }

  claim attempt.is_answer(database, pattern, count)
    or attempt.hands_on_to(database, options, pattern, count, next)

  prove every later in next {
    every branch in branches {
      every rest: AnyPattern {
        if attempt.steps_to(database, pattern, branch, later)
            and later.is_finished_by(database, options, pattern, count, rest.events) {
          attempt.can_finish(database, options, pattern, count)
        }
      }
    }
  } by {
    spec whole = AnyPattern { events: [branch.event] + rest.events }
    step_keeps_the_goal(
      database, options, pattern, count, attempt, windows, branch, later, whole.events,
    )
  }

  prove every rest: AnyPattern {
    if rest.events.size > 0
        and attempt.is_finished_by(database, options, pattern, count, rest.events) {
      any later in next { later.will_finish(database, options, pattern, count) }
    }
  } by {
    trimming_changes_no_count(database, pattern, attempt, windows, rest.events)
    suffixes.first_event_is_commoner(database, windows, rest.events)
    detour.detours_end_somewhere(
      database, windows, branches, attempt.lead, leads, needs, room, count, rest.events,
    )

    prove every longer: AnyPattern {
      if detour.ends_with(longer.events, rest.events)
          and detour.fits(longer.events.size - 1, room)
          and support_after(database, windows, longer.events) == count
          and is_confident_after(database, attempt.lead, count, longer.events)
          and are_allowed(database, longer.events)
          and meets_a_need(branches, needs, longer.events) {
        any later in next { later.will_finish(database, options, pattern, count) }
      }
    } by {
      subsequences.part_of_tail(
        pattern[attempt.matched..],
        longer.events,
        0,
        longer.events.size - rest.events.size,
      )
      finish_takes_a_branch(
        database, options, pattern, count, attempt, windows, branches, needs, next, longer.events,
      )
    }
  }
}
