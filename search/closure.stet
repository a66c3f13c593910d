// Decides whether a pattern is closed: that no longer one within the limits contains it and has the
// same count. For a route, the longer one has to have the same goal, the least confidence, and no
// barred event in its lead.
//
// Under a gap limit it isn't enough to try inserting one event. With no gaps allowed, `a b` and
// `a x y b` can have equal counts while `a x b` is nowhere. Nor need the two be in the same
// sequences. So this runs a PrefixSpan of its own, over just the patterns that could still grow to
// contain the given one, with its count as the threshold.
//
// Without a gap limit, any step off the pattern's own path leads to an answer, so the search is
// short. With one, it can be as long as mining those sequences, so it takes detours as the walk
// does.
part closure_proofs

import ./budget { Meter }
import ./database { Branch, Database, Event, Tallies }
import ./detour { are_fair, detour_needs, is_room_after, meets_a_need }
import ./growth { can_grow, has_growth }
import ./leads {
  can_lose_confidence, has_confidence, is_confident_after, leads_go_on_from, longer_stays_confident,
}
import ./meaning {
  AnyPattern, are_allowed, are_enough, are_valid, contains, continues, event_support,
  has_allowed_lead, has_event, has_position, has_same_goal, is_barred, is_closed,
  is_confident_route, is_longer_form, is_part_of, is_projection_of, is_short_enough, meets_goals,
  meets_limits, support,
}
import ./options { Options }
import ./projection { Projection, Window }
import ./subsequences
import ./suffixes { count_after, goes_on, starts_at, support_after }

pub type ClosureCheck {
  options: Options,
  tallies: Tallies,
  // For each event, the sequences that have it, in order.
  sequences_with: List<List<Size>>,
  // `deadlines[sequence][i]` is the last position where the pattern's event i can be matched so
  // that the rest still follow, whatever the gaps. Each check rewrites the rows that it reads.
  deadlines: List<List<Size>>,
}

// The start of a longer pattern. It has `length` events, which contain the given pattern's first
// `matched` events and no more. It's only worth going on with if it can grow by `needed` more.
// `lead` is its lead's projection, and is none if its confidence doesn't matter.
type Attempt { length: Size, matched: Size, projection: Projection, needed: Int, lead: Projection? }

pub fn ClosureCheck.new(database: Database, options: Options) -> ClosureCheck {
  claim result.is_valid(database, options)

  var sequences_with = List.filled(database.event_count, List<Size>())
  for sequence, events in database.sequences {
    for position, event in events {
      invariant is_index_until(database, sequences_with, sequence, position)

      if sequences_with[event].last() != sequence { sequences_with[event].push(sequence) }
    }
  }

  deadlines = List.filled(database.sequences.size, List<Size>())
  ClosureCheck { options, tallies: Tallies.new(database), sequences_with, deadlines }
}

// Returns some sequences, in order, among which are all that have a pattern's events.
pub fn ClosureCheck.sequences_for(self, database: ProofOnly<Database>, pattern: [Event]) -> [Size] {
  spec is_ready = @is_valid(database, @options)
  claim if is_ready {
    are_sequences(database, result) and are_enough(database, pattern, result)
  }

  rarest = pattern.min_by(event => @sequences_with[event].size) else panic("no pattern is empty")
  proof if is_ready {
    one_event_is_enough(database, pattern, rarest, @sequences_with[rarest])
  }

  @sequences_with[rarest]
}

// `projection` is the pattern's own. If it's a route, it has to have the least confidence.
pub fn ClosureCheck.is_closed(
  edit self,
  database: Database,
  pattern: [Event],
  projection: Projection,
  edit meter: Meter,
) -> Bool {
  spec is_ready = (old self).can_judge(database, pattern, projection)
  claim @options == old @options
  claim if is_ready {
    @is_valid(database, @options) and result == is_closed(database, @options, pattern)
  }

  if database.max_gap is none {
    @is_closed_in_samples(database, pattern, projection, edit meter)
  } else {
    @is_closed_under_gap(database, pattern, projection, edit meter)
  }
}

// Without a gap limit, a longer pattern with the same count is in every one of this pattern's
// sequences, which have one window each. A few of them are usually enough to rule that out.
fn ClosureCheck.is_closed_in_samples(
  edit self,
  database: Database,
  pattern: [Event],
  projection: Projection,
  edit meter: Meter,
) -> Bool {
  spec is_ready = database.max_gap is none and (old self).can_judge(database, pattern, projection)
  claim @options == old @options
  claim if is_ready {
    @is_valid(database, @options) and result == is_closed(database, @options, pattern)
  }

  var sample_size = 2
  loop {
    invariant sample_size > 0 and if is_ready { @is_valid(database, @options) }

    sample = projection.windows.first_items(sample_size).map(window => window.sequence)
    proof if is_ready {
      sample_decides(database, @options, pattern, projection, sample)
    }

    if not @has_longer(database, pattern, sample, sample.size, none, edit meter) { return true }
    if sample.size == projection.windows.size { return false }
    sample_size *= 4
  }
}

// Under a gap limit, a longer pattern can be in sequences that this one isn't in, though they have
// its events.
fn ClosureCheck.is_closed_under_gap(
  edit self,
  database: Database,
  pattern: [Event],
  projection: Projection,
  edit meter: Meter,
) -> Bool {
  spec is_ready = (old self).can_judge(database, pattern, projection)
  claim @options == old @options
  claim if is_ready {
    @is_valid(database, @options) and result == is_closed(database, @options, pattern)
  }

  sequences = copy @sequences_for(proof_only(database), pattern)

  // This is why the two early answers below are right.
  proof if is_ready { sequences_decide(database, @options, pattern, sequences) }

  // Finding the deadlines, and a route's goal, reads the whole of these sequences.
  meter.add_passes(sequences.sum(sequence => database.sequences[sequence].size))
  if not @has_longer(database, pattern, sequences, projection.count, none, edit meter) {
    return true
  }

  if not can_lose_confidence(database) { return false }

  // Leads can be far more common than their routes, so they aren't followed until they matter.
  lead_sequences = copy @sequences_for(proof_only(database), pattern[1..])
  lead = @candidates(database, pattern[1..], lead_sequences)
  proof if is_ready {
    lead_decides(database, @options, pattern, sequences, lead_sequences, lead)
  }

  not @has_longer(database, pattern, sequences, projection.count, lead, edit meter)
}

// Whether a longer pattern, within the limits, contains this one and is in exactly `count` of the
// given sequences, which are in order. `lead` is where a longer route's lead could start, or none
// to ignore its confidence.
fn ClosureCheck.has_longer(
  edit self,
  database: Database,
  pattern: [Event],
  sequences: [Size],
  count: Size,
  take lead: Projection?,
  edit meter: Meter,
) -> Bool {
  spec is_ready = (old @tallies).is_blank()
    and are_sequences(database, sequences)
    and count >= 1
    and is_valid_lead(database, old lead)
  claim identical(self, ClosureCheck { ..old self, tallies: @tallies, deadlines: @deadlines })

  claim if is_ready { @tallies.is_blank() }
  claim if is_ready {
    result == has_longer_among(database, @options, pattern, sequences, count, old lead)
  }

  var attempts: List<Attempt> = [@first_attempt(database, pattern, sequences, lead)]
  while attempts.pop() is some(attempt) {
    invariant if is_ready {
      @tallies.is_blank()
        and (every waiting in attempts {
          waiting.is_valid(database, @options, pattern, @deadlines)
        })
    }

    invariant if is_ready {
      if has_longer_among(database, @options, pattern, sequences, count, old lead) {
        any waiting in attempts { waiting.will_finish(database, @options, pattern, count) }
      } else {
        not any waiting in attempts { waiting.can_finish(database, @options, pattern, count) }
      }
    }

    proof if is_ready {
      answer_is_finished(database, @options, pattern, count, attempt)
    }

    is_longer = attempt.matched == pattern.size and attempt.length > pattern.size
    is_doubtful = attempt.lead is some(found) and not has_confidence(database, count, found.count)
    if is_longer and attempt.projection.count == count and not is_doubtful { return true }
    if can_grow(database, attempt.projection, attempt.needed, count, edit @tallies, edit meter) {
      attempts.append(@next_attempts(database, pattern, attempt, count, edit meter))
    }
  }

  false
}

// Returns what every longer pattern starts with, which is a route's goal, or else nothing.
fn ClosureCheck.first_attempt(
  edit self,
  database: Database,
  pattern: [Event],
  sequences: [Size],
  take lead: Projection?,
) -> Attempt {
  claim identical(self, ClosureCheck { ..old self, deadlines: @deadlines })
  claim result.needed == 0

  spec is_ready = are_sequences(database, sequences) and is_valid_lead(database, old lead)
  claim if is_ready { result.is_valid(database, @options, pattern, @deadlines) }
  claim if is_ready {
    every count: Size {
      result.can_finish(database, @options, pattern, count)
        == has_longer_among(database, @options, pattern, sequences, count, old lead)
    }
  }

  anywhere = @candidates(database, pattern, sequences)
  spec covered = anywhere
  attempt = if database.goals is none {
    Attempt { length: 0, matched: 0, projection: anywhere, needed: 0, lead: none }
  } else {
    goal = database.follow(anywhere, pattern[0])
    Attempt { length: 1, matched: 1, projection: goal.projection, needed: 0, lead }
  }

  prove every count: Size {
    if is_ready {
      attempt.can_finish(database, @options, pattern, count)
        == has_longer_among(database, @options, pattern, sequences, count, old lead)
    }
  } by {
    first_attempt_is_general(
      database,
      @options,
      pattern,
      sequences,
      count,
      old lead,
      covered,
      attempt,
    )
  }

  attempt
}

// Returns the whole of each of the sequences that could hold a longer pattern, and sets their
// deadlines.
fn ClosureCheck.candidates(
  edit self,
  database: Database,
  pattern: [Event],
  sequences: [Size],
) -> Projection {
  claim identical(self, ClosureCheck { ..old self, deadlines: @deadlines })
  claim if are_sequences(database, sequences) {
    have_deadlines(database, pattern, result.windows, @deadlines)
      and covers_candidates(database, pattern, sequences, result)
  }

  var anywhere = Projection.new()
  for sequence in sequences {
    events = database.sequences[sequence]
    if find_deadlines(events, pattern, edit @deadlines[sequence]) {
      anywhere.add(Window { sequence, start: 0, end: events.size })
    }
  }

  anywhere
}

// Matches the pattern as late as possible, with no gap limit. Returns false if it doesn't match.
fn find_deadlines(events: [Event], pattern: [Event], edit deadlines: List<Size>) -> Bool {
  claim if result {
    are_deadlines(events, pattern, deadlines)
  } else {
    not is_part_of(pattern, events)
  }

  deadlines.clear()
  var end = events.size
  for at, wanted in reverse pattern {
    // `end` is the deadline of the events that are done.
    invariant end <= events.size and is_deadline(events, pattern[at..], end)

    // Their own deadlines are listed from last to first.
    invariant deadlines.size == pattern.size - at and every i in at..pattern.size {
      is_deadline(events, pattern[i..], deadlines[pattern.size - 1 - i])
    }

    proof deadline_moves_back(
      events,
      pattern[at..],
      end,
      events[..end].find_last_where(event => event == wanted) else -1,
    )
    proof if is_part_of(pattern, events) { subsequences.tail_is_part(pattern, events, at) }
    end = events[..end].find_last_where(event => event == wanted) else return false
    deadlines.push(end)
  }

  deadlines.reverse()
  true
}

// Returns the ways to add an event to an attempt that the rest of the pattern can follow, in at
// least `count` sequences.
fn ClosureCheck.next_attempts(
  edit self,
  database: Database,
  pattern: [Event],
  attempt: Attempt,
  count: Size,
  edit meter: Meter,
) -> List<Attempt> {
  spec is_ready = (old @tallies).is_blank()
    and count >= 1
    and attempt.is_valid(database, old @options, pattern, old @deadlines)
  claim identical(self, ClosureCheck { ..old self, tallies: @tallies })
  claim if is_ready {
    @tallies.is_blank()
      and every later in result { later.is_valid(database, @options, pattern, @deadlines) }
  }

  claim if is_ready and not attempt.is_answer(database, pattern, count) {
    attempt.hands_on_to(database, @options, pattern, count, result)
  }

  length = attempt.length + 1
  var next = List<Attempt>()
  if not @options.has_room_for(length) { return next }

  windows = @windows_in_time(proof_only(database), attempt, pattern)
  branches = database.branches(windows, count, edit @tallies, edit meter)
  leads = if attempt.lead is some(lead) {
    database.branches_of(
      lead.windows,
      branches.map(branch => branch.event),
      edit @tallies,
      edit meter,
    )
  } else {
    List<Branch>()
  }

  room = @options.room_after(length)
  needs = if database.max_gap is not none {
    detour_needs(database, attempt.projection, branches, leads, room, count)
  } else {
    List.filled(branches.size, some(0))
  }

  spec all = branches
  prove if is_ready { leads_go_on_from(database, attempt.lead, all, leads) }
  prove if is_ready {
    every branch in all {
      have_deadlines(database, pattern, branch.projection.windows, @deadlines)
    }
  }

  for i, branch in take branches {
    invariant if is_ready {
      attempt.fans_out_to(database, @options, pattern, all[..i], needs[..i], next)
    }

    needed = needs[i] else continue
    matched = attempt.matched + Int(pattern.get(attempt.matched) == branch.event)
    if @options.has_room_for(length + pattern.size - matched) {
      lead = leads.get(i)?.projection
      next.push(Attempt { length, matched, projection: branch.projection, needed, lead })
    }
  }

  proof if is_ready {
    next_attempts_keep_the_goal(
      database, @options, pattern, count, attempt, windows, all, leads, needs, room, next,
    )
  }

  next
}

// Returns an attempt's windows, without the positions that are too late for the rest of the
// pattern. No match of a longer pattern goes through one of those, so leaving them out changes no
// count.
fn ClosureCheck.windows_in_time(
  self,
  database: ProofOnly<Database>,
  attempt: Attempt,
  pattern: [Event],
) -> List<Window> {
  claim if attempt.is_valid(database, @options, pattern, @deadlines) {
    attempt.is_trimmed_to(database, pattern, result)
  }

  if attempt.matched == pattern.size { return attempt.projection.windows }

  attempt.projection.windows.filter_map(window => {
    end = min(window.end, @deadlines[window.sequence][attempt.matched] + 1)
    if window.start < end { Window { ..window, end } } else { none }
  })
}

pub spec fn ClosureCheck.is_valid(self, database: Database, options: Options) -> Bool {
  @options == options
    and @tallies.is_blank()
    and is_index_until(database, @sequences_with, database.sequences.size, 0)
}

spec fn ClosureCheck.can_judge(
  self,
  database: Database,
  pattern: [Event],
  projection: Projection,
) -> Bool {
  @is_valid(database, @options)
    and is_projection_of(database, pattern, projection)
    and meets_limits(database, @options, pattern)
    and meets_goals(database, pattern)
}
