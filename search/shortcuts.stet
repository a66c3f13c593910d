// Every way in which the walk skips a pattern without visiting it, in the order that they're tried.
// Each is proved to lose no pattern that's wanted.
//
// When a pattern is visited, `extensions` chooses the events that may follow it:
// - Always, it leaves out those that are rare or barred, or would break `max_length`.
// - With `min_length`, it leaves out all of them if the pattern's tails are too short (tails.stet).
// - With `closed_only` and no gap limit, it leaves out all but an event that each sequence has next
//   (omission.stet).
//
// The other shortcuts each give a pattern a need. That's how many events have to be able to follow
// it for it to be worth a visit, or none if it's never worth one. A pattern that can't be closed is
// skipped with all that grows from it, unless it can grow to exactly `max_length`, which closes any
// pattern. So that's its need.
//
// As the extensions are put on the stack, `needs_of` compares them with each other:
// - For routes, a first event that isn't a goal is never worth a visit.
// - With `closed_only`, an extension that has a detour can't be closed (detour.stet).
//
// As one is taken off the stack, `is_worth_a_visit` adds two more needs, and then asks whether it
// can grow by the greatest (growth.stet):
// - With `min_length`, it needs the events that it lacks.
// - With `closed_only` and no gap limit, one that has an omission can't be closed (omission.stet).
//
// With `closed_only`, a pattern that's visited has still to be judged. It's dropped if one of its
// extensions has the same count (stack.stet), and otherwise goes to the closed filter
// (filter.stet).
import ./budget { Meter }
import ./counting
import ./database { Branch, Event, Tallies }
import ./detour { detour_needs }
import ./growth { can_grow, has_growth }
import ./leads { are_leads_of }
import ./meaning {
  AnyPattern, are_ascending, event_support, grows_into, is_projection_of, meets_limits,
  starts_with_a_goal,
}
import ./omission { has_omission, next_in_all }
import ./projection { Projection }
import ./query { Query }
import ./stack { Pending }
import ./suffixes
import ./tails { support_with_tail, tails_are_short }

// Returns the ways to add an event to a pattern that leave it frequent and short enough, and put no
// barred event in a lead. It returns none of them if the pattern can never grow long enough, and
// just one if no other leads to a closed pattern that's wanted.
pub fn extensions(
  query: Query,
  pattern: [Event],
  projection: Projection,
  edit tallies: Tallies,
  edit meter: Meter,
) -> List<Branch> {
  claim if (old tallies).is_blank() { tallies.is_blank() and are_ascending(result) }
  claim if (old tallies).is_blank()
      and query.is_valid()
      and is_projection_of(query.database, pattern, projection)
      and (pattern.size == 0 or projection.count >= query.options.min_support) {
    query.are_extensions(pattern, result) and leaves_nothing_out(query, pattern, result)
  }

  Query { database, options, .. } = query
  missing = options.min_length - pattern.size
  prove every other: AnyPattern {
    if is_projection_of(database, pattern, projection)
        and meets_limits(database, options, other.events)
        and grows_into(pattern, other.events) {
      event_support(database, projection.windows, other.events[pattern.size]) >= options.min_support
        and support_with_tail(database, projection.windows, missing, none) >= options.min_support
    }
  } by {
    suffixes.longer_is_rarer(database, pattern, projection, other.events)
    tails.longer_needs_tails(database, pattern, projection, other.events, missing)
  }

  if not options.has_room_for(max(pattern.size + 1, options.min_length)) { return [] }
  if missing > 1 and tails_are_short(database, projection, missing, options.min_support) {
    return []
  }

  if only_extension(query, pattern, projection) is some(only) { return [only] }

  is_first = pattern.is_empty()
  branches =
    database.branches(projection.windows, options.min_support, edit tallies, edit meter, is_first)
  prove every branch in branches {
    if (old tallies).is_blank() and is_projection_of(database, pattern, projection) {
      is_projection_of(database, pattern + [branch.event], branch.projection)
    }
  } by {
    counting.branch_is_projection(database, pattern, projection, branch)
  }

  branches
}

// Returns the branch that each longer closed pattern has to take, if the very next events show
// that. Otherwise each step along a run would read all that follows the run.
fn only_extension(query: Query, pattern: [Event], projection: Projection) -> Branch? {
  spec is_ready = query.is_valid() and is_projection_of(query.database, pattern, projection)
  claim if is_ready and result is some(branch) {
    is_projection_of(query.database, pattern + [branch.event], branch.projection)
      and branch.projection.count >= projection.count
      and leaves_nothing_out(query, pattern, [branch])
  }

  Query { database, options, usable, .. } = query
  if not options.closed_only or pattern.is_empty() { return none }

  event = try next_in_all(database, projection)

  // A pattern that reaches the length limit is closed, whatever it leaves out.
  if options.room_after(pattern.size) is some(room)
      and not tails_are_short(database, projection, room, options.min_support, usable) {
    return none
  }

  prove every other: AnyPattern {
    if is_ready and query.wants(other.events) and grows_into(pattern, other.events) {
      other.events[pattern.size] == event
    }
  } by {
    omission.wanted_takes_next(database, options, pattern, projection, event, other.events)
  }

  branch = database.follow(projection, event)
  proof if is_ready {
    counting.branch_is_projection(database, pattern, projection, branch)
    omission.next_keeps_count(database, pattern, projection, branch)
  }

  branch
}

// Returns the need of each of a pattern's extensions. `leads` are theirs, if they're routes.
pub fn needs_of(
  query: Query,
  pattern: [Event],
  projection: Projection,
  branches: [Branch],
  leads: [Branch],
) -> List<Int?> {
  spec is_ready = query.are_extensions(pattern, branches)
    and are_leads_of(query.database, pattern, branches, leads)
  claim result.size == branches.size
  claim every i, branch in branches {
    if pattern.size == 0 and result[i] is not none {
      starts_with_a_goal(query.database, [branch.event])
    }
  }

  claim every other: AnyPattern {
    every i, branch in branches {
      if is_ready
          and query.wants(other.events)
          and grows_into(pattern, other.events)
          and other.events[pattern.size] == branch.event {
        result[i] is some(needed) and pattern.size + needed < other.events.size
      }
    }
  }

  Query { database, options, .. } = query

  // There are no detours here, since one would make a route to another goal.
  if pattern.is_empty() and database.goals is some(goals) {
    return branches.map(branch => if goals.is_goal[branch.event] { some(0) } else { none })
  }

  if not options.closed_only { return List.filled(branches.size, some(0)) }

  room = options.room_after(pattern.size + 1)
  needs =
    detour_needs(database, projection, branches, leads, room, options.min_support, pattern.size)
  prove every other: AnyPattern {
    every i, branch in branches {
      if is_ready
          and query.wants(other.events)
          and grows_into(pattern, other.events)
          and other.events[pattern.size] == branch.event {
        needs[i] is some(needed) and pattern.size + needed < other.events.size
      }
    }
  } by {
    detour.wanted_meets_need(
      database,
      options,
      pattern,
      branches,
      leads,
      branch,
      needs[i],
      room,
      other.events,
    )
  }

  needs
}

// Returns false if no wanted pattern can start with a pending one. `current` is the walk's pattern.
pub fn is_worth_a_visit(
  query: Query,
  current: [Event],
  next: Pending,
  edit tallies: Tallies,
  edit meter: Meter,
) -> Bool {
  spec is_ready = (old tallies).is_blank()
    and query.is_valid()
    and query.is_extension(current, next.prefix_length, next.branch)
  claim if (old tallies).is_blank() { tallies.is_blank() }
  claim every other: AnyPattern {
    if is_ready and query.wants(other.events) and next.starts(current, other.events) { result }
  }

  Query { database, options, usable, .. } = query
  projection = next.branch.projection
  for_omission = omission_need(query, current, next, edit tallies, edit meter) else return false
  needed = max(next.needed, max(min_length_need(query, current, next), for_omission))
  prove every other: AnyPattern {
    if is_ready
        and needed > 0
        and query.wants(other.events)
        and next.starts(current, other.events) {
      has_growth(database, projection.windows, needed, options.min_support)
    }
  } by {
    growth.growth_is_a_pattern(
      database,
      current[..next.prefix_length] + [next.branch.event],
      projection,
      other.events,
      needed,
      options.min_support,
    )
  }

  can_grow(database, projection, needed, options.min_support, edit tallies, edit meter, usable)
}

// Returns how many events a pending pattern lacks for `min_length`, or 0 if it's quicker to visit
// it than to ask whether it can grow by those.
fn min_length_need(query: Query, current: [Event], next: Pending) -> Int {
  claim result == 0 or next.prefix_length + result < query.options.min_length

  Query { database, options, usable, .. } = query
  missing = options.min_length - next.prefix_length - 1

  // A visit is quicker if it lacks just one event. So it is if the walk is going straight on, since
  // asking at each step would take time in the square of the length.
  if missing > 1 and next.prefix_length < current.size { return missing }

  // But it takes no search to rule out one whose tails are short.
  is_short = tails_are_short(database, next.branch.projection, missing, options.min_support, usable)
  if is_short { missing } else { 0 }
}

// Returns a pending pattern's need if it has an omission, and otherwise 0.
fn omission_need(
  query: Query,
  current: [Event],
  next: Pending,
  edit tallies: Tallies,
  edit meter: Meter,
) -> Int? {
  claim if (old tallies).is_blank() { tallies.is_blank() }
  claim every other: AnyPattern {
    if query.is_extension(current, next.prefix_length, next.branch)
        and query.wants(other.events)
        and next.starts(current, other.events) {
      result is some(needed) and next.prefix_length + needed < other.events.size
    }
  } by {
    omission.omission_absorbs(query.database, query.options, other.events)
  }

  Pending { prefix_length, branch, is_rarer, .. } = next
  room = query.options.room_after(prefix_length + 1)

  // It's mostly by losing the sequences that lacked an event that a pattern gains an omission.
  if not query.options.closed_only or not is_rarer or room == 0 { return 0 }

  pattern = current[..prefix_length] + [branch.event]
  if has_omission(query.database, pattern, branch.projection, edit tallies, edit meter) {
    room
  } else {
    0
  }
}

// Whether each pattern that grows from this one, and is wanted, goes by one of the branches.
pub spec fn leaves_nothing_out(query: Query, pattern: [Event], branches: [Branch]) -> Bool {
  every other: AnyPattern {
    if query.wants(other.events) and grows_into(pattern, other.events) {
      any branch in branches { branch.event == other.events[pattern.size] }
    }
  }
}
