// Finds the branches that can't lead to a closed pattern, so that the walk can skip them whole.
// Otherwise two copies of a sequence of n events would cost 2^n steps, to give one pattern.
//
// Say that a pattern can go on with `y`, or by the detour `x y`, and both leave the same windows.
// Then whatever follows has the same count either way, and the way with the detour is longer and
// contains the other. So no pattern that goes straight on with `y` is closed, unless it's exactly
// as long as the length limit, which then rules out its detour.
//
// Missing a detour only costs time, since the closure check has the last word on what's left.
import ./database { Branch, Database, Event }
import ./lemmas
import ./meaning {
  AnyPattern, are_valid, continues, is_closed, is_longer_form, is_projection_of, is_short_enough,
  is_wanted, support,
}
import ./options { Options }
import ./projection { Projection, Window }
import ./subsequences
import ./suffixes { support_after, total_size }

// Checking a detour reads all of its matches. If it's in more than this many times as many
// sequences as the branch, that costs more than visiting the branch. The detours that this misses
// can't pile up, since each divides the pattern's count by this much.
const max_count_ratio = 64

// For each branch, returns how many events have to be able to follow its own for it to be worth
// taking, or none if it's never worth it. `branches` are a pattern's, in order of their events, and
// `projection` is that pattern's. The length limit lets `room` events follow a branch's own.
pub fn detour_needs(
  database: Database,
  projection: Projection,
  branches: [Branch],
  room: Int?,
  min_count: Int,
) -> List<Int?> {
  claim result.size == branches.size
  claim if are_sound(database, branches) { are_fair(database, branches, result, room, min_count) }

  branches.map(branch => detour_need(database, projection, branches, branch, room, min_count))
}

fn detour_need(
  database: Database,
  projection: Projection,
  branches: [Branch],
  branch: Branch,
  room: Int?,
  min_count: Int,
) -> Int? {
  claim if are_sound(database, branches) and branches.has(branch) {
    is_fair(database, branches, branch, result, room, min_count)
  }

  if room == 0 or not has_detour(database, projection, branches, branch) { return 0 }
  needed = try room
  if database.count_with_room(branch.projection, needed) >= min_count { needed } else { none }
}

fn has_detour(
  database: Database,
  projection: Projection,
  branches: [Branch],
  branch: Branch,
) -> Bool {
  claim if are_sound(database, branches) and branches.has(branch) and result {
    is_bypassed(database, branches, branch)
  }

  // A detour has to work for every match, so only the events just before the first one are tried.
  first = branch.projection.windows[0]
  position = first.start - 1
  around = projection.window_around(first.sequence, position)
  start = max(around.start, position - 1 - (database.max_gap else position))
  before = database.sequences[first.sequence][start..position]
  for event in reverse before.last_items(branches.size) {
    detour = branch_for(branches, event) else continue
    if is_cheap_detour(database, detour, branch) { return true }
  }

  // Any more of those events could be repeats or rare, so it's quicker to try each branch once.
  before.size > branches.size and branches.any(detour => is_cheap_detour(database, detour, branch))
}

fn is_cheap_detour(database: Database, detour: Branch, branch: Branch) -> Bool {
  detour.projection.count <= max_count_ratio * branch.projection.count
    and database.leads_to(detour.projection, branch)
}

fn branch_for(branches: [Branch], event: Event) -> read Branch? {
  branch = try branches.get(branches.partition_point(branch => branch.event < event))
  if branch.event == event { branch } else { none }
}

pub spec fn are_sound(database: Database, branches: [Branch]) -> Bool {
  every branch in branches {
    branch.projection.is_valid() and are_valid(database, branch.projection.windows)
  }
}

// Whether going by one of the branches first leaves the same windows.
pub spec fn is_bypassed(database: Database, branches: [Branch], branch: Branch) -> Bool {
  any detour in branches { continues(database, detour.projection.windows, branch) }
}

pub spec fn are_fair(
  database: Database,
  branches: [Branch],
  needs: [Int?],
  room: Int?,
  min_count: Int,
) -> Bool {
  needs.size == branches.size and every i, branch in branches {
    is_fair(database, branches, branch, needs[i], room, min_count)
  }
}

// Whether a need only rules out what has a detour within the length limit, or is too rare.
pub spec fn is_fair(
  database: Database,
  branches: [Branch],
  branch: Branch,
  need: Int?,
  room: Int?,
  min_count: Int,
) -> Bool {
  if need is some(needed) {
    needed == 0
      or (is_bypassed(database, branches, branch) and room is some(most) and needed == most)
  } else {
    is_bypassed(database, branches, branch)
      and if room is some(most) {
        most != 0
          and suffixes.support_with_room(database, branch.projection.windows, most) < min_count
      } else {
        true
      }
  }
}

// This is the argument at the top of the file. `grown` starts with the pattern and the branch's
// event.
pub proof fn detour_absorbs(
  database: Database,
  options: Options,
  pattern: [Event],
  detour: Branch,
  branch: Branch,
  grown: [Event],
) {
  spec straight = pattern + [branch.event]

  require is_projection_of(database, pattern + [detour.event], detour.projection),
    is_projection_of(database, straight, branch.projection)
  require continues(database, detour.projection.windows, branch),
    is_short_enough(options, grown.size + 1)
  require pattern.is_prefix_of(grown),
    pattern.size < grown.size,
    grown[pattern.size] == branch.event,
    support(database, grown) > 0

  claim not is_closed(database, options, grown)

  spec around = pattern + [detour.event] + [branch.event]
  spec rest = grown[pattern.size + 1..]
  spec longer = AnyPattern { events: around + rest }
  prove grown == straight + rest
  lemmas.branch_is_projection(database, pattern + [detour.event], detour.projection, branch)
  if rest.size > 0 {
    suffixes.projection_decides(database, straight, branch.projection, rest)
    suffixes.projection_decides(database, around, branch.projection, rest)
  } else {
    prove grown == straight and longer.events == around
  }

  prove support(database, longer.events) == support(database, grown)
  subsequences.insertion_keeps_part(pattern, detour.event, grown[pattern.size..])
  prove grown == pattern + grown[pattern.size..]
    and longer.events == pattern + [detour.event] + grown[pattern.size..]
  prove is_longer_form(options, longer.events, grown)
}

// A wanted pattern has as many events after a branch's as that branch needs.
pub proof fn wanted_meets_need(
  database: Database,
  options: Options,
  pattern: [Event],
  branches: [Branch],
  branch: Branch,
  need: Int?,
  room: Int?,
  wanted: [Event],
) {
  spec straight = pattern + [branch.event]

  require options.closed_only, is_wanted(database, options, wanted)
  require pattern.is_prefix_of(wanted),
    pattern.size < wanted.size,
    wanted[pattern.size] == branch.event
  require branches.has(branch),
    every sibling in branches {
      is_projection_of(database, pattern + [sibling.event], sibling.projection)
    }

  require is_room_after(options, straight.size, room),
    is_fair(database, branches, branch, need, room, options.min_support)

  claim need is some(needed) and pattern.size + needed < wanted.size

  prove every sibling in branches {
    if continues(database, sibling.projection.windows, branch) {
      not is_short_enough(options, wanted.size + 1)
    }
  } by {
    if is_short_enough(options, wanted.size + 1) {
      detour_absorbs(database, options, pattern, sibling, branch, wanted)
    }
  }

  if straight.size < wanted.size {
    suffixes.longer_is_rarer(
      database,
      straight,
      branch.projection,
      wanted,
      wanted.size - straight.size,
    )
  }
}

pub spec fn is_room_after(options: Options, length: Int, room: Int?) -> Bool {
  if options.max_length is some(limit) {
    room is some(most) and most == limit - length
  } else {
    room is none
  }
}

// If a frequent way to go on starts with a branch that needs more than it has, then detours lead
// from it to one that doesn't. That one is still within the length limit, and has the same count.
pub proof fn detours_end_somewhere(
  database: Database,
  windows: [Window],
  branches: [Branch],
  needs: [Int?],
  room: Int?,
  min_count: Int,
  rest: [Event],
) {
  decreases total_size(database) - rest.size
  require min_count >= 1, are_fair(database, branches, needs, room, min_count)
  require every branch in branches { continues(database, windows, branch) }
  require any branch in branches { rest.size > 0 and branch.event == rest[0] }
  require fits(rest.size - 1, room), support_after(database, windows, rest) >= min_count

  claim any longer: AnyPattern {
    ends_with(longer.events, rest)
      and fits(longer.events.size - 1, room)
      and support_after(database, windows, longer.events) == support_after(database, windows, rest)
      and meets_a_need(branches, needs, longer.events)
  }

  spec same = AnyPattern { events: rest }
  if meets_a_need(branches, needs, same.events) { return }

  spec i = branches.find_where(branch => branch.event == rest[0]) else 0
  spec branch = branches[i]
  suffixes.branch_takes_first(database, windows, branch, rest)
  if rest.size > 1 {
    suffixes.room_is_commoner(database, branch.projection.windows, rest[1..], rest.size - 1)
  }

  spec j =
    branches.find_where(other => continues(database, other.projection.windows, branch)) else 0
  spec around = [branches[j].event] + rest
  suffixes.branch_takes_first(database, windows, branches[j], around)
  suffixes.branch_takes_first(database, branches[j].projection.windows, branch, rest)
  suffixes.match_is_short(database, windows, around)
  detours_end_somewhere(database, windows, branches, needs, room, min_count, around)
}

// Whether a way to go on starts with one of the branches, and is as long as that one needs.
pub spec fn meets_a_need(branches: [Branch], needs: [Int?], rest: [Event]) -> Bool {
  rest.size > 0 and any i in 0..branches.size {
    branches[i].event == rest[0]
      and i < needs.size
      and needs[i] is some(needed)
      and needed < rest.size
  }
}

pub spec fn ends_with(whole: [Event], end: [Event]) -> Bool {
  end.size <= whole.size and whole[whole.size - end.size..] == end
}

pub spec fn fits(length: Int, room: Int?) -> Bool {
  if room is some(most) { length <= most } else { true }
}
