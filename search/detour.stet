// Finds the branches that can't lead to a closed pattern, so that a search can skip them whole.
// Otherwise two copies of a sequence of n events would cost 2^n steps, to give one pattern.
//
// Say that a pattern can go on with `y`, or by the detour `x y`, and both leave the same windows.
// Then whatever follows has the same count either way, and the way with the detour is longer and
// contains the other. So no pattern that goes straight on with `y` is closed, unless it's exactly
// as long as the length limit, which then rules out its detour.
//
// A route's detour has to meet the least confidence too, if the route does. It's never barred,
// since it's one of the branches.
//
// Missing a detour only costs time, since the closure check has the last word on what's left.
part detour_proofs

import ./counting
import ./database { Branch, Database, Event }
import ./leads {
  are_leads_of, detour_stays_confident, detour_stays_confident_after, is_confident_after,
  keeps_confidence, leads_go_on_from, spares_confidence,
}
import ./meaning {
  AnyPattern, are_allowed, are_valid, continues, has_allowed_lead, is_barred, is_closed,
  is_confident_route, is_longer_form, is_projection_of, is_short_enough, is_wanted, support,
}
import ./options { Options }
import ./projection { Projection, Window }
import ./subsequences
import ./suffixes { support_after, total_size }
import ./tails { support_with_tail, tails_are_short }

// Checking a detour reads all of its matches. If it's in more than this many times as many
// sequences as the branch, that costs more than visiting the branch. The detours that this misses
// can't pile up, since each divides the pattern's count by this much. A pattern that's longer than
// this has its length as the ratio, since a visit can read the whole pattern in each sequence.
const max_count_ratio = 64

// For each branch, returns how many events have to be able to follow its own for it to be worth
// taking, or none if it's never worth it. `branches` are a pattern's, in order of their events, and
// `projection` is that pattern's. The length limit lets `room` events follow a branch's own.
// `leads` are the branches', and are empty if confidence doesn't matter. `length` is the pattern's.
pub fn detour_needs(
  database: Database,
  projection: Projection,
  branches: [Branch],
  leads: [Branch],
  room: Int?,
  min_count: Int,
  length: Size = 0,
) -> List<Int?> {
  claim result.size == branches.size
  claim if are_sound(database, branches) and are_sound(database, leads) {
    are_fair(database, branches, leads, result, room, min_count)
  }

  max_ratio = max(max_count_ratio, length)
  branches.map(
    branch => detour_need(database, projection, branches, leads, branch, room, min_count, max_ratio)
  )
}

fn detour_need(
  database: Database,
  projection: Projection,
  branches: [Branch],
  leads: [Branch],
  branch: Branch,
  room: Int?,
  min_count: Int,
  max_ratio: Int,
) -> Int? {
  claim if are_sound(database, branches) and are_sound(database, leads) and branches.has(branch) {
    is_fair(database, branches, leads, branch, result, room, min_count)
  }

  if room == 0
      or not has_detour(database, projection, branches, leads, branch, min_count, max_ratio) {
    return 0
  }

  needed = try room
  if tails_are_short(database, branch.projection, needed, min_count) { none } else { needed }
}

fn has_detour(
  database: Database,
  projection: Projection,
  branches: [Branch],
  leads: [Branch],
  branch: Branch,
  min_count: Int,
  max_ratio: Int,
) -> Bool {
  claim if are_sound(database, branches)
      and are_sound(database, leads)
      and branches.has(branch)
      and result {
    is_bypassed(database, branches, leads, branch, min_count)
  }

  // A detour has to work for every match, so only the events just before the first one are tried.
  first = branch.projection.windows[0]
  position = first.start - 1
  around = projection.window_around(first.sequence, position)
  start = max(around.start, position - 1 - (database.max_gap else position))
  before = database.sequences[first.sequence][start..position]
  for event in reverse before.last_items(branches.size) {
    detour = branch_for(branches, event) else continue
    if is_cheap_detour(database, leads, detour, branch, min_count, max_ratio) { return true }
  }

  // Any more of those events could be repeats or rare, so it's quicker to try each branch once.
  before.size > branches.size
    and branches.any(
      detour => is_cheap_detour(database, leads, detour, branch, min_count, max_ratio)
    )
}

fn is_cheap_detour(
  database: Database,
  leads: [Branch],
  detour: Branch,
  branch: Branch,
  min_count: Int,
  max_ratio: Int,
) -> Bool {
  detour.projection.count <= max_ratio * branch.projection.count
    and database.leads_to(detour.projection, branch)
    and keeps_confidence(database, leads, detour.event, branch.event, min_count)
}

pub fn branch_for(branches: [Branch], event: Event) -> read Branch? {
  branch = try branches.get(branches.partition_point(branch => branch.event < event))
  if branch.event == event { branch } else { none }
}

pub spec fn are_sound(database: Database, branches: [Branch]) -> Bool {
  every branch in branches {
    branch.projection.is_valid() and are_valid(database, branch.projection.windows)
  }
}

// Whether going by one of the branches first leaves the same windows, and costs no route its
// confidence.
spec fn is_bypassed(
  database: Database,
  branches: [Branch],
  leads: [Branch],
  branch: Branch,
  min_count: Int,
) -> Bool {
  any detour in branches {
    continues(database, detour.projection.windows, branch)
      and spares_confidence(database, leads, detour.event, branch.event, min_count)
  }
}

pub spec fn are_fair(
  database: Database,
  branches: [Branch],
  leads: [Branch],
  needs: [Int?],
  room: Int?,
  min_count: Int,
) -> Bool {
  needs.size == branches.size and every i, branch in branches {
    is_fair(database, branches, leads, branch, needs[i], room, min_count)
  }
}

// Whether a need only rules out what has a detour within the length limit, or is too rare.
pub spec fn is_fair(
  database: Database,
  branches: [Branch],
  leads: [Branch],
  branch: Branch,
  need: Int?,
  room: Int?,
  min_count: Int,
) -> Bool {
  if need is some(needed) {
    needed == 0
      or (is_bypassed(database, branches, leads, branch, min_count)
        and room is some(most)
        and needed == most)
  } else {
    is_bypassed(database, branches, leads, branch, min_count)
      and if room is some(most) {
        most != 0 and support_with_tail(database, branch.projection.windows, most, none) < min_count
      } else {
        true
      }
  }
}
