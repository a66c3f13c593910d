// Finds the branches that can't lead to a closed pattern, so that the walk can skip them whole.
// Otherwise two copies of a sequence of n events would cost 2^n steps, to give one pattern.
//
// Say that a pattern can go on with `y`, or by the detour `x y`, and both leave the same windows.
// Then whatever follows has the same count either way, and the way with the detour is longer and
// contains the other. So no pattern that goes straight on with `y` is closed, unless the length
// limit rules out its detour.
//
// Missing a detour only costs time, since the closure check has the last word on what's left.
import ./database { Branch, Database, Event }
import ./lemmas
import ./meaning {
  AnyPattern, are_ascending, are_valid, contains, continues, is_closed, is_longer_form,
  is_projection_of, is_short_enough, support,
}
import ./options { Options }
import ./projection { Projection }
import ./subsequences
import ./suffixes

// Checking a detour reads all of its matches. If it's in more than this many times as many
// sequences as the branch, that costs more than visiting the branch. The detours that this misses
// can't pile up, since each divides the pattern's count by this much.
const max_count_ratio = 64

// Returns the branches that have no detour. `branches` are a pattern's, in order of their events,
// and `projection` is that pattern's.
pub fn without_detours(
  database: Database,
  projection: Projection,
  take branches: List<Branch>,
) -> List<Branch> {
  claim every branch in result { (old branches).has(branch) }
  claim if are_ascending(old branches) { are_ascending(result) }
  claim if are_sound(database, old branches) {
    every branch in old branches {
      result.has(branch) or is_bypassed(database, old branches, branch)
    }
  }

  is_kept = branches.map(branch => not has_detour(database, projection, branches, branch))
  var kept = List<Branch>()
  for i, branch in take branches {
    if is_kept[i] { kept.push(branch) }
  }

  kept
}

fn has_detour(
  database: Database,
  projection: Projection,
  branches: [Branch],
  branch: Branch,
) -> Bool {
  claim if are_sound(database, branches) and branches.has(branch) and result {
    is_bypassed(database, branches, branch)
  }

  // A detour has to work for every match, so only the events just before the first one are tried.
  first = branch.projection.windows[0]
  position = first.start - 1
  around = projection.window_around(first.sequence, position)
  start = max(around.start, position - 1 - (database.max_gap else position))
  before = database.sequences[first.sequence][start..position]
  for event in reverse before.last_items(branches.size) {
    detour = branch_for(branches, event) else continue
    if is_cheap_detour(database, detour, branch) { return true }
  }

  // Any more of those events could be repeats or rare, so it's quicker to try each branch once.
  before.size > branches.size and branches.any(detour => is_cheap_detour(database, detour, branch))
}

fn is_cheap_detour(database: Database, detour: Branch, branch: Branch) -> Bool {
  detour.projection.count <= max_count_ratio * branch.projection.count
    and database.leads_to(detour.projection, branch)
}

fn branch_for(branches: [Branch], event: Event) -> read Branch? {
  branch = try branches.get(branches.partition_point(branch => branch.event < event))
  if branch.event == event { branch } else { none }
}

spec fn are_sound(database: Database, branches: [Branch]) -> Bool {
  every branch in branches {
    branch.projection.is_valid() and are_valid(database, branch.projection.windows)
  }
}

// Whether going by one of the branches first leaves the same windows.
pub spec fn is_bypassed(database: Database, branches: [Branch], branch: Branch) -> Bool {
  any detour in branches { continues(database, detour.projection.windows, branch) }
}

// Whether the length limit allows any pattern that's in a sequence.
pub spec fn has_room_for_all(database: Database, options: Options) -> Bool {
  every events in database.sequences { is_short_enough(options, events.size) }
}

// This is the argument at the top of the file. `grown` starts with the pattern and the branch's
// event.
pub proof fn detour_absorbs(
  database: Database,
  options: Options,
  pattern: [Event],
  detour: Branch,
  branch: Branch,
  grown: [Event],
) {
  spec straight = pattern + [branch.event]

  require is_projection_of(database, pattern + [detour.event], detour.projection),
    is_projection_of(database, straight, branch.projection)
  require continues(database, detour.projection.windows, branch),
    has_room_for_all(database, options)
  require pattern.is_prefix_of(grown),
    pattern.size < grown.size,
    grown[pattern.size] == branch.event,
    support(database, grown) > 0

  claim not is_closed(database, options, grown)

  spec around = pattern + [detour.event] + [branch.event]
  spec rest = grown[pattern.size + 1..]
  spec longer = AnyPattern { events: around + rest }
  prove grown == straight + rest
  lemmas.branch_is_projection(database, pattern + [detour.event], detour.projection, branch)
  if rest.size > 0 {
    suffixes.projection_decides(database, straight, branch.projection, rest)
    suffixes.projection_decides(database, around, branch.projection, rest)
  } else {
    prove grown == straight and longer.events == around
  }

  prove support(database, longer.events) == support(database, grown)
  prove every sequence in 0..database.sequences.size {
    if contains(database, sequence, longer.events) { is_short_enough(options, longer.events.size) }
  } by {
    suffixes.match_starts(database, longer.events, sequence)
  }

  subsequences.insertion_keeps_part(pattern, detour.event, grown[pattern.size..])
  prove grown == pattern + grown[pattern.size..]
    and longer.events == pattern + [detour.event] + grown[pattern.size..]
  prove is_longer_form(options, longer.events, grown)
}
