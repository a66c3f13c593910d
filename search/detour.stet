// Finds the branches that can't lead to a closed pattern, so that the walk can skip them whole.
// Otherwise two copies of a sequence of n events would cost 2^n steps, to give one pattern.
//
// Say that a pattern can go on with `y`, or by the detour `x y`, and both leave the same windows.
// Then whatever follows has the same count either way, and the way with the detour is longer and
// contains the other. So no pattern that goes straight on with `y` is closed, unless the length
// limit rules out its detour.
//
// Missing a detour only costs time, since the closure check has the last word on what's left.
import ./database { Branch, Database, Event }
import ./meaning { are_ascending }
import ./projection { Projection }

// Returns the branches that have no detour. `branches` are a pattern's, in order of their events,
// and `projection` is that pattern's.
pub fn without_detours(
  database: Database,
  projection: Projection,
  take branches: List<Branch>,
) -> List<Branch> {
  claim every branch in result { (old branches).has(branch) }
  claim if are_ascending(old branches) { are_ascending(result) }

  is_kept = branches.map(branch => not has_detour(database, projection, branches, branch))
  var kept = List<Branch>()
  for i, branch in take branches {
    invariant every earlier in kept { (old branches)[..i].has(earlier) }
    invariant if are_ascending(old branches) { are_ascending(kept) }

    if is_kept[i] { kept.push(branch) }
  }

  kept
}

fn has_detour(
  database: Database,
  projection: Projection,
  branches: [Branch],
  branch: Branch,
) -> Bool {
  // A detour has to work for every match, so only the events just before the first one are tried.
  first = branch.projection.windows[0]
  position = first.start - 1
  around = projection.window_around(first.sequence, position)
  start = max(around.start, position - 1 - (database.max_gap else position))
  for event in reverse database.sequences[first.sequence][start..position] {
    detour = branch_for(branches, event) else continue
    if database.leads_to(detour.projection, branch) { return true }
  }

  false
}

fn branch_for(branches: [Branch], event: Event) -> read Branch? {
  branch = try branches.get(branches.partition_point(branch => branch.event < event))
  if branch.event == event { branch } else { none }
}
