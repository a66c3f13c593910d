// Finds out whether a pattern can grow by some number of events and stay frequent. Any way will do,
// and a detour only makes a way longer, so this skips the branches that have one. That's what
// makes it cheaper than visiting the patterns in between.
import ./budget { Meter }
import ./database { Branch, Database, Event, Tallies }
import ./detour { are_fair, detour_needs }
import ./meaning {
  AnyPattern, are_allowed, are_valid, continues, event_support, is_barred, is_projection_of,
  support,
}
import ./projection { Projection, Window }
import ./suffixes { support_after }
import ./tails { UsableCounts, are_right, tails_are_short, tails_of }

// A pattern that has still to grow by `needed` events.
type Shoot { projection: Projection, needed: Int }

// `projection` is the pattern's, and the longer one has to be in `min_count` sequences. If the
// meter's limit is spent before the answer is known, it's taken to be yes.
pub fn can_grow(
  database: Database,
  projection: Projection,
  needed: Int,
  min_count: Int,
  edit tallies: Tallies,
  edit meter: Meter,
  usable: UsableCounts? = none,
) -> Bool {
  spec is_ready = (old tallies).is_blank()
    and are_valid(database, projection.windows)
    and min_count >= 1
    and are_right(database, usable, min_count)
  claim if (old tallies).is_blank() { tallies.is_blank() }
  claim if is_ready and not result {
    needed > 0 and not has_growth(database, projection.windows, needed, min_count)
  }

  if needed <= 0 { return true }
  if tails_are_short(database, projection, needed, min_count, usable) { return false }

  // An event can be frequent and yet be rare after this pattern, so a hard search measures again.
  size = tails_of(database, projection).sum(tail => tail.end - tail.start)
  start = meter
  var own_usable: UsableCounts? = none

  var shoots: List<Shoot> = [Shoot { projection, needed }]
  while shoots.pop() is some(shoot) {
    invariant if (old tallies).is_blank() { tallies.is_blank() }
    invariant if is_ready {
      every waiting in shoots { are_valid(database, waiting.projection.windows) }
    }

    invariant if is_ready { are_right(database, own_usable, min_count) }

    invariant if is_ready and has_growth(database, projection.windows, needed, min_count) {
      any waiting in shoots { waiting.can_finish(database, min_count) }
    }

    if shoot.needed <= 0 or meter.is_spent() { return true }
    if own_usable is none and meter.is_hard_search(start, size) {
      own_usable = UsableCounts.after(database, projection, min_count, edit tallies, edit meter)
    }

    latest = if own_usable is none { usable } else { own_usable }
    if not tails_are_short(database, shoot.projection, shoot.needed, min_count, latest) {
      shoots.append(next_shoots(database, shoot, min_count, edit tallies, edit meter))
    }
  }

  false
}

// Returns the ways to add an event to a shoot, with the one that the walk would take first at the
// end.
fn next_shoots(
  database: Database,
  shoot: Shoot,
  min_count: Int,
  edit tallies: Tallies,
  edit meter: Meter,
) -> List<Shoot> {
  spec is_ready =
    (old tallies).is_blank() and are_valid(database, shoot.projection.windows) and min_count >= 1
  claim if (old tallies).is_blank() { tallies.is_blank() }
  claim if is_ready {
    every next in result { are_valid(database, next.projection.windows) }
  }

  claim if is_ready and shoot.needed > 0 and shoot.can_finish(database, min_count) {
    any next in result { next.can_finish(database, min_count) }
  }

  spec windows = shoot.projection.windows
  var shoots = List<Shoot>()
  var branches = database.branches(shoot.projection.windows, min_count, edit tallies, edit meter)
  needs = detour_needs(database, shoot.projection, branches, [], none, min_count)
  spec all = branches
  while branches.pop() is some(branch) {
    invariant every i in branches.size..all.size {
      if needs[i] is not none {
        any next in shoots {
          next.projection == all[i].projection and next.needed == shoot.needed - 1
        }
      }
    }

    if needs[branches.size] is not none {
      shoots.push(Shoot { projection: branch.projection, needed: shoot.needed - 1 })
    }
  }

  proof if is_ready and shoot.needed > 0 {
    growth_takes_a_branch(database, windows, all, needs, shoot.needed, min_count)
  }

  shoots
}

// Whether at least `needed` events can follow from inside the windows, in `min_count` sequences.
// None of them may be barred.
pub spec fn has_growth(database: Database, windows: [Window], needed: Int, min_count: Int) -> Bool {
  opaque
  any rest: AnyPattern {
    rest.events.size >= needed
      and support_after(database, windows, rest.events) >= min_count
      and are_allowed(database, rest.events)
  }
}

spec fn Shoot.can_finish(self, database: Database, min_count: Int) -> Bool {
  @needed <= 0 or has_growth(database, @projection.windows, @needed, min_count)
}

// If a pattern can grow enough, then it can do so by a branch that has no detour.
proof fn growth_takes_a_branch(
  database: Database,
  windows: [Window],
  branches: [Branch],
  needs: [Int?],
  needed: Int,
  min_count: Int,
) {
  require needed > 0, min_count >= 1, are_fair(database, branches, [], needs, none, min_count)
  require every branch in branches {
    continues(database, windows, branch) and not is_barred(database, branch.event)
  }

  require every event: Event {
    if event_support(database, windows, event) >= min_count and not is_barred(database, event) {
      any branch in branches { branch.event == event }
    }
  }

  spec can_go_on = any i in 0..branches.size {
    needs[i] is not none
      and (needed == 1
        or has_growth(database, branches[i].projection.windows, needed - 1, min_count))
  }

  claim if has_growth(database, windows, needed, min_count) { can_go_on }

  prove every rest: AnyPattern {
    every branch in branches {
      if needed > 1
          and rest.events.size >= needed
          and are_allowed(database, rest.events)
          and branch.event == rest.events[0]
          and support_after(database, windows, rest.events) >= min_count {
        has_growth(database, branch.projection.windows, needed - 1, min_count)
      }
    }
  } by {
    suffixes.branch_takes_first(database, windows, branch, rest.events)
  }

  prove every rest: AnyPattern {
    if rest.events.size >= needed
        and are_allowed(database, rest.events)
        and support_after(database, windows, rest.events) >= min_count {
      can_go_on
    }
  } by {
    suffixes.first_event_is_commoner(database, windows, rest.events)
    detour.detours_end_somewhere(
      database,
      windows,
      branches,
      none,
      [],
      needs,
      none,
      min_count,
      rest.events,
    )
  }
}

// A longer pattern that's frequent shows that its start can grow.
pub proof fn growth_is_a_pattern(
  database: Database,
  pattern: [Event],
  projection: Projection,
  longer: [Event],
  needed: Int,
  min_count: Int,
) {
  require is_projection_of(database, pattern, projection), needed > 0
  claim if pattern.is_prefix_of(longer)
      and pattern.size + needed <= longer.size
      and are_allowed(database, longer[pattern.size..])
      and support(database, longer) >= min_count {
    has_growth(database, projection.windows, needed, min_count)
  }

  if pattern.is_prefix_of(longer) and pattern.size < longer.size {
    spec rest = AnyPattern { events: longer[pattern.size..] }
    suffixes.projection_decides(database, pattern, projection, rest.events)
  }
}
