// The steps of the proof that skipping a branch for its detour loses nothing.
part of detour

// This is the argument at the top of detour.stet. `grown` starts with the pattern and the branch's
// event.
pub proof fn detour_absorbs(
  database: Database,
  options: Options,
  pattern: [Event],
  branches: [Branch],
  leads: [Branch],
  detour: Branch,
  branch: Branch,
  grown: [Event],
) {
  spec straight = pattern + [branch.event]

  require is_projection_of(database, pattern + [detour.event], detour.projection),
    is_projection_of(database, straight, branch.projection)
  require continues(database, detour.projection.windows, branch),
    is_short_enough(options, grown.size + 1)
  require pattern.is_prefix_of(grown),
    pattern.size < grown.size,
    grown[pattern.size] == branch.event,
    support(database, grown) >= options.min_support
  require database.goals is none or pattern.size > 0, is_confident_route(database, grown)
  require has_allowed_lead(database, grown), not is_barred(database, detour.event)
  require branches.size > 0,
    are_leads_of(database, pattern, branches, leads),
    spares_confidence(database, leads, detour.event, branch.event, options.min_support)

  claim not is_closed(database, options, grown)

  spec around = pattern + [detour.event] + [branch.event]
  spec rest = grown[pattern.size + 1..]
  spec longer = AnyPattern { events: around + rest }
  prove grown == straight + rest
  counting.branch_is_projection(database, pattern + [detour.event], detour.projection, branch)
  if rest.size > 0 {
    suffixes.projection_decides(database, straight, branch.projection, rest)
    suffixes.projection_decides(database, around, branch.projection, rest)
  } else {
    prove grown == straight and longer.events == around
  }

  prove support(database, longer.events) == support(database, grown)
  subsequences.insertion_keeps_part(pattern, detour.event, grown[pattern.size..])
  prove grown == pattern + grown[pattern.size..]
    and longer.events == pattern + [detour.event] + grown[pattern.size..]
  prove is_longer_form(options, longer.events, grown)
  if database.goals is not none {
    detour_stays_confident(
      database,
      pattern,
      branches,
      leads,
      detour.event,
      grown[pattern.size..],
      options.min_support,
    )
  }
}

// A wanted pattern has as many events after a branch's as that branch needs.
pub proof fn wanted_meets_need(
  database: Database,
  options: Options,
  pattern: [Event],
  branches: [Branch],
  leads: [Branch],
  branch: Branch,
  need: Int?,
  room: Int?,
  wanted: [Event],
) {
  spec straight = pattern + [branch.event]

  require options.closed_only, is_wanted(database, options, wanted)
  require pattern.is_prefix_of(wanted),
    pattern.size < wanted.size,
    wanted[pattern.size] == branch.event
  require branches.has(branch),
    every sibling in branches {
      is_projection_of(database, pattern + [sibling.event], sibling.projection)
        and not is_barred(database, sibling.event)
    }

  require is_room_after(options, straight.size, room),
    is_fair(database, branches, leads, branch, need, room, options.min_support)
  require database.goals is none or pattern.size > 0,
    are_leads_of(database, pattern, branches, leads)

  claim need is some(needed) and pattern.size + needed < wanted.size

  prove every sibling in branches {
    if continues(database, sibling.projection.windows, branch)
        and spares_confidence(database, leads, sibling.event, branch.event, options.min_support) {
      not is_short_enough(options, wanted.size + 1)
    }
  } by {
    if is_short_enough(options, wanted.size + 1) {
      detour_absorbs(database, options, pattern, branches, leads, sibling, branch, wanted)
    }
  }

  if straight.size < wanted.size {
    tails.longer_needs_tails(
      database,
      straight,
      branch.projection,
      wanted,
      wanted.size - straight.size,
    )
  }
}

pub spec fn is_room_after(options: Options, length: Int, room: Int?) -> Bool {
  if options.max_length is some(limit) {
    room is some(most) and most == limit - length
  } else {
    room is none
  }
}

// If a frequent way to go on starts with a branch that needs more than it has, then detours lead
// from it to one that doesn't. That one is still within the length limit, has the same count,
// keeps its confidence and has no barred event.
pub proof fn detours_end_somewhere(
  database: Database,
  windows: [Window],
  branches: [Branch],
  lead: Projection?,
  leads: [Branch],
  needs: [Int?],
  room: Int?,
  min_count: Int,
  rest: [Event],
) {
  decreases total_size(database) - rest.size
  require min_count >= 1, are_fair(database, branches, leads, needs, room, min_count)
  require leads_go_on_from(database, lead, branches, leads),
    is_confident_after(database, lead, min_count, rest)
  require every branch in branches {
    continues(database, windows, branch) and not is_barred(database, branch.event)
  }

  require any branch in branches { rest.size > 0 and branch.event == rest[0] }
  require fits(rest.size - 1, room), support_after(database, windows, rest) >= min_count
  require are_allowed(database, rest)

  claim any longer: AnyPattern {
    ends_with(longer.events, rest)
      and fits(longer.events.size - 1, room)
      and support_after(database, windows, longer.events) == support_after(database, windows, rest)
      and meets_a_need(branches, needs, longer.events)
      and is_confident_after(database, lead, min_count, longer.events)
      and are_allowed(database, longer.events)
  }

  spec same = AnyPattern { events: rest }
  if meets_a_need(branches, needs, same.events) { return }

  spec i = branches.find_where(branch => branch.event == rest[0]) else 0
  spec branch = branches[i]
  suffixes.branch_takes_first(database, windows, branch, rest)
  if rest.size > 1 {
    tails.tail_is_commoner(database, branch.projection.windows, rest[1..], rest.size - 1)
  }

  spec j = branches.find_where(
    other => continues(database, other.projection.windows, branch)
      and spares_confidence(database, leads, other.event, branch.event, min_count)
  ) else 0
  spec around = [branches[j].event] + rest
  suffixes.branch_takes_first(database, windows, branches[j], around)
  suffixes.branch_takes_first(database, branches[j].projection.windows, branch, rest)
  suffixes.match_is_short(database, windows, around)
  detour_stays_confident_after(database, lead, branches, leads, branches[j].event, rest, min_count)
  detours_end_somewhere(database, windows, branches, lead, leads, needs, room, min_count, around)
}

// Whether a way to go on starts with one of the branches, and is as long as that one needs.
pub spec fn meets_a_need(branches: [Branch], needs: [Int?], rest: [Event]) -> Bool {
  rest.size > 0 and any i in 0..branches.size {
    branches[i].event == rest[0]
      and i < needs.size
      and needs[i] is some(needed)
      and needed < rest.size
  }
}

pub spec fn ends_with(whole: [Event], end: [Event]) -> Bool {
  end.size <= whole.size and whole[whole.size - end.size..] == end
}

pub spec fn fits(length: Int, room: Int?) -> Bool {
  if room is some(most) { length <= most } else { true }
}
