// Follows the leads of routes as those grow, and decides whether a detour could cost a route its
// confidence. Under a gap limit, a longer lead can be in more sequences than a shorter one, as
// `a x b` can be where `a b` isn't.
part leads_proofs

import ./budget { Meter }
import ./counting
import ./database { Branch, Database, Event, Tallies }
import ./detour { are_sound, branch_for }
import ./meaning {
  AnyPattern, are_ascending, are_valid, contains, continues, has_same_goal, is_confident,
  is_confident_route, is_part_of, is_projection_of, support,
}
import ./projection { Projection }
import ./query { Query }
import ./subsequences
import ./suffixes { count_after, support_after }

// Returns the lead of each of a pattern's extensions, if they're routes. `lead` is the pattern's.
pub fn leads_of(
  query: Query,
  pattern: [Event],
  extensions: [Branch],
  lead: Projection?,
  edit tallies: Tallies,
  edit meter: Meter,
) -> List<Branch> {
  claim if (old tallies).is_blank() { tallies.is_blank() }
  claim if (old tallies).is_blank()
      and query.is_valid()
      and are_ascending(extensions)
      and pattern.size > 0
      and is_lead_of(query.database, pattern, lead) {
    are_leads_of(query.database, pattern, extensions, result)
  }

  if query.database.goals is none { return [] }

  events = extensions.map(branch => branch.event)
  if lead is some(shorter) {
    // Without a gap limit, following one event stops at its first match.
    leads: List<Branch> = if events is [event] and query.database.max_gap is none {
      [query.database.follow(shorter, event)]
    } else {
      query.database.branches_of(shorter.windows, events, edit tallies, edit meter)
    }

    prove every longer in leads {
      if is_lead_of(query.database, pattern, lead)
          and continues(query.database, shorter.windows, longer) {
        is_projection_of(query.database, pattern[1..] + [longer.event], longer.projection)
      }
    } by {
      counting.branch_is_projection(query.database, pattern[1..], shorter, longer)
    }

    return leads
  }

  firsts = events.map(
    event => copy branch_for(query.first_leads, event) else panic("a route's events are frequent")
  )

  meter.add_reads(firsts.sum(first => first.projection.windows.size))
  firsts
}

// Whether a route can fall short of the least confidence, though it contains one to the same goal
// that has the same count and doesn't.
pub fn can_lose_confidence(database: Database) -> Bool {
  database.max_gap is not none and database.goals is some(goals) and goals.min_confidence > 0
}

// Whether a route with these counts has the least confidence. Patterns don't need any.
pub fn has_confidence(database: Database, count: Int, lead_count: Size) -> Bool {
  claim result == is_confident(database, count, lead_count)

  goals = database.goals else return true
  100 * count >= goals.min_confidence * lead_count
}

// Whether each route that goes on with `event`, and is in `min_count` sequences, is sure to keep
// its confidence if it goes by `detour` first. `leads` are those of the route's branches, and are
// empty if confidence doesn't matter.
pub fn keeps_confidence(
  database: Database,
  leads: [Branch],
  detour: Event,
  event: Event,
  min_count: Int,
) -> Bool {
  claim if are_sound(database, leads) and result {
    spares_confidence(database, leads, detour, event, min_count)
  }

  if leads.is_empty() or not can_lose_confidence(database) { return true }

  straight = branch_for(leads, event) else panic("each branch has a lead")
  aside = branch_for(leads, detour) else panic("each branch has a lead")
  around = database.follow(aside.projection, event)
  proof if are_sound(database, leads) {
    rarer_lead_is_safe(database, aside, around, straight, min_count)
  }

  // Either the longer lead is too rare to matter, or it can only go on where the shorter one can.
  has_confidence(database, min_count, around.projection.count)
    or around.projection.is_within(straight.projection)
}

pub spec fn spares_confidence(
  database: Database,
  leads: [Branch],
  detour: Int,
  event: Int,
  min_count: Int,
) -> Bool {
  leads.size == 0 or not can_lose_confidence(database) or any aside in leads {
    any straight in leads {
      aside.event == detour
        and straight.event == event
        and is_safe(database, aside, straight, min_count)
    }
  }
}

// Whether a lead that goes by `aside` first is never commoner than one that goes straight on,
// unless it's too rare to matter.
spec fn is_safe(database: Database, aside: Branch, straight: Branch, min_count: Int) -> Bool {
  opaque
  every rest: AnyPattern {
    around = support_after(database, aside.projection.windows, rest.events)
    if rest.events.size > 0 and rest.events[0] == straight.event {
      around <= count_after(database, straight.projection, rest.events[1..])
        or is_confident(database, min_count, around)
    }
  }
}

// Whether `lead` is the projection of a route's lead, or none for any other pattern.
pub spec fn is_lead_of(database: Database, pattern: [Event], lead: Projection?) -> Bool {
  if database.goals is none or pattern.size < 2 { return lead is none }
  lead is some(projection) and is_projection_of(database, pattern[1..], projection)
}

// Whether each of a pattern's branches has its lead, if they make routes.
pub spec fn are_leads_of(
  database: Database,
  pattern: [Event],
  branches: [Branch],
  leads: [Branch],
) -> Bool {
  if database.goals is none or pattern.size == 0 { return leads.size == 0 }
  leads.size == branches.size and every i, lead in leads {
    lead.event == branches[i].event
      and is_projection_of(database, pattern[1..] + [lead.event], lead.projection)
  }
}

// The same for a search that knows a route only by its projections, and may be ignoring its lead.
pub spec fn leads_go_on_from(
  database: Database,
  lead: Projection?,
  branches: [Branch],
  leads: [Branch],
) -> Bool {
  shorter = lead else return leads.size == 0
  can_lose_confidence(database) and leads.size == branches.size and every i, longer in leads {
    longer.event == branches[i].event and continues(database, shorter.windows, longer)
  }
}

// Whether a route with this count has the least confidence, once `rest` is added to its lead.
pub spec fn is_confident_after(
  database: Database,
  lead: Projection?,
  count: Int,
  rest: [Event],
) -> Bool {
  projection = lead else return true
  is_confident(database, count, count_after(database, projection, rest))
}
