// Finds the patterns that leave out an event which all of their sequences have, at any place.
//
// A detour is only looked for just before a pattern's last event. But `a c` can lack one only
// because a visitor skipped `b` and then left, and every visitor who goes on to `a c d` has seen
// `b`. Without a gap limit, `a b c d` then leaves the same windows as `a c d`. So as with a detour,
// nothing that starts with `a c d` is closed, unless it's exactly as long as the length limit.
part omission_proofs

import ./budget { Meter }
import ./counting
import ./database { Branch, Database, Event, Tallies }
import ./growth { has_growth }
import ./leads
import ./meaning {
  AnyPattern, contains, continues, has_allowed_lead, has_event, has_same_goal, is_barred, is_closed,
  is_confident_route, is_match, is_part_of, is_projection_of, is_short_enough, is_wanted, support,
}
import ./options { Options }
import ./projection { Projection, Window }
import ./subsequences { has_in_order }
import ./suffixes { starts_at }

// An event that could be put into a pattern, after its first `at` events.
data Omission { at: Size, event: Event }

// Whether one more event fits into a pattern, before the end of its earliest match in each
// sequence.
pub fn has_omission(
  database: Database,
  pattern: [Event],
  projection: Projection,
  edit tallies: Tallies,
  edit meter: Meter,
) -> Bool {
  claim if (old tallies).is_blank() { tallies.is_blank() }
  claim if result and is_projection_of(database, pattern, projection) and pattern.size > 0 {
    every grown: AnyPattern {
      if pattern.is_prefix_of(grown.events) { can_take_one_more(database, grown.events) }
    }
  }

  if database.max_gap is not none { return false }

  Omission { at, event } =
    likely_omission(database, pattern, projection, edit tallies, edit meter) else return false
  longer = pattern[..at] + [event] + pattern[at..]
  if not projection.windows.all(window => has_in_order(events_before(database, window), longer)) {
    return false
  }

  prove every grown: AnyPattern {
    if is_projection_of(database, pattern, projection)
        and pattern.size > 0
        and pattern.is_prefix_of(grown.events) {
      can_take_one_more(database, grown.events)
    }
  } by {
    omission_stays(database, pattern, projection, at, event, grown.events)
  }

  true
}

// Returns the event that each of a pattern's sequences has next, if a lead may hold it and there's
// no gap limit. Going on with any other event would leave it out.
pub fn next_in_all(database: Database, projection: Projection) -> Event? {
  claim if result is some(event) { is_next_in_all(database, projection, event) }

  if database.max_gap is not none { return none }

  event = try first_event(database, try projection.windows.first())
  if database.bars(event) { return none }
  if projection.windows.all(window => first_event(database, window) == event) {
    event
  } else {
    none
  }
}

fn first_event(database: Database, window: Window) -> Event? {
  database.sequences[window.sequence].get(window.start)
}

// Returns an event that each sequence could put at the same place, and that a lead may hold.
fn likely_omission(
  database: Database,
  pattern: [Event],
  projection: Projection,
  edit tallies: Tallies,
  edit meter: Meter,
) -> Omission? {
  claim if (old tallies).is_blank() { tallies.is_blank() }
  claim if result is some(Omission { at, event }) {
    is_place_in(database, pattern, at) and not is_barred(database, event)
  }

  // Usually there's none, which the shortest match or a few of the others are enough to show.
  tightest = try projection.windows.min_by(window => window.start)
  var places = List<Size>()
  for at, gap in widest_gaps(database, pattern, tightest) {
    invariant every place in places { is_place_in(database, pattern, place) }

    if gap.start < gap.end and (at > 0 or database.goals is none) { places.push(at) }
  }

  var sample_size = 2
  while not places.is_empty() {
    invariant every place in places { is_place_in(database, pattern, place) }

    sample = projection.windows.first_items(sample_size)
    gaps = sample.map(window => widest_gaps(database, pattern, window))
    omissions = places.filter_map(at => {
      common = database.branches(gaps.map(row => row[at]), sample.size, edit tallies, edit meter)
      Omission { at, event: (try common.first()).event }
    })

    if sample.size == projection.windows.size { return omissions.first() }
    places = omissions.map(omission => omission.at)
    sample_size *= 4
  }

  none
}

// For each of a pattern's events, returns the positions that a match could skip just before it, and
// still end before the window.
fn widest_gaps(database: Database, pattern: [Event], window: Window) -> List<Window> {
  events = events_before(database, window)
  var gaps = List.filled(pattern.size, window), start: Size = 0, end = events.size
  for at, event in pattern {
    gaps[at].start = start
    start += 1 + (events[start..].find(event) else panic("a window follows a match"))
  }

  for at, event in reverse pattern {
    end = events[..end].find_last_where(other => other == event)
      else panic("a window follows a match")
    gaps[at].end = end
  }

  gaps
}

fn events_before(database: Database, window: Window) -> [Event] {
  database.sequences[window.sequence][..window.start]
}

// Whether a pattern has a form with one more event and the same count, that's a route if it is.
pub spec fn can_take_one_more(database: Database, pattern: [Event]) -> Bool {
  opaque
  database.max_gap is none and any longer: AnyPattern {
    longer.events.size == pattern.size + 1
      and is_part_of(pattern, longer.events)
      and support(database, longer.events) == support(database, pattern)
      and has_same_goal(database, longer.events, pattern)
      and (has_allowed_lead(database, longer.events) or not has_allowed_lead(database, pattern))
  }
}

pub spec fn is_next_in_all(database: Database, projection: Projection, event: Event) -> Bool {
  database.max_gap is none
    and not is_barred(database, event)
    and every window in projection.windows {
      has_event(database, window.sequence, window.start, event)
    }
}
