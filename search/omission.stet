// Finds the patterns that leave out an event which all of their sequences have, at any place.
//
// A detour is only looked for just before a pattern's last event. But `a c` can lack one only
// because a visitor skipped `b` and then left, and every visitor who goes on to `a c d` has seen
// `b`. Without a gap limit, `a b c d` then leaves the same windows as `a c d`. So as with a detour,
// nothing that starts with `a c d` is closed, unless it's exactly as long as the length limit.
import ./database { Database, Event, Tallies }
import ./leads
import ./meaning {
  AnyPattern, contains, has_allowed_lead, is_barred, is_closed, is_confident_route, is_longer_form,
  is_part_of, is_projection_of, is_short_enough, support,
}
import ./projection { Projection, Window }
import ./subsequences { has_in_order }
import ./suffixes { goes_on, starts_at }

// An event that could be put into a pattern, after its first `at` events.
data Omission { at: Size, event: Event }

// Whether one more event fits into a pattern, before the end of its earliest match in each
// sequence.
pub fn has_omission(
  database: Database,
  pattern: [Event],
  projection: Projection,
  edit tallies: Tallies,
) -> Bool {
  if database.max_gap is not none { return false }

  Omission { at, event } =
    likely_omission(database, pattern, projection, edit tallies) else return false
  longer = pattern[..at] + [event] + pattern[at..]
  projection.windows.all(window => has_in_order(events_before(database, window), longer))
}

// Returns the event that each of a pattern's sequences has next, if a lead may hold it and there's
// no gap limit. Going on with any other event would leave it out.
pub fn next_in_all(database: Database, projection: Projection) -> Event? {
  if database.max_gap is not none { return none }

  event = try first_event(database, try projection.windows.first())
  if database.bars(event) { return none }
  if projection.windows.all(window => first_event(database, window) == event) {
    event
  } else {
    none
  }
}

fn first_event(database: Database, window: Window) -> Event? {
  database.sequences[window.sequence].get(window.start)
}

// Returns an event that each sequence could put at the same place, and that a lead may hold.
fn likely_omission(
  database: Database,
  pattern: [Event],
  projection: Projection,
  edit tallies: Tallies,
) -> Omission? {
  // Usually there's none, which the shortest match or a few of the others are enough to show.
  tightest = try projection.windows.min_by(window => window.start)
  var places = List<Size>()
  for at, gap in widest_gaps(database, pattern, tightest) {
    if gap.start < gap.end and (at > 0 or database.goals is none) { places.push(at) }
  }

  var sample_size = 2
  while not places.is_empty() {
    sample = projection.windows.first_items(sample_size)
    gaps = sample.map(window => widest_gaps(database, pattern, window))
    omissions = places.filter_map(at => {
      common = database.branches(gaps.map(row => row[at]), sample.size, edit tallies)
      Omission { at, event: (try common.first()).event }
    })

    if sample.size == projection.windows.size { return omissions.first() }
    places = omissions.map(omission => omission.at)
    sample_size *= 4
  }

  none
}

// For each of a pattern's events, returns the positions that a match could skip just before it, and
// still end before the window.
fn widest_gaps(database: Database, pattern: [Event], window: Window) -> List<Window> {
  events = events_before(database, window)
  var gaps = List.filled(pattern.size, window), start: Size = 0, end = events.size
  for at, event in pattern {
    gaps[at].start = start
    start += 1 + (events[start..].find(event) else panic("a window follows a match"))
  }

  for at, event in reverse pattern {
    end = events[..end].find_last_where(other => other == event)
      else panic("a window follows a match")
    gaps[at].end = end
  }

  gaps
}

fn events_before(database: Database, window: Window) -> [Event] {
  database.sequences[window.sequence][..window.start]
}
