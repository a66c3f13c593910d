// Finds the patterns that leave out an event which all of their sequences have, at any place.
//
// A detour is only looked for just before a pattern's last event. But `a c` can lack one only
// because a visitor skipped `b` and then left, and every visitor who goes on to `a c d` has seen
// `b`. Without a gap limit, `a b c d` then leaves the same windows as `a c d`. So as with a detour,
// nothing that starts with `a c d` is closed, unless it's exactly as long as the length limit.
import ./database { Database, Event }
import ./leads
import ./meaning {
  AnyPattern, contains, has_allowed_lead, is_barred, is_closed, is_confident_route, is_longer_form,
  is_part_of, is_projection_of, is_short_enough, support,
}
import ./projection { Projection, Window }
import ./subsequences { has_in_order }
import ./suffixes { goes_on, starts_at }

// An event that could be put into a pattern, after its first `at` events.
data Omission { at: Size, event: Event }

// Whether one more event fits into a pattern, before the end of its earliest match in each
// sequence.
pub fn has_omission(database: Database, pattern: [Event], projection: Projection) -> Bool {
  if database.max_gap is not none { return false }

  Omission { at, event } = likely_omission(database, pattern, projection) else return false
  longer = pattern[..at] + [event] + pattern[at..]
  projection.windows.all(window => has_in_order(events_before(database, window), longer))
}

// Returns an event that each earliest match passes over at the same place, and that a lead may
// hold.
fn likely_omission(database: Database, pattern: [Event], projection: Projection) -> Omission? {
  tightest = try projection.windows.min_by(window => window.start)
  var common = passed_over(events_before(database, tightest), pattern).filter(
    omission => not database.bars(omission.event) and (omission.at > 0 or database.goals is none)
  )

  for window in projection.windows {
    if common.is_empty() { break }
    others = Set.of(passed_over(events_before(database, window), pattern))
    common.retain(omission => others.has(omission))
  }

  common.first()
}

// Returns the events that the earliest match of a pattern skips, with a run of one listed once.
fn passed_over(events: [Event], pattern: [Event]) -> List<Omission> {
  var skipped = List<Omission>(), at: Size = 0
  for event in events {
    if pattern.get(at) == event {
      at += 1
    } else if skipped.last() != (Omission { at, event }) {
      skipped.push(Omission { at, event })
    }
  }

  skipped
}

fn events_before(database: Database, window: Window) -> [Event] {
  database.sequences[window.sequence][..window.start]
}
