// Decides whether a detour could cost a route its confidence. Under a gap limit, a longer lead can
// be in more sequences than a shorter one, as `a x b` can be where `a b` isn't.
import ./database { Branch, Database, Event }
import ./detour { branch_for }

// Whether a route can fall short of the least confidence, though it contains one to the same goal
// that has the same count and doesn't.
pub fn can_lose_confidence(database: Database) -> Bool {
  database.max_gap is not none and database.goals is some(goals) and goals.min_confidence > 0
}

// Whether a route with these counts has the least confidence. Patterns don't need any.
pub fn has_confidence(database: Database, count: Int, lead_count: Size) -> Bool {
  goals = database.goals else return true
  100 * count >= goals.min_confidence * lead_count
}

// Whether each route that goes on with `event`, and is in `min_count` sequences, is sure to keep
// its confidence if it goes by `detour` first. `leads` are those of the route's branches, and are
// empty if confidence doesn't matter.
pub fn keeps_confidence(
  database: Database,
  leads: [Branch],
  detour: Event,
  event: Event,
  min_count: Int,
) -> Bool {
  if leads.is_empty() or not can_lose_confidence(database) { return true }

  straight = branch_for(leads, event) else panic("each branch has a lead")
  aside = branch_for(leads, detour) else panic("each branch has a lead")
  around = database.follow(aside.projection, event)

  // Either the longer lead is too rare to matter, or it can only go on where the shorter one can.
  has_confidence(database, min_count, around.projection.count)
    or around.projection.is_within(straight.projection)
}
