// The steps of the proofs about which patterns the closed filter drops, and for which others.
import ./database { Database, Event }
import ./leads
import ./meaning {
  AnyPattern, absorbs, has_allowed_lead, is_closed, is_confident_route, is_short_enough, is_wanted,
  meets_goals, meets_limits, replaces, support,
}
import ./options { Options }
import ./subsequences
import ./suffixes

// A pattern isn't closed if it can take one more event and keep its count.
pub proof fn extension_absorbs(
  database: Database,
  options: Options,
  pattern: [Event],
  event: Event,
) {
  require is_short_enough(options, pattern.size + 1),
    is_confident_route(database, pattern),
    has_allowed_lead(database, pattern + [event]),
    support(database, pattern + [event]) == support(database, pattern)
  claim not is_closed(database, options, pattern)

  subsequences.insertion_keeps_part(pattern, event, [])
  leads.extension_stays_confident(database, pattern, event)
}

// A pattern can be dropped for one that's dropped in its turn, but they can't get longer forever.
pub proof fn absorbing_ends_somewhere(
  database: Database,
  options: Options,
  pattern: [Event],
  longer: [Event],
) {
  decreases suffixes.total_size(database) - longer.size
  require meets_limits(database, options, longer), meets_goals(database, longer)
  require longer == pattern or absorbs(database, longer, pattern)

  spec is_kept = any kept: AnyPattern {
    is_wanted(database, options, kept.events)
      and (kept.events == pattern or absorbs(database, kept.events, pattern))
  }

  claim is_kept

  spec same = AnyPattern { events: longer }
  if is_wanted(database, options, same.events) { return }

  prove every next: AnyPattern {
    if replaces(database, options, next.events, longer) { is_kept }
  } by {
    suffixes.pattern_is_short(database, next.events)
    if longer != pattern { subsequences.part_of_a_part(pattern, longer, next.events) }
    absorbing_ends_somewhere(database, options, pattern, next.events)
  }
}
