// Makes the closed filter's catalog, by a walk of its own over the same query.
import ./budget { Meter, SurveyBudget }
import ./catalog { Catalog, Entry, are_entries, has_entry, is_left_out }
import ./database { Tallies }
import ./meaning { AnyPattern }
import ./query { Query }
import ./shortcuts
import ./stack { Pending, Stack }

// Lists the patterns that may be closed, in about `max_reads` reads. It leaves out each first event
// whose patterns take more than their share of the budget.
pub fn make_catalog(query: Query, max_reads: Int, edit tallies: Tallies) -> Catalog {
  spec is_ready = query.is_valid() and (old tallies).is_blank()
  claim if is_ready {
    tallies.is_blank() and result.is_valid(query.database, query.options)
  }

  Query { database, options, .. } = query
  var budget = SurveyBudget.new(database, max_reads), start = Meter.new()
  whole = database.whole()
  extensions = shortcuts.extensions(query, [], whole, edit tallies, edit start)
  budget.spend_reads(start)

  // The rarest go first, since they're likely to leave some of their share.
  var firsts = Stack.new(query, whole, extensions).into_pending()
  firsts.sort_by_int(first => -first.branch.projection.windows.size)

  var entries = List<Entry>(), is_unlisted = List.filled(database.event_count, false)
  while firsts.pop() is some(first) {
    invariant if is_ready {
      tallies.is_blank() and are_entries(database, options, entries)
    }

    invariant every other: AnyPattern {
      if is_ready and query.wants(other.events) {
        is_left_out(is_unlisted, other.events)
          or has_entry(entries, other.events)
          or any waiting in firsts { waiting.starts([], other.events) }
      }
    }

    (event, share) = (first.branch.event, budget.share(firsts.size + 1))
    var meter = Meter.new(share.reads)
    if entries_from(query, first, share.events, edit tallies, edit meter) is some(found) {
      budget.spend_events(found.sum(entry => entry.events.size))
      entries.append(found)
    } else {
      is_unlisted[event] = true
    }

    budget.spend_reads(meter)
  }

  Catalog.new(database, entries, is_unlisted)
}

// Returns the patterns that start with one event and may be closed. It returns none if the meter's
// limit is spent first, or if the patterns have more than `max_events` in all.
fn entries_from(
  query: Query,
  take first: Pending,
  max_events: Int,
  edit tallies: Tallies,
  edit meter: Meter,
) -> List<Entry>? {
  spec is_ready = query.is_valid() and (old tallies).is_blank() and (old first).is_first(query)
  claim if is_ready { tallies.is_blank() }
  claim if is_ready and result is some(found) {
    are_entries(query.database, query.options, found) and every other: AnyPattern {
      if query.wants(other.events) and (old first).starts([], other.events) {
        has_entry(found, other.events)
      }
    }
  }

  var stack = Stack.of(first), entries = List<Entry>(), events_left = max_events
  while not stack.pending.is_empty() {
    invariant if is_ready {
      tallies.is_blank()
        and stack.is_valid(query)
        and are_entries(query.database, query.options, entries)
    }

    invariant every other: AnyPattern {
      if is_ready and query.wants(other.events) and (old first).starts([], other.events) {
        has_entry(entries, other.events) or stack.is_ahead(other.events)
      }
    }

    if meter.is_spent() { return none }
    candidate = stack.step(query, edit tallies, edit meter) else continue
    events_left -= stack.pattern.size
    if events_left < 0 { return none }
    entries.push(Entry { events: stack.pattern, count: candidate.projection.count })
  }

  entries
}
