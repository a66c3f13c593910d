// The walk's look ahead, which makes the closure check's catalog.
part of walk

// Lists the patterns that may be closed, in about `max_reads` reads, and leaves the walk where it
// was.
fn Walk.survey(edit self, max_reads: Int) -> Catalog {
  spec is_ready = (old self).is_valid()
  claim @is_where(old self)
  claim if is_ready {
    @is_valid() and result.is_valid(@query.database, @query.options)
  }

  var budget = SurveyBudget.new(@query.database, max_reads), start = Meter.new()
  (pattern, pending) = (replace(edit @pattern, []), replace(edit @pending, []))
  @start(edit start)
  budget.spend_reads(start)

  // The rarest go first, since they're likely to leave some of their share.
  var firsts = replace(edit @pending, [])
  firsts.sort_by_int(first => -first.branch.projection.windows.size)

  var entries = List<Entry>(), is_unlisted = List.filled(@query.database.event_count, false)
  while firsts.pop() is some(first) {
    invariant if is_ready {
      @is_valid() and are_entries(@query.database, @query.options, entries)
    }

    invariant if is_ready {
      every waiting in firsts { waiting.is_first(@query.database, @query.options) }
    }

    invariant every other: AnyPattern {
      if is_ready and @query.wants(other.events) {
        is_left_out(is_unlisted, other.events)
          or has_entry(entries, other.events)
          or any waiting in firsts { waiting.starts([], other.events) }
      }
    }

    (event, share) = (first.branch.event, budget.share(firsts.size + 1))
    var meter = Meter.new(share.reads)
    if @entries_from(first, share.events, edit meter) is some(found) {
      budget.spend_events(found.sum(entry => entry.events.size))
      entries.append(found)
    } else {
      is_unlisted[event] = true
    }

    budget.spend_reads(meter)
  }

  (@pattern, @pending) = (pattern, pending)
  Catalog.new(@query.database, entries, is_unlisted)
}

// Returns the patterns that start with one event and may be closed. It returns none if the meter's
// limit is spent first, or if the patterns have more than `max_events` in all.
fn Walk.entries_from(
  edit self,
  take first: Pending,
  max_events: Int,
  edit meter: Meter,
) -> List<Entry>? {
  spec is_ready =
    (old self).is_valid() and (old first).is_first(old @query.database, old @query.options)
  claim identical(self, Walk {
    ..old self,
    tallies: @tallies,
    pending: @pending,
    pattern: @pattern,
  })

  claim if is_ready { @is_valid() }
  claim if is_ready and result is some(found) {
    are_entries(@query.database, @query.options, found) and every other: AnyPattern {
      if @query.wants(other.events) and (old first).starts([], other.events) {
        has_entry(found, other.events)
      }
    }
  }

  (@pattern, @pending) = ([], [first])
  var entries = List<Entry>(), events_left = max_events
  while not @pending.is_empty() {
    invariant if is_ready {
      @is_valid() and are_entries(@query.database, @query.options, entries)
    }

    invariant every other: AnyPattern {
      if is_ready and @query.wants(other.events) and (old first).starts([], other.events) {
        has_entry(entries, other.events) or @is_ahead(other.events)
      }
    }

    if meter.is_spent() { return none }
    candidate = @step(edit meter) else continue
    events_left -= @pattern.size
    if events_left < 0 { return none }
    entries.push(Entry { events: @pattern, count: candidate.projection.count })
  }

  entries
}

// Whether a pending pattern has one event, and is right for a walk that's at its start.
spec fn Pending.is_first(self, database: Database, options: Options) -> Bool {
  @prefix_length == 0
    and @lead is none
    and @branch.projection.count >= options.min_support
    and starts_with_a_goal(database, [@branch.event])
    and is_projection_of(database, [@branch.event], @branch.projection)
}
