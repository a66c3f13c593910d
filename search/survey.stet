// The walk's look ahead, which makes the closure check's catalog.
part of walk

// A catalog's entries hold at most this many more events than the input does, to limit its memory.
const max_extra_events = 1 << 23

// Lists the patterns that may be closed, in about `max_reads` reads, and leaves the walk where it
// was. Each first event gets an equal share of the reads and the memory that are left, so one that
// starts too many patterns can't crowd out the others.
fn Walk.survey(edit self, max_reads: Int) -> Catalog {
  spec is_ready = (old self).is_valid()
  claim @is_where(old self)
  claim if is_ready { @is_valid() and result.is_valid(@database, @options) }

  end = @tallies.reads + max_reads
  var events_left = max_extra_events + @database.sequences.sum(events => events.size)
  (pattern, pending) = (replace(edit @pattern, []), replace(edit @pending, []))
  @start()

  // The rarest go first, since they're likely to leave some of their share.
  var firsts = replace(edit @pending, [])
  firsts.sort_by_int(first => -first.branch.projection.windows.size)

  var entries = List<Entry>(), is_unlisted = List.filled(@database.event_count, false)
  while firsts.pop() is some(first) {
    invariant if is_ready { @is_valid() and are_entries(@database, @options, entries) }
    invariant if is_ready {
      every waiting in firsts { waiting.is_first(@database, @options) }
    }

    invariant every other: AnyPattern {
      if is_ready and is_wanted(@database, @options, other.events) {
        is_left_out(is_unlisted, other.events)
          or has_entry(entries, other.events)
          or any waiting in firsts { waiting.starts([], other.events) }
      }
    }

    (event, shares) = (first.branch.event, firsts.size + 1)
    read_limit = @tallies.reads + (end - @tallies.reads) / shares
    if @entries_from(first, read_limit, events_left / shares) is some(found) {
      events_left -= found.sum(entry => entry.events.size)
      entries.append(found)
    } else {
      is_unlisted[event] = true
    }
  }

  (@pattern, @pending) = (pattern, pending)
  Catalog.new(@database, entries, is_unlisted)
}

// Returns the patterns that start with one event and may be closed. It returns none if the tallies'
// reads reach `read_limit` first, or if the patterns have more than `max_events` in all.
fn Walk.entries_from(
  edit self,
  take first: Pending,
  read_limit: Int,
  max_events: Int,
) -> List<Entry>? {
  spec is_ready = (old self).is_valid() and (old first).is_first(old @database, old @options)
  claim identical(self, Walk {
    ..old self,
    tallies: @tallies,
    pending: @pending,
    pattern: @pattern,
  })

  claim if is_ready { @is_valid() }
  claim if is_ready and result is some(found) {
    are_entries(@database, @options, found) and every other: AnyPattern {
      if is_wanted(@database, @options, other.events) and (old first).starts([], other.events) {
        has_entry(found, other.events)
      }
    }
  }

  (@pattern, @pending) = ([], [first])
  var entries = List<Entry>(), events_left = max_events
  while not @pending.is_empty() {
    invariant if is_ready { @is_valid() and are_entries(@database, @options, entries) }
    invariant every other: AnyPattern {
      if is_ready
          and is_wanted(@database, @options, other.events)
          and (old first).starts([], other.events) {
        has_entry(entries, other.events) or @is_ahead(other.events)
      }
    }

    if @tallies.reads >= read_limit { return none }
    candidate = @step(read_limit) else continue
    events_left -= @pattern.size
    if events_left < 0 { return none }
    entries.push(Entry { events: @pattern, count: candidate.projection.count })
  }

  entries
}

// Whether a pending pattern has one event, and is right for a walk that's at its start.
spec fn Pending.is_first(self, database: Database, options: Options) -> Bool {
  @prefix_length == 0
    and @lead is none
    and @branch.projection.count >= options.min_support
    and starts_with_a_goal(database, [@branch.event])
    and is_projection_of(database, [@branch.event], @branch.projection)
}
