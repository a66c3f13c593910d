// The walk's look ahead, which makes the closure check's catalog.
part of walk

// A catalog's entries hold at most this many more events than the input does, to limit its memory.
const max_extra_events = 1 << 23

// Lists the patterns that may be closed, in about `max_reads` reads, and leaves the walk where it
// was. Each first event gets an equal share of the reads and the memory that are left, so one that
// starts too many patterns can't crowd out the others.
fn Walk.survey(edit self, max_reads: Int) -> Catalog {
  end = @tallies.reads + max_reads
  var events_left = max_extra_events + @database.sequences.sum(events => events.size)
  (pattern, pending) = (replace(edit @pattern, []), replace(edit @pending, []))
  @start()

  // The rarest go first, since they're likely to leave some of their share.
  var firsts = replace(edit @pending, [])
  firsts.sort_by_int(first => -first.branch.projection.windows.size)

  var entries = List<Entry>(), is_unlisted = List.filled(@database.event_count, false)
  while firsts.pop() is some(first) {
    (event, shares) = (first.branch.event, firsts.size + 1)
    read_limit = @tallies.reads + (end - @tallies.reads) / shares
    if @entries_from(first, read_limit, events_left / shares) is some(found) {
      events_left -= found.sum(entry => entry.events.size)
      entries.append(found)
    } else {
      is_unlisted[event] = true
    }
  }

  (@pattern, @pending) = (pattern, pending)
  Catalog.new(@database, entries, is_unlisted)
}

// Returns the patterns that start with one event and may be closed. It returns none if the tallies'
// reads reach `read_limit` first, or if the patterns have more than `max_events` in all.
fn Walk.entries_from(
  edit self,
  take first: Pending,
  read_limit: Int,
  max_events: Int,
) -> List<Entry>? {
  (@pattern, @pending) = ([], [first])
  var entries = List<Entry>(), events_left = max_events
  while not @pending.is_empty() {
    if @tallies.reads >= read_limit { return none }
    candidate = @step(read_limit) else continue
    events_left -= @pattern.size
    if events_left < 0 { return none }
    entries.push(Entry { events: @pattern, count: candidate.projection.count })
  }

  entries
}
