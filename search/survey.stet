// The walk's look ahead, which makes the closure check's catalog.
part of walk

// Keeping one event of an entry counts as this many reads, so that a catalog's memory is limited
// too.
const reads_per_kept_event = 16

// Lists the patterns that may be closed, in about `max_reads` reads, and leaves the walk where it
// was. Each first event gets an equal share of the reads that are left, so one that starts too many
// patterns can't crowd out the others.
fn Walk.survey(edit self, max_reads: Int) -> Catalog {
  end = @tallies.reads + max_reads
  (pattern, pending) = (replace(edit @pattern, []), replace(edit @pending, []))
  @start()

  // The rarest go first, since they're likely to leave some of their share.
  var firsts = replace(edit @pending, [])
  firsts.sort_by_int(first => -first.branch.projection.windows.size)

  var entries = List<Entry>(), is_unlisted = List.filled(@database.event_count, false)
  while firsts.pop() is some(first) {
    event = first.branch.event
    share = (end - @tallies.reads) / (firsts.size + 1)
    if @entries_from(first, @tallies.reads + share) is some(found) {
      entries.append(found)
    } else {
      is_unlisted[event] = true
    }
  }

  (@pattern, @pending) = (pattern, pending)
  Catalog.new(@database, entries, is_unlisted)
}

// Returns the patterns that start with one event and may be closed, or none if the tallies' reads
// reach `read_limit` first.
fn Walk.entries_from(edit self, take first: Pending, read_limit: Int) -> List<Entry>? {
  (@pattern, @pending) = ([], [first])
  var entries = List<Entry>()
  while not @pending.is_empty() {
    if @tallies.reads >= read_limit { return none }
    candidate = @step(read_limit) else continue
    entries.push(Entry { events: @pattern, count: candidate.projection.count })
    @tallies.add_reads(reads_per_kept_event * @pattern.size)
  }

  entries
}
