// The rules for how much work to spend on something that may save work later. None of them can
// change an answer.
//
// Work is counted in reads. A read is about the time that it takes to tally one event.
import ./database { Database }

// Making a branch takes about as long as this many reads.
const reads_per_branch = 32

// Passing over this many events, to find a given one, takes about as long as one read.
const passes_per_read = 4

// A search that has read this many times as many events as its tails have is a hard one.
const hard_search_ratio = 8

// The first catalog is due once the closure check's searches have cost this many times as much as
// just starting one could. So a caller whose checks are few or cheap never pays for a catalog.
const first_catalog_ratio = 8

// A catalog that leaves patterns out is made again once the searches have cost this many times as
// much. Each can then be this many times as large as the last, and all of the earlier ones together
// have cost a fraction of the latest.
const next_catalog_ratio = 4

// A catalog may take the searches' reads divided by this, so that a caller who stops early never
// loses much by it.
const search_reads_per_catalog_read = 2

// A catalog's entries hold at most this many more events than the input does, to limit its memory.
const max_extra_events = 1 << 23

// Counts the reads of one job. A job that has a limit should wind up once that's spent.
pub type Meter { reads: Int = 0, limit: Int? }

pub fn Meter.new(limit: Int? = none) -> Meter { Meter { limit } }

pub fn Meter.add_reads(edit self, count: Int) { @reads += count }
pub fn Meter.add_branches(edit self, count: Size) { @reads += reads_per_branch * count }
pub fn Meter.add_passes(edit self, count: Int) { @reads += count / passes_per_read }

pub fn Meter.is_spent(self) -> Bool { @limit is some(limit) and @reads >= limit }

// Whether a search for a way to grow has cost enough to be worth measuring its own tails, which
// have `size` events. `start` is the meter as it was when the search began.
pub fn Meter.is_hard_search(self, start: Meter, size: Int) -> Bool {
  @reads - start.reads > hard_search_ratio * size
}

// What the closure check's searches have cost, which decides what a catalog may cost.
pub type CatalogBudget {
  pub searches: Meter = Meter.new(),
  search_count: Int = 0,
  // The searches' reads at which a new catalog is due, or none if none ever is.
  due: Int?,
}

// Only the searches under a gap limit are long enough to need a catalog.
pub fn CatalogBudget.new(database: Database) -> CatalogBudget {
  gap = database.max_gap else return CatalogBudget { due: none }

  // Just to start a catalog can cost a reading of the input for each event that a gap can hold.
  start_reads = input_size(database) * (min(gap, database.event_count) + 1)
  CatalogBudget { due: first_catalog_ratio * start_reads }
}

pub fn CatalogBudget.add_search(edit self) { @search_count += 1 }

// A look in the catalog is given up once it has cost as much as a search does on average.
pub fn CatalogBudget.reads_for_look(self) -> Int { @searches.reads / max(@search_count, 1) }

// If a new catalog is due, returns how many reads it may take.
pub fn CatalogBudget.reads_for_catalog(self) -> Int? {
  due = try @due
  if @searches.reads >= due { @searches.reads / search_reads_per_catalog_read } else { none }
}

pub fn CatalogBudget.add_catalog(edit self, is_complete: Bool) {
  @due = if is_complete { none } else { next_catalog_ratio * @searches.reads }
}

// The reads that the making of a catalog may still take, and the events that it may still list.
pub type SurveyBudget { pub readonly reads: Int, pub readonly events: Int }

pub fn SurveyBudget.new(database: Database, reads: Int) -> SurveyBudget {
  SurveyBudget { reads, events: max_extra_events + input_size(database) }
}

// Each first event gets an equal share of what's left, so that one which starts too many patterns
// can't crowd out the others.
pub fn SurveyBudget.share(self, first_count: Int) -> SurveyBudget {
  SurveyBudget { reads: @reads / first_count, events: @events / first_count }
}

pub fn SurveyBudget.spend_reads(edit self, meter: Meter) { @reads -= meter.reads }
pub fn SurveyBudget.spend_events(edit self, count: Int) { @events -= count }

fn input_size(database: Database) -> Int { database.sequences.sum(events => events.size) }
