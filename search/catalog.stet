// A list of the patterns that may be closed, in which the closure check can look for a longer one.
//
// Under a gap limit each check is a search of its own, and on long logs each of those reads much
// the same matches. Once that has cost more than listing the patterns would, the walk makes a
// catalog. It leaves out those first events that start too many patterns, so some checks may still
// search.
import ./database { Database, Event }
import ./subsequences { has_in_order }

// A pattern that meets every limit, and its count.
pub data Entry { events: List<Event>, count: Size }

// An entry's place in the catalog, with enough about it to rule most entries out at a glance.
data Listing { at: Size, length: Size, signature: u64 }

pub type Catalog {
  entries: List<Entry>,
  // For each count and event, the entries that have both, with the longest first.
  index: Map<(Size, Event), List<Listing>>,
  // For each event, whether the patterns that start with it are left out.
  is_unlisted: List<Bool>,
  // For each sequence, the first position where one of those could start.
  unlisted_from: List<Size>,
}

pub fn Catalog.new(
  database: Database,
  take entries: List<Entry>,
  take is_unlisted: List<Bool>,
) -> Catalog {
  unlisted_from: List<Size> = database.sequences.map(
    events => events.find_where(event => is_unlisted[event]) else events.size
  )

  Catalog { index: index_of(entries), entries, is_unlisted, unlisted_from }
}

fn index_of(entries: [Entry]) -> Map<(Size, Event), List<Listing>> {
  var index = Map<(Size, Event), List<Listing>>()
  for at, entry in entries {
    listing = Listing { at, length: entry.events.size, signature: signature_of(entry.events) }
    for event in entry.events {
      edit listings = index.get_or_insert((entry.count, event), [])
      if listings.last() != listing { listings.push(listing) }
    }
  }

  for _, edit listings in index { listings.sort_by_int(listing => -listing.length) }
  index
}

// A pattern's signature has all the bits of each pattern that it contains.
fn signature_of(events: [Event]) -> u64 {
  var signature: u64 = 0
  for event in events { signature |= bit_of(event) }
  signature
}

fn bit_of(event: Event) -> u64 { u64(1) << (event % 64) }
fn has_bits(whole: u64, part: u64) -> Bool { (whole & part) == part }

pub fn Catalog.is_complete(self) -> Bool { not @is_unlisted.has(true) }

// Whether a longer entry contains a pattern, and has its count and any goal.
pub fn Catalog.has_longer(self, database: Database, pattern: [Event], count: Size) -> Bool {
  rarest = pattern.min_by(event => @index.get((count, event))?.size else 0)
    else panic("no pattern is empty")
  listings = @index.get((count, rarest)) else return false
  signature = signature_of(pattern)
  listings[..listings.partition_point(listing => listing.length > pattern.size)].any(listing => {
    if not has_bits(listing.signature, signature) { return false }
    longer = @entries[listing.at].events
    (database.goals is none or longer[0] == pattern[0]) and has_in_order(longer, pattern)
  })
}

// Whether a pattern that's left out could contain this one and have its count. `sequences` include
// all those that have its events in order.
pub fn Catalog.may_lack_longer(
  self,
  database: Database,
  pattern: [Event],
  count: Size,
  sequences: [Size],
) -> Bool {
  if database.goals is not none { return @is_unlisted[pattern[0]] }

  count <= sequences.count(
    sequence => has_in_order(database.sequences[sequence][@unlisted_from[sequence]..], pattern)
  )
}
