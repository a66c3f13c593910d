// A list of the patterns that may be closed, in which the closed filter can look for a longer one.
//
// Under a gap limit each check is a search of its own, and on long logs each of those reads much
// the same matches. Once that has cost more than listing the patterns would, the filter makes a
// catalog. It leaves out those first events that start too many patterns, so some checks may still
// search.
part catalog_proofs

import ./database { Database, Event }
import ./meaning {
  AnyPattern, absorbs, are_enough, contains, has_same_goal, is_closed, is_part_of, is_wanted,
  meets_goals, meets_limits, support,
}
import ./options { Options }
import ./signature { Signature, signature_of }
import ./subsequences { has_in_order }
import ./suffixes { starts_at }

// A pattern that meets every limit, and its count.
pub data Entry { events: List<Event>, count: Size }

// An entry's place in the catalog, with enough about it to rule most entries out at a glance.
data Listing { at: Size, length: Size, signature: Signature }

pub type Catalog {
  entries: List<Entry>,
  // For each count and event, the entries that have both, with the longest first.
  index: Map<(Size, Event), List<Listing>>,
  // For each event, whether the patterns that start with it are left out.
  is_unlisted: List<Bool>,
  // For each sequence, the first position where one of those could start.
  unlisted_from: List<Size>,
}

pub fn Catalog.new(
  database: Database,
  take entries: List<Entry>,
  take is_unlisted: List<Bool>,
) -> Catalog {
  claim every options: Options {
    if are_entries(database, options, old entries)
        and lists_the_rest(database, options, old entries, old is_unlisted) {
      result.is_valid(database, options)
    }
  }

  unlisted_from: List<Size> = database.sequences.map(
    events => events.find_where(event => is_unlisted[event]) else events.size
  )

  Catalog { index: index_of(entries), entries, is_unlisted, unlisted_from }
}

fn index_of(entries: [Entry]) -> Map<(Size, Event), List<Listing>> {
  claim is_index_until(entries, result, entries.size, 0) and is_longest_first(result)

  var index = Map<(Size, Event), List<Listing>>()
  for at, entry in entries {
    invariant is_index_until(entries, index, at, 0)

    listing = Listing { at, length: entry.events.size, signature: Signature.of(entry.events) }
    for position, event in entry.events {
      invariant is_index_until(entries, index, at, position)

      edit listings = index.get_or_insert((entry.count, event), [])
      if listings.last() != listing { listings.push(listing) }
    }
  }

  for _, edit listings in index { listings.sort_by_int(listing => -listing.length) }
  index
}

pub fn Catalog.is_complete(self) -> Bool { not @is_unlisted.has(true) }

// Whether a pattern is closed, or none if that depends on the patterns that are left out, or takes
// over `max_reads` reads of the entries. `sequences` include all those that have its events in
// order.
pub fn Catalog.is_closed(
  self,
  database: Database,
  options: ProofOnly<Options>,
  pattern: [Event],
  count: Size,
  sequences: [Size],
  max_reads: Int,
) -> Bool? {
  spec is_ready = @is_valid(database, options)
    and meets_limits(database, options, pattern)
    and meets_goals(database, pattern)
    and count == support(database, pattern)
    and are_enough(database, pattern, sequences)
  claim if is_ready and result is some(answer) { answer == is_closed(database, options, pattern) }

  proof if is_ready { entries_decide(database, options, self, pattern) }
  if try @has_longer(database, pattern, count, max_reads) { return false }
  if @may_lack_longer(database, pattern, count, sequences) { none } else { true }
}

// Whether a longer entry contains a pattern, and has its count and any goal. It returns none if it
// runs out of reads first.
fn Catalog.has_longer(
  self,
  database: Database,
  pattern: [Event],
  count: Size,
  max_reads: Int,
) -> Bool? {
  claim if @has_its_index() and result is some(answer) {
    answer == any entry in @entries { entry.is_longer(database, pattern, count) }
  }

  rarest = pattern.min_by(event => @index.get((count, event))?.size else 0)
    else panic("no pattern is empty")
  prove every entry in @entries {
    if is_part_of(pattern, entry.events) {
      signature_of(entry.events).covers(signature_of(pattern)) and entry.events.has(rarest)
    }
  } by {
    signature.whole_covers_part(pattern, entry.events)
    subsequences.whole_has_events(pattern, entry.events)
  }

  listings = @index.get((count, rarest)) else return false
  end = listings.partition_point(listing => listing.length > pattern.size)
  prove if @has_its_index() {
    every i, listing in listings { (i < end) == (listing.length > pattern.size) }
  }

  prove every at, entry in @entries {
    if @has_its_index() and entry.is_longer(database, pattern, count) {
      any listing in listings[..end] { listing.at == at }
    }
  }

  wanted = Signature.of(pattern)
  var reads = 0
  for at, listing in listings[..end] {
    invariant every earlier in listings[..at] {
      not @has_its_index() or not @entries[earlier.at].is_longer(database, pattern, count)
    }

    if not listing.signature.covers(wanted) { continue }
    reads += listing.length
    if reads > max_reads { return none }
    longer = @entries[listing.at].events
    if (database.goals is none or longer[0] == pattern[0]) and has_in_order(longer, pattern) {
      return true
    }
  }

  false
}

// Whether a pattern that's left out could contain this one and have its count.
fn Catalog.may_lack_longer(
  self,
  database: Database,
  pattern: [Event],
  count: Size,
  sequences: [Size],
) -> Bool {
  spec is_ready = @knows_its_starts(database)
    and pattern.size > 0
    and are_enough(database, pattern, sequences)
    and count == support(database, pattern)
  claim if is_ready and not result { @lists_longer(database, pattern) }

  if database.goals is not none { return @is_unlisted[pattern[0]] }

  prove every longer: AnyPattern {
    if is_ready
        and is_part_of(pattern, longer.events)
        and is_left_out(@is_unlisted, longer.events) {
      support(database, longer.events)
        <= sequences.count(sequence => @may_hide(database, pattern, sequence))
    }
  } by {
    unlisted_is_rare(database, self, pattern, sequences, longer.events)
  }

  var found = 0
  for at, sequence in sequences {
    invariant if is_ready {
      found == sequences[..at].count(earlier => @may_hide(database, pattern, earlier))
    }

    found += Int(has_in_order(database.sequences[sequence][@unlisted_from[sequence]..], pattern))
    if found >= count { return true }
  }

  found >= count
}

pub spec fn Catalog.is_valid(self, database: Database, options: Options) -> Bool {
  opaque
  are_entries(database, options, @entries)
    and lists_the_rest(database, options, @entries, @is_unlisted)
    and @has_its_index()
    and @knows_its_starts(database)
}

pub spec fn are_entries(database: Database, options: Options, entries: [Entry]) -> Bool {
  every entry in entries {
    meets_limits(database, options, entry.events)
      and meets_goals(database, entry.events)
      and entry.count == support(database, entry.events)
  }
}

// Whether each wanted pattern has an entry, unless its first event is unlisted.
pub spec fn lists_the_rest(
  database: Database,
  options: Options,
  entries: [Entry],
  is_unlisted: [Bool],
) -> Bool {
  every other: AnyPattern {
    if is_wanted(database, options, other.events) {
      is_left_out(is_unlisted, other.events) or has_entry(entries, other.events)
    }
  }
}

pub spec fn has_entry(entries: [Entry], pattern: [Event]) -> Bool {
  any entry in entries { entry.events == pattern }
}

pub spec fn is_left_out(is_unlisted: [Bool], pattern: [Event]) -> Bool {
  pattern.size > 0 and pattern[0] < is_unlisted.size and is_unlisted[pattern[0]]
}
