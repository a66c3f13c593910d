// The steps of the proof that a catalog's answers are right.
part of catalog

import ./absorbing

// Whether each listing is right, and the entries' events before this place each have one.
spec fn is_index_until(
  entries: [Entry],
  index: Map<(Size, Event), List<Listing>>,
  end: Int,
  position: Int,
) -> Bool {
  (every key, listings in index {
    every listing in listings { listing.is_right(entries, key.0) }
  })
    and every at, entry in entries {
      every i, event in entry.events {
        if at < end or (at == end and i < position) {
          index.get((entry.count, event)) is some(listings)
            and any listing in listings { listing.at == at }
        }
      }
    }
}

spec fn Listing.is_right(self, entries: [Entry], count: Int) -> Bool {
  entry = entries.get(@at) else return false
  entry.count == count and @length == entry.events.size and @signature == signature_of(entry.events)
}

spec fn is_longest_first(index: Map<(Size, Event), List<Listing>>) -> Bool {
  every _, listings in index {
    every j in 0..listings.size {
      every i in 0..j { listings[i].length >= listings[j].length }
    }
  }
}

spec fn Catalog.has_its_index(self) -> Bool {
  is_index_until(@entries, @index, @entries.size, 0) and is_longest_first(@index)
}

spec fn Catalog.knows_its_starts(self, database: Database) -> Bool {
  @unlisted_from.size == database.sequences.size and every sequence, events in database.sequences {
    @unlisted_from[sequence] <= events.size
      and every event in events[..@unlisted_from[sequence]] { @is_unlisted.get(event) != true }
  }
}

spec fn Entry.is_longer(self, database: Database, pattern: [Event], count: Int) -> Bool {
  @count == count
    and @events.size > pattern.size
    and is_part_of(pattern, @events)
    and has_same_goal(database, @events, pattern)
}

// Whether no pattern that could replace this one is left out.
spec fn Catalog.lists_longer(self, database: Database, pattern: [Event]) -> Bool {
  every longer: AnyPattern {
    if absorbs(database, longer.events, pattern) { not is_left_out(@is_unlisted, longer.events) }
  }
}

// Whether a sequence has a pattern's events in order, from where one that's left out could start.
spec fn Catalog.may_hide(self, database: Database, pattern: [Event], sequence: Int) -> Bool {
  events = database.sequences.get(sequence) else return false
  start = @unlisted_from.get(sequence) else return false
  start <= events.size and is_part_of(pattern, events[start..])
}

proof fn unlisted_is_rare(
  database: Database,
  catalog: Catalog,
  pattern: [Event],
  sequences: [Size],
  longer: [Event],
) {
  require catalog.knows_its_starts(database), are_enough(database, pattern, sequences)
  require is_part_of(pattern, longer), is_left_out(catalog.is_unlisted, longer)
  claim support(database, longer)
    <= sequences.count(sequence => catalog.may_hide(database, pattern, sequence))

  spec hiding = sequences.filter(sequence => catalog.may_hide(database, pattern, sequence))
  prove every sequence: Size, position: Size {
    if starts_at(database, longer, sequence, position) {
      catalog.may_hide(database, pattern, sequence)
    }
  } by {
    subsequences.match_has_part(database, longer, sequence, position, pattern)
    subsequences.part_of_tail(
      pattern,
      database.sequences[sequence],
      catalog.unlisted_from[sequence],
      position,
    )
  }

  prove every sequence in 0..database.sequences.size {
    if contains(database, sequence, longer) { hiding.has(sequence) }
  } by {
    suffixes.match_starts(database, longer, sequence)
    subsequences.sequence_has_part(database, longer, sequence, pattern)
  }

  members_are_few(hiding, database.sequences.size)
}

proof fn members_are_few(sequences: [Size], limit: Size) {
  decreases sequences.size

  spec all = range_list(0, limit)
  claim all.count(sequence => sequences.has(sequence)) <= sequences.size

  if sequences.last() is some(last) {
    earlier = sequences[..sequences.size - 1]
    members_are_few(earlier, limit)
    if last < limit {
      count_differs_at(
        all,
        last,
        sequence => sequences.has(sequence),
        sequence => earlier.has(sequence),
      )
    }
  }
}

// If a pattern isn't closed, then a closed one replaces it, and that has an entry unless it's left
// out.
proof fn entries_decide(database: Database, options: Options, catalog: Catalog, pattern: [Event]) {
  require catalog.is_valid(database, options),
    meets_limits(database, options, pattern),
    meets_goals(database, pattern)

  spec has_longer = any entry in catalog.entries {
    entry.is_longer(database, pattern, support(database, pattern))
  }

  claim catalog.has_its_index() and catalog.knows_its_starts(database)
  claim if has_longer { not is_closed(database, options, pattern) }
  claim if not has_longer and catalog.lists_longer(database, pattern) {
    is_closed(database, options, pattern)
  }

  absorbing.absorbing_ends_somewhere(database, options, pattern, pattern)
}
