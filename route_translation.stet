// The steps from what's proved of the numbered, reversed sequences to the rules for routes.
import ./route_rules { Request, are_distinct, are_in_order, lead_of }
import ./rules { AnyEvents, are_same, is_in, matches_at }
import ./search/absorbing
import ./search/database { Database, Event }
import ./search/meaning {
  AnyPattern, absorbs, contains, ends_at, is_closed, is_wanted, meets_goals, meets_limits, replaces,
  support,
}
import ./search/numbering { has_no_repeats, is_equivalence, spells_backward }
import ./search/subsequences
import ./search/suffixes
import ./seqminer { Route }
import ./translation { Numbered, numbers_of }

// Whether a database and an alphabet stand for the caller's sequences, goals, barred events and
// least confidence.
pub spec fn stands_for<T: Owned + Copy>(
  database: Database,
  alphabet: [T],
  request: Request<T>,
  is_same: fn(T, T) -> Bool,
) -> Bool {
  goals = database.goals else return false
  is_equivalence(is_same)
    and alphabet.size <= 1 << 48
    and has_no_repeats(alphabet, is_same)
    and database.max_gap == request.options.max_gap
    and goals.min_confidence == request.min_confidence
    and goals.is_goal.size == alphabet.size
    and (every number, event in alphabet {
      goals.is_goal[number] == any goal in request.goals { is_same(event, goal) }
    })
    and goals.is_barred.size == alphabet.size
    and (every number, event in alphabet {
      goals.is_barred[number] == request.bars(event, is_same)
    })
    and database.sequences.size == request.sequences.size
    and every i, numbers in database.sequences {
      spells_backward(alphabet, numbers, request.sequences[i], is_same)
    }
}

// A match that starts somewhere is one that ends there, once everything is reversed.
proof fn matches_agree<T: Owned + Copy>(
  database: Database,
  alphabet: [T],
  events: [T],
  numbers: [Event],
  pattern: [T],
  sequence: Int,
  at: Int,
  is_same: fn(T, T) -> Bool,
) {
  decreases pattern.size
  require is_equivalence(is_same),
    has_no_repeats(alphabet, is_same),
    0 <= sequence < database.sequences.size
  require spells_backward(alphabet, database.sequences[sequence], events, is_same),
    spells_backward(alphabet, numbers, pattern, is_same)

  spec last = events.size - 1
  claim matches_at(events, pattern, at, database.max_gap, is_same)
    == ends_at(database, numbers, sequence, last - at)

  if pattern.size == 0 or not 0 <= at <= last { return }

  spec before = numbers[..numbers.size - 1]
  prove every next in at + 1..events.size {
    matches_at(events, pattern[1..], next, database.max_gap, is_same)
      == ends_at(database, before, sequence, last - next)
  } by {
    matches_agree(database, alphabet, events, before, pattern[1..], sequence, next, is_same)
  }

  prove every earlier: Size {
    ends_at(database, before, sequence, earlier)
      == matches_at(events, pattern[1..], last - earlier, database.max_gap, is_same)
  } by {
    matches_agree(
      database,
      alphabet,
      events,
      before,
      pattern[1..],
      sequence,
      last - earlier,
      is_same,
    )
  }
}

proof fn count_agrees<T: Owned + Copy>(
  database: Database,
  alphabet: [T],
  request: Request<T>,
  numbers: [Event],
  pattern: [T],
  is_same: fn(T, T) -> Bool,
) {
  require stands_for(database, alphabet, request, is_same),
    spells_backward(alphabet, numbers, pattern, is_same)
  claim request.count(pattern, is_same) == support(database, numbers)

  prove every sequence, events in request.sequences {
    is_in(events, pattern, database.max_gap, is_same) == contains(database, sequence, numbers)
  } by {
    spec last = events.size - 1
    prove every at in 0..events.size {
      matches_at(events, pattern, at, database.max_gap, is_same)
        == ends_at(database, numbers, sequence, last - at)
    } by {
      matches_agree(database, alphabet, events, numbers, pattern, sequence, at, is_same)
    }
  }
}

pub proof fn limits_agree<T: Owned + Copy>(
  database: Database,
  alphabet: [T],
  request: Request<T>,
  numbers: [Event],
  route: [T],
  is_same: fn(T, T) -> Bool,
) {
  require stands_for(database, alphabet, request, is_same),
    spells_backward(alphabet, numbers, route, is_same),
    route.size > 0
  claim request.count(route, is_same) == support(database, numbers)
  claim request.count(lead_of(route), is_same) == support(database, numbers[1..])
  claim request.meets_limits(route, is_same)
    == (meets_limits(database, request.options, numbers) and meets_goals(database, numbers))

  count_agrees(database, alphabet, request, numbers[1..], lead_of(route), is_same)
}

proof fn absorbing_agrees<T: Owned + Copy>(
  database: Database,
  alphabet: [T],
  request: Request<T>,
  longer_numbers: [Event],
  longer: [T],
  numbers: [Event],
  route: [T],
  is_same: fn(T, T) -> Bool,
) {
  require stands_for(database, alphabet, request, is_same), route.size > 0, longer.size > 0
  require spells_backward(alphabet, longer_numbers, longer, is_same),
    spells_backward(alphabet, numbers, route, is_same)
  claim request.absorbs(longer, route, is_same) == absorbs(database, longer_numbers, numbers)

  count_agrees(database, alphabet, request, longer_numbers, longer, is_same)
  translation.parts_agree(
    alphabet,
    longer_numbers.reversed(),
    longer,
    numbers.reversed(),
    route,
    0,
    is_same,
  )
  subsequences.reversing_keeps_parts(numbers.reversed(), longer_numbers.reversed())
}

// Each event of a route that's in some sequence has a number.
proof fn route_has_numbers<T: Owned + Copy>(
  database: Database,
  alphabet: [T],
  request: Request<T>,
  route: [T],
  is_same: fn(T, T) -> Bool,
) {
  require stands_for(database, alphabet, request, is_same), request.count(route, is_same) > 0
  claim spells_backward(alphabet, numbers_of(alphabet, route.reversed(), is_same), route, is_same)

  spec is_known = every event in route {
    any known in alphabet { is_same(known, event) }
  }

  prove every sequence, events in request.sequences {
    every at in 0..events.size {
      if matches_at(events, route, at, database.max_gap, is_same) { is_known }
    }
  } by {
    translation.match_has_known_events(
      alphabet,
      database.sequences[sequence].reversed(),
      events,
      route,
      at,
      database.max_gap,
      is_same,
    )
  }
}

// A route qualifies just if the search wants its numbers.
pub proof fn wishes_agree<T: Owned + Copy>(
  database: Database,
  alphabet: [T],
  request: Request<T>,
  numbers: [Event],
  route: [T],
  is_same: fn(T, T) -> Bool,
) {
  require stands_for(database, alphabet, request, is_same),
    spells_backward(alphabet, numbers, route, is_same),
    route.size > 0
  claim request.qualifies(route, is_same) == is_wanted(database, request.options, numbers)

  limits_agree(database, alphabet, request, numbers, route, is_same)
  if not request.meets_limits(route, is_same) { return }

  prove every longer: AnyEvents<T> {
    if request.meets_limits(longer.events, is_same)
        and request.absorbs(longer.events, route, is_same) {
      not is_closed(database, request.options, numbers)
    }
  } by {
    spec numbered = AnyPattern { events: numbers_of(alphabet, longer.events.reversed(), is_same) }
    route_has_numbers(database, alphabet, request, longer.events, is_same)
    limits_agree(database, alphabet, request, numbered.events, longer.events, is_same)
    absorbing_agrees(
      database, alphabet, request, numbered.events, longer.events, numbers, route, is_same,
    )
  }

  prove every longer: AnyPattern {
    if replaces(database, request.options, longer.events, numbers) {
      any other: AnyEvents<T> {
        request.meets_limits(other.events, is_same)
          and request.absorbs(other.events, route, is_same)
      }
    }
  } by {
    translation.numbers_are_known(database, alphabet.size, longer.events)
    spec spelled = AnyEvents { events: longer.events.reversed().map(number => alphabet[number]) }
    limits_agree(database, alphabet, request, longer.events, spelled.events, is_same)
    absorbing_agrees(
      database, alphabet, request, longer.events, spelled.events, numbers, route, is_same,
    )
  }
}

// Whether the routes that a miner has returned are these patterns of the search's.
pub spec fn are_spelled_by<T: Owned + Copy>(
  all: [Route<T>],
  numbered: Numbered,
  alphabet: [T],
  is_same: fn(T, T) -> Bool,
) -> Bool {
  numbered.patterns.size == all.size and every i, numbers in numbered.patterns {
    spells_backward(alphabet, numbers, all[i].events, is_same) and every event in all[i].events {
      any known in alphabet { identical(known, event) }
    }
  }
}

proof fn sameness_agrees<T: Owned + Copy>(
  alphabet: [T],
  first_numbers: [Event],
  first: [T],
  second_numbers: [Event],
  second: [T],
  is_same: fn(T, T) -> Bool,
) {
  require is_equivalence(is_same), has_no_repeats(alphabet, is_same)
  require spells_backward(alphabet, first_numbers, first, is_same),
    spells_backward(alphabet, second_numbers, second, is_same)
  claim are_same(first, second, is_same) == (first_numbers == second_numbers)
}

pub proof fn nothing_is_missing<T: Owned + Copy>(
  database: Database,
  alphabet: [T],
  request: Request<T>,
  numbered: Numbered,
  all: [Route<T>],
  is_same: fn(T, T) -> Bool,
) {
  require stands_for(database, alphabet, request, is_same),
    are_spelled_by(all, numbered, alphabet, is_same)
  require every other: AnyPattern {
    if is_wanted(database, request.options, other.events) {
      any numbers in numbered.patterns { numbers == other.events }
    }
  }

  claim request.has_none_missing(all, is_same)
  claim request.loses_nothing(all, is_same)

  prove every route: AnyEvents<T> {
    if request.qualifies(route.events, is_same) {
      any found in all { are_same(found.events, route.events, is_same) }
    }
  } by {
    spec wanted = AnyPattern { events: numbers_of(alphabet, route.events.reversed(), is_same) }
    route_has_numbers(database, alphabet, request, route.events, is_same)
    wishes_agree(database, alphabet, request, wanted.events, route.events, is_same)
    prove every i, numbers in numbered.patterns {
      if numbers == wanted.events { are_same(all[i].events, route.events, is_same) }
    } by {
      sameness_agrees(alphabet, numbers, all[i].events, wanted.events, route.events, is_same)
    }
  }

  prove every route: AnyEvents<T> {
    if request.meets_limits(route.events, is_same) {
      any found in all {
        are_same(found.events, route.events, is_same)
          or request.absorbs(found.events, route.events, is_same)
      }
    }
  } by {
    spec own = numbers_of(alphabet, route.events.reversed(), is_same)
    route_has_numbers(database, alphabet, request, route.events, is_same)
    limits_agree(database, alphabet, request, own, route.events, is_same)
    absorbing.absorbing_ends_somewhere(database, request.options, own, own)
    prove any numbers in numbered.patterns { numbers == own or absorbs(database, numbers, own) }
    prove every i, numbers in numbered.patterns {
      if numbers == own or absorbs(database, numbers, own) {
        are_same(all[i].events, route.events, is_same)
          or request.absorbs(all[i].events, route.events, is_same)
      }
    } by {
      absorbing_agrees(
        database,
        alphabet,
        request,
        numbers,
        all[i].events,
        own,
        route.events,
        is_same,
      )
    }
  }
}

pub proof fn order_carries_over<T: Owned + Copy>(
  alphabet: [T],
  numbered: Numbered,
  all: [Route<T>],
  is_same: fn(T, T) -> Bool,
) {
  require is_equivalence(is_same), has_no_repeats(alphabet, is_same), alphabet.size <= 1 << 48
  require are_spelled_by(all, numbered, alphabet, is_same), numbered.are_ascending()
  claim are_distinct(all, is_same) and are_in_order(all, alphabet, is_same)

  prove every i, numbers in numbered.patterns {
    numbers_of(alphabet, all[i].events.reversed(), is_same) == numbers
  }
}
