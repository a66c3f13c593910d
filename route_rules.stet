// The rules for routes, about the caller's own sequences and events. proved.stet claims them of all
// that a route miner returns. They use none of the miner's code, and none of this is compiled.
import ./rules { AnyEvents, are_same, count_in, is_at_most, is_in }
import ./search/meaning { comes_before }
import ./search/numbering { first_appearances }
import ./seqminer { Options, Route }
import ./translation { numbers_of }

// The arguments of `mine_routes`.
pub spec data Request<T: Owned + Copy> {
  sequences: List<List<T>>,
  goals: List<T>,
  options: Options,
  min_confidence: Int,
  barred: List<T>,
}

// Whether `all` is what a route miner should return.
pub spec fn Request.is_answered_by(self, all: [Route<T>], is_same: fn(T, T) -> Bool) -> Bool {
  (every found in all { @is_right(found, is_same) })
    and @has_none_missing(all, is_same)
    and are_distinct(all, is_same)
    and are_in_order(all, first_appearances(@sequences, is_same), is_same)
}

// The route qualifies, and has its exact counts.
pub spec fn Request.is_right(self, found: Route<T>, is_same: fn(T, T) -> Bool) -> Bool {
  @qualifies(found.events, is_same)
    and found.count == @count(found.events, is_same)
    and found.lead_count == @count(lead_of(found.events), is_same)
}

pub spec fn Request.has_none_missing(self, all: [Route<T>], is_same: fn(T, T) -> Bool) -> Bool {
  every route: AnyEvents<T> {
    if @qualifies(route.events, is_same) {
      any found in all { are_same(found.events, route.events, is_same) }
    }
  }
}

// Whatever the closed filter does, each route that meets the limits is in `all`, or has a longer
// one there that stands for it.
pub spec fn Request.loses_nothing(self, all: [Route<T>], is_same: fn(T, T) -> Bool) -> Bool {
  every route: AnyEvents<T> {
    if @meets_limits(route.events, is_same) {
      any found in all {
        are_same(found.events, route.events, is_same)
          or @absorbs(found.events, route.events, is_same)
      }
    }
  }
}

// No event but a route's last is the same as one that's barred. This is worded apart from
// `meets_limits`, so that a slip there can't change it.
pub spec fn Request.keeps_out_barred(self, all: [Route<T>], is_same: fn(T, T) -> Bool) -> Bool {
  every found in all {
    every at, event in found.events {
      at == found.events.size - 1 or every other in @barred { not is_same(event, other) }
    }
  }
}

// A route that's in both answers has the same counts in each.
pub spec fn have_same_counts<T: Owned + Copy>(first: [Route<T>], second: [Route<T>]) -> Bool {
  every one in first {
    every other in second {
      if identical(one.events, other.events) {
        one.count == other.count and one.lead_count == other.lead_count
      }
    }
  }
}

pub spec fn Request.qualifies(self, route: [T], is_same: fn(T, T) -> Bool) -> Bool {
  @meets_limits(route, is_same)
    and not (@options.closed_only and any longer: AnyEvents<T> {
      @meets_limits(longer.events, is_same) and @absorbs(longer.events, route, is_same)
    })
}

// Whether the events are a route that meets every limit, the least confidence and the barred events
// included.
pub spec fn Request.meets_limits(self, events: [T], is_same: fn(T, T) -> Bool) -> Bool {
  events.size >= 2
    and (any goal in @goals { is_same(events[events.size - 1], goal) })
    and events.size >= @options.min_length
    and is_at_most(events.size, @options.max_length)
    and @count(events, is_same) >= @options.min_support
    and 100 * @count(events, is_same) >= @min_confidence * @count(lead_of(events), is_same)
    and not any event in lead_of(events) { @bars(event, is_same) }
}

pub spec fn Request.bars(self, event: T, is_same: fn(T, T) -> Bool) -> Bool {
  any other in @barred { is_same(event, other) }
}

// Whether a longer route to the same goal contains this one, and has the same count.
pub spec fn Request.absorbs(self, longer: [T], route: [T], is_same: fn(T, T) -> Bool) -> Bool {
  longer.size > route.size > 0
    and is_same(longer[longer.size - 1], route[route.size - 1])
    and is_in(longer, route, none, is_same)
    and @count(longer, is_same) == @count(route, is_same)
}

pub spec fn Request.count(self, events: [T], is_same: fn(T, T) -> Bool) -> Int {
  count_in(@sequences, events, @options.max_gap, is_same)
}

pub spec fn lead_of<T: Owned + Copy>(route: [T]) -> [T] { route[..max(route.size - 1, 0)] }

// None comes twice.
pub spec fn are_distinct<T: Owned + Copy>(all: [Route<T>], is_same: fn(T, T) -> Bool) -> Bool {
  every j in 0..all.size {
    every i in 0..j { not are_same(all[i].events, all[j].events, is_same) }
  }
}

// They're made of the alphabet's own events, and are in its dictionary order when read backward.
pub spec fn are_in_order<T: Owned + Copy>(
  all: [Route<T>],
  alphabet: [T],
  is_same: fn(T, T) -> Bool,
) -> Bool {
  (every found in all {
    every event in found.events {
      any known in alphabet { identical(known, event) }
    }
  })
    and every j in 0..all.size {
      every i in 0..j {
        comes_before(
          numbers_of(alphabet, all[i].events.reversed(), is_same),
          numbers_of(alphabet, all[j].events.reversed(), is_same),
        )
      }
    }
}
