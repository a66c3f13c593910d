// The walk over the patterns that a caller asks for, one at a time and in order. Its stack visits
// the frequent ones that no shortcut skips, and the closed filter judges those.
import ./budget { Meter }
import ./database { Database, Event, Tallies }
import ./filter { ClosedFilter }
import ./meaning { AnyPattern, comes_before, is_projection_of, meets_goals, meets_limits, support }
import ./options { Options }
import ./projection { Projection }
import ./query { Query }
import ./shortcuts
import ./stack { Candidate, Stack }

// Only a route has a `lead_count`.
pub data Counts { count: Size, lead_count: Size? }

pub type Walk {
  pub readonly query: Query,
  pub readonly stack: Stack,
  tallies: Tallies,
  // This is none unless only closed patterns are wanted.
  filter: ClosedFilter?,
}

pub fn Walk.new(take database: Database, options: Options) -> Walk {
  claim result.query.database == old database and result.query.options == options
  claim result.is_valid() and result.stack.pattern.size == 0 and result.misses_nothing()

  filter = if options.closed_only { some(ClosedFilter.new(database, options)) } else { none }
  var tallies = Tallies.new(database), meter = Meter.new()
  var query = Query.new(database, options, edit tallies, edit meter)
  whole = query.database.whole()
  firsts = shortcuts.extensions(query, [], whole, edit tallies, edit meter)
  if query.database.goals is not none { query.first_leads = firsts }
  stack = Stack.new(query, whole, firsts)
  Walk { query, stack, tallies, filter }
}

// Moves the stack's pattern on to the next one that qualifies, and returns its counts.
pub fn Walk.advance(edit self) -> Counts? {
  claim identical(@query, old @query)
  claim if (old self).is_valid() { @is_valid() }

  // The pattern is wanted, and its counts are exact.
  claim if (old self).is_valid() and result is some(Counts { count, lead_count }) {
    @query.wants(@stack.pattern)
      and count == support(@query.database, @stack.pattern)
      and (@query.database.goals is none
        or (lead_count is some(found) and found == support(@query.database, @stack.pattern[1..])))
  }

  // The walk only goes forward, so no pattern comes twice.
  claim if (old self).is_valid() and result is not none {
    comes_before(old @stack.pattern, @stack.pattern)
  }

  // It passes over nothing that's wanted, and doesn't end until there's nothing left.
  spec is_ready = (old self).is_valid() and (old self).misses_nothing()
  claim if is_ready { @misses_nothing() }
  claim if is_ready {
    every other: AnyPattern {
      if @query.wants(other.events) and comes_before(old @stack.pattern, other.events) {
        result is not none
          and (@stack.pattern == other.events or comes_before(@stack.pattern, other.events))
      }
    }
  }

  var meter = Meter.new()
  while not @stack.pending.is_empty() {
    invariant if is_ready { @has_all_after(old @stack.pattern) }
    invariant if (old self).is_valid() {
      @is_valid()
        and (@stack.pattern == old @stack.pattern
          or comes_before(old @stack.pattern, @stack.pattern))
    }

    Candidate { projection, lead_count } =
      @stack.step(@query, edit @tallies, edit meter) else continue
    if @passes_filter(projection) { return Counts { count: projection.count, lead_count } }
  }

  none
}

// Whether the current pattern is closed, or doesn't have to be.
fn Walk.passes_filter(edit self, projection: Projection) -> Bool {
  spec is_ready = (old self).is_valid()
    and is_projection_of(old @query.database, old @stack.pattern, projection)
    and meets_limits(old @query.database, old @query.options, old @stack.pattern)
    and meets_goals(old @query.database, old @stack.pattern)
  claim identical(self, Walk { ..old self, tallies: @tallies, filter: @filter })
  claim if is_ready { @is_valid() and result == @query.wants(@stack.pattern) }

  edit filter = @filter else return true
  filter.is_closed(@query, @stack.pattern, projection, edit @tallies)
}

pub spec fn Walk.is_valid(self) -> Bool {
  @query.is_valid() and @stack.is_valid(@query) and @tallies.is_blank() and @has_its_filter()
}

spec fn Walk.has_its_filter(self) -> Bool {
  if @filter is some(filter) {
    @query.options.closed_only and filter.is_valid(@query.database, @query.options)
  } else {
    not @query.options.closed_only
  }
}

// Whether the walk has still to reach each wanted pattern that comes after the current one.
pub spec fn Walk.misses_nothing(self) -> Bool { @has_all_after(@stack.pattern) }

spec fn Walk.has_all_after(self, start: [Event]) -> Bool {
  every other: AnyPattern {
    if @query.wants(other.events) and comes_before(start, other.events) {
      @stack.is_ahead(other.events)
    }
  }
}
