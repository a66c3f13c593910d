// The depth-first walk over the frequent patterns. It keeps its own stack, so it can pause after
// any pattern, and a long pattern can't overflow the call stack.
part survey

import ./budget { Meter, SurveyBudget }
import ./catalog { Catalog, Entry, are_entries, has_entry, is_left_out }
import ./closure { ClosureCheck }
import ./database { Branch, Database, Event, Tallies }
import ./leads { are_leads_of, has_confidence, is_lead_of, leads_of }
import ./meaning {
  AnyPattern, are_ascending, comes_before, grows_into, has_allowed_lead, is_closed,
  is_projection_of, is_confident_route, meets_goals, meets_limits, parts_at, starts_with_a_goal,
  support,
}
import ./options { Options }
import ./projection { Projection }
import ./query { Query }
import ./shortcuts { leaves_nothing_out }
import ./subsequences

// A frequent pattern that the walk has still to visit. It's the first `prefix_length` events of the
// walk's current pattern, and then the branch's event. It's only worth a visit if it can grow by
// `needed` more. If it's a route, `lead` is its lead's projection. It `is_rarer` if it's in fewer
// sequences than its prefix.
pub data Pending {
  prefix_length: Size,
  branch: Branch,
  needed: Int,
  lead: Projection?,
  is_rarer: Bool,
}

// A pattern that's wanted if it passes the closed filter.
type Candidate { projection: Projection, lead_count: Size? }

// Only a route has a `lead_count`.
pub data Counts { count: Size, lead_count: Size? }

pub type Walk {
  pub readonly query: Query,
  tallies: Tallies,
  // This is none unless only closed patterns are wanted.
  closure: ClosureCheck?,
  pending: List<Pending> = [],
  pub readonly pattern: List<Event> = [],
}

pub fn Walk.new(take database: Database, options: Options) -> Walk {
  claim result.is_valid()
    and result.query.database == old database
    and result.query.options == options
  claim result.pattern.size == 0 and result.misses_nothing()

  closure = if options.closed_only { some(ClosureCheck.new(database, options)) } else { none }
  var tallies = Tallies.new(database), meter = Meter.new()
  query = Query.new(database, options, edit tallies, edit meter)
  var walk = Walk { query, tallies, closure }
  walk.start(edit meter)
  walk
}

// Puts the patterns of one event on an empty stack.
fn Walk.start(edit self, edit meter: Meter) {
  claim identical(self, Walk {
    ..old self,
    tallies: @tallies,
    query: Query { ..old @query, first_leads: @query.first_leads },
    pending: @pending,
  })

  claim if (old self).is_valid() and @pattern.size == 0 and old @pending.size == 0 {
    @is_valid() and every other: AnyPattern {
      if @query.wants(other.events) { @is_ahead(other.events) }
    }
  }

  whole = @query.database.whole()
  extensions = shortcuts.extensions(@query, @pattern, whole, edit @tallies, edit meter)
  if @query.database.goals is not none { @query.first_leads = extensions }
  @schedule(whole, extensions, [])
}

// Moves `pattern` on to the next one that qualifies, and returns its counts.
pub fn Walk.advance(edit self) -> Counts? {
  claim @query.database == old @query.database and @query.options == old @query.options
  claim if (old self).is_valid() { @is_valid() }
  claim if (old self).is_valid() and result is some(Counts { count, .. }) {
    count == support(@query.database, @pattern)
      and count >= @query.options.min_support
      and (not @query.options.closed_only or is_closed(@query.database, @query.options, @pattern))
      and @query.options.min_length <= @pattern.size
      and if @query.options.max_length is some(limit) { @pattern.size <= limit } else { true }
  }

  claim if (old self).is_valid() and result is some(counts) {
    meets_goals(@query.database, @pattern)
      and (@query.database.goals is none
        or (counts.lead_count is some(count) and count == support(@query.database, @pattern[1..])))
  }

  // The walk only goes forward, so no pattern comes twice.
  claim if (old self).is_valid() and result is not none { comes_before(old @pattern, @pattern) }

  // It passes over nothing that's wanted, and doesn't end until there's nothing left.
  spec is_ready = (old self).is_valid() and (old self).misses_nothing()
  claim if is_ready { @misses_nothing() }
  claim if is_ready {
    every other: AnyPattern {
      if @query.wants(other.events) and comes_before(old @pattern, other.events) {
        result is not none and (@pattern == other.events or comes_before(@pattern, other.events))
      }
    }
  }

  var meter = Meter.new()
  while not @pending.is_empty() {
    invariant if is_ready { @has_all_after(old @pattern) }
    invariant if (old self).is_valid() {
      @is_valid() and (@pattern == old @pattern or comes_before(old @pattern, @pattern))
    }

    Candidate { projection, lead_count } = @step(edit meter) else continue
    if @passes_filter(projection) { return Counts { count: projection.count, lead_count } }
  }

  none
}

// Takes the top pattern off the stack. If that's worth a visit, it becomes the current one, and its
// extensions take its place. Returns it if only the closure check could still rule it out.
fn Walk.step(edit self, edit meter: Meter) -> Candidate? {
  claim identical(self, Walk {
    ..old self,
    tallies: @tallies,
    pending: @pending,
    pattern: @pattern,
  })

  claim if (old self).is_valid() {
    @is_valid()
      and (comes_before(old @pattern, @pattern) or (result is none and @pattern == old @pattern))
  }

  claim if (old self).is_valid() and result is some(candidate) { @is_candidate(candidate) }

  // It passes over nothing that's wanted.
  claim every other: AnyPattern {
    if (old self).is_valid() and @query.wants(other.events) and (old self).is_ahead(other.events) {
      @is_ahead(other.events) or (result is not none and @pattern == other.events)
    }
  }

  next = try @pending.pop()
  if not shortcuts.is_worth_a_visit(@query, @pattern, next, edit @tallies, edit meter) {
    return none
  }

  Pending { prefix_length, branch, lead, .. } = take next
  @pattern.truncate(prefix_length)
  @pattern.push(branch.event)
  prove if (old self).is_valid() { parts_at(old @pattern, @pattern, prefix_length) }
  prove if (old self).is_valid() {
    @is_valid() and is_projection_of(@query.database, @pattern, branch.projection)
  }

  extensions = shortcuts.extensions(@query, @pattern, branch.projection, edit @tallies, edit meter)
  may_qualify = @may_qualify(branch.projection, lead, extensions)
  leads = leads_of(@query, @pattern, extensions, lead, edit @tallies, edit meter)
  @schedule(branch.projection, extensions, leads)
  prove every other: AnyPattern {
    if (old self).is_valid() and @query.wants(other.events) and (old self).is_ahead(other.events) {
      @pattern == other.events or @is_ahead(other.events)
    }
  }

  if may_qualify {
    Candidate { projection: branch.projection, lead_count: lead?.count }
  } else {
    none
  }
}

// Whether the current pattern, which is frequent and short enough, meets the other options too, as
// far as its extensions show.
fn Walk.may_qualify(self, projection: Projection, lead: Projection?, extensions: [Branch]) -> Bool {
  spec is_ready = is_projection_of(@query.database, @pattern, projection)
    and is_lead_of(@query.database, @pattern, lead)
    and has_allowed_lead(@query.database, @pattern)
    and @pattern.size > 0
    and every branch in extensions { @query.is_extension(@pattern, @pattern.size, branch) }
  claim if is_ready and result {
    @pattern.size >= @query.options.min_length and is_confident_route(@query.database, @pattern)
  }

  claim if is_ready and @query.wants(@pattern) { result }

  if @pattern.size < @query.options.min_length { return false }
  if @query.database.goals is not none and @pattern.size < 2 { return false }
  if lead is some(found) and not has_confidence(@query.database, projection.count, found.count) {
    return false
  }

  prove every branch in extensions {
    if is_ready and branch.projection.count == projection.count {
      not is_closed(@query.database, @query.options, @pattern)
    }
  } by {
    subsequences.extension_absorbs(@query.database, @query.options, @pattern, branch.event)
  }

  // The extensions are at hand, and often save the closure check's search.
  not @query.options.closed_only
    or not extensions.any(branch => branch.projection.count == projection.count)
}

// Whether the current pattern is closed, or doesn't have to be.
fn Walk.passes_filter(edit self, projection: Projection) -> Bool {
  spec is_ready = (old self).is_valid()
    and is_projection_of(old @query.database, old @pattern, projection)
    and meets_limits(old @query.database, old @query.options, old @pattern)
    and meets_goals(old @query.database, old @pattern)
  claim @is_where(old self)
  claim if is_ready { @is_valid() and result == @query.wants(@pattern) }

  if @closure?.budget.reads_for_catalog() is some(max_reads) {
    catalog = @survey(max_reads)
    if edit @closure is some(closure) { closure.use_catalog(catalog) }
  }

  edit closure = @closure else return true
  closure.is_closed(@query.database, @pattern, projection)
}

// Puts the current pattern's extensions on the stack, with the first one on top.
fn Walk.schedule(
  edit self,
  projection: Projection,
  take extensions: List<Branch>,
  take leads: List<Branch>,
) {
  spec is_ready = (old self).is_valid()
    and (every waiting in old @pending { waiting.prefix_length < old @pattern.size })
    and (old @pattern.size == 0 or starts_with_a_goal(old @query.database, old @pattern))
    and has_allowed_lead(old @query.database, old @pattern)
    and are_leads_of(old @query.database, old @pattern, old extensions, old leads)
    and are_ascending(old extensions)
    and every branch in old extensions {
      (old @query).is_extension(old @pattern, old @pattern.size, branch)
    }

  claim identical(self, Walk { ..old self, pending: @pending })
  claim if is_ready { @is_valid() }
  claim (old @pending).is_prefix_of(@pending)
  claim if is_ready and leaves_nothing_out(@query, @pattern, old extensions) {
    every other: AnyPattern {
      if @query.wants(other.events) and grows_into(@pattern, other.events) {
        @is_ahead(other.events)
      }
    }
  }

  needs = shortcuts.needs_of(@query, @pattern, projection, extensions, leads)
  spec all = extensions
  while extensions.pop() is some(branch) {
    invariant extensions.is_prefix_of(all) and every i in extensions.size..all.size {
      if needs[i] is some(needed) {
        any waiting in @pending {
          waiting.prefix_length == @pattern.size
            and waiting.branch.event == all[i].event
            and waiting.needed == needed
        }
      }
    }

    invariant if is_ready { are_leads_of(@query.database, @pattern, extensions, leads) }
    invariant if is_ready {
      @is_valid() and are_ascending(extensions) and every next in extensions {
        @query.is_extension(@pattern, @pattern.size, next) and every waiting in @pending {
          waiting.prefix_length < @pattern.size or next.event < waiting.branch.event
        }
      }
    }

    lead = leads.pop()?.projection
    needed = needs[extensions.size] else continue

    is_rarer = branch.projection.count < projection.count
    @pending.push(Pending { prefix_length: @pattern.size, branch, needed, lead, is_rarer })
  }
}

// Each pending branch is right for the pattern that it will make, which comes after the current one
// and after those above it on the stack. So visiting one never changes the prefix of another.
pub spec fn Walk.is_valid(self) -> Bool {
  @tallies.is_blank()
    and @query.is_valid()
    and @has_its_check()
    and (every waiting in @pending { @has_goal_and_lead(waiting) })
    and (every waiting in @pending {
      @query.is_extension(@pattern, waiting.prefix_length, waiting.branch)
    })
    and (every waiting in @pending {
      waiting.prefix_length >= @pattern.size
        or @pattern[waiting.prefix_length] < waiting.branch.event
    })
    and every j in 0..@pending.size {
      every i in 0..j { @pending[j].goes_before(@pending[i]) }
    }
}

// Whether two walks have the same search, and have got to the same place in it.
spec fn Walk.is_where(self, other: Walk) -> Bool {
  identical(self, Walk {
    ..other,
    tallies: @tallies,
    closure: @closure,
    query: Query { ..other.query, first_leads: @query.first_leads },
  })
}

spec fn Walk.is_candidate(self, candidate: Candidate) -> Bool {
  is_projection_of(@query.database, @pattern, candidate.projection)
    and candidate.projection.count == support(@query.database, @pattern)
    and meets_limits(@query.database, @query.options, @pattern)
    and meets_goals(@query.database, @pattern)
    and (@query.database.goals is none
      or (candidate.lead_count is some(count) and count == support(@query.database, @pattern[1..])))
}

spec fn Walk.has_its_check(self) -> Bool {
  if @closure is some(check) {
    @query.options.closed_only and check.is_valid(@query.database, @query.options)
  } else {
    not @query.options.closed_only
  }
}

spec fn Walk.has_goal_and_lead(self, waiting: Pending) -> Bool {
  if waiting.prefix_length > @pattern.size { return false }
  pattern = @pattern[..waiting.prefix_length] + [waiting.branch.event]
  starts_with_a_goal(@query.database, pattern)
    and has_allowed_lead(@query.database, pattern)
    and is_lead_of(@query.database, pattern, waiting.lead)
}

spec fn Pending.goes_before(self, other: Pending) -> Bool {
  @prefix_length > other.prefix_length
    or (@prefix_length == other.prefix_length and @branch.event < other.branch.event)
}

// Whether the walk has still to reach each wanted pattern that comes after the current one.
pub spec fn Walk.misses_nothing(self) -> Bool { @has_all_after(@pattern) }

spec fn Walk.has_all_after(self, start: [Event]) -> Bool {
  every other: AnyPattern {
    if @query.wants(other.events) and comes_before(start, other.events) { @is_ahead(other.events) }
  }
}

// Whether a pattern starts with one that's pending, and is as long as that one needs.
spec fn Walk.is_ahead(self, other: [Event]) -> Bool {
  any waiting in @pending { waiting.starts(@pattern, other) }
}

pub spec fn Pending.starts(self, current: [Event], other: [Event]) -> Bool {
  @prefix_length < other.size
    and @prefix_length + @needed < other.size
    and @prefix_length <= current.size
    and other[@prefix_length] == @branch.event
    and every i in 0..@prefix_length { current[i] == other[i] }
}
