// Where a depth-first walk over the frequent patterns has got to. It's a stack of our own, so that
// a walk can pause after any pattern, and a long pattern can't overflow the call stack.
import ./absorbing
import ./budget { Meter }
import ./database { Branch, Event, Tallies }
import ./leads { are_leads_of, has_confidence, is_lead_of, leads_of }
import ./meaning {
  AnyPattern, are_ascending, comes_before, grows_into, has_allowed_lead, is_closed,
  is_confident_route, is_projection_of, meets_goals, meets_limits, starts_with_a_goal, support,
}
import ./projection { Projection }
import ./query { Query }
import ./shortcuts { leaves_nothing_out }
import ./subsequences

// A frequent pattern that's still to be visited. It's the first `prefix_length` events of the
// current pattern, and then the branch's event. It's only worth a visit if it can grow by `needed`
// more. If it's a route, `lead` is its lead's projection. It `is_rarer` if it's in fewer sequences
// than its prefix.
pub data Pending {
  prefix_length: Size,
  branch: Branch,
  needed: Int,
  lead: Projection?,
  is_rarer: Bool,
}

// A pattern that's wanted if it passes the closed filter. Only a route has a `lead_count`.
pub data Candidate { projection: Projection, lead_count: Size? }

pub type Stack {
  // The current pattern, which is the last that was visited.
  pub readonly pattern: List<Event> = [],
  pub readonly pending: List<Pending> = [],
}

// Returns a stack that has visited nothing. `whole` is the empty pattern's projection, and `firsts`
// are its extensions.
pub fn Stack.new(query: Query, whole: Projection, take firsts: List<Branch>) -> Stack {
  claim result.pattern.size == 0
  claim if are_ascending(old firsts)
      and query.are_extensions([], old firsts)
      and leaves_nothing_out(query, [], old firsts) {
    result.is_valid(query) and every other: AnyPattern {
      if query.wants(other.events) { result.is_ahead(other.events) }
    }
  }

  var stack = Stack {}
  stack.schedule(query, whole, firsts, [])
  stack
}

// Returns a stack that visits just the patterns which start with one event.
pub fn Stack.of(take first: Pending) -> Stack { Stack { pending: [first] } }

pub fn Stack.into_pending(take self) -> List<Pending> { take @pending }

// Takes the top pattern off the stack. If that's worth a visit, it becomes the current one, and its
// extensions take its place. Returns it if only the closed filter could still rule it out.
pub fn Stack.step(edit self, query: Query, edit tallies: Tallies, edit meter: Meter) -> Candidate? {
  spec is_ready = query.is_valid() and (old tallies).is_blank() and (old self).is_valid(query)
  claim if is_ready { tallies.is_blank() and @is_valid(query) }
  claim if is_ready {
    comes_before(old @pattern, @pattern) or (result is none and @pattern == old @pattern)
  }

  claim if is_ready and result is some(candidate) { candidate.is_right(query, @pattern) }

  // It passes over nothing that's wanted.
  claim every other: AnyPattern {
    if is_ready and query.wants(other.events) and (old self).is_ahead(other.events) {
      @is_ahead(other.events) or (result is not none and @pattern == other.events)
    }
  }

  next = try @pending.pop()
  if not shortcuts.is_worth_a_visit(query, @pattern, next, edit tallies, edit meter) { return none }

  Pending { prefix_length, branch, lead, .. } = take next
  @pattern.truncate(prefix_length)
  @pattern.push(branch.event)
  prove if is_ready {
    @is_valid(query) and is_projection_of(query.database, @pattern, branch.projection)
  }

  extensions = shortcuts.extensions(query, @pattern, branch.projection, edit tallies, edit meter)
  is_candidate = may_qualify(query, @pattern, branch.projection, lead, extensions)
  leads = leads_of(query, @pattern, extensions, lead, edit tallies, edit meter)
  @schedule(query, branch.projection, extensions, leads)
  prove every other: AnyPattern {
    if is_ready and query.wants(other.events) and (old self).is_ahead(other.events) {
      @pattern == other.events or @is_ahead(other.events)
    }
  }

  if is_candidate {
    Candidate { projection: branch.projection, lead_count: lead?.count }
  } else {
    none
  }
}

// Whether a pattern, which is frequent and short enough, meets the other options too, as far as its
// extensions show.
fn may_qualify(
  query: Query,
  pattern: [Event],
  projection: Projection,
  lead: Projection?,
  extensions: [Branch],
) -> Bool {
  spec is_ready = is_projection_of(query.database, pattern, projection)
    and is_lead_of(query.database, pattern, lead)
    and has_allowed_lead(query.database, pattern)
    and pattern.size > 0
    and query.are_extensions(pattern, extensions)
  claim if is_ready and result {
    pattern.size >= query.options.min_length and is_confident_route(query.database, pattern)
  }

  claim if is_ready and query.wants(pattern) { result }

  Query { database, options, .. } = query
  if pattern.size < options.min_length { return false }
  if database.goals is not none and pattern.size < 2 { return false }
  if lead is some(found) and not has_confidence(database, projection.count, found.count) {
    return false
  }

  prove every branch in extensions {
    if is_ready and branch.projection.count == projection.count {
      not is_closed(database, options, pattern)
    }
  } by {
    absorbing.extension_absorbs(database, options, pattern, branch.event)
  }

  // The extensions are at hand, and often save the closure check's search.
  not options.closed_only
    or not extensions.any(branch => branch.projection.count == projection.count)
}

// Puts the current pattern's extensions on the stack, with the first one on top.
fn Stack.schedule(
  edit self,
  query: Query,
  projection: Projection,
  take extensions: List<Branch>,
  take leads: List<Branch>,
) {
  spec is_ready = (old self).is_valid(query)
    and (every waiting in old @pending { waiting.prefix_length < old @pattern.size })
    and (old @pattern.size == 0 or starts_with_a_goal(query.database, old @pattern))
    and has_allowed_lead(query.database, old @pattern)
    and are_leads_of(query.database, old @pattern, old extensions, old leads)
    and are_ascending(old extensions)
    and query.are_extensions(old @pattern, old extensions)
  claim @pattern == old @pattern and (old @pending).is_prefix_of(@pending)
  claim if is_ready { @is_valid(query) }
  claim if is_ready and leaves_nothing_out(query, @pattern, old extensions) {
    every other: AnyPattern {
      if query.wants(other.events) and grows_into(@pattern, other.events) {
        @is_ahead(other.events)
      }
    }
  }

  needs = shortcuts.needs_of(query, @pattern, projection, extensions, leads)
  spec all = extensions
  while extensions.pop() is some(branch) {
    invariant extensions.is_prefix_of(all) and every i in extensions.size..all.size {
      if needs[i] is some(needed) {
        any waiting in @pending {
          waiting.prefix_length == @pattern.size
            and waiting.branch.event == all[i].event
            and waiting.needed == needed
        }
      }
    }

    invariant if is_ready { are_leads_of(query.database, @pattern, extensions, leads) }
    invariant if is_ready {
      @is_valid(query) and are_ascending(extensions) and every next in extensions {
        query.is_extension(@pattern, @pattern.size, next) and every waiting in @pending {
          waiting.prefix_length < @pattern.size or next.event < waiting.branch.event
        }
      }
    }

    lead = leads.pop()?.projection
    needed = needs[extensions.size] else continue

    is_rarer = branch.projection.count < projection.count
    @pending.push(Pending { prefix_length: @pattern.size, branch, needed, lead, is_rarer })
  }
}

// Each pending branch is right for the pattern that it will make, which comes after the current one
// and after those above it on the stack. So visiting one never changes the prefix of another.
pub spec fn Stack.is_valid(self, query: Query) -> Bool {
  (every waiting in @pending { waiting.has_goal_and_lead(query, @pattern) })
    and (every waiting in @pending {
      query.is_extension(@pattern, waiting.prefix_length, waiting.branch)
    })
    and (every waiting in @pending {
      waiting.prefix_length >= @pattern.size
        or @pattern[waiting.prefix_length] < waiting.branch.event
    })
    and every j in 0..@pending.size {
      every i in 0..j { @pending[j].goes_before(@pending[i]) }
    }
}

// Whether a pattern starts with one that's pending, and is as long as that one needs.
pub spec fn Stack.is_ahead(self, other: [Event]) -> Bool {
  any waiting in @pending { waiting.starts(@pattern, other) }
}

pub spec fn Pending.starts(self, current: [Event], other: [Event]) -> Bool {
  @prefix_length < other.size
    and @prefix_length + @needed < other.size
    and @prefix_length <= current.size
    and other[@prefix_length] == @branch.event
    and every i in 0..@prefix_length { current[i] == other[i] }
}

// Whether a pending pattern has one event, and is right for a stack that has visited nothing.
pub spec fn Pending.is_first(self, query: Query) -> Bool {
  @prefix_length == 0
    and @lead is none
    and @branch.projection.count >= query.options.min_support
    and starts_with_a_goal(query.database, [@branch.event])
    and is_projection_of(query.database, [@branch.event], @branch.projection)
}

spec fn Pending.has_goal_and_lead(self, query: Query, current: [Event]) -> Bool {
  if @prefix_length > current.size { return false }
  pattern = current[..@prefix_length] + [@branch.event]
  starts_with_a_goal(query.database, pattern)
    and has_allowed_lead(query.database, pattern)
    and is_lead_of(query.database, pattern, @lead)
}

spec fn Pending.goes_before(self, other: Pending) -> Bool {
  @prefix_length > other.prefix_length
    or (@prefix_length == other.prefix_length and @branch.event < other.branch.event)
}

pub spec fn Candidate.is_right(self, query: Query, pattern: [Event]) -> Bool {
  database = query.database
  is_projection_of(database, pattern, @projection)
    and @projection.count == support(database, pattern)
    and meets_limits(database, query.options, pattern)
    and meets_goals(database, pattern)
    and (database.goals is none
      or (@lead_count is some(count) and count == support(database, pattern[1..])))
}
