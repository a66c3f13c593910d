// The depth-first walk over the frequent patterns. It keeps its own stack, so it can pause after
// any pattern, and a long pattern can't overflow the call stack.
part survey

import ./budget { Meter, SurveyBudget }
import ./catalog { Catalog, Entry, are_entries, has_entry, is_left_out }
import ./closure { ClosureCheck }
import ./database { Branch, Database, Event, Tallies }
import ./detour { branch_for, detour_needs }
import ./growth { can_grow, has_growth }
import ./leads { are_leads_of, has_confidence, is_lead_of }
import ./lemmas
import ./meaning {
  AnyPattern, are_ascending, comes_before, continues, event_support, has_allowed_lead, is_barred,
  is_closed, is_projection_of, is_wanted, is_confident_route, meets_goals, meets_limits, parts_at,
  starts_with_a_goal, support,
}
import ./omission { has_omission, next_in_all }
import ./options { Options }
import ./projection { Projection }
import ./subsequences
import ./suffixes
import ./tails { UsableCounts, are_right, support_with_tail, tails_are_short }

// A frequent pattern that the walk has still to visit. It's the first `prefix_length` events of the
// walk's current pattern, and then the branch's event. It's only worth a visit if it can grow by
// `needed` more. If it's a route, `lead` is its lead's projection. It `is_rarer` if it's in fewer
// sequences than its prefix.
type Pending { prefix_length: Size, branch: Branch, needed: Int, lead: Projection?, is_rarer: Bool }

// A pattern that's wanted if it passes the closed filter.
type Candidate { projection: Projection, lead_count: Size? }

// Only a route has a `lead_count`.
pub data Counts { count: Size, lead_count: Size? }

pub type Walk {
  pub readonly database: Database,
  pub readonly options: Options,
  tallies: Tallies,
  usable: UsableCounts?,
  // This is none unless only closed patterns are wanted.
  closure: ClosureCheck?,
  // For routes, the branch of each frequent event. Every goal's leads start with one of these.
  first_leads: List<Branch> = [],
  pending: List<Pending> = [],
  pub readonly pattern: List<Event> = [],
}

pub fn Walk.new(take database: Database, options: Options) -> Walk {
  claim result.is_valid() and result.database == old database and result.options == options
  claim result.pattern.size == 0 and result.misses_nothing()

  closure = if options.closed_only { some(ClosureCheck.new(database, options)) } else { none }
  var tallies = Tallies.new(database), meter = Meter.new()

  // Only these options ever need a pattern to grow by more than one event.
  usable = if options.min_length > 2 or (options.closed_only and options.max_length is not none) {
    some(
      UsableCounts.after(database, database.whole(), options.min_support, edit tallies, edit meter)
    )
  } else {
    none
  }

  var walk = Walk { tallies, usable, closure, database, options }
  walk.start(edit meter)
  walk
}

// Puts the patterns of one event on an empty stack.
fn Walk.start(edit self, edit meter: Meter) {
  claim identical(self, Walk {
    ..old self,
    tallies: @tallies,
    first_leads: @first_leads,
    pending: @pending,
  })

  claim if (old self).is_valid() and @pattern.size == 0 and old @pending.size == 0 {
    @is_valid() and every other: AnyPattern {
      if is_wanted(@database, @options, other.events) { @is_ahead(other.events) }
    }
  }

  whole = @database.whole()
  extensions = @extensions(whole, edit meter)
  if @database.goals is not none { @first_leads = extensions }
  @schedule(whole, extensions, [])
}

// Moves `pattern` on to the next one that qualifies, and returns its counts.
pub fn Walk.advance(edit self) -> Counts? {
  claim @database == old @database and @options == old @options
  claim if (old self).is_valid() { @is_valid() }
  claim if (old self).is_valid() and result is some(Counts { count, .. }) {
    count == support(@database, @pattern)
      and count >= @options.min_support
      and (not @options.closed_only or is_closed(@database, @options, @pattern))
      and @options.min_length <= @pattern.size
      and if @options.max_length is some(limit) { @pattern.size <= limit } else { true }
  }

  claim if (old self).is_valid() and result is some(counts) {
    meets_goals(@database, @pattern)
      and (@database.goals is none
        or (counts.lead_count is some(count) and count == support(@database, @pattern[1..])))
  }

  // The walk only goes forward, so no pattern comes twice.
  claim if (old self).is_valid() and result is not none { comes_before(old @pattern, @pattern) }

  // It passes over nothing that's wanted, and doesn't end until there's nothing left.
  spec is_ready = (old self).is_valid() and (old self).misses_nothing()
  claim if is_ready { @misses_nothing() }
  claim if is_ready {
    every other: AnyPattern {
      if is_wanted(@database, @options, other.events) and comes_before(old @pattern, other.events) {
        result is not none and (@pattern == other.events or comes_before(@pattern, other.events))
      }
    }
  }

  var meter = Meter.new()
  while not @pending.is_empty() {
    invariant if is_ready { @has_all_after(old @pattern) }
    invariant if (old self).is_valid() {
      @is_valid() and (@pattern == old @pattern or comes_before(old @pattern, @pattern))
    }

    Candidate { projection, lead_count } = @step(edit meter) else continue
    if @passes_filter(projection) { return Counts { count: projection.count, lead_count } }
  }

  none
}

// Takes the top pattern off the stack. If that's worth a visit, it becomes the current one, and its
// extensions take its place. Returns it if only the closure check could still rule it out.
fn Walk.step(edit self, edit meter: Meter) -> Candidate? {
  claim identical(self, Walk {
    ..old self,
    tallies: @tallies,
    pending: @pending,
    pattern: @pattern,
  })

  claim if (old self).is_valid() {
    @is_valid()
      and (comes_before(old @pattern, @pattern) or (result is none and @pattern == old @pattern))
  }

  claim if (old self).is_valid() and result is some(candidate) { @is_candidate(candidate) }

  // It passes over nothing that's wanted.
  claim every other: AnyPattern {
    if (old self).is_valid()
        and is_wanted(@database, @options, other.events)
        and (old self).is_ahead(other.events) {
      @is_ahead(other.events) or (result is not none and @pattern == other.events)
    }
  }

  next = try @pending.pop()
  if not @is_worth_a_visit(next, edit meter) { return none }

  Pending { prefix_length, branch, lead, .. } = take next
  @pattern.truncate(prefix_length)
  @pattern.push(branch.event)
  prove if (old self).is_valid() { parts_at(old @pattern, @pattern, prefix_length) }
  prove if (old self).is_valid() {
    @is_valid() and is_projection_of(@database, @pattern, branch.projection)
  }

  extensions = @extensions(branch.projection, edit meter)
  may_qualify = @may_qualify(branch.projection, lead, extensions)
  leads = @leads_of(extensions, lead, edit meter)
  @schedule(branch.projection, extensions, leads)
  prove every other: AnyPattern {
    if (old self).is_valid()
        and is_wanted(@database, @options, other.events)
        and (old self).is_ahead(other.events) {
      @pattern == other.events or @is_ahead(other.events)
    }
  }

  if may_qualify {
    Candidate { projection: branch.projection, lead_count: lead?.count }
  } else {
    none
  }
}

// Returns false if no wanted pattern can start with a pending one.
fn Walk.is_worth_a_visit(edit self, next: Pending, edit meter: Meter) -> Bool {
  spec is_ready = (old @tallies).is_blank()
    and (old self).has_its_counts()
    and (old self).is_extension(next.prefix_length, next.branch)
  claim identical(self, Walk { ..old self, tallies: @tallies })
  claim if is_ready { @tallies.is_blank() }
  claim every other: AnyPattern {
    if is_ready
        and is_wanted(@database, @options, other.events)
        and next.starts(@pattern, other.events) {
      result
    }
  }

  at_least = @need_of(next, edit meter) else return false
  prove every other: AnyPattern {
    if is_ready
        and at_least > 0
        and is_wanted(@database, @options, other.events)
        and next.starts(@pattern, other.events) {
      has_growth(@database, next.branch.projection.windows, at_least, @options.min_support)
    }
  } by {
    growth.growth_is_a_pattern(
      @database,
      @pattern[..next.prefix_length] + [next.branch.event],
      next.branch.projection,
      other.events,
      at_least,
      @options.min_support,
    )
  }

  can_grow(
    @database,
    next.branch.projection,
    at_least,
    @options.min_support,
    edit @tallies,
    edit meter,
    @usable,
  )
}

// Returns how many events have to be able to follow a pending pattern for it to be worth a visit,
// or none if it's never worth one.
fn Walk.need_of(edit self, next: Pending, edit meter: Meter) -> Int? {
  spec is_ready =
    (old @tallies).is_blank() and (old self).is_extension(next.prefix_length, next.branch)
  claim identical(self, Walk { ..old self, tallies: @tallies })
  claim if is_ready { @tallies.is_blank() }
  claim every other: AnyPattern {
    if is_ready
        and is_wanted(@database, @options, other.events)
        and next.starts(@pattern, other.events) {
      result is some(need) and next.prefix_length + need < other.events.size
    }
  } by {
    omission.omission_absorbs(@database, @options, other.events)
  }

  Pending { prefix_length, branch, needed, is_rarer, .. } = next
  missing = @options.min_length - prefix_length - 1

  // If it lacks just one event for `min_length`, it's quicker to visit it than to ask whether it
  // can grow. So it is if the walk is going straight on, since asking at each step would take time
  // in the square of the length. But it takes no search to rule out one whose tails are short.
  is_worth_asking = missing > 1 and prefix_length < @pattern.size
  at_least = if is_worth_asking
      or tails_are_short(@database, branch.projection, missing, @options.min_support, @usable) {
    max(needed, missing)
  } else {
    needed
  }

  // It's mostly by losing the sequences that lacked an event that a pattern gains an omission.
  most = @options.room_after(prefix_length + 1)
  if not @options.closed_only or not is_rarer or most == 0 { return at_least }

  pattern = @pattern[..prefix_length] + [branch.event]
  if not has_omission(@database, pattern, branch.projection, edit @tallies, edit meter) {
    return at_least
  }

  max(at_least, try most)
}

// Whether the current pattern, which is frequent and short enough, meets the other options too, as
// far as its extensions show.
fn Walk.may_qualify(self, projection: Projection, lead: Projection?, extensions: [Branch]) -> Bool {
  spec is_ready = is_projection_of(@database, @pattern, projection)
    and is_lead_of(@database, @pattern, lead)
    and has_allowed_lead(@database, @pattern)
    and @pattern.size > 0
    and every branch in extensions { @is_extension(@pattern.size, branch) }
  claim if is_ready and result {
    @pattern.size >= @options.min_length and is_confident_route(@database, @pattern)
  }

  claim if is_ready and is_wanted(@database, @options, @pattern) { result }

  if @pattern.size < @options.min_length { return false }
  if @database.goals is not none and @pattern.size < 2 { return false }
  if lead is some(found) and not has_confidence(@database, projection.count, found.count) {
    return false
  }

  prove every branch in extensions {
    if is_ready and branch.projection.count == projection.count {
      not is_closed(@database, @options, @pattern)
    }
  } by {
    subsequences.extension_absorbs(@database, @options, @pattern, branch.event)
  }

  // The extensions are at hand, and often save the closure check's search.
  not @options.closed_only
    or not extensions.any(branch => branch.projection.count == projection.count)
}

// Whether the current pattern is closed, or doesn't have to be.
fn Walk.passes_filter(edit self, projection: Projection) -> Bool {
  spec is_ready = (old self).is_valid()
    and is_projection_of(old @database, old @pattern, projection)
    and meets_limits(old @database, old @options, old @pattern)
    and meets_goals(old @database, old @pattern)
  claim @is_where(old self)
  claim if is_ready {
    @is_valid() and result == is_wanted(@database, @options, @pattern)
  }

  if @closure?.budget.reads_for_catalog() is some(max_reads) {
    catalog = @survey(max_reads)
    if edit @closure is some(closure) { closure.use_catalog(catalog) }
  }

  edit closure = @closure else return true
  closure.is_closed(@database, @pattern, projection)
}

// Returns the branch that each longer closed pattern has to take, if the very next events show
// that. Otherwise each step along a run would read all that follows the run.
fn Walk.only_extension(self, projection: Projection) -> Branch? {
  spec is_ready = @has_its_counts() and is_projection_of(@database, @pattern, projection)
  claim if is_ready and result is some(branch) {
    is_projection_of(@database, @pattern + [branch.event], branch.projection)
      and branch.projection.count >= projection.count
      and leaves_nothing_out(@database, @options, @pattern, [branch])
  }

  if not @options.closed_only or @pattern.is_empty() { return none }

  event = try next_in_all(@database, projection)

  // A pattern that reaches the length limit is closed, whatever it leaves out.
  if @options.room_after(@pattern.size) is some(most)
      and not tails_are_short(@database, projection, most, @options.min_support, @usable) {
    return none
  }

  prove every other: AnyPattern {
    if is_ready
        and is_wanted(@database, @options, other.events)
        and @pattern.is_prefix_of(other.events)
        and @pattern.size < other.events.size {
      other.events[@pattern.size] == event
    }
  } by {
    omission.wanted_takes_next(@database, @options, @pattern, projection, event, other.events)
  }

  branch = @database.follow(projection, event)
  proof if is_ready {
    lemmas.branch_is_projection(@database, @pattern, projection, branch)
    omission.next_keeps_count(@database, @pattern, projection, branch)
  }

  branch
}

// Returns the ways to add an event to the current pattern that leave it frequent and short enough,
// and put no barred event in a lead. It returns none of them if the pattern can never grow long
// enough, and just one if no other leads to a closed pattern that's wanted.
fn Walk.extensions(edit self, projection: Projection, edit meter: Meter) -> List<Branch> {
  claim identical(self, Walk { ..old self, tallies: @tallies })
  claim if (old @tallies).is_blank() { @tallies.is_blank() and are_ascending(result) }
  claim if (old @tallies).is_blank()
      and @has_its_counts()
      and is_projection_of(@database, @pattern, projection)
      and (@pattern.size == 0 or projection.count >= @options.min_support) {
    (every branch in result { @is_extension(@pattern.size, branch) })
      and leaves_nothing_out(@database, @options, @pattern, result)
  }

  prove every other: AnyPattern {
    if is_projection_of(@database, @pattern, projection)
        and meets_limits(@database, @options, other.events)
        and @pattern.is_prefix_of(other.events)
        and @pattern.size < other.events.size {
      event_support(@database, projection.windows, other.events[@pattern.size])
          >= @options.min_support
        and support_with_tail(
          @database,
          projection.windows,
          @options.min_length - @pattern.size,
          none,
        ) >= @options.min_support
    }
  } by {
    suffixes.longer_is_rarer(@database, @pattern, projection, other.events)
    tails.longer_needs_tails(
      @database,
      @pattern,
      projection,
      other.events,
      @options.min_length - @pattern.size,
    )
  }

  if not @options.has_room_for(max(@pattern.size + 1, @options.min_length)) { return [] }

  missing = @options.min_length - @pattern.size
  if missing > 1 and tails_are_short(@database, projection, missing, @options.min_support) {
    return []
  }

  if @only_extension(projection) is some(only) { return [only] }

  is_first = @pattern.is_empty()
  branches = @database.branches(
    projection.windows,
    @options.min_support,
    edit @tallies,
    edit meter,
    is_first,
  )
  prove every branch in branches {
    if (old @tallies).is_blank() and is_projection_of(@database, @pattern, projection) {
      is_projection_of(@database, @pattern + [branch.event], branch.projection)
    }
  } by {
    lemmas.branch_is_projection(@database, @pattern, projection, branch)
  }

  branches
}

// Returns the lead of each of the current pattern's extensions, if they're routes. `lead` is the
// current pattern's.
fn Walk.leads_of(
  edit self,
  extensions: [Branch],
  lead: Projection?,
  edit meter: Meter,
) -> List<Branch> {
  claim identical(self, Walk { ..old self, tallies: @tallies })
  claim if (old @tallies).is_blank() { @tallies.is_blank() }
  claim if (old @tallies).is_blank()
      and @has_first_leads()
      and are_ascending(extensions)
      and @pattern.size > 0
      and is_lead_of(@database, @pattern, lead) {
    are_leads_of(@database, @pattern, extensions, result)
  }

  if @database.goals is none { return [] }

  events = extensions.map(branch => branch.event)
  if lead is some(shorter) {
    // Without a gap limit, following one event stops at its first match.
    leads: List<Branch> = if events is [event] and @database.max_gap is none {
      [@database.follow(shorter, event)]
    } else {
      @database.branches_of(shorter.windows, events, edit @tallies, edit meter)
    }

    prove every longer in leads {
      if is_lead_of(@database, @pattern, lead) and continues(@database, shorter.windows, longer) {
        is_projection_of(@database, @pattern[1..] + [longer.event], longer.projection)
      }
    } by {
      lemmas.branch_is_projection(@database, @pattern[1..], shorter, longer)
    }

    return leads
  }

  firsts = events.map(
    event => copy branch_for(@first_leads, event) else panic("a route's events are frequent")
  )

  meter.add_reads(firsts.sum(first => first.projection.windows.size))
  firsts
}

// Puts the current pattern's extensions on the stack, with the first one on top.
fn Walk.schedule(
  edit self,
  projection: Projection,
  take extensions: List<Branch>,
  take leads: List<Branch>,
) {
  spec is_ready = (old self).is_valid()
    and (every waiting in old @pending { waiting.prefix_length < old @pattern.size })
    and (old @pattern.size == 0 or starts_with_a_goal(old @database, old @pattern))
    and has_allowed_lead(old @database, old @pattern)
    and are_leads_of(old @database, old @pattern, old extensions, old leads)
    and are_ascending(old extensions)
    and every branch in old extensions { (old self).is_extension(old @pattern.size, branch) }
  claim identical(self, Walk { ..old self, pending: @pending })
  claim if is_ready { @is_valid() }
  claim (old @pending).is_prefix_of(@pending)
  claim if is_ready and leaves_nothing_out(@database, @options, @pattern, old extensions) {
    every other: AnyPattern {
      if is_wanted(@database, @options, other.events)
          and @pattern.is_prefix_of(other.events)
          and @pattern.size < other.events.size {
        @is_ahead(other.events)
      }
    }
  }

  room = @options.room_after(@pattern.size + 1)
  needs = if @pattern.is_empty() and @database.goals is some(goals) {
    // There are no detours here, since one would make a route to another goal.
    extensions.map(branch => if goals.is_goal[branch.event] { some(0) } else { none })
  } else if @options.closed_only {
    detour_needs(
      @database, projection, extensions, leads, room, @options.min_support, @pattern.size,
    )
  } else {
    List.filled(extensions.size, some(0))
  }

  spec all = extensions
  prove every other: AnyPattern {
    every i, branch in all {
      if is_ready
          and is_wanted(@database, @options, other.events)
          and @pattern.is_prefix_of(other.events)
          and @pattern.size < other.events.size
          and other.events[@pattern.size] == branch.event {
        needs[i] is some(needed) and @pattern.size + needed < other.events.size
      }
    }
  } by {
    if @options.closed_only and (@database.goals is none or @pattern.size > 0) {
      detour.wanted_meets_need(
        @database,
        @options,
        @pattern,
        all,
        leads,
        branch,
        needs[i],
        room,
        other.events,
      )
    }
  }

  while extensions.pop() is some(branch) {
    invariant extensions.is_prefix_of(all) and every i in extensions.size..all.size {
      if needs[i] is some(needed) {
        any waiting in @pending {
          waiting.prefix_length == @pattern.size
            and waiting.branch.event == all[i].event
            and waiting.needed == needed
        }
      }
    }

    invariant if is_ready { are_leads_of(@database, @pattern, extensions, leads) }
    invariant if is_ready {
      @is_valid() and are_ascending(extensions) and every next in extensions {
        @is_extension(@pattern.size, next) and every waiting in @pending {
          waiting.prefix_length < @pattern.size or next.event < waiting.branch.event
        }
      }
    }

    lead = leads.pop()?.projection
    needed = needs[extensions.size] else continue

    is_rarer = branch.projection.count < projection.count
    @pending.push(Pending { prefix_length: @pattern.size, branch, needed, lead, is_rarer })
  }
}

// Each pending branch is right for the pattern that it will make, which comes after the current one
// and after those above it on the stack. So visiting one never changes the prefix of another.
pub spec fn Walk.is_valid(self) -> Bool {
  @tallies.is_blank()
    and @has_its_counts()
    and @has_its_check()
    and @has_first_leads()
    and (every waiting in @pending { @has_goal_and_lead(waiting) })
    and (every waiting in @pending { @is_extension(waiting.prefix_length, waiting.branch) })
    and (every waiting in @pending {
      waiting.prefix_length >= @pattern.size
        or @pattern[waiting.prefix_length] < waiting.branch.event
    })
    and every j in 0..@pending.size {
      every i in 0..j { @pending[j].goes_before(@pending[i]) }
    }
}

spec fn Walk.has_its_counts(self) -> Bool { are_right(@database, @usable, @options.min_support) }

// Whether two walks have the same search, and have got to the same place in it.
spec fn Walk.is_where(self, other: Walk) -> Bool {
  identical(self, Walk { ..other, tallies: @tallies, closure: @closure, first_leads: @first_leads })
}

spec fn Walk.is_candidate(self, candidate: Candidate) -> Bool {
  is_projection_of(@database, @pattern, candidate.projection)
    and candidate.projection.count == support(@database, @pattern)
    and meets_limits(@database, @options, @pattern)
    and meets_goals(@database, @pattern)
    and (@database.goals is none
      or (candidate.lead_count is some(count) and count == support(@database, @pattern[1..])))
}

spec fn Walk.has_its_check(self) -> Bool {
  if @closure is some(check) {
    @options.closed_only and check.is_valid(@database, @options)
  } else {
    not @options.closed_only
  }
}

spec fn Walk.has_first_leads(self) -> Bool {
  every lead in @first_leads { is_projection_of(@database, [lead.event], lead.projection) }
}

spec fn Walk.has_goal_and_lead(self, waiting: Pending) -> Bool {
  if waiting.prefix_length > @pattern.size { return false }
  pattern = @pattern[..waiting.prefix_length] + [waiting.branch.event]
  starts_with_a_goal(@database, pattern)
    and has_allowed_lead(@database, pattern)
    and is_lead_of(@database, pattern, waiting.lead)
}

spec fn Pending.goes_before(self, other: Pending) -> Bool {
  @prefix_length > other.prefix_length
    or (@prefix_length == other.prefix_length and @branch.event < other.branch.event)
}

// Whether a branch is right for a prefix of the current pattern, frequent, short enough and not
// barred.
spec fn Walk.is_extension(self, prefix_length: Int, branch: Branch) -> Bool {
  if @options.max_length is some(limit) and prefix_length >= limit { return false }
  0 <= prefix_length <= @pattern.size
    and (prefix_length == 0 or not is_barred(@database, branch.event))
    and branch.projection.count >= @options.min_support
    and is_projection_of(@database, @pattern[..prefix_length] + [branch.event], branch.projection)
}

// Whether the walk has still to reach each wanted pattern that comes after the current one.
pub spec fn Walk.misses_nothing(self) -> Bool { @has_all_after(@pattern) }

spec fn Walk.has_all_after(self, start: [Event]) -> Bool {
  every other: AnyPattern {
    if is_wanted(@database, @options, other.events) and comes_before(start, other.events) {
      @is_ahead(other.events)
    }
  }
}

// Whether a pattern starts with one that's pending, and is as long as that one needs.
spec fn Walk.is_ahead(self, other: [Event]) -> Bool {
  any waiting in @pending { waiting.starts(@pattern, other) }
}

spec fn Pending.starts(self, current: [Event], other: [Event]) -> Bool {
  @prefix_length < other.size
    and @prefix_length + @needed < other.size
    and @prefix_length <= current.size
    and other[@prefix_length] == @branch.event
    and every i in 0..@prefix_length { current[i] == other[i] }
}

// Whether each pattern that grows from this one, and is wanted, goes by one of the branches.
spec fn leaves_nothing_out(
  database: Database,
  options: Options,
  pattern: [Event],
  branches: [Branch],
) -> Bool {
  every other: AnyPattern {
    if is_wanted(database, options, other.events)
        and pattern.is_prefix_of(other.events)
        and pattern.size < other.events.size {
      any branch in branches { branch.event == other.events[pattern.size] }
    }
  }
}
