// The depth-first walk over the frequent patterns. It keeps its own stack, so it can pause after
// any pattern, and a long pattern can't overflow the call stack.
import ./closure { ClosureCheck }
import ./database { Branch, Database, Event, Tallies }
import ./detour { without_detours }
import ./lemmas
import ./meaning { are_ascending, comes_before, is_projection_of, parts_at, support }
import ./options { Options }
import ./projection { Projection }

// A frequent pattern that the walk has still to visit. It's the first `prefix_length` events of the
// walk's current pattern, and then the branch's event.
type Pending { prefix_length: Size, branch: Branch }

pub type Walk {
  pub readonly database: Database,
  pub readonly options: Options,
  tallies: Tallies,
  // This is none unless only closed patterns are wanted.
  closure: ClosureCheck?,
  prunes_detours: Bool,
  pending: List<Pending> = [],
  pub readonly pattern: List<Event> = [],
}

pub fn Walk.new(take database: Database, options: Options) -> Walk {
  claim result.is_valid() and result.database == old database and result.options == options

  whole = database.whole()
  closure = if options.closed_only { some(ClosureCheck.new(database, options)) } else { none }

  // A pattern that's as long as the limit allows is closed, even if it has a detour.
  prunes_detours =
    options.closed_only and database.sequences.all(events => options.has_room_for(events.size))
  var walk = Walk { tallies: Tallies.new(database), closure, prunes_detours, database, options }
  walk.schedule(whole, walk.extensions(whole))
  walk
}

// Moves `pattern` on to the next one that qualifies, and returns its count.
pub fn Walk.advance(edit self) -> Size? {
  claim @database == old @database and @options == old @options
  claim if (old self).is_valid() { @is_valid() }
  claim if (old self).is_valid() and result is some(count) {
    count == support(@database, @pattern)
      and count >= @options.min_support
      and @options.min_length <= @pattern.size
      and if @options.max_length is some(limit) { @pattern.size <= limit } else { true }
  }

  // The walk only goes forward, so no pattern comes twice.
  claim if (old self).is_valid() and result is not none { comes_before(old @pattern, @pattern) }

  while @pending.pop() is some(Pending { prefix_length, branch }) {
    invariant if (old self).is_valid() {
      @is_valid() and (@pattern == old @pattern or comes_before(old @pattern, @pattern))
    }

    spec previous = @pattern
    @pattern.truncate(prefix_length)
    @pattern.push(branch.event)
    prove if (old self).is_valid() { comes_before(old @pattern, @pattern) } by {
      prove parts_at(previous, @pattern, prefix_length)
      lemmas.order_is_transitive(old @pattern, previous, @pattern)
    }

    extensions = @extensions(branch.projection)
    is_wanted = @qualifies(branch.projection, extensions)
    @schedule(branch.projection, extensions)
    if is_wanted { return branch.projection.count }
  }

  none
}

// Whether the current pattern, which is frequent and short enough, meets the other options too.
fn Walk.qualifies(edit self, projection: Projection, extensions: [Branch]) -> Bool {
  if @pattern.size < @options.min_length { return false }
  edit closure = @closure else return true

  // The extensions are at hand, and often save the search.
  if extensions.any(branch => branch.projection.count == projection.count) { return false }
  closure.is_closed(@database, @pattern, projection)
}

// Returns the ways to add an event to the current pattern that leave it frequent and short enough.
// It returns none of them if the pattern can never grow long enough.
fn Walk.extensions(edit self, projection: Projection) -> List<Branch> {
  claim identical(self, Walk { ..old self, tallies: @tallies })
  claim if (old @tallies).is_blank() { @tallies.is_blank() and are_ascending(result) }
  claim if (old @tallies).is_blank() and is_projection_of(@database, @pattern, projection) {
    every branch in result { @is_extension(@pattern.size, branch) }
  }

  if not @options.has_room_for(max(@pattern.size + 1, @options.min_length)) { return [] }

  missing = @options.min_length - @pattern.size
  if missing > 1 and @database.count_with_room(projection, missing) < @options.min_support {
    return []
  }

  branches = @database.branches(projection.windows, @options.min_support, edit @tallies)
  prove every branch in branches {
    if (old @tallies).is_blank() and is_projection_of(@database, @pattern, projection) {
      is_projection_of(@database, @pattern + [branch.event], branch.projection)
    }
  } by {
    lemmas.branch_is_projection(@database, @pattern, projection, branch)
  }

  branches
}

// Puts the current pattern's extensions on the stack, with the first one on top.
fn Walk.schedule(edit self, projection: Projection, take extensions: List<Branch>) {
  spec is_ready = (old self).is_valid()
    and (every waiting in old @pending { waiting.prefix_length < old @pattern.size })
    and are_ascending(old extensions)
    and every branch in old extensions { (old self).is_extension(old @pattern.size, branch) }
  claim identical(self, Walk { ..old self, pending: @pending })
  claim if is_ready { @is_valid() }

  if @prunes_detours {
    extensions = without_detours(@database, projection, extensions)
  }

  while extensions.pop() is some(branch) {
    invariant if is_ready {
      @is_valid() and are_ascending(extensions) and every next in extensions {
        @is_extension(@pattern.size, next) and every waiting in @pending {
          waiting.prefix_length < @pattern.size or next.event < waiting.branch.event
        }
      }
    }

    @pending.push(Pending { prefix_length: @pattern.size, branch })
  }
}

// Each pending branch is right for the pattern that it will make, which comes after the current one
// and after those above it on the stack. So visiting one never changes the prefix of another.
pub spec fn Walk.is_valid(self) -> Bool {
  @tallies.is_blank()
    and (every waiting in @pending { @is_extension(waiting.prefix_length, waiting.branch) })
    and (every waiting in @pending {
      waiting.prefix_length >= @pattern.size
        or @pattern[waiting.prefix_length] < waiting.branch.event
    })
    and every j in 0..@pending.size {
      every i in 0..j { @pending[j].goes_before(@pending[i]) }
    }
}

spec fn Pending.goes_before(self, other: Pending) -> Bool {
  @prefix_length > other.prefix_length
    or (@prefix_length == other.prefix_length and @branch.event < other.branch.event)
}

// Whether a branch is right for a prefix of the current pattern, frequent and short enough.
spec fn Walk.is_extension(self, prefix_length: Int, branch: Branch) -> Bool {
  if @options.max_length is some(limit) and prefix_length >= limit { return false }
  0 <= prefix_length <= @pattern.size
    and branch.projection.count >= @options.min_support
    and is_projection_of(@database, @pattern[..prefix_length] + [branch.event], branch.projection)
}
