// The depth-first walk over the frequent patterns. It keeps its own stack, so it can pause after
// any pattern, and a long pattern can't overflow the call stack.
import ./database { Branch, Database, Event, Tallies }
import ./options { Options }
import ./projection { Projection }

// A frequent pattern that the walk has still to visit. It's the first `prefix_length` events of the
// walk's current pattern, and then the branch's event.
type Pending { prefix_length: Size, branch: Branch }

pub type Walk {
  database: Database,
  options: Options,
  tallies: Tallies,
  pending: List<Pending> = [],
  pub readonly pattern: List<Event> = [],
}

pub fn Walk.new(take database: Database, options: Options) -> Walk {
  whole = database.whole()
  var walk = Walk { tallies: Tallies.new(database), database, options }
  walk.schedule(walk.extensions(whole))
  walk
}

// Moves `pattern` on to the next one that qualifies, and returns its count.
pub fn Walk.advance(edit self) -> Size? {
  while @pending.pop() is some(Pending { prefix_length, branch }) {
    @pattern.truncate(prefix_length)
    @pattern.push(branch.event)
    @schedule(@extensions(branch.projection))
    if @pattern.size >= @options.min_length { return branch.projection.count }
  }

  none
}

// Returns the ways to add an event to the current pattern that leave it frequent and short enough.
fn Walk.extensions(edit self, projection: Projection) -> List<Branch> {
  if not @options.has_room_for(@pattern.size + 1) { return [] }
  @database.branches(projection.windows, @options.min_support, edit @tallies)
}

// Puts the current pattern's extensions on the stack, with the first one on top.
fn Walk.schedule(edit self, take extensions: List<Branch>) {
  while extensions.pop() is some(branch) {
    @pending.push(Pending { prefix_length: @pattern.size, branch })
  }
}
