// The depth-first walk over the frequent patterns. It keeps its own stack, so it can pause after
// any pattern, and a long pattern can't overflow the call stack.
import ./database { Branch, Database, Event, Tallies }
import ./projection { Projection }

// A frequent pattern that the walk has still to visit. It's the first `prefix_length` events of the
// walk's current pattern, and then the branch's event.
type Pending { prefix_length: Size, branch: Branch }

pub type Walk {
  database: Database,
  min_support: Int,
  tallies: Tallies,
  pending: List<Pending> = [],
  pub readonly pattern: List<Event> = [],
}

pub fn Walk.new(take database: Database, min_support: Int) -> Walk {
  whole = database.whole()
  var walk = Walk { tallies: Tallies.new(database), database, min_support }
  walk.schedule(walk.extensions(whole))
  walk
}

// Moves `pattern` on to the next frequent pattern, and returns its count.
pub fn Walk.advance(edit self) -> Size? {
  Pending { prefix_length, branch } = try @pending.pop()
  @pattern.truncate(prefix_length)
  @pattern.push(branch.event)
  @schedule(@extensions(branch.projection))
  branch.projection.count
}

// Returns the ways to add an event to the current pattern that leave it frequent.
fn Walk.extensions(edit self, projection: Projection) -> List<Branch> {
  @database.branches(projection.windows, @min_support, edit @tallies)
}

// Puts the current pattern's extensions on the stack, with the first one on top.
fn Walk.schedule(edit self, take extensions: List<Branch>) {
  while extensions.pop() is some(branch) {
    @pending.push(Pending { prefix_length: @pattern.size, branch })
  }
}
