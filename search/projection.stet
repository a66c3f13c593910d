// A projection is all that the search remembers of where a pattern matched: the positions at which
// the pattern's next event could be.

// The positions start..end of one sequence. It's empty after a match of the sequence's last event.
pub data Window { sequence: Size, start: Size, end: Size }

// The windows are in order, and no two of them overlap or touch. Each sequence that contains the
// pattern has at least one, and `count` is the number of those sequences.
pub type Projection { pub readonly windows: List<Window> = [], pub readonly count: Size = 0 }

pub fn Projection.new() -> Projection { Projection {} }

// Adds a window, which mustn't start before the last one does.
pub fn Projection.add(edit self, window: Window) {
  spec is_in_order = (old self).is_valid() and (old self).can_add(window)

  claim if is_in_order { @is_valid() }

  // Merging loses no position, and makes none up.
  claim if is_in_order {
    every sequence: Size, position: Size {
      @covers(sequence, position)
        == ((old self).covers(sequence, position) or window.covers(sequence, position))
    }
  }

  claim every sequence: Size {
    @has_sequence(sequence) == ((old self).has_sequence(sequence) or sequence == window.sequence)
  }

  if edit @windows.last() is some(last) and last.sequence == window.sequence {
    if window.start <= last.end {
      last.end = max(last.end, window.end)
      return
    }
  } else {
    @count += 1
  }

  @windows.push(window)
}

// Returns the window that holds a position. There has to be one.
pub fn Projection.window_around(self, sequence: Size, position: Int) -> Window {
  @windows[@windows_before(sequence, position)]
}

// Whether any window holds a position.
pub fn Projection.reaches(self, sequence: Size, position: Int) -> Bool {
  window = @windows.get(@windows_before(sequence, position)) else return false
  window.sequence == sequence and window.start <= position
}

// Whether another projection has each of this one's sequences and positions.
pub fn Projection.is_within(self, other: Projection) -> Bool {
  claim if result { @lies_within(other) }

  @windows.all(window => other.holds(window))
}

fn Projection.holds(self, inner: Window) -> Bool {
  after = @windows.partition_point(
    window => (window.sequence, window.start) <= (inner.sequence, inner.start)
  )
  outer = @windows.get(after - 1) else return false
  outer.holds(inner)
}

fn Window.holds(self, inner: Window) -> Bool {
  @sequence == inner.sequence
    and (inner.start == inner.end or (@start <= inner.start and inner.end <= @end))
}

// Counts the windows that end before a position.
fn Projection.windows_before(self, sequence: Size, position: Int) -> Size {
  @windows.partition_point(window => (window.sequence, window.end) <= (sequence, position))
}

// The terms that claims use for windows and projections.

pub spec fn Window.covers(self, sequence: Int, position: Int) -> Bool {
  @sequence == sequence and @start <= position < @end
}

pub spec fn Projection.covers(self, sequence: Int, position: Int) -> Bool {
  any window in @windows { window.covers(sequence, position) }
}

pub spec fn Projection.has_sequence(self, sequence: Int) -> Bool {
  any window in @windows { window.sequence == sequence }
}

pub spec fn Projection.lies_within(self, other: Projection) -> Bool {
  every inner in @windows {
    any outer in other.windows { outer.holds(inner) }
  }
}

pub spec fn Projection.is_valid(self) -> Bool {
  are_in_order(@windows) and @count == sequence_count(@windows)
}

// The number of different sequences that the windows are in.
pub spec fn sequence_count(windows: [Window]) -> Int {
  last = windows.last() else return 0
  earlier = windows[..windows.size - 1]
  sequence_count(earlier) + Int(not any window in earlier { window.sequence == last.sequence })
}

pub spec fn are_in_order(windows: [Window]) -> Bool {
  (every window in windows { window.start <= window.end }) and every j in 0..windows.size {
    every i in 0..j {
      windows[i].sequence < windows[j].sequence
        or (windows[i].sequence == windows[j].sequence and windows[i].end < windows[j].start)
    }
  }
}

// Whether a window starts no earlier than any that's already there.
pub spec fn Projection.can_add(self, window: Window) -> Bool {
  window.start <= window.end and every earlier in @windows {
    earlier.sequence < window.sequence
      or (earlier.sequence == window.sequence and earlier.start <= window.start)
  }
}

pub spec fn Projection.is_empty(self) -> Bool { @windows.size == 0 and @count == 0 }
