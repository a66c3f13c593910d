// A projection is all that the search remembers of where a pattern matched: the positions at which
// the pattern's next event could be.

// The positions start..end of one sequence. It's empty after a match of the sequence's last event.
pub data Window { sequence: Size, start: Size, end: Size }

// The windows are in order, and no two of them overlap or touch. Each sequence that contains the
// pattern has at least one, and `count` is the number of those sequences.
pub type Projection { pub readonly windows: List<Window> = [], pub readonly count: Size = 0 }

pub fn Projection.new() -> Projection { Projection {} }

// Adds a window, which mustn't start before the last one does.
pub fn Projection.add(edit self, window: Window) {
  if edit @windows.last() is some(last) and last.sequence == window.sequence {
    if window.start <= last.end {
      last.end = max(last.end, window.end)
      return
    }
  } else {
    @count += 1
  }

  @windows.push(window)
}

// Returns the window that holds a position. There has to be one.
pub fn Projection.window_around(self, sequence: Size, position: Int) -> Window {
  @windows[
    @windows.partition_point(window => (window.sequence, window.end) <= (sequence, position))
  ]
}
