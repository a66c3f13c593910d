fn projection_of(windows: [(Size, Size, Size)]) -> Projection {
  var projection = Projection.new()
  for (sequence, start, end) in windows { projection.add(Window { sequence, start, end }) }
  projection
}

test "windows that overlap or touch are merged" {
  expect projection_of([(0, 1, 3), (0, 2, 4), (0, 4, 6)]) == projection_of([(0, 1, 6)])
  expect projection_of([(0, 1, 6), (0, 2, 4)]) == projection_of([(0, 1, 6)])
}

test "a sequence counts once, however many windows it has" {
  projection = projection_of([(0, 1, 2), (0, 3, 4), (2, 1, 2)])
  expect projection.windows.size == 3 and projection.count == 2
}

test "a match at the end of a sequence counts, though nothing can follow it" {
  expect projection_of([(0, 3, 3)]).count == 1
}

test "each position is found in its own window" {
  projection = projection_of([(0, 1, 3), (0, 4, 6), (2, 0, 5)])
  expect projection.window_around(0, each(1, 2)) == projection.windows[0]
  expect projection.window_around(0, each(4, 5)) == projection.windows[1]
  expect projection.window_around(2, 0) == projection.windows[2]
}

test "a projection reaches just the positions inside its windows" {
  projection = projection_of([(0, 1, 3), (0, 4, 6), (1, 2, 2), (3, 0, 2)])
  (sequence, position) = (each(0..5), each(0..7))
  expect projection.reaches(sequence, position)
    == [(0, 1), (0, 2), (0, 4), (0, 5), (3, 0), (3, 1)].has((sequence, position))
}

test "a projection is within one that has its positions and its sequences" {
  outer = projection_of([(0, 1, 3), (0, 4, 6), (2, 0, 5)])
  expect projection_of([(0, 2, 3), (0, 4, 6), (2, 7, 7)]).is_within(outer)
  expect not projection_of([each((0, 0, 2), (0, 2, 5), (0, 5, 7), (1, 2, 2))]).is_within(outer)
}
