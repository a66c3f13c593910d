fn counts(branches: [Branch]) -> List<(Event, Size)> {
  branches.map(branch => (branch.event, branch.projection.count))
}

test "an event gets a branch if enough sequences have it, and repeats don't count" {
  database = Database.new([[2, 1, 1, 1], [0, 2], [], [2, 0]], 3)
  var tallies = Tallies.new(database), meter = Meter.new()
  expect counts(database.branches(database.whole().windows, 2, edit tallies, edit meter))
    == [(0, 2), (2, 3)]
  expect tallies == Tallies.new(database)
}

test "a branch goes on from just after its event" {
  database = Database.new([[1, 0, 2, 0], [0, 1]], 3)
  var tallies = Tallies.new(database), meter = Meter.new()
  after_zero =
    database.branches(database.whole().windows, 2, edit tallies, edit meter)[0].projection.windows
  expect after_zero
    == [Window { sequence: 0, start: 2, end: 4 }, Window { sequence: 1, start: 1, end: 2 }]

  expect counts(database.branches(after_zero, 1, edit tallies, edit meter))
    == [(0, 1), (1, 1), (2, 1)]
}
