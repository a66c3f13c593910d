// Only the events 0 and 1 are in both sequences.
fn padded() -> Database { Database.new([[0, 2, 2, 1], [3, 0, 1, 3, 3]], 4) }

test "tails are short if too few sequences have enough events left" {
  (database, whole) = (padded(), padded().whole())
  expect not tails_are_short(database, whole, 4, 2) and tails_are_short(database, whole, 5, 2)
  expect not tails_are_short(database, whole, 5, 1) and tails_are_short(database, whole, 6, 1)
}

test "once they're measured, rare events don't count" {
  (database, whole) = (padded(), padded().whole())
  var tallies = Tallies.new(database), meter = Meter.new()
  usable = UsableCounts.after(database, whole, 2, edit tallies, edit meter)
  expect not tails_are_short(database, whole, 2, 2, usable)
  expect tails_are_short(database, whole, 3, 2, usable)
}
