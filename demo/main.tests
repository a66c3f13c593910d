import system { FakeLog, FakeStdout }

test "the demo prints the routes to the checkout" {
  var stdout = FakeStdout.new()
  with Console = edit stdout, Log = FakeLog.new() { main() }
  expect stdout.out.utf8_lossy().lines() == [
    "3 visits: home > search > product > cart > checkout",
    "4 visits: home > product > cart > checkout",
  ]
}
