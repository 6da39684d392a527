import system { FakeLog, FakeStdout }

test "the demo ends with as little layout data as it had before the script" {
  var stdout = FakeStdout.new()
  with Console = edit stdout, Log = FakeLog.new() { main() }
  expect stdout.out.utf8_lossy().lines() == [
    "With a stray point:       7 shapes, 2 lists of 6 names in all, 510 bytes",
    "Once it's collected:      4 shapes, 2 lists of 3 names in all, 274 bytes",
    "After 100,000 new names:  4 shapes, 2 lists of 3 names in all, 274 bytes",
    "The sum is 4999950000, and home still has x and y.",
  ]
}
