import system { FakeLog, FakeStdout }

test "the demo draws its floor as five rectangles" {
  var stdout = FakeStdout.new()
  code = with Console = edit stdout, Log = FakeLog.new() { main() }
  expect code == 0
  expect stdout.out.utf8_lossy().lines() == [
    "....EEEEEEEEEEEE....",
    "....EEEEEEEEEEEE....",
    "BBBBEEEEEEEEEEEEDDDD",
    "BBBBEEEEEEEEEEEEDDDD",
    "BBBB...CCCCCC...DDDD",
    "AAAAAAAAAAAAAAAAAAAA",
    "AAAAAAAAAAAAAAAAAAAA",
    "10 inward corners - 4 chords - 2 holes + 1 = 5 rectangles",
  ]
}
