import system { FakeLog, FakeStdout }

test "the demo follows the depots as they open and close" {
  var stdout = FakeStdout.new()
  code = with Console = edit stdout, Log = FakeLog.new() { main() }
  expect code == 0
  expect stdout.out.utf8_lossy().lines() == [
    "Seen from Brook, before any depot opens:",
    "  nearest none, farthest none, 0 within 5 km",
    "Ford, Elm and Dale open. Dale ties with Elm, and is listed first:",
    "  nearest Dale (5 km), farthest Ford (11 km), 2 within 5 km",
    "Dale closes:",
    "  nearest Elm (5 km), farthest Ford (11 km), 1 within 5 km",
  ]
}
