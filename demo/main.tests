import system { FakeLog, FakeStdout }

test "the open door is reported, and the beds aren't" {
  var stdout = FakeStdout.new()
  code = with Console = edit stdout, Log = FakeLog.new() { main() }
  expect code == 0
  expect stdout.out.utf8_lossy().lines() == [
    "An ordinary day:",
    "  Nothing is odd.",
    "Someone leaves the room's door open:",
    "  room 16:00 scores 6.5",
    "    room 06:00 (and 1 like it) is 6.6 times as crowded",
    "    room 10:00 is 6.4 times as crowded",
    "  That rescored 1 of 11 readings.",
    "That reading is withdrawn:",
    "  Nothing is odd.",
  ]
}
