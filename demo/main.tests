import system { FakeLog, FakeStdout }

test "the spring's range is tight with a high limit, and stays so if it's folded together" {
  var stdout = FakeStdout.new()
  code = with Console = edit stdout, Log = FakeLog.new() { main() }
  expect code == 0
  expect stdout.out.utf8_lossy().lines() == [
    "The position after 200 steps:",
    "  with a limit of 1, about -2072499.113 to 2072499.383",
    "  with a limit of 16, about -1233.031 to 1233.304",
    "  with a limit of 128, about 0.129 to 0.147",
    "Position and speed together fill 58% of the box of their ranges.",
    "The position after 3,000 steps, with a limit of 128:",
    "  with each value folded alone, about 10^32 wide",
    "  folded together, about 0.000000083 to 0.000000177",
  ]
}
