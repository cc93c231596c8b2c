import system { FakeLog, FakeStdout }

test "the newcomer and the absentee are held apart from the regulars" {
  var stdout = FakeStdout.new()
  code = with Console = edit stdout, Log = FakeLog.new() { main() }
  expect code == 0
  expect stdout.out.utf8_lossy().lines() == [
    "Ranked",
    "  Ann 1717 ± 74",
    "  Bo  1417 ± 52",
    "  Cy  1339 ± 58",
    "Provisional",
    "  Ed  1791 ± 252",
    "  Di  1494 ± 137",
    "Ann's chance against Cy is 89%.",
  ]
}
