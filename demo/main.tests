import system { FakeLog, FakeStdout }

test "the newcomer and the absentee are held apart from the regulars" {
  var stdout = FakeStdout.new()
  code = with Console = edit stdout, Log = FakeLog.new() { main() }
  expect code == 0
  expect stdout.out.utf8_lossy().lines() == [
    "Ranked",
    "  Ann 1696 ± 81",
    "  Bo  1416 ± 65",
    "  Cy  1354 ± 70",
    "Provisional",
    "  Ed  1780 ± 253",
    "  Di  1494 ± 117",
    "Ann's chance against Cy is 87%.",
  ]
}
