import system { FakeLog, FakeStdout }

test "the newcomer and the absentee are held apart from the regulars" {
  var stdout = FakeStdout.new()
  code = with Console = edit stdout, Log = FakeLog.new() { main() }
  expect code == 0
  expect stdout.out.utf8_lossy().lines() == [
    "Ranked",
    "  Ann 1690 ± 101",
    "  Bo  1415 ± 85",
    "  Cy  1353 ± 90",
    "Provisional",
    "  Ed  1781 ± 255",
    "  Di  1494 ± 145",
    "Ann's chance against Cy is 86%.",
  ]
}
