import system { FakeLog, FakeStdout }

test "the demo gives odds, and reports the contradiction" {
  var stdout = FakeStdout.new()
  code = with Console = edit stdout, Log = FakeLog.new() { main() }
  output = stdout.out.utf8_lossy()
  expect code == 0
  expect output.starts_with("1066359228480 deals fit")
  expect output.contains("AH    0.0%  100.0%    0.0%\n")
  expect output.contains("JD   55.0%   45.0%    0.0%\n")
  expect output.ends_with("No: no deal fits all of the evidence at once.\n")
}
