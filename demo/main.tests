import system { FakeLog, FakeStdout }

test "the picture has its floor, its tangents and an unchanged cross-ratio" {
  var stdout = FakeStdout.new()
  code = with Console = edit stdout, Log = FakeLog.new() { main() }
  svg = stdout.out.utf8_lossy()
  expect code == 0
  expect svg.count("<polygon") == 66 and svg.count("stroke='{red}'") == 2
  expect svg.contains("4/3 on the floor, and 4/3 in the picture")
}
