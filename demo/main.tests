import system { FakeLog, FakeStdout }

test "the map has lines for the two open surveys, and none for the restricted one" {
  var stdout = FakeStdout.new()
  code = with Console = edit stdout, Log = FakeLog.new() { main() }
  map = stdout.out.utf8_lossy()
  expect code == 0
  expect map.count("stroke='peru'") == 2
  expect map.contains("stroke='darkorange'") and map.contains("fill='red'")
}
