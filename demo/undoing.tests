import system { FakeLog, FakeStdout }

test "a customer whose cancellation is undone has the rest of the year's units" {
  var stdout = FakeStdout.new()
  code = with Console = edit stdout, Log = FakeLog.new() { main() }
  expect code == 0
  expect stdout.out.utf8_lossy() == "cancelled: 0 left\nextended: 1140 left\n"
}
