import system { FakeLog, FakeStdout }

test "a customer who changes plan has only the new one's share of the month" {
  var stdout = FakeStdout.new()
  code = with Console = edit stdout, Log = FakeLog.new() { main() }
  expect code == 0
  expect stdout.out.utf8_lossy() == """
    passed over basic: it needs a subscription on that date
    150 under plus
    20 under billed

    """
}
