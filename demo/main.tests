import system { FakeLog, FakeStdout }

test "the demo tells its story" {
  var stdout = FakeStdout.new()
  code = with Console = edit stdout, Log = FakeLog.new() { main() }
  expect code == 0
  expect stdout.out.utf8_lossy() == """
    Ann talks for 130 minutes
      100 under included
      30 under family pack
    Bo books a meeting of 45, which can't be split
      45 under billed
      passed over included: it only applies if the kind is call
      passed over family pack: its allowance has only 20 left, and the use can't be split
    Ann's call is reversed, so in February she has
      30 from 2027-01-01, until 2027-02-28
      70 from 2027-02-01, until 2027-02-28
      30 from 2027-02-01, until 2027-03-31
    If she talked for 140 then
      130 under included
      10 under billed
      passed over family pack: its allowance ended on 2027-01-31

    """
}
