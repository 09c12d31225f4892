import allowances { CancellationError, SubscriptionError }
import system { FakeLog, FakeStdout }
import ../tests/helpers/general { ann_uses, anns_balance, expiries }
import ../tests/helpers/subscribers { anns_minutes, minutes_plan, with_replacement }

test "a customer who changes plan has only the new one's share of the month" {
  var stdout = FakeStdout.new()
  code = with Console = edit stdout, Log = FakeLog.new() { main() }
  expect code == 0
  expect stdout.out.utf8_lossy() == """
    passed over basic: it needs a subscription on that date
    150 under plus
    20 under billed

    """
}

fn used_in_april(last_day: Str?) -> Ledger {
  var ledger = Ledger.new(with_replacement(minutes_plan(:prorated), 200))
  ledger.subscribe(anns_minutes("s1", "01-01", last_day))
  _ = ann_uses(edit ledger, "u1", "04-10", 60)
  ledger
}

fn new_plan(id: Str, first_day: Str) -> Subscription {
  Subscription { ..anns_minutes(id, first_day), allowance: "new" }
}

test "if the new subscription is refused, the old one keeps its last day and its units" {
  last_day: Str? = each(none, "06-30")
  var ledger = used_in_april(last_day)
  expect change_plan(edit ledger, "s1", new_plan("s1", "04-16")) fails SubscriptionError.id_taken
  expect ledger.subscriptions() == [anns_minutes("s1", "01-01", last_day)]
  balance = anns_balance(ledger, "04-20")
  expect balance.total == 70 and expiries(balance) == ["40 until 2027-04-30, 30 until 2027-05-31"]
}

test "if the cancellation is refused, no new subscription is made" {
  var ledger = used_in_april(none)
  expect change_plan(edit ledger, "s1", new_plan("s2", "04-10")) fails CancellationError.used_later(
    _
  )
  expect change_plan(
    edit ledger,
    "s9",
    new_plan("s2", "04-16"),
  ) fails CancellationError.unknown_subscription(_)
  expect ledger.subscriptions() == [anns_minutes("s1", "01-01")]
}
