import allowances { Holder, Ledger, Renewal, Rollover, Sharing }
import ../core/helpers { day }
import ./helpers/general { anns_balance, call, expiries }
import ./helpers/phone { phone_plan }

test "a balance lists what's left in each lot, and when it expires" {
  var ledger = Ledger.new(phone_plan())
  _ = ledger.record(call("1", "ann", "2027-01-05", 80))
  balance = ledger.balance("minutes", :account("ann"), day("2027-02-10"))
  expect balance.total == 120
  expect balance.lots.map(remainder => remainder.left) == [20, 100]
  expect balance.lots[0].lot.last_day == day("2027-02-28")
  expect ledger.balance("minutes", :account("bo"), day("2027-01-10")).total == 100
}

fn ledger_with(rollover: Rollover?) -> Ledger {
  var plan = phone_plan()
  plan.allowances[0].renewal = Renewal { interval: :months(1), rollover }
  Ledger.new(plan)
}

test "units over the rollover limit expire with their own period" {
  date = each("01-01", "01-31")
  expect expiries(anns_balance(ledger_with(Rollover { limit: 30 }), date))
    == ["70 until 2027-01-31, 30 until 2027-02-28"]
  expect expiries(anns_balance(ledger_with(Rollover { periods: none, limit: 30 }), date))
    == ["70 until 2027-01-31, 30 for good"]
  expect expiries(anns_balance(ledger_with(Rollover { limit: 0 }), date))
    == ["100 until 2027-01-31"]
}

test "a lot's units expire together if the limit makes no difference" {
  expect expiries(anns_balance(ledger_with(none), "01-10")) == ["100 until 2027-01-31"]
  expect expiries(anns_balance(ledger_with(Rollover { limit: each(none, 100, 101) }), "01-10"))
    == ["100 until 2027-02-28"]

  var plan = phone_plan()
  plan.allowances[0].last_day = day("2027-01-31")
  expect expiries(anns_balance(Ledger.new(plan), "01-10")) == ["100 until 2027-01-31"]
}

test "a later use leaves less room for an earlier balance to roll over" {
  var ledger = Ledger.new(phone_plan())
  _ = ledger.record(call("1", "ann", "2027-02-05", 20))
  expect expiries(anns_balance(ledger, "01-10")) == ["70 until 2027-01-31, 10 until 2027-02-28"]
  expect expiries(anns_balance(ledger, "02-01"))
    == ["10 until 2027-02-28", "70 until 2027-02-28, 30 until 2027-03-31"]
}

test "a lot that's empty or expired isn't listed" {
  var ledger = Ledger.new(phone_plan())
  _ = ledger.record(call("1", "ann", "2027-01-05", 110))
  expect ledger.balance("minutes", :account("ann"), day("2027-01-05")).lots.is_empty()
  expect ledger.balance("pack", :group("lee"), day("2027-01-31")).total == 40
  expect ledger.balance("pack", :group("lee"), day("2027-02-01")).lots.is_empty()
}

test "a balance needs a real allowance, and its kind of holder" {
  ledger = Ledger.new(phone_plan())
  date = day("2027-01-05")
  expect ledger.balance("gold", :everyone, date) fails :unknown_allowance("gold")
  expect ledger.balance("pack", each(:account("lee"), :everyone), date) fails :wrong_holder("pack")
  expect ledger.balance("minutes", :group("ann"), date) fails :wrong_holder("minutes")
}

test "each way of sharing has just one kind of holder" {
  sharings: List<Sharing> = [:per_account, :per_group("family"), :everyone]
  holders: List<Holder> = [:account("ann"), :group("lee"), :everyone]
  sharing = each(0..3)
  holder = each(0..3)
  var plan = phone_plan()
  plan.allowances[1].sharing = sharings[sharing]
  var ledger = Ledger.new(plan)
  _ = ledger.record(call("1", "ann", "2027-01-05", 110))
  date = day("2027-01-05")
  if holder == sharing {
    expect ledger.balance("pack", holders[holder], date).total == 40
  } else {
    expect ledger.balance("pack", holders[holder], date) fails :wrong_holder("pack")
  }
}

test "a balance may be more than an Int holds" {
  var plan = phone_plan()
  plan.allowances[0].units = Int.max_value()
  plan.allowances[0].renewal = Renewal { interval: :months(1), rollover: Rollover {} }
  balance = Ledger.new(plan).balance("minutes", :account("ann"), day("2027-02-01"))
  expect balance.total == i128(Int.max_value()) * 2
}
