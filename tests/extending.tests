import allowances { Ledger, Subscription }
import time { Date }
import ../core/helpers { split }
import ./helpers/general { ann_uses, anns_balance, expiries, on, reasons, refusal }
import ./helpers/subscribers {
  anns_minutes, lees_pack, minutes_plan, pack_plan, subscribed_from_new_year,
}

// Ann had used 60 of January's minutes when she was cancelled on the 20th.
fn cancelled_in_january() -> Ledger {
  var ledger = subscribed_from_new_year()
  _ = ann_uses(edit ledger, "u1", "01-10", 60)
  ledger.cancel("s1", on("01-20"))
  ledger
}

test "extending undoes a cancellation, and keeps what was spent" {
  var ledger = cancelled_in_january()
  entries = ledger.history()
  ledger.extend("s1", none)
  balance = anns_balance(ledger, "01-25")
  expect balance.total == 40 and expiries(balance) == ["10 until 2027-01-31, 30 until 2027-02-28"]
  expect anns_balance(ledger, "02-01").total == 130
  expect ledger.history() == entries
  expect ledger.find_subscription("s1") == anns_minutes("s1", "01-01")
}

test "a use that was billed meanwhile stays billed, but a late one can draw on those days" {
  var ledger = cancelled_in_january()
  meanwhile = ann_uses(edit ledger, "u2", "01-22", 5)
  ledger.extend("s1", none)
  expect split(meanwhile) == "billed=5" and ledger.find("u2")?.portions == meanwhile.portions
  expect anns_balance(ledger, "01-22").total == 40
  expect split(ann_uses(edit ledger, "u3", "01-21", 50)) == "included=40 billed=10"
}

test "an extended subscription keeps its periods, and ends on its new last day" {
  var ledger = Ledger.new(minutes_plan(:own_dates))
  ledger.subscribe(anns_minutes("s1", "01-15", "02-14"))
  ledger.extend("s1", on("03-20"))
  renewed = anns_balance(ledger, "02-15")
  expect renewed.total == 130
  expect expiries(renewed) == ["30 until 2027-03-14", "70 until 2027-03-14, 30 until 2027-03-20"]
  last = anns_balance(ledger, "03-20")
  expect last.total == 130 and expiries(last) == ["30 until 2027-03-20", "100 until 2027-03-20"]

  too_late = ann_uses(edit ledger, "u1", "03-21", 10)
  expect split(too_late) == "billed=10"
  expect reasons(too_late) == "passed over included: it needs a subscription on that date"
}

test "an extended pack gets no more units, may overlap another, and keeps its place" {
  var ledger = Ledger.new(pack_plan())
  ledger.subscribe(lees_pack("k1", "03-01"))
  _ = ann_uses(edit ledger, "u1", "03-10", 20)
  ledger.cancel("k1", on("03-31"))
  ledger.subscribe(lees_pack("k2", "04-01"))
  ledger.extend("k1", on("04-30"))
  balance = ledger.balance("pack", :group("lee"), on("04-10"))
  expect balance.total == 80 and expiries(balance) == ["30 until 2027-04-30", "50 for good"]

  coverage = ann_uses(edit ledger, "u2", "04-10", 40)
  expect coverage.portions[0].draws.map(draw => (draw.lot.subscription, draw.units))
    == [("k1", 30), ("k2", 10)]
  expect ledger.subscriptions() == [lees_pack("k1", "03-01", "04-30"), lees_pack("k2", "04-01")]
}

test "a void subscription comes back once its last day reaches its first" {
  var ledger = Ledger.new(minutes_plan(:prorated))
  ledger.subscribe(anns_minutes("s1", "02-20"))
  ledger.cancel("s1", on("02-01"))
  ledger.extend("s1", on("02-19"))
  expect anns_balance(ledger, "02-20").total == 0

  var one_day = copy ledger
  one_day.extend("s1", on("02-20"))
  expect expiries(anns_balance(one_day, "02-20")) == ["32 until 2027-02-20"]

  ledger.extend("s1", none)
  balance = anns_balance(ledger, "02-20")
  expect balance.total == 32 and expiries(balance) == ["2 until 2027-02-28, 30 until 2027-03-31"]
}

test "extending can't shorten a subscription, or make its units outlast the allowance" {
  var plan = minutes_plan(:prorated)
  plan.allowances[0].last_day = on("02-10")
  var ledger = Ledger.new(plan)
  ledger.subscribe(anns_minutes("s1", "01-01", "01-31"))
  expect refusal(edit ledger, it => it.extend("s9", each(none, on("02-28"))))
    == :unknown_subscription("s9")
  expect refusal(edit ledger, it => it.extend("s1", on("01-30"))) == :ends_later(on("01-31"))
  ledger.extend("s1", on("01-31"))
  expect ledger.subscriptions() == [anns_minutes("s1", "01-01", "01-31")]
  for _ in 0..2 {
    ledger.extend("s1", none)
    expect ledger.subscriptions() == [anns_minutes("s1", "01-01")]
  }

  expect refusal(edit ledger, it => it.extend("s1", on("12-31"))) == :never_ends
  last = anns_balance(ledger, "02-10")
  expect last.total == 130 and expiries(last) == ["30 until 2027-02-10", "100 until 2027-02-10"]
  expect anns_balance(ledger, "02-11").total == 0
}

test "a holder who has rejoined can't be given that period twice" {
  var ledger = cancelled_in_january()
  ledger.subscribe(anns_minutes("s3", "04-01"))
  ledger.subscribe(anns_minutes("s2", "02-20", "02-25"))
  ledger.subscribe(Subscription { ..anns_minutes("bob's", "01-01"), holder: :account("bob") })

  // Even February 1 would give her all of February's units, on top of her share from the 20th.
  too_late: Date? = each(none, on("02-01"), on("02-20"), on("04-01"))
  expect refusal(edit ledger, it => it.extend("s1", too_late)) == :overlaps("s2")
  ledger.extend("s1", on("01-31"))

  ledger.cancel("s2", on("02-19"))
  expect refusal(edit ledger, it => it.extend("s1", none)) == :overlaps("s3")
  ledger.extend("s1", on("03-31"))
  expect anns_balance(ledger, "02-20").total == 130
}

test "a void subscription can't come back beside the one that replaced it" {
  var ledger = Ledger.new(minutes_plan(:own_dates))
  ledger.subscribe(anns_minutes("s1", "06-10"))
  ledger.cancel("s1", on("05-20"))
  (first_day, last_day) = each(("06-01", "06-02"), ("06-10", "06-10"), ("07-09", "07-20"))
  ledger.subscribe(anns_minutes("s2", first_day, last_day))
  expect refusal(edit ledger, it => it.extend("s1", each(none, on("06-10")))) == :overlaps("s2")
  expect refusal(edit ledger, it => it.extend("s1", on("06-09"))) is none
}

test "a use from before an extension restores, and its reversed units last as their lot does" {
  var ledger = cancelled_in_january()
  before = ann_uses(edit ledger, "u2", "01-15", 25)
  expect before.portions[0].draws[0].lot.last_day == on("01-20")
  ledger.extend("s1", on("02-10"))
  expect split(ann_uses(edit ledger, "u3", "01-25", 20)) == "included=15 billed=5"
  if each(false, true) {
    ledger = Ledger.restore(minutes_plan(:prorated), ledger.history(), ledger.subscriptions())
  }

  expect anns_balance(ledger, "01-25").total == 0
  expect ledger.reverse("u2") == before.portions
  expect expiries(anns_balance(ledger, "01-25")) == ["25 until 2027-02-10"]
  expect ledger.cancel("s1", on("01-20")) fails :used_later(["u3"])
  expect ledger.cancel("s1", on("02-11")) fails :ends_sooner(_)
}
