import allowances { Ledger, Renewal, Subscription }
import ../core/helpers { split }
import ./helpers/general { ann_uses, anns_balance, call, expiries, on, reasons, refusal }
import ./helpers/subscribers {
  anns_minutes, lees_pack, minutes_plan, pack_plan, subscribed_from_new_year, used_in_february,
}

test "cancelling ends what's left, keeps what was spent, and bars the rest of the period" {
  var ledger = subscribed_from_new_year()
  _ = ann_uses(edit ledger, "u1", "01-10", 60)
  entries = ledger.history()
  ledger.cancel("s1", on("01-20"))
  expect ledger.history() == entries
  balance = anns_balance(ledger, "01-15")
  expect balance.total == 40 and expiries(balance) == ["40 until 2027-01-20"]
  expect balance.lots[0].lot.last_day == on("01-20")

  too_late = ann_uses(edit ledger, "u2", "01-21", 5)
  expect split(too_late) == "billed=5"
  expect reasons(too_late) == "passed over included: it needs a subscription on that date"
  expect split(ann_uses(edit ledger, "u3", "01-20", 50)) == "included=40 billed=10"
  _ = ledger.reverse("u1")
  expect anns_balance(ledger, "01-20").total == 60 and anns_balance(ledger, "01-21").total == 0

  expect ledger.subscribe(anns_minutes("s2", "01-25")) fails :overlaps("s1")
  ledger.subscribe(anns_minutes("s2", "02-01"))
  expect anns_balance(ledger, "02-01").total == 100
}

test "cancelling ends units that rolled over" {
  var ledger = subscribed_from_new_year()
  ledger.cancel("s1", on("02-10"))
  expect expiries(anns_balance(ledger, "01-31")) == ["70 until 2027-01-31, 30 until 2027-02-10"]
  expect expiries(anns_balance(ledger, "02-10")) == ["30 until 2027-02-10", "100 until 2027-02-10"]
  expect anns_balance(ledger, "02-11").total == 0
}

test "later uses stop a cancellation until they're reversed" {
  var ledger = used_in_february()
  expect refusal(edit ledger, it => it.cancel("s1", on("01-31"))) == :used_later(["u2", "u1"])
  expect refusal(edit ledger, it => it.cancel("s1", on("02-05"))) == :used_later(["u2"])
  for id in ["u1", "u2"] { _ = ledger.reverse(id) }
  for _ in 0..2 {
    ledger.cancel("s1", on("01-31"))
    expect ledger.subscriptions() == [anns_minutes("s1", "01-01", "01-31")]
  }

  expect refusal(edit ledger, it => it.cancel("s1", on("02-10"))) == :ends_sooner(on("01-31"))
  expect refusal(edit ledger, it => it.cancel("u1", on("01-31"))) == :unknown_subscription("u1")
}

test "a use is listed once however many lots it drew on, and not if it was only billed" {
  var ledger = subscribed_from_new_year()
  _ = ann_uses(edit ledger, "both lots", "02-09", 130)
  _ = ann_uses(edit ledger, "billed", "02-10", 1)
  expect refusal(edit ledger, it => it.cancel("s1", on("02-08"))) == :used_later(["both lots"])
  expect refusal(edit ledger, it => it.cancel("s1", on("02-09"))) is none
}

test "a use stops just the packs that it drew on from being voided" {
  var ledger = Ledger.new(pack_plan())
  for id in ["k1", "k2", "k3"] { ledger.subscribe(lees_pack(id, "03-01")) }
  _ = ann_uses(edit ledger, "u1", "03-01", 51)
  expect refusal(edit ledger, it => it.cancel(each("k1", "k2"), on("02-28"))) == :used_later(["u1"])
  ledger.cancel("k3", on("02-28"))
  expect ledger.balance("pack", :group("lee"), on("03-01")).total == 49
}

test "a void subscription gives nothing and overlaps nothing, but keeps its id" {
  var ledger = Ledger.new(minutes_plan(:own_dates))
  ledger.subscribe(anns_minutes("s1", "06-01"))
  ledger.cancel("s1", on("05-20"))
  expect ledger.find_subscription("s1")?.is_void() == true
  expect anns_balance(ledger, "06-01").total == 0
  expect refusal(edit ledger, it => it.cancel("s1", on("05-21"))) == :ends_sooner(on("05-20"))
  expect ledger.subscribe(anns_minutes("s1", "06-01")) fails :id_taken
  ledger.subscribe(anns_minutes("s2", "06-01"))
  expect anns_balance(ledger, "06-01").total == 100
}

test "a subscription that's voided within its first period doesn't bar that period" {
  var ledger = Ledger.new(minutes_plan(:prorated))
  ledger.subscribe(anns_minutes("s1", "06-10"))
  ledger.cancel("s1", on("06-09"))
  ledger.subscribe(anns_minutes("s2", "06-16"))
  expect anns_balance(ledger, "06-16").total == 50
}

test "anyone's later use stops the cancellation of a subscription that everyone shares" {
  var plan = minutes_plan(:own_dates)
  plan.allowances[0].renewal = Renewal { interval: :days(7) }
  plan.allowances[0].sharing = :everyone
  var ledger = Ledger.new(plan)
  ledger.subscribe(Subscription { ..anns_minutes("s1", "01-06"), holder: :everyone })
  expect split(ann_uses(edit ledger, "u1", "01-12", 70)) == "included=70"
  expect split(ledger.record(call("u2", "bob", "2027-01-12", 50))) == "included=30 billed=20"
  expect split(ledger.record(call("u3", "bob", "2027-01-13", 50))) == "included=50"
  expect refusal(edit ledger, it => it.cancel("s1", on("01-12"))).map(fault => "{fault}")
    == "later uses drew on the subscription: u3"
}
