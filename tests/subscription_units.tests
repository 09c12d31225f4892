// The units that a subscription gives, and how uses draw on them.
import allowances { Coverage, Joining, Ledger, Subscription, Use }
import ../core/helpers { day, split }
import ./helpers/general { ann_uses, anns_balance, call, expiries, on, reasons }
import ./helpers/subscribers { anns_minutes, lees_pack, minutes_plan, pack_plan }

test "only a subscriber has units, and they renew on her own dates" {
  var ledger = Ledger.new(minutes_plan(:own_dates))
  ledger.subscribe(anns_minutes("s1", "03-31"))
  for use in [call("early", "ann", "2027-03-30", 10), call("other", "bob", "2027-04-10", 10)] {
    coverage = ledger.record(use)
    expect split(coverage) == "billed=10"
    expect reasons(coverage) == "passed over included: it needs a subscription on that date"
  }

  expect ledger.balance("minutes", :account("bob"), on("04-10")).total == 0
  expect split(ann_uses(edit ledger, "u1", "04-29", 60)) == "included=60"
  balance = anns_balance(ledger, "04-30")
  expect balance.total == 130
  expect expiries(balance) == ["30 until 2027-05-30", "70 until 2027-05-30, 30 until 2027-06-29"]
  expect balance.lots.all(remainder => remainder.lot.subscription == "s1")
}

test "a prorated subscriber starts with a share of the period" {
  var ledger = Ledger.new(minutes_plan(:prorated))
  ledger.subscribe(anns_minutes("s1", "02-20"))
  balance = anns_balance(ledger, "02-20")
  expect balance.total == 32 and expiries(balance) == ["2 until 2027-02-28, 30 until 2027-03-31"]
  expect split(ann_uses(edit ledger, "u1", "03-01", 140)) == "included=130 billed=10"
  ledger.subscribe(Subscription { ..anns_minutes("s2", "02-01"), holder: :account("bob") })
  expect ledger.balance("minutes", :account("bob"), on("02-01")).total == 100
}

test "a huge allowance is prorated exactly" {
  var plan = minutes_plan(:prorated)
  plan.allowances[0].units = 9_000_000_000_000_000_000
  var ledger = Ledger.new(plan)
  ledger.subscribe(anns_minutes("s1", "02-20"))
  expect anns_balance(ledger, "02-20").lots[0].lot.units == 2_892_857_142_857_142_857
}

test "a share that's rounded down to nothing is used up" {
  var plan = minutes_plan(:prorated)
  plan.allowances[0].units = 27
  var ledger = Ledger.new(plan)
  ledger.subscribe(anns_minutes("s1", "02-28"))
  expect ann_uses(edit ledger, "u1", "02-28", 1).passed_over[0].reason == :used_up
}

fn packs_drawn(coverage: Coverage) -> List<(Text?, Int)> {
  coverage.portions[0].draws.map(draw => (draw.lot.subscription, Int(draw.units)))
}

test "packs are spent by their first days, and then by their ids" {
  var ledger = Ledger.new(pack_plan(each(Joining.all)))
  ledger.subscribe(lees_pack("k3", "03-05"))
  ledger.subscribe(lees_pack("k1", "03-05"))
  ledger.subscribe(lees_pack("k2", "03-01", "03-31"))
  coverage = ledger.record(Use { ..call("u1", "ann", "2027-03-10", 120), is_indivisible: true })
  expect split(coverage) == "pack=120"
  expect packs_drawn(coverage) == [("k2", 50), ("k1", 50), ("k3", 20)]
  _ = ledger.reverse("u1")
  expect ledger.balance("pack", :group("lee"), on("03-31")).total == 150
  expect ledger.balance("pack", :group("lee"), on("04-01")).total == 100
}

test "ids are ordered as text, and may be empty" {
  var ledger = Ledger.new(pack_plan())
  for id in ["k9", "k10", ""] { ledger.subscribe(lees_pack(id, "03-05")) }
  expect packs_drawn(ann_uses(edit ledger, "u1", "03-05", 101))
    == [("", 50), ("k10", 50), ("k9", 1)]
}

test "subscribing from a past date changes no earlier answer" {
  var ledger = Ledger.new(minutes_plan(:own_dates))
  _ = ann_uses(edit ledger, "u1", "01-10", 60)
  entries = ledger.history()
  ledger.subscribe(anns_minutes("s1", "01-01"))
  expect ledger.history() == entries and anns_balance(ledger, "01-10").total == 100
}

test "conditions, the allowance's dates and a missing group come before a missing subscription" {
  var plan = pack_plan()
  plan.allowances[0].last_day = on("06-30")
  plan.rules[0].when = [:kind(["call"])]
  ledger = Ledger.new(plan)
  use = call("u1", "ann", "2027-03-10", 1)
  uses = [
    Use { ..use, kind: "text" },
    Use { ..use, date: day("2026-12-31") },
    Use { ..use, date: on("07-01") },
    Use { ..use, attributes: Map() },
    use,
  ]

  expect uses.map(asked => ledger.preview(asked).passed_over[0].reason) == [
    :unmet(:kind(["call"])),
    :not_started(on("01-01")),
    :expired(on("06-30")),
    :no_group,
    :no_subscription,
  ]
}
