// Which subscriptions are accepted, and how they're listed.
import allowances { Joining, Ledger, Subscription }
import ../core/helpers { day }
import ./helpers/general { call, on }
import ./helpers/subscribers { anns_minutes, lees_pack, minutes_plan, pack_plan }

test "subscriptions are found by id, and listed in the order that they were made" {
  var ledger = Ledger.new(pack_plan())
  packs: List<Subscription> = [lees_pack("k3", "03-05"), lees_pack("k1", "03-01", "03-31")]
  for pack in packs { ledger.subscribe(pack) }
  expect ledger.subscriptions() == packs
  expect ledger.find_subscription("k1") == packs[1] and ledger.find_subscription("k2") is none
}

test "a subscription and a use may have the same id" {
  var ledger = Ledger.new(pack_plan())
  _ = ledger.record(call("1", "ann", "2027-03-10", 1))
  for id in ["1", "2"] { ledger.subscribe(lees_pack(id, "03-01")) }
  _ = ledger.record(call("2", "ann", "2027-03-10", 1))
  expect ledger.history().size == 2 and ledger.subscriptions().size == 2
}

test "a refused subscription says why, and leaves its id free" {
  var ledger = Ledger.new(pack_plan())
  good = lees_pack("k1", "03-02")
  expect ledger.subscribe(Subscription { ..good, allowance: "gold" }) fails :unknown_allowance(
    "gold"
  )
  expect ledger.subscribe(Subscription {
    ..good,
    holder: each(:account("ann"), :group(""), :everyone),
  }) fails :wrong_holder("pack")

  expect ledger.subscribe(Subscription {
    ..good,
    first_day: day("2026-12-31"),
  }) fails :starts_outside_allowance("pack")

  expect ledger.subscribe(lees_pack("k1", "03-02", "03-01")) fails :ends_before_it_starts
  ledger.subscribe(good)
  expect ledger.subscriptions() == [good]

  var for_all = Ledger.new(pack_plan(none))
  expect for_all.subscribe(good) fails :not_by_subscription("pack")
}

test "a subscription with several faults is refused for the first" {
  var plan = minutes_plan(:prorated)
  plan.allowances[0].last_day = on("06-30")
  plan.allowances.append(pack_plan(none).allowances)
  var ledger = Ledger.new(plan)
  ledger.subscribe(anns_minutes("s1", "01-01"))

  var wanted = Subscription {
    ..anns_minutes("s1", "07-01", "02-01"),
    allowance: "pack",
    holder: :everyone,
  }

  expect ledger.subscribe(wanted) fails :id_taken
  wanted.id = "s2"
  expect ledger.subscribe(wanted) fails :not_by_subscription("pack")
  wanted.allowance = "minutes"
  expect ledger.subscribe(wanted) fails :wrong_holder("minutes")
  wanted.holder = :account("ann")
  expect ledger.subscribe(wanted) fails :starts_outside_allowance("minutes")
  wanted.first_day = on("06-30")
  expect ledger.subscribe(wanted) fails :ends_before_it_starts
  wanted.last_day = on("06-30")
  expect ledger.subscribe(wanted) fails :overlaps("s1")
  wanted.holder = :account("bob")
  ledger.subscribe(wanted)
}

test "on own dates, each subscription counts until the end of its own last period" {
  var ledger = Ledger.new(minutes_plan(:own_dates))
  ledger.subscribe(anns_minutes("s1", "01-15", "02-20"))
  expect ledger.subscribe(anns_minutes("s2", "03-14")) fails :overlaps("s1")
  ledger.subscribe(anns_minutes("s2", "03-15"))
  expect ledger.subscribe(anns_minutes("s3", "01-01", "01-05")) fails :overlaps("s1")
}

test "a subscription may fill the gap between two others" {
  var ledger = Ledger.new(minutes_plan(each(Joining.all)))
  ledger.subscribe(anns_minutes("march", "03-01"))
  ledger.subscribe(anns_minutes("january", "01-01", "01-01"))
  expect ledger.subscribe(anns_minutes("gap", "01-31")) fails :overlaps("january")
  expect ledger.subscribe(anns_minutes("gap", "02-01", "03-01")) fails :overlaps("march")
  ledger.subscribe(anns_minutes("gap", "02-01", "02-28"))
}

test "a period that outlasts the calendar can't be rejoined" {
  var ledger = Ledger.new(minutes_plan(each(Joining.all)))
  date = day("9999-12-05")
  first = Subscription { ..anns_minutes("s1", "01-01"), first_day: date, last_day: date }
  ledger.subscribe(first)
  again = Subscription { ..first, id: "s2", first_day: day("9999-12-31"), last_day: none }
  expect ledger.subscribe(again) fails :overlaps("s1")
}
