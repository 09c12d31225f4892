import allowances {
  Joining, Ledger, Renewal, RestoreError, Rollover, Subscription, SubscriptionError,
}
import ../core/helpers { day }
import ./helpers/general { ann_uses, anns_balance, on, through_json }
import ./helpers/subscribers { anns_minutes, lees_pack, minutes_plan, pack_plan, used_in_february }

test "uses after a subscription's last day restore only if they were reversed" {
  plan = minutes_plan(:prorated)
  var ledger = used_in_february()
  for id in ["u1", "u2"] { _ = ledger.reverse(id) }
  ledger.cancel("s1", on("01-31"))
  expect anns_balance(through_json(plan, ledger), "01-31").total == 100

  var entries = ledger.history()
  expect Ledger.restore(plan, entries) fails RestoreError.unknown_subscription("u2")
  entries[1].is_reversed = false
  expect Ledger.restore(
    plan,
    entries,
    ledger.subscriptions(),
  ) fails RestoreError.after_subscription("u1")
}

test "a void subscription restores beside the one that replaced it, in either order" {
  plan = minutes_plan(:own_dates)
  var ledger = Ledger.new(plan)
  ledger.subscribe(anns_minutes("s1", "06-01"))
  ledger.cancel("s1", on("05-20"))
  ledger.subscribe(anns_minutes("s2", "06-01"))
  expect anns_balance(through_json(plan, ledger), "06-01").total == 100
  expect anns_balance(Ledger.restore(plan, [], ledger.subscriptions().reversed()), "06-01").total
    == 100
}

test "restored uses stop a cancellation, in the order that they were restored" {
  ledger = used_in_february()
  var restored =
    Ledger.restore(minutes_plan(:prorated), ledger.history().reversed(), ledger.subscriptions())
  expect restored.cancel("s1", on("01-31")) fails :used_later(["u1", "u2"])
}

fn fault_in(second: Subscription) -> SubscriptionError? {
  var plan = minutes_plan(:prorated)
  plan.allowances.append(pack_plan(none).allowances)
  _ = Ledger.restore(plan, [], [anns_minutes("s1", "01-01", "01-20"), second]) catch RestoreError(
    :bad_subscription(id, fault)
  ) {
    expect id == second.id
    return fault
  }

  none
}

test "a subscription that couldn't have been made is refused, even if it's void" {
  good = Subscription { ..anns_minutes("s2", "02-01"), last_day: each(none, day("2026-01-01")) }
  expect fault_in(good) is none
  expect fault_in(Subscription { ..good, id: "s1" }) == :id_taken
  expect fault_in(Subscription { ..good, allowance: "gold" }) == :unknown_allowance("gold")
  expect fault_in(Subscription { ..good, allowance: "pack" }) == :not_by_subscription("pack")
  expect fault_in(Subscription { ..good, holder: :everyone }) == :wrong_holder("minutes")
  expect fault_in(Subscription { ..good, first_day: day("2026-12-31") })
    == :starts_outside_allowance("minutes")
  expect fault_in(anns_minutes("s2", "01-31")) == :overlaps("s1")
}

test "an entry is refused if its subscription wouldn't have given it that lot" {
  ledger = used_in_february()
  var plan = minutes_plan(:prorated)
  var entries = ledger.history()
  var subscriptions = ledger.subscriptions()
  match each(0..7) {
    0 => subscriptions[0].holder = :account("bob")
    1 => subscriptions[0].first_day = on(each("01-02", "02-10"))
    2 => entries[0].use.account = "bob"
    3 => entries[0].portions[0].draws[0].lot.subscription = none
    // Whenever the subscription ended, the lot lasted until the use, and lapsed by February 28.
    4 => entries[0].portions[0].draws[0].lot.last_day = each(on("02-08"), on("03-01"), none)
    5 => {
      subscriptions[0].last_day = on("02-20")
      entries[0].portions[0].draws[0].lot.last_day = each(on("02-08"), on("03-01"), none)
    }
    else => plan.allowances[0].units = 200
  }

  expect Ledger.restore(plan, entries, subscriptions) fails RestoreError.unknown_lot("u2")
}

test "an entry may be from when its subscription ended sooner" {
  var entries = used_in_february().history()
  entries[0].portions[0].draws[0].lot.last_day = on(each("02-09", "02-19", "02-27"))
  subscription = anns_minutes("s1", "01-01", each(none, "02-20"))
  ledger = Ledger.restore(minutes_plan(:prorated), entries, [subscription])
  expect ledger.history() == entries and anns_balance(ledger, "02-20").total == 110
}

test "a plan may lengthen a subscription's lot only if its draws are from an earlier version" {
  ledger = used_in_february()
  var earlier = ledger.history()
  for edit entry in earlier { entry.portions[0].draws[0].lifetime = none }
  var plan = minutes_plan(:prorated)
  plan.allowances[0].renewal = Renewal {
    interval: :months(1),
    rollover: Rollover { periods: 2, limit: 30 },
  }

  expect through_json(plan, ledger) fails RestoreError.unknown_lot("u2")
  restored = Ledger.restore(plan, earlier, ledger.subscriptions())
  expect anns_balance(restored, "03-01").lots.map(remainder => remainder.left) == [10, 30, 100]

  plan.allowances[0].last_day = on("02-27")
  expect Ledger.restore(
    plan,
    each(earlier, ledger.history()),
    ledger.subscriptions(),
  ) fails RestoreError.unknown_lot("u2")
}

test "an allowance that was drawn on can't become one by subscription" {
  var ledger = Ledger.new(pack_plan(none))
  _ = ann_uses(edit ledger, "u1", "01-10", 50)
  expect Ledger.restore(pack_plan(each(Joining.all)), ledger.history(), [
    lees_pack("k1", "01-01"),
  ]) fails RestoreError.unknown_lot("u1")
}

test "entries from before and after a cancellation share one lot" {
  var before = Ledger.new(pack_plan())
  before.subscribe(lees_pack("k1", "01-01"))
  var after = copy before
  after.cancel("k1", on("01-20"))
  _ = ann_uses(edit before, "u1", "01-10", 30)
  _ = ann_uses(edit after, "u2", "01-10", 21)
  expect Ledger.restore(
    pack_plan(),
    before.history() + after.history(),
    after.subscriptions(),
  ) fails RestoreError.overdrawn("u2")
}
