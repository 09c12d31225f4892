// Restoring entries or subscriptions that were damaged, left out or made up.
import allowances {
  AlreadyRecorded, Entry, Ledger, Lifetime, Plan, RestoreError, Subscription, SubscriptionError,
}
import json
import ../../core/helpers { day }
import ../helpers/general { ann_uses, anns_balance, call, on, restore_saved, through_json }
import ../helpers/phone { phone_plan, saved_entry }
import ../helpers/subscribers {
  anns_minutes, anns_pack, lees_pack, minutes_plan, own_pack_plan, pack_plan, used_in_february,
}

test "every part of every lot in an entry is checked, even if it was reversed" {
  var ledger = Ledger.new(phone_plan())
  _ = ledger.record(call("1", "ann", "2027-01-05", 80))
  _ = ledger.record(call("2", "ann", "2027-02-05", 50))
  var entries = ledger.history()
  entries[1].is_reversed = each(false, true)
  edit lot = entries[1].portions[0].draws[each(0, 1)].lot
  match each(0..7) {
    0 => lot.holder = each(:account("bo"), :group("ann"), :everyone)
    1 => lot.period = 1 - lot.period
    2 => lot.units += 1
    3 => lot.first_day = day("2027-01-02")
    4 => lot.renews_on = each(none, day("2027-02-06"))
    5 => lot.rollover_limit += 1
    else => lot.last_day = each(none, day("2027-04-01"))
  }

  expect Ledger.restore(phone_plan(), entries) fails RestoreError.unknown_lot("2")
}

test "an entry whose numbers don't add up is refused" {
  var entry = saved_entry()
  match each(0..5) {
    0 => entry.use.quantity += 1
    1 => entry.use.is_indivisible = true
    2 => entry.portions[0].draws[0].units -= 1
    3 => entry.portions[1].source = :unlimited
    else => entry.portions[2].quantity = Int.max_value()
  }

  expect Ledger.restore(phone_plan(), [entry]) fails RestoreError.does_not_add_up("1")
}

test "an entry can't draw on another holder's lot, or another period's" {
  var entry = saved_entry()
  match each(0..4) {
    0 => entry.use.account = "bo"
    1 => entry.use.date = day("2027-02-01")
    2 => entry.use.date = day("2026-12-31")
    else => entry.portions[0].draws[0].lot.period = 1 << 50
  }

  expect Ledger.restore(phone_plan(), [entry]) fails RestoreError.unknown_lot("1")
}

test "entries can't spend the same units twice" {
  var other = saved_entry()
  expect Ledger.restore(phone_plan(), [saved_entry(), other]) fails AlreadyRecorded { id: "1" }
  other.use.id = "2"
  expect Ledger.restore(phone_plan(), [saved_entry(), other]) fails RestoreError.overdrawn("2")
  other.is_reversed = true
  expect Ledger.restore(phone_plan(), [saved_entry(), other]).history().size == 2

  var doubled = saved_entry()
  doubled.portions.push(doubled.portions[0])
  doubled.use.quantity += 100
  expect Ledger.restore(phone_plan(), [doubled]) fails RestoreError.overdrawn("1")
}

test "entries can't carry more forward than the rollover limit" {
  var ledger = Ledger.new(phone_plan())
  _ = ledger.record(call("1", "ann", "2027-02-05", 16))
  var other = ledger.history()[0]
  other.use.id = "2"
  expect Ledger.restore(phone_plan(), ledger.history() + [other]) fails RestoreError.overdrawn("2")
}

test "a plan in JSON can't have a negative allowance or an empty period" {
  text = json.encode(phone_plan())
  expect json.decode<Plan>(text.replace(`"units":100`, `"units":-1`)) fails json.Error { .. }
  expect json.decode<Plan>(text.replace(`"months":1`, `"months":0`)) fails json.Error { .. }
}

test "uses after a subscription's last day restore only if they were reversed" {
  plan = minutes_plan(:prorated)
  var ledger = used_in_february()
  for id in ["u1", "u2"] { _ = ledger.reverse(id) }
  ledger.cancel("s1", on("01-31"))
  expect anns_balance(through_json(plan, ledger), "01-31").total == 100

  var entries = ledger.history()
  expect Ledger.restore(plan, entries) fails RestoreError.unknown_subscription("u2")
  entries[1].is_reversed = false
  expect Ledger.restore(
    plan,
    entries,
    ledger.subscriptions(),
  ) fails RestoreError.after_subscription("u1")
}

fn fault_in(second: Subscription) -> SubscriptionError? {
  var plan = minutes_plan(:prorated)
  plan.allowances.append(pack_plan(none).allowances)
  _ = Ledger.restore(plan, [], [anns_minutes("s1", "01-01", "01-20"), second]) catch RestoreError(
    :bad_subscription(id, fault)
  ) {
    expect id == second.id
    return fault
  }

  none
}

test "a subscription that couldn't have been made is refused, even if it's void" {
  good = Subscription { ..anns_minutes("s2", "02-01"), last_day: each(none, day("2026-01-01")) }
  expect fault_in(good) is none
  expect fault_in(Subscription { ..good, id: "s1" }) == :id_taken
  expect fault_in(Subscription { ..good, allowance: "gold" }) == :unknown_allowance("gold")
  expect fault_in(Subscription { ..good, allowance: "pack" }) == :not_by_subscription("pack")
  expect fault_in(Subscription { ..good, holder: :everyone }) == :wrong_holder("minutes")
  expect fault_in(Subscription { ..good, first_day: day("2026-12-31") })
    == :starts_outside_allowance("minutes")
  expect fault_in(anns_minutes("s2", "01-31")) == :overlaps("s1")
}

test "an entry is refused if its subscription wouldn't have given it that lot" {
  ledger = used_in_february()
  var plan = minutes_plan(:prorated)
  var entries = ledger.history()
  var subscriptions = ledger.subscriptions()
  match each(0..7) {
    0 => subscriptions[0].holder = :account("bob")
    1 => subscriptions[0].first_day = on(each("01-02", "02-10"))
    2 => entries[0].use.account = "bob"
    3 => entries[0].portions[0].draws[0].lot.subscription = none
    // Whenever the subscription ended, the lot lasted until the use, and lapsed by February 28.
    4 => entries[0].portions[0].draws[0].lot.last_day = each(on("02-08"), on("03-01"), none)
    5 => {
      subscriptions[0].last_day = on("02-20")
      entries[0].portions[0].draws[0].lot.last_day = each(on("02-08"), on("03-01"), none)
    }
    else => plan.allowances[0].units = 200
  }

  expect Ledger.restore(plan, entries, subscriptions) fails RestoreError.unknown_lot("u2")
}

test "an entry may be from when its subscription ended sooner" {
  var entries = used_in_february().history()
  entries[0].portions[0].draws[0].lot.last_day = on(each("02-09", "02-19", "02-27"))
  subscription = anns_minutes("s1", "01-01", each(none, "02-20"))
  ledger = Ledger.restore(minutes_plan(:prorated), entries, [subscription])
  expect ledger.history() == entries and anns_balance(ledger, "02-20").total == 110
}

test "entries from before and after a cancellation share one lot" {
  var before = Ledger.new(pack_plan())
  before.subscribe(lees_pack("k1", "01-01"))
  var after = copy before
  after.cancel("k1", on("01-20"))
  _ = ann_uses(edit before, "u1", "01-10", 30)
  _ = ann_uses(edit after, "u2", "01-10", 21)
  expect Ledger.restore(
    pack_plan(),
    before.history() + after.history(),
    after.subscriptions(),
  ) fails RestoreError.overdrawn("u2")
}

test "a draw's lifetime may be left out, but not changed" {
  plan = minutes_plan(:own_dates)
  var ledger = Ledger.new(plan)
  ledger.subscribe(anns_minutes("s1", "01-01"))
  _ = ann_uses(edit ledger, "u1", "01-10", 60)
  var entries = ledger.history()
  expect entries[0].portions[0].draws[0].lifetime == :until(on("02-28"))

  entries[0].portions[0].draws[0].lifetime = each(Lifetime.until(on("03-31")), Lifetime.for_good)
  expect restore_saved(plan, entries, ledger.subscriptions()) fails RestoreError.unknown_lot("u1")
  entries[0].portions[0].draws[0].lifetime = none
  expect restore_saved(plan, entries, ledger.subscriptions()).history() == entries
}

test "a draw on a lot that isn't a subscription's has no lifetime, and can't be given one" {
  var plan = minutes_plan(:own_dates)
  plan.allowances[0].by_subscription = none
  var ledger = Ledger.new(plan)
  _ = ann_uses(edit ledger, "u1", "01-10", 60)
  var entries = ledger.history()
  expect not json.encode(entries).contains("lifetime")

  entries[0].portions[0].draws[0].lifetime = :until(on("02-28"))
  expect restore_saved(plan, entries, []) fails RestoreError.unknown_lot("u1")
}

fn complaint(entries: List<Entry>, subscriptions: List<Subscription>) -> Text {
  _ = restore_saved(own_pack_plan(), entries, subscriptions) catch e { return "{e}" }
  "it was restored"
}

test "a save with several faults is refused for the first" {
  var ledger = Ledger.new(own_pack_plan())
  ledger.subscribe(anns_pack("k1", "03-01"))
  _ = ann_uses(edit ledger, "u1", "03-10", 50)
  ledger.cancel("k1", on("03-31"))
  packs = ledger.subscriptions()
  first = ledger.history()[0]
  var second = first
  second.use.quantity = 51
  second.use.date = on("04-10")
  second.portions[0].draws[0].lot.subscription = "k9"
  second.portions[0].draws[0].lot.units = 60

  expect complaint([first, second], packs + packs)
    == "the subscription k1 can't be restored: the subscription's id is taken"
  expect complaint([first, second], packs) == "the use u1 has already been recorded"
  second.use.id = "u2"
  expect complaint([first, second], packs) == "the portions of the use u2 don't add up"
  second.use.quantity = 50
  expect complaint([first, second], packs) == "the use u2 drew on a subscription that's missing"
  second.portions[0].draws[0].lot.subscription = "k1"
  expect complaint([first, second], packs)
    == "the use u2 drew on units that this plan doesn't give it"
  second.portions[0].draws[0].lot.units = 50
  expect complaint([first, second], packs)
    == "the use u2 has units from a subscription that had ended"
  second.use.date = on("03-10")
  expect complaint([first, second], packs) == "the use u2 takes more than its allowance has left"
}
