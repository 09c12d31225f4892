// Reading and restoring what callers have already saved, with this version or an earlier one. A
// round trip would still pass if a field or a case were renamed, and their ledgers could then no
// longer be read.
import allowances {
  Entry, Ledger, Plan, Portion, Renewal, RestoreError, Rollover, Subscription, Uncovered, Use,
}
import json
import random
import ../../core/helpers { day, split }
import ../helpers/general { ann_uses, anns_balance, call, ending_on, on, through_json }
import ../helpers/phone { family_call, family_plan }
import ../helpers/samples { sample_plan, sample_use }
import ../helpers/subscribers { anns_pack, minutes_plan, own_pack_plan, used_in_february }

const saved_plan = `
  {"allowances": [
    {"name": "minutes", "units": 100, "first_day": "2027-01-01", "sharing": "per_account",
      "renewal": {"interval": {"months": 1}, "rollover": {"periods": 1, "limit": 30}}},
    {"name": "pack", "units": 50, "first_day": "2027-01-01", "last_day": "2027-01-31",
      "sharing": {"per_group": "family"}},
    {"name": "pool", "units": 5, "first_day": "2027-01-01", "sharing": "everyone",
      "renewal": {"interval": {"days": 7}, "rollover": {"periods": null}}}
  ], "rules": [
    {"name": "included", "draws_on": {"allowance": "minutes"},
      "when": [{"kind": ["call"]}, {"at_least": 1}, {"on_or_after": "2027-01-01"}],
      "unless": [{"attribute": ["zone", ["us"]]}, {"weekday": ["sunday"]}]},
    {"name": "pack", "draws_on": {"allowance": "pack"},
      "when": [{"account": ["ann"]}, {"at_most": 500}, {"on_or_before": "2027-12-31"}],
      "unless": []},
    {"name": "pool", "draws_on": {"allowance": "pool"}, "when": [], "unless": []},
    {"name": "billed", "draws_on": "unlimited", "when": [], "unless": []}
  ]}
  `

const saved_entries = `
  [{"use": {"id": "1", "account": "ann", "date": "2027-01-05", "kind": "call", "quantity": 170,
      "attributes": {"family": "lee"}, "is_indivisible": false},
    "portions": [
      {"rule": "included", "source": {"allowance": "minutes"}, "quantity": 100, "draws": [
        {"lot": {"allowance": "minutes", "holder": {"account": "ann"}, "period": 0, "units": 100,
          "first_day": "2027-01-01", "renews_on": "2027-02-01", "rollover_limit": 30,
          "last_day": "2027-02-28"}, "units": 100}]},
      {"rule": "pack", "source": {"allowance": "pack"}, "quantity": 50, "draws": [
        {"lot": {"allowance": "pack", "holder": {"group": "lee"}, "period": 0, "units": 50,
          "first_day": "2027-01-01", "rollover_limit": 0, "last_day": "2027-01-31"}, "units": 50}]},
      {"rule": "pool", "source": {"allowance": "pool"}, "quantity": 5, "draws": [
        {"lot": {"allowance": "pool", "holder": "everyone", "period": 0, "units": 5,
          "first_day": "2027-01-01", "renews_on": "2027-01-08", "rollover_limit": 5}, "units": 5}]},
      {"rule": "billed", "source": "unlimited", "quantity": 15, "draws": []}],
    "is_reversed": true}]
  `

test "a saved plan and its entries still mean what they did" {
  plan = json.decode_strict<Plan>(saved_plan)
  entries = json.decode_strict<List<Entry>>(saved_entries)
  var ledger = Ledger.new(plan)
  use = call("1", "ann", "2027-01-05", 170)
  _ = ledger.record(use)
  _ = ledger.reverse("1")
  expect entries == ledger.history()

  restored = Ledger.restore(plan, entries)
  expect split(restored.preview(Use { ..use, id: "2", date: day("2027-02-01") }))
    == "included=130 pool=25 billed=15"
}

test "a saved plan may leave out what has a default" {
  plan = json.decode_strict<Plan>(`
    {"allowances": [{"name": "minutes", "units": 10, "first_day": "2027-01-01",
      "renewal": {"interval": {"months": 1}, "rollover": {}}}],
    "rules": [{"name": "included", "draws_on": {"allowance": "minutes"}}]}
    `)
  expect Ledger.new(plan).balance("minutes", :account("ann"), day("2027-03-01")).total == 20
}

test "saved subscriptions, and an entry from before a cancellation, still mean what they did" {
  plan = json.decode_strict<Plan>(`
    {"allowances": [
      {"name": "minutes", "units": 100, "first_day": "2027-01-01", "by_subscription": "prorated",
        "renewal": {"interval": {"months": 1}}},
      {"name": "pack", "units": 50, "first_day": "2027-01-01", "by_subscription": "own_dates"}
    ], "rules": []}
    `)
  subscriptions = json.decode_strict<List<Subscription>>(`
    [{"id": "s1", "allowance": "minutes", "holder": {"account": "ann"}, "first_day": "2027-02-20",
      "last_day": "2027-02-25"},
    {"id": "k1", "allowance": "pack", "holder": {"account": "ann"}, "first_day": "2027-02-21"}]
    `)
  entries = json.decode_strict<List<Entry>>(`
    [{"use": {"id": "1", "account": "ann", "date": "2027-02-20", "kind": "call", "quantity": 2},
      "portions": [
        {"rule": "included", "source": {"allowance": "minutes"}, "quantity": 2, "draws": [
          {"lot": {"allowance": "minutes", "holder": {"account": "ann"}, "subscription": "s1",
            "period": 1, "units": 32, "first_day": "2027-02-20", "renews_on": "2027-03-01",
            "rollover_limit": 0, "last_day": "2027-02-28"}, "units": 2}]}]}]
    `)
  ledger = Ledger.restore(plan, entries, subscriptions)
  expect ledger.balance("minutes", :account("ann"), day("2027-02-25")).total == 30
  expect ledger.balance("pack", :account("ann"), day("2027-02-25")).total == 50
}

test "a saved draw's lifetime still means what it did" {
  var plan = own_pack_plan()
  (last_day, lifetime) = each((none, `"for_good"`), (some(on("04-30")), `{"until": "2027-04-30"}`))
  plan.allowances[0].last_day = last_day
  var ledger = Ledger.new(plan)
  ledger.subscribe(anns_pack("k1", "03-01"))
  ledger.cancel("k1", on("03-31"))
  saved = `
    {"rule": "included", "source": {"allowance": "pack"}, "quantity": 20, "draws": [
      {"lot": {"allowance": "pack", "holder": {"account": "ann"}, "subscription": "k1", "period": 0,
        "units": 50, "first_day": "2027-03-01", "rollover_limit": 0, "last_day": "2027-03-31"},
      "units": 20, "lifetime": LIFETIME}]}
    `
  expect ann_uses(edit ledger, "u1", "03-10", 20).portions
    == [json.decode_strict<Portion>(saved.replace("LIFETIME", lifetime))]
}

// The package wrote this when an empty value still named a group.
const empty_group_entry = `
  {"use": {"id": "1", "account": "ann", "date": "2027-01-10", "kind": "call", "quantity": 80,
      "attributes": {"family": ""}, "is_indivisible": false},
    "portions": [{"rule": "family", "source": {"allowance": "family"}, "quantity": 80, "draws": [
      {"lot": {"allowance": "family", "holder": {"group": ""}, "period": 0, "units": 100,
        "first_day": "2027-01-01", "rollover_limit": 0}, "units": 80}]}],
    "is_reversed": false}
  `

test "a saved draw on the empty group is restored and reversed, but nothing more is drawn" {
  entry = json.decode_strict<Entry>(empty_group_entry)
  var ledger = Ledger.restore(family_plan(), [entry])
  expect ledger.history() == [entry]
  expect split(ledger.record(family_call("2", "bob", "", 50))) == "billed=50"
  expect ledger.reverse("1").map(portion => "{portion}") == ["80 under family"]
  expect split(ledger.record(family_call("3", "ann", "", 80))) == "billed=80"
  expect ledger.balance("family", :group(""), day("2027-01-10")) fails :wrong_holder("family")
  expect Ledger.restore(family_plan(), ledger.history()).history() == ledger.history()
}

test "saved entries can't overdraw the empty group" {
  entry = json.decode_strict<Entry>(empty_group_entry)
  other = Entry { ..entry, use: Use { ..entry.use, id: "2" } }
  expect Ledger.restore(family_plan(), [entry, other]) fails RestoreError.overdrawn("2")
}

test "a saved entry can't mix up the empty group with another, or with none" {
  var entry = json.decode_strict<Entry>(empty_group_entry)
  match each(0..3) {
    0 => entry.use.attributes = Map()
    1 => entry.use.attributes["family"] = "lee"
    else => entry.portions[0].draws[0].lot.holder = :group("lee")
  }

  expect Ledger.restore(family_plan(), [entry]) fails RestoreError.unknown_lot("1")
}

// An empty value used to name a group like any other, so renaming a group gives such a ledger.
test "any saved ledger that drew on the empty group is restored, and can be reversed" (seed: u64) {
  var rng = random.new(seed)
  plan = sample_plan(edit rng)
  var ledger = Ledger.new(plan)
  for step in 0..20 {
    _ = ledger.record(sample_use(edit rng, "{step}")) catch Uncovered(_) {}
  }

  entries = json.decode_strict<List<Entry>>(json.encode(ledger.history()).replace(`"red"`, `""`))
  var restored = Ledger.restore(plan, entries)
  expect restored.history() == entries
  for entry in entries { expect restored.reverse(entry.use.id) == entry.portions }
}

// Ann's pack was cancelled to March 31, used for 20 and extended. This is what was saved before a
// draw kept its lot's lifetime.
const earlier_entries = `
  [{"use":{"id":"u1","account":"ann","date":"2027-03-10","kind":"call","quantity":20,
      "attributes":{},"is_indivisible":false},
    "portions":[{"rule":"included","source":{"allowance":"pack"},"quantity":20,"draws":[
      {"lot":{"allowance":"pack","holder":{"account":"ann"},"subscription":"k1","period":0,
        "units":50,"first_day":"2027-03-01","rollover_limit":0,"last_day":"2027-03-31"},
      "units":20}]}],
    "is_reversed":false}]
  `

test "an entry from an earlier version restores as it did, and a new one on its lot is checked" {
  shorter = ending_on(own_pack_plan(), "04-30")
  entries = json.decode_strict<List<Entry>>(earlier_entries)
  subscriptions = json.decode_strict<List<Subscription>>(`
    [{"id":"k1","allowance":"pack","holder":{"account":"ann"},"first_day":"2027-03-01"}]
    `)
  expect Ledger.restore(shorter, entries, subscriptions).history() == entries

  var ledger = Ledger.restore(own_pack_plan(), entries, subscriptions)
  expect ledger.history() == entries
  expect split(ann_uses(edit ledger, "u2", "04-10", 40)) == "included=30 billed=10"
  restored = through_json(own_pack_plan(), ledger)
  expect restored.balance("pack", :account("ann"), on("04-10")).total == 0
  expect through_json(shorter, ledger) fails RestoreError.unknown_lot("u2")
}

test "a plan may lengthen a subscription's lot only if its draws are from an earlier version" {
  ledger = used_in_february()
  var earlier = ledger.history()
  for edit entry in earlier { entry.portions[0].draws[0].lifetime = none }
  var plan = minutes_plan(:prorated)
  plan.allowances[0].renewal = Renewal {
    interval: :months(1),
    rollover: Rollover { periods: 2, limit: 30 },
  }

  expect through_json(plan, ledger) fails RestoreError.unknown_lot("u2")
  restored = Ledger.restore(plan, earlier, ledger.subscriptions())
  expect anns_balance(restored, "03-01").lots.map(remainder => remainder.left) == [10, 30, 100]

  plan.allowances[0].last_day = on("02-27")
  expect Ledger.restore(
    plan,
    each(earlier, ledger.history()),
    ledger.subscriptions(),
  ) fails RestoreError.unknown_lot("u2")
}
