// JSON as callers have already saved it. A round trip would still pass if a field or a case were
// renamed, and their ledgers could then no longer be read.
import allowances { Entry, Ledger, Plan, Portion, Subscription, Use }
import json
import ../core/helpers { day, split }
import ./helpers/general { ann_uses, call, on }
import ./helpers/subscribers { anns_pack, own_pack_plan }

const saved_plan = `
  {"allowances": [
    {"name": "minutes", "units": 100, "first_day": "2027-01-01", "sharing": "per_account",
      "renewal": {"interval": {"months": 1}, "rollover": {"periods": 1, "limit": 30}}},
    {"name": "pack", "units": 50, "first_day": "2027-01-01", "last_day": "2027-01-31",
      "sharing": {"per_group": "family"}},
    {"name": "pool", "units": 5, "first_day": "2027-01-01", "sharing": "everyone",
      "renewal": {"interval": {"days": 7}, "rollover": {"periods": null}}}
  ], "rules": [
    {"name": "included", "draws_on": {"allowance": "minutes"},
      "when": [{"kind": ["call"]}, {"at_least": 1}, {"on_or_after": "2027-01-01"}],
      "unless": [{"attribute": ["zone", ["us"]]}, {"weekday": ["sunday"]}]},
    {"name": "pack", "draws_on": {"allowance": "pack"},
      "when": [{"account": ["ann"]}, {"at_most": 500}, {"on_or_before": "2027-12-31"}],
      "unless": []},
    {"name": "pool", "draws_on": {"allowance": "pool"}, "when": [], "unless": []},
    {"name": "billed", "draws_on": "unlimited", "when": [], "unless": []}
  ]}
  `

const saved_entries = `
  [{"use": {"id": "1", "account": "ann", "date": "2027-01-05", "kind": "call", "quantity": 170,
      "attributes": {"family": "lee"}, "is_indivisible": false},
    "portions": [
      {"rule": "included", "source": {"allowance": "minutes"}, "quantity": 100, "draws": [
        {"lot": {"allowance": "minutes", "holder": {"account": "ann"}, "period": 0, "units": 100,
          "first_day": "2027-01-01", "renews_on": "2027-02-01", "rollover_limit": 30,
          "last_day": "2027-02-28"}, "units": 100}]},
      {"rule": "pack", "source": {"allowance": "pack"}, "quantity": 50, "draws": [
        {"lot": {"allowance": "pack", "holder": {"group": "lee"}, "period": 0, "units": 50,
          "first_day": "2027-01-01", "rollover_limit": 0, "last_day": "2027-01-31"}, "units": 50}]},
      {"rule": "pool", "source": {"allowance": "pool"}, "quantity": 5, "draws": [
        {"lot": {"allowance": "pool", "holder": "everyone", "period": 0, "units": 5,
          "first_day": "2027-01-01", "renews_on": "2027-01-08", "rollover_limit": 5}, "units": 5}]},
      {"rule": "billed", "source": "unlimited", "quantity": 15, "draws": []}],
    "is_reversed": true}]
  `

test "a saved plan and its entries still mean what they did" {
  plan = json.decode_strict<Plan>(saved_plan)
  entries = json.decode_strict<List<Entry>>(saved_entries)
  var ledger = Ledger.new(plan)
  use = call("1", "ann", "2027-01-05", 170)
  _ = ledger.record(use)
  _ = ledger.reverse("1")
  expect entries == ledger.history()

  restored = Ledger.restore(plan, entries)
  expect split(restored.preview(Use { ..use, id: "2", date: day("2027-02-01") }))
    == "included=130 pool=25 billed=15"
}

test "a saved plan may leave out what has a default" {
  plan = json.decode_strict<Plan>(`
    {"allowances": [{"name": "minutes", "units": 10, "first_day": "2027-01-01",
      "renewal": {"interval": {"months": 1}, "rollover": {}}}],
    "rules": [{"name": "included", "draws_on": {"allowance": "minutes"}}]}
    `)
  expect Ledger.new(plan).balance("minutes", :account("ann"), day("2027-03-01")).total == 20
}

test "saved subscriptions, and an entry from before a cancellation, still mean what they did" {
  plan = json.decode_strict<Plan>(`
    {"allowances": [
      {"name": "minutes", "units": 100, "first_day": "2027-01-01", "by_subscription": "prorated",
        "renewal": {"interval": {"months": 1}}},
      {"name": "pack", "units": 50, "first_day": "2027-01-01", "by_subscription": "own_dates"}
    ], "rules": []}
    `)
  subscriptions = json.decode_strict<List<Subscription>>(`
    [{"id": "s1", "allowance": "minutes", "holder": {"account": "ann"}, "first_day": "2027-02-20",
      "last_day": "2027-02-25"},
    {"id": "k1", "allowance": "pack", "holder": {"account": "ann"}, "first_day": "2027-02-21"}]
    `)
  entries = json.decode_strict<List<Entry>>(`
    [{"use": {"id": "1", "account": "ann", "date": "2027-02-20", "kind": "call", "quantity": 2},
      "portions": [
        {"rule": "included", "source": {"allowance": "minutes"}, "quantity": 2, "draws": [
          {"lot": {"allowance": "minutes", "holder": {"account": "ann"}, "subscription": "s1",
            "period": 1, "units": 32, "first_day": "2027-02-20", "renews_on": "2027-03-01",
            "rollover_limit": 0, "last_day": "2027-02-28"}, "units": 2}]}]}]
    `)
  ledger = Ledger.restore(plan, entries, subscriptions)
  expect ledger.balance("minutes", :account("ann"), day("2027-02-25")).total == 30
  expect ledger.balance("pack", :account("ann"), day("2027-02-25")).total == 50
}

test "a saved draw's lifetime still means what it did" {
  var plan = own_pack_plan()
  (last_day, lifetime) = each((none, `"for_good"`), (some(on("04-30")), `{"until": "2027-04-30"}`))
  plan.allowances[0].last_day = last_day
  var ledger = Ledger.new(plan)
  ledger.subscribe(anns_pack("k1", "03-01"))
  ledger.cancel("k1", on("03-31"))
  saved = `
    {"rule": "included", "source": {"allowance": "pack"}, "quantity": 20, "draws": [
      {"lot": {"allowance": "pack", "holder": {"account": "ann"}, "subscription": "k1", "period": 0,
        "units": 50, "first_day": "2027-03-01", "rollover_limit": 0, "last_day": "2027-03-31"},
      "units": 20, "lifetime": LIFETIME}]}
    `
  expect ann_uses(edit ledger, "u1", "03-10", 20).portions
    == [json.decode_strict<Portion>(saved.replace("LIFETIME", lifetime))]
}
