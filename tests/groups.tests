// Customer records often hold an empty text for "no family".
import allowances { Allowance, Entry, Ledger, Plan, RestoreError, Rule, Uncovered, Units, Use }
import json
import ../core/helpers { day, split }
import ./helpers/general { call, on, plan_of, reasons }

fn family_plan() -> Plan {
  plan_of("family", Allowance {
    name: "family",
    units: 100,
    first_day: on("01-01"),
    sharing: :per_group("family"),
  })
}

fn family_call(id: Str, account: Str, family: Str, quantity: Units) -> Use {
  var use = call(id, account, "2027-01-10", quantity)
  use.attributes["family"] = family
  use
}

test "strangers with an empty family share nothing" {
  var ledger = Ledger.new(family_plan())
  for use in [family_call("1", "ann", "", 80), family_call("2", "bob", "", 50)] {
    previewed = ledger.preview(use)
    expect split(previewed) == "billed={use.quantity}"
    expect reasons(previewed)
      == "passed over family: its allowance is shared by groups, and the use names none"
    expect ledger.record(use) == previewed
    expect ledger.find(use.id)?.use == use
  }
}

test "a use with an empty family is refused if only families are covered" {
  var plan = family_plan()
  plan.rules.truncate(1)
  var ledger = Ledger.new(plan)
  expect ledger.record(family_call("1", "ann", "", 80)) fails Uncovered { shortfall: 80, .. }
}

test "one space names a group" {
  var ledger = Ledger.new(family_plan())
  expect split(ledger.record(family_call("1", "ann", " ", 80))) == "family=80"
  expect split(ledger.record(family_call("2", "bob", " ", 50))) == "family=20 billed=30"
}

test "the empty group has no balance" {
  ledger = Ledger.new(family_plan())
  date = day("2027-01-10")
  expect ledger.balance("family", :group(""), date) fails :wrong_holder("family")
  expect ledger.balance("family", :group(each("lee", " ")), date).total == 100
}

test "a condition can match an empty value" {
  var plan = family_plan()
  plan.rules[0] = Rule { name: "single", when: [:attribute("family", [""])], draws_on: :unlimited }
  expect split(Ledger.new(plan).preview(family_call("1", "ann", "", 80))) == "single=80"
}

test "an empty account is an account" {
  var plan = family_plan()
  plan.allowances[0].sharing = :per_account
  var ledger = Ledger.new(plan)
  expect split(ledger.record(family_call("1", "", "", 80))) == "family=80"
  expect ledger.balance("family", :account(""), day("2027-01-10")).total == 20
}

// The package wrote this when an empty value still named a group.
const saved_entry = `
  {"use": {"id": "1", "account": "ann", "date": "2027-01-10", "kind": "call", "quantity": 80,
      "attributes": {"family": ""}, "is_indivisible": false},
    "portions": [{"rule": "family", "source": {"allowance": "family"}, "quantity": 80, "draws": [
      {"lot": {"allowance": "family", "holder": {"group": ""}, "period": 0, "units": 100,
        "first_day": "2027-01-01", "rollover_limit": 0}, "units": 80}]}],
    "is_reversed": false}
  `

test "a saved draw on the empty group is restored and reversed, but nothing more is drawn" {
  entry = json.decode_strict<Entry>(saved_entry)
  var ledger = Ledger.restore(family_plan(), [entry])
  expect ledger.history() == [entry]
  expect split(ledger.record(family_call("2", "bob", "", 50))) == "billed=50"
  expect ledger.reverse("1").map(portion => "{portion}") == ["80 under family"]
  expect split(ledger.record(family_call("3", "ann", "", 80))) == "billed=80"
  expect ledger.balance("family", :group(""), day("2027-01-10")) fails :wrong_holder("family")
  expect Ledger.restore(family_plan(), ledger.history()).history() == ledger.history()
}

test "saved entries can't overdraw the empty group" {
  entry = json.decode_strict<Entry>(saved_entry)
  other = Entry { ..entry, use: Use { ..entry.use, id: "2" } }
  expect Ledger.restore(family_plan(), [entry, other]) fails RestoreError.overdrawn("2")
}

test "a saved entry can't mix up the empty group with another, or with none" {
  var entry = json.decode_strict<Entry>(saved_entry)
  match each(0..3) {
    0 => entry.use.attributes = Map()
    1 => entry.use.attributes["family"] = "lee"
    else => entry.portions[0].draws[0].lot.holder = :group("lee")
  }

  expect Ledger.restore(family_plan(), [entry]) fails RestoreError.unknown_lot("1")
}
