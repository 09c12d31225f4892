// Customer records often hold an empty text for "no family".
import allowances { Ledger, Rule, Uncovered }
import ../core/helpers { day, split }
import ./helpers/general { reasons }
import ./helpers/phone { family_call, family_plan }

test "strangers with an empty family share nothing" {
  var ledger = Ledger.new(family_plan())
  for use in [family_call("1", "ann", "", 80), family_call("2", "bob", "", 50)] {
    previewed = ledger.preview(use)
    expect split(previewed) == "billed={use.quantity}"
    expect reasons(previewed)
      == "passed over family: its allowance is shared by groups, and the use names none"
    expect ledger.record(use) == previewed
    expect ledger.find(use.id)?.use == use
  }
}

test "a use with an empty family is refused if only families are covered" {
  var plan = family_plan()
  plan.rules.truncate(1)
  var ledger = Ledger.new(plan)
  expect ledger.record(family_call("1", "ann", "", 80)) fails Uncovered { shortfall: 80, .. }
}

test "one space names a group" {
  var ledger = Ledger.new(family_plan())
  expect split(ledger.record(family_call("1", "ann", " ", 80))) == "family=80"
  expect split(ledger.record(family_call("2", "bob", " ", 50))) == "family=20 billed=30"
}

test "the empty group has no balance" {
  ledger = Ledger.new(family_plan())
  date = day("2027-01-10")
  expect ledger.balance("family", :group(""), date) fails :wrong_holder("family")
  expect ledger.balance("family", :group(each("lee", " ")), date).total == 100
}

test "a condition can match an empty value" {
  var plan = family_plan()
  plan.rules[0] = Rule { name: "single", when: [:attribute("family", [""])], draws_on: :unlimited }
  expect split(Ledger.new(plan).preview(family_call("1", "ann", "", 80))) == "single=80"
}

test "an empty account is an account" {
  var plan = family_plan()
  plan.allowances[0].sharing = :per_account
  var ledger = Ledger.new(plan)
  expect split(ledger.record(family_call("1", "", "", 80))) == "family=80"
  expect ledger.balance("family", :account(""), day("2027-01-10")).total == 20
}
