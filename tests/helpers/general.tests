// Helpers that suit any plan. Those that core/ needs too are in core/helpers.tests.
import allowances {
  Allowance, Balance, Coverage, Entry, Ledger, Plan, Rule, Subscription, Units, Use,
}
import json
import time { Date }
import ../../core/helpers { day }

// A day of 2027.
pub fn on(month_and_day: Str) -> Date { day("2027-{month_and_day}") }

// A call by a member of the family Lee.
pub fn call(id: Str, account: Str, date: Str, quantity: Units) -> Use {
  attributes = Map<Text, Text>.of_pairs([("family", "lee")])
  Use { id, account, date: day(date), kind: "call", quantity, attributes }
}

// Records a use by Ann, of the family Lee.
pub fn ann_uses(edit ledger: Ledger, id: Str, date: Str, quantity: Units) -> Coverage {
  ledger.record(call(id, "ann", "{on(date)}", quantity))
}

pub fn anns_balance(ledger: Ledger, date: Str) -> Balance {
  ledger.balance("minutes", :account("ann"), on(date))
}

// A plan that bills whatever its one rule doesn't cover.
pub fn then_billed(rule: Rule, allowances: List<Allowance> = []) -> Plan {
  Plan { allowances, rules: [rule, Rule { name: "billed", draws_on: :unlimited }] }
}

// The same, for a rule that just draws on an allowance.
pub fn plan_of(rule: Str, allowance: Allowance) -> Plan {
  then_billed(Rule { name: rule, draws_on: :allowance(allowance.name) }, [allowance])
}

// Writes a save as JSON, reads it back and restores it.
pub fn restore_saved(
  plan: Plan,
  entries: List<Entry>,
  subscriptions: List<Subscription>,
) -> Ledger {
  Ledger.restore(
    json.decode_strict<Plan>(json.encode(plan)),
    json.decode_strict<List<Entry>>(json.encode(entries)),
    json.decode_strict<List<Subscription>>(json.encode(subscriptions)),
  )
}

// Saves a ledger, and restores it under a plan.
pub fn through_json(plan: Plan, ledger: Ledger) -> Ledger {
  restored = restore_saved(plan, ledger.history(), ledger.subscriptions())
  expect restored.history() == ledger.history()
    and restored.subscriptions() == ledger.subscriptions()
  restored
}

// When the units of each lot expire.
pub fn expiries(balance: Balance) -> List<Text> {
  balance.lots.map(
    remainder => remainder.expiries
      .map(expiry => {
        how_long = if expiry.last_day is some(last) { "until {last}" } else { "for good" }
        "{expiry.units} {how_long}"
      })
      .join(", ")
  )
}

// Why rules were passed over, as a customer would read it.
pub fn reasons(coverage: Coverage) -> Text {
  coverage.passed_over.map(passed => "{passed}").join("; ")
}

// Returns why a change to the subscriptions is refused, and checks that it then left them alone.
pub fn refusal<E>(edit ledger: Ledger, change: fn(edit Ledger) fails E) -> E? {
  before = ledger.subscriptions()
  change(edit ledger) catch e {
    expect ledger.subscriptions() == before
    return e
  }

  none
}

// Gives a plan's first allowance a last day.
pub fn ending_on(take plan: Plan, last_day: Str) -> Plan {
  plan.allowances[0].last_day = on(last_day)
  plan
}
