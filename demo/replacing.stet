// From March, 100 units a month become 200. Ann renews on the 15th.
import allowances { Allowance, Ledger, Plan, Rule }

// Returns the ledger under a plan that has the new allowance too.
fn replace_allowance(ledger: Ledger, take plan: Plan, new: Allowance) -> Ledger {
  eve = new.first_day.plus_days(-1) else panic("there's an earlier date")
  plan.allowances.push(new)
  plan.rules[0].when.push(:on_or_before(eve))
  plan.rules.insert(1, Rule { name: new.name, draws_on: :allowance(new.name) })
  Ledger.restore(plan, ledger.history(), ledger.subscriptions())
}
