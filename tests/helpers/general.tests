// Helpers that suit any plan. Those that core/ needs too are in core/helpers.tests.
import allowances { Balance, Coverage, Entry, Ledger, Plan, Subscription, Units, Use }
import json
import time { Date }
import ../../core/helpers { day }

// A day of 2027.
pub fn on(month_and_day: Str) -> Date { day("2027-{month_and_day}") }

// A call by a member of the family Lee.
pub fn call(id: Str, account: Str, date: Str, quantity: Units) -> Use {
  attributes = Map<Text, Text>.of_pairs([("family", "lee")])
  Use { id, account, date: day(date), kind: "call", quantity, attributes }
}

// Saves a ledger, and restores it under a plan.
pub fn through_json(plan: Plan, ledger: Ledger) -> Ledger {
  restored = Ledger.restore(
    json.decode_strict<Plan>(json.encode(plan)),
    json.decode_strict<List<Entry>>(json.encode(ledger.history())),
    json.decode_strict<List<Subscription>>(json.encode(ledger.subscriptions())),
  )

  expect restored.history() == ledger.history()
    and restored.subscriptions() == ledger.subscriptions()
  restored
}

// When the units of each lot expire.
pub fn expiries(balance: Balance) -> List<Text> {
  balance.lots.map(
    remainder => remainder.expiries
      .map(expiry => {
        how_long = if expiry.last_day is some(last) { "until {last}" } else { "for good" }
        "{expiry.units} {how_long}"
      })
      .join(", ")
  )
}

pub fn reasons(coverage: Coverage) -> Text {
  coverage.passed_over.map(passed => "{passed}").join("; ")
}
