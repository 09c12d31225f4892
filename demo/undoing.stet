// Ann has used 60 of her year's 1,200 units when she's cancelled by mistake.
import allowances { Allowance, Ledger, Plan, Renewal, Rule, Subscription, Use }
import time { Date }

fn main() {
  first_day = Date { year: 2027, month: 1, day: 1 }
  renewal = Renewal { interval: :months(12) }
  var ledger = Ledger.new(Plan {
    allowances: [
      Allowance { name: "yearly", units: 1200, first_day, renewal, by_subscription: :own_dates },
    ],
    rules: [Rule { name: "included", draws_on: :allowance("yearly") }],
  })

  subscription = Subscription { id: "s1", allowance: "yearly", holder: :account("ann"), first_day }
  ledger.subscribe(subscription)
  _ = ledger.record(Use { id: "u1", account: "ann", date: first_day, kind: "call", quantity: 60 })

  today = Date { year: 2027, month: 1, day: 25 }
  ledger.cancel("s1", Date { year: 2027, month: 1, day: 20 })
  Console.print("cancelled: {ledger.balance("yearly", :account("ann"), today).total} left")
  ledger.extend("s1", none)
  Console.print("extended: {ledger.balance("yearly", :account("ann"), today).total} left")
}
