// Ann joins the basic plan in February, and moves to plus in the middle of April.
import allowances { Allowance, Ledger, Plan, Renewal, Rule, Subscription, Use }
import time { Date }

fn main() {
  basic = Allowance {
    name: "basic",
    units: 100,
    first_day: Date { year: 2027, month: 1, day: 1 },
    renewal: Renewal { interval: :months(1) },
    by_subscription: :prorated,
  }

  var ledger = Ledger.new(Plan {
    allowances: [basic, Allowance { ..basic, name: "plus", units: 300 }],
    rules: [
      Rule { name: "basic", draws_on: :allowance("basic") },
      Rule { name: "plus", draws_on: :allowance("plus") },
      Rule { name: "billed", draws_on: :unlimited },
    ],
  })

  joined = Date { year: 2027, month: 2, day: 20 }
  first = Subscription { id: "s1", allowance: "basic", holder: :account("ann"), first_day: joined }
  ledger.subscribe(first)

  moved = Date { year: 2027, month: 4, day: 16 }
  ledger.cancel("s1", Date { year: 2027, month: 4, day: 15 })
  ledger.subscribe(Subscription { ..first, id: "s2", allowance: "plus", first_day: moved })

  use = Use { id: "call-1", account: "ann", date: moved, kind: "call", quantity: 170 }
  coverage = ledger.record(use)
  for passed in coverage.passed_over { Console.print("{passed}") }
  for portion in coverage.portions { Console.print("{portion}") }
}
