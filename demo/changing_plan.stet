// Ann joins the basic plan in February, and moves to plus in the middle of April.
import allowances { Allowance, Ledger, Plan, Renewal, Rule, Subscription, Use }
import time { Date }

// Ends a subscription on the day before another starts. If either call is refused, nothing changes.
pub fn change_plan(edit ledger: Ledger, id: Str, next: Subscription) {
  eve = next.first_day.plus_days(-1) else panic("there's an earlier date")
  last_day = ledger.find_subscription(id)?.last_day
  ledger.cancel(id, eve)
  ledger.subscribe(next) catch refusal {
    ledger.extend(id, last_day)
    fail refusal
  }
}

fn main() {
  basic = Allowance {
    name: "basic",
    units: 100,
    first_day: Date { year: 2027, month: 1, day: 1 },
    renewal: Renewal { interval: :months(1) },
    by_subscription: :prorated,
  }

  var ledger = Ledger.new(Plan {
    allowances: [basic, Allowance { ..basic, name: "plus", units: 300 }],
    rules: [
      Rule { name: "basic", draws_on: :allowance("basic") },
      Rule { name: "plus", draws_on: :allowance("plus") },
      Rule { name: "billed", draws_on: :unlimited },
    ],
  })

  joined = Date { year: 2027, month: 2, day: 20 }
  first = Subscription { id: "s1", allowance: "basic", holder: :account("ann"), first_day: joined }
  ledger.subscribe(first)

  moved = Date { year: 2027, month: 4, day: 16 }
  second = Subscription { ..first, id: "s2", allowance: "plus", first_day: moved }
  change_plan(edit ledger, "s1", second)

  use = Use { id: "call-1", account: "ann", date: moved, kind: "call", quantity: 170 }
  coverage = ledger.record(use)
  for passed in coverage.passed_over { Console.print("{passed}") }
  for portion in coverage.portions { Console.print("{portion}") }
}
