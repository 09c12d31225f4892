// From March, 100 units a month become 200. Ann renews on the 15th, so that's when she moves.
import allowances { Allowance, CancellationError, Ledger, Plan, Renewal, Rule, Subscription, Use }
import time { Date }

// Ends a subscription on the day before another starts. If either call is refused, nothing changes.
fn change_plan(edit ledger: Ledger, id: Str, next: Subscription) {
  eve = next.first_day.plus_days(-1) else panic("there's an earlier date")
  last_day = ledger.find_subscription(id)?.last_day
  ledger.cancel(id, eve)
  ledger.subscribe(next) catch refusal {
    ledger.extend(id, last_day)
    fail refusal
  }
}

// Moves a subscription to a new allowance, at its first renewal on or after that one's first day.
// Packs stay as they are, and so do subscriptions that end before then or are to other allowances.
fn move_at_renewal(edit ledger: Ledger, present: Subscription, from: Allowance, to: Allowance) {
  if present.allowance != from.name { return }
  renewal = from.renewal else return
  origin = if from.by_subscription == :own_dates { present.first_day } else { from.first_day }
  for period in 0..Int.max_value() {
    start = match renewal.interval {
      :days(days) => origin.plus_days(period * days)
      :months(months) => origin.plus_months(period * months)
    }

    first_day = max(start else return, present.first_day)
    if present.last_day is some(last) and last < first_day { return }
    if first_day < to.first_day { continue }
    next = Subscription { ..present, id: "{present.id} {to.name}", allowance: to.name, first_day }

    // If this period or a later one has already been drawn on, try the next.
    change_plan(edit ledger, present.id, next) catch CancellationError(:used_later(_)) { continue }
    return
  }
}

fn main() {
  small = Allowance {
    name: "small",
    units: 100,
    first_day: Date { year: 2027, month: 1, day: 1 },
    renewal: Renewal { interval: :months(1) },
    by_subscription: :own_dates,
  }

  var plan = Plan {
    allowances: [small],
    rules: [
      Rule { name: "small", draws_on: :allowance("small") },
      Rule { name: "billed", draws_on: :unlimited },
    ],
  }

  var ledger = Ledger.new(plan)
  first_day = Date { year: 2027, month: 1, day: 15 }
  ledger.subscribe(Subscription {
    id: "s1",
    allowance: "small",
    holder: :account("ann"),
    first_day,
  })

  // The old allowance and its rule stay as they are, and the new rule comes next.
  march = Date { year: 2027, month: 3, day: 1 }
  large = Allowance { ..small, name: "large", units: 200, first_day: march }
  plan.allowances.push(large)
  plan.rules.insert(1, Rule { name: "large", draws_on: :allowance("large") })
  ledger = Ledger.restore(plan, ledger.history(), ledger.subscriptions())
  for subscription in ledger.subscriptions() {
    move_at_renewal(edit ledger, subscription, small, large) catch refusal {
      Console.print("{subscription.id} stays as it was: {refusal}")
    }
  }

  for day in [14, 15] {
    date = march.with_day(day)
    coverage = ledger.record(Use { id: "{day}", account: "ann", date, kind: "call", quantity: 60 })
    for portion in coverage.portions { Console.print("{date}: {portion}") }
  }
}
