# Recipes
Each of these is a whole program, which you can run as [README.md](../README.md#recording-a-use) shows. [The reference](reference.md) describes the calls that they make.

## Changing a customer's plan
To change a customer's plan, cancel one subscription and start another on the next day. If the new one is refused, undo the cancellation by extending:

```stet
// Ann joins the basic plan in February, and moves to plus in the middle of April.
import my/allowances { Allowance, Ledger, Plan, Renewal, Rule, Subscription, Use }
import time { Date }

// Ends a subscription on the day before another starts. If either call is refused, nothing changes.
pub fn change_plan(edit ledger: Ledger, id: Str, next: Subscription) {
  eve = next.first_day.plus_days(-1) else panic("there's an earlier date")
  last_day = ledger.find_subscription(id)?.last_day
  ledger.cancel(id, eve)
  ledger.subscribe(next) catch refusal {
    ledger.extend(id, last_day)
    fail refusal
  }
}

fn main() {
  basic = Allowance {
    name: "basic",
    units: 100,
    first_day: Date { year: 2027, month: 1, day: 1 },
    renewal: Renewal { interval: :months(1) },
    by_subscription: :prorated,
  }

  var ledger = Ledger.new(Plan {
    allowances: [basic, Allowance { ..basic, name: "plus", units: 300 }],
    rules: [
      Rule { name: "basic", draws_on: :allowance("basic") },
      Rule { name: "plus", draws_on: :allowance("plus") },
      Rule { name: "billed", draws_on: :unlimited },
    ],
  })

  joined = Date { year: 2027, month: 2, day: 20 }
  first = Subscription { id: "s1", allowance: "basic", holder: :account("ann"), first_day: joined }
  ledger.subscribe(first)

  moved = Date { year: 2027, month: 4, day: 16 }
  second = Subscription { ..first, id: "s2", allowance: "plus", first_day: moved }
  change_plan(edit ledger, "s1", second)

  use = Use { id: "call-1", account: "ann", date: moved, kind: "call", quantity: 170 }
  coverage = ledger.record(use)
  for passed in coverage.passed_over { Console.print("{passed}") }
  for portion in coverage.portions { Console.print("{portion}") }
}
```

That prints:

```text
passed over basic: it needs a subscription on that date
150 under plus
20 under billed
```

Extending at once to the old last day always succeeds. After a change, save both subscriptions together.

## Undoing a cancellation
To undo a cancellation, extend the subscription to the last day that it had before:

```stet
// Ann has used 60 of her year's 1,200 units when she's cancelled by mistake.
import my/allowances { Allowance, Ledger, Plan, Renewal, Rule, Subscription, Use }
import time { Date }

fn main() {
  first_day = Date { year: 2027, month: 1, day: 1 }
  renewal = Renewal { interval: :months(12) }
  var ledger = Ledger.new(Plan {
    allowances: [
      Allowance { name: "yearly", units: 1200, first_day, renewal, by_subscription: :own_dates },
    ],
    rules: [Rule { name: "included", draws_on: :allowance("yearly") }],
  })

  subscription = Subscription { id: "s1", allowance: "yearly", holder: :account("ann"), first_day }
  ledger.subscribe(subscription)
  _ = ledger.record(Use { id: "u1", account: "ann", date: first_day, kind: "call", quantity: 60 })

  today = Date { year: 2027, month: 1, day: 25 }
  ledger.cancel("s1", Date { year: 2027, month: 1, day: 20 })
  Console.print("cancelled: {ledger.balance("yearly", :account("ann"), today).total} left")
  ledger.extend("s1", none)
  Console.print("extended: {ledger.balance("yearly", :account("ann"), today).total} left")
}
```

That prints:

```text
cancelled: 0 left
extended: 1140 left
```

## Replacing an allowance
Restore under a plan that also has the new allowance, with a like rule just after each of the old one's. Don't change the old allowance or give it a last day. The rest depends on its kind:

- **Not by subscription:** start the new one at the next renewal, and end the old rule on the day before with `:on_or_before`. The new allowance starts full.
- **A pack:** leave the old rule, and sell only the new pack. Those that were bought stay usable, and are spent first.
- **Renewing, on own dates or prorated:** leave the old rule, and move each subscriber at their own next renewal, as below. Nobody has the new allowance until they're subscribed to it. If it's prorated, start it on one of the old one's renewals, so that its first lot is full.

```stet
// From March, 100 units a month become 200. Ann renews on the 15th, so that's when she moves.
import my/allowances { Allowance, CancellationError, Ledger, Plan, Renewal, Rule, Subscription, Use }
import time { Date }

// Ends a subscription on the day before another starts. If either call is refused, nothing changes.
fn change_plan(edit ledger: Ledger, id: Str, next: Subscription) {
  eve = next.first_day.plus_days(-1) else panic("there's an earlier date")
  last_day = ledger.find_subscription(id)?.last_day
  ledger.cancel(id, eve)
  ledger.subscribe(next) catch refusal {
    ledger.extend(id, last_day)
    fail refusal
  }
}

// Moves a subscription to a new allowance, at its first renewal on or after that one's first day.
// Packs stay as they are, and so do subscriptions that end before then or are to other allowances.
fn move_at_renewal(edit ledger: Ledger, present: Subscription, from: Allowance, to: Allowance) {
  if present.allowance != from.name { return }
  renewal = from.renewal else return
  origin = if from.by_subscription == :own_dates { present.first_day } else { from.first_day }
  for period in 0..Int.max_value() {
    start = match renewal.interval {
      :days(days) => origin.plus_days(period * days)
      :months(months) => origin.plus_months(period * months)
    }

    first_day = max(start else return, present.first_day)
    if present.last_day is some(last) and last < first_day { return }
    if first_day < to.first_day { continue }
    next = Subscription { ..present, id: "{present.id} {to.name}", allowance: to.name, first_day }

    // If this period or a later one has already been drawn on, try the next.
    change_plan(edit ledger, present.id, next) catch CancellationError(:used_later(_)) { continue }
    return
  }
}

fn main() {
  small = Allowance {
    name: "small",
    units: 100,
    first_day: Date { year: 2027, month: 1, day: 1 },
    renewal: Renewal { interval: :months(1) },
    by_subscription: :own_dates,
  }

  var plan = Plan {
    allowances: [small],
    rules: [
      Rule { name: "small", draws_on: :allowance("small") },
      Rule { name: "billed", draws_on: :unlimited },
    ],
  }

  var ledger = Ledger.new(plan)
  first_day = Date { year: 2027, month: 1, day: 15 }
  ledger.subscribe(Subscription {
    id: "s1",
    allowance: "small",
    holder: :account("ann"),
    first_day,
  })

  // The old allowance and its rule stay as they are, and the new rule comes next.
  march = Date { year: 2027, month: 3, day: 1 }
  large = Allowance { ..small, name: "large", units: 200, first_day: march }
  plan.allowances.push(large)
  plan.rules.insert(1, Rule { name: "large", draws_on: :allowance("large") })
  ledger = Ledger.restore(plan, ledger.history(), ledger.subscriptions())
  for subscription in ledger.subscriptions() {
    move_at_renewal(edit ledger, subscription, small, large) catch refusal {
      Console.print("{subscription.id} stays as it was: {refusal}")
    }
  }

  for day in [14, 15] {
    date = march.with_day(day)
    coverage = ledger.record(Use { id: "{day}", account: "ann", date, kind: "call", quantity: 60 })
    for portion in coverage.portions { Console.print("{date}: {portion}") }
  }
}
```

That prints:

```text
2027-03-14: 60 under small
2027-03-15: 60 under large
```

Its `change_plan` is the one from the first recipe.

- A renewing allowance's replacement takes over neither what was spent nor what would have rolled over.
- The new subscription has the old one's last day. From then on, cancel or extend the new one. Extending the old one would cover days twice, since subscriptions to different allowances may overlap.
- A subscriber who has already drawn on the old allowance on or after the day of their move is moved at the first renewal after those uses.
- A subscription that starts on or after the new allowance's first day moves whole, unless it's been drawn on. Moving everyone again is safe, and picks up anyone who has since joined the old allowance, or been extended before they were moved.
- On own dates, the new periods are counted from the day of the move. So someone who renews on the 31st, and moves on April 30, renews on the 30th from then on.
