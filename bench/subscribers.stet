// Times 100,000 subscribers who make a million uses, and are then restored, cancelled, extended and
// moved to another plan.
import allowances {
  Allowance, Ledger, Plan, Renewal, Rollover, Rule, Subscription, SubscriptionError, Use,
}
import time { Date }
import ../demo/changing_plan { change_plan }

const first_day = Date { year: 2027, month: 1, day: 1 }
const subscribers = 100_000
const uses_each = 10

fn day_of(number: Int) -> Date {
  first_day.plus_days(number) else panic("it's in the calendar")
}

fn timed<E>(title: Str, work: fn() fails E) {
  start = Clock.monotonic()
  work()
  Console.print("{title} in {(Clock.monotonic() - start).ms()} ms")
}

fn main() {
  renewal = Renewal { interval: :months(1), rollover: Rollover { limit: 30 } }
  own = Allowance { name: "own", units: 100, first_day, renewal, by_subscription: :prorated }
  plan = Plan {
    allowances: [own, Allowance { ..own, name: "plus" }],
    rules: [Rule { name: "own", draws_on: :allowance("own") }],
  }

  var ledger = Ledger.new(plan)
  timed(
    "subscribed",
    () => for number in 0..subscribers {
      ledger.subscribe(Subscription {
        id: "{number}",
        allowance: "own",
        holder: :account("account {number}"),
        first_day: day_of(number % 30),
      })
    },
  )

  timed(
    "recorded",
    () => for number in 0..subscribers * uses_each {
      account = "account {number % subscribers}"
      date = day_of(31 + 31 * (number / subscribers))
      _ = ledger.record(Use { id: "{number}", account, date, kind: "call", quantity: 40 })
    },
  )

  timed("restored", () => ledger = Ledger.restore(plan, ledger.history(), ledger.subscriptions()))

  var in_the_way = 0
  timed(
    "cancelled",
    () => for number in 0..subscribers {
      ledger.cancel("{number}", first_day) catch :used_later(uses) { in_the_way += uses.size }
      ledger.cancel("{number}", day_of(31 * uses_each))
    },
  )

  Console.print("{in_the_way.with_commas()} uses stood in the way of cancelling sooner")

  timed("extended", () => for number in 0..subscribers { ledger.extend("{number}", none) })
  running = ledger.subscriptions().count(subscription => subscription.last_day is none)
  Console.print("{running.with_commas()} cancellations were undone")

  // Each change is refused once, for a taken id, and then accepted.
  var refused = 0
  timed(
    "changed plan",
    () => for present in ledger.subscriptions() {
      next = Subscription { ..present, allowance: "plus", first_day: day_of(365) }
      change_plan(edit ledger, present.id, next) catch SubscriptionError.id_taken { refused += 1 }
      change_plan(edit ledger, present.id, Subscription { ..next, id: "{present.id} plus" })
    },
  )

  Console.print("{refused.with_commas()} changes of plan were refused, and then made")
}
