// Times a busy plan, and a plan whose rollover has piled up for ten years.
import allowances { Allowance, Ledger, Plan, Renewal, Rollover, Rule, Use }
import time { Date }

const first_day = Date { year: 2027, month: 1, day: 1 }

fn plan_with(renewal: Renewal) -> Plan {
  Plan {
    allowances: [
      Allowance { name: "own", units: 100, first_day, renewal },
      Allowance { name: "pack", units: 100_000, first_day, sharing: :everyone },
    ],
    rules: [
      Rule { name: "own", when: [:kind(["call"])], draws_on: :allowance("own") },
      Rule { name: "pack", draws_on: :allowance("pack") },
      Rule { name: "billed", draws_on: :unlimited },
    ],
  }
}

fn measure(title: Str, plan: Plan, count: Size, accounts: Size, days: Size) {
  var ledger = Ledger.new(plan)
  start = Clock.monotonic()
  for number in 0..count {
    date = first_day.plus_days(number * days / count) else panic("it's in the calendar")
    account = "account {number % accounts}"
    _ = ledger.record(Use { id: "{number}", account, date, kind: "call", quantity: number % 31 })
  }

  recorded = Clock.monotonic()
  ledger = Ledger.restore(plan, ledger.history())
  restored = Clock.monotonic()
  for number in 0..count { _ = ledger.reverse("{number}") }
  Console.print("{title}: {count.with_commas()} uses")
  Console.print("  recorded in {(recorded - start).ms()} ms")
  Console.print("  restored in {(restored - recorded).ms()} ms")
  Console.print("  reversed in {(Clock.monotonic() - restored).ms()} ms")
}

fn main() {
  monthly = Renewal { interval: :months(1), rollover: Rollover {} }
  measure("10,000 accounts, monthly", plan_with(monthly), 1_000_000, 10_000, 365)

  daily = Renewal { interval: :days(1), rollover: Rollover { periods: none } }
  measure("one account, daily, never lapsing", plan_with(daily), 30_000, 1, 3650)
}
