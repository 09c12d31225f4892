// A family's phone plan. Each person has 100 minutes a month, of which 30 may roll over. After that
// they share a pack, and then they're billed.
import allowances { Allowance, Coverage, Entry, Ledger, Plan, Renewal, Rollover, Rule, Units, Use }
import json
import time { Date }

const new_year = Date { year: 2027, month: 1, day: 1 }
const mid_january = Date { year: 2027, month: 1, day: 15 }
const end_of_january = Date { year: 2027, month: 1, day: 31 }
const mid_february = Date { year: 2027, month: 2, day: 15 }

fn family_plan() -> Plan {
  monthly = Renewal { interval: :months(1), rollover: Rollover { periods: 1, limit: 30 } }
  Plan {
    allowances: [
      Allowance { name: "minutes", units: 100, first_day: new_year, renewal: monthly },
      Allowance {
        name: "pack",
        units: 50,
        first_day: new_year,
        last_day: end_of_january,
        sharing: :everyone,
      },
    ],
    rules: [
      Rule { name: "included", when: [:kind(["call"])], draws_on: :allowance("minutes") },
      Rule { name: "family pack", draws_on: :allowance("pack") },
      Rule { name: "billed", draws_on: :unlimited },
    ],
  }
}

fn call(id: Str, account: Str, date: Date, minutes: Units) -> Use {
  Use { id, account, date, kind: "call", quantity: minutes }
}

fn show(title: Str, coverage: Coverage) {
  Console.print(title)
  for portion in coverage.portions { Console.print("  {portion}") }
  for passed in coverage.passed_over { Console.print("  {passed}") }
}

fn main() {
  var ledger = Ledger.new(family_plan())
  show("Ann talks for 130 minutes", ledger.record(call("a1", "ann", mid_january, 130)))

  meeting = Use { ..call("b1", "bo", mid_january, 45), kind: "meeting", is_indivisible: true }
  show("Bo books a meeting of 45, which can't be split", ledger.record(meeting))

  _ = ledger.reverse("a1")
  Console.print("Ann's call is reversed, so in February she has")
  for remainder in ledger.balance("minutes", :account("ann"), mid_february).lots {
    for expiry in remainder.expiries {
      how_long = if expiry.last_day is some(last) { "until {last}" } else { "for good" }
      Console.print("  {expiry.units} from {remainder.lot.first_day}, {how_long}")
    }
  }

  saved = json.encode(ledger.history())
  restored = Ledger.restore(family_plan(), json.decode_strict<List<Entry>>(saved))
  show("If she talked for 140 then", restored.preview(call("a2", "ann", mid_february, 140)))
}
