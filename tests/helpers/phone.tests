// Plans with no subscriptions.
import allowances { Allowance, Entry, Ledger, Plan, Renewal, Rollover, Rule, Units, Use }
import ../../core/helpers { day }
import ./general { call, on, plan_of }

// Each account has 100 minutes a month, of which 30 may roll over once. Then there's a pack that
// each family shares for data and calls, and the rest is billed.
pub fn phone_plan() -> Plan {
  Plan {
    allowances: [
      Allowance {
        name: "minutes",
        units: 100,
        first_day: day("2027-01-01"),
        renewal: Renewal { interval: :months(1), rollover: Rollover { limit: 30 } },
      },
      Allowance {
        name: "pack",
        units: 50,
        first_day: day("2027-01-01"),
        last_day: day("2027-01-31"),
        sharing: :per_group("family"),
      },
    ],
    rules: [
      Rule { name: "included", when: [:kind(["call"])], draws_on: :allowance("minutes") },
      Rule { name: "pack", draws_on: :allowance("pack") },
      Rule { name: "billed", unless: [:kind(["premium"])], draws_on: :unlimited },
    ],
  }
}

// Under that plan, this took 100 minutes, 50 from the pack, and 20 that were billed.
pub fn saved_entry() -> Entry {
  var ledger = Ledger.new(phone_plan())
  _ = ledger.record(call("1", "ann", "2027-01-05", 170))
  ledger.history()[0]
}

// Each family shares 100 units. The rest is billed.
pub fn family_plan() -> Plan {
  plan_of("family", Allowance {
    name: "family",
    units: 100,
    first_day: on("01-01"),
    sharing: :per_group("family"),
  })
}

pub fn family_call(id: Str, account: Str, family: Str, quantity: Units) -> Use {
  var use = call(id, account, "2027-01-10", quantity)
  use.attributes["family"] = family
  use
}
