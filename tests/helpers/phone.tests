// A plan with no subscriptions.
import allowances { Allowance, Plan, Renewal, Rollover, Rule }
import ../../core/helpers { day }

// Each account has 100 minutes a month, of which 30 may roll over once. Then there's a pack that
// each family shares for data and calls, and the rest is billed.
pub fn phone_plan() -> Plan {
  Plan {
    allowances: [
      Allowance {
        name: "minutes",
        units: 100,
        first_day: day("2027-01-01"),
        renewal: Renewal { interval: :months(1), rollover: Rollover { limit: 30 } },
      },
      Allowance {
        name: "pack",
        units: 50,
        first_day: day("2027-01-01"),
        last_day: day("2027-01-31"),
        sharing: :per_group("family"),
      },
    ],
    rules: [
      Rule { name: "included", when: [:kind(["call"])], draws_on: :allowance("minutes") },
      Rule { name: "pack", draws_on: :allowance("pack") },
      Rule { name: "billed", unless: [:kind(["premium"])], draws_on: :unlimited },
    ],
  }
}
