// Plans that are by subscription, and their subscribers.
import allowances {
  Allowance, Balance, Coverage, Joining, Ledger, Plan, Renewal, Rollover, Rule, Subscription, Units,
}
import ./general { call, on }

// Each subscriber has 100 minutes a month, of which 30 may roll over once. The rest is billed.
pub fn minutes_plan(joining: Joining) -> Plan {
  plan_of("included", Allowance {
    name: "minutes",
    units: 100,
    first_day: on("01-01"),
    renewal: Renewal { interval: :months(1), rollover: Rollover { limit: 30 } },
    by_subscription: joining,
  })
}

// A family can buy packs of 50. The rest is billed.
pub fn pack_plan(joining: Joining? = :own_dates) -> Plan {
  plan_of("pack", Allowance {
    name: "pack",
    units: 50,
    first_day: on("01-01"),
    sharing: :per_group("family"),
    by_subscription: joining,
  })
}

// Each account can buy packs of 50. The rest is billed.
pub fn own_pack_plan() -> Plan {
  plan_of("included", Allowance { ..pack_plan().allowances[0], sharing: :per_account })
}

// Adds a like allowance named "new" from March, with a rule that comes just before "billed".
pub fn with_replacement(take plan: Plan, units: Units) -> Plan {
  plan.allowances.push(Allowance {
    ..plan.allowances[0],
    name: "new",
    units,
    first_day: on("03-01"),
  })

  plan.rules.insert(1, Rule { name: "new", draws_on: :allowance("new") })
  plan
}

fn plan_of(rule: Str, allowance: Allowance) -> Plan {
  Plan {
    allowances: [allowance],
    rules: [
      Rule { name: rule, draws_on: :allowance(allowance.name) },
      Rule { name: "billed", draws_on: :unlimited },
    ],
  }
}

pub fn anns_minutes(id: Str, first_day: Str, last_day: Str? = none) -> Subscription {
  Subscription {
    id,
    allowance: "minutes",
    holder: :account("ann"),
    first_day: on(first_day),
    last_day: last_day.map(last => on(last)),
  }
}

pub fn anns_pack(id: Str, first_day: Str) -> Subscription {
  Subscription { ..anns_minutes(id, first_day), allowance: "pack" }
}

pub fn lees_pack(id: Str, first_day: Str, last_day: Str? = none) -> Subscription {
  Subscription { ..anns_minutes(id, first_day, last_day), allowance: "pack", holder: :group("lee") }
}

// Records a use by Ann, of the family Lee.
pub fn ann_uses(edit ledger: Ledger, id: Str, date: Str, quantity: Units) -> Coverage {
  ledger.record(call(id, "ann", "{on(date)}", quantity))
}

pub fn anns_balance(ledger: Ledger, date: Str) -> Balance {
  ledger.balance("minutes", :account("ann"), on(date))
}
