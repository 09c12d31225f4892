// Plans that are by subscription, and their subscribers.
import allowances { Allowance, Joining, Ledger, Plan, Renewal, Rollover, Rule, Subscription, Units }
import ./general { ann_uses, on, plan_of }

// Each subscriber has 100 minutes a month, of which 30 may roll over once. The rest is billed.
pub fn minutes_plan(joining: Joining) -> Plan {
  plan_of("included", Allowance {
    name: "minutes",
    units: 100,
    first_day: on("01-01"),
    renewal: Renewal { interval: :months(1), rollover: Rollover { limit: 30 } },
    by_subscription: joining,
  })
}

// A family can buy packs of 50. The rest is billed.
pub fn pack_plan(joining: Joining? = :own_dates) -> Plan {
  plan_of("pack", Allowance {
    name: "pack",
    units: 50,
    first_day: on("01-01"),
    sharing: :per_group("family"),
    by_subscription: joining,
  })
}

// Each account can buy packs of 50. The rest is billed.
pub fn own_pack_plan() -> Plan {
  plan_of("included", Allowance { ..pack_plan().allowances[0], sharing: :per_account })
}

// Adds a like allowance named "new" from March, with a rule that comes just before "billed".
pub fn with_replacement(take plan: Plan, units: Units) -> Plan {
  plan.allowances.push(Allowance {
    ..plan.allowances[0],
    name: "new",
    units,
    first_day: on("03-01"),
  })

  plan.rules.insert(1, Rule { name: "new", draws_on: :allowance("new") })
  plan
}

pub fn anns_minutes(id: Str, first_day: Str, last_day: Str? = none) -> Subscription {
  Subscription {
    id,
    allowance: "minutes",
    holder: :account("ann"),
    first_day: on(first_day),
    last_day: last_day.map(last => on(last)),
  }
}

pub fn anns_pack(id: Str, first_day: Str) -> Subscription {
  Subscription { ..anns_minutes(id, first_day), allowance: "pack" }
}

pub fn lees_pack(id: Str, first_day: Str, last_day: Str? = none) -> Subscription {
  Subscription { ..anns_minutes(id, first_day, last_day), allowance: "pack", holder: :group("lee") }
}

// Ann has had prorated minutes since January 1, as s1.
pub fn subscribed_from_new_year() -> Ledger {
  var ledger = Ledger.new(minutes_plan(:prorated))
  ledger.subscribe(anns_minutes("s1", "01-01"))
  ledger
}

// She has since used 20 of January's minutes in February. The later use was recorded first.
pub fn used_in_february() -> Ledger {
  var ledger = subscribed_from_new_year()
  _ = ann_uses(edit ledger, "u2", "02-09", 10)
  _ = ann_uses(edit ledger, "u1", "02-05", 10)
  ledger
}
