// Random plans and uses, with so few names, dates and units that they keep running into each other.
import allowances {
  Allowance, Condition, Holder, Interval, Joining, Plan, Renewal, Rollover, Rule, Sharing,
  Subscription, Use,
}
import random { Rng }
import time { Date }
import ../../core/helpers { day }

pub fn sample_plan(edit rng: Rng) -> Plan {
  var plan = Plan { allowances: [], rules: [] }
  for name in ["a", "b", "c"] { plan.allowances.push(sample_allowance(edit rng, name)) }
  for number in 0..5 {
    name = plan.allowances[rng.below(3)].name
    var rule = Rule { name: "rule {number}", draws_on: :allowance(name) }
    if rng.below(6 - number) == 0 { rule.draws_on = :unlimited }
    while rng.below(3) == 0 { rule.when.push(sample_condition(edit rng)) }
    while rng.below(6) == 0 { rule.unless.push(sample_condition(edit rng)) }
    plan.rules.push(rule)
  }

  plan
}

// Makes most of a plan's allowances ones by subscription.
pub fn require_subscriptions(edit rng: Rng, edit plan: Plan) {
  for edit allowance in plan.allowances {
    if rng.below(5) > 0 { allowance.by_subscription = Joining.all[rng.below(2)] }
  }
}

// It may have any of the faults that a subscription is refused for.
pub fn sample_subscription(edit rng: Rng, plan: Plan) -> Subscription {
  allowance = plan.allowances[rng.below(3)]
  holder: Holder = match allowance.sharing {
    :per_account => :account(["ann", "bo"][rng.below(2)])
    :per_group(_) => :group(["ann", "red", "red", ""][rng.below(4)])
    :everyone => :everyone
  }

  first_day = sample_date(edit rng, 70)
  Subscription {
    id: "{rng.below(40)}",
    allowance: if rng.below(20) == 0 { "gold" } else { allowance.name },
    holder: if rng.below(20) == 0 { :account("red") } else { holder },
    first_day,
    last_day: if rng.below(2) == 0 { none } else { first_day.plus_days(rng.below(50) - 3) },
  }
}

pub fn sample_use(edit rng: Rng, id: Str) -> Use {
  var attributes = Map<Text, Text>()
  if rng.below(4) > 0 { attributes["team"] = ["ann", "red", ""][rng.below(3)] }
  Use {
    id,
    account: ["ann", "bo"][rng.below(2)],
    date: sample_date(edit rng, 100),
    kind: ["call", "text"][rng.below(2)],
    quantity: rng.below(12),
    attributes,
    is_indivisible: rng.below(4) == 0,
  }
}

// The dates begin near the end of a month, and include a leap day.
pub fn sample_date(edit rng: Rng, span: Int) -> Date {
  day("2027-12-27").plus_days(rng.below(span)) else panic("it's in the calendar")
}

fn sample_allowance(edit rng: Rng, name: Str) -> Allowance {
  sharings: List<Sharing> = [:per_account, :per_group("team"), :everyone]
  var allowance = Allowance {
    name,
    units: rng.below(16),
    first_day: sample_date(edit rng, 8),
    sharing: sharings[rng.below(3)],
  }

  if rng.below(3) == 0 {
    allowance.last_day = allowance.first_day.plus_days(rng.below(90))
  }

  if rng.below(4) == 0 { return allowance }

  intervals: List<Interval> = [:days(1), :days(7), :days(20), :months(1), :months(1), :months(2)]
  var renewal = Renewal { interval: intervals[rng.below(6)] }
  if rng.below(3) > 0 {
    renewal.rollover = Rollover {
      periods: if rng.below(4) == 0 { none } else { 1 + rng.below(2) },
      limit: if rng.below(3) == 0 { none } else { rng.below(8) },
    }
  }

  Allowance { ..allowance, renewal }
}

fn sample_condition(edit rng: Rng) -> Condition {
  match rng.below(8) {
    0 => :kind(sample_list(edit rng, "call"))
    1 => :account(["cy", "bo"])
    2 => :attribute("team", sample_list(edit rng, "red"))
    3 => :weekday([:monday, :wednesday, :sunday])
    4 => :on_or_after(sample_date(edit rng, 100))
    5 => :on_or_before(sample_date(edit rng, 100))
    6 => :at_least(rng.below(12))
    else => :at_most(rng.below(12))
  }
}

// A list that holds an item, and may be just short enough to quote or just too long.
fn sample_list(edit rng: Rng, item: Str) -> List<Text> {
  var items = List.filled_by([0, 0, 9, 10][rng.below(4)], _ => "unused {rng.below(20)}")
  items.insert(rng.below(items.size + 1), item)
  items
}
