// The main rule, for claims to use: a use falls under the first matching rules that still have
// allowance. None of this is built, and it mustn't call cover.stet, which it judges.

import ./coverage { Coverage, Portion, Uncovered, drawn_from, taken_from }
import ./entitlements { Entitlements }
import ./lots { Lot }
import ./reasons { PassedOver, Reason }
import ./rules { Rule, Source }
import ./stock { Stock }
import ./uses { Use }

// A rule that takes some of a use, and how much.
internal spec data Share { rule: Rule, units: Int }

// A rule that takes none of it, and what its allowance had left by then.
internal spec data Pass { rule: Rule, left: Int }

internal spec data Outcome { shares: List<Share>, passes: List<Pass>, wanted: Int }

// How a use stands once the first `count` rules have had their turn.
internal spec fn outcome_after(
  count: Int,
  entitlements: Entitlements,
  stock: Stock,
  use: Use,
) -> Outcome {
  if count <= 0 {
    return Outcome { shares: [], passes: [], wanted: use.quantity }
  }

  so_far = outcome_after(count - 1, entitlements, stock, use)
  if so_far.wanted == 0 or count > entitlements.plan.rules.size { return so_far }

  rule = entitlements.plan.rules[count - 1].as_written()
  left =
    left_under(rule.draws_on, entitlements, stock, use) - taken_under(rule.draws_on, so_far.shares)
  units = share_of(so_far.wanted, rule, left, use)
  if units == 0 {
    return Outcome { ..so_far, passes: so_far.passes + [Pass { rule, left }] }
  }

  Outcome {
    ..so_far,
    shares: so_far.shares + [Share { rule, units }],
    wanted: so_far.wanted - units,
  }
}

// How much of what's wanted a rule takes, if its allowance has so much left.
internal spec fn share_of(wanted: Int, rule: Rule, left: Int, use: Use) -> Int {
  if not matches(rule, use) { return 0 }
  if rule.draws_on is :unlimited or left >= wanted { return wanted }
  if use.is_indivisible { 0 } else { left }
}

internal spec fn matches(rule: Rule, use: Use) -> Bool {
  (every condition in rule.when { condition.is_met_by(use) })
    and every condition in rule.unless { not condition.is_met_by(use) }
}

// What the use's own holder had left of an allowance, before this use.
internal spec fn left_under(
  source: Source,
  entitlements: Entitlements,
  stock: Stock,
  use: Use,
) -> Int {
  :allowance(name) = source else return 0
  allowance = entitlements.allowance(name) else return 0
  holder = allowance.holder_for(use) else return 0
  stock.left_for(allowance, holder, entitlements.terms(allowance, holder), use.date)
}

internal spec fn taken_under(source: Source, shares: [Share]) -> Int {
  shares.sum(share => if share.rule.draws_on == source { share.units } else { 0 })
}

internal spec fn are_shares(portions: [Portion], shares: [Share]) -> Bool {
  portions.size == shares.size and every at, portion in portions {
    portion.rule == shares[at].rule.name
      and portion.source == shares[at].rule.draws_on
      and portion.quantity == shares[at].units
  }
}

// Whether the rules have enough for all of a use.
internal spec fn can_cover(entitlements: Entitlements, stock: Stock, use: Use) -> Bool {
  outcome_after(entitlements.plan.rules.size, entitlements, stock, use).wanted == 0
}

internal spec fn is_right_coverage(
  coverage: Coverage,
  entitlements: Entitlements,
  stock: Stock,
  use: Use,
) -> Bool {
  outcome = outcome_after(entitlements.plan.rules.size, entitlements, stock, use)
  are_shares(coverage.portions, outcome.shares)
    and explains(coverage.passed_over, outcome.passes, entitlements, use)
}

internal spec fn is_right_refusal(
  refusal: Uncovered,
  entitlements: Entitlements,
  stock: Stock,
  use: Use,
) -> Bool {
  outcome = outcome_after(entitlements.plan.rules.size, entitlements, stock, use)
  refusal.shortfall == outcome.wanted
    and explains(refusal.passed_over, outcome.passes, entitlements, use)
}

internal spec fn explains(
  passed_over: [PassedOver],
  passes: [Pass],
  entitlements: Entitlements,
  use: Use,
) -> Bool {
  passed_over.size == passes.size and every at, passed in passed_over {
    passed.rule == passes[at].rule.name and is_true(passed.reason, passes[at], entitlements, use)
  }
}

// Whether a reason is true of a rule that was passed over. An unmet condition comes before any
// other.
internal spec fn is_true(reason: Reason, pass: Pass, entitlements: Entitlements, use: Use) -> Bool {
  rule = pass.rule
  if rule.when.first_where(condition => not condition.is_met_by(use)) is some(condition) {
    if condition is :account(_) { return reason == :unlisted(use.account) }
    if condition is :kind(kinds) and kinds.size > 10 { return reason == :unlisted_kind(use.kind) }
    if condition is :attribute(name, values) and values.size > 10 {
      value = use.attributes.get(name) else return reason == :no_attribute(name)
      return reason == :unlisted_value(name, value)
    }

    return reason == :unmet(condition)
  }

  if rule.unless.first_where(condition => condition.is_met_by(use)) is some(condition) {
    if condition is :account(_) { return reason == :excluded(:account([use.account])) }
    if condition is :kind(kinds) and kinds.size > 10 {
      return reason == :excluded(:kind([use.kind]))
    }

    if condition is :attribute(name, values) and values.size > 10 {
      return use.attributes.get(name) is some(value)
        and reason == :excluded(:attribute(name, [value]))
    }

    return reason == :excluded(condition)
  }

  :allowance(name) = rule.draws_on else return false
  allowance = entitlements.allowance(name) else return false
  is_in_force =
    use.date >= allowance.first_day and not (allowance.last_day is some(last) and use.date > last)
  holder = allowance.holder_for(use)
  is_entitled = allowance.by_subscription is none
    or any subscription in entitlements.subscriptions() {
      subscription.allowance == name
        and subscription.holder == holder
        and subscription.runs_on(use.date)
    }

  match reason {
    :unmet(_) | :unlisted(_) | :excluded(_) => false
    :unlisted_kind(_) | :unlisted_value(_, _) | :no_attribute(_) => false
    :not_started(first_day) => first_day == allowance.first_day and use.date < first_day
    :expired(last_day) => last_day == allowance.last_day and use.date > last_day
    :no_group => allowance.sharing is :per_group(_) and allowance.group_named_by(use) is none
    :no_subscription => is_in_force and holder is not none and not is_entitled
    :used_up => is_in_force and holder is not none and is_entitled and pass.left == 0
    :too_little(left) => use.is_indivisible and left == pass.left and 0 < left < use.quantity
  }
}

// No rule is tried once the whole use is covered.
internal proof fn stays_covered(count: Int, entitlements: Entitlements, stock: Stock, use: Use) {
  require 0 <= count <= entitlements.plan.rules.size
    and outcome_after(count, entitlements, stock, use).wanted == 0
  decreases entitlements.plan.rules.size - count
  claim outcome_after(entitlements.plan.rules.size, entitlements, stock, use)
    == outcome_after(count, entitlements, stock, use)

  if count < entitlements.plan.rules.size { stays_covered(count + 1, entitlements, stock, use) }
}

// The harm that the order of rules is there to prevent: a use is charged to a later rule, while an
// earlier one that matches could still have taken a unit of it.
internal spec fn wastes_no_rule(
  portions: [Portion],
  entitlements: Entitlements,
  stock: Stock,
  use: Use,
) -> Bool {
  every at, later in entitlements.plan.rules {
    if portions.any(portion => portion.rule == later.name) {
      every earlier in entitlements.plan.rules[..at] {
        if matches(earlier.as_written(), use) {
          is_drained(earlier.draws_on, portions, entitlements, stock, use)
        }
      }
    }
  }
}

// Whether some portions take all that a use could have had from a source.
internal spec fn is_drained(
  source: Source,
  portions: [Portion],
  entitlements: Entitlements,
  stock: Stock,
  use: Use,
) -> Bool {
  :allowance(name) = source else return false
  every lot: Lot {
    if lot.allowance == name and entitlements.may_draw_on(use, lot) {
      taken_from(lot, portions) >= stock.left_in(lot, use.date)
    }
  }
}

// Whether a portion lists its lots oldest first, and only draws on one once the older are empty.
internal spec fn is_oldest_first(
  portion: Portion,
  entitlements: Entitlements,
  stock: Stock,
  use: Use,
) -> Bool {
  every at, draw in portion.draws {
    draw.units > 0
      and (every earlier in portion.draws[..at] { earlier.lot.is_older_than(draw.lot) })
      and every older: Lot {
        is_older = older.allowance == draw.lot.allowance and older.is_older_than(draw.lot)
        if is_older and entitlements.may_draw_on(use, older) {
          drawn_from(older, portion.draws) == stock.left_in(older, use.date)
        }
      }
  }
}
