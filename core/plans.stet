// A plan as its author writes it, and the checks that it has to pass.

import json { Json }
import ./lots { Allowance }
import ./rules { IndexedRule, Rule }
import ./subscriptions { Subscription }

// The rules are tried in order. Several of them may draw on one allowance.
pub data Plan { allowances: List<Allowance>, rules: List<Rule> }
pub Plan is Json

pub type PlanError =
  | repeated_allowance(allowance: Text)
  | ends_before_it_starts(allowance: Text)
  | repeated_rule(rule: Text)
  | unknown_allowance(rule: Text, allowance: Text)

pub PlanError is Shown {
  fn text(self) -> Text {
    match self {
      :repeated_allowance(name) => "two allowances are named {name}"
      :ends_before_it_starts(name) => "the allowance {name} has its last day before its first"
      :repeated_rule(name) => "two rules are named {name}"
      :unknown_allowance(rule, name) => "the rule {rule} draws on {name}, which isn't in the plan"
    }
  }
}

internal type CheckedPlan {
  internal readonly rules: List<IndexedRule>,
  allowances: Map<Text, Allowance>,
}
  claim every name, allowance in @allowances { allowance.name == name }
  claim every rule in @rules {
    if rule.draws_on is :allowance(name) { @allowances.has(name) }
  }

  // A portion names its rule, so that name mustn't stand for two.
  claim every i, rule in @rules {
    every earlier in @rules[..i] { earlier.name != rule.name }
  }

internal fn CheckedPlan.new(plan: Plan) -> CheckedPlan fails PlanError {
  claim succeeds == plan.is_valid()
  claim if succeeds { result.is_from(plan) }

  var allowances = Map<Text, Allowance>()
  for at, allowance in plan.allowances {
    invariant every name: Text {
      allowances.get(name) == plan.allowances[..at].first_where(it => it.name == name)
    }

    if allowances.has(allowance.name) { fail :repeated_allowance(allowance.name) }
    if allowance.last_day is some(last) and last < allowance.first_day {
      fail :ends_before_it_starts(allowance.name)
    }

    allowances[allowance.name] = allowance
  }

  var rule_names = Set<Text>()
  for at, rule in plan.rules {
    invariant every name: Text {
      rule_names.has(name) == plan.rules[..at].any(it => it.name == name)
    }

    if rule_names.has(rule.name) { fail :repeated_rule(rule.name) }
    rule_names.add(rule.name)
    if rule.draws_on is :allowance(name) and not allowances.has(name) {
      fail :unknown_allowance(rule.name, name)
    }
  }

  CheckedPlan { rules: plan.rules.map(rule => IndexedRule.of(rule)), allowances }
}

internal fn CheckedPlan.allowance(self, name: Str) -> read Allowance? {
  claim if result is some(allowance) { allowance.name == name }

  @allowances.get(name)
}

// Whether some saved subscriptions could all stand together under this plan.
internal spec fn Plan.can_restore(self, subscriptions: [Subscription]) -> Bool {
  every at, subscription in subscriptions {
    @allowances.first_where(it => it.name == subscription.allowance) is some(allowance)
      and subscription.suits(allowance)
      and every other in subscriptions[..at] {
        other.id != subscription.id and not subscription.clashes_with(other, allowance)
      }
  }
}

// Whether this has just the rules and the allowances that a plan's author wrote.
internal spec fn CheckedPlan.is_from(self, plan: Plan) -> Bool {
  @rules.map(rule => rule.as_written()) == plan.rules and every name: Text {
    @allowance(name) == plan.allowances.first_where(it => it.name == name)
  }
}

internal spec fn Plan.is_valid(self) -> Bool {
  (every i, allowance in @allowances {
    not @allowances[..i].any(it => it.name == allowance.name)
      and if allowance.last_day is some(last) { allowance.first_day <= last }
  })
    and every i, rule in @rules {
      not @rules[..i].any(it => it.name == rule.name)
        and if rule.draws_on is :allowance(name) { @allowances.any(it => it.name == name) }
    }
}
