// A plan as its author writes it, and the checks that it has to pass.

import json { Json }
import ./lots { Allowance }
import ./uses { Condition }

pub type Source = allowance(name: Text) | unlimited

pub data Rule {
  name: Text,
  // The rule matches a use that meets all of `when` and none of `unless`.
  when: List<Condition> = [],
  unless: List<Condition> = [],
  // This has no default, so that leaving it out can't give units away.
  draws_on: Source,
}

// The rules are tried in order. Several of them may draw on one allowance.
pub data Plan { allowances: List<Allowance>, rules: List<Rule> }
pub Plan is Json

pub type PlanError =
  | repeated_allowance(allowance: Text)
  | ends_before_it_starts(allowance: Text)
  | repeated_rule(rule: Text)
  | unknown_allowance(rule: Text, allowance: Text)

pub PlanError is Shown {
  fn text(self) -> Text {
    match self {
      :repeated_allowance(name) => "two allowances are named {name}"
      :ends_before_it_starts(name) => "the allowance {name} has its last day before its first"
      :repeated_rule(name) => "two rules are named {name}"
      :unknown_allowance(rule, name) => "the rule {rule} draws on {name}, which isn't in the plan"
    }
  }
}

internal type CheckedPlan { internal readonly rules: List<Rule>, allowances: Map<Text, Allowance> }
  claim every name, allowance in @allowances { allowance.name == name }

internal fn CheckedPlan.new(plan: Plan) -> CheckedPlan fails PlanError {
  claim if succeeds { result.rules == plan.rules }

  var allowances = Map<Text, Allowance>()
  for allowance in plan.allowances {
    if allowances.has(allowance.name) { fail :repeated_allowance(allowance.name) }
    if allowance.last_day is some(last) and last < allowance.first_day {
      fail :ends_before_it_starts(allowance.name)
    }

    allowances[allowance.name] = allowance
  }

  var rule_names = Set<Text>()
  for rule in plan.rules {
    if rule_names.has(rule.name) { fail :repeated_rule(rule.name) }
    rule_names.add(rule.name)
    if rule.draws_on is :allowance(name) and not allowances.has(name) {
      fail :unknown_allowance(rule.name, name)
    }
  }

  CheckedPlan { rules: plan.rules, allowances }
}

internal fn CheckedPlan.allowance(self, name: Str) -> read Allowance? {
  claim if result is some(allowance) { allowance.name == name }

  @allowances.get(name)
}
