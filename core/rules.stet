// A rule as its author writes it, and with its lists indexed, so that a long list costs a use no
// more than a short one.

import ./order { matches }
import ./reasons { Reason, why_excluded, why_unmet }
import ./uses { Condition, Use }

pub type Source = allowance(name: Text) | unlimited

pub data Rule {
  name: Text,
  // The rule matches a use that meets all of `when` and none of `unless`.
  when: List<Condition> = [],
  unless: List<Condition> = [],
  // This has no default, so that leaving it out can't give units away.
  draws_on: Source,
}

internal type IndexedRule {
  internal readonly name: Text,
  when: List<IndexedCondition>,
  unless: List<IndexedCondition>,
  internal readonly draws_on: Source,
}

internal fn IndexedRule.of(rule: Rule) -> IndexedRule {
  claim result.as_written() == rule

  IndexedRule {
    name: rule.name,
    when: rule.when.map(condition => IndexedCondition.of(condition)),
    unless: rule.unless.map(condition => IndexedCondition.of(condition)),
    draws_on: rule.draws_on,
  }
}

// Returns a reason from the first condition that's in a use's way, or none if the rule matches it.
internal fn IndexedRule.mismatch(self, use: Use) -> Reason? {
  claim (result is none) == matches(@as_written(), use)

  if @when.first_where(condition => not condition.matcher.is_met_by(use)) is some(unmet) {
    return why_unmet(unmet.written, use)
  }

  excluding = try @unless.first_where(condition => condition.matcher.is_met_by(use))
  why_excluded(excluding.written, use)
}

// Claims judge a rule by this, and never by its indexes.
internal spec fn IndexedRule.as_written(self) -> Rule {
  Rule {
    name: @name,
    when: @when.map(condition => condition.written),
    unless: @unless.map(condition => condition.written),
    draws_on: @draws_on,
  }
}

// The matcher answers whether a use meets the condition, and reasons come from what was written.
type IndexedCondition { written: Condition, matcher: Matcher }
  claim every use: Use { @matcher.is_met_by(use) == @written.is_met_by(use) }

fn IndexedCondition.of(condition: Condition) -> IndexedCondition {
  IndexedCondition { written: condition, matcher: Matcher.of(condition) }
}

type Matcher =
  | kind(Set<Text>)
  | account(Set<Text>)
  | attribute(name: Text, values: Set<Text>)
  | short(Condition)

fn Matcher.of(condition: Condition) -> Matcher {
  claim every use: Use { result.is_met_by(use) == condition.is_met_by(use) }

  match condition {
    :kind(kinds) => :kind(Set.of(kinds))
    :account(accounts) => :account(Set.of(accounts))
    :attribute(name, values) => :attribute(name, Set.of(values))
    // A list may repeat its days any number of times. The set leaves at most seven to search.
    :weekday(days) => :short(:weekday(Set.of(days).keys()))
    :on_or_after(_) | :on_or_before(_) | :at_least(_) | :at_most(_) => :short(condition)
  }
}

fn Matcher.is_met_by(self, use: Use) -> Bool {
  match self {
    :kind(kinds) => kinds.has(use.kind)
    :account(accounts) => accounts.has(use.account)
    :attribute(name, values) => use.attributes.get(name) is some(value) and values.has(value)
    :short(condition) => condition.is_met_by(use)
  }
}
