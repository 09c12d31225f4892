// A rule's conditions with their lists indexed, so that a long list costs a use no more than a
// short.

import ./plans { Rule }
import ./uses { Condition, Use }

type Matcher =
  | kind(Set<Text>)
  | account(Set<Text>)
  | attribute(name: Text, values: Set<Text>)
  | short(Condition)

fn Matcher.of(condition: Condition) -> Matcher {
  claim every use: Use { result.is_met_by(use) == condition.is_met_by(use) }

  match condition {
    :kind(kinds) => :kind(Set.of(kinds))
    :account(accounts) => :account(Set.of(accounts))
    :attribute(name, values) => :attribute(name, Set.of(values))
    :weekday(days) => :short(:weekday(Set.of(days).keys()))
    :on_or_after(_) | :on_or_before(_) | :at_least(_) | :at_most(_) => :short(condition)
  }
}

fn Matcher.is_met_by(self, use: Use) -> Bool {
  match self {
    :kind(kinds) => kinds.has(use.kind)
    :account(accounts) => accounts.has(use.account)
    :attribute(name, values) => use.attributes.get(name) is some(value) and values.has(value)
    :short(condition) => condition.is_met_by(use)
  }
}

// There's one matcher for each of a rule's conditions, in the same place.
internal type Filter { when: List<Matcher>, unless: List<Matcher> }

internal fn Filter.of(rule: Rule) -> Filter {
  claim result.is_for(rule)

  Filter {
    when: rule.when.map(condition => Matcher.of(condition)),
    unless: rule.unless.map(condition => Matcher.of(condition)),
  }
}

// Returns the position of the first `when` condition that a use doesn't meet.
internal fn Filter.first_unmet(self, use: Use) -> Size? {
  @when.find_where(matcher => not matcher.is_met_by(use))
}

// Returns the position of the first `unless` condition that a use meets.
internal fn Filter.first_exclusion(self, use: Use) -> Size? {
  @unless.find_where(matcher => matcher.is_met_by(use))
}

// Whether this answers for every use just as a rule's own conditions do.
internal spec fn Filter.is_for(self, rule: Rule) -> Bool {
  stand_for(@when, rule.when) and stand_for(@unless, rule.unless)
}

spec fn stand_for(matchers: [Matcher], conditions: [Condition]) -> Bool {
  matchers.size == conditions.size and every at, matcher in matchers {
    every use: Use { matcher.is_met_by(use) == conditions[at].is_met_by(use) }
  }
}
