// A plan as its author writes it, and the checks that it and its subscriptions have to pass.

import json { Json }
import time { Date }
import ./filters { Filter }
import ./lots { Allowance, Holder, Lifetime, Lot, Term, all_time }
import ./subscriptions {
  Roster, Subscription, SubscriptionError, is_given_last_day, shorter_ones_clash_less,
}
import ./uses { Condition, Use }

pub type Source = allowance(name: Text) | unlimited

pub data Rule {
  name: Text,
  // The rule matches a use that meets all of `when` and none of `unless`.
  when: List<Condition> = [],
  unless: List<Condition> = [],
  // This has no default, so that leaving it out can't give units away.
  draws_on: Source,
}

// The rules are tried in order. Several of them may draw on one allowance.
pub data Plan { allowances: List<Allowance>, rules: List<Rule> }
pub Plan is Json

pub type PlanError =
  | repeated_allowance(allowance: Text)
  | ends_before_it_starts(allowance: Text)
  | repeated_rule(rule: Text)
  | unknown_allowance(rule: Text, allowance: Text)

pub PlanError is Shown {
  fn text(self) -> Text {
    match self {
      :repeated_allowance(name) => "two allowances are named {name}"
      :ends_before_it_starts(name) => "the allowance {name} has its last day before its first"
      :repeated_rule(name) => "two rules are named {name}"
      :unknown_allowance(rule, name) => "the rule {rule} draws on {name}, which isn't in the plan"
    }
  }
}

// A plan and who has subscribed to it, which together say what lots there are.
internal type CheckedPlan {
  internal readonly rules: List<Rule>,
  internal readonly filters: List<Filter>,
  allowances: Map<Text, Allowance>,
  internal readonly roster: Roster,
}
  claim @filters.size == @rules.size and every at, rule in @rules { @filters[at].is_for(rule) }
  claim every name, allowance in @allowances { allowance.name == name }
  claim every rule in @rules {
    if rule.draws_on is :allowance(name) { @allowances.has(name) }
  }

  // A portion names its rule, so that name mustn't stand for two.
  claim every i, rule in @rules {
    every earlier in @rules[..i] { earlier.name != rule.name }
  }

  claim every _, subscription in @roster.by_id {
    @allowances.get(subscription.allowance) is some(allowance) and subscription.suits(allowance)
  }

  claim every id, one in @roster.by_id {
    every other_id, other in @roster.by_id {
      if id != other_id and @allowances.get(one.allowance) is some(allowance) {
        not one.clashes_with(other, allowance)
      }
    }
  }

internal fn CheckedPlan.new(plan: Plan) -> CheckedPlan fails PlanError {
  claim succeeds == plan.is_valid()
  claim if succeeds { result.is_from(plan) and result.roster.by_id.is_empty() }

  var allowances = Map<Text, Allowance>()
  for at, allowance in plan.allowances {
    invariant every name: Text {
      allowances.get(name) == plan.allowances[..at].first_where(it => it.name == name)
    }

    if allowances.has(allowance.name) { fail :repeated_allowance(allowance.name) }
    if allowance.last_day is some(last) and last < allowance.first_day {
      fail :ends_before_it_starts(allowance.name)
    }

    allowances[allowance.name] = allowance
  }

  var rule_names = Set<Text>()
  for at, rule in plan.rules {
    invariant every name: Text {
      rule_names.has(name) == plan.rules[..at].any(it => it.name == name)
    }

    if rule_names.has(rule.name) { fail :repeated_rule(rule.name) }
    rule_names.add(rule.name)
    if rule.draws_on is :allowance(name) and not allowances.has(name) {
      fail :unknown_allowance(rule.name, name)
    }
  }

  filters = plan.rules.map(rule => Filter.of(rule))
  CheckedPlan { rules: plan.rules, filters, allowances, roster: Roster.new() }
}

internal fn CheckedPlan.allowance(self, name: Str) -> read Allowance? {
  claim if result is some(allowance) { allowance.name == name }

  @allowances.get(name)
}

// Returns a holder's terms of an allowance, past and future too, in the order that they're spent.
internal fn CheckedPlan.terms(self, allowance: Allowance, holder: Holder) -> [Term] {
  proved require @allowance(allowance.name) == allowance
  claim every term: Term {
    result.has(term) == (@term(allowance, holder, term.subscription) == term)
  }

  claim every date: Date { allowance.goes_oldest_first(holder, result, date) }

  if allowance.by_subscription is none { return without_subscription }
  @roster.terms_of(allowance.name, holder)
}

const without_subscription: List<Term> = [all_time]

// Returns the term that a holder has through a subscription, or else without one.
internal fn CheckedPlan.term(self, allowance: Allowance, holder: Holder, id: Text?) -> Term? {
  claim never panics

  known = id else return if allowance.by_subscription is none { all_time } else { none }
  subscription = try @roster.by_id.get(known)
  if subscription.allowance != allowance.name or subscription.holder != holder { return none }
  subscription.term()
}

// Returns the first reason that a subscription can't be added. Being void isn't one, since
// cancelling may have left a saved subscription so.
internal fn CheckedPlan.fault_in(self, subscription: Subscription) -> SubscriptionError? {
  claim never panics
  claim (result is none) == @accepts(subscription, @roster.by_id.values())
  claim if result is some(fault) { @is_first_fault(fault, subscription) }

  if @roster.by_id.has(subscription.id) { return :id_taken }
  name = subscription.allowance
  allowance = @allowance(name) else return :unknown_allowance(name)
  if allowance.by_subscription is none { return :not_by_subscription(name) }
  if not allowance.can_be_held_by(subscription.holder) { return :wrong_holder(name) }
  if not allowance.runs_on(subscription.first_day) { return :starts_outside_allowance(name) }
  :overlaps(try @overlapped_by(subscription))
}

// Returns the id of the earliest other subscription that its holder can't have beside this one.
internal fn CheckedPlan.overlapped_by(self, subscription: Subscription) -> Text? {
  proved require @allowance(subscription.allowance) is some(its) and subscription.suits(its)
  claim never panics
  claim (result is none) == @has_room_for(subscription)
  claim if result is some(other) { @is_in_the_way(other, subscription) }

  allowance = @allowance(subscription.allowance) else panic("the allowance is known")
  if allowance.renewal is none { return none }

  term = subscription.term()
  terms = @roster.terms_of(subscription.allowance, subscription.holder)
  overlapped = try terms.first_where(
    other => allowance.overlap(term, other) and other.subscription != term.subscription
  )
  id = overlapped.subscription else panic("each term in a roster is a subscription's")
  prove @is_in_the_way(id, subscription)
  id
}

internal fn CheckedPlan.add(edit self, subscription: Subscription) {
  proved require @accepts(subscription, @roster.by_id.values())
  claim @has_same_plan(old self)
  claim @roster.by_id.values() == (old @roster).by_id.values() + [subscription]
  claim every id: Text {
    @roster.by_id.get(id)
      == if id == subscription.id { some(subscription) } else { (old @roster).by_id.get(id) }
  }

  @roster.add(subscription)
}

internal fn CheckedPlan.end(edit self, id: Str, last_day: Date) {
  proved require @roster.by_id.get(id) is some(subscription)
    and if subscription.last_day is some(last) { last_day <= last }
  claim @has_same_plan(old self)
  claim is_given_last_day((old @roster).by_id, @roster.by_id, id, last_day)

  @roster.set_last_day(id, last_day)
  prove every one_id, one in @roster.by_id {
    every other_id, other in @roster.by_id {
      if one_id != other_id and @allowances.get(one.allowance) is some(allowance) {
        not one.clashes_with(other, allowance)
      }
    }
  } by {
    shorter_ones_clash_less(
      (old @roster).by_id[one_id],
      (old @roster).by_id[other_id],
      one,
      other,
      @allowances[one.allowance],
    )
  }
}

internal fn CheckedPlan.extend(edit self, id: Str, last_day: Date?) {
  proved require @roster.by_id.get(id) is some(subscription)
    and @has_room_for(Subscription { ..subscription, last_day })
  claim @has_same_plan(old self)
  claim is_given_last_day((old @roster).by_id, @roster.by_id, id, last_day)

  @roster.set_last_day(id, last_day)
}

// Whether a subscription could stand beside some others.
internal spec fn CheckedPlan.accepts(
  self,
  subscription: Subscription,
  others: [Subscription],
) -> Bool {
  @allowance(subscription.allowance) is some(allowance)
    and subscription.suits(allowance)
    and every other in others {
      other.id != subscription.id and not subscription.clashes_with(other, allowance)
    }
}

// Whether a subscription clashes with none but itself.
internal spec fn CheckedPlan.has_room_for(self, subscription: Subscription) -> Bool {
  every id, _ in @roster.by_id { not @is_in_the_way(id, subscription) }
}

// Whether an id is that of another subscription, which clashes with this one.
internal spec fn CheckedPlan.is_in_the_way(self, id: Text, subscription: Subscription) -> Bool {
  id != subscription.id
    and @roster.by_id.get(id) is some(other)
    and @allowance(subscription.allowance) is some(allowance)
    and subscription.clashes_with(other, allowance)
}

// Whether some subscriptions could all stand together.
internal spec fn Plan.accepts_all(self, subscriptions: [Subscription]) -> Bool {
  every at, subscription in subscriptions {
    @allowances.first_where(it => it.name == subscription.allowance) is some(allowance)
      and subscription.suits(allowance)
      and every other in subscriptions[..at] {
        other.id != subscription.id and not subscription.clashes_with(other, allowance)
      }
  }
}

// Whether a fault is true of a new subscription, and none that comes before it is.
internal spec fn CheckedPlan.is_first_fault(
  self,
  fault: SubscriptionError,
  subscription: Subscription,
) -> Bool {
  name = subscription.allowance
  if @roster.by_id.has(subscription.id) { return fault == :id_taken }
  allowance = @allowance(name) else return fault == :unknown_allowance(name)
  if allowance.by_subscription is none { return fault == :not_by_subscription(name) }
  if not allowance.can_be_held_by(subscription.holder) { return fault == :wrong_holder(name) }
  if not subscription.suits(allowance) { return fault == :starts_outside_allowance(name) }
  if subscription.is_void() { return fault == :ends_before_it_starts }
  fault is :overlaps(id)
    and @roster.by_id.get(id) is some(other)
    and subscription.clashes_with(other, allowance)
}

// Whether only the subscriptions may differ.
internal spec fn CheckedPlan.has_same_plan(self, other: CheckedPlan) -> Bool {
  @rules == other.rules
    and identical(@filters, other.filters)
    and identical(@allowances, other.allowances)
}

// Whether this very lot is one that a holder has of an allowance, for use on a date.
internal spec fn CheckedPlan.gives(
  self,
  allowance: Allowance,
  holder: Holder,
  date: Date,
  lot: Lot,
) -> Bool {
  @term(allowance, holder, lot.subscription) is some(term)
    and allowance.grants(holder, term, date, lot)
}

// Whether the plan gives this very lot to a use's own holder, for use on its date, or would if
// its subscription had another last day.
internal spec fn CheckedPlan.grants(self, use: Use, lot: Lot) -> Bool {
  @allowance(lot.allowance) is some(allowance)
    and allowance.is_own(lot.holder, use)
    and @term(allowance, lot.holder, lot.subscription) is some(term)
    and allowance.grants(lot.holder, term.ending_on(lot.last_day), use.date, lot)
}

internal spec fn CheckedPlan.lifetime_of(self, lot: Lot) -> Lifetime? {
  allowance = try @allowance(lot.allowance)
  allowance.lifetime(try @term(allowance, lot.holder, lot.subscription), lot.period)
}

// Whether a new use may draw on this lot. The empty group's are granted only to saved entries.
internal spec fn CheckedPlan.offers(self, use: Use, lot: Lot) -> Bool {
  @allowance(lot.allowance) is some(allowance)
    and allowance.is_own(lot.holder, use)
    and lot.holder != :group("")
    and @gives(allowance, lot.holder, use.date, lot)
}

// Whether this has just the rules and the allowances that a plan's author wrote.
internal spec fn CheckedPlan.is_from(self, plan: Plan) -> Bool {
  @rules == plan.rules and every name: Text {
    @allowance(name) == plan.allowances.first_where(it => it.name == name)
  }
}

internal spec fn Plan.is_valid(self) -> Bool {
  (every i, allowance in @allowances {
    not @allowances[..i].any(it => it.name == allowance.name)
      and if allowance.last_day is some(last) { allowance.first_day <= last }
  })
    and every i, rule in @rules {
      not @rules[..i].any(it => it.name == rule.name)
        and if rule.draws_on is :allowance(name) { @allowances.any(it => it.name == name) }
    }
}

// Cancelling and extending leave every entry's lots accounted for.
internal proof fn still_grants(before: CheckedPlan, after: CheckedPlan, id: Str, last_day: Date?) {
  require after.has_same_plan(before)
    and is_given_last_day(before.roster.by_id, after.roster.by_id, id, last_day)
  claim every use: Use {
    every lot: Lot {
      if before.grants(use, lot) { after.grants(use, lot) }
    }
  }
}
