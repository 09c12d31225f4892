// A plan and who has subscribed to it, which together say what lots there are. The plan never
// changes, and the subscriptions do.

import time { Date }
import ./lots { Allowance, Holder, Lifetime, Lot, Term, all_time }
import ./plans { CheckedPlan }
import ./subscriptions {
  Roster, Subscription, SubscriptionError, is_given_last_day, same_roster, shorter_ones_clash_less,
}
import ./uses { Use }

internal type Entitlements { internal readonly plan: CheckedPlan, roster: Roster }
  claim every _, subscription in @roster.by_id {
    @plan.allowance(subscription.allowance) is some(allowance) and subscription.suits(allowance)
  }

  claim every id, one in @roster.by_id {
    every other_id, other in @roster.by_id {
      if id != other_id and @plan.allowance(one.allowance) is some(allowance) {
        not one.clashes_with(other, allowance)
      }
    }
  }

internal fn Entitlements.new(take plan: CheckedPlan) -> Entitlements {
  claim identical(result.plan, plan) and result.subscriptions().is_empty()

  Entitlements { plan, roster: Roster.new() }
}

internal fn Entitlements.allowance(self, name: Str) -> read Allowance? { @plan.allowance(name) }

internal fn Entitlements.subscription(self, id: Str) -> read Subscription? { @roster.by_id.get(id) }

// Returns a copy of every subscription, in the order that they were added.
internal fn Entitlements.subscriptions(self) -> List<Subscription> { @roster.by_id.values() }

// Returns a holder's terms of an allowance, past and future too, in the order that they're spent.
internal fn Entitlements.terms(self, allowance: Allowance, holder: Holder) -> [Term] {
  proved require @allowance(allowance.name) == allowance
  claim every term: Term {
    result.has(term) == (@term(allowance, holder, term.subscription) == term)
  }

  claim every date: Date { allowance.goes_oldest_first(holder, result, date) }

  if allowance.by_subscription is none { return without_subscription }
  @roster.terms_of(allowance.name, holder)
}

const without_subscription: List<Term> = [all_time]

// Returns the term that a holder has through a subscription, or else without one.
internal fn Entitlements.term(self, allowance: Allowance, holder: Holder, id: Text?) -> Term? {
  claim never panics

  known = id else return if allowance.by_subscription is none { all_time } else { none }
  subscription = try @roster.by_id.get(known)
  if subscription.allowance != allowance.name or subscription.holder != holder { return none }
  subscription.term()
}

// Returns the first reason that a subscription can't be added. A new one mustn't be void, but
// cancelling may have left a saved one so.
internal fn Entitlements.fault_in(
  self,
  subscription: Subscription,
  may_be_void: Bool,
) -> SubscriptionError? {
  claim never panics
  claim (result is none) == (@can_add(subscription) and (may_be_void or not subscription.is_void()))
  claim if result is some(fault) { @is_first_fault(fault, subscription) }

  if @roster.by_id.has(subscription.id) { return :id_taken }
  name = subscription.allowance
  allowance = @allowance(name) else return :unknown_allowance(name)
  if allowance.by_subscription is none { return :not_by_subscription(name) }
  if not allowance.can_be_held_by(subscription.holder) { return :wrong_holder(name) }
  if not allowance.runs_on(subscription.first_day) { return :starts_outside_allowance(name) }
  if not may_be_void and subscription.is_void() { return :ends_before_it_starts }
  :overlaps(try @overlapped_by(subscription))
}

// Returns the id of the earliest other subscription that its holder can't have beside this one.
internal fn Entitlements.overlapped_by(self, subscription: Subscription) -> Text? {
  proved require @allowance(subscription.allowance) is some(its) and subscription.suits(its)
  claim never panics
  claim (result is none) == @overlaps_no_other(subscription)
  claim if result is some(other) { @is_in_the_way(other, subscription) }

  allowance = @allowance(subscription.allowance) else panic("the allowance is known")
  if allowance.renewal is none { return none }

  term = subscription.term()
  terms = @roster.terms_of(subscription.allowance, subscription.holder)
  overlapped = try terms.first_where(
    other => allowance.overlap(term, other) and other.subscription != term.subscription
  )
  id = overlapped.subscription else panic("each term in a roster is a subscription's")
  prove @is_in_the_way(id, subscription)
  id
}

internal fn Entitlements.add(edit self, subscription: Subscription) {
  proved require @can_add(subscription)
  claim identical(@plan, old @plan)
  claim @roster.by_id.values() == (old @roster).by_id.values() + [subscription]
  claim every id: Text {
    @roster.by_id.get(id)
      == if id == subscription.id { some(subscription) } else { (old @roster).by_id.get(id) }
  }

  @roster.add(subscription)
}

internal fn Entitlements.cancel(edit self, id: Str, last_day: Date) {
  proved require @roster.by_id.get(id) is some(subscription)
    and if subscription.last_day is some(last) { last_day <= last }
  claim @differs_by_last_day(old self, id, last_day)

  @roster.set_last_day(id, last_day)
  prove every one_id, one in @roster.by_id {
    every other_id, other in @roster.by_id {
      if one_id != other_id and @plan.allowance(one.allowance) is some(allowance) {
        not one.clashes_with(other, allowance)
      }
    }
  } by {
    if @plan.allowance(one.allowance) is some(allowance) {
      shorter_ones_clash_less(
        (old @roster).by_id[one_id],
        (old @roster).by_id[other_id],
        one,
        other,
        allowance,
      )
    }
  }
}

internal fn Entitlements.extend(edit self, id: Str, last_day: Date?) {
  proved require @roster.by_id.get(id) is some(subscription)
    and @overlaps_no_other(Subscription { ..subscription, last_day })
  claim @differs_by_last_day(old self, id, last_day)

  @roster.set_last_day(id, last_day)
}

// Whether one subscription was given a last day, and nothing else changed.
internal spec fn Entitlements.differs_by_last_day(
  self,
  earlier: Entitlements,
  id: Str,
  last_day: Date?,
) -> Bool {
  identical(@plan, earlier.plan)
    and is_given_last_day(earlier.roster.by_id, @roster.by_id, id, last_day)
    and @roster.has_same_holders(earlier.roster)
}

// Whether a subscription suits its allowance, has a new id and clashes with none that's here.
internal spec fn Entitlements.can_add(self, subscription: Subscription) -> Bool {
  @allowance(subscription.allowance) is some(allowance)
    and subscription.suits(allowance)
    and every other in @subscriptions() {
      other.id != subscription.id and not subscription.clashes_with(other, allowance)
    }
}

// Whether a subscription, which may be here already, clashes with none but itself.
internal spec fn Entitlements.overlaps_no_other(self, subscription: Subscription) -> Bool {
  every id, _ in @roster.by_id { not @is_in_the_way(id, subscription) }
}

// Whether an id is that of another subscription, which clashes with this one.
internal spec fn Entitlements.is_in_the_way(self, id: Text, subscription: Subscription) -> Bool {
  id != subscription.id
    and @roster.by_id.get(id) is some(other)
    and @allowance(subscription.allowance) is some(allowance)
    and subscription.clashes_with(other, allowance)
}

// Whether a fault is true of a new subscription, and none that comes before it is.
internal spec fn Entitlements.is_first_fault(
  self,
  fault: SubscriptionError,
  subscription: Subscription,
) -> Bool {
  name = subscription.allowance
  if @roster.by_id.has(subscription.id) { return fault == :id_taken }
  allowance = @allowance(name) else return fault == :unknown_allowance(name)
  if allowance.by_subscription is none { return fault == :not_by_subscription(name) }
  if not allowance.can_be_held_by(subscription.holder) { return fault == :wrong_holder(name) }
  if not subscription.suits(allowance) { return fault == :starts_outside_allowance(name) }
  if subscription.is_void() { return fault == :ends_before_it_starts }
  fault is :overlaps(id)
    and @roster.by_id.get(id) is some(other)
    and subscription.clashes_with(other, allowance)
}

// Whether this very lot is one that a holder has of an allowance, for use on a date, as the
// subscriptions are now.
internal spec fn Entitlements.is_held(
  self,
  allowance: Allowance,
  holder: Holder,
  date: Date,
  lot: Lot,
) -> Bool {
  @term(allowance, holder, lot.subscription) is some(term)
    and allowance.is_open_lot(holder, term, date, lot)
}

// Whether a new use may draw on this lot: it's held now, by a holder that the use names.
internal spec fn Entitlements.may_draw_on(self, use: Use, lot: Lot) -> Bool {
  @allowance(lot.allowance) is some(allowance)
    and allowance.is_own(lot.holder, use)
    and lot.holder != :group("")
    and @is_held(allowance, lot.holder, use.date, lot)
}

// Whether a use that's already been recorded may have drawn on this lot. That's looser in two ways:
// its subscription may have had another last day then, and its holder may be the empty group.
internal spec fn Entitlements.may_have_drawn_on(self, use: Use, lot: Lot) -> Bool {
  @allowance(lot.allowance) is some(allowance)
    and allowance.is_own(lot.holder, use)
    and @term(allowance, lot.holder, lot.subscription) is some(term)
    and allowance.is_open_lot(lot.holder, term.ending_on(lot.last_day), use.date, lot)
}

internal spec fn Entitlements.lifetime_to_save(self, lot: Lot) -> Lifetime? {
  allowance = try @allowance(lot.allowance)
  allowance.lifetime_to_save(try @term(allowance, lot.holder, lot.subscription), lot.period)
}

// Cancelling and extending leave every entry's lots accounted for.
internal proof fn past_draws_stand(
  before: Entitlements,
  after: Entitlements,
  id: Str,
  last_day: Date?,
) {
  require after.differs_by_last_day(before, id, last_day)
  claim every use: Use {
    every lot: Lot {
      if before.may_have_drawn_on(use, lot) { after.may_have_drawn_on(use, lot) }
    }
  }
}

// Giving a subscription its old last day back leaves no trace of the one that it had meanwhile.
internal proof fn last_day_is_undone(
  before: Entitlements,
  meanwhile: Entitlements,
  after: Entitlements,
  id: Str,
  last_day: Date?,
) {
  require meanwhile.differs_by_last_day(before, id, last_day)
  require after.differs_by_last_day(meanwhile, id, before.subscription(id)?.last_day)
  claim identical(after, before)

  same_roster(after.roster, before.roster)
}
