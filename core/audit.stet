// Every check that restoring makes on what comes back from the caller's storage. Portions aren't
// compared with the rules, which may have changed since.

import time { Date }
import ./coverage { Draw, Portion, adds_up, drawn_from, taken_from }
import ./entries { AlreadyRecorded, Entry }
import ./entitlements { Entitlements }
import ./lots { Lot, LotKey }
import ./plans { CheckedPlan, Plan, PlanError }
import ./spending { fits_in }
import ./stock { Stock }
import ./subscriptions { Subscription, SubscriptionError }
import ./uses { Units, Use }

pub type RestoreError =
  // Subscriptions are checked before entries, and this names the first that was refused.
  | bad_subscription(id: Text, fault: SubscriptionError)
  // Each other case names the first entry that was refused.
  | does_not_add_up(id: Text)
  | unknown_subscription(id: Text)
  | unknown_lot(id: Text)
  | after_subscription(id: Text)
  | overdrawn(id: Text)

pub RestoreError is Shown {
  fn text(self) -> Text {
    match self {
      :bad_subscription(id, fault) => "the subscription {id} can't be restored: {fault}"
      :does_not_add_up(id) => "the portions of the use {id} don't add up"
      :unknown_subscription(id) => "the use {id} drew on a subscription that's missing"
      :unknown_lot(id) => "the use {id} drew on units that this plan doesn't give it"
      :after_subscription(id) => "the use {id} has units from a subscription that had ended"
      :overdrawn(id) => "the use {id} takes more than its allowance has left"
    }
  }
}

// Checks a plan, and then each saved subscription in turn.
internal fn check_subscriptions(plan: Plan, subscriptions: [Subscription]) -> Entitlements
    fails PlanError | RestoreError {
  claim if succeeds {
    result.plan.is_from(plan) and result.subscriptions() == subscriptions
  }

  claim succeeds == (plan.is_valid() and plan.can_restore(subscriptions))

  var entitlements = Entitlements.new(CheckedPlan.new(plan))
  for at, subscription in subscriptions {
    invariant entitlements.plan.is_from(plan)
      and entitlements.subscriptions() == subscriptions[..at]

    if entitlements.fault_in(subscription, may_be_void: true) is some(fault) {
      fail RestoreError.bad_subscription(subscription.id, fault)
    }

    entitlements.add(subscription)
  }

  entitlements
}

// Fails with an entry's first fault, given the entries before it and what they've spent.
internal fn check_entry(
  entitlements: Entitlements,
  stock: Stock,
  earlier: Map<Text, Entry>,
  entry: Entry,
) fails AlreadyRecorded | RestoreError {
  claim succeeds
    == (not earlier.has(entry.use.id)
      and entry.is_sound(entitlements)
      and (entry.is_reversed or fits_in(stock, entry.portions, entry.use.date)))

  use = entry.use
  if earlier.has(use.id) { fail AlreadyRecorded { id: use.id } }
  if not is_whole(use, entry.portions) { fail RestoreError.does_not_add_up(use.id) }
  for portion in entry.portions {
    if not portion.draws.all(draw => has_subscription(entitlements, draw.lot)) {
      fail RestoreError.unknown_subscription(use.id)
    }

    if not portion.draws.all(draw => matches_plan(entitlements, use, draw)) {
      fail RestoreError.unknown_lot(use.id)
    }

    if not entry.is_reversed
        and portion.draws.any(draw => has_ended(entitlements, draw.lot, use.date)) {
      fail RestoreError.after_subscription(use.id)
    }
  }

  if not entry.is_reversed and not has_room(stock, entry.portions, use.date) {
    fail RestoreError.overdrawn(use.id)
  }
}

// The sums are wide because nothing is known yet about what they add up.
fn is_whole(use: Use, portions: [Portion]) -> Bool {
  claim result == adds_up(use, portions)

  portions.sum(portion => i128(portion.quantity)) == use.quantity
    and (not use.is_indivisible or portions.size == min(use.quantity, 1))
    and portions.all(portion => match portion.source {
      :unlimited => portion.draws.is_empty()
      :allowance(name) => portion.draws.sum(draw => i128(draw.units)) == portion.quantity
        and portion.draws.all(draw => draw.lot.allowance == name)
    })
}

// Whether the plan gives a draw's very lot to a use, and for as long. If an allowance had been
// changed under its old uses, they'd count against lots that no longer exist, and their units could
// be spent again.
fn matches_plan(entitlements: Entitlements, use: Use, draw: Draw) -> Bool {
  claim result == draw.may_have_been_drawn(entitlements, use)

  lot = draw.lot
  allowance = entitlements.allowance(lot.allowance) else return false
  holder = allowance.holder_for_saved(use) else return false
  present = entitlements.term(allowance, holder, lot.subscription) else return false
  term = present.ending_on(lot.last_day)
  periods = allowance.periods_on(term, use.date)
  periods.start <= lot.period < periods.end
    and lot == allowance.lot(holder, term, lot.period)
    and (draw.predates_lifetimes()
      or draw.lifetime == allowance.lifetime_to_save(present, lot.period))
}

// Whether the subscription that a lot names is there, if it names one.
fn has_subscription(entitlements: Entitlements, lot: Lot) -> Bool {
  entitlements.subscription(lot.subscription else return true) is not none
}

// Whether a lot's subscription now ends before a date.
fn has_ended(entitlements: Entitlements, lot: Lot, date: Date) -> Bool {
  id = lot.subscription else return false
  entitlements.subscription(id)?.last_day is some(last) and last < date
}

fn has_room(stock: Stock, portions: [Portion], date: Date) -> Bool {
  claim result == fits_in(stock, portions, date)

  var taken = Map<LotKey, Units>()
  for at, portion in portions {
    for done, draw in portion.draws {
      invariant every lot: Lot {
        counted = taken_from(lot, portions[..at]) + drawn_from(lot, portion.draws[..done])
        counted == (taken.get(lot.key()) else 0) and counted <= stock.unspent_in(lot, date)
      }

      key = draw.lot.key()
      so_far = taken.get(key) else 0
      prove so_far + draw.units <= taken_from(draw.lot, portions)
      if draw.units > stock.unspent_in(draw.lot, date) - so_far { return false }
      taken[key] = so_far + draw.units
    }
  }

  true
}
