// A plan, its subscriptions, and the uses that have been recorded under it. Each call that a
// program can make is here, with what's claimed of it, and hands its work to another module.

import time { Date }
import ./audit { RestoreError, check_entry, check_subscriptions }
import ./balances { Balance, BalanceError, balance_of, is_right_balance }
import ./cover { cover, is_allowed }
import ./coverage {
  Coverage, Portion, Uncovered, adds_up, names_no_stranger, quotes_no_long_list, taken_from,
}
import ./entries { AlreadyRecorded, Entry, ReversalError, are_sound, first_are_sound, outlasting }
import ./entitlements { Entitlements, past_draws_stand }
import ./lots { Holder, Lot }
import ./order {
  can_cover, is_right_coverage, is_oldest_first, is_right_refusal, matches, wastes_no_rule,
}
import ./plans { CheckedPlan, Plan, PlanError }
import ./spending { give_back, has_risen, spend }
import ./stock { Spent, Stock }
import ./subscriptions { CancellationError, ExtensionError, Subscription, SubscriptionError }
import ./use_index { UseIndex }
import ./uses { Use }

pub type Ledger {
  internal readonly entitlements: Entitlements,
  internal readonly stock: Stock,
  internal readonly entries: Map<Text, Entry>,
  index: UseIndex,
}
  claim every id, entry in @entries { entry.use.id == id and adds_up(entry.use, entry.portions) }

  // Each use drew only on its own holder's lots, just as the plan gives them on its date.
  claim every _, entry in @entries {
    every portion in entry.portions { portion.may_have_been_drawn(@entitlements, entry.use) }
  }

  // An unreversed use has units from a subscription only if it's that holder's use, dated within
  // the subscription's days.
  claim every _, entry in @entries { entry.is_subscribed(@entitlements) }

  claim @index.is_for(@entries.values())

  // What's gone from a lot is exactly what the recorded uses took from it, unless they were
  // reversed.
  claim every lot: Lot {
    @stock.spent_from(lot).total == @entries.values().sum(entry => entry.holds(lot))
      and @stock.spent_from(lot).rolled_over
        == @entries.values().sum(entry => entry.holds_rolled_over(lot))
  }

pub fn Ledger.new(plan: Plan) -> Ledger fails PlanError {
  claim succeeds == plan.is_valid()
  claim if succeeds {
    result.entitlements.plan.is_from(plan)
      and result.entries.is_empty()
      and result.entitlements.subscriptions().is_empty()
  }

  Ledger.under(Entitlements.new(CheckedPlan.new(plan)))
}

fn Ledger.under(take entitlements: Entitlements) -> Ledger {
  Ledger { entitlements, stock: Stock.new(), entries: Map(), index: UseIndex.new() }
}

// Rebuilds a ledger from its entries and subscriptions, which may each be in any order. The plan
// may have other rules and more allowances than before, but has to accept the subscriptions, and
// give the same lots that the entries drew on.
pub fn Ledger.restore(plan: Plan, entries: [Entry], subscriptions: [Subscription] = []) -> Ledger
    fails PlanError | AlreadyRecorded | RestoreError {
  claim if succeeds {
    result.entitlements.plan.is_from(plan)
      and identical(result.entries.values(), entries)
      and result.entitlements.subscriptions() == subscriptions
  }

  claim if check_subscriptions(plan, subscriptions) returns checked {
    succeeds == are_sound(checked, entries)
  } else {
    fails
  }

  var ledger = Ledger.under(check_subscriptions(plan, subscriptions))
  spec checked = ledger.entitlements
  for at, entry in entries {
    invariant identical(ledger.entitlements, checked)
    invariant identical(ledger.entries.values(), entries[..at])

    proof first_are_sound(checked, entries, at + 1)
    prove identical(entries[..at + 1], ledger.entries.values() + [entry])
    ledger.admit(entry)
  }

  ledger
}

fn Ledger.admit(edit self, entry: Entry) fails AlreadyRecorded | RestoreError {
  claim identical(@entitlements, old @entitlements)
  claim if succeeds {
    identical(@entries.values(), (old @entries).values() + [entry])
  }

  claim if fails {
    not are_sound(@entitlements, (old @entries).values() + [entry])
  }

  check_entry(@entitlements, @stock, @entries, entry)
  if not entry.is_reversed { spend(edit @stock, entry.portions, entry.use.date) }
  @index.add(entry.portions, @entries.size)
  @entries[entry.use.id] = entry
}

// Returns or fails with just what `record` would.
pub fn Ledger.preview(self, use: Use) -> Coverage fails AlreadyRecorded | Uncovered {
  claim succeeds == (not @entries.has(use.id) and can_cover(@entitlements, @stock, use))
  claim if @entries.has(use.id) { fails AlreadyRecorded(_) } else { never fails AlreadyRecorded(_) }
  claim if succeeds { is_right_coverage(result, @entitlements, @stock, use) }
  claim if fails Uncovered(refusal) { is_right_refusal(refusal, @entitlements, @stock, use) }

  // As in `record`, these restate part of the rule on purpose.
  claim if succeeds {
    names_no_stranger(result.passed_over, use) and quotes_no_long_list(result.passed_over)
  }

  claim if fails Uncovered(refusal) {
    names_no_stranger(refusal.passed_over, use) and quotes_no_long_list(refusal.passed_over)
  }

  if @entries.has(use.id) { fail AlreadyRecorded { id: use.id } }
  cover(@entitlements, @stock, use)
}

// Covers a use from what's left now, and spends those units. Uses needn't arrive in date order.
pub fn Ledger.record(edit self, use: Use) -> Coverage fails AlreadyRecorded | Uncovered {
  // The rule: when a use is accepted, and what the answer or the refusal is.
  claim succeeds == (not (old @entries).has(use.id) and can_cover(@entitlements, old @stock, use))
  claim if succeeds { is_right_coverage(result, @entitlements, old @stock, use) }
  claim if fails Uncovered(refusal) { is_right_refusal(refusal, @entitlements, old @stock, use) }

  // The lots that it draws on.
  claim if succeeds {
    every portion in result.portions {
      portion.may_be_drawn(@entitlements, use)
        and is_oldest_first(portion, @entitlements, old @stock, use)
    }
  }

  // What changes: those units are spent, one entry is added, and nothing else.
  claim if fails { identical(self, old self) }
  claim identical(@entitlements, old @entitlements)
  claim if succeeds {
    every lot: Lot {
      @stock.spent_from(lot).total
        == (old @stock).spent_from(lot).total + taken_from(lot, result.portions)
    }
  }

  claim if succeeds {
    identical(@entries.get(use.id), some(Entry { use, portions: result.portions }))
      and @entries.keys() == (old @entries).keys() + [use.id]
  }

  claim every id: Text {
    id == use.id or identical(@entries.get(id), (old @entries).get(id))
  }

  // The rest restate parts of the above on purpose. Each names a harm without relying on how the
  // rule is worded, so that a slip in the rule can't go unnoticed.

  // No unit is lost, made up or put under a rule that doesn't match.
  claim if succeeds {
    adds_up(use, result.portions)
      and every portion in result.portions { is_allowed(portion, @entitlements.plan.rules, use) }
  }

  // No use is charged to a later rule while an earlier one has units for it.
  claim if succeeds and not use.is_indivisible {
    wastes_no_rule(result.portions, @entitlements, old @stock, use)
  }

  // No new use is refused if an unlimited rule matches it.
  claim if any rule in @entitlements.plan.rules {
    rule.draws_on is :unlimited and matches(rule.as_written(), use)
  } {
    (old @entries).has(use.id) or succeeds
  }

  // No unit is spent before its period begins, or after it expires.
  claim if succeeds {
    every portion in result.portions {
      every draw in portion.draws { draw.lot.is_usable_on(use.date) }
    }
  }

  // No group loses units to a stranger.
  claim every lot: Lot {
    if lot.holder is :group(group) and @stock.spent_from(lot) != (old @stock).spent_from(lot) {
      @entitlements.allowance(lot.allowance) is some(allowance)
        and allowance.group_named_by(use) == group
    }
  }

  // No reason gives away another account, or quotes a long list of kinds or values.
  claim if succeeds {
    names_no_stranger(result.passed_over, use) and quotes_no_long_list(result.passed_over)
  }

  claim if fails Uncovered(refusal) {
    names_no_stranger(refusal.passed_over, use) and quotes_no_long_list(refusal.passed_over)
  }

  coverage = @preview(use)
  spend(edit @stock, coverage.portions, use.date)
  @index.add(coverage.portions, @entries.size)
  @entries[use.id] = Entry { use, portions: coverage.portions }
  coverage
}

// Gives a use's units back to the lots that they came from, and returns its portions. Units whose
// lot has expired stay expired. Other uses keep their portions, and the id stays taken.
pub fn Ledger.reverse(edit self, id: Str) -> List<Portion> fails ReversalError {
  claim succeeds == ((old @entries).get(id) is some(entry) and not entry.is_reversed)
  claim if fails refusal {
    refusal == if (old @entries).has(id) { :already_reversed(id) } else { :not_recorded(id) }
  }

  claim if fails { identical(self, old self) }
  claim identical(@entitlements, old @entitlements)
  claim if succeeds and (old @entries).get(id) is some(entry) {
    result == entry.portions
      and identical(@entries.get(id), some(Entry { ..entry, is_reversed: true }))
      and every lot: Lot {
        has_risen(old @stock, @stock, lot, entry.use.date, -taken_from(lot, result))
      }
  }

  claim @entries.keys() == (old @entries).keys()
  claim every other: Text {
    other == id or identical(@entries.get(other), (old @entries).get(other))
  }

  edit entry = @entries.get(id) else fail :not_recorded(id)
  if entry.is_reversed { fail :already_reversed(id) }
  give_back(edit @stock, entry.portions, entry.use.date)
  entry.is_reversed = true
  entry.portions
}

// Gives a holder an allowance that's by subscription. The first day may be in the past, and uses
// that were already recorded keep their portions.
pub fn Ledger.subscribe(edit self, subscription: Subscription) fails SubscriptionError {
  claim succeeds == ((old @entitlements).can_add(subscription) and not subscription.is_void())
  claim if fails fault {
    identical(self, old self) and @entitlements.is_first_fault(fault, subscription)
  }

  claim if succeeds {
    @entitlements.subscriptions() == (old @entitlements).subscriptions() + [subscription]
  }

  claim @has_same_books(old self)

  if @entitlements.fault_in(subscription, may_be_void: false) is some(fault) { fail fault }
  @entitlements.add(subscription)
}

// Gives a subscription a last day, after which none of its units can be used. A day before its
// first voids it. Entries stay as they are, and so does what they spent.
pub fn Ledger.cancel(edit self, id: Str, last_day: Date) fails CancellationError {
  spec late = outlasting((old @entries).values(), id, last_day)

  claim match (old @entitlements).subscription(id) {
    none => fails :unknown_subscription(unknown) and unknown == id
    some(subscription) => if subscription.last_day is some(last) and last < last_day {
      fails :ends_sooner(day) and day == last
    } else if late.size > 0 {
      fails :used_later(uses) and uses == late
    } else {
      succeeds
    }
  }

  claim if fails { identical(self, old self) }
  claim if succeeds {
    @entitlements.differs_by_last_day(old @entitlements, id, last_day)
  }

  claim @has_same_books(old self)

  subscription = @find_subscription(id) else fail :unknown_subscription(id)
  if subscription.last_day is some(last) and last < last_day { fail :ends_sooner(last) }
  uses = @index.uses_after(@entries, id, last_day)
  if not uses.is_empty() { fail :used_later(uses) }
  @entitlements.cancel(id, last_day)
  proof past_draws_stand(old @entitlements, @entitlements, id, last_day)
}

// Gives a subscription a later last day, or none, as though it had always had it. Entries stay as
// they are, and so does what they spent.
pub fn Ledger.extend(edit self, id: Str, last_day: Date?) fails ExtensionError {
  claim match (old @entitlements).subscription(id) {
    none => fails :unknown_subscription(unknown) and unknown == id
    some(subscription) => if subscription.last_day == last_day {
      succeeds
    } else if subscription.last_day is none {
      fails :never_ends
    } else if subscription.last_day is some(last) and last_day is some(wanted) and wanted < last {
      fails :ends_later(day) and day == last
    } else if (old @entitlements).overlaps_no_other(Subscription { ..subscription, last_day }) {
      succeeds
    } else {
      fails :overlaps(other)
        and @entitlements.is_in_the_way(other, Subscription { ..subscription, last_day })
    }
  }

  claim if fails { identical(self, old self) }
  claim if succeeds {
    @entitlements.differs_by_last_day(old @entitlements, id, last_day)
  }

  claim @has_same_books(old self)

  subscription = @find_subscription(id) else fail :unknown_subscription(id)
  if last_day is some(wanted) {
    last = subscription.last_day else fail :never_ends
    if wanted < last { fail :ends_later(last) }
  }

  extended = Subscription { ..subscription, last_day }
  if @entitlements.overlapped_by(extended) is some(other) { fail :overlaps(other) }
  @entitlements.extend(id, last_day)
  proof past_draws_stand(old @entitlements, @entitlements, id, last_day)
}

// Returns the subscription with this id, with its present last day.
pub fn Ledger.find_subscription(self, id: Str) -> read Subscription? {
  claim identical(result, @entitlements.subscription(id))

  @entitlements.subscription(id)
}

// Returns a copy of every subscription, in the order that they were made, even if it's over or
// void.
pub fn Ledger.subscriptions(self) -> List<Subscription> {
  claim identical(result, @entitlements.subscriptions())

  @entitlements.subscriptions()
}

// Returns the use that was recorded with this id, and what it took.
pub fn Ledger.find(self, id: Str) -> read Entry? {
  claim identical(result, @entries.get(id))

  @entries.get(id)
}

// Returns a copy of every entry, in the order that they were recorded.
pub fn Ledger.history(self) -> List<Entry> {
  claim identical(result, @entries.values())

  @entries.values()
}

// Returns what a use on this date could still take from an allowance, with the oldest lot first.
// That counts every use that's been recorded, even if it has a later date.
pub fn Ledger.balance(self, name: Str, holder: Holder, date: Date) -> Balance fails BalanceError {
  claim succeeds
    == (@entitlements.allowance(name) is some(allowance)
      and allowance.can_be_held_by(holder)
      and holder != :group(""))
  claim if fails refusal {
    refusal
      == if @entitlements.allowance(name) is none {
        :unknown_allowance(name)
      } else {
        :wrong_holder(name)
      }
  }

  claim if succeeds and @entitlements.allowance(name) is some(allowance) {
    is_right_balance(result, @entitlements, @stock, allowance, holder, date)
  }

  allowance = @entitlements.allowance(name) else fail :unknown_allowance(name)

  // Nobody could spend the balance of another kind of holder, or of the empty group.
  if not allowance.can_be_held_by(holder) { fail :wrong_holder(name) }
  balance_of(@entitlements, @stock, allowance, holder, date)
}

// Returns what's been spent from a lot in all, and after it rolled over.
internal spec fn Ledger.spent_from(self, lot: Lot) -> Spent { @stock.spent_from(lot) }

// Whether only the subscriptions may differ, and not the plan, the entries or what's been spent.
internal spec fn Ledger.has_same_books(self, other: Ledger) -> Bool {
  identical(@entitlements.plan, other.entitlements.plan)
    and identical(@entries, other.entries)
    and identical(@stock, other.stock)
}
