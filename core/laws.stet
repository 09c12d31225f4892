// Rules about several calls. This file is only here for its proofs.

import time { Date }
import ./audit { check_subscriptions }
import ./coverage { Coverage, Draw, Uncovered }
import ./entries { AlreadyRecorded, Entry, are_sound }
import ./entitlements { Entitlements, last_day_is_undone }
import ./ledger { Ledger }
import ./lots { Allowance, Holder, Lot, Term }
import ./plans { Plan }
import ./stock { Stock }
import ./subscriptions { Subscription }
import ./uses { Use }

type Answer = covered(Coverage) | uncovered(Uncovered) | repeated(AlreadyRecorded)

// Recording a use gives the answer that was previewed, or the very same refusal.
internal fn preview_then_record(edit ledger: Ledger, use: Use) -> Bool {
  claim result

  previewed = Answer.covered(ledger.preview(use)) catch e {
    match e {
      Uncovered(refusal) => :uncovered(refusal)
      AlreadyRecorded(id) => :repeated(id)
    }
  }

  recorded = Answer.covered(ledger.record(use)) catch e {
    match e {
      Uncovered(refusal) => :uncovered(refusal)
      AlreadyRecorded(id) => :repeated(id)
    }
  }

  previewed == recorded
}

// A use that was just recorded can be reversed, and then every lot is as it was.
internal fn record_then_reverse(edit ledger: Ledger, use: Use) {
  claim succeeds
  claim every lot: Lot { ledger.spent_from(lot) == (old ledger).spent_from(lot) }

  _ = ledger.record(use) catch _ { return }
  _ = ledger.reverse(use.id)
}

// No plan moves the expiry of a lot that a use drew on. `later` is any ledger that has the use's
// portions, after whatever reversals, cancellations, extensions and restores under other plans.
internal fn record_fixes_expiry(edit ledger: Ledger, use: Use, later: Ledger) -> Coverage {
  claim if succeeds and later.entries.get(use.id)?.portions == result.portions {
    every portion in result.portions {
      every draw in portion.draws {
        every date: Date {
          lets_last(later.entitlements, draw.lot, date)
            == lets_last(ledger.entitlements, draw.lot, date)
        }
      }
    }
  }

  coverage = ledger.record(use)
  proof draws_say_how_long(ledger.entitlements)
  proof draws_say_how_long(later.entitlements)
  coverage
}

// A new draw says, by itself, on which days any plan that grants it lets its lot last.
proof fn draws_say_how_long(entitlements: Entitlements) {
  claim every use: Use {
    every draw: Draw {
      is_new = draw.lot.subscription is none or draw.lifetime is not none
      if is_new and draw.may_have_been_drawn(entitlements, use) {
        every date: Date {
          lets_last(entitlements, draw.lot, date) == match draw.lifetime {
            none => draw.lot.is_usable_on(date)
            some(:until(last)) => draw.lot.first_day <= date <= last
            some(:for_good) => draw.lot.first_day <= date
          }
        }
      }
    }
  }
}

// Whether a plan would let a lot be used on a date, if its subscription had no last day.
spec fn lets_last(entitlements: Entitlements, lot: Lot, date: Date) -> Bool {
  entitlements.allowance(lot.allowance) is some(allowance)
    and entitlements.term(allowance, lot.holder, lot.subscription) is some(term)
    and allowance.is_open(term.ending_on(none), lot.period, date)
}

// A cancellation can be undone at once. That leaves the whole ledger as it was, with every balance.
internal fn cancel_then_extend(edit ledger: Ledger, id: Str, last_day: Date) {
  claim succeeds
  claim identical(ledger, old ledger)

  subscription = copy (ledger.find_subscription(id) else return)
  ledger.cancel(id, last_day) catch _ { return }
  prove ledger.entitlements.overlaps_no_other(subscription)
  spec cancelled = ledger.entitlements
  ledger.extend(id, subscription.last_day)
  proof last_day_is_undone((old ledger).entitlements, cancelled, ledger.entitlements, id, last_day)
}

// A ledger's own entries and subscriptions are accepted in any order, and leave every lot as it
// was.
internal fn restore_own(
  ledger: Ledger,
  plan: Plan,
  entries: [Entry],
  subscriptions: [Subscription],
) -> Ledger {
  proved require plan.is_valid() and ledger.entitlements.plan.is_from(plan)
  proved require is_permutation(entries, ledger.entries.values())
  proved require is_permutation(subscriptions, ledger.entitlements.subscriptions())
  claim succeeds and every lot: Lot { result.spent_from(lot) == ledger.spent_from(lot) }
  claim succeeds and are_alike(ledger.entitlements, result.entitlements)

  proof can_restore_own(ledger.entitlements, plan, subscriptions)
  prove every checked: Entitlements {
    if checked.plan.is_from(plan) and checked.subscriptions() == subscriptions {
      are_alike(ledger.entitlements, checked) and are_sound(checked, entries)
    }
  } by {
    same_subscriptions(ledger.entitlements, checked)
    sound_alike(ledger.entitlements, checked, entries)
  }

  // This is just what `restore` asks of them, if it's to succeed.
  prove if check_subscriptions(plan, subscriptions) returns checked { are_sound(checked, entries) }
  Ledger.restore(plan, entries, subscriptions)
}

// So a restored ledger has the same balances.
pub proof fn same_balance(one: Ledger, other: Ledger, name: Text, holder: Holder, date: Date) {
  require are_alike(one.entitlements, other.entitlements)
  require every lot: Lot { one.spent_from(lot) == other.spent_from(lot) }
  claim if one.balance(name, holder, date) returns before
      and other.balance(name, holder, date) returns after {
    before.total == after.total
  }

  if one.entitlements.allowance(name) is some(allowance) {
    terms = one.entitlements.terms(allowance, holder)
    other_terms = other.entitlements.terms(allowance, holder)
    prove every term: Term { terms.has(term) == other_terms.has(term) }
    prove every term in terms { other_terms.has(term) }
    prove every term in other_terms { terms.has(term) }
    same_members_sorted(terms, other_terms, (a, b) => a.precedes(b))
    same_left(one.stock, other.stock, allowance, holder, terms, date)
  }
}

proof fn same_left(
  one: Stock,
  other: Stock,
  allowance: Allowance,
  holder: Holder,
  terms: [Term],
  date: Date,
) {
  require every lot: Lot { one.spent_from(lot) == other.spent_from(lot) }
  claim one.left_for(allowance, holder, terms, date)
    == other.left_for(allowance, holder, terms, date)

  prove every term in terms {
    one.left_in_term(allowance, holder, term, date)
      == other.left_in_term(allowance, holder, term, date)
  } by {
    prove every period: Size {
      one.left_before(period, allowance, holder, term, date)
        == other.left_before(period, allowance, holder, term, date)
    }
  }
}

// Whether both have the same allowances and subscriptions, in whatever order.
spec fn are_alike(one: Entitlements, other: Entitlements) -> Bool {
  (every name: Text { one.allowance(name) == other.allowance(name) })
    and every id: Text { one.subscription(id) == other.subscription(id) }
}

proof fn can_restore_own(checked: Entitlements, plan: Plan, subscriptions: [Subscription]) {
  require checked.plan.is_from(plan) and is_permutation(subscriptions, checked.subscriptions())
  claim plan.can_restore(subscriptions)
}

proof fn same_subscriptions(one: Entitlements, other: Entitlements) {
  require is_permutation(other.subscriptions(), one.subscriptions())
  claim every id: Text { one.subscription(id) == other.subscription(id) }

  prove every it in other.subscriptions() { one.subscription(it.id) == it }
}

proof fn sound_alike(one: Entitlements, other: Entitlements, entries: [Entry]) {
  require are_alike(one, other) and are_sound(one, entries)
  claim are_sound(other, entries)
}
