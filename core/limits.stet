// No holder gets more than the plan allows. This file is only here for its proofs.
//
// The stock limits each lot's key, which would be worthless if one period could have two of them.
// So these rules count by what a person would: whose use it was, the allowance, any subscription
// and the period.

import time { Date }
import ./coverage { Portion, drawn_from, taken_from }
import ./entries { Entry }
import ./entitlements { Entitlements }
import ./ledger { Ledger }
import ./lots { Allowance, Holder, Lot, Term, all_time }
import ./uses { Use }

// Every lot in a ledger is granted by its plan, so this holds of any two of them.
pub proof fn one_lot_for_each_period(
  entitlements: Entitlements,
  uses: (Use, Use),
  lots: (Lot, Lot),
) {
  require entitlements.may_have_drawn_on(uses.0, lots.0)
    and entitlements.may_have_drawn_on(uses.1, lots.1)
  require lots.0.allowance == lots.1.allowance and lots.0.holder == lots.1.holder
  require lots.0.subscription == lots.1.subscription and lots.0.period == lots.1.period

  claim lots.0.key() == lots.1.key()
  claim if lots.0.subscription is none { lots.0 == lots.1 }
}

// A holder's uses take at most a period's units, and at most its rollover limit once it's over.
pub proof fn no_period_is_overspent(
  ledger: Ledger,
  allowance: Allowance,
  holder: Holder,
  term: Term,
  period: Size,
) {
  require ledger.entitlements.allowance(allowance.name) == allowance
  require ledger.entitlements.term(allowance, holder, term.subscription) == term

  spec entries = ledger.entries.values()

  claim entries.sum(entry => used(entry, allowance, holder, term, period)) <= allowance.units
  claim every date: Date {
    if allowance.is_open(term, period, date) {
      entries.sum(entry => used(entry, allowance, holder, term, period))
        <= allowance.lot(holder, term, period).units
    }
  }

  claim entries.sum(entry => carried(entry, allowance, holder, term, period))
    <= if allowance.renewal?.rollover is some(rollover) {
      rollover.limit else allowance.units
    } else {
      0
    }

  if any date: Date { allowance.is_open(term.ending_on(none), period, date) } {
    lot = allowance.lot(holder, term.ending_on(none), period)
    prove every entry in entries {
      used(entry, allowance, holder, term, period) == entry.holds(lot)
    } by {
      counts_one_lot(ledger.entitlements, entry, allowance, holder, term, period)
    }

    prove entries.sum(entry => used(entry, allowance, holder, term, period)) <= lot.units
    prove every date: Date {
      if allowance.is_open(term, period, date) {
        allowance.lot(holder, term, period).key() == lot.key()
      }
    } by {
      last_day_is_ignored(allowance, holder, term, period, date)
    }

    sum_same(
      entries,
      entry => carried(entry, allowance, holder, term, period),
      entry => entry.holds_rolled_over(lot),
    )
  } else {
    prove every date: Date { not allowance.is_open(term, period, date) } by {
      prove not allowance.is_open(term.ending_on(none), period, date)
    }

    prove every entry in entries { used(entry, allowance, holder, term, period) == 0 }
  }
}

// Rejoining gives nothing fresh within a period that was already given: if a holder may use lots of
// two subscriptions to a renewing allowance, the earlier one's period is over when the other
// starts. A ledger's claims meet these conditions for each lot that an unreversed use drew on.
pub proof fn no_period_is_given_twice(
  entitlements: Entitlements,
  uses: (Use, Use),
  lots: (Lot, Lot),
) {
  require may_hold(entitlements, uses.0, lots.0) and may_hold(entitlements, uses.1, lots.1)
  require lots.0.allowance == lots.1.allowance and lots.0.holder == lots.1.holder
  require entitlements.allowance(lots.0.allowance)?.renewal is not none
  require lots.0.subscription != lots.1.subscription and lots.0.first_day <= lots.1.first_day

  claim lots.0.has_rolled_over_by(lots.1.first_day)

  counts_for_whole_period(entitlements, uses.0, lots.0, lots.1.first_day)
  counts_for_whole_period(entitlements, uses.1, lots.1, lots.1.first_day)
  if lots.0.subscription is some(id)
      and lots.1.subscription is some(other_id)
      and entitlements.subscription(id) is some(one)
      and entitlements.subscription(other_id) is some(other)
      and entitlements.allowance(lots.0.allowance) is some(allowance) {
    prove not one.clashes_with(other, allowance)

    // The later one counts on its lot's first day, so the earlier one can't.
    prove allowance.is_counted(other.term(), lots.1.first_day)
  }
}

// Whether a lot is one of a subscription's that a use may have units from.
spec fn may_hold(entitlements: Entitlements, use: Use, lot: Lot) -> Bool {
  entitlements.may_have_drawn_on(use, lot)
    and lot.subscription is some(id)
    and entitlements.subscription(id) is some(subscription)
    and subscription.runs_on(use.date)
}

proof fn counts_for_whole_period(entitlements: Entitlements, use: Use, lot: Lot, date: Date) {
  require may_hold(entitlements, use, lot) and lot.first_day <= date
  claim if entitlements.allowance(lot.allowance) is some(allowance)
      and allowance.renewal is not none
      and entitlements.term(allowance, lot.holder, lot.subscription) is some(term)
      and (date <= use.date or not lot.has_rolled_over_by(date)) {
    allowance.is_counted(term, date)
  }

  claim lot.is_usable_on(use.date)

  prove lot.is_usable_on(use.date) and lot.is_usable_on(lot.first_day)
}

// What an entry took from one period of an allowance, if its use was the holder's and still stands.
spec fn used(entry: Entry, allowance: Allowance, holder: Holder, term: Term, period: Int) -> Int {
  if entry.is_reversed or not allowance.is_own(holder, entry.use) { return 0 }
  entry.portions.sum(portion => from_period(portion, allowance.name, term, period))
}

// The same, if the use came after that period was over.
spec fn carried(
  entry: Entry,
  allowance: Allowance,
  holder: Holder,
  term: Term,
  period: Int,
) -> Int {
  is_later = allowance.has_begun(term, period + 1, entry.use.date)
  if is_later { used(entry, allowance, holder, term, period) } else { 0 }
}

spec fn from_period(portion: Portion, name: Text, term: Term, period: Int) -> Int {
  portion.draws.sum(draw => {
    if draw.lot.allowance == name
        and draw.lot.subscription == term.subscription
        and draw.lot.period == period {
      draw.units
    } else {
      0
    }
  })
}

// A term's last day changes nothing of a lot but its own, so the last period isn't prorated.
proof fn last_day_is_ignored(
  allowance: Allowance,
  holder: Holder,
  term: Term,
  period: Size,
  date: Date,
) {
  require allowance.is_open(term, period, date)
  require term.subscription is not none or term == all_time
  claim allowance.is_open(term.ending_on(none), period, date)
    and allowance.lot(holder, term, period).key()
      == allowance.lot(holder, term.ending_on(none), period).key()
}

proof fn counts_one_lot(
  entitlements: Entitlements,
  entry: Entry,
  allowance: Allowance,
  holder: Holder,
  term: Term,
  period: Size,
) {
  require entitlements.allowance(allowance.name) == allowance
  require entitlements.term(allowance, holder, term.subscription) == term
  require every portion in entry.portions { portion.may_have_been_drawn(entitlements, entry.use) }
  require any date: Date { allowance.is_open(term.ending_on(none), period, date) }

  spec lot = allowance.lot(holder, term.ending_on(none), period)

  claim used(entry, allowance, holder, term, period) == entry.holds(lot)

  prove every portion in entry.portions {
    drawn_from(lot, portion.draws)
      == if allowance.is_own(holder, entry.use) {
        from_period(portion, allowance.name, term, period)
      } else {
        0
      }
  }
}
