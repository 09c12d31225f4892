// What has been spent from each lot. Only this module can change that, and it never lets a lot be
// overdrawn.
//
// Nothing is moved or forfeited when a period ends. Each lot just counts how much was spent in all,
// and how much of that was spent after it rolled over. Those are sums, so uses can arrive late and
// be reversed in any order.

import time { Date }
import ./lots { Allowance, Count, Holder, Lot, LotKey, Term }
import ./uses { Units }

internal data Spent { total: Units = 0, rolled_over: Units = 0 }

// Some units, and the last day on which they can be used, or none if they never expire.
pub data Expiry { units: Units, last_day: Date? }

// A lot that has never been drawn on has no entry.
internal type Stock { spent: Map<LotKey, Spent> }
  claim every key, spent in @spent {
    spent.total <= key.units and spent.rolled_over <= key.rollover_limit
  }

internal fn Stock.new() -> Stock {
  claim every lot: Lot { result.spent_from(lot) == Spent {} }

  Stock { spent: Map() }
}

internal fn Stock.spent_from(self, lot: Lot) -> Spent {
  claim result.total <= lot.units and result.rolled_over <= lot.rollover_limit

  @spent.get(lot.key()) else Spent {}
}

// Returns how many of a lot's units a use on this date could take.
internal fn Stock.left_in(self, lot: Lot, date: Date) -> Units {
  claim every units: Count { (units <= result) == @has_room_for(units, lot, date) }

  if lot.is_usable_on(date) { @unspent_in(lot, date) } else { 0 }
}

// The same, whether or not the lot is usable then. So it's equal for all lots that have one key.
internal fn Stock.unspent_in(self, lot: Lot, date: Date) -> Units {
  spent = @spent_from(lot)
  unspent = lot.units - spent.total
  if lot.has_rolled_over_by(date) {
    min(unspent, lot.rollover_limit - spent.rolled_over)
  } else {
    unspent
  }
}

// Splits what's left in a lot on a date by when it expires, soonest first. What can't roll over
// expires with its own period, and the rest with the lot.
internal fn Stock.expiries(self, lot: Lot, date: Date) -> List<Expiry> {
  proved require lot.is_usable_on(date)
  claim never panics
  claim @are_expiries(result, lot, date)

  var expiries = List<Expiry>()
  var left = @left_in(lot, date)
  if lot.renews_on is some(next) and date < next and lot.is_usable_on(next) {
    carried = @left_in(lot, next)
    if carried < left {
      last_day = next.plus_days(-1) else panic("there's an earlier date")
      expiries.push(Expiry { units: left - carried, last_day })
      left = carried
    }
  }

  if left > 0 {
    expiries.push(Expiry { units: left, last_day: lot.last_day })
  }

  expiries
}

internal fn Stock.spend(edit self, lot: Lot, date: Date, units: Units) {
  proved require units <= @unspent_in(lot, date)
  claim has_moved(old self, self, lot, date, units)

  var spent = @spent_from(lot)
  spent.total += units
  if lot.has_rolled_over_by(date) { spent.rolled_over += units }
  @spent[lot.key()] = spent
}

// The date is that of the use which spent the units.
internal fn Stock.give_back(edit self, lot: Lot, date: Date, units: Units) {
  proved require units <= @spent_from(lot).total
  proved require if lot.has_rolled_over_by(date) { units <= @spent_from(lot).rolled_over }
  claim has_moved(old self, self, lot, date, -units)

  var spent = @spent_from(lot)
  spent.total -= units
  if lot.has_rolled_over_by(date) { spent.rolled_over -= units }
  @spent[lot.key()] = spent
}

spec fn Stock.has_room_for(self, units: Int, lot: Lot, date: Date) -> Bool {
  spent = @spent_from(lot)
  lot.is_usable_on(date)
    and spent.total + units <= lot.units
    and if lot.has_rolled_over_by(date) { spent.rolled_over + units <= lot.rollover_limit }
}

// Whether some expiries account for what's left in a lot on a date, and come true: if nothing more
// is spent, what's said to last until a later day is just what's there then.
internal spec fn Stock.are_expiries(self, expiries: [Expiry], lot: Lot, date: Date) -> Bool {
  expiries.sum(expiry => expiry.units) == @left_in(lot, date) and every later: Date {
    if later >= date {
      expiries.sum(expiry => expiry.lasting_until(later)) == @left_in(lot, later)
    }
  }
}

spec fn Expiry.lasting_until(self, date: Date) -> Int {
  if @last_day is some(last) and date > last { 0 } else { @units }
}

// What a holder could take from an allowance on a date.
internal spec fn Stock.left_for(
  self,
  allowance: Allowance,
  holder: Holder,
  terms: [Term],
  date: Date,
) -> Int {
  terms.sum(term => @left_in_term(allowance, holder, term, date))
}

internal spec fn Stock.left_in_term(
  self,
  allowance: Allowance,
  holder: Holder,
  term: Term,
  date: Date,
) -> Int {
  periods = allowance.periods_on(term, date)
  @left_before(periods.end, allowance, holder, term, date)
}

// The part of that which is in the periods before this one.
internal spec fn Stock.left_before(
  self,
  period: Size,
  allowance: Allowance,
  holder: Holder,
  term: Term,
  date: Date,
) -> Int {
  claim result >= 0

  if period == 0 { return 0 }
  previous = period - 1
  left = if allowance.is_open(term, previous, date) {
    @left_in(allowance.lot(holder, term, previous), date)
  } else {
    0
  }

  @left_before(previous, allowance, holder, term, date) + left
}

// Whether one lot's counts went up by `units` on a date, and every other lot was left alone.
internal spec fn has_moved(before: Stock, after: Stock, lot: Lot, date: Date, units: Int) -> Bool {
  rolled_over = if lot.has_rolled_over_by(date) { units } else { 0 }
  after.spent_from(lot).total == before.spent_from(lot).total + units
    and after.spent_from(lot).rolled_over == before.spent_from(lot).rolled_over + rolled_over
    and every other: Lot {
      other.key() == lot.key() or after.spent_from(other) == before.spent_from(other)
    }
}
