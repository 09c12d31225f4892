// What has been spent from each lot. Only this module can change that, and it never lets a lot be
// overdrawn.
//
// Nothing is moved or forfeited when a period ends. Each lot just counts how much was spent in all,
// and how much of that was spent after it rolled over. Those are sums, so uses can arrive late and
// be reversed in any order.

import time { Date }
import ./lots { Allowance, Count, Holder, Lot }
import ./uses { Units }

internal data Spent { total: Units = 0, rolled_over: Units = 0 }

// A lot that has never been drawn on has no entry.
internal type Stock { spent: Map<Lot, Spent> }
  claim every lot, spent in @spent {
    spent.total <= lot.units and spent.rolled_over <= lot.rollover_limit
  }

internal fn Stock.new() -> Stock {
  claim every lot: Lot { result.spent_from(lot) == Spent {} }

  Stock { spent: Map() }
}

internal fn Stock.spent_from(self, lot: Lot) -> Spent {
  claim result.total <= lot.units and result.rolled_over <= lot.rollover_limit

  @spent.get(lot) else Spent {}
}

// Returns how many of a lot's units a use on this date could take.
internal fn Stock.left_in(self, lot: Lot, date: Date) -> Units {
  claim every units: Count { (units <= result) == @has_room_for(units, lot, date) }

  if not lot.is_usable_on(date) { return 0 }
  spent = @spent_from(lot)
  unspent = lot.units - spent.total
  if lot.has_rolled_over_by(date) {
    min(unspent, lot.rollover_limit - spent.rolled_over)
  } else {
    unspent
  }
}

internal fn Stock.spend(edit self, lot: Lot, date: Date, units: Units) {
  proved require units <= @left_in(lot, date)
  claim has_moved(old self, self, lot, date, units)

  var spent = @spent_from(lot)
  spent.total += units
  if lot.has_rolled_over_by(date) { spent.rolled_over += units }
  @spent[lot] = spent
}

// The date is that of the use which spent the units.
internal fn Stock.give_back(edit self, lot: Lot, date: Date, units: Units) {
  proved require units <= @spent_from(lot).total
  proved require if lot.has_rolled_over_by(date) { units <= @spent_from(lot).rolled_over }
  claim has_moved(old self, self, lot, date, -units)

  var spent = @spent_from(lot)
  spent.total -= units
  if lot.has_rolled_over_by(date) { spent.rolled_over -= units }
  @spent[lot] = spent
}

spec fn Stock.has_room_for(self, units: Int, lot: Lot, date: Date) -> Bool {
  spent = @spent_from(lot)
  lot.is_usable_on(date)
    and spent.total + units <= lot.units
    and if lot.has_rolled_over_by(date) { spent.rolled_over + units <= lot.rollover_limit }
}

// What a holder could take from an allowance on a date.
internal spec fn Stock.left_for(self, allowance: Allowance, holder: Holder, date: Date) -> Int {
  periods = allowance.periods_on(date)
  @left_before(periods.end, allowance, holder, date)
}

// The part of that which is in the periods before this one.
internal spec fn Stock.left_before(
  self,
  period: Size,
  allowance: Allowance,
  holder: Holder,
  date: Date,
) -> Int {
  claim result >= 0

  if period == 0 { return 0 }
  previous = period - 1
  left = if allowance.is_open(previous, date) {
    @left_in(allowance.lot(holder, previous), date)
  } else {
    0
  }

  @left_before(previous, allowance, holder, date) + left
}

// Whether one lot's counts went up by `units` on a date, and every other lot was left alone.
internal spec fn has_moved(before: Stock, after: Stock, lot: Lot, date: Date, units: Int) -> Bool {
  rolled_over = if lot.has_rolled_over_by(date) { units } else { 0 }
  after.spent_from(lot).total == before.spent_from(lot).total + units
    and after.spent_from(lot).rolled_over == before.spent_from(lot).rolled_over + rolled_over
    and every other: Lot {
      other == lot or after.spent_from(other) == before.spent_from(other)
    }
}
