// What a holder has left of an allowance on a date.

import time { Date }
import ./entitlements { Entitlements }
import ./lots { Allowance, Holder, Lot, Term }
import ./stock { Expiry, Stock }
import ./uses { Units }

pub data Remainder {
  lot: Lot,
  left: Units,
  // When those units expire, soonest first. Any over the rollover limit go before the lot does.
  expiries: List<Expiry>,
}

// The total is an i128 because lots that roll over can add up to more than an Int holds.
pub data Balance { total: i128, lots: List<Remainder> }

pub type BalanceError = unknown_allowance(allowance: Text) | wrong_holder(allowance: Text)

pub BalanceError is Shown {
  fn text(self) -> Text {
    match self {
      :unknown_allowance(name) => "the plan has no allowance named {name}"
      :wrong_holder(name) => "the allowance {name} belongs to another kind of holder"
    }
  }
}

internal fn balance_of(
  entitlements: Entitlements,
  stock: Stock,
  allowance: Allowance,
  holder: Holder,
  date: Date,
) -> Balance {
  proved require entitlements.allowance(allowance.name) == allowance
  claim is_right_balance(result, entitlements, stock, allowance, holder, date)

  var lots = List<Remainder>()
  terms = entitlements.terms(allowance, holder)
  for done, term in terms {
    invariant lots.sum(remainder => remainder.left)
      == stock.left_for(allowance, holder, terms[..done], date)
    invariant every remainder in lots {
      terms[..done].any(seen => allowance.is_open_lot(holder, seen, date, remainder.lot))
    }

    invariant every at, remainder in lots {
      entitlements.is_held(allowance, holder, date, remainder.lot)
        and 0 < remainder.left == stock.left_in(remainder.lot, date)
        and every earlier in lots[..at] { earlier.lot.is_older_than(remainder.lot) }
    }

    prove terms.has(term)
    more = remainders(stock, allowance, holder, term, date)

    // One term may have millions of lots, which would take twice the memory if they were appended.
    if lots.is_empty() { lots = more } else { lots.append(more) }
  }

  Balance { total: lots.sum(remainder => i128(remainder.left)), lots }
}

// Returns the lots of one term that have units left on a date, oldest first.
fn remainders(
  stock: Stock,
  allowance: Allowance,
  holder: Holder,
  term: Term,
  date: Date,
) -> List<Remainder> {
  claim result.sum(remainder => remainder.left) == stock.left_in_term(allowance, holder, term, date)
  claim every at, remainder in result {
    allowance.is_open_lot(holder, term, date, remainder.lot)
      and 0 < remainder.left == stock.left_in(remainder.lot, date)
      and every earlier in result[..at] { earlier.lot.period < remainder.lot.period }
  }

  claim every remainder in result { stock.are_expiries(remainder.expiries, remainder.lot, date) }

  var lots = List<Remainder>()
  periods = allowance.periods_on(term, date)
  for period in periods.start..periods.end {
    invariant lots.sum(remainder => remainder.left)
      == stock.left_before(period, allowance, holder, term, date)
    invariant every remainder in lots { remainder.lot.period < period }

    lot = allowance.lot(holder, term, period)
    left = stock.left_in(lot, date)
    if left > 0 {
      lots.push(Remainder { lot, left, expiries: stock.expiries(lot, date) })
    }
  }

  lots
}

// Whether a balance lists just the holder's lots that have units left on a date, oldest first, with
// true amounts and expiries.
internal spec fn is_right_balance(
  balance: Balance,
  entitlements: Entitlements,
  stock: Stock,
  allowance: Allowance,
  holder: Holder,
  date: Date,
) -> Bool {
  require entitlements.allowance(allowance.name) == allowance

  balance.total == stock.left_for(allowance, holder, entitlements.terms(allowance, holder), date)
    and balance.total == balance.lots.sum(remainder => remainder.left)
    and (every at, remainder in balance.lots {
      entitlements.is_held(allowance, holder, date, remainder.lot)
        and 0 < remainder.left == stock.left_in(remainder.lot, date)
        and every earlier in balance.lots[..at] { earlier.lot.is_older_than(remainder.lot) }
    })
    and every remainder in balance.lots {
      stock.are_expiries(remainder.expiries, remainder.lot, date)
    }
}
