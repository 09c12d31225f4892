// Moves a use's portions out of the stock, and back into it.

import time { Date }
import ./coverage { Portion, drawn_from, taken_from }
import ./lots { Lot }
import ./stock { Stock }

internal fn spend(edit stock: Stock, portions: [Portion], date: Date) {
  proved require fits_in(stock, portions, date)
  claim every lot: Lot {
    has_risen(old stock, stock, lot, date, taken_from(lot, portions))
  }

  for at, portion in portions {
    invariant every lot: Lot {
      has_risen(old stock, stock, lot, date, taken_from(lot, portions[..at]))
    }

    for done, draw in portion.draws {
      invariant every lot: Lot {
        has_risen(
          old stock,
          stock,
          lot,
          date,
          taken_from(lot, portions[..at]) + drawn_from(lot, portion.draws[..done]),
        )
      }

      stock.spend(draw.lot, date, draw.units)
    }
  }
}

internal fn give_back(edit stock: Stock, portions: [Portion], date: Date) {
  proved require every lot: Lot {
    taken = taken_from(lot, portions)
    taken <= stock.spent_from(lot).total
      and if lot.has_rolled_over_by(date) { taken <= stock.spent_from(lot).rolled_over }
  }

  claim every lot: Lot {
    has_risen(old stock, stock, lot, date, -taken_from(lot, portions))
  }

  for at, portion in portions {
    invariant every lot: Lot {
      has_risen(old stock, stock, lot, date, -taken_from(lot, portions[..at]))
    }

    for done, draw in portion.draws {
      invariant every lot: Lot {
        returned = taken_from(lot, portions[..at]) + drawn_from(lot, portion.draws[..done])
        has_risen(old stock, stock, lot, date, -returned)
      }

      stock.give_back(draw.lot, date, draw.units)
    }
  }
}

// Whether some portions, used on a date, take no more from any lot than is unspent.
internal spec fn fits_in(stock: Stock, portions: [Portion], date: Date) -> Bool {
  every lot: Lot { taken_from(lot, portions) <= stock.unspent_in(lot, date) }
}

// Whether what's spent from a lot went up by `units`, which were used on a date.
internal spec fn has_risen(before: Stock, after: Stock, lot: Lot, date: Date, units: Int) -> Bool {
  rolled_over = if lot.has_rolled_over_by(date) { units } else { 0 }
  after.spent_from(lot).total == before.spent_from(lot).total + units
    and after.spent_from(lot).rolled_over == before.spent_from(lot).rolled_over + rolled_over
}
