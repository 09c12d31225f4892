// Checks on portions that come back from the caller's storage. They aren't compared with the rules,
// since those may have changed since.

import time { Date }
import ./coverage { Draw, Portion, adds_up, drawn_from, taken_from }
import ./lots { Lot }
import ./plans { CheckedPlan }
import ./stock { Stock }
import ./uses { Units, Use }

// The sums are wide because nothing is known yet about what they add up.
internal fn is_whole(use: Use, portions: [Portion]) -> Bool {
  claim result == adds_up(use, portions)

  portions.sum(portion => i128(portion.quantity)) == use.quantity
    and (not use.is_indivisible or portions.size == min(use.quantity, 1))
    and portions.all(portion => match portion.source {
      :unlimited => portion.draws.is_empty()
      :allowance(name) => portion.draws.sum(draw => i128(draw.units)) == portion.quantity
        and portion.draws.all(draw => draw.lot.allowance == name)
    })
}

// Whether the plan gives a draw's very lot to a use, and for as long. If an allowance had been
// changed under its old uses, they'd count against lots that no longer exist, and their units could
// be spent again.
internal fn is_granted(plan: CheckedPlan, use: Use, draw: Draw) -> Bool {
  claim result == draw.is_granted(plan, use)

  lot = draw.lot
  allowance = plan.allowance(lot.allowance) else return false
  holder = allowance.holder_for_saved(use) else return false
  present = plan.term(allowance, holder, lot.subscription) else return false
  term = present.ending_on(lot.last_day)
  periods = allowance.periods_on(term, use.date)
  periods.start <= lot.period < periods.end
    and lot == allowance.lot(holder, term, lot.period)
    and (draw.lifetime is none or draw.lifetime == allowance.lifetime(present, lot.period))
}

// Whether the subscription that a lot names is there, if it names one.
internal fn has_subscription(plan: CheckedPlan, lot: Lot) -> Bool {
  plan.roster.by_id.has(lot.subscription else return true)
}

// Whether a lot's subscription now ends before a date.
internal fn has_ended(plan: CheckedPlan, lot: Lot, date: Date) -> Bool {
  id = lot.subscription else return false
  plan.roster.by_id.get(id)?.last_day is some(last) and last < date
}

internal fn has_room(stock: Stock, portions: [Portion], date: Date) -> Bool {
  claim result == every lot: Lot { taken_from(lot, portions) <= stock.left_in(lot.key(), date) }

  var taken = Map<Lot, Units>()
  for at, portion in portions {
    for done, draw in portion.draws {
      invariant every lot: Lot {
        counted = taken_from(lot, portions[..at]) + drawn_from(lot, portion.draws[..done])
        counted == (taken.get(lot.key()) else 0) and counted <= stock.left_in(lot.key(), date)
      }

      key = draw.lot.key()
      so_far = taken.get(key) else 0
      prove so_far + draw.units <= taken_from(draw.lot, portions)
      if draw.units > stock.left_in(key, date) - so_far { return false }
      taken[key] = so_far + draw.units
    }
  }

  true
}
