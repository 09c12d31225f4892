// When a lot ends. Two things can end one, and its `last_day` is the sooner of them:
//
// - The plan, by the allowance's last day or by the end of the lot's rollover. That's
//   `planned_end`. Once a use has drawn on the lot, restoring refuses a plan that moves this.
// - Its subscription, if it has one. Cancelling and extending move that day at any time.
//
// Units over the rollover limit go sooner still, with their own period (see `Stock.expiries`).
//
// An entry never changes, so it keeps each lot with the last day that it had then. One lot of a
// subscription can therefore appear with several last days, which has three consequences:
//
// - What's spent is counted by `Lot.key`, which leaves the last day out. Otherwise cancelling or
//   extending would make a fresh lot, and free its units.
// - Restoring can't compare a saved lot with today's. It compares it with the lot that the
//   subscription would give if it ended on that lot's last day, which is what `Term.ending_on` is
//   for.
// - A subscription's last day may hide the planned end, so a draw saves that as its `lifetime`.
//   Other lots need none, since their last day is their planned end. Draws that an earlier version
//   saved have none either, and `Draw.predates_lifetimes` tells those apart.

part of lots

// How long the plan itself lets a lot last. Its subscription may end it sooner.
pub type Lifetime = until(last_day: Date) | for_good

// Returns the last day that the plan lets a lot last until, or none if it never ends it.
fn Allowance.planned_end(self, term: Term, period: Size) -> Date? {
  sooner(@last_day, @renewal?.lapses_after(@origin(term), period))
}

// Returns the `lifetime` that a new draw on a lot has, which is none unless it's a subscription's.
internal fn Allowance.lifetime_to_save(self, term: Term, period: Size) -> Lifetime? {
  if term.subscription is none { return none }
  if @planned_end(term, period) is some(last) { :until(last) } else { :for_good }
}

// Returns the term as it would be with another last day. Only a subscription's can be moved.
internal fn Term.ending_on(self, last_day: Date?) -> Term {
  if @subscription is none { self } else { Term { ..self, last_day } }
}

// All of a lot but its last day. It says which lot is meant, and can't say if it's still usable.
internal data LotKey {
  allowance: Text,
  holder: Holder,
  subscription: Text?,
  period: Size,
  units: Units,
  first_day: Date,
  renews_on: Date?,
  rollover_limit: Units,
}

internal fn Lot.key(self) -> LotKey {
  LotKey {
    allowance: @allowance,
    holder: @holder,
    subscription: @subscription,
    period: @period,
    units: @units,
    first_day: @first_day,
    renews_on: @renews_on,
    rollover_limit: @rollover_limit,
  }
}

// Both days are included, and none is no end at all.
fn is_within(date: Date, first_day: Date, last_day: Date?) -> Bool {
  claim result == (date >= first_day and if last_day is some(last) { date <= last })

  first_day <= date and not (last_day is some(last) and date > last)
}

// Returns the earlier of two last days, where none is no end at all.
fn sooner(one: Date?, other: Date?) -> Date? { min(one else return other, other else return one) }
