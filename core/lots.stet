// Allowances, and the lots that they grant. A lot is one period's units for one holder. It's worked
// out from the allowance and the date, so nothing has to be done when a period ends.
// lot_ends.stet explains when a lot ends.

part lot_ends

import time { Date }
import ./uses { Units, Use }

pub type Count = Int where it >= 1

// A month that's too short for the day that periods are counted from starts its period on its last
// day, so January 31 is followed by February 28 and then March 31.
pub type Interval = days(Count) | months(Count)

pub data Rollover {
  // How many further periods unused units last for. With none, they last as long as the allowance.
  periods: Count? = 1,
  // The most that any one period may carry forward.
  limit: Units? = none,
}

pub data Renewal { interval: Interval, rollover: Rollover? = none }

// With `per_group`, uses share units if they have the same value for the attribute that it names.
// An empty value names no group.
pub type Sharing = per_account | per_group(attribute: Text) | everyone

pub type Holder = account(Text) | group(Text) | everyone

// Either way, an allowance that doesn't renew is a pack, and gives each subscription one full lot.
pub type Joining =
  // Periods are counted from the subscription's first day.
  | own_dates
  // Periods are the allowance's, and the first lot has units just for the days that remain of it.
  | prorated

pub data Allowance {
  name: Text,
  // What each holder gets in each period, or just once if there's no renewal.
  units: Units,
  first_day: Date,
  // Nothing can be used after this day, even if it was rolled over.
  last_day: Date? = none,
  renewal: Renewal? = none,
  sharing: Sharing = :per_account,
  // If this is set, the allowance gives units only through subscriptions.
  by_subscription: Joining? = none,
}

// The days on which a holder has an allowance. Each term has lots of its own.
internal data Term { subscription: Text?, first_day: Date, last_day: Date? }

// Every holder has this term of an allowance that isn't by subscription.
internal const all_time = Term {
  subscription: none,
  first_day: Date { year: 0, month: 1, day: 1 },
  last_day: none,
}

const end_of_calendar = Date { year: 9999, month: 12, day: 31 }

internal fn Term.includes(self, date: Date) -> Bool { is_within(date, @first_day, @last_day) }

// A holder's terms are ordered by their first days, and then by their subscriptions' ids.
internal fn Term.precedes(self, other: Term) -> Bool {
  if @first_day != other.first_day { return @first_day < other.first_day }
  @subscription is some(id) and other.subscription is some(other_id) and id < other_id
}

pub data Lot {
  allowance: Text,
  holder: Holder,
  // The id of the subscription that gives this lot, if the allowance is by subscription.
  subscription: Text? = none,
  // The allowance's first period is 0, or on own dates, the subscription's.
  period: Size,
  units: Units,
  first_day: Date,
  // The day when the next period starts. From then on, at most `rollover_limit` units can be used.
  renews_on: Date?,
  rollover_limit: Units,
  // No units can be used after this day, or it's none if the lot never lapses. Those over the
  // rollover limit expire sooner, so to tell someone when theirs do, use a balance's `expiries`.
  // An entry keeps this as it was, even if the subscription is then cancelled or extended.
  last_day: Date?,
}

pub fn Lot.is_usable_on(self, date: Date) -> Bool { is_within(date, @first_day, @last_day) }

internal fn Lot.has_rolled_over_by(self, date: Date) -> Bool {
  @renews_on is some(next) and date >= next
}

// Returns none if the allowance is shared by groups, and the use doesn't name one.
internal fn Allowance.holder_for(self, use: Use) -> Holder? {
  claim every holder: Holder {
    (result == holder) == (@is_own(holder, use) and holder != :group(""))
  }

  holder = try @holder_for_saved(use)
  if @can_be_held_by(holder) { holder } else { none }
}

// Unlike a new use, one that was saved with an empty value may have drawn on the empty group.
internal fn Allowance.holder_for_saved(self, use: Use) -> Holder? {
  claim every holder: Holder { (result == holder) == @is_own(holder, use) }

  match @sharing {
    :per_account => :account(use.account)
    :per_group(attribute) => :group(try use.attributes.get(attribute))
    :everyone => :everyone
  }
}

// Whether any new use could spend a holder's units.
internal fn Allowance.can_be_held_by(self, holder: Holder) -> Bool {
  claim result == match holder {
    :account(_) => @sharing is :per_account
    :group(group) => @sharing is :per_group(_) and group != ""
    :everyone => @sharing is :everyone
  }

  match @sharing {
    :per_account => holder is :account(_)
    :per_group(_) => holder is :group(group) and not group.is_empty()
    :everyone => holder is :everyone
  }
}

internal fn Allowance.runs_on(self, date: Date) -> Bool { is_within(date, @first_day, @last_day) }

// The periods from `start` up to, but not including, `end`.
internal data Periods { start: Size, end: Size }

// Returns the day that a term's periods are counted from.
fn Allowance.origin(self, term: Term) -> Date {
  if @by_subscription is some(:own_dates) { max(term.first_day, @first_day) } else { @first_day }
}

// Returns the periods whose lots can be used on a date. An earlier one never expires later.
internal fn Allowance.periods_on(self, term: Term, date: Date) -> Periods {
  claim never panics
  claim every period: Size {
    (result.start <= period < result.end) == @is_open(term, period, date)
  }

  if not (@runs_on(date) and term.includes(date)) { return Periods { start: 0, end: 0 } }

  renewal = @renewal else return Periods { start: 0, end: 1 }
  origin = @origin(term)
  current = Size.of(period_of(renewal.interval, origin, date))
    else panic("the date isn't before the origin")
  var start = if renewal.extra_periods() is some(extra) { max(current - extra, 0) } else { 0 }
  if term.first_day > origin {
    start = max(start, period_of(renewal.interval, origin, term.first_day))
  }

  Periods { start, end: current + 1 }
}

internal fn Allowance.lot(self, holder: Holder, term: Term, period: Size) -> Lot {
  proved require any date: Date { @is_open(term, period, date) }
  claim never panics
  claim result.allowance == @name and result.holder == holder and result.period == period
  claim result.subscription == term.subscription
  claim result.units <= @units
  claim if term == all_time or @renewal is none or @by_subscription is some(:own_dates) {
    result.units == @units
  }

  claim every first: Date {
    every last: Date {
      if @renewal is not none and @is_period(term, period, first, last) {
        result.units == @units * days_in(max(first, term.first_day), last) / days_in(first, last)
      }
    }
  }

  claim result.rollover_limit
    == if @renewal?.rollover is some(rollover) { rollover.limit else @units } else { 0 }
  claim every date: Date {
    result.is_usable_on(date) == @is_open(term, period, date)
      and result.has_rolled_over_by(date) == @has_begun(term, period + 1, date)
  }

  origin = @origin(term)
  var lot = Lot {
    allowance: @name,
    holder,
    subscription: term.subscription,
    period,
    units: @units,
    first_day: max(origin, term.first_day),
    renews_on: none,
    rollover_limit: 0,
    last_day: sooner(@planned_end(term, period), term.last_day),
  }

  renewal = @renewal else return lot
  start = start_of(renewal.interval, origin, period) else panic("the period has begun")
  lot.renews_on = start_of(renewal.interval, origin, period + 1)
  prove every first: Date {
    every last: Date {
      if @is_period(term, period, first, last) {
        first == start and is_eve_of(lot.renews_on, last) and days_in(first, last) > 0
      }
    }
  } by {
    finds_eve(lot, last)
  }

  if start < lot.first_day {
    lot.units = prorate(@units, start, lot.first_day, lot.renews_on)
  } else {
    lot.first_day = start
  }

  if renewal.rollover is some(rollover) { lot.rollover_limit = rollover.limit else @units }
  lot
}

// Whether one holder can't have both of two terms. Packs never overlap in this sense.
internal fn Allowance.overlap(self, one: Term, other: Term) -> Bool {
  proved require one.first_day >= @first_day and other.first_day >= @first_day
  claim never panics
  claim result == any date: Date { @is_counted(one, date) and @is_counted(other, date) }

  later_start = max(one.first_day, other.first_day)
  @counts_on(one, later_start) and @counts_on(other, later_start)
}

fn Allowance.counts_on(self, term: Term, date: Date) -> Bool {
  proved require @first_day <= term.first_day <= date
  claim never panics
  claim result == @is_counted(term, date)

  renewal = @renewal else return false
  last = term.last_day else return true
  origin = @origin(term)
  last >= term.first_day
    and period_of(renewal.interval, origin, date) <= period_of(renewal.interval, origin, last)
}

// Returns the share of a period's units for someone who joins partway through it, rounded down.
fn prorate(units: Units, start: Date, joined: Date, renews_on: Date?) -> Units {
  proved require start < joined and if renews_on is some(next) { joined < next }
  claim never panics
  claim result <= units
  claim every last: Date {
    if is_eve_of(renews_on, last) {
      result == units * days_in(joined, last) / days_in(start, last)
    }
  }

  missed = time.days_between(start, joined)
  remaining = if renews_on is some(next) {
    time.days_between(joined, next)
  } else {
    time.days_between(joined, end_of_calendar) + 1
  }

  units.mul_div(remaining, missed + remaining, :floor) else panic("a share is less than the whole")
}

// Returns how many periods a lot outlasts its own by, or none if there's no end to them.
fn Renewal.extra_periods(self) -> Units? {
  if @rollover is some(rollover) { try rollover.periods } else { 0 }
}

// Returns the last day of a period's rollover, or none if the calendar never reaches it.
fn Renewal.lapses_after(self, first_day: Date, period: Size) -> Date? {
  claim every date: Date {
    (result is some(last) and date > last)
      == (@extra_periods() is some(extra)
        and @interval.have_passed(period + 1 + extra, first_day, date))
  }

  first_without = try (period + 1).checked_add(try @extra_periods())
  (try start_of(@interval, first_day, first_without)).plus_days(-1)
}

// Returns none if the period starts after the calendar's last day.
fn start_of(interval: Interval, first_day: Date, period: Units) -> Date? {
  claim every date: Date {
    (result is some(start) and date >= start) == interval.have_passed(period, first_day, date)
  }

  claim if result is some(start) { start >= first_day }

  match interval {
    :days(days) => first_day.plus_days(try period.checked_mul(days))
    :months(months) => first_day.plus_months(try period.checked_mul(months))
  }
}

fn period_of(interval: Interval, first_day: Date, date: Date) -> Int {
  claim if date >= first_day {
    every period: Int {
      (period <= result) == interval.have_passed(period, first_day, date)
    }
  }

  match interval {
    :days(days) => time.days_between(first_day, date) / days
    :months(months) => {
      // Date.months_until won't do, since it doesn't count January 31 to February 28 as a month.
      elapsed = (date.year - first_day.year) * 12 + date.month - first_day.month
      is_whole = date.day >= date.with_day(first_day.day).day
      (if is_whole { elapsed } else { elapsed - 1 }) / months
    }
  }
}

// Whether a lot is spent before another of the same allowance and holder. Packs go by their first
// days, and then by their subscriptions' ids.
internal spec fn Lot.is_older_than(self, other: Lot) -> Bool {
  if @subscription == other.subscription { return @period < other.period }
  if @first_day != other.first_day { return @first_day < other.first_day }
  @subscription is some(id) and other.subscription is some(other_id) and id < other_id
}

// Whether going through a holder's terms in turn comes to their lots oldest first, and none twice.
internal spec fn Allowance.goes_oldest_first(
  self,
  holder: Holder,
  terms: [Term],
  date: Date,
) -> Bool {
  every j in 0..terms.size {
    every i in 0..j {
      terms[i].subscription != terms[j].subscription and every one: Lot {
        every other: Lot {
          if @is_open_lot(holder, terms[i], date, one)
              and @is_open_lot(holder, terms[j], date, other) {
            one.is_older_than(other)
          }
        }
      }
    }
  }
}

// Whether this very lot is one that a term gives to a holder, in a period that's open on a date.
internal spec fn Allowance.is_open_lot(
  self,
  holder: Holder,
  term: Term,
  date: Date,
  lot: Lot,
) -> Bool {
  @is_open(term, lot.period, date) and lot == @lot(holder, term, lot.period)
}

// Whether an entry for a use may hold a holder's units. That includes the empty group's, which a
// saved entry may have drawn on.
internal spec fn Allowance.is_own(self, holder: Holder, use: Use) -> Bool {
  match holder {
    :account(account) => @sharing is :per_account and use.account == account
    :group(group) => @sharing is :per_group(attribute) and use.attributes.get(attribute) == group
    :everyone => @sharing is :everyone
  }
}

// The group that a use names, if the allowance is shared by groups. An empty value names none.
internal spec fn Allowance.group_named_by(self, use: Use) -> Text? {
  :per_group(attribute) = @sharing else return none
  group = try use.attributes.get(attribute)
  if group == "" { none } else { group }
}

// Whether a period's units can be used on a date.
internal spec fn Allowance.is_open(self, term: Term, period: Int, date: Date) -> Bool {
  was_missed = @has_begun(term, period + 1, term.first_day)
  has_ended = @last_day is some(last) and date > last
  has_lapsed = match @renewal?.rollover {
    some(rollover) => rollover.periods is some(extra) and @has_begun(term, period + 1 + extra, date)
    none => @has_begun(term, period + 1, date)
  }

  term.includes(date)
    and @has_begun(term, period, date)
    and not (was_missed or has_ended or has_lapsed)
}

// A term of a renewing allowance counts from its first day to the end of the period that holds its
// last, unless it's void.
internal spec fn Allowance.is_counted(self, term: Term, date: Date) -> Bool {
  @renewal is not none
    and term.first_day <= date
    and if term.last_day is some(last) {
      term.first_day <= last and every period: Size {
        if @has_begun(term, period, date) { @has_begun(term, period, last) }
      }
    }
}

// Whether these are a period's first and last days. Only the calendar's end cuts it short.
spec fn Allowance.is_period(self, term: Term, period: Int, first: Date, last: Date) -> Bool {
  first <= last and every date: Date {
    @has_begun(term, period, date) == (date >= first)
      and @has_begun(term, period + 1, date) == (date > last)
  }
}

// Whether a day is the last before a renewal, or the calendar's last if there's none.
spec fn is_eve_of(renews_on: Date?, day: Date) -> Bool {
  if renews_on is some(next) {
    time.epoch_day(day) + 1 == time.epoch_day(next)
  } else {
    day == end_of_calendar
  }
}

proof fn finds_eve(lot: Lot, last: Date) {
  require every date: Date { lot.has_rolled_over_by(date) == (date > last) }
  claim is_eve_of(lot.renews_on, last)

  prove not lot.has_rolled_over_by(last)
  prove lot.has_rolled_over_by(end_of_calendar) == (end_of_calendar > last)

  if last.plus_days(1) is some(next_day) { prove lot.has_rolled_over_by(next_day) }
}

// Both days are counted.
spec fn days_in(first: Date, last: Date) -> Int { time.epoch_day(last) - time.epoch_day(first) + 1 }

// An allowance that doesn't renew has only period 0.
internal spec fn Allowance.has_begun(self, term: Term, period: Int, date: Date) -> Bool {
  since = if @by_subscription is some(:own_dates) {
    max(term.first_day, @first_day)
  } else {
    @first_day
  }

  renewal = @renewal else return period == 0 and date >= since
  renewal.interval.have_passed(period, since, date)
}

// Whether so many whole intervals lie between two dates.
spec fn Interval.have_passed(self, count: Int, since: Date, date: Date) -> Bool {
  match self {
    :days(days) => time.epoch_day(date) - time.epoch_day(since) >= count * days
    :months(months) => {
      elapsed = (date.year * 12 + date.month) - (since.year * 12 + since.month)
      is_month_end = date.day == time.month_length(date.year, date.month)
      elapsed > count * months
        or (elapsed == count * months and (date.day >= since.day or is_month_end))
    }
  }
}
