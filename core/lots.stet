// Allowances, and the lots that they grant. A lot is one period's units for one holder. It's worked
// out from the allowance and the date, so nothing has to be done when a period ends.

import time { Date }
import ./uses { Units, Use }

pub type Count = Int where it >= 1

// Periods are counted from the allowance's first day. A month that's too short for that day starts
// its period on its last day, so January 31 is followed by February 28 and then March 31.
pub type Interval = days(Count) | months(Count)

pub data Rollover {
  // How many further periods unused units last for. With none, they last as long as the allowance.
  periods: Count? = 1,
  // The most that any one period may carry forward.
  limit: Units? = none,
}

pub data Renewal { interval: Interval, rollover: Rollover? = none }

// With `per_group`, uses share units if they have the same value for the attribute that it names.
// An empty value names no group.
pub type Sharing = per_account | per_group(attribute: Text) | everyone

pub type Holder = account(Text) | group(Text) | everyone

pub data Allowance {
  name: Text,
  // What each holder gets in each period, or just once if there's no renewal.
  units: Units,
  first_day: Date,
  // Nothing can be used after this day, even if it was rolled over.
  last_day: Date? = none,
  renewal: Renewal? = none,
  sharing: Sharing = :per_account,
}

pub data Lot {
  allowance: Text,
  holder: Holder,
  // The allowance's first period is 0.
  period: Size,
  units: Units,
  first_day: Date,
  // The day when the next period starts. From then on, at most `rollover_limit` units can be used.
  renews_on: Date?,
  rollover_limit: Units,
  // No units can be used after this day, or it's none if the lot never lapses. Those over the
  // rollover limit expire sooner, so to tell someone when theirs do, use a balance's `expiries`.
  last_day: Date?,
}

pub fn Lot.is_usable_on(self, date: Date) -> Bool {
  @first_day <= date and not (@last_day is some(last) and date > last)
}

internal fn Lot.has_rolled_over_by(self, date: Date) -> Bool {
  @renews_on is some(next) and date >= next
}

// Returns none if the allowance is shared by groups, and the use doesn't name one.
internal fn Allowance.holder_for(self, use: Use) -> Holder? {
  claim every holder: Holder {
    (result == holder) == (@is_own(holder, use) and holder != :group(""))
  }

  holder = try @holder_for_saved(use)
  if @can_be_held_by(holder) { holder } else { none }
}

// Unlike a new use, one that was saved with an empty value may have drawn on the empty group.
internal fn Allowance.holder_for_saved(self, use: Use) -> Holder? {
  claim every holder: Holder { (result == holder) == @is_own(holder, use) }

  match @sharing {
    :per_account => :account(use.account)
    :per_group(attribute) => :group(try use.attributes.get(attribute))
    :everyone => :everyone
  }
}

// Whether any new use could spend a holder's units.
internal fn Allowance.can_be_held_by(self, holder: Holder) -> Bool {
  claim result == match holder {
    :account(_) => @sharing is :per_account
    :group(group) => @sharing is :per_group(_) and group != ""
    :everyone => @sharing is :everyone
  }

  match @sharing {
    :per_account => holder is :account(_)
    :per_group(_) => holder is :group(group) and not group.is_empty()
    :everyone => holder is :everyone
  }
}

// The periods from `start` up to, but not including, `end`.
internal data Periods { start: Size, end: Size }

// Returns the periods whose lots can be used on a date. An earlier one never expires later.
internal fn Allowance.periods_on(self, date: Date) -> Periods {
  claim never panics
  claim every period: Size {
    (result.start <= period < result.end) == @is_open(period, date)
  }

  if date < @first_day or (@last_day is some(last) and date > last) {
    return Periods { start: 0, end: 0 }
  }

  renewal = @renewal else return Periods { start: 0, end: 1 }
  current = Size.of(period_of(renewal.interval, @first_day, date))
    else panic("the date isn't before the first day")
  start = if renewal.extra_periods() is some(extra) { max(current - extra, 0) } else { 0 }
  Periods { start, end: current + 1 }
}

internal fn Allowance.lot(self, holder: Holder, period: Size) -> Lot {
  proved require any date: Date { @has_begun(period, date) }
  claim never panics
  claim result.allowance == @name and result.holder == holder and result.period == period
  claim result.units == @units
  claim result.rollover_limit
    == if @renewal?.rollover is some(rollover) { rollover.limit else @units } else { 0 }
  claim every date: Date {
    result.is_usable_on(date) == @is_open(period, date)
      and result.has_rolled_over_by(date) == @has_begun(period + 1, date)
  }

  var lot = Lot {
    allowance: @name,
    holder,
    period,
    units: @units,
    first_day: @first_day,
    renews_on: none,
    rollover_limit: 0,
    last_day: @last_day,
  }

  renewal = @renewal else return lot
  lot.first_day = start_of(renewal.interval, @first_day, period) else panic("the period has begun")
  lot.renews_on = start_of(renewal.interval, @first_day, period + 1)
  if renewal.rollover is some(rollover) { lot.rollover_limit = rollover.limit else @units }
  if renewal.lapses_after(@first_day, period) is some(lapse) {
    lot.last_day = if @last_day is some(last) and last < lapse { last } else { lapse }
  }

  lot
}

// Returns how many periods a lot outlasts its own by, or none if there's no end to them.
fn Renewal.extra_periods(self) -> Units? {
  if @rollover is some(rollover) { try rollover.periods } else { 0 }
}

// Returns the last day of a period's rollover, or none if the calendar never reaches it.
fn Renewal.lapses_after(self, first_day: Date, period: Size) -> Date? {
  claim every date: Date {
    (result is some(last) and date > last)
      == (@extra_periods() is some(extra)
        and @interval.have_passed(period + 1 + extra, first_day, date))
  }

  first_without = try (period + 1).checked_add(try @extra_periods())
  (try start_of(@interval, first_day, first_without)).plus_days(-1)
}

// Returns none if the period starts after the calendar's last day.
fn start_of(interval: Interval, first_day: Date, period: Units) -> Date? {
  claim every date: Date {
    (result is some(start) and date >= start) == interval.have_passed(period, first_day, date)
  }

  match interval {
    :days(days) => first_day.plus_days(try period.checked_mul(days))
    :months(months) => first_day.plus_months(try period.checked_mul(months))
  }
}

fn period_of(interval: Interval, first_day: Date, date: Date) -> Int {
  claim if date >= first_day {
    every period: Int {
      (period <= result) == interval.have_passed(period, first_day, date)
    }
  }

  match interval {
    :days(days) => time.days_between(first_day, date) / days
    :months(months) => {
      // Date.months_until won't do, since it doesn't count January 31 to February 28 as a month.
      elapsed = (date.year - first_day.year) * 12 + date.month - first_day.month
      is_whole = date.day >= date.with_day(first_day.day).day
      (if is_whole { elapsed } else { elapsed - 1 }) / months
    }
  }
}

// Whether this very lot is one that the allowance gives to a holder, for use on a date.
internal spec fn Allowance.grants(self, holder: Holder, date: Date, lot: Lot) -> Bool {
  @is_open(lot.period, date) and lot == @lot(holder, lot.period)
}

// Whether an entry for a use may hold a holder's units. That includes the empty group's, which a
// saved entry may have drawn on.
internal spec fn Allowance.is_own(self, holder: Holder, use: Use) -> Bool {
  match holder {
    :account(account) => @sharing is :per_account and use.account == account
    :group(group) => @sharing is :per_group(attribute) and use.attributes.get(attribute) == group
    :everyone => @sharing is :everyone
  }
}

// The group that a use names, if the allowance is shared by groups. An empty value names none.
internal spec fn Allowance.group_named_by(self, use: Use) -> Text? {
  :per_group(attribute) = @sharing else return none
  group = try use.attributes.get(attribute)
  if group == "" { none } else { group }
}

// Whether a period's units can be used on a date.
internal spec fn Allowance.is_open(self, period: Int, date: Date) -> Bool {
  has_ended = @last_day is some(last) and date > last
  has_lapsed = match @renewal?.rollover {
    some(rollover) => rollover.periods is some(extra) and @has_begun(period + 1 + extra, date)
    none => @has_begun(period + 1, date)
  }

  @has_begun(period, date) and not has_ended and not has_lapsed
}

// An allowance that doesn't renew has only period 0.
internal spec fn Allowance.has_begun(self, period: Int, date: Date) -> Bool {
  renewal = @renewal else return period == 0 and date >= @first_day
  renewal.interval.have_passed(period, @first_day, date)
}

// Whether so many whole intervals lie between two dates.
spec fn Interval.have_passed(self, count: Int, since: Date, date: Date) -> Bool {
  match self {
    :days(days) => time.epoch_day(date) - time.epoch_day(since) >= count * days
    :months(months) => {
      elapsed = (date.year * 12 + date.month) - (since.year * 12 + since.month)
      is_month_end = date.day == time.month_length(date.year, date.month)
      elapsed > count * months
        or (elapsed == count * months and (date.day >= since.day or is_month_end))
    }
  }
}
