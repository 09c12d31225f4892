import ./helpers { day }

fn renewing(first_day: Str, interval: Interval, rollover: Rollover? = none) -> Allowance {
  Allowance {
    name: "minutes",
    units: 100,
    first_day: day(first_day),
    renewal: Renewal { interval, rollover },
  }
}

// The first and last day of each lot that can be used on a date.
fn spans(allowance: Allowance, date: Str, term: Term = all_time) -> Text {
  periods = allowance.periods_on(term, day(date))
  var found = List<Text>()
  for period in periods.start..periods.end {
    lot = allowance.lot(:everyone, term, period)
    found.push(
      if lot.last_day is some(last) { "{lot.first_day}..{last}" } else { "{lot.first_day}.." }
    )
  }

  found.join(" ")
}

test "a pack has one lot, from its first day to its last" {
  pack = Allowance {
    name: "pack",
    units: 5,
    first_day: day("2027-01-10"),
    last_day: day("2027-01-20"),
  }

  expect spans(pack, each("2027-01-09", "2027-01-21")) == ""
  expect spans(pack, each("2027-01-10", "2027-01-20")) == "2027-01-10..2027-01-20"
}

test "periods of days are counted from the first day" {
  weekly = renewing("2027-01-04", :days(7))
  expect spans(weekly, "2027-01-10") == "2027-01-04..2027-01-10"
  expect spans(weekly, "2027-01-11") == "2027-01-11..2027-01-17"
}

test "a short month doesn't move the day of later renewals" {
  monthly = renewing("2027-01-31", :months(1))
  expect spans(monthly, "2027-02-27") == "2027-01-31..2027-02-27"
  expect spans(monthly, each("2027-02-28", "2027-03-30")) == "2027-02-28..2027-03-30"
  expect spans(monthly, "2027-03-31") == "2027-03-31..2027-04-29"
  expect spans(renewing("2028-02-29", :months(12)), "2032-02-28") == "2031-02-28..2032-02-28"
}

test "rollover keeps a lot for further periods" {
  once = renewing("2027-01-01", :months(1), Rollover {})
  expect spans(once, "2027-01-31") == "2027-01-01..2027-02-28"
  expect spans(once, "2027-03-01") == "2027-02-01..2027-03-31 2027-03-01..2027-04-30"

  for_good = renewing("2027-01-01", :months(12), Rollover { periods: none })
  expect spans(for_good, "2029-01-01") == "2027-01-01.. 2028-01-01.. 2029-01-01.."
}

test "an allowance's last day cuts its rollover short" {
  ending = Allowance {
    ..renewing("2027-01-01", :months(1), Rollover {}),
    last_day: day("2027-03-15"),
  }

  expect spans(ending, "2027-02-01") == "2027-01-01..2027-02-28 2027-02-01..2027-03-15"
  expect spans(ending, "2027-03-16") == ""
}

test "periods may run past the end of the calendar" {
  expect spans(renewing("2027-01-15", :months(1)), "9999-12-31") == "9999-12-15.."

  huge = Int.max_value()
  endless = renewing("2027-01-01", each(:days(huge), :months(huge)), Rollover { periods: huge })
  expect spans(endless, "9999-12-31") == "2027-01-01.."
}

test "the lots on a date are just those whose own dates include it" (
  allowance: Allowance,
  date: Date,
) {
  periods = allowance.periods_on(all_time, date)
  has_ended = allowance.last_day is some(last) and date > last
  expect (periods.start == periods.end) == (date < allowance.first_day or has_ended)
  if periods.start == periods.end { return }

  newest = allowance.lot(:everyone, all_time, periods.end - 1)
  expect newest.is_usable_on(date) and not newest.has_rolled_over_by(date)
  expect allowance.lot(:everyone, all_time, periods.start).is_usable_on(date)
  if periods.start > 0 {
    expect not allowance.lot(:everyone, all_time, periods.start - 1).is_usable_on(date)
  }
}

test "sharing decides whose units a use draws on" {
  own = renewing("2027-01-01", :days(1))
  use = Use {
    id: "1",
    account: "ann",
    date: own.first_day,
    kind: "call",
    quantity: 1,
    attributes: Map.of_pairs([("family", "lee")]),
  }

  expect own.holder_for(use) == :account("ann")
  expect Allowance { ..own, sharing: :everyone }.holder_for(use) == :everyone
  expect Allowance { ..own, sharing: :per_group("family") }.holder_for(use) == :group("lee")
  expect Allowance { ..own, sharing: :per_group("team") }.holder_for(use) is none
}

fn joined(first_day: Str, last_day: Date? = none) -> Term {
  Term { subscription: "s1", first_day: day(first_day), last_day }
}

fn monthly_by(joining: Joining) -> Allowance {
  Allowance { ..renewing("2027-01-01", :months(1), Rollover {}), by_subscription: joining }
}

fn first_lot(allowance: Allowance, first_day: Str) -> Lot {
  term = joined(first_day)
  allowance.lot(:everyone, term, allowance.periods_on(term, term.first_day).start)
}

test "on own dates, periods are counted from the term's first day" {
  own = monthly_by(:own_dates)
  term = joined("2027-03-31")
  expect spans(own, "2027-03-30", term) == ""
  expect spans(own, "2027-04-30", term) == "2027-03-31..2027-05-30 2027-04-30..2027-06-29"
  expect first_lot(own, "2027-03-31").units == 100
}

test "a prorated term has the allowance's periods, but none from before it" {
  prorated = monthly_by(:prorated)
  term = joined("2027-02-20")
  expect spans(prorated, "2027-02-19", term) == ""
  expect spans(prorated, "2027-02-20", term) == "2027-02-20..2027-03-31"
  expect spans(prorated, "2027-03-01", term) == "2027-02-20..2027-03-31 2027-03-01..2027-04-30"
}

test "a first lot's units are prorated, and its rollover limit isn't" {
  prorated = monthly_by(:prorated)
  days = ["2027-02-01", "2027-02-02", "2027-02-20", "2027-02-28", "2028-02-20"]
  expect days.map(date => Int(first_lot(prorated, date).units)) == [100, 96, 32, 3, 34]
  expect first_lot(prorated, "2027-02-20").rollover_limit == 100
}

test "only the calendar's end cuts a period short for prorating" {
  ending = Allowance { ..monthly_by(:prorated), last_day: day("2027-02-22") }
  expect ending.lot(:everyone, joined("2027-02-20", day("2027-02-21")), 1).units == 32

  // That's 7 of the 17 days from December 15.
  from_mid_month = Allowance { ..monthly_by(:prorated), first_day: day("2027-01-15") }
  expect first_lot(from_mid_month, "9999-12-25").units == 41
}

test "a pack is one full lot, until its term or its allowance ends" {
  pack = Allowance { ..monthly_by(each(Joining.all)), renewal: none, last_day: day("2027-06-30") }
  expect first_lot(pack, "2027-03-05").units == 100
  expect spans(pack, "2027-03-05", joined("2027-03-05", day("2027-03-31")))
    == "2027-03-05..2027-03-31"
  expect spans(pack, "2027-03-05", joined("2027-03-05", each(none, day("2027-07-01"))))
    == "2027-03-05..2027-06-30"
}
