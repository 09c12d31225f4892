import ./helpers { day }

const january = day("2027-01-31")
const february = day("2027-02-01")

// January's 100 units, of which 30 may roll over into February.
const lot = Lot {
  allowance: "minutes",
  holder: :everyone,
  period: 0,
  units: 100,
  first_day: day("2027-01-01"),
  renews_on: february,
  rollover_limit: 30,
  last_day: day("2027-02-28"),
}

test "a lot has nothing outside its dates" {
  expect Stock.new().left_in(lot, day(each("2026-12-31", "2027-03-01"))) == 0
}

test "what's unused rolls over, up to the limit" {
  var stock = Stock.new()
  stock.spend(lot, january, 60)
  expect stock.left_in(lot, january) == 40 and stock.left_in(lot, february) == 30
  stock.spend(lot, january, 25)
  expect stock.left_in(lot, february) == 15
}

test "a late use can't take what the next period has already spent" {
  var stock = Stock.new()
  stock.spend(lot, february, 30)
  expect stock.left_in(lot, january) == 70 and stock.left_in(lot, february) == 0
}

test "units that are given back don't get around the limit" {
  var stock = Stock.new()
  stock.spend(lot, january, 80)
  stock.spend(lot, february, 20)
  stock.give_back(lot, january, 80)
  expect stock.left_in(lot, february) == 10
  stock.give_back(lot, february, 20)
  expect stock.left_in(lot, february) == 30
}
