import allowances { AlreadyRecorded, Ledger, Uncovered, Use }
import ../core/helpers { split }
import ./helpers/general { call }
import ./helpers/phone { phone_plan }

test "each account has its own minutes, and a family has one pack" {
  var ledger = Ledger.new(phone_plan())
  expect split(ledger.record(call("1", "ann", "2027-01-05", 130))) == "included=100 pack=30"
  expect split(ledger.record(call("2", "bo", "2027-01-06", 130)))
    == "included=100 pack=20 billed=10"

  other_family = Use {
    ..call("3", "ann", "2027-01-07", 5),
    attributes: Map.of_pairs([("family", "wu")]),
  }

  expect split(ledger.record(other_family)) == "pack=5"
}

test "minutes renew, roll over once up to the limit, and then lapse" {
  var ledger = Ledger.new(phone_plan())
  _ = ledger.record(call("1", "ann", "2027-01-05", 10))
  expect split(ledger.preview(call("2", "ann", "2027-02-28", 200))) == "included=130 billed=70"

  _ = ledger.record(call("2", "ann", "2027-02-28", 120))
  expect split(ledger.record(call("3", "ann", "2027-03-01", 200))) == "included=110 billed=90"
}

test "a use that arrives late draws on its own period" {
  var ledger = Ledger.new(phone_plan())
  _ = ledger.record(call("1", "ann", "2027-02-10", 20))
  expect split(ledger.record(call("2", "ann", "2027-01-10", 90))) == "included=80 pack=10"
}

test "a preview spends nothing, and says what recording does" {
  var ledger = Ledger.new(phone_plan())
  use = call("1", "ann", "2027-01-05", 170)
  previewed = ledger.preview(use)
  expect ledger.find("1") is none
  expect ledger.record(use) == previewed
  expect ledger.find("1") is some(entry)
    and entry.use == use
    and entry.portions == previewed.portions
}

test "an id can be recorded only once" {
  var ledger = Ledger.new(phone_plan())
  use = call("1", "ann", "2027-01-05", 60)
  _ = ledger.record(use)
  expect ledger.record(use) fails AlreadyRecorded { id: "1" }
  expect ledger.preview(use) fails AlreadyRecorded { id: "1" }
  expect split(ledger.record(Use { ..use, id: "2" })) == "included=40 pack=20"
}

test "a refused use spends nothing, and leaves its id free" {
  var ledger = Ledger.new(phone_plan())
  premium = Use { ..call("1", "ann", "2027-01-05", 51), kind: "premium" }
  expect ledger.record(premium) fails Uncovered { shortfall: 1, .. }
  expect split(ledger.record(Use { ..premium, quantity: 50 })) == "pack=50"
}
