import allowances { AlreadyRecorded, Ledger }
import ../core/helpers { split }
import ./helpers/general { call }
import ./helpers/phone { phone_plan }

test "a reversal returns units to every allowance that they came from" {
  var ledger = Ledger.new(phone_plan())
  recorded = ledger.record(call("1", "ann", "2027-01-05", 170))
  expect ledger.reverse("1") == recorded.portions
  expect ledger.record(call("2", "ann", "2027-01-05", 170)) == recorded
}

test "returned units keep their original expiry" {
  var ledger = Ledger.new(phone_plan())
  _ = ledger.record(call("1", "ann", "2027-01-05", 150))
  _ = ledger.record(call("2", "ann", "2027-02-05", 100))
  _ = ledger.reverse("1")

  // The pack ended with January, and 30 of January's minutes last through February.
  expect split(ledger.preview(call("3", "ann", "2027-02-28", 200))) == "included=30 billed=170"
  expect split(ledger.preview(call("3", "ann", "2027-03-01", 200))) == "included=100 billed=100"
}

test "rolled-over units go back to their own period, and not the use's" {
  var ledger = Ledger.new(phone_plan())
  _ = ledger.record(call("1", "ann", "2027-02-05", 30))
  _ = ledger.record(call("2", "ann", "2027-02-06", 100))
  _ = ledger.reverse("1")
  expect split(ledger.preview(call("3", "ann", "2027-02-28", 200))) == "included=30 billed=170"
  expect split(ledger.preview(call("3", "ann", "2027-03-01", 200))) == "included=100 billed=100"
}

test "a reversal leaves later uses as they were" {
  var ledger = Ledger.new(phone_plan())
  _ = ledger.record(call("1", "ann", "2027-01-05", 150))
  later = ledger.record(call("2", "ann", "2027-01-06", 10))
  _ = ledger.reverse("1")
  expect split(later) == "billed=10" and ledger.find("2")?.portions == later.portions
}

test "a use is reversed only once, and keeps its id" {
  var ledger = Ledger.new(phone_plan())
  use = call("1", "ann", "2027-01-05", 10)
  expect ledger.reverse("1") fails :not_recorded("1")
  _ = ledger.record(use)
  _ = ledger.reverse("1")
  expect ledger.find("1")?.is_reversed == true
  expect ledger.reverse("1") fails :already_reversed("1")
  expect ledger.record(use) fails AlreadyRecorded { id: "1" }
}
