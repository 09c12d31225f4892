import allowances { Ledger, Reason, Use }
import ../core/helpers { day }
import ./phone { call, phone_plan }

test "a coverage explains itself" {
  coverage = Ledger.new(phone_plan()).preview(call("1", "ann", "2027-02-05", 140))
  expect coverage.portions.map(portion => "{portion}") == ["130 under included", "10 under billed"]
  expect "{coverage.passed_over[0]}" == "passed over pack: its allowance ended on 2027-01-31"
}

test "a refusal says what's missing, and why" {
  premium = Use { ..call("1", "ann", "2027-01-05", 51), kind: "premium" }
  var message = ""
  _ = Ledger.new(phone_plan()).preview(premium) catch e { message = "{e}" }
  expect message
    == "no rule covers 1 unit of the use"
      + "; passed over included: it only applies if the kind is call"
      + "; passed over billed: it doesn't apply if the kind is premium"
}

test "a reason gives its date or amount" {
  expect "{Reason.not_started(day("2027-03-01"))}" == "its allowance starts on 2027-03-01"
  expect "{Reason.too_little(4)}" == "its allowance has only 4 left, and the use can't be split"
}
