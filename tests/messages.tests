import allowances {
  AlreadyRecorded, BalanceError, CancellationError, Condition, ExtensionError, Ledger, PlanError,
  Reason, RestoreError, ReversalError, SubscriptionError, Use,
}
import ../core/helpers { day }
import ./helpers/general { call }
import ./helpers/phone { phone_plan }

test "a coverage explains itself" {
  coverage = Ledger.new(phone_plan()).preview(call("1", "ann", "2027-02-05", 140))
  expect coverage.portions.map(portion => "{portion}") == ["130 under included", "10 under billed"]
  expect "{coverage.passed_over[0]}" == "passed over pack: its allowance ended on 2027-01-31"
}

test "a refusal says what's missing, and why" {
  premium = Use { ..call("1", "ann", "2027-01-05", 51), kind: "premium" }
  var message = ""
  _ = Ledger.new(phone_plan()).preview(premium) catch e { message = "{e}" }
  expect message
    == "no rule covers 1 unit of the use"
      + "; passed over included: it only applies if the kind is call"
      + "; passed over billed: it doesn't apply if the kind is premium"
}

test "a reason gives its date or amount" {
  expect "{Reason.not_started(day("2027-03-01"))}" == "its allowance starts on 2027-03-01"
  expect "{Reason.too_little(4)}" == "its allowance has only 4 left, and the use can't be split"
}

test "the other reasons say what stood in the way" {
  expect "{Reason.used_up}" == "its allowance is used up"
  expect "{Reason.no_group}" == "its allowance is shared by groups, and the use names none"
  expect "{Reason.excluded(:account(["ann"]))}" == "it doesn't apply if the account is ann"
  expect "{Reason.unmet(:at_least(2))}" == "it only applies if the quantity is at least 2"
  expect "{Reason.unmet(:at_most(2))}" == "it only applies if the quantity is at most 2"
  expect "{Condition.on_or_before(day("2027-01-10"))}" == "the date is 2027-01-10 or earlier"
}

test "a plan's fault names the rule or the allowance" {
  expect "{PlanError.repeated_allowance("a")}" == "two allowances are named a"
  expect "{PlanError.repeated_rule("r")}" == "two rules are named r"
  expect "{PlanError.ends_before_it_starts("a")}"
    == "the allowance a has its last day before its first"
  expect "{PlanError.unknown_allowance("r", "a")}"
    == "the rule r draws on a, which isn't in the plan"
}

test "a ledger's failure names the use or the allowance" {
  expect "{AlreadyRecorded { id: "1" }}" == "the use 1 has already been recorded"
  expect "{ReversalError.not_recorded("1")}" == "the use 1 hasn't been recorded"
  expect "{ReversalError.already_reversed("1")}" == "the use 1 has already been reversed"
  expect "{BalanceError.unknown_allowance("a")}" == "the plan has no allowance named a"
  expect "{BalanceError.wrong_holder("a")}" == "the allowance a belongs to another kind of holder"
  expect "{RestoreError.does_not_add_up("1")}" == "the portions of the use 1 don't add up"
  expect "{RestoreError.unknown_lot("1")}"
    == "the use 1 drew on units that this plan doesn't give it"
  expect "{RestoreError.overdrawn("1")}" == "the use 1 takes more than its allowance has left"
}

test "a subscription's fault says what's wrong with it" {
  faults: List<SubscriptionError> = [
    :id_taken,
    :unknown_allowance("a"),
    :not_by_subscription("a"),
    :wrong_holder("a"),
    :starts_outside_allowance("a"),
    :ends_before_it_starts,
    :overlaps("s1"),
  ]
  expect faults.map(fault => "{fault}") == [
    "the subscription's id is taken",
    "the plan has no allowance named a",
    "the allowance a isn't by subscription",
    "the allowance a belongs to another kind of holder",
    "the allowance a doesn't run on the subscription's first day",
    "the subscription has its last day before its first",
    "the subscription overlaps s1",
  ]
}

test "a refused cancellation says what stands in its way" {
  expect "{CancellationError.unknown_subscription("s1")}" == "no subscription has the id s1"
  expect "{CancellationError.ends_sooner(day("2027-01-31"))}"
    == "the subscription already ends on 2027-01-31"
  expect "{CancellationError.used_later(["u2", "u1"])}"
    == "later uses drew on the subscription: u2, u1"
}

test "a refused extension says what stands in its way" {
  expect "{ExtensionError.unknown_subscription("s9")}" == "no subscription has the id s9"
  expect "{ExtensionError.ends_later(day("2027-01-31"))}"
    == "the subscription already runs until 2027-01-31"
  expect "{ExtensionError.never_ends}" == "the subscription already runs with no last day"
  expect "{ExtensionError.overlaps("s2")}" == "the subscription would overlap s2"
}

test "a refused restore names the subscription, or the use that drew on it" {
  expect "{RestoreError.bad_subscription("s2", :overlaps("s1"))}"
    == "the subscription s2 can't be restored: the subscription overlaps s1"
  expect "{RestoreError.unknown_subscription("1")}"
    == "the use 1 drew on a subscription that's missing"
  expect "{RestoreError.after_subscription("1")}"
    == "the use 1 has units from a subscription that had ended"
}
