// Callers put reasons on bills, so a reason mustn't tell one customer about another.
import allowances { Condition, Ledger, PassedOver, Plan, Rule, Uncovered, Use }
import random
import ../core/helpers { split }
import ./helpers/general { call, reasons }
import ./helpers/samples { sample_plan, sample_use }

fn staff_plan() -> Plan {
  Plan {
    allowances: [],
    rules: [
      Rule { name: "staff", when: [:account(["ann", "bob"])], draws_on: :unlimited },
      Rule { name: "open", unless: [:account(["cy", "dee"])], draws_on: :unlimited },
    ],
  }
}

fn use_by(account: Str) -> Use { call("1", account, "2027-01-10", 5) }

test "an account that's missing from a list isn't told who is on it" {
  var ledger = Ledger.new(staff_plan())
  coverage = ledger.record(use_by("eve"))
  expect split(coverage) == "open=5"
  expect reasons(coverage) == "passed over staff: the account eve isn't on its list"
  expect coverage.passed_over[0].reason == :unlisted("eve")

  var plan = staff_plan()
  plan.rules[0].when = [:account(List.filled_by(each(0, 5000), number => "account {number}"))]
  expect Ledger.new(plan).preview(use_by("eve")) == coverage
}

test "a refusal names only the use's own account" {
  var ledger = Ledger.new(staff_plan()), refusals = List<Uncovered>()
  _ = ledger.preview(use_by("cy")) catch Uncovered(refusal) { refusals.push(refusal) }
  _ = ledger.record(use_by("cy")) catch Uncovered(refusal) { refusals.push(refusal) }
  expect refusals.size == 2 and refusals[0] == refusals[1]
  expect "{refusals[0]}"
    == "no rule covers 5 units of the use"
      + "; passed over staff: the account cy isn't on its list"
      + "; passed over open: it doesn't apply if the account is cy"
  expect refusals[0].passed_over[1].reason == :excluded(:account(["cy"]))
}

test "the first condition in the way is reported, whether or not it's on accounts" {
  text = Use { ..use_by("eve"), kind: "text" }
  var plan = staff_plan()
  plan.rules[0].when.insert(0, :kind(["call"]))
  coverage = Ledger.new(plan).preview(text)
  expect split(coverage) == "open=5"
  expect reasons(coverage) == "passed over staff: it only applies if the kind is call"

  plan.rules[0].when.reverse()
  expect reasons(Ledger.new(plan).preview(text))
    == "passed over staff: the account eve isn't on its list"
}

test "a reason for an attribute quotes all of a short list of values" {
  var plan = staff_plan()
  plan.rules[0].when = [:attribute("family", ["wu", "ito"])]
  expect reasons(Ledger.new(plan).preview(use_by("eve")))
    == "passed over staff: it only applies if family is wu or ito"

  plan.rules[0].when = []
  plan.rules[0].unless = [:attribute("family", ["wu", "lee"])]
  expect reasons(Ledger.new(plan).preview(use_by("eve")))
    == "passed over staff: it doesn't apply if family is wu or lee"
}

test "a use's reasons are the same whoever else is on the lists" (seed: u64, others: List<Text>) {
  var rng = random.new(seed)
  plan = sample_plan(edit rng)
  for step in 0..10 {
    use = sample_use(edit rng, "{step}")
    var changed = copy plan
    for edit rule in changed.rules {
      rule.when = rule.when.map(condition => with_others(condition, use.account, others))
      rule.unless = rule.unless.map(condition => with_others(condition, use.account, others))
    }

    expect passed_over(changed, use) == passed_over(plan, use)
  }
}

// Replaces every account that a condition lists, apart from one's own.
fn with_others(condition: Condition, own: Str, others: [Text]) -> Condition {
  :account(accounts) = condition else return condition
  :account(others.filter(other => other != own) + accounts.filter(account => account == own))
}

fn passed_over(plan: Plan, use: Use) -> List<PassedOver> {
  coverage = Ledger.new(plan).preview(use) catch Uncovered(refusal) { return refusal.passed_over }
  coverage.passed_over
}
