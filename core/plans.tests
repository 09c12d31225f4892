import ./helpers { day }

fn pack() -> Allowance {
  Allowance { name: "pack", units: 5, first_day: day("2027-01-10") }
}

fn check(allowances: List<Allowance>, rules: List<Rule>) -> CheckedPlan {
  CheckedPlan.new(Plan { allowances, rules })
}

test "several rules may draw on one allowance" {
  plan = check(
    [pack()],
    [
      Rule { name: "a", draws_on: :allowance("pack") },
      Rule { name: "b", draws_on: :allowance("pack") },
    ],
  )

  expect plan.allowance("pack") == pack() and plan.allowance("a") is none
}

test "a name can't be used twice" {
  rule = Rule { name: "rest", draws_on: :unlimited }
  expect check([pack(), pack()], []) fails :repeated_allowance("pack")
  expect check([], [rule, rule]) fails :repeated_rule("rest")
}

test "a rule's allowance has to exist" {
  rule = Rule { name: "a", draws_on: :allowance("Pack") }
  expect check([pack()], [rule]) fails :unknown_allowance("a", "Pack")
}

test "an allowance lasts for at least a day" {
  _ = check([Allowance { ..pack(), last_day: day("2027-01-10") }], [])
  backwards = Allowance { ..pack(), last_day: day("2027-01-09") }
  expect check([backwards], []) fails :ends_before_it_starts("pack")
}
