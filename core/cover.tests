import ./helpers { day, split }
import ./lots { Renewal, Rollover }
import ./plans { CheckedPlan, Plan }
import ./rules { Rule }

fn pack(name: Str, units: Units) -> Allowance {
  Allowance { name, units, first_day: day("2027-01-01") }
}

fn rule_on(allowance: Str) -> Rule { Rule { name: allowance, draws_on: :allowance(allowance) } }

fn default_rule() -> Rule { Rule { name: "default", draws_on: :unlimited } }

fn call(quantity: Units, is_indivisible: Bool = false) -> Use {
  Use { id: "1", account: "ann", date: day("2027-02-10"), kind: "call", quantity, is_indivisible }
}

fn first_use(allowances: List<Allowance>, rules: List<Rule>, use: Use) -> Coverage {
  cover(Entitlements.new(CheckedPlan.new(Plan { allowances, rules })), Stock.new(), use)
}

fn tiered(use: Use) -> Coverage {
  rules: List<Rule> = [rule_on("own"), rule_on("pack"), default_rule()]
  first_use([pack("own", 100), pack("pack", 150)], rules, use)
}

test "the remainder spills from rule to rule" {
  expect split(tiered(call(100))) == "own=100"
  expect split(tiered(call(101))) == "own=100 pack=1"
  expect split(tiered(call(Int.max_value()))) == "own=100 pack=150 default={Int.max_value() - 250}"
}

test "a use of nothing has no portions" {
  expect tiered(call(0, each(false, true))) == Coverage { portions: [], passed_over: [] }
}

test "an indivisible use goes to the first rule that can take all of it" {
  expect split(tiered(call(100, true))) == "own=100"
  expect split(tiered(call(101, true))) == "pack=101"
  expect split(tiered(call(151, true))) == "default=151"
  expect tiered(call(151, true)).passed_over == [
    PassedOver { rule: "own", reason: :too_little(100) },
    PassedOver { rule: "pack", reason: :too_little(150) },
  ]
}

test "an indivisible use may take several of one allowance's lots, oldest first" {
  renewal = Renewal { interval: :months(1), rollover: Rollover {} }
  covered =
    first_use([Allowance { ..pack("own", 100), renewal }], [rule_on("own")], call(130, true))
  expect split(covered) == "own=130"
  expect covered.portions[0].draws.map(draw => (draw.lot.period, draw.units)) == [(0, 100), (1, 30)]
}

test "two rules can't both spend the same units" {
  rules: List<Rule> = [rule_on("own"), Rule { ..rule_on("own"), name: "again" }, default_rule()]
  covered = first_use([pack("own", 100)], rules, call(130))
  expect split(covered) == "own=100 default=30"
  expect covered.passed_over == [PassedOver { rule: "again", reason: :used_up }]
}

test "each rule that's passed over says why" {
  allowances: List<Allowance> = [
    Allowance { ..pack("later", 9), first_day: day("2027-02-11") },
    Allowance { ..pack("over", 9), last_day: day("2027-02-09") },
    Allowance { ..pack("family", 9), sharing: :per_group("family") },
    pack("empty", 0),
  ]

  var rules: List<Rule> = [
    Rule {
      name: "texts",
      when: [:at_least(1), :kind(["text"]), :at_most(0)],
      draws_on: :unlimited,
    },
    Rule { name: "others", unless: [:at_most(0), :account(["ann"])], draws_on: :unlimited },
  ]

  for allowance in allowances { rules.push(rule_on(allowance.name)) }
  rules.push(default_rule())
  rules.push(Rule { ..default_rule(), name: "never tried" })
  expect first_use(allowances, rules, call(1)).passed_over == [
    PassedOver { rule: "texts", reason: :unmet(:kind(["text"])) },
    PassedOver { rule: "others", reason: :excluded(:account(["ann"])) },
    PassedOver { rule: "later", reason: :not_started(day("2027-02-11")) },
    PassedOver { rule: "over", reason: :expired(day("2027-02-09")) },
    PassedOver { rule: "family", reason: :no_group },
    PassedOver { rule: "empty", reason: :used_up },
  ]
}

test "a use is refused if the rules can't cover all of it" {
  expect first_use([], [], call(3)) fails Uncovered { shortfall: 3, .. }
  expect first_use([pack("own", 2)], [rule_on("own")], call(3)) fails Uncovered { shortfall: 1, .. }
  expect first_use([pack("own", 2)], [rule_on("own")], call(3, true)) fails Uncovered {
    shortfall: 3,
    ..,
  }
}
