// Callers put reasons on bills, so a reason mustn't grow with a rule's list.
import allowances { Condition, Coverage, Ledger, Plan, Rule, Use }
import random
import ../core/helpers { split }
import ./helpers/general { call, reasons, then_billed }
import ./helpers/samples { sample_plan, sample_use }

fn values(count: Size) -> List<Text> { List.filled_by(count, at => "v{at + 1}") }

fn only_if(condition: Condition) -> Rule {
  Rule { name: "listed", when: [condition], draws_on: :unlimited }
}

fn except_if(condition: Condition) -> Rule {
  Rule { name: "listed", unless: [condition], draws_on: :unlimited }
}

fn of_kind(kind: Str) -> Use { Use { ..call("1", "ann", "2027-01-10", 5), kind } }

fn in_zone(zone: Str) -> Use {
  Use { ..of_kind("call"), attributes: Map.of_pairs([("zone", zone)]) }
}

// What's recorded, and previewed, if this rule comes before "billed".
fn answer(rule: Rule, use: Use) -> Coverage {
  var ledger = Ledger.new(then_billed(rule))
  previewed = ledger.preview(use)
  expect ledger.record(use) == previewed
  previewed
}

test "a use that misses a long list of values is told only its own" {
  rule = only_if(:attribute("zone", values(each(11, 5000))))
  expect split(answer(rule, in_zone("v7"))) == "listed=5"

  mars = answer(rule, in_zone("mars"))
  expect split(mars) == "billed=5"
  expect reasons(mars) == "passed over listed: zone mars isn't on its list"
  expect mars.passed_over[0].reason == :unlisted_value("zone", "mars")
  expect answer(rule, in_zone("")).passed_over[0].reason == :unlisted_value("zone", "")

  nowhere = answer(rule, of_kind("call"))
  expect split(nowhere) == "billed=5"
  expect reasons(nowhere) == "passed over listed: the use has no zone"
  expect nowhere.passed_over[0].reason == :no_attribute("zone")
}

test "a use that misses a long list of kinds is told only its own" {
  text = answer(only_if(:kind(values(each(11, 5000)))), of_kind("text"))
  expect reasons(text) == "passed over listed: the kind text isn't on its list"
  expect text.passed_over[0].reason == :unlisted_kind("text")
}

test "a use that a long list excludes is told only its own item" {
  long = values(each(11, 5000))
  zone = answer(except_if(:attribute("zone", long)), in_zone("v7"))
  expect reasons(zone) == "passed over listed: it doesn't apply if zone is v7"
  expect zone.passed_over[0].reason == :excluded(:attribute("zone", ["v7"]))

  kind = answer(except_if(:kind(long)), of_kind("v7"))
  expect reasons(kind) == "passed over listed: it doesn't apply if the kind is v7"
  expect kind.passed_over[0].reason == :excluded(:kind(["v7"]))
}

test "a list of ten is quoted whole" {
  ten = values(10).join(" or ")
  zones = Condition.attribute("zone", values(10))
  expect reasons(answer(only_if(zones), each(in_zone("mars"), of_kind("call"))))
    == "passed over listed: it only applies if zone is {ten}"
  expect reasons(answer(except_if(zones), in_zone("v7")))
    == "passed over listed: it doesn't apply if zone is {ten}"
  expect reasons(answer(only_if(:kind(values(10))), of_kind("text")))
    == "passed over listed: it only applies if the kind is {ten}"
  expect reasons(answer(except_if(:kind(values(10))), of_kind("v7")))
    == "passed over listed: it doesn't apply if the kind is {ten}"
}

test "a list's items are counted as written, even if they repeat" {
  rule = only_if(:kind(List.filled_by(11, _ => "call")))
  expect reasons(answer(rule, of_kind("text")))
    == "passed over listed: the kind text isn't on its list"
}

test "a list of weekdays is quoted as it was written" {
  rule = only_if(:weekday([:monday, :friday, :monday]))
  expect split(answer(rule, call("1", "ann", "2027-01-04", 5))) == "listed=5"

  tuesday = answer(rule, call("1", "ann", "2027-01-05", 5))
  expect split(tuesday) == "billed=5"
  expect reasons(tuesday)
    == "passed over listed: it only applies if the day is monday or friday or monday"
}

test "among several lists, the reason comes from the first that's in the way" {
  rule = Rule {
    name: "listed",
    when: [:kind(["call"]), :attribute("zone", values(11))],
    unless: [:account(["cy", "dee"]), :attribute("network", values(11))],
    draws_on: :unlimited,
  }

  expect split(answer(rule, in_zone("v7"))) == "listed=5"
  expect reasons(answer(rule, in_zone("V7"))) == "passed over listed: zone V7 isn't on its list"

  var use = in_zone("v7")
  use.attributes["network"] = "v3"
  expect reasons(answer(rule, use)) == "passed over listed: it doesn't apply if network is v3"
  use.account = "cy"
  expect reasons(answer(rule, use)) == "passed over listed: it doesn't apply if the account is cy"
}

// Adds some items to each of a plan's lists of kinds or values.
fn padded(take plan: Plan, others: [Text]) -> Plan {
  for edit rule in plan.rules {
    rule.when = rule.when.map(condition => with_others(condition, others))
    rule.unless = rule.unless.map(condition => with_others(condition, others))
  }

  plan.rules.push(Rule { name: "billed", draws_on: :unlimited })
  plan
}

fn with_others(condition: Condition, others: [Text]) -> Condition {
  match condition {
    :kind(kinds) => :kind(others + kinds)
    :attribute(name, listed) => :attribute(name, listed + others)
    else => condition
  }
}

test "an answer is the same whatever else is on the long lists" (seed: u64, names: List<Text>) {
  var rng = random.new(seed)
  plan = sample_plan(edit rng)
  short = Ledger.new(padded(plan, []))
  long = Ledger.new(padded(plan, values(11)))
  other = Ledger.new(padded(plan, (names + values(11)).map(name => "other {name}")))
  for step in 0..10 {
    use = sample_use(edit rng, "{step}")
    expect long.preview(use) == other.preview(use)
    expect long.preview(use).portions == short.preview(use).portions
  }
}
