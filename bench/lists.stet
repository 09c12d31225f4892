// Times uses under a rule with a short list and with a long one, and fails if the long one is slow.
import allowances { Condition, Ledger, Plan, Rule, Use, Weekday }
import time { Date }

const uses = 50_000

// The items are all one length, and the last is the one that a listed use has.
fn conditions(count: Size) -> List<(Text, Condition)> {
  items = List.filled_by(count, at => "item {(count - at).zero_pad(4)}")
  days = List.filled_by(count, at => if at == count - 1 { Weekday.friday } else { Weekday.monday })
  [
    ("kinds", :kind(items)),
    ("accounts", :account(items)),
    ("values", :attribute("zone", items)),
    ("weekdays", :weekday(days)),
  ]
}

fn sample_use(is_listed: Bool) -> Use {
  item = if is_listed { "item 0001" } else { "item 0000" }
  Use {
    id: "",
    account: item,
    date: Date { year: 2027, month: 1, day: if is_listed { 1 } else { 2 } },
    kind: item,
    quantity: 1,
    attributes: Map.of_pairs([("zone", item)]),
  }
}

// Returns the best of three times to preview and record the uses, since a busy machine only adds.
fn measure(condition: Condition, is_unless: Bool, take use: Use) -> Duration {
  var rule = Rule { name: "listed", draws_on: :unlimited }
  if is_unless { rule.unless.push(condition) } else { rule.when.push(condition) }
  plan = Plan { allowances: [], rules: [rule, Rule { name: "billed", draws_on: :unlimited }] }
  var best = 1h
  for _ in 0..3 {
    var ledger = Ledger.new(plan)
    start = Clock.monotonic()
    for number in 0..uses {
      use.id = "{number}"
      if ledger.preview(use) != ledger.record(use) { panic("a preview is what recording does") }
    }

    best = min(best, Clock.monotonic() - start)
  }

  best
}

fn main() -> u8 {
  var code: u8 = 0
  long_ones = conditions(5000)
  for at, (name, condition) in conditions(2) {
    for is_unless in [false, true] {
      for is_listed in [false, true] {
        short = measure(condition, is_unless, sample_use(is_listed))
        long = measure(long_ones[at].1, is_unless, sample_use(is_listed))
        place = if is_unless { "unless" } else { "when" }
        listed = if is_listed { "listed" } else { "unlisted" }
        Console.print(
          "{name} in {place}, {listed}: {short.ms()} ms with 2, {long.ms()} ms with 5,000"
        )
        if long > short * 3 + 50ms { code = 1 }
      }
    }
  }

  code
}
