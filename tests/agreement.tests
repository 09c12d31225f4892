import allowances {
  Allowance, Coverage, Holder, Ledger, Plan, Renewal, Rollover, Rule, Uncovered, Units, Use,
}
import random
import time { Date }
import ../core/helpers { day }
import ./model { Model }
import ./samples { sample_plan, sample_use }

test "the ledger agrees with the model, with late uses and reversals" (seed: u64) {
  var rng = random.new(seed)
  plan = sample_plan(edit rng)
  var ledger = Ledger.new(plan), model = Model.new(plan), standing = List<Text>()
  for step in 0..40 {
    if not standing.is_empty() and rng.below(4) == 0 {
      id = standing.remove(rng.below(standing.size))
      _ = ledger.reverse(id)
      model.reverse(id)
      continue
    }

    use = sample_use(edit rng, "{step}")
    expected = model.record(use)
    coverage = ledger.record(use) catch Uncovered(refusal) {
      expect refusal.shortfall > 0 and refusal.shortfall == use.quantity - expected.taken.size
      expect refusal.passed_over.map(passed => (passed.rule, passed.reason)) == expected.passed_over
      continue
    }

    expect unit_by_unit(coverage) == expected.taken
    expect coverage.passed_over.map(passed => (passed.rule, passed.reason)) == expected.passed_over
    standing.push(use.id)
  }
}

fn unit_by_unit(coverage: Coverage) -> List<(Text, Date?)> {
  var taken = List<(Text, Date?)>()
  for portion in coverage.portions {
    if portion.source is :unlimited { taken.grow_by(portion.quantity, (portion.rule, none)) }
    for draw in portion.draws {
      taken.grow_by(draw.units, (portion.rule, draw.lot.first_day))
    }
  }

  taken
}

test "a balance is what the model would let a use take" (seed: u64) {
  var rng = random.new(seed)
  plan = sample_plan(edit rng)
  var ledger = Ledger.new(plan), model = Model.new(plan)
  for step in 0..20 {
    use = sample_use(edit rng, "{step}")
    _ = model.record(use)
    _ = ledger.record(use) catch Uncovered(_) { continue }
    if rng.below(4) == 0 {
      _ = ledger.reverse(use.id)
      model.reverse(use.id)
    }
  }

  asker = Use { ..sample_use(edit rng, "asker"), attributes: Map.of_pairs([("team", "red")]) }
  for allowance in plan.allowances {
    holder: Holder = match allowance.sharing {
      :per_account => :account(asker.account)
      :per_group(_) => :group("red")
      :everyone => :everyone
    }

    balance = ledger.balance(allowance.name, holder, asker.date)
    var units = List<Date?>()
    for remainder in balance.lots { units.grow_by(remainder.left, remainder.lot.first_day) }
    expect units == model.balance(allowance.name, asker) and balance.total == units.size
  }
}

type Few = Int where 0 <= it <= 25

// The package never closes a period. This is how a bookkeeper would do it, who does.
test "rollover agrees with closing the books each day" (limit: Few, quantities: List<Few>) {
  renewal = Renewal { interval: :days(1), rollover: Rollover { periods: 2, limit } }
  first_day = day("2027-01-01")
  var ledger = Ledger.new(Plan {
    allowances: [Allowance { name: "daily", units: 10, first_day, renewal }],
    rules: [
      Rule { name: "daily", draws_on: :allowance("daily") },
      Rule { name: "billed", draws_on: :unlimited },
    ],
  })

  var buckets = [0, 0, 10]
  for number, quantity in quantities {
    date = first_day.plus_days(number) else panic("it's in the calendar")
    _ = ledger.record(Use { id: "{number}", account: "ann", date, kind: "call", quantity })
    for _ in 0..quantity {
      if buckets.find_where(left => left > 0) is some(oldest) { buckets[oldest] -= 1 }
    }

    balance = ledger.balance("daily", :account("ann"), date)
    expect balance.lots.map(remainder => Int(remainder.left)) == buckets.filter(left => left > 0)
    buckets = [buckets[1], min(buckets[2], limit), 10]
  }
}
