import allowances {
  Allowance, Coverage, Entry, Holder, Ledger, Lot, Plan, Renewal, Rollover, Subscription, Uncovered,
  Use,
}
import json
import random { Rng }
import time { Date }
import ../core/helpers { day }
import ./helpers/general { plan_of }
import ./helpers/samples {
  require_subscriptions, sample_date, sample_plan, sample_subscription, sample_use,
}
import ./model { Model, Unit }

test "the ledger agrees with the model, with late uses and reversals" (seed: u64) {
  var rng = random.new(seed)
  plan = sample_plan(edit rng)
  var ledger = Ledger.new(plan), model = Model.new(plan), standing = List<Text>()
  for step in 0..40 {
    if not standing.is_empty() and rng.below(4) == 0 {
      id = standing.remove(rng.below(standing.size))
      _ = ledger.reverse(id)
      model.reverse(id)
      continue
    }

    use = sample_use(edit rng, "{step}")
    if record_in_both(edit ledger, edit model, use) { standing.push(use.id) }
  }
}

// Returns false if both refused the use.
fn record_in_both(edit ledger: Ledger, edit model: Model, use: Use) -> Bool {
  expected = model.record(use)
  coverage = ledger.record(use) catch Uncovered(refusal) {
    expect refusal.shortfall > 0 and refusal.shortfall == use.quantity - expected.taken.size
    expect refusal.passed_over.map(passed => (passed.rule, passed.reason)) == expected.passed_over
    return false
  }

  expect unit_by_unit(coverage) == expected.taken
  expect coverage.passed_over.map(passed => (passed.rule, passed.reason)) == expected.passed_over
  true
}

fn unit_by_unit(coverage: Coverage) -> List<Unit> {
  var taken = List<Unit>()
  for portion in coverage.portions {
    if portion.source is :unlimited { taken.grow_by(portion.quantity, Unit { rule: portion.rule }) }
    for draw in portion.draws { taken.grow_by(draw.units, unit_of(portion.rule, draw.lot)) }
  }

  taken
}

fn unit_of(rule: Str, lot: Lot) -> Unit {
  Unit { rule, first_day: lot.first_day, subscription: lot.subscription }
}

test "a balance is what the model would let a use take" (seed: u64) {
  var rng = random.new(seed)
  plan = sample_plan(edit rng)
  var ledger = Ledger.new(plan), model = Model.new(plan)
  for step in 0..20 {
    use = sample_use(edit rng, "{step}")
    _ = model.record(use)
    _ = ledger.record(use) catch Uncovered(_) { continue }
    if rng.below(4) == 0 {
      _ = ledger.reverse(use.id)
      model.reverse(use.id)
    }
  }

  compare_balances(edit rng, plan, ledger, model)
}

fn compare_balances(edit rng: Rng, plan: Plan, ledger: Ledger, model: Model) {
  asker = Use { ..sample_use(edit rng, "asker"), attributes: Map.of_pairs([("team", "red")]) }
  for allowance in plan.allowances {
    holder: Holder = match allowance.sharing {
      :per_account => :account(asker.account)
      :per_group(_) => :group("red")
      :everyone => :everyone
    }

    balance = ledger.balance(allowance.name, holder, asker.date)
    var units = List<Unit>()
    for remainder in balance.lots {
      units.grow_by(remainder.left, unit_of(allowance.name, remainder.lot))
    }

    expect units == model.balance(allowance.name, asker) and balance.total == units.size
  }
}

test "the ledger agrees with the model as holders join and leave, and it's saved and restored" (
  seed: u64,
) {
  var rng = random.new(seed)
  var plan = sample_plan(edit rng)
  require_subscriptions(edit rng, edit plan)
  var ledger = Ledger.new(plan), model = Model.new(plan), standing = List<Text>()
  for step in 0..100 {
    match rng.below(20) {
      0..=3 => subscribe_in_both(edit ledger, edit model, sample_subscription(edit rng, plan))
      4..=5 => {
        id = rng.choice(model.subscriptions)?.id else "unknown"
        cancel_in_both(edit ledger, edit model, id, sample_date(edit rng, 100))
      }
      6 if not standing.is_empty() => {
        id = standing.remove(rng.below(standing.size))
        _ = ledger.reverse(id)
        model.reverse(id)
      }
      7 => {
        ledger = restore_shuffled(edit rng, plan, ledger)
        compare_balances(edit rng, plan, ledger, model)
      }
      8..=10 => {
        id = rng.choice(model.subscriptions)?.id else "unknown"
        last_day: Date? = if rng.below(4) == 0 { none } else { sample_date(edit rng, 100) }
        extend_in_both(edit ledger, edit model, id, last_day)
      }
      11 => cancel_and_undo(edit rng, edit ledger)
      else => {
        use = sample_use(edit rng, "{step}")
        if record_in_both(edit ledger, edit model, use) { standing.push(use.id) }
      }
    }
  }

  expect ledger.subscriptions().size == model.subscriptions.size
  expect model.subscriptions.all(it => ledger.find_subscription(it.id) == it)
  compare_balances(edit rng, plan, ledger, model)
}

fn subscribe_in_both(edit ledger: Ledger, edit model: Model, subscription: Subscription) {
  expected = model.subscribe(subscription)
  ledger.subscribe(subscription) catch fault {
    expect expected == fault
    return
  }

  expect expected is none
}

fn cancel_in_both(edit ledger: Ledger, edit model: Model, id: Str, last_day: Date) {
  var expected = model.cancel(id, last_day)

  // Restoring may have changed the ledger's order.
  if expected is some(:used_later(uses)) {
    expected = :used_later(ledger.history().map(entry => entry.use.id).filter(use => uses.has(use)))
  }

  ledger.cancel(id, last_day) catch fault {
    expect expected == fault
    return
  }

  expect expected is none
}

fn extend_in_both(edit ledger: Ledger, edit model: Model, id: Str, last_day: Date?) {
  expected = model.extend(id, last_day)
  ledger.extend(id, last_day) catch fault {
    expect expected == fault
    return
  }

  expect expected is none
}

// The model isn't told, since this should change nothing.
fn cancel_and_undo(edit rng: Rng, edit ledger: Ledger) {
  subscriptions = ledger.subscriptions()
  chosen = rng.choice(subscriptions) else return
  date = sample_date(edit rng, 100)
  before = ledger.balance(chosen.allowance, chosen.holder, date)
  ledger.cancel(chosen.id, sample_date(edit rng, 100)) catch _ { return }
  ledger.extend(chosen.id, chosen.last_day)
  expect ledger.subscriptions() == subscriptions
  expect ledger.balance(chosen.allowance, chosen.holder, date) == before
}

fn restore_shuffled(edit rng: Rng, plan: Plan, ledger: Ledger) -> Ledger {
  var entries = json.decode_strict<List<Entry>>(json.encode(ledger.history()))
  var subscriptions = json.decode_strict<List<Subscription>>(json.encode(ledger.subscriptions()))
  rng.shuffle(edit entries)
  rng.shuffle(edit subscriptions)
  Ledger.restore(plan, entries, subscriptions)
}

type Few = Int where 0 <= it <= 25

// The package never closes a period. This is how a bookkeeper would do it, who does.
test "rollover agrees with closing the books each day" (limit: Few, quantities: List<Few>) {
  renewal = Renewal { interval: :days(1), rollover: Rollover { periods: 2, limit } }
  first_day = day("2027-01-01")
  var ledger =
    Ledger.new(plan_of("daily", Allowance { name: "daily", units: 10, first_day, renewal }))

  var buckets = [0, 0, 10]
  for number, quantity in quantities {
    date = first_day.plus_days(number) else panic("it's in the calendar")
    _ = ledger.record(Use { id: "{number}", account: "ann", date, kind: "call", quantity })
    for _ in 0..quantity {
      if buckets.find_where(left => left > 0) is some(oldest) { buckets[oldest] -= 1 }
    }

    balance = ledger.balance("daily", :account("ann"), date)
    expect balance.lots.map(remainder => Int(remainder.left)) == buckets.filter(left => left > 0)
    buckets = [buckets[1], min(buckets[2], limit), 10]
  }
}
