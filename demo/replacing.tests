import allowances { Interval, Joining, Rollover, SubscriptionError, Units }
import random { Rng }
import system { FakeLog, FakeStdout }
import ../core/helpers { split }
import ../tests/helpers/general { ann_uses, call, on, through_json }
import ../tests/helpers/subscribers {
  anns_minutes, anns_pack, minutes_plan, own_pack_plan, with_replacement,
}

test "a customer has the old allowance until the eve of her renewal, and the new one from then" {
  var stdout = FakeStdout.new()
  code = with Console = edit stdout, Log = FakeLog.new() { main() }
  expect code == 0
  expect stdout.out.utf8_lossy() == "2027-03-14: 60 under small\n2027-03-15: 60 under large\n"
}

// Replaces a plan's one allowance from March, as docs/recipes.md says to.
fn replaced(ledger: Ledger, plan: Plan, units: Units) -> Ledger {
  both = with_replacement(plan, units)
  var restored = Ledger.restore(both, ledger.history(), ledger.subscriptions())
  move_everyone(edit restored, both)
  restored
}

fn move_everyone(edit ledger: Ledger, both: Plan) {
  for subscription in ledger.subscriptions() {
    move_at_renewal(edit ledger, subscription, both.allowances[0], both.allowances[1])
  }
}

test "a subscriber moves to the new allowance at her own next renewal" {
  (joining, early, late) = each(
    (Joining.own_dates, "included=40 billed=20", "new=200 billed=50"),
    (Joining.prorated, "new=60", "new=140 billed=110"),
  )
  var ledger = Ledger.new(minutes_plan(joining))
  ledger.subscribe(anns_minutes("s1", "01-15"))
  _ = ann_uses(edit ledger, "u1", "01-20", 100)
  _ = ann_uses(edit ledger, "u2", "02-20", 60)
  ledger = replaced(ledger, minutes_plan(joining), 200)
  expect split(ann_uses(edit ledger, "u3", "03-05", 60)) == early
  expect split(ann_uses(edit ledger, "u4", "03-15", 250)) == late
}

test "a subscriber who renews on the 31st and moves in April renews on the 30th from then on" {
  var ledger = Ledger.new(minutes_plan(:own_dates))
  ledger.subscribe(anns_minutes("s1", "01-31"))
  var both = with_replacement(minutes_plan(:own_dates), 200)
  both.allowances[1].first_day = on("04-01")
  ledger = through_json(both, ledger)
  move_everyone(edit ledger, both)
  expect ledger.subscriptions() == [
    anns_minutes("s1", "01-31", "04-29"),
    Subscription { ..anns_minutes("s1 new", "04-30"), allowance: "new" },
  ]

  expect split(ann_uses(edit ledger, "u1", "05-29", 250)) == "new=200 billed=50"
  expect split(ann_uses(edit ledger, "u2", "05-30", 250)) == "new=200 billed=50"
}

test "a pack that was bought is still usable once it's replaced, and is spent first" {
  var ledger = Ledger.new(own_pack_plan())
  ledger.subscribe(anns_pack("k1", "02-27"))
  ledger = replaced(ledger, own_pack_plan(), 80)
  expect split(ann_uses(edit ledger, "u1", "03-05", 20)) == "included=20"
  ledger.subscribe(Subscription { ..anns_pack("k2", "03-06"), allowance: "new" })
  expect split(ann_uses(edit ledger, "u2", "03-07", 50)) == "included=30 new=20"
}

test "moving everyone again moves only those who have since joined or been extended" {
  both = with_replacement(minutes_plan(:own_dates), 200)
  var ledger = Ledger.new(both)
  ledger.subscribe(anns_minutes("s1", "01-31", "02-10"))
  move_everyone(edit ledger, both)
  expect ledger.subscriptions() == [anns_minutes("s1", "01-31", "02-10")]

  ledger.extend("s1", on("06-10"))
  for _ in 0..2 {
    move_everyone(edit ledger, both)
    expect ledger.subscriptions() == [
      anns_minutes("s1", "01-31", "03-30"),
      Subscription { ..anns_minutes("s1 new", "03-31", "06-10"), allowance: "new" },
    ]
  }
}

test "a subscriber whose move is refused keeps the old allowance" {
  both = with_replacement(minutes_plan(:own_dates), 200)
  var ledger = Ledger.new(both)
  ledger.subscribe(anns_minutes("s1", "01-15"))
  ledger.subscribe(Subscription { ..anns_minutes("s1 new", "01-15"), holder: :account("bob") })
  expect move_everyone(edit ledger, both) fails SubscriptionError.id_taken
  expect split(ann_uses(edit ledger, "u1", "03-15", 60)) == "included=60"
}

fn sample_day(edit rng: Rng, span: Int) -> Date {
  on("01-01").plus_days(rng.below(span)) else panic("it's in the calendar")
}

// How much of a very large use of Ann's would fall under a rule.
fn offered(ledger: Ledger, rule: Str, date: Date) -> Units {
  coverage = ledger.preview(call("probe", "ann", "{date}", 100_000))
  coverage.portions.first_where(portion => portion.rule == rule)?.quantity else 0
}

// Ann's renewals are read from a ledger that's left alone, and not worked out as the recipe does.
test "each subscribed day is under the old allowance until a renewal, and then just the new" (
  seed: u64,
) {
  var rng = random.new(seed)
  var plan = minutes_plan(Joining.all[rng.below(2)])
  intervals: List<Interval?> = [none, :days(1), :days(20), :months(1), :months(1), :months(2)]
  plan.allowances[0].renewal =
    intervals[rng.below(6)].map(interval => Renewal { interval, rollover: Rollover { limit: 30 } })
  plan.allowances[0].first_day = sample_day(edit rng, 31)
  first_day = max(plan.allowances[0].first_day, sample_day(edit rng, 90))
  var unused = Ledger.new(plan)
  unused.subscribe(Subscription { ..anns_minutes("s1", "01-01"), first_day })
  if rng.below(2) == 0 { unused.cancel("s1", sample_day(edit rng, 150)) }

  var before = copy unused, last_drawn = on("01-01")
  for number in 0..rng.below(4) {
    date = sample_day(edit rng, 100)
    coverage = before.record(call("{number}", "ann", "{date}", 1 + rng.below(150)))
    if coverage.portions[0].rule == "included" { last_drawn = max(last_drawn, date) }
  }

  after = replaced(before, plan, 200)
  var has_moved = false
  for date in on("01-01").through(on("06-30")) {
    lots = unused.balance("minutes", :account("ann"), date).lots
    is_renewal = lots.any(it => it.lot.first_day == date and it.lot.renews_on is not none)
    if is_renewal and date >= on("03-01") and date > last_drawn { has_moved = true }
    expect offered(after, "included", date)
      == if has_moved { 0 } else { offered(before, "included", date) }
    expect (offered(after, "new", date) > 0) == (has_moved and not lots.is_empty())
  }
}
