// Restoring just what a ledger saved, under another plan. That mustn't change a lot that was drawn
// on, whatever last days its subscription has had.
import allowances {
  Allowance, Count, Joining, Ledger, Lot, Plan, Renewal, RestoreError, Rollover, Rule, Subscription,
}
import random { Rng }
import time { Date }
import ../../core/helpers { day, split }
import ../helpers/general { ann_uses, anns_balance, call, ending_on, expiries, on, through_json }
import ../helpers/phone { phone_plan, saved_entry }
import ../helpers/samples {
  require_subscriptions, sample_date, sample_plan, sample_subscription, sample_use,
}
import ../helpers/subscribers {
  anns_minutes, anns_pack, lees_pack, minutes_plan, own_pack_plan, pack_plan,
}

fn monthly(rollover: Rollover?) -> Renewal { Renewal { interval: :months(1), rollover } }

test "a plan can gain a pack and change its rules" {
  var plan = phone_plan()
  plan.allowances.push(Allowance { name: "top-up", units: 5, first_day: day("2027-01-06") })
  plan.rules[1] = Rule { name: "top-up", draws_on: :allowance("top-up") }
  ledger = Ledger.restore(plan, [saved_entry()])
  expect split(ledger.preview(call("2", "ann", "2027-01-06", 8))) == "top-up=5 billed=3"
}

test "an allowance can be replaced at its next renewal, without its rollover" {
  var ledger = Ledger.new(phone_plan())
  _ = ledger.record(call("1", "ann", "2027-01-05", 80))

  var plan = phone_plan()
  larger = Allowance {
    ..plan.allowances[0],
    name: "more",
    units: 200,
    first_day: day("2027-02-01"),
  }

  plan.allowances.push(larger)
  plan.rules[0].when.push(:on_or_before(day("2027-01-31")))
  plan.rules[1] = Rule { name: "more", draws_on: :allowance("more") }
  ledger = Ledger.restore(plan, ledger.history())
  expect split(ledger.preview(call("2", "ann", "2027-01-31", 300))) == "included=20 billed=280"
  expect split(ledger.preview(call("2", "ann", "2027-02-01", 300))) == "more=200 billed=100"

  // A balance doesn't look at the rules, so the old allowance still has one.
  expect ledger.balance("minutes", :account("ann"), day("2027-02-01")).total == 120
}

test "an allowance can't be changed under the uses that drew on it" {
  var plan = phone_plan()
  match each(0..10) {
    0 => plan.allowances[0].units = 200
    1 => plan.allowances[0].first_day = day("2027-01-02")
    2 => plan.allowances[1].sharing = :everyone
    3 => plan.allowances[1].sharing = :per_group("team")
    4 => plan.allowances[1].last_day = each(none, day("2027-01-30"), day("2027-02-01"))
    5 => plan.allowances[0].renewal = monthly(Rollover { limit: each(none, 29, 31) })
    6 => plan.allowances[0].renewal = monthly(Rollover { periods: each(none, 2), limit: 30 })
    7 => plan.allowances[0].renewal = each(none, monthly(none))
    8 => plan.allowances[0].renewal = Renewal {
      interval: :days(30),
      rollover: Rollover { limit: 30 },
    }
    else => plan = Plan { allowances: [], rules: [] }
  }

  expect Ledger.restore(plan, [saved_entry()]) fails RestoreError.unknown_lot("1")
}

test "a changed lot is refused, even beside one that hasn't changed" {
  var ledger = Ledger.new(phone_plan())
  coverage = ledger.record(call("1", "ann", "2027-02-05", 130))
  expect coverage.portions[0].draws.map(draw => draw.units) == [30, 100]

  // January's minutes lapse on this day anyway, so only February's are cut short.
  var plan = phone_plan()
  plan.allowances[0].last_day = day("2027-02-28")
  expect Ledger.restore(plan, ledger.history()) fails RestoreError.unknown_lot("1")
}

test "an allowance can be changed if the lots that were drawn on stay the same" {
  var plan = phone_plan()
  plan.allowances[0].last_day = day("2027-02-28")
  ledger = Ledger.restore(plan, [saved_entry()])
  expect split(ledger.preview(call("2", "ann", "2027-02-28", 101))) == "included=100 billed=1"
}

test "an allowance that was drawn on can't become one by subscription" {
  var ledger = Ledger.new(pack_plan(none))
  _ = ann_uses(edit ledger, "u1", "01-10", 50)
  expect Ledger.restore(pack_plan(each(Joining.all)), ledger.history(), [
    lees_pack("k1", "01-01"),
  ]) fails RestoreError.unknown_lot("u1")
}

fn rolling_over_for(periods: Count?) -> Plan {
  var plan = minutes_plan(:own_dates)
  plan.allowances[0].renewal = Renewal {
    interval: :months(1),
    rollover: Rollover { periods, limit: 30 },
  }

  plan
}

test "a pack that was drawn on can't be cut short, whether it's cancelled, extended or given back" {
  shorter = ending_on(own_pack_plan(), "04-30")
  var ledger = Ledger.new(own_pack_plan())
  ledger.subscribe(anns_pack("k1", "03-01"))
  ledger.cancel("k1", on("03-31"))
  _ = ann_uses(edit ledger, "u1", "03-10", 20)
  expect through_json(shorter, ledger) fails RestoreError.unknown_lot("u1")
  ledger.extend("k1", none)
  expect through_json(shorter, ledger) fails RestoreError.unknown_lot("u1")
  _ = ledger.reverse("u1")
  expect through_json(shorter, ledger) fails RestoreError.unknown_lot("u1")

  balance = through_json(own_pack_plan(), ledger).balance("pack", :account("ann"), on("05-01"))
  expect expiries(balance) == ["50 for good"]
}

test "a pack that was bought follows a changed plan until it's drawn on" {
  var ledger = Ledger.new(own_pack_plan())
  ledger.subscribe(anns_pack("k1", "03-01"))
  var smaller = own_pack_plan()
  smaller.allowances[0].units = 5
  ledger = through_json(smaller, ledger)
  expect expiries(ledger.balance("pack", :account("ann"), on("03-10"))) == ["5 for good"]
  expect split(ann_uses(edit ledger, "u1", "03-10", 1)) == "included=1"
  expect through_json(own_pack_plan(), ledger) fails RestoreError.unknown_lot("u1")
}

test "a drawn lot's rollover can be made neither shorter nor longer" {
  var ledger = Ledger.new(rolling_over_for(3))
  ledger.subscribe(anns_minutes("s1", "01-01", "01-31"))
  _ = ann_uses(edit ledger, "u1", "01-10", 60)
  ledger.extend("s1", none)
  changed =
    each(rolling_over_for(1), rolling_over_for(none), ending_on(rolling_over_for(3), "04-29"))
  expect through_json(changed, ledger) fails RestoreError.unknown_lot("u1")

  // January's units lapse on this day anyway.
  restored = through_json(ending_on(rolling_over_for(3), "04-30"), ledger)
  expect anns_balance(restored, "03-01").total == 160
}

// Refusals are expected, and change nothing.
fn sample_ledger(edit rng: Rng, plan: Plan) -> Ledger {
  var ledger = Ledger.new(plan)
  for step in 0..40 {
    id = rng.choice(ledger.subscriptions())?.id else "unknown"
    last_day = sample_date(edit rng, 100)
    match rng.below(10) {
      0..=2 => ledger.subscribe(sample_subscription(edit rng, plan)) catch _ {}
      3 => ledger.cancel(id, last_day) catch _ {}
      4 => ledger.extend(id, if rng.below(2) == 0 { none } else { last_day }) catch _ {}
      5 => _ = ledger.reverse("{rng.below(40)}") catch _ {}
      else => _ = ledger.record(sample_use(edit rng, "{step}")) catch _ {}
    }
  }

  ledger
}

// Changes when one allowance's lots end. No sample subscription starts after its new last day.
fn with_other_end(edit rng: Rng, take plan: Plan) -> Plan {
  edit allowance = plan.allowances[rng.below(3)]
  if rng.below(2) == 0
      and edit allowance.renewal is some(renewal)
      and edit renewal.rollover is some(rollover) {
    rollover.periods = if rng.below(4) == 0 { none } else { 1 + rng.below(3) }
  } else {
    allowance.last_day = if rng.below(4) == 0 {
      none
    } else {
      sample_date(edit rng, 100).plus_days(70)
    }
  }

  plan
}

// The lot as a plan would give it on a date, if nothing were spent and its subscription never
// ended.
fn whole_lot(plan: Plan, ledger: Ledger, lot: Lot, date: Date) -> Lot? {
  var fresh = Ledger.new(plan)
  if lot.subscription is some(id) and ledger.find_subscription(id) is some(subscription) {
    fresh.subscribe(Subscription { ..subscription, last_day: none })
  }

  lots = fresh.balance(lot.allowance, lot.holder, date).lots
  lots.first_where(remainder => remainder.lot.period == lot.period)?.lot
}

test "a plan is refused just if it changes a drawn lot, whatever the subscriptions' last days" (
  seed: u64,
) {
  var rng = random.new(seed)
  var plan = sample_plan(edit rng)
  require_subscriptions(edit rng, edit plan)
  ledger = sample_ledger(edit rng, plan)
  for _ in 0..5 {
    changed = with_other_end(edit rng, plan)
    var moved = List<Text>()
    for entry in ledger.history() {
      for draw in entry.portions.flat_map(portion => portion.draws) {
        before = whole_lot(plan, ledger, draw.lot, entry.use.date)
        expect before is not none
        if whole_lot(changed, ledger, draw.lot, entry.use.date) != before {
          moved.push(entry.use.id)
        }
      }
    }

    _ = through_json(changed, ledger) catch RestoreError(:unknown_lot(id)) {
      expect moved.first() == id
      continue
    }

    expect moved.is_empty()
  }
}
