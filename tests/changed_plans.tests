// A changed plan mustn't move the day on which a drawn lot expires, whatever last days its
// subscription has had.
import allowances { Count, Entry, Ledger, Lot, Plan, Renewal, RestoreError, Rollover, Subscription }
import json
import random { Rng }
import time { Date }
import ../core/helpers { split }
import ./helpers/general { ann_uses, anns_balance, expiries, on, through_json }
import ./helpers/samples {
  require_subscriptions, sample_date, sample_plan, sample_subscription, sample_use,
}
import ./helpers/subscribers { anns_minutes, anns_pack, minutes_plan, own_pack_plan }

fn ending_on(take plan: Plan, last_day: Str) -> Plan {
  plan.allowances[0].last_day = on(last_day)
  plan
}

fn rolling_over_for(periods: Count?) -> Plan {
  var plan = minutes_plan(:own_dates)
  plan.allowances[0].renewal = Renewal {
    interval: :months(1),
    rollover: Rollover { periods, limit: 30 },
  }

  plan
}

test "a pack that was drawn on can't be cut short, whether it's cancelled, extended or given back" {
  shorter = ending_on(own_pack_plan(), "04-30")
  var ledger = Ledger.new(own_pack_plan())
  ledger.subscribe(anns_pack("k1", "03-01"))
  ledger.cancel("k1", on("03-31"))
  _ = ann_uses(edit ledger, "u1", "03-10", 20)
  expect through_json(shorter, ledger) fails RestoreError.unknown_lot("u1")
  ledger.extend("k1", none)
  expect through_json(shorter, ledger) fails RestoreError.unknown_lot("u1")
  _ = ledger.reverse("u1")
  expect through_json(shorter, ledger) fails RestoreError.unknown_lot("u1")

  balance = through_json(own_pack_plan(), ledger).balance("pack", :account("ann"), on("05-01"))
  expect expiries(balance) == ["50 for good"]
}

test "a drawn lot's rollover can be made neither shorter nor longer" {
  var ledger = Ledger.new(rolling_over_for(3))
  ledger.subscribe(anns_minutes("s1", "01-01", "01-31"))
  _ = ann_uses(edit ledger, "u1", "01-10", 60)
  ledger.extend("s1", none)
  changed =
    each(rolling_over_for(1), rolling_over_for(none), ending_on(rolling_over_for(3), "04-29"))
  expect through_json(changed, ledger) fails RestoreError.unknown_lot("u1")

  // January's units lapse on this day anyway.
  restored = through_json(ending_on(rolling_over_for(3), "04-30"), ledger)
  expect anns_balance(restored, "03-01").total == 160
}

// Ann's pack was cancelled to March 31, used for 20 and extended. This is what was saved before a
// draw kept its lot's lifetime.
const earlier_entries = `
  [{"use":{"id":"u1","account":"ann","date":"2027-03-10","kind":"call","quantity":20,
      "attributes":{},"is_indivisible":false},
    "portions":[{"rule":"included","source":{"allowance":"pack"},"quantity":20,"draws":[
      {"lot":{"allowance":"pack","holder":{"account":"ann"},"subscription":"k1","period":0,
        "units":50,"first_day":"2027-03-01","rollover_limit":0,"last_day":"2027-03-31"},
      "units":20}]}],
    "is_reversed":false}]
  `

test "an entry from an earlier version restores as it did, and a new one on its lot is checked" {
  shorter = ending_on(own_pack_plan(), "04-30")
  entries = json.decode_strict<List<Entry>>(earlier_entries)
  subscriptions = json.decode_strict<List<Subscription>>(`
    [{"id":"k1","allowance":"pack","holder":{"account":"ann"},"first_day":"2027-03-01"}]
    `)
  expect Ledger.restore(shorter, entries, subscriptions).history() == entries

  var ledger = Ledger.restore(own_pack_plan(), entries, subscriptions)
  expect ledger.history() == entries
  expect split(ann_uses(edit ledger, "u2", "04-10", 40)) == "included=30 billed=10"
  restored = through_json(own_pack_plan(), ledger)
  expect restored.balance("pack", :account("ann"), on("04-10")).total == 0
  expect through_json(shorter, ledger) fails RestoreError.unknown_lot("u2")
}

// Refusals are expected, and change nothing.
fn sample_ledger(edit rng: Rng, plan: Plan) -> Ledger {
  var ledger = Ledger.new(plan)
  for step in 0..40 {
    id = rng.choice(ledger.subscriptions())?.id else "unknown"
    last_day = sample_date(edit rng, 100)
    match rng.below(10) {
      0..=2 => ledger.subscribe(sample_subscription(edit rng, plan)) catch _ {}
      3 => ledger.cancel(id, last_day) catch _ {}
      4 => ledger.extend(id, if rng.below(2) == 0 { none } else { last_day }) catch _ {}
      5 => _ = ledger.reverse("{rng.below(40)}") catch _ {}
      else => _ = ledger.record(sample_use(edit rng, "{step}")) catch _ {}
    }
  }

  ledger
}

// Changes when one allowance's lots end. No sample subscription starts after its new last day.
fn with_other_end(edit rng: Rng, take plan: Plan) -> Plan {
  edit allowance = plan.allowances[rng.below(3)]
  if rng.below(2) == 0
      and edit allowance.renewal is some(renewal)
      and edit renewal.rollover is some(rollover) {
    rollover.periods = if rng.below(4) == 0 { none } else { 1 + rng.below(3) }
  } else {
    allowance.last_day = if rng.below(4) == 0 {
      none
    } else {
      sample_date(edit rng, 100).plus_days(70)
    }
  }

  plan
}

// The lot as a plan would give it on a date, if nothing were spent and its subscription never
// ended.
fn whole_lot(plan: Plan, ledger: Ledger, lot: Lot, date: Date) -> Lot? {
  var fresh = Ledger.new(plan)
  if lot.subscription is some(id) and ledger.find_subscription(id) is some(subscription) {
    fresh.subscribe(Subscription { ..subscription, last_day: none })
  }

  lots = fresh.balance(lot.allowance, lot.holder, date).lots
  lots.first_where(remainder => remainder.lot.period == lot.period)?.lot
}

test "a plan is refused just if it changes a drawn lot, whatever the subscriptions' last days" (
  seed: u64,
) {
  var rng = random.new(seed)
  var plan = sample_plan(edit rng)
  require_subscriptions(edit rng, edit plan)
  ledger = sample_ledger(edit rng, plan)
  for _ in 0..5 {
    changed = with_other_end(edit rng, plan)
    var moved = List<Text>()
    for entry in ledger.history() {
      for draw in entry.portions.flat_map(portion => portion.draws) {
        before = whole_lot(plan, ledger, draw.lot, entry.use.date)
        expect before is not none
        if whole_lot(changed, ledger, draw.lot, entry.use.date) != before {
          moved.push(entry.use.id)
        }
      }
    }

    _ = through_json(changed, ledger) catch RestoreError(:unknown_lot(id)) {
      expect moved.first() == id
      continue
    }

    expect moved.is_empty()
  }
}
