import allowances {
  Allowance, AlreadyRecorded, Entry, Ledger, Plan, Renewal, RestoreError, Rollover, Rule, Uncovered,
  Use,
}
import json
import random
import ../core/helpers { day, split }
import ./helpers/general { call }
import ./helpers/phone { phone_plan }
import ./helpers/samples { sample_plan, sample_use }

// It took 100 minutes, 50 from the pack, and 20 that were billed.
fn saved_entry() -> Entry {
  var ledger = Ledger.new(phone_plan())
  _ = ledger.record(call("1", "ann", "2027-01-05", 170))
  ledger.history()[0]
}

fn monthly(rollover: Rollover?) -> Renewal { Renewal { interval: :months(1), rollover } }

fn answer(edit ledger: Ledger, use: Use) -> Text {
  coverage = ledger.record(use) catch Uncovered(refusal) { return "{refusal}" }
  "{coverage.portions.map(portion => portion.draws)} {split(coverage)} {coverage.passed_over}"
}

test "a ledger that's saved and read back in any order carries on the same" (seed: u64) {
  var rng = random.new(seed)
  plan = sample_plan(edit rng)
  var ledger = Ledger.new(plan)
  for step in 0..20 {
    _ = answer(edit ledger, sample_use(edit rng, "{step}"))
    id = "{rng.below(40)}"
    if ledger.find(id)?.is_reversed == false { _ = ledger.reverse(id) }
  }

  var entries = json.decode_strict<List<Entry>>(json.encode(ledger.history()))
  expect entries == ledger.history()
  rng.shuffle(edit entries)
  var restored = Ledger.restore(json.decode_strict<Plan>(json.encode(plan)), entries)
  for entry in entries {
    id = entry.use.id
    expect restored.find(id) == entry
    if not entry.is_reversed and rng.below(2) == 0 {
      expect restored.reverse(id) == ledger.reverse(id)
    }

    use = sample_use(edit rng, "after {id}")
    expect answer(edit restored, use) == answer(edit ledger, use)
  }
}

// An empty value used to name a group like any other, so renaming a group gives such a ledger.
test "any saved ledger that drew on the empty group is restored, and can be reversed" (seed: u64) {
  var rng = random.new(seed)
  plan = sample_plan(edit rng)
  var ledger = Ledger.new(plan)
  for step in 0..20 { _ = answer(edit ledger, sample_use(edit rng, "{step}")) }

  entries = json.decode_strict<List<Entry>>(json.encode(ledger.history()).replace(`"red"`, `""`))
  var restored = Ledger.restore(plan, entries)
  expect restored.history() == entries
  for entry in entries { expect restored.reverse(entry.use.id) == entry.portions }
}

test "a plan can gain a pack and change its rules" {
  var plan = phone_plan()
  plan.allowances.push(Allowance { name: "top-up", units: 5, first_day: day("2027-01-06") })
  plan.rules[1] = Rule { name: "top-up", draws_on: :allowance("top-up") }
  ledger = Ledger.restore(plan, [saved_entry()])
  expect split(ledger.preview(call("2", "ann", "2027-01-06", 8))) == "top-up=5 billed=3"
}

test "an allowance can be replaced at its next renewal, without its rollover" {
  var ledger = Ledger.new(phone_plan())
  _ = ledger.record(call("1", "ann", "2027-01-05", 80))

  var plan = phone_plan()
  larger = Allowance {
    ..plan.allowances[0],
    name: "more",
    units: 200,
    first_day: day("2027-02-01"),
  }

  plan.allowances.push(larger)
  plan.rules[0].when.push(:on_or_before(day("2027-01-31")))
  plan.rules[1] = Rule { name: "more", draws_on: :allowance("more") }
  ledger = Ledger.restore(plan, ledger.history())
  expect split(ledger.preview(call("2", "ann", "2027-01-31", 300))) == "included=20 billed=280"
  expect split(ledger.preview(call("2", "ann", "2027-02-01", 300))) == "more=200 billed=100"

  // A balance doesn't look at the rules, so the old allowance still has one.
  expect ledger.balance("minutes", :account("ann"), day("2027-02-01")).total == 120
}

test "an allowance can't be changed under the uses that drew on it" {
  var plan = phone_plan()
  match each(0..10) {
    0 => plan.allowances[0].units = 200
    1 => plan.allowances[0].first_day = day("2027-01-02")
    2 => plan.allowances[1].sharing = :everyone
    3 => plan.allowances[1].sharing = :per_group("team")
    4 => plan.allowances[1].last_day = each(none, day("2027-01-30"), day("2027-02-01"))
    5 => plan.allowances[0].renewal = monthly(Rollover { limit: each(none, 29, 31) })
    6 => plan.allowances[0].renewal = monthly(Rollover { periods: each(none, 2), limit: 30 })
    7 => plan.allowances[0].renewal = each(none, monthly(none))
    8 => plan.allowances[0].renewal = Renewal {
      interval: :days(30),
      rollover: Rollover { limit: 30 },
    }
    else => plan = Plan { allowances: [], rules: [] }
  }

  expect Ledger.restore(plan, [saved_entry()]) fails RestoreError.unknown_lot("1")
}

test "a changed lot is refused, even beside one that hasn't changed" {
  var ledger = Ledger.new(phone_plan())
  coverage = ledger.record(call("1", "ann", "2027-02-05", 130))
  expect coverage.portions[0].draws.map(draw => draw.units) == [30, 100]

  // January's minutes lapse on this day anyway, so only February's are cut short.
  var plan = phone_plan()
  plan.allowances[0].last_day = day("2027-02-28")
  expect Ledger.restore(plan, ledger.history()) fails RestoreError.unknown_lot("1")
}

test "an allowance can be changed if the lots that were drawn on stay the same" {
  var plan = phone_plan()
  plan.allowances[0].last_day = day("2027-02-28")
  ledger = Ledger.restore(plan, [saved_entry()])
  expect split(ledger.preview(call("2", "ann", "2027-02-28", 101))) == "included=100 billed=1"
}

test "every part of every lot in an entry is checked, even if it was reversed" {
  var ledger = Ledger.new(phone_plan())
  _ = ledger.record(call("1", "ann", "2027-01-05", 80))
  _ = ledger.record(call("2", "ann", "2027-02-05", 50))
  var entries = ledger.history()
  entries[1].is_reversed = each(false, true)
  edit lot = entries[1].portions[0].draws[each(0, 1)].lot
  match each(0..7) {
    0 => lot.holder = each(:account("bo"), :group("ann"), :everyone)
    1 => lot.period = 1 - lot.period
    2 => lot.units += 1
    3 => lot.first_day = day("2027-01-02")
    4 => lot.renews_on = each(none, day("2027-02-06"))
    5 => lot.rollover_limit += 1
    else => lot.last_day = each(none, day("2027-04-01"))
  }

  expect Ledger.restore(phone_plan(), entries) fails RestoreError.unknown_lot("2")
}

test "an entry whose numbers don't add up is refused" {
  var entry = saved_entry()
  match each(0..5) {
    0 => entry.use.quantity += 1
    1 => entry.use.is_indivisible = true
    2 => entry.portions[0].draws[0].units -= 1
    3 => entry.portions[1].source = :unlimited
    else => entry.portions[2].quantity = Int.max_value()
  }

  expect Ledger.restore(phone_plan(), [entry]) fails RestoreError.does_not_add_up("1")
}

test "an entry can't draw on another holder's lot, or another period's" {
  var entry = saved_entry()
  match each(0..4) {
    0 => entry.use.account = "bo"
    1 => entry.use.date = day("2027-02-01")
    2 => entry.use.date = day("2026-12-31")
    else => entry.portions[0].draws[0].lot.period = 1 << 50
  }

  expect Ledger.restore(phone_plan(), [entry]) fails RestoreError.unknown_lot("1")
}

test "entries can't spend the same units twice" {
  var other = saved_entry()
  expect Ledger.restore(phone_plan(), [saved_entry(), other]) fails AlreadyRecorded { id: "1" }
  other.use.id = "2"
  expect Ledger.restore(phone_plan(), [saved_entry(), other]) fails RestoreError.overdrawn("2")
  other.is_reversed = true
  expect Ledger.restore(phone_plan(), [saved_entry(), other]).history().size == 2

  var doubled = saved_entry()
  doubled.portions.push(doubled.portions[0])
  doubled.use.quantity += 100
  expect Ledger.restore(phone_plan(), [doubled]) fails RestoreError.overdrawn("1")
}

test "entries can't carry more forward than the rollover limit" {
  var ledger = Ledger.new(phone_plan())
  _ = ledger.record(call("1", "ann", "2027-02-05", 16))
  var other = ledger.history()[0]
  other.use.id = "2"
  expect Ledger.restore(phone_plan(), ledger.history() + [other]) fails RestoreError.overdrawn("2")
}

test "a plan in JSON can't have a negative allowance or an empty period" {
  text = json.encode(phone_plan())
  expect json.decode<Plan>(text.replace(`"units":100`, `"units":-1`)) fails json.Error { .. }
  expect json.decode<Plan>(text.replace(`"months":1`, `"months":0`)) fails json.Error { .. }
}
