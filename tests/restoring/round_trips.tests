// Restoring just what a ledger saved, under the plan that it had.
import allowances { Entry, Ledger, Plan, Uncovered, Use }
import json
import random
import ../../core/helpers { split }
import ../helpers/general { anns_balance, on, through_json }
import ../helpers/samples { sample_plan, sample_use }
import ../helpers/subscribers { anns_minutes, minutes_plan, used_in_february }

fn answer(edit ledger: Ledger, use: Use) -> Text {
  coverage = ledger.record(use) catch Uncovered(refusal) { return "{refusal}" }
  "{coverage.portions.map(portion => portion.draws)} {split(coverage)} {coverage.passed_over}"
}

test "a ledger that's saved and read back in any order carries on the same" (seed: u64) {
  var rng = random.new(seed)
  plan = sample_plan(edit rng)
  var ledger = Ledger.new(plan)
  for step in 0..20 {
    _ = answer(edit ledger, sample_use(edit rng, "{step}"))
    id = "{rng.below(40)}"
    if ledger.find(id)?.is_reversed == false { _ = ledger.reverse(id) }
  }

  var entries = json.decode_strict<List<Entry>>(json.encode(ledger.history()))
  expect entries == ledger.history()
  rng.shuffle(edit entries)
  var restored = Ledger.restore(json.decode_strict<Plan>(json.encode(plan)), entries)
  for entry in entries {
    id = entry.use.id
    expect restored.find(id) == entry
    if not entry.is_reversed and rng.below(2) == 0 {
      expect restored.reverse(id) == ledger.reverse(id)
    }

    use = sample_use(edit rng, "after {id}")
    expect answer(edit restored, use) == answer(edit ledger, use)
  }
}

test "a void subscription restores beside the one that replaced it, in either order" {
  plan = minutes_plan(:own_dates)
  var ledger = Ledger.new(plan)
  ledger.subscribe(anns_minutes("s1", "06-01"))
  ledger.cancel("s1", on("05-20"))
  ledger.subscribe(anns_minutes("s2", "06-01"))
  expect anns_balance(through_json(plan, ledger), "06-01").total == 100
  expect anns_balance(Ledger.restore(plan, [], ledger.subscriptions().reversed()), "06-01").total
    == 100
}

test "restored uses stop a cancellation, in the order that they were restored" {
  ledger = used_in_february()
  var restored =
    Ledger.restore(minutes_plan(:prorated), ledger.history().reversed(), ledger.subscriptions())
  expect restored.cancel("s1", on("01-31")) fails :used_later(["u1", "u2"])
}
