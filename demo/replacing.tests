import allowances { Joining, Subscription, Units }
import ../tests/phone { split }
import ../tests/subscribers { ann_uses, anns_minutes, anns_pack, minutes_plan, on, own_pack_plan }

// Replaces a plan's one allowance from March, as README.md says to.
fn replaced(ledger: Ledger, plan: Plan, units: Units) -> Ledger {
  new = Allowance { ..plan.allowances[0], name: "new", units, first_day: on("03-01") }
  replace_allowance(ledger, plan, new)
}

test "a subscriber moves to the new allowance at her own next renewal" {
  (joining, early, late) = each(
    (Joining.own_dates, "included=40 billed=20", "new=200 billed=50"),
    (Joining.prorated, "new=60", "new=140 billed=110"),
  )
  var ledger = Ledger.new(minutes_plan(joining))
  ledger.subscribe(anns_minutes("s1", "01-15"))
  _ = ann_uses(edit ledger, "u1", "01-20", 100)
  _ = ann_uses(edit ledger, "u2", "02-20", 60)
  ledger = replaced(ledger, minutes_plan(joining), 200)
  expect split(ann_uses(edit ledger, "u3", "03-05", 60)) == early
  expect split(ann_uses(edit ledger, "u4", "03-15", 250)) == late
}

test "a pack that was bought is still usable once it's replaced, and is spent first" {
  var ledger = Ledger.new(own_pack_plan())
  ledger.subscribe(anns_pack("k1", "02-27"))
  ledger = replaced(ledger, own_pack_plan(), 80)
  expect split(ann_uses(edit ledger, "u1", "03-05", 20)) == "included=20"
  ledger.subscribe(Subscription { ..anns_pack("k2", "03-06"), allowance: "new" })
  expect split(ann_uses(edit ledger, "u2", "03-07", 50)) == "included=30 new=20"
}
