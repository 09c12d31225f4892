# allowances
A Stet package that covers each use from the first matching rules that still have allowance, and spills the remainder onward. It keeps track of periods, rollover, expiry, sharing, subscriptions and reversals. It reads no clock and no files: you pass the dates, and store the entries.

Add it to your program with `stet add PATH/TO/THIS/FOLDER my/allowances`, and then:

```stet
import my/allowances { Allowance, Ledger, Plan, Renewal, Rollover, Rule, Use }
import time { Date }

fn main() {
  first_day = Date { year: 2027, month: 1, day: 1 }
  monthly = Renewal { interval: :months(1), rollover: Rollover { periods: 1, limit: 30 } }
  var ledger = Ledger.new(Plan {
    allowances: [
      Allowance { name: "minutes", units: 100, first_day, renewal: monthly },
      Allowance { name: "pack", units: 50, first_day, sharing: :everyone },
    ],
    rules: [
      Rule { name: "included", when: [:kind(["call"])], draws_on: :allowance("minutes") },
      Rule { name: "shared pack", draws_on: :allowance("pack") },
      Rule { name: "billed", draws_on: :unlimited },
    ],
  })

  use = Use { id: "call-1", account: "ann", date: first_day, kind: "call", quantity: 170 }
  coverage = ledger.record(use)
  Console.print(coverage.portions.map(portion => "{portion}").join(", "))
  _ = ledger.reverse("call-1")
}
```
That prints `100 under included, 50 under shared pack, 20 under billed`. [demo/main.stet](demo/main.stet) goes on to an indivisible use, balances and saving.

| Call | What it does |
|-|-|
| `Ledger.new(plan)` | Checks a plan, and starts with nothing spent. |
| `record(use)` | Spends the units. It returns each rule's `portions`, and the rules that were `passed_over`, each with its reason. It fails with `Uncovered` if the rules can't cover all of the use, and with `AlreadyRecorded` if its id is taken. |
| `preview(use)` | Gives the same answer, and spends nothing. To preview a series, record it in a copy of the ledger. Copying takes time and memory in step with the ledger's size: about 0.5 s and 1.2 GB with a million uses. |
| `reverse(id)` | Gives all of a use's units back, with their original expiry. |
| `balance(allowance, holder, date)` | Says what's left in each lot, and in its `expiries`, when those units expire. |
| `find(id)`, `history()` | Return one entry, or all of them. |
| `subscribe(subscription)` | Gives a holder an allowance that's by subscription. It fails with a `SubscriptionError`. |
| `cancel(id, last_day)` | Gives a subscription a last day. It fails with a `CancellationError`. |
| `extend(id, last_day)` | Gives a subscription a later last day, or with `none`, no last day. It fails with an `ExtensionError`. |
| `find_subscription(id)`, `subscriptions()` | Return one subscription, or all of them. |
| `Ledger.restore(plan, entries, subscriptions)` | Checks what was saved, and rebuilds the ledger from it. Leave out `subscriptions` if there are none. |

## Plans
- **A rule** matches a use that meets all of its `when` conditions and none of its `unless`. They are `:kind`, `:account`, `:attribute`, `:weekday`, `:on_or_after`, `:on_or_before`, `:at_least` and `:at_most`. It draws on an allowance, which other rules may draw on too, or is `:unlimited`.
- **A reason** for a rule that doesn't match gives the first condition that stood in the way. One for an `:account` condition holds only the use's own account: it's `:unlisted("eve")` for a `when` list, and `:excluded(:account(["cy"]))` for an `unless` list. A list of up to ten kinds or values is quoted whole, so don't list any that a customer shouldn't read. With more than ten as written, the reason holds only the use's own: it's `:unlisted_kind("text")`, `:unlisted_value("zone", "mars")` or `:no_attribute("zone")` for a `when` list, and an `unless` list is cut down as for accounts.
- **An allowance** gives its `units` once, or in each period of so many `:days` or `:months`. It runs from its `first_day` through its `last_day`, if it has one. Its `sharing` is `:per_account`, `:everyone`, or `:per_group("family")` for uses that have the same value of that attribute. A use whose attribute is missing or empty names no group, and passes over that allowance's rules.
- **A lot** is one period's units for one holder. With a `Rollover`, what's unused lasts for further `periods` (`none` is for good), and `limit` is the most that each lot carries forward. The rest expires with its own period, before the lot's `last_day`. The oldest lot is spent first, and each portion lists the lots that it drew on.
- **Quantities** are whole numbers from 0 up, so count in your smallest unit. `Units.of(n)` checks a number from outside.

## Subscriptions
An allowance with `by_subscription` gives units only through subscriptions. Each has its own lots, which name it. With `:own_dates`, periods are counted from the subscription's first day. With `:prorated`, they're the allowance's, and the first lot has a share of the units for the days that remain, rounded down. If the holder has no subscription on a use's date, the rule is passed over with `:no_subscription`.

To change a customer's plan, cancel one subscription and start another on the next day. If the new one is refused, undo the cancellation by extending:

```stet
// Ann joins the basic plan in February, and moves to plus in the middle of April.
import my/allowances { Allowance, Ledger, Plan, Renewal, Rule, Subscription, Use }
import time { Date }

// Ends a subscription on the day before another starts. If either call is refused, nothing changes.
pub fn change_plan(edit ledger: Ledger, id: Str, next: Subscription) {
  eve = next.first_day.plus_days(-1) else panic("there's an earlier date")
  last_day = ledger.find_subscription(id)?.last_day
  ledger.cancel(id, eve)
  ledger.subscribe(next) catch refusal {
    ledger.extend(id, last_day)
    fail refusal
  }
}

fn main() {
  basic = Allowance {
    name: "basic",
    units: 100,
    first_day: Date { year: 2027, month: 1, day: 1 },
    renewal: Renewal { interval: :months(1) },
    by_subscription: :prorated,
  }

  var ledger = Ledger.new(Plan {
    allowances: [basic, Allowance { ..basic, name: "plus", units: 300 }],
    rules: [
      Rule { name: "basic", draws_on: :allowance("basic") },
      Rule { name: "plus", draws_on: :allowance("plus") },
      Rule { name: "billed", draws_on: :unlimited },
    ],
  })

  joined = Date { year: 2027, month: 2, day: 20 }
  first = Subscription { id: "s1", allowance: "basic", holder: :account("ann"), first_day: joined }
  ledger.subscribe(first)

  moved = Date { year: 2027, month: 4, day: 16 }
  second = Subscription { ..first, id: "s2", allowance: "plus", first_day: moved }
  change_plan(edit ledger, "s1", second)

  use = Use { id: "call-1", account: "ann", date: moved, kind: "call", quantity: 170 }
  coverage = ledger.record(use)
  for passed in coverage.passed_over { Console.print("{passed}") }
  for portion in coverage.portions { Console.print("{portion}") }
}
```
That prints `passed over basic: it needs a subscription on that date`, `150 under plus` and `20 under billed`. Extending at once to the old last day always succeeds. After a change, save both subscriptions together.

- **Subscribing** may be from a past date, and changes no earlier answer. It's refused for the first of these: a taken id, an allowance that's unknown or isn't by subscription, the wrong holder, a first day outside the allowance's days or after the subscription's last, or an overlap. A holder's subscriptions to one renewing allowance can't overlap, and each counts until the end of the period that holds its last day.
- **A pack** is an allowance by subscription that doesn't renew. Each subscription gives one full lot, and they may overlap. The one with the earliest first day is spent first, and ties go by id, in text order.
- **Cancelling** ends all of a subscription's units after its last day, even those that rolled over or are given back. The last period isn't prorated. Balances show the earlier expiry, and entries keep the lots that they were given. It's refused for an unknown id, or a day after the present last day. If unreversed uses drew on the subscription after that day, it fails with `:used_later` and their ids. A day before the first voids the subscription, and its id stays taken.
- **Extending** makes a subscription run as though it had always had its new last day. Unspent units can be used again, and balances show the later expiry, even for units that are given back. A pack gets no more units, a void subscription comes back once its last day reaches its first, and the allowance's last day still ends everything. A use that was billed meanwhile stays billed. Asking for the present last day changes nothing.
- **An extension is refused** for the first of these: an unknown id, a day before the present last day (`:ends_later`), any day if there's no last day (`:never_ends`), or an overlap, as for subscribing (`:overlaps`). So if the holder has rejoined the same renewing allowance, the old subscription can't take in a period that reaches the new one until that's voided.

To undo a cancellation, extend the subscription to the last day that it had before:

```stet
// Ann has used 60 of her year's 1,200 units when she's cancelled by mistake.
import my/allowances { Allowance, Ledger, Plan, Renewal, Rule, Subscription, Use }
import time { Date }

fn main() {
  first_day = Date { year: 2027, month: 1, day: 1 }
  renewal = Renewal { interval: :months(12) }
  var ledger = Ledger.new(Plan {
    allowances: [
      Allowance { name: "yearly", units: 1200, first_day, renewal, by_subscription: :own_dates },
    ],
    rules: [Rule { name: "included", draws_on: :allowance("yearly") }],
  })

  subscription = Subscription { id: "s1", allowance: "yearly", holder: :account("ann"), first_day }
  ledger.subscribe(subscription)
  _ = ledger.record(Use { id: "u1", account: "ann", date: first_day, kind: "call", quantity: 60 })

  today = Date { year: 2027, month: 1, day: 25 }
  ledger.cancel("s1", Date { year: 2027, month: 1, day: 20 })
  Console.print("cancelled: {ledger.balance("yearly", :account("ann"), today).total} left")
  ledger.extend("s1", none)
  Console.print("extended: {ledger.balance("yearly", :account("ann"), today).total} left")
}
```
That prints `cancelled: 0 left` and `extended: 1140 left`.

## Saving
A `Plan`, an `Entry` and a `Subscription` can be written as JSON. Save `find(id)` after each `record` or `reverse`, and `find_subscription(id)` after each `subscribe`, `cancel` or `extend`, in place of any earlier copy with that id. Or save all of `history()` and `subscriptions()`. Read them with `json.decode_strict`, so that a misspelled field isn't skipped. An entry keeps a use's portions, but not the reasons that rules were passed over.

You can restore under a plan with other rules or more allowances, which is how to add a kind of pack. A plan that changes a lot which has been drawn on is refused, even if it only moves the day on which the plan ends that lot, sooner or later. A subscription's own last day makes no difference, even if it's over. For this, each draw on a subscription's lot has a `lifetime`, so save that too if you store entries field by field. The check has two limits:

- **Lots that nobody has drawn on follow a changed plan unchecked, even packs that were bought.** Fewer units or an earlier last day takes them from their holders with no warning. So replace an allowance, as below, and don't change it.
- **Entries that an earlier version recorded have no `lifetime`,** and don't gain one by being saved again. For them, the plan only has to let a subscription's lot last as long as the entry says. So until a new use draws on that lot, a plan is accepted that makes it last longer, or takes away days that an extension added.

## Replacing an allowance
Restore under a plan that also has the new allowance, with a like rule just after each of the old one's. Don't change the old allowance or give it a last day. The rest depends on its kind:

- **Not by subscription:** start the new one at the next renewal, and end the old rule on the day before with `:on_or_before`. The new allowance starts full.
- **A pack:** leave the old rule, and sell only the new pack. Those that were bought stay usable, and are spent first.
- **Renewing, on own dates or prorated:** leave the old rule, and move each subscriber at their own next renewal, as below. Nobody has the new allowance until they're subscribed to it. If it's prorated, start it on one of the old one's renewals, so that its first lot is full.

```stet
// From March, 100 units a month become 200. Ann renews on the 15th, so that's when she moves.
import my/allowances { Allowance, CancellationError, Ledger, Plan, Renewal, Rule, Subscription, Use }
import time { Date }
import ./changing_plan { change_plan }

// Moves a subscription to a new allowance, at its first renewal on or after that one's first day.
// Packs stay as they are, and so do subscriptions that end before then or are to other allowances.
fn move_at_renewal(edit ledger: Ledger, present: Subscription, from: Allowance, to: Allowance) {
  if present.allowance != from.name { return }
  renewal = from.renewal else return
  origin = if from.by_subscription == :own_dates { present.first_day } else { from.first_day }
  for period in 0..Int.max_value() {
    start = match renewal.interval {
      :days(days) => origin.plus_days(period * days)
      :months(months) => origin.plus_months(period * months)
    }

    first_day = max(start else return, present.first_day)
    if present.last_day is some(last) and last < first_day { return }
    if first_day < to.first_day { continue }
    next = Subscription { ..present, id: "{present.id} {to.name}", allowance: to.name, first_day }

    // If this period or a later one has already been drawn on, try the next.
    change_plan(edit ledger, present.id, next) catch CancellationError(:used_later(_)) { continue }
    return
  }
}

fn main() {
  small = Allowance {
    name: "small",
    units: 100,
    first_day: Date { year: 2027, month: 1, day: 1 },
    renewal: Renewal { interval: :months(1) },
    by_subscription: :own_dates,
  }

  var plan = Plan {
    allowances: [small],
    rules: [
      Rule { name: "small", draws_on: :allowance("small") },
      Rule { name: "billed", draws_on: :unlimited },
    ],
  }

  var ledger = Ledger.new(plan)
  first_day = Date { year: 2027, month: 1, day: 15 }
  ledger.subscribe(Subscription {
    id: "s1",
    allowance: "small",
    holder: :account("ann"),
    first_day,
  })

  // The old allowance and its rule stay as they are, and the new rule comes next.
  march = Date { year: 2027, month: 3, day: 1 }
  large = Allowance { ..small, name: "large", units: 200, first_day: march }
  plan.allowances.push(large)
  plan.rules.insert(1, Rule { name: "large", draws_on: :allowance("large") })
  ledger = Ledger.restore(plan, ledger.history(), ledger.subscriptions())
  for subscription in ledger.subscriptions() {
    move_at_renewal(edit ledger, subscription, small, large) catch refusal {
      Console.print("{subscription.id} stays as it was: {refusal}")
    }
  }

  for day in [14, 15] {
    date = march.with_day(day)
    coverage = ledger.record(Use { id: "{day}", account: "ann", date, kind: "call", quantity: 60 })
    for portion in coverage.portions { Console.print("{date}: {portion}") }
  }
}
```
That prints `2027-03-14: 60 under small` and `2027-03-15: 60 under large`. `change_plan` is the function under Subscriptions.

- A renewing allowance's replacement takes over neither what was spent nor what would have rolled over.
- The new subscription has the old one's last day. From then on, cancel or extend the new one. Extending the old one would cover days twice, since subscriptions to different allowances may overlap.
- A subscription that starts on or after the new allowance's first day moves whole, unless it's been drawn on. Moving everyone again is safe, and picks up anyone who has since joined the old allowance, or been extended before they were moved.
- On own dates, the new periods are counted from the day of the move. So someone who renews on the 31st, and moves on April 30, renews on the 30th from then on.

## Time and memory
A ledger is a plain value in memory, so tasks that share one have to take turns. In [bench/main.stet](bench/main.stet), a million uses over 10,000 accounts are recorded in about 2.5 s, and the peak is 1.9 GB with a second ledger being restored.

In [bench/subscribers.stet](bench/subscribers.stet), 100,000 holders subscribe in 0.1 s, record a million uses in 3 to 4 s and cancel in 0.2 s. Extending them all takes about as long as subscribing, and changing all of their plans, each after one refusal, takes under 0.2 s. Its peak is 3.6 GB, again with a second ledger being restored. These calls never look at another holder's subscriptions, but may look at all of their own holder's, even those that are over or used up. With 1,000 packs for one holder, a use averages 0.05 ms, and with 100,000 that each last a day, 0.7 ms.

A plan's lists are indexed when a ledger is made or restored. In [bench/lists.stet](bench/lists.stet), a use takes as long with 5,000 kinds, accounts or values as with 2.

There's no limit on lots, and a use or a balance may look at each one that hasn't expired. With ten years of daily lots that never lapse, a use averages 0.15 ms. A far-off date costs much more, since by the year 9999 there are 2.9 million such lots. A balance then takes about 0.5 s and 0.8 GB, and a use that's large enough to draw on them all takes 2 to 3 s and 2 GB. So check a date that someone has typed.

## What's proved
These hold for every plan and every series of calls. Across a restore, they rely on your having saved every change. Restoring under a changed plan can change lots that nobody has drawn on, and so balances and when units expire. Saving gives the limits.

**Covering a use** ([core/order.stet](core/order.stet))
- The rules take their turns in order. Each one that matches takes all that it can of what's still wanted, from what the use's own holder has left. An indivisible use goes whole to the first that has enough.
- A divisible use never reaches a later rule while an earlier one that matches has a unit left for it. No lot is drawn on while an older one of that allowance has a unit left for it.
- The portions add up exactly to the quantity. An indivisible use has one portion, or none if its quantity is 0.
- Each rule that was tried and took nothing is listed, in order, with a reason that's true.
- A reason that comes from a condition on accounts holds only the use's own account, in a recording, a preview or a refusal. Its text is only tested.
- A reason that comes from a list of more than ten kinds or values holds none but the use's own. Its text too is only tested.
- A use with a new id is refused just when the rules can't cover it, so never if an unlimited rule matches it. The refusal has the exact shortfall, and true reasons.

**Allowances** ([core/lots.stet](core/lots.stet), [core/limits.stet](core/limits.stet))
- A use draws only on its own holder's lots, and only from the start of their period until they lapse or the allowance ends. That includes short months, leap days and the end of the calendar.
- Recording a use takes a group's units only if the use names that group, so never if its attribute is missing or empty.
- An allowance has one lot for each holder and period, or for each subscription and period. That holder's uses never take more than its units, even if they're prorated, or more than its rollover limit after its own period.
- What's gone from a lot is exactly what the uses that still stand took from it.
- A balance lists just the lots that have units left on its date, oldest first, with what a use could take from each and in all. It's refused just for an unknown allowance or the wrong holder, and says which. A holder is wrong if it's of another kind, or is the empty group.
- A balance's expiry dates come true: on any later day, its lots have just the units that it said would last until then. That's if the plan stays the same, and nothing more is recorded, reversed, cancelled or extended.

**Subscriptions** ([core/ledger.stet](core/ledger.stet), [core/plans.stet](core/plans.stet), [core/limits.stet](core/limits.stet), [core/laws.stet](core/laws.stet))
- An unreversed use has units from a subscription only if it's that holder's use, dated within the subscription's days. An allowance by subscription gives no other lots.
- A prorated first lot has exactly its share of the units, rounded down. Every other lot is full.
- Subscribing, cancelling and extending are refused just for the faults above, and give the first one. The check that a new subscription doesn't end before it starts is only tested. A refused cancellation lists just the uses in its way, in the ledger's order.
- None of them changes an entry, another subscription or what's been spent. Cancelling and extending change just a subscription's last day, and it keeps its place in the list. The limits on a lot count its uses from before and after either call together, so neither frees spent units.
- Cancelling, and then at once extending to the old last day or to none if it had none, always succeeds. It leaves the whole ledger as it was, and so every balance.
- Neither rejoining a renewing allowance nor extending gives a holder fresh units within a period that another of their subscriptions gives. A void subscription gives no period.

**The ledger** ([core/ledger.stet](core/ledger.stet), [core/laws.stet](core/laws.stet))
- A plan is kept as it was written, and is refused just for the faults that NOTES.md lists.
- A reversal gives each lot back just what the use took from it. A use can be reversed once, and no id is recorded twice. A refused reversal says truly whether the use is unknown or was already reversed.
- Recording gives the answer or the refusal that was previewed. A call that's refused changes nothing.
- No call panics, unless memory runs out.

**Restoring** ([core/ledger.stet](core/ledger.stet), [core/laws.stet](core/laws.stet))
- A ledger's own entries and subscriptions can be restored under its own plan, each in any order. They leave every lot, and every balance's total, as it was.
- A restored ledger has exactly the entries and subscriptions that it was given, in their order, and all of the rules on allowances above hold for it under its new plan.
- Under a valid plan, saved subscriptions are refused just as new ones would be, except that they may be void.
- Entries are then refused just for a repeated id, portions that don't add up, a lot that the plan and the subscriptions don't give to that use or give another lifetime, an unreversed use after its subscription's last day, or an overdrawn lot. A saved use with an empty group may have drawn on the empty group's lots.
- A plan that changes a lot which was drawn on is refused. Once a use is recorded, no plan that it's restored under moves the day on which its lots expire, however their subscriptions are cancelled or extended. That leaves out entries from an earlier version, as Saving says.

## What's only tested
- What each condition means. The proofs take the word of `Condition.is_met_by` for that, and show that the indexed lists agree with it.
- Which failure is reported, and the name in it, when a plan or a restore is refused. When they're refused is proved.
- Which subscription a refusal names, if several overlap. That it's one of them is proved.
- The ways shown above to change a customer's plan and to replace an allowance.
- The wording of messages, and writing and reading JSON.

Recording, reversing, subscribing, cancelling, extending, restoring and balances are also compared with a slow model on random plans, with late uses, as a check on the claims themselves.

## What's checked at run time
`Ledger.new` checks its plan, and `Ledger.restore` checks every subscription and entry. Restoring doesn't compare portions with the rules, which may have changed, so the rules on covering a use are proved only as it's recorded. Nor can it always tell that an entry or a subscription is missing, or is an old copy. A missing entry's units can be spent again, a use whose reversal wasn't saved can be reversed again, and a subscription whose cancellation wasn't saved runs on. One whose extension wasn't saved ends early, and restoring is refused if an unreversed use drew on it after that. So save every change.
