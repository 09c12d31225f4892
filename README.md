# allowances
A Stet package that covers each use from the first matching rules that still have allowance, and spills the remainder onward. It keeps track of periods, rollover, expiry, sharing and reversals. It reads no clock and no files: you pass the dates, and store the entries.

Add it to your program with `stet add PATH/TO/THIS/FOLDER my/allowances`, and then:

```stet
import my/allowances { Allowance, Ledger, Plan, Renewal, Rollover, Rule, Use }
import time { Date }

fn main() {
  first_day = Date { year: 2027, month: 1, day: 1 }
  monthly = Renewal { interval: :months(1), rollover: Rollover { periods: 1, limit: 30 } }
  var ledger = Ledger.new(Plan {
    allowances: [
      Allowance { name: "minutes", units: 100, first_day, renewal: monthly },
      Allowance { name: "pack", units: 50, first_day, sharing: :everyone },
    ],
    rules: [
      Rule { name: "included", when: [:kind(["call"])], draws_on: :allowance("minutes") },
      Rule { name: "shared pack", draws_on: :allowance("pack") },
      Rule { name: "billed", draws_on: :unlimited },
    ],
  })

  use = Use { id: "call-1", account: "ann", date: first_day, kind: "call", quantity: 170 }
  coverage = ledger.record(use)
  Console.print(coverage.portions.map(portion => "{portion}").join(", "))
  _ = ledger.reverse("call-1")
}
```
That prints `100 under included, 50 under shared pack, 20 under billed`. [demo/main.stet](demo/main.stet) goes on to an indivisible use, balances and saving.

| Call | What it does |
|-|-|
| `Ledger.new(plan)` | Checks a plan, and starts with nothing spent. |
| `record(use)` | Spends the units. It returns each rule's `portions`, and the rules that were `passed_over`, each with its reason. It fails with `Uncovered` if the rules can't cover all of the use, and with `AlreadyRecorded` if its id is taken. |
| `preview(use)` | Gives the same answer, and spends nothing. To preview a series, record it in a copy of the ledger. |
| `reverse(id)` | Gives all of a use's units back, with their original expiry. |
| `balance(allowance, holder, date)` | Says what's left in each lot, and in its `expiries`, when those units expire. |
| `find(id)`, `history()` | Return one entry, or all of them. |
| `Ledger.restore(plan, entries)` | Checks saved entries, and rebuilds the ledger from them. |

## Plans
- **A rule** matches a use that meets all of its `when` conditions and none of its `unless`. They are `:kind`, `:account`, `:attribute`, `:weekday`, `:on_or_after`, `:on_or_before`, `:at_least` and `:at_most`. It draws on an allowance, which other rules may draw on too, or is `:unlimited`.
- **A reason** for a rule that doesn't match gives the first condition that stood in the way. One for an `:account` condition holds only the use's own account: it's `:unlisted("eve")` for a `when` list, and `:excluded(:account(["cy"]))` for an `unless` list. A reason for an attribute still quotes all of its values, so don't list any that a customer shouldn't read.
- **An allowance** gives its `units` once, or in each period of so many `:days` or `:months`. It runs from its `first_day` through its `last_day`, if it has one. Its `sharing` is `:per_account`, `:everyone`, or `:per_group("family")` for uses that have the same value of that attribute. A use whose attribute is missing or empty names no group, and passes over that allowance's rules.
- **A lot** is one period's units for one holder. With a `Rollover`, what's unused lasts for further `periods` (`none` is for good), and `limit` is the most that each lot carries forward. The rest expires with its own period, before the lot's `last_day`. The oldest lot is spent first, and each portion lists the lots that it drew on.
- **Quantities** are whole numbers from 0 up, so count in your smallest unit. `Units.of(n)` checks a number from outside.

## Saving
A `Plan` and an `Entry` can be written as JSON. Save `find(id)` after each `record` or `reverse`, in place of any earlier copy with that id, or save all of `history()`. Read them with `json.decode_strict`, so that a misspelled field isn't skipped. An entry keeps a use's portions, but not the reasons that rules were passed over.

You can restore under a plan with other rules or more allowances, which is how to add a pack. A plan that changes a lot which has been drawn on is refused, even if it only moves the lot's last day. To replace an allowance, add a new one that starts at the next renewal, with a rule of its own, and end the old rule with `:on_or_before`. The new allowance starts full, and takes over neither what was spent nor what would have rolled over.

A ledger is a plain value in memory, so tasks that share one have to take turns. In [bench/main.stet](bench/main.stet), a million uses over 10,000 accounts are recorded in about 2.5 s, and the peak is 1.8 GB with a second ledger being restored.

There's no limit on lots, and a use or a balance may look at each one that hasn't expired. With ten years of daily lots that never lapse, a use averages 0.15 ms. A far-off date costs much more, since by the year 9999 there are 2.9 million such lots. A balance then takes about 0.3 s and 0.8 GB, and a use that's large enough to draw on them all takes 1 to 2.5 s and 1.8 GB. So check a date that someone has typed.

## What's proved
These hold for every plan and every series of calls. Across a restore, they rely on your having saved every change.

**Covering a use** ([core/order.stet](core/order.stet))
- The rules take their turns in order. Each one that matches takes all that it can of what's still wanted, from what the use's own holder has left. An indivisible use goes whole to the first that has enough.
- A divisible use never reaches a later rule while an earlier one that matches has a unit left for it. No lot is drawn on while an older one of that allowance has a unit left for it.
- The portions add up exactly to the quantity. An indivisible use has one portion, or none if its quantity is 0.
- Each rule that was tried and took nothing is listed, in order, with a reason that's true.
- A reason that comes from a condition on accounts holds only the use's own account, in a recording, a preview or a refusal. Its text is only tested.
- A use with a new id is refused just when the rules can't cover it, so never if an unlimited rule matches it. The refusal has the exact shortfall, and true reasons.

**Allowances** ([core/lots.stet](core/lots.stet), [core/limits.stet](core/limits.stet))
- A use draws only on its own holder's lots, and only from the start of their period until they lapse or the allowance ends. That includes short months, leap days and the end of the calendar.
- Recording a use takes a group's units only if the use names that group, so never if its attribute is missing or empty.
- An allowance has one lot for each holder and period. That holder's uses never take more than its units, or more than its rollover limit after its own period.
- What's gone from a lot is exactly what the uses that still stand took from it.
- A balance lists just the lots that have units left on its date, oldest first, with what a use could take from each and in all. It's refused just for an unknown allowance or the wrong holder, and says which. A holder is wrong if it's of another kind, or is the empty group.
- A balance's expiry dates come true: if nothing more is recorded or reversed, what it says will last until a later day is just what those lots have then.

**The ledger** ([core/ledger.stet](core/ledger.stet), [core/laws.stet](core/laws.stet))
- A plan is kept as it was written, and is refused just for the faults that NOTES.md lists.
- A reversal gives each lot back just what the use took from it. A use can be reversed once, and no id is recorded twice. A refused reversal says truly whether the use is unknown or was already reversed.
- Recording gives the answer or the refusal that was previewed. A call that's refused changes nothing.
- A restored ledger has exactly the entries that it was given, in their order, and all of the rules on allowances above hold for it under its new plan.
- Under a valid plan, entries are refused just if an id is repeated, portions don't add up, the plan doesn't give a use the very lot that it drew on, or a lot would be overdrawn. So a ledger's own entries can be restored under its own plan in any order, and leave every lot as it was. For a saved use whose attribute is empty, the empty group's lots count as its own.
- No call panics, unless memory runs out.

## What's only tested
- What each condition means. The proofs take the code's word for whether a condition is met.
- Which failure is reported, and the name in it, when a plan or a restore is refused. When they're refused is proved.
- The wording of messages, and writing and reading JSON.

Recording, reversing and balances are also compared with a slow model on random plans, with late uses, as a check on the claims themselves.

## What's checked at run time
`Ledger.new` checks its plan, and `Ledger.restore` checks every entry. Restoring doesn't compare portions with the rules, which may have changed, so the rules on covering a use are proved only as it's recorded. Nor can it tell that an entry is missing, or is an old copy. A missing entry's units can be spent again, and a use whose reversal wasn't saved can be reversed again, so save every change.
