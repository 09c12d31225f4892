# allowances
This Stet package works out who pays for metered use, such as the minutes of a phone plan. A plan might cover the first hundred minutes of each month, then draw on a shared pack, and then bill the rest. For each use, the package says how much fell under each rule, and why any earlier rule was passed over. It keeps track of renewals, rollover, expiry, sharing and subscriptions, and it can preview a use or reverse one.

It reads no clock and no files. You pass it the dates, and you store what it has recorded.

## The words that it uses
- A **use** is a quantity that an account consumed on a date, such as a call of 170 minutes. Quantities are whole numbers of your smallest unit.
- An **allowance** gives some units, either once or in every period, such as 100 a month.
- A **holder** is whoever has those units. That can be each account, each group of accounts, or everyone together.
- A **lot** is one period's units for one holder. The oldest lot is spent first.
- A **rule** says which uses it applies to, and either draws on an allowance or is unlimited. The part of a use that falls under one rule is a **portion**.
- A **plan** is a list of allowances and a list of rules, which are tried in order.
- A **subscription** gives one holder an allowance from a chosen day. Only the allowances that you mark as by subscription need one.
- A **ledger** holds a plan, its subscriptions, and an **entry** for each use that has been recorded.

## Recording a use
Make a program, and add this package to it:

```sh
stet new phone tool empty
cd phone
stet add PATH/TO/THIS/FOLDER my/allowances
```

Save this as src/main.stet, and then run `stet run`:

```stet
// Ann has 100 minutes a month. Then she draws on a pack that everyone shares, and then is billed.
import my/allowances { Allowance, Ledger, Plan, Renewal, Rollover, Rule, Use }
import time { Date }

fn main() {
  first_day = Date { year: 2027, month: 1, day: 1 }
  monthly = Renewal { interval: :months(1), rollover: Rollover { periods: 1, limit: 30 } }
  var ledger = Ledger.new(Plan {
    allowances: [
      Allowance { name: "minutes", units: 100, first_day, renewal: monthly },
      Allowance { name: "pack", units: 50, first_day, sharing: :everyone },
    ],
    rules: [
      Rule { name: "included", when: [:kind(["call"])], draws_on: :allowance("minutes") },
      Rule { name: "shared pack", draws_on: :allowance("pack") },
      Rule { name: "billed", draws_on: :unlimited },
    ],
  })

  use = Use { id: "call-1", account: "ann", date: first_day, kind: "call", quantity: 170 }
  coverage = ledger.record(use)
  Console.print(coverage.portions.map(portion => "{portion}").join(", "))
  _ = ledger.reverse("call-1")
}
```

That prints:

```text
100 under included, 50 under shared pack, 20 under billed
```

The call of 170 minutes took all of Ann's 100, emptied the pack, and spilled the last 20 onto the unlimited rule. Without that rule it would have been refused, and nothing would have been spent. The last line reverses the call, which gives its units back with their original expiry. [demo/main.stet](demo/main.stet) goes on to a use that can't be split, balances and saving.

A ledger lives in memory, so you have to save every change and restore the ledger when your program starts. Read [Saving](docs/reference.md#saving) before you do that, or before you change a plan that's in use.

## What's proved
Stet proves these for every plan and every series of calls. Across a restore, they rely on your having saved every change.

- The portions of a use add up exactly to its quantity, and a use that's marked indivisible is never split between rules.
- A use falls under the first matching rules that still have units for it, and each reason for passing over a rule is true.
- No allowance goes below zero. A use spends only its own holder's units, and only while they're valid on its date.
- A reversal gives each lot back just what the use took, and no use is recorded or reversed twice.
- A preview says what recording would do, and a call that's refused changes nothing.
- Cancelling or extending a subscription never frees units that were spent.
- A ledger's own entries and subscriptions restore under its plan, and leave every lot as it was.
- No call panics, unless memory runs out.

## What's only tested
Tests, and not proofs, check what each kind of condition means, the wording of messages, writing and reading JSON, and the recipes. They also check a few details of refusals, such as which fault is reported when a plan or a restore has several. Plans and saved data are checked when they're loaded, but restoring can't always tell that something is missing or out of date.

## Where to read more
- [The reference](docs/reference.md) describes each call, plans, subscriptions and saving, and says what they cost in time and memory.
- [The recipes](docs/recipes.md) show how to change a customer's plan, undo a cancellation and replace an allowance.
- [The list of proofs](docs/proofs.md) says exactly what's proved, what's only tested and what's checked at run time.
- [NOTES.md](NOTES.md) has the rules that must always hold, and the finer points, such as what happens to a use that arrives late.
