# Reference
[README.md](../README.md) explains the words that this page uses, such as lot, holder and entry.

## Calls
| Call | What it does |
|-|-|
| `Ledger.new(plan)` | Checks a plan, and starts with nothing spent. It fails with a `PlanError` if two rules or two allowances have one name, a rule's allowance is missing, or an allowance ends before it starts. |
| `record(use)` | Spends the units. It returns each rule's `portions`, and the rules that were `passed_over`, each with its reason. If the rules can't cover all of the use, it's refused whole with `Uncovered`, which has the shortfall and the reasons. It fails with `AlreadyRecorded` if its id is taken. |
| `preview(use)` | Gives the same answer, and spends nothing. To preview a series, record it in a copy of the ledger. Copying takes time and memory in step with the ledger's size: about 0.5 s and 1.2 GB with a million uses. |
| `reverse(id)` | Gives all of a use's units back, with their original expiry. |
| `balance(allowance, holder, date)` | Says what's left in each lot, and in its `expiries`, when those units expire. It's refused for an unknown allowance, another kind of holder or the empty group. |
| `find(id)`, `history()` | Return one entry, or all of them. An entry keeps its use as it was given. |
| `subscribe(subscription)` | Gives a holder an allowance that's by subscription. It fails with a `SubscriptionError`. |
| `cancel(id, last_day)` | Gives a subscription a last day. It fails with a `CancellationError`. |
| `extend(id, last_day)` | Gives a subscription a later last day, or with `none`, no last day. It fails with an `ExtensionError`. |
| `find_subscription(id)`, `subscriptions()` | Return one subscription, or all of them in the order that they were made or restored. |
| `Ledger.restore(plan, entries, subscriptions)` | Checks what was saved, and rebuilds the ledger from it. Leave out `subscriptions` if there are none. |

## Plans
- **A rule** matches a use that meets all of its `when` conditions and none of its `unless`. They are `:kind`, `:account`, `:attribute`, `:weekday`, `:on_or_after`, `:on_or_before`, `:at_least` and `:at_most`. It draws on an allowance, which other rules may draw on too, or is `:unlimited`.
- **A reason** for a rule that doesn't match gives the first condition that stood in the way. One for an `:account` condition holds only the use's own account: it's `:unlisted("eve")` for a `when` list, and `:excluded(:account(["cy"]))` for an `unless` list. A list of up to ten kinds or values is quoted whole, so don't list any that a customer shouldn't read. With more than ten as written, counting repeats, the reason holds only the use's own: it's `:unlisted_kind("text")`, `:unlisted_value("zone", "mars")` or `:no_attribute("zone")` for a `when` list, and an `unless` list is cut down as for accounts.
- **An allowance** gives its `units` once, or in each period of so many `:days` or `:months`. It runs from its `first_day` through its `last_day`, if it has one, which also ends what had rolled over. Its `sharing` is `:per_account`, `:everyone`, or `:per_group("family")` for uses that have the same value of that attribute. A use whose attribute is missing or empty names no group, and passes over that allowance's rules.
- **A lot** is one period's units for one holder. With a `Rollover`, what's unused lasts for further `periods` (`none` is for good), and `limit` is the most that each lot carries forward. The rest expires with its own period, before the lot's `last_day`. The oldest lot is spent first, and each portion lists the lots that it drew on.
- **Quantities** are whole numbers from 0 up, so count in your smallest unit. `Units.of(n)` checks a number from outside.

## Subscriptions
An allowance with `by_subscription` gives units only through subscriptions. Each has its own lots, which name it. With `:own_dates`, periods are counted from the subscription's first day. With `:prorated`, they're the allowance's, and the first lot has a share of the units for the days that remain, rounded down. If the holder has no subscription on a use's date, the rule is passed over with `:no_subscription`.

- **Subscribing** may be from a past date, and changes no earlier answer. It's refused for the first of these: a taken id, an allowance that's unknown or isn't by subscription, the wrong holder, a first day outside the allowance's days or after the subscription's last, or an overlap. A holder's subscriptions to one renewing allowance can't overlap, and each counts until the end of the period that holds its last day.
- **A pack** is an allowance by subscription that doesn't renew. Each subscription gives one full lot, and they may overlap. The one with the earliest first day is spent first, and ties go by id, in text order.
- **Cancelling** ends all of a subscription's units after its last day, even those that rolled over or are given back. The last period isn't prorated. Balances show the earlier expiry, and entries keep the lots that they were given. It's refused for an unknown id, or a day after the present last day. If unreversed uses drew on the subscription after that day, it fails with `:used_later` and their ids. A day before the first voids the subscription, and its id stays taken.
- **Extending** makes a subscription run as though it had always had its new last day. Unspent units can be used again, and balances show the later expiry, even for units that are given back. A pack gets no more units, a void subscription comes back once its last day reaches its first, and the allowance's last day still ends everything. A use that was billed meanwhile stays billed. Asking for the present last day changes nothing.
- **An extension is refused** for the first of these: an unknown id, a day before the present last day (`:ends_later`), any day if there's no last day (`:never_ends`), or an overlap, as for subscribing (`:overlaps`). So if the holder has rejoined the same renewing allowance, the old subscription can't take in a period that reaches the new one until that's voided.

[The recipes](recipes.md) show how to change a customer's plan, and how to undo a cancellation.

## Saving
A `Plan`, an `Entry` and a `Subscription` can be written as JSON. Save `find(id)` after each `record` or `reverse`, and `find_subscription(id)` after each `subscribe`, `cancel` or `extend`, in place of any earlier copy with that id. Or save all of `history()` and `subscriptions()`. Read them with `json.decode_strict`, so that a misspelled field isn't skipped. An entry keeps a use's portions, but not the reasons that rules were passed over. Saving every change is your job, since [restoring can't always tell](proofs.md#whats-checked-at-run-time) that one was lost.

You can restore under a plan with other rules or more allowances, which is how to add a kind of pack. A plan that changes a lot which has been drawn on is refused, even if that use was reversed, and even if it only moves the day on which the plan ends that lot, sooner or later. A subscription's own last day, past or present, makes no difference, even if it's over, since it could be extended. For this, each draw on a subscription's lot has a `lifetime`, so save that too if you store entries field by field. The check has two limits:

- **Lots that nobody has drawn on follow a changed plan unchecked, even packs that were bought.** Fewer units or an earlier last day takes them from their holders with no warning. So [replace an allowance](recipes.md#replacing-an-allowance), and don't change it.
- **Entries that an earlier version recorded have no `lifetime`,** and don't gain one by being saved again. For them, the plan only has to let a subscription's lot last as long as the entry says, which may be until any day from the use's date on. So until a new use draws on that lot, a plan is accepted that makes it last longer, or takes away days that an extension added.

An earlier version let a use draw on the empty group. Such entries restore and can be reversed, unless they overdraw it.

## Time and memory
A ledger is a plain value in memory, so tasks that share one have to take turns. In [bench/main.stet](../bench/main.stet), a million uses over 10,000 accounts are recorded in about 2.5 s, and the peak is 1.9 GB with a second ledger being restored.

In [bench/subscribers.stet](../bench/subscribers.stet), 100,000 holders subscribe in 0.1 s, record a million uses in 3 to 4 s and cancel in 0.2 s. Extending them all takes about as long as subscribing, and changing all of their plans, each after one refusal, takes under 0.2 s. Its peak is 3.6 GB, again with a second ledger being restored. These calls never look at another holder's subscriptions, but may look at all of their own holder's, even those that are over or used up. With 1,000 packs for one holder, a use averages 0.05 ms, and with 100,000 that each last a day, 0.7 ms.

A plan's lists are indexed when a ledger is made or restored. In [bench/lists.stet](../bench/lists.stet), a use takes as long with 5,000 kinds, accounts or values as with 2.

There's no limit on lots, and a use or a balance may look at each one that hasn't expired. With ten years of daily lots that never lapse, a use averages 0.15 ms. A far-off date costs much more, since by the year 9999 there are 2.9 million such lots. A balance then takes about 0.5 s and 0.8 GB, and a use that's large enough to draw on them all takes 2 to 3 s and 2 GB. So check a date that someone has typed.
