# Proofs and tests
[README.md](../README.md) explains the words that this page uses, and gives the main points.

## What's proved
These hold for every plan and every series of calls. Across a restore, they rely on your having saved every change. Restoring under a changed plan can change lots that nobody has drawn on, and so balances and when units expire. [Saving](reference.md#saving) gives the limits.

**Covering a use** ([core/order.stet](../core/order.stet))
- The rules take their turns in order. Each one that matches takes all that it can of what's still wanted, from what the use's own holder has left. An indivisible use goes whole to the first that has enough.
- A divisible use never reaches a later rule while an earlier one that matches has a unit left for it. No lot is drawn on while an older one of that allowance has a unit left for it.
- The portions add up exactly to the quantity. An indivisible use has one portion, or none if its quantity is 0.
- Each rule that was tried and took nothing is listed, in order, with a reason that's true.
- A reason that comes from a condition on accounts holds only the use's own account, in a recording, a preview or a refusal. Its text is only tested.
- A reason that comes from a list of more than ten kinds or values holds none but the use's own. Its text too is only tested.
- A use with a new id is refused just when the rules can't cover it, so never if an unlimited rule matches it. The refusal has the exact shortfall, and true reasons.

**Allowances** ([core/lots.stet](../core/lots.stet), [core/balances.stet](../core/balances.stet), [core/limits.stet](../core/limits.stet))
- A use draws only on its own holder's lots, and only from the start of their period until they lapse or the allowance ends. That includes short months, leap days and the end of the calendar.
- Recording a use takes a group's units only if the use names that group, so never if its attribute is missing or empty.
- An allowance has one lot for each holder and period, or for each subscription and period. That holder's uses never take more than its units, even if they're prorated, or more than its rollover limit after its own period.
- What's gone from a lot is exactly what the uses that still stand took from it.
- A balance lists just the lots that have units left on its date, oldest first, with what a use could take from each and in all. It's refused just for an unknown allowance or the wrong holder, and says which. A holder is wrong if it's of another kind, or is the empty group.
- A balance's expiry dates come true: on any later day, its lots have just the units that it said would last until then. That's if the plan stays the same, and nothing more is recorded, reversed, cancelled or extended.

**Subscriptions** ([core/ledger.stet](../core/ledger.stet), [core/entitlements.stet](../core/entitlements.stet), [core/limits.stet](../core/limits.stet), [core/laws.stet](../core/laws.stet))
- An unreversed use has units from a subscription only if it's that holder's use, dated within the subscription's days. An allowance by subscription gives no other lots.
- A prorated first lot has exactly its share of the units, rounded down. Every other lot is full.
- Subscribing, cancelling and extending are refused just for the faults that [the reference](reference.md#subscriptions) lists, and give the first one. The check that a new subscription doesn't end before it starts is only tested. A refused cancellation lists just the uses in its way, in the ledger's order.
- None of them changes an entry, another subscription or what's been spent. Cancelling and extending change just a subscription's last day, and it keeps its place in the list. The limits on a lot count its uses from before and after either call together, so neither frees spent units.
- Cancelling, and then at once extending to the old last day or to none if it had none, always succeeds. It leaves the whole ledger as it was, and so every balance.
- Neither rejoining a renewing allowance nor extending gives a holder fresh units within a period that another of their subscriptions gives. A void subscription gives no period.

**The ledger** ([core/ledger.stet](../core/ledger.stet), [core/laws.stet](../core/laws.stet))
- A plan is kept as it was written, and is refused just for the faults that [the reference](reference.md#calls) lists.
- A reversal gives each lot back just what the use took from it. A use can be reversed once, and no id is recorded twice. A refused reversal says truly whether the use is unknown or was already reversed.
- Recording gives the answer or the refusal that was previewed. A call that's refused changes nothing.
- No call panics, unless memory runs out.

**Restoring** ([core/ledger.stet](../core/ledger.stet), [core/audit.stet](../core/audit.stet), [core/laws.stet](../core/laws.stet))
- A ledger's own entries and subscriptions can be restored under its own plan, each in any order. They leave every lot, and every balance's total, as it was.
- A restored ledger has exactly the entries and subscriptions that it was given, in their order, and all of the rules on allowances above hold for it under its new plan.
- Under a valid plan, saved subscriptions are refused just as new ones would be, except that they may be void.
- Entries are then refused just for a repeated id, portions that don't add up, a lot that the plan and the subscriptions don't give to that use or give another lifetime, an unreversed use after its subscription's last day, or an overdrawn lot. A saved use with an empty group may have drawn on the empty group's lots.
- A plan that changes a lot which was drawn on is refused. Once a use is recorded, no plan that it's restored under moves the day on which its lots expire, however their subscriptions are cancelled or extended. That leaves out entries from an earlier version, as [Saving](reference.md#saving) says.

## What's only tested
- What each condition means. The proofs take the word of `Condition.is_met_by` for that, and show that the indexed lists agree with it.
- Which failure is reported, and the name in it, when a plan or a restore is refused. When they're refused is proved.
- Which subscription a refusal names, if several overlap. That it's one of them is proved.
- [The recipes](recipes.md) for changing a customer's plan and replacing an allowance.
- The wording of messages, and writing and reading JSON.

Recording, reversing, subscribing, cancelling, extending, restoring and balances are also compared with a slow model on random plans, with late uses, as a check on the claims themselves.

## What's checked at run time
`Ledger.new` checks its plan, and `Ledger.restore` checks every subscription and entry. Restoring doesn't compare portions with the rules, which may have changed, so the rules on covering a use are proved only as it's recorded. Nor can it always tell that an entry or a subscription is missing, or is an old copy. A missing entry's units can be spent again, a use whose reversal wasn't saved can be reversed again, and a subscription whose cancellation wasn't saved runs on. One whose extension wasn't saved ends early, and restoring is refused if an unreversed use drew on it after that. So save every change.
