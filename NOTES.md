# Notes

## Open questions
None.

## Rules that always hold
1. The portions of a use add up exactly to its quantity.
2. No allowance goes below zero, no more rolls over than the plan allows, and a use spends only its own holder's units.
3. A use falls under the first matching rules that have units left, and an indivisible use falls under just one. Each reason for passing over a rule is true.
4. Units are never spent before their period begins or after they expire, and they expire when a balance says that they will, unless their subscription is then cancelled or extended.
5. A reversal returns exactly the units that the use took, to where they came from, with their original expiry. That moves only as the rest of their lot's does, when their subscription is cancelled or extended.
6. No use is counted twice or given back twice.
7. A preview says what recording would do. Neither a preview nor a refusal changes anything.
8. A restored ledger has just the entries and subscriptions that it was given, and only lots that its plan and those subscriptions grant, so a changed plan can't free units that were spent.
9. A saved ledger that an earlier version could restore can still be restored, with the same entries and balances.
10. A use that names no group never takes any group's units when it's recorded.
11. A condition on accounts never reveals another account, in a reason's value or in its text.
12. An answer that was given never changes, whether after a reversal, a late use, a subscription, a cancellation or an extension.
13. An unreversed use has units from a subscription only if it's that holder's use, dated within the subscription's days.
14. Cancelling never frees spent units, and rejoining a renewing allowance never gives a holder fresh units within a period already given.
15. A ledger's own subscriptions and entries always restore under its plan, with the same balances.
16. Extending never frees spent units, and changes no entry and no other subscription.
17. Cancelling, and then at once extending to the old last day (or to none, if it had none), always succeeds and leaves every balance as it was.
18. A changed plan never moves the expiry of a lot that a use drew on, however its subscription is cancelled or extended. Only entries that were saved without their lots' lifetimes are left out.

## Other rules that a user would notice
- A use that the rules can't cover in full is refused whole, with the shortfall and the reasons.
- An allowance can be shared in two ways: several rules may draw on it, and it may belong to each group or to everyone.
- A rollover limit is on what each period carries forward, and not on the total that has been saved up.
- There's no limit on the number of lots.
- Uses are covered in the order that they're recorded. One that arrives late draws on the lots of its own date, less whatever later uses have already taken from them.
- A balance for a past date also counts the uses that came after that date.
- A use of 0 units is recorded with no portions, even if it's indivisible or no rule matches it.
- An indivisible use may draw on several lots of its rule's allowance. If it's refused, its shortfall is its whole quantity.
- A reversal is of a whole use, and its id stays taken. To correct a use, reverse it and record another.
- Reversed units roll over as if they'd never been used, within the same limit. If their lot has expired, only a late use can take them.
- A balance doesn't look at the rules, so it counts units that no rule would let a use take.
- Unless an allowance is by subscription, periods are counted from its first day, for every holder alike, and none is prorated. So an account that's first seen in March has whatever rolled over from February.
- Monthly periods that begin on a day which a month lacks begin on that month's last day, and then go back to their own day.
- An allowance's last day also ends what had rolled over.
- Text is compared exactly. A condition with an empty list is never met, and nor is one on an attribute that the use lacks.
- A list's repeated items count toward the ten that a reason may quote. A use whose value is empty has that attribute, so it's told that its value isn't on a long list.
- `:at_least` and `:at_most` look at the whole use, and not at what earlier rules left of it.
- Only the empty text is a blank group. Nothing is trimmed, so one space names a group. A condition may match an empty value, an empty account is an account, and an entry keeps its use as it was given.
- A balance for the empty group is refused as the wrong holder.
- Saved entries that drew on the empty group restore as they are, and can be reversed. They're refused if they overdraw it.
- A rule that takes part of a use has a portion, and isn't listed as passed over.
- A plan is refused if two rules or two allowances have one name, a rule's allowance is missing, or an allowance ends before it starts.
- Restoring refuses a plan that changes a lot which was drawn on, even by a use that was reversed. That includes moving the day on which the plan itself ends the lot, sooner or later. A subscription's own last day, past or present, makes no difference, even if it's over, since it could be extended.
- Restoring never adds a lifetime to a draw that was saved without one. Such a draw's lot may have any last day that cancelling or extending could have left: from the use's date until the plan ends that lot.
- When an allowance by subscription is replaced as README.md says, a subscriber who has already drawn on it on or after the day of their move is moved instead at the first renewal after those uses.
- Saving every change is the caller's job. Restoring needn't notice a lost or outdated entry or subscription.
- A subscription's last day may be after its allowance's. It's kept as given, and the units end with the allowance.
- A void subscription is still found and listed, with the last day that voided it. It can be cancelled again to that day or an earlier one.
- Subscriptions are listed in the order that they were made or restored.
- A holder whose subscription runs on a use's date, but has nothing left or was prorated to 0, is told that the allowance is used up.
- An extension that would overlap the holder's other subscription to the same renewing allowance is refused. The caller has to void the other one first.
- A new or extended subscription that would overlap several others is refused with the id of the one that starts first.
