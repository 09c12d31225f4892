# Notes

## Open questions
None.

## Rules that always hold
1. The portions of a use add up exactly to its quantity.
2. A use falls under the first matching rules that have units left, and an indivisible use falls under just one.
3. Each reason for passing over a rule is true. One from a condition on accounts never reveals another account, in its value or in its text.
4. No allowance goes below zero, and no more rolls over than the plan allows.
5. A use spends only its own holder's units, so recording one that names no group takes no group's. An unreversed use has units from a subscription only if it's dated within that subscription's days.
6. Units are never spent before their period begins or after they expire. They expire when a balance says that they will, even if they were given back, unless their subscription is then cancelled or extended. A changed plan never moves the expiry of a lot that a use drew on, however its subscription is cancelled or extended, unless that use was saved without its lots' lifetimes.
7. A reversal returns exactly the units that the use took, to where they came from, with their original expiry. No use is counted twice or given back twice.
8. Nothing else frees spent units: not cancelling, not extending and not a changed plan. Rejoining a renewing allowance never gives a holder fresh units within a period already given.
9. A preview says what recording would do. Neither a preview nor a refusal changes anything.
10. An answer that was given never changes, whether after a reversal, a late use, a subscription, a cancellation or an extension. Extending changes no entry and no other subscription.
11. Cancelling, and then at once extending to the old last day (or to none, if it had none), always succeeds and leaves every balance as it was.
12. A ledger's own save always restores under its plan, with the same balances, and so does any save that an earlier version could restore. A restored ledger has just the entries and subscriptions that it was given, and only lots that its plan and those subscriptions give.

## Other rules that a user would notice
SPEC.md, README.md and the pages in docs/ give the rest.

- Uses are covered in the order that they're recorded. One that arrives late draws on the lots of its own date, less whatever later uses have already taken from them.
- A use of 0 units is recorded with no portions, even if it's indivisible or no rule matches it.
- An indivisible use may draw on several lots of its rule's allowance. If it's refused, its shortfall is its whole quantity.
- A rule that takes part of a use has a portion, and isn't listed as passed over.
- `:at_least` and `:at_most` look at the whole use, and not at what earlier rules left of it.
- Text is compared exactly, and nothing is trimmed, so one space names a group. An empty account or value counts like any other, except that it names no group. So a use whose value is empty is told that it isn't on a long list, and not that the attribute is missing.
- A condition with an empty list is never met, and nor is one on an attribute that the use lacks.
- A reversal is of a whole use, and its id stays taken. To correct a use, reverse it and record another.
- Reversed units roll over as if they'd never been used, within the same limit. If their lot has expired, only a late use can take them.
- A balance counts every use, even those after its date. It doesn't look at the rules, so it includes units that no rule would let a use take.
- Unless an allowance is by subscription, periods are counted from its first day, for every holder alike, and none is prorated. So an account that's first seen in March has whatever rolled over from February.
- Monthly periods that begin on a day which a month lacks begin on that month's last day, and then go back to their own day.
- A subscription's last day may be after its allowance's. It's kept as given, and the units end with the allowance.
- A void subscription is still found and listed, with the last day that voided it. It can be cancelled again to that day or an earlier one.
- A holder whose subscription runs on a use's date, but has nothing left or was prorated to 0, is told that the allowance is used up.
- A new or extended subscription that would overlap several others is refused with the id of the one that starts first.
