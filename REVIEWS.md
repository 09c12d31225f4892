# Reviews

## 2027-01-07, at 63de351
I read the code and its claims, and tried the package from a separate program that added it with `stet add`. That covered restoring through JSON under the same, longer and shorter plans, old copies of entries and subscriptions, cancelling, extending and rejoining, the edges of date and quantity conditions, the largest units and intervals, the years 0 and 9999, odd text, and bad JSON. I also ran the three demos, and timed many packs for one holder, and 100,000 subscribers with a million uses (3.4 s, and 5 s more to restore them through JSON). I found one bug.

### Bug: after an extension, restoring accepts a plan that cuts short a lot which was drawn on
Dates are in 2027. The allowance is a pack of 50 units for each account, from 01-01 with no last day, by subscription on own dates.

1. Subscribe ann as k1 from 03-01, with no last day, and cancel it with the last day 03-31.
2. Record her use of 20 on 03-10.
3. Extend k1 with no last day. Her balance on 05-01 is 30, which never expire.
4. Restore `history()` and `subscriptions()` under the same plan, but with the allowance ending on 04-30.

**Right answer:** it's refused with `:unknown_lot`, as it is if k1 was never cancelled. README.md, under Saving, says that a plan which changes a lot that has been drawn on "is refused, even if it only moves the lot's last day", and excepts only a plan that makes the lot last longer. An extended subscription is also meant to run as though it had always had its new last day.

**What it did:** it restored with no warning, and her balance on 05-01 was 0. The same happens if k1 had the last day 03-31 from the start, and was then extended.

Rollover can be cut in the same way. Take 100 a month on own dates, rolling over for 3 periods with a limit of 30. Ann subscribes from 01-01 to 01-31, uses 60 on 01-10, and is extended with no last day. A plan with 1 period of rollover is accepted, and her balance on 03-01 falls from 160 to 130. If she'd had no last day from the start, it's refused.

No spent units are freed, and it takes a changed plan. NOTES.md's line on restoring is loose enough to allow this, but its open question asks the owner only about lots that last longer.

### For the owner to decide
README.md or NOTES.md names each of these, so none is counted as a bug. I saw each one.

- **A longer plan brings expired units back.** With the monthly plan above and no last day, restoring with rollover for good took ann's balance on 12-01 from 190 to 430. This is an open question in NOTES.md.
- **A cancellation can't be undone once the customer has rejoined and used the new subscription.** Extending the old one with no last day is refused as overlapping, and voiding the new one is refused until its uses are reversed. The old one can still be extended to the end of the period before the new one starts. The overlap is an open question in NOTES.md.
- **A changed plan isn't checked against lots that nobody has drawn on.** With no entries, restoring with 5 units in place of 100 took a subscriber's balance from 100 to 5.
- **The oldest pack is spent first, even if a newer one expires sooner.** With a pack of 50 for good and a newer one of 50 for a week, a use of 50 in that week emptied the first. After the week the customer had 0, and could have had 50. The ticket on subscriptions asked for this order.
- **A reason quotes all of an attribute's values.** A rule on the attribute "email" told ann "it only applies if email is bob@x or cy@x". You settled this earlier.
- **A missed save goes unnoticed.** A lost entry freed its 60 units, a use whose reversal wasn't saved was reversed again, and a subscription whose cancellation wasn't saved gave another 100. You settled this earlier.
- **Lots and packs have no limit.** With daily lots that never lapse, one large use dated 9999-12-31 took 3.3 s. With 10,000 used-up packs for one holder, each use took 0.9 ms. Subscribing one holder to 100,000 packs, in the reverse of the order that they're spent, took 13 s.
