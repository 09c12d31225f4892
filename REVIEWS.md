# Reviews

## 2027-01-07, at 63de351
I read the code and its claims, and tried the package from a separate program that added it with `stet add`. That covered restoring through JSON under the same, longer and shorter plans, old copies of entries and subscriptions, cancelling, extending and rejoining, the edges of date and quantity conditions, the largest units and intervals, the years 0 and 9999, odd text, and bad JSON. I also ran the three demos, and timed many packs for one holder, and 100,000 subscribers with a million uses (3.4 s, and 5 s more to restore them through JSON). I found one bug.

### Bug: after an extension, restoring accepts a plan that cuts short a lot which was drawn on
Dates are in 2027. The allowance is a pack of 50 units for each account, from 01-01 with no last day, by subscription on own dates.

1. Subscribe ann as k1 from 03-01, with no last day, and cancel it with the last day 03-31.
2. Record her use of 20 on 03-10.
3. Extend k1 with no last day. Her balance on 05-01 is 30, which never expire.
4. Restore `history()` and `subscriptions()` under the same plan, but with the allowance ending on 04-30.

**Right answer:** it's refused with `:unknown_lot`, as it is if k1 was never cancelled. README.md, under Saving, says that a plan which changes a lot that has been drawn on "is refused, even if it only moves the lot's last day", and excepts only a plan that makes the lot last longer. An extended subscription is also meant to run as though it had always had its new last day.

**What it did:** it restored with no warning, and her balance on 05-01 was 0. The same happens if k1 had the last day 03-31 from the start, and was then extended.

Rollover can be cut in the same way. Take 100 a month on own dates, rolling over for 3 periods with a limit of 30. Ann subscribes from 01-01 to 01-31, uses 60 on 01-10, and is extended with no last day. A plan with 1 period of rollover is accepted, and her balance on 03-01 falls from 160 to 130. If she'd had no last day from the start, it's refused.

No spent units are freed, and it takes a changed plan. NOTES.md's line on restoring is loose enough to allow this, but its open question asks the owner only about lots that last longer.

### For the owner to decide
README.md or NOTES.md names each of these, so none is counted as a bug. I saw each one.

- **A longer plan brings expired units back.** With the monthly plan above and no last day, restoring with rollover for good took ann's balance on 12-01 from 190 to 430. This is an open question in NOTES.md.
- **A cancellation can't be undone once the customer has rejoined and used the new subscription.** Extending the old one with no last day is refused as overlapping, and voiding the new one is refused until its uses are reversed. The old one can still be extended to the end of the period before the new one starts. The overlap is an open question in NOTES.md.
- **A changed plan isn't checked against lots that nobody has drawn on.** With no entries, restoring with 5 units in place of 100 took a subscriber's balance from 100 to 5.
- **The oldest pack is spent first, even if a newer one expires sooner.** With a pack of 50 for good and a newer one of 50 for a week, a use of 50 in that week emptied the first. After the week the customer had 0, and could have had 50. The ticket on subscriptions asked for this order.
- **A reason quotes all of an attribute's values.** A rule on the attribute "email" told ann "it only applies if email is bob@x or cy@x". You settled this earlier.
- **A missed save goes unnoticed.** A lost entry freed its 60 units, a use whose reversal wasn't saved was reversed again, and a subscription whose cancellation wasn't saved gave another 100. You settled this earlier.
- **Lots and packs have no limit.** With daily lots that never lapse, one large use dated 9999-12-31 took 3.3 s. With 10,000 used-up packs for one holder, each use took 0.9 ms. Subscribing one holder to 100,000 packs, in the reverse of the order that they're spent, took 13 s.

## 2027-01-08, at e338333
I found no new bug. The one above is still there. I read the code and the earlier tickets, and tried these from separate programs:

- **A model of my own,** in Python, on 5,000 random plans and 542,000 calls. It had spans of up to 900 days, quarterly and yearly periods, dates around 1582, 1970, 2000 and 2100, empty ids, and restores through JSON in reverse order between calls. Every portion, draw, balance, expiry and message agreed.
- **Ledgers saved by five earlier versions** (1b1779c, 9e13f24, d81e4c2, ec3db9c and 3d9f4fb), 1,000 from each. All restored with the same entries, subscriptions and totals, even those that drew on the empty group.
- **35 plans written by hand in JSON,** with such slips as two conditions in one object, or a misspelled field inside a rollover. Each was refused or read as it was meant. A history of 3 million uses, 1.3 GB as one text, also read back and restored.
- **The other calls' times,** with 100,000 subscribers and a million uses. A million previews, repeated ids or reversals took under 1 s each.
- **README.md's advice** on replacing an allowance and on changing plan, which gave the first two points below.

### For the owner to decide
In each of these the calls answer as the tickets and NOTES.md say, so none is counted as a bug. I saw each one. Dates are in 2027, and each plan's last rule is "billed".

- **README.md's way to replace an allowance gets subscribers billed.** Under Saving, it says to add a new allowance and end the old rule, and that "the new allowance starts full". That doesn't hold for one by subscription, and nothing there says to subscribe everyone again. Ann had 100 a month from 01-15. I added a copy of that allowance from 03-01, and ended the old rule on 02-28. Her use of 60 on 03-05 was all billed, on own dates and prorated alike.
  - On own dates there's also no one "next renewal" to start from. When I did subscribe her from 03-01, she got 100 on 02-20 and 100 more on 03-05, both within her period of 02-15 to 03-14.
  - Replacing a pack in that way strands what was bought. Her pack from 02-27 showed 50 units for good on 03-05, and her use of 20 that day was billed.
- **README.md's way to change plan safely is slow on a large ledger.** It says to try both calls on a copy first. With 100,000 subscribers and a million uses, 100 changes with a copy for each took 52 s, and under 1 ms without. README.md doesn't give that cost. No copy is needed now: when the new subscription was refused, extending the old one put the balance back.
- **A long list in a condition slows every use that it passes over.** A million uses took 0.5 s when a rule listed 2 values of an attribute, and 36 s when it listed 5,000. With 5,000 kinds they took 31 s, and with 5,000 accounts, 6 s. README.md doesn't give this cost either.
- **A late use can be billed for units that the customer had.** With 100 a month and a rollover limit of 30, uses of 100 on 01-31 and 30 on 02-01 were both covered. Recorded the other way round, 30 were billed, while February's 100 were untouched. You settled this earlier.
- **An `unless` on an attribute lets through a use that lacks it.** With "unless zone is abroad", a use with no zone drew on the allowance, and so did one whose zone was "Abroad".
- **A subscription that's over can still stop you from ending its allowance.** Ann used 20 of a pack on 03-10, and it was then cancelled with the last day 03-31. Restoring with the allowance ending on 12-31 was refused with `:unknown_lot`, though none of her balances would change. It was accepted if the cancellation had been entered before the use.
