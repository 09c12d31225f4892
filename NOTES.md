# Notes

## Open questions about the spec
- **What if the rules can't cover all of a use?** Its portions have to add up to its quantity, so the whole use is refused, with the shortfall and the reasons. A plan that ends in an unlimited rule never refuses one.
- **Shared by whom?** Both readings work: several rules may point to one allowance, and an allowance may belong to each account, to each group or to everyone.
- **What does a limit on rollover limit?** What each period carries forward, and not the total that has been saved up. The two are the same when units roll over for one period.
- **Does a reversal move later uses into the room that it frees?** No. An answer that was given never changes.

## Rules that always hold
1. The portions of a use add up exactly to its quantity.
2. No allowance goes below zero, and no more rolls over than the plan allows.
3. A use falls under the first matching rules that have units left, and an indivisible use falls under just one.
4. Units are never spent before their period begins or after they expire.
5. A reversal returns exactly the units that the use took, to where they came from, with their original expiry.
6. No use is counted twice or given back twice.
7. A preview says what recording would do. Neither a preview nor a refusal changes anything.
