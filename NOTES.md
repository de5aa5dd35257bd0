# Notes

## Open questions
- **Should results be rounded before they're compared?** Pharmacopoeias often round to the limit's
  last place. SPEC.md says "exact decimals", so nothing is rounded: 94.96 misses a minimum of 95.0.
- **What if the laboratory gives two values for one sample?** The first stands, the second is kept
  beside it, and the batch can't pass from then on.

## Rules that must always hold
1. **A batch with a missing required result never passes.**
2. **A batch passes only if every test meets all the limits of a stage that it was allowed to reach.**
3. **A bad result can't be tested away.** A later stage counts every earlier measurement, and no
   second reply, second call or restart replaces one.
4. **Limits are compared in exact decimals.** Nothing is rounded on the way to a verdict.
5. **The order of the laboratory's replies never changes the verdict.**
6. **More samples are asked for only where the team's rules permit it.**
