# Notes

## Open questions
SPEC.md is silent on these. Each says what the program does today.

1. **If the two sides of a letting differ, is the smaller figure counted?** No. The letting is disputed as a whole, at the larger figure. That's also so if they differ only on whether it's a lease or a sharecrop.
2. **What of a landlord who can't be found?** A letting needs both sides, so the land stays unresolved until someone enters an account for that landlord.
3. **Which village does land count in?** The one where the parcel lies, wherever its cultivator lives.
4. **May an enumerator work in any village?** Yes. Lettings cross villages, so nobody is tied to one.

## What must always hold
1. A parcel's cultivated, idle and unresolved areas add up to its size, in whole square meters.
2. Each piece of land is counted once, under the household that works it.
3. Nobody is credited with passing on more than they received.
4. Land below a disputed letting stays unresolved, and the rest of the parcel is still counted.
5. All unresolved land is on the list of return visits, and the visit that could settle the most comes first.
6. The figures depend on what the households said, and not on who was interviewed first.
7. An account is saved whole or not at all, and nobody overwrites one that they haven't seen.
