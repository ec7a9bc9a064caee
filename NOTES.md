# Notes

## What must always hold
These hold whatever is said, ruled or tolerated.
1. A parcel's cultivated, idle and unresolved areas add up to its size, in whole square meters.
2. Each piece of land is counted once, under the household that works it. A household that hasn't been interviewed is counted for none.
3. Nobody is credited with passing on more than they received.
4. Land below a disputed letting stays unresolved until a ruling stands on that letting, and the rest of the parcel is still counted. If every household has given a true account, and no ruling says otherwise, nothing is unresolved.
5. All unresolved land is on the list of return visits, and the visit that could settle the most comes first.
6. The figures depend only on the parcel's size, what the households said, the rulings that stand and the village's tolerance, and not on who was interviewed first.
7. A household's holding, a village's totals and a parcel's tracing count each household for the same land.
8. An account is saved whole or not at all, and nobody overwrites one that they haven't seen. No ruling or tolerance changes an account.
9. A request's rulings are saved all or none, and one that's replaced or withdrawn never stands again.
10. No ruling overrides an interview or a ruling that its supervisor hadn't seen, even an interview that reports no land, and even when requests race.
11. The tolerance never outweighs a standing ruling, and makes none lapse.
12. No request, alone or at the same moment as others, gives a village, a parcel or a household a code that's the same as another's where it has to be unique. A lookup by a well-formed code finds a record just when adding that code there would be refused as taken.
13. Once a token has been withdrawn or replaced, it can't add a user or change a token, even by a request that was already under way.
14. Data that an older service saved still opens, with the same records, reports and stamps. Twins are never merged, renamed or dropped.
15. Once this service has opened a database, no build from before tolerances starts on it.

## Other rules
### Counting and visits
- A letting needs both sides, so the land of a landlord who can't be found stays unresolved until someone enters an account for that landlord, or a supervisor rules on its land and the letting.
- One landlord may both lease and sharecrop to one tenant in a parcel. The two are agreed or disputed together.
- Two accounts that agree outweigh one. If a landlord's agreed lettings use all its land, and only one side reports a further letting, the agreed tenants are counted, and the dispute is listed with an area of 0.
- A dispute below another is listed with an area of 0 until the upper one is settled.
- A ring that doesn't add up is held however little is missing. If Bo has 550, lets 600 to Cy and takes 20 back, and Cy has no land of his own, all 550 is unresolved.
- If a parcel's owners fully account for it, their word stands against land that's let by someone with no source for it. If Ann says that she works all her field, while Bo and Cy agree that Bo lets half of it to Cy, Ann is counted for it all, and Bo's visit has an area of 0.
- Visits of equal area have those to parcels first, and then go by id.
- A holding lists each parcel that the household's account mentions, or in which a standing ruling has it own, take in or let out land. That's so even if it hasn't been interviewed, and is counted for none.

### Accounts
- An account that doesn't add up is saved, and shows as a problem. One is refused, with 400, only if it's malformed, names a parcel or household that isn't registered, repeats a parcel or a letting, or has the household deal with itself.
- An account with no parcels means that the household was interviewed and has no land.
- Only a household's latest account is kept, with who entered it and when. A wrong `replaces` gets 409 `stale_revision`.

### Tolerance
- A `tolerance` of `null` gets 400, like any other value that isn't a whole number from 0 to 1000.
- A tenant is `overdrawn` only if it uses more than it holds by both its own figures and its landlords', or if a tolerated difference leaves land unresolved, with it or below it, that no other problem accounts for. That may be all of its land.
- Raising the tolerance can unsettle land, since a letting that it lets through counts at the landlord's figure, which may leave that landlord short.
- A tolerated difference doesn't make a tenant a landlord whose land has no source, so it isn't visited about unclaimed land for that. Nor does it add to what such a landlord lacks.

### Rulings
- A stamp goes by what's said now. Saving an account again as it was leaves the stamp alone, and undoing a change, even to the tolerance, brings the old stamp back. Making or withdrawing a ruling always gives a new one.
- `heard` is taken on the supervisor's word. It doesn't say which revision of an account was read, and isn't saved.
- `"owners": []` is a ruling that doesn't add up, and not the lack of one.
- A letting from Ann to Bo and one from Bo to Ann are different matters.
- A ruled letting may be larger than the parcel, or than its landlord has. It's saved, and shows as a problem. The landlord is then `overdrawn` even if it hasn't been interviewed.
- A ruling on a letting that neither side reports still stands if the landlord then agrees a letting with someone else, and both tenants are counted.

### The register and its users
- A code with nothing to see isn't well-formed. But a record that already has one may keep it, and a lookup by any such code lists that record.
- A twin keeps its code only exactly as it was typed. While another twin has that code, any other spelling of it gets 409 `code_taken`.
- A capital is matched with its small letter by the database's `lower`, so I is i and never ı. İ is a capital of i, and is also I with a dot, so a dot above an i makes no difference.
- An iota that's written under a letter is a mark, so ᾳ is ᾼ, and isn't αι.
- A parcel or a household can't be moved to another village. Nothing can be removed while another record refers to it, except that an empty account goes with its household, and a ruling that's replaced or withdrawn keeps nothing. Such a ruling goes with its parcel, and still shows the id of a household that's gone.
- An enumerator may work in any village.
- The admin's token can only be changed through `ADMIN_TOKEN`.
- An area is at most 100,000 km², a code 40 characters, a name 200, the body of an account or of a request for rulings 1 MiB, and any other body 64 KiB.
