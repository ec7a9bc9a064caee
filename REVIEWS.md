# Reviews

## 2027-01-09, at b4fd0a5
**No bug found.** Some behavior that's documented could still hurt a user, and is listed below for the owner.

### What I tried
All of it went through the running server, on Postgres 15.
- **Counting.** 36,000 generated parcels, with rings, rounding, tolerances, wrong and missing accounts and rulings, against my own model of README.md's rules. Tracings, totals and holdings matched it. Visits were in order, and covered all unresolved land.
- **Odd input.** Tolerances, ids and areas at and past their limits, misspelled and repeated fields, odd Unicode and NUL in codes and names, and bad paging. None got a 500.
- **Callers.** A stranger and an enumerator on the supervisors' routes, and repeats with one `Idempotency-Key`, also at once and after a restart.
- **Races.** Twelve callers mixing accounts, rulings, withdrawals, tolerances, surveys, removals and reports, and 400 removals raced with a first use. No account was read half-saved. An account that loses to a removal may get a 409 with no `code`, rather than 400 or 404.
- **A restart.** Killed during eight streams of writes, it kept every acknowledged account whole. Reports, stamps, tokens and page cursors were as before.
- **Size.** An estate, a ring and a chain of 20,000 households, an account of 40,000 parcels, and 20,000 rulings in a request. Each request took under 1.5 s.

I didn't try upgrading data that an older build had saved.

### For the owner to decide
The parcel has 1000 m², and the tolerance is 0 unless it's given.

1. **A 1 m² dispute can take the owner off the visits.** Ann says that she owns 100, a slip for 1000, and lets it to Bo, who agrees. Bo says that he sublets 100 to Cy. If Cy says 100, the one visit is to Ann, for the 900 that's unclaimed. If Cy says 101, Bo and Cy each get a visit for 1000, and Ann gets none, since Cy's extra 1 m² makes Bo a landlord "whose land has no source". With a sublease of 1, for which Cy says 2, they each get 901. Should the known owners be visited too, when such landlords explain only part of what's unclaimed?
2. **A tolerated difference can still leave a whole letting unresolved, and cause visits.** The ticket says that it causes none. This is open question 1 in NOTES.md, but it can cost far more than the 40 m² there. With a tolerance of 50, Ann says that she lets 560 to Bo, and he says 600.
   - If he sublets 40 each to 15 households, who agree, none is counted for any. All 560 is unresolved, and Bo is `overdrawn`.
   - If he lets all 600 back to Ann, who agrees, 560 is unresolved, and both are visited as `circular`.
3. **Raising the tolerance can unsettle land.** Ann owns 1000, and lets 50 each to 20 tenants, who agree. She also says that she lets 50 to Bo, who says 1. At a tolerance of 0, 20 is unresolved. At 50, all 1000 is.
4. **A rival cultivator can come last on the visits, with nothing unresolved.** Ann says that she owns and works it all. Cy says that he leases it all from Zed, who hasn't been interviewed. Ann is counted for 1000, and the only visit is to Zed, for 0. It's the same if Zed confirms the lease but claims to own nothing. NOTES.md has this as a rule, but the totals give no sign of the doubt.
5. **One field can be registered twice by case alone, in Greek.** Parcels `ΟΔΟΣ 1` and `Οδος 1` both get 201 in one village, since the database's `lower` doesn't match Σ with a final ς. README.md says that case is ignored, and only NOTES.md says how.

These were seen too, and the owner has already accepted them:
- A ring that's 1 m² short is held whole. NOTES.md's example gives 570 unresolved only if Cy has land of his own to let. Otherwise it gives 550.
- A token that a supervisor issued still works after that supervisor's own is withdrawn.
- 43 accounts that put 860,000 lettings in one parcel make the village's totals and visits fail with 500. With 400,000 they work.
- Latin `A1` and Cyrillic `А1` are different codes.
