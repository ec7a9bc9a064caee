# Reviews

## 2027-01-09, at b4fd0a5
**No bug found.** Some behavior that's documented could still hurt a user, and is listed below for the owner.

### What I tried
All of it went through the running server, on Postgres 15.
- **Counting.** 36,000 generated parcels, with rings, rounding, tolerances, wrong and missing accounts and rulings, against my own model of README.md's rules. Tracings, totals and holdings matched it. Visits were in order, and covered all unresolved land.
- **Odd input.** Tolerances, ids and areas at and past their limits, misspelled and repeated fields, odd Unicode and NUL in codes and names, and bad paging. None got a 500.
- **Callers.** A stranger and an enumerator on the supervisors' routes, and repeats with one `Idempotency-Key`, also at once and after a restart.
- **Races.** Twelve callers mixing accounts, rulings, withdrawals, tolerances, surveys, removals and reports, and 400 removals raced with a first use. No account was read half-saved. An account that loses to a removal may get a 409 with no `code`, rather than 400 or 404.
- **A restart.** Killed during eight streams of writes, it kept every acknowledged account whole. Reports, stamps, tokens and page cursors were as before.
- **Size.** An estate, a ring and a chain of 20,000 households, an account of 40,000 parcels, and 20,000 rulings in a request. Each request took under 1.5 s.

I didn't try upgrading data that an older build had saved.

### For the owner to decide
The parcel has 1000 m², and the tolerance is 0 unless it's given.

1. **A 1 m² dispute can take the owner off the visits.** Ann says that she owns 100, a slip for 1000, and lets it to Bo, who agrees. Bo says that he sublets 100 to Cy. If Cy says 100, the one visit is to Ann, for the 900 that's unclaimed. If Cy says 101, Bo and Cy each get a visit for 1000, and Ann gets none, since Cy's extra 1 m² makes Bo a landlord "whose land has no source". With a sublease of 1, for which Cy says 2, they each get 901. Should the known owners be visited too, when such landlords explain only part of what's unclaimed?
2. **A tolerated difference can still leave a whole letting unresolved, and cause visits.** The ticket says that it causes none. This is open question 1 in NOTES.md, but it can cost far more than the 40 m² there. With a tolerance of 50, Ann says that she lets 560 to Bo, and he says 600.
   - If he sublets 40 each to 15 households, who agree, none is counted for any. All 560 is unresolved, and Bo is `overdrawn`.
   - If he lets all 600 back to Ann, who agrees, 560 is unresolved, and both are visited as `circular`.
3. **Raising the tolerance can unsettle land.** Ann owns 1000, and lets 50 each to 20 tenants, who agree. She also says that she lets 50 to Bo, who says 1. At a tolerance of 0, 20 is unresolved. At 50, all 1000 is.
4. **A rival cultivator can come last on the visits, with nothing unresolved.** Ann says that she owns and works it all. Cy says that he leases it all from Zed, who hasn't been interviewed. Ann is counted for 1000, and the only visit is to Zed, for 0. It's the same if Zed confirms the lease but claims to own nothing. NOTES.md has this as a rule, but the totals give no sign of the doubt.
5. **One field can be registered twice by case alone, in Greek.** Parcels `ΟΔΟΣ 1` and `Οδος 1` both get 201 in one village, since the database's `lower` doesn't match Σ with a final ς. README.md says that case is ignored, and only NOTES.md says how.

These were seen too, and the owner has already accepted them:
- A ring that's 1 m² short is held whole. NOTES.md's example gives 570 unresolved only if Cy has land of his own to let. Otherwise it gives 550.
- A token that a supervisor issued still works after that supervisor's own is withdrawn.
- 43 accounts that put 860,000 lettings in one parcel make the village's totals and visits fail with 500. With 400,000 they work.
- Latin `A1` and Cyrillic `А1` are different codes.

## 2027-01-09, at a0fb5be
**No bug found.** This review looked where the one above didn't. It adds five cases for the owner, and those above are still open.

### What I tried
All of it went through built servers, on Postgres 15.
- **Upgrades.** Four older builds each saved 1,500 generated parcels, with twins, a token and a retry key, and the last also 2,151 rulings. With those from before codes, rulings and tolerances, every record, report and stamp was as before. With the first build's data, 114 tracings changed. Each has a ring or a dispute, and changes in the same way under the build that mended those.
- **The life of a ruling.** 20,000 generated accounts, rulings, withdrawals, surveys, tolerances and removals went through two copies, against my own model. Statuses, filtered and paged lists, and the parcels in each holding matched it. Two stamps were equal just when they should be.
- **Whether a visit finds the mistake.** 5,856 true layouts each had one of twelve slips in one account, such as the wrong landlord, swapped sides or a tenant who says that he owns. Nobody was counted for more than they cultivate. The household that slipped had a visit for all the unresolved land, unless it left out the parcel or land that it owns, or wasn't interviewed.
- **A failing database.** Connections were cut 149 times during 19,000 requests to two copies. Each failure was a 503, and its retry saved it once and whole. After a dump and a restore, reports, stamps and rulings were the same.
- **Input that could be misread.** Nulls, a ruling written like an account's letting, and one retry key among several users. None saved anything unmeant.
- **Size.** Other shapes than before, in cases 7 and 10. A small village in a census of 620,000 parcels answered in 10 ms, and eight slow requests for visits didn't hold up another village's reports.

I didn't try another version of Postgres, or another locale.

### For the owner to decide
The parcel has 1000 m², and the tolerance is 0, unless they're given.

6. **A ruling can override an interview that its supervisor never saw.** Nobody has mentioned the parcel, and a supervisor reads its stamp. Ann is then interviewed, and says that she has no land. With that stamp, the supervisor rules that she owns it all, and gets 201. She's counted as cultivating 1000, with no visit. Had the interview come just after the ruling, that would have lapsed, with 1000 unresolved. The stamp is as the ticket defined it, since Ann wasn't in the tracing, but NOTES.md's rule 14 seems to promise more. Should a ruling also say which of its households were known to be interviewed?
7. **Visits can take over 20 times as long as README.md says.** It gives 1 s for an overclaimed parcel with 20,000 owners. If each owns 100 and lets it to one of 50 tenants, who agree, and the survey is 1 m² short, they take 22 to 27 s. They take 1.5 s for 5,000 owners, and for 32,000 the whole village's visits get 504 after 60 s. The totals take 0.2 s. With the survey corrected, the visits for 20,000 take 0.1 s. This is the nearest to a bug, but I doubt that a real parcel has so many owners.
8. **An older copy gives other totals, with no warning.** Ann owns 1000, leaves 100 idle and says that she leases 560 to Bo, who says 600. With a tolerance of 50, or a ruling, the totals are 900 / 100 / 0. A build from before that feature still starts on the same database, and gives 300 / 100 / 600. That matters in a rollback, or while copies are replaced one by one. README.md only says to stop older copies on a large census.
9. **A ruling on a letting that neither side reports outlasts its correction.** Ann says that she works it all, and Bo that he has no land. It's ruled that she leases 400 to Bo. Ann and Cy then agree that she leases 400 to Cy. The ruling's grounds haven't changed, so Bo and Cy each get 400 and Ann 200, with no problem and no visit. If Cy's 400 is the same land, nothing tells the supervisor to look again.
10. **Reports stop sooner than README.md's figures suggest,** though it warns that they depend on the accounts. With 400,000 lettings in one parcel that both sides report, totals and visits get 500, and a holding 507. With 200,000 they work. A village of 300,000 parcels, with one letting each, gets 507 for totals and visits, and one of 200,000 works.
