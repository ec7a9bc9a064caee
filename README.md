# Who Farms the Land

A census service that follows fields through leases, subleases and sharecropping, so that each piece is counted once, under the household that works it. It's an HTTP API on Postgres, written in Stet.

## How land is counted
All areas are whole square meters. For each parcel, a household says what it owns, takes in, lets out and leaves idle. It cultivates the rest.

- A letting is **agreed** if landlord and tenant report the same area on the same terms. Land only passes down agreed lettings.
- Any other letting is held. The larger of its two figures stays **unresolved**, out of what the landlord has left after its agreed lettings, and none of that is counted for anyone below.
- If owners claim more than the parcel has, or a household's agreed lettings come to more than it received, each claim gets only what would be left if all the others were met first. So if 1000 is let as 700 and 500, the tenants get 500 and 300, and 200 is unresolved.
- What's left to a household after all its lettings is counted under it: first the **idle** land that it reports, and the rest as **cultivated**.
- Land that nobody claims to own is unresolved.
- An owner may let land out and take part of it back. But if a household on such a ring can't cover its agreed lettings without land coming back round, those along the ring are held.
