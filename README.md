# Who Farms the Land

A farm census counts land by who works it, yet an owner, a tenant and a subtenant may all report the same field. This service follows each parcel through its leases, subleases and sharecropping, so that every piece is counted once, under the household that works it.

Enumerators enter each household's account of its land. Supervisors get village totals, and a list of return visits where the accounts disagree. The service is an HTTP API on Postgres, written in Stet.

## A first census
You need `stet`, Postgres 14 or later, `openssl`, `jq` and `curl` 7.82 or later. Run all of these commands in one shell, from the project's folder.

First start the server in the background. The example uses ids from 1, so it needs an empty database, which `stet run` makes for each new `DATA` folder unless `DATABASE_URL` is set. `ADMIN_TOKEN` is the first supervisor's token. The first build can take a few minutes. The server's messages go to census.log.

    unset DATABASE_URL
    export ADMIN_TOKEN=$(openssl rand -hex 16)
    DATA=$(mktemp -d) stet run < /dev/null > census.log 2>&1 &
    server=$!
    until curl -sf -o /dev/null 127.0.0.1:8080/healthz || ! kill -0 $server; do sleep 1; done
    api() { curl -s -w '\n' -H "Authorization: Bearer $ADMIN_TOKEN" "127.0.0.1:8080$@"; }

Register a village, a parcel of 1000 m² and two households:

    api /villages --json '{"code": "E1", "name": "Eastfield"}'
    api /villages/1/parcels --json '{"code": "12/3", "size": 1000}'
    api /villages/1/households --json '{"code": "1", "name": "Ann"}'
    api /villages/1/households --json '{"code": "2", "name": "Bo"}'

Ann says that she owns the parcel, leaves 100 m² idle and leases 600 to Bo. He says that it's 500:

    api /households/1/account -X PUT --json '{"parcels": [{"parcel": 1, "owned": 1000, "idle": 100,
      "let_out": [{"household": 2, "terms": "lease", "area": 600}]}]}'
    api /households/2/account -X PUT --json '{"parcels": [{"parcel": 1,
      "taken_in": [{"household": 1, "terms": "lease", "area": 500}]}]}'
    api /villages/1/totals | jq -c '[.cultivated, .idle, .unresolved]'
    api /villages/1/visits | jq -c '[.visits[] | [.household.name, .area]]'

The totals are `[300,100,600]`, since the disputed letting is unresolved, and a visit to Ann or to Bo could settle those 600. On the return visit Bo agrees, and the totals become `[900,100,0]`:

    api /households/2/account -X PUT --json '{"replaces": 1, "parcels": [{"parcel": 1,
      "taken_in": [{"household": 1, "terms": "lease", "area": 600}]}]}'
    api /villages/1/totals | jq -c '[.cultivated, .idle, .unresolved]'

Whether or not the two agree, a supervisor who has measured the field can rule on it. Here Ann is left cultivating 350, and Bo 550:

    stamp=$(api /parcels/1/tracing | jq .stamp)
    api /parcels/1/rulings --json '{"seen": '$stamp', "reason": "Measured on 3 May",
      "lettings": [{"landlord": 1, "tenant": 2, "lease": 550}]}'
    api /villages/1/totals | jq -c '[.cultivators[] | [.household.name, .cultivated]]'

Stop the server when you're done:

    kill $server

## How land is counted
All areas are whole square meters. For each parcel, a household says what it owns, takes in, lets out and leaves idle, and it cultivates the rest. A **letting** is all that one household leases or sharecrops to another in one parcel. Land counts in the village where it lies.

- A letting is **agreed** if both sides report the same area on the same terms, or it's within the village's tolerance. Land only passes down agreed lettings.
- Any other letting is **held** as a whole. The larger of its two figures stays **unresolved**, out of what the landlord has left after its agreed lettings, and none of that is counted for anyone below.
- What's left to a household after all its lettings is counted under it: first the **idle** land that it reports, and the rest as **cultivated**.
- Land that nobody claims to own is unresolved.
- If owners claim more than the parcel has, or a household lets more than it received, each claim gets only what would be left if all the others were met first. So if 1000 is let as 700 and 500, the tenants get 500 and 300, and 200 is unresolved. A held letting is one of those others, for its smaller figure.
- Land may be let out, taken back and let again, in a **ring**. Those who need land from each other pass their lettings in full, if that would cover every one of them and no letting is larger than the land that they have between them. Otherwise their lettings along the ring are held.

## Return visits
| Problem | Meaning | Who is visited |
|-|-|-|
| `disputed` | A letting's two sides differ, and it isn't within tolerance | Both sides |
| `unconfirmed` | One side of a letting hasn't been interviewed | That side |
| `circular` | A letting on a ring is held | Both sides |
| `overdrawn` | By its account and any rulings, a household lets out and leaves idle more than it holds | That household |
| `unheard` | Rulings leave land with a household that hasn't been interviewed | That household |
| `overclaimed` | The owners claim more than the parcel has | All of them |
| `unclaimed` | They claim less | Landlords whose land has no source, and any tenants whom they dispute. The known owners too, if those landlords together lack less than is unclaimed. If that's nobody, the parcel itself, and `household` is null |

A visit's `area` is the unresolved land that its household's problems hold up in the village, with no piece counted twice. That includes land with landlords whom they leave short, up to the problems' own area for each letting that was cut. An owner's visit has at most its own claim for each owner of an overclaimed parcel, and a held ring counts in full toward any problem that takes land from it. So the area is an estimate, and a visit may settle less. Both sides of a dispute could settle the same land, so the areas may add up to more than is unresolved.

## Routes
Each route needs a bearer token, apart from `GET /healthz`. A supervisor may do all that an enumerator may.

| Route | Who | What |
|-|-|-|
| `GET`, `POST /users` | Supervisor | `{name, role}`, where the role is `enumerator` or `supervisor` |
| `POST`, `DELETE /users/:id/token` | Supervisor | Issues a token in place of the last, or withdraws it |
| `GET /villages`, `/villages/:id/parcels`, `/villages/:id/households` | Enumerator | Lists, which take `?code=` |
| `GET /parcels/:id`, `/households/:id` | Enumerator | One of them |
| `POST /villages`, and `PUT`, `DELETE /villages/:id` | Supervisor | `{code, name, tolerance}` |
| `POST /villages/:id/parcels`, and `PUT`, `DELETE /parcels/:id` | Supervisor | `{code, size}` |
| `POST /villages/:id/households`, and `PUT`, `DELETE /households/:id` | Enumerator | `{code, name}` |
| `GET`, `PUT /households/:id/account` | Enumerator | The whole account. Terms are `lease` or `sharecrop`, and a sublease is a tenant's `let_out`. To change an account, send its `revision` as `replaces` |
| `GET /villages/:id/totals` | Supervisor | The village's areas, each cultivator's part of them, and `unresolved_without_rulings` |
| `GET /villages/:id/visits` | Supervisor | Return visits, with the largest area first |
| `GET /parcels/:id/tracing` | Supervisor | Each holder, letting and problem in one parcel, the ids of its standing `rulings`, and its `stamp` |
| `GET /households/:id/holding` | Supervisor | What one household works, in any village |
| `POST /parcels/:id/rulings` | Supervisor | `{seen, reason, owners, lettings, heard}` |
| `GET /villages/:id/rulings` | Supervisor | Each ruling's `id`, `parcel`, `owners` or `letting`, `reason`, `ruled_by`, `ruled_at` and `status`, in order of id. It takes `?parcel=` and `?status=` |
| `DELETE /rulings/:id` | Supervisor | Withdraws one |

Totals, visits, tracings and holdings are the four **reports**. A list has up to 500 `items`, or `?limit=`, and its `next` is the following page's `?after=`. A write that's retried with the same `Idempotency-Key` header is done once, apart from issuing a token. An error is `{"error": "…"}`, often with a `code`.

## Tolerance
Tenants often round, so a village has a `tolerance`, from 0 to 1000 m², which is shown wherever the village is. If it's omitted, a new village has 0, and a `PUT` leaves it as it was.

A letting is within tolerance if both sides report it on the same terms, and on each of those their figures differ by no more than the tolerance of the parcel's village. It then counts as agreed, at the landlord's figures, unless a ruling stands on it. Claims to own have no tolerance. A change takes effect at once.

The difference alone makes nobody `overdrawn` and sends nobody on a visit, **unless it leaves land unresolved that no other problem accounts for.** If Ann says 560, and Bo says 600 and sublets it all to Cy, Cy gets 560 and nobody is visited. But if he sublets 300 each to Cy and Dee, they get 260 each, and Bo is `overdrawn`, with a visit for the other 40. That problem's `holds` has the landlord's figure. A ring that the difference leaves short is held like any other.

## Rulings
A supervisor may rule on who owns a parcel, or on any letting in it, without changing an account. A request has a `reason` of 1 to 500 characters, and one or both of these:
- `owners` is `[{household, area}]`, with positive areas that add up to the parcel's size. This is one ruling.
- `lettings` is `[{landlord, tenant, lease, sharecrop}]`, and each is a ruling, even if nobody reports that letting. An omitted area is 0, and two zeros mean no letting.

It saves all or none, and answers 201 with `ids`, in order, ownership first. It's refused with the first of these that applies:
- 400, if it's malformed, rules nothing, names an unregistered household, repeats an owner or a letting, or has a household let to itself.
- 409 `stale_stamp`, if `seen` isn't the `stamp` that the parcel's tracing has now. A stamp changes with the parcel's size, tolerance and rulings, what anyone says of it, and the first interview of anyone in its tracing, but not with other parcels.
- 400, if the owners' areas don't add up.
- 409 `unseen_account`, if it names an interviewed household that the tracing doesn't show, because its account leaves the parcel out and no other account or standing ruling names it there. The `error` has one such id. To rule anyway, read each one's account, and list it in `heard: [ids]`. Other ids there make no difference.

A ruling's **grounds** are which of the households that it names have been interviewed, and either both sides' figures for its letting, or the parcel's size and everyone's claims to own it. A ruling is `standing` whenever its grounds are as when it was made, and `lapsed` whenever they aren't. It ends for good when it's `withdrawn`, or `replaced` by a later ruling on the same matter, and deleting it then gets 409 `ruling_ended`. Until then, it keeps its parcel and the households that it names from being removed.

The reports take standing rulings as if the households had said so. A ruled letting replaces both sides' figures, and ruled owners replace everyone's claims to own. An interviewed household is counted for ruled land even if its account leaves the parcel out. One that hasn't been interviewed may pass land on, but what's left to it stays unresolved, and its lettings without a ruling stay `unconfirmed`.

Wherever a letting is shown, `landlord_says` and `tenant_says` are the households' own words. A standing ruling adds `ruled`, and otherwise a tolerated difference adds `"within_tolerance": true`. A tracing lists the lettings that are ruled to be none after the others.

## Codes
A village's code is unique, and a parcel's or a household's is unique in its village. A code is shown as it was typed. A code that's taken gets 409 `code_taken`, and a new one with nothing to see gets 400. Two codes are the same, also in a lookup, if they match when:
- invisible characters, which Unicode calls default ignorable, are left out;
- each run of white space is one space, and none at either end;
- a letter and its marks are read alike, however they're typed, if Postgres's version of Unicode has them;
- case is ignored, so small letters with the same one-letter capital are one letter, like σ and ς.

Accents still count, ı isn't i, and ß isn't ss. **Characters that only look alike make different codes,** such as Latin A and Cyrillic А, or 0 and O, so one field could still be registered under both.

A census that began when fewer codes were the same may hold **twins**, whose codes are the same now. They're all kept and counted, since only a supervisor can tell whether they're one field, and `?code=` lists them all. Each may keep its code, take a free one or be removed, and no further twin can be made.

## Running a real census
`stet release` builds the server in out/, and it creates its own tables when it starts. It needs `DATABASE_URL` and `ADMIN_TOKEN`. `HOST` and `PORT` are 127.0.0.1 and 8080 unless they're set, and `HOSTS` lists the names that it answers to.

**After a supervisor is dismissed, replace any token that it may have issued.** It can issue a token for any user but the admin, and withdrawing its own doesn't end those.

**Stop all older copies before an upgrade,** or they'll go on answering by their own rules. The first start on older data locks the register while its codes are indexed again, which took 8 seconds for 700,000 records. Builds from before tolerances then refuse to start on that database. Later ones still start, but one from before `heard` never answers `unseen_account`.

### How large it can be
**Keep to 50,000 lettings and 50,000 rulings in a parcel, and 100,000 parcels in a village.** At those sizes a report took under a second on four cores, and none failed.

Nothing enforces those sizes, and larger data fails until it's corrected. A report gets 500 after 250 ms of processor time without a pause, 507 past 256 MiB of memory, and 504 after 60 seconds. With 200,000 lettings in a parcel, some reports have got 500, and a village of 300,000 parcels got 507. Making and listing rulings load a parcel as a report does, and a list by `?status=standing` or `lapsed` looks at every such ruling for each page.

Visits are slower in two cases, which take time by the square of the households:
- Many owners of an overclaimed parcel have claims that all differ. For 20,000, that took 3 to 8 seconds.
- Many households each leave many landlords short. The worst parcel that was found has 20,000 overdrawn owners above a chain of 20,000 short subtenants, and took 25 seconds. With 32,000 of each it took 57.

## What's proved, and what's only tested
`stet prove` checks the proofs, and `stet test --scripts` runs the tests. The proofs start from the accounts, standing rulings and tolerance as they were loaded, and stop before a reply is written. That a report loads the right ones, and counts with the rulings that stand, is only tested. The proofs don't rule out a report that fails or runs out of time.

These are proved of every parcel, whatever is said. Rulings count as what was said, and a tolerated letting has just the landlord's figure.
- Its cultivated, idle and unresolved areas add up to its size.
- Each owner is credited with as much of its claim as the others' claims leave.
- Each letting that either side mentions is traced once, with the figures that those households gave. It's within tolerance just when the rule above says so.
- Nobody passes on more than they received. Land only passes by an agreed letting, and never more than its landlord says or the parcel has.
- Households that claim to own nothing, and have agreed lettings only from each other, are counted for nothing, however far below a dispute they are.
- A landlord's agreed lettings pass in full if it receives enough for the smaller figures of all its lettings. Otherwise, each that isn't held passes what the others would leave. Which agreed lettings are held is only tested.
- An interviewed household is counted for what it received, less the larger figure of each of its lettings, with its idle land first. No household is counted if it hasn't been interviewed, or if neither its account nor a ruling puts it in the parcel.

These are proved of the reports:
- A village's areas add up to its parcels' sizes, and its cultivated and idle land is the sum of its cultivators'. Its `unresolved_without_rulings` is what the accounts and the tolerance alone leave unresolved.
- Totals, tracings and holdings count a household for the same land in each parcel.
- Each held letting, and any land that's `unheard`, is found as a problem, with the households to visit that the table gives. Land is found `unclaimed` or `overclaimed` just when the owners' claims don't match the size. `overdrawn` is the only problem that's ever left out as excused.
- A household gets at most one visit, for the sum of its areas in each parcel, and the largest comes first.

These are proved of rulings:
- A ruling stands only if its grounds are as they were, and it doesn't stand in for an interview.
- It replaces just the figures that it's about, and the two sides that are kept for showing a ruled letting are the households' own words.
- A request asks for the parcel's lock before it reads the accounts. It saves only if `seen` matches the stamp that it then works out, and only after a check against `heard`.

Two things are checked as the service runs. A proved check confirms the order in which a library puts a parcel's landlords, and the report gets 500 if that's wrong. The database checks each write and each new code.

Everything else is only tested, mostly against slow models on generated data:
- Tests check that land ends up under the household that really works it, that the order of interviews makes no difference, and which rings add up.
- They check each visit's area, that the visits cover all unresolved land, who is `overdrawn` or excused, and who is visited about ownership.
- They check that a ruling stands whenever its grounds hold, that it replaces the last on its matter, what a stamp covers, and who has to be in `heard`.
- They check saving and loading, the replies themselves, codes, who may call which route, and upgrades from older data. Requests race with each other, and meet crashes and lost replies.
- The scripts in test/ run 6,000 parcels, an estate of over 20,000 tenants, and 20,000 rival owners through two copies of the server.

[NOTES.md](NOTES.md) has the rules that must always hold, and the finer points. [AGENTS.md](AGENTS.md) shows a programmer around.
