# Who Farms the Land

A census service that follows fields through leases, subleases and sharecropping, so that each piece is counted once, under the household that works it. It's an HTTP API on Postgres, written in Stet.

## Running it
It needs Postgres 14 or later. `stet release` builds the server in out/, and it creates its own tables when it starts. To try it on a development database:

    export ADMIN_TOKEN=$(openssl rand -hex 16)
    stet run

`ADMIN_TOKEN` is the first supervisor's token. A release also needs `DATABASE_URL`. `HOST` and `PORT` are 127.0.0.1 and 8080 unless they're set, and `HOSTS` lists the names that it answers to.

Here Ann says that she leases 600 m² of her field to Bo, and he says that it's 500:

    api() { curl -s -w '\n' -H "Authorization: Bearer $ADMIN_TOKEN" "127.0.0.1:8080$@"; }
    api /villages --json '{"code": "E1", "name": "Eastfield"}'
    api /villages/1/parcels --json '{"code": "12/3", "size": 1000}'
    api /villages/1/households --json '{"code": "1", "name": "Ann"}'
    api /villages/1/households --json '{"code": "2", "name": "Bo"}'
    api /households/1/account -X PUT --json '{"parcels": [{"parcel": 1, "owned": 1000, "idle": 100,
      "let_out": [{"household": 2, "terms": "lease", "area": 600}]}]}'
    api /households/2/account -X PUT --json '{"parcels": [{"parcel": 1,
      "taken_in": [{"household": 1, "terms": "lease", "area": 500}]}]}'
    api /villages/1/totals    # 300 cultivated, 100 idle, 600 unresolved
    api /villages/1/visits    # Ann or Bo could settle 600

On the return visit, Bo agrees:

    api /households/2/account -X PUT --json '{"replaces": 1, "parcels": [{"parcel": 1,
      "taken_in": [{"household": 1, "terms": "lease", "area": 600}]}]}'
    api /villages/1/totals    # 900 cultivated, 100 idle, 0 unresolved

Or, had he not agreed, a supervisor who has measured the field could rule on it:

    stamp=$(api /parcels/1/tracing | jq .stamp)
    api /parcels/1/rulings --json '{"seen": '$stamp', "reason": "Measured on 3 May",
      "lettings": [{"landlord": 1, "tenant": 2, "lease": 550}]}'

## Upgrading
**Stop all older copies before any upgrade.** One that's already running isn't stopped for you, and goes on answering by its own rules, with no warning. The first start on older data locks each of the register's tables while its codes are indexed again, which took 8 seconds for 700,000 records.

Once this service has opened a database, builds from before tolerances refuse to start on it, since they would give wrong totals. Later builds still start, but one from before `heard` doesn't refuse a ruling for an `unseen_account`.

## Routes
Each needs a bearer token, apart from `GET /healthz`. A supervisor may do all that an enumerator may.

| Route | Who | What |
|-|-|-|
| `GET`, `POST /users` | Supervisor | `{name, role}`, where the role is `enumerator` or `supervisor` |
| `POST`, `DELETE /users/:id/token` | Supervisor | Issues a token in place of the last, or withdraws it |
| `GET /villages`, `/villages/:id/parcels`, `/villages/:id/households` | Enumerator | Lists, which take `?code=` |
| `GET /parcels/:id`, `/households/:id` | Enumerator | One of them |
| `POST /villages`, and `PUT`, `DELETE /villages/:id` | Supervisor | `{code, name, tolerance}`. A `tolerance` is from 0 to 1000, and is shown wherever a village is. If it's omitted, a new village has 0, and a `PUT` leaves it as it was |
| `POST /villages/:id/parcels`, and `PUT`, `DELETE /parcels/:id` | Supervisor | `{code, size}` |
| `POST /villages/:id/households`, and `PUT`, `DELETE /households/:id` | Enumerator | `{code, name}` |
| `GET`, `PUT /households/:id/account` | Enumerator | The whole account, as above. Terms are `lease` or `sharecrop`, and a sublease is a tenant's `let_out`. To change an account, send its `revision` as `replaces` |
| `GET /villages/:id/totals` | Supervisor | The village's areas, each cultivator's part of them, and `unresolved_without_rulings`, from the accounts and the tolerance alone |
| `GET /villages/:id/visits` | Supervisor | Return visits, with the largest area first |
| `GET /parcels/:id/tracing` | Supervisor | Each holder, letting and problem in one parcel, the ids of its standing `rulings`, and its `stamp` |
| `GET /households/:id/holding` | Supervisor | What one household works, in any village |
| `POST /parcels/:id/rulings` | Supervisor | `{seen, reason, owners, lettings, heard}`, as under Rulings |
| `GET /villages/:id/rulings` | Supervisor | All rulings on the village's parcels, by id. It takes `?parcel=` and `?status=` |
| `DELETE /rulings/:id` | Supervisor | Withdraws one |

A list has up to 500 `items`, or `?limit=`. For the following page, pass its `next` as `?after=`. A write that's retried with the same `Idempotency-Key` header is done once, apart from issuing a token. An error is `{"error": "…"}`, often with a `code`.

**After a supervisor is dismissed, replace any token that it may have issued.** A supervisor can issue a token for any user but the admin, and keep a copy. Withdrawing its own token doesn't end those.

## Codes
A village's code is unique, and a parcel's or a household's is unique in its village. A code is kept and shown as it was typed. When one is added, corrected or looked up, two codes are the same if they match when:
- invisible characters, which Unicode calls default ignorable, are left out;
- each run of white space is read as one space, and as none at either end;
- a letter and its marks are read alike, whether they're typed as one character or several;
- case is ignored, so small letters that have the same one-letter capital are the same letter, like σ and ς.

A code that's taken gets 409 `code_taken`, and a new one with nothing left after those steps gets 400.

Accents still count. Dotless ı isn't i, though both have the capital I, and ß isn't ss. **Letters or digits that only look alike make different codes,** such as Latin A and Cyrillic А, or 0 and O, so one field could still be registered under both. Letters and marks are matched by Postgres, which doesn't know those that are newer than its version of Unicode.

A census that began when fewer codes were the same may hold **twins**, whose codes are the same now. They're all kept and counted, since only a supervisor can tell whether they're one field, and `?code=` lists them all. Each may be corrected with its code exactly as it is, given a free code, or removed by the usual rules. No further twin can be made.

## How land is counted
All areas are whole square meters. For each parcel, a household says what it owns, takes in, lets out and leaves idle. It cultivates the rest.

- A letting is **agreed** if landlord and tenant report the same area on the same terms, or it's within the village's tolerance. Land only passes down agreed lettings.
- Any other letting is held. The larger of its two figures stays **unresolved**, out of what the landlord has left after its agreed lettings, and none of that is counted for anyone below.
- If owners claim more than the parcel has, or a household's lettings come to more than it received, each claim gets only what would be left if all the others were met first. So if 1000 is let as 700 and 500, the tenants get 500 and 300, and 200 is unresolved. A held letting is one of those others, for the smaller of its two figures.
- What's left to a household after all its lettings is counted under it: first the **idle** land that it reports, and the rest as **cultivated**.
- Land that nobody claims to own is unresolved.
- An owner may let land out and take part of it back. It may let that out again, too. Those on such a ring who need land from each other to cover their lettings pass them all in full, if that would cover every one of them and no letting is larger than the land that they have between them. Otherwise their lettings along the ring are held.

## Tolerance
Tenants often round, so a village has a `tolerance`, in square meters. A letting is within it if both sides report it on the same terms (lease, sharecrop or both), and on each of those their figures differ by no more than the tolerance of the village where the parcel lies. One that only one side reports never is, and claims to own have no tolerance.

- All four reports count such a letting as agreed, at the landlord's figures. A standing ruling on it comes first.
- `landlord_says` and `tenant_says` are still the households' own words. If they differ, and no ruling stands on it, the letting is shown with `"within_tolerance": true`.
- A change takes effect at once, and changes the stamps of the village's parcels. It changes no account, and makes no ruling lapse.
- The difference alone sends nobody on a visit, and doesn't make the tenant `overdrawn`, **unless it leaves land unresolved that no other problem accounts for.** If Ann says 560, and Bo says 600 and sublets it all to Cy, Cy gets 560 and nobody is visited. But if he sublets 300 each to Cy and Dee, they get 260 each, and Bo is `overdrawn`, with a visit for the other 40. A ring that the difference leaves short is held like any other.

## Rulings
A supervisor may rule on who owns a parcel, or on any letting in it, without changing an account. A request has a `reason` of 1 to 500 characters, and one or both of:
- `owners`: `[{household, area}]`, with positive areas that add up to the parcel's size. This is one ruling.
- `lettings`: `[{landlord, tenant, lease, sharecrop}]`, each a ruling. An omitted area is 0, and two zeros mean no letting. It may be held, agreed, or mentioned by nobody.

It saves all or none, and answers 201 with `ids`, in order, ownership first. It gets 400 if it's malformed, rules nothing, names an unregistered household, repeats an owner or a letting, or has a household let to itself.

`seen` is the `stamp` from the parcel's tracing, and a wrong one gets 409 `stale_stamp`. A stamp changes with the parcel's size, its village's tolerance, its rulings, what anyone says of it, or the first interview of anyone in that tracing, but not with other parcels.

A tracing doesn't show an interviewed household whose own account leaves the parcel out, and which no other account or standing ruling names there. A request that names one gets 409 `unseen_account`, with one such household's id in the `error`, and saves nothing. To rule anyway, read each one's account, and list it in the optional `heard: [ids]`. Other ids there make no difference. Every 400, and `stale_stamp`, come first.

A ruling's **grounds** are which of the households that it names have been interviewed, and:
- for a letting, both sides' own figures for it;
- for ownership, the parcel's size and everyone's claims to own it.

| Status | When |
|-|-|
| `standing` | Whenever its grounds are as when it was made |
| `lapsed` | Whenever they aren't |
| `replaced` | A later ruling has been made on the same matter |
| `withdrawn` | It has been deleted |

The last two are final, and deleting then gets 409 `ruling_ended`. Until then, a ruling keeps its parcel and the households that it names from being removed. A removed parcel's rulings go with it. The list gives each one's `id`, `parcel`, `owners` or `letting`, `reason`, `ruled_by`, `ruled_at` and `status`.

All four reports take standing rulings as if the households had said so. A ruled letting replaces both sides' figures, and ruled owners replace everyone's claims to own. The rules above and below then apply.
- An interviewed household is counted for ruled land even if its account leaves the parcel out.
- One that hasn't been interviewed may pass land on, but is counted for none. What's left to it after its lettings stays unresolved, as `unheard`. Its lettings without a ruling stay `unconfirmed`.
- Wherever a letting is shown, `landlord_says` and `tenant_says` are the households' own words, and a standing ruling adds `ruled: {lease, sharecrop}`. A tracing also shows the lettings that are ruled to be none, after the others.

## Return visits
| Problem | Meaning | Who is visited |
|-|-|-|
| `disputed` | A letting's two sides differ, and it isn't within tolerance | Both |
| `unconfirmed` | One side of a letting hasn't been interviewed | That side |
| `circular` | A letting on a ring is held | Both sides |
| `overdrawn` | By its own account and any rulings, a household lets out and leaves idle more than it holds. Within tolerance, `holds` has its landlords' figures, and the difference is excused as above | That household |
| `unheard` | Rulings leave an `area` with a `household` that hasn't been interviewed | That household |
| `overclaimed` | The owners claim more than the parcel has | All of them |
| `unclaimed` | They claim less | Landlords whose land has no source, and any tenants whom they dispute. The known owners too, if those landlords lack, all together, less than is unclaimed. If that's nobody, the parcel itself, and `household` is null |

A visit's `area` is the unresolved land that its household's problems hold up in the village's parcels, with no piece counted twice. That includes land in the hands of landlords whom they leave short, but no more than the problems' own area for each letting that was cut. Likewise, an owner's visit has no more than its own claim for each owner of an overclaimed parcel. A held ring counts in full toward any problem that takes land from it. So the area is an estimate, and a visit may settle less. The two sides of a dispute could settle the same land, so the visits' areas may add up to more than is unresolved.

## Where reports stop working
There's no limit on the lettings in one parcel, beyond the size of each account. But a report fails if it takes over 60 seconds, 256 MiB of memory, or 250 ms of processor time without a pause. With 200,000 lettings in one parcel, reports work. From about 400,000 that both sides report, or 850,000 that one does, those that include the parcel can fail within a second or so, until the accounts are corrected: with 500 for processor time, or 507 for memory. Where that begins depends on the machine and the accounts. A village of 200,000 parcels works, and one of 300,000 got 507.

Nor is there a limit on a parcel's rulings. With 200,000 standing or lapsed ones, its reports work, but they come near the limit on processor time. Ruling on a parcel, and listing its rulings, load its accounts as a report does, and so stop working at about the same size. A page of the list for `?status=standing` or `lapsed` looks at every such ruling in the village, or in `?parcel=`, which took 1 s for 100,000.

The visits for a parcel that's 1 m² overclaimed by 20,000 owners, who each let their share, take 0.3 s, and 1 s for 100,000. Two things still take time by the square of their number:
- Owners whose claims all differ, if each is less than the parcel is overclaimed by. For 20,000, that took 3 s if they let their land, and 8 s if it was sublet too.
- Households whose own problems each leave many landlords short, whether or not the parcel is overclaimed. A chain of 10,000 overdrawn landlords took 1.3 s. **The slowest overclaimed parcel that was found took 25 s.** It has 20,000 overdrawn owners, who all let to one tenant, whose 20,000 subtenants are each short in turn. With 32,000 of each it took 57 s, and past 60 s the whole village's visits get 504.

## What's proved, and what's tested
The proofs start from the accounts, rulings and tolerance as they were loaded, and stop before a reply is written. That each report loads the right ones, and counts with the rulings that stand, is only tested. The proofs don't rule out a report that fails or runs out of time.

Proved of rulings:
- A ruling stands only if its grounds are as they were. That it does stand whenever they are is only tested.
- A ruled letting is counted as if both sides had said just what's ruled, and ruled owners take the place of all claims to own. Every other letting and claim, and all idle land, is as the households said. That a new ruling replaces the last on the same matter is only tested.
- A ruling doesn't stand in for an interview. A household that only rulings mention counts as interviewed only if their grounds say that it was.
- The two sides that are kept for showing a ruled letting are the households' own words.
- A request for rulings asks for the parcel's lock before it reads the accounts, and saves only if `seen` matches the stamp that it then works out. What the stamp covers, and that the lock does its job, are only tested.
- It also saves only after a check against `heard`, which passes just when each interviewed household that it's given is in `heard` or was loaded with the parcel. Which households those are is only tested.

Proved of the tolerance:
- A letting whose sides differ is within tolerance just when both report the same terms, and on each of those they're no further apart than the tolerance. So a tolerance of 0 lets no difference through, and no tolerance changes a ruled letting.
- `overdrawn` is the only problem that's ever left out as excused. Which tenants are excused, and which of those are visited anyway, is only tested.

Proved of tracing a parcel, whatever the households say. Here, standing rulings count as what was said, and a letting within tolerance has just the landlord's figure:
- Its cultivated, idle and unresolved areas add up to its size.
- Each letting that either side mentions is traced once, with the figures that those households gave.
- Each household is credited with as much of the land that it claims to own as the others' claims leave.
- Nobody passes on more than they received. All that a household is credited with owning or is passed is either passed on, counted for it, or left with it as unresolved. On a ring, that includes land that came back, but no letting passes more than the parcel has.
- Land only passes by an agreed letting, and never more than its landlord says.
- Households that claim to own nothing, and have agreed lettings only from each other, are counted for nothing, however far below a dispute they are.
- A landlord's agreed lettings pass in full if it receives enough for all its lettings together, each at its smaller figure. Otherwise, each one that isn't held passes what the others would leave. So no tenant is passed land that its landlord and another tenant both say is let between them. Which agreed lettings are held, and so whether land goes round a ring at all, is only tested.
- An interviewed household is counted for what it received, less the larger figure of each of its lettings, if that leaves any. The idle land that it reports comes first. So a disputed letting isn't counted for its landlord either, and the rest of that landlord's land is.
- A household that hasn't been interviewed is counted for nothing. Nor is one counted in a parcel where neither its own account nor a ruling puts it.

Proved of the reports:
- A village's areas add up to its parcels' sizes, and its cultivated and idle land is exactly the sum of its cultivators'. Its `unresolved_without_rulings` is what the accounts leave unresolved, with the tolerance but no rulings.
- A village's totals, a parcel's tracing and a household's holding count a household for the same cultivated and idle land in each parcel. The lettings that a tracing lists, with their `passed`, `ruled` and `within_tolerance`, are only tested.
- Each held letting is found as a problem, with the sides to visit that the table above gives. So is any land that rulings leave to a household that hasn't been interviewed.
- Land is found `unclaimed` or `overclaimed` just when the owners' claims don't match the parcel's size. Who is visited about that is only tested, and so is finding who is `overdrawn`.
- A household gets at most one visit, for the sum of its areas in each parcel, and visits are listed with the largest area first. Those areas, and that every problem and all unresolved land is on a visit, are only tested.

Checked as it runs:
- A library puts each parcel's landlords in order. A proved check confirms that each is there once and that no agreed letting leads back to an earlier one, except within a group that the library calls a ring. If it didn't hold, the report would fail with 500.
- The database's keys check each write, and a trigger checks each new code.

Only tested:
- Rings, including which of them add up. Generated accounts, and every way for three households to let up to 2 m² to each other, are compared with a slow model in src/model.tests.
- That the rules put land under the household that really works it, on generated layouts of land that may be let back and out again any number of times, and that the order of interviews makes no difference.
- Each visit's household, problems and area, against a slow model in src/visit_model.tests. The visits cover all unresolved land. One about a small area stays small, unless a ring is held or some of the parcel is unclaimed. When one account of a real layout misstates a letting or claims to own too much, its household's visit is for just the land that this left unresolved. An owner who claims too little is visited, though others make small slips too.
- Loading the four reports and writing them as JSON. Generated accounts are entered through the server, and the replies' areas are compared with the models.
- Rulings. Generated ones are counted and visited as the models say, the visits cover all unresolved land, and ruling the truth about a real layout puts all its land under those who work it. Generated interviews, surveys, rulings and withdrawals go through the server, and the statuses, and who has to be in `heard`, are compared with a model in src/ruling_model.tests. Rulings race with accounts, removals, withdrawals and each other, and are saved with crashes and lost replies.
- Tolerances. Generated accounts that nearly agree are counted and visited as the models say, and the visits cover all unresolved land. When landlords only understate within tolerance, there are visits just if land is unresolved. Tolerances are also changed through the server, among rulings, and on data that was saved before there were any.
- That each older list of migrations which lacks one of today's tables or columns is kept from starting.
- Saving and loading accounts, with crashes, lost replies and enumerators who write at once.
- Codes. Generated additions, corrections, removals and lookups, on data that has twins, are compared with a model in src/code_model.tests. Some requests race for one code, every character is tried as an invisible one and as white space, and every small letter against every other.
- Who may call which route, that two changes to tokens at once act as if one came first, and that no reply to anyone else depends on a user's token.
- Size: test/large-village.py runs 6,000 parcels and an estate of over 20,000 tenants through two copies of the server, which also race for codes and rulings. It also counts both with a tolerance, and rules on that estate, in requests of nearly 1 MiB. test/overclaimed-parcel.py times the visits for 20,000 rival owners. Run by hand with 100,000 parcels on four cores, a village's visits took 2 seconds, and eight requests at once for its totals took 3 to 5.
