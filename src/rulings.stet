// The routes for a supervisor's rulings on a letting, or on who owns a parcel.
import error
import json { Json }
import server/db { Tx }
import server/http { Created }
import server/verbs { Verbs }
import ./access { Supervisor }
import ./docket
import ./gathering
import ./land { HouseholdId, ParcelId }
import ./lettings { Pair }
import ./stamps
import ./statements
import ./verdicts { RuledLetting, Share, Verdict }

pub fn add_routes(edit router: http.Router<access.Caller>) {
  router.with(http.Options { max_body: 1 << 20, time_limit: 60s }, group => {
    group.change("POST /parcels/:parcel/rulings", rule)
  })
}

// ## Ruling

type Reason = Text where 1 <= it.char_count() <= 500

// `seen` is the stamp of the tracing that the supervisor last saw.
pub data NewRulings is Json {
  seen: Text,
  reason: Reason,
  owners: List<Share>? = none,
  lettings: List<RuledLetting> = [],
}

data Made is Json { ids: List<Int> }

fn rule(supervisor: Supervisor, edit tx: Tx, parcel: ParcelId, new: NewRulings) -> Created<Made> {
  docket.lock_parcel(edit tx, supervisor, parcel)
  ruled = verdicts_in(new)
  named = Set.of(ruled.flat_map(verdict => verdict.named())).keys()
  check_registered(edit tx, supervisor, named)

  // The grounds come from the evidence that the stamp vouches for, and from this. It's read first,
  // so that an interview which comes meanwhile fails the stamp or makes the ruling lapse.
  interviewed = statements.interviewed_among(edit tx, named)
  evidence = gathering.gather(edit tx, access.parcels().where("id = {parcel}"))
  if new.seen != stamps.stamp_of(evidence, docket.history(edit tx, parcel)) {
    fail error.conflict("`seen` isn't the parcel's latest stamp", code: "stale_stamp")
  }

  [reported] = evidence.parcels else panic("the parcel is locked")
  if new.owners is some(shares) {
    error.check(
      shares.sum(share => share.area) == reported.size,
      "the owners' areas don't add up to the parcel's size",
      code: "wrong_total",
    )
  }

  grounds = verdicts.grounds_for(ruled, reported, interviewed)
  Created(Made { ids: docket.add_all(edit tx, supervisor, parcel, ruled, grounds, new.reason) })
}

// Returns the ruling on ownership, if there is one, and then those on lettings.
fn verdicts_in(new: NewRulings) -> List<Verdict> {
  var ruled = List<Verdict>(), owners = Set<HouseholdId>(), pairs = Set<Pair>()
  if new.owners is some(shares) {
    for Share { household, .. } in shares {
      error.check(
        owners.add(household),
        "owner {household} is listed twice",
        code: "repeated_owner",
      )
    }

    ruled.push(:owners(shares))
  }

  for letting in new.lettings {
    RuledLetting { landlord, tenant, .. } = letting
    error.check(landlord != tenant, "household {landlord} lets to itself", code: "own_letting")
    error.check(
      pairs.add((landlord, tenant)),
      "the letting from {landlord} to {tenant} is listed twice",
      code: "repeated_letting",
    )
    ruled.push(:letting(letting))
  }

  error.check(not ruled.is_empty(), "it has neither owners nor lettings", code: "nothing_ruled")
  ruled
}

// The lock keeps them from being removed before the ruling is saved.
fn check_registered(edit tx: Tx, supervisor: Supervisor, named: [HouseholdId]) {
  households = access.lockable_households(supervisor)
  known = Set.of(tx.all<Int>("select id from {households} where id = any({named}) for key share"))
  for id in named {
    error.check(known.has(id), "household {id} isn't registered", code: "unknown_household")
  }
}
