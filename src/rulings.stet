// The routes for a supervisor's rulings on a letting, or on who owns a parcel.
import error
import json { AsText, Json }
import sql { Row, Rows }
import server/db { Page, Tx }
import server/http { Created }
import server/verbs { Verbs }
import ./access { Rulings, Supervisor }
import ./api { Paging }
import ./docket { Ending }
import ./gathering { ParcelEvidence }
import ./land { HouseholdId, ParcelId }
import ./lettings { Pair }
import ./register
import ./stamps
import ./statements
import ./verdicts { RuledLetting, Share, Verdict }

pub fn add_routes(edit router: http.Router<access.Caller>) {
  router.with(http.Options { max_body: 1 << 20, time_limit: 60s }, group => {
    group.change("POST /parcels/:parcel/rulings", rule)
    group.query("GET /villages/:village/rulings", list_rulings)
  })

  router.change("DELETE /rulings/:id", withdraw)
}

// ## Ruling

type Reason = Text where 1 <= it.char_count() <= 500

// `seen` is the stamp of the tracing that the supervisor last saw, and `heard` has households whose
// accounts it has read besides. That's all that "heard" means in the code. A household that has
// given an account is "interviewed", whether or not a supervisor has read it.
pub data NewRulings is Json {
  seen: Text,
  reason: Reason,
  owners: List<Share>? = none,
  lettings: List<RuledLetting> = [],
  heard: List<HouseholdId> = [],
}

data Made is Json { ids: List<Int> }

fn rule(supervisor: Supervisor, edit tx: Tx, parcel: ParcelId, new: NewRulings) -> Created<Made> {
  // Nothing is saved unless the stamp was found to be the latest, with the parcel locked.
  claim before gathering.gather_one(_, _) { docket.lock_parcel(_, _, parcel) returned _ }
  claim before docket.add_all(_, _, _, _, _, _) { last stamps.stamp_of(_) returned new.seen }

  // Nor unless the households that aren't in that tracing were checked against `heard`.
  claim before docket.add_all(_, _, _, _, _, _) { check_heard(_, _, new.heard) returned _ }

  docket.lock_parcel(edit tx, supervisor, parcel)
  ruled = verdicts_in(new)
  named = Set.of(ruled.flat_map(verdict => verdict.named())).keys()
  check_registered(edit tx, supervisor, named)

  // The grounds come from the evidence that the stamp vouches for, and from this. It's read first,
  // so that an interview which comes meanwhile fails the stamp or makes the ruling lapse.
  interviewed = statements.interviewed_among(edit tx, named)
  evidence = gathering.gather_one(edit tx, parcel)
  if new.seen != stamps.stamp_of(evidence) {
    fail error.conflict("`seen` isn't the parcel's latest stamp", code: "stale_stamp")
  }

  reported = evidence.reported
  if new.owners is some(shares) {
    error.check(
      shares.sum(share => share.area) == reported.size,
      "the owners' areas don't add up to the parcel's size",
      code: "wrong_total",
    )
  }

  check_heard(interviewed, evidence, new.heard)
  grounds = verdicts.grounds_for(ruled, reported.size, reported.statements, interviewed)
  Created(Made { ids: docket.add_all(edit tx, supervisor, parcel, ruled, grounds, new.reason) })
}

// Returns the ruling on ownership, if there is one, and then those on lettings.
fn verdicts_in(new: NewRulings) -> List<Verdict> {
  var ruled = List<Verdict>(), owners = Set<HouseholdId>(), pairs = Set<Pair>()
  if new.owners is some(shares) {
    for Share { household, .. } in shares {
      error.check(
        owners.add(household),
        "owner {household} is listed twice",
        code: "repeated_owner",
      )
    }

    ruled.push(:owners(shares))
  }

  for letting in new.lettings {
    RuledLetting { landlord, tenant, .. } = letting
    error.check(landlord != tenant, "household {landlord} lets to itself", code: "own_letting")
    error.check(
      pairs.add((landlord, tenant)),
      "the letting from {landlord} to {tenant} is listed twice",
      code: "repeated_letting",
    )
    ruled.push(:letting(letting))
  }

  error.check(not ruled.is_empty(), "it has neither owners nor lettings", code: "nothing_ruled")
  ruled
}

// The lock keeps them from being removed before the ruling is saved.
fn check_registered(edit tx: Tx, supervisor: Supervisor, named: [HouseholdId]) {
  households = access.lockable_households(supervisor)
  known = Set.of(tx.all<Int>("select id from {households} where id = any({named}) for key share"))
  for id in named {
    error.check(known.has(id), "household {id} isn't registered", code: "unknown_household")
  }
}

// A stamp only vouches for the households in the evidence. Any other may have been interviewed
// since it was read, and have said that it has no land here.
fn check_heard(interviewed: Set<HouseholdId>, evidence: ParcelEvidence, heard: [HouseholdId]) {
  claim succeeds == every id in interviewed { evidence.involved.has(id) or heard.has(id) }

  listed = Set.of(heard)
  for id in interviewed {
    if evidence.involved.has(id) or listed.has(id) { continue }
    fail error.conflict(
      "household {id} has an account that leaves this parcel out, and isn't in `heard`",
      code: "unseen_account",
    )
  }
}

// ## Withdrawing

fn withdraw(supervisor: Supervisor, edit tx: Tx, id: Int) {
  parcel = error.found(tx.one<Int>("select parcel from {access.rulings()} where id = {id}"))
  docket.lock_parcel(edit tx, supervisor, parcel)
  if docket.end_all(edit tx, supervisor, [id], :withdrawn) == 0 {
    fail error.conflict("it has been replaced or withdrawn", code: "ruling_ended")
  }
}

// ## Listing

type Status = standing | lapsed | replaced | withdrawn
data Filter is http.Query { parcel: ParcelId? = none, status: Status? = none }

data RulingRow is Row {
  id: Int,
  parcel: ParcelId,
  verdict: AsText<Verdict>,
  reason: Text,
  ruled_by: Int,
  ruled_at: Moment,
  ended: Ending?,
}

data Listed is Json {
  id: Int,
  parcel: ParcelId,
  owners: List<Share>? = none,
  letting: RuledLetting? = none,
  reason: Text,
  ruled_by: Int,
  ruled_at: Moment,
  status: Status,
}

fn list_rulings(
  _: Supervisor,
  edit tx: Tx,
  village: Int,
  filter: Filter,
  paging: Paging,
) -> Page<Listed> {
  _ = register.find_village(edit tx, village)
  var parcels = access.parcels().where("village = {village}")
  if filter.parcel is some(id) { parcels = parcels.where("id = {id}") }

  var rows = access.rulings().where("parcel in (select parcel.id from {parcels})")
  if filter.status is some(status) { rows = with_status(edit tx, rows, status) }
  page = tx.page<RulingRow>(rows, "id", paging.page())

  ids = page.items.map(row => row.id)
  standing = gathering.standing_ids(edit tx, access.rulings().where("id = any({ids})"))
  Page { items: page.items.map(row => listed(row, standing.has(row.id))), next: page.next }
}

fn with_status(edit tx: Tx, rows: Rows<Rulings>, status: Status) -> Rows<Rulings> {
  match status {
    :replaced => rows.where("ended = 'replaced'")
    :withdrawn => rows.where("ended = 'withdrawn'")
    :standing | :lapsed => {
      standing = gathering.standing_ids(edit tx, rows)
      live = tx.all<Int>("select id from {rows} where ended is null")
      wanted = live.filter(id => standing.has(id) == (status == :standing))
      rows.where("id = any({wanted})")
    }
  }
}

fn listed(row: RulingRow, is_standing: Bool) -> Listed {
  RulingRow { id, parcel, verdict, reason, ruled_by, ruled_at, ended } = row
  status: Status = match ended {
    some(:replaced) => :replaced
    some(:withdrawn) => :withdrawn
    none => if is_standing { :standing } else { :lapsed }
  }

  match verdict.value {
    :owners(owners) => Listed { id, parcel, owners, reason, ruled_by, ruled_at, status }
    :letting(letting) => Listed { id, parcel, letting, reason, ruled_by, ruled_at, status }
  }
}
