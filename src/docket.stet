// Saves and loads rulings. A ruling is live until it's replaced or withdrawn. Whether a live one
// stands isn't stored, but worked out from its grounds, so saving an account never touches it.
import error
import json { AsText, Json }
import sql { Row, Rows }
import server/db { Tx }
import server/row
import ./access { Rulings, Supervisor }
import ./land { HouseholdId, ParcelId, Statement }
import ./register { Parcel }
import ./statements
import ./verdicts { Grounds, Ruling, Verdict }

// ## Saving

// Whatever makes or ends a ruling calls this first, so those take turns on each parcel. Adding a
// statement needs a share of the same lock, for its foreign key. So until the commit, the parcel
// keeps its size, and an account can only stop mentioning it. `find_for_update` is too weak for
// that.
pub fn lock_parcel(edit tx: Tx, supervisor: Supervisor, parcel: ParcelId) {
  parcels = access.writable_parcels(supervisor)
  _ = error.found(tx.one<Int>("select id from {parcels} where id = {parcel} for update"))
}

data PartyRow is Row { ruling: Int, parcel: ParcelId, household: HouseholdId }

// Saves each verdict on its grounds, in place of any on the same matter, and returns their ids.
pub fn add_all(
  edit tx: Tx,
  supervisor: Supervisor,
  parcel: ParcelId,
  new: [Verdict],
  grounds: [Grounds],
  reason: Str,
) -> List<Int> {
  require grounds.size == new.size

  matters = Set.of(new.map(verdict => verdict.matter()))
  earlier = live(edit tx, access.rulings().where("parcel = {parcel}"))
  replaced = earlier.filter(row => matters.has(row.verdict.value.matter()))
  _ = end_all(edit tx, supervisor, replaced.map(row => row.id), :replaced)

  (verdict_texts, grounds_texts) =
    (new.map(each => AsText(each)), grounds.map(each => AsText(each)))
  ids = tx.execute_all<Int>("""
    insert into {access.writable_rulings(supervisor)}
      (parcel, verdict, grounds, reason, ruled_by, ruled_at)
    select {parcel}, new.verdict, new.grounds, {reason}, {supervisor.id.user}, now()
    from unnest({verdict_texts}::json[], {grounds_texts}::json[])
      with ordinality as new (verdict, grounds, at)
    order by new.at returning id
    """)
    .sorted()

  var parties = List<PartyRow>()
  for at, verdict in new {
    for household in verdict.named() {
      parties.push(PartyRow { ruling: ids[at], parcel, household })
    }
  }

  _ = tx.insert_all(access.writable_parties(supervisor), parties)
  ids
}

pub type Ending = replaced | withdrawn
pub Ending is Row

// Returns how many of them were still live.
pub fn end_all(edit tx: Tx, supervisor: Supervisor, ids: [Int], ending: Ending) -> Int {
  tx.execute("delete from {access.writable_parties(supervisor)} where ruling = any({ids})")
  tx.execute_and_count("""
    update {access.writable_rulings(supervisor)} set ended = {ending}
    where id = any({ids}) and ended is null
    """)
}

// ## Loading

data LiveRow is Row {
  id: Int,
  parcel: ParcelId,
  verdict: AsText<Verdict>,
  grounds: AsText<Grounds>,
}

fn live(edit tx: Tx, rows: Rows<Rulings>) -> List<LiveRow> {
  tx.all<LiveRow>("select id, parcel, verdict, grounds from {rows} where ended is null order by id")
}

// Returns those of `rows` that stand on each of these parcels, if any do.
pub fn standing_on(
  edit tx: Tx,
  parcels: [Parcel],
  said: Map<ParcelId, List<Statement>>,
  rows: Rows<Rulings>,
) -> Map<ParcelId, List<Ruling>> {
  ids = parcels.map(parcel => parcel.id)
  var by_parcel = Map<ParcelId, List<Ruling>>(), named = Set<HouseholdId>()
  found = live(edit tx, rows.where("parcel = any({ids})"))
  for LiveRow { id, parcel, verdict, grounds } in take found {
    named.extend(verdict.value.named())
    by_parcel.get_or_insert(parcel, [])
      .push(Ruling { id, verdict: verdict.value, grounds: grounds.value })
  }

  if by_parcel.is_empty() { return by_parcel }

  interviewed = statements.interviewed_among(edit tx, named.keys())
  for parcel in parcels {
    if edit by_parcel.get(parcel.id) is some(own) {
      own = verdicts.standing(own, parcel.size, said[parcel.id], interviewed)
    }
  }

  by_parcel.retain((_, own) => not own.is_empty())
  by_parcel
}

// Neither count ever falls, so together they tell whether a parcel's rulings have changed. A stamp
// hashes this JSON, so it has to stay as it is.
pub data History is Json, Row { made: Int, ended: Int }

pub fn history(edit tx: Tx, parcel: ParcelId) -> History {
  row.required(tx.one<History>("""
    select count(*) as made, count(ended) as ended from {access.rulings()} where parcel = {parcel}
    """))
}
