// What the scenes share. Each other file in this folder tests one subject, by running the real
// server through src/main.fakes. A helper that only one subject needs is in that subject's file.
import json
import server/db { Step }
import server/scenarios { Reply, TestClient, as_user }
import /src/accounts { Entry, NewAccount }
import /src/database
import /src/codes
import /src/examples { lease }
import /src/land
import /src/main { admin_token }
import /src/rulings { NewRulings }
import /src/verdicts { Verdict }

// ## Callers

pub fn with_token(name: Str, token: Str) -> TestClient {
  as_user(name).with_header("authorization", "Bearer {token}")
}

pub fn admin() -> TestClient { with_token("admin", admin_token) }

pub fn add_user(name: Str, role: Str) -> TestClient {
  id = admin()
    .post("/users", json.object().put("name", name).put("role", role).finish())
    .int_at("id")
  with_token(name, admin().post("/users/{id}/token", "").text_at("token"))
}

// ## Reading a reply

// Each item of the list at that path, to be read like a reply of its own.
pub fn items_in(reply: Reply, list: Str) -> List<Reply> {
  List.filled_by(reply.int_at("{list}.size"), at => {
    Reply { ..reply, body: reply.json_at("{list}.{at}") }
  })
}

// Each item of a list in a reply, as the numbers in some of its fields.
pub fn rows_in(reply: Reply, list: Str, fields: [Str]) -> List<List<Int>> {
  items_in(reply, list).map(item => fields.map(field => item.int_at(field)))
}

// The id of each record in a page, with the text in one of its fields.
pub fn ids_with(page: Reply, field: Str) -> List<(Int, Text)> {
  items_in(page, "items").map(item => (item.int_at("id"), item.text_at(field)))
}

// The kind of each problem in the list at that path.
fn kinds_in(reply: Reply, problems: Str) -> List<Text> {
  items_in(reply, problems).map(problem => problem.text_at("kind"))
}

pub fn areas_in(reply: Reply) -> (Int, Int, Int) {
  (reply.int_at("cultivated"), reply.int_at("idle"), reply.int_at("unresolved"))
}

pub fn is_taken(reply: Reply) -> Bool {
  reply.status() == 409 and reply.text_at("code") == "code_taken"
}

pub fn is_stale(reply: Reply) -> Bool {
  reply.status() == 409 and reply.text_at("code") == "stale_stamp"
}

// The household whose account the supervisor is told to read, if that's why it's refused.
pub fn unseen_in(reply: Reply) -> Int? {
  if reply.status() != 409 or reply.text_at("code") != "unseen_account" { return none }
  reply.text_at("error").words().filter_map(word => word.to_int()).first()
}

// ## The register

pub fn named(code: Str) -> Text { json.object().put("code", code).put("name", code).finish() }

pub fn survey(code: Str, size: Int) -> Text {
  json.object().put("code", code).put("size", size).finish()
}

pub fn add_village(code: Str) -> Int { admin().post("/villages", named(code)).int_at("id") }

pub fn add_parcel(village: Int, code: Str, size: Int) -> Int {
  admin().post("/villages/{village}/parcels", survey(code, size)).int_at("id")
}

pub fn add_household(village: Int, code: Str) -> Int {
  admin().post("/villages/{village}/households", named(code)).int_at("id")
}

pub fn look_up(list: Str, code: Str) -> List<(Int, Text)> {
  ids_with(admin().get("{list}?code={code.percent_encode()}"), "code")
}

// The body for a village whose tolerance is written as `value`.
pub fn tolerating(code: Str, value: Str) -> Text {
  named(code).trim_suffix("}") + `,"tolerance":` + value + "}"
}

pub fn set_tolerance(village: Int, tolerance: Int) {
  code = village_totals(village).text_at("village.code")
  expect admin().put("/villages/{village}", tolerating(code, "{tolerance}")).status() == 204
}

pub fn tolerances() -> List<Int> {
  rows_in(admin().get("/villages"), "items", ["tolerance"]).map(row => row[0])
}

// ## Accounts

pub fn enter(
  client: TestClient,
  household: Int,
  parcels: List<Entry>,
  replaces: Int? = none,
) -> Reply {
  client.put("/households/{household}/account", json.encode(NewAccount { replaces, parcels }))
}

// Enters a household's account in place of any that it has.
pub fn say(household: Int, parcels: List<Entry>) {
  last = admin().get("/households/{household}/account")
  replaces = if last.status() == 404 { none } else { some(last.int_at("revision")) }
  expect enter(admin(), household, parcels, replaces).status() == 200
}

// ## Reports

pub fn village_totals(village: Int) -> Reply { admin().get("/villages/{village}/totals") }
pub fn village_visits(village: Int) -> Reply { admin().get("/villages/{village}/visits") }

pub fn tracing_of(parcel: Int) -> Reply { admin().get("/parcels/{parcel}/tracing") }
pub fn stamp_of(parcel: Int) -> Text { tracing_of(parcel).text_at("stamp") }

pub fn cultivators_of(village: Int) -> List<List<Int>> {
  rows_in(village_totals(village), "cultivators", ["household.id", "cultivated"])
}

// Each visit's household, or "parcel" if it has none, and the area that it could settle.
pub fn return_visits(village: Int) -> List<Text> {
  items_in(village_visits(village), "visits").map(visit => {
    is_to_parcel = visit.json_at("household") == "null"
    whom = if is_to_parcel { "parcel" } else { visit.text_at("household.name") }
    "{whom} {visit.int_at("area")}"
  })
}

pub fn problem_kinds(parcel: Int) -> List<Text> { kinds_in(tracing_of(parcel), "problems") }

// The kind of each problem on the visit at that place in the list, in its first parcel.
pub fn asked_about(village: Int, place: Int) -> List<Text> {
  kinds_in(village_visits(village), "visits.{place}.parcels.0.problems")
}

// ## Rulings

pub fn rule_on(
  parcel: Int,
  seen: Str,
  ruled: [Verdict],
  client: TestClient = admin(),
  heard: [Int] = [],
) -> Reply {
  var new = NewRulings { seen, reason: "I checked", heard }
  for verdict in ruled {
    match verdict {
      :owners(shares) => new.owners = shares
      :letting(letting) => new.lettings.push(letting)
    }
  }

  // `heard` is optional, so it's left out when there's nobody in it.
  client.post("/parcels/{parcel}/rulings", json.encode(new).replace(`,"heard":[]`, ""))
}

// Rules with the latest stamp, and returns the ids.
pub fn rule(parcel: Int, ruled: [Verdict], heard: [Int] = []) -> List<Int> {
  reply = rule_on(parcel, stamp_of(parcel), ruled, heard: heard)
  expect reply.status() == 201
  json.decode<List<Int>>(reply.json_at("ids"))
}

pub fn withdraw(ruling: Int) -> Reply { admin().delete("/rulings/{ruling}") }

// Each listed ruling's id and status.
pub fn rulings_in(village: Int, query: Str = "") -> List<(Int, Text)> {
  ids_with(admin().get("/villages/{village}/rulings{query}"), "status")
}

pub fn statuses_in(village: Int) -> List<Text> { rulings_in(village).map(((_, status)) => status) }

// ## Villages to start from

// A village with one parcel of 1000 m² and three households, and an enumerator.
pub data Site { village: Int, field: Int, ann: Int, bo: Int, cy: Int, eve: TestClient }

pub fn set_up_site() -> Site {
  village = add_village("east")
  Site {
    village,
    field: add_parcel(village, "1", 1000),
    ann: add_household(village, "ann"),
    bo: add_household(village, "bo"),
    cy: add_household(village, "cy"),
    eve: add_user("eve", "enumerator"),
  }
}

pub fn anns_field(site: Site) -> Entry {
  Entry { parcel: site.field, owned: 1000, idle: 100, let_out: [lease(site.bo, 600)] }
}

pub fn bos_field(site: Site, area: land.PositiveArea) -> Entry {
  Entry { parcel: site.field, taken_in: [lease(site.ann, area)] }
}

// Ann owns the field, leaves 100 idle, and says that she leases 600 to Bo. He says 500.
pub fn set_up_dispute() -> Site {
  site = set_up_site()
  say(site.ann, [anns_field(site)])
  say(site.bo, [bos_field(site, 500)])
  site
}

pub fn anns_rounded_field(site: Site) -> Entry {
  Entry { ..anns_field(site), let_out: [lease(site.bo, 560)] }
}

// Ann owns the field, leaves 100 idle, and says that she leases 560 to Bo. He says 600.
pub fn set_up_rounding(tolerance: Int = 50) -> Site {
  site = set_up_site()
  if tolerance > 0 { set_tolerance(site.village, tolerance) }
  say(site.ann, [anns_rounded_field(site)])
  say(site.bo, [bos_field(site, 600)])
  site
}

// ## Older builds
// Each of these is the list of migrations that a build had, to pass to `with_saved_data`.

pub const before_twins: List<Step> = database.first_steps  // Codes only ignored case.
pub const before_rulings: List<Step> = before_twins + codes.reading_steps
pub const before_tolerances: List<Step> = before_rulings + database.ruling_steps
pub const before_capitals: List<Step> = before_tolerances + database.tolerance_steps
pub const with_capitals: List<Step> = before_capitals + codes.capital_steps
