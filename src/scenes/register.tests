// Registering villages, parcels and households. codes.tests has more about their codes.
import server/scenarios { anonymous }
import /src/main { with_server }
import ./helpers { add_household, add_parcel, add_user, add_village, admin, named, survey }

with main

test "a village is registered once, by a supervisor" {
  with_server(() => {
    expect anonymous().post("/villages", named("V1")).status() == 401
    expect admin().post("/villages", named("V1")).status() == 201
    expect admin().post("/villages", named("v1")).text_at("code") == "code_taken"
    expect admin().post("/villages", named("V1 ")).status() == 400
  })
}

test "parcels and households have codes that are unique in their village" {
  with_server(() => {
    (east, west) = (add_village("east"), add_village("west"))
    for (kind, first, second) in [
      ("parcels", survey("7a", 10), survey("8", 10)),
      ("households", named("7a"), named("8")),
    ] {
      id = admin().post("/villages/{east}/{kind}", first).int_at("id")
      other = admin().post("/villages/{east}/{kind}", second).int_at("id")
      expect admin().post("/villages/{east}/{kind}", first).text_at("code") == "code_taken"
      expect admin().put("/{kind}/{other}", first).text_at("code") == "code_taken"
      expect admin().post("/villages/{west}/{kind}", first).status() == 201
      expect admin().post("/villages/99/{kind}", first).status() == 404

      expect admin().get("/villages/{east}/{kind}").int_at("items.size") == 2
      found = admin().get("/villages/{east}/{kind}?code=7A")
      expect found.int_at("items.size") == 1 and found.int_at("items.0.id") == id
      expect admin().get("/villages/99/{kind}").status() == 404
    }
  })
}

test "a parcel's size is a whole, positive number of square meters" {
  with_server(() => {
    path = "/villages/{add_village("east")}/parcels"
    for size in ["0", "-1", "1.5", "100000000001"] {
      expect admin().post(path, `{"code":"1","size":` + size + "}").status() == 400
    }

    expect admin().post(path, survey("1", 100_000_000_000)).status() == 201
  })
}

test "a mistake in the register can be corrected or removed" {
  with_server(() => {
    village = add_village("est")
    (parcel, household) = (add_parcel(village, "1", 10), add_household(village, "an"))
    expect admin().put("/villages/{village}", named("east")).status() == 204
    expect admin().put("/parcels/{parcel}", survey("1", 100)).status() == 204
    expect admin().put("/households/{household}", named("ann")).status() == 204
    expect admin().get("/villages?code=east").text_at("items.0.name") == "east"
    expect admin().get("/parcels/{parcel}").int_at("size") == 100
    expect admin().get("/households/{household}").text_at("name") == "ann"

    expect admin().delete("/villages/{village}").text_at("code") == "in_use"
    for path in ["/parcels/{parcel}", "/households/{household}", "/villages/{village}"] {
      expect admin().delete(path).status() == 204 and admin().delete(path).status() == 404
    }
  })
}

test "an enumerator registers households, but not villages or parcels" {
  with_server(() => {
    (eve, village) = (add_user("eve", "enumerator"), add_village("east"))
    parcel = add_parcel(village, "1", 10)
    expect eve.post("/villages/{village}/households", named("ann")).status() == 201
    expect eve.get("/villages/{village}/parcels").int_at("items.size") == 1
    expect eve.post("/villages", named("west")).status() == 403
    expect eve.put("/villages/{village}", named("west")).status() == 403
    expect eve.delete("/villages/{village}").status() == 403
    expect eve.post("/villages/{village}/parcels", survey("2", 10)).status() == 403
    expect eve.put("/parcels/{parcel}", survey("1", 20)).status() == 403
    expect eve.delete("/parcels/{parcel}").status() == 403
  })
}
