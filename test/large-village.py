#!/usr/bin/env python3
"""Takes a census through two copies of the built server, with many enumerators at once.

One village has a chain of lettings on each of many parcels. Another is a single estate,
whose owner's account is as large as a request may be. Supervisors rule on both. In a third,
they race for each code, and in a fourth, rulings race with accounts. The first two are also
counted with a tolerance.
"""
import os
import time
import unicodedata
import urllib.parse
from concurrent.futures import ThreadPoolExecutor

from census import (
    add, add_households, areas, call, deal, encode, enter_all, in_parallel, report, send, two_servers,
)

HOUSEHOLDS = int(os.environ.get("HOUSEHOLDS", 2000))
PARCELS = 3 * HOUSEHOLDS
MAX_BODY = 1 << 20


def stamp_of(parcel):
    return call("GET", f"/parcels/{parcel}/tracing")["stamp"]


def rule(parcel, reason="I checked", **ruled):
    body = {"seen": stamp_of(parcel), "reason": reason, **ruled}
    return call("POST", f"/parcels/{parcel}/rulings", body, expect=201)["ids"]


def tolerate(village, code, tolerance):
    body = {"code": code, "name": code, "tolerance": tolerance}
    assert send("PUT", f"/villages/{village}", body)[0] == 204


def listed(village, status):
    """The ids on every page."""
    path = f"/villages/{village}/rulings?status={status}"
    page = report(path)
    ids = [ruling["id"] for ruling in page["items"]]
    while page.get("next"):
        page = call("GET", f"{path}&after={page['next']}")
        ids += [ruling["id"] for ruling in page["items"]]
    return ids


def check_village():
    """Each parcel is leased and then sharecropped. On one in ten, the sharecropper disagrees."""
    village = add("/villages", code="large", name="Large")
    households = add_households(village, HOUSEHOLDS)
    path = f"/villages/{village}/parcels"
    parcels = in_parallel(lambda n: add(path, code=f"{n}", size=1000), range(PARCELS))

    accounts = {household: [] for household in households}
    for n, parcel in enumerate(parcels):
        owner, tenant, cropper = (households[(n + step) % HOUSEHOLDS] for step in range(3))
        accounts[owner].append({"parcel": parcel, "owned": 1000, "let_out": [deal(tenant, 600)]})
        accounts[tenant].append({
            "parcel": parcel,
            "taken_in": [deal(owner, 600)],
            "let_out": [deal(cropper, 200, "sharecrop")],
            "idle": 50,
        })
        said = 250 if n % 10 == 0 else 200
        accounts[cropper].append({"parcel": parcel, "taken_in": [deal(tenant, said, "sharecrop")]})
    enter_all(accounts)

    unresolved = 250 * len(range(0, PARCELS, 10))
    expected = (950 * PARCELS - unresolved, 50 * PARCELS, unresolved)
    for totals in in_parallel(report, [f"/villages/{village}/totals"] * 8):
        assert areas(totals) == expected, areas(totals)
    visits = report(f"/villages/{village}/visits")["visits"]
    assert sum(visit["area"] for visit in visits) == 2 * unresolved

    tolerate(village, "large", 50)
    assert areas(report(f"/villages/{village}/totals")) == (950 * PARCELS, 50 * PARCELS, 0)
    assert report(f"/villages/{village}/visits")["visits"] == []
    tolerate(village, "large", 49)

    def settle(n):
        tenant, cropper = (households[(n + step) % HOUSEHOLDS] for step in (1, 2))
        return rule(parcels[n], lettings=[{"landlord": tenant, "tenant": cropper, "sharecrop": 220}])[0]

    ids = in_parallel(settle, range(0, PARCELS, 10))
    totals = report(f"/villages/{village}/totals")
    assert areas(totals) == (950 * PARCELS, 50 * PARCELS, 0)
    assert totals["unresolved_without_rulings"] == unresolved
    assert listed(village, "standing") == sorted(ids)

    # One more household claims a square meter of as many parcels as a request has room for.
    claimed = parcels[:(MAX_BODY - 100) // len('{"parcel":999999,"owned":1},')]
    rival = add(f"/villages/{village}/households", code="rival", name="Rival")
    enter_all({rival: [{"parcel": parcel, "owned": 1} for parcel in claimed]})
    holding = report(f"/households/{rival}/holding")
    assert len(holding["parcels"]) == len(claimed) and holding["cultivated"] == 0
    assert report(f"/villages/{village}/visits")["visits"][0]["household"]["id"] == rival


def check_estate():
    """The owner lets 20 m² to each tenant, which is 10 more in all than there is.

    Of the tenants, 1000 agree, 1000 disagree, and the rest haven't been interviewed.
    """
    village = add("/villages", code="estate", name="Estate")
    count = (MAX_BODY - 100) // len(encode(deal(99999, 20)) + ",")
    owner, *tenants = add_households(village, count + 1)
    parcel = add(f"/villages/{village}/parcels", code="1", size=20 * count - 10)

    accounts = {
        tenant: [{"parcel": parcel, "taken_in": [deal(owner, 20 - n % 2)]}]
        for n, tenant in enumerate(tenants[:2000])
    }
    let_out = [deal(tenant, 20) for tenant in tenants]
    accounts[owner] = [{"parcel": parcel, "owned": 20 * count - 10, "let_out": let_out}]
    enter_all(accounts)

    cultivated = 20 * 1000
    expected = (cultivated, 0, 20 * count - 10 - cultivated)
    assert len(report(f"/households/{owner}/account")["parcels"][0]["let_out"]) == count
    assert areas(report(f"/parcels/{parcel}/tracing")) == expected
    assert areas(report(f"/villages/{village}/totals")) == expected
    assert report(f"/households/{tenants[0]}/holding")["cultivated"] == 20
    visits = report(f"/villages/{village}/visits")["visits"]
    assert (visits[0]["household"]["id"], visits[0]["area"]) == (owner, 20 * 1000)
    assert [visit["area"] for visit in visits[1:]] == [20] * (count - 1000)

    # A tolerance settles the disputes. The owner is still overdrawn, and the rest still unconfirmed.
    tolerate(village, "estate", 1000)
    tracing = report(f"/parcels/{parcel}/tracing")
    assert sum(letting.get("within_tolerance", False) for letting in tracing["lettings"]) == 1000
    assert areas(tracing) == areas(report(f"/villages/{village}/totals")) == (40_000, 0, 20 * count - 40_010)
    assert report(f"/households/{tenants[1]}/holding")["cultivated"] == 20
    visits = report(f"/villages/{village}/visits")["visits"]
    assert [visit["area"] for visit in visits] == [20] * (count - 2000) + [0]
    tolerate(village, "estate", 0)

    # Each request is nearly as large as it may be, and has the longest reason.
    reason = "\U0001f33e" * 500
    lettings = [{"landlord": owner, "tenant": tenant, "lease": 19} for tenant in tenants]
    lettings = lettings[:(MAX_BODY - 7000) // len(encode(lettings[-1]) + ",")]
    began = time.monotonic()
    replaced, standing = (rule(parcel, reason, lettings=lettings) for _ in range(2))
    print(f"{len(lettings)} lettings were ruled twice in {time.monotonic() - began:.2f} s", flush=True)
    assert len(replaced) == len(lettings) and replaced + standing == sorted(replaced + standing)

    totals = report(f"/villages/{village}/totals")
    assert sum(each["cultivated"] for each in totals["cultivators"] if each["household"]["id"] != owner) == 19 * 2000
    assert totals["unresolved_without_rulings"] == expected[2]
    assert report(f"/parcels/{parcel}/tracing")["rulings"] == standing
    assert report(f"/households/{tenants[1]}/holding")["cultivated"] == 19
    visits = report(f"/villages/{village}/visits")["visits"]
    assert len(visits) == count - 2000 and sum(visit["area"] for visit in visits) == totals["unresolved"]
    assert listed(village, "replaced") == replaced and listed(village, "lapsed") == []

    owners = [{"household": tenant, "area": 1} for tenant in tenants]
    owners.append({"household": owner, "area": 19 * count - 10})
    [ruling] = rule(parcel, reason, owners=owners)
    assert report(f"/parcels/{parcel}/tracing")["rulings"] == standing + [ruling]
    assert send("DELETE", f"/rulings/{ruling}")[0] == 204
    assert report(f"/villages/{village}/rulings?status=withdrawn")["items"][0]["owners"] == owners


def check_codes():
    """Twenty spellings of each code are added at once. The longest has all of its 40 characters."""
    path = f"/villages/{add('/villages', code='codes', name='Codes')}/households"
    for n in range(100):
        code = f"{n:02}" + "\u1f82" * 18  # Each is a letter with three marks.
        spellings = [code + "\u200b" * count for count in range(2, 21)]
        spellings.append(code[:-6] + unicodedata.normalize("NFD", code[-6:]))
        replies = in_parallel(lambda typed: send("POST", path, {"code": typed, "name": "Bo"}), spellings)
        statuses = [status for status, _ in replies]
        assert sorted(statuses) == [201] + [409] * 19, statuses
        found = call("GET", f"{path}?code={urllib.parse.quote(code)}")["items"]
        assert [household["code"] for household in found] == [spellings[statuses.index(201)]]


def check_racing_rulings():
    """Ten supervisors rule on one stamp while the tenant changes its figure, or drops the parcel."""
    village = add("/villages", code="rulings", name="Rulings")
    ann, bo = add_households(village, 2)
    parcel = add(f"/villages/{village}/parcels", code="1", size=1000)
    enter_all({ann: [{"parcel": parcel, "owned": 1000, "let_out": [deal(bo, 600)]}], bo: []})
    for turn in range(1, 101):
        entries = [{"parcel": parcel, "taken_in": [deal(ann, turn)]}] if turn % 2 else []
        body = {"seen": stamp_of(parcel), "reason": "I checked", "lettings": [{"landlord": ann, "tenant": bo}]}
        requests = [("POST", f"/parcels/{parcel}/rulings", body)] * 10
        requests.insert(turn % 11, ("PUT", f"/households/{bo}/account", {"replaces": turn, "parcels": entries}))
        statuses = sorted(status for status, _ in in_parallel(lambda request: send(*request), requests))
        assert statuses in ([200, 201] + [409] * 9, [200] + [409] * 10), statuses
        if 201 in statuses:
            assert call("GET", f"/parcels/{parcel}/tracing")["rulings"] == []

    # Whichever of a withdrawal and a replacement comes second is refused. A withdrawal is quicker,
    # so it's sent a little later each time, to arrive at every stage of the replacement.
    lettings = [{"landlord": ann, "tenant": bo, "lease": 5}]
    with ThreadPoolExecutor(1) as pool:
        for turn in range(200):
            [ruling] = rule(parcel, lettings=lettings)
            body = {"seen": stamp_of(parcel), "reason": "I checked", "lettings": lettings}
            replacement = pool.submit(send, "POST", f"/parcels/{parcel}/rulings", body)
            time.sleep(turn / 50_000)
            statuses = send("DELETE", f"/rulings/{ruling}")[0], replacement.result()[0]
            assert statuses in ((204, 409), (409, 201)), statuses


with two_servers():
    check_village()
    check_estate()
    check_codes()
    check_racing_rulings()
