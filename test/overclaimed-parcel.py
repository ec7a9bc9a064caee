#!/usr/bin/env python3
"""Times the visits for a parcel that 20,000 owners overclaim by 1 m².

Each lets its 100 m² to one of 50 tenants, who agree.
"""
import time

from census import add, add_households, areas, deal, enter_all, report, two_servers

with two_servers():
    village = add("/villages", code="overclaimed", name="Overclaimed")
    households = add_households(village, 20_050)
    tenants, owners = households[:50], households[50:]
    parcel = add(f"/villages/{village}/parcels", code="1", size=1_999_999)

    accounts = {}
    for n, tenant in enumerate(tenants):
        accounts[tenant] = [{"parcel": parcel, "taken_in": [deal(owner, 100) for owner in owners[n::50]]}]
        for owner in owners[n::50]:
            accounts[owner] = [{"parcel": parcel, "owned": 100, "let_out": [deal(tenant, 100)]}]
    enter_all(accounts)
    assert areas(report(f"/villages/{village}/totals")) == (1_980_000, 0, 19_999)

    began = time.monotonic()
    visits = report(f"/villages/{village}/visits")["visits"]
    assert time.monotonic() - began < 5
    problem = {"kind": "overclaimed", "size": 1_999_999, "claimed": 2_000_000}
    inquiry = {"parcel": parcel, "area": 19_999, "problems": [problem]}
    assert [(visit["household"]["id"], visit["area"], visit["parcels"]) for visit in visits] == [
        (owner, 19_999, [inquiry]) for owner in sorted(owners)
    ]
