#!/usr/bin/env python3
"""Fills an address to every limit, and sends the routes their largest requests."""
from concurrent.futures import ThreadPoolExecutor

from support.limits import LONGEST_LABEL, MAX_CALLS, MAX_CENTS, MAX_CIRCUITS, MAX_FACILITIES, MAX_ORDERS, long_codes
from support.service import circuit, full_path, order, running

codes = long_codes(2 * MAX_FACILITIES)
north, south = codes[:MAX_FACILITIES], codes[MAX_FACILITIES:]

with running() as server:
    server.register(codes)
    address = server.ok("POST", "/addresses", {"label": LONGEST_LABEL})["id"]
    customer = server.ok("POST", "/customers", {"name": LONGEST_LABEL})["id"]
    circuits_url = f"/addresses/{address}/circuits"
    pairs_url = f"/addresses/{address}/pairs?calls=1&backup_calls=1&limit=100"

    assert server.call("POST", circuits_url, circuit("LONG", codes[: MAX_FACILITIES + 1], 1))[0] == 400
    ids = [
        server.ok("POST", circuits_url, circuit(f"C{n}", north, MAX_CALLS, MAX_CENTS))["id"]
        for n in range(MAX_CIRCUITS)
    ]
    assert server.call("POST", circuits_url, circuit("EXTRA", north, 1))[1]["code"] == "too_many_circuits"
    assert len(server.timed("GET", circuits_url)["items"]) == 100
    assert server.all_ids(f"{circuits_url}?") == ids

    closest = server.timed("GET", pairs_url)
    assert [pair["risks"]["shared"] for pair in closest["pairs"]] == [north] * 100
    assert len(closest["shared_facilities"]) == MAX_FACILITIES

    # Every circuit lists this exchange.
    exchange = north[2::3][-1]
    correction = {"kind": "duct", "description": "𝒜" * 500}
    assert server.timed("PATCH", f"/facilities/{exchange}", correction) == {"code": exchange, **correction}
    assert {"code": exchange, **correction} in server.timed("GET", pairs_url)["shared_facilities"]
    server.timed("PATCH", f"/facilities/{exchange}", {"kind": "exchange"})

    main, backup = ids[:2]
    server.timed("PUT", f"/circuits/{backup}/path", full_path(south))
    assert [pair["is_separate"] for pair in server.timed("GET", pairs_url)["pairs"]] == [True] * 100

    new_order = order(customer, main, backup, calls=1)
    sold = [server.ok("POST", "/orders", new_order)["id"] for _ in range(MAX_ORDERS - 1)]
    sold.append(server.timed("POST", "/orders", new_order)["id"])
    assert server.call("POST", "/orders", new_order)[1]["code"] == "too_many_orders"
    # The backup is separate from every other circuit, and is at its limit in either place.
    for pair in [(ids[2], backup), (backup, ids[2])]:
        assert server.call("POST", "/orders", order(customer, *pair, calls=1))[1]["code"] == "too_many_orders"
    assert server.timed("PATCH", f"/circuits/{main}", {"capacity": MAX_ORDERS})["committed"] == MAX_ORDERS

    lost = server.timed("PUT", f"/circuits/{backup}/path", full_path(north))["lost_separation"]
    assert [(each["id"], each["risks"]["shared"]) for each in lost] == [(id, north) for id in sold]
    assert len(server.timed("GET", "/orders?standing=lost")["items"]) == 100
    assert server.all_ids("/orders?standing=lost&") == sold
    assert len(server.timed("PUT", f"/circuits/{backup}/path", full_path(north))["still_lost"]) == MAX_ORDERS
    assert len(server.timed("PUT", f"/circuits/{backup}/path", full_path(south))["gained_separation"]) == MAX_ORDERS

    # Reroutes that touch this many orders take turns, and none may run out of time in the queue.
    def turn_round(by):
        return server.call("PUT", f"/circuits/{backup}/path", full_path(south[by:] + south[:by]))[0]

    with ThreadPoolExecutor(10) as pool:
        statuses = list(pool.map(turn_round, range(1, 11)))
    assert statuses == [200] * 10, statuses

    server.timed("DELETE", f"/orders/{sold[0]}")

    # These customers accept as many shared points as there can be, and are moved into as many others.
    main, backup = ids[2:4]
    new_order = {**order(customer, main, backup, calls=1), "accepted_risks": {"shared": north}}
    sold = [server.ok("POST", "/orders", new_order)["id"] for _ in range(MAX_ORDERS)]
    assert server.timed("PUT", f"/circuits/{backup}/path", full_path(north[::-1]))["worsened"] == []
    server.timed("PUT", f"/circuits/{main}/path", {"facilities": south, "is_fully_recorded": False})
    server.timed("PUT", f"/circuits/{backup}/path", full_path(south))
    worsened = server.timed("PUT", f"/circuits/{main}/path", full_path(south))["worsened"]
    assert [(each["id"], each["unaccepted_risks"]["shared"]) for each in worsened] == [(id, south) for id in sold]
    assert len(server.timed("GET", "/orders?worsened=true")["items"]) == 100
    assert server.all_ids("/orders?worsened=true&") == sold
