#!/usr/bin/env python3
"""Fills an address to every limit, and sends the routes their largest requests."""
import time
from concurrent.futures import ThreadPoolExecutor

from support.service import circuit, full_path, order, running

CIRCUITS, FACILITIES, ORDERS, CALLS, CENTS = 200, 500, 1000, 10**6, 10**12

# Codes that only differ at the end take the longest to compare.
codes = [f"{n:064}" for n in range(2 * FACILITIES)]
north, south = codes[:FACILITIES], codes[FACILITIES:]


def timed(method, path, body=None):
    start = time.monotonic()
    reply = server.ok(method, path, body)
    print(f"{time.monotonic() - start:.2f} s: {method} {path}")
    return reply


with running() as server:
    server.register(codes)
    address = server.ok("POST", "/addresses", {"label": "𝒜" * 200})["id"]
    customer = server.ok("POST", "/customers", {"name": "𝒜" * 200})["id"]
    circuits_url = f"/addresses/{address}/circuits"
    pairs_url = f"/addresses/{address}/pairs?calls=1&backup_calls=1&limit=100"

    assert server.call("POST", circuits_url, circuit("LONG", codes[: FACILITIES + 1], 1))[0] == 400
    ids = [server.ok("POST", circuits_url, circuit(f"C{n}", north, CALLS, CENTS))["id"] for n in range(CIRCUITS)]
    assert server.call("POST", circuits_url, circuit("EXTRA", north, 1))[1]["code"] == "too_many_circuits"
    assert len(timed("GET", circuits_url)["items"]) == 100
    assert server.all_ids(f"{circuits_url}?") == ids

    closest = timed("GET", pairs_url)
    assert [pair["risks"]["shared"] for pair in closest["pairs"]] == [north] * 100
    assert len(closest["shared_facilities"]) == FACILITIES

    # Every circuit lists this exchange.
    exchange = north[2::3][-1]
    correction = {"kind": "duct", "description": "𝒜" * 500}
    assert timed("PATCH", f"/facilities/{exchange}", correction) == {"code": exchange, **correction}
    assert {"code": exchange, **correction} in timed("GET", pairs_url)["shared_facilities"]
    timed("PATCH", f"/facilities/{exchange}", {"kind": "exchange"})

    main, backup = ids[:2]
    timed("PUT", f"/circuits/{backup}/path", full_path(south))
    assert [pair["is_separate"] for pair in timed("GET", pairs_url)["pairs"]] == [True] * 100

    new_order = order(customer, main, backup, calls=1)
    sold = [server.ok("POST", "/orders", new_order)["id"] for _ in range(ORDERS - 1)]
    sold.append(timed("POST", "/orders", new_order)["id"])
    assert server.call("POST", "/orders", new_order)[1]["code"] == "too_many_orders"
    # The backup is separate from every other circuit, and is at its limit in either place.
    for pair in [(ids[2], backup), (backup, ids[2])]:
        assert server.call("POST", "/orders", order(customer, *pair, calls=1))[1]["code"] == "too_many_orders"
    assert timed("PATCH", f"/circuits/{main}", {"capacity": ORDERS})["committed"] == ORDERS

    lost = timed("PUT", f"/circuits/{backup}/path", full_path(north))["lost_separation"]
    assert [(each["id"], each["risks"]["shared"]) for each in lost] == [(id, north) for id in sold]
    assert len(timed("GET", "/orders?standing=lost")["items"]) == 100
    assert server.all_ids("/orders?standing=lost&") == sold
    assert len(timed("PUT", f"/circuits/{backup}/path", full_path(north))["still_lost"]) == ORDERS
    assert len(timed("PUT", f"/circuits/{backup}/path", full_path(south))["gained_separation"]) == ORDERS

    # Reroutes that touch this many orders take turns, and none may run out of time in the queue.
    def turn_round(by):
        return server.call("PUT", f"/circuits/{backup}/path", full_path(south[by:] + south[:by]))[0]

    with ThreadPoolExecutor(10) as pool:
        statuses = list(pool.map(turn_round, range(1, 11)))
    assert statuses == [200] * 10, statuses

    timed("DELETE", f"/orders/{sold[0]}")

    # These customers accept as many shared points as there can be, and are moved into as many others.
    main, backup = ids[2:4]
    new_order = {**order(customer, main, backup, calls=1), "accepted_risks": {"shared": north}}
    sold = [server.ok("POST", "/orders", new_order)["id"] for _ in range(ORDERS)]
    assert timed("PUT", f"/circuits/{backup}/path", full_path(north[::-1]))["worsened"] == []
    timed("PUT", f"/circuits/{main}/path", {"facilities": south, "is_fully_recorded": False})
    timed("PUT", f"/circuits/{backup}/path", full_path(south))
    worsened = timed("PUT", f"/circuits/{main}/path", full_path(south))["worsened"]
    assert [(each["id"], each["unaccepted_risks"]["shared"]) for each in worsened] == [(id, south) for id in sold]
    assert len(timed("GET", "/orders?worsened=true")["items"]) == 100
    assert server.all_ids("/orders?worsened=true&") == sold
