#!/usr/bin/env python3
"""No request's time may grow much faster than the paths that it handles."""
import time

from support.limits import MAX_CALLS, MAX_FACILITIES, long_codes
from support.service import circuit, full_path, order, running

SHORT, LONG, ORDERS, ROUNDS = 50, MAX_FACILITIES, 400, 5

# Twice the growth in length leaves room for noise. Comparing every two codes would be 100 times.
MAX_GROWTH = 2 * LONG / SHORT

codes = long_codes(2 * LONG)


def set_up_requests(length):
    """Sells pairs whose paths have this length. Returns requests that leave them as they began."""
    north, south = codes[:length], codes[LONG : LONG + length]
    address = server.ok("POST", "/addresses", {"label": f"{length} High Street"})["id"]
    main, backup, risky_main, risky_backup = [
        server.ok("POST", f"/addresses/{address}/circuits", circuit(f"{name}{length}", path, MAX_CALLS))["id"]
        for name, path in [("N", north), ("S", south), ("RN", north), ("RS", north)]
    ]
    risky_order = {**order(customer, risky_main, risky_backup, calls=1), "accepted_risks": {"shared": north}}
    for _ in range(ORDERS):
        server.ok("POST", "/orders", order(customer, main, backup, calls=1))
        moved = server.ok("POST", "/orders", risky_order)["id"]

    path_url = f"/circuits/{backup}/path"
    risky_url = f"/circuits/{risky_backup}/path"
    return {
        "a reroute that keeps separation": ("PUT", path_url, full_path(south[::-1])),
        "a reroute that loses it at one point": ("PUT", path_url, full_path(south[1:] + north[-1:])),
        "a reroute that shares every point": ("PUT", path_url, full_path(north)),
        "a page of orders": ("GET", f"/orders?circuit_id={backup}"),
        "a quote": ("GET", f"/addresses/{address}/pairs?calls=1&backup_calls=1"),
        "a reroute that restores separation": ("PUT", path_url, full_path(south)),
        "an order": ("POST", "/orders", order(customer, main, backup, calls=1)),
        "a new price": ("PATCH", f"/circuits/{main}", {"monthly_cents": 7}),
        "a reroute that worsens": ("PUT", risky_url, {"facilities": north[::-1], "is_fully_recorded": False}),
        "a page of worsened orders": ("GET", f"/orders?worsened=true&circuit_id={risky_backup}"),
        "a reroute that leaves only accepted risks": ("PUT", risky_url, full_path(north)),
        "an order's quote": ("GET", f"/orders/{moved}/pairs"),
        "a move that's a new sale": ("POST", f"/orders/{moved}/move", {"accepted_risks": {"shared": north}}),
        "a page of moves": ("GET", f"/orders/{moved}/moves?limit=1"),
    }


with running() as server:
    server.register(codes)
    customer = server.ok("POST", "/customers", {"name": "Acme"})["id"]
    requests = {length: set_up_requests(length) for length in (SHORT, LONG)}

    # Each request counts at its quickest, since a busy machine only ever adds time.
    times = {}
    for _ in range(ROUNDS):
        for length in (SHORT, LONG):
            for name, request in requests[length].items():
                start = time.monotonic()
                server.ok(*request)
                times.setdefault((name, length), []).append(time.monotonic() - start)

    growth = {name: min(times[name, LONG]) / min(times[name, SHORT]) for name in requests[LONG]}
    for name, factor in growth.items():
        print(f"{factor:.1f} times as long: {name}")
    too_slow = [name for name, factor in growth.items() if factor > MAX_GROWTH]
    assert not too_slow, too_slow
