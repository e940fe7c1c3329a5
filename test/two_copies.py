#!/usr/bin/env python3
"""Two copies of the server share a database, and race to sell and reroute the same circuits."""
from concurrent.futures import ThreadPoolExecutor

from support.service import circuit, full_path, order, running

with running() as one, running(port_offset=1) as other, ThreadPoolExecutor(8) as pool:
    servers = [one, other]
    one.register(["E1", "D1", "X1", "E2", "D2", "X2", "E3", "D3", "X3"])
    address = one.ok("POST", "/addresses", {"label": "1 High Street"})["id"]
    customer = one.ok("POST", "/customers", {"name": "Acme"})["id"]
    ids = [
        one.ok("POST", f"/addresses/{address}/circuits", circuit(f"C{n}", [f"E{n}", f"D{n}", f"X{n}"], 30))["id"]
        for n in (1, 2)
    ]

    def sell(n):
        return servers[n % 2].call("POST", "/orders", order(customer, ids[n % 2], ids[1 - n % 2], calls=3))

    replies = list(pool.map(sell, range(40)))
    assert sorted(status for status, _ in replies) == [201] * 10 + [409] * 30, replies
    assert [other.ok("GET", f"/circuits/{id}")["committed"] for id in ids] == [30, 30]
    sold = sorted(reply["id"] for status, reply in replies if status == 201)

    def reroute(n, duct):
        path = full_path([f"E{n + 1}", duct, f"X{n + 1}"])
        return servers[n].ok("PUT", f"/circuits/{ids[n]}/path", path)

    # Neither move does harm alone, so whichever comes second has to list everyone.
    for _ in range(10):
        replies = pool.map(reroute, [0, 1], ["D3", "D3"])
        assert [lost["id"] for reply in replies for lost in reply["lost_separation"]] == sold
        replies = pool.map(reroute, [0, 1], ["D1", "D2"])
        assert [gained["id"] for reply in replies for gained in reply["gained_separation"]] == sold
