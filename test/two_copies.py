#!/usr/bin/env python3
"""Two copies of the server share a database, and race to sell, reroute, move and correct the same records."""
from concurrent.futures import ThreadPoolExecutor
from datetime import datetime

from support.service import circuit, full_path, order, running

with running() as one, running(port_offset=1) as other, ThreadPoolExecutor(8) as pool:
    servers = [one, other]
    one.register(["E1", "D1", "X1", "E2", "D2", "X2", "E3", "D3", "X3"])
    address = one.ok("POST", "/addresses", {"label": "1 High Street"})["id"]
    customer = one.ok("POST", "/customers", {"name": "Acme"})["id"]
    ids = [
        one.ok("POST", f"/addresses/{address}/circuits", circuit(f"C{n}", [f"E{n}", f"D{n}", f"X{n}"], 30))["id"]
        for n in (1, 2)
    ]

    def sell(n):
        return servers[n % 2].call("POST", "/orders", order(customer, ids[n % 2], ids[1 - n % 2], calls=3))

    replies = list(pool.map(sell, range(40)))
    assert sorted(status for status, _ in replies) == [201] * 10 + [409] * 30, replies
    assert [other.ok("GET", f"/circuits/{id}")["committed"] for id in ids] == [30, 30]
    sold = sorted(reply["id"] for status, reply in replies if status == 201)

    def reroute(n, duct):
        path = full_path([f"E{n + 1}", duct, f"X{n + 1}"])
        return servers[n].ok("PUT", f"/circuits/{ids[n]}/path", path)

    # Neither move does harm alone, so whichever comes second has to list everyone.
    for _ in range(10):
        replies = pool.map(reroute, [0, 1], ["D3", "D3"])
        assert [lost["id"] for reply in replies for lost in reply["lost_separation"]] == sold
        replies = pool.map(reroute, [0, 1], ["D1", "D2"])
        assert [gained["id"] for reply in replies for gained in reply["gained_separation"]] == sold

    # Ten planners write from one path at once, and only the first to be saved may replace it.
    paths = [full_path([f"E{n % 2 + 2}", f"D{n // 2 % 3 + 1}", f"X{n // 6 + 2}"]) for n in range(10)]

    def reroute_from(n, version):
        return servers[n % 2].call("PUT", f"/circuits/{ids[1]}/path", {**paths[n], "path_version": version})

    with ThreadPoolExecutor(10) as planners:
        for _ in range(10):
            version = one.ok("GET", f"/circuits/{ids[1]}")["path_version"]
            replies = planners.map(reroute_from, range(10), [version] * 10)
            outcomes = [(status, reply.get("code")) for status, reply in replies]
            assert sorted(outcomes) == [(200, None)] + [(409, "path_changed")] * 9, outcomes
            shown = other.ok("GET", f"/circuits/{ids[1]}")
            assert (shown["path"], shown["path_version"]) == (paths[outcomes.index((200, None))], version + 1)

    # Twenty backups are moved at once, to a circuit that has room for five.
    address = one.ok("POST", "/addresses", {"label": "2 Mill Lane"})["id"]
    ids = [
        one.ok("POST", f"/addresses/{address}/circuits", circuit(f"M{n}", [f"E{n}", f"D{n}", f"X{n}"], room))["id"]
        for n, room in [(1, 50), (2, 50), (3, 5)]
    ]
    sold = [one.ok("POST", "/orders", order(customer, ids[0], ids[1], calls=1))["id"] for _ in range(20)]

    def move(n, id, changes):
        return servers[n % 2].call("POST", f"/orders/{id}/move", changes)

    with ThreadPoolExecutor(20) as crowd:
        replies = list(crowd.map(move, range(20), sold, [{"backup_id": ids[2]}] * 20))
        outcomes = [(status, reply.get("code")) for status, reply in replies]
        assert sorted(outcomes) == [(200, None)] * 5 + [(409, "backup_is_full")] * 15, outcomes
        assert [other.ok("GET", f"/circuits/{id}")["committed"] for id in ids] == [20, 15, 5]
        counts = [len(other.ok("GET", f"/orders/{id}/moves")["items"]) for id in sold]
        assert counts == [int(status == 200) for status, _ in replies]

        # One order is moved twenty times at once, and each record starts where the last one ended.
        id = sold[counts.index(0)]
        replies = list(crowd.map(move, range(20), [id] * 20, [{"calls": n + 1} for n in range(20)]))
        assert [status for status, _ in replies] == [200] * 20, replies

    moves = other.ok("GET", f"/orders/{id}/moves")["items"]
    assert sorted(each["to"]["calls"] for each in moves) == list(range(1, 21))
    assert [each["to"] for each in moves] == [each["from"] for each in moves[1:]] + [one.ok("GET", f"/orders/{id}")]
    times = [datetime.fromisoformat(each["at"]) for each in moves]
    assert times == sorted(times)

    # Each of a path's eight ducts is corrected at once, and the last to be saved has to stay a duct.
    ducts = [f"HUT{n}" for n in range(8)]
    for code in ducts:
        one.ok("POST", "/facilities", {"code": code, "kind": "duct"})
    one.ok("POST", f"/addresses/{address}/circuits", circuit("HUTS", ["E1", *ducts, "X1"], 1))

    def correct(n, kind):
        return servers[n % 2].call("PATCH", f"/facilities/{ducts[n]}", {"kind": kind})[0]

    for _ in range(10):
        statuses = list(pool.map(correct, range(8), ["exchange"] * 8))
        assert sorted(statuses) == [200] * 7 + [409], statuses
        kinds = [other.ok("GET", f"/facilities/{code}")["kind"] for code in ducts]
        assert kinds == ["exchange" if status == 200 else "duct" for status in statuses]
        assert list(pool.map(correct, range(8), ["duct"] * 8)) == [200] * 8
