#!/usr/bin/env python3
"""Quotes and moves an order at an address that's at every limit, and reads its largest records."""
from concurrent.futures import ThreadPoolExecutor

from support.limits import LONGEST_LABEL, MAX_CALLS, MAX_CENTS, MAX_CIRCUITS, MAX_FACILITIES, MAX_ORDERS, long_codes
from support.service import circuit, full_path, order, running

MOVES = 101  # one more than a page

codes = long_codes(MAX_FACILITIES)

with running() as server:
    server.register(codes)
    address = server.ok("POST", "/addresses", {"label": "1 High Street"})["id"]
    customer = server.ok("POST", "/customers", {"name": LONGEST_LABEL})["id"]
    paths = [codes[:3], codes[3:6]] + [codes] * (MAX_CIRCUITS - 2)
    main, backup, spare, *_ = [
        server.ok("POST", f"/addresses/{address}/circuits", circuit(f"C{n}", path, MAX_CALLS, MAX_CENTS))["id"]
        for n, path in enumerate(paths)
    ]
    sold = [server.ok("POST", "/orders", order(customer, main, backup, calls=1))["id"] for _ in range(MAX_ORDERS)]
    for id in (main, backup):
        server.ok("PUT", f"/circuits/{id}/path", full_path(codes))

    # A lost order is shown with each of its risks twice, and a record shows it twice.
    url = f"/orders/{sold[0]}"
    for n in range(MOVES - 1):
        server.ok("POST", f"{url}/move", {"calls": n + 1})
    assert server.timed("POST", f"{url}/move", {"calls": MAX_CALLS - MAX_ORDERS + 1})["standing"] == "lost"
    page = server.timed("GET", f"{url}/moves")["items"]
    assert [(each["from"]["risks"]["shared"], each["to"]["unaccepted_risks"]["shared"]) for each in page] == [
        (codes, codes)
    ] * 100
    assert len(server.all_ids(f"{url}/moves?")) == MOVES
    with ThreadPoolExecutor(10) as pool:
        statuses = list(pool.map(lambda _: server.call("GET", f"{url}/moves")[0], range(10)))
    assert statuses == [200] * 10, statuses

    quote = server.timed("GET", f"{url}/pairs?limit=100")
    assert [(pair["risks"]["shared"], pair["monthly_change_cents"]) for pair in quote["pairs"]] == [(codes, 0)] * 100
    assert len(quote["shared_facilities"]) == MAX_FACILITIES

    pair = quote["pairs"][1]
    assert (pair["main"]["id"], pair["backup"]["id"]) == (main, spare)
    changes = {"backup_id": spare, "backup_calls": MAX_CALLS, "accepted_risks": pair["risks"]}
    moved = server.timed("POST", f"{url}/move", changes)
    assert (moved["standing"], moved["unaccepted_risks"]["shared"]) == ("never_separate", [])
    server.timed("DELETE", url)
