#!/usr/bin/env python3
"""As many customers as there can be accept an unrecorded path, which is recorded and then loses its record."""
from support.limits import MAX_FACILITIES, MAX_ORDERS, long_codes
from support.service import circuit, full_path, order, running

codes = long_codes(MAX_FACILITIES)
unrecorded = {"facilities": codes, "is_fully_recorded": False}

with running() as server:
    server.register(codes)
    address = server.ok("POST", "/addresses", {"label": "1 High Street"})["id"]
    customer = server.ok("POST", "/customers", {"name": "Acme"})["id"]
    main, backup = [
        server.ok("POST", f"/addresses/{address}/circuits", circuit(name, codes, MAX_ORDERS))["id"] for name in "MB"
    ]

    def worsened_by(path, version):
        return server.ok("PUT", f"/circuits/{backup}/path", {**path, "path_version": version})["worsened"]

    assert worsened_by(unrecorded, 1) == []
    new_order = {**order(customer, main, backup, calls=1), "accepted_risks": {"shared": codes, "unrecorded": [backup]}}
    sold = [server.ok("POST", "/orders", new_order)["id"] for _ in range(MAX_ORDERS)]
    assert worsened_by(full_path(codes), 2) == []

    gap = {"shared": [], "unrecorded": [backup]}
    assert [(each["id"], each["unaccepted_risks"]) for each in worsened_by(unrecorded, 3)] == [(id, gap) for id in sold]
    assert server.all_ids("/orders?worsened=true&") == sold
