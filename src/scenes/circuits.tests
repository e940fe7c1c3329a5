// Adding circuits, changing their terms, and withdrawing them.
import server/scenarios
import ../main
import ./helpers {
  Site, add_address, add_circuit, admin, committed, path_json, post_circuit, post_order,
  race_for_statuses, refusal_of, set_up_pair, set_up_site, with_server,
}

with main

// ## Adding

test "a circuit is listed at its own address, with its path in order" {
  with_server(() => {
    (address, other) = (set_up_site(), add_address("2 Mill Lane"))
    id = add_circuit(address, "A", "E1 D2 D1 D2 X1", capacity: 24, cents: 9900)
    circuit = admin().get("/circuits/{id}")
    expect circuit.json_at("path") == path_json("E1 D2 D1 X1")
    expect circuit.int_at("capacity") == 24 and circuit.int_at("monthly_cents") == 9900
    expect admin().get("/addresses/{address}/circuits").json_at("items.0") == circuit.body
    expect admin().get("/addresses/{other}/circuits").int_at("items.size") == 0
    expect post_circuit(other, "A", "?", 1, 0).text_at("code") == "reference_taken"
    expect post_circuit(99, "B", "?", 1, 0).status() == 404
    expect post_circuit(address, "B", "?", 0, 0).status() == 400
    expect post_circuit(address, "B", "?", 1, -1).status() == 400
  })
}

test "a path names only registered facilities, and a full one has each kind" {
  with_server(() => {
    address = set_up_site()
    for path in ["E1 D9 X1", "D9 ?"] {
      expect post_circuit(address, "A", path, 30, 100).text_at("code") == "unknown_facility"
    }

    for path in ["", "D1 X1", "E1 X1", "E1 D1", "D1 D2 D3"] {
      expect post_circuit(address, "A", path, 30, 100).text_at("code") == "path_has_gap"
    }

    expect post_circuit(address, "A", "E1 ?", 30, 100).status() == 201
    expect post_circuit(address, "B", "?", 30, 100).status() == 201
  })
}

// ## Changing and withdrawing

test "a circuit can't shrink below its committed calls, or be withdrawn while it has any" {
  with_server(() => {
    Site { a, b, .. } = set_up_pair()
    order = post_order(admin(), (a, b), (10, 5)).int_at("id")
    expect admin().patch("/circuits/{b}", `{"capacity":4}`).text_at("code") == "below_committed"
    expect admin().patch("/circuits/{b}", `{"capacity":5}`).int_at("monthly_cents") == 100
    expect admin().patch("/circuits/{b}", `{"monthly_cents":7}`).int_at("capacity") == 5
    expect admin().patch("/circuits/{b}", `{"facilities":["D1"]}`).status() == 400
    expect admin().delete("/circuits/{b}").text_at("code") == "circuit_in_use"
    expect admin().delete("/orders/{order}").status() == 204
    expect admin().delete("/circuits/{b}").status() == 204
    expect admin().get("/circuits/{b}").status() == 404
  })
}

test "a cut in capacity that's refused doesn't change the price either" {
  with_server(() => {
    Site { a, b, .. } = set_up_pair()
    expect admin().patch("/circuits/{b}", `{"monthly_cents":90000}`).status() == 200
    expect post_order(admin(), (a, b), (10, 5)).status() == 201
    refused = admin().patch("/circuits/{b}", `{"capacity":4,"monthly_cents":7}`)
    expect refusal_of(refused) == "409 below_committed"
    circuit = admin().get("/circuits/{b}")
    expect (circuit.int_at("capacity"), circuit.int_at("monthly_cents")) == (30, 90_000)
  })
}

test "when an order races a cut in capacity, only one of them goes through" {
  with_server(() => {
    Site { a, b, .. } = set_up_pair()
    statuses = race_for_statuses(
      () => post_order(admin(), (a, b), (20, 5)),
      () => admin().patch("/circuits/{a}", `{"capacity":10}`),
    )

    expect statuses == [201, 409] or statuses == [409, 200]
  })
}

test "when an order races a withdrawal, only one of them goes through" {
  with_server(() => {
    Site { a, b, .. } = set_up_pair()
    statuses =
      race_for_statuses(() => post_order(admin(), (a, b)), () => admin().delete("/circuits/{b}"))

    expect statuses == [201, 409] or statuses == [404, 204]
    expect committed(a) == if statuses[0] == 201 { 10 } else { 0 }
  })
}

test "a new price that races a cut in capacity doesn't undo it" {
  with_server(() => {
    Site { a, .. } = set_up_pair()
    statuses = race_for_statuses(
      () => admin().patch("/circuits/{a}", `{"capacity":10}`),
      () => admin().patch("/circuits/{a}", `{"monthly_cents":7}`),
    )

    circuit = admin().get("/circuits/{a}")
    expect statuses == [200, 200]
    expect (circuit.int_at("capacity"), circuit.int_at("monthly_cents")) == (10, 7)
  })
}
