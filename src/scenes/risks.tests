// Which risks a customer has accepted, and when their order is worsened.
import server/scenarios { Reply, kill, start }
import ../main
import ./helpers {
  OlderBuild, Site, add_circuit, admin, affected, ids_in, lost_orders, old_address, old_circuit,
  old_customer, old_facilities, old_loss, old_order, old_risky_order, post_move, post_order, race,
  reroute, set_up_pair, set_up_shared_exchange, sharing, with_gaps, with_server, with_upgrade,
  worsened_by, worsened_orders,
}

with main

test "a customer is listed for as long as their pair has a risk that they didn't accept" {
  with_server(() => {
    Site { a: main, b: backup, .. } = set_up_shared_exchange()
    sold = post_order(admin(), (main, backup), accepted: sharing("X1"))
    first = sold.int_at("id")
    expect sold.text_at("standing") == "never_separate"

    // The backup moves into the main's duct.
    for _ in 0..2 {
      moved = reroute(backup, "E2 D1 X1")
      expect affected(moved) == "worsened [{first}]"
      expect moved.text_at("worsened.0.standing") == "never_separate"
      expect moved.json_at("worsened.0.risks") == sharing("D1 X1")
      expect moved.json_at("worsened.0.unaccepted_risks") == sharing("D1")
      expect moved.json_at("worsened.0") == admin().get("/orders/{first}").body
    }

    expect sold.json_at("unaccepted_risks") == `{"shared":[],"unrecorded":[]}`
    expect worsened_orders() == [first]
    kill()
    start([])
    expect worsened_orders() == [first] and lost_orders().is_empty()
    expect admin().get("/orders?worsened=false").int_at("items.size") == 0

    // What counts is which risks there are, and not how many.
    second = post_order(admin(), (main, backup), accepted: sharing("D1 X1")).int_at("id")
    swapped = reroute(backup, "E2 D1 X2")
    expect affected(swapped) == "worsened [{first}]"
    expect swapped.json_at("worsened.0.unaccepted_risks") == sharing("D1")
    expect affected(reroute(backup, "E2 D2 X1")) == "" and worsened_orders().is_empty()

    // A gap in the records is a risk too.
    gap = reroute(main, "E1 D1 X1 ?")
    expect affected(gap) == "worsened [{first}, {second}]"
    for at in 0..2 {
      expect gap.json_at("worsened.{at}.unaccepted_risks") == `{"shared":[],"unrecorded":[1]}`
    }

    expect admin().delete("/orders/{second}").status() == 204
    expect worsened_orders() == [first]
    expect affected(reroute(main, "E1 D1 X1")) == "" and worsened_orders().is_empty()

    // Once the pair has been separate, nothing is accepted.
    expect affected(reroute(backup, "E2 D2 X2")) == "gained_separation [{first}]"
    lost = reroute(backup, "E2 D2 X1")
    expect affected(lost) == "lost_separation [{first}]"
    expect lost.json_at("lost_separation.0.unaccepted_risks") == sharing("X1")
    expect admin().get("/orders?standing=lost&worsened=true").int_at("items.size") == 0
  })
}

test "naming a risk that the pair doesn't have accepts nothing" {
  with_server(() => {
    Site { a, b, .. } = set_up_shared_exchange()
    order = post_order(admin(), (a, b), accepted: sharing("E1 X1")).int_at("id")
    moved = reroute(b, "E1 D2 X1")
    expect affected(moved) == "worsened [{order}]"
    expect moved.json_at("worsened.0.unaccepted_risks") == sharing("E1")
  })
}

test "an unrecorded path is only accepted until it's fully recorded" {
  with_server(() => {
    Site { address, a, .. } = set_up_pair()
    b = add_circuit(address, "GAPPY", "E1 ?")
    order = post_order(admin(), each((a, b), (b, a)), accepted: with_gaps("E1", [b])).int_at("id")
    expect affected(reroute(b, "E1 D2 ?")) == ""
    expect worsened_by(reroute(b, "E1 D1 X2"), order) == sharing("D1")
    expect worsened_by(reroute(b, "?"), order) == with_gaps("", [b])

    expect worsened_orders() == [order]
    kill()
    start([])
    expect worsened_orders() == [order]
    expect post_move(order, `{"calls":2}`).status() == 200 and worsened_orders() == [order]
    expect post_move(order, "\{\"accepted_risks\":{with_gaps("", [b])}}").status() == 200
    expect worsened_orders().is_empty()
  })
}

test "recording one path fully leaves the order's other risks accepted" {
  with_server(() => {
    Site { a, b, .. } = set_up_pair()
    expect reroute(a, "E1 D1 X1 ?").status() == 200 and reroute(b, "E1 D2 X2 ?").status() == 200
    order = post_order(admin(), (a, b), accepted: with_gaps("E1", [a, b])).int_at("id")
    expect affected(reroute(b, "E1 D2 X2")) == ""
    expect worsened_by(reroute(b, "E1 D2 X2 ?"), order) == with_gaps("", [b])
    for path in ["E1 D2 X2", "E2 D2 X2", "E1 D2 X2"] {
      expect affected(reroute(b, path)) == "" and worsened_orders().is_empty()
    }
  })
}

test "the filter on worsened orders is true or false" {
  with_server(() => {
    for value in ["maybe", "", "1", "0", "on", "TRUE", "true%20"] {
      expect admin().get("/orders?worsened={value}").status() == 400
    }

    expect admin().get("/orders?worsened=true&standing=&customer_id=").status() == 200
  })
}

// ## Races

test "two reroutes into one duct at once report a worsened customer exactly once" {
  with_server(() => {
    Site { a, b, .. } = set_up_shared_exchange()
    order = post_order(admin(), (a, b), accepted: sharing("X1")).int_at("id")
    replies = race(() => reroute(a, "E1 D3 X1"), () => reroute(b, "E2 D3 X1"))

    expect replies.flat_map(reply => ids_in(reply, "worsened")) == [order]
    expect worsened_orders() == [order]
  })
}

test "an order that races a reroute has accepted only the risks that it was sold with" {
  with_server(() => {
    Site { a, b, .. } = set_up_shared_exchange()
    replies = race(
      () => post_order(admin(), (a, b), accepted: sharing("D1 X1")),
      () => reroute(b, "E2 D1 X1"),
    )

    was_sold_first = replies[0].json_at("risks") == sharing("X1")
    expected: List<Int> = if was_sold_first { [replies[0].int_at("id")] } else { [] }
    expect ids_in(replies[1], "worsened") == expected and worsened_orders() == expected
  })
}

test "an order that races the recording of its path doesn't go on accepting it as unrecorded" {
  with_server(() => {
    Site { a, b, .. } = set_up_shared_exchange()
    expect reroute(b, "X1 ?").status() == 200
    replies = race(
      () => post_order(admin(), (a, b), accepted: with_gaps("X1", [b])),
      () => reroute(b, "E2 D2 X1"),
    )

    expect affected(replies[1]) == ""
    expect worsened_by(reroute(b, "X1 ?"), replies[0].int_at("id")) == with_gaps("", [b])
  })
}

// ## Upgrades

test "an older build's order keeps its acceptance of a path only if that's still unrecorded" {
  build = OlderBuild.before_path_versions
  rows = [
    old_facilities,
    old_customer("Acme"),
    old_address(build, "1"),
    old_circuit(1, "M", "E1 D1 X1"),
    old_circuit(1, "B", "E1 D1 X2"),
    old_risky_order((1, 2), "E1", unrecorded: [2], is_worsened: true),
    old_address(build, "2"),
    old_circuit(2, "P", "E1 D1 X1"),
    old_circuit(2, "Q", "E2 ?"),
    old_risky_order((3, 4), "", unrecorded: [4]),
    old_risky_order((3, 4), "", unrecorded: [3, 4]),
  ]
  with_upgrade(build, rows, () => {
    expect [1, 2, 3].map(id => admin().get("/orders/{id}").json_at("unaccepted_risks"))
      == [sharing("D1"), sharing(""), sharing("")]
    expect worsened_orders() == [1]
    expect worsened_by(reroute(2, "?"), 1) == with_gaps("", [2])

    gap = reroute(3, "?")
    expect affected(gap) == "worsened [2, 3]"
    expect gap.json_at("worsened.1.unaccepted_risks") == with_gaps("", [3])
  })
}

test "an older build's order that was never separate has accepted the risks that it has" {
  build = OlderBuild.before_accepted_risks
  rows = [
    old_facilities,
    old_customer("Acme"),
    old_address(build, "1"),
    old_circuit(1, "A", "E1 D1 X1"),
    old_circuit(1, "B", "E2 D1 X1"),
    old_order((1, 2), "never_separate"),
    old_address(build, "2"),
    old_circuit(2, "C", "E1 D1 X1"),
    old_circuit(2, "D", "E2 D2 X2"),
    old_order((3, 4), "separate"),
    old_loss(order: 2, circuit: 4, path: "E2 D1 X2"),
    old_address(build, "3"),
    old_circuit(3, "E", "E1 ?"),
    old_circuit(3, "F", "E2 D2 X2"),
    old_order((5, 6), "never_separate"),
    old_order((6, 5), "never_separate"),
  ]
  with_upgrade(build, rows, () => {
    expect [1, 2, 3, 4].map(id => admin().get("/orders/{id}").json_at("unaccepted_risks"))
      == [sharing(""), sharing("D1"), sharing(""), sharing("")]
    expect lost_orders() == [2] and worsened_orders().is_empty()

    moved = reroute(2, "E1 D1 X1")
    expect affected(moved) == "worsened [1]"
    expect moved.json_at("worsened.0.unaccepted_risks") == sharing("E1")

    gap = reroute(6, "E2 ?")
    expect affected(gap) == "worsened [3, 4]"
    expect gap.json_at("worsened.0.unaccepted_risks") == `{"shared":[],"unrecorded":[6]}`
  })
}
