// Rerouting a circuit: who loses their separation, and which path is replaced.
import tasks
import server/scenarios { Reply, kill, start }
import ../main
import ./helpers {
  Site, add_circuit, admin, affected, correct, describing, ids_in, lost_orders, path_json,
  path_version, post_circuit, post_customer, post_move, post_order, race, race_for_statuses,
  read_all, refusal_of, reroute, reroute_from, set_up_pair, shown_path, with_server,
}

with main

// ## Lost separation

test "a reroute lists who lost their separation, whether it moves their main or their backup" {
  with_server(() => {
    Site { address, a, b } = set_up_pair()
    c = add_circuit(address, "C", "E3 D3 X3")
    bolt = post_customer(admin(), "Bolt").int_at("id")
    on_main = post_order(admin(), (b, a)).int_at("id")
    on_backup = post_order(admin(), (a, b), customer: bolt).int_at("id")
    expect post_order(admin(), (b, c)).status() == 201

    moved = reroute(b, "E2 D1 X2")
    expect ids_in(moved, "lost_separation") == [on_main, on_backup]
    expect moved.text_at("lost_separation.1.customer_name") == "Bolt"
    expect moved.json_at("lost_separation.1.risks") == `{"shared":["D1"],"unrecorded":[]}`
    expect moved.json_at("lost_separation.1") == admin().get("/orders/{on_backup}").body
    expect moved.json_at("circuit") == admin().get("/circuits/{b}").body

    kill()
    start([])
    expect lost_orders() == [on_main, on_backup]
    again = reroute(b, "E2 D1 X2")
    expect ids_in(again, "lost_separation").is_empty()
    expect ids_in(again, "still_lost") == [on_main, on_backup]

    expect ids_in(reroute(a, "E1 D2 X1"), "gained_separation") == [on_main, on_backup]
    expect lost_orders().is_empty()
  })
}

test "a gap in the new path loses separation, and a refused reroute changes nothing" {
  with_server(() => {
    Site { a, b, .. } = set_up_pair()
    order = post_order(admin(), (a, b)).int_at("id")
    expect reroute(b, "E1 D9 X1").status() == 422 and reroute(b, "E1 X1").status() == 422
    expect reroute(99, "?").status() == 404
    expect admin().get("/circuits/{b}").json_at("path") == path_json("E2 D2 X2")
    expect ids_in(reroute(b, "E2 ?"), "lost_separation") == [order]
  })
}

test "a customer can only lose a separation that they had" {
  with_server(() => {
    Site { address, a, .. } = set_up_pair()
    c = add_circuit(address, "C", "E3 D1 X3")
    order = post_order(admin(), (a, c), accepted: `{"shared":["D1"]}`).int_at("id")
    expect ids_in(reroute(c, "E1 D1 X3"), "lost_separation").is_empty()
    expect ids_in(reroute(c, "E3 D3 X3"), "gained_separation") == [order]
    expect ids_in(reroute(c, "E3 D1 X3"), "lost_separation") == [order]
  })
}

test "two reroutes into one duct at once report the loss exactly once" {
  with_server(() => {
    Site { a, b, .. } = set_up_pair()
    order = post_order(admin(), (a, b)).int_at("id")
    replies = race(() => reroute(a, "E1 D3 X1"), () => reroute(b, "E2 D3 X2"))

    expect replies.flat_map(reply => ids_in(reply, "lost_separation")) == [order]
    expect lost_orders() == [order]
  })
}

test "an order that races a reroute is either refused or listed" {
  with_server(() => {
    Site { a, b, .. } = set_up_pair()
    replies = race(() => post_order(admin(), (a, b)), () => reroute(b, "E2 D1 X2"))

    listed = ids_in(replies[1], "lost_separation")
    if replies[0].status() == 201 {
      expect listed == [replies[0].int_at("id")]
    } else {
      expect replies[0].text_at("code") == "not_separate" and listed.is_empty()
    }

    expect lost_orders() == listed
  })
}

test "a repair that races a new fault leaves the customer listed" {
  with_server(() => {
    Site { a, b, .. } = set_up_pair()
    order = post_order(admin(), (a, b)).int_at("id")
    expect ids_in(reroute(b, "E2 D1 X2"), "lost_separation") == [order]
    replies = race(() => reroute(b, "E2 D2 X2"), () => reroute(a, "E1 D1 X2"))

    // If the repair came first, the fault is a new loss. Otherwise nothing was ever repaired.
    expect ids_in(replies[0], "gained_separation") == ids_in(replies[1], "lost_separation")
    expect ids_in(replies[1], "lost_separation") + ids_in(replies[1], "still_lost") == [order]
    expect lost_orders() == [order]
  })
}

test "a retried reroute gets its list, even if a reply is lost" {
  with_server(() => {
    Site { a, b, .. } = set_up_pair()
    order = post_order(admin(), (a, b)).int_at("id")
    client = admin().with_header("idempotency-key", "k")
    (url, path) = ("/circuits/{b}/path", path_json("E2 D1 X2"))
    _ = simulate(only: [:lost_reply], () => client.put(url, path))
    expect ids_in(client.put(url, path), "lost_separation") == [order]
  })
}

test "a retry whose first reply can't be sent again says so, and the list still has the rest" {
  with_server(() => {
    Site { a, b, .. } = set_up_pair()
    orders = List.filled_by(2, _ => post_order(admin(), (a, b)).int_at("id"))
    client = admin().with_header("idempotency-key", "k")
    (url, path) = ("/circuits/{b}/path", path_json("E2 D1 X2"))
    expect ids_in(client.put(url, path), "lost_separation") == orders
    expect admin().delete("/orders/{orders[0]}").status() == 204
    expect client.put(url, path).text_at("code") == "already_done"
    expect lost_orders() == [orders[1]]
  })
}

// ## Versions of a path

test "each reroute adds 1 to its circuit's path version, and nothing else changes that" {
  with_server(() => {
    Site { address, a, b } = set_up_pair()
    expect post_circuit(address, "C", "?", 30, 100).int_at("path_version") == 1
    order = post_order(admin(), (a, b)).int_at("id")
    expect reroute(b, "E2 D1 X2").int_at("circuit.path_version") == 2
    expect reroute(b, "E2 D1 X2").int_at("circuit.path_version") == 3

    expect admin().patch("/circuits/{b}", `{"monthly_cents":7}`).int_at("path_version") == 3
    expect admin().patch("/circuits/{b}", `{"path_version":9}`).status() == 400
    expect correct("D1", describing("Mill Lane")).status() == 200
    expect post_move(order, `{"calls":2}`).status() == 200
    expect reroute(b, "E2 D9 X2").status() == 422

    kill()
    start([])
    expect read_all("/addresses/{address}/circuits?", "path_version") == ["1", "3", "1"]
  })
}

test "a reroute that was written from an old path doesn't undo another planner's" {
  with_server(() => {
    Site { address, a, b } = set_up_pair()
    order = post_order(admin(), (a, b)).int_at("id")
    client = admin().with_header("idempotency-key", "k")
    first = reroute_from("1", b, "E2 D2 D1 X2", client)
    expect first.status() == 200 and first.int_at("circuit.path_version") == 2
    expect affected(first) == "lost_separation [{order}]"

    for version in ["1", "3"] {
      expect refusal_of(reroute_from(version, b, "E2 D2 D3 X2")) == "409 path_changed"
    }

    expect shown_path(b) == path_json("E2 D2 D1 X2") and lost_orders() == [order]
    expect reroute_from("1", b, "E2 D2 D1 X2", client).body == first.body and path_version(b) == 2
    expect affected(reroute_from("2", b, "E2 D2 D1 D3 X2")) == "still_lost [{order}]"
    expect read_all("/addresses/{address}/circuits?", "path_version") == ["1", "3"]
  })
}

test "a version is a positive integer, and is checked before the path's facilities" {
  with_server(() => {
    Site { b, .. } = set_up_pair()
    expect reroute(b, "E2 D2 X2").status() == 200
    for (path, refusal) in [("E2 D9 X2", "422 unknown_facility"), ("E2 X2", "422 path_has_gap")] {
      expect refusal_of(reroute_from("2", b, path)) == refusal
      expect refusal_of(reroute_from("1", b, path)) == "409 path_changed"
    }

    for version in ["0", "-2", "null", "1.5", `"2"`, "true", "[2]", `2,"version":2`] {
      expect reroute_from(version, b, "E2 D3 X2").status() == 400
    }

    expect reroute_from("1", 99, "?").status() == 404
    expect shown_path(b) == path_json("E2 D2 X2") and path_version(b) == 2
  })
}

test "a refusal names the present version, which a withdrawn circuit doesn't pass on" {
  with_server(() => {
    Site { address, b, .. } = set_up_pair()
    expect reroute(b, "E2 D3 X2").status() == 200
    for version in ["1", "9223372036854775807"] {
      refused = reroute_from(version, b, "E2 D2 X2")
      expect refusal_of(refused) == "409 path_changed"
      expect refused.text_at("error") == "its path is now at version 2"
    }

    expect reroute_from("9223372036854775808", b, "E2 D2 X2").status() == 400
    expect admin().delete("/circuits/{b}").status() == 204
    added = post_circuit(address, "B", "E2 D2 X2", 30, 100)
    expect added.status() == 201 and added.int_at("id") != b and added.int_at("path_version") == 1
    expect reroute_from("2", b, "E2 D2 X2").status() == 404
  })
}

// The first twelve of these all differ.
fn racing_path(i: Int) -> Text { "E{i % 2 + 2} D{i / 2 % 3 + 1} X{i / 6 + 2}" }

fn race_reroutes(circuit: Int, version: Int, count: Int) -> List<Reply> {
  tasks.map_index(count, i => reroute_from("{version}", circuit, racing_path(i)))
}

fn expect_one_winner(circuit: Int, version: Int, replies: [Reply]) {
  winner = replies.find_where(reply => reply.status() == 200) else panic("none got 200")
  for i, reply in replies {
    expect i == winner or refusal_of(reply) == "409 path_changed"
  }

  expect shown_path(circuit) == path_json(racing_path(winner))
  expect path_version(circuit) == version + 1
}

test "of the reroutes that are written from one path and sent at once, only one goes through" {
  with_server(() => {
    Site { a, b, .. } = set_up_pair()
    expect post_order(admin(), (a, b)).status() == 201
    expect_one_winner(b, 1, race_reroutes(b, 1, count: 10))
    expect_one_winner(b, 2, simulate(only: [], () => race_reroutes(b, 2, count: 2)))
  })
}

test "a reroute that gives a version never overwrites one that races it without" {
  with_server(() => {
    Site { b, .. } = set_up_pair()
    statuses =
      race_for_statuses(() => reroute_from("1", b, "E2 D3 X2"), () => reroute(b, "E2 D1 X2"))

    expect statuses == [200, 200] or statuses == [409, 200]
    expect path_version(b) == 1 + statuses.count(status => status == 200)
    expect shown_path(b) == path_json("E2 D1 X2")
  })
}
