// Moving an order, and the record of its moves.
import json
import tasks
import time
import server/scenarios { kill, start, wait }
import server/test_db
import ../main
import ./helpers {
  LostOrder, OlderBuild, Site, add_address, add_circuit, admin, affected, committed, get_moves,
  hire, insert_orders, lost_orders, move_count, old_address, old_circuit, old_customer,
  old_facilities, old_loss, old_order, old_risky_order, pairs_for, post_customer, post_move,
  post_order, race, race_for_statuses, read_all, refusal_of, register, reroute, set_up_lost_order,
  set_up_pair, sharing, with_gaps, with_server, with_upgrade, worsened_by, worsened_orders,
}

with main

fn to_backup(circuit: Int) -> Text { json.object().put("backup_id", circuit).finish() }

fn to_pair(main: Int, backup: Int) -> Text {
  json.object().put("main_id", main).put("backup_id", backup).finish()
}

fn accepting(codes: Str) -> Text { "\{\"accepted_risks\":{sharing(codes)}}" }

// Adds another address, with a circuit of each capacity. No two have a facility in common.
fn add_separate_circuits(capacities: [Int]) -> (Int, List<Int>) {
  address = add_address("2 Mill Lane")
  var ids = List<Int>()
  for at, capacity in capacities {
    for (letter, kind) in [("E", "entrance"), ("D", "duct"), ("X", "exchange")] {
      expect register(admin(), "MILL-{letter}{at}", kind).status() == 201
    }

    ids.push(add_circuit(address, "MILL-{at}", "MILL-E{at} MILL-D{at} MILL-X{at}", capacity))
  }

  (address, ids)
}

test "a lost customer is moved to a separate backup, and can lose that too" {
  with_server(() => {
    LostOrder { m, b, s, order, .. } = set_up_lost_order()
    before = admin().get("/orders/{order}")
    moved = post_move(order, to_backup(s), hire("sam", :sales))
    expect moved.status() == 200 and moved.text_at("standing") == "separate"
    expect moved.int_at("id") == order and moved.text_at("customer_name") == "Acme"
    expect moved.body == admin().get("/orders/{order}").body
    expect [m, b, s].map(committed) == [24, 0, 8] and lost_orders().is_empty()

    expect admin().delete("/circuits/{b}").status() == 204
    expect affected(reroute(s, "E3 D1 X3")) == "lost_separation [{order}]"

    kill()
    start([])
    moves = hire("pat", :planner).get("/orders/{order}/moves")
    expect moves.int_at("items.size") == 1 and moves.int_at("items.0.account_id") == 2
    expect moves.json_at("items.0.from") == before.body
      and moves.json_at("items.0.to") == moved.body
    expect before.int_at("backup_id") == b and before.text_at("standing") == "lost"
    expect before.json_at("risks") == sharing("D1")
    expect moved.int_at("backup_id") == s and moved.json_at("risks") == sharing("")

    expect admin().delete("/orders/{order}").status() == 204
    expect post_move(order, `{}`).status() == 404 and get_moves(order).status() == 404
    expect admin().get("/orders/{order}/pairs").status() == 404
    expect test_db.rows("select id from order_move").is_empty()
  })
}

test "a move is refused as a new order would be, and then changes nothing" {
  with_server(() => {
    LostOrder { m, b, s, order, .. } = set_up_lost_order()
    (_, far) = add_separate_circuits([30, 30])
    before = admin().get("/orders/{order}").body
    for (body, refusal) in List<(Text, Text)>() + [
      (`{"calls":31}`, "409 main_is_full"),
      (`{"backup_calls":11}`, "409 backup_is_full"),
      (to_backup(m), "422 same_circuit"),
      (to_backup(far[0]), "422 different_addresses"),
      (to_pair(far[0], far[1]), "422 different_addresses"),
      (`{"accepted_risks":{}}`, "409 not_separate"),
    ] {
      expect refusal_of(post_move(order, body)) == refusal
    }

    for body in [
      `{"calls":0}`,
      `{"backup_calls":1000001}`,
      `{"customer_id":1}`,
      `{"calls":null}`,
      `{"accepted_risks":null}`,
    ] {
      expect post_move(order, body).status() == 400
    }

    expect post_move(order, to_backup(99)).status() == 404
    expect post_move(order, `{"main_id":99}`).status() == 404
    expect post_move(order, to_backup(s), hire("pat", :planner)).status() == 403
    expect admin().get("/orders/{order}").body == before and move_count(order) == 0
    expect ([m, b, s] + far).map(committed) == [24, 8, 0, 0, 0]
  })
}

test "a move to another address is refused in other words than a new order is" {
  with_server(() => {
    Site { a, b, .. } = set_up_pair()
    order = post_order(admin(), (a, b)).int_at("id")
    (_, far) = add_separate_circuits([30, 30])
    (p, q) = (far[0], far[1])
    refused = post_order(admin(), (a, p))
    expect refusal_of(refused) == "422 different_addresses"
    expect refused.text_at("error") == "the two circuits end at different addresses"

    for body in [to_backup(p), json.object().put("main_id", p).finish(), to_pair(p, q)] {
      reply = post_move(order, body)
      expect refusal_of(reply) == "422 different_addresses"
      expect reply.text_at("error") == "a circuit isn't at the order's address"
    }

    expect refusal_of(post_move(order, to_pair(p, p))) == "422 same_circuit"
    expect move_count(order) == 0
  })
}

test "a lost customer can change their calls and swap their circuits, and is still listed" {
  with_server(() => {
    LostOrder { m, b, order, .. } = set_up_lost_order()
    grown = post_move(order, `{"calls":30}`)
    expect grown.status() == 200 and grown.text_at("standing") == "lost"
    expect grown.json_at("unaccepted_risks") == sharing("D1")

    client = admin().with_header("idempotency-key", "k")
    swap = "\{\"main_id\":{b},\"backup_id\":{m},\"calls\":10,\"backup_calls\":30}"
    swapped = post_move(order, swap, client)
    expect swapped.text_at("standing") == "lost" and swapped.int_at("main_id") == b
    expect (committed(b), committed(m)) == (10, 30)
    expect post_move(order, swap, client).body == swapped.body

    unchanged = post_move(order, `{}`)
    expect unchanged.status() == 200 and unchanged.body == swapped.body
    expect lost_orders() == [order] and move_count(order) == 3
  })
}

test "a customer agrees to their pair's risks by a new sale, in which the past doesn't count" {
  with_server(() => {
    LostOrder { b, s, order, .. } = set_up_lost_order()
    agreed = post_move(order, accepting("D1 X1"))
    expect agreed.text_at("standing") == "never_separate"
    expect agreed.json_at("unaccepted_risks") == sharing("")
    expect lost_orders().is_empty() and worsened_orders().is_empty()

    // X1 was named, but the pair didn't have that risk.
    worse = reroute(b, "E2 D1 X1")
    expect affected(worse) == "worsened [{order}]"
    expect worse.json_at("worsened.0.unaccepted_risks") == sharing("X1")
    expect post_move(order, `{"calls":20}`).json_at("unaccepted_risks") == sharing("X1")
    expect refusal_of(post_move(order, accepting("X1"))) == "409 not_separate"
    expect worsened_orders() == [order]
    expect post_move(order, accepting("D1 X1")).status() == 200 and worsened_orders().is_empty()

    expect affected(reroute(s, "E3 D1 X3")) == ""
    expect refusal_of(post_move(order, to_backup(s))) == "409 not_separate"
  })
}

test "a move accepts only the unrecorded paths that its pair has, and a swap keeps those" {
  with_server(() => {
    Site { a, b, .. } = set_up_pair()
    order = post_order(admin(), (a, b)).int_at("id")
    expect reroute(b, "E1 D2 X2 ?").status() == 200
    for body in ["\{\"accepted_risks\":{with_gaps("E1", [a, b])}}", to_pair(b, a)] {
      moved = post_move(order, body)
      expect moved.text_at("standing") == "never_separate"
      expect moved.json_at("unaccepted_risks") == sharing("")
    }

    expect worsened_by(reroute(a, "E1 D1 X1 ?"), order) == with_gaps("", [a])
    expect affected(reroute(a, "E1 D1 X1")) == "" and affected(reroute(b, "E1 D2 X2")) == ""
    expect worsened_by(reroute(b, "E1 D2 X2 ?"), order) == with_gaps("", [b])
  })
}

test "an order keeps its place on circuits that can take no more, and no other can move there" {
  with_server(() => {
    expect post_customer(admin(), "Acme").status() == 201
    (address, ids) = add_separate_circuits([2_000, 2_000, 2_000, 2_000])
    insert_orders(address, (ids[0], ids[1]), 1_000)
    expect pairs_for(1).has("MILL-0 MILL-1")
    expect post_move(1, `{"calls":2}`).status() == 200

    other = post_order(admin(), (ids[2], ids[3]), (1, 1)).int_at("id")
    expect pairs_for(other) == ["MILL-2 MILL-3"]
    expect refusal_of(post_move(other, to_backup(ids[1]))) == "409 too_many_orders"
  })
}

test "an order's own moves are listed oldest first, a page at a time, with when each was made" {
  with_server(() => {
    Site { a, b, .. } = set_up_pair()
    orders = List.filled_by(2, _ => post_order(admin(), (a, b)).int_at("id"))
    for n in 0..3 {
      wait(1h)
      began = Clock.now()
      for order in orders {
        expect post_move(order, "\{\"calls\":{n + 1}}").status() == 200
      }

      at = get_moves(orders[1]).text_at("items.{n}.at")
      expect at.ends_with("Z") and time.parse(at) is some(moment) and began <= moment <= Clock.now()
    }

    url = "/orders/{orders[1]}/moves?limit=2&"
    expect admin().get(url).int_at("items.size") == 2
    expect read_all(url, "from.calls") == ["10", "1", "2"]
    expect read_all(url, "to.calls") == ["1", "2", "3"]
    expect admin().delete("/orders/{orders[0]}").status() == 204
    expect read_all(url) == ["2", "4", "6"]
  })
}

test "a retried move is made and recorded once, even if a reply is lost" {
  with_server(() => {
    LostOrder { m, b, s, order, .. } = set_up_lost_order()
    client = admin().with_header("idempotency-key", "k")
    _ = simulate(only: [:lost_reply], () => post_move(order, to_backup(s), client))
    expect post_move(order, to_backup(s), client).status() == 200
    expect [m, b, s].map(committed) == [24, 0, 8] and move_count(order) == 1
  })
}

test "of twenty backups that are moved at once, only those that fit are moved" {
  with_server(() => {
    expect post_customer(admin(), "Acme").status() == 201
    (address, ids) = add_separate_circuits([30, 30, 5])
    insert_orders(address, (ids[0], ids[1]), 20)
    before = List.filled_by(20, at => admin().get("/orders/{at + 1}").body)
    replies = tasks.map_index(20, at => post_move(at + 1, to_backup(ids[2])))

    expect replies.count(reply => reply.status() == 200) == 5
    for at, reply in replies {
      now = admin().get("/orders/{at + 1}")
      if reply.status() == 200 {
        expect now.int_at("backup_id") == ids[2] and move_count(at + 1) == 1
      } else {
        expect refusal_of(reply) == "409 backup_is_full"
        expect now.body == before[at] and move_count(at + 1) == 0
      }
    }

    expect ids.map(committed) == [20, 15, 5]
  })
}

test "two moves of one order at once are both made, and the second starts from the first" {
  with_server(() => {
    LostOrder { m, b, s, order, .. } = set_up_lost_order()
    statuses = race_for_statuses(
      () => post_move(order, to_backup(s)),
      () => post_move(order, `{"calls":30}`),
    )

    expect statuses == [200, 200] and [m, b, s].map(committed) == [30, 0, 8]
    moves = get_moves(order)
    expect moves.int_at("items.size") == 2
    expect moves.json_at("items.0.to") == moves.json_at("items.1.from")
    expect moves.json_at("items.1.to") == admin().get("/orders/{order}").body
  })
}

test "a move that races a reroute is either refused or listed" {
  with_server(() => {
    LostOrder { s, order, .. } = set_up_lost_order()
    replies = race(() => post_move(order, to_backup(s)), () => reroute(s, "E3 D3 X1"))

    if replies[0].status() == 200 {
      expect affected(replies[1]) == "lost_separation [{order}]" and move_count(order) == 1
    } else {
      expect refusal_of(replies[0]) == "409 not_separate"
      expect affected(replies[1]) == "" and move_count(order) == 0
    }

    expect lost_orders() == [order]
  })
}

test "a move that races its order's cancellation leaves no calls and no record" {
  with_server(() => {
    LostOrder { m, b, s, order, .. } = set_up_lost_order()
    statuses = race_for_statuses(
      () => post_move(order, to_backup(s)),
      () => admin().delete("/orders/{order}"),
    )

    expect statuses == [200, 204] or statuses == [404, 204]
    expect [m, b, s].map(committed) == [0, 0, 0]
    expect test_db.rows("select id from order_move").is_empty()
  })
}

test "when a move races a withdrawal, or an order for the same calls, only one goes through" {
  with_server(() => {
    LostOrder { m, b, s, order, .. } = set_up_lost_order()
    is_withdrawal = each(true, false)
    statuses = race_for_statuses(
      () => post_move(order, to_backup(s)),
      () => {
        if is_withdrawal { return admin().delete("/circuits/{s}") }
        post_order(admin(), (s, m), (33, 1))
      },
    )

    if_too_late: List<Int> = if is_withdrawal { [404, 204] } else { [409, 201] }
    expect statuses == [200, 409] or statuses == if_too_late
    expect (committed(b), move_count(order)) == if statuses[0] == 200 { (0, 1) } else { (8, 0) }
  })
}

test "an older build's lost and worsened orders have no moves, and can be moved" {
  build = OlderBuild.before_moves
  rows = [
    old_facilities,
    old_customer("Acme"),
    old_address(build, "1"),
    old_circuit(1, "M", "E1 D1 X1", capacity: 30, cents: 20_000),
    old_circuit(1, "B", "E2 D2 X2", capacity: 10, cents: 9_000),
    old_circuit(1, "S", "E3 D3 X3", capacity: 40, cents: 12_000),
    old_order((1, 2), "separate", calls: (24, 8)),
    old_loss(order: 1, circuit: 2, path: "E2 D1 X2"),
    old_address(build, "2"),
    old_circuit(2, "P", "E1 D1 X1"),
    old_circuit(2, "Q", "E2 D1 X1"),
    old_risky_order((4, 5), "X1", is_worsened: true),
  ]
  with_upgrade(build, rows, () => {
    expect lost_orders() == [1] and worsened_orders() == [2]
    expect [1, 2].map(move_count) == [0, 0]
    expect post_move(1, to_backup(3)).text_at("standing") == "separate"
    expect post_move(2, accepting("D1 X1")).status() == 200
    expect lost_orders().is_empty() and worsened_orders().is_empty()
  })
}
