// The pairs that are offered for an address, and for an order.
import server/scenarios
import ../main
import ../model { Proposal }
import ./helpers {
  LostOrder, Site, add_address, add_circuit, admin, committed, decoded, get_pairs, hire,
  insert_orders, pairs_for, post_order, refusal_of, set_up_lost_order, set_up_pair, with_server,
}

with main

// ## An address's quote

test "a quote has the separate pair until that's full, and then the closest" {
  with_server(() => {
    Site { address, a, b } = set_up_pair()
    c = add_circuit(address, "C", "E1 D3 X2", capacity: 50, cents: 1)
    _ = add_circuit(add_address("2 Mill Lane"), "ELSEWHERE", "E3 D3 X3", cents: 1)
    separate = get_pairs(address, 20, 5)
    expect separate.int_at("pairs.size") == 1 and separate.int_at("shared_facilities.size") == 0
    expect separate.json_at("pairs.0")
      == [
        `{"main":{"id":1,"reference":"A","free_calls":30,"monthly_cents":100},`,
        `"backup":{"id":2,"reference":"B","free_calls":30,"monthly_cents":100},`,
        `"monthly_cents":200,"is_separate":true,"risks":{"shared":[],"unrecorded":[]}}`,
      ].join("")

    expect post_order(admin(), (a, b), (20, 26)).status() == 201
    closest = get_pairs(address, 20, 5)
    expect closest.int_at("pairs.size") == 1 and closest.json_at("pairs.0.is_separate") == "false"
    expect (closest.int_at("pairs.0.main.id"), closest.int_at("pairs.0.backup.id")) == (c, a)
    expect closest.int_at("pairs.0.main.free_calls") == 50
    expect closest.int_at("pairs.0.backup.free_calls") == 10
    expect closest.json_at("pairs.0.risks") == `{"shared":["E1"],"unrecorded":[]}`
    expect closest.json_at("shared_facilities")
      == `[{"code":"E1","kind":"entrance","description":""}]`

    expect get_pairs(address, 20, 11).int_at("pairs.size") == 0
  })
}

test "a quote passes over a circuit that can take no more orders" {
  with_server(() => {
    Site { address, a, b } = set_up_pair(capacity: 5_000)
    c = add_circuit(address, "C", "E3 D3 X3", cents: 900)
    d = add_circuit(address, "D", "E1 D3 X2", cents: 900)
    insert_orders(address, (a, b), 999)
    expect get_pairs(address, 1, 1).int_at("pairs.0.main.id") == a

    expect post_order(admin(), (a, b), (1, 1)).status() == 201
    refused = post_order(admin(), (a, b), (1, 1))
    expect refusal_of(refused) == "409 too_many_orders"
    expect refused.text_at("error") == "a circuit can have at most 1000 orders"
    pairs = decoded<List<Proposal>>(get_pairs(address, 1, 1), "pairs")
    expect pairs.map(pair => (pair.main.id, pair.backup.id)) == [(c, d)]
  })
}

test "a quote needs a known address and both numbers of calls" {
  with_server(() => {
    address = add_address("1 High Street")
    expect get_pairs(address, 1, 1).int_at("pairs.size") == 0
    expect get_pairs(99, 1, 1).status() == 404
    expect get_pairs(address, 1, 0).status() == 400
    expect admin().get("/addresses/{address}/pairs?calls=1").status() == 400
  })
}

// ## An order's quote

test "an order's quote doesn't count its own calls, and says how its price would change" {
  with_server(() => {
    LostOrder { address, m, b, s, order } = set_up_lost_order()
    expect get_pairs(address, 24, 8).int_at("pairs.size") == 0
    expect hire("pat", :planner).get("/orders/{order}/pairs").body
      == [
        `{"pairs":[{"main":{"id":3,"reference":"S","free_calls":40,"monthly_cents":12000},`,
        `"backup":{"id":2,"reference":"B","free_calls":10,"monthly_cents":9000},`,
        `"monthly_cents":21000,"is_separate":true,"risks":{"shared":[],"unrecorded":[]},`,
        `"monthly_change_cents":-8000},`,
        `{"main":{"id":1,"reference":"M","free_calls":30,"monthly_cents":20000},`,
        `"backup":{"id":3,"reference":"S","free_calls":40,"monthly_cents":12000},`,
        `"monthly_cents":32000,"is_separate":true,"risks":{"shared":[],"unrecorded":[]},`,
        `"monthly_change_cents":3000}],"shared_facilities":[]}`,
      ].join("")

    expect pairs_for(order, "calls=35") == ["S B", "S M"]
    expect pairs_for(order, "calls=41").is_empty()
    expect pairs_for(order, "backup_calls=11") == ["M S"]
    expect pairs_for(order, "limit=1") == ["S B"]
    for query in ["calls=0", "calls=", "backup_calls=1000001", "limit=0", "limit=101"] {
      expect admin().get("/orders/{order}/pairs?{query}").status() == 400
    }

    expect [m, b, s].map(committed) == [24, 8, 0]
  })
}

test "an order isn't held to the price that was quoted, and its own quote goes by today's" {
  with_server(() => {
    Site { address, a, b } = set_up_pair()
    quoted = decoded<List<Proposal>>(get_pairs(address, 10, 5), "pairs")
    expect quoted.map(pair => (pair.main.id, pair.backup.id, pair.monthly_cents)) == [(a, b, 200)]
    expect admin().patch("/circuits/{b}", `{"monthly_cents":90000}`).status() == 200
    placed = post_order(admin(), (a, b))
    expect placed.status() == 201

    order = placed.int_at("id")
    own = admin().get("/orders/{order}/pairs")
    expect pairs_for(order) == ["A B"] and own.int_at("pairs.0.monthly_cents") == 90_100
    expect own.int_at("pairs.0.monthly_change_cents") == 0
  })
}

test "an order's quote ignores a misspelled parameter, and refuses an empty one" {
  with_server(() => {
    Site { a, b, .. } = set_up_pair()
    order = post_order(admin(), (a, b)).int_at("id")
    expect pairs_for(order, "backup_calls=900").is_empty()
    expect pairs_for(order, "backup_call=900") == ["A B"]
    expect admin().get("/orders/{order}/pairs?backup_calls=").status() == 400
  })
}
