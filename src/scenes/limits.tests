// The largest values that are taken, and lists that go on past a page.
import json
import server/scenarios
import ../main
import ./helpers {
  Site, add_address, add_circuit, admin, affected, hire, ids_in, post_account, post_address,
  post_circuit, post_customer, post_order, read_all, register, reroute, set_up_pair,
  set_up_shared_exchange, set_up_site, sharing, with_server,
}

with main

// ## Values

// test/largest.py has the limits on how many there may be of something.
test "each value is taken at its limit, and refused just past it" {
  with_server(() => {
    address = add_address("1 High Street")
    for (over, status) in [(0, 201), (1, 400)] {
      expect register(admin(), "D".repeat(64 + over), "duct").status() == status
      described = json.object()
        .put("code", "D{over}")
        .put("kind", "duct")
        .put("description", "é".repeat(500 + over))
      expect admin().post("/facilities", described.finish()).status() == status
      expect post_address("é".repeat(200 + over)).status() == status
      expect post_customer(admin(), "é".repeat(200 + over)).status() == status
      expect post_account("é".repeat(100 + over)).status() == status
      expect post_circuit(address, "A{over}", "?", 1_000_000 + over, 0).status() == status
      expect post_circuit(address, "B{over}", "?", 1, 1_000_000_000_000 + over).status() == status
    }

    url = "/addresses/{address}/pairs?calls=1000000&backup_calls=1"
    expect admin().get("{url}&limit=100").int_at("pairs.0.monthly_cents") == 1_000_000_000_000
    expect admin().get("{url}&limit=101").status() == 400
    expect admin().get("{url}&limit=0").status() == 400
    expect post_order(admin(), (1, 2), (1, 0), `{"unrecorded":[1,2]}`).status() == 400
    expect post_order(admin(), (1, 2), (1_000_000, 1), `{"unrecorded":[1,2]}`).status() == 201
  })
}

// ## Long lists

fn as_texts(ids: [Int]) -> List<Text> { ids.map(id => "{id}") }

test "customers who lost their separation are all listed, beyond the first hundred" {
  set_time_limit(2m)
  with_server(() => {
    Site { address, a, b } = set_up_pair(capacity: 200)
    c = add_circuit(address, "C", "E3 D3 X3")

    // Every tenth order keeps its separation, so a page that forgot the filter would show it.
    var hurt = List<Int>()
    for n in 0..120 {
      id = post_order(admin(), (a, if n % 10 == 0 { c } else { b }), (1, 1)).int_at("id")
      if n % 10 != 0 { hurt.push(id) }
    }

    expect ids_in(reroute(b, "E2 D1 X2"), "lost_separation") == hurt
    expect read_all("/orders?standing=lost&") == as_texts(hurt)
    expect read_all("/orders?circuit_id={b}&limit=50&") == as_texts(hurt)
    expect read_all("/orders?").size == 120

    // Canceling an order that's been read doesn't make the next page skip one.
    next = admin().get("/orders?standing=lost").text_at("next")
    expect admin().delete("/orders/{hurt[0]}").status() == 204
    expect ids_in(admin().get("/orders?standing=lost&after={next}"), "items") == hurt[100..]
  })
}

test "worsened orders, and the others, go on to their next page" {
  with_server(() => {
    Site { address, a, b } = set_up_shared_exchange()
    c = add_circuit(address, "C", "E3 D3 X3")
    for backup in [b, c, b, c, b, c] {
      expect post_order(admin(), (a, backup), (1, 1), sharing("X1")).status() == 201
    }

    expect affected(reroute(a, "E1 D2 X1")) == "worsened [1, 3, 5]"
    expect read_all("/orders?worsened=true&limit=2&") == ["1", "3", "5"]
    expect read_all("/orders?worsened=false&limit=2&") == ["2", "4", "6"]
  })
}

test "every other list goes on to its next page" {
  with_server(() => {
    address = set_up_site()
    for n in 2..=3 {
      _ = add_address("{n} High Street")
      _ = hire("clerk {n}", :sales)
    }

    for n in 1..=3 {
      _ = add_circuit(address, "C{n}", "?")
      expect post_customer(admin(), "Acme").status() == 201
    }

    for list in ["/accounts", "/addresses", "/addresses/{address}/circuits", "/customers"] {
      expect admin().get("{list}?limit=2").int_at("items.size") == 2
      expect read_all("{list}?limit=2&") == ["1", "2", "3"]
    }

    expect read_all("/facilities?limit=2&", "code").join(" ") == "D1 D2 D3 E1 E2 E3 X1 X2 X3"
  })
}
