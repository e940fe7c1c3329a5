// Adding customers, and placing and canceling their orders.
import tasks
import server/scenarios { wait }
import ../main
import ./helpers {
  Site, add_circuit, admin, committed, hire, ids_in, post_customer, post_order, refusal_of, reroute,
  set_up_pair, with_server,
}

with main

test "a salesperson adds a customer, and a planner can only look" {
  with_server(() => {
    (sam, pat) = (hire("sam", :sales), hire("pat", :planner))
    expect post_customer(pat, "Acme").status() == 403
    expect post_customer(sam, " ").status() == 400
    id = post_customer(sam, "Acme").int_at("id")
    expect pat.get("/customers/{id}").text_at("name") == "Acme"
    expect pat.get("/customers").int_at("items.size") == 1
  })
}

test "an order commits calls on both circuits until it's canceled" {
  with_server(() => {
    Site { a, b, .. } = set_up_pair()
    (sam, pat) = (hire("sam", :sales), hire("pat", :planner))
    expect post_order(pat, (a, b)).status() == 403
    expect post_order(sam, (a, b), customer: 9).status() == 404
    order = post_order(sam, (a, b), (20, 5))
    expect order.text_at("standing") == "separate" and order.text_at("customer_name") == "Acme"
    expect post_order(sam, (b, a), (26, 1)).text_at("code") == "main_is_full"
    expect post_order(sam, (b, a), (25, 11)).text_at("code") == "backup_is_full"
    expect post_order(sam, (b, a), (25, 10)).status() == 201
    expect (committed(a), committed(b)) == (30, 30)
    expect pat.get("/orders?customer_id=1&circuit_id={b}").int_at("items.size") == 2
    expect pat.get("/orders?customer_id=9&circuit_id={b}").int_at("items.size") == 0

    url = "/orders/{order.int_at("id")}"
    expect pat.get(url).body == order.body
    expect pat.delete(url).status() == 403
    expect sam.delete(url).status() == 204 and sam.delete(url).status() == 404
    expect (committed(a), committed(b)) == (10, 25)
  })
}

test "a pair with a shared point needs the customer's consent, and isn't called separate" {
  with_server(() => {
    Site { address, a, .. } = set_up_pair()
    c = add_circuit(address, "C", "E3 D1 X3")
    expect post_order(admin(), (a, c)).text_at("code") == "not_separate"
    order = post_order(admin(), (a, c), accepted: `{"shared":["D1"]}`)
    expect order.text_at("standing") == "never_separate"
    expect order.json_at("risks") == `{"shared":["D1"],"unrecorded":[]}`
  })
}

test "orders that race for the last calls never overfill a circuit" {
  with_server(() => {
    Site { a, b, .. } = set_up_pair()
    statuses = tasks.map_index(4, i => {
      post_order(admin(), if i % 2 == 0 { (a, b) } else { (b, a) }, (12, 12)).status()
    })

    expect statuses.sorted() == [201, 201, 409, 409]
    expect (committed(a), committed(b)) == (24, 24)
  })
}

test "a retried order commits its calls once, even if a reply is lost" {
  with_server(() => {
    Site { a, b, .. } = set_up_pair()
    client = admin().with_header("idempotency-key", "k")
    _ = simulate(only: [:lost_reply], () => post_order(client, (a, b)))
    expect post_order(client, (a, b)).status() == 201
    expect (committed(a), committed(b)) == (10, 5)
  })
}

test "a key is only used up by an order that's placed, and its retry gets the first reply" {
  with_server(() => {
    Site { a, b, .. } = set_up_pair()
    client = admin().with_header("idempotency-key", "k")
    expect refusal_of(post_order(client, (a, b), (31, 5))) == "409 main_is_full"
    placed = post_order(client, (a, b), (10, 5))
    expect placed.status() == 201 and placed.text_at("standing") == "separate"
    expect refusal_of(post_order(client, (a, b), (11, 5))) == "409 key_reused"

    expect reroute(b, "E2 D1 X2").status() == 200
    retried = post_order(client, (a, b), (10, 5))
    expect retried.status() == 201 and retried.body == placed.body
    expect admin().get("/orders/{placed.int_at("id")}").text_at("standing") == "lost"
    expect (committed(a), committed(b)) == (10, 5)
  })
}

test "a key lasts a day, and after that a retried order is placed again" {
  with_server(() => {
    Site { a, b, .. } = set_up_pair()
    client = admin().with_header("idempotency-key", "k")
    first = post_order(client, (a, b)).int_at("id")
    wait(23h)
    expect post_order(client, (a, b)).int_at("id") == first
    wait(2h)
    expect post_order(client, (a, b)).int_at("id") != first
    expect (committed(a), committed(b)) == (20, 10)
  })
}

test "a list of orders ignores an unknown filter, and an empty standing" {
  with_server(() => {
    Site { a, b, .. } = set_up_pair()
    order = post_order(admin(), (a, b)).int_at("id")
    for query in ["customer=99999", "standing="] {
      expect ids_in(admin().get("/orders?{query}"), "items") == [order]
    }
  })
}
