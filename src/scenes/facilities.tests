// Registering facilities, and correcting them.
import json
import sql
import server/scenarios { anonymous, kill, start }
import ../main
import ./helpers {
  OlderBuild, add_address, add_circuit, admin, affected, correct, describing, get_pairs, hire,
  move_count, old_address, old_circuit, old_customer, old_facilities, old_risky_order, post_circuit,
  post_customer, post_order, race_for_statuses, refusal_of, register, reroute, set_up_site, sharing,
  to_kind, with_server, with_upgrade,
}

with main

// ## Registering

test "only a planner or an admin registers a facility" {
  with_server(() => {
    expect register(anonymous(), "D1", "duct").status() == 401
    expect register(hire("sam", :sales), "D1", "duct").status() == 403
    expect register(hire("pat", :planner), "D1", "duct").status() == 201
    expect register(admin(), "D2", "duct").status() == 201
  })
}

test "a code has one spelling, and names one facility" {
  with_server(() => {
    expect register(admin(), "HIGH-ST_1", "duct").text_at("code") == "HIGH-ST_1"
    expect register(admin(), "HIGH-ST_1", "exchange").text_at("code") == "code_taken"
    for code in ["high-st_1", "HIGH-ST_1 ", "HİGH-ST_1", ""] {
      expect register(admin(), code, "duct").status() == 400
    }
  })
}

test "a salesperson looks a facility up" {
  with_server(() => {
    duct = `{"code":"D1","kind":"duct","description":"Under High Street"}`
    expect admin().post("/facilities", duct).status() == 201
    sam = hire("sam", :sales)
    expect sam.get("/facilities/D1").body == duct
    expect sam.get("/facilities").json_at("items.0") == duct
    expect sam.get("/facilities/D2").status() == 404
  })
}

// ## Correcting

fn shown_hut() -> Text { admin().get("/facilities/HUT").body }

fn hut(kind: Str, description: Str) -> Text {
  json.object().put("code", "HUT").put("kind", kind).put("description", description).finish()
}

// Adds customer 1 and the duct HUT to the usual site, and returns its address.
fn set_up_hut() -> Int {
  expect admin().post("/facilities", hut("duct", "Mill Lane")).status() == 201
  expect post_customer(admin(), "Acme").int_at("id") == 1
  set_up_site()
}

test "a planner corrects a facility's description or its kind, and the rest stays as it is" {
  with_server(() => {
    _ = set_up_hut()
    pat = hire("pat", :planner)
    listed_before = pat.get("/facilities").body
    for (body, kind, description) in [
      (`{"description":"Mill Road"}`, "duct", "Mill Road"),
      (`{"kind":"exchange"}`, "exchange", "Mill Road"),
      (`{}`, "exchange", "Mill Road"),
      (`{"description":""}`, "exchange", ""),
    ] {
      (reply, expected) = (correct("HUT", body, pat), hut(kind, description))
      expect reply.status() == 200 and reply.body == expected

      kill()
      start([])
      expect shown_hut() == expected
      expect pat.get("/facilities").body
        == listed_before.replace(hut("duct", "Mill Lane"), expected)
    }
  })
}

test "a path that's entered after a correction goes by the new kind" {
  with_server(() => {
    address = set_up_hut()
    expect refusal_of(post_circuit(address, "A", "E1 D1 HUT", 10, 100)) == "422 path_has_gap"
    expect correct("HUT", to_kind("exchange")).status() == 200
    added = post_circuit(address, "A", "E1 D1 HUT", 10, 100)
    expect added.status() == 201
    expect refusal_of(reroute(added.int_at("id"), "E1 HUT X1")) == "422 path_has_gap"
  })
}

// Order 1 is on circuits 1 and 2, which share only HUT, and its customer has accepted that.
fn expect_only_quotes_to_change() {
  records = ["/circuits/1", "/circuits/2", "/orders/1"]
  before = records.map(url => admin().get(url).body)
  expect correct("HUT", `{"kind":"exchange","description":"Mill exchange"}`).status() == 200
  for quote in [get_pairs(1, 1, 1), admin().get("/orders/1/pairs")] {
    expect quote.int_at("pairs.size") == 1 and quote.json_at("pairs.0.risks") == sharing("HUT")
    expect quote.json_at("shared_facilities") == "[{hut("exchange", "Mill exchange")}]"
  }

  expect records.map(url => admin().get(url).body) == before
  order = admin().get("/orders/1")
  expect order.text_at("standing") == "never_separate"
  expect order.json_at("unaccepted_risks") == sharing("") and move_count(1) == 0
}

test "quotes describe a shared facility as corrected, and its circuits and orders don't change" {
  with_server(() => {
    address = set_up_hut()
    a = add_circuit(address, "A", "E1 D1 HUT X1", capacity: 10)
    b = add_circuit(address, "B", "E2 D2 HUT X2", capacity: 10)
    expect post_order(admin(), (a, b), (1, 1), sharing("HUT")).status() == 201
    expect_only_quotes_to_change()
  })
}

test "an older build's facility can be corrected" {
  build = OlderBuild.before_corrections
  rows: List<Sql> = [
    old_facilities,
    old_customer("Acme"),
    "insert into facility (code, kind, description) values ('HUT', 'duct', 'Mill Lane')",
    old_address(build, "1"),
    old_circuit(1, "A", "E1 D1 HUT X1", capacity: 10),
    old_circuit(1, "B", "E2 D2 HUT X2", capacity: 10),
    old_risky_order((1, 2), "HUT"),
  ]
  with_upgrade(build, rows, () => { expect_only_quotes_to_change() })
}

test "a correction that's malformed, or from the wrong role, changes nothing" {
  with_server(() => {
    _ = set_up_hut()
    for body in List<Text>() + [
      `{"kind":"pole","description":"Mill Road"}`,
      json.object().put("kind", "exchange").put("description", "é".repeat(501)).finish(),
      `{"description":null}`,
      `{"kind":null}`,
      `{"kind":""}`,
      `{"code":"SHED"}`,
      `{"code":"HUT"}`,
      `{"code":null}`,
      `{"kind":"exchange","owner":"Pat"}`,
      `{"kind":"exchange","description":"\u0000"}`,
      `null`,
      `[]`,
    ] {
      expect correct("HUT", body).status() == 400
    }

    for code in ["NOPE", "hut"] { expect correct(code, to_kind("exchange")).status() == 404 }
    expect correct("HUT", to_kind("exchange"), hire("sam", :sales)).status() == 403
    expect shown_hut() == hut("duct", "Mill Lane")
    expect correct("HUT", describing("é".repeat(500)), hire("pat", :planner)).status() == 200
  })
}

test "a fully recorded path's only duct stays one, until a planner has rerouted its circuit" {
  with_server(() => {
    address = set_up_hut()
    a = add_circuit(address, "A", "E1 D1 X1")
    b = add_circuit(address, "B", "E2 HUT X2")
    unsold = add_circuit(add_address("2 Mill Lane"), "C", "E3 HUT X3")
    order = post_order(admin(), (a, b)).int_at("id")

    both = `{"kind":"exchange","description":"Mill exchange"}`
    refused = correct("HUT", both)
    expect refusal_of(refused) == "409 would_leave_gap"
    expect refused.text_at("error")
      == "it's the only duct in the fully recorded path of circuit {b} (2 in all)"
    expect shown_hut() == hut("duct", "Mill Lane")
    expect admin().get("/orders/{order}").text_at("standing") == "separate"
    expect correct("HUT", `{"kind":"duct","description":"Mill Road"}`).status() == 200

    expect affected(reroute(b, "E2 HUT X2 ?")) == "lost_separation [{order}]"
    expect correct("HUT", both).text_at("error").ends_with("circuit {unsold} (1 in all)")
    expect reroute(unsold, "E3 D3 HUT X3").status() == 200
    expect correct("HUT", both).body == hut("exchange", "Mill exchange")

    // The database checks a path again whenever its circuit is saved.
    for id in [b, unsold] {
      expect admin().patch("/circuits/{id}", `{"monthly_cents":7}`).status() == 200
    }
  })
}

test "a retried correction gets its first reply, and doesn't undo a later one" {
  with_server(() => {
    _ = set_up_hut()
    client = admin().with_header("idempotency-key", "k")
    _ = simulate(only: [:lost_reply], () => correct("HUT", describing("One"), client))
    expect correct("HUT", describing("One"), client).body == hut("duct", "One")
    expect correct("HUT", describing("Two")).status() == 200

    retried = correct("HUT", describing("One"), client)
    expect retried.status() == 200 and retried.body == hut("duct", "One")
    expect shown_hut() == hut("duct", "Two")
  })
}

test "a new kind that races a new description doesn't undo it" {
  with_server(() => {
    _ = set_up_hut()
    statuses = race_for_statuses(
      () => correct("HUT", to_kind("exchange")),
      () => correct("HUT", describing("Mill Road")),
    )
    expect statuses == [200, 200] and shown_hut() == hut("exchange", "Mill Road")
  })
}

test "when both of a path's ducts are corrected at once, one stays a duct" {
  with_server(() => {
    _ = add_circuit(set_up_hut(), "A", "E1 D1 HUT X1")
    statuses = race_for_statuses(
      () => correct("D1", to_kind("exchange")),
      () => correct("HUT", to_kind("exchange")),
    )

    expect statuses.sorted() == [200, 409]
    for at, code in ["D1", "HUT"] {
      expect admin().get("/facilities/{code}").text_at("kind")
        == if statuses[at] == 200 { "exchange" } else { "duct" }
    }
  })
}

test "when a correction races a path that needs the old kind, only one goes through" {
  with_server(() => {
    address = set_up_hut()
    a = add_circuit(address, "A", "E1 D1 HUT X1")
    is_reroute = each(true, false)
    statuses = race_for_statuses(
      () => correct("HUT", to_kind("exchange")),
      () => {
        if is_reroute { return reroute(a, "E1 HUT X1") }
        post_circuit(address, "B", "E2 HUT X2", 10, 100)
      },
    )

    expect statuses == [200, 422] or statuses == [409, if is_reroute { 200 } else { 201 }]
    expect shown_hut() == hut(if statuses[0] == 200 { "exchange" } else { "duct" }, "Mill Lane")
  })
}
