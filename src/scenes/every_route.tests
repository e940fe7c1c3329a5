// What has to hold of every route, including any that's added later.
import json
import server/access_test { Customer }
import server/request_search
import server/scenarios { fill_in_path, served_routes }
import ../main
import ./helpers {
  Site, admin, circuit_json, correct, hire, path_json, post_customer, post_move, post_order,
  register, reroute_from, send_across, set_up_pair, to_kind, with_server, with_token,
}

with main

const admin_writes: [Str] = [
  "POST /accounts",
  "POST /accounts/:id/token",
  "DELETE /accounts/:id/token",
]

// Everyone works for one provider, so the "customers" of these two tests are teams of its staff.
fn set_up_team(name: Str) -> Customer {
  (pat, sam) = (hire("{name} planner", :planner), hire("{name} seller", :sales))
  prefix = name.upper_ascii()
  for number in 1..=2 {
    for kind in ["entrance", "duct", "exchange"] {
      body = json.object().put("code", "{prefix}-{kind.upper_ascii()}{number}").put("kind", kind)
      expect pat.post("/facilities", body.finish()).status() == 201
    }
  }

  expect register(pat, "{prefix}-HUT", "duct").status() == 201
  for kind in ["entrance", "exchange"] {
    expect correct("{prefix}-HUT", to_kind(kind), pat).status() == 200
  }

  address = pat.post("/addresses", json.object().put("label", name).finish()).int_at("id")
  full_paths = [1, 2].map(n => "{prefix}-ENTRANCE{n} {prefix}-DUCT{n} {prefix}-EXCHANGE{n}")
  paths = full_paths + List.filled(2, "{prefix}-DUCT1 ?")
  ids = List.filled_by(paths.size, n => {
    body = circuit_json("{prefix}-{n}", paths[n], capacity: 3, cents: 100)
    pat.post("/addresses/{address}/circuits", body).int_at("id")
  })

  customer = post_customer(sam, name).int_at("id")
  for _ in 0..2 {
    expect post_order(sam, (ids[0], ids[1]), (1, 1), customer: customer).status() == 201
  }

  risks = json.object().put("shared", ["{prefix}-DUCT1"]).put("unrecorded", ids[2..]).finish()
  risky = post_order(sam, (ids[2], ids[3]), (1, 1), risks, customer).int_at("id")
  expect sam.get("/addresses/{address}/pairs?calls=1&backup_calls=1").status() == 200
  expect post_move(risky, `{"calls":2}`, sam).status() == 200
  expect pat.patch("/circuits/{ids[2]}", `{"capacity":2}`).status() == 200
  expect pat.put("/circuits/{ids[2]}/path", path_json("{paths[0]} ?")).status() == 200
  expect reroute_from("1", ids[3], paths[3], pat).status() == 200

  Customer {
    people: [pat, sam],
    staff: [admin()],
    staff_only: ["/accounts/*"],
    refused: [
      (sam, "POST PUT PATCH DELETE /* except /customers/* /orders/*"),
      (pat, "POST PUT PATCH DELETE /* except /facilities/* /addresses/* /circuits/*"),
    ],
  }
}

test "each route refuses the wrong role" {
  set_time_limit(5m)
  access_test.run(with_server, set_up_team, [:shared("/*")])
}

test "no route saves for a token that was revoked or replaced while the request was on its way" {
  with_server(() => {
    ending = each("DELETE", "POST")
    Site { a, b, .. } = set_up_pair()
    expect post_order(admin(), (a, b)).status() == 201
    _ = hire("eve", :admin)

    writes = served_routes().filter(((method, _)) => method != "GET")
    expect writes.size >= 14
    let_in = writes.filter(((method, pattern)) => {
      eve = with_token("eve", admin().post("/accounts/2/token", "").text_at("token"))
      reply = send_across(eve, method, fill_in_path(pattern, ["1"])[0], () => {
        admin().call(ending, "/accounts/2/token", "")
      })

      reply.status() != 401
    })

    expect let_in == []
  })
}

// Each seed sends tens of thousands of statements to Postgres, so there are only two.
test "no request gets a 500 or breaks one of the database's rules" {
  set_time_limit(5m)
  request_search.run(with_server, each(0, 1), set_up_team, except: admin_writes, requests: 400)
}
