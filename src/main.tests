// These tests run the real server beside an empty database, on a simulated network and clock.
import json
import keys { FakeKeys }
import server/db { Schema }
import server/scenarios { Reply, TestClient, anonymous, as_user }
import server/test_db

with scenarios

const admin_token: Str = "the admin's token for tests"

// The test database accepts any client, so its password is empty.
with Keys, KeyChecks =
  FakeKeys.with_keys([("DATABASE_URL", "".bytes), ("ADMIN_TOKEN", admin_token.bytes)])

fn with_server(scene: fn()) { test_db.run(main, database.Migrations.steps, scene) }

// ## Accounts

fn with_token(name: Str, token: Str) -> TestClient {
  as_user(name).with_header("authorization", "Bearer {token}")
}

fn admin() -> TestClient { with_token("admin", admin_token) }

fn hire(name: Str, role: Role) -> TestClient {
  body = json.object().put("name", name).put("role", role.name).finish()
  id = admin().post("/accounts", body).int_at("id")
  with_token(name, admin().post("/accounts/{id}/token", "").text_at("token"))
}

test "only an admin hands out tokens, and a new token ends the last one" {
  with_server(() => {
    pat = hire("pat", :planner)
    expect register(pat, "D1", "duct").status() == 201
    expect pat.post("/accounts/2/token", "").status() == 403
    expect admin().post("/accounts/2/token", "").status() == 201
    expect register(pat, "D2", "duct").status() == 401
  })
}

test "an admin finds a leaver's account, and revokes its token" {
  with_server(() => {
    sam = hire("sam", :sales)
    expect admin().get("/accounts").json_at("items.1") == `{"id":2,"name":"sam","role":"sales"}`
    expect sam.get("/facilities").status() == 200
    expect admin().delete("/accounts/2/token").status() == 204
    expect sam.get("/facilities").status() == 401
  })
}

// ## Facilities

fn register(client: TestClient, code: Str, kind: Str) -> Reply {
  client.post("/facilities", json.object().put("code", code).put("kind", kind).finish())
}

test "only a planner or an admin registers a facility" {
  with_server(() => {
    expect register(anonymous(), "D1", "duct").status() == 401
    expect register(hire("sam", :sales), "D1", "duct").status() == 403
    expect register(hire("pat", :planner), "D1", "duct").status() == 201
    expect register(admin(), "D2", "duct").status() == 201
  })
}

test "a code has one spelling, and names one facility" {
  with_server(() => {
    expect register(admin(), "HIGH-ST_1", "duct").text_at("code") == "HIGH-ST_1"
    expect register(admin(), "HIGH-ST_1", "exchange").text_at("code") == "code_taken"
    for code in ["high-st_1", "HIGH-ST_1 ", "HİGH-ST_1", ""] {
      expect register(admin(), code, "duct").status() == 400
    }
  })
}

test "a salesperson looks a facility up" {
  with_server(() => {
    duct = `{"code":"D1","kind":"duct","description":"Under High Street"}`
    expect admin().post("/facilities", duct).status() == 201
    sam = hire("sam", :sales)
    expect sam.get("/facilities/D1").body == duct
    expect sam.get("/facilities").json_at("items.0") == duct
    expect sam.get("/facilities/D2").status() == 404
  })
}

// ## Addresses

fn post_address(label: Str) -> Reply {
  admin().post("/addresses", json.object().put("label", label).finish())
}

fn add_address(label: Str) -> Int { post_address(label).int_at("id") }

test "an address is recorded once, and found by part of its label" {
  with_server(() => {
    id = add_address("1 École Road")
    _ = add_address("2 Mill Lane")
    expect post_address(" 1 ÉCOLE ROAD").text_at("code") == "address_taken"
    expect post_address("  ").status() == 400

    expect admin().get("/addresses/{id}").text_at("label") == "1 École Road"
    expect admin().get("/addresses").int_at("items.size") == 2
    found = admin().get("/addresses?search=%C3%A9COLE")
    expect found.int_at("items.size") == 1 and found.int_at("items.0.id") == id
    expect admin().get("/addresses?search=%25").int_at("items.size") == 0
  })
}
