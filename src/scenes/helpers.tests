// What the scenes of more than one subject share. A helper for one subject stays with its tests.
import json { Json }
import sql
import tasks
import unicode
import server/db { Schema }
import server/scenarios { Reply, TestClient, as_user, wait }
import server/test_db
import ../access { Role }
import ../database
import ../main { admin_token, serve }
import ../model { Dangers }

// ## The server

pub fn with_server(scene: fn()) { serve(database.Migrations.steps, [], scene) }

// ## Callers

pub fn with_token(name: Str, token: Str) -> TestClient {
  as_user(name).with_header("authorization", "Bearer {token}")
}

pub fn admin() -> TestClient { with_token("admin", admin_token) }

pub fn hire(name: Str, role: Role) -> TestClient {
  body = json.object().put("name", name).put("role", role.name).finish()
  id = admin().post("/accounts", body).int_at("id")
  with_token(name, admin().post("/accounts/{id}/token", "").text_at("token"))
}

pub fn post_account(name: Str) -> Reply {
  admin().post("/accounts", json.object().put("name", name).put("role", "sales").finish())
}

// ## Races

// Sends two requests at once, and returns their replies in this order. The test is run many times,
// with the two interleaved in different ways.
pub fn race(one: concurrent fn() -> Reply, other: concurrent fn() -> Reply) -> List<Reply> {
  simulate(only: [], () => tasks.map_index(2, i => if i == 0 { one() } else { other() }))
}

pub fn race_for_statuses(
  one: concurrent fn() -> Reply,
  other: concurrent fn() -> Reply,
) -> List<Int> {
  race(one, other).map(reply => reply.status())
}

// The client takes a second to send its request, and `interruption` comes halfway through that.
pub fn send_across(
  client: TestClient,
  method: Str,
  path: Str,
  interruption: fn() -> Reply,
) -> Reply {
  replies = tasks.map_index(2, i => {
    if i == 0 {
      return client.with_slow_body(1s).call(method, path, `{        }`)
    }

    wait(500ms)
    interruption()
  })

  expect replies[1].status() is 201 | 204
  replies[0]
}

// ## Replies

pub fn refusal_of(reply: Reply) -> Text { "{reply.status()} {reply.text_at("code")}" }

pub fn decoded<T: Json + Owned>(reply: Reply, field: Str) -> T {
  json.decode<T>(reply.json_at(field))
}

// Returns the id of each item in one of the reply's lists.
pub fn ids_in(reply: Reply, list: Str) -> List<Int> {
  List.filled_by(reply.int_at("{list}.size"), at => reply.int_at("{list}.{at}.id"))
}

// Follows `next` to the end of a list, and returns one field of each item. `url` ends in ? or &.
pub fn read_all(url: Str, field: Str = "id") -> List<Text> {
  var values = List<Text>(), page = admin().get(url)
  loop {
    for at in 0..page.int_at("items.size") { values.push(page.text_at("items.{at}.{field}")) }
    if not page.contains(`"next":"`) { return values }
    expect values.size < 1_000  // A list that starts over would never end.
    page = admin().get("{url}after={page.text_at("next")}")
  }
}

// ## Facilities, addresses and customers

pub fn register(client: TestClient, code: Str, kind: Str) -> Reply {
  client.post("/facilities", json.object().put("code", code).put("kind", kind).finish())
}

pub fn correct(code: Str, body: Str, client: TestClient = admin()) -> Reply {
  client.patch("/facilities/{code}", body)
}

pub fn to_kind(kind: Str) -> Text { json.object().put("kind", kind).finish() }

pub fn describing(text: Str) -> Text { json.object().put("description", text).finish() }

pub fn post_address(label: Str) -> Reply {
  admin().post("/addresses", json.object().put("label", label).finish())
}

pub fn add_address(label: Str) -> Int { post_address(label).int_at("id") }

pub fn post_customer(client: TestClient, name: Str) -> Reply {
  client.post("/customers", json.object().put("name", name).finish())
}

// ## Circuits

fn codes_in(text: Str) -> List<Text> {
  text.words().filter(word => word != "?").map(word => "{word}")
}

// `path` is a list of codes, such as "E1 D1 X1". A "?" among them means that it has gaps.
pub fn path_json(path: Str) -> Text {
  json.object()
    .put("facilities", codes_in(path))
    .put("is_fully_recorded", not path.contains("?"))
    .finish()
}

pub fn circuit_json(reference: Str, path: Str, capacity: Int, cents: Int) -> Text {
  """
    \{"reference":"{reference}","capacity":{capacity},"monthly_cents":{cents},
    "path":{path_json(path)}}
    """
}

pub fn post_circuit(address: Int, reference: Str, path: Str, capacity: Int, cents: Int) -> Reply {
  admin().post("/addresses/{address}/circuits", circuit_json(reference, path, capacity, cents))
}

pub fn add_circuit(
  address: Int,
  reference: Str,
  path: Str,
  capacity: Int = 30,
  cents: Int = 100,
) -> Int {
  post_circuit(address, reference, path, capacity, cents).int_at("id")
}

pub fn committed(circuit: Int) -> Int { admin().get("/circuits/{circuit}").int_at("committed") }

pub fn shown_path(circuit: Int) -> Text { admin().get("/circuits/{circuit}").json_at("path") }

pub fn path_version(circuit: Int) -> Int {
  admin().get("/circuits/{circuit}").int_at("path_version")
}

// ## Risks

// The JSON of the risks of sharing these facilities, and of these circuits' unrecorded paths.
pub fn with_gaps(codes: Str, unrecorded: List<Int>) -> Text {
  json.encode(Dangers { shared: codes_in(codes), unrecorded })
}

// The JSON of the risks of sharing these facilities, as in "D1 X1".
pub fn sharing(codes: Str) -> Text { with_gaps(codes, []) }

// ## Quotes, orders and moves

pub fn get_pairs(address: Int, calls: Int, backup_calls: Int) -> Reply {
  admin().get("/addresses/{address}/pairs?calls={calls}&backup_calls={backup_calls}")
}

// Describes each pair by its main's and its backup's reference, as in "M B".
pub fn pairs_for(order: Int, query: Str = "") -> List<Text> {
  reply = admin().get("/orders/{order}/pairs?{query}")
  List.filled_by(reply.int_at("pairs.size"), at => {
    "{reply.text_at("pairs.{at}.main.reference")} {reply.text_at("pairs.{at}.backup.reference")}"
  })
}

// `accepted` is the JSON of the risks that the customer accepts.
pub fn post_order(
  client: TestClient,
  circuits: (Int, Int),
  calls: (Int, Int) = (10, 5),
  accepted: Str = `{}`,
  customer: Int = 1,
) -> Reply {
  client.post(
    "/orders",
    """
      \{"customer_id":{customer},"main_id":{circuits.0},"backup_id":{circuits.1},
      "calls":{calls.0},"backup_calls":{calls.1},"accepted_risks":{accepted}}
      """,
  )
}

pub fn lost_orders() -> List<Int> { ids_in(admin().get("/orders?standing=lost"), "items") }

pub fn worsened_orders() -> List<Int> { ids_in(admin().get("/orders?worsened=true"), "items") }

pub fn post_move(order: Int, body: Str, client: TestClient = admin()) -> Reply {
  client.post("/orders/{order}/move", body)
}

pub fn get_moves(order: Int) -> Reply { admin().get("/orders/{order}/moves") }

pub fn move_count(order: Int) -> Int { get_moves(order).int_at("items.size") }

// ## Reroutes

pub fn reroute(circuit: Int, path: Str) -> Reply {
  admin().put("/circuits/{circuit}/path", path_json(path))
}

// `version` is the JSON of the `path_version` that the new path was written from.
pub fn reroute_from(version: Str, circuit: Int, path: Str, client: TestClient = admin()) -> Reply {
  body = "{path_json(path).trim_suffix("}")},\"path_version\":{version}}"
  client.put("/circuits/{circuit}/path", body)
}

// Describes each of a reroute's lists that isn't empty, as in "worsened [1, 2]".
pub fn affected(reply: Reply) -> Text {
  ["lost_separation", "still_lost", "gained_separation", "worsened"]
    .filter(list => not ids_in(reply, list).is_empty())
    .map(list => "{list} {ids_in(reply, list)}")
    .join(", ")
}

// Returns the JSON of the order's unaccepted risks. The reroute has to list it, and nobody else.
pub fn worsened_by(reply: Reply, order: Int) -> Text {
  expect affected(reply) == "worsened [{order}]"
  reply.json_at("worsened.0.unaccepted_risks")
}

// ## Networks to start from

// Registers entrances E1 to E3, ducts D1 to D3 and exchanges X1 to X3, and returns a new address.
pub fn set_up_site() -> Int {
  for (letter, kind) in [("E", "entrance"), ("D", "duct"), ("X", "exchange")] {
    for number in 1..=3 {
      expect register(admin(), "{letter}{number}", kind).status() == 201
    }
  }

  add_address("1 High Street")
}

pub data Site { address: Int, a: Int, b: Int }

// Adds customer 1, and an address with two separate circuits.
pub fn set_up_pair(capacity: Int = 30) -> Site {
  address = set_up_site()
  expect post_customer(admin(), "Acme").int_at("id") == 1
  Site {
    address,
    a: add_circuit(address, "A", "E1 D1 X1", capacity),
    b: add_circuit(address, "B", "E2 D2 X2", capacity),
  }
}

// Adds customer 1, and an address with two circuits that share only the exchange X1.
pub fn set_up_shared_exchange() -> Site {
  site = set_up_pair()
  expect reroute(site.b, "E2 D2 X1").status() == 200
  site
}

pub data LostOrder { address: Int, m: Int, b: Int, s: Int, order: Int }

// The order has 24 calls on M and 8 on B, which has since been moved into M's duct. S is spare.
pub fn set_up_lost_order() -> LostOrder {
  address = set_up_site()
  expect post_customer(admin(), "Acme").int_at("id") == 1
  m = add_circuit(address, "M", "E1 D1 X1", capacity: 30, cents: 20_000)
  b = add_circuit(address, "B", "E2 D2 X2", capacity: 10, cents: 9_000)
  s = add_circuit(address, "S", "E3 D3 X3", capacity: 40, cents: 12_000)
  order = post_order(admin(), (m, b), (24, 8)).int_at("id")
  expect affected(reroute(b, "E2 D1 X2")) == "lost_separation [{order}]"
  LostOrder { address, m, b, s, order }
}

// ## The database

// Sends a statement straight to the scene's database, as another program could.
pub fn execute(statement: sql.Statement) {
  with db.Pool = db.new_pool(), db.Db = test_db.of_scene() { _ = db.execute(statement) }
}

// `rule` is the whole name of one of the database's rules, or of a table's constraint.
pub fn is_refused_by(rule: Str, statement: sql.Statement) -> Bool {
  execute(statement) catch e {
    detail = "{e.detail()}"
    return detail.ends_with("broke the rule {rule}") or detail.ends_with("(violates {rule})")
  }

  false
}

// Gives customer 1 this many one-call orders on a separate pair, without a request for each.
pub fn insert_orders(address: Int, circuits: (Int, Int), count: Int) {
  execute("""
    insert into service_order
      (customer_id, address_id, main_id, backup_id, calls, backup_calls, standing)
    select 1, {address}, {circuits.0}, {circuits.1}, 1, 1, 'separate'
    from generate_series(1, {count}::int)
    """)
}

// ## Older builds

// Each is the last build that lacked something, with how many of the migrations it had. The one
// before accepted risks also compared labels with their spacing, and didn't number twins.
pub table OlderBuild    | step_count: Size {
  before_facilities     | 3
  before_accepted_risks | 20
  before_moves          | 24
  before_corrections    | 34
  before_path_versions  | 37
}

// Starts the server on that build's database, once `rows` have been stored in it.
pub fn with_upgrade(build: OlderBuild, rows: [Sql], scene: fn()) {
  serve(database.Migrations.steps[..build.step_count], rows, scene)
}

// These are the facilities that `set_up_site` registers.
pub const old_facilities: Sql = """
  insert into facility (code, kind, description)
  select letter || number, kind, ''
  from (values ('E', 'entrance'), ('D', 'duct'), ('X', 'exchange')) kinds (letter, kind),
    generate_series(1, 3) number
  """

pub fn old_customer(name: Str) -> Sql { "insert into customer (name) values ({name})" }

// The key only ignores case and how an accent was typed, as the earliest did.
pub fn old_address(build: OlderBuild, label: Str) -> Sql {
  key = unicode.name_key(label)
  if build == :before_accepted_risks {
    "insert into address (label, label_key) values ({label}, {key})"
  } else {
    "insert into address (label, label_key, twin_number) values ({label}, {key}, 0)"
  }
}

// `path` is as `path_json` takes it.
pub fn old_circuit(
  address: Int,
  reference: Str,
  path: Str,
  capacity: Int = 9,
  cents: Int = 0,
) -> Sql {
  """
    insert into circuit
      (address_id, reference, capacity, monthly_cents, facilities, is_fully_recorded)
    values ({address}, {reference}, {capacity}, {cents}, {codes_in(path)}::text[], {not path.contains("?")})
    """
}

// Adds an order of customer 1's, with no record of accepted risks.
pub fn old_order(circuits: (Int, Int), standing: Str, calls: (Int, Int) = (1, 1)) -> Sql {
  """
    insert into service_order
      (customer_id, address_id, main_id, backup_id, calls, backup_calls, standing)
    select 1, address_id, id, {circuits.1}, {calls.0}, {calls.1}, {standing}
    from circuit where id = {circuits.0}
    """
}

// Adds a one-call order of customer 1's that was never separate, and accepts these risks.
pub fn old_risky_order(
  circuits: (Int, Int),
  shared: Str,
  unrecorded: List<Int> = [],
  is_worsened: Bool = false,
) -> Sql {
  """
    insert into service_order
      (customer_id, address_id, main_id, backup_id, calls, backup_calls, standing,
        accepted_shared, accepted_unrecorded, is_worsened)
    select 1, address_id, id, {circuits.1}, 1, 1, 'never_separate',
      {codes_in(shared)}::text[], {unrecorded}::bigint[], {is_worsened}
    from circuit where id = {circuits.0}
    """
}

// Reroutes a circuit, so that the order loses its separation.
pub fn old_loss(order: Int, circuit: Int, path: Str) -> Sql {
  """
    with moved as (update circuit set facilities = {codes_in(path)}::text[] where id = {circuit})
    update service_order set standing = 'lost' where id = {order}
    """
}
