// Who is calling, and which tables they may change. Everyone who signs in works for the provider
// and may read the network and the orders. A table can only be written through a function here,
// which takes a caller in the right role whose token still works. `address_keys` is the exception.

import error
import json { Json }
import keys
import sql { Row }
import server/auth
import server/db { Tx }
import server/http { SignedIn, Staff }
import server/row_ids
import server/tables
import server/verbs

// ## Callers

// The library knows a role by its position, and takes the last to be its `Staff`.
pub type Role = sales | planner | admin
pub Role is Json
pub Role is Row

// An account, and the token that it signed in with. There's no hash for ADMIN_TOKEN.
pub type User { id: Int, token_hash: [u8; 32]? }

// The first migration adds this account. It's an admin, and its only token is ADMIN_TOKEN.
pub const admin_id = 1

data TokenOwner is Row { id: Int, role: Role }

// The admin's token is a setting. Every other is stored, as its hash.
pub fn sign_in(request: http.SignInRequest, admin_token: keys.Key) -> auth.SignIn<User> {
  proof = auth.verify_key("ADMIN_TOKEN", request.bearer(), admin_token) catch e {
    return auth.key_unavailable(e)
  }

  if proof is not none {
    admin = User { id: admin_id, token_hash: none }
    return auth.by_proof_lookup_with_id(proof, _ => :found(admin, Int(Role.admin)), account_id)
  }

  auth.by_hash_with_id(request.bearer(), find_user, account_id)
}

fn find_user(take hash: [u8; 32]) -> auth.LookupResult<User> {
  owner = Accounts.whole().find_by_token<TokenOwner>("token_hash", hash) else return :unknown
  :found(User { id: owner.id, token_hash: hash }, Int(owner.role))
}

fn account_id(user: User) -> Text { "{user.id}" }

// A client can hold a request back after it has signed in. So its token is looked up again in the
// transaction, which then counts as coming before any revocation.
fn require_live_token(caller: SignedIn<User>, edit tx: Tx) {
  hash = caller.id.token_hash else return
  own = Accounts.readable(caller.owner())
  if tx.one<Int>("select id from {own} where token_hash = {hash}") is none {
    fail error.new(401, "that token has been revoked", code: "token_revoked")
  }
}

spec fn may_act_as(caller: SignedIn<User>, role: Role) -> Bool {
  caller.role == Int(role) or caller.role == Int(Role.admin)
}

fn require_role(caller: SignedIn<User>, role: Role) {
  claim succeeds == may_act_as(caller, role)

  if caller.role != Int(role) and caller.role != Int(Role.admin) {
    fail error.forbidden("that needs the {role} role")
  }
}

// A planner or an admin.
pub check Planner {}

pub Planner is verbs.Caller<User> {
  checks = ["not sales"]

  fn admit(take by: SignedIn<User>, _given: (), edit tx: Tx) -> Planner {
    claim if succeeds { may_act_as(by, :planner) and require_live_token returned _ }
    claim if fails { not may_act_as(by, :planner) or require_live_token failed _ }

    require_role(by, :planner)
    require_live_token(by, edit tx)
    Planner {}
  }
}

// A salesperson or an admin.
pub check Salesperson { pub readonly account_id: Int }

pub Salesperson is verbs.Caller<User> {
  checks = ["not planner"]

  fn admit(take by: SignedIn<User>, _given: (), edit tx: Tx) -> Salesperson {
    claim if succeeds { may_act_as(by, :sales) and require_live_token returned _ }
    claim if succeeds { result.account_id == by.id.id }
    claim if fails { not may_act_as(by, :sales) or require_live_token failed _ }

    require_role(by, :sales)
    require_live_token(by, edit tx)
    Salesperson { account_id: by.id.id }
  }
}

// An admin. The library has checked the role.
pub check Admin { staff: Staff<User> }

pub Admin is verbs.Caller<User> {
  checks = ["admin"]

  fn admit(take by: Staff<User>, _given: (), edit tx: Tx) -> Admin {
    claim succeeds == (require_live_token returned _)

    require_live_token(http.caller_of_staff(by), edit tx)
    Admin { staff: by }
  }
}

// ## Tables

pub type Accounts {}

Accounts is tables.OfMember {
  name = "account"
  member_column = "id"
}

pub fn Admin.accounts(self) -> sql.Writable<Accounts, sql.Everyone> {
  Accounts.whole().for_staff(@staff)
}

pub type Facilities {}

Facilities is tables.Shared {
  name = "facility"
  fixed = ["code"]
}

pub Facilities is row_ids.Table {
  fn column() -> row_ids.Column { Facilities.whole().ids_in("code") }
}

pub fn facilities() -> sql.Rows<Facilities> { Facilities.rows().read_only() }
pub fn Planner.facilities(self) -> sql.Writable<Facilities, sql.Everyone> { Facilities.rows() }

pub type Addresses {}

Addresses is tables.Shared {
  name = "address"
  fixed = ["label"]
}

pub Addresses is row_ids.Table {
  Key = Int
  fn column() -> row_ids.Column { Addresses.whole().ids_in("id") }
}

pub fn addresses() -> sql.Rows<Addresses> { Addresses.rows().read_only() }
pub fn Planner.addresses(self) -> sql.Writable<Addresses, sql.Everyone> { Addresses.rows() }

// The server renews labels' keys as it starts, when there's no caller.
pub fn address_keys() -> sql.Writable<Addresses, sql.Everyone> { Addresses.rows() }

pub type Circuits {}

Circuits is tables.Shared {
  name = "circuit"
  fixed = ["address_id"]
}

pub Circuits is row_ids.Table {
  Key = Int
  fn column() -> row_ids.Column { Circuits.whole().ids_in("id") }
}

pub fn circuits() -> sql.Rows<Circuits> { Circuits.rows().read_only() }
pub fn Planner.circuits(self) -> sql.Writable<Circuits, sql.Everyone> { Circuits.rows() }

pub type Customers {}

Customers is tables.Shared { name = "customer" }

pub Customers is row_ids.Table {
  Key = Int
  fn column() -> row_ids.Column { Customers.whole().ids_in("id") }
}

pub fn customers() -> sql.Rows<Customers> { Customers.rows().read_only() }
pub fn Salesperson.customers(self) -> sql.Writable<Customers, sql.Everyone> { Customers.rows() }

pub type Orders {}

Orders is tables.Shared {
  name = "service_order"
  fixed = ["customer_id", "address_id"]
}

pub Orders is row_ids.Table {
  Key = Int
  fn column() -> row_ids.Column { Orders.whole().ids_in("id") }
}

pub fn orders() -> sql.Rows<Orders> { Orders.rows().read_only() }
pub fn Salesperson.orders(self) -> sql.Writable<Orders, sql.Everyone> { Orders.rows() }

// A reroute updates `standing`, `is_worsened` and `accepted_unrecorded`. A claim in main.stet keeps
// other code from this.
pub fn Planner.rerouted_orders(self) -> sql.Writable<Orders, sql.Everyone> { Orders.rows() }

pub type Moves {}

Moves is tables.Shared { name = "order_move" }

pub fn moves() -> sql.Rows<Moves> { Moves.rows().read_only() }
pub fn Salesperson.moves(self) -> sql.Writable<Moves, sql.Everyone> { Moves.rows() }
