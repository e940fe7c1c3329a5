// Who is calling, and which tables they may change. Everyone who signs in works for the provider
// and may read the network and the orders. A table can only be written through a function here,
// which takes a caller in the right role.

import error
import json { Json }
import keys
import sql { Row }
import server/auth
import server/http { SignedIn, Staff }
import server/row_ids
import server/tables
import server/verbs { NoDatabase }

// ## Callers

// The library knows a role by its position, and takes the last to be its `Staff`.
pub type Role = sales | planner | admin
pub Role is Json
pub Role is Row

// The first migration adds this account, which is an admin.
const admin_id: Str = "1"

data TokenOwner is Row { id: Int, role: Role }

// The admin's token is a setting. Every other is stored, as its hash.
pub fn sign_in(request: http.SignInRequest, admin_token: keys.Key) -> auth.SignIn<Text> {
  proof = auth.verify_key("ADMIN_TOKEN", request.bearer(), admin_token) catch e {
    return auth.key_unavailable(e)
  }

  if proof is not none {
    return auth.by_proof_lookup(proof, _ => :found(copy admin_id, Int(Role.admin)))
  }

  auth.by_hash(request.bearer(), hash => {
    owner = Accounts.whole().find_by_token<TokenOwner>("token_hash", hash) else return :unknown
    :found("{owner.id}", Int(owner.role))
  })
}

fn require_role(caller: SignedIn<Text>, role: Role) {
  claim succeeds == (caller.role == Int(role) or caller.role == Int(Role.admin))

  if caller.role != Int(role) and caller.role != Int(Role.admin) {
    fail error.forbidden("that needs the {role} role")
  }
}

// A planner or an admin.
pub check Planner {}

pub Planner is verbs.Caller<Text> {
  checks = ["not sales"]

  fn admit(take by: SignedIn<Text>, _given: (), edit _tx: NoDatabase) -> Planner {
    claim succeeds == (by.role == Int(Role.planner) or by.role == Int(Role.admin))

    require_role(by, :planner)
    Planner {}
  }
}

// A salesperson or an admin.
pub check Salesperson {}

pub Salesperson is verbs.Caller<Text> {
  checks = ["not planner"]

  fn admit(take by: SignedIn<Text>, _given: (), edit _tx: NoDatabase) -> Salesperson {
    claim succeeds == (by.role == Int(Role.sales) or by.role == Int(Role.admin))

    require_role(by, :sales)
    Salesperson {}
  }
}

// ## Tables

pub type Accounts {}

Accounts is tables.OfMember {
  name = "account"
  member_column = "id"
}

pub fn accounts_for_admin(admin: Staff<Text>) -> sql.Writable<Accounts, sql.Everyone> {
  Accounts.whole().for_staff(admin)
}

pub type Facilities {}

Facilities is tables.Shared {
  name = "facility"
  fixed = ["code", "kind"]
}

pub Facilities is row_ids.Table {
  fn column() -> row_ids.Column { Facilities.whole().ids_in("code") }
}

pub fn facilities() -> sql.Rows<Facilities> { Facilities.rows().read_only() }
pub fn Planner.facilities(self) -> sql.Writable<Facilities, sql.Everyone> { Facilities.rows() }

pub type Addresses {}

Addresses is tables.Shared { name = "address" }

pub Addresses is row_ids.Table {
  Key = Int
  fn column() -> row_ids.Column { Addresses.whole().ids_in("id") }
}

pub fn addresses() -> sql.Rows<Addresses> { Addresses.rows().read_only() }
pub fn Planner.addresses(self) -> sql.Writable<Addresses, sql.Everyone> { Addresses.rows() }

pub type Circuits {}

Circuits is tables.Shared {
  name = "circuit"
  fixed = ["address_id"]
}

pub Circuits is row_ids.Table {
  Key = Int
  fn column() -> row_ids.Column { Circuits.whole().ids_in("id") }
}

pub fn circuits() -> sql.Rows<Circuits> { Circuits.rows().read_only() }
pub fn Planner.circuits(self) -> sql.Writable<Circuits, sql.Everyone> { Circuits.rows() }

pub type Customers {}

Customers is tables.Shared { name = "customer" }

pub Customers is row_ids.Table {
  Key = Int
  fn column() -> row_ids.Column { Customers.whole().ids_in("id") }
}

pub fn customers() -> sql.Rows<Customers> { Customers.rows().read_only() }
pub fn Salesperson.customers(self) -> sql.Writable<Customers, sql.Everyone> { Customers.rows() }

pub type Orders {}

Orders is tables.Shared {
  name = "service_order"
  fixed = ["customer_id", "address_id", "main_id", "backup_id", "calls", "backup_calls"]
}

pub Orders is row_ids.Table {
  Key = Int
  fn column() -> row_ids.Column { Orders.whole().ids_in("id") }
}

pub fn orders() -> sql.Rows<Orders> { Orders.rows().read_only() }
pub fn Salesperson.orders(self) -> sql.Writable<Orders, sql.Everyone> { Orders.rows() }

// A reroute updates `standing`, which is the one column that isn't fixed.
pub fn Planner.order_standings(self) -> sql.Writable<Orders, sql.Everyone> { Orders.rows() }
