// The buildings at which circuits end.
import error
import json { Json }
import sql { Row }
import unicode
import server/db { Page, Tx }
import server/http { Created, SignedIn }
import server/owned
import server/row_ids { Id }
import server/verbs { Verbs }
import ./access { Addresses, Planner, User }
import ./labels { Label }

pub fn add_routes(edit router: http.Router<User>) {
  router.read("GET /addresses", list_addresses)
  router.query("GET /addresses/:id", show_address)
  router.change("POST /addresses", add_address)
}

data NewAddress is Json { label: Label }
pub data Address is Json, Row { id: Id<Addresses>, label: Text }
data Filter is http.Query { search: Text? = none }

// Fails with 404 if there's no such address.
pub fn find(edit tx: Tx, id: Int) -> Address {
  error.found(tx.find<Address>(access.addresses(), id))
}

fn list_addresses(_: SignedIn<User>, filter: Filter, paging: owned.Wanted<100>) -> Page<Address> {
  var rows = access.addresses()
  if filter.search is some(part) {
    rows = rows.where("strpos(label_key, {unicode.name_key(part)}) > 0")
  }

  db.page<Address>(rows, "id", paging.page())
}

fn show_address(_: SignedIn<User>, edit tx: Tx, id: Int) -> Address { find(edit tx, id) }

fn add_address(planner: Planner, edit tx: Tx, new: NewAddress) -> Created<Address> {
  added = tx.execute_one<Address>("""
    insert into {planner.addresses()} (label, label_key)
    values ({new.label}, {unicode.name_key(new.label)})
    on conflict (label_key) do nothing returning *
    """)
  Created(added else fail error.conflict("that address is recorded already", code: "address_taken"))
}
