// The buildings at which circuits end.
import error
import json { Json }
import sql { Row }
import server/db { Page, Tx }
import server/http { Created, SignedIn }
import server/owned
import server/row_ids { Id }
import server/verbs { Verbs }
import ./access { Addresses, Planner, User }
import ./labels { Label }

pub fn add_routes(edit router: http.Router<User>) {
  router.read("GET /addresses", list_addresses)
  router.query("GET /addresses/:id", show_address)
  router.change("POST /addresses", add_address)
}

data NewAddress is Json { label: Label }
pub data Address is Json, Row { id: Id<Addresses>, label: Text }
data Filter is http.Query { search: Text? = none }

// Fails with 404 if there's no such address.
pub fn find(edit tx: Tx, id: Int) -> Address {
  error.found(tx.find<Address>(access.addresses(), id))
}

fn list_addresses(_: SignedIn<User>, filter: Filter, paging: owned.Wanted<100>) -> Page<Address> {
  var rows = access.addresses()
  if filter.search is some(part) {
    rows = rows.where("strpos(label_key, {labels.key(part)}) > 0")
  }

  db.page<Address>(rows, "id", paging.page())
}

fn show_address(_: SignedIn<User>, edit tx: Tx, id: Int) -> Address { find(edit tx, id) }

fn add_address(planner: Planner, edit tx: Tx, new: NewAddress) -> Created<Address> {
  added = tx.execute_one<Address>("""
    insert into {planner.addresses()} (label, label_key, twin_number)
    values ({new.label}, {labels.key(new.label)}, 0)
    on conflict (label_key, twin_number) do nothing returning *
    """)
  Created(added else fail error.conflict("that address is recorded already", code: "address_taken"))
}

// Makes the keys of addresses that have no `twin_number`, which is how a migration asks for that.
// SQL can't make quite the same keys. Call this before serving.
pub fn renew_keys() {
  var after = 0
  loop {
    after = db.transaction(tx => renew_some_keys(edit tx, after)) else return
  }
}

// Returns the id of the last address in this batch, or none if there were no more.
fn renew_some_keys(edit tx: Tx, after: Int) -> Int? {
  batch = tx.all<Address>("""
    select * from {access.addresses()} where twin_number is null and id > {after}
    order by id limit 1000
    """)
  for address in batch {
    key = labels.key(address.label)
    tx.execute("""
      update {access.address_keys()} set label_key = {key}, twin_number = (
        select count(twin.twin_number) from {access.addresses()} twin where twin.label_key = {key})
      where id = {address.id}
      """)
  }

  batch.last().map(address => address.id.value)
}
