// The businesses that buy circuits.
import error
import json { Json }
import sql { Row }
import server/db { Page, Tx }
import server/http { Created, SignedIn }
import server/owned
import server/row
import server/row_ids { Id }
import server/verbs { Verbs }
import ./access { Customers, Salesperson, User }
import ./labels { Label }

pub fn add_routes(edit router: http.Router<User>) {
  router.read("GET /customers", list_customers)
  router.query("GET /customers/:id", show_customer)
  router.change("POST /customers", add_customer)
}

// Two businesses may have the same name.
data NewCustomer is Json { name: Label }
pub data Customer is Json, Row { id: Id<Customers>, name: Text }

// Fails with 404 if there's no such customer.
pub fn find(edit tx: Tx, id: Int) -> Customer {
  error.found(tx.find<Customer>(access.customers(), id))
}

fn list_customers(_: SignedIn<User>, paging: owned.Wanted<100>) -> Page<Customer> {
  db.page<Customer>(access.customers(), "id", paging.page())
}

fn show_customer(_: SignedIn<User>, edit tx: Tx, id: Int) -> Customer { find(edit tx, id) }

fn add_customer(seller: Salesperson, edit tx: Tx, new: NewCustomer) -> Created<Customer> {
  Created(
    row.required(
      tx.execute_one<Customer>(
        "insert into {seller.customers()} (name) values ({new.name}) returning *"
      )
    )
  )
}
