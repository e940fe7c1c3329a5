// An order commits calls to a customer on a main and a backup circuit, until it's canceled.
import error
import format
import json { Json }
import sql { Row }
import server/db { Page, Tx }
import server/http { Created, SignedIn }
import server/owned
import server/row
import server/row_ids { Id }
import server/verbs { Verbs }
import ./access { Orders, Salesperson, User }
import ./circuits
import ./customers
import ./facilities { Code }
import ./network { Calls, Circuit }
import ./sale { Agreement, Holding, Needs }
import ./separation { Risks, Standing }

pub fn add_routes(edit router: http.Router<User>) {
  router.query("GET /orders", list_orders)
  router.query("GET /orders/:id", show_order)
  router.change("POST /orders", place_order)
  router.change("DELETE /orders/:id", cancel_order)
}

pub data Order is Json, Row {
  id: Id<Orders>,
  customer_id: Int,
  customer_name: Text,
  address_id: Int,
  main_id: Int,
  backup_id: Int,
  calls: Calls,
  backup_calls: Calls,
  standing: Standing,
}

// An order, with the risks of its two paths as they are now, and those of them that its customer
// hasn't accepted.
pub data OrderView is Json { order: format.Flat<Order>, risks: Risks, unaccepted_risks: Risks }

pub OrderView is row_ids.Searchable {
  skip risks
  skip unaccepted_risks
}

pub fn OrderView.holding(self) -> Holding {
  order = @order.value
  Holding {
    address_id: order.address_id,
    main_id: order.main_id,
    backup_id: order.backup_id,
    needs: Needs { calls: order.calls, backup_calls: order.backup_calls },
  }
}

// No code reads the field `is_worsened`. But `rows` only has this record's columns, and
// `list_orders` filters by that one.
data StoredOrder is Row { order: Order, accepted: Risks, is_worsened: Bool }

fn rows() -> sql.Rows<StoredOrder> {
  """
    select service_order.*, customer.name as customer_name
    from {access.orders()} join {access.customers()} on customer.id = service_order.customer_id
    """
}

fn view_of(stored: StoredOrder, main: Circuit, backup: Circuit) -> OrderView {
  claim result.order.value == stored.order and result.risks == separation.risks_of(main, backup)
  claim result.unaccepted_risks
    == separation.unaccepted(result.risks, stored.accepted, stored.order.standing)

  // No point at which one cut would take both lines goes unshown, unless the customer accepted it.
  claim every cut: Code {
    if main.path.facilities.has(cut) and backup.path.facilities.has(cut) {
      result.unaccepted_risks.shared.has(cut) or stored.accepted.shared.has(cut)
    }
  }

  risks = separation.risks_of(main, backup)
  unaccepted_risks = separation.unaccepted(risks, stored.accepted, stored.order.standing)
  OrderView { order: format.Flat(stored.order), risks, unaccepted_risks }
}

fn with_risks(edit tx: Tx, orders: [StoredOrder]) -> List<OrderView> {
  ids = orders.map(stored => stored.order.main_id) + orders.map(stored => stored.order.backup_id)
  by_id = Map.of(circuits.find_all(edit tx, ids), circuit => (circuit.id.value, circuit))
  orders.map(stored => {
    order = stored.order
    main = by_id.get(order.main_id) else panic("a foreign key keeps an order's circuits")
    backup = by_id.get(order.backup_id) else panic("a foreign key keeps an order's circuits")
    view_of(stored, main, backup)
  })
}

// Fails with 404 if there's no such order.
pub fn find(edit tx: Tx, id: Int) -> OrderView {
  order = error.found(tx.find<StoredOrder>(rows(), id))
  with_risks(edit tx, [order])[0]
}

// Returns every order that has this circuit as its main or its backup.
pub fn on_circuit(edit tx: Tx, id: Int) -> List<OrderView> {
  found = tx.all<StoredOrder>(
    "select * from {rows()} where main_id = {id} or backup_id = {id} order by id"
  )
  with_risks(edit tx, found)
}

data Filter is http.Query {
  customer_id: Int? = none,
  circuit_id: Int? = none,
  standing: Standing? = none,
}

// A Bool would take other words too, and in `Filter` an empty value would filter nothing.
type TrueOrFalse = Text where it is "true" | "false", "must be true or false"
data WorsenedFilter { worsened: TrueOrFalse? = none }
WorsenedFilter is http.Query { null_is_none = false }

fn list_orders(
  _: SignedIn<User>,
  edit tx: Tx,
  filter: Filter,
  only: WorsenedFilter,
  paging: owned.Wanted<100>,
) -> Page<OrderView> {
  var wanted = rows()
  if filter.customer_id is some(id) { wanted = wanted.where("customer_id = {id}") }
  if filter.circuit_id is some(id) { wanted = wanted.where("main_id = {id} or backup_id = {id}") }
  if filter.standing is some(standing) { wanted = wanted.where("standing = {standing}") }
  if only.worsened is some(word) { wanted = wanted.where("is_worsened = {word == "true"}") }
  page = tx.page<StoredOrder>(wanted, "id", paging.page())
  Page { items: with_risks(edit tx, page.items), next: page.next }
}

fn show_order(_: SignedIn<User>, edit tx: Tx, id: Int) -> OrderView { find(edit tx, id) }

data NewOrder is Json {
  customer_id: Int,
  main_id: Int,
  backup_id: Int,
  calls: Calls,
  backup_calls: Calls,
  accepted_risks: Risks = Risks {},
}

fn place_order(seller: Salesperson, edit tx: Tx, new: NewOrder) -> Created<OrderView> {
  // Nothing is saved until the circuits that were asked for have passed the check, with the calls
  // and the accepted risks that are in the request.
  claim before access.Salesperson.orders(_) {
    any sale.refusal(one, other, asked, accepted) returned none {
      asked == Needs { calls: new.calls, backup_calls: new.backup_calls }
        and identical(accepted, new.accepted_risks)
        and (any circuits.find(_, id) returned found {
          id == new.main_id and identical(found, one)
        })
        and (any circuits.find(_, id) returned found {
          id == new.backup_id and identical(found, other)
        })
    }
  }

  _ = customers.find(edit tx, new.customer_id)
  main = circuits.find(edit tx, new.main_id)
  backup = circuits.find(edit tx, new.backup_id)
  needs = Needs { calls: new.calls, backup_calls: new.backup_calls }
  if sale.refusal(main, backup, needs, new.accepted_risks) is some(refusal) { fail refusal.error() }

  Agreement { standing, accepted } = Agreement(main, backup)
  id = row.required(tx.execute_one<Int>("""
    insert into {seller.orders()}
      (customer_id, address_id, main_id, backup_id, calls, backup_calls, standing,
        accepted_shared, accepted_unrecorded)
    values ({new.customer_id}, {main.address_id}, {main.id}, {backup.id}, {needs.calls},
      {needs.backup_calls}, {standing}, {accepted.shared}::text[], {accepted.unrecorded}::bigint[])
    returning id
    """))
  Created(find(edit tx, id))
}

fn cancel_order(seller: Salesperson, edit tx: Tx, id: Int) {
  tx.must_change("delete from {seller.orders()} where id = {id}")
}
