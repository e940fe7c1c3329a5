// Planners record the circuits that are available at each address.
import error
import json { Json }
import sql
import server/db { Page, Tx }
import server/http { Created, SignedIn }
import server/owned
import server/row
import server/verbs { Verbs }
import ./access { Planner, User }
import ./addresses
import ./facilities { Code }
import ./network { Calls, Cents, Circuit, Path }

pub fn add_routes(edit router: http.Router<User>) {
  router.query("GET /addresses/:address_id/circuits", list_circuits)
  router.change("POST /addresses/:address_id/circuits", add_circuit)
  router.query("GET /circuits/:id", show_circuit)
  router.change("PATCH /circuits/:id", change_terms)
  router.change("DELETE /circuits/:id", withdraw_circuit)
}

// A search compares every two of an address's circuits, and these limits keep that quick.
const max_circuits_per_address = 200
type PathCodes = List<Code> where it.size <= 500, "can have at most 500 facilities"

// Committed calls are added up from the orders, so there's no stored total to drift from them.
fn rows() -> sql.Rows<Circuit> {
  """
    select circuit.*, (
      (select coalesce(sum(calls), 0) from {access.orders()} where main_id = circuit.id)
      + (select coalesce(sum(backup_calls), 0) from {access.orders()} where backup_id = circuit.id)
    )::bigint as committed, (
      select count(*) from {access.orders()} where main_id = circuit.id or backup_id = circuit.id
    ) as order_count
    from {access.circuits()}
    """
}

// Fails with 404 if there's no such circuit.
pub fn find(edit tx: Tx, id: Int) -> Circuit { error.found(tx.find<Circuit>(rows(), id)) }

pub fn find_all(edit tx: Tx, ids: [Int]) -> List<Circuit> {
  tx.all<Circuit>("select * from {rows()} where id = any({ids})")
}

pub fn at_address(edit tx: Tx, address_id: Int) -> List<Circuit> {
  tx.all<Circuit>("select * from {rows()} where address_id = {address_id} order by id")
}

fn list_circuits(
  _: SignedIn<User>,
  edit tx: Tx,
  address_id: Int,
  paging: owned.Wanted<100>,
) -> Page<Circuit> {
  _ = addresses.find(edit tx, address_id)
  tx.page<Circuit>(rows().where("address_id = {address_id}"), "id", paging.page())
}

fn show_circuit(_: SignedIn<User>, edit tx: Tx, id: Int) -> Circuit { find(edit tx, id) }

// Neither field has a default, since a path is only fully recorded if a planner says so.
pub data NewPath is Json { facilities: PathCodes, is_fully_recorded: Bool }

// Fails with 422 unless each facility is registered, and a path that's said to be fully recorded
// has a facility of each kind.
pub fn checked_path(edit tx: Tx, new: NewPath) -> Path {
  registered = facilities.find_all(edit tx, new.facilities)
  known_codes = Set.of(registered.map(facility => facility.code.value))
  if new.facilities.find_where(code => not known_codes.has(code)) is some(at) {
    fail error.new(422, "facilities[{at}] isn't registered", code: "unknown_facility")
  }

  if new.is_fully_recorded {
    for kind in facilities.Kind.all {
      if not registered.any(facility => facility.kind == kind) {
        fail error.new(422, "a fully recorded path has to list its {kind}", code: "path_has_gap")
      }
    }
  }

  Path { facilities: Set.of(new.facilities), is_fully_recorded: new.is_fully_recorded }
}

data NewCircuit is Json { reference: Code, capacity: Calls, monthly_cents: Cents, path: NewPath }

fn add_circuit(
  planner: Planner,
  edit tx: Tx,
  address_id: Int,
  new: NewCircuit,
) -> Created<Circuit> {
  _ = addresses.find(edit tx, address_id)
  path = checked_path(edit tx, new.path)
  count = row.required(
    tx.one<Int>("select count(*) from {access.circuits()} where address_id = {address_id}")
  )
  if count >= max_circuits_per_address {
    fail error.conflict(
      "an address can have at most {max_circuits_per_address} circuits",
      code: "too_many_circuits",
    )
  }

  id = tx.execute_one<Int>("""
    insert into {planner.circuits()}
      (address_id, reference, capacity, monthly_cents, facilities, is_fully_recorded)
    values ({address_id}, {new.reference}, {new.capacity}, {new.monthly_cents},
      {path.facilities}::text[], {path.is_fully_recorded})
    on conflict (reference) do nothing returning id
    """)
    else fail error.conflict("another circuit has that reference", code: "reference_taken")
  Created(find(edit tx, id))
}

// The path isn't among these, since a new one has to be checked against the circuit's orders.
data Terms is Json { capacity: Calls, monthly_cents: Cents }

fn change_terms(planner: Planner, edit tx: Tx, id: Int, patch: http.Patch<Terms>) -> Circuit {
  circuit = find(edit tx, id)
  terms =
    patch.applied_to(Terms { capacity: circuit.capacity, monthly_cents: circuit.monthly_cents })
  if terms.capacity < circuit.committed {
    fail error.conflict("{circuit.committed} calls are committed on it", code: "below_committed")
  }

  tx.must_change("""
    update {planner.circuits()}
    set capacity = {terms.capacity}, monthly_cents = {terms.monthly_cents} where id = {id}
    """)
  find(edit tx, id)
}

fn withdraw_circuit(planner: Planner, edit tx: Tx, id: Int) {
  if find(edit tx, id).committed > 0 {
    fail error.conflict("customers have orders on it", code: "circuit_in_use")
  }

  tx.must_change("delete from {planner.circuits()} where id = {id}")
}
