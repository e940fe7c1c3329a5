// Which two circuits may be sold to a customer, and which their order may be moved to.
import error
import server/http
import ./facilities { Code }
import ./network { Calls, Circuit }
import ./separation { Risks, Standing }

// `calls` go on the main circuit. `backup_calls` is the least that the customer can manage with
// while that's cut.
pub data Needs is http.Query { calls: Calls, backup_calls: Calls }

// What's left out stays as it is.
pub fn Needs.changed(self, calls: Calls?, backup_calls: Calls?) -> Needs {
  Needs { calls: calls else @calls, backup_calls: backup_calls else @backup_calls }
}

// A reroute answers with all of a circuit's affected orders at once.
pub const max_orders_per_circuit = 1_000

fn takes_orders(circuit: Circuit) -> Bool { circuit.order_count < max_orders_per_circuit }

pub fn can_carry(main: Circuit, backup: Circuit, needs: Needs) -> Bool {
  claim result
    == (main.id != backup.id
      and main.committed + needs.calls <= main.capacity
      and backup.committed + needs.backup_calls <= backup.capacity
      and max(main.order_count, backup.order_count) < max_orders_per_circuit)

  main.id != backup.id
    and needs.calls <= main.free_calls()
    and needs.backup_calls <= backup.free_calls()
    and takes_orders(main)
    and takes_orders(backup)
}

pub table Refusal     | status: u16 | reason: error.Sentence {
  same_circuit        | 422         | "a circuit can't be its own backup"
  different_addresses | 422         | "the two circuits end at different addresses"
  away_from_order     | 422         | "a circuit isn't at the order's address"
  main_is_full        | 409         | "the main circuit has too few calls free"
  backup_is_full      | 409         | "the backup circuit has too few calls free"
  not_separate        | 409         | "the pair has a risk that isn't in accepted_risks"
  too_many_orders     | 409         | "a circuit can have at most {max_orders_per_circuit} orders"
}

// A case's name is the `code` of its reply, but a move shares a new order's code for a wrong
// address. It has its own words, since its two circuits may both be at one other address.
pub fn Refusal.error(self) -> error.Error {
  named: Refusal = if self == :away_from_order { :different_addresses } else { self }
  error.new(@status, @reason, code: "{named}")
}

// A customer accepts risks one by one, since a path can change between a quote and its order.
pub fn refusal(main: Circuit, backup: Circuit, needs: Needs, accepted: Risks) -> Refusal? {
  claim if result is none {
    main.id != backup.id
      and main.address_id == backup.address_id
      and main.committed + needs.calls <= main.capacity
      and backup.committed + needs.backup_calls <= backup.capacity
      and max(main.order_count, backup.order_count) < max_orders_per_circuit
  }

  // Nobody is sold a shared point or a gap in the records that they didn't accept.
  claim every cut: Code {
    if result is none and main.path.facilities.has(cut) and backup.path.facilities.has(cut) {
      accepted.shared.has(cut)
    }
  }

  claim if result is none {
    (main.path.is_fully_recorded or accepted.unrecorded.has(main.id.value))
      and (backup.path.is_fully_recorded or accepted.unrecorded.has(backup.id.value))
  }

  // A separate pair with room can always be sold.
  claim if main.address_id == backup.address_id
      and can_carry(main, backup, needs)
      and separation.is_separate(main.path, backup.path) {
    result is none
  }

  // So can any other pair with room, once the customer has accepted what the quote named.
  claim if main.address_id == backup.address_id
      and can_carry(main, backup, needs)
      and accepted == separation.risks_of(main, backup) {
    result is none
  }

  if main.id == backup.id { return :same_circuit }
  if main.address_id != backup.address_id { return :different_addresses }
  if needs.calls > main.free_calls() { return :main_is_full }
  if needs.backup_calls > backup.free_calls() { return :backup_is_full }

  risks = separation.risks_of(main, backup)
  if not accepted.shared.has_all(risks.shared) { return :not_separate }
  if not accepted.unrecorded.has_all(risks.unrecorded) { return :not_separate }
  if not takes_orders(main) or not takes_orders(backup) { return :too_many_orders }
  none
}

// What an order stores when it's sold, whether it's being placed or moved.
pub data Agreement { standing: Standing, accepted: Risks }

// The request may name more risks than the pair has, but only the pair's own are accepted.
pub fn Agreement.new(main: Circuit, backup: Circuit) -> Agreement {
  Agreement {
    standing: Standing.at_sale(main.path, backup.path),
    accepted: separation.risks_of(main, backup),
  }
}

// ## Moving an order

// The circuits and calls that an order has now.
pub data Holding { address_id: Int, main_id: Int, backup_id: Int, needs: Needs }

pub fn Holding.is_on(self, circuit: Circuit) -> Bool {
  circuit.id.value == @main_id or circuit.id.value == @backup_id
}

// The calls that other orders have on the circuit.
pub spec fn others_calls(circuit: Circuit, held: Holding) -> Int {
  circuit.committed
    - if circuit.id.value == held.main_id {
      held.needs.calls
    } else if circuit.id.value == held.backup_id {
      held.needs.backup_calls
    } else {
      0
    }
}

pub spec fn other_orders(circuit: Circuit, held: Holding) -> Int {
  circuit.order_count - if [held.main_id, held.backup_id].has(circuit.id.value) { 1 } else { 0 }
}

// Returns the circuit as it would be if the order were canceled. Read both in one transaction.
pub fn Holding.release(self, circuit: Circuit) -> Circuit {
  if not @is_on(circuit) { return circuit }
  calls = if circuit.id.value == @main_id { @needs.calls } else { @needs.backup_calls }
  Circuit { ..circuit, committed: circuit.committed - calls, order_count: circuit.order_count - 1 }
}

// `named` is the request's `accepted_risks`, if it has that field.
pub data Move { main: Circuit, backup: Circuit, needs: Needs, named: Risks? }

// A move that isn't a new sale sells no risk, and leaves the standing and accepted risks alone.
pub fn is_new_sale(held: Holding, move: Move) -> Bool {
  claim if move.main.id != move.backup.id {
    ids = (move.main.id.value, move.backup.id.value)
    result
      == (move.named is not none
        or (ids != (held.main_id, held.backup_id) and ids != (held.backup_id, held.main_id)))
  }

  move.named is not none or not held.is_on(move.main) or not held.is_on(move.backup)
}

// Two circuits at the order's address have room for these calls beside those of other orders.
pub spec fn has_room_to_move(held: Holding, main: Circuit, backup: Circuit, needs: Needs) -> Bool {
  main.id != backup.id
    and main.address_id == held.address_id
    and backup.address_id == held.address_id
    and others_calls(main, held) + needs.calls <= main.capacity
    and others_calls(backup, held) + needs.backup_calls <= backup.capacity
    and max(other_orders(main, held), other_orders(backup, held)) < max_orders_per_circuit
}

// The move names each of its pair's risks, as it does for a separate pair by naming none.
pub spec fn names_every_risk(move: Move) -> Bool {
  named = move.named else Risks {}
  (move.main.path.is_fully_recorded or named.unrecorded.has(move.main.id.value))
    and (move.backup.path.is_fully_recorded or named.unrecorded.has(move.backup.id.value))
    and every cut in move.main.path.facilities {
      if move.backup.path.facilities.has(cut) { named.shared.has(cut) }
    }
}

// The move's circuits are as they were loaded, with the order's own calls still committed.
pub fn move_refusal(held: Holding, move: Move) -> Refusal? {
  claim (result is none)
    == (has_room_to_move(held, move.main, move.backup, move.needs)
      and (names_every_risk(move) or not is_new_sale(held, move)))

  // Nobody is put on a circuit that one cut could take with their other, unless they named it.
  claim every cut: Code {
    if result is none
        and not (held.is_on(move.main) and held.is_on(move.backup))
        and move.main.path.facilities.has(cut)
        and move.backup.path.facilities.has(cut) {
      move.named is some(named) and named.shared.has(cut)
    }
  }

  // A customer who keeps their circuits as they are can always take fewer calls.
  claim if (move.main.id.value, move.backup.id.value) == (held.main_id, held.backup_id)
      and held.main_id != held.backup_id
      and move.named is none
      and move.needs.calls <= held.needs.calls
      and move.needs.backup_calls <= held.needs.backup_calls
      and every circuit in [move.main, move.backup] {
        circuit.address_id == held.address_id
          and circuit.committed <= circuit.capacity
          and circuit.order_count <= max_orders_per_circuit
      } {
    result is none
  }

  // As for a new order, `same_circuit` comes before a wrong address.
  is_away = move.main.address_id != held.address_id or move.backup.address_id != held.address_id
  if is_away and move.main.id != move.backup.id { return :away_from_order }

  allowed = if is_new_sale(held, move) {
    move.named else Risks {}
  } else {
    separation.risks_of(move.main, move.backup)
  }

  refusal(held.release(move.main), held.release(move.backup), move.needs, allowed)
}
