// Which two circuits may be sold to a customer.
import ./facilities { Code }
import ./network { Calls, Circuit }
import ./separation { Risks }

// `calls` go on the main circuit. `backup_calls` is the least that the customer can manage with
// while that's cut.
pub data Needs { calls: Calls, backup_calls: Calls }

// A reroute answers with all of a circuit's affected orders at once.
pub const max_orders_per_circuit = 1_000

fn takes_orders(circuit: Circuit) -> Bool { circuit.order_count < max_orders_per_circuit }

pub fn can_carry(main: Circuit, backup: Circuit, needs: Needs) -> Bool {
  claim result
    == (main.id != backup.id
      and main.committed + needs.calls <= main.capacity
      and backup.committed + needs.backup_calls <= backup.capacity
      and max(main.order_count, backup.order_count) < max_orders_per_circuit)

  main.id != backup.id
    and needs.calls <= main.free_calls()
    and needs.backup_calls <= backup.free_calls()
    and takes_orders(main)
    and takes_orders(backup)
}

// A case's name is the `code` of its reply.
pub table Refusal     | status: u16 | reason: Literal {
  same_circuit        | 422         | "a circuit can't be its own backup"
  different_addresses | 422         | "the two circuits end at different addresses"
  main_is_full        | 409         | "the main circuit has too few calls free"
  backup_is_full      | 409         | "the backup circuit has too few calls free"
  not_separate        | 409         | "the pair has a risk that isn't in accepted_risks"
  too_many_orders     | 409         | "a circuit can have at most 1000 orders"
}

// A customer accepts risks one by one, since a path can change between a quote and its order.
pub fn refusal(main: Circuit, backup: Circuit, needs: Needs, accepted: Risks) -> Refusal? {
  claim if result is none {
    main.id != backup.id
      and main.address_id == backup.address_id
      and main.committed + needs.calls <= main.capacity
      and backup.committed + needs.backup_calls <= backup.capacity
      and max(main.order_count, backup.order_count) < max_orders_per_circuit
  }

  // Nobody is sold a shared point or a gap in the records that they didn't accept.
  claim every cut: Code {
    if result is none and main.path.facilities.has(cut) and backup.path.facilities.has(cut) {
      accepted.shared.has(cut)
    }
  }

  claim if result is none {
    (main.path.is_fully_recorded or accepted.unrecorded.has(main.id.value))
      and (backup.path.is_fully_recorded or accepted.unrecorded.has(backup.id.value))
  }

  // A separate pair with room can always be sold.
  claim if main.address_id == backup.address_id
      and can_carry(main, backup, needs)
      and separation.is_separate(main.path, backup.path) {
    result is none
  }

  // So can any other pair with room, once the customer has accepted what the quote named.
  claim if main.address_id == backup.address_id
      and can_carry(main, backup, needs)
      and accepted == separation.risks_of(main, backup) {
    result is none
  }

  if main.id == backup.id { return :same_circuit }
  if main.address_id != backup.address_id { return :different_addresses }
  if needs.calls > main.free_calls() { return :main_is_full }
  if needs.backup_calls > backup.free_calls() { return :backup_is_full }

  risks = separation.risks_of(main, backup)
  if not accepted.shared.has_all(risks.shared) { return :not_separate }
  if not accepted.unrecorded.has_all(risks.unrecorded) { return :not_separate }
  if not takes_orders(main) or not takes_orders(backup) { return :too_many_orders }
  none
}
