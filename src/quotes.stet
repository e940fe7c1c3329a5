// Offers pairs of circuits for a customer's needs. A quote commits no calls.
import format
import json { Json }
import server/db
import server/http { SignedIn }
import server/verbs { Verbs }
import ./access { User }
import ./addresses
import ./circuits
import ./facilities { Code, Facility }
import ./network { Calls, Cents, Circuit }
import ./orders
import ./sale { Holding, Move, Needs }
import ./search { Limit }
import ./separation { Risks }

pub fn add_routes(edit router: http.Router<User>) {
  router.read("GET /addresses/:address_id/pairs", quote)
  router.read("GET /orders/:id/pairs", quote_move)
}

// How many pairs a quote may have.
data Length is http.Query { limit: Limit = 10 }

data OfferedCircuit is Json { id: Int, reference: Text, free_calls: Int, monthly_cents: Cents }

// Calls that are committed are never shown as free.
spec fn shows(offered: OfferedCircuit, circuit: Circuit) -> Bool {
  offered.id == circuit.id.value
    and offered.reference == circuit.reference
    and offered.free_calls + circuit.committed == circuit.capacity
    and offered.monthly_cents == circuit.monthly_cents
}

fn OfferedCircuit.new(circuit: Circuit) -> OfferedCircuit {
  OfferedCircuit {
    id: circuit.id.value,
    reference: circuit.reference,
    free_calls: circuit.free_calls(),
    monthly_cents: circuit.monthly_cents,
  }
}

data Offer is Json {
  main: OfferedCircuit,
  backup: OfferedCircuit,
  monthly_cents: Int,
  is_separate: Bool,
  risks: Risks,
}

// The offer tells the truth about these two circuits, and hides none of their risks.
spec fn describes(offer: Offer, main: Circuit, backup: Circuit) -> Bool {
  shows(offer.main, main)
    and shows(offer.backup, backup)
    and offer.monthly_cents == main.monthly_cents + backup.monthly_cents
    and offer.is_separate == separation.is_separate(main.path, backup.path)
    and offer.risks == separation.risks_of(main, backup)
}

fn Offer.new(main: Circuit, backup: Circuit) -> Offer {
  claim describes(result, main, backup)
  claim result.is_separate == result.risks.is_empty()
  claim every code in main.path.facilities {
    if backup.path.facilities.has(code) { result.risks.shared.has(code) }
  }

  claim if result.is_separate {
    main.path.is_fully_recorded
      and backup.path.is_fully_recorded
      and every code in main.path.facilities { not backup.path.facilities.has(code) }
  }

  Offer {
    main: OfferedCircuit(main),
    backup: OfferedCircuit(backup),
    monthly_cents: main.monthly_cents + backup.monthly_cents,
    is_separate: separation.is_separate(main.path, backup.path),
    risks: separation.risks_of(main, backup),
  }
}

// `shared_facilities` describes each code that's among the pairs' risks.
data Quote<T> { pairs: List<T>, shared_facilities: List<Facility> }
Quote<T: Json> is Json

spec fn has_room(main: Circuit, backup: Circuit, needs: Needs) -> Bool {
  main.id != backup.id
    and main.committed + needs.calls <= main.capacity
    and backup.committed + needs.backup_calls <= backup.capacity
    and max(main.order_count, backup.order_count) < sale.max_orders_per_circuit
}

spec fn is_of(offer: Offer, one_id: Int, other_id: Int) -> Bool {
  (offer.main.id == one_id and offer.backup.id == other_id)
    or (offer.main.id == other_id and offer.backup.id == one_id)
}

// An order for the offer, with its risks accepted, passes the check that every order gets.
spec fn can_be_ordered(offer: Offer, main: Circuit, backup: Circuit, needs: Needs) -> Bool {
  sale.refusal(main, backup, needs, offer.risks) is none
}

// Gaps in the records count first, then shared points, and then the price.
spec fn is_no_worse(offer: Offer, risks: Risks, monthly_cents: Int) -> Bool {
  (offer.risks.unrecorded.size, offer.risks.shared.size, offer.monthly_cents)
    <= (risks.unrecorded.size, risks.shared.size, monthly_cents)
}

// These claims go from what the salesperson asks to what they read, without the search's terms.
fn offers(available: [Circuit], needs: Needs, limit: Limit, held: Holding?) -> List<Offer> {
  claim result.size <= limit
  claim every offer in result {
    any main in available {
      any backup in available {
        describes(offer, main, backup)
          and has_room(main, backup, needs)
          and if main.address_id == backup.address_id { can_be_ordered(offer, main, backup, needs) }
      }
    }
  }

  claim every later in 0..result.size {
    every at in 0..later {
      is_no_worse(result[at], result[later].risks, result[later].monthly_cents)
    }
  }

  claim if available.all_distinct(circuit => circuit.id.value) {
    every later in 0..result.size {
      every at in 0..later {
        not is_of(result[at], result[later].main.id, result[later].backup.id)
      }
    }
  }

  // A customer who could have a separate pair is offered no other kind, and isn't led with a dearer
  // one.
  claim every main in available {
    every backup in available {
      if has_room(main, backup, needs) and separation.is_separate(main.path, backup.path) {
        result.size > 0
          and result[0].monthly_cents <= main.monthly_cents + backup.monthly_cents
          and every offer in result { offer.is_separate }
      }
    }
  }

  // A pair with room is only left out for others that are at least as good, and then only if the
  // quote is full, or has separate pairs and this isn't one.
  claim every main in available {
    every backup in available {
      if has_room(main, backup, needs)
          and not any offer in result { is_of(offer, main.id.value, backup.id.value) }
          and separation.risks_of(main, backup) returns risks {
        cents = main.monthly_cents + backup.monthly_cents
        result.size > 0
          and (every offer in result { is_no_worse(offer, risks, cents) })
          and (result.size == limit or (result[0].is_separate and not risks.is_empty()))
      }
    }
  }

  pairs = search.best_pairs(available, needs, limit, held)
  offered = pairs.map(pair => Offer(available[pair.main], available[pair.backup]))
  prove every at in 0..pairs.size {
    offered[at].is_separate == (pairs[at].rank.unrecorded == 0 and pairs[at].rank.shared == 0)
  }

  offered
}

// A facility is never removed, and the search only uses its code. So it's safe to describe those in
// a later snapshot than the search's.
fn shared_facilities(pairs: [Offer]) -> List<Facility> {
  var shared = Set<Code>()
  for pair in pairs { shared.add_all(pair.risks.shared) }
  db.snapshot(tx => facilities.find_all(edit tx, shared.keys()))
}

// The search can take a second at the largest address, so it holds no transaction and lets other
// requests run.
fn quote(
  _: SignedIn<User>,
  request: http.Request,
  address_id: Int,
  needs: Needs,
  length: Length,
) -> Quote<Offer> {
  // The reply has the offers for this request, among all that was loaded for this address.
  claim before circuits.at_address(_, searched) { searched == address_id }
  claim before offers(given, asked, limit, held) {
    asked == needs
      and limit == length.limit
      and held is none
      and any circuits.at_address(_, _) returned loaded { identical(given, loaded) }
  }

  claim if succeeds {
    any offers(_, _, _, _) returned offered { identical(result.pairs, offered) }
  }

  available = db.snapshot(tx => {
    _ = addresses.find(edit tx, address_id)
    circuits.at_address(edit tx, address_id)
  })

  pairs = request.compute(() => offers(available, needs, length.limit, none))
  described = shared_facilities(pairs)
  Quote { pairs, shared_facilities: described }
}

// ## A better pair for an order

// What's left out is as the order has it.
data NewNeeds { calls: Calls? = none, backup_calls: Calls? = none }
NewNeeds is http.Query { null_is_none = false }

data MoveOffer is Json { offer: format.Flat<Offer>, monthly_change_cents: Int }

// A move to the offer, with its risks accepted, passes the check that every move gets.
spec fn can_be_moved_to(
  offer: Offer,
  main: Circuit,
  backup: Circuit,
  held: Holding,
  needs: Needs,
) -> Bool {
  sale.move_refusal(held, Move { main, backup, needs, named: offer.risks }) is none
}

// `loaded` has the address's circuits as they are, with the order's own calls still committed.
fn move_offers(loaded: [Circuit], held: Holding, needs: Needs, limit: Limit) -> List<MoveOffer> {
  claim every listed in result {
    offer = listed.offer.value
    any main in loaded {
      any backup in loaded {
        offer.main.id == main.id.value
          and offer.backup.id == backup.id.value
          and offer.main.free_calls == main.capacity - sale.others_calls(main, held)
          and offer.backup.free_calls == backup.capacity - sale.others_calls(backup, held)
          and if main.address_id == held.address_id and backup.address_id == held.address_id {
            can_be_moved_to(offer, main, backup, held, needs)
          }
      }
    }
  }

  // A customer who could be moved to a separate pair is offered one, and no other kind.
  claim every main in loaded {
    every backup in loaded {
      if sale.has_room_to_move(held, main, backup, needs)
          and separation.is_separate(main.path, backup.path) {
        result.size > 0 and every listed in result { listed.offer.value.is_separate }
      }
    }
  }

  cents_today = loaded.filter(circuit => held.is_on(circuit)).sum(circuit => circuit.monthly_cents)
  released = loaded.map(circuit => held.release(circuit))

  // Each offer is of two released circuits, and this leads back to those that were loaded.
  prove every circuit in released {
    any was in loaded { identical(circuit, held.release(was)) }
  }

  offers(released, needs, limit, held).map(offer => MoveOffer {
    offer: format.Flat(offer),
    monthly_change_cents: offer.monthly_cents - cents_today,
  })
}

fn quote_move(
  _: SignedIn<User>,
  request: http.Request,
  id: Int,
  asked: NewNeeds,
  length: Length,
) -> Quote<MoveOffer> {
  // The reply has the offers for this order, among all that was loaded for its address.
  claim before move_offers(given, moving, _, _) {
    (any orders.find(_, searched) returned found { searched == id and moving == found.holding() })
      and any circuits.at_address(_, address_id) returned all {
        address_id == moving.address_id and identical(given, all)
      }
  }

  claim if succeeds {
    any move_offers(_, _, _, _) returned offered { identical(result.pairs, offered) }
  }

  (held, loaded) = db.snapshot(tx => {
    order = orders.find(edit tx, id).holding()
    (order, circuits.at_address(edit tx, order.address_id))
  })

  needs = held.needs.changed(asked.calls, asked.backup_calls)
  pairs = request.compute(() => move_offers(loaded, held, needs, length.limit))
  described = shared_facilities(pairs.map(pair => pair.offer.value))
  Quote { pairs, shared_facilities: described }
}
