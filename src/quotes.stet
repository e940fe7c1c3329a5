// Offers pairs of circuits for a customer's needs. A quote commits no calls.
import json { Json }
import server/db
import server/http { SignedIn }
import server/verbs { Verbs }
import ./addresses
import ./circuits
import ./facilities { Code, Facility }
import ./network { Calls, Cents, Circuit }
import ./sale { Needs }
import ./search { Limit }
import ./separation { Risks }

pub fn add_routes(edit router: http.Router<Text>) {
  router.read("GET /addresses/:address_id/pairs", quote)
}

data Wanted is http.Query { calls: Calls, backup_calls: Calls, limit: Limit = 10 }

data OfferedCircuit is Json { id: Int, reference: Text, free_calls: Int, monthly_cents: Cents }

// Calls that are committed are never shown as free.
spec fn shows(offered: OfferedCircuit, circuit: Circuit) -> Bool {
  offered.id == circuit.id.value
    and offered.reference == circuit.reference
    and offered.free_calls + circuit.committed == circuit.capacity
    and offered.monthly_cents == circuit.monthly_cents
}

fn OfferedCircuit.new(circuit: Circuit) -> OfferedCircuit {
  OfferedCircuit {
    id: circuit.id.value,
    reference: circuit.reference,
    free_calls: circuit.free_calls(),
    monthly_cents: circuit.monthly_cents,
  }
}

data Offer is Json {
  main: OfferedCircuit,
  backup: OfferedCircuit,
  monthly_cents: Int,
  is_separate: Bool,
  risks: Risks,
}

// The offer tells the truth about these two circuits, and hides none of their risks.
spec fn describes(offer: Offer, main: Circuit, backup: Circuit) -> Bool {
  shows(offer.main, main)
    and shows(offer.backup, backup)
    and offer.monthly_cents == main.monthly_cents + backup.monthly_cents
    and offer.is_separate == separation.is_separate(main.path, backup.path)
    and offer.risks == separation.risks_of(main, backup)
}

fn Offer.new(main: Circuit, backup: Circuit) -> Offer {
  claim describes(result, main, backup)
  claim result.is_separate == result.risks.is_empty()
  claim every code in main.path.facilities {
    if backup.path.facilities.has(code) { result.risks.shared.has(code) }
  }

  claim if result.is_separate {
    main.path.is_fully_recorded
      and backup.path.is_fully_recorded
      and every code in main.path.facilities { not backup.path.facilities.has(code) }
  }

  Offer {
    main: OfferedCircuit(main),
    backup: OfferedCircuit(backup),
    monthly_cents: main.monthly_cents + backup.monthly_cents,
    is_separate: separation.is_separate(main.path, backup.path),
    risks: separation.risks_of(main, backup),
  }
}

// `shared_facilities` describes each code that's among the pairs' risks.
data Quote is Json { pairs: List<Offer>, shared_facilities: List<Facility> }

fn offers(available: [Circuit], wanted: Wanted) -> List<Offer> {
  needs = Needs { calls: wanted.calls, backup_calls: wanted.backup_calls }
  search.best_pairs(available, needs, wanted.limit)
    .map(pair => Offer(available[pair.main], available[pair.backup]))
}

// The search can take a second at the largest address, so it holds no transaction and lets other
// requests run. A facility never changes, so it's safe to describe those in a later snapshot.
fn quote(_: SignedIn<Text>, request: http.Request, address_id: Int, wanted: Wanted) -> Quote {
  available = db.snapshot(tx => {
    _ = addresses.find(edit tx, address_id)
    circuits.at_address(edit tx, address_id)
  })

  pairs = request.compute(() => offers(available, wanted))

  var shared = Set<Code>()
  for pair in pairs { shared.add_all(pair.risks.shared) }
  Quote { pairs, shared_facilities: db.snapshot(tx => facilities.find_all(edit tx, shared.keys())) }
}
