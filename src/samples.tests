// Short ways for tests to write paths and circuits.
import server/row_ids { Id }
import ./facilities { Code }
import ./network { Calls, Cents, Circuit, Path }

// `text` is a list of codes, such as "E1 D1 X1". A "?" among them means that the path has gaps.
pub fn path(text: Str) -> Path {
  var codes = Set<Code>()
  for word in text.words() {
    if word != "?" { codes.add(Code.of(word) else panic("that's a code")) }
  }

  Path { facilities: codes, is_fully_recorded: not text.contains("?") }
}

pub fn circuit(id: Int, route: Str, capacity: Calls = 30, cents: Cents = 100) -> Circuit {
  Circuit {
    id: Id(id),
    address_id: 1,
    reference: "C{id}",
    capacity,
    monthly_cents: cents,
    path: path(route),
  }
}
