// Circuits and their paths, as plain values.
import json { Json }
import sql { Row }
import server/row_ids { Id }
import ./access { Circuits }
import ./facilities { Code }

const max_calls = 1_000_000

// A number of calls at the same time.
pub type Calls = Int where 1 <= it <= max_calls
pub type CallsInUse = Int where 0 <= it <= max_calls
pub type Cents = Int where 0 <= it <= 1_000_000_000_000

// The facilities that a circuit is known to pass through. Unless it's fully recorded, there may be
// any number of others.
pub data Path is Json, Row { facilities: Set<Code>, is_fully_recorded: Bool }

pub data Circuit is Row {
  id: Id<Circuits>,
  address_id: Int,
  reference: Text,
  capacity: Calls,
  committed: CallsInUse = 0,  // The calls of all orders that have it as their main or their backup.
  order_count: Int = 0,       // How many of those orders there are.
  monthly_cents: Cents,
  path: Path,
  path_version: Int = 1,  // Each reroute adds 1, even if it's to the same path.
}

pub Circuit is Json { skip order_count }
pub Circuit is row_ids.Searchable { skip path }

pub fn Circuit.free_calls(self) -> Int { @capacity - @committed }
