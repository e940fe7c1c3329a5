// Whether one accident could cut two circuits.
import json { Json }
import sql { Row }
import ./facilities { Code }
import ./network { Circuit, Path }

pub fn is_separate(one: Path, other: Path) -> Bool {
  claim result
    == (one.is_fully_recorded
      and other.is_fully_recorded
      and every code in one.facilities { not other.facilities.has(code) })

  // Whichever facility is cut, at least one of a separate pair doesn't pass through it.
  claim every cut: Code {
    if result { not one.facilities.has(cut) or not other.facilities.has(cut) }
  }

  one.is_fully_recorded and other.is_fully_recorded and not one.facilities.has_any(other.facilities)
}

// All that keeps a pair from being separate.
pub data Risks is Json {
  shared: Set<Code> = Set(),
  unrecorded: Set<Int> = Set(),  // The ids of the circuits whose paths aren't fully recorded.
}

// An order stores the risks that it was sold with, less any path that's since been fully recorded.
pub Risks is Row {
  shared as "accepted_shared"
  unrecorded as "accepted_unrecorded"
}

pub fn Risks.is_empty(self) -> Bool { @shared.is_empty() and @unrecorded.is_empty() }

pub fn risks_of(main: Circuit, backup: Circuit) -> Risks {
  claim never panics
  claim every code: Code {
    result.shared.has(code) == (main.path.facilities.has(code) and backup.path.facilities.has(code))
  }

  claim every id: Int {
    result.unrecorded.has(id)
      == ((id == main.id.value and not main.path.is_fully_recorded)
        or (id == backup.id.value and not backup.path.is_fully_recorded))
  }

  // Nobody is told that a pair isn't separate without being told why.
  claim is_separate(main.path, backup.path) == result.is_empty()

  var unrecorded = Set<Int>()
  if not main.path.is_fully_recorded { unrecorded.add(main.id.value) }
  if not backup.path.is_fully_recorded { unrecorded.add(backup.id.value) }
  Risks { shared: main.path.facilities.intersection(backup.path.facilities), unrecorded }
}

// What an order's customer has. One whose pair is `lost` had a separate one, and no longer does.
pub type Standing = separate | lost | never_separate
pub Standing is Json
pub Standing is Row

pub fn Standing.at_sale(main: Path, backup: Path) -> Standing {
  claim (result == :separate) == is_separate(main, backup) and result != :lost

  if is_separate(main, backup) { :separate } else { :never_separate }
}

// Returns those of an order's present `risks` that its customer hasn't accepted. What they accepted
// at the sale only counts until the order has been separate.
pub fn unaccepted(risks: Risks, accepted: Risks, standing: Standing) -> Risks {
  claim every code: Code {
    result.shared.has(code)
      == (risks.shared.has(code)
        and not (standing == :never_separate and accepted.shared.has(code)))
  }

  claim every id: Int {
    result.unrecorded.has(id)
      == (risks.unrecorded.has(id)
        and not (standing == :never_separate and accepted.unrecorded.has(id)))
  }

  if standing != :never_separate { return risks }
  Risks {
    shared: risks.shared.difference(accepted.shared),
    unrecorded: risks.unrecorded.difference(accepted.unrecorded),
  }
}
