// The register of ducts, entrances and exchanges. A path may only name what's registered, so that
// a misspelling can't make one duct look like two.
import error
import json { Json }
import sql { Row }
import server/db { Page, Tx }
import server/http { Created, SignedIn }
import server/owned
import server/row_ids { Id }
import server/verbs { Verbs }
import ./access { Facilities, Planner, User }

pub fn add_routes(edit router: http.Router<User>) {
  router.read("GET /facilities", list_facilities)
  router.read("GET /facilities/:code", show_facility)
  router.change("POST /facilities", add_facility)
  router.change("PATCH /facilities/:code", correct_facility)
}

// The name of a facility or a circuit. It has no lower case, spaces or accents, so there's one way
// to spell it.
pub type Code = Text where is_code(it), "must be 1 to 64 of A-Z, 0-9, - and _"

fn is_code(text: Str) -> Bool {
  1 <= text.size <= 64 and text.bytes.all(byte => byte is 'A'..='Z' | '0'..='9' | '-' | '_')
}

pub type Kind = duct | entrance | exchange
pub Kind is Json
pub Kind is Row

type Description = Text where it.char_count() <= 500

data NewFacility is Json { code: Code, kind: Kind, description: Description = "" }
pub data Facility is Json, Row { code: Id<Facilities>, kind: Kind, description: Text }

// Returns those of `codes` that are registered, in order of code.
pub fn find_all(edit tx: Tx, codes: [Code]) -> List<Facility> {
  tx.all<Facility>("select * from {access.facilities()} where code = any({codes}) order by code")
}

fn list_facilities(_: SignedIn<User>, paging: owned.Wanted<100>) -> Page<Facility> {
  db.page<Facility>(access.facilities(), "code", paging.page())
}

fn show_facility(_: SignedIn<User>, code: Code) -> Facility {
  error.found(db.one<Facility>("select * from {access.facilities()} where code = {code}"))
}

fn add_facility(planner: Planner, edit tx: Tx, new: NewFacility) -> Created<Facility> {
  added = tx.execute_one<Facility>("""
    insert into {planner.facilities()} (code, kind, description)
    values ({new.code}, {new.kind}, {new.description})
    on conflict (code) do nothing returning *
    """)
  Created(added else fail error.conflict("that code is registered already", code: "code_taken"))
}

// The code isn't among these, since paths name a facility by it.
data Details is Json { kind: Kind, description: Description }

fn correct_facility(
  planner: Planner,
  edit tx: Tx,
  code: Code,
  patch: http.Patch<Details>,
) -> Facility {
  was = error.found(tx.one<Facility>("select * from {access.facilities()} where code = {code}"))
  Details { kind, description } =
    patch.applied_to(Details { kind: was.kind, description: was.description })
  if kind != was.kind { require_no_gap_without(edit tx, was) }

  tx.must_change("""
    update {planner.facilities()} set kind = {kind}, description = {description} where code = {code}
    """)
  Facility { code: was.code, kind, description }
}

// Fails with 409 if this is the only one of its kind in a fully recorded path. That path would be
// left with a gap, and its pairs would still be called separate.
fn require_no_gap_without(edit tx: Tx, corrected: Facility) {
  ids = tx.all<Int>("""
    select id from {access.circuits()}
    where is_fully_recorded and {corrected.code} = any(facilities) and not exists (
      select 1 from unnest(circuit.facilities) listed (code)
      join {access.facilities()} on facility.code = listed.code
      where facility.kind = {corrected.kind} and facility.code <> {corrected.code})
    order by id
    """)
  oldest = ids.first() else return
  fail error.conflict(
    "it's the only {corrected.kind} in the fully recorded path of circuit {oldest} ({ids.size} in all)",
    code: "would_leave_gap",
  )
}
