// The register of ducts, entrances and exchanges. A path may only name what's registered, so that
// a misspelling can't make one duct look like two.
import error
import json { Json }
import sql { Row }
import server/db { Tx }
import server/http { Created }
import server/row_ids { Id }
import server/verbs { Verbs }
import ./access { Facilities, Planner }

pub fn add_routes(edit router: http.Router<Text>) {
  router.change("POST /facilities", add_facility)
}

// A facility's name. It has no lower case, spaces or accents, so there's one way to spell it.
pub type Code = Text where is_code(it), "must be 1 to 64 of A-Z, 0-9, - and _"

fn is_code(text: Str) -> Bool {
  1 <= text.size <= 64 and text.bytes.all(byte => byte is 'A'..='Z' | '0'..='9' | '-' | '_')
}

type Kind = duct | entrance | exchange
Kind is Json
Kind is Row

type Description = Text where it.char_count() <= 500

data NewFacility is Json { code: Code, kind: Kind, description: Description = "" }
data Facility is Json, Row { code: Id<Facilities>, kind: Kind, description: Text }

fn add_facility(planner: Planner, edit tx: Tx, new: NewFacility) -> Created<Facility> {
  added = tx.execute_one<Facility>("""
    insert into {planner.facilities()} (code, kind, description)
    values ({new.code}, {new.kind}, {new.description})
    on conflict (code) do nothing returning *
    """)
  Created(added else fail error.conflict("that code is registered already", code: "code_taken"))
}
