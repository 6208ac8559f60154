// The routes for dialects.
import error
import json { Json }
import sql { Row }
import server/db { Page, Tx }
import server/http { Created }
import server/owned
import server/row_ids { Id }
import server/verbs { Verbs }
import ./access { Dialects, Lead, Linguist }

pub fn add_routes(edit router: http.Router<Text>) {
  router.read("GET /dialects", list_dialects)
  router.change("POST /dialects", add_dialect)
}

type Name = Text where 1 <= it.char_count() <= 100 and not it.is_blank()

data Summary is Json, Row { id: Id<Dialects>, name: Text, revision: Int }

fn list_dialects(_: Linguist, paging: owned.Wanted<100>) -> Page<Summary> {
  db.page<Summary>(access.dialects(), "id", paging.page())
}

data NewDialect is Json { name: Name }

fn add_dialect(lead: Lead, edit tx: Tx, new: NewDialect) -> Created<Summary> {
  Created(
    tx.execute_one<Summary>("""
      insert into {access.dialects_to_add(lead)} (name) values ({new.name})
      on conflict (name) do nothing returning *
      """)
      else fail error.conflict("Another dialect has that name.", code: "name_taken")
  )
}
