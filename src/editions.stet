// Editions. Each is of one reworking of one plate, and promises a limit.
import error
import json { Json }
import server/db { Page, Tx }
import server/db_group
import server/http { Created }
import server/verbs { Verbs }
import ./access
import ./book { Edition, Number }
import ./callers { Etcher, Listing }
import ./fields { Name, Paging }
import ./register
import ./tokens { Caller }
import ./views { EditionView }

pub fn add_routes(edit router: http.Router<Caller>) {
  router.read("GET /editions", list_editions)
  router.query("GET /editions/:id", show_edition)
  router.change("POST /plates/:id/editions", open_edition)
  router.change("PATCH /editions/:id", amend_edition)
}

data Filter is http.Query { plate_id: Int? = none }

fn list_editions(by: Listing<Etcher, Filter>, filter: Filter, paging: Paging) -> Page<EditionView> {
  var rows = access.editions(by.caller)
  if filter.plate_id is some(id) { rows = rows.where("plate_id = {id}") }
  db.page<EditionView>(rows, "id", paging.page())
}

pub fn show_edition(etcher: Etcher, edit tx: Tx, id: Int) -> EditionView {
  error.found(tx.find<EditionView>(access.editions(etcher), id))
}

data NewEdition is Json { name: Name, reworking: Int, limit: Number }

fn open_edition(etcher: Etcher, edit tx: Tx, id: Int, new: NewEdition) -> Created<EditionView> {
  _ = tx.one<Int>(
    "select id from {access.reworkings(etcher)} where plate_id = {id} and number = {new.reworking}"
  ) else fail error.not_found("there's no such plate or reworking")

  edition_id = db_group.next_id(edit tx, "edition (id)")
  edition = Edition { name: new.name, reworking: new.reworking, limit: new.limit }
  register.record(edit tx, callers.as_dealer(etcher), id, :open_edition(edition_id, edition))
  Created(show_edition(etcher, edit tx, edition_id))
}

data Amendment { name: Name?, limit: Number?, confirm: Bool = false }
Amendment is Json { null_is_none = false }

fn amend_edition(etcher: Etcher, edit tx: Tx, id: Int, wanted: Amendment) -> EditionView {
  plate_id = show_edition(etcher, edit tx, id).plate_id
  register.record(
    edit tx,
    callers.as_dealer(etcher),
    plate_id,
    :amend_edition(id, wanted.name, wanted.limit, wanted.confirm),
  )
  show_edition(etcher, edit tx, id)
}
