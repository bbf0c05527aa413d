// Individual sheets, and what happens to them.
import error
import json { Json }
import server/db { Page, Tx }
import server/db_group
import server/http { Created }
import server/verbs { Verbs }
import ./access { Etcher }
import ./book { Number, Place, Status }
import ./editions
import ./fields { Paging }
import ./register
import ./views { SheetView }

pub fn add_routes(edit router: http.Router<Text>) {
  router.read("GET /sheets", list_sheets)
  router.query("GET /sheets/:id", show_sheet)
  router.change("POST /editions/:id/sheets", add_sheet)
}

data Filter is http.Query { edition_id: Int? = none, status: Status? = none }

fn list_sheets(etcher: Etcher, filter: Filter, paging: Paging) -> Page<SheetView> {
  var rows = access.sheets(etcher)
  if filter.edition_id is some(id) { rows = rows.where("edition_id = {id}") }
  if filter.status is some(status) { rows = rows.where("status = {status}") }
  db.page<SheetView>(rows, "id", paging.page())
}

fn show_sheet(etcher: Etcher, edit tx: Tx, id: Int) -> SheetView {
  error.found(tx.find<SheetView>(access.sheets(etcher), id))
}

// The etcher says which reworking she pulled the sheet from, so that the book can check it.
data NewSheet is Json { number: Number, reworking: Int }

fn add_sheet(etcher: Etcher, edit tx: Tx, id: Int, new: NewSheet) -> Created<SheetView> {
  plate_id = editions.show_edition(etcher, edit tx, id).plate_id
  sheet_id = db_group.next_id(edit tx, "sheet (id)")
  place = Place { edition_id: id, number: new.number }
  register.record(edit tx, plate_id, :add_sheet(sheet_id, place, new.reworking))
  Created(show_sheet(etcher, edit tx, sheet_id))
}
