// Plates, and their reworkings. Reworking 0 is the plate as it was first etched.
import error
import json { Json }
import sql { Row }
import server/db { Page, Tx }
import server/http { Created }
import server/row
import server/row_ids { Id }
import server/verbs { Verbs }
import ./access { Plates, Reworkings }
import ./callers { Etcher, Listing }
import ./fields { Name, Note, Paging }
import ./tokens { Caller }

pub fn add_routes(edit router: http.Router<Caller>) {
  router.read("GET /plates", list_plates)
  router.change("POST /plates", add_plate)
  router.change("PATCH /plates/:id", retitle_plate)
  router.query("GET /plates/:id/reworkings", list_reworkings)
  router.change("POST /plates/:id/reworkings", rework)
}

data Plate is Json, Row { id: Id<Plates>, title: Text }
data Title is Json { title: Name }

fn list_plates(by: Listing<Etcher>, paging: Paging) -> Page<Plate> {
  db.page<Plate>(access.plates(by.caller), "id", paging.page())
}

fn add_plate(etcher: Etcher, edit tx: Tx, new: Title) -> Created<Plate> {
  plate = row.required(
    tx.execute_one<Plate>(
      "insert into {access.plates(etcher)} (title) values ({new.title}) returning *"
    )
  )
  tx.execute("""
    insert into {access.reworkings(etcher)} (plate_id, number, note)
    values ({plate.id}, 0, 'As first etched')
    """)
  Created(plate)
}

fn retitle_plate(etcher: Etcher, edit tx: Tx, id: Int, new: Title) -> Plate {
  error.found(
    tx.execute_one<Plate>(
      "update {access.plates(etcher)} set title = {new.title} where id = {id} returning *"
    )
  )
}

data Reworking is Json, Row { id: Id<Reworkings>, number: Int, note: Text, recorded_at: Moment }
data NewReworking is Json { note: Note }

fn list_reworkings(by: Listing<Etcher>, edit tx: Tx, id: Int, paging: Paging) -> Page<Reworking> {
  _ = error.found(tx.find<Plate>(access.plates(by.caller), id))
  tx.page<Reworking>(access.reworkings(by.caller).where("plate_id = {id}"), "number", paging.page())
}

fn rework(etcher: Etcher, edit tx: Tx, id: Int, new: NewReworking) -> Created<Reworking> {
  // The lock keeps two reworkings from choosing the same number.
  _ = error.found(tx.find_for_update<Plate>(access.plates(etcher), id))
  reworkings = access.reworkings(etcher)
  number = row.required(tx.one<Int>("select count(*) from {reworkings} where plate_id = {id}"))
  Created(row.required(tx.execute_one<Reworking>("""
    insert into {reworkings} (plate_id, number, note) values ({id}, {number}, {new.note})
    returning *
    """)))
}
