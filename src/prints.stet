// A buyer's own prints.
import error
import server/db { Page, Tx }
import server/http
import server/verbs { Verbs }
import ./access { Buyer, Caller }
import ./fields { Paging }
import ./views { PrintView }

pub fn add_routes(edit router: http.Router<Caller>) {
  router.read("GET /prints", list_prints)
  router.query("GET /prints/:id", show_print)
}

fn list_prints(buyer: Buyer, paging: Paging) -> Page<PrintView> {
  db.page<PrintView>(access.own_prints(buyer), "id", paging.page())
}

fn show_print(buyer: Buyer, edit tx: Tx, id: Int) -> PrintView {
  error.found(tx.find<PrintView>(access.own_prints(buyer), id))
}
