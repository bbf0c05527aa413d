// A buyer's own prints. The etcher and the galleries may ask too, but have none.
import error
import server/db { Page, Tx }
import server/http
import server/verbs { Verbs }
import ./access
import ./callers { AnyRole, Listing }
import ./fields { Paging }
import ./tokens { Caller }
import ./views { PrintView }

pub fn add_routes(edit router: http.Router<Caller>) {
  router.read("GET /prints", list_prints)
  router.query("GET /prints/:id", show_print)
}

fn list_prints(by: Listing<AnyRole>, paging: Paging) -> Page<PrintView> {
  db.page<PrintView>(access.own_prints(by.caller), "id", paging.page())
}

fn show_print(caller: AnyRole, edit tx: Tx, id: Int) -> PrintView {
  error.found(tx.find<PrintView>(access.own_prints(caller), id))
}
