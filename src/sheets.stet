// Individual sheets, and what happens to them.
import error
import json { Json }
import server/db { Page, Tx }
import server/db_group
import server/http { Created }
import server/verbs { Verbs }
import ./access
import ./accounts
import ./book { Action, Number, Place, Status }
import ./callers { Dealer, Etcher, Listing }
import ./editions
import ./fields { Paging }
import ./money { Price }
import ./register
import ./stray_input { NoBody }
import ./tokens { Caller }
import ./views { SheetView }

pub fn add_routes(edit router: http.Router<Caller>) {
  router.read("GET /sheets", list_sheets)
  router.query("GET /sheets/:id", show_sheet)
  router.change("POST /editions/:id/sheets", add_sheet)
  router.change("POST /sheets/:id/consign", consign)
  router.change("POST /sheets/:id/return", return_to_studio)
  router.change("POST /sheets/:id/sell", sell)
  router.change("POST /sheets/:id/cancel-sale", cancel_sale)
  router.change("POST /sheets/:id/condition", set_condition)
  router.change("POST /sheets/:id/withdraw", withdraw)
  add_destroy_route(edit router)
  add_restore_route(edit router)
  router.change("POST /sheets/:id/replace", replace_sheet)
  router.change("POST /sheets/:id/renumber", renumber)
  router.change("POST /sheets/:id/swap", swap_numbers)
  router.change("POST /sheets/:id/move", move_sheet)
  router.change("POST /sheets/:id/merge", merge_duplicate)
}

// These two are apart so that claims in main.stet can keep other routes from calling their
// handlers.
fn add_destroy_route(edit router: http.Router<Caller>) {
  router.change("POST /sheets/:id/destroy", destroy)
}

fn add_restore_route(edit router: http.Router<Caller>) {
  router.change("POST /sheets/:id/restore", restore)
}

data Filter is http.Query {
  edition_id: Int? = none,
  gallery_id: Int? = none,
  status: Status? = none,
}

fn list_sheets(by: Listing<Dealer, Filter>, filter: Filter, paging: Paging) -> Page<SheetView> {
  var rows = access.sheets(by.caller)
  if filter.edition_id is some(id) { rows = rows.where("edition_id = {id}") }
  if filter.gallery_id is some(id) { rows = rows.where("gallery_id = {id}") }
  if filter.status is some(status) { rows = rows.where("status = {status}") }
  db.page<SheetView>(rows, "id", paging.page())
}

fn show_sheet(dealer: Dealer, edit tx: Tx, id: Int) -> SheetView {
  error.found(tx.find<SheetView>(access.sheets(dealer), id))
}

// The etcher says which reworking she pulled the sheet from, so that the book can check it.
data NewSheet is Json { number: Number, reworking: Int }

fn add_sheet(etcher: Etcher, edit tx: Tx, id: Int, new: NewSheet) -> Created<SheetView> {
  plate_id = editions.show_edition(etcher, edit tx, id).plate_id
  sheet_id = db_group.next_id(edit tx, "sheet (id)")
  place = Place { edition_id: id, number: new.number }
  register.record(
    edit tx,
    callers.as_dealer(etcher),
    plate_id,
    :add_sheet(sheet_id, place, new.reworking),
  )
  Created(show_sheet(callers.as_dealer(etcher), edit tx, sheet_id))
}

fn act(edit tx: Tx, dealer: Dealer, id: Int, action: Action) -> SheetView {
  sheet = access.find_sheet(edit tx, dealer, id)
  register.record(edit tx, dealer, sheet.plate_id, :on_sheet(id, action))
  sheet.view(edit tx)
}

// ## Galleries and sales

data Consignment is Json { gallery_id: Int }

fn consign(etcher: Etcher, edit tx: Tx, id: Int, to: Consignment) -> SheetView {
  dealer = callers.as_dealer(etcher)
  accounts.check_known(edit tx, dealer, to.gallery_id, :gallery)
  act(edit tx, dealer, id, :consign(to.gallery_id))
}

fn return_to_studio(dealer: Dealer, edit tx: Tx, id: Int, _: NoBody) -> SheetView {
  act(edit tx, dealer, id, :return_to_studio)
}

data Sale is Json { buyer_id: Int, price: Price? }

fn sell(dealer: Dealer, edit tx: Tx, id: Int, sale: Sale) -> SheetView {
  accounts.check_known(edit tx, dealer, sale.buyer_id, :buyer)
  act(edit tx, dealer, id, :sell(sale.buyer_id, sale.price))
}

fn cancel_sale(etcher: Etcher, edit tx: Tx, id: Int, _: NoBody) -> SheetView {
  act(edit tx, callers.as_dealer(etcher), id, :cancel_sale)
}

// ## Damage

data Condition is Json { is_damaged: Bool }

fn set_condition(dealer: Dealer, edit tx: Tx, id: Int, condition: Condition) -> SheetView {
  act(edit tx, dealer, id, :set_damaged(condition.is_damaged))
}

fn withdraw(etcher: Etcher, edit tx: Tx, id: Int, _: NoBody) -> SheetView {
  act(edit tx, callers.as_dealer(etcher), id, :withdraw)
}

fn destroy(dealer: Dealer, edit tx: Tx, id: Int, _: NoBody) -> SheetView {
  mark_destroy_request(id)
  act(edit tx, dealer, id, :destroy)
}

fn restore(etcher: Etcher, edit tx: Tx, id: Int, _: NoBody) -> SheetView {
  mark_restore_request(id)
  act(edit tx, callers.as_dealer(etcher), id, :restore)
}

// These do nothing. They mark a request for the claims in main.stet, which can only ask about calls
// that have ended.
fn mark_destroy_request(_id: Int) {}
fn mark_restore_request(_id: Int) {}

data Replacement is Json { reworking: Int }

fn replace_sheet(etcher: Etcher, edit tx: Tx, id: Int, new: Replacement) -> Created<SheetView> {
  dealer = callers.as_dealer(etcher)
  new_id = db_group.next_id(edit tx, "sheet (id)")
  _ = act(edit tx, dealer, id, :replace(new_id, new.reworking))
  Created(show_sheet(dealer, edit tx, new_id))
}

// ## Corrections

data NewNumber is Json { number: Number }

fn renumber(etcher: Etcher, edit tx: Tx, id: Int, new: NewNumber) -> SheetView {
  act(edit tx, callers.as_dealer(etcher), id, :renumber(new.number))
}

data Swap is Json { sheet_id: Int }

fn swap_numbers(etcher: Etcher, edit tx: Tx, id: Int, other: Swap) -> SheetView {
  act(edit tx, callers.as_dealer(etcher), id, :swap(other.sheet_id))
}

fn move_sheet(etcher: Etcher, edit tx: Tx, id: Int, place: Place) -> SheetView {
  act(edit tx, callers.as_dealer(etcher), id, :move(place))
}

data Merge is Json { into: Int }

// The path names the duplicate, and the reply is the sheet that's kept.
fn merge_duplicate(etcher: Etcher, edit tx: Tx, id: Int, merge: Merge) -> SheetView {
  dealer = callers.as_dealer(etcher)
  _ = act(edit tx, dealer, id, :merge(merge.into))
  show_sheet(dealer, edit tx, merge.into)
}
