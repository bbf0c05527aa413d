// Which rows each caller may reach. A statement takes each table from one of these functions, so a
// handler can't forget whose rows it may see. The longer queries are in views.stet and
// replacements.stet, which can read only the rows that they're passed from here.

import error
import json { Json }
import sql { Row }
import server/db { Tx }
import server/row
import server/row_ids
import server/tables
import ./callers { AnyRole, Dealer, Etcher }
import ./money { PlacedLine }
import ./replacements
import ./views { AccountView, EditionView, LineView, PrintView, SheetView }

// ## Accounts

// In order of rank, since the library knows a role by its number.
pub type Role = buyer | gallery | etcher
pub Role is Json
pub Role is Row

pub type Accounts {}

Accounts is tables.Shared {
  name = "account"
  fixed = ["role", "added_by"]
}

pub Accounts is row_ids.Table {
  Key = Int
  fn column() -> row_ids.Column { Accounts.whole().ids_in("id") }
}

pub data TokenOwner is Row { id: Int, role: Role }

// These two run before there's a caller, so package.stet keeps them to tokens.stet.
pub fn token_owner(hash: [u8; 32]) -> TokenOwner? {
  Accounts.whole().find_by_token<TokenOwner>("token_hash", hash)
}

// Locks the account until the commit, or returns false if it no longer has this token.
pub fn lock_token(edit tx: Tx, id: Int, token_hash: List<u8>?) -> Bool {
  tx.one<Int>("""
    select id from {Accounts.rows()}
    where id = {id} and token_hash = {token_hash}
    for no key update
    """)
    is not none
}

pub fn other_accounts(_: Etcher) -> sql.Writable<Accounts, sql.Everyone> {
  Accounts.rows().where("role <> 'etcher'")
}

// A gallery knows only the buyers that it added, so it can't learn who another's customers are.
pub fn accounts_known_to(dealer: Dealer) -> sql.Writable<Accounts, sql.Everyone> {
  match dealer.actor {
    :etcher => Accounts.rows()
    :gallery(id) => Accounts.rows().restrict_to("role = 'buyer' and added_by = {id}")
  }
}

// A gallery knows no gallery's account, so only the etcher is shown a commission.
pub fn accounts_shown_to(dealer: Dealer) -> sql.Rows<AccountView> {
  """
    select account.id, account.name, account.role,
      case when account.role = 'gallery' then coalesce(ledger.commission, 0) end as commission
    from {accounts_known_to(dealer)}
      left join {Ledgers.rows()} on ledger.gallery_id = account.id
    """
}

// ## Plates

pub type Plates {}
Plates is tables.Shared { name = "plate" }

pub Plates is row_ids.Table {
  Key = Int
  fn column() -> row_ids.Column { Plates.whole().ids_in("id") }
}

pub type Reworkings {}

Reworkings is tables.Shared {
  name = "reworking"
  fixed = ["plate_id", "number"]
}

pub Reworkings is row_ids.Table {
  Key = Int
  fn column() -> row_ids.Column { Reworkings.whole().ids_in("id") }
}

pub fn plates(_: Etcher) -> sql.Writable<Plates, sql.Everyone> { Plates.rows() }

pub fn reworkings(_: Etcher) -> sql.Writable<Reworkings, sql.Everyone> { Reworkings.rows() }

// ## Editions and sheets
// These are only read here. register.stet makes every write to them.

pub type Editions {}
Editions is tables.Shared { name = "edition" }

pub Editions is row_ids.Table {
  Key = Int
  fn column() -> row_ids.Column { Editions.whole().ids_in("id") }
}

pub fn editions(_: Etcher) -> sql.Rows<EditionView> {
  "select id, plate_id, name, reworking, size_limit from {Editions.rows()}"
}

pub type Sheets {}
Sheets is tables.Shared { name = "sheet" }

pub Sheets is row_ids.Table {
  Key = Int
  fn column() -> row_ids.Column { Sheets.whole().ids_in("id") }
}

fn all_sheets() -> sql.Rows<SheetView> {
  views.of_sheets(Sheets.rows().read_only(), Editions.rows().read_only(), Plates.rows().read_only())
}

pub fn sheets(dealer: Dealer) -> sql.Rows<SheetView> {
  match dealer.actor {
    :etcher => all_sheets()
    :gallery(id) => all_sheets().where("gallery_id = {id}")
  }
}

// A sheet that the caller could see when this request began.
pub check SeenSheet { id: Int, pub readonly plate_id: Int }

pub fn find_sheet(edit tx: Tx, dealer: Dealer, id: Int) -> SeenSheet {
  SeenSheet { id, plate_id: error.found(tx.find<SheetView>(sheets(dealer), id)).plate.id.value }
}

// A gallery is shown the outcome of its own change, even one that takes the sheet out of its hands.
pub fn SeenSheet.view(self, edit tx: Tx) -> SheetView {
  row.required(tx.find<SheetView>(all_sheets(), @id))
}

// A replaced sheet keeps its buyer even if they're refunded, so that alone doesn't make it theirs.
// The rest of the sheets are only counted.
pub fn own_prints(caller: AnyRole) -> sql.Rows<PrintView> {
  every_sheet = Sheets.rows().read_only()
  still_theirs = replacements.sheets_leading_to(caller.account_id, every_sheet)
  own = all_sheets()
    .where("buyer_id = {caller.account_id}")
    .where("(replaced_by is null or id in (select earlier.id from {still_theirs} earlier))")
  views.of_prints(own, counted: every_sheet)
}

// ## History

// An entry is always an item of a sheet's history, and never the record of a sheet or an edition.
pub type HistoryEntries {}
HistoryEntries is tables.Shared { name = "history" }

pub fn history_entries(_: Etcher) -> sql.Rows<HistoryEntries> { HistoryEntries.rows().read_only() }

pub fn history_entries_by(dealer: Dealer) -> sql.Writable<HistoryEntries, sql.Everyone> {
  HistoryEntries.rows().restrict_to("made_by = {dealer.account_id()}")
}

// ## Statements

// A gallery's commission, and how many lines it has. Its row is added when it's first needed.
pub type Ledgers {}

Ledgers is tables.Shared {
  name = "ledger"
  fixed = ["gallery_id"]
}

pub fn ledgers(dealer: Dealer) -> sql.Writable<Ledgers, sql.Everyone> {
  match dealer.actor {
    :etcher => Ledgers.rows()
    :gallery(id) => Ledgers.rows().restrict_to("gallery_id = {id}")
  }
}

pub type Lines {}
Lines is tables.Shared { name = "line" }

pub fn lines(dealer: Dealer) -> sql.Writable<Lines, sql.Everyone> {
  match dealer.actor {
    :etcher => Lines.rows()
    :gallery(id) => Lines.rows().restrict_to("gallery_id = {id}")
  }
}

// This is all that a gallery is shown of sheets that it no longer holds.
pub fn statement(dealer: Dealer, gallery_id: Int) -> sql.Rows<LineView> {
  views.of_lines(
    lines(dealer).where("gallery_id = {gallery_id}").read_only(),
    Sheets.rows().read_only(),
    Editions.rows().read_only(),
    Plates.rows().read_only(),
  )
}

pub fn standing_sale(dealer: Dealer, sheet_id: Int) -> sql.Rows<PlacedLine> {
  replacements.standing_sale(sheet_id, Sheets.rows().read_only(), lines(dealer).read_only())
}
