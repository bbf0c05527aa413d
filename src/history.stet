// Each sheet's history. A change's entries come from comparing the plate's sheets before and after
// it, so a new kind of change can't forget one.
import json { Json }
import sql { Row }
import server/db { Page, Tx }
import server/http
import server/verbs { Verbs }
import ./access
import ./book { Book, Change, Sheet, Status }
import ./callers { Dealer, Etcher, Listing }
import ./fields { Paging }
import ./promises
import ./tokens { Caller }

pub fn add_routes(edit router: http.Router<Caller>) {
  router.query("GET /sheets/:id/history", list_history)
}

// A sheet that a change created or altered.
pub data Alteration { before: Sheet?, after: Sheet }

// The keys are the sheets' ids.
pub fn alterations(was: Book, now: Book) -> Map<Int, Alteration> {
  claim if every id, _ in was.sheets { now.sheets.has(id) } {
    promises.entries_miss_nothing(was, now, result)
  }

  var altered = Map<Int, Alteration>()
  for id, after in now.sheets {
    before = was.sheets.get(id)
    if before != after { altered[id] = Alteration { before, after } }
  }

  altered
}

// What an entry keeps of a sheet.
data Snapshot {
  edition_id: Int,
  number: Int,
  status: Status,
  is_damaged: Bool,
  gallery_id: Int?,
  buyer_id: Int?,
  replaced_by: Int?,
  merged_into: Int?,
}

Snapshot is Json { writes_null = true }

fn snapshot(sheet: Sheet) -> json.AsText<Snapshot> {
  json.AsText(Snapshot {
    edition_id: sheet.edition_id,
    number: sheet.number,
    status: sheet.status,
    is_damaged: sheet.is_damaged,
    gallery_id: sheet.gallery_id,
    buyer_id: sheet.buyer_id,
    replaced_by: sheet.replaced_by,
    merged_into: sheet.merged_into,
  })
}

// Apart from `enter`, each is the last word of its route.
type Deed =
  | enter
  | consign
  | return_to_studio
  | sell
  | cancel_sale
  | condition
  | withdraw
  | destroy
  | restore
  | replace
  | renumber
  | swap
  | move
  | merge

Deed is Row

Deed is Json {
  return_to_studio as "return"
  cancel_sale as "cancel-sale"
}

fn deed_of(change: Change) -> Deed {
  match change {
    :open_edition(_, _) | :amend_edition(_, _, _, _) =>
      panic("a change to an edition altered a sheet")
    :add_sheet(_, _, _) => :enter
    :on_sheet(_, action) => match action {
      :consign(_) => :consign
      :return_to_studio => :return_to_studio
      :sell(_, _) => :sell
      :cancel_sale => :cancel_sale
      :set_damaged(_) => :condition
      :withdraw => :withdraw
      :destroy => :destroy
      :restore => :restore
      :replace(_, _) => :replace
      :renumber(_) => :renumber
      :swap(_) => :swap
      :move(_) => :move
      :merge(_) => :merge
    }
  }
}

// The plate has to be locked, so that a sheet's entries get their ids and their times in order.
pub fn add_entries(edit tx: Tx, dealer: Dealer, change: Change, altered: Map<Int, Alteration>) {
  price = if change is :on_sheet(_, :sell(_, cents)) { cents } else { none }
  for id, sheet in altered {
    tx.execute("""
      insert into {access.history_entries_by(dealer)} (sheet_id, made_by, action, price, before, after)
      values (
        {id}, {dealer.account_id()}, {deed_of(change)}, {price},
        {sheet.before.map(before => snapshot(before))}, {snapshot(sheet.after)})
      """)
  }
}

data Entry {
  id: Int = 0,
  at: Moment,
  made_by: Int,
  action: Deed,
  price: Int?,
  before: json.AsText<Snapshot>?,
  after: json.AsText<Snapshot>,
}

Entry is Row

Entry is Json {
  writes_null = true
  made_by as "by"
  skip id
}

fn list_history(by: Listing<Etcher>, edit tx: Tx, id: Int, paging: Paging) -> Page<Entry> {
  _ = access.find_sheet(edit tx, callers.as_dealer(by.caller), id)
  tx.page<Entry>(access.history_entries(by.caller).where("sheet_id = {id}"), "id", paging.page())
}
