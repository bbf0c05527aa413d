// Each gallery's statement: the lines that add up to what it owes the etcher.
import format { Flat }
import json { Json }
import sql { Row }
import server/db { Page, Tx }
import server/http { Created }
import server/row
import server/verbs { Verbs }
import ./access
import ./accounts
import ./book { Change }
import ./callers { Dealer, Etcher, Listing }
import ./fields { Paging }
import ./history { Alteration }
import ./money { Amount, Commission, Line, PlacedLine }
import ./tokens { Caller }
import ./views { LineView }

pub fn add_routes(edit router: http.Router<Caller>) {
  router.query("GET /accounts/:id/statement", show_statement)
  router.change("POST /accounts/:id/payments", add_payment)
}

data Statement is Json { lines: Flat<Page<LineView>>, balance: Int }

fn show_statement(by: Listing<Dealer>, edit tx: Tx, id: Int, paging: Paging) -> Statement {
  dealer = by.caller
  if dealer.actor != :gallery(id) { accounts.check_known(edit tx, dealer, id, :gallery) }

  lines = access.statement(dealer, id)
  Statement {
    lines: Flat(tx.page<LineView>(lines, "position", paging.page())),
    balance: row.required(tx.one<Int>("select coalesce(sum(due), 0)::bigint from {lines}")),
  }
}

data Payment is Json { amount: Amount }

fn add_payment(etcher: Etcher, edit tx: Tx, id: Int, payment: Payment) -> Created<LineView> {
  dealer = callers.as_dealer(etcher)
  accounts.check_known(edit tx, dealer, id, :gallery)
  position = add_line(edit tx, dealer, id, _ => money.payment(payment.amount))
  Created(
    row.required(
      tx.one<LineView>("select * from {access.statement(dealer, id)} where position = {position}")
    )
  )
}

// Adds the line that a change to the book calls for, if there is one. Its plate has to be locked.
pub fn settle(edit tx: Tx, dealer: Dealer, change: Change, altered: Map<Int, Alteration>) {
  claim add_line.calls.size <= 1
  claim if succeeds and change is :on_sheet(id, :sell(_, _)) {
    if altered.get(id)?.before?.gallery_id is some(holder) {
      add_line(gallery_id: holder) returned _
    } else {
      add_line never called
    }
  }

  claim if change is not :on_sheet(_, :sell(_, _) | :cancel_sale) { add_line never called }

  if change is :on_sheet(id, :sell(_, price)) and altered[id].before?.gallery_id is some(holder) {
    _ = add_line(edit tx, dealer, holder, commission => money.sale(id, price, commission))
  }

  if change is :on_sheet(id, :cancel_sale) {
    sold = tx.one<PlacedLine>("select * from {access.standing_sale(dealer, id)}") else return
    _ = add_line(edit tx, dealer, sold.gallery_id, _ => money.cancellation(sold))
  }
}

data Ledger is Row { line_count: Int, commission: Commission }

// Returns the line's position. The ledger stays locked until the commit, so a gallery's lines are
// saved in order, and its commission can't change in the meantime.
fn add_line(edit tx: Tx, dealer: Dealer, gallery_id: Int, line_at: fn(Commission) -> Line) -> Int {
  ledger = row.required(tx.execute_one<Ledger>("""
    insert into {access.ledgers(dealer)} (gallery_id, line_count) values ({gallery_id}, 1)
    on conflict (gallery_id) do update set line_count = ledger.line_count + 1
    returning *
    """))

  position = ledger.line_count
  tx.insert(access.lines(dealer), PlacedLine {
    gallery_id,
    position,
    line: line_at(ledger.commission),
  })

  position
}
