// Saves changes to the book, along with their history and their lines in statements. Each one locks
// its plate, so it's checked against all that came before.
import server/db { Tx }
import server/db_group
import ./book { Book, Change }
import ./callers { Dealer }
import ./history { Alteration }
import ./promises
import ./statements

fn book_tables(edit pages: Book, edit tables: db_group.Tables) {
  tables.rows("edition (plate_id, id)", edit pages.editions)
  tables.rows("sheet (plate_id, id)", edit pages.sheets)
}

pub fn record(edit tx: Tx, dealer: Dealer, plate_id: Int, change: Change) {
  // No change is accepted unless the sheets that it altered were sent on for its entries and its
  // line.
  claim if succeeds {
    any db_group.update<Book, Map<Int, Alteration>>(_, _, _, _, _, _) returned saved {
      history.add_entries(dealer: dealer, change: change, altered: saved.0) returned _
        and statements.settle(dealer: dealer, change: change, altered: saved.0) returned _
    }
  }

  (altered, _) = db_group.update(
    edit tx,
    db_group.key(["{plate_id}"]),
    Book {},
    book_tables,
    _ => true,  // `apply` is proved to keep the rules, and the database checks them again.
    pages => {
      // What's saved is what was loaded, after one call of `apply` for this dealer and this change.
      claim before Book.apply(loaded, actor, applied) {
        identical(loaded, old pages) and actor == dealer.actor and applied == change
      }

      claim if succeeds {
        any Book.apply(changed, _, _) returned _ { identical(changed, pages) }
      }

      claim if succeeds { promises.entries_miss_nothing(old pages, pages, result) }

      was = copy pages
      pages.apply(dealer.actor, change) catch refusal { fail refusal.error() }
      history.alterations(was, pages)
    },
  )

  history.add_entries(edit tx, dealer, change, altered)
  statements.settle(edit tx, dealer, change, altered)
}
