// Proves that a gallery can't learn about the rest of a plate by trying changes. Nothing calls this
// code. What a gallery reads is chosen by SQL, which a proof can't see, so that's only tested.
import ./book { Book, Change, Sheet }
import ./refusals { Refusal }

spec fn held_sheet(pages: Book, gallery_id: Int, id: Int) -> Sheet? {
  if pages.sheets.get(id) is some(sheet) and sheet.gallery_id == gallery_id { sheet } else { none }
}

fn refusal_of(take pages: Book, gallery_id: Int, change: Change) -> Refusal? {
  pages.apply(:gallery(gallery_id), change) catch refusal { return refusal }
  none
}

// If a gallery holds the same sheets in two books, both accept its change, or both refuse it for
// the same reason.
pub proof fn refusals_reveal_nothing(a: Book, b: Book, gallery_id: Int, change: Change) {
  require every id: Int {
    held_sheet(a, gallery_id, id) == held_sheet(b, gallery_id, id)
  }

  claim refusal_of(a, gallery_id, change) == refusal_of(b, gallery_id, change)
}
