// The rules of NOTES.md, in the terms that `Book.apply` claims them. They call none of book.stet's
// helpers, so that a slip in one of those can't change a rule too.
import ./book { Book, Sheet }

spec fn have_one_number(a: Sheet, b: Sheet) -> Bool {
  a.edition_id == b.edition_id and a.number == b.number
}

pub spec fn live_numbers_differ(pages: Book) -> Bool {
  every a_id, a in pages.sheets {
    every b_id, b in pages.sheets {
      if a.status is :live and b.status is :live and have_one_number(a, b) { a_id == b_id }
    }
  }
}

pub spec fn live_numbers_fit_limits(pages: Book) -> Bool {
  every _, sheet in pages.sheets {
    if sheet.status is :live {
      pages.editions.get(sheet.edition_id) is some(edition) and 1 <= sheet.number <= edition.limit
    }
  }
}

// Each sheet has its edition's reworking, so all of an edition's sheets have the same one.
pub spec fn reworkings_stay_apart(pages: Book) -> Bool {
  every _, sheet in pages.sheets {
    pages.editions.get(sheet.edition_id) is some(edition) and sheet.reworking == edition.reworking
  }
}

pub spec fn only_held_sheets_change(was: Book, now: Book, gallery_id: Int) -> Bool {
  identical(now.editions, was.editions) and every id: Int {
    now.sheets.get(id) == was.sheets.get(id)
      or (was.sheets.get(id) is some(sheet) and sheet.gallery_id == gallery_id)
  }
}
