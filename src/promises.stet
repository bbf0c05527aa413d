// The rules of NOTES.md, in the terms that `Book.apply` and `register.record` claim them. They call
// none of book.stet's helpers, so that a slip in one of those can't change a rule too. The headings
// are those over the claims in book.stet.
import ./book { Book, Change, Sheet }
import ./history { Alteration }

// ## A sound book

// All the rules that are about one state of the book. `Book.apply` keeps them if they held before,
// so they hold for any book that began empty.
pub spec fn is_sound(pages: Book) -> Bool {
  live_numbers_differ(pages)
    and live_numbers_fit_limits(pages)
    and reworkings_stay_apart(pages)
    and owned_sheets_are_sold(pages)
    and statuses_fit(pages)
    and sold_numbers_are_kept(pages)
    and no_gallery_holds_an_owned_sheet(pages)
}

claim is_sound(Book {})

// ## Live numbers (rules 1 and 2)

spec fn have_one_number(a: Sheet, b: Sheet) -> Bool {
  a.edition_id == b.edition_id and a.number == b.number
}

pub spec fn live_numbers_differ(pages: Book) -> Bool {
  every a_id, a in pages.sheets {
    every b_id, b in pages.sheets {
      if a.status is :live and b.status is :live and have_one_number(a, b) { a_id == b_id }
    }
  }
}

pub spec fn live_numbers_fit_limits(pages: Book) -> Bool {
  every _, sheet in pages.sheets {
    if sheet.status is :live {
      pages.editions.get(sheet.edition_id) is some(edition) and 1 <= sheet.number <= edition.limit
    }
  }
}

spec fn is_live_in(sheet: Sheet, edition_id: Int) -> Bool {
  sheet.status is :live and sheet.edition_id == edition_id
}

// This is what a buyer cares about: an edition of 20 never has 21 live sheets.
pub proof fn no_edition_outgrows_its_limit(pages: Book, edition_id: Int) {
  require live_numbers_differ(pages), live_numbers_fit_limits(pages), pages.editions.has(edition_id)
  claim pages.sheets.values().count(sheet => is_live_in(sheet, edition_id))
    <= pages.editions[edition_id].limit

  live = pages.sheets.values().filter(sheet => is_live_in(sheet, edition_id))
  pigeonhole_in_range(live, sheet => sheet.number, 1, pages.editions[edition_id].limit + 1)
}

// ## Promised limits (rule 3)

pub spec fn promised_limits_never_rise(was: Book, now: Book) -> Bool {
  every _, sheet in was.sheets {
    if sheet.was_sold and was.editions.get(sheet.edition_id) is some(promised) {
      now.editions.get(sheet.edition_id) is some(edition) and edition.limit <= promised.limit
    }
  }
}

// A fall can't be undone, so a sold edition's limit stays as it is, or becomes one that was
// confirmed.
pub spec fn promised_limits_change_only_if_confirmed(was: Book, now: Book, change: Change) -> Bool {
  every _, sheet in was.sheets {
    if sheet.was_sold and was.editions.get(sheet.edition_id) is some(promised) {
      now.editions.get(sheet.edition_id) is some(edition) and match change {
        :amend_edition(id, _, some(limit), true) if id == sheet.edition_id => edition.limit == limit
        else => edition.limit == promised.limit
      }
    }
  }
}

// `promised_limits_never_rise` starts after the first sale. This keeps the limit from rising along
// with that sale, or to make room for a sheet.
pub spec fn editions_amended_only_on_request(was: Book, now: Book, change: Change) -> Bool {
  every id, edition in was.editions {
    now.editions.get(id) == edition
      or (change is :amend_edition(asked_id, _, _, _) and asked_id == id)
  }
}

// ## Sales (which rules 3, 4, 7 and 13 rest on)

// The rules on limits and sold numbers go by `was_sold`, so no sheet may get a buyer without it.
pub spec fn owned_sheets_are_sold(pages: Book) -> Bool {
  every _, sheet in pages.sheets { sheet.buyer_id is none or sheet.was_sold }
}

// A sheet that has been sold stays in the book as one, in the same edition and with the same
// number.
pub spec fn sales_are_remembered(was: Book, now: Book) -> Bool {
  every id, sold in was.sheets {
    if sold.was_sold {
      now.sheets.get(id) is some(kept) and kept.was_sold and have_one_number(kept, sold)
    }
  }
}

// A sale is always recorded, and only a replacement gets a buyer without one.
pub spec fn sold_only_on_request(was: Book, now: Book, change: Change) -> Bool {
  every id, sheet in now.sheets {
    match change {
      :on_sheet(sold_id, :sell(buyer_id, _)) if sold_id == id => sheet.buyer_id == buyer_id
      :on_sheet(_, :replace(new_id, _)) if new_id == id => true  // See `is_first_replacement`.
      else => sheet.buyer_id is none or sheet.buyer_id == was.sheets.get(id)?.buyer_id
    }
  }
}

// Nobody's print is sold to someone else, or taken from them by a correction.
pub spec fn buyers_keep_their_sheets(was: Book, now: Book, change: Change) -> Bool {
  every id, sheet in was.sheets {
    if sheet.buyer_id is not none and change != :on_sheet(id, :cancel_sale) {
      now.sheets.get(id) is some(kept) and kept.buyer_id == sheet.buyer_id
    }
  }
}

// Statements follow these two changes. So a print isn't sold while it has a buyer, and a sale isn't
// canceled twice, whether by one sheet or by an original and then its replacement.
pub spec fn sales_and_cancellations_alternate(was: Book, now: Book, change: Change) -> Bool {
  if change is :on_sheet(id, :sell(_, _) | :cancel_sale) {
    was.sheets.get(id) is some(before)
      and now.sheets.get(id) is some(after)
      and if change is :on_sheet(_, :cancel_sale) {
        before.buyer_id is not none and before.replaced_by is none and after.buyer_id is none
      } else {
        before.buyer_id is none and before.status is :live and after.buyer_id is not none
      }
  }
}

// ## Sold numbers (rule 4)

// A sheet that has been replaced isn't live, and a sold one only leaves its edition by destruction.
pub spec fn statuses_fit(pages: Book) -> Bool {
  every _, sheet in pages.sheets {
    if sheet.status is :live {
      sheet.replaced_by is none
    } else {
      sheet.status is :destroyed or not sheet.was_sold
    }
  }
}

spec fn is_destroyed(pages: Book, id: Int) -> Bool {
  pages.sheets.get(id) is some(sheet) and sheet.status is :destroyed
}

// `sold_numbers_wait_for_destruction` rests on the word "destroyed", so no other change may write
// it, on a new sheet or an old one, and only a restore may take it back.
pub spec fn destroyed_only_on_request(was: Book, now: Book, change: Change) -> Bool {
  every id: Int {
    if change == :on_sheet(id, :restore) {
      not is_destroyed(now, id)
    } else {
      is_destroyed(now, id) == (is_destroyed(was, id) or change == :on_sheet(id, :destroy))
    }
  }
}

spec fn is_live_with_number_of(pages: Book, id: Int, sold: Sheet) -> Bool {
  pages.sheets.get(id) is some(sheet) and sheet.status is :live and have_one_number(sheet, sold)
}

// However a sheet comes by a sold number, the original was destroyed in an earlier change.
pub spec fn sold_numbers_wait_for_destruction(was: Book, now: Book) -> Bool {
  every _, sold in was.sheets {
    every id, _ in now.sheets {
      if sold.was_sold
          and is_live_with_number_of(now, id, sold)
          and not is_live_with_number_of(was, id, sold) {
        sold.status is :destroyed
      }
    }
  }
}

spec fn awaits_replacement(sheet: Sheet) -> Bool {
  sheet.was_sold and sheet.status is :destroyed and sheet.replaced_by is none
}

// The sheet's number is within the limit, and no other sheet has it or is waiting for it.
spec fn has_room_for(pages: Book, id: Int, sheet: Sheet) -> Bool {
  pages.editions.get(sheet.edition_id) is some(edition)
    and sheet.number <= edition.limit
    and every other_id, other in pages.sheets {
      if other_id != id and have_one_number(other, sheet) {
        other.status is not :live and not awaits_replacement(other)
      }
    }
}

// Until it's replaced, a destroyed sheet's sold number stays within the limit, and is nobody
// else's.
pub spec fn sold_numbers_are_kept(pages: Book) -> Bool {
  every id, lost in pages.sheets {
    if awaits_replacement(lost) { has_room_for(pages, id, lost) }
  }
}

// ## Replacements (rule 4)

// Without this, a change could free a kept number by marking its sheet as replaced, or allow a
// second replacement by clearing the mark.
pub spec fn replaced_only_on_request(was: Book, now: Book, change: Change) -> Bool {
  every id, sheet in now.sheets {
    if change is :on_sheet(asked_id, :replace(new_id, _)) and asked_id == id {
      sheet.replaced_by == new_id
    } else {
      sheet.replaced_by == was.sheets.get(id)?.replaced_by
    }
  }
}

// A sheet is replaced only once, by a new, live sheet with its number and its buyer.
pub spec fn is_first_replacement(was: Book, now: Book, id: Int, new_id: Int) -> Bool {
  was.sheets.get(id) is some(original)
    and original.replaced_by is none
    and not was.sheets.has(new_id)
    and now.sheets.get(new_id) is some(new)
    and new.status is :live
    and have_one_number(new, original)
    and new.buyer_id == original.buyer_id
}

spec fn is_damaged_stock(sheet: Sheet) -> Bool {
  sheet.status is :live and sheet.is_damaged and not sheet.was_sold
}

pub spec fn is_owed_replacement(pages: Book, change: Change) -> Bool {
  change is :on_sheet(id, :replace(_, reworking))
    and pages.sheets.get(id) is some(lost)
    and (awaits_replacement(lost) or is_damaged_stock(lost))
    and reworking == lost.reworking
}

// ## Reworkings (rule 5)

// Each sheet has its edition's reworking, so all of an edition's sheets have the same one.
pub spec fn reworkings_stay_apart(pages: Book) -> Bool {
  every _, sheet in pages.sheets {
    pages.editions.get(sheet.edition_id) is some(edition) and sheet.reworking == edition.reworking
  }
}

// Without this, a move could keep `reworkings_stay_apart` by rewriting which reworking a sheet
// came from.
pub spec fn sheets_keep_their_reworking(was: Book, now: Book) -> Bool {
  every id, sheet in was.sheets {
    now.sheets.get(id) is some(kept) and kept.reworking == sheet.reworking
  }
}

// Without this, a new sheet could keep `reworkings_stay_apart` by taking its edition's reworking,
// in place of the one that was given.
pub spec fn new_sheets_have_given_reworking(was: Book, now: Book, change: Change) -> Bool {
  every id, sheet in now.sheets {
    was.sheets.has(id) or match change {
      :add_sheet(new_id, _, reworking) | :on_sheet(_, :replace(new_id, reworking)) =>
        id == new_id and sheet.reworking == reworking
      else => false
    }
  }
}

// ## Restores (rule 6)

// A sheet that has left its edition comes back only by a request to restore it.
pub spec fn restored_only_on_request(was: Book, now: Book, change: Change) -> Bool {
  every id, ended in was.sheets {
    if ended.status is not :live and change != :on_sheet(id, :restore) {
      now.sheets.get(id) is some(kept) and kept.status is not :live
    }
  }
}

pub spec fn merging_is_final(was: Book, now: Book) -> Bool {
  every id, sheet in was.sheets {
    if sheet.status is :merged { now.sheets.get(id) is some(kept) and kept.status is :merged }
  }
}

pub spec fn may_restore(pages: Book, id: Int) -> Bool {
  pages.sheets.get(id) is some(ended)
    and ended.status is :destroyed | :withdrawn
    and ended.replaced_by is none
    and has_room_for(pages, id, ended)
}

// This is what a buyer cares about: until their lost print is replaced, it can always come back.
pub spec fn is_restore_of_lost_print(pages: Book, change: Change) -> Bool {
  change is :on_sheet(id, :restore)
    and pages.sheets.get(id) is some(lost)
    and awaits_replacement(lost)
}

pub spec fn only_status_is_restored(was: Book, now: Book, id: Int) -> Bool {
  identical(now.editions, was.editions)
    and was.sheets.get(id) is some(ended)
    and now.sheets.get(id) == Sheet { ..ended, status: :live }
    and every other: Int {
      other == id or now.sheets.get(other) == was.sheets.get(other)
    }
}

// ## Swaps (rule 7)

pub spec fn may_swap(pages: Book, a_id: Int, b_id: Int) -> Bool {
  a_id != b_id
    and pages.sheets.get(a_id) is some(a)
    and pages.sheets.get(b_id) is some(b)
    and a.status is :live
    and b.status is :live
    and not (a.was_sold or b.was_sold)
    and a.edition_id == b.edition_id
}

pub spec fn only_numbers_are_swapped(was: Book, now: Book, a_id: Int, b_id: Int) -> Bool {
  identical(now.editions, was.editions)
    and was.sheets.get(a_id) is some(a)
    and was.sheets.get(b_id) is some(b)
    and now.sheets.get(a_id) == Sheet { ..a, number: b.number }
    and now.sheets.get(b_id) == Sheet { ..b, number: a.number }
    and every id: Int {
      id == a_id or id == b_id or now.sheets.get(id) == was.sheets.get(id)
    }
}

spec fn has_number_of(pages: Book, id: Int, sold: Sheet) -> Bool {
  pages.sheets.get(id) is some(sheet) and have_one_number(sheet, sold)
}

// This is what a buyer cares about: until their sheet is replaced, no sheet gains or loses its
// number.
pub spec fn sold_numbers_stay_put(was: Book, now: Book) -> Bool {
  every _, sold in was.sheets {
    every id, _ in now.sheets {
      if sold.was_sold and sold.replaced_by is none {
        has_number_of(now, id, sold) == has_number_of(was, id, sold)
      }
    }
  }
}

// ## Which gallery holds a sheet (rules 8 and 9)

spec fn holder(pages: Book, id: Int) -> Int? { pages.sheets.get(id)?.gallery_id }

// A gallery's rights all rest on holding a sheet, and it answers to the etcher for each that it
// holds. So this says who holds every sheet after any change. A merge passes the duplicate's
// gallery on to the sheet that's kept, and can't take that sheet from another gallery.
pub spec fn held_only_on_request(was: Book, now: Book, change: Change) -> Bool {
  every id: Int {
    match change {
      :on_sheet(asked_id, :consign(gallery_id)) if asked_id == id => holder(now, id) == gallery_id
      :on_sheet(duplicate_id, :merge(kept_id))
          if kept_id == id and holder(was, duplicate_id) is not none => {
        duplicate_id != id
          and holder(now, id) == holder(was, duplicate_id)
          and (holder(was, id) is none or holder(was, id) == holder(now, id))
      }
      :on_sheet(asked_id, :return_to_studio | :sell(_, _) | :destroy | :merge(_))
        if asked_id == id => holder(now, id) is none
      else => holder(now, id) == holder(was, id)
    }
  }
}

// A gallery changes only what it holds, so it can't record a print on a buyer's wall as destroyed.
pub spec fn no_gallery_holds_an_owned_sheet(pages: Book) -> Bool {
  every _, sheet in pages.sheets { sheet.buyer_id is none or sheet.gallery_id is none }
}

// ## What a gallery may change (rule 9)

pub spec fn only_held_sheets_change(was: Book, now: Book, gallery_id: Int) -> Bool {
  identical(now.editions, was.editions) and every id: Int {
    now.sheets.get(id) == was.sheets.get(id)
      or (was.sheets.get(id) is some(sheet) and sheet.gallery_id == gallery_id)
  }
}

// A gallery can only return, sell or destroy a sheet, or record its condition. Each of those
// changes just the fields that are named here, of just the sheet that was asked for.
pub spec fn is_gallery_update(was: Book, now: Book, change: Change) -> Bool {
  change is :on_sheet(id, action)
    and every other: Int {
      other == id or now.sheets.get(other) == was.sheets.get(other)
    }
    and was.sheets.get(id) is some(held)
    and now.sheets.get(id) is some(sheet)
    and match action {
      :return_to_studio => sheet == Sheet { ..held, gallery_id: none }
      :sell(buyer_id, _) => sheet == Sheet { ..held, gallery_id: none, buyer_id, was_sold: true }
      :destroy => sheet == Sheet { ..held, gallery_id: none, status: :destroyed }
      :set_damaged(is_damaged) => sheet == Sheet { ..held, is_damaged }
      else => false
    }
}

pub spec fn is_update_of_live_stock(pages: Book, gallery_id: Int, change: Change) -> Bool {
  change is :on_sheet(id, :return_to_studio | :sell(_, _) | :destroy | :set_damaged(_))
    and pages.sheets.get(id) is some(sheet)
    and sheet.status is :live
    and sheet.gallery_id == gallery_id
}

// ## History (rule 12), which `register.record` claims

// A sheet that has no entry is as it was, and one that has goes from how it was to how it now is.
// So each of a sheet's entries starts where the last ended, and the latest matches the sheet.
pub spec fn entries_miss_nothing(was: Book, now: Book, altered: Map<Int, Alteration>) -> Bool {
  every id: Int {
    if altered.get(id) is some(entry) {
      entry.before == was.sheets.get(id)
        and entry.after == now.sheets.get(id)
        and entry.before != entry.after
    } else {
      now.sheets.get(id) == was.sheets.get(id)
    }
  }
}
