// One plate's pages of the book, and the changes that can be made to them. Nothing here reads or
// writes the database: register.stet loads a Book, applies a Change to it and saves it.
import json { Json }
import sql { Row }
import ./money { Price }
import ./promises
import ./refusals { Refusal }

// A change loads all of its plate's editions and sheets, so these quotas keep it quick. They don't
// stop a replacement, since a buyer may have destroyed their print to get it.
pub const max_editions = 1000
pub const max_sheets = 10_000

// A sheet's number or an edition's limit: the 7 or the 20 of "7/20".
pub type Number = Int where 1 <= it <= max_sheets

pub data Edition { name: Text, reworking: Int, limit: Number }
pub Edition is Row { limit as "size_limit" }

// Only a live sheet counts as one of its edition. A withdrawn one may still exist, but can't be
// sold. A merged one never existed, and was a duplicate record of another sheet.
pub type Status = live | withdrawn | destroyed | merged
pub Status is Json
pub Status is Row

pub data Sheet {
  edition_id: Int,
  number: Number,
  reworking: Int,  // the one that it was pulled from
  status: Status = :live,
  is_damaged: Bool = false,
  gallery_id: Int? = none,  // the gallery that holds it
  buyer_id: Int? = none,
  was_sold: Bool = false,  // This stays true if the sale is canceled.
  replaced_by: Int? = none,
  merged_into: Int? = none,
}

pub Sheet is Row

pub data Place is Json { edition_id: Int, number: Number }

fn Sheet.place(self) -> Place { Place { edition_id: @edition_id, number: @number } }

// A sold sheet holds its number even once it's destroyed, so that its buyer can have a replacement.
fn Sheet.holds_number(self) -> Bool { @status is :live or (@was_sold and @replaced_by is none) }

pub data Book { editions: Map<Int, Edition> = Map(), sheets: Map<Int, Sheet> = Map() }

pub type Actor = etcher | gallery(Int)

pub fn Actor.gallery_id(self) -> Int? {
  if self is :gallery(id) { id } else { none }
}

pub type Change =
  | open_edition(id: Int, edition: Edition)
  | amend_edition(id: Int, name: Text?, limit: Number?, is_confirmed: Bool)
  | add_sheet(id: Int, place: Place, reworking: Int)
  | on_sheet(id: Int, action: Action)

pub type Action =
  | consign(gallery_id: Int)
  | return_to_studio
  | sell(buyer_id: Int, price: Price?)
  | cancel_sale
  | set_damaged(Bool)
  | withdraw
  | destroy
  | restore
  | replace(new_id: Int, reworking: Int)
  | renumber(Number)
  | swap(other_id: Int)
  | move(Place)
  | merge(kept_id: Int)

fn Action.is_open_to_galleries(self) -> Bool {
  self is :return_to_studio | :sell(_, _) | :set_damaged(_) | :destroy
}

// Every change to an edition or a sheet is made here, so these claims cover all routes. If it
// fails, the Book is thrown away. The headings cite the rules of NOTES.md.
pub fn Book.apply(edit self, actor: Actor, change: Change) {
  // ## A sound book

  // Five of this claim's seven parts are claimed again under their subjects, where each holds even
  // in a book that breaks the others. The two that aren't are `sold_numbers_are_kept` (rule 4) and
  // `no_gallery_holds_an_owned_sheet` (rule 9).
  claim if succeeds and promises.is_sound(old self) { promises.is_sound(self) }

  // ## Live numbers (rules 1 and 2)

  claim if succeeds and promises.live_numbers_differ(old self) {
    promises.live_numbers_differ(self)
  }

  claim if succeeds and promises.live_numbers_fit_limits(old self) {
    promises.live_numbers_fit_limits(self)
  }

  // ## Promised limits (rule 3)

  claim if succeeds { promises.promised_limits_never_rise(old self, self) }
  claim if succeeds {
    promises.promised_limits_change_only_if_confirmed(old self, self, change)
  }

  claim if succeeds {
    promises.editions_amended_only_on_request(old self, self, change)
  }

  // ## Sales (which rules 3, 4, 7 and 13 rest on)

  claim if succeeds and promises.owned_sheets_are_sold(old self) {
    promises.owned_sheets_are_sold(self)
  }

  claim if succeeds { promises.sales_are_remembered(old self, self) }
  claim if succeeds { promises.sold_only_on_request(old self, self, change) }
  claim if succeeds { promises.buyers_keep_their_sheets(old self, self, change) }
  claim if succeeds {
    promises.sales_and_cancellations_alternate(old self, self, change)
  }

  // ## Sold numbers (rule 4)

  claim if succeeds and promises.statuses_fit(old self) { promises.statuses_fit(self) }
  claim if succeeds { promises.destroyed_only_on_request(old self, self, change) }

  // A swap passes on numbers that are in use, so it relies on each having had one live sheet.
  claim if succeeds and promises.statuses_fit(old self) {
    if change is not :on_sheet(_, :swap(_)) or promises.live_numbers_differ(old self) {
      promises.sold_numbers_wait_for_destruction(old self, self)
    }
  }

  // ## Replacements (rule 4)

  claim if succeeds { promises.replaced_only_on_request(old self, self, change) }
  claim if succeeds and change is :on_sheet(id, :replace(new_id, _)) {
    promises.is_first_replacement(old self, self, id, new_id)
  }

  // Nothing that was done in the meantime can stop a replacement.
  claim if promises.is_sound(old self) and promises.is_owed_replacement(old self, change) {
    succeeds == (actor is :etcher)
  }

  // ## Reworkings (rule 5)

  claim if succeeds and promises.reworkings_stay_apart(old self) {
    promises.reworkings_stay_apart(self)
  }

  claim if succeeds { promises.sheets_keep_their_reworking(old self, self) }
  claim if succeeds {
    promises.new_sheets_have_given_reworking(old self, self, change)
  }

  // ## Restores (rule 6)

  claim if succeeds { promises.restored_only_on_request(old self, self, change) }
  claim if succeeds { promises.merging_is_final(old self, self) }
  claim if change is :on_sheet(id, :restore) and promises.is_sound(old self) {
    succeeds == (actor is :etcher and promises.may_restore(old self, id))
  }

  claim if promises.is_sound(old self) and promises.is_restore_of_lost_print(old self, change) {
    succeeds == (actor is :etcher)
  }

  claim if change is :on_sheet(id, :restore) {
    if succeeds {
      promises.only_status_is_restored(old self, self, id)
    } else {
      identical(self, old self)
    }
  }

  // ## Swaps (rule 7)

  claim if change is :on_sheet(id, :swap(other_id)) {
    succeeds == (actor is :etcher and promises.may_swap(old self, id, other_id))
  }

  claim if change is :on_sheet(id, :swap(other_id)) {
    if succeeds {
      promises.only_numbers_are_swapped(old self, self, id, other_id)
    } else {
      identical(self, old self)
    }
  }

  claim if change is :on_sheet(_, :swap(_)) and promises.is_sound(old self) {
    promises.sold_numbers_stay_put(old self, self)
  }

  // ## Which gallery holds a sheet (rules 8 and 9)

  claim if succeeds { promises.held_only_on_request(old self, self, change) }

  // ## What a gallery may change (rule 9)

  claim if succeeds and actor is :gallery(gallery_id) {
    promises.only_held_sheets_change(old self, self, gallery_id)
      and promises.is_gallery_update(old self, self, change)
  }

  claim if actor is :gallery(gallery_id) and promises.is_sound(old self) {
    if promises.is_update_of_live_stock(old self, gallery_id, change) { succeeds }
  }

  if actor is :gallery(gallery_id) { @check_gallery(gallery_id, change) }
  match change {
    :open_edition(id, edition) => @open_edition(id, edition)
    :amend_edition(id, name, limit, is_confirmed) => @amend_edition(id, name, limit, is_confirmed)
    :add_sheet(id, place, reworking) => @add_sheet(id, place, reworking)
    :on_sheet(id, action) => @act_on_sheet(id, action)
  }
}

// The routes check this too, but before they have the plate's lock, so the sheet may have left.
fn Book.check_gallery(self, gallery_id: Int, change: Change) {
  :on_sheet(id, action) = change else fail Refusal.etcher_only
  if not action.is_open_to_galleries() { fail Refusal.etcher_only }
  if @sheet(id).gallery_id != gallery_id { fail Refusal.no_such_sheet }
}

// ## Editions

fn Book.open_edition(edit self, id: Int, edition: Edition) {
  require not @editions.has(id)

  if @editions.size >= max_editions { fail Refusal.plate_is_full }
  @editions[id] = edition
}

fn Book.has_sold_from(self, edition_id: Int) -> Bool {
  @sheets.any((_, sheet) => sheet.edition_id == edition_id and sheet.was_sold)
}

fn Book.amend_edition(edit self, id: Int, name: Text?, limit: Number?, is_confirmed: Bool) {
  var edition = @editions.get(id) else fail Refusal.no_such_edition
  if name is some(new_name) { edition.name = new_name }
  if limit is some(new_limit) {
    if new_limit > edition.limit and @has_sold_from(id) { fail Refusal.limit_is_promised }
    if @sheets.any(
      (_, sheet) => sheet.edition_id == id and sheet.holds_number() and sheet.number > new_limit
    ) {
      fail Refusal.limit_too_low
    }

    if new_limit < edition.limit and @has_sold_from(id) and not is_confirmed {
      fail Refusal.needs_confirming
    }

    edition.limit = new_limit
  }

  @editions[id] = edition
}

// ## Sheets

fn Book.sheet(self, id: Int) -> Sheet { @sheets.get(id) else fail Refusal.no_such_sheet }

fn Sheet.check_live(self) {
  if @status is not :live { fail Refusal.not_live }
}

fn Sheet.check_may_give_up_number(self) {
  @check_live()
  if @was_sold { fail Refusal.number_is_sold }
}

// Refuses unless the sheet with this id, pulled from this reworking, may take this place.
fn Book.check_place(self, id: Int, reworking: Int, place: Place) {
  edition = @editions.get(place.edition_id) else fail Refusal.no_such_edition
  if reworking != edition.reworking { fail Refusal.other_reworking }
  if place.number > edition.limit { fail Refusal.over_limit }
  if @sheets.any(
    (other_id, other) => other_id != id and other.place() == place and other.holds_number()
  ) {
    fail Refusal.number_taken
  }
}

fn Book.add_sheet(edit self, id: Int, place: Place, reworking: Int) {
  @check_place(id, reworking, place)
  if @sheets.size >= max_sheets { fail Refusal.plate_is_full }
  @enter(id, Sheet { edition_id: place.edition_id, number: place.number, reworking })
}

fn Book.enter(edit self, id: Int, sheet: Sheet) {
  require not @sheets.has(id)

  @sheets[id] = sheet
}

fn Book.act_on_sheet(edit self, id: Int, action: Action) {
  sheet = @sheet(id)
  match action {
    :consign(gallery_id) => @sheets[id] = sheet.consigned_to(gallery_id)
    :return_to_studio => @sheets[id] = sheet.returned_to_studio()
    :sell(buyer_id, _) => @sheets[id] = sheet.sold_to(buyer_id)
    :cancel_sale => @sheets[id] = sheet.taken_back()
    :set_damaged(is_damaged) => @sheets[id] = sheet.with_damage(is_damaged)
    :withdraw => @sheets[id] = sheet.withdrawn()
    :destroy => @sheets[id] = sheet.destroyed()
    :restore => @restore_sheet(id)
    :replace(new_id, reworking) => @replace_sheet(id, new_id, reworking)
    :renumber(number) => @move_sheet(id, Place { edition_id: sheet.edition_id, number })
    :swap(other_id) => @swap_numbers(id, other_id)
    :move(place) => @move_sheet(id, place)
    :merge(kept_id) => @merge_duplicate(id, kept_id)
  }
}

// ## Galleries and sales

fn Sheet.check_for_sale(self) {
  @check_live()
  if @buyer_id is not none { fail Refusal.already_sold }
}

fn Sheet.consigned_to(self, gallery_id: Int) -> Sheet {
  @check_for_sale()
  Sheet { ..self, gallery_id }
}

fn Sheet.returned_to_studio(self) -> Sheet {
  if @gallery_id is none { fail Refusal.not_consigned }
  Sheet { ..self, gallery_id: none }
}

fn Sheet.sold_to(self, buyer_id: Int) -> Sheet {
  @check_for_sale()
  Sheet { ..self, gallery_id: none, buyer_id, was_sold: true }
}

fn Sheet.taken_back(self) -> Sheet {
  if @buyer_id is none { fail Refusal.not_sold }
  if @replaced_by is not none { fail Refusal.already_replaced }
  Sheet { ..self, buyer_id: none }
}

// ## Damage

fn Sheet.with_damage(self, is_damaged: Bool) -> Sheet {
  @check_live()
  Sheet { ..self, is_damaged }
}

fn Sheet.withdrawn(self) -> Sheet {
  @check_may_give_up_number()
  Sheet { ..self, status: :withdrawn }
}

fn Sheet.destroyed(self) -> Sheet {
  if @status is not :withdrawn { @check_live() }
  Sheet { ..self, status: :destroyed, gallery_id: none }
}

// A sheet that has been replaced stays out even if its number is free. It has had its one
// replacement, so whoever owned it next couldn't have theirs.
fn Book.restore_sheet(edit self, id: Int) {
  sheet = @sheet(id)
  if sheet.status is :live { fail Refusal.already_live }
  if sheet.status is :merged { fail Refusal.was_merged }
  if sheet.replaced_by is not none { fail Refusal.already_replaced }
  @check_place(id, sheet.reworking, sheet.place())
  @sheets[id] = Sheet { ..sheet, status: :live }
}

// The new sheet takes the original's number, and its buyer if it has one.
fn Book.replace_sheet(edit self, id: Int, new_id: Int, reworking: Int) {
  var original = @sheet(id)
  if original.replaced_by is not none { fail Refusal.already_replaced }
  if original.status is not :destroyed {
    original.check_live()
    if original.was_sold { fail Refusal.not_destroyed }
    if not original.is_damaged { fail Refusal.not_damaged }
    original.status = :withdrawn
  }

  @check_place(id, reworking, original.place())
  @enter(new_id, Sheet {
    edition_id: original.edition_id,
    number: original.number,
    reworking,
    buyer_id: original.buyer_id,
    was_sold: original.buyer_id is not none,
  })

  @sheets[id] = Sheet { ..original, replaced_by: new_id }
}

// ## Corrections

fn Book.move_sheet(edit self, id: Int, place: Place) {
  sheet = @sheet(id)
  sheet.check_may_give_up_number()
  @check_place(id, sheet.reworking, place)
  @sheets[id] = Sheet { ..sheet, edition_id: place.edition_id, number: place.number }
}

fn Book.swap_numbers(edit self, id: Int, other_id: Int) {
  (sheet, other) = (@sheet(id), @sheet(other_id))
  if id == other_id { fail Refusal.same_sheet }
  sheet.check_may_give_up_number()
  other.check_may_give_up_number()
  if sheet.edition_id != other.edition_id { fail Refusal.editions_differ }

  @sheets[id] = Sheet { ..sheet, number: other.number }
  @sheets[other_id] = Sheet { ..other, number: sheet.number }
}

// The sheet that's kept takes on the duplicate's damage and its gallery.
fn Book.merge_duplicate(edit self, duplicate_id: Int, kept_id: Int) {
  if duplicate_id == kept_id { fail Refusal.same_sheet }
  duplicate = @sheet(duplicate_id)
  var kept = @sheet(kept_id)
  duplicate.check_may_give_up_number()
  kept.check_live()
  if duplicate.reworking != kept.reworking { fail Refusal.other_reworking }

  if duplicate.gallery_id is some(holder) {
    if kept.buyer_id is not none { fail Refusal.still_consigned }
    if kept.gallery_id is some(other) and other != holder { fail Refusal.galleries_differ }
    kept.gallery_id = holder
  }

  if duplicate.is_damaged { kept.is_damaged = true }
  @sheets[kept_id] = kept
  @sheets[duplicate_id] = Sheet {
    ..duplicate,
    status: :merged,
    gallery_id: none,
    merged_into: kept_id,
  }
}
