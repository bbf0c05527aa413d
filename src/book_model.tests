// A model of one plate's pages, written from SPEC.md and NOTES.md. It makes each change blindly,
// and keeps it if the rules still hold.
import ./book { Action, Actor, Change, Place, Sheet }
import ./money { Price }

pub type Small = Int where 1 <= it <= 3
pub type Pick = Int where 0 <= it <= 11
pub type Reworking = Int where 0 <= it <= 1

pub type Step =
  | add(edition: Small, number: Small)
  | add_from(reworking: Reworking, edition: Small, number: Small)
  | set_limit(edition: Small, limit: Small, is_confirmed: Bool)
  | consign(sheet: Pick, gallery: Small)
  | return_to_studio(sheet: Pick)
  | sell(sheet: Pick, buyer: Small, price: Price?)
  | cancel_sale(sheet: Pick)
  | damage(sheet: Pick)
  | repair(sheet: Pick)
  | withdraw(sheet: Pick)
  | destroy(sheet: Pick)
  | restore(sheet: Pick)
  | replace(sheet: Pick, reworking: Reworking)
  | renumber(sheet: Pick, number: Small)
  | swap(sheet: Pick, other: Pick)
  | move(sheet: Pick, edition: Small, number: Small)
  | merge(sheet: Pick, into: Pick)

// Editions 1 and 2 are of the plate as it was first etched.
pub fn reworking_of(edition: Int) -> Int {
  if edition == 3 { 1 } else { 0 }
}

// A sheet's id is its position.
pub data Model { limits: Map<Int, Int>, sheets: List<Sheet> = [] }

pub fn Model.new() -> Model { Model { limits: Map.of_pairs([(1, 2), (2, 2), (3, 2)]) } }

// Most steps need a sheet to pick.
pub fn after_first_sheet(steps: [Step]) -> List<Step> {
  var all_steps: List<Step> = [:add(1, 1)]
  all_steps.extend(steps)
  all_steps
}

pub fn Model.change_for(self, step: Step) -> Change {
  count = @sheets.size
  match step {
    :add(edition_id, number) =>
      :add_sheet(count, Place { edition_id, number }, reworking_of(edition_id))
    :add_from(reworking, edition_id, number) =>
      :add_sheet(count, Place { edition_id, number }, reworking)
    :set_limit(edition, limit, is_confirmed) => :amend_edition(edition, none, limit, is_confirmed)
    :consign(at, gallery) => :on_sheet(at % count, :consign(gallery))
    :return_to_studio(at) => :on_sheet(at % count, :return_to_studio)
    :sell(at, buyer, price) => :on_sheet(at % count, :sell(buyer, price))
    :cancel_sale(at) => :on_sheet(at % count, :cancel_sale)
    :damage(at) => :on_sheet(at % count, :set_damaged(true))
    :repair(at) => :on_sheet(at % count, :set_damaged(false))
    :withdraw(at) => :on_sheet(at % count, :withdraw)
    :destroy(at) => :on_sheet(at % count, :destroy)
    :restore(at) => :on_sheet(at % count, :restore)
    :replace(at, reworking) => :on_sheet(at % count, :replace(count, reworking))
    :renumber(at, number) => :on_sheet(at % count, :renumber(number))
    :swap(at, other) => :on_sheet(at % count, :swap(other % count))
    :move(at, edition_id, number) => :on_sheet(at % count, :move(Place { edition_id, number }))
    :merge(at, into) => :on_sheet(at % count, :merge(into % count))
  }
}

// Returns the model as the change leaves it, or none if it should be refused.
pub fn Model.changed(self, actor: Actor, change: Change) -> Model? {
  var next = copy self
  is_fair = @permits(actor, change) and next.make(change) and next.keeps_rules_since(self)
  if is_fair { next } else { none }
}

pub fn Model.permits(self, actor: Actor, change: Change) -> Bool {
  :gallery(gallery) = actor else return true
  is_for_galleries(change) and change is :on_sheet(id, _) and @sheets[id].gallery_id == gallery
}

// A replaced sheet keeps its buyer for good, so it's the last replacement that says whether they
// still have the print.
pub fn Model.shows_buyer(self, buyer: Int, sheet: Sheet) -> Bool {
  var last = sheet
  while last.replaced_by is some(next) { last = @sheets[next] }
  sheet.buyer_id == buyer and last.buyer_id == buyer
}

pub fn is_for_galleries(change: Change) -> Bool {
  change is :on_sheet(_, :return_to_studio | :sell(_, _) | :set_damaged(_) | :destroy)
}

// Returns whether the change makes sense, with no thought for whether the numbers fit.
fn Model.make(edit self, change: Change) -> Bool {
  match change {
    :add_sheet(_, Place { edition_id, number }, reworking) =>
      @sheets.push(Sheet { edition_id, number, reworking })
    :amend_edition(id, _, some(limit), is_confirmed) => {
      has_had_sale = @sheets.any(sheet => sheet.edition_id == id and sheet.was_sold)
      if has_had_sale and limit < @limits[id] and not is_confirmed { return false }
      @limits[id] = limit
    }
    :on_sheet(id, action) => return @act(id, action)
    else => panic("no step makes this change")
  }

  true
}

fn Model.act(edit self, id: Int, action: Action) -> Bool {
  was = @sheets[id]
  is_live = was.status is :live
  match action {
    :consign(gallery) => {
      @sheets[id].gallery_id = gallery
      is_live and was.buyer_id is none
    }
    :return_to_studio => {
      @sheets[id].gallery_id = none
      was.gallery_id is not none
    }
    :sell(buyer_id, _) => {
      @sheets[id] = Sheet { ..was, buyer_id, was_sold: true, gallery_id: none }
      is_live and was.buyer_id is none
    }
    :cancel_sale => {
      @sheets[id].buyer_id = none
      was.buyer_id is not none and was.replaced_by is none
    }
    :set_damaged(is_damaged) => {
      @sheets[id].is_damaged = is_damaged
      is_live
    }
    :withdraw => {
      @sheets[id].status = :withdrawn
      is_live
    }
    :destroy => {
      @sheets[id] = Sheet { ..was, status: :destroyed, gallery_id: none }
      is_live or was.status is :withdrawn
    }
    :restore => {
      @sheets[id].status = :live
      was.status is :destroyed | :withdrawn and was.replaced_by is none
    }
    :replace(new_id, reworking) => {
      @sheets[id].replaced_by = new_id
      if is_live { @sheets[id].status = :withdrawn }
      blank = Sheet { edition_id: was.edition_id, number: was.number, reworking }
      @sheets.push(Sheet { ..blank, buyer_id: was.buyer_id, was_sold: was.buyer_id is not none })
      was.replaced_by is none and (was.status is :destroyed or (is_live and was.is_damaged))
    }
    :renumber(number) => {
      @sheets[id].number = number
      is_live and not was.was_sold
    }
    :swap(other_id) => {
      other = @sheets[other_id]
      @sheets[id].number = other.number
      @sheets[other_id].number = was.number
      id != other_id
        and was.edition_id == other.edition_id
        and [was, other].all(sheet => sheet.status is :live and not sheet.was_sold)
    }
    :move(Place { edition_id, number }) => {
      @sheets[id] = Sheet { ..was, edition_id, number }
      is_live and not was.was_sold
    }
    :merge(kept_id) => {
      kept = @sheets[kept_id]
      @sheets[kept_id].is_damaged = kept.is_damaged or was.is_damaged
      @sheets[kept_id].gallery_id = kept.gallery_id else was.gallery_id
      @sheets[id] = Sheet { ..was, status: :merged, merged_into: kept_id, gallery_id: none }
      in_two_places = was.gallery_id is some(a) and kept.gallery_id is some(b) and a != b
      id != kept_id
        and is_live
        and kept.status is :live
        and was.reworking == kept.reworking
        and not in_two_places
    }
  }
}

fn Model.keeps_rules_since(self, before: Model) -> Bool {
  // A sold number is spoken for until its sheet has been replaced.
  numbered =
    @sheets.filter(sheet => sheet.status is :live or (sheet.was_sold and sheet.replaced_by is none))
  sold = @sheets.filter(sheet => sheet.was_sold)

  Set.of(numbered.map(sheet => (sheet.edition_id, sheet.number))).size == numbered.size
    and numbered.all(sheet => sheet.number <= @limits[sheet.edition_id])
    and sold.all(sheet => @limits[sheet.edition_id] <= before.limits[sheet.edition_id])
    and sold.all(sheet => sheet.status is :live | :destroyed)
    and @sheets.all(sheet => sheet.gallery_id is none or sheet.buyer_id is none)
    and @sheets.all(sheet => sheet.reworking == reworking_of(sheet.edition_id))
}
