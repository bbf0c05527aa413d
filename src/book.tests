// Compares the Book with a model that's written from SPEC.md and NOTES.md. The model makes each
// change blindly, and keeps it if the rules still hold. The claims say that bad changes are
// refused, and this shows that fair ones aren't.

type Small = Int where 1 <= it <= 3
type Pick = Int where 0 <= it <= 11
type Reworking = Int where 0 <= it <= 1

type Step =
  | add(edition: Small, number: Small)
  | add_from(reworking: Reworking, edition: Small, number: Small)
  | set_limit(edition: Small, limit: Small)
  | consign(sheet: Pick, gallery: Small)
  | return_to_studio(sheet: Pick)
  | sell(sheet: Pick, buyer: Small)
  | cancel_sale(sheet: Pick)
  | damage(sheet: Pick)
  | repair(sheet: Pick)
  | withdraw(sheet: Pick)
  | destroy(sheet: Pick)
  | replace(sheet: Pick, reworking: Reworking)
  | renumber(sheet: Pick, number: Small)
  | move(sheet: Pick, edition: Small, number: Small)
  | merge(sheet: Pick, into: Pick)

// Editions 1 and 2 are of the plate as it was first etched.
fn reworking_of(edition: Int) -> Int {
  if edition == 3 { 1 } else { 0 }
}

// A sheet's id is its position.
type Model { limits: Map<Int, Int>, sheets: List<Sheet> = [] }

fn Model.change_for(self, step: Step) -> Change {
  count = @sheets.size
  match step {
    :add(edition_id, number) =>
      :add_sheet(count, Place { edition_id, number }, reworking_of(edition_id))
    :add_from(reworking, edition_id, number) =>
      :add_sheet(count, Place { edition_id, number }, reworking)
    :set_limit(edition, limit) => :amend_edition(edition, none, limit)
    :consign(at, gallery) => :on_sheet(at % count, :consign(gallery))
    :return_to_studio(at) => :on_sheet(at % count, :return_to_studio)
    :sell(at, buyer) => :on_sheet(at % count, :sell(buyer))
    :cancel_sale(at) => :on_sheet(at % count, :cancel_sale)
    :damage(at) => :on_sheet(at % count, :set_damaged(true))
    :repair(at) => :on_sheet(at % count, :set_damaged(false))
    :withdraw(at) => :on_sheet(at % count, :withdraw)
    :destroy(at) => :on_sheet(at % count, :destroy)
    :replace(at, reworking) => :on_sheet(at % count, :replace(count, reworking))
    :renumber(at, number) => :on_sheet(at % count, :renumber(number))
    :move(at, edition_id, number) => :on_sheet(at % count, :move(Place { edition_id, number }))
    :merge(at, into) => :on_sheet(at % count, :merge(into % count))
  }
}

// Returns the model as the change leaves it, or none if it should be refused.
fn Model.changed(self, actor: Actor, change: Change) -> Model? {
  var next = copy self
  is_fair = @permits(actor, change) and next.make(change) and next.keeps_rules_since(self)
  if is_fair { next } else { none }
}

fn Model.permits(self, actor: Actor, change: Change) -> Bool {
  :gallery(gallery) = actor else return true
  change is :on_sheet(id, :return_to_studio | :sell(_) | :set_damaged(_) | :destroy)
    and @sheets[id].gallery_id == gallery
}

// Returns whether the change makes sense, with no thought for numbers or limits.
fn Model.make(edit self, change: Change) -> Bool {
  match change {
    :add_sheet(_, Place { edition_id, number }, reworking) =>
      @sheets.push(Sheet { edition_id, number, reworking })
    :amend_edition(id, _, some(limit)) => @limits[id] = limit
    :on_sheet(id, action) => return @act(id, action)
    else => panic("no step makes this change")
  }

  true
}

fn Model.act(edit self, id: Int, action: Action) -> Bool {
  was = @sheets[id]
  is_live = was.status is :live
  match action {
    :consign(gallery) => {
      @sheets[id].gallery_id = gallery
      is_live and was.buyer_id is none
    }
    :return_to_studio => {
      @sheets[id].gallery_id = none
      was.gallery_id is not none
    }
    :sell(buyer_id) => {
      @sheets[id] = Sheet { ..was, buyer_id, was_sold: true, gallery_id: none }
      is_live and was.buyer_id is none
    }
    :cancel_sale => {
      @sheets[id].buyer_id = none
      was.buyer_id is not none and was.replaced_by is none
    }
    :set_damaged(is_damaged) => {
      @sheets[id].is_damaged = is_damaged
      is_live
    }
    :withdraw => {
      @sheets[id].status = :withdrawn
      is_live
    }
    :destroy => {
      @sheets[id] = Sheet { ..was, status: :destroyed, gallery_id: none }
      is_live or was.status is :withdrawn
    }
    :replace(new_id, reworking) => {
      @sheets[id].replaced_by = new_id
      if is_live { @sheets[id].status = :withdrawn }
      blank = Sheet { edition_id: was.edition_id, number: was.number, reworking }
      @sheets.push(Sheet { ..blank, buyer_id: was.buyer_id, was_sold: was.buyer_id is not none })
      was.replaced_by is none and (was.status is :destroyed or (is_live and was.is_damaged))
    }
    :renumber(number) => {
      @sheets[id].number = number
      is_live and not was.was_sold
    }
    :move(Place { edition_id, number }) => {
      @sheets[id] = Sheet { ..was, edition_id, number }
      is_live and not was.was_sold
    }
    :merge(kept_id) => {
      kept = @sheets[kept_id]
      @sheets[kept_id].is_damaged = kept.is_damaged or was.is_damaged
      if kept.buyer_id is none {
        @sheets[kept_id].gallery_id = kept.gallery_id else was.gallery_id
      }

      @sheets[id] = Sheet { ..was, status: :merged, merged_into: kept_id, gallery_id: none }
      in_two_places = was.gallery_id is some(a) and kept.gallery_id is some(b) and a != b
      id != kept_id
        and is_live
        and kept.status is :live
        and was.reworking == kept.reworking
        and not in_two_places
    }
  }
}

fn Model.keeps_rules_since(self, before: Model) -> Bool {
  // A sold number is spoken for until its sheet has been replaced.
  numbered =
    @sheets.filter(sheet => sheet.status is :live or (sheet.was_sold and sheet.replaced_by is none))
  sold = @sheets.filter(sheet => sheet.was_sold)

  Set.of(numbered.map(sheet => (sheet.edition_id, sheet.number))).size == numbered.size
    and numbered.all(sheet => sheet.number <= @limits[sheet.edition_id])
    and sold.all(sheet => @limits[sheet.edition_id] <= before.limits[sheet.edition_id])
    and sold.all(sheet => sheet.status is :live | :destroyed)
    and @sheets.all(sheet => sheet.reworking == reworking_of(sheet.edition_id))
}

fn applied(take pages: Book, actor: Actor, change: Change) -> Book? {
  pages.apply(actor, change) catch _ { return none }
  pages
}

// Each gallery tries each step too, but the book goes on from the etcher's outcome.
fn compare_with_model(steps: [Step]) -> Book {
  var pages = Book {}, model = Model { limits: Map() }
  for id in 1..=3 {
    pages.apply(:etcher, :open_edition(id, Edition {
      name: "Black",
      reworking: reworking_of(id),
      limit: 2,
    }))

    model.limits[id] = 2
  }

  var all_steps: List<Step> = [:add(1, 1)]
  all_steps.extend(steps)
  for step in all_steps {
    change = model.change_for(step)
    for actor in [Actor.etcher, :gallery(1), :gallery(2), :gallery(3)] {
      (outcome, expected) = (applied(pages, actor, change), model.changed(actor, change))
      expect (outcome is none) == (expected is none)
      if outcome is some(now) and expected is some(next) {
        expect now.sheets.values() == next.sheets
        expect now.editions.all((id, edition) => edition.limit == next.limits[id])
      }
    }

    model = model.changed(:etcher, change) else continue
    pages.apply(:etcher, change)
  }

  pages
}

test "the book agrees with a model that checks the rules afterward" (steps: [Step; 120]) {
  _ = compare_with_model(steps)
}

test "a sheet is replaced from its own reworking, and not from an earlier or a later one" {
  pages = compare_with_model([
    :add(3, 1),
    :destroy(0),
    :damage(1),
    :replace(0, 1),
    :replace(1, 0),
    :replace(0, 0),
    :replace(1, 1),
  ])

  expect pages.sheets.values().map(sheet => sheet.reworking) == [0, 1, 0, 1]
}

test "a full plate takes no more editions or sheets" {
  var pages = Book {}
  edition = Edition { name: "Black", reworking: 0, limit: 20 }
  for id in 0..max_editions { pages.apply(:etcher, :open_edition(id, edition)) }
  expect pages.apply(:etcher, :open_edition(max_editions, edition)) fails :plate_is_full

  for id in 1..max_sheets {
    pages.sheets[id] = Sheet { edition_id: 0, number: 1, reworking: 0, status: :destroyed }
  }

  pages.apply(:etcher, :add_sheet(0, Place { edition_id: 0, number: 1 }, 0))
  expect pages.apply(
    :etcher,
    :add_sheet(max_sheets, Place { edition_id: 0, number: 2 }, 0),
  ) fails :plate_is_full
}
