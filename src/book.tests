// The claims say that bad changes are refused. Comparing the Book with a model shows that fair ones
// aren't.
import ./book_model { Model, Step, after_first_sheet, reworking_of }

fn applied(take pages: Book, actor: Actor, change: Change) -> Book? {
  pages.apply(actor, change) catch _ { return none }
  pages
}

// Each gallery tries each step too, but the book goes on from the etcher's outcome.
fn compare_with_model(steps: [Step]) -> Book {
  var pages = Book {}, model = Model()
  for id in 1..=3 {
    pages.apply(:etcher, :open_edition(id, Edition {
      name: "Black",
      reworking: reworking_of(id),
      limit: 2,
    }))
  }

  for step in after_first_sheet(steps) {
    change = model.change_for(step)
    for actor in [Actor.etcher, :gallery(1), :gallery(2), :gallery(3)] {
      (outcome, expected) = (applied(pages, actor, change), model.changed(actor, change))
      expect (outcome is none) == (expected is none)
      if outcome is some(now) and expected is some(next) {
        expect now.sheets.values() == next.sheets
        expect now.editions.all((id, edition) => edition.limit == next.limits[id])
      }
    }

    model = model.changed(:etcher, change) else continue
    pages.apply(:etcher, change)
  }

  pages
}

test "the book agrees with a model that checks the rules afterward" (steps: [Step; 120]) {
  _ = compare_with_model(steps)
}

test "a sheet is replaced from its own reworking, and not from an earlier or a later one" {
  pages = compare_with_model([
    :add(3, 1),
    :destroy(0),
    :damage(1),
    :replace(0, 1),
    :replace(1, 0),
    :replace(0, 0),
    :replace(1, 1),
  ])

  expect pages.sheets.values().map(sheet => sheet.reworking) == [0, 1, 0, 1]
}

test "a full plate takes no more editions or sheets" {
  var pages = Book {}
  edition = Edition { name: "Black", reworking: 0, limit: 20 }
  for id in 0..max_editions { pages.apply(:etcher, :open_edition(id, edition)) }
  expect pages.apply(:etcher, :open_edition(max_editions, edition)) fails :plate_is_full

  for id in 1..max_sheets {
    pages.sheets[id] = Sheet { edition_id: 0, number: 1, reworking: 0, status: :destroyed }
  }

  pages.apply(:etcher, :add_sheet(0, Place { edition_id: 0, number: 1 }, 0))
  expect pages.apply(
    :etcher,
    :add_sheet(max_sheets, Place { edition_id: 0, number: 2 }, 0),
  ) fails :plate_is_full
}

test "a sheet of the largest edition can be replaced, though that edition fills its plate" {
  var pages = Book {}
  pages.apply(:etcher, :open_edition(1, Edition { name: "Black", reworking: 0, limit: max_sheets }))
  for number in 1..=max_sheets {
    pages.sheets[number] = Sheet { edition_id: 1, number, reworking: 0 }
  }

  buyer_id = each(some(2), none)
  mishaps: List<Action> = if buyer_id is some(id) {
    [:sell(id, none), :destroy]
  } else {
    [:set_damaged(true)]
  }

  for action in mishaps { pages.apply(:etcher, :on_sheet(7, action)) }

  pages.apply(:etcher, :on_sheet(7, :replace(0, 0)))
  expect pages.sheets[0].number == 7 and pages.sheets[0].buyer_id == buyer_id
}
