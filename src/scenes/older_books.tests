// Books that an older build began. The server has to migrate each, and carry on with it.
import sql
import server/db { Schema }
import ../database
import ../main { with_server_on }
import ./helpers/clients {
  actions_of, add_sheet, balance_of, cancel_sale, column, etcher, history_of, restore, sell,
  signed_in, statement_of,
}

with main

// How many of the migrations in src/database.stet each older build had.
table OlderBuild     | migrations: Size {
  without_history    | 29  // up to check_numbers_at_commit, and not create_history
  without_restores   | 38  // up to add_line_cancels, and not only_restores_undo_an_ending
  taking_blank_names | 40  // up to the drop of ended_sheets_stay_ended
}

const plate_and_edition: Sql = """
  insert into plate (title) values ('Heron');
  insert into reworking (plate_id, number, note) values (1, 0, 'As first etched');
  insert into edition (plate_id, reworking, name, size_limit) values (1, 0, 'Black', 3)
  """

// The build left one plate with an edition of 3, and then whatever `rest` writes.
fn with_book_from(build: OlderBuild, rest: Sql, scene: fn()) {
  with_server_on(database.Migrations.steps[..build.migrations], [plate_and_edition, rest], scene)
}

// North had sold sheet 1 to Ann, and held sheet 2.
const sold_and_held_sheets: Sql = """
  insert into account (name, role, added_by) values ('North', 'gallery', null), ('Ann', 'buyer', 2);
  insert into sheet
    (plate_id, reworking, edition_id, number, status, gallery_id, buyer_id, was_sold)
    values (1, 0, 1, 1, 'live', null, 3, true), (1, 0, 1, 2, 'live', 2, null, false),
      (1, 0, 1, 3, 'live', null, null, false)
  """

test "in an older book, history starts with the next change, and a sale has no line to reverse" {
  with_book_from(:without_history, sold_and_held_sheets, () => {
    (north, ann) = (signed_in("North", 2), signed_in("Ann", 3))
    expect [1, 2, 3].all(sheet => actions_of(sheet) == "")
    expect statement_of(north).int_at("items.size") == 0 and balance_of(north) == 0

    _ = cancel_sale(1)
    expect actions_of(1) == "cancel-sale" and statement_of(north).int_at("items.size") == 0
    expect history_of(1).int_at("items.0.before.buyer_id") == ann.id
    expect sell(2, ann, north.client, price: 10_000).status() == 200 and balance_of(north) == 10_000
  })
}

const ended_sheets: Sql = """
  insert into sheet (plate_id, reworking, edition_id, number, status)
    values (1, 0, 1, 1, 'destroyed'), (1, 0, 1, 2, 'withdrawn'), (1, 0, 1, 3, 'live')
  """

test "sheets that left an older book, when that was final, can be restored" {
  with_book_from(:without_restores, ended_sheets, () => {
    expect restore(1).status() == 200 and restore(2).status() == 200
    expect column(etcher().get("/sheets?edition_id=1&status=live"), "number") == "1 2 3"
  })
}

const blank_names: Sql = """
  insert into account (name, role) values (chr(8203), 'buyer');
  update plate set title = chr(8203);
  update edition set name = chr(8203)
  """

test "a blank title or name in an older book can still be read, used and corrected" {
  with_book_from(:taking_blank_names, blank_names, () => {
    expect column(etcher().get("/plates"), "title") == "\u{200B}"
    expect etcher().get("/accounts").text_at("items.1.name") == "\u{200B}"
    sold = sell(add_sheet(1, 1).int_at("id"), signed_in("Ann", 2))
    expect sold.text_at("edition.name") == "\u{200B}"
    expect etcher().patch("/plates/1", `{"title":"Heron"}`).text_at("title") == "Heron"
  })
}
