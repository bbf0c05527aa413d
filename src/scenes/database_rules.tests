// The rules that Postgres keeps by itself, even against plain SQL.
import sql
import ../main { with_server }
import ./helpers/clients {
  add_person, add_plate, add_sheet, cancel_sale, consign, destroy, merge, numbers_of, open_edition,
  pay, renumber, replace_sheet, rework, sell, withdraw,
}
import ./helpers/plain_sql { run_sql }
import ./helpers/setups { FullEdition, TwoGalleries, seven_of_twenty }

with main

// Any other failure, such as a slip in the statement, fails the test.
fn rule_broken_by(statement: sql.Statement) -> Text? {
  run_sql(statement) catch e {
    match e.cause {
      :constraint(name) | :duplicate(name) | :foreign_key(name) => return name
      :rejected => return "{e.log_tag()}"  // This is how db_rules names a rule.
      else => fail e
    }
  }

  none
}

fn rule_against_status(sheet: Int, status: Str) -> Text? {
  rule_broken_by("update sheet set status = {status}, merged_into = null where id = {sheet}")
}

fn rule_against_replacing(sheet: Int, edition: Int, number: Int, buyer: Int?) -> Text? {
  rule_broken_by("""
    with original as (
      update sheet set replaced_by = nextval('sheet_id_seq') where id = {sheet} returning *)
    insert into sheet (id, plate_id, reworking, edition_id, number, status, buyer_id, was_sold)
    select replaced_by, plate_id, reworking, {edition}, {number}, 'live', {buyer},
      {buyer is not none}
    from original
    """)
}

test "the database itself refuses a write that breaks a rule" {
  with_server(() => {
    (edition, seven) = seven_of_twenty()
    _ = add_sheet(edition, 8)
    _ = sell(seven, add_person("Ann", "buyer"))

    expect rule_broken_by("update sheet set number = 7 where number = 8") == "one_live_number"
    expect rule_broken_by("update sheet set number = 21 where number = 8") == "numbers_fit_limit"
    expect rule_broken_by(
      "update sheet set number = 21, was_sold = true, status = 'destroyed' where number = 8"
    ) == "numbers_fit_limit"
    expect rule_broken_by("update sheet set reworking = 1 where number = 8") == "one_reworking"
    expect rule_broken_by("update edition set size_limit = 21") == "promised_limit_never_rises"
    expect rule_broken_by("update edition set size_limit = 7") == "numbers_fit_limit"
    expect rule_broken_by("update sheet set number = 6 where number = 7") == "sales_are_remembered"
    expect rule_broken_by("update sheet set status = 'withdrawn' where number = 7")
      == "sold_ends_by_destruction"
    expect rule_broken_by("update sheet set was_sold = false, buyer_id = null where number = 7")
      == "sales_are_remembered"
    expect rule_broken_by("delete from sheet where number = 7") == "history_sheet_id_fkey"
    expect rule_broken_by("update sheet set number = 0 where number = 8") == "sheet_number_check"
    expect rule_broken_by("update sheet set buyer_id = 2 where number = 8") == "owned_is_sold"
    expect rule_broken_by("update sheet set gallery_id = 2 where number = 7") == "owned_is_sold"
    expect rule_broken_by("update sheet set replaced_by = {seven} where number = 8")
      == "replaced_is_not_live"
    expect rule_broken_by("update sheet set status = 'merged' where number = 8")
      == "merged_names_kept"

    // Like a sheet from before history was kept, this one has no entry to stop its deletion.
    run_sql("""
      insert into sheet (plate_id, reworking, edition_id, number, status)
      values (1, 0, {edition}, 1, 'live')
      """)
    expect rule_broken_by("delete from sheet where number = 1") == "sheets_are_kept"

    expect run_sql("update sheet set number = 9 where number = 8") succeeds
    expect run_sql("update edition set size_limit = 9") succeeds
  })
}

test "the database itself lets two sheets exchange numbers, but not stop halfway" {
  with_server(() => {
    FullEdition { a, b, .. } = FullEdition()
    expect rule_broken_by("update sheet set number = 2 where id = {a}") == "one_live_number"
    expect run_sql("update sheet set number = 3 - number where id in ({a}, {b})") succeeds
    expect numbers_of([a, b]) == [2, 1]
  })
}

test "the database itself keeps a sheet's reworking and its buyer" {
  with_server(() => {
    (_, seven) = seven_of_twenty()
    _ = sell(seven, add_person("Ann", "buyer"))
    (bo, quay) = (add_person("Bo", "buyer"), add_plate("Quay"))
    _ = rework(1)

    // These change the edition along with its sheet, so the two still agree.
    expect rule_broken_by(
      "with e as (update edition set reworking = 1) update sheet set reworking = 1"
    ) == "sheets_keep_their_reworking"
    expect rule_broken_by(
      "with e as (update edition set plate_id = {quay}) update sheet set plate_id = {quay}"
    ) == "sheets_keep_their_reworking"

    expect rule_broken_by("update sheet set buyer_id = {bo.id}") == "buyers_keep_their_sheets"
    expect run_sql("update sheet set buyer_id = null") succeeds
  })
}

test "the database itself brings a sheet back only as it was, and never a merged duplicate" {
  with_server(() => {
    (edition, live) = seven_of_twenty()
    (sold, unsold) = (add_sheet(edition, 1).int_at("id"), add_sheet(edition, 2).int_at("id"))
    (withdrawn, merged) = (add_sheet(edition, 3).int_at("id"), add_sheet(edition, 4).int_at("id"))
    _ = sell(sold, add_person("Ann", "buyer"))
    for sheet in [sold, unsold] { _ = destroy(sheet) }
    _ = withdraw(withdrawn)
    _ = merge(merged, into: live)

    rule = "only_restores_undo_an_ending"
    expect rule_against_status(merged, "live") == rule
    expect rule_against_status(unsold, "withdrawn") == rule
    expect rule_against_status(merged, "destroyed") == rule
    expect rule_against_status(live, "Live") == "status_is_known"

    for sheet in [sold, unsold, withdrawn] {
      expect rule_broken_by(
        "update sheet set status = 'live', is_damaged = true where id = {sheet}"
      ) == rule
      expect rule_against_status(sheet, "live") is none
    }

    expect withdraw(withdrawn).status() == 200
    expect rule_against_status(withdrawn, "destroyed") is none
  })
}

test "the database itself keeps a sold number for a replacement, which goes to its buyer" {
  with_server(() => {
    (ann, bo) = (add_person("Ann", "buyer"), add_person("Bo", "buyer"))
    (edition, seven) = seven_of_twenty()
    sepia = open_edition(1, 20).int_at("id")
    _ = add_sheet(edition, 1)
    _ = sell(seven, ann)
    expect rule_against_replacing(seven, edition, 7, ann.id) == "replaced_is_not_live"

    _ = destroy(seven)
    expect rule_broken_by("update sheet set number = 7 where number = 1") == "one_kept_number"
    expect rule_broken_by("update edition set size_limit = 6") == "numbers_fit_limit"
    expect rule_broken_by("update sheet set replaced_by = id where number = 7")
      == "replacement_fits"
    expect rule_against_replacing(seven, edition, 7, bo.id) == "replacement_fits"
    expect rule_against_replacing(seven, edition, 7, none) == "replacement_fits"
    expect rule_against_replacing(seven, edition, 8, ann.id) == "replacement_fits"
    expect rule_against_replacing(seven, sepia, 7, ann.id) == "replacement_fits"
    expect rule_against_replacing(seven, edition, 7, ann.id) is none
  })
}

test "the database itself keeps each held number within the limit, whichever row is written" {
  with_server(() => {
    plate = add_plate()
    for (status, was_sold, holds_number) in [
      ("destroyed", true, true),
      ("live", true, true),
      ("live", false, true),
      ("destroyed", false, false),
      ("withdrawn", false, false),
    ] {
      edition = open_edition(plate, 20).int_at("id")
      rule: Text? = if holds_number { "numbers_fit_limit" } else { none }
      broken = [20, 21].map(number => rule_broken_by("""
        insert into sheet (plate_id, reworking, edition_id, number, status, was_sold)
        values ({plate}, 0, {edition}, {number}, {status}, {was_sold})
        """))
      expect broken[0] is none and broken[1] == rule

      seven = add_sheet(edition, 7).int_at("id")
      expect rule_broken_by(
        "update sheet set number = 22, status = {status}, was_sold = {was_sold} where id = {seven}"
      ) == rule
      expect rule_broken_by("update edition set size_limit = 19 where id = {edition}") == rule
    }
  })
}

test "the database itself lets a sheet be replaced only once" {
  with_server(() => {
    (edition, seven) = seven_of_twenty()
    _ = destroy(seven)
    _ = renumber(replace_sheet(seven).int_at("id"), 8)  // so that number 7 is free
    expect rule_against_replacing(seven, edition, 7, none) == "replaced_once"
    expect rule_broken_by("update sheet set replaced_by = null") == "replaced_once"
  })
}

test "the database itself lets no history or statement be rewritten" {
  with_server(() => {
    _ = seven_of_twenty()
    expect rule_broken_by("update history set action = 'move'") == "history_is_final"
    expect rule_broken_by("delete from history") == "history_is_kept"

    _ = pay(add_person("North", "gallery"), 5)
    expect rule_broken_by("update line set due = -6") == "lines_are_final"
    expect rule_broken_by("delete from line") == "lines_are_kept"
  })
}

test "the database itself lets a sale be reversed only once" {
  with_server(() => {
    TwoGalleries { north, ann, .. } = TwoGalleries()
    (_, seven) = seven_of_twenty()
    _ = consign(seven, north)
    _ = sell(seven, ann, price: 1000)
    _ = cancel_sale(seven)
    for (cancels, rule) in [(some(1), "reversed_once"), (none, "cancellation_names_sale")] {
      expect rule_broken_by("""
        insert into line (gallery_id, position, kind, due, cancels)
        values ({north.id}, 3, 'cancellation', -600, {cancels})
        """)
        == rule
    }
  })
}
