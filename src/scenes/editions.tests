// Opening and amending an edition, and entering its sheets.
import tasks
import ../main { with_server }
import ./helpers/clients { add_plate, add_sheet, conflict, etcher, open_edition, rework, set_limit }
import ./helpers/setups { seven_of_twenty }

with main

// ## Editions

test "an edition is of a recorded reworking, and has a limit of at least 1" {
  with_server(() => {
    (plate, other) = (add_plate(), add_plate("Quay"))
    expect open_edition(plate, 20, reworking: 1).status() == 404
    _ = rework(plate)
    expect open_edition(plate, 20, reworking: 1).int_at("limit") == 20
    expect open_edition(plate, 0).status() == 400 and open_edition(99, 20).status() == 404
    expect etcher().get("/editions?plate_id={plate}").int_at("items.size") == 1
    expect etcher().get("/editions?plate_id={other}").int_at("items.size") == 0
  })
}

test "a limit is at most 10,000" {
  with_server(() => {
    plate = add_plate()
    expect open_edition(plate, 10_000).status() == 201
    expect open_edition(plate, 10_001).status() == 400
  })
}

test "an edition's name and limit can be corrected" {
  with_server(() => {
    edition = open_edition(add_plate(), 20).int_at("id")
    expect set_limit(edition, 25).text_at("name") == "Black"
    renamed = etcher().patch("/editions/{edition}", `{"name":"Sepia"}`)
    expect renamed.text_at("name") == "Sepia" and renamed.int_at("limit") == 25
    expect etcher().patch("/editions/{edition}", `{"limit":null}`).status() == 400
    expect etcher().patch("/editions/{edition}", `{"reworking":1}`).status() == 400
  })
}

// ## Sheets

test "a sheet takes a free number within its edition's limit" {
  with_server(() => {
    (edition, seven) = seven_of_twenty()
    shown = etcher().get("/sheets/{seven}")
    expect shown.int_at("number") == 7 and shown.int_at("edition.limit") == 20
    expect shown.text_at("plate.title") == "Heron" and shown.text_at("status") == "live"

    expect conflict(add_sheet(edition, 7)) == "number_taken"
    expect conflict(add_sheet(edition, 21)) == "over_limit"
    expect add_sheet(edition, 0).status() == 400 and add_sheet(edition, 20).status() == 201

    _ = seven_of_twenty()
    expect etcher().get("/sheets?edition_id={edition}&status=live").int_at("items.size") == 2
  })
}

test "a sheet from a later reworking can't join an earlier one's edition" {
  with_server(() => {
    plate = add_plate()
    edition = open_edition(plate, 20).int_at("id")
    _ = rework(plate)
    expect conflict(add_sheet(edition, 1, reworking: 1)) == "other_reworking"
    expect add_sheet(edition, 1, reworking: 0).status() == 201
  })
}

test "a limit can't fall below a sheet's number" {
  with_server(() => {
    (edition, _) = seven_of_twenty()
    expect conflict(set_limit(edition, 6)) == "limit_too_low"
    expect set_limit(edition, 7).status() == 200
  })
}

test "when one number is entered three times at once, only one sheet gets it" {
  with_server(() => {
    (edition, _) = seven_of_twenty()
    expect tasks.map_index(3, _ => add_sheet(edition, 8).status()).sorted() == [201, 409, 409]
  })
}
