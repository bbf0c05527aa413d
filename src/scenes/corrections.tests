// Renumbering, moving and merging sheets.
import tasks
import ../main { with_server }
import ./helpers/clients {
  actions_of, add_person, add_plate, add_sheet, balance_of, cancel_sale, column, conflict, consign,
  counts_shown, damage, destroy, etcher, merge, move_sheet, open_edition, renumber, replace_sheet,
  return_to_studio, rework, sell,
}
import ./helpers/setups { FullEdition, TwoGalleries, seven_of_twenty }

with main

test "renumbering takes a free number within the limit, and frees the old one" {
  with_server(() => {
    (edition, seven) = seven_of_twenty()
    _ = add_sheet(edition, 8)
    expect conflict(renumber(seven, 8)) == "number_taken"
    expect conflict(renumber(seven, 21)) == "over_limit"
    expect renumber(seven, 7).status() == 200 and renumber(seven, 9).int_at("number") == 9
    expect add_sheet(edition, 7).status() == 201

    north = add_person("North", "gallery")
    _ = consign(seven, north)
    expect renumber(seven, 10, north.client).status() == 403
  })
}

test "a sheet moves only to an edition of its own plate and reworking" {
  with_server(() => {
    plate = add_plate()
    _ = rework(plate)
    (black, sepia) = (open_edition(plate, 20).int_at("id"), open_edition(plate, 2).int_at("id"))
    reworked = open_edition(plate, 20, reworking: 1).int_at("id")
    of_other_plate = open_edition(add_plate("Quay"), 20).int_at("id")
    seven = add_sheet(black, 7).int_at("id")
    _ = add_sheet(sepia, 1)

    expect conflict(move_sheet(seven, reworked, 7)) == "other_reworking"
    expect move_sheet(seven, of_other_plate, 7).text_at("code") == "no_such_edition"
    expect conflict(move_sheet(seven, sepia, 7)) == "over_limit"
    expect conflict(move_sheet(seven, sepia, 1)) == "number_taken"
    expect move_sheet(seven, sepia, 2).int_at("edition.id") == sepia
    expect add_sheet(black, 7).status() == 201
  })
}

test "a sold sheet can't be renumbered or moved" {
  with_server(() => {
    plate = add_plate()
    (black, sepia) = (open_edition(plate, 20).int_at("id"), open_edition(plate, 50).int_at("id"))
    seven = add_sheet(black, 7).int_at("id")
    _ = sell(seven, add_person("Ann", "buyer"))
    expect conflict(renumber(seven, 8)) == "number_is_sold"
    expect conflict(move_sheet(seven, sepia, 7)) == "number_is_sold"
  })
}

test "when a new sheet and a renumbering race for a number, only one gets it" {
  with_server(() => {
    (edition, seven) = seven_of_twenty()
    replies = tasks
      .map_index(2, i => if i == 0 { add_sheet(edition, 8) } else { renumber(seven, 8) })
      .sorted_by(reply => reply.status())
    expect replies[0].int_at("number") == 8 and conflict(replies[1]) == "number_taken"
  })
}

test "merging a duplicate keeps what it knew, and frees its number" {
  with_server(() => {
    north = add_person("North", "gallery")
    (edition, seven) = seven_of_twenty()
    duplicate = add_sheet(edition, 1).int_at("id")
    _ = consign(duplicate, north)
    _ = damage(duplicate)

    kept = merge(duplicate, into: seven)
    expect kept.int_at("id") == seven and kept.int_at("number") == 7
    expect kept.int_at("gallery_id") == north.id and kept.json_at("is_damaged") == "true"
    expect etcher().get("/sheets/{duplicate}").int_at("merged_into") == seven
    expect north.client.get("/sheets").int_at("items.size") == 1

    expect conflict(merge(seven, into: duplicate)) == "not_live"
    expect conflict(destroy(duplicate)) == "not_live"
    expect conflict(replace_sheet(duplicate)) == "not_live"
    expect add_sheet(edition, 1).status() == 201
  })
}

test "of two records of one sheet, the sold one has to be kept" {
  with_server(() => {
    ann = add_person("Ann", "buyer")
    (edition, seven) = seven_of_twenty()
    duplicate = add_sheet(edition, 1).int_at("id")
    _ = consign(duplicate, add_person("North", "gallery"))
    _ = sell(seven, ann)
    expect conflict(merge(seven, into: duplicate)) == "number_is_sold"

    _ = return_to_studio(duplicate)
    kept = merge(duplicate, into: seven)
    expect kept.int_at("buyer_id") == ann.id and kept.json_at("gallery_id") == "null"
  })
}

test "a duplicate that a gallery holds isn't merged into a sheet that has a buyer" {
  with_server(() => {
    TwoGalleries { north, ann, .. } = TwoGalleries()
    FullEdition { a, b, c, .. } = FullEdition()
    _ = consign(b, north)
    _ = sell(a, ann, price: 10_000)
    expect conflict(merge(b, into: a)) == "still_consigned"
    expect column(north.client.get("/sheets"), "id") == "{b}"
    expect actions_of(a) == "enter sell" and actions_of(b) == "enter consign"
    expect conflict(merge(a, into: b)) == "number_is_sold"

    _ = cancel_sale(a)
    expect merge(b, into: a).status() == 200 and column(north.client.get("/sheets"), "id") == "{a}"
    _ = sell(a, ann, price: 10_000)
    expect balance_of(north) == 6000

    _ = consign(c, north)
    _ = return_to_studio(c)
    expect merge(c, into: a).status() == 200 and balance_of(north) == 6000
  })
}

test "a duplicate whose sale was canceled is destroyed, and later replaced by the real sheet" {
  with_server(() => {
    ann = add_person("Ann", "buyer")
    FullEdition { a, b, .. } = FullEdition()
    for sheet in [a, b] { _ = sell(sheet, ann) }
    _ = cancel_sale(b)
    expect conflict(merge(b, into: a)) == "number_is_sold"

    expect destroy(b).status() == 200 and counts_shown(ann, a) == (1, 0, 0)
    real = replace_sheet(b)
    expect real.int_at("number") == 2 and real.json_at("was_sold") == "false"
  })
}

test "a merge's other refusals come before still_consigned" {
  with_server(() => {
    TwoGalleries { north, ann, .. } = TwoGalleries()
    FullEdition { plate, a, b, c, .. } = FullEdition()
    _ = rework(plate)
    reworked = add_sheet(open_edition(plate, 3, 1).int_at("id"), 1, 1).int_at("id")
    for sheet in [a, b] { _ = sell(sheet, ann) }
    _ = cancel_sale(b)
    for sheet in [b, c, reworked] { _ = consign(sheet, north) }

    expect conflict(merge(b, into: a)) == "number_is_sold"
    expect conflict(merge(reworked, into: a)) == "other_reworking"
    _ = destroy(a)
    expect conflict(merge(c, into: a)) == "not_live"
  })
}

test "records that can't be of one sheet aren't merged" {
  with_server(() => {
    plate = add_plate()
    _ = rework(plate)
    (early, late) = (open_edition(plate, 9).int_at("id"), open_edition(plate, 9, 1).int_at("id"))
    (one, two) = (add_sheet(early, 1).int_at("id"), add_sheet(early, 2).int_at("id"))
    _ = consign(one, add_person("North", "gallery"))
    _ = consign(two, add_person("South", "gallery"))

    expect conflict(merge(one, into: one)) == "same_sheet"
    expect conflict(merge(one, into: two)) == "galleries_differ"
    expect conflict(merge(one, into: add_sheet(late, 1, 1).int_at("id"))) == "other_reworking"
    expect merge(one, into: seven_of_twenty().1).status() == 404
  })
}
