// Damaged and destroyed sheets, and their replacements.
import tasks
import ../main { with_server }
import ./helpers/clients {
  add_person, add_sheet, cancel_sale, conflict, consign, damage, destroy, replace_sheet, sell,
  set_limit, withdraw,
}
import ./helpers/setups { seven_of_twenty }

with main

test "an unsold sheet is replaced once it's damaged, and can't be sold after that" {
  with_server(() => {
    north = add_person("North", "gallery")
    ann = add_person("Ann", "buyer", north.client)
    (_, seven) = seven_of_twenty()
    _ = consign(seven, north)
    expect conflict(replace_sheet(seven)) == "not_damaged"
    _ = damage(seven, north.client)
    expect replace_sheet(seven, by: north.client).status() == 403

    new = replace_sheet(seven)
    expect new.int_at("number") == 7 and new.json_at("gallery_id") == "null"
    original = north.client.get("/sheets/{seven}")
    expect original.text_at("status") == "withdrawn"
    expect original.int_at("replaced_by") == new.int_at("id")
    expect conflict(sell(seven, ann, north.client)) == "not_live"
    expect destroy(seven, north.client).text_at("status") == "destroyed"
  })
}

test "a sold sheet is replaced only after it's destroyed, and only once" {
  with_server(() => {
    ann = add_person("Ann", "buyer")
    (_, seven) = seven_of_twenty()
    _ = sell(seven, ann)
    _ = damage(seven)
    expect conflict(replace_sheet(seven)) == "not_destroyed"

    _ = destroy(seven)
    expect conflict(replace_sheet(seven, reworking: 1)) == "other_reworking"
    replies = tasks.map_index(2, _ => replace_sheet(seven)).sorted_by(reply => reply.status())
    expect replies[0].int_at("number") == 7 and replies[0].int_at("buyer_id") == ann.id
    expect conflict(replies[1]) == "already_replaced"
    expect conflict(cancel_sale(seven)) == "already_replaced"

    second = replies[0].int_at("id")
    expect conflict(replace_sheet(second)) == "not_destroyed"
    _ = destroy(second)
    expect replace_sheet(second).int_at("buyer_id") == ann.id
  })
}

test "canceling a sale doesn't free the sold number" {
  with_server(() => {
    (_, seven) = seven_of_twenty()
    _ = sell(seven, add_person("Ann", "buyer"))
    _ = damage(seven)
    _ = cancel_sale(seven)
    expect conflict(replace_sheet(seven)) == "not_destroyed"
    expect conflict(withdraw(seven)) == "number_is_sold"
  })
}

test "a destroyed sheet's sold number is kept for its replacement, and its limit stays promised" {
  with_server(() => {
    (edition, seven) = seven_of_twenty()
    _ = sell(seven, add_person("Ann", "buyer"))
    _ = destroy(seven)
    expect conflict(add_sheet(edition, 7)) == "number_taken"
    expect conflict(set_limit(edition, 6)) == "limit_too_low"
    expect conflict(set_limit(edition, 21)) == "limit_is_promised"
  })
}

test "an unsold number is free again once its sheet is withdrawn or destroyed" {
  with_server(() => {
    (edition, seven) = seven_of_twenty()
    expect withdraw(seven).text_at("status") == "withdrawn"
    second = add_sheet(edition, 7).int_at("id")
    _ = destroy(second)
    expect add_sheet(edition, 7).status() == 201
    expect conflict(replace_sheet(second)) == "number_taken"
  })
}
