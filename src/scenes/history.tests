// The history of each sheet.
import json
import server/scenarios { wait }
import ../main { with_server }
import ./helpers/clients {
  actions_of, add_person, column, consign, damage, etcher, history_of, merge, renumber, repair,
  replace_sheet, return_to_studio, sell, set_limit, swap_numbers,
}
import ./helpers/setups { FullEdition }

with main

test "a sheet's history says who did what to it, and when" {
  with_server(() => {
    north = add_person("North", "gallery")
    ann = add_person("Ann", "buyer", north.client)
    FullEdition { edition, a, .. } = FullEdition()
    _ = consign(a, north)
    _ = damage(a, north.client)
    _ = repair(a, north.client)
    wait(1h)
    _ = sell(a, ann, north.client, price: 25_000)

    listed = history_of(a)
    expect column(listed, "action") == "enter consign condition condition sell"
    expect column(listed, "by") == "1 1 {north.id} {north.id} {north.id}"
    expect column(listed, "price") == "null null null null 25000"
    expect listed.is_time_near("items.0.at", -1h) and listed.is_time_near("items.4.at", 0s)
    expect listed.json_at("items.0.before") == "null"
    expect listed.json_at("items.0.after")
      == json.object()
        .put("edition_id", edition)
        .put("number", 1)
        .put("status", "live")
        .put("is_damaged", false)
        .raw("gallery_id", "null")
        .raw("buyer_id", "null")
        .raw("replaced_by", "null")
        .raw("merged_into", "null")
        .finish()

    expect listed.int_at("items.4.before.gallery_id") == north.id
    expect listed.json_at("items.4.after.gallery_id") == "null"
    expect listed.int_at("items.4.after.buyer_id") == ann.id
  })
}

test "a change adds an entry to each sheet that it creates or alters, and to no other" {
  with_server(() => {
    FullEdition { edition, a, b, c, .. } = FullEdition()
    _ = swap_numbers(a, b)
    expect renumber(a, 2).status() == 200 and renumber(a, 3).status() == 409
    _ = damage(c)
    _ = merge(c, into: b)
    d = replace_sheet(b).int_at("id")
    expect set_limit(edition, 4).status() == 200

    expect actions_of(a) == "enter swap" and actions_of(b) == "enter swap merge replace"
    expect actions_of(c) == "enter condition merge" and actions_of(d) == "replace"
    expect history_of(b).text_at("items.3.after.status") == "withdrawn"
    expect history_of(b).int_at("items.3.after.replaced_by") == d
    expect history_of(d).json_at("items.0.before") == "null"
    expect history_of(d).int_at("items.0.after.number") == 1

    expect merge(d, into: a).status() == 200 and actions_of(a) == "enter swap"
  })
}

test "only the etcher reads a sheet's history, a page at a time" {
  with_server(() => {
    (north, ann) = (add_person("North", "gallery"), add_person("Ann", "buyer"))
    FullEdition { a, b, .. } = FullEdition()
    _ = consign(a, north)
    _ = return_to_studio(a)
    _ = consign(a, north)
    _ = sell(b, ann)
    expect history_of(a, north.client).status() == 403 and history_of(b, ann.client).status() == 403
    expect history_of(99).status() == 404

    first = etcher().get("/sheets/{a}/history?limit=3")
    rest = etcher().get("/sheets/{a}/history?after={first.text_at("next")}")
    expect column(first, "action") == "enter consign return" and column(rest, "action") == "consign"
  })
}
