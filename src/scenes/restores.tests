// Bringing back a sheet that was destroyed or withdrawn.
import ../main { with_server }
import ./helpers/clients {
  actions_of, add_person, add_sheet, balance_of, cancel_sale, column, conflict, consign,
  counts_shown, damage, destroy, destroy_and_replace, etcher, history_of, merge, renumber,
  replace_sheet, restore, sell, set_limit, statement_of, withdraw,
}
import ./helpers/setups { FullEdition, TwoGalleries, seven_of_twenty }

with main

// Returns the code of a restore's 409, which has to leave the book as it was.
fn refused_restore(sheet: Int) -> Text {
  paths: List<Text> = ["/sheets", "/editions", "/sheets/{sheet}/history"]
  before = paths.map(path => etcher().get(path).body)
  code = conflict(restore(sheet))
  expect paths.map(path => etcher().get(path).body) == before
  code
}

test "a sheet that a gallery destroyed comes back to the studio, and can be sold again" {
  with_server(() => {
    TwoGalleries { north, ann, .. } = TwoGalleries()
    FullEdition { a, .. } = FullEdition()
    as_entered = etcher().get("/sheets/{a}")
    _ = consign(a, north)
    _ = destroy(a, north.client)

    reply = restore(a)
    expect reply.status() == 200 and reply.body == as_entered.body
    expect north.client.get("/sheets/{a}").status() == 404

    listed = history_of(a)
    expect column(listed, "action") == "enter consign destroy restore"
    expect listed.int_at("items.3.by") == 1 and listed.json_at("items.3.price") == "null"
    expect listed.text_at("items.3.before.status") == "destroyed"
    expect listed.json_at("items.3.after")
      == listed.json_at("items.3.before").replace("destroyed", "live")

    _ = consign(a, north)
    expect sell(a, ann, north.client, price: 10_000).status() == 200 and balance_of(north) == 6000
  })
}

test "a withdrawn sheet comes back with its damage and its gallery, and buyers count it" {
  with_server(() => {
    TwoGalleries { north, ann, .. } = TwoGalleries()
    FullEdition { a, b, .. } = FullEdition()
    _ = sell(a, ann)
    _ = consign(b, north)
    damaged = damage(b)
    _ = withdraw(b)
    expect counts_shown(ann, a) == (1, 1, 0)

    expect restore(b).body == damaged.body and north.client.get("/sheets/{b}").body == damaged.body
    expect counts_shown(ann, a) == (2, 0, 0)
  })
}

test "a sold sheet comes back to its buyer, and its sale stands until it's canceled" {
  with_server(() => {
    TwoGalleries { north, ann, .. } = TwoGalleries()
    FullEdition { a, .. } = FullEdition()
    _ = consign(a, north)
    _ = sell(a, ann, north.client, price: 25_000)
    expect destroy(a).status() == 200 and restore(a).status() == 200

    prints = ann.client.get("/prints")
    expect column(prints, "id") == "{a}" and column(prints, "status") == "live"
    expect column(statement_of(north), "kind") == "sale" and balance_of(north) == 15_000
    expect conflict(replace_sheet(a)) == "not_destroyed"

    _ = cancel_sale(a)
    shown = statement_of(north)
    expect column(shown, "kind") == "sale cancellation" and column(shown, "sheet_id") == "{a} {a}"
    expect shown.int_at("balance") == 0
  })
}

test "a sheet that was withdrawn and then destroyed comes straight back, and can do so again" {
  with_server(() => {
    FullEdition { b, .. } = FullEdition()
    _ = withdraw(b)
    for _ in 0..2 {
      _ = destroy(b)
      expect restore(b).text_at("status") == "live"
    }

    expect actions_of(b) == "enter withdraw destroy restore destroy restore"
  })
}

test "only the etcher restores a sheet, and not a live one or a merged duplicate" {
  with_server(() => {
    TwoGalleries { north, ann, .. } = TwoGalleries()
    FullEdition { a, b, c, .. } = FullEdition()
    expect conflict(restore(a)) == "already_live"
    _ = merge(c, into: b)
    expect conflict(restore(c)) == "was_merged" and restore(99).status() == 404

    _ = consign(a, north)
    _ = withdraw(a)
    for outsider in [north, ann] { expect restore(a, outsider.client).status() == 403 }
    expect [a, b, c].all(sheet => not actions_of(sheet).contains("restore"))
  })
}

test "a restore that's repeated under its key is made once" {
  with_server(() => {
    FullEdition { a, .. } = FullEdition()
    _ = destroy(a)
    retrying = etcher().with_header("idempotency-key", "k")
    (first, second) = (restore(a, retrying), restore(a, retrying))
    expect first.status() == 200 and second.status() == 200 and first.body == second.body
    expect actions_of(a) == "enter destroy restore" and conflict(restore(a)) == "already_live"

    _ = destroy(a)
    expect restore(a, retrying).body == first.body
      and actions_of(a) == "enter destroy restore destroy"
  })
}

test "a sheet isn't restored while its number is another's, or is kept for a replacement" {
  with_server(() => {
    (edition, seven) = seven_of_twenty()
    _ = if each(false, true) { destroy(seven) } else { withdraw(seven) }
    second = add_sheet(edition, 7).int_at("id")
    expect refused_restore(seven) == "number_taken"

    _ = withdraw(second)
    expect restore(seven).status() == 200
    _ = sell(seven, add_person("Ann", "buyer"))
    _ = destroy(seven)
    expect refused_restore(second) == "number_taken"

    _ = cancel_sale(seven)
    expect refused_restore(second) == "number_taken"
    expect restore(seven).json_at("buyer_id") == "null"
    expect conflict(renumber(seven, 8)) == "number_is_sold"
  })
}

test "a sheet isn't restored while its number is above the limit" {
  with_server(() => {
    FullEdition { edition, c, .. } = FullEdition()
    _ = if each(false, true) { destroy(c) } else { withdraw(c) }
    _ = set_limit(edition, 2)
    expect refused_restore(c) == "over_limit"

    _ = set_limit(edition, 3)
    expect restore(c).status() == 200
  })
}

test "a sheet that has been replaced isn't restored, whatever became of its replacement" {
  with_server(() => {
    (_, seven) = seven_of_twenty()
    is_sold = each(false, true)
    _ = damage(seven)
    if is_sold {
      _ = sell(seven, add_person("Ann", "buyer"))
      _ = destroy(seven)
    }

    second = replace_sheet(seven).int_at("id")
    expect refused_restore(seven) == "already_replaced"
    _ = destroy(second)
    expect refused_restore(seven) == "already_replaced"

    expect restore(second).status() == 200
    if is_sold { _ = cancel_sale(second) }
    expect renumber(destroy_and_replace(second), 8).status() == 200
    expect refused_restore(seven) == "already_replaced"
  })
}
