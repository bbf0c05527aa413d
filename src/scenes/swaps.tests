// Swapping the numbers of two sheets.
import ../main { with_server }
import ./helpers/clients {
  add_person, add_sheet, cancel_sale, conflict, consign, counts_shown, damage, destroy, etcher,
  numbers_of, open_edition, replace_sheet, sell, swap_numbers, withdraw,
}
import ./helpers/setups { FullEdition, seven_of_twenty }

with main

test "two sheets of a full edition swap numbers after a sale, and keep all else" {
  with_server(() => {
    (north, ann) = (add_person("North", "gallery"), add_person("Ann", "buyer"))
    FullEdition { a, b, c, .. } = FullEdition()
    sold = sell(c, ann)
    consigned = consign(a, north)
    damaged = damage(b)

    reply = swap_numbers(a, b)
    expect reply.status() == 200 and numbers_of([a, b, c]) == [2, 1, 3]
    expect reply.body == consigned.body.replace(`"number":1`, `"number":2`)
    expect north.client.get("/sheets").json_at("items") == "[{reply.body}]"
    expect etcher().get("/sheets/{b}").body == damaged.body.replace(`"number":2`, `"number":1`)
    expect etcher().get("/sheets/{c}").body == sold.body and counts_shown(ann, c) == (2, 0, 0)
  })
}

test "a swap that's repeated under its key isn't undone" {
  with_server(() => {
    FullEdition { a, b, .. } = FullEdition()
    for _ in 0..2 {
      reply = swap_numbers(a, b, etcher().with_header("idempotency-key", "k"))
      expect reply.status() == 200 and reply.int_at("number") == 2
      expect numbers_of([a, b]) == [2, 1]
    }

    expect swap_numbers(a, b).status() == 200 and numbers_of([a, b]) == [1, 2]
  })
}

test "a swap takes two live sheets that were never sold, and the path's is checked first" {
  with_server(() => {
    FullEdition { a, b, c, .. } = FullEdition()
    _ = sell(b, add_person("Ann", "buyer"))
    expect conflict(swap_numbers(a, b)) == "number_is_sold"
    expect conflict(swap_numbers(b, a)) == "number_is_sold"

    expect cancel_sale(b).status() == 200
    expect conflict(swap_numbers(a, b)) == "number_is_sold"
    expect conflict(swap_numbers(b, a)) == "number_is_sold"

    _ = withdraw(c)
    expect conflict(swap_numbers(c, b)) == "not_live"
    expect conflict(swap_numbers(b, c)) == "number_is_sold"
    expect conflict(swap_numbers(a, c)) == "not_live"
    expect conflict(swap_numbers(c, c)) == "same_sheet"

    _ = destroy(b)
    expect conflict(swap_numbers(a, b)) == "not_live"
    expect conflict(swap_numbers(b, a)) == "not_live"
    expect numbers_of([a, b, c]) == [1, 2, 3]
  })
}

test "only the etcher swaps numbers, and only within an edition" {
  with_server(() => {
    (north, ann) = (add_person("North", "gallery"), add_person("Ann", "buyer"))
    FullEdition { plate, a, b, c, .. } = FullEdition()
    d = add_sheet(open_edition(plate, 3).int_at("id"), 2).int_at("id")
    (_, of_other_plate) = seven_of_twenty()
    expect conflict(swap_numbers(a, d)) == "editions_differ"
    for (sheet, other) in [(a, of_other_plate), (a, 99), (99, a), (99, 99)] {
      expect swap_numbers(sheet, other).status() == 404
    }

    for sheet in [a, b] { _ = consign(sheet, north) }
    for outsider in [north, ann] { expect swap_numbers(a, b, outsider.client).status() == 403 }

    _ = sell(d, ann)
    expect conflict(swap_numbers(a, d)) == "number_is_sold" and swap_numbers(d, 99).status() == 404
    expect numbers_of([a, b, c, d, of_other_plate]) == [1, 2, 3, 2, 7]
  })
}

test "a swap with a bad body gets 400" {
  with_server(() => {
    FullEdition { a, .. } = FullEdition()
    for body in [`{}`, `{"sheet_id":null}`, `{"sheet_id":"2"}`, `{"sheet_id":2,"number":3}`] {
      expect etcher().post("/sheets/{a}/swap", body).status() == 400
    }
  })
}

test "a sold sheet's replacement can swap its number only if the sale had been canceled" {
  with_server(() => {
    ann = add_person("Ann", "buyer")
    FullEdition { a, b, c, .. } = FullEdition()
    for sheet in [b, c] {
      _ = sell(sheet, ann)
      _ = destroy(sheet)
    }

    _ = cancel_sale(c)
    expect conflict(swap_numbers(a, replace_sheet(b).int_at("id"))) == "number_is_sold"
    expect swap_numbers(a, replace_sheet(c).int_at("id")).int_at("number") == 3
  })
}
