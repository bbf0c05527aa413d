// Tests that go through all of the routes: against the models, as each caller, and at random.
import server/access_test { Customer }
import server/request_search
import ../book_model { Step }
import ../main { with_server }
import ../served_model
import ../trade_model { Event }
import ./helpers/clients {
  add_person, add_plate, add_sheet, consign, damage, etcher, merge, move_sheet, open_edition, pay,
  renumber, replace_sheet, restore, sell, set_commission, swap_numbers, withdraw,
}

with main

test "the server agrees with the model, in what it accepts and what it shows" (steps: [Step; 120]) {
  set_time_limit(10m)
  with_server(() => served_model.compare(steps))
}

test "statements agree with the model, however a print is resold and replaced" (
  events: [Event; 11],
) {
  set_time_limit(10m)
  with_server(() => served_model.compare(trade_model.steps_for(events)))
}

// A gallery and one of its buyers, with a sheet for each thing that can happen to one.
fn set_up_gallery(name: Str) -> Customer {
  gallery = add_person("{name} gallery", "gallery")
  buyer = add_person("{name} buyer", "buyer", gallery.client)
  edition = open_edition(add_plate("{name} plate"), 9, name: "{name} edition").int_at("id")
  ids = [1, 2, 3, 4, 5, 6].map(number => add_sheet(edition, number).int_at("id"))
  for id in ids { _ = consign(id, gallery) }
  for id in ids[..2] { _ = sell(id, buyer, gallery.client, price: 900) }
  _ = damage(ids[5], gallery.client)
  _ = withdraw(ids[5])
  _ = restore(ids[5])
  _ = damage(ids[2])
  _ = replace_sheet(ids[2])
  _ = swap_numbers(ids[4], ids[5])
  _ = renumber(ids[4], 8)
  _ = move_sheet(ids[3], edition, 7)
  _ = merge(ids[3], into: ids[4])
  _ = set_commission(gallery, 40)
  for amount in [700, -200] { _ = pay(gallery, amount) }
  statement = "/accounts/{gallery.id}/statement"
  _ = gallery.client.get(
    "{statement}?after={gallery.client.get("{statement}?limit=1").text_at("next")}"
  )
  _ = gallery.client.get("/sheets?after={gallery.client.get("/sheets?limit=1").text_at("next")}")
  _ = buyer.client.get("/prints?after={buyer.client.get("/prints?limit=1").text_at("next")}")

  Customer {
    people: [gallery.client, buyer.client],
    staff: [etcher()],
    staff_only: [
      "/accounts/:id/token", "/plates/*", "/editions/*", "/sheets/:id/consign",
      "/sheets/:id/cancel-sale", "/sheets/:id/withdraw", "/sheets/:id/replace",
      "/sheets/:id/renumber", "/sheets/:id/swap", "/sheets/:id/move", "/sheets/:id/merge",
      "/sheets/:id/restore", "/sheets/:id/history", "/accounts/:id", "/accounts/:id/payments",
    ],
    refused: [(buyer.client, "/* except /prints/*")],
  }
}

test "each route keeps galleries and their buyers apart" {
  set_time_limit(10m)
  access_test.run(with_server, set_up_gallery)
}

// Each seed takes about half a minute on Postgres, and there would otherwise be 128.
type SearchSeed = u8 where it < 8

test "no sequence of requests breaks one of the database's rules or gets a 500" (seed: SearchSeed) {
  set_time_limit(10m)
  request_search.run(with_server, seed, set_up_gallery, requests: 250)
}
