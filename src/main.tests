// These tests run the real server beside an empty database, on a simulated network and clock.
import sql
import server/access_test { Customer }
import server/db { Schema }
import server/request_search
import server/scenarios { TestClient }
import server/test_db
import server/two_worlds
import ./book_model { Step }
import ./served_model
import ./trade_model { Event }
import ./scenes/helpers/clients {
  Person, add_account, add_person, add_plate, add_sheet, cancel_sale, consign, damage, destroy,
  etcher, merge, move_sheet, open_edition, pay, renumber, replace_sheet, restore, sell,
  set_commission, swap_numbers, withdraw,
}
import ./scenes/helpers/setups { FullEdition, TwoGalleries, seven_of_twenty }

with main

// Starts the server on a database that has had these migrations, and then these inserts.
pub fn with_server_on(migrations: [db.Step], inserts: [Sql], scene: fn()) {
  test_db.run(main, migrations, inserts: inserts, scene)
}

pub fn with_server(scene: fn()) { with_server_on(database.Migrations.steps, [], scene) }

// ## Privacy

type Secret =
  | consignment
  | sale
  | buyer_name
  | which_sheet_left
  | which_was_withdrawn
  | other_edition

test "a gallery and a buyer can't tell what happens to the rest of their edition" {
  set_time_limit(10m)
  secret = each(Secret.all)
  two_worlds.run(with_server, worlds => {
    (north, south) = (add_person("North", "gallery"), add_person("South", "gallery"))
    (ann, bo) = (add_person("Ann", "buyer", north.client), add_person("Bo", "buyer", south.client))
    (edition, seven) = seven_of_twenty()
    eight = add_sheet(edition, 8).int_at("id")
    _ = consign(add_sheet(edition, 1).int_at("id"), south)
    _ = sell(add_sheet(edition, 2).int_at("id"), bo)
    _ = consign(seven, north)

    outsiders = [south.client, bo.client]
    _ = match secret {
      :consignment => worlds.secretly(north.client, outsiders, () => consign(eight, north))
      :sale => worlds.secretly(ann.client, outsiders, () => sell(seven, ann, north.client))
      :buyer_name => worlds.secretly_either(
        north.client,
        outsiders,
        () => add_account(north.client, "Cy", "buyer"),
        () => add_account(north.client, "Di", "buyer"),
      )

      // Bo's count of others falls by one either way.
      :which_sheet_left => worlds.secretly_either(
        etcher(),
        outsiders,
        () => destroy(seven, north.client),
        () => merge(eight, into: seven),
      )

      // Bo is told of one withdrawn sheet, but not its number, or whether a gallery has it.
      :which_was_withdrawn =>
        worlds.secretly_either(etcher(), outsiders, () => withdraw(seven), () => withdraw(eight))

      // Bo is told that it has a sheet, but not whether that's still live.
      :other_edition => {
        sheet = add_sheet(open_edition(1, 5, name: "Sepia").int_at("id"), 1).int_at("id")
        worlds.secretly(etcher(), outsiders, () => withdraw(sheet))
      }
    }

    try_changes(outsiders, bo, edition, [seven, eight])
  })
}

// The outsiders go on to try every route, but can't make up fitting bodies for these.
fn try_changes(outsiders: [TestClient], buyer: Person, edition: Int, sheets: [Int]) {
  for outsider in outsiders {
    for sheet in sheets {
      _ = sell(sheet, buyer, outsider)
      _ = damage(sheet, outsider)
      _ = restore(sheet, outsider)
      _ = replace_sheet(sheet, by: outsider)
      _ = renumber(sheet, 9, outsider)
      _ = swap_numbers(sheet, sheets[0], outsider)
      _ = move_sheet(sheet, edition, 9, outsider)
      _ = merge(sheet, into: sheets[0], by: outsider)
    }
  }
}

type Dealing = price | commission | payment | cancellation

test "a gallery and a buyer can't tell what another gallery charges, keeps or pays" {
  set_time_limit(10m)
  secret = each(Dealing.all)
  two_worlds.run(with_server, worlds => {
    TwoGalleries { north, south, ann, bo } = TwoGalleries()
    FullEdition { edition, a, b, c, .. } = FullEdition()
    for sheet in [a, b] { _ = consign(sheet, north) }
    _ = sell(a, ann, north.client, price: 900)

    outsiders = [south.client, bo.client]
    _ = match secret {
      :price => worlds.secretly_either(
        north.client,
        outsiders,
        () => sell(b, ann, north.client, price: 100),
        () => sell(b, ann, north.client, price: 200),
      )
      :commission => worlds.secretly(etcher(), outsiders, () => set_commission(north, 55))
      :payment => worlds.secretly(north.client, outsiders, () => pay(north, 300))
      :cancellation => worlds.secretly(north.client, outsiders, () => cancel_sale(a))
    }

    // South's lines come after the secret, so a `next` that counted everyone's would give it away.
    _ = consign(c, south)
    _ = sell(c, bo, south.client, price: 500)
    _ = pay(south, 500)
    worlds.also_get([north, south].map(gallery => "/accounts/{gallery.id}/statement?limit=1"))
    try_changes(outsiders, bo, edition, [a, b])
  })
}

// ## Every route at once

test "the server agrees with the model, in what it accepts and what it shows" (steps: [Step; 120]) {
  set_time_limit(10m)
  with_server(() => served_model.compare(steps))
}

test "statements agree with the model, however a print is resold and replaced" (
  events: [Event; 11],
) {
  set_time_limit(10m)
  with_server(() => served_model.compare(trade_model.steps_for(events)))
}

// A gallery and one of its buyers, with a sheet for each thing that can happen to one.
fn set_up_gallery(name: Str) -> Customer {
  gallery = add_person("{name} gallery", "gallery")
  buyer = add_person("{name} buyer", "buyer", gallery.client)
  edition = open_edition(add_plate("{name} plate"), 9, name: "{name} edition").int_at("id")
  ids = [1, 2, 3, 4, 5, 6].map(number => add_sheet(edition, number).int_at("id"))
  for id in ids { _ = consign(id, gallery) }
  for id in ids[..2] { _ = sell(id, buyer, gallery.client, price: 900) }
  _ = damage(ids[5], gallery.client)
  _ = withdraw(ids[5])
  _ = restore(ids[5])
  _ = damage(ids[2])
  _ = replace_sheet(ids[2])
  _ = swap_numbers(ids[4], ids[5])
  _ = renumber(ids[4], 8)
  _ = move_sheet(ids[3], edition, 7)
  _ = merge(ids[3], into: ids[4])
  _ = set_commission(gallery, 40)
  for amount in [700, -200] { _ = pay(gallery, amount) }
  statement = "/accounts/{gallery.id}/statement"
  _ = gallery.client.get(
    "{statement}?after={gallery.client.get("{statement}?limit=1").text_at("next")}"
  )
  _ = gallery.client.get("/sheets?after={gallery.client.get("/sheets?limit=1").text_at("next")}")
  _ = buyer.client.get("/prints?after={buyer.client.get("/prints?limit=1").text_at("next")}")

  Customer {
    people: [gallery.client, buyer.client],
    staff: [etcher()],
    staff_only: [
      "/accounts/:id/token", "/plates/*", "/editions/*", "/sheets/:id/consign",
      "/sheets/:id/cancel-sale", "/sheets/:id/withdraw", "/sheets/:id/replace",
      "/sheets/:id/renumber", "/sheets/:id/swap", "/sheets/:id/move", "/sheets/:id/merge",
      "/sheets/:id/restore", "/sheets/:id/history", "/accounts/:id", "/accounts/:id/payments",
    ],
    refused: [(buyer.client, "/* except /prints/*")],
  }
}

test "each route keeps galleries and their buyers apart" {
  set_time_limit(10m)
  access_test.run(with_server, set_up_gallery)
}

// Each seed takes about half a minute on Postgres, and there would otherwise be 128.
type SearchSeed = u8 where it < 8

test "no sequence of requests breaks one of the database's rules or gets a 500" (seed: SearchSeed) {
  set_time_limit(10m)
  request_search.run(with_server, seed, set_up_gallery, requests: 250)
}
