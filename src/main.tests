// These tests run the real server beside an empty database, on a simulated network and clock.
import keys { FakeKeys }
import sql
import tasks
import server/access_test { Customer }
import server/db { Schema }
import server/request_search
import server/scenarios { TestClient, wait }
import server/test_db
import server/two_worlds
import ./book_model { Step }
import ./served_model
import ./trade_model { Event }
import ./scenes/helpers/clients {
  Person, actions_of, add_account, add_person, add_plate, add_sheet, balance_of, cancel_sale,
  conflict, consign, damage, destroy, etcher, etcher_token, merge, move_sheet, numbers_of,
  open_edition, pay, renumber, replace_sheet, restore, sell, set_commission, set_limit,
  statement_of, swap_numbers, withdraw,
}
import ./scenes/helpers/plain_sql { hold_up_changes, hold_up_lines }
import ./scenes/helpers/setups { FullEdition, TwoGalleries, gallery_changes, seven_of_twenty }

with scenarios

// Starts the server on a database that has had these migrations, and then these inserts.
pub fn with_server_on(migrations: [db.Step], inserts: [Sql], scene: fn()) {
  // The test database accepts any client, so its password is empty.
  secrets = FakeKeys.with_keys([("DATABASE_URL", "".bytes), ("ETCHER_TOKEN", etcher_token.bytes)])
  with Keys, KeyChecks = take secrets { test_db.run(main, migrations, inserts: inserts, scene) }
}

pub fn with_server(scene: fn()) { with_server_on(database.Migrations.steps, [], scene) }

// ## Privacy

type Secret =
  | consignment
  | sale
  | buyer_name
  | which_sheet_left
  | which_was_withdrawn
  | other_edition

test "a gallery and a buyer can't tell what happens to the rest of their edition" {
  set_time_limit(10m)
  secret = each(Secret.all)
  two_worlds.run(with_server, worlds => {
    (north, south) = (add_person("North", "gallery"), add_person("South", "gallery"))
    (ann, bo) = (add_person("Ann", "buyer", north.client), add_person("Bo", "buyer", south.client))
    (edition, seven) = seven_of_twenty()
    eight = add_sheet(edition, 8).int_at("id")
    _ = consign(add_sheet(edition, 1).int_at("id"), south)
    _ = sell(add_sheet(edition, 2).int_at("id"), bo)
    _ = consign(seven, north)

    outsiders = [south.client, bo.client]
    _ = match secret {
      :consignment => worlds.secretly(north.client, outsiders, () => consign(eight, north))
      :sale => worlds.secretly(ann.client, outsiders, () => sell(seven, ann, north.client))
      :buyer_name => worlds.secretly_either(
        north.client,
        outsiders,
        () => add_account(north.client, "Cy", "buyer"),
        () => add_account(north.client, "Di", "buyer"),
      )

      // Bo's count of others falls by one either way.
      :which_sheet_left => worlds.secretly_either(
        etcher(),
        outsiders,
        () => destroy(seven, north.client),
        () => merge(eight, into: seven),
      )

      // Bo is told of one withdrawn sheet, but not its number, or whether a gallery has it.
      :which_was_withdrawn =>
        worlds.secretly_either(etcher(), outsiders, () => withdraw(seven), () => withdraw(eight))

      // Bo is told that it has a sheet, but not whether that's still live.
      :other_edition => {
        sheet = add_sheet(open_edition(1, 5, name: "Sepia").int_at("id"), 1).int_at("id")
        worlds.secretly(etcher(), outsiders, () => withdraw(sheet))
      }
    }

    try_changes(outsiders, bo, edition, [seven, eight])
  })
}

// The outsiders go on to try every route, but can't make up fitting bodies for these.
fn try_changes(outsiders: [TestClient], buyer: Person, edition: Int, sheets: [Int]) {
  for outsider in outsiders {
    for sheet in sheets {
      _ = sell(sheet, buyer, outsider)
      _ = damage(sheet, outsider)
      _ = restore(sheet, outsider)
      _ = replace_sheet(sheet, by: outsider)
      _ = renumber(sheet, 9, outsider)
      _ = swap_numbers(sheet, sheets[0], outsider)
      _ = move_sheet(sheet, edition, 9, outsider)
      _ = merge(sheet, into: sheets[0], by: outsider)
    }
  }
}

type Dealing = price | commission | payment | cancellation

test "a gallery and a buyer can't tell what another gallery charges, keeps or pays" {
  set_time_limit(10m)
  secret = each(Dealing.all)
  two_worlds.run(with_server, worlds => {
    TwoGalleries { north, south, ann, bo } = TwoGalleries()
    FullEdition { edition, a, b, c, .. } = FullEdition()
    for sheet in [a, b] { _ = consign(sheet, north) }
    _ = sell(a, ann, north.client, price: 900)

    outsiders = [south.client, bo.client]
    _ = match secret {
      :price => worlds.secretly_either(
        north.client,
        outsiders,
        () => sell(b, ann, north.client, price: 100),
        () => sell(b, ann, north.client, price: 200),
      )
      :commission => worlds.secretly(etcher(), outsiders, () => set_commission(north, 55))
      :payment => worlds.secretly(north.client, outsiders, () => pay(north, 300))
      :cancellation => worlds.secretly(north.client, outsiders, () => cancel_sale(a))
    }

    // South's lines come after the secret, so a `next` that counted everyone's would give it away.
    _ = consign(c, south)
    _ = sell(c, bo, south.client, price: 500)
    _ = pay(south, 500)
    worlds.also_get([north, south].map(gallery => "/accounts/{gallery.id}/statement?limit=1"))
    try_changes(outsiders, bo, edition, [a, b])
  })
}

// ## Failures and races

test "a retried replacement is made once, whichever reply is lost" {
  set_time_limit(120s)
  with_server(() => {
    (_, seven) = seven_of_twenty()
    _ = destroy(seven)
    retrying = etcher().with_header("idempotency-key", "k")
    _ = simulate(only: [:lost_reply], () => replace_sheet(seven, by: retrying))
    expect replace_sheet(seven, by: retrying).status() == 201
    expect etcher().get("/sheets").int_at("items.size") == 2
  })
}

test "whatever fails, a replacement is saved whole or not at all" {
  set_time_limit(120s)
  with_server(() => {
    (_, seven) = seven_of_twenty()
    _ = damage(seven)
    reply = simulate(() => replace_sheet(seven))
    saved = test_db.rows("select string_agg(status, ' ' order by id) from sheet")[0][0]
    expect saved == "withdrawn live" or (saved == "live" and reply.end is not :status(201))
  })
}

test "whatever fails, a swap is saved whole or not at all" {
  set_time_limit(120s)
  with_server(() => {
    FullEdition { a, b, .. } = FullEdition()
    reply = simulate(() => swap_numbers(a, b))
    saved = test_db.rows("select string_agg(number::text, ' ' order by id) from sheet")[0][0]
    expect saved == "2 1 3" or (saved == "1 2 3" and reply.end is not :status(200))
  })
}

test "whatever fails, a restore is saved with its entry, or not at all" {
  set_time_limit(120s)
  with_server(() => {
    (_, seven) = seven_of_twenty()
    _ = destroy(seven)
    reply = simulate(() => restore(seven))
    saved = test_db.rows("select status || ' ' || (select count(*) from history) from sheet")[0][0]
    expect saved == "live 3" or (saved == "destroyed 2" and reply.end is not :status(200))
  })
}

// Returns sheet 1's buyer, how many entries it has, and what each line added.
fn saved_trade() -> Text {
  test_db.rows("""
    select concat_ws(' ', coalesce(buyer_id::text, 'unsold'),
      (select count(*) from history where sheet_id = 1),
      (select string_agg(due::text, ' ' order by position) from line))
    from sheet where id = 1
    """)[0][0]
    else panic("concat_ws is never null")
}

test "whatever fails, a sale or a cancellation is saved with its entry and line, or not at all" {
  set_time_limit(120s)
  cancels = each(false, true)
  with_server(() => {
    TwoGalleries { north, ann, .. } = TwoGalleries()
    (_, seven) = seven_of_twenty()
    _ = consign(seven, north)
    if cancels { _ = sell(seven, ann, price: 1000) }

    before = saved_trade()
    reply = simulate(() => if cancels {
      cancel_sale(seven)
    } else {
      sell(seven, ann, north.client, price: 1000)
    })

    (saved, whole) = (saved_trade(), if cancels { "unsold 4 600 -600" } else { "{ann.id} 3 600" })
    expect saved == whole or (saved == before and reply.end is not :status(200))
  })
}

test "a retried payment is recorded once, whichever reply is lost" {
  set_time_limit(120s)
  with_server(() => {
    north = add_person("North", "gallery")
    retrying = etcher().with_header("idempotency-key", "k")
    _ = simulate(only: [:lost_reply], () => pay(north, 100, retrying))
    expect pay(north, 100, retrying).status() == 201 and balance_of(north) == -100
  })
}

test "a sale that's recorded or canceled twice at once is charged and reversed once" {
  with_server(() => {
    TwoGalleries { north, ann, .. } = TwoGalleries()
    (_, seven) = seven_of_twenty()
    _ = consign(seven, north)
    sellers = [north.client, etcher()]
    sales = tasks.map_index(2, i => sell(seven, ann, sellers[i], price: 1000).status())
    expect sales is [200, 409] | [404, 200] and balance_of(north) == 600

    statuses = tasks
      .map_index(3, i => if i == 0 { pay(north, 50) } else { cancel_sale(seven) })
      .map(reply => reply.status())
    expect statuses.sorted() == [200, 201, 409]
    expect statement_of(north).int_at("items.size") == 3 and balance_of(north) == -50
    expect actions_of(seven) == "enter consign sell cancel-sale"
  })
}

test "setting a commission waits for a sale that's being charged at the old one" {
  with_server(() => {
    TwoGalleries { north, ann, .. } = TwoGalleries()
    (_, seven) = seven_of_twenty()
    _ = consign(seven, north)
    (at_reply, _, _) = tasks.all(
      () => {
        wait(1s)
        expect set_commission(north, 10).status() == 200
        balance_of(north)
      },
      () => {
        wait(500ms)
        sell(seven, ann, price: 1000)
      },
      hold_up_lines,
    )

    expect at_reply == 600
  })
}

test "swaps that share a sheet take turns, and a reader never sees one half done" {
  with_server(() => {
    FullEdition { a, b, c, .. } = FullEdition()
    (with_b, with_c, _) = tasks.all(
      () => swap_numbers(a, b),
      () => swap_numbers(a, c),
      () => {
        for _ in 0..10 {
          listed = etcher().get("/sheets")
          expect [0, 1, 2].map(at => listed.int_at("items.{at}.number")).sorted() == [1, 2, 3]
        }
      },
    )

    expect with_b.int_at("number") == 2 and with_c.int_at("number") == 3
    expect numbers_of([a, b, c]) is [3, 1, 2] | [2, 3, 1]
  })
}

test "when a sheet is sold as it's swapped, its buyer keeps the number that the sale showed" {
  with_server(() => {
    ann = add_person("Ann", "buyer")
    FullEdition { a, b, .. } = FullEdition()
    delay = each(0ms, 1ms, 2ms)  // A sale looks its buyer up first, so it needs a start to win.
    (sale, swapped) = tasks.all(
      () => sell(b, ann),
      () => {
        wait(delay)
        swap_numbers(a, b)
      },
    )

    number = sale.int_at("number")
    expect ann.client.get("/prints/{b}").int_at("number") == number
    expect (number, swapped.status()) is (1, 200) | (2, 409)
  })
}

// A change that races a restore, with the code that the loser gets.
table Rival   | if_first: Str      | if_second: Str {
  new_entry   | "number_taken"     | "number_taken"
  lower_limit | "over_limit"       | "limit_too_low"
  replacement | "already_replaced" | "not_damaged"
  same_again  | "already_live"     | "already_live"
}

test "when a restore races a change that rules it out, only the first is made" {
  with_server(() => {
    (edition, seven) = seven_of_twenty()
    _ = destroy(seven)
    (rival, is_restore_first) = (each(Rival.all), each(false, true))
    (restored, other, _) = tasks.all(
      () => {
        wait(if is_restore_first { 500ms } else { 1500ms })
        restore(seven)
      },
      () => {
        wait(1s)
        match rival {
          :new_entry => add_sheet(edition, 7)
          :lower_limit => set_limit(edition, 6)
          :replacement => replace_sheet(seven)
          :same_again => restore(seven)
        }
      },
      hold_up_changes,
    )

    if is_restore_first {
      expect restored.status() == 200 and conflict(other) == rival.if_second
    } else {
      expect conflict(restored) == rival.if_first
    }
  })
}

test "when a gallery sells a sheet as it's sent to another, only one of those happens" {
  with_server(() => {
    (north, south) = (add_person("North", "gallery"), add_person("South", "gallery"))
    ann = add_person("Ann", "buyer", north.client)
    (_, seven) = seven_of_twenty()
    _ = consign(seven, north)
    sale = each(0, 1)
    statuses = tasks.map_index(2, i => {
      if i == sale {
        sell(seven, ann, north.client).status()
      } else {
        consign(seven, south).status()
      }
    })

    is_sold = ann.client.get("/prints/{seven}").status() == 200
    expect (statuses[sale], statuses[1 - sale]) == if is_sold { (200, 409) } else { (404, 200) }
  })
}

test "a gallery can't finish a sale after its token has been revoked" {
  with_server(() => {
    north = add_person("North", "gallery")
    ann = add_person("Ann", "buyer", north.client)
    (_, seven) = seven_of_twenty()
    _ = consign(seven, north)
    statuses = tasks.map_index(2, i => {
      if i == 0 {
        return sell(seven, ann, north.client.with_slow_body(2s)).status()
      }

      wait(1s)
      etcher().delete("/accounts/{north.id}/token").status()
    })

    expect statuses == [401, 204]
    expect etcher().get("/sheets/{seven}").json_at("was_sold") == "false"
  })
}

fn accounts_and_sheets() -> Text {
  etcher().get("/accounts").body + etcher().get("/sheets").body
}

test "once a token has been revoked or replaced, no change that it had begun is saved" {
  set_time_limit(120s)
  method = each("DELETE", "POST")
  with_server(() => {
    for change in gallery_changes() {
      (at_reply, _, _) = tasks.all(
        () => {
          wait(1s)
          reply = etcher().call(method, "/accounts/{change.gallery.id}/token", "")
          expect reply.status() == if method == "POST" { 201 } else { 204 }
          accounts_and_sheets()
        },
        () => {
          wait(500ms)
          change.send(change.gallery.client)
        },
        hold_up_changes,
      )

      expect accounts_and_sheets() == at_reply
    }
  })
}

// ## Every route at once

test "the server agrees with the model, in what it accepts and what it shows" (steps: [Step; 120]) {
  set_time_limit(10m)
  with_server(() => served_model.compare(steps))
}

test "statements agree with the model, however a print is resold and replaced" (
  events: [Event; 11],
) {
  set_time_limit(10m)
  with_server(() => served_model.compare(trade_model.steps_for(events)))
}

// A gallery and one of its buyers, with a sheet for each thing that can happen to one.
fn set_up_gallery(name: Str) -> Customer {
  gallery = add_person("{name} gallery", "gallery")
  buyer = add_person("{name} buyer", "buyer", gallery.client)
  edition = open_edition(add_plate("{name} plate"), 9, name: "{name} edition").int_at("id")
  ids = [1, 2, 3, 4, 5, 6].map(number => add_sheet(edition, number).int_at("id"))
  for id in ids { _ = consign(id, gallery) }
  for id in ids[..2] { _ = sell(id, buyer, gallery.client, price: 900) }
  _ = damage(ids[5], gallery.client)
  _ = withdraw(ids[5])
  _ = restore(ids[5])
  _ = damage(ids[2])
  _ = replace_sheet(ids[2])
  _ = swap_numbers(ids[4], ids[5])
  _ = renumber(ids[4], 8)
  _ = move_sheet(ids[3], edition, 7)
  _ = merge(ids[3], into: ids[4])
  _ = set_commission(gallery, 40)
  for amount in [700, -200] { _ = pay(gallery, amount) }
  statement = "/accounts/{gallery.id}/statement"
  _ = gallery.client.get(
    "{statement}?after={gallery.client.get("{statement}?limit=1").text_at("next")}"
  )
  _ = gallery.client.get("/sheets?after={gallery.client.get("/sheets?limit=1").text_at("next")}")
  _ = buyer.client.get("/prints?after={buyer.client.get("/prints?limit=1").text_at("next")}")

  Customer {
    people: [gallery.client, buyer.client],
    staff: [etcher()],
    staff_only: [
      "/accounts/:id/token", "/plates/*", "/editions/*", "/sheets/:id/consign",
      "/sheets/:id/cancel-sale", "/sheets/:id/withdraw", "/sheets/:id/replace",
      "/sheets/:id/renumber", "/sheets/:id/swap", "/sheets/:id/move", "/sheets/:id/merge",
      "/sheets/:id/restore", "/sheets/:id/history", "/accounts/:id", "/accounts/:id/payments",
    ],
    refused: [(buyer.client, "/* except /prints/*")],
  }
}

test "each route keeps galleries and their buyers apart" {
  set_time_limit(10m)
  access_test.run(with_server, set_up_gallery)
}

// Each seed takes about half a minute on Postgres, and there would otherwise be 128.
type SearchSeed = u8 where it < 8

test "no sequence of requests breaks one of the database's rules or gets a 500" (seed: SearchSeed) {
  set_time_limit(10m)
  request_search.run(with_server, seed, set_up_gallery, requests: 250)
}
