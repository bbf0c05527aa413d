// These tests run the real server beside an empty database, on a simulated network and clock.
import json
import keys { FakeKeys }
import sql
import tasks
import server/access_test { Customer }
import server/db { Schema }
import server/rate
import server/request_search
import server/scenarios { TestClient, anonymous, served_routes, wait }
import server/test_db
import server/two_worlds
import ./book_model { Step }
import ./served_model
import ./trade_model { Event }
import ./scenes/helpers/clients {
  Person, actions_of, add_account, add_person, add_plate, add_sheet, balance_of, cancel_sale,
  column, conflict, consign, damage, destroy, etcher, etcher_token, merge, move_sheet, numbers_of,
  open_edition, pay, renumber, replace_sheet, restore, rework, sell, set_commission, set_limit,
  statement_of, swap_numbers, withdraw,
}
import ./scenes/helpers/plain_sql { hold_up_changes, hold_up_lines, run_sql }
import ./scenes/helpers/setups { FullEdition, TwoGalleries, gallery_changes, seven_of_twenty }

with scenarios

// Starts the server on a database that has had these migrations, and then these inserts.
pub fn with_server_on(migrations: [db.Step], inserts: [Sql], scene: fn()) {
  // The test database accepts any client, so its password is empty.
  secrets = FakeKeys.with_keys([("DATABASE_URL", "".bytes), ("ETCHER_TOKEN", etcher_token.bytes)])
  with Keys, KeyChecks = take secrets { test_db.run(main, migrations, inserts: inserts, scene) }
}

pub fn with_server(scene: fn()) { with_server_on(database.Migrations.steps, [], scene) }

// ## Input

test "a query parameter that the route doesn't take gets 400" {
  with_server(() => {
    TwoGalleries { north, ann, .. } = TwoGalleries()
    FullEdition { a, b, .. } = FullEdition()
    _ = consign(a, north)
    sale = json.object().put("buyer_id", ann.id).finish()
    expect north.client.post("/sheets/{a}/sell?price=10000", sale).status() == 400
    expect north.client.get("/sheets/{a}").status() == 200
    expect statement_of(north).int_at("items.size") == 0

    for query in [
      "buyer_id=5", "plate_id=1", "status=live&x", "Limit=1", "=1", "%FF=1", "?limit=1",
    ] {
      expect etcher().get("/sheets?{query}").status() == 400
    }

    expect etcher().get("/sheets/{a}?status=live").status() == 400
    expect ["", "&", "%6Cimit=1&"].all(query => etcher().get("/sheets?{query}").status() == 200)

    next = etcher().get("/sheets?status=live&limit=1").text_at("next")
    expect column(etcher().get("/sheets?status=live&limit=1&after={next}"), "id") == "{b}"
    expect anonymous().get("/healthz?x=1").status() == 200
  })
}

test "a change that takes no body accepts none or an empty object, and no other" {
  with_server(() => {
    FullEdition { b, c, .. } = FullEdition()
    _ = withdraw(b)
    refused = etcher().post("/sheets/{b}/restore", `{"number":3}`)
    expect refused.status() == 400 and refused.text_at("error").contains("takes no body")
    expect etcher().post("/sheets/{c}/destroy", "nonsense").status() == 400
    expect column(etcher().get("/sheets"), "status") == "live withdrawn live"

    expect etcher().post("/sheets/{b}/restore", each(`{}`, " \{ }\n")).status() == 200
    expect etcher().post("/sheets/{c}/destroy", "", :json).status() == 200
  })
}

test "stray input is judged after the caller, and counts toward a gallery's quota"
    with rate.Rates = rate.Meter.new() {
  with_server(() => {
    TwoGalleries { north, ann, .. } = TwoGalleries()
    rate.enforce(access.changes_per_gallery, "{north.id}", 9999)
    (query, body) = each(("?x=1", ""), ("", "nonsense"))
    expect anonymous().post("/sheets/1/destroy{query}", body).status() == 401
    expect ann.client.post("/sheets/1/destroy{query}", body).status() == 403
    expect north.client.post("/sheets/1/restore{query}", body).status() == 403
    expect etcher().post("/sheets/1/frame{query}", body).status() == 404
    for status in [400, 429] {
      expect north.client.post("/sheets/1/destroy{query}", body).status() == status
    }
  })
}

// Returns a method and a path for each route but the health check. A gallery, a plate, an edition
// and a sheet are added with the id that's in the paths.
fn routes_to_rows() -> List<(Text, Text)> {
  expect add_person("North", "gallery").id == 2
  expect seven_of_twenty() == (1, 1) and seven_of_twenty() == (2, 2)
  served_routes()
    .filter(((_, pattern)) => pattern != "/healthz")
    .map(((method, pattern)) => (method, pattern.replace(":id", "2")))
}

// No parameter can have this value. So a route has to refuse it, whether or not it takes that name.
test "no route ignores a query parameter" {
  with_server(() => {
    for (method, path) in routes_to_rows() {
      for name in [
        "after", "limit", "plate_id", "edition_id", "gallery_id", "status", "price", "id",
      ] {
        reply = etcher().call(method, "{path}?{name}=*", "")
        expect reply.status() == 400 and reply.text_at("error").starts_with(name)
      }
    }
  })
}

test "a route takes after and limit just if it's a list" {
  with_server(() => {
    for (_, path) in routes_to_rows().filter(route => route.0 == "GET") {
      is_list = etcher().get(path).body.contains(`"items":`)
      expect etcher().get("{path}?after=&limit=1").status() == if is_list { 200 } else { 400 }
    }
  })
}

test "no change ignores a body" {
  with_server(() => {
    for (method, path) in routes_to_rows().filter(route => route.0 != "GET") {
      for body in [`{"stray":null}`, `{}{}`, "[]", "null", "0", `""`, " ", "nonsense"] {
        expect etcher().call(method, path, body).status() == 400
      }
    }
  })
}

test "a title or a name can't be invisible, but may have an invisible character" {
  with_server(() => {
    FullEdition { plate, edition, .. } = FullEdition()
    (name, is_blank) = each(("\u{200B}", true), (" \u{FEFF} ", true), ("He\u{200D}ron", false))
    title = json.object().put("title", name).finish()
    for (field, reply) in [
      ("title", etcher().post("/plates", title)),
      ("title", etcher().patch("/plates/{plate}", title)),
      ("name", open_edition(plate, 3, name: name)),
      ("name", etcher().patch("/editions/{edition}", json.object().put("name", name).finish())),
      ("name", add_account(etcher(), name, "buyer")),
    ] {
      expect if is_blank { reply.status() == 400 } else { reply.text_at(field) == name }
    }
  })
}

// ## Privacy

type Secret =
  | consignment
  | sale
  | buyer_name
  | which_sheet_left
  | which_was_withdrawn
  | other_edition

test "a gallery and a buyer can't tell what happens to the rest of their edition" {
  set_time_limit(10m)
  secret = each(Secret.all)
  two_worlds.run(with_server, worlds => {
    (north, south) = (add_person("North", "gallery"), add_person("South", "gallery"))
    (ann, bo) = (add_person("Ann", "buyer", north.client), add_person("Bo", "buyer", south.client))
    (edition, seven) = seven_of_twenty()
    eight = add_sheet(edition, 8).int_at("id")
    _ = consign(add_sheet(edition, 1).int_at("id"), south)
    _ = sell(add_sheet(edition, 2).int_at("id"), bo)
    _ = consign(seven, north)

    outsiders = [south.client, bo.client]
    _ = match secret {
      :consignment => worlds.secretly(north.client, outsiders, () => consign(eight, north))
      :sale => worlds.secretly(ann.client, outsiders, () => sell(seven, ann, north.client))
      :buyer_name => worlds.secretly_either(
        north.client,
        outsiders,
        () => add_account(north.client, "Cy", "buyer"),
        () => add_account(north.client, "Di", "buyer"),
      )

      // Bo's count of others falls by one either way.
      :which_sheet_left => worlds.secretly_either(
        etcher(),
        outsiders,
        () => destroy(seven, north.client),
        () => merge(eight, into: seven),
      )

      // Bo is told of one withdrawn sheet, but not its number, or whether a gallery has it.
      :which_was_withdrawn =>
        worlds.secretly_either(etcher(), outsiders, () => withdraw(seven), () => withdraw(eight))

      // Bo is told that it has a sheet, but not whether that's still live.
      :other_edition => {
        sheet = add_sheet(open_edition(1, 5, name: "Sepia").int_at("id"), 1).int_at("id")
        worlds.secretly(etcher(), outsiders, () => withdraw(sheet))
      }
    }

    try_changes(outsiders, bo, edition, [seven, eight])
  })
}

// The outsiders go on to try every route, but can't make up fitting bodies for these.
fn try_changes(outsiders: [TestClient], buyer: Person, edition: Int, sheets: [Int]) {
  for outsider in outsiders {
    for sheet in sheets {
      _ = sell(sheet, buyer, outsider)
      _ = damage(sheet, outsider)
      _ = restore(sheet, outsider)
      _ = replace_sheet(sheet, by: outsider)
      _ = renumber(sheet, 9, outsider)
      _ = swap_numbers(sheet, sheets[0], outsider)
      _ = move_sheet(sheet, edition, 9, outsider)
      _ = merge(sheet, into: sheets[0], by: outsider)
    }
  }
}

type Dealing = price | commission | payment | cancellation

test "a gallery and a buyer can't tell what another gallery charges, keeps or pays" {
  set_time_limit(10m)
  secret = each(Dealing.all)
  two_worlds.run(with_server, worlds => {
    TwoGalleries { north, south, ann, bo } = TwoGalleries()
    FullEdition { edition, a, b, c, .. } = FullEdition()
    for sheet in [a, b] { _ = consign(sheet, north) }
    _ = sell(a, ann, north.client, price: 900)

    outsiders = [south.client, bo.client]
    _ = match secret {
      :price => worlds.secretly_either(
        north.client,
        outsiders,
        () => sell(b, ann, north.client, price: 100),
        () => sell(b, ann, north.client, price: 200),
      )
      :commission => worlds.secretly(etcher(), outsiders, () => set_commission(north, 55))
      :payment => worlds.secretly(north.client, outsiders, () => pay(north, 300))
      :cancellation => worlds.secretly(north.client, outsiders, () => cancel_sale(a))
    }

    // South's lines come after the secret, so a `next` that counted everyone's would give it away.
    _ = consign(c, south)
    _ = sell(c, bo, south.client, price: 500)
    _ = pay(south, 500)
    worlds.also_get([north, south].map(gallery => "/accounts/{gallery.id}/statement?limit=1"))
    try_changes(outsiders, bo, edition, [a, b])
  })
}

// ## Failures and races

test "a retried replacement is made once, whichever reply is lost" {
  set_time_limit(120s)
  with_server(() => {
    (_, seven) = seven_of_twenty()
    _ = destroy(seven)
    retrying = etcher().with_header("idempotency-key", "k")
    _ = simulate(only: [:lost_reply], () => replace_sheet(seven, by: retrying))
    expect replace_sheet(seven, by: retrying).status() == 201
    expect etcher().get("/sheets").int_at("items.size") == 2
  })
}

test "whatever fails, a replacement is saved whole or not at all" {
  set_time_limit(120s)
  with_server(() => {
    (_, seven) = seven_of_twenty()
    _ = damage(seven)
    reply = simulate(() => replace_sheet(seven))
    saved = test_db.rows("select string_agg(status, ' ' order by id) from sheet")[0][0]
    expect saved == "withdrawn live" or (saved == "live" and reply.end is not :status(201))
  })
}

test "whatever fails, a swap is saved whole or not at all" {
  set_time_limit(120s)
  with_server(() => {
    FullEdition { a, b, .. } = FullEdition()
    reply = simulate(() => swap_numbers(a, b))
    saved = test_db.rows("select string_agg(number::text, ' ' order by id) from sheet")[0][0]
    expect saved == "2 1 3" or (saved == "1 2 3" and reply.end is not :status(200))
  })
}

test "whatever fails, a restore is saved with its entry, or not at all" {
  set_time_limit(120s)
  with_server(() => {
    (_, seven) = seven_of_twenty()
    _ = destroy(seven)
    reply = simulate(() => restore(seven))
    saved = test_db.rows("select status || ' ' || (select count(*) from history) from sheet")[0][0]
    expect saved == "live 3" or (saved == "destroyed 2" and reply.end is not :status(200))
  })
}

// Returns sheet 1's buyer, how many entries it has, and what each line added.
fn saved_trade() -> Text {
  test_db.rows("""
    select concat_ws(' ', coalesce(buyer_id::text, 'unsold'),
      (select count(*) from history where sheet_id = 1),
      (select string_agg(due::text, ' ' order by position) from line))
    from sheet where id = 1
    """)[0][0]
    else panic("concat_ws is never null")
}

test "whatever fails, a sale or a cancellation is saved with its entry and line, or not at all" {
  set_time_limit(120s)
  cancels = each(false, true)
  with_server(() => {
    TwoGalleries { north, ann, .. } = TwoGalleries()
    (_, seven) = seven_of_twenty()
    _ = consign(seven, north)
    if cancels { _ = sell(seven, ann, price: 1000) }

    before = saved_trade()
    reply = simulate(() => if cancels {
      cancel_sale(seven)
    } else {
      sell(seven, ann, north.client, price: 1000)
    })

    (saved, whole) = (saved_trade(), if cancels { "unsold 4 600 -600" } else { "{ann.id} 3 600" })
    expect saved == whole or (saved == before and reply.end is not :status(200))
  })
}

test "a retried payment is recorded once, whichever reply is lost" {
  set_time_limit(120s)
  with_server(() => {
    north = add_person("North", "gallery")
    retrying = etcher().with_header("idempotency-key", "k")
    _ = simulate(only: [:lost_reply], () => pay(north, 100, retrying))
    expect pay(north, 100, retrying).status() == 201 and balance_of(north) == -100
  })
}

test "a sale that's recorded or canceled twice at once is charged and reversed once" {
  with_server(() => {
    TwoGalleries { north, ann, .. } = TwoGalleries()
    (_, seven) = seven_of_twenty()
    _ = consign(seven, north)
    sellers = [north.client, etcher()]
    sales = tasks.map_index(2, i => sell(seven, ann, sellers[i], price: 1000).status())
    expect sales is [200, 409] | [404, 200] and balance_of(north) == 600

    statuses = tasks
      .map_index(3, i => if i == 0 { pay(north, 50) } else { cancel_sale(seven) })
      .map(reply => reply.status())
    expect statuses.sorted() == [200, 201, 409]
    expect statement_of(north).int_at("items.size") == 3 and balance_of(north) == -50
    expect actions_of(seven) == "enter consign sell cancel-sale"
  })
}

test "setting a commission waits for a sale that's being charged at the old one" {
  with_server(() => {
    TwoGalleries { north, ann, .. } = TwoGalleries()
    (_, seven) = seven_of_twenty()
    _ = consign(seven, north)
    (at_reply, _, _) = tasks.all(
      () => {
        wait(1s)
        expect set_commission(north, 10).status() == 200
        balance_of(north)
      },
      () => {
        wait(500ms)
        sell(seven, ann, price: 1000)
      },
      hold_up_lines,
    )

    expect at_reply == 600
  })
}

test "swaps that share a sheet take turns, and a reader never sees one half done" {
  with_server(() => {
    FullEdition { a, b, c, .. } = FullEdition()
    (with_b, with_c, _) = tasks.all(
      () => swap_numbers(a, b),
      () => swap_numbers(a, c),
      () => {
        for _ in 0..10 {
          listed = etcher().get("/sheets")
          expect [0, 1, 2].map(at => listed.int_at("items.{at}.number")).sorted() == [1, 2, 3]
        }
      },
    )

    expect with_b.int_at("number") == 2 and with_c.int_at("number") == 3
    expect numbers_of([a, b, c]) is [3, 1, 2] | [2, 3, 1]
  })
}

test "when a sheet is sold as it's swapped, its buyer keeps the number that the sale showed" {
  with_server(() => {
    ann = add_person("Ann", "buyer")
    FullEdition { a, b, .. } = FullEdition()
    delay = each(0ms, 1ms, 2ms)  // A sale looks its buyer up first, so it needs a start to win.
    (sale, swapped) = tasks.all(
      () => sell(b, ann),
      () => {
        wait(delay)
        swap_numbers(a, b)
      },
    )

    number = sale.int_at("number")
    expect ann.client.get("/prints/{b}").int_at("number") == number
    expect (number, swapped.status()) is (1, 200) | (2, 409)
  })
}

// A change that races a restore, with the code that the loser gets.
table Rival   | if_first: Str      | if_second: Str {
  new_entry   | "number_taken"     | "number_taken"
  lower_limit | "over_limit"       | "limit_too_low"
  replacement | "already_replaced" | "not_damaged"
  same_again  | "already_live"     | "already_live"
}

test "when a restore races a change that rules it out, only the first is made" {
  with_server(() => {
    (edition, seven) = seven_of_twenty()
    _ = destroy(seven)
    (rival, is_restore_first) = (each(Rival.all), each(false, true))
    (restored, other, _) = tasks.all(
      () => {
        wait(if is_restore_first { 500ms } else { 1500ms })
        restore(seven)
      },
      () => {
        wait(1s)
        match rival {
          :new_entry => add_sheet(edition, 7)
          :lower_limit => set_limit(edition, 6)
          :replacement => replace_sheet(seven)
          :same_again => restore(seven)
        }
      },
      hold_up_changes,
    )

    if is_restore_first {
      expect restored.status() == 200 and conflict(other) == rival.if_second
    } else {
      expect conflict(restored) == rival.if_first
    }
  })
}

test "when a gallery sells a sheet as it's sent to another, only one of those happens" {
  with_server(() => {
    (north, south) = (add_person("North", "gallery"), add_person("South", "gallery"))
    ann = add_person("Ann", "buyer", north.client)
    (_, seven) = seven_of_twenty()
    _ = consign(seven, north)
    sale = each(0, 1)
    statuses = tasks.map_index(2, i => {
      if i == sale {
        sell(seven, ann, north.client).status()
      } else {
        consign(seven, south).status()
      }
    })

    is_sold = ann.client.get("/prints/{seven}").status() == 200
    expect (statuses[sale], statuses[1 - sale]) == if is_sold { (200, 409) } else { (404, 200) }
  })
}

test "a gallery can't finish a sale after its token has been revoked" {
  with_server(() => {
    north = add_person("North", "gallery")
    ann = add_person("Ann", "buyer", north.client)
    (_, seven) = seven_of_twenty()
    _ = consign(seven, north)
    statuses = tasks.map_index(2, i => {
      if i == 0 {
        return sell(seven, ann, north.client.with_slow_body(2s)).status()
      }

      wait(1s)
      etcher().delete("/accounts/{north.id}/token").status()
    })

    expect statuses == [401, 204]
    expect etcher().get("/sheets/{seven}").json_at("was_sold") == "false"
  })
}

fn accounts_and_sheets() -> Text {
  etcher().get("/accounts").body + etcher().get("/sheets").body
}

test "once a token has been revoked or replaced, no change that it had begun is saved" {
  set_time_limit(120s)
  method = each("DELETE", "POST")
  with_server(() => {
    for change in gallery_changes() {
      (at_reply, _, _) = tasks.all(
        () => {
          wait(1s)
          reply = etcher().call(method, "/accounts/{change.gallery.id}/token", "")
          expect reply.status() == if method == "POST" { 201 } else { 204 }
          accounts_and_sheets()
        },
        () => {
          wait(500ms)
          change.send(change.gallery.client)
        },
        hold_up_changes,
      )

      expect accounts_and_sheets() == at_reply
    }
  })
}

// ## The database's own rules

// Any other failure, such as a slip in the statement, fails the test.
fn rule_broken_by(statement: sql.Statement) -> Text? {
  run_sql(statement) catch e {
    match e.cause {
      :constraint(name) | :duplicate(name) | :foreign_key(name) => return name
      :rejected => return "{e.log_tag()}"  // This is how db_rules names a rule.
      else => fail e
    }
  }

  none
}

test "the database itself refuses a write that breaks a rule" {
  with_server(() => {
    (edition, seven) = seven_of_twenty()
    _ = add_sheet(edition, 8)
    _ = sell(seven, add_person("Ann", "buyer"))

    expect rule_broken_by("update sheet set number = 7 where number = 8") == "one_live_number"
    expect rule_broken_by("update sheet set number = 21 where number = 8") == "numbers_fit_limit"
    expect rule_broken_by(
      "update sheet set number = 21, was_sold = true, status = 'destroyed' where number = 8"
    ) == "numbers_fit_limit"
    expect rule_broken_by("update sheet set reworking = 1 where number = 8") == "one_reworking"
    expect rule_broken_by("update edition set size_limit = 21") == "promised_limit_never_rises"
    expect rule_broken_by("update edition set size_limit = 7") == "numbers_fit_limit"
    expect rule_broken_by("update sheet set number = 6 where number = 7") == "sales_are_remembered"
    expect rule_broken_by("update sheet set status = 'withdrawn' where number = 7")
      == "sold_ends_by_destruction"
    expect rule_broken_by("update sheet set was_sold = false, buyer_id = null where number = 7")
      == "sales_are_remembered"
    expect rule_broken_by("delete from sheet where number = 7") == "history_sheet_id_fkey"
    expect rule_broken_by("update sheet set number = 0 where number = 8") == "sheet_number_check"
    expect rule_broken_by("update sheet set buyer_id = 2 where number = 8") == "owned_is_sold"
    expect rule_broken_by("update sheet set gallery_id = 2 where number = 7") == "owned_is_sold"
    expect rule_broken_by("update sheet set replaced_by = {seven} where number = 8")
      == "replaced_is_not_live"
    expect rule_broken_by("update sheet set status = 'merged' where number = 8")
      == "merged_names_kept"

    // Like a sheet from before history was kept, this one has no entry to stop its deletion.
    run_sql("""
      insert into sheet (plate_id, reworking, edition_id, number, status)
      values (1, 0, {edition}, 1, 'live')
      """)
    expect rule_broken_by("delete from sheet where number = 1") == "sheets_are_kept"

    expect run_sql("update sheet set number = 9 where number = 8") succeeds
    expect run_sql("update edition set size_limit = 9") succeeds
  })
}

test "the database itself lets two sheets exchange numbers, but not stop halfway" {
  with_server(() => {
    FullEdition { a, b, .. } = FullEdition()
    expect rule_broken_by("update sheet set number = 2 where id = {a}") == "one_live_number"
    expect run_sql("update sheet set number = 3 - number where id in ({a}, {b})") succeeds
    expect numbers_of([a, b]) == [2, 1]
  })
}

test "the database itself keeps a sheet's reworking and its buyer" {
  with_server(() => {
    (_, seven) = seven_of_twenty()
    _ = sell(seven, add_person("Ann", "buyer"))
    (bo, quay) = (add_person("Bo", "buyer"), add_plate("Quay"))
    _ = rework(1)

    // These change the edition along with its sheet, so the two still agree.
    expect rule_broken_by(
      "with e as (update edition set reworking = 1) update sheet set reworking = 1"
    ) == "sheets_keep_their_reworking"
    expect rule_broken_by(
      "with e as (update edition set plate_id = {quay}) update sheet set plate_id = {quay}"
    ) == "sheets_keep_their_reworking"

    expect rule_broken_by("update sheet set buyer_id = {bo.id}") == "buyers_keep_their_sheets"
    expect run_sql("update sheet set buyer_id = null") succeeds
  })
}

fn rule_against_status(sheet: Int, status: Str) -> Text? {
  rule_broken_by("update sheet set status = {status}, merged_into = null where id = {sheet}")
}

test "the database itself brings a sheet back only as it was, and never a merged entry" {
  with_server(() => {
    (edition, live) = seven_of_twenty()
    (sold, unsold) = (add_sheet(edition, 1).int_at("id"), add_sheet(edition, 2).int_at("id"))
    (withdrawn, merged) = (add_sheet(edition, 3).int_at("id"), add_sheet(edition, 4).int_at("id"))
    _ = sell(sold, add_person("Ann", "buyer"))
    for sheet in [sold, unsold] { _ = destroy(sheet) }
    _ = withdraw(withdrawn)
    _ = merge(merged, into: live)

    rule = "only_restores_undo_an_ending"
    expect rule_against_status(merged, "live") == rule
    expect rule_against_status(unsold, "withdrawn") == rule
    expect rule_against_status(merged, "destroyed") == rule
    expect rule_against_status(live, "Live") == "status_is_known"

    for sheet in [sold, unsold, withdrawn] {
      expect rule_broken_by(
        "update sheet set status = 'live', is_damaged = true where id = {sheet}"
      ) == rule
      expect rule_against_status(sheet, "live") is none
    }

    expect withdraw(withdrawn).status() == 200
    expect rule_against_status(withdrawn, "destroyed") is none
  })
}

test "the database itself keeps a sold number for a replacement, which goes to its buyer" {
  with_server(() => {
    (ann, bo) = (add_person("Ann", "buyer"), add_person("Bo", "buyer"))
    (edition, seven) = seven_of_twenty()
    sepia = open_edition(1, 20).int_at("id")
    _ = add_sheet(edition, 1)
    _ = sell(seven, ann)
    expect rule_against_replacing(seven, edition, 7, ann.id) == "replaced_is_not_live"

    _ = destroy(seven)
    expect rule_broken_by("update sheet set number = 7 where number = 1") == "one_kept_number"
    expect rule_broken_by("update edition set size_limit = 6") == "numbers_fit_limit"
    expect rule_broken_by("update sheet set replaced_by = id where number = 7")
      == "replacement_fits"
    expect rule_against_replacing(seven, edition, 7, bo.id) == "replacement_fits"
    expect rule_against_replacing(seven, edition, 7, none) == "replacement_fits"
    expect rule_against_replacing(seven, edition, 8, ann.id) == "replacement_fits"
    expect rule_against_replacing(seven, sepia, 7, ann.id) == "replacement_fits"
    expect rule_against_replacing(seven, edition, 7, ann.id) is none
  })
}

test "the database itself keeps each held number within the limit, whichever row is written" {
  with_server(() => {
    plate = add_plate()
    for (status, was_sold, holds_number) in [
      ("destroyed", true, true),
      ("live", true, true),
      ("live", false, true),
      ("destroyed", false, false),
      ("withdrawn", false, false),
    ] {
      edition = open_edition(plate, 20).int_at("id")
      rule: Text? = if holds_number { "numbers_fit_limit" } else { none }
      broken = [20, 21].map(number => rule_broken_by("""
        insert into sheet (plate_id, reworking, edition_id, number, status, was_sold)
        values ({plate}, 0, {edition}, {number}, {status}, {was_sold})
        """))
      expect broken[0] is none and broken[1] == rule

      seven = add_sheet(edition, 7).int_at("id")
      expect rule_broken_by(
        "update sheet set number = 22, status = {status}, was_sold = {was_sold} where id = {seven}"
      ) == rule
      expect rule_broken_by("update edition set size_limit = 19 where id = {edition}") == rule
    }
  })
}

test "the database itself lets a sheet be replaced only once" {
  with_server(() => {
    (edition, seven) = seven_of_twenty()
    _ = destroy(seven)
    _ = renumber(replace_sheet(seven).int_at("id"), 8)  // so that number 7 is free
    expect rule_against_replacing(seven, edition, 7, none) == "replaced_once"
    expect rule_broken_by("update sheet set replaced_by = null") == "replaced_once"
  })
}

fn rule_against_replacing(sheet: Int, edition: Int, number: Int, buyer: Int?) -> Text? {
  rule_broken_by("""
    with original as (
      update sheet set replaced_by = nextval('sheet_id_seq') where id = {sheet} returning *)
    insert into sheet (id, plate_id, reworking, edition_id, number, status, buyer_id, was_sold)
    select replaced_by, plate_id, reworking, {edition}, {number}, 'live', {buyer},
      {buyer is not none}
    from original
    """)
}

test "the database itself lets no history or statement be rewritten" {
  with_server(() => {
    _ = seven_of_twenty()
    expect rule_broken_by("update history set action = 'move'") == "history_is_final"
    expect rule_broken_by("delete from history") == "history_is_kept"

    _ = pay(add_person("North", "gallery"), 5)
    expect rule_broken_by("update line set due = -6") == "lines_are_final"
    expect rule_broken_by("delete from line") == "lines_are_kept"
  })
}

test "the database itself lets a sale be reversed only once" {
  with_server(() => {
    TwoGalleries { north, ann, .. } = TwoGalleries()
    (_, seven) = seven_of_twenty()
    _ = consign(seven, north)
    _ = sell(seven, ann, price: 1000)
    _ = cancel_sale(seven)
    for (cancels, rule) in [(some(1), "reversed_once"), (none, "cancellation_names_sale")] {
      expect rule_broken_by("""
        insert into line (gallery_id, position, kind, due, cancels)
        values ({north.id}, 3, 'cancellation', -600, {cancels})
        """)
        == rule
    }
  })
}

// ## Every route at once

test "the server agrees with the model, in what it accepts and what it shows" (steps: [Step; 120]) {
  set_time_limit(10m)
  with_server(() => served_model.compare(steps))
}

test "statements agree with the model, however a print is resold and replaced" (
  events: [Event; 11],
) {
  set_time_limit(10m)
  with_server(() => served_model.compare(trade_model.steps_for(events)))
}

// A gallery and one of its buyers, with a sheet for each thing that can happen to one.
fn set_up_gallery(name: Str) -> Customer {
  gallery = add_person("{name} gallery", "gallery")
  buyer = add_person("{name} buyer", "buyer", gallery.client)
  edition = open_edition(add_plate("{name} plate"), 9, name: "{name} edition").int_at("id")
  ids = [1, 2, 3, 4, 5, 6].map(number => add_sheet(edition, number).int_at("id"))
  for id in ids { _ = consign(id, gallery) }
  for id in ids[..2] { _ = sell(id, buyer, gallery.client, price: 900) }
  _ = damage(ids[5], gallery.client)
  _ = withdraw(ids[5])
  _ = restore(ids[5])
  _ = damage(ids[2])
  _ = replace_sheet(ids[2])
  _ = swap_numbers(ids[4], ids[5])
  _ = renumber(ids[4], 8)
  _ = move_sheet(ids[3], edition, 7)
  _ = merge(ids[3], into: ids[4])
  _ = set_commission(gallery, 40)
  for amount in [700, -200] { _ = pay(gallery, amount) }
  statement = "/accounts/{gallery.id}/statement"
  _ = gallery.client.get(
    "{statement}?after={gallery.client.get("{statement}?limit=1").text_at("next")}"
  )
  _ = gallery.client.get("/sheets?after={gallery.client.get("/sheets?limit=1").text_at("next")}")
  _ = buyer.client.get("/prints?after={buyer.client.get("/prints?limit=1").text_at("next")}")

  Customer {
    people: [gallery.client, buyer.client],
    staff: [etcher()],
    staff_only: [
      "/accounts/:id/token", "/plates/*", "/editions/*", "/sheets/:id/consign",
      "/sheets/:id/cancel-sale", "/sheets/:id/withdraw", "/sheets/:id/replace",
      "/sheets/:id/renumber", "/sheets/:id/swap", "/sheets/:id/move", "/sheets/:id/merge",
      "/sheets/:id/restore", "/sheets/:id/history", "/accounts/:id", "/accounts/:id/payments",
    ],
    refused: [(buyer.client, "/* except /prints/*")],
  }
}

test "each route keeps galleries and their buyers apart" {
  set_time_limit(10m)
  access_test.run(with_server, set_up_gallery)
}

// Each seed takes about half a minute on Postgres, and there would otherwise be 128.
type SearchSeed = u8 where it < 8

test "no sequence of requests breaks one of the database's rules or gets a 500" (seed: SearchSeed) {
  set_time_limit(10m)
  request_search.run(with_server, seed, set_up_gallery, requests: 250)
}
