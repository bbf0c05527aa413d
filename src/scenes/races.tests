// Requests that arrive at the same time, and meet in the locks. Simpler races are with their
// subjects.
import tasks
import server/scenarios { wait }
import ../main { with_server }
import ./helpers/clients {
  actions_of, add_person, add_sheet, balance_of, cancel_sale, conflict, consign, destroy, etcher,
  numbers_of, pay, replace_sheet, restore, sell, set_commission, set_limit, statement_of,
  swap_numbers,
}
import ./helpers/plain_sql { hold_up_changes, hold_up_lines }
import ./helpers/setups { FullEdition, TwoGalleries, gallery_changes, seven_of_twenty }

with main

fn accounts_and_sheets() -> Text {
  etcher().get("/accounts").body + etcher().get("/sheets").body
}

test "a sale that's recorded or canceled twice at once is charged and reversed once" {
  with_server(() => {
    TwoGalleries { north, ann, .. } = TwoGalleries()
    (_, seven) = seven_of_twenty()
    _ = consign(seven, north)
    sellers = [north.client, etcher()]
    sales = tasks.map_index(2, i => sell(seven, ann, sellers[i], price: 1000).status())
    expect sales is [200, 409] | [404, 200] and balance_of(north) == 600

    statuses = tasks
      .map_index(3, i => if i == 0 { pay(north, 50) } else { cancel_sale(seven) })
      .map(reply => reply.status())
    expect statuses.sorted() == [200, 201, 409]
    expect statement_of(north).int_at("items.size") == 3 and balance_of(north) == -50
    expect actions_of(seven) == "enter consign sell cancel-sale"
  })
}

test "setting a commission waits for a sale that's being charged at the old one" {
  with_server(() => {
    TwoGalleries { north, ann, .. } = TwoGalleries()
    (_, seven) = seven_of_twenty()
    _ = consign(seven, north)
    (at_reply, _, _) = tasks.all(
      () => {
        wait(1s)
        expect set_commission(north, 10).status() == 200
        balance_of(north)
      },
      () => {
        wait(500ms)
        sell(seven, ann, price: 1000)
      },
      hold_up_lines,
    )

    expect at_reply == 600
  })
}

test "swaps that share a sheet take turns, and a reader never sees one half done" {
  with_server(() => {
    FullEdition { a, b, c, .. } = FullEdition()
    (with_b, with_c, _) = tasks.all(
      () => swap_numbers(a, b),
      () => swap_numbers(a, c),
      () => {
        for _ in 0..10 {
          listed = etcher().get("/sheets")
          expect [0, 1, 2].map(at => listed.int_at("items.{at}.number")).sorted() == [1, 2, 3]
        }
      },
    )

    expect with_b.int_at("number") == 2 and with_c.int_at("number") == 3
    expect numbers_of([a, b, c]) is [3, 1, 2] | [2, 3, 1]
  })
}

test "when a sheet is sold as it's swapped, its buyer keeps the number that the sale showed" {
  with_server(() => {
    ann = add_person("Ann", "buyer")
    FullEdition { a, b, .. } = FullEdition()
    delay = each(0ms, 1ms, 2ms)  // A sale looks its buyer up first, so it needs a start to win.
    (sale, swapped) = tasks.all(
      () => sell(b, ann),
      () => {
        wait(delay)
        swap_numbers(a, b)
      },
    )

    number = sale.int_at("number")
    expect ann.client.get("/prints/{b}").int_at("number") == number
    expect (number, swapped.status()) is (1, 200) | (2, 409)
  })
}

// A change that races a restore, with the code that the loser gets.
table Rival   | if_first: Str      | if_second: Str {
  new_sheet   | "number_taken"     | "number_taken"
  lower_limit | "over_limit"       | "limit_too_low"
  replacement | "already_replaced" | "not_damaged"
  same_again  | "already_live"     | "already_live"
}

test "when a restore races a change that rules it out, only the first is made" {
  with_server(() => {
    (edition, seven) = seven_of_twenty()
    _ = destroy(seven)
    (rival, is_restore_first) = (each(Rival.all), each(false, true))
    (restored, other, _) = tasks.all(
      () => {
        wait(if is_restore_first { 500ms } else { 1500ms })
        restore(seven)
      },
      () => {
        wait(1s)
        match rival {
          :new_sheet => add_sheet(edition, 7)
          :lower_limit => set_limit(edition, 6)
          :replacement => replace_sheet(seven)
          :same_again => restore(seven)
        }
      },
      hold_up_changes,
    )

    if is_restore_first {
      expect restored.status() == 200 and conflict(other) == rival.if_second
    } else {
      expect conflict(restored) == rival.if_first
    }
  })
}

test "when a gallery sells a sheet as it's sent to another, only one of those happens" {
  with_server(() => {
    (north, south) = (add_person("North", "gallery"), add_person("South", "gallery"))
    ann = add_person("Ann", "buyer", north.client)
    (_, seven) = seven_of_twenty()
    _ = consign(seven, north)
    sale = each(0, 1)
    statuses = tasks.map_index(2, i => {
      if i == sale {
        sell(seven, ann, north.client).status()
      } else {
        consign(seven, south).status()
      }
    })

    is_sold = ann.client.get("/prints/{seven}").status() == 200
    expect (statuses[sale], statuses[1 - sale]) == if is_sold { (200, 409) } else { (404, 200) }
  })
}

test "a gallery can't finish a sale after its token has been revoked" {
  with_server(() => {
    north = add_person("North", "gallery")
    ann = add_person("Ann", "buyer", north.client)
    (_, seven) = seven_of_twenty()
    _ = consign(seven, north)
    statuses = tasks.map_index(2, i => {
      if i == 0 {
        return sell(seven, ann, north.client.with_slow_body(2s)).status()
      }

      wait(1s)
      etcher().delete("/accounts/{north.id}/token").status()
    })

    expect statuses == [401, 204]
    expect etcher().get("/sheets/{seven}").json_at("was_sold") == "false"
  })
}

test "once a token has been revoked or replaced, no change that it had begun is saved" {
  set_time_limit(120s)
  method = each("DELETE", "POST")
  with_server(() => {
    for change in gallery_changes() {
      (at_reply, _, _) = tasks.all(
        () => {
          wait(1s)
          reply = etcher().call(method, "/accounts/{change.gallery.id}/token", "")
          expect reply.status() == if method == "POST" { 201 } else { 204 }
          accounts_and_sheets()
        },
        () => {
          wait(500ms)
          change.send(change.gallery.client)
        },
        hold_up_changes,
      )

      expect accounts_and_sheets() == at_reply
    }
  })
}
