// Changes that meet a crash, a lost reply or a failing database.
import server/test_db
import ../main { with_server }
import ./helpers/clients {
  add_person, balance_of, cancel_sale, consign, damage, destroy, etcher, pay, replace_sheet,
  restore, sell, swap_numbers,
}
import ./helpers/setups { FullEdition, TwoGalleries, seven_of_twenty }

with main

// Returns sheet 1's buyer, how many entries it has, and what each line added.
fn saved_trade() -> Text {
  test_db.rows("""
    select concat_ws(' ', coalesce(buyer_id::text, 'unsold'),
      (select count(*) from history where sheet_id = 1),
      (select string_agg(due::text, ' ' order by position) from line))
    from sheet where id = 1
    """)[0][0]
    else panic("concat_ws is never null")
}

test "a retried replacement is made once, whichever reply is lost" {
  set_time_limit(120s)
  with_server(() => {
    (_, seven) = seven_of_twenty()
    _ = destroy(seven)
    retrying = etcher().with_header("idempotency-key", "k")
    _ = simulate(only: [:lost_reply], () => replace_sheet(seven, by: retrying))
    expect replace_sheet(seven, by: retrying).status() == 201
    expect etcher().get("/sheets").int_at("items.size") == 2
  })
}

test "whatever fails, a replacement is saved whole or not at all" {
  set_time_limit(120s)
  with_server(() => {
    (_, seven) = seven_of_twenty()
    _ = damage(seven)
    reply = simulate(() => replace_sheet(seven))
    saved = test_db.rows("select string_agg(status, ' ' order by id) from sheet")[0][0]
    expect saved == "withdrawn live" or (saved == "live" and reply.end is not :status(201))
  })
}

test "whatever fails, a swap is saved whole or not at all" {
  set_time_limit(120s)
  with_server(() => {
    FullEdition { a, b, .. } = FullEdition()
    reply = simulate(() => swap_numbers(a, b))
    saved = test_db.rows("select string_agg(number::text, ' ' order by id) from sheet")[0][0]
    expect saved == "2 1 3" or (saved == "1 2 3" and reply.end is not :status(200))
  })
}

test "whatever fails, a restore is saved with its entry, or not at all" {
  set_time_limit(120s)
  with_server(() => {
    (_, seven) = seven_of_twenty()
    _ = destroy(seven)
    reply = simulate(() => restore(seven))
    saved = test_db.rows("select status || ' ' || (select count(*) from history) from sheet")[0][0]
    expect saved == "live 3" or (saved == "destroyed 2" and reply.end is not :status(200))
  })
}

test "whatever fails, a sale or a cancellation is saved with its entry and line, or not at all" {
  set_time_limit(120s)
  cancels = each(false, true)
  with_server(() => {
    TwoGalleries { north, ann, .. } = TwoGalleries()
    (_, seven) = seven_of_twenty()
    _ = consign(seven, north)
    if cancels { _ = sell(seven, ann, price: 1000) }

    before = saved_trade()
    reply = simulate(() => if cancels {
      cancel_sale(seven)
    } else {
      sell(seven, ann, north.client, price: 1000)
    })

    (saved, whole) = (saved_trade(), if cancels { "unsold 4 600 -600" } else { "{ann.id} 3 600" })
    expect saved == whole or (saved == before and reply.end is not :status(200))
  })
}

test "a retried payment is recorded once, whichever reply is lost" {
  set_time_limit(120s)
  with_server(() => {
    north = add_person("North", "gallery")
    retrying = etcher().with_header("idempotency-key", "k")
    _ = simulate(only: [:lost_reply], () => pay(north, 100, retrying))
    expect pay(north, 100, retrying).status() == 201 and balance_of(north) == -100
  })
}
