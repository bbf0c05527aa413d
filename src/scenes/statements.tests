// What a gallery is charged and has paid.
import json
import ../main { with_server }
import ./helpers/clients {
  Person, actions_of, add_person, balance_of, cancel_sale, column, conflict, consign,
  destroy_and_replace, etcher, history_of, pay, return_to_studio, sell, set_commission,
  statement_of,
}
import ./helpers/setups { FullEdition, TwoGalleries }

with main

test "a gallery owes the rest of a sale's price, and then sees the sheet only in its statement" {
  with_server(() => {
    TwoGalleries { north, ann, .. } = TwoGalleries()
    FullEdition { plate, edition, a, .. } = FullEdition()
    _ = consign(a, north)
    _ = sell(a, ann, north.client, price: 25_000)
    expect north.client.get("/sheets/{a}").status() == 404
    expect not ann.client.get("/prints/{a}").body.contains("25000")

    _ = etcher().patch("/plates/{plate}", `{"title":"Egret"}`)
    _ = etcher().patch("/editions/{edition}", `{"name":"Sepia"}`)
    shown = statement_of(north, north.client)
    sheet = etcher().get("/sheets/{a}")
    line = json.object()
      .put("at", shown.text_at("items.0.at"))
      .put("kind", "sale")
      .put("due", 15_000)
      .put("sheet_id", a)
      .raw("plate", sheet.json_at("plate"))
      .raw("edition", sheet.json_at("edition"))
      .put("number", 1)
      .put("price", 25_000)
      .put("commission", 40)

    expect shown.json_at("items") == "[{line.finish()}]" and shown.int_at("balance") == 15_000
    expect shown.is_time_near("items.0.at", 0s) and shown.body == statement_of(north).body
  })
}

test "a sale is charged to the gallery that held the sheet, at the commission that it then had" {
  with_server(() => {
    TwoGalleries { north, south, ann, bo } = TwoGalleries()
    FullEdition { a, b, c, .. } = FullEdition()
    for sheet in [a, b, c] { _ = consign(sheet, north) }
    _ = sell(a, ann, north.client, price: 999)
    _ = set_commission(north, 50)
    _ = sell(b, bo, price: 10_001)
    _ = return_to_studio(c)
    _ = sell(c, ann, price: 7000)

    shown = statement_of(north)
    expect column(shown, "sheet_id") == "{a} {b}" and column(shown, "commission") == "40 50"
    expect column(shown, "due") == "600 5001" and shown.int_at("balance") == 5601
    expect not shown.body.contains("buyer")
    expect statement_of(south).int_at("items.size") == 0 and balance_of(south) == 0
    expect history_of(c).int_at("items.3.price") == 7000
  })
}

test "a repeated sale or payment counts once, and a sale with no price adds nothing" {
  with_server(() => {
    TwoGalleries { north, ann, .. } = TwoGalleries()
    FullEdition { a, b, .. } = FullEdition()
    for sheet in [a, b] { _ = consign(sheet, north) }
    for _ in 0..2 {
      sale = sell(a, ann, north.client.with_header("idempotency-key", "k"), price: 1000)
      paid = pay(north, 100, etcher().with_header("idempotency-key", "k"))
      expect sale.status() == 200 and paid.status() == 201 and paid.int_at("due") == -100
    }

    expect actions_of(a) == "enter consign sell"
    expect column(statement_of(north), "due") == "600 -100" and balance_of(north) == 500

    for price in ["-1", "1.5", "100000001"] {
      body = json.object().put("buyer_id", ann.id).raw("price", price).finish()
      expect etcher().post("/sheets/{b}/sell", body).status() == 400
    }

    expect sell(b, ann, north.client).status() == 200
    shown = statement_of(north)
    expect column(shown, "price") == "1000 null null" and column(shown, "due") == "600 -100 0"
    expect shown.int_at("balance") == 500
  })
}

test "a price may be 0, null or the highest that's allowed" {
  with_server(() => {
    TwoGalleries { south, bo, .. } = TwoGalleries()
    FullEdition { a, b, c, .. } = FullEdition()
    for (sheet, price) in [(a, "0"), (b, "null"), (c, "100000000")] {
      _ = consign(sheet, south)
      body = json.object().put("buyer_id", bo.id).raw("price", price).finish()
      expect south.client.post("/sheets/{sheet}/sell", body).status() == 200
      expect history_of(sheet).json_at("items.2.price") == price
    }

    expect column(statement_of(south), "price") == "0 null 100000000"
    expect column(statement_of(south), "due") == "0 0 100000000"
  })
}

test "canceling a replacement's sale reverses the first sale, at the commission that it had" {
  with_server(() => {
    TwoGalleries { north, south, ann, bo } = TwoGalleries()
    FullEdition { a, .. } = FullEdition()
    _ = consign(a, north)
    _ = sell(a, ann, north.client, price: 25_000)
    expect pay(north, 15_000).int_at("due") == -15_000 and balance_of(north) == 0

    _ = set_commission(north, 10)
    e = destroy_and_replace(destroy_and_replace(a))
    expect column(statement_of(north), "kind") == "sale payment"
    expect cancel_sale(e).status() == 200

    shown = statement_of(north)
    expect column(shown, "kind") == "sale payment cancellation"
    expect column(shown, "sheet_id") == "{a} null {a}"
    expect column(shown, "price") == "25000 null 25000"
    expect column(shown, "commission") == "40 null 40"
    expect column(shown, "due") == "15000 -15000 -15000" and shown.int_at("balance") == -15_000

    _ = consign(e, south)
    _ = sell(e, bo, south.client, price: 20_000)
    expect balance_of(south) == 20_000 and statement_of(north).body == shown.body
    expect pay(north, -15_000).status() == 201 and balance_of(north) == 0

    _ = cancel_sale(e)
    expect balance_of(south) == 0 and balance_of(north) == 0
  })
}

test "canceling a sale from the studio doesn't reverse a gallery's earlier one again" {
  with_server(() => {
    TwoGalleries { north, ann, .. } = TwoGalleries()
    FullEdition { a, .. } = FullEdition()
    _ = consign(a, north)
    _ = sell(a, ann, price: 1000)
    _ = cancel_sale(a)

    resold = if each(false, true) { destroy_and_replace(a) } else { a }
    expect sell(resold, ann, price: 2000).status() == 200 and cancel_sale(resold).status() == 200
    expect column(statement_of(north), "due") == "600 -600"
  })
}

test "a payment lowers a gallery's balance, and a negative one raises it" {
  with_server(() => {
    TwoGalleries { north, south, .. } = TwoGalleries()
    expect statement_of(north).int_at("items.size") == 0 and balance_of(north) == 0

    paid = pay(north, 100_000_000)
    expect paid.status() == 201 and paid.is_time_near("at", 0s)
    expect paid.body.ends_with(
      `Z","kind":"payment","due":-100000000,"sheet_id":null,"plate":null,`
        + `"edition":null,"number":null,"price":null,"commission":null}`
    )
    expect statement_of(north).json_at("items") == "[{paid.body}]"

    expect pay(south, -100_000_000).int_at("due") == 100_000_000
    expect balance_of(north) == -100_000_000 and balance_of(south) == 100_000_000

    expect [0, 100_000_001, -100_000_001].all(amount => pay(north, amount).status() == 400)
    for body in [`{}`, `{"amount":null}`, `{"amount":1.5}`, `{"amount":"1"}`] {
      expect etcher().post("/accounts/{north.id}/payments", body).status() == 400
    }
  })
}

test "a gallery reads only its own statement, and only the etcher records payments" {
  with_server(() => {
    TwoGalleries { north, south, ann, .. } = TwoGalleries()
    _ = pay(north, 5)
    expect statement_of(north, north.client).body == statement_of(north).body
    expect statement_of(north, south.client).status() == 404
    expect statement_of(north, ann.client).status() == 403
    expect statement_of(ann, ann.client).status() == 403
    expect [north, ann].all(by => pay(north, 5, by.client).status() == 403)

    for id in [1, ann.id, 99] {
      other = Person { ..copy ann, id }
      expect statement_of(other).status() == 404 and pay(other, 5).status() == 404
      expect statement_of(other, north.client).body == statement_of(south, north.client).body
    }
  })
}

test "each page of a statement has the balance of all of its lines" {
  with_server(() => {
    north = add_person("North", "gallery")
    for _ in 0..101 { _ = pay(north, 1) }

    first = statement_of(north, north.client)
    rest = north.client.get("/accounts/{north.id}/statement?after={first.text_at("next")}")
    expect first.int_at("items.size") == 100 and rest.int_at("items.size") == 1
    expect first.int_at("balance") == -101 and rest.int_at("balance") == -101
  })
}

test "a price is corrected at the commission that it had, as README.md says" {
  with_server(() => {
    TwoGalleries { north, ann, .. } = TwoGalleries()
    FullEdition { a, b, .. } = FullEdition()
    _ = consign(a, north)
    _ = sell(a, ann, north.client, price: 1000)
    _ = set_commission(north, 50)

    _ = set_commission(north, 40)
    _ = cancel_sale(a)
    _ = consign(a, north)
    _ = sell(a, ann, price: 10_000)
    _ = set_commission(north, 50)

    _ = consign(b, north)
    _ = sell(b, ann, north.client, price: 10_000)
    shown = statement_of(north)
    expect column(shown, "commission") == "40 40 40 50"
    expect column(shown, "due") == "600 -600 6000 5000" and shown.int_at("balance") == 11_000
  })
}

test "a key that recorded one payment can't record another" {
  with_server(() => {
    south = add_person("South", "gallery")
    with_key = etcher().with_header("idempotency-key", "k")
    expect pay(south, 100, with_key).status() == 201
    expect conflict(pay(south, 200, with_key)) == "key_reused" and balance_of(south) == -100
  })
}
