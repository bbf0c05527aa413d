// Consigning and selling sheets, and what a sale does to the limit.
import tasks
import ../main { with_server }
import ./helpers/clients {
  add_person, cancel_sale, column, conflict, consign, damage, etcher, open_edition,
  return_to_studio, sell, set_limit, withdraw,
}
import ./helpers/setups { FullEdition, TwoGalleries, seven_of_twenty }

with main

test "a gallery sees and updates a sheet only while it holds it" {
  with_server(() => {
    (north, south) = (add_person("North", "gallery"), add_person("South", "gallery"))
    (_, seven) = seven_of_twenty()
    expect damage(seven, north.client).status() == 404

    expect consign(seven, north).int_at("gallery_id") == north.id
    expect north.client.get("/sheets").int_at("items.0.id") == seven
    expect damage(seven, north.client).json_at("is_damaged") == "true"
    expect consign(seven, south, north.client).status() == 403

    expect south.client.get("/sheets?gallery_id={north.id}").int_at("items.size") == 0
    expect south.client.get("/sheets/{seven}").status() == 404
    expect return_to_studio(seven, south.client).status() == 404

    expect return_to_studio(seven, north.client).json_at("gallery_id") == "null"
    expect damage(seven, north.client).status() == 404
    expect conflict(return_to_studio(seven)) == "not_consigned"
  })
}

test "a sheet can only be consigned to a gallery" {
  with_server(() => {
    (_, seven) = seven_of_twenty()
    expect consign(seven, add_person("Ann", "buyer")).status() == 404
  })
}

test "a gallery sells a sheet once, to a buyer of its own, and then no longer holds it" {
  with_server(() => {
    north = add_person("North", "gallery")
    (ann, bo) = (add_person("Ann", "buyer", north.client), add_person("Bo", "buyer"))
    (_, seven) = seven_of_twenty()
    _ = consign(seven, north)
    expect sell(seven, bo, north.client).status() == 404 and sell(seven, north).status() == 404
    expect sell(seven, ann, north.client).int_at("buyer_id") == ann.id

    expect north.client.get("/sheets/{seven}").status() == 404
    expect cancel_sale(seven, north.client).status() == 403
    expect conflict(sell(seven, bo)) == "already_sold"
    expect conflict(consign(seven, north)) == "already_sold"
  })
}

test "a limit can't rise after the first sale, even if that's canceled" {
  with_server(() => {
    (edition, seven) = seven_of_twenty()
    expect set_limit(edition, 25).status() == 200
    _ = sell(seven, add_person("Ann", "buyer"))
    expect conflict(set_limit(edition, 26)) == "limit_is_promised"
    expect set_limit(edition, 25).status() == 200
    expect set_limit(edition, 10, is_confirmed: true).status() == 200

    expect cancel_sale(seven).json_at("buyer_id") == "null"
    expect conflict(cancel_sale(seven)) == "not_sold"
    expect conflict(set_limit(edition, 11)) == "limit_is_promised"
    expect sell(seven, add_person("Bo", "buyer")).status() == 200
  })
}

test "after the first sale, a limit falls only if that's confirmed" {
  with_server(() => {
    ann = add_person("Ann", "buyer")
    FullEdition { edition, a, .. } = FullEdition()
    expect set_limit(edition, 30).status() == 200 and set_limit(edition, 20).status() == 200
    _ = sell(a, ann)

    path = "/editions/{edition}"
    as_sold = etcher().get(path).body
    for (body, code) in [
      (`{"limit":2}`, "limit_too_low"),
      (`{"limit":5,"name":"Sepia"}`, "needs_confirming"),
      (`{"limit":5,"confirm":false}`, "needs_confirming"),
      (`{"limit":2,"confirm":true}`, "limit_too_low"),
    ] {
      expect conflict(etcher().patch(path, body)) == code and etcher().get(path).body == as_sold
    }

    expect set_limit(edition, 20).status() == 200
    expect etcher().patch(path, `{"limit":5,"confirm":true}`).status() == 200
    expect ann.client.get("/prints/{a}").int_at("edition.limit") == 5
    expect conflict(etcher().patch(path, `{"limit":20,"confirm":true}`)) == "limit_is_promised"
    _ = cancel_sale(a)
    expect conflict(set_limit(edition, 4)) == "needs_confirming"
  })
}

test "confirm is true or false, and does nothing where it isn't needed" {
  with_server(() => {
    FullEdition { plate, edition, a, .. } = FullEdition()
    _ = sell(a, add_person("Ann", "buyer"))
    path = "/editions/{edition}"
    as_sold = etcher().get(path).body
    expect etcher().patch(path, `{"confirm":true}`).body == as_sold
    expect etcher().patch(path, `{"name":"Sepia","confirm":false}`).text_at("name") == "Sepia"
    for body in [`{"confirm":null}`, `{"confirm":1}`, `{"confirm":"true"}`] {
      expect etcher().patch(path, body).status() == 400
    }

    unsold = open_edition(plate, 20).int_at("id")
    expect set_limit(unsold, 10).status() == 200
    expect set_limit(unsold, 30, is_confirmed: true).status() == 200
  })
}

test "when two sales and a rise in the limit race, one buyer gets the limit that they were shown" {
  with_server(() => {
    buyers = [add_person("Ann", "buyer"), add_person("Bo", "buyer"), add_person("Cy", "buyer")]
    (edition, seven) = seven_of_twenty()
    rise = each(0..3)
    replies = tasks.map_index(3, i => if i == rise {
      set_limit(edition, 30)
    } else {
      sell(seven, buyers[i])
    })

    sales = replies.filter(reply => reply.status() == 200 and reply.contains("buyer_id"))
    limit = etcher().get("/editions/{edition}").int_at("limit")
    expect sales.size == 1 and sales[0].int_at("edition.limit") == limit
    expect replies[rise].status() == if limit == 30 { 200 } else { 409 }
  })
}

test "the etcher lists the sheets that a gallery holds, by their edition and status too" {
  with_server(() => {
    TwoGalleries { north, south, .. } = TwoGalleries()
    FullEdition { edition, a, b, c, .. } = FullEdition()
    for sheet in [a, b] { _ = consign(sheet, north) }
    _ = consign(c, south)
    _ = withdraw(b)

    for (query, ids) in [
      ("gallery_id={north.id}", "{a} {b}"),
      ("gallery_id={north.id}&status=withdrawn", "{b}"),
      ("gallery_id={south.id}&edition_id={edition}", "{c}"),
      ("gallery_id={south.id}&status=withdrawn", ""),
      ("gallery_id=999", ""),
    ] {
      listed = etcher().get("/sheets?{query}")
      expect listed.status() == 200 and column(listed, "id") == ids
    }
  })
}
