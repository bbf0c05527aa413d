// Stray and blank input, on every route that could be sent it.
import json
import server/rate
import server/scenarios { anonymous, served_routes }
import ../main { with_server }
import ../quota
import ./helpers/clients {
  add_account, add_person, column, consign, etcher, open_edition, statement_of, withdraw,
}
import ./helpers/setups { FullEdition, TwoGalleries, seven_of_twenty }

with main

// Returns a method and a path for each route but the health check. A gallery, a plate, an edition
// and a sheet are added with the id that's in the paths.
fn routes_to_rows() -> List<(Text, Text)> {
  expect add_person("North", "gallery").id == 2
  expect seven_of_twenty() == (1, 1) and seven_of_twenty() == (2, 2)
  served_routes()
    .filter(((_, pattern)) => pattern != "/healthz")
    .map(((method, pattern)) => (method, pattern.replace(":id", "2")))
}

test "a query parameter that the route doesn't take gets 400" {
  with_server(() => {
    TwoGalleries { north, ann, .. } = TwoGalleries()
    FullEdition { a, b, .. } = FullEdition()
    _ = consign(a, north)
    sale = json.object().put("buyer_id", ann.id).finish()
    expect north.client.post("/sheets/{a}/sell?price=10000", sale).status() == 400
    expect north.client.get("/sheets/{a}").status() == 200
    expect statement_of(north).int_at("items.size") == 0

    for query in [
      "buyer_id=5", "plate_id=1", "status=live&x", "Limit=1", "=1", "%FF=1", "?limit=1",
    ] {
      expect etcher().get("/sheets?{query}").status() == 400
    }

    expect etcher().get("/sheets/{a}?status=live").status() == 400
    expect ["", "&", "%6Cimit=1&"].all(query => etcher().get("/sheets?{query}").status() == 200)

    next = etcher().get("/sheets?status=live&limit=1").text_at("next")
    expect column(etcher().get("/sheets?status=live&limit=1&after={next}"), "id") == "{b}"
    expect anonymous().get("/healthz?x=1").status() == 200
  })
}

test "a change that takes no body accepts none or an empty object, and no other" {
  with_server(() => {
    FullEdition { b, c, .. } = FullEdition()
    _ = withdraw(b)
    refused = etcher().post("/sheets/{b}/restore", `{"number":3}`)
    expect refused.status() == 400 and refused.text_at("error").contains("takes no body")
    expect etcher().post("/sheets/{c}/destroy", "nonsense").status() == 400
    expect column(etcher().get("/sheets"), "status") == "live withdrawn live"

    expect etcher().post("/sheets/{b}/restore", each(`{}`, " \{ }\n")).status() == 200
    expect etcher().post("/sheets/{c}/destroy", "", :json).status() == 200
  })
}

test "stray input is judged after the caller, and counts toward a gallery's quota"
    with rate.Rates = rate.Meter.new() {
  with_server(() => {
    TwoGalleries { north, ann, .. } = TwoGalleries()
    rate.enforce(quota.changes_per_gallery, "{north.id}", 9999)
    (query, body) = each(("?x=1", ""), ("", "nonsense"))
    expect anonymous().post("/sheets/1/destroy{query}", body).status() == 401
    expect ann.client.post("/sheets/1/destroy{query}", body).status() == 403
    expect north.client.post("/sheets/1/restore{query}", body).status() == 403
    expect etcher().post("/sheets/1/frame{query}", body).status() == 404
    for status in [400, 429] {
      expect north.client.post("/sheets/1/destroy{query}", body).status() == status
    }
  })
}

// No parameter can have this value. So a route has to refuse it, whether or not it takes that name.
test "no route ignores a query parameter" {
  with_server(() => {
    for (method, path) in routes_to_rows() {
      for name in [
        "after", "limit", "plate_id", "edition_id", "gallery_id", "status", "price", "id",
      ] {
        reply = etcher().call(method, "{path}?{name}=*", "")
        expect reply.status() == 400 and reply.text_at("error").starts_with(name)
      }
    }
  })
}

test "a route takes after and limit just if it's a list" {
  with_server(() => {
    for (_, path) in routes_to_rows().filter(route => route.0 == "GET") {
      is_list = etcher().get(path).body.contains(`"items":`)
      expect etcher().get("{path}?after=&limit=1").status() == if is_list { 200 } else { 400 }
    }
  })
}

test "no change ignores a body" {
  with_server(() => {
    for (method, path) in routes_to_rows().filter(route => route.0 != "GET") {
      for body in [`{"stray":null}`, `{}{}`, "[]", "null", "0", `""`, " ", "nonsense"] {
        expect etcher().call(method, path, body).status() == 400
      }
    }
  })
}

test "a title or a name can't be invisible, but may have an invisible character" {
  with_server(() => {
    FullEdition { plate, edition, .. } = FullEdition()
    (name, is_blank) = each(("\u{200B}", true), (" \u{FEFF} ", true), ("He\u{200D}ron", false))
    title = json.object().put("title", name).finish()
    for (field, reply) in [
      ("title", etcher().post("/plates", title)),
      ("title", etcher().patch("/plates/{plate}", title)),
      ("name", open_edition(plate, 3, name: name)),
      ("name", etcher().patch("/editions/{edition}", json.object().put("name", name).finish())),
      ("name", add_account(etcher(), name, "buyer")),
    ] {
      expect if is_blank { reply.status() == 400 } else { reply.text_at(field) == name }
    }
  })
}

test "a list refuses a page or a filter that it can't read" {
  with_server(() => {
    _ = FullEdition()
    for query in ["limit=0", "limit=101", "after=x", "status=sold", "status=live&status=merged"] {
      expect etcher().get("/sheets?{query}").status() == 400
    }

    expect etcher().get("/sheets?limit=100").status() == 200
  })
}

test "the body of a GET is ignored" {
  with_server(() => {
    FullEdition { edition, .. } = FullEdition()
    expect etcher().call("GET", "/editions/{edition}", "nonsense").status() == 200
  })
}

test "a body has at most 65,536 bytes" {
  with_server(() => {
    expect etcher().post("/plates", `{"title":"Heron"}`.pad_end(65_536)).status() == 201
    expect etcher().post("/plates", `{"title":"Heron"}`.pad_end(65_537)).status() == 413
  })
}
