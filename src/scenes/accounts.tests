// Accounts, their tokens and commissions, and the quotas on a gallery.
import tasks
import server/rate
import server/scenarios { anonymous, wait }
import server/test_db
import ../accounts
import ../main { with_server }
import ../quota
import ./helpers/clients {
  Person, add_account, add_person, column, conflict, consign, damage, etcher, repair,
  set_commission, with_token,
}
import ./helpers/plain_sql { run_sql }
import ./helpers/setups { gallery_changes, seven_of_twenty }

with main

test "the etcher adds galleries and buyers, but no second etcher" {
  with_server(() => {
    expect add_account(etcher(), "North", "gallery").text_at("role") == "gallery"
    expect add_account(etcher(), "Ann", "buyer").status() == 201
    expect add_account(etcher(), "Rival", "etcher").status() == 403
    expect add_account(etcher(), " ", "buyer").status() == 400
    expect add_account(anonymous(), "Bo", "buyer").status() == 401
    expect add_account(with_token("stranger", "a guess"), "Bo", "buyer").status() == 401
  })
}

test "only the etcher hands out tokens, and one that's replaced or revoked stops working" {
  with_server(() => {
    north = add_person("North", "gallery")
    ann = add_person("Ann", "buyer", north.client)
    expect north.client.post("/accounts/{ann.id}/token", "").status() == 403
    expect etcher().post("/accounts/1/token", "").status() == 404

    again = with_token("North", etcher().post("/accounts/{north.id}/token", "").text_at("token"))
    expect north.client.get("/accounts").status() == 401
    expect again.get("/accounts").status() == 200
    expect etcher().delete("/accounts/{north.id}/token").status() == 204
    expect again.get("/accounts").status() == 401
  })
}

test "a token that's replaced twice under one key is new each time" {
  with_server(() => {
    south = add_person("South", "gallery")
    with_key = etcher().with_header("idempotency-key", "k")
    replies = List.filled_by(2, _ => with_key.post("/accounts/{south.id}/token", ""))
    expect replies.all(reply => reply.status() == 201)

    callers = replies.map(reply => with_token("South", reply.text_at("token")))
    expect callers.map(client => client.get("/sheets").status()) == [401, 200]
  })
}

test "a gallery adds and sees only its own buyers" {
  with_server(() => {
    (north, south) = (add_person("North", "gallery"), add_person("South", "gallery"))
    ann = add_person("Ann", "buyer", north.client)
    expect add_account(north.client, "Annex", "gallery").status() == 403
    expect north.client.get("/accounts").int_at("items.size") == 1
    expect south.client.get("/accounts").int_at("items.size") == 0
    expect etcher().get("/accounts").int_at("items.size") == 4
    expect ann.client.get("/accounts").status() == 403
    expect add_account(ann.client, "Bo", "buyer").status() == 403
  })
}

test "only the etcher sets a commission, and only a gallery has one" {
  with_server(() => {
    (north, south) = (add_person("North", "gallery"), add_person("South", "gallery"))
    ann = add_person("Ann", "buyer", north.client)
    for commission in [100, 0, 40] {
      expect set_commission(north, commission).int_at("commission") == commission
    }

    expect [north, ann].all(by => set_commission(north, 50, by.client).status() == 403)
    expect [1, ann.id, 99].all(id => set_commission(Person { ..copy ann, id }, 50).status() == 404)
    expect [-1, 101].all(commission => set_commission(south, commission).status() == 400)
    for body in [`{}`, `{"commission":null}`, `{"commission":1.5}`, `{"commission":5,"name":"N"}`] {
      expect etcher().patch("/accounts/{south.id}", body).status() == 400
    }

    expect column(etcher().get("/accounts"), "commission") == "null 40 0 null"
    expect column(north.client.get("/accounts"), "commission") == "null"
    expect add_account(etcher(), "East", "gallery").int_at("commission") == 0
    expect add_account(north.client, "Bo", "buyer").json_at("commission") == "null"
  })
}

test "a gallery can't add buyers without end" {
  set_time_limit(120s)
  with_server(() => {
    north = add_person("North", "gallery")
    run_sql("""
      insert into account (name, role, added_by)
      select 'Ann', 'buyer', {north.id} from generate_series(2, {accounts.max_buyers_per_gallery})
      """)
    statuses = tasks.map_index(3, _ => add_account(north.client, "Bo", "buyer").status())
    expect statuses.sorted() == [201, 409, 409]
    expect conflict(add_account(north.client, "Cy", "buyer")) == "too_many_buyers"
    expect add_account(etcher(), "Cy", "buyer").status() == 201
  })
}

test "a gallery can't have replies or history kept without end, by any route"
    with rate.Rates = rate.Meter.new() {
  with_server(() => {
    changes = gallery_changes()
    for change in changes {
      rate.enforce(quota.changes_per_gallery, "{change.gallery.id}", 10_000)
      entries = test_db.rows("select count(*) from history")
      expect change.send(change.gallery.client.with_header("idempotency-key", "k")).status() == 429
      expect change.send(change.gallery.client).status()
        == if change.path == "/accounts" { 201 } else { 429 }
      expect test_db.rows("select count(*) from history") == entries
    }

    expect test_db.rows("select count(*) from acted_once")[0][0] == "0"
    with_key = changes[0].gallery.client.with_header("idempotency-key", "k")
    expect with_key.get("/sheets").status() == 200

    wait(10s)
    expect add_account(with_key, "Cy", "buyer").status() == 201
    expect test_db.rows("select count(*) from acted_once")[0][0] == "1"
  })
}

test "a gallery's change counts once toward its quota, and nobody else has one"
    with rate.Rates = rate.Meter.new() {
  with_server(() => {
    (north, ann) = (add_person("North", "gallery"), add_person("Ann", "buyer"))
    (_, seven) = seven_of_twenty()
    _ = consign(seven, north)
    rate.enforce(quota.changes_per_gallery, "{north.id}", 9998)
    for id in [1, ann.id] { rate.enforce(quota.changes_per_gallery, "{id}", 10_000) }

    expect add_account(north.client, "Bo", "buyer").status() == 201
    expect damage(seven, north.client.with_header("idempotency-key", "k")).status() == 200
    expect repair(seven, north.client).status() == 200
    expect damage(seven, north.client).status() == 429
    expect damage(seven, ann.client).status() == 403 and damage(seven).status() == 200
  })
}
