// Compares the running server with the model. That covers what lies around `Book.apply`: the
// routes, saving and loading, the queries behind each list, and that Postgres refuses no fair
// change.
import json
import server/scenarios { Reply, TestClient }
import ./book { Actor, Change, Sheet }
import ./book_model { Model, Step, after_first_sheet, reworking_of }
import ./clients { Person, etcher }

// What the model's numbers stand for. Gallery n added buyer n. The database is new, so its editions
// have the model's ids, but a refused sheet uses up an id.
type Served { galleries: List<Person> = [], buyers: List<Person> = [], sheet_ids: List<Int> = [] }

fn Served.new(model: Model) -> Served {
  plate = clients.add_plate()
  _ = clients.rework(plate)
  for id, limit in model.limits {
    expect clients.open_edition(plate, limit, reworking_of(id)).int_at("id") == id
  }

  var served = Served {}
  for n in 1..=3 {
    gallery = clients.add_person("Gallery {n}", "gallery")
    served.buyers.push(clients.add_person("Buyer {n}", "buyer", gallery.client))
    served.galleries.push(gallery)
  }

  served
}

fn Served.gallery(self, n: Int) -> Person { @galleries[n - 1] }

fn Served.buyer(self, n: Int) -> Person { @buyers[n - 1] }

// The galleries try each step first, and the etcher takes it if none of them may.
pub fn compare(steps: [Step]) {
  var model = Model(), served = Served(model)
  for step in after_first_sheet(steps) {
    change = model.change_for(step)
    for actor in [Actor.gallery(1), :gallery(2), :gallery(3), :etcher] {
      reply = served.send(actor, change)
      expected = if sells_to_stranger(actor, change) { none } else { model.changed(actor, change) }
      next = expected else {
        expect reply.status() == refusal_status(model, actor, change)
        continue
      }

      adds_sheet = next.sheets.size > model.sheets.size
      expect reply.status() == if adds_sheet { 201 } else { 200 }
      if adds_sheet { served.sheet_ids.push(reply.int_at("id")) }
      model = next
      served.check_sheets(model)
      served.check_prints(model)
      break
    }
  }

  served.check_sheets(model)
}

fn sells_to_stranger(actor: Actor, change: Change) -> Bool {
  actor is :gallery(gallery) and change is :on_sheet(_, :sell(buyer, _)) and buyer != gallery
}

fn refusal_status(model: Model, actor: Actor, change: Change) -> Int {
  if actor is :gallery(_) and not book_model.is_for_galleries(change) { return 403 }
  if model.permits(actor, change) and not sells_to_stranger(actor, change) { 409 } else { 404 }
}

fn Served.send(self, actor: Actor, change: Change) -> Reply {
  by = if actor is :gallery(n) { @gallery(n).client } else { etcher() }
  (id, action) = match change {
    :open_edition(_, _) => panic("no step opens an edition")
    :amend_edition(edition, _, limit) =>
      return clients.set_limit(edition, limit else panic("no step renames an edition"), by)
    :add_sheet(_, place, reworking) =>
      return clients.add_sheet(place.edition_id, place.number, reworking, by)
    :on_sheet(at, wanted) => (@sheet_ids[at], wanted)
  }

  match action {
    :consign(n) => clients.consign(id, @gallery(n), by)
    :return_to_studio => by.post("/sheets/{id}/return", "")
    :sell(n, price) => clients.sell(id, @buyer(n), by, price)
    :cancel_sale => by.post("/sheets/{id}/cancel-sale", "")
    :set_damaged(is_damaged) =>
      by.post("/sheets/{id}/condition", json.object().put("is_damaged", is_damaged).finish())
    :withdraw => clients.withdraw(id, by)
    :destroy => clients.destroy(id, by)
    :replace(_, reworking) => clients.replace_sheet(id, reworking, by)
    :renumber(number) => clients.renumber(id, number, by)
    :swap(other) => clients.swap_numbers(id, @sheet_ids[other], by)
    :move(place) => clients.move_sheet(id, place.edition_id, place.number, by)
    :merge(kept) => clients.merge(id, @sheet_ids[kept], by)
  }
}

// ## What each person is shown

fn Served.check_sheets(self, model: Model) {
  expect etcher().get("/sheets").json_at("items")
    == listed(model, _ => true, at => @sheet_json(model, at))
  for n in 1..=3 {
    expect @gallery(n).client.get("/sheets").json_at("items")
      == listed(model, sheet => sheet.gallery_id == n, at => @sheet_json(model, at))
  }
}

fn Served.check_prints(self, model: Model) {
  for n in 1..=3 {
    expect @buyer(n).client.get("/prints").json_at("items")
      == listed(model, sheet => sheet.buyer_id == n, at => @print_json(model, at))
  }
}

// Whole lists are compared, so a field that's shown to a buyer by mistake fails the test too.
fn listed(model: Model, is_shown: fn(Sheet) -> Bool, item: fn(Int) -> Text) -> Text {
  var items = List<Text>()
  for at, sheet in model.sheets {
    if is_shown(sheet) { items.push(item(at)) }
  }

  "[{items.join(",")}]"
}

fn Served.sheet_json(self, model: Model, at: Int) -> Text {
  sheet = model.sheets[at]
  @label(model, at)
    .put("gallery_id", sheet.gallery_id.map(n => @gallery(n).id))
    .put("buyer_id", sheet.buyer_id.map(n => @buyer(n).id))
    .put("was_sold", sheet.was_sold)
    .put("replaced_by", sheet.replaced_by.map(other => @sheet_ids[other]))
    .put("merged_into", sheet.merged_into.map(other => @sheet_ids[other]))
    .finish()
}

fn Served.print_json(self, model: Model, at: Int) -> Text {
  sheet = model.sheets[at]
  edition = model.sheets.filter(other => other.edition_id == sheet.edition_id)
  live = edition.count(other => other.status is :live)
  @label(model, at)
    .put("replaced_by", sheet.replaced_by.map(other => @sheet_ids[other]))
    .put("others", if sheet.status is :live { live - 1 } else { live })
    .put("withdrawn", edition.count(other => other.status is :withdrawn))
    .finish()
}

// The fields that dealers and buyers both see.
fn Served.label(self, model: Model, at: Int) -> json.Writer {
  sheet = model.sheets[at]
  edition = json.object().put("id", sheet.edition_id).put("name", "Black")
  json.object()
    .put("id", @sheet_ids[at])
    .object("plate", json.object().put("id", 1).put("title", "Heron"))
    .put("reworking", sheet.reworking)
    .object("edition", edition.put("limit", model.limits[sheet.edition_id]))
    .put("number", sheet.number)
    .put("status", sheet.status)
    .put("is_damaged", sheet.is_damaged)
}
