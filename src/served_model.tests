// Compares the running server with the model. That covers what lies around `Book.apply`: the
// routes, saving and loading, the queries behind each list, and that Postgres refuses no fair
// change.
import json { Json }
import server/scenarios { Reply, TestClient }
import ./book { Actor, Change, Sheet, Status }
import ./book_model { Model, Step, after_first_sheet, reworking_of }
import ./scenes/helpers/clients { Person, etcher }
import ./trade_model { Entry, Line, Trade }

// What the model's numbers stand for. Gallery n added buyer n. The database is new, so its editions
// have the model's ids, but a refused sheet uses up an id.
type Served { galleries: List<Person> = [], buyers: List<Person> = [], sheet_ids: List<Int> = [] }

fn Served.new(model: Model) -> Served {
  plate = clients.add_plate()
  _ = clients.rework(plate)
  for id, limit in model.limits {
    expect clients.open_edition(plate, limit, reworking_of(id)).int_at("id") == id
  }

  var served = Served {}
  for n in 1..=3 {
    gallery = clients.add_person("Gallery {n}", "gallery")
    served.buyers.push(clients.add_person("Buyer {n}", "buyer", gallery.client))
    served.galleries.push(gallery)
  }

  served
}

fn Served.gallery(self, n: Int) -> Person { @galleries[n - 1] }

fn Served.buyer(self, n: Int) -> Person { @buyers[n - 1] }

// The galleries try each step first, and the etcher takes it if none of them may.
pub fn compare(steps: [Step]) {
  var model = Model(), served = Served(model), trade = Trade {}
  for step in after_first_sheet(steps) {
    change = model.change_for(step)
    for actor in [Actor.gallery(1), :gallery(2), :gallery(3), :etcher] {
      reply = served.send(actor, change)
      expected = if sells_to_stranger(actor, change) { none } else { model.changed(actor, change) }
      next = expected else {
        expect reply.status() == refusal_status(model, actor, change)
        continue
      }

      adds_sheet = next.sheets.size > model.sheets.size
      expect reply.status() == if adds_sheet { 201 } else { 200 }
      if adds_sheet { served.sheet_ids.push(reply.int_at("id")) }
      trade.record(actor, change, model, next)
      model = next
      served.check_sheets(model)
      served.check_prints(model)
      if change is :on_sheet(_, :sell(n, _)) { served.settle_up(edit trade, n) }
      break
    }
  }

  served.check_sheets(model)
  served.check_histories(model, trade)
  served.check_statements(model, trade)
}

// The gallery pays something, and gets another commission.
fn Served.settle_up(self, edit trade: Trade, n: Int) {
  (amount, commission) = (1000 + trade.entries.size, trade.entries.size * 37 % 101)
  expect clients.pay(@gallery(n), amount).status() == 201
  expect clients.set_commission(@gallery(n), commission).status() == 200
  trade.pay(n, amount)
  trade.commissions[n] = commission
}

fn sells_to_stranger(actor: Actor, change: Change) -> Bool {
  actor is :gallery(gallery) and change is :on_sheet(_, :sell(buyer, _)) and buyer != gallery
}

fn refusal_status(model: Model, actor: Actor, change: Change) -> Int {
  if actor is :gallery(_) and not book_model.is_for_galleries(change) { return 403 }
  if model.permits(actor, change) and not sells_to_stranger(actor, change) { 409 } else { 404 }
}

fn Served.send(self, actor: Actor, change: Change) -> Reply {
  by = if actor is :gallery(n) { @gallery(n).client } else { etcher() }
  (id, action) = match change {
    :open_edition(_, _) => panic("no step opens an edition")
    :amend_edition(_, _, none, _) => panic("no step renames an edition")
    :amend_edition(edition, _, some(limit), is_confirmed) =>
      return clients.set_limit(edition, limit, by, is_confirmed)
    :add_sheet(_, place, reworking) =>
      return clients.add_sheet(place.edition_id, place.number, reworking, by)
    :on_sheet(at, wanted) => (@sheet_ids[at], wanted)
  }

  match action {
    :consign(n) => clients.consign(id, @gallery(n), by)
    :return_to_studio => clients.return_to_studio(id, by)
    :sell(n, price) => clients.sell(id, @buyer(n), by, price)
    :cancel_sale => clients.cancel_sale(id, by)
    :set_damaged(true) => clients.damage(id, by)
    :set_damaged(false) => clients.repair(id, by)
    :withdraw => clients.withdraw(id, by)
    :destroy => clients.destroy(id, by)
    :restore => clients.restore(id, by)
    :replace(_, reworking) => clients.replace_sheet(id, reworking, by)
    :renumber(number) => clients.renumber(id, number, by)
    :swap(other) => clients.swap_numbers(id, @sheet_ids[other], by)
    :move(place) => clients.move_sheet(id, place.edition_id, place.number, by)
    :merge(kept) => clients.merge(id, @sheet_ids[kept], by)
  }
}

// ## What each person is shown

fn Served.check_sheets(self, model: Model) {
  expect etcher().get("/sheets").json_at("items")
    == listed(model, _ => true, at => @sheet_json(model, at))
  for n in 1..=3 {
    expect @gallery(n).client.get("/sheets").json_at("items")
      == listed(model, sheet => sheet.gallery_id == n, at => @sheet_json(model, at))
  }
}

fn Served.check_prints(self, model: Model) {
  for n in 1..=3 {
    prints = @buyer(n).client.get("/prints")
    expect prints.json_at("items")
      == listed(model, sheet => model.shows_buyer(n, sheet), at => @print_json(model, at))
    check_nothing_is_uncounted(model, json.decode<List<Counts>>(prints.json_at("items")))
  }
}

data Counts is Json { status: Status, others: Int, withdrawn: Int, in_other_editions: Int }

// Whichever count a sheet belongs in, a buyer is told of every paper from the plate, just once.
fn check_nothing_is_uncounted(model: Model, prints: [Counts]) {
  papers = model.sheets.count(sheet => is_on_paper(sheet.status))
  for print in prints {
    own = if is_on_paper(print.status) { 1 } else { 0 }
    expect print.others + print.withdrawn + print.in_other_editions == papers - own
  }
}

fn is_on_paper(status: Status) -> Bool { status is not :destroyed | :merged }

// Whole lists are compared, so a field that's shown to a buyer by mistake fails the test too.
fn listed(model: Model, is_shown: fn(Sheet) -> Bool, item: fn(Int) -> Text) -> Text {
  var items = List<Text>()
  for at, sheet in model.sheets {
    if is_shown(sheet) { items.push(item(at)) }
  }

  "[{items.join(",")}]"
}

fn Served.sheet_json(self, model: Model, at: Int) -> Text {
  sheet = model.sheets[at]
  @label(model, at)
    .put("gallery_id", sheet.gallery_id.map(n => @gallery(n).id))
    .put("buyer_id", sheet.buyer_id.map(n => @buyer(n).id))
    .put("was_sold", sheet.was_sold)
    .put("replaced_by", sheet.replaced_by.map(other => @sheet_ids[other]))
    .put("merged_into", sheet.merged_into.map(other => @sheet_ids[other]))
    .finish()
}

fn Served.print_json(self, model: Model, at: Int) -> Text {
  sheet = model.sheets[at]
  edition = model.sheets.filter(other => other.edition_id == sheet.edition_id)
  elsewhere = model.sheets.filter(other => other.edition_id != sheet.edition_id)
  live = edition.count(other => other.status is :live)
  @label(model, at)
    .put("replaced_by", sheet.replaced_by.map(other => @sheet_ids[other]))
    .put("others", if sheet.status is :live { live - 1 } else { live })
    .put("withdrawn", edition.count(other => other.status is :withdrawn))
    .put("in_other_editions", elsewhere.count(other => other.status is :live | :withdrawn))
    .finish()
}

fn Served.check_histories(self, model: Model, trade: Trade) {
  for at in 0..model.sheets.size {
    entries = trade.entries.filter(entry => entry.sheet == at)
    check_page(
      clients.history_of(@sheet_ids[at]),
      entries,
      (entry, time) => @entry_json(entry, time),
    )
  }
}

fn Served.check_statements(self, model: Model, trade: Trade) {
  for n in 1..=3 {
    shown = clients.statement_of(@gallery(n), @gallery(n).client)
    lines = trade.lines.filter(line => line.gallery == n)
    check_page(shown, lines, (line, time) => @line_json(model, line, time))
    expect shown.int_at("balance") == trade.balance(n)
  }
}

// The model has no clock, so each item's time is taken from the page.
fn check_page<T>(page: Reply, expected: [T], item: fn(T, Str) -> Text) {
  expect page.int_at("items.size") == min(expected.size, 100)
  for at, one in expected.first_items(100) {
    expect page.json_at("items.{at}") == item(one, page.text_at("items.{at}.at"))
  }
}

fn Served.entry_json(self, entry: Entry, time: Str) -> Text {
  json.object()
    .put("at", time)
    .put("by", if entry.by is :gallery(n) { @gallery(n).id } else { 1 })
    .put("action", entry.action)
    .put("price", entry.price)
    .raw("before", entry.before.map(sheet => @snapshot_json(sheet)) else "null")
    .raw("after", @snapshot_json(entry.after))
    .finish()
}

fn Served.snapshot_json(self, sheet: Sheet) -> Text {
  json.object()
    .put("edition_id", sheet.edition_id)
    .put("number", sheet.number)
    .put("status", sheet.status)
    .put("is_damaged", sheet.is_damaged)
    .put("gallery_id", sheet.gallery_id.map(n => @gallery(n).id))
    .put("buyer_id", sheet.buyer_id.map(n => @buyer(n).id))
    .put("replaced_by", sheet.replaced_by.map(other => @sheet_ids[other]))
    .put("merged_into", sheet.merged_into.map(other => @sheet_ids[other]))
    .finish()
}

fn Served.line_json(self, model: Model, line: Line, time: Str) -> Text {
  sheet = line.sale.map(sale => model.sheets[sale.sheet])
  json.object()
    .put("at", time)
    .put("kind", line.kind)
    .put("due", line.due)
    .put("sheet_id", line.sale.map(sale => @sheet_ids[sale.sheet]))
    .raw("plate", sheet.map(_ => plate_label().finish()) else "null")
    .raw("edition", sheet.map(sold => edition_label(model, sold).finish()) else "null")
    .put("number", sheet?.number)
    .put("price", line.sale?.price)
    .put("commission", line.sale?.commission)
    .finish()
}

fn plate_label() -> json.Writer { json.object().put("id", 1).put("title", "Heron") }

fn edition_label(model: Model, sheet: Sheet) -> json.Writer {
  id = sheet.edition_id
  json.object().put("id", id).put("name", "Black").put("limit", model.limits[id])
}

// The fields that dealers and buyers both see.
fn Served.label(self, model: Model, at: Int) -> json.Writer {
  sheet = model.sheets[at]
  json.object()
    .put("id", @sheet_ids[at])
    .object("plate", plate_label())
    .put("reworking", sheet.reworking)
    .object("edition", edition_label(model, sheet))
    .put("number", sheet.number)
    .put("status", sheet.status)
    .put("is_damaged", sheet.is_damaged)
}
