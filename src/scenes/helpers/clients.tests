// The people and the requests that scenes share.
import json
import server/scenarios { Reply, TestClient, as_user }
import ../../main { etcher_token }

// ## Accounts

pub fn with_token(name: Str, token: Str) -> TestClient {
  as_user(name).with_header("authorization", "Bearer {token}")
}

pub fn etcher() -> TestClient { with_token("etcher", etcher_token) }

pub fn add_account(by: TestClient, name: Str, role: Str) -> Reply {
  by.post("/accounts", json.object().put("name", name).put("role", role).finish())
}

pub data Person { id: Int, client: TestClient }

pub fn add_person(name: Str, role: Str, by: TestClient = etcher()) -> Person {
  signed_in(name, add_account(by, name, role).int_at("id"))
}

pub fn signed_in(name: Str, id: Int) -> Person {
  Person {
    id,
    client: with_token(name, etcher().post("/accounts/{id}/token", "").text_at("token")),
  }
}

pub fn set_commission(account: Person, commission: Int, by: TestClient = etcher()) -> Reply {
  by.patch("/accounts/{account.id}", json.object().put("commission", commission).finish())
}

// ## Plates and editions

pub fn add_plate(title: Str = "Heron") -> Int {
  etcher().post("/plates", json.object().put("title", title).finish()).int_at("id")
}

pub fn rework(plate: Int, note: Str = "Darker sky") -> Reply {
  etcher().post("/plates/{plate}/reworkings", json.object().put("note", note).finish())
}

pub fn open_edition(plate: Int, limit: Int, reworking: Int = 0, name: Str = "Black") -> Reply {
  body = json.object().put("name", name).put("reworking", reworking).put("limit", limit).finish()
  etcher().post("/plates/{plate}/editions", body)
}

pub fn set_limit(
  edition: Int,
  limit: Int,
  by: TestClient = etcher(),
  is_confirmed: Bool = false,
) -> Reply {
  var amendment = json.object().put("limit", limit)
  if is_confirmed { amendment = amendment.put("confirm", true) }
  by.patch("/editions/{edition}", amendment.finish())
}

// ## Changes to sheets

pub fn add_sheet(
  edition: Int,
  number: Int,
  reworking: Int = 0,
  by: TestClient = etcher(),
) -> Reply {
  body = json.object().put("number", number).put("reworking", reworking).finish()
  by.post("/editions/{edition}/sheets", body)
}

pub fn consign(sheet: Int, gallery: Person, by: TestClient = etcher()) -> Reply {
  by.post("/sheets/{sheet}/consign", json.object().put("gallery_id", gallery.id).finish())
}

pub fn return_to_studio(sheet: Int, by: TestClient = etcher()) -> Reply {
  by.post("/sheets/{sheet}/return", "")
}

pub fn sell(sheet: Int, buyer: Person, by: TestClient = etcher(), price: Int? = none) -> Reply {
  var sale = json.object().put("buyer_id", buyer.id)
  if price is some(cents) { sale = sale.put("price", cents) }
  by.post("/sheets/{sheet}/sell", sale.finish())
}

pub fn cancel_sale(sheet: Int, by: TestClient = etcher()) -> Reply {
  by.post("/sheets/{sheet}/cancel-sale", "")
}

pub fn damage(sheet: Int, by: TestClient = etcher()) -> Reply {
  by.post("/sheets/{sheet}/condition", `{"is_damaged":true}`)
}

pub fn repair(sheet: Int, by: TestClient = etcher()) -> Reply {
  by.post("/sheets/{sheet}/condition", `{"is_damaged":false}`)
}

pub fn withdraw(sheet: Int, by: TestClient = etcher()) -> Reply {
  by.post("/sheets/{sheet}/withdraw", "")
}

pub fn destroy(sheet: Int, by: TestClient = etcher()) -> Reply {
  by.post("/sheets/{sheet}/destroy", "")
}

pub fn restore(sheet: Int, by: TestClient = etcher()) -> Reply {
  by.post("/sheets/{sheet}/restore", "")
}

pub fn replace_sheet(sheet: Int, reworking: Int = 0, by: TestClient = etcher()) -> Reply {
  by.post("/sheets/{sheet}/replace", json.object().put("reworking", reworking).finish())
}

pub fn destroy_and_replace(sheet: Int) -> Int {
  _ = destroy(sheet)
  replace_sheet(sheet).int_at("id")
}

pub fn renumber(sheet: Int, number: Int, by: TestClient = etcher()) -> Reply {
  by.post("/sheets/{sheet}/renumber", json.object().put("number", number).finish())
}

pub fn swap_numbers(sheet: Int, other: Int, by: TestClient = etcher()) -> Reply {
  by.post("/sheets/{sheet}/swap", json.object().put("sheet_id", other).finish())
}

pub fn move_sheet(sheet: Int, edition: Int, number: Int, by: TestClient = etcher()) -> Reply {
  body = json.object().put("edition_id", edition).put("number", number).finish()
  by.post("/sheets/{sheet}/move", body)
}

pub fn merge(duplicate: Int, into: Int, by: TestClient = etcher()) -> Reply {
  by.post("/sheets/{duplicate}/merge", json.object().put("into", into).finish())
}

// ## Sheets, prints and histories

pub fn numbers_of(sheets: [Int]) -> List<Int> {
  sheets.map(id => etcher().get("/sheets/{id}").int_at("number"))
}

// Returns a print's `others`, `withdrawn` and `in_other_editions`. Its buyer's list has to show
// just the same print.
pub fn counts_shown(buyer: Person, sheet: Int) -> (Int, Int, Int) {
  print = buyer.client.get("/prints/{sheet}")
  expect buyer.client.get("/prints").body.contains(print.body)
  (print.int_at("others"), print.int_at("withdrawn"), print.int_at("in_other_editions"))
}

pub fn history_of(sheet: Int, by: TestClient = etcher()) -> Reply {
  by.get("/sheets/{sheet}/history")
}

pub fn actions_of(sheet: Int) -> Text { column(history_of(sheet), "action") }

// ## Statements

pub fn pay(account: Person, amount: Int, by: TestClient = etcher()) -> Reply {
  by.post("/accounts/{account.id}/payments", json.object().put("amount", amount).finish())
}

pub fn statement_of(account: Person, by: TestClient = etcher()) -> Reply {
  by.get("/accounts/{account.id}/statement")
}

pub fn balance_of(gallery: Person) -> Int { statement_of(gallery).int_at("balance") }

// ## Replies

// Returns the code of a 409.
pub fn conflict(reply: Reply) -> Text {
  expect reply.status() == 409
  reply.text_at("code")
}

// Returns one field of each item of a page, with spaces between them.
pub fn column(page: Reply, field: Str) -> Text {
  List.filled_by(page.int_at("items.size"), at => page.text_at("items.{at}.{field}")).join(" ")
}
