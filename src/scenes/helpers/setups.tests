// The editions, galleries and buyers that scenes start from.
import json
import server/scenarios { Reply, TestClient, served_routes }
import ./clients { Person, add_person, add_plate, add_sheet, consign, open_edition, set_commission }

// Returns the ids of a new edition of 20, and of its number 7.
pub fn seven_of_twenty() -> (Int, Int) {
  edition = open_edition(add_plate(), 20).int_at("id")
  (edition, add_sheet(edition, 7).int_at("id"))
}

// An edition of 3, whose sheets a, b and c are numbered 1, 2 and 3.
pub data FullEdition { plate: Int, edition: Int, a: Int, b: Int, c: Int }

pub fn FullEdition.new() -> FullEdition {
  plate = add_plate()
  edition = open_edition(plate, 3).int_at("id")
  ids = [1, 2, 3].map(number => add_sheet(edition, number).int_at("id"))
  FullEdition { plate, edition, a: ids[0], b: ids[1], c: ids[2] }
}

// North keeps 40% and added Ann. South's commission was never set, and it added Bo.
pub data TwoGalleries { north: Person, south: Person, ann: Person, bo: Person }

pub fn TwoGalleries.new() -> TwoGalleries {
  (north, south) = (add_person("North", "gallery"), add_person("South", "gallery"))
  (ann, bo) = (add_person("Ann", "buyer", north.client), add_person("Bo", "buyer", south.client))
  expect set_commission(north, 40).status() == 200
  TwoGalleries { north, south, ann, bo }
}

pub data GalleryChange { gallery: Person, method: Text, path: Text, body: Text }

pub fn GalleryChange.send(self, by: TestClient) -> Reply { by.call(@method, @path, @body) }

// Adds a gallery that holds a sheet, and returns its request to this route.
fn GalleryChange.new(method: Str, pattern: Str) -> GalleryChange {
  gallery = add_person("North", "gallery")
  buyer = add_person("Ann", "buyer", gallery.client)
  (_, seven) = seven_of_twenty()
  _ = consign(seven, gallery)
  body: Text = match pattern {
    "/accounts" => `{"name":"Bo","role":"buyer"}`
    "/sheets/:id/sell" => json.object().put("buyer_id", buyer.id).finish()
    "/sheets/:id/condition" => `{"is_damaged":true}`
    else => ""
  }

  GalleryChange { gallery, method, path: pattern.replace(":id", "{seven}"), body }
}

// Returns a request that would succeed, for each of the server's routes by which a gallery writes.
pub fn gallery_changes() -> List<GalleryChange> {
  scout = add_person("Scout", "gallery").client
  var changes = List<GalleryChange>()
  for (method, pattern) in served_routes() {
    if method == "GET" or scout.call(method, pattern.replace(":id", "1"), "").status() == 403 {
      continue
    }

    trial = GalleryChange(method, pattern)
    expect trial.send(trial.gallery.client).status() is 200 | 201
    changes.push(GalleryChange(method, pattern))
  }

  expect changes.size >= 5
  changes
}
