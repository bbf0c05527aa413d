// Which query parameters each route takes. The library would ignore any other.
import error
import url
import server/http

// A route that's given a `Paging` or a filter needs its names here.
fn names_taken(request: http.Request) -> List<Text> {
  if request.may_write() { return [] }

  match request.route() {
    "/sheets" => ["after", "limit", "edition_id", "gallery_id", "status"]
    "/editions" => ["after", "limit", "plate_id"]
    "/accounts" | "/plates" | "/prints" => ["after", "limit"]
    "/accounts/:id/statement" | "/plates/:id/reworkings" | "/sheets/:id/history" => [
      "after", "limit",
    ]
    else => []
  }
}

pub fn refuse_unknown(request: http.Request) {
  query = request.target().cut('?').1 else return
  taken = names_taken(request)
  for param in url.parse_query(query) {
    if not taken.has(param.name) {
      fail error.with_field(error.bad_request("isn't a parameter of this route"), param.name)
    }
  }
}
