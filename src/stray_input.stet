// Refuses the input that the library would ignore: a query parameter that the route doesn't take,
// or a body that's sent to a change that has none.
import error
import format
import json
import url
import server/http

// The query parameters that this type is read from.
pub const parameters_of<T: http.Query>: List<Str> = {
  format.names_of<T, http.InQuery>() catch _ { panic("a query is a plain record") }
}

pub fn refuse_parameters(request: http.Request, except: [Str] = []) {
  query = request.target().cut('?').1 else return
  for param in url.parse_query(query) {
    if not except.has(param.name) {
      fail error.with_field(error.bad_request("isn't a parameter of this route"), param.name)
    }
  }
}

// A change that has no body takes this.
pub type NoBody {}

pub NoBody is http.Input {
  source = :body

  fn read(request: http.Request, _name: Str) -> NoBody {
    // Only an empty object is allowed. It's read as a Map, since a record would skip its members,
    // and the types in that Map don't matter.
    body = request.any_sent().body().utf8_lossy()
    if body.is_empty() or json.try_decode<Map<Text, Int>>(body)?.size == 0 { return NoBody {} }
    fail error.bad_request("this route takes no body")
  }
}
