// Refuses a name in a query that its route doesn't take, which the library would ignore.
import error
import url
import server/http

// The fields of the `http.Query` records that each route's handler takes.
fn names_taken(method: Str, pattern: Str) -> List<Str> {
  match (if method == "HEAD" { "GET" } else { method }, pattern) {
    ("GET", "/dialects") | ("POST", "/dialects/:dialect_id/previews") => ["after", "limit"]
    ("GET", "/dialects/:dialect_id/words") => ["spelling", "after", "limit"]
    ("GET", "/dialects/:dialect_id/recordings") => ["word_id", "needs_check", "after", "limit"]
    ("DELETE", "/dialects/:dialect_id/words/:id/pronunciations") => ["pronunciation"]
    else => []
  }
}

// The usual order of refusals, with an unknown name after those that are about the caller.
pub data KnownNamesOnly {}

pub KnownNamesOnly is http.Order<Text> {
  fn answer(self, edit arrived: http.Arrived<Text>, steps: http.OrderSteps<Text>) -> http.Response {
    arrived.require_path()
    route = arrived.require_route()
    if first_unknown(arrived, route) is some(name) {
      arrived.require_caller()
      fail error.with_field(error.bad_request("isn't a known field", code: "unknown_name"), name)
    }

    arrived.run(steps, route)
  }
}

fn first_unknown(arrived: http.Arrived<Text>, route: http.Match) -> Text? {
  (_, query) = arrived.request().target().cut('?')
  taken = names_taken(route.method, arrived.pattern(route))
  url.parse_query(try query).map(param => param.name).first_where(name => not taken.has(name))
}
