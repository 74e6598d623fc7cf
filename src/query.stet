// The library ignores a name in a query that a route doesn't take. A misspelled `key_id` would then
// mean the certificate that has none.
import error
import format
import url
import server/http

pub data NoNames is http.Query {}

// An input that refuses any name in the query that these records don't have. Put it before a
// handler's other inputs, so that a typo is reported as itself, and not as a name that's missing.
pub type Only<A: http.Query, B: http.Query = NoNames> {}

pub Only<A, B> is http.Input {
  source = :query
  fn read(request: http.Request, _name: Str) -> Only<A, B> {
    for param in url.parse_query(request.target().cut('?').1 else "") {
      if not names<A>.has(param.name) and not names<B>.has(param.name) {
        fail error.with_field(error.bad_request("isn't a name that this route takes"), param.name)
      }
    }

    Only {}
  }
}

const names<T: http.Query>: List<Str> = format.names_of<T, http.InQuery>()

// An input that refuses a body, where a script may have put what belongs in the query.
pub type NoBody {}

pub NoBody is http.Input {
  source = :request
  fn read(request: http.Request, _name: Str) -> NoBody {
    // `has_body` would also refuse an empty one that's sent in chunks.
    if not request.any_sent().body().is_empty() {
      fail error.bad_request("This route takes a query, and no body.")
    }

    NoBody {}
  }
}
