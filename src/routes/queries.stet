// What the routes that take a query have in common.
import error
import format
import url
import server/http

// A query that has no fields but T's. A handler that took a plain T would ignore any others, and so
// carry out a request that wasn't meant.
pub type Strict<T> { pub readonly fields: T }

const field_names<T: http.Query>: List<Str> = format.names_of<T, http.InQuery>()

pub Strict<T: http.Query + http.Input> is http.Input {
  source = :query

  fn read(request: http.Request, name: Str) -> Strict<T> {
    // This comes first, so that a misspelled field is named, and not the one that's then missing.
    (_, query) = request.target().cut('?')
    for sent in url.parse_query(query else "") {
      if not field_names<T>.has(sent.name) {
        fail error.with_field(error.bad_request("isn't a field that this route takes"), sent.name)
      }
    }

    Strict { fields: request.any_sent().read<T>(name) }
  }
}
