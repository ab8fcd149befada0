// Reads a list's query. The library ignores a name that it doesn't know, so a mistyped filter would
// give the whole list.
import error
import format
import url
import server/http { Later, Request }

// How many items a page of a list can have.
pub type PageSize = Int where 1 <= it <= 1_000

const names_in<Q: http.Query>: List<Text> =
  format.names_of<Q, http.InQuery>().map(name => copy name)

// Refuses a name that isn't one of Q's fields, before it looks at any value.
pub fn read<Q: http.Query + http.Input>(request: Request, query: Later<Q>) -> Q {
  check_names(request, names_in<Q>)
  query.read()
}

pub fn check_names(request: Request, known: [Text]) {
  (_, query) = request.target().cut('?')
  for param in url.parse_query(query else "") {
    if not known.has(param.name) {
      fail error.with_field(error.bad_request("isn't a known query name"), param.name)
    }
  }
}
