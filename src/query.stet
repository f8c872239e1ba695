// Refuses a query parameter that a route doesn't take. The library ignores one, so a misspelt
// filter would filter nothing.
import error
import format
import url
import server/http

// Fails with 400 unless each of the request's query parameters is a field of T.
pub fn check_names<T: http.Query>(request: http.Request) { check_among(request, names<T>) }

// The same for a list, which takes both a filter and a page.
pub fn check_names_of_both<T: http.Query, U: http.Query>(request: http.Request) {
  check_among(request, names<T> + names<U>)
}

const names<T: http.Query>: List<Str> = format.names_of<T, http.InQuery>()

fn check_among(request: http.Request, taken: [Str]) {
  query = request.target().cut('?').1 else return
  for parameter in url.parse_query(query) {
    if not taken.has(parameter.name) {
      fail error.with_field(
        error.bad_request("isn't a query parameter that this takes"),
        parameter.name,
      )
    }
  }
}
