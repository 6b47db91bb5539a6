// The check that a route ignores no part of its query. src/main.stet requires it of every route.
import error
import url
import server/http { Request }

// Whether every parameter in the request's query has one of these names.
pub spec fn asks_only(request: Request, names: [Str]) -> Bool {
  opaque
  query = request.target().cut('?').1 else return true
  every parameter in url.parse_query(query) { names.has(parameter.name) }
}

// The library ignores a parameter that it doesn't know, and the answer to the rest of a question
// could pass for an all-clear.
pub fn check_query(request: Request, names: [Str]) {
  claim succeeds == asks_only(request, names)

  query = request.target().cut('?').1 else return
  for parameter in url.parse_query(query) {
    if not names.has(parameter.name) {
      fail error.with_field(error.bad_request("it isn't a parameter of this route"), parameter.name)
    }
  }
}
