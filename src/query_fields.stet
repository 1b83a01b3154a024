// Refuses a write under /matters that has a query field which its route doesn't know. The library
// would ignore the field, and what's done without a misspelt one may be impossible to take back.
import error
import format
import url
import server/http { InQuery }
import ./documents
import ./redactions
import ./sets

const for_upload = format.names_of<documents.Upload, InQuery>()
const for_redaction = format.names_of<redactions.Upload, InQuery>()
const for_closing = format.names_of<sets.Closing, InQuery>()

fn is_known(route: Str, field: Str) -> Bool {
  match route {
    "POST /matters/:matter/documents" => for_upload.has(field)
    "PUT /matters/:matter/documents/:id/redacted" => for_redaction.has(field)
    "POST /matters/:matter/sets" => for_closing.has(field)
    else => false
  }
}

// The usual order of refusals, with this one just after those for who is calling.
pub data RefuseUnknown {}

pub RefuseUnknown is http.Order<Text> {
  fn answer(self, edit arrived: http.Arrived<Text>, steps: http.OrderSteps<Text>) -> http.Response {
    arrived.require_path()
    route = arrived.require_route()
    if route.writes and arrived.pattern(route).starts_with("/matters") {
      arrived.require_caller()
      check_query("{route.method} {arrived.pattern(route)}", arrived.request().target())
    }

    arrived.run(steps, route)
  }
}

fn check_query(route: Str, target: Str) {
  (_, query) = target.cut('?')
  for field in url.parse_query(query else return) {
    if not is_known(route, field.name) {
      fail error.with_field(
        error.bad_request("isn't a field of this route", code: "unknown_name"),
        field.name,
      )
    }
  }
}
