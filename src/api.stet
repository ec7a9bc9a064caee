// What several routes' requests and replies have in common.
import error
import json { Json }
import sql { Row }
import server/http
import server/owned

pub type Name = Text where 1 <= it.char_count() <= 200

pub data Added is Json, Row { id: Int }

// Reads a list's `after` and `limit` from the query string.
pub type Paging = owned.Wanted<500>

// The database itself refuses a repeated or blank code, and the removal of a row that's still
// needed.
pub fn errors(request: http.Request, e: error.Error) -> http.Response {
  http.json_errors(request, match e.cause {
    :duplicate(_) => error.conflict("that code is taken", code: "code_taken")
    :constraint("blank_code") =>
      error.with_field(error.bad_request("must have a character that can be seen"), "code")
    :foreign_key(_) if request.method == "DELETE" =>
      error.conflict("other records still refer to it", code: "in_use")
    else => e
  })
}
