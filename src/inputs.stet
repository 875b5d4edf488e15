// Kinds of input that several routes read.
import error
import json { Json }
import time { YearMonth }
import url
import server/http
import server/owned

pub type Name = Text where 1 <= it.char_count() <= 200

pub fn name_taken() -> error.Error { error.conflict("that name is taken", code: "name_taken") }

// Reads a list's `after` and `limit` from the query string.
pub type Paging = owned.Wanted<100>

// The last minute that RFC 3339 can show. A later time would round up past it.
const last_minute = Moment.from_seconds(253_402_300_740)

// Any offset is accepted, so this bounds the time in UTC, in which it's stored and shown.
pub type Time = Moment
  where Moment.epoch() <= it <= last_minute, "must be in the years 1970 to 9999"

pub type Month = YearMonth where it.year >= 1970

// ## What a write doesn't read
// The library ignores a query's unknown names, and a body that no handler takes. A write would then
// do something other than what was meant, so each takes these for what it doesn't read.

pub fn query_names(request: http.Request) -> List<Text> {
  (_, query) = request.target().cut('?')
  url.parse_query(query else "").map(param => param.name)
}

pub type NoQuery {}

pub NoQuery is http.Input {
  source = :request
  fn read(request: http.Request, _name: Str) -> NoQuery {
    error.check(query_names(request).is_empty(), "this takes no query parameters")
    NoQuery {}
  }
}

data NoFields is Json {}

pub fn check_is_empty(body: http.Body) {
  if body.bytes.is_empty() { return }
  _ = json.decode_strict<NoFields>(body.bytes) catch _ {
    fail error.bad_request("this takes no body")
  }
}
