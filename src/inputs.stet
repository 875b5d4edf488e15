// Kinds of input that several routes read.
import error
import time { YearMonth }
import server/owned

pub type Name = Text where 1 <= it.char_count() <= 200

pub fn name_taken() -> error.Error { error.conflict("that name is taken", code: "name_taken") }

// Reads a list's `after` and `limit` from the query string.
pub type Paging = owned.Wanted<100>

// The last minute that RFC 3339 can show. A later time would round up past it.
const last_minute = Moment.from_seconds(253_402_300_740)

// Any offset is accepted, so this bounds the time in UTC, in which it's stored and shown.
pub type Time = Moment
  where Moment.epoch() <= it <= last_minute, "must be in the years 1970 to 9999"

pub type Month = YearMonth where it.year >= 1970
