// The most minutes that maintenance may excuse for one customer in one month. A cap holds from its
// month until the next that has one.
import error
import json { Json }
import sql { Row }
import time { YearMonth }
import server/db { Page, Tx }
import server/http
import server/row
import server/verbs { Verbs }
import ./access { Admin, Reader }
import ./database
import ./inputs { Month, NoQuery, Paging }

pub fn add_routes(edit router: http.Router<Text>) {
  router.change("PUT /caps/:month", set_cap)
  router.read("GET /caps", list_caps)
}

// No month is longer than this.
type Minutes = Int where 0 <= it <= 31 * 24 * 60

data NewCap is Json { minutes: Minutes }
data Cap is Json, Row { month: YearMonth, minutes: Int }

fn set_cap(admin: Admin, edit tx: Tx, month: Month, _: NoQuery, new: NewCap) -> Cap {
  this_month = time.date(database.now(edit tx)).year_month()
  if this_month.months_until(month) < 0 {
    fail error.conflict("a month that's over keeps its cap", code: "month_is_over")
  }

  tx.execute("""
    insert into {access.caps_to_edit(admin)} (month, minutes) values ({month}, {new.minutes})
    on conflict (month) do update set minutes = excluded.minutes
    """)
  Cap { month, minutes: new.minutes }
}

fn list_caps(reader: Reader, paging: Paging) -> Page<Cap> {
  db.page<Cap>(access.caps(reader), "month", paging.page())
}

pub fn in_month(reader: Reader, edit tx: Tx, month: Month) -> Minutes {
  row.required(
    tx.one<Minutes>(
      "select minutes from {access.caps(reader)} where month <= {month} order by month desc limit 1"
    )
  )
}
