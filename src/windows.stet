// Operators declare, edit and cancel maintenance windows. Each of those adds a revision, which the
// database dates, and maintenance.stet says what the revisions excuse.
import error
import json { Json }
import sql { Row }
import server/db { Page, Tx }
import server/http { Created }
import server/row
import server/verbs { Verbs }
import ./access { Operator, Reader }
import ./inputs { NoQuery, Paging, Time }
import ./inventory
import ./maintenance { Plan, Revision, Schedule }
import ./minutes { Span }

pub fn add_routes(edit router: http.Router<Text>) {
  router.change("POST /windows", declare_window)
  router.change("PUT /windows/:id", edit_window)
  router.change("DELETE /windows/:id", cancel_window)
  router.query("GET /windows/:id", show_window)
  router.query("GET /windows", list_windows)
}

// ## Writing

data NewWindow is Json { device_id: Int, start: Time, end: Time }
data NewTimes is Json { start: Time, end: Time }

fn declare_window(
  operator: Operator,
  edit tx: Tx,
  _: NoQuery,
  new: NewWindow,
) -> Created<WindowView> {
  plan = plan_of(new.start, new.end)
  inventory.check_device(operator.as_reader(), edit tx, "device_id", new.device_id)
  window = row.required(tx.execute_one<Window>("""
    insert into {access.windows_to_edit(operator)} (device_id) values ({new.device_id}) returning *
    """))
  Created(revise(operator, edit tx, window, plan))
}

fn edit_window(operator: Operator, edit tx: Tx, id: Int, _: NoQuery, new: NewTimes) -> WindowView {
  window = error.found(tx.find<Window>(access.windows_to_edit(operator), id))
  revise(operator, edit tx, window, plan_of(new.start, new.end))
}

fn cancel_window(
  operator: Operator,
  edit tx: Tx,
  id: Int,
  _: NoQuery,
  body: http.Body,
) -> WindowView {
  inputs.check_is_empty(body)
  window = error.found(tx.find<Window>(access.windows_to_edit(operator), id))
  revise(operator, edit tx, window, none)
}

fn plan_of(start: Moment, end: Moment) -> Plan {
  if end <= start {
    fail error.with_field(error.bad_request("must be after the start"), "end")
  }

  Plan { start, end }
}

fn revise(operator: Operator, edit tx: Tx, window: Window, plan: Plan?) -> WindowView {
  tx.execute("""
    insert into {access.own_revisions(operator)} (window_id, operator_id, starts_at, ends_at)
    values ({window.id}, {operator.id}, {plan?.start}, {plan?.end})
    """)
  view_of(window, revisions_of(operator.as_reader(), edit tx, [window]))
}

// ## Reading

data Window is Row { id: Int, device_id: Int }

data RevisionRow is Row {
  window_id: Int,
  operator_id: Int,
  declared_at: Moment,
  starts_at: Moment?,
  ends_at: Moment?,
}

// Every revision of `windows`, in the order that they were made.
type Revisions { by_window: Map<Int, List<RevisionRow>> }

fn revisions_of(reader: Reader, edit tx: Tx, windows: [Window]) -> Revisions {
  ids = windows.map(window => window.id)
  rows = tx.all<RevisionRow>(
    "select * from {access.revisions(reader)} where window_id = any({ids}) order by id"
  )
  Revisions { by_window: rows.group_by(revision => revision.window_id) }
}

fn Revisions.of(self, window: Window) -> [RevisionRow] {
  @by_window.get(window.id) else panic("a window is added with its first revision")
}

fn Revisions.excused_by(self, window: Window) -> List<Span> {
  maintenance.excused_spans(@of(window).map(stored => {
    plan = if stored.starts_at is some(start) and stored.ends_at is some(end) {
      Plan { start, end }
    } else {
      none
    }

    Revision { declared_at: stored.declared_at, plan }
  }))
}

// What the windows of `devices` excuse in `period`.
pub fn schedule(reader: Reader, edit tx: Tx, devices: [Int], period: Span) -> Schedule {
  (start, end) = (minutes.start_of(period.start), minutes.start_of(period.end))
  windows = tx.all<Window>("""
    select * from {access.windows(reader)} where device_id = any({devices}) and exists (
      select 1 from {access.revisions(reader)}
      where window_id = maintenance_window.id and starts_at < {end} and ends_at > {start})
    """)

  revisions = revisions_of(reader, edit tx, windows)
  var by_device = Map<Int, List<Span>>()
  for window in windows {
    by_device.get_or_insert(window.device_id, []).append(revisions.excused_by(window))
  }

  Schedule { by_device }
}

// A window that's canceled, and the revision that canceled it, have no start or end.
data WindowView is Json {
  id: Int,
  device_id: Int,
  start: Moment?,
  end: Moment?,
  excuses: List<SpanView>,
  revisions: List<RevisionView>,
}

data SpanView { start: Moment, end: Moment }
data RevisionView { declared_at: Moment, operator_id: Int, start: Moment?, end: Moment? }

fn view_of(window: Window, all: Revisions) -> WindowView {
  revisions = all.of(window).map(stored => RevisionView {
    declared_at: stored.declared_at,
    operator_id: stored.operator_id,
    start: stored.starts_at,
    end: stored.ends_at,
  })

  excuses = all.excused_by(window).map(span => {
    SpanView { start: minutes.start_of(span.start), end: minutes.start_of(span.end) }
  })

  latest = revisions[revisions.size - 1]
  WindowView {
    id: window.id,
    device_id: window.device_id,
    start: latest.start,
    end: latest.end,
    excuses,
    revisions,
  }
}

fn show_window(reader: Reader, edit tx: Tx, id: Int) -> WindowView {
  window = error.found(tx.find<Window>(access.windows(reader), id))
  view_of(window, revisions_of(reader, edit tx, [window]))
}

data Filter is http.Query { device_id: Int? = none }

fn list_windows(reader: Reader, edit tx: Tx, filter: Filter, paging: Paging) -> Page<WindowView> {
  var rows = access.windows(reader)
  if filter.device_id is some(id) { rows = rows.where("device_id = {id}") }

  page = tx.page<Window>(rows, "id", paging.page())
  revisions = revisions_of(reader, edit tx, page.items)
  Page { items: page.items.map(window => view_of(window, revisions)), next: page.next }
}
