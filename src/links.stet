// Which device feeds which other device or customer, and when. A link is ended and never deleted,
// so that rewiring the network today doesn't change who was to blame last month.
import error
import json { Json }
import sql { Row }
import server/db { Page, Tx }
import server/http { Created }
import server/verbs { Verbs }
import ./access { Admin, Reader }
import ./inputs { NoQuery, Paging, Time }
import ./inventory

pub fn add_routes(edit router: http.Router<Text>) {
  router.change("POST /links", add_link)
  router.change("DELETE /links/:id", end_link)
  router.read("GET /links", list_links)
}

data NewLink is Json {
  upstream_id: Int,
  device_id: Int? = none,
  customer_id: Int? = none,
  since: Time? = none,
}

data Link is Json, Row {
  id: Int,
  upstream_id: Int,
  device_id: Int?,
  customer_id: Int?,
  since: Moment,
  until: Moment?,
}

fn add_link(admin: Admin, edit tx: Tx, _: NoQuery, new: NewLink) -> Created<Link> {
  error.check(
    (new.device_id is none) != (new.customer_id is none),
    "give either a device_id or a customer_id",
  )
  error.check(new.device_id != new.upstream_id, "a device can't feed itself")

  reader = access.admin_as_reader(admin)
  inventory.check_device(reader, edit tx, "upstream_id", new.upstream_id)
  if new.device_id is some(id) { inventory.check_device(reader, edit tx, "device_id", id) }
  if new.customer_id is some(id) { inventory.check_customer(reader, edit tx, "customer_id", id) }

  added = tx.execute_one<Link>("""
    insert into {access.links_to_edit(admin)} (upstream_id, device_id, customer_id, since)
    values ({new.upstream_id}, {new.device_id}, {new.customer_id}, coalesce({new.since}, now()))
    on conflict do nothing returning *
    """)
  Created(added else fail error.conflict("those are already linked", code: "already_linked"))
}

// An empty `at` is refused, since taking it for the present would hide the caller's slip.
data Ending { at: Time? = none }
Ending is http.Query { null_is_none = false }

// An end can only be brought forward. Ending a link before it began means that it never counted.
fn end_link(
  admin: Admin,
  edit tx: Tx,
  request: http.Request,
  id: Int,
  ending: Ending,
  body: http.Body,
) -> Link {
  error.check(
    inputs.query_names(request).all(name => name == "at"),
    "the only query parameter is at",
  )
  inputs.check_is_empty(body)
  error.found(tx.execute_one<Link>("""
    update {access.links_to_edit(admin)}
    set until = greatest(since, least(until, coalesce({ending.at}, now())))
    where id = {id} returning *
    """))
}

data Filter is http.Query {
  upstream_id: Int? = none,
  device_id: Int? = none,
  customer_id: Int? = none,
}

fn list_links(reader: Reader, filter: Filter, paging: Paging) -> Page<Link> {
  var rows = access.links(reader)
  if filter.upstream_id is some(id) { rows = rows.where("upstream_id = {id}") }
  if filter.device_id is some(id) { rows = rows.where("device_id = {id}") }
  if filter.customer_id is some(id) { rows = rows.where("customer_id = {id}") }
  db.page<Link>(rows, "id", paging.page())
}
