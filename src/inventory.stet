// Devices and customers. Neither is ever deleted, since past statements name them. To retire one,
// end its links.
import error
import json { Json }
import sql { Row }
import server/db { Page, Tx }
import server/http { Created }
import server/row_ids { Id }
import server/verbs { Verbs }
import ./access { Admin, Customers, Devices, Reader }
import ./inputs { Name, NoQuery, Paging }

pub fn add_routes(edit router: http.Router<Text>) {
  router.change("POST /devices", add_device)
  router.change("PATCH /devices/:id", edit_device)
  router.read("GET /devices", list_devices)
  router.change("POST /customers", add_customer)
  router.change("PATCH /customers/:id", rename_customer)
  router.read("GET /customers", list_customers)
}

// Runs an update of one device or customer, and fails if there's none or its new name is taken. The
// unique index decides that, since a look beforehand could miss a row that another request is
// adding.
fn run_update<R: Row>(edit tx: Tx, update: sql.Statement<sql.Returning<R>>) -> R {
  updated = tx.execute_one<R>(update) catch error.Error { cause: :duplicate(_), .. } {
    fail inputs.name_taken()
  }

  error.found(updated)
}

// ## Devices

data NewDevice is Json { name: Name, is_core: Bool = false }
data Device is Json, Row { id: Id<Devices>, name: Text, is_core: Bool }

fn add_device(admin: Admin, edit tx: Tx, _: NoQuery, new: NewDevice) -> Created<Device> {
  added = tx.execute_one<Device>("""
    insert into {access.devices_to_edit(admin)} (name, is_core) values ({new.name}, {new.is_core})
    on conflict (name) do nothing returning *
    """)
  Created(added else fail inputs.name_taken())
}

data DeviceEdit is Json { name: Name? = none, is_core: Bool? = none }

// Unlike a link, `is_core` has no dates. The new value holds for every month's live figures.
fn edit_device(admin: Admin, edit tx: Tx, id: Int, _: NoQuery, new: DeviceEdit) -> Device {
  error.check(new.name is not none or new.is_core is not none, "give a name, is_core or both")
  run_update<Device>(edit tx, """
    update {access.devices_to_edit(admin)}
    set name = coalesce({new.name}, name), is_core = coalesce({new.is_core}, is_core)
    where id = {id} returning *
    """)
}

fn list_devices(reader: Reader, paging: Paging) -> Page<Device> {
  db.page<Device>(access.devices(reader), "id", paging.page())
}

pub fn find_device(reader: Reader, edit tx: Tx, id: Int) -> Int? {
  tx.one<Int>("select id from {access.devices(reader)} where id = {id}")
}

// Fails with 400 if the id that a request has in `field` isn't a device's.
pub fn check_device(reader: Reader, edit tx: Tx, field: Str, id: Int) {
  _ = error.check_field(field, find_device(reader, edit tx, id), "isn't a device")
}

data NamedDevice is Row { id: Int, name: Text }

pub fn device_names(reader: Reader, edit tx: Tx) -> Map<Int, Text> {
  devices = tx.all<NamedDevice>("select id, name from {access.devices(reader)}")
  Map.of(devices, device => (device.id, device.name))
}

// ## Customers

data CustomerName is Json { name: Name }
pub data Customer { id: Int, name: Text }
pub Customer is Row

// The reply to a write has to have an `Id`, so that it can be kept for a repeat.
data CustomerView is Json, Row { id: Id<Customers>, name: Text }

fn add_customer(admin: Admin, edit tx: Tx, _: NoQuery, new: CustomerName) -> Created<CustomerView> {
  added = tx.execute_one<CustomerView>("""
    insert into {access.customers_to_edit(admin)} (name) values ({new.name})
    on conflict (name) do nothing returning *
    """)
  Created(added else fail inputs.name_taken())
}

// `first_name` is the name that they were added with, or null while that's their name. So the first
// rename saves the old name there, later ones leave it, and one back to that name clears it.
fn rename_customer(
  admin: Admin,
  edit tx: Tx,
  id: Int,
  _: NoQuery,
  new: CustomerName,
) -> CustomerView {
  run_update<CustomerView>(edit tx, """
    update {access.customers_to_edit(admin)}
    set name = {new.name}, first_name = nullif(coalesce(first_name, name), {new.name})
    where id = {id} returning *
    """)
}

fn list_customers(reader: Reader, paging: Paging) -> Page<CustomerView> {
  db.page<CustomerView>(access.customers(reader), "id", paging.page())
}

// Fails with 400 if the id that a request has in `field` isn't a customer's.
pub fn check_customer(reader: Reader, edit tx: Tx, field: Str, id: Int) {
  customer = tx.one<Int>("select id from {access.customers(reader)} where id = {id}")
  _ = error.check_field(field, customer, "isn't a customer")
}
