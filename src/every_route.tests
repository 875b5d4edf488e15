// A request for each route, for the tests of rules that hold of them all. List a new route here.
import server/scenarios { TestClient }
import ./access { Role }
import ./scene { admin, signed_in }

const times: Str = `"start":"2027-03-02T08:00:00Z","end":"2027-03-02T09:00:00Z"`
const readers: List<Role> = [:operator, :admin]

// A request that works for each route, and the roles that may send it.
pub const requests: List<(Text, Text, Text, List<Role>)> = [
  ("POST", "/accounts", `{"name":"new","role":"probe"}`, [:admin]),
  ("GET", "/accounts", "", [:admin]),
  ("POST", "/accounts/4/token", "", [:admin]),
  ("DELETE", "/accounts/4/token", "", [:admin]),
  ("POST", "/devices", `{"name":"new"}`, [:admin]),
  ("PATCH", "/devices/1", `{"name":"hub"}`, [:admin]),
  ("GET", "/devices", "", readers),
  ("POST", "/customers", `{"name":"new"}`, [:admin]),
  ("PATCH", "/customers/1", `{"name":"Acme Ltd"}`, [:admin]),
  ("GET", "/customers", "", readers),
  ("POST", "/links", `{"upstream_id":1,"device_id":4}`, [:admin]),
  ("DELETE", "/links/1", "", [:admin]),
  ("GET", "/links", "", readers),
  ("PUT", "/caps/2027-03", `{"minutes":5}`, [:admin]),
  ("GET", "/caps", "", readers),
  (
    "POST",
    "/reports",
    `{"reports":[{"device_id":1,"status":"up","at":"2027-03-01T08:00:00Z"}]}`,
    [:probe],
  ),
  ("GET", "/devices/1/reports", "", readers),
  ("POST", "/windows", "\{\"device_id\":1,{times}}", [:operator]),
  ("PUT", "/windows/1", "\{{times}}", [:operator]),
  ("DELETE", "/windows/1", "", [:operator]),
  ("GET", "/windows/1", "", readers),
  ("GET", "/windows", "", readers),
  ("GET", "/customers/1/downtime/2027-03", "", readers),
  ("GET", "/downtime/2027-03", "", readers),
  ("POST", "/months/2027-02/close", "", [:admin]),
  ("GET", "/months/2027-02/versions", "", readers),
  ("GET", "/months/2027-02/changes", "", readers),
  ("POST", "/months/2027-01/corrections", `{"reason":"late"}`, [:admin]),
]

// Adds what those requests need, and returns a client for each role.
pub fn set_up_requests() -> List<TestClient> {
  scene.add_diamond()
  clients = [signed_in("pip", :probe), signed_in("olga", :operator), admin()]
  expect scene.close("2027-01").status() == 201
  scene.report_outage(clients[0], 4, "2027-01-10T10:00", "2027-01-10T11:00")
  clients
}
