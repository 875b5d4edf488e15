// A kind of route for an administrator's write that takes several transactions. The handler gets
// the request's idempotency key, which the library's own `write` would ignore, and has to claim it.
import error
import json
import type_parts
import server/http { Input }
import server/repeats
import ./access { Admin }

pub fn add_write<A: record of Input>(
  edit router: http.Router<Text>,
  route: Route<A>,
  handler: concurrent fn(Admin, repeats.Key?, ..A) -> http.Response fails error.Error | json.Error,
) {
  from handler

  router.writes(route.planned, call => {
    handler(call.verified(), repeats.key_sent(call, asks_first: true), ..call.inputs<A>())
  })
}

// A method and a path, which are checked against the handler's inputs, A.
pub type Route<A> { planned: read http.Planned<http.Writes, Admin> }

pub Route<A: record of Input> is FromLiteral<()> {
  fn plan(pieces: [Str], _: [type_parts.Nothing?]) -> http.Planned<http.Writes, Admin>
      fails type_parts.Refused {
    http.plan<http.Writes, Text, Admin>(pieces[0], [], http.taken_by<A>, http.Takes.new())
  }

  fn fill(planned: http.Planned<http.Writes, Admin>, .._holes: ()) -> Route<A> { Route { planned } }
}
