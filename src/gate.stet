// What's done around every route, so that no handler can leave it out.
import error
import format
import json
import url
import server/db { Tx }
import server/http { Input }
import server/marks
import server/repeats
import server/row_ids { Searchable }
import server/verbs { Outcome, Verbs }
import ./access { Identity, MayWrite }

// Adds a route that writes. A serializable transaction may commit on what it read seconds before,
// so without the lock a write could be saved after its caller's access had ended.
pub inline fn change<W: verbs.Caller<Identity> + MayWrite, A: record of Input, O: Searchable + Outcome of db.Recorded>(
  edit router: access.Router,
  route: verbs.Route<http.Writes, Identity, W, A, O>,
  handler: pure fn(W, edit Tx, ..A) -> O fails error.Error | json.Error allowing marks.InTx,
  key: repeats.Use = :optional,
) {
  from handler

  router.change<W, Tx, A, O>(route, (caller, edit tx, ..inputs) => {
    reply = handler(caller, edit tx, ..inputs)
    access.lock_account(caller, edit tx)
    reply
  }, key)
}

// What the gate has to know about a module's routes, which the library doesn't tell it. A module
// gives these beside its `add_routes`, and spells each route as it does there.
pub data Terms {
  // This only chooses between refusals. A route is kept for leads by taking a Lead, and main's
  // `add_routes` claims that the two agree.
  for_leads: List<Text> = [],

  // The names that a route reads from its query. Any other is refused.
  query_names: List<(Text, List<Text>)> = [],
}

// The names that a handler's parameter of this type reads from the query.
pub const names_of<Q: http.Query>: List<Text> =
  format.names_of<Q, http.InQuery>().map(name => "{name}")

// Every request but a health check passes through this. It refuses unknown names in a query, which
// the library would ignore, and puts a caller's lost access ahead of a write's other refusals.
pub data Gate { modules: List<Terms> }

pub Gate is http.Order<Identity> {
  fn answer(
    self,
    edit arrived: http.Arrived<Identity>,
    steps: http.OrderSteps<Identity>,
  ) -> http.Response {
    arrived.require_path()
    found = arrived.require_route()
    caller = arrived.caller() else return arrived.run(steps, found)
    method = if found.method == "HEAD" { "GET" } else { found.method }
    route = "{method} {arrived.pattern(found)}"

    @require_known_names(arrived.request(), caller, route)
    arrived.run(steps, found) catch error.Error(failure) {
      if found.writes and was_refused(failure) { @require_access(caller, route) }
      fail failure
    }
  }
}

fn Gate.require_known_names(self, request: http.Request, caller: Identity, route: Str) {
  query = request.target().cut('?').1 else return
  name = url.parse_query(query).first_where(param => not @takes_name(route, param.name))?.name
    else return
  @require_access(caller, route)
  fail error.with_field(error.bad_request("isn't a known name", code: "unknown_name"), name)
}

// Fails with the 401 or 403 that a new request would get, since those come before other refusals.
fn Gate.require_access(self, caller: Identity, route: Str) {
  if caller.sign_in_again() is not :lead and @is_for_leads(route) { fail error.forbidden() }
}

pub fn Gate.is_for_leads(self, route: Str) -> Bool {
  @modules.any(terms => terms.for_leads.has(route))
}

fn Gate.takes_name(self, route: Str, name: Str) -> Bool {
  @modules.any(terms => terms.query_names.any(((each, names)) => each == route and names.has(name)))
}

// The library gives `:not_started`, a 503, to a request that has waited for seconds and can no
// longer sign in as it did. After any other 5xx, a write may have been saved.
fn was_refused(failure: error.Error) -> Bool {
  failure.status < 500 or failure.cause is :not_started
}
