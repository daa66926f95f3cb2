// What's done around every route, so that no handler can leave it out.
import error
import json
import url
import server/db { Tx }
import server/http { Input }
import server/marks
import server/repeats
import server/row_ids { Searchable }
import server/verbs { Outcome, Verbs }
import ./access { Identity, MayWrite }

// Adds a route that writes. A serializable transaction may commit on what it read seconds before,
// so without the lock a write could be saved after its caller's access had ended.
pub inline fn change<W: verbs.Caller<Identity> + MayWrite, A: record of Input, O: Searchable + Outcome of db.Recorded>(
  edit router: access.Router,
  route: verbs.Route<http.Writes, Identity, W, A, O>,
  handler: pure fn(W, edit Tx, ..A) -> O fails error.Error | json.Error allowing marks.InTx,
  key: repeats.Use = :optional,
) {
  from handler

  router.change<W, Tx, A, O>(route, (caller, edit tx, ..inputs) => {
    reply = handler(caller, edit tx, ..inputs)
    access.lock_account(caller, edit tx)
    reply
  }, key)
}

// This only chooses between refusals. A route is kept for leads by taking a Lead, and main's
// `add_routes` claims that the two agree.
pub table is_for_leads(route: Str) -> Bool {
  "GET /accounts"                 => true
  "POST /accounts"                => true
  "PATCH /accounts/:id"           => true
  "DELETE /accounts/:id"          => true
  "POST /accounts/:id/token"      => true
  "PUT /bone-types/:name"         => true
  "DELETE /bone-types/:name"      => true
  "PUT /proportions/:name/:to"    => true
  "DELETE /proportions/:name/:to" => true
  "PUT /chaining"                 => true
  "DELETE /bones/:label"          => true
  else                            => false
}

// The names that a route's handler reads from the query. The library would ignore any other.
fn query_names(route: Str) -> List<Text> {
  match route {
    "GET /accounts" | "GET /skeletons" => ["after", "limit"]
    "GET /bones" => ["after", "limit", "type", "layer"]
    "GET /skeletons/:id/candidates" | "GET /skeletons/:id/exclusions" => ["after", "limit", "type"]
    else => []
  }
}

pub data InOrder {}

// Every request but a health check comes here.
pub InOrder is http.Order<Identity> {
  fn answer(
    self,
    edit arrived: http.Arrived<Identity>,
    steps: http.OrderSteps<Identity>,
  ) -> http.Response {
    arrived.require_path()
    route = arrived.require_route()
    caller = arrived.caller() else return arrived.run(steps, route)
    method = if route.method == "HEAD" { "GET" } else { route.method }
    route_text = "{method} {arrived.pattern(route)}"
    if unknown_name(arrived.request(), route_text) is some(name) {
      require_access(caller, route_text)
      fail error.with_field(error.bad_request("isn't a known name", code: "unknown_name"), name)
    }

    arrived.run(steps, route) catch error.Error(refusal) {
      // If its caller has lost access meanwhile, a write gets the answer that a new one would.
      if route.writes and was_refused(refusal) { require_access(caller, route_text) }
      fail refusal
    }
  }
}

// Fails with the 401 or 403 that a new request would get, since those come before other refusals.
fn require_access(caller: Identity, route: Str) {
  if caller.role_now() is not :lead and is_for_leads(route) { fail error.forbidden() }
}

fn unknown_name(request: http.Request, route: Str) -> Text? {
  (taken, query) = (query_names(route), try request.target().cut('?').1)
  url.parse_query(query).first_where(param => not taken.has(param.name))?.name
}

// The library gives `:not_started`, a 503, to a request that has waited for seconds and can no
// longer sign in as it did. After any other 5xx, a write may have been saved.
fn was_refused(failure: error.Error) -> Bool {
  failure.status < 500 or failure.cause is :not_started
}
