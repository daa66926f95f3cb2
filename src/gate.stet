// What's done around every route, so that no handler can leave it out.
import error
import server/http
import ./access { Identity }

pub data InOrder {}

// Every request but a health check comes here.
pub InOrder is http.Order<Identity> {
  fn answer(
    self,
    edit arrived: http.Arrived<Identity>,
    steps: http.OrderSteps<Identity>,
  ) -> http.Response {
    arrived.require_path()
    route = arrived.require_route()
    caller = arrived.caller() else return arrived.run(steps, route)
    arrived.run(steps, route) catch error.Error(refusal) {
      // If its caller has lost access meanwhile, a write gets the answer that a new one would.
      if route.writes and was_refused(refusal) { _ = caller.role_now() }
      fail refusal
    }
  }
}

// The library gives `:not_started`, a 503, to a request that has waited for seconds and can no
// longer sign in as it did. After any other 5xx, a write may have been saved.
fn was_refused(failure: error.Error) -> Bool {
  failure.status < 500 or failure.cause is :not_started
}
