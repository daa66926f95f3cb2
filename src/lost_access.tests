// Sends every write that the server has, and takes its caller's access away before it's finished.
import tasks
import server/db
import server/scenarios { Reply, TestClient, as_user, wait }
import server/test_db

pub type Loss = nothing | token_replaced

// The body takes this long to arrive.
pub type Delay = slow_body(Duration)

data Write { method: Text, route: Text, path: Text, body: Text }

fn write(route: Str, path: Str, body: Str = "") -> Write {
  (method, _) = route.cut(' ')

  // Spaces give every write a body to hold back.
  Write { method, route, path, body: body.pad_start(20) }
}

fn femur(label: Str) -> Text {
  `{"type":"femur","side":"left","length_mm":900,"is_broken":false,"maturity":"adult","layer":1,`
    + "\"label\":\"{label}\"}"
}

// Each of these would change something, if they were sent in this order after `set_up`.
fn writes() -> List<Write> {
  [
    write("POST /bones", "/bones", femur("F3")),
    write("PATCH /bones/:label", "/bones/F1", `{"length_mm":901}`),
    write("POST /skeletons", "/skeletons", `{"name":"C"}`),
    write("POST /skeletons/:id/bones", "/skeletons/2/bones", `{"label":"F2"}`),
    write("DELETE /skeletons/:id/bones/:label", "/skeletons/1/bones/F1"),
    write("POST /skeletons/:id/merge", "/skeletons/1/merge", `{"from":2}`),
    write("DELETE /skeletons/:id", "/skeletons/1"),
    write("DELETE /bones/:label", "/bones/F1"),
    write("PUT /bone-types/:name", "/bone-types/rib", `{"is_paired":true,"count":9}`),
    write("DELETE /bone-types/:name", "/bone-types/rib"),
    write("PUT /proportions/:name/:to", "/proportions/femur/femur", `{"min":0.5,"max":2}`),
    write("DELETE /proportions/:name/:to", "/proportions/femur/femur"),
    write("PUT /chaining", "/chaining", `{"is_on":true}`),
    write("POST /accounts/:id/token", "/accounts/2/token"),
    write("PATCH /accounts/:id", "/accounts/2", `{"role":"lead"}`),
    write("DELETE /accounts/:id", "/accounts/2"),
    write("POST /accounts", "/accounts", `{"name":"Other","role":"lead"}`),
  ]
}

fn set_up(admin: TestClient) {
  for reply in [
    admin.post("/accounts", `{"name":"Other","role":"excavator"}`),
    admin.put("/bone-types/femur", `{"is_paired":true,"count":1}`),
    admin.put("/bone-types/rib", `{"is_paired":true,"count":1}`),
    admin.put("/proportions/femur/femur", `{"min":0.9,"max":1.1}`),
    admin.post("/bones", femur("F1")),
    admin.post("/bones", femur("F2")),
    admin.post("/skeletons", `{"name":"A"}`),
    admin.post("/skeletons", `{"name":"B"}`),
    admin.post("/skeletons/1/bones", `{"label":"F1"}`),
  ] {
    expect reply.status() < 300
  }
}

// Each write is sent by a new lead, who meets with `loss` while it's held up by `delay`.
pub fn run(admin: TestClient, loss: Loss, delay: Delay) {
  served = scenarios.served_routes().filter(((method, _)) => method != "GET")
  expect Set.of(served.map(((method, pattern)) => "{method} {pattern}"))
    == Set.of(writes().map(each => copy each.route))

  set_up(admin)
  for each in writes() {
    id = admin.post("/accounts", `{"name":"Caller","role":"lead"}`).int_at("id")
    token = admin.post("/accounts/{id}/token", "").text_at("token")
    caller = as_user("caller").with_header("authorization", "Bearer {token}")
    before = rows_apart_from(id)
    reply = send_late(caller, each, delay, () => take_access(admin, id, loss))
    if loss is :nothing {
      expect reply.status() < 300 and rows_apart_from(id) != before
    } else {
      expect reply.status() == 401 and rows_apart_from(id) == before
    }
  }
}

fn take_access(admin: TestClient, id: Int, loss: Loss) {
  match loss {
    :nothing => {}
    :token_replaced => expect admin.post("/accounts/{id}/token", "").status() == 201
  }
}

fn send_late(caller: TestClient, sent: Write, delay: Delay, meanwhile: concurrent fn()) -> Reply {
  :slow_body(time) = delay
  send_beside(
    () => caller.with_slow_body(time).call(sent.method, sent.path, sent.body),
    () => {
      wait(500ms)
      meanwhile()
    },
  )
}

fn send_beside(send: concurrent fn() -> Reply, other: concurrent fn()) -> Reply {
  replies = tasks.map_index(2, i => {
    if i == 0 { return some(send()) }
    other()
    none
  })

  replies[0] else panic("the first task sent it")
}

// Computing takes none of a test's time. So this keeps a write in its transaction by locking the
// quarry's tables, until `meanwhile` has returned.
pub fn send_stalled(send: concurrent fn() -> Reply, meanwhile: concurrent fn()) -> Reply {
  send_beside(
    () => {
      wait(100ms)
      send()
    },
    () => {
      with db.Pool = db.new_pool(), db.Db = test_db.of_scene() {
        db.transaction_no_retry(tx => {
          tx.execute("lock table bone, bone_type, chaining, proportion, skeleton")
          wait(1s)
          meanwhile()
          tx.rollback()
        })
      }
    },
  )
}

// All that's stored, apart from that account.
fn rows_apart_from(id: Int) -> List<Text> {
  rows = test_db.read_rows().filter(row => not (row.table == "account" and row.key == "({id})"))
  rows.map(row => "{row.table} {row.key} {row.value}")
}
