// Sends every write that the server has, and takes its caller's access away before it's finished.
import tasks
import server/db
import server/scenarios { Reply, TestClient, as_user, wait }
import server/test_db

pub type Loss = nothing | token_replaced | closed | demoted

// A write waits either for its body, or in the middle of its transaction.
pub type Delay = slow_body(Duration) | stalled

// `status` is its answer if its caller loses nothing.
data Write { route: Text, path: Text, body: Text, status: Int }

fn write(status: Int, route: Str, path: Str, body: Str = "") -> Write {
  Write { route, path, body: body.pad_start(20), status }  // Spaces give each a body to hold back.
}

fn Write.send(self, by: TestClient) -> Reply { by.call(@route.cut(' ').0, @path, @body) }

fn femur(label: Str) -> Text {
  `{"type":"femur","side":"left","length_mm":900,"is_broken":false,"maturity":"adult","layer":1,`
    + "\"label\":\"{label}\"}"
}

// These two lists are sent in order, after `set_up`.
fn anyones_writes() -> List<Write> {
  [
    write(201, "POST /bones", "/bones", femur("F3")),
    write(204, "PATCH /bones/:label", "/bones/F1", `{"length_mm":901}`),
    write(201, "POST /skeletons", "/skeletons", `{"name":"C"}`),
    write(409, "POST /skeletons/:id/bones", "/skeletons/1/bones", `{"label":"F2"}`),
    write(204, "POST /skeletons/:id/bones", "/skeletons/2/bones", `{"label":"F2"}`),
    write(204, "DELETE /skeletons/:id/bones/:label", "/skeletons/1/bones/F1"),
    write(204, "POST /skeletons/:id/merge", "/skeletons/1/merge", `{"from":2}`),
    write(204, "DELETE /skeletons/:id", "/skeletons/1"),
  ]
}

fn leads_writes() -> List<Write> {
  [
    write(404, "DELETE /bones/:label", "/bones/F9"),
    write(204, "DELETE /bones/:label", "/bones/F1"),
    write(204, "PUT /bone-types/:name", "/bone-types/rib", `{"is_paired":true,"count":9}`),
    write(409, "DELETE /bone-types/:name", "/bone-types/femur"),
    write(204, "DELETE /bone-types/:name", "/bone-types/rib"),
    write(204, "PUT /proportions/:name/:to", "/proportions/femur/femur", `{"min":0.5,"max":2}`),
    write(204, "DELETE /proportions/:name/:to", "/proportions/femur/femur"),
    write(204, "PUT /chaining", "/chaining", `{"is_on":true}`),
    write(201, "POST /accounts/:id/token", "/accounts/2/token"),
    write(204, "PATCH /accounts/:id", "/accounts/2", `{"role":"lead"}`),
    write(204, "DELETE /accounts/:id", "/accounts/2"),
    write(201, "POST /accounts", "/accounts", `{"name":"Another","role":"lead"}`),
  ]
}

fn set_up(admin: TestClient) {
  for reply in [
    admin.post("/accounts", `{"name":"Other","role":"excavator"}`),
    admin.put("/bone-types/femur", `{"is_paired":true,"count":1}`),
    admin.put("/bone-types/rib", `{"is_paired":true,"count":1}`),
    admin.put("/proportions/femur/femur", `{"min":0.9,"max":1.1}`),
    admin.post("/bones", femur("F1")),
    admin.post("/bones", femur("F2")),
    admin.post("/skeletons", `{"name":"A"}`),
    admin.post("/skeletons", `{"name":"B"}`),
    admin.post("/skeletons/1/bones", `{"label":"F1"}`),
  ] {
    expect reply.status() < 300
  }
}

// Each write is sent by a new lead, who meets with `loss` while it's held up by `delay`.
pub fn run(admin: TestClient, loss: Loss, delay: Delay) {
  writes = anyones_writes() + leads_writes()
  served = scenarios.served_routes().filter(((method, _)) => method != "GET")
  expect Set.of(served.map(((method, pattern)) => "{method} {pattern}"))
    == Set.of(writes.map(each => copy each.route))

  set_up(admin)
  for each in writes {
    id = admin.post("/accounts", `{"name":"Caller","role":"lead"}`).int_at("id")
    token = admin.post("/accounts/{id}/token", "").text_at("token")
    caller = as_user("caller").with_header("authorization", "Bearer {token}")
    before = rows_apart_from(id)
    reply = send_late(caller, each, delay, () => take_access(admin, id, loss))
    expect reply.status() == answer(each, loss, delay)
    expect (rows_apart_from(id) != before) == (reply.status() < 300)
  }
}

fn answer(sent: Write, loss: Loss, delay: Delay) -> Int {
  match loss {
    :token_replaced | :closed => 401
    :demoted if leads_writes().has(sent) => 403

    // The library signs a caller in again after 3 s, and has one whose role is lower try again.
    :demoted if delay is :slow_body(time) and time > 3s => 503
    :demoted | :nothing => sent.status
  }
}

fn take_access(admin: TestClient, id: Int, loss: Loss) {
  match loss {
    :nothing => {}
    :token_replaced => expect admin.post("/accounts/{id}/token", "").status() == 201
    :closed => expect admin.delete("/accounts/{id}").status() == 204
    :demoted => expect admin.patch("/accounts/{id}", `{"role":"excavator"}`).status() == 204
  }
}

fn send_late(caller: TestClient, sent: Write, delay: Delay, meanwhile: concurrent fn()) -> Reply {
  :slow_body(time) = delay else return send_stalled(() => sent.send(caller), meanwhile)
  send_beside(
    () => sent.send(caller.with_slow_body(time)),
    () => {
      wait(500ms)
      meanwhile()
    },
  )
}

fn send_beside(send: concurrent fn() -> Reply, other: concurrent fn()) -> Reply {
  replies = tasks.map_index(2, i => {
    if i == 0 { return some(send()) }
    other()
    none
  })

  replies[0] else panic("the first task sent it")
}

// Computing takes none of a test's time. So this keeps a write in its transaction until
// `meanwhile` has returned, by locking the quarry, the account named Other and the next new one.
pub fn send_stalled(send: concurrent fn() -> Reply, meanwhile: concurrent fn()) -> Reply {
  send_beside(
    () => {
      wait(100ms)
      send()
    },
    () => {
      with db.Pool = db.new_pool(), db.Db = test_db.of_scene() {
        db.transaction_no_retry(tx => {
          tx.execute("lock table bone, bone_type, chaining, proportion, skeleton")
          tx.execute("select from account where name = 'Other' for update")
          tx.execute("insert into account select last_value + 1, '', 'lead' from account_id_seq")
          wait(1s)
          meanwhile()
          tx.rollback()
        })
      }
    },
  )
}

// All that's stored, apart from that account.
fn rows_apart_from(id: Int) -> List<Text> {
  rows = test_db.read_rows().filter(row => not (row.table == "account" and row.key == "({id})"))
  rows.map(row => "{row.table} {row.key} {row.value}")
}
