// A caller's access is taken away while their write is on its way.
import keys { KeyChecks }
import tasks
import server/db
import server/scenarios { Reply, TestClient, wait }
import server/test_db
import ../main { fake_keys, with_server }
import ./helpers {
  add_account, add_excavator, add_paired_types, add_without_token, bone_json, elements_of,
  is_conflict, issue_token, lead, listed, merge, propose, record_left, set_proportion, set_role,
  with_dig, with_hind_and_fore, with_team, with_token,
}

with scenarios
with Keys, KeyChecks = fake_keys()

// ## Every write

type Loss = nothing | token_replaced | closed | demoted

// A write waits either for its body, or in the middle of its transaction.
type Delay = slow_body(Duration) | stalled

// `status` is its answer if its caller loses nothing.
data Write { route: Text, path: Text, body: Text, status: Int }

fn write(status: Int, route: Str, path: Str, body: Str = "") -> Write {
  Write { route, path, body: body.pad_start(20), status }  // Spaces give each a body to hold back.
}

fn Write.send(self, by: TestClient) -> Reply { by.call(@route.cut(' ').0, @path, @body) }

// These two lists are sent in order, after `set_up`.
fn anyones_writes() -> List<Write> {
  [
    write(201, "POST /bones", "/bones", bone_json("F3", "femur", "left", 900)),
    write(204, "PATCH /bones/:label", "/bones/F1", `{"length_mm":901}`),
    write(201, "POST /skeletons", "/skeletons", `{"name":"C"}`),
    write(409, "POST /skeletons/:id/bones", "/skeletons/1/bones", `{"label":"F2"}`),
    write(204, "POST /skeletons/:id/bones", "/skeletons/2/bones", `{"label":"F2"}`),
    write(204, "DELETE /skeletons/:id/bones/:label", "/skeletons/1/bones/F1"),
    write(204, "POST /skeletons/:id/merge", "/skeletons/1/merge", `{"from":2}`),
    write(204, "DELETE /skeletons/:id", "/skeletons/1"),
  ]
}

fn leads_writes() -> List<Write> {
  [
    write(404, "DELETE /bones/:label", "/bones/F9"),
    write(204, "DELETE /bones/:label", "/bones/F1"),
    write(204, "PUT /bone-types/:name", "/bone-types/rib", `{"is_paired":true,"count":9}`),
    write(204, "PUT /bone-types/:name", "/bone-types/ulna", `{"is_paired":true,"count":1}`),
    write(409, "DELETE /bone-types/:name", "/bone-types/femur"),
    write(204, "DELETE /bone-types/:name", "/bone-types/rib"),
    write(204, "PUT /proportions/:name/:to", "/proportions/femur/femur", `{"min":0.5,"max":2}`),
    write(204, "DELETE /proportions/:name/:to", "/proportions/femur/femur"),
    write(204, "PUT /chaining", "/chaining", `{"is_on":true}`),
    write(201, "POST /accounts/:id/token", "/accounts/2/token"),
    write(204, "PATCH /accounts/:id", "/accounts/2", `{"role":"lead"}`),
    write(201, "POST /accounts/:id/token", "/accounts/2/token"),  // Now it's a lead's.
    write(204, "DELETE /accounts/:id", "/accounts/2"),
    write(201, "POST /accounts", "/accounts", `{"name":"Another","role":"lead"}`),
  ]
}

fn set_up() {
  expect add_without_token(lead(), "Other", "excavator") == 2
  add_paired_types(["femur", "rib"])
  expect set_proportion("femur/femur", "0.9", "1.1").status() == 204
  record_left("femur", [900, 900])
  _ = propose(lead(), "A", ["F1"])
  _ = propose(lead(), "B")
}

// Each write is sent by a new lead, who meets with `loss` while it's held up by `delay`.
test "no write outlasts its caller's access, wherever it's held up" {
  set_time_limit(2m)
  delays: List<Delay> = [:stalled, :slow_body(1s), :slow_body(5s)]
  (loss, delay) = (each(Loss.all), delays[each(0..3)])
  writes = anyones_writes() + leads_writes()
  with_server(() => {
    served = scenarios.served_routes().filter(((method, _)) => method != "GET")
    expect Set.of(served.map(((method, pattern)) => "{method} {pattern}"))
      == Set.of(writes.map(sent => copy sent.route))

    set_up()
    for sent in writes {
      id = add_without_token(lead(), "Caller", "lead")
      caller = issue_token(lead(), id, "caller")
      before = rows_apart_from(id)
      reply = send_late(caller, sent, delay, () => take_access(id, loss))
      expect reply.status() == answer(sent, loss, delay)
      expect (rows_apart_from(id) != before) == (reply.status() < 300)
    }
  })
}

fn answer(sent: Write, loss: Loss, delay: Delay) -> Int {
  match loss {
    :token_replaced | :closed => 401
    :demoted if leads_writes().has(sent) => 403

    // The library signs a caller in again after 3 s, and has one whose role is lower try again.
    :demoted if delay is :slow_body(time) and time > 3s => 503
    :demoted | :nothing => sent.status
  }
}

fn take_access(id: Int, loss: Loss) {
  match loss {
    :nothing => {}
    :token_replaced => expect lead().post("/accounts/{id}/token", "").status() == 201
    :closed => expect lead().delete("/accounts/{id}").status() == 204
    :demoted => expect set_role(lead(), id, "excavator").status() == 204
  }
}

// All that's stored, apart from that account.
fn rows_apart_from(id: Int) -> List<Text> {
  rows = test_db.read_rows().filter(row => not (row.table == "account" and row.key == "({id})"))
  rows.map(row => "{row.table} {row.key} {row.value}")
}

// ## Particular writes

test "a lead who is closed or demoted can't promote themselves by a write that they held back" {
  (loss, status) = each((Loss.closed, 401), (Loss.demoted, 403))
  promotion = write(204, "PATCH /accounts/:id", "/accounts/3", `{"role":"lead"}`)
  with_team((_, bo) => {
    expect send_late(bo, promotion, :slow_body(1s), () => take_access(3, loss)).status() == status
  })
}

test "writes that were held back get 401 once their token is replaced" {
  held = [
    ("/accounts/2/token", `{}`),
    ("/accounts", `{"name":"Ana again","role":"lead"}`),
    ("/skeletons", `{"name":"A"}`),
  ]
  with_server(() => {
    ana = add_account("Ana", "lead")
    replies = tasks.map_index(4, i => {
      if held.get(i) is some((path, body)) { return ana.with_slow_body(1s).post(path, body) }
      wait(300ms)
      lead().post("/accounts/2/token", "")
    })

    expect replies.map(reply => reply.status()) == [401, 401, 401, 201]
    accounts = with_token("Ana", replies[3].text_at("token")).get("/accounts")
    expect accounts.int_at("items.size") == 2 and accounts.int_at("items.1.token_by") == 1
    expect lead().get("/skeletons").int_at("items.size") == 0
  })
}

test "a proportion that's being set isn't saved once its lead is demoted" {
  with_dig(ann => {
    bo = add_account("Bo", "lead")
    reply = send_stalled(
      () => bo.put("/proportions/humerus/femur", `{"min":0.7,"max":0.9}`),
      () => { expect set_role(lead(), 3, "excavator").status() == 204 },
    )

    expect reply.status() == 403 and ann.get("/proportions").int_at("items.size") == 0
  })
}

test "a merge that has begun isn't saved once its account is closed, or its token replaced" {
  (method, path, status) = each(("DELETE", "/accounts/2", 204), ("POST", "/accounts/2/token", 201))
  with_hind_and_fore((hind, fore) => {
    ann = add_excavator("ann")
    reply = send_stalled(
      () => merge(ann, fore, into: hind),
      () => { expect lead().call(method, path, "").status() == status },
    )

    expect reply.status() == 401
    expect elements_of(hind) == ["F1"] and elements_of(fore) == ["H1"]
  })
}

// ## Races with a closing

test "a token that's issued while its account is closed never works" {
  with_team((ana, bo) => {
    replies = simulate(only: [], () => {
      tasks.map_index(2, i => {
        if i == 0 { ana.post("/accounts/3/token", "") } else { lead().delete("/accounts/3") }
      })
    })

    expect replies[1].status() == 204
    if not is_conflict(replies[0], "account_closed") {
      expect with_token("Bo", replies[0].text_at("token")).get("/bones").status() == 401
    }

    expect bo.get("/bones").status() == 401
    expect listed(3).ends_with(`"is_closed":true,"has_token":false,"added_by":2}`)
  })
}

test "of two leads who close each other at once, one is left" {
  with_team((ana, bo) => {
    statuses = simulate(only: [], () => {
      tasks.map_index(2, i => [ana, bo][i].delete("/accounts/{3 - i}").status())
    })

    expect statuses.sorted() == [204, 401]
    expect [ana, bo].map(caller => caller.get("/accounts").status() == 200)
      == statuses.map(status => status == 204)
  })
}

// ## Holding a write up

// A caller signs in as their headers arrive, and can then keep the body back.
fn send_late(caller: TestClient, sent: Write, delay: Delay, meanwhile: concurrent fn()) -> Reply {
  :slow_body(time) = delay else return send_stalled(() => sent.send(caller), meanwhile)
  send_beside(
    () => sent.send(caller.with_slow_body(time)),
    () => {
      wait(500ms)
      meanwhile()
    },
  )
}

fn send_beside(send: concurrent fn() -> Reply, other: concurrent fn()) -> Reply {
  replies = tasks.map_index(2, i => {
    if i == 0 { return some(send()) }
    other()
    none
  })

  replies[0] else panic("the first task sent it")
}

// Computing takes none of a test's time. So this keeps a write in its transaction until
// `meanwhile` has returned, by locking the quarry, the account named Other and the next new one.
fn send_stalled(send: concurrent fn() -> Reply, meanwhile: concurrent fn()) -> Reply {
  send_beside(
    () => {
      wait(100ms)
      send()
    },
    () => {
      with db.Pool = db.new_pool(), db.Db = test_db.of_scene() {
        db.transaction_no_retry(tx => {
          tx.execute("lock table bone, bone_type, chaining, proportion, skeleton")
          tx.execute("select from account where name = 'Other' for update")
          tx.execute("insert into account select last_value + 1, '', 'lead' from account_id_seq")
          wait(1s)
          meanwhile()
          tx.rollback()
        })
      }
    },
  )
}
