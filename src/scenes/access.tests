// Who can sign in, and what they may do. lost_access.tests has the writes that are on their way
// when that changes.
import keys { KeyChecks }
import sql
import server/access_test { Customer }
import server/scenarios { anonymous, start }
import server/test_db
import ../main { admin_token, fake_keys, with_old_rows, with_server }
import ./drawn_accounts
import ./helpers {
  add_account, add_excavator, assign, bone_json, is_conflict, issue_token, lead, listed, merge,
  propose, record, set_proportion, set_role, set_type, with_team, with_token,
}

with scenarios
with Keys, KeyChecks = fake_keys()

// ## Tokens

test "only a lead hands out tokens, and a new token ends the last one" {
  with_server(() => {
    ann = add_excavator("ann")
    expect ann.get("/bone-types").status() == 200 and anonymous().get("/bone-types").status() == 401
    expect ann.post("/accounts", `{"name":"bo","role":"lead"}`).status() == 403
    expect ann.post("/accounts/2/token", "").status() == 403
    expect lead().post("/accounts/2/token", "").status() == 201
    expect ann.get("/bone-types").status() == 401
  })
}

test "a second lead has a lead's rights, and a new token ends no one else's" {
  with_server(() => {
    (ann, bo, cy) = (add_excavator("ann"), add_account("bo", "lead"), add_excavator("cy"))
    expect bo.put("/bone-types/femur", `{"is_paired":true,"count":1}`).status() == 204
    expect bo.post("/accounts/3/token", "").status() == 201
    expect [ann, bo, cy, lead()].map(member => member.get("/bone-types").status())
      == [200, 401, 200, 200]
  })
}

test "the first lead gets no new token, since that couldn't end ADMIN_TOKEN" {
  with_server(() => {
    refusal = add_account("bo", "lead").post("/accounts/1/token", "")
    expect refusal.status() == 409 and refusal.text_at("code") == "token_is_setting"
    expect lead().get("/bone-types").status() == 200
  })
}

test "a token that an older build stored for the first lead is ended, and no one else's" {
  rows: Sql = """
    update account set token_hash = 'old';
    insert into account (name, role, token_hash) values ('bo', 'lead', 'kept')
    """
  with_old_rows(migrations: 7, rows, () => {
    expect test_db.rows("select name from account where token_hash is not null") == [["bo"]]
  })
}

type Renewal = ask_for_token(Int) | change_admin_token

test "an account's newest token signs in, and no earlier one does" {
  ways: List<Renewal> = [
    :change_admin_token,
    :ask_for_token(1),
    :ask_for_token(2),
    :ask_for_token(3),
  ]
  renewals = [ways[each(0..4)], ways[each(0..4)]]
  with_server(() => {
    for role in ["lead", "excavator"] { _ = add_account(role, role) }
    var issued: List<Text> = [admin_token], newest = Map<Int, Text>()
    newest[1] = admin_token
    for step, renewal in renewals {
      (id, token) = match renewal {
        :ask_for_token(account) => {
          reply = with_token("admin", newest[1]).post("/accounts/{account}/token", "")
          if account == 1 and reply.status() == 409 { continue }
          (account, reply.text_at("token"))
        }
        :change_admin_token => {
          changed = "{admin_token}, version {step}"
          Keys.put("ADMIN_TOKEN", changed)
          start([])
          (1, changed)
        }
      }

      newest[id] = token
      issued.push(token)
      for tried in issued {
        expect with_token("holder", tried).get("/bone-types").status()
          == if newest.values().has(tried) { 200 } else { 401 }
      }
    }
  })
}

// ## The list of accounts

test "the list shows each account, who added it and who issued its token" {
  with_team((_, bo) => {
    accounts = [
      `{"id":1,"name":"admin","role":"lead","is_closed":false,"has_token":true}`,
      `{"id":2,"name":"Ana","role":"lead","is_closed":false,"has_token":true,"added_by":1,"token_by":1}`,
      `{"id":3,"name":"Bo","role":"lead","is_closed":false,"has_token":true,"added_by":2,"token_by":2}`,
      `{"id":4,"name":"Cy","role":"excavator","is_closed":false,"has_token":false,"added_by":2}`,
    ]
    expect bo.get("/accounts").body == "\{\"items\":[{accounts.join(",")}]}"

    first = bo.get("/accounts?limit=3")
    expect first.json_at("items") == "[{accounts[..3].join(",")}]"
    expect bo.get("/accounts?limit=3&after={first.text_at("next")}").body
      == "\{\"items\":[{accounts[3]}]}"

    expect issue_token(lead(), 4, "Cy").get("/accounts").status() == 403
    expect listed(4).ends_with(`"has_token":true,"added_by":2,"token_by":1}`)
  })
}

test "an older build's accounts are listed, and their tokens work" {
  rows: Sql = """
    insert into account (name, role, token_hash)
    values ('Ana', 'lead', sha256('a token from an older build')), ('Cy', 'excavator', null)
    """
  with_old_rows(migrations: 20, rows, () => {
    expect listed(2) == `{"id":2,"name":"Ana","role":"lead","is_closed":false,"has_token":true}`
    expect listed(3)
      == `{"id":3,"name":"Cy","role":"excavator","is_closed":false,"has_token":false}`
    _ = issue_token(with_token("Ana", "a token from an older build"), 3, "Cy")
    expect listed(3).ends_with(`"has_token":true,"token_by":2}`)
  })
}

test "whoever can sign in is listed with the role that they have, after any drawn writes" (
  seed: u64,
) {
  set_time_limit(2m)
  with_server(() => drawn_accounts.run(lead(), seed))
}

// ## Roles and closing

test "closing an account ends its token for good, and leaves what it did" {
  with_team((ana, bo) => {
    expect set_type("femur", true, 1).status() == 204
    femur = bone_json("F1", "femur", "left", 1800)
    record(ana, [femur])
    skeleton = propose(ana, "A", ["F1"])
    others = [1, 3, 4].map(listed)

    for _ in 0..2 { expect lead().delete("/accounts/2").status() == 204 }
    expect is_conflict(lead().post("/accounts/2/token", ""), "account_closed")
    expect is_conflict(set_role(lead(), 2, "excavator"), "account_closed")
    expect ana.get("/bones").status() == 401
    expect listed(2)
      == `{"id":2,"name":"Ana","role":"lead","is_closed":true,"has_token":false,"added_by":1}`
    expect bo.get(skeleton).json_at("elements.0.pieces.0") == femur
    expect [1, 3, 4].map(listed) == others
  })
}

test "an account keeps its token, with its new role's rights" {
  with_team((_, bo) => {
    before = listed(3)
    expect set_role(bo, 3, "excavator").status() == 204
    expect listed(3) == before.replace("lead", "excavator")
    expect bo.get("/bones").status() == 200
    for reply in [bo.get("/accounts"), bo.delete("/accounts/4"), set_role(bo, 3, "lead")] {
      expect reply.status() == 403
    }

    expect set_role(lead(), 3, "lead").status() == 204
    expect bo.get("/accounts").status() == 200
  })
}

test "a change of role needs a role" {
  with_team((_, _) => {
    for body in [`{"role":"boss"}`, `{"role":null}`, `{}`] {
      refusal = lead().patch("/accounts/4", body)
      expect refusal.status() == 400 and refusal.text_at("field") == "role"
    }
  })
}

test "a lead may close their own account" {
  with_team((_, _) => {
    bo = issue_token(lead(), 3, "Bo")
    expect listed(3).ends_with(`"added_by":2,"token_by":1}`)
    expect bo.delete("/accounts/3").status() == 204
    expect bo.get("/bones").status() == 401
  })
}

test "nobody changes or closes the first lead, or an account that isn't there" {
  with_team((ana, _) => {
    for caller in [lead(), ana] {
      expect is_conflict(caller.delete("/accounts/1"), "first_lead")
      expect caller.delete("/accounts/99").status() == 404
      expect caller.post("/accounts/99/token", "").status() == 404
      for role in ["lead", "excavator"] {
        expect is_conflict(set_role(caller, 1, role), "first_lead")
        expect set_role(caller, 99, role).status() == 404
      }
    }
  })
}

test "a lead may replace their own token, keep their keys, and demote or close themselves" {
  with_server(() => {
    first = add_account("Ana", "lead")
    proposed = first.with_header("idempotency-key", "k").post("/skeletons", `{"name":"A"}`)
    expect proposed.status() == 201

    second = issue_token(first, 2, "Ana")
    expect first.get("/skeletons").status() == 401
    repeated = second.with_header("idempotency-key", "k").post("/skeletons", `{"name":"A"}`)
    expect repeated.status() == 201 and repeated.body == proposed.body
    expect second.get("/skeletons").int_at("items.size") == 1

    expect set_role(second, 2, "excavator").status() == 204
    expect set_role(lead(), 2, "lead").status() == 204
    expect second.delete("/accounts/2").status() == 204
  })
}

// ## Every route

fn set_up_excavator(name: Str) -> Customer {
  (excavator, prefix) = (add_excavator(name), name.upper_ascii())
  _ = set_type("femur", true, 1)
  _ = set_type("humerus", true, 1)
  _ = set_type("cervical", false, 2)
  _ = set_type("spare-{name}", false, 1)
  _ = set_type("gone-{name}", false, 1)
  _ = lead().delete("/bone-types/gone-{name}")
  _ = set_proportion("humerus/femur", "0.7", "0.9")
  record(excavator, [
    bone_json("{prefix}-1", "femur", "left", 1800),
    bone_json("{prefix}-2", "femur", "left", 1800),
    bone_json("{prefix}-3", "femur", "right", 900, is_broken: true),
    bone_json("{prefix}-4", "femur", "right", 900, is_broken: true),
    bone_json("{prefix}-5", "cervical", "midline", 600),
  ])

  _ = excavator.patch("/bones/{prefix}-5", `{"side":"midline"}`)
  for side in ["right", "unknown", "left"] {
    _ = excavator.patch("/bones/{prefix}-2", bone_json("{prefix}-2", "femur", side, 1800))
  }

  skeleton = propose(excavator, name, ["{prefix}-1", "{prefix}-3"])
  _ = assign(excavator, skeleton, "{prefix}-4", joins: "{prefix}-3")
  _ = assign(excavator, skeleton, "{prefix}-5")
  _ = excavator.delete("{skeleton}/bones/{prefix}-5")
  _ = merge(excavator, propose(excavator, "{name}'s spare"), into: skeleton)
  Customer {
    people: [excavator],
    never_changes: [
      ([excavator], "select account::text from account"),
      ([excavator], "select bone_type::text from bone_type"),
      ([excavator], "select proportion::text from proportion"),
      ([excavator], "select chaining::text from chaining"),
    ],
    refused: [(excavator, "DELETE /bones/:label"), (excavator, "PUT /chaining")],
    staff: [lead()],
    staff_only: ["/accounts/*", "/bone-types/:name", "/proportions/:name/:to"],
  }
}

// This finds each route by itself, including any that are added later.
test "no route lets a stranger in, or an excavator do a lead's work" {
  set_time_limit(5m)
  access_test.run(with_server, set_up_excavator, [:shared("/*")], read_rows: test_db.rows)
}
