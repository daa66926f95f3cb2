// These tests run the real server beside an empty database, on a simulated network and clock.
import json
import keys { FakeKeys }
import server/db { Schema }
import server/scenarios { Reply, TestClient, anonymous, as_user }
import server/test_db

with scenarios

const admin_token: Str = "the admin's token for tests"

// The test database accepts any client, so its password is empty.
with Keys, KeyChecks =
  FakeKeys.with_keys([("DATABASE_URL", "".bytes), ("ADMIN_TOKEN", admin_token.bytes)])

fn with_server(scene: fn()) { test_db.run(main, database.Migrations.steps, scene) }

fn with_token(name: Str, token: Str) -> TestClient {
  as_user(name).with_header("authorization", "Bearer {token}")
}

fn lead() -> TestClient { with_token("admin", admin_token) }

fn add_excavator(name: Str) -> TestClient {
  body = json.object().text("name", name).text("role", "excavator").finish()
  id = lead().post("/accounts", body).int_at("id")
  with_token(name, lead().post("/accounts/{id}/token", "").text_at("token"))
}

fn set_type(name: Str, is_paired: Bool, count: Int) -> Reply {
  lead().put(
    "/bone-types/{name}",
    json.object().put("is_paired", is_paired).put("count", count).finish(),
  )
}

// ## Accounts and bone types

test "only a lead hands out tokens, and a new token ends the last one" {
  with_server(() => {
    ann = add_excavator("ann")
    expect ann.get("/bone-types").status() == 200 and anonymous().get("/bone-types").status() == 401
    expect ann.post("/accounts", `{"name":"bo","role":"lead"}`).status() == 403
    expect ann.post("/accounts/2/token", "").status() == 403
    expect lead().post("/accounts/2/token", "").status() == 201
    expect ann.get("/bone-types").status() == 401
  })
}

test "only a lead says how many of each bone an animal has" {
  with_server(() => {
    ann = add_excavator("ann")
    expect set_type("cervical", false, 12).status() == 204
    expect set_type("cervical", false, 13).status() == 204
    expect set_type("Femur", true, 1).status() == 400
    expect set_type("femur", true, 0).status() == 400
    expect ann.put("/bone-types/femur", `{"is_paired":true,"count":1}`).status() == 403
    expect ann.delete("/bone-types/cervical").status() == 403
    expect ann.get("/bone-types").json_at("items")
      == `[{"name":"cervical","is_paired":false,"count":13}]`
    expect lead().delete("/bone-types/cervical").status() == 204
    expect lead().delete("/bone-types/cervical").status() == 404
  })
}
