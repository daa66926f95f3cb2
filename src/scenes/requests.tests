// What several routes treat alike: names, pages, missing things and repeats.
import json
import keys { KeyChecks }
import server/scenarios
import ../main { fake_keys, with_server }
import ./helpers {
  add_account, add_excavator, bone_json, is_bad_field, is_conflict, lead, propose, set_role,
  with_dig, with_limbs,
}

with scenarios
with Keys, KeyChecks = fake_keys()

test "a skeleton's or an account's name has 1 to 100 characters, and only a skeleton's is unique" {
  with_server(() => {
    for (name, is_valid) in [
      ("ñ".repeat(100), true),
      ("ñ".repeat(101), false),
      ("", false),
      ("Big", true),
      ("big", true),
    ] {
      for reply in [
        lead().post("/skeletons", json.object().put("name", name).finish()),
        lead().post("/accounts", json.object().put("name", name).put("role", "lead").finish()),
      ] {
        expect if is_valid { reply.status() == 201 } else { is_bad_field(reply, "name") }
      }
    }

    expect lead().post("/accounts", `{"name":"Big","role":"lead"}`).status() == 201
    expect is_conflict(lead().post("/skeletons", `{"name":"Big"}`), "name_taken")
  })
}

test "a page has one limit, of 1 to 200, or to 100 for a search" {
  with_server(() => {
    skeleton = propose(lead(), "A")
    for (path, most) in [
      ("/accounts", 200),
      ("/bones", 200),
      ("/skeletons", 200),
      ("{skeleton}/candidates", 100),
      ("{skeleton}/exclusions", 100),
    ] {
      expect lead().get("{path}?limit={most}").status() == 200
      for limit in ["{most + 1}", "0", "1&limit=2"] {
        expect is_bad_field(lead().get("{path}?limit={limit}"), "limit")
      }
    }
  })
}

test "a 404 for an id comes after an unknown name in the query, and before a bad value" {
  with_limbs(() => {
    for search in ["candidates", "exclusions"] {
      expect lead().get("/skeletons/999999/{search}").status() == 404
      expect lead().get("/skeletons/999999/{search}?type=wing").status() == 404
    }

    refusal = lead().get("/skeletons/999999?x=1")
    expect is_bad_field(refusal, "x") and refusal.text_at("code") == "unknown_name"
    expect lead().get("/nowhere?x=1").status() == 404
  })
}

// ## Idempotency keys

// This runs many times, and loses a different reply inside `simulate` each time.
test "a retry gets its answer, even if the first reply is lost" {
  with_dig(ann => {
    (client, femur) = (ann.with_header("idempotency-key", "k"), bone_json("F1", "femur", "left", 9))
    _ = simulate(only: [:lost_reply], () => client.post("/bones", femur))
    expect client.post("/bones", femur).status() == 201
    expect ann.get("/bones").int_at("items.size") == 1
  })
}

test "a key is for one request of one account" {
  with_server(() => {
    ann = add_excavator("ann").with_header("idempotency-key", "k")
    bo = add_excavator("bo").with_header("idempotency-key", "k")
    expect ann.post("/skeletons", `{"name":"A"}`).status() == 201
    expect is_conflict(ann.post("/skeletons", `{"name":"B"}`), "key_reused")
    refusal = ann.post("/skeletons?x=1", `{"name":"B"}`)
    expect is_bad_field(refusal, "x") and refusal.text_at("code") == "unknown_name"

    expect bo.post("/skeletons", `{"name":"B"}`).status() == 201
    expect ann.post("/skeletons", `{"name":"A"}`).status() == 201
    expect lead().get("/skeletons").int_at("items.size") == 2
  })
}

test "a demoted lead can't repeat a lead's write under its key" {
  with_server(() => {
    bo = add_account("Bo", "lead").with_header("idempotency-key", "k")
    rib = `{"is_paired":true,"count":10}`
    expect bo.put("/bone-types/rib", rib).status() == 204
    expect set_role(lead(), 2, "excavator").status() == 204
    expect bo.put("/bone-types/rib", rib).status() == 403
  })
}
