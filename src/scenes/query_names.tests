// A route refuses any name in its query that it doesn't read.
import keys { KeyChecks }
import server/scenarios { anonymous }
import server/test_db
import ../main { fake_keys, front_gate }
import ./helpers {
  add_excavator, bone_json, is_bad_field, labels_in, lead, propose, record, with_limbs,
}

with scenarios
with Keys, KeyChecks = fake_keys()

// Starts with the femur F1 in layer 3, the humerus H1 in layer 4, and an empty skeleton.
fn with_two_layers(scene: fn()) {
  with_limbs(() => {
    record(lead(), [
      bone_json("F1", "femur", "left", 1800, layer: 3),
      bone_json("H1", "humerus", "left", 1400, layer: 4),
    ])

    _ = propose(lead(), "A")
    scene()
  })
}

test "a filter that a route doesn't have is refused" {
  with_two_layers(() => {
    for (reply, field) in [
      (lead().get("/minimum?layer=4"), "layer"),
      (lead().get("/bones?tpye=femur"), "tpye"),
      (lead().get("/bones?type=femur&side=right"), "side"),
      (lead().get("/skeletons/1/candidates?layer=4"), "layer"),
      (lead().get("/skeletons/1/exclusions?layer=4"), "layer"),
      (lead().get("/bone-types?limit=1"), "limit"),
      (lead().delete("/skeletons/1?dry_run=true"), "dry_run"),
    ] {
      expect is_bad_field(reply, field) and reply.text_at("code") == "unknown_name"
    }

    expect lead().get("/skeletons/1").status() == 200
  })
}

test "a route's own filters work, and a stranger or a health check isn't told of others" {
  with_two_layers(() => {
    for path in ["/minimum", "/minimum?", "/minimum?&"] {
      expect lead().get(path).int_at("animals") == 2
    }

    bones = lead().get("/bones?type=femur&layer=3&limit=1")
    expect bones.int_at("items.size") == 1 and bones.text_at("items.0.label") == "F1"
    expect labels_in(lead().get("/skeletons/1/candidates?type=femur&limit=1&after=A")) == ["F1"]
    expect lead().call("HEAD", "/bones?type=femur", "").status() == 200
    expect anonymous().get("/healthz?x=1").status() == 200
    expect anonymous().get("/minimum?layer=4").status() == 401
  })
}

// These are README.md's, and aren't taken from the server.
fn documented_names(method: Str, pattern: Str) -> List<Text> {
  if method != "GET" { return [] }
  match pattern {
    "/accounts" | "/skeletons" => ["after", "limit"]
    "/bones" => ["after", "layer", "limit", "type"]
    "/skeletons/:id/candidates" | "/skeletons/:id/exclusions" => ["after", "limit", "type"]
    else => []
  }
}

// No filter takes "!", so a route that answers anything but 400 has ignored the name. This finds
// each route by itself, including any that are added later.
test "every route either reads a name in its query, or refuses it" {
  plain = ["after", "layer", "limit", "type", "id", "kind", "label", "Type", "type[]", "%zz", ""]
  spellings = plain.map(name => (name, name)) + [("%74ype", "type"), ("a+b%C3%A9", "a bé")]
  with_two_layers(() => {
    (ann, before) = (add_excavator("ann"), test_db.read_rows())
    for (method, pattern) in scenarios.served_routes() {
      if pattern == "/healthz" { continue }
      path = scenarios.fill_in_path(pattern, ["1"])[0]
      for (spelled, name) in spellings {
        target = "{path}?{spelled}=!"
        reply = lead().call(method, target, "")
        is_taken = documented_names(method, pattern).has(name)
        expect reply.status() == 400 and reply.contains("unknown_name") == not is_taken
        expect is_taken or name.is_empty() or reply.text_at("field") == name
        expect not (name.is_empty() and reply.body.contains(`"field"`))
        expect method != "GET" or lead().call("HEAD", target, "").status() == 400
      }

      expect is_bad_field(lead().call(method, "{path}?x", ""), "x")
      expect anonymous().call(method, "{path}?x", "").status() == 401
      is_for_leads = front_gate.is_for_leads("{method} {pattern}")
      expect ann.call(method, "{path}?x", "").status() == if is_for_leads { 403 } else { 400 }
    }

    expect test_db.read_rows() == before
  })
}
