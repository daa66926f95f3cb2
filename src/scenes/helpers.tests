// What the scenes of more than one file use.
import json
import server/scenarios { Reply, TestClient, as_user }
import ../main { admin_token, with_server }

// ## Callers

pub fn lead() -> TestClient { with_token("admin", admin_token) }

pub fn with_token(name: Str, token: Str) -> TestClient {
  as_user(name).with_header("authorization", "Bearer {token}")
}

pub fn add_excavator(name: Str) -> TestClient { add_account(name, "excavator") }

pub fn add_account(name: Str, role: Str, by: TestClient = lead()) -> TestClient {
  issue_token(by, add_without_token(by, name, role), name)
}

pub fn add_without_token(by: TestClient, name: Str, role: Str) -> Int {
  by.post("/accounts", json.object().text("name", name).text("role", role).finish()).int_at("id")
}

pub fn issue_token(by: TestClient, id: Int, name: Str) -> TestClient {
  with_token(name, by.post("/accounts/{id}/token", "").text_at("token"))
}

pub fn set_role(by: TestClient, id: Int, role: Str) -> Reply {
  by.patch("/accounts/{id}", json.object().text("role", role).finish())
}

// ## Writes to the quarry

pub fn set_type(name: Str, is_paired: Bool, count: Int) -> Reply {
  lead().put(
    "/bone-types/{name}",
    json.object().put("is_paired", is_paired).put("count", count).finish(),
  )
}

pub fn set_proportion(types: Str, min: Str, max: Str) -> Reply {
  lead().put("/proportions/{types}", "\{\"min\":{min},\"max\":{max}}")
}

pub fn set_chaining(is_on: Bool, by: TestClient = lead()) -> Reply {
  by.put("/chaining", json.object().put("is_on", is_on).finish())
}

pub fn bone_json(
  label: Str,
  kind: Str,
  side: Str,
  length_mm: Int,
  is_broken: Bool = false,
  maturity: Str = "adult",
  layer: Int = 1,
) -> Text {
  json.object()
    .put("label", label)
    .put("type", kind)
    .put("side", side)
    .put("length_mm", length_mm)
    .put("is_broken", is_broken)
    .put("maturity", maturity)
    .put("layer", layer)
    .finish()
}

pub fn record(client: TestClient, bones: [Text]) {
  for bone in bones { expect client.post("/bones", bone).status() == 201 }
}

// Records whole left bones of a type, labeled by its initial and a number from 1.
pub fn record_left(kind: Str, lengths: [Int]) {
  for at, length_mm in lengths {
    record(lead(), [bone_json("{kind[..1].upper_ascii()}{at + 1}", kind, "left", length_mm)])
  }
}

// Returns the new skeleton's path.
pub fn propose(client: TestClient, name: Str, labels: [Str] = []) -> Text {
  id = client.post("/skeletons", json.object().put("name", name).finish()).int_at("id")
  path = "/skeletons/{id}"
  for label in labels { expect assign(client, path, label).status() == 204 }
  path
}

pub fn assign(client: TestClient, skeleton: Str, label: Str, joins: Str? = none) -> Reply {
  var body = json.object().put("label", label)
  if joins is some(other) { body = body.put("joins", other) }
  client.post("{skeleton}/bones", body.finish())
}

// Both skeletons are given by their paths.
pub fn merge(client: TestClient, from: Str, into: Str) -> Reply {
  client.post("{into}/merge", "\{\"from\":{from.trim_prefix("/skeletons/")}}")
}

// ## Reading replies

pub fn is_conflict(reply: Reply, code: Str) -> Bool {
  reply.status() == 409 and reply.text_at("code") == code
}

pub fn is_bad_field(reply: Reply, field: Str) -> Bool {
  reply.status() == 400 and reply.text_at("field") == field
}

// Returns an account's JSON, as the list shows it.
pub fn listed(id: Int) -> Text { lead().get("/accounts").json_at("items.{id - 1}") }

pub fn labels_in(page: Reply) -> List<Text> {
  List.filled_by(page.int_at("items.size"), at => page.text_at("items.{at}.bone.label"))
}

// Returns the labels of each element's pieces, as in "R1+R2".
pub fn elements_of(skeleton: Str) -> List<Text> {
  shown = lead().get(skeleton)
  List.filled_by(shown.int_at("elements.size"), at => {
    pieces = "elements.{at}.pieces"
    List
      .filled_by(shown.int_at("{pieces}.size"), nth => shown.text_at("{pieces}.{nth}.label"))
      .join("+")
  })
}

// Returns the least and the greatest length of the skeleton's gap for a type.
pub fn gap_lengths(skeleton: Str, kind: Str) -> (Int?, Int?) {
  shown = json.parse(lead().get(skeleton).body)
  for gap in shown.at("gaps").items() {
    if gap.at("type").text() == kind {
      return (gap.at("min_length_mm").opt_int(), gap.at("max_length_mm").opt_int())
    }
  }

  panic("there's no gap for {kind}")
}

// Expects the reason at `path` to cite one bone, by a chain. `through` is JSON.
pub fn expect_chained(reply: Reply, path: Str, code: Str, cited: Str, through: Str) {
  expect reply.text_at("{path}.code") == code
  expect reply.json_at("{path}.bones") == "[\"{cited}\"]"
  expect reply.json_at("{path}.through") == through
}

pub fn expect_misfit(reply: Reply, bone: Str, code: Str, cited: Str, through: Str) {
  expect is_conflict(reply, "does_not_fit") and reply.text_at("bone") == bone
  expect reply.int_at("reasons.size") == 1
  expect_chained(reply, "reasons.0", code, cited, through)
}

// ## Starting points

// Starts the server with the leads Ana (2) and Bo (3), whom it gives the scene, and the excavator
// Cy (4), who has no token. Ana added the other two.
pub fn with_team(scene: fn(TestClient, TestClient)) {
  with_server(() => {
    ana = add_account("Ana", "lead")
    bo = add_account("Bo", "lead", by: ana)
    expect add_without_token(ana, "Cy", "excavator") == 4
    scene(ana, bo)
  })
}

// An animal has one of each on each side.
pub fn add_paired_types(names: [Str]) {
  for name in names { expect set_type(name, true, 1).status() == 204 }
}

// Starts with three bone types and no proportions, and gives the scene an excavator.
pub fn with_dig(scene: fn(TestClient)) {
  with_server(() => {
    add_paired_types(["femur", "humerus"])
    expect set_type("cervical", false, 2).status() == 204
    scene(add_excavator("ann"))
  })
}

// Starts with a humerus and a tibia that each have a proportion to the femur.
pub fn with_limbs(scene: fn()) {
  with_server(() => {
    add_paired_types(["femur", "humerus", "tibia"])
    expect set_proportion("humerus/femur", "0.7", "0.9").status() == 204
    expect set_proportion("tibia/femur", "0.55", "0.65").status() == 204
    scene()
  })
}

// Adds to those limbs an ulna, which has a proportion to the humerus, and a scapula, which has
// none.
pub fn with_chain(is_on: Bool, scene: fn()) {
  with_limbs(() => {
    add_paired_types(["scapula", "ulna"])
    expect set_proportion("ulna/humerus", "0.6", "0.7").status() == 204
    if is_on { expect set_chaining(true).status() == 204 }
    scene()
  })
}

// Gives the scene the paths of a skeleton that has the femur F1, and one that has the humerus H1.
pub fn with_hind_and_fore(scene: fn(Str, Str)) {
  with_limbs(() => {
    record_left("femur", [1800])
    record_left("humerus", [1400])
    scene(propose(lead(), "Hind", ["F1"]), propose(lead(), "Fore", ["H1"]))
  })
}
