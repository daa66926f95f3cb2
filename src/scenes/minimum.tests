// The minimum number of animals, and its evidence.
import keys { KeyChecks }
import server/scenarios
import ../main { fake_keys }
import ./helpers { bone_json, lead, propose, record, with_dig, with_limbs }

with scenarios
with Keys, KeyChecks = fake_keys()

test "the minimum cites the bones that prove it, loose or not" {
  with_dig(ann => {
    expect ann.get("/minimum").body == `{"animals":0,"evidence":[]}`
    record(ann, [
      bone_json("F1", "femur", "left", 1800),
      bone_json("F2", "femur", "left", 700, is_broken: true),
      bone_json("F3", "femur", "left", 900, is_broken: true),
      bone_json("H1", "humerus", "right", 600, maturity: "juvenile"),
      bone_json("C1", "cervical", "midline", 600, layer: 2),
    ])

    _ = propose(ann, "A", ["F1"])
    minimum = ann.get("/minimum")
    expect minimum.int_at("animals") == 4 and minimum.int_at("evidence.size") == 3
    expect minimum.json_at("evidence.1")
      == `{"animals":2,"layer":1,"type":"femur","side":"left","per_animal":1,"bones":["F1","F2"],`
        + `"message":"Layer 1 has 2 of adult left femur, and one animal has 1, so that takes 2 animals."}`

    // The fragment turns out to be a whole bone.
    expect ann.patch("/bones/F3", `{"is_broken":false}`).status() == 204
    expect ann.get("/minimum").int_at("animals") == 5
  })
}

test "bones of unknown side or maturity count toward the minimum" {
  with_dig(ann => {
    (side, maturity) = each(("unknown", "adult"), ("left", "unknown"), ("unknown", "unknown"))
    record(
      ann,
      ["F1", "F2", "F3"].map(label => bone_json(label, "femur", side, 1800, maturity: maturity)),
    )

    minimum = ann.get("/minimum")
    expect minimum.int_at("animals") == if side == "left" { 3 } else { 2 }
    expect minimum.json_at("evidence.0.bones") == `["F1","F2","F3"]`
  })
}

test "the minimum gives no maturity for a bone whose maturity is unknown" {
  (first, second) = each(("adult", "unknown"), ("unknown", "adult"), ("unknown", "unknown"))
  with_limbs(() => {
    record(lead(), [
      bone_json("F1", "femur", "left", 1800, maturity: first, layer: 3),
      bone_json("F2", "femur", "left", 1800, maturity: second, layer: 3),
    ])

    minimum = lead().get("/minimum")
    expect minimum.int_at("animals") == 2 and minimum.int_at("evidence.size") == 1
    expect minimum.text_at("evidence.0.message")
      == "Layer 3 has 2 of left femur, and one animal has 1, so that takes 2 animals."
  })
}
