// Recording, correcting and listing bones.
import keys { KeyChecks }
import server/scenarios
import ../main { fake_keys }
import ./helpers { add_excavator, bone_json, is_bad_field, lead, record, with_dig }

with scenarios
with Keys, KeyChecks = fake_keys()

test "a bone is recorded once, corrected by anyone, and deleted only by a lead" {
  with_dig(ann => {
    femur = bone_json("F1", "femur", "left", 1800)
    record(ann, [femur])
    expect ann.get("/bones/F1").body == femur
    expect ann.post("/bones", femur).text_at("code") == "label_taken"

    expect add_excavator("bo").patch("/bones/F1", `{"is_broken":true}`).status() == 204
    expect ann.get("/bones/F1").body == bone_json("F1", "femur", "left", 1800, is_broken: true)
    expect ann.patch("/bones/F1", `{"label":"F2"}`).text_at("field") == "label"
    expect ann.patch("/bones/F1", `{"type":"cervical"}`).text_at("field") == "side"

    expect ann.delete("/bones/F1").status() == 403
    expect lead().delete("/bones/F1").status() == 204
    expect ann.get("/bones/F1").status() == 404
  })
}

test "a record that makes no sense is refused, by its field" {
  with_dig(ann => {
    for (body, field) in [
      (bone_json("f1", "femur", "left", 1800), "label"),
      (bone_json("", "femur", "left", 1800), "label"),
      (bone_json("A".repeat(41), "femur", "left", 1800), "label"),
      (bone_json("F1", "wing", "left", 1800), "type"),
      (bone_json("F1", "femur", "midline", 1800), "side"),
      (bone_json("F1", "cervical", "left", 600), "side"),
      (bone_json("F1", "femur", "left", 0), "length_mm"),
      (bone_json("F1", "femur", "left", 20_001), "length_mm"),
      (bone_json("F1", "femur", "left", 1800, maturity: "old"), "maturity"),
      (bone_json("F1", "femur", "left", 1800, layer: -1), "layer"),
      (bone_json("F1", "femur", "left", 1800, layer: 1000), "layer"),
      (bone_json("F1", "femur", "left", 1800).replace(`"is_broken":false,`, ""), "is_broken"),
    ] {
      expect is_bad_field(ann.post("/bones", body), field)
    }

    colored = bone_json("F1", "femur", "left", 1800).replace("}", `,"color":"red"}`)
    refusal = ann.post("/bones", colored)
    expect is_bad_field(refusal, "color") and refusal.text_at("code") == "unknown_name"
  })
}

test "a label may have 40 characters, and a layer be 0 or 999" {
  with_dig(ann => {
    for body in [
      bone_json("A".repeat(40), "femur", "left", 1800),
      bone_json("F1", "femur", "left", 1800, layer: 0),
      bone_json("F2", "femur", "left", 1800, layer: 999),
    ] {
      expect ann.post("/bones", body).status() == 201
    }
  })
}

test "text that Postgres can't store is refused, and isn't the server's fault" {
  with_dig(ann => {
    expect ann.post("/skeletons", `{"name":"a\u0000b"}`).status() == 400
    expect lead().post("/accounts", `{"name":"a\u0000b","role":"lead"}`).status() == 400
    expect ann.get("/bones/%00").status() == 400
    expect ann.get("/bones?after=%00").status() == 400
    expect ann.get("/bones?type=%00").status() == 400
    expect lead().delete("/bone-types/%00").status() == 400
  })
}

test "bones are listed by label, a page at a time" {
  with_dig(ann => {
    record(ann, [
      bone_json("C", "femur", "left", 1800, layer: 2),
      bone_json("B", "humerus", "left", 1400),
      bone_json("A", "femur", "left", 1800),
    ])

    first = ann.get("/bones?type=femur&limit=1")
    expect first.text_at("items.0.label") == "A"
    expect ann.get("/bones?type=femur&after={first.text_at("next")}").text_at("items.0.label")
      == "C"
    expect ann.get("/bones?layer=1").int_at("items.size") == 2
  })
}
