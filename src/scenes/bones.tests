// Recording, correcting and listing bones.
import keys { KeyChecks }
import server/scenarios
import ../main { fake_keys }
import ./helpers { add_excavator, bone_json, lead, record, with_dig }

with scenarios
with Keys, KeyChecks = fake_keys()

test "a bone is recorded once, corrected by anyone, and deleted only by a lead" {
  with_dig(ann => {
    femur = bone_json("F1", "femur", "left", 1800)
    record(ann, [femur])
    expect ann.get("/bones/F1").body == femur
    expect ann.post("/bones", femur).text_at("code") == "label_taken"

    expect add_excavator("bo").patch("/bones/F1", `{"is_broken":true}`).status() == 204
    expect ann.get("/bones/F1").body == bone_json("F1", "femur", "left", 1800, is_broken: true)
    expect ann.patch("/bones/F1", `{"label":"F2"}`).text_at("field") == "label"
    expect ann.patch("/bones/F1", `{"type":"cervical"}`).text_at("field") == "side"

    expect ann.delete("/bones/F1").status() == 403
    expect lead().delete("/bones/F1").status() == 204
    expect ann.get("/bones/F1").status() == 404
  })
}

test "a record that makes no sense is refused, by its field" {
  with_dig(ann => {
    for (body, field) in [
      (bone_json("f1", "femur", "left", 1800), "label"),
      (bone_json("F1", "wing", "left", 1800), "type"),
      (bone_json("F1", "femur", "midline", 1800), "side"),
      (bone_json("F1", "cervical", "left", 600), "side"),
      (bone_json("F1", "femur", "left", 0), "length_mm"),
      (bone_json("F1", "femur", "left", 20_001), "length_mm"),
      (bone_json("F1", "femur", "left", 1800, maturity: "old"), "maturity"),
      (bone_json("F1", "femur", "left", 1800).replace(`"is_broken":false,`, ""), "is_broken"),
    ] {
      reply = ann.post("/bones", body)
      expect reply.status() == 400 and reply.text_at("field") == field
    }
  })
}

test "text that Postgres can't store is refused, and isn't the server's fault" {
  with_dig(ann => {
    expect ann.post("/skeletons", `{"name":"a\u0000b"}`).status() == 400
    expect lead().post("/accounts", `{"name":"a\u0000b","role":"lead"}`).status() == 400
    expect ann.get("/bones/%00").status() == 400
    expect ann.get("/bones?after=%00").status() == 400
    expect ann.get("/bones?type=%00").status() == 400
    expect lead().delete("/bone-types/%00").status() == 400
  })
}

test "bones are listed by label, a page at a time" {
  with_dig(ann => {
    record(ann, [
      bone_json("C", "femur", "left", 1800, layer: 2),
      bone_json("B", "humerus", "left", 1400),
      bone_json("A", "femur", "left", 1800),
    ])

    first = ann.get("/bones?type=femur&limit=1")
    expect first.text_at("items.0.label") == "A"
    expect ann.get("/bones?type=femur&after={first.text_at("next")}").text_at("items.0.label")
      == "C"
    expect ann.get("/bones?layer=1").int_at("items.size") == 2
  })
}

// This runs many times, and loses a different reply inside `simulate` each time.
test "a retry gets its answer, even if the first reply is lost" {
  with_dig(ann => {
    (client, femur) = (ann.with_header("idempotency-key", "k"), bone_json("F1", "femur", "left", 9))
    _ = simulate(only: [:lost_reply], () => client.post("/bones", femur))
    expect client.post("/bones", femur).status() == 201
    expect ann.get("/bones").int_at("items.size") == 1
  })
}
