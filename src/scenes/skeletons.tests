// Building a skeleton, showing it, and keeping it right.
import keys { KeyChecks }
import tasks
import server/scenarios
import ../main { fake_keys }
import ./helpers {
  add_excavator, assign, bone_json, elements_of, gap_lengths, labels_in, lead, propose, record,
  set_proportion, set_type, with_dig, with_limbs,
}

with scenarios
with Keys, KeyChecks = fake_keys()

// ## Assigning bones

test "a skeleton shows its bones and its gaps" {
  with_dig(ann => {
    femur = bone_json("F1", "femur", "left", 1800)
    record(ann, [femur, bone_json("H1", "humerus", "unknown", 1400)])
    record(ann, ["C1", "C2"].map(label => bone_json(label, "cervical", "midline", 600)))
    shown = ann.get(propose(ann, "Big one", ["F1", "H1", "C1", "C2"]))
    expect shown.int_at("elements.size") == 4 and shown.json_at("elements.0.pieces.0") == femur
    expect shown.json_at("gaps")
      == `[{"type":"femur","missing":1,"sides":["right"]},`
        + `{"type":"humerus","missing":1,"sides":["left","right"]}]`

    expect ann.get("/skeletons").json_at("items") == `[{"id":1,"name":"Big one"}]`
    expect ann.post("/skeletons", `{"name":"Big one"}`).text_at("code") == "name_taken"
    expect ann.get("/skeletons/9").status() == 404
    expect assign(ann, "/skeletons/9", "F1").status() == 404
    expect assign(ann, "/skeletons/1", "F9").text_at("field") == "label"
  })
}

test "a bone that doesn't fit is refused with its reasons" {
  with_dig(ann => {
    expect set_proportion("humerus/femur", "0.7", "0.9").status() == 204
    record(ann, [
      bone_json("H1", "humerus", "left", 1400),
      bone_json("F1", "femur", "left", 1800),
      bone_json("F2", "femur", "left", 2001, is_broken: true, maturity: "subadult", layer: 2),
    ])

    skeleton = propose(ann, "A", ["H1", "F1"])
    refusal = assign(ann, skeleton, "F2")
    expect refusal.status() == 409 and refusal.text_at("code") == "does_not_fit"
    expect refusal.json_at("reasons.3.bones") == `["H1"]`
    expect List.filled_by(
      refusal.int_at("reasons.size"),
      at => refusal.text_at("reasons.{at}.message"),
    )
      == [
        "One animal has 1 of femur on each side, and there's no room for another.",
        "It's from layer 2, and H1 is from layer 1.",
        "It's subadult, and H1 is adult.",
        "At 2001 mm or more, it's too long for H1, at 1400 mm. The length of humerus over femur has to be 0.7 to 0.9.",
      ]
    expect ann.get(skeleton).int_at("elements.size") == 2
  })
}

test "joined fragments stay one bone, whichever is taken out" {
  with_dig(ann => {
    record(
      ann,
      ["F1", "F2", "F3"].map(label => bone_json(label, "femur", "left", 500, is_broken: true)),
    )
    record(ann, [bone_json("H1", "humerus", "left", 1400)])
    skeleton = propose(ann, "A", ["F2", "H1"])
    expect assign(ann, skeleton, "F1").text_at("reasons.0.code") == "no_room"
    expect assign(ann, skeleton, "F1", joins: "H1").text_at("reasons.0.code") == "not_one_bone"
    expect assign(ann, skeleton, "F1", joins: "F3").text_at("field") == "joins"
    expect assign(ann, skeleton, "F1", joins: "F2").status() == 204
    expect assign(ann, skeleton, "F3", joins: "F1").status() == 204
    expect ann.delete("{skeleton}/bones/F2").status() == 204
    shown = ann.get(skeleton)
    expect shown.int_at("elements.size") == 2 and shown.int_at("elements.0.pieces.size") == 2
  })
}

test "a piece gives its bone a side and a length, until it's deleted" {
  with_limbs(() => {
    record(lead(), [
      bone_json("F1", "femur", "unknown", 500, is_broken: true, layer: 3),
      bone_json("F2", "femur", "left", 600, is_broken: true, layer: 3),
      bone_json("F3", "femur", "left", 1800, layer: 3),
    ])

    skeleton = propose(lead(), "A", ["F1"])
    expect assign(lead(), skeleton, "F2", joins: "F1").status() == 204
    joined = lead().get(skeleton)
    expect elements_of(skeleton) == ["F1+F2"] and joined.text_at("elements.0.type") == "femur"
    expect joined.text_at("elements.0.side") == "left"
    expect joined.json_at("gaps.0.sides") == `["right"]`
    expect gap_lengths(skeleton, "humerus") == (420, none)
    excluded = lead().get("{skeleton}/exclusions")
    expect labels_in(excluded) == ["F3"] and excluded.text_at("items.0.reasons.0.code") == "no_room"
    expect excluded.json_at("items.0.reasons.0.bones") == `["F1","F2"]`

    expect lead().delete("/bones/F2").status() == 204
    alone = lead().get(skeleton)
    expect alone.text_at("elements.0.side") == "unknown"
    expect alone.json_at("gaps.0.sides") == `["left","right"]`
    expect gap_lengths(skeleton, "humerus") == (350, none)
    expect labels_in(lead().get("{skeleton}/candidates")) == ["F3"]
  })
}

test "a bone is in one skeleton until it's released, or that's deleted" {
  with_dig(ann => {
    record(ann, [bone_json("F1", "femur", "left", 1800)])
    (first, second) = (propose(ann, "A", ["F1"]), propose(ann, "B"))
    expect assign(ann, second, "F1").text_at("code") == "not_loose"
    expect ann.delete("{second}/bones/F1").status() == 404
    expect ann.delete("{first}/bones/F1").status() == 204
    expect assign(ann, second, "F1").status() == 204
    expect ann.get("/bones/F1").int_at("skeleton") == 2
    expect ann.delete(second).status() == 204
    expect not ann.get("/bones/F1").body.contains("skeleton")
    expect assign(ann, first, "F1").status() == 204
  })
}

test "deleting a skeleton leaves those before and after it alone" {
  with_dig(ann => {
    labels = ["F1", "F2", "F3"]
    record(ann, labels.map(label => bone_json(label, "femur", "left", 1800)))
    skeletons = labels.map(label => propose(ann, label, [label]))
    expect ann.delete(skeletons[1]).status() == 204
    expect ann.get("/skeletons").json_at("items") == `[{"id":1,"name":"F1"},{"id":3,"name":"F3"}]`
    expect ann.get("/bones/F1").int_at("skeleton") == 1
    expect not ann.get("/bones/F2").body.contains("skeleton")
    expect ann.get("/bones/F3").int_at("skeleton") == 3
  })
}

test "of two assignments at once that can't both stand, one is refused" {
  with_dig(ann => {
    record(ann, [
      bone_json("F1", "femur", "left", 1800),
      bone_json("F2", "femur", "left", 1800),
      bone_json("H1", "humerus", "left", 700, maturity: "juvenile"),
    ])

    skeletons = [propose(ann, "A"), propose(ann, "B")]
    (at, rival) = each((0, "F2"), (0, "H1"), (1, "F1"))
    (wishes, people) = ([(0, "F1"), (at, rival)], [ann, add_excavator("bo")])
    statuses =
      tasks.map_index(2, i => assign(people[i], skeletons[wishes[i].0], wishes[i].1).status())
    expect statuses.sorted() == [204, 409]
    expect skeletons.sum(path => ann.get(path).int_at("elements.size")) == 1
  })
}

// ## A gap's lengths

test "a gap's lengths suit every bone, so the least may exceed the greatest" {
  with_limbs(() => {
    record(lead(), [
      bone_json("H1", "humerus", "left", 1700),
      bone_json("T1", "tibia", "left", 500),
    ])
    skeleton = propose(lead(), "A", ["H1"])
    expect gap_lengths(skeleton, "femur") == (1889, 2428)
    expect assign(lead(), skeleton, "T1").status() == 204
    expect gap_lengths(skeleton, "femur") == (1889, 909)
    expect lead().patch("/bones/T1", `{"is_broken":true}`).status() == 204
    expect gap_lengths(skeleton, "femur") == (1889, 2428)
  })
}

test "a gap's length is left out if it rules out nothing, and is 20001 or 0 if it rules out all" {
  cases: List<(Int, Str, (Int?, Int?))> = [
    (999, "0.001", (none, 0)),
    (1000, "0.001", (none, 1)),
    (1001, "0.001", (2, 1)),
    (19_999, "1", (19_999, 19_999)),
    (20_000, "1", (20_000, none)),
    (20_000, "1000", (20_001, none)),
  ]
  with_limbs(() => {
    expect set_type("sacrum", false, 1).status() == 204
    record(lead(), [bone_json("F1", "femur", "left", 1)])
    skeleton = propose(lead(), "A", ["F1"])
    for (length_mm, ratio, lengths) in cases {
      expect lead().patch("/bones/F1", bone_json("F1", "femur", "left", length_mm)).status() == 204
      expect set_proportion("sacrum/femur", ratio, ratio).status() == 204
      expect gap_lengths(skeleton, "sacrum") == lengths
    }
  })
}

// ## Changes to what a skeleton was built on

test "a correction that would break a skeleton is refused" {
  with_dig(ann => {
    expect set_proportion("humerus/femur", "0.7", "0.9").status() == 204
    femur = bone_json("F2", "femur", "right", 900, is_broken: true)
    record(ann, [
      bone_json("F1", "femur", "left", 1800),
      femur,
      bone_json("H1", "humerus", "left", 1400),
    ])
    skeleton = propose(ann, "A", ["F1", "F2", "H1"])
    for (patch, code) in [
      (`{"side":"left"}`, "no_room"),
      (`{"type":"humerus","side":"left"}`, "no_room"),
      (`{"layer":2}`, "other_layer"),
      (`{"maturity":"juvenile"}`, "other_maturity"),
      (`{"is_broken":false}`, "too_short"),
      (`{"length_mm":2001}`, "too_long"),
    ] {
      expect ann.patch("/bones/F2", patch).text_at("reasons.0.code") == code
      expect ann.get("/bones/F2").contains(femur.trim_suffix("}"))
    }

    expect ann.patch("/bones/F2", `{"length_mm":2000}`).status() == 204
    expect ann.delete("{skeleton}/bones/F2").status() == 204
    expect ann.patch("/bones/F2", `{"layer":2}`).status() == 204
  })
}

test "a refused correction is about the corrected bone, and cites all that it clashes with" {
  with_dig(ann => {
    expect set_proportion("humerus/femur", "0.7", "0.9").status() == 204
    record(ann, [
      bone_json("F1", "femur", "left", 1800),
      bone_json("H1", "humerus", "left", 1400),
      bone_json("H2", "humerus", "right", 1400),
    ])

    _ = propose(ann, "A", ["F1", "H1", "H2"])
    refusal = ann.patch("/bones/F1", `{"length_mm":5000}`)
    expect refusal.text_at("bone") == "F1" and refusal.text_at("reasons.0.code") == "too_long"
    expect refusal.json_at("reasons.0.bones") == `["H1","H2"]`
  })
}

test "a count or a proportion that would break a skeleton is refused" {
  with_dig(ann => {
    record(ann, ["C1", "C2"].map(label => bone_json(label, "cervical", "midline", 600)))
    record(ann, [bone_json("F1", "femur", "left", 1800), bone_json("F2", "femur", "left", 1800)])
    _ = propose(ann, "A", ["F2"])
    _ = propose(ann, "B", ["C1", "C2", "F1"])

    expect set_type("cervical", false, 1).text_at("reasons.0.code") == "no_room"
    expect set_proportion("cervical/femur", "0.3", "0.4").status() == 204
    expect set_proportion("cervical/femur", "0.4", "0.5").int_at("skeleton") == 2
    expect set_proportion("femur/cervical", "1", "2").int_at("skeleton") == 2
    expect ann.get("/bone-types").int_at("items.0.count") == 2
    expect ann.get("/proportions").json_at("items")
      == `[{"type":"cervical","to":"femur","min":0.300,"max":0.400}]`
  })
}

test "a count or a proportion is refused, whichever of several skeletons it would break" {
  with_dig(ann => {
    odd = each(1..=3)
    for id in 1..=3 {
      record(ann, [
        bone_json("F{id}", "femur", "left", if id == odd { 1000 } else { 1800 }),
        bone_json("C{id}", "cervical", "midline", 600),
      ])

      _ = propose(ann, "S{id}", ["F{id}", "C{id}"])
    }

    record(ann, [bone_json("C4", "cervical", "midline", 600)])
    expect assign(ann, "/skeletons/{odd}", "C4").status() == 204
    for refusal in [
      set_type("cervical", false, 1),
      set_proportion("cervical/femur", "0.3", "0.4"),
    ] {
      expect refusal.text_at("code") == "does_not_fit" and refusal.int_at("skeleton") == odd
    }
  })
}

test "an assignment and a change that contradicts it can't both be saved" {
  with_dig(ann => {
    record(ann, [bone_json("F1", "femur", "left", 1800), bone_json("H1", "humerus", "left", 900)])
    (skeleton, is_correction) = (propose(ann, "A", ["F1"]), each(true, false))
    statuses = tasks.map_index(2, i => {
      if i == 0 { return assign(ann, skeleton, "H1").status() }
      if is_correction { return lead().patch("/bones/H1", `{"layer":2}`).status() }
      set_proportion("humerus/femur", "0.7", "0.9").status()
    })

    expect statuses.sorted() == [204, 409]
    expect ann.get(skeleton).status() == 200
  })
}
