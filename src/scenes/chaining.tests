// Bones have to meet every chain of proportions, once a lead turns chaining on.
import json
import keys { KeyChecks }
import tasks
import server/scenarios { Reply, start }
import ../main { fake_keys }
import ./helpers {
  add_excavator, assign, bone_json, expect_chained, expect_misfit, gap_lengths, is_conflict,
  labels_in, lead, propose, record, record_left, set_chaining, set_proportion, set_type, with_chain,
  with_limbs,
}

with scenarios
with Keys, KeyChecks = fake_keys()

test "chaining starts off, and once a lead turns it on, a tibia has to suit a humerus" {
  with_chain(false, () => {
    ann = add_excavator("ann")
    record_left("humerus", [1260])
    record_left("tibia", [769, 770, 1170, 1171])
    record(ann, [
      bone_json("T5", "tibia", "left", 300, is_broken: true),
      bone_json("T6", "tibia", "left", 1171, is_broken: true),
    ])

    skeleton = propose(ann, "A", ["H1"])
    expect set_chaining(true, by: ann).status() == 403
    expect lead().put("/chaining", `{}`).text_at("field") == "is_on"
    expect ann.get("/chaining").body == `{"is_on":false}`
    expect labels_in(ann.get("{skeleton}/candidates")) == ["T1", "T2", "T3", "T4", "T5", "T6"]
    expect ann.get("/minimum").int_at("animals") == 5

    for _ in 0..2 { expect set_chaining(true).status() == 204 }
    start([])
    expect ann.get("/chaining").body == `{"is_on":true}`
    expect labels_in(ann.get("{skeleton}/candidates")) == ["T2", "T3", "T5"]
    expect ann.get("/minimum").int_at("animals") == 5

    excluded = ann.get("{skeleton}/exclusions")
    expect labels_in(excluded) == ["T1", "T4", "T6"]
    for at, (fault, length) in [
      ("short", "769 mm"),
      ("long", "1171 mm"),
      ("long", "1171 mm or more"),
    ] {
      expect_chained(excluded, "items.{at}.reasons.0", "too_{fault}", "H1", `["femur"]`)
      expect excluded.text_at("items.{at}.reasons.0.message")
        == "At {length}, it's too {fault} for H1, at 1260 mm. "
          + "The length of tibia over femur has to be 0.55 to 0.65. "
          + "The length of humerus over femur has to be 0.7 to 0.9."
    }
  })
}

test "chaining can't be turned on while a skeleton breaks a chain" {
  with_chain(false, () => {
    record_left("humerus", [1700, 1260, 1700])
    record_left("tibia", [500, 770, 500])
    _ = propose(lead(), "Fits", ["H2", "T2"])
    skeleton = propose(lead(), "A", ["H1", "T1"])
    later = propose(lead(), "B", ["T3", "H3"])

    refusal = set_chaining(true)
    expect refusal.int_at("skeleton") == 2
    expect_misfit(refusal, "T1", "too_short", "H1", `["femur"]`)
    expect lead().get("/chaining").body == `{"is_on":false}`
    expect lead().get(skeleton).int_at("elements.size") == 2

    expect lead().delete("{skeleton}/bones/T1").status() == 204
    expect_misfit(set_chaining(true), "H3", "too_long", "T3", `["femur"]`)
    expect lead().delete(later).status() == 204
    expect set_chaining(true).status() == 204
  })
}

fn expect_contradiction(reply: Reply) {
  expect is_conflict(reply, "contradictory_proportions")
  expect json.decode<List<Text>>(reply.json_at("types")).sorted() == ["femur", "humerus", "ulna"]
}

test "proportions may only contradict each other while chaining is off" {
  with_chain(true, () => {
    expect_contradiction(set_proportion("ulna/femur", "0.631", "0.8"))
    expect lead().get("/proportions").int_at("items.size") == 3
    expect set_proportion("ulna/femur", "0.63", "0.8").status() == 204

    // A contradiction comes before a skeleton that wouldn't fit.
    record_left("femur", [1000])
    record_left("ulna", [630])
    skeleton = propose(lead(), "A", ["F1", "U1"])
    expect_contradiction(set_proportion("ulna/femur", "0.631", "0.8"))
    expect lead().delete(skeleton).status() == 204

    expect set_chaining(false).status() == 204
    expect set_proportion("ulna/femur", "0.631", "0.8").status() == 204
    expect_contradiction(set_chaining(true))
    expect lead().get("/chaining").body == `{"is_on":false}`
  })
}

fn limb_gaps(skeleton: Str) -> List<(Int?, Int?)> {
  ["femur", "humerus", "tibia", "ulna", "scapula"].map(kind => gap_lengths(skeleton, kind))
}

test "a gap's lengths follow every chain, even one back to the same type" {
  with_chain(true, () => {
    record(lead(), [
      bone_json("H1", "humerus", "left", 1260),
      bone_json("H2", "humerus", "right", 1471),
    ])
    skeleton = propose(lead(), "A", ["H1"])
    expect limb_gaps(skeleton)
      == [(1400, 1800), (1080, 1470), (770, 1170), (756, 882), (none, none)]
    excluded = lead().get("{skeleton}/exclusions")
    expect_chained(excluded, "items.0.reasons.0", "too_long", "H1", `["ulna"]`)
    expect excluded.text_at("items.0.reasons.0.message")
      == "At 1471 mm, it's too long for H1, at 1260 mm. The length of ulna over humerus has to be 0.6 to 0.7."

    expect set_chaining(false).status() == 204
    expect labels_in(lead().get("{skeleton}/candidates")) == ["H2"]
    expect limb_gaps(skeleton)
      == [(1400, 1800), (none, none), (none, none), (756, 882), (none, none)]

    expect set_chaining(true).status() == 204
    expect lead().patch("/bones/H1", `{"is_broken":true}`).status() == 204
    expect limb_gaps(skeleton)
      == [(1400, none), (1080, none), (770, none), (756, none), (none, none)]
  })
}

test "a chain passes through several missing bones, until one of its proportions is deleted" {
  with_chain(true, () => {
    record_left("tibia", [1100])
    record_left("ulna", [711, 1260, 710])
    skeleton = propose(lead(), "A", ["T1"])
    expect gap_lengths(skeleton, "ulna") == (711, 1260)
    expect labels_in(lead().get("{skeleton}/candidates")) == ["U1", "U2"]
    through = `["humerus","femur"]`
    expect_chained(
      lead().get("{skeleton}/exclusions"),
      "items.0.reasons.0",
      "too_short",
      "T1",
      through,
    )
    expect_misfit(assign(lead(), skeleton, "U3"), "U3", "too_short", "T1", through)

    expect lead().delete("/proportions/humerus/femur").status() == 204
    expect labels_in(lead().get("{skeleton}/candidates")) == ["U1", "U2", "U3"]
    expect gap_lengths(skeleton, "ulna") == (none, none)
  })
}

test "a type that a chain passes through can't be deleted until its proportions are" {
  with_limbs(() => {
    expect set_chaining(true).status() == 204
    record_left("humerus", [800])
    record_left("tibia", [1300])
    skeleton = propose(lead(), "A", ["H1"])

    expect is_conflict(lead().delete("/bone-types/femur"), "has_proportions")
    expect lead().get("/proportions").int_at("items.size") == 2
    excluded = lead().get("{skeleton}/exclusions")
    expect_chained(excluded, "items.0.reasons.0", "too_long", "H1", `["femur"]`)
    expect is_conflict(lead().delete("/bone-types/humerus"), "type_in_use")

    expect lead().delete("/proportions/humerus/femur").status() == 204
    expect is_conflict(lead().delete("/bone-types/femur"), "has_proportions")
    expect lead().delete("/proportions/tibia/femur").status() == 204
    expect lead().delete("/bone-types/femur").status() == 204
  })
}

test "a proportion or a correction is refused if a skeleton would break a chain" {
  with_chain(true, () => {
    record_left("tibia", [1100])
    record_left("ulna", [1260])
    record_left("scapula", [5000])
    _ = propose(lead(), "A", ["T1", "U1", "S1"])

    refusal = set_proportion("humerus/femur", "0.7", "0.899")
    expect_misfit(refusal, "U1", "too_long", "T1", `["humerus","femur"]`)
    expect refusal.text_at("reasons.0.message")
      .contains("humerus over femur has to be 0.7 to 0.899.")
    expect lead().get("/proportions").json_at("items.0")
      == `{"type":"humerus","to":"femur","min":0.700,"max":0.900}`

    expect_misfit(
      lead().patch("/bones/T1", `{"length_mm":1099}`),
      "T1",
      "too_short",
      "U1",
      `["femur","humerus"]`,
    )
    retyped = lead().patch("/bones/S1", `{"type":"humerus","length_mm":1801}`)
    expect_misfit(retyped, "S1", "too_long", "T1", `["femur"]`)
  })
}

test "a fragment can't join another if a chain rules it out" {
  with_chain(true, () => {
    record_left("humerus", [1260])
    for (label, length_mm) in [("T1", 300), ("T2", 1170), ("T3", 1171)] {
      record(lead(), [bone_json(label, "tibia", "left", length_mm, is_broken: true)])
    }

    skeleton = propose(lead(), "A", ["H1", "T1"])
    expect assign(lead(), skeleton, "T2", joins: "T1").status() == 204
    expect_misfit(assign(lead(), skeleton, "T3", joins: "T1"), "T3", "too_long", "H1", `["femur"]`)
  })
}

test "a long chain's limits multiply exactly" {
  with_chain(true, () => {
    for n in 1..=41 { expect set_type("v{n}", false, 1).status() == 204 }
    for n in 2..=41 {
      ratio = if n <= 21 { "1000" } else { "0.001" }
      expect set_proportion("v{n}/v{n - 1}", ratio, ratio).status() == 204
    }

    record(lead(), [
      bone_json("A", "v1", "midline", 500),
      bone_json("B", "v41", "midline", 500),
      bone_json("C", "v41", "midline", 501),
    ])

    skeleton = propose(lead(), "A", ["A"])
    expect gap_lengths(skeleton, "v41") == (500, 500)
    expect gap_lengths(skeleton, "v21") == (20_001, none)
    expect labels_in(lead().get("{skeleton}/candidates")) == ["B"]
    through = json.encode(List.filled_by(39, at => "v{40 - at}"))
    expect_chained(
      lead().get("{skeleton}/exclusions"),
      "items.0.reasons.0",
      "too_long",
      "A",
      through,
    )
  })
}

test "a reason has no chain if a direct proportion is enough" {
  with_chain(true, () => {
    expect set_proportion("humerus/tibia", "1", "2").status() == 204
    record_left("humerus", [1260])
    record_left("tibia", [769, 629])
    skeleton = propose(lead(), "A", ["H1"])
    expect gap_lengths(skeleton, "tibia") == (770, 1170)

    excluded = lead().get("{skeleton}/exclusions")
    expect_chained(excluded, "items.0.reasons.0", "too_short", "H1", `["femur"]`)
    expect excluded.json_at("items.1.reasons")
      == `[{"code":"too_short","message":"At 629 mm, it's too short for H1, at 1260 mm. `
        + `The length of humerus over tibia has to be 1 to 2.","bones":["H1"]}]`

    expect set_proportion("scapula/femur", "1000", "1000").status() == 204
    expect gap_lengths(skeleton, "scapula") == (20_001, none)
  })
}

test "of two writes at once that would break a chain together, one is refused" {
  race = each(0..3)
  with_chain(race > 0, () => {
    record_left("tibia", [1100])
    record_left("ulna", [1260, 1261])
    (ann, skeleton) = (add_excavator("ann"), propose(lead(), "A", ["T1"]))
    statuses = simulate(only: [], () => tasks.map_index(2, i => {
      reply = match (race, i) {
        (0, 0) => assign(ann, skeleton, "U2")
        (0, _) => set_chaining(true)
        (1, 0) => assign(ann, skeleton, "U1")
        (_, 0) => set_proportion("ulna/femur", "0.63", "0.8")
        else => set_proportion("humerus/femur", "0.7", "0.899")
      }

      reply.status()
    }))

    expect statuses.sorted() == [204, 409]
    expect ann.get(skeleton).status() == 200
  })
}
