// Merging one skeleton into another.
import keys { KeyChecks }
import tasks
import server/scenarios { anonymous, wait }
import ../main { fake_keys, longest_computation }
import ./helpers {
  add_excavator, assign, bone_json, elements_of, expect_misfit, gap_lengths, is_bad_field,
  is_conflict, labels_in, lead, merge, propose, record, record_left, set_chaining, set_type,
  with_chain, with_hind_and_fore, with_limbs,
}

with scenarios
with Keys, KeyChecks = fake_keys()

fn record_broken_ribs(labels: [Str]) {
  expect set_type("rib", true, 10).status() == 204
  record(lead(), labels.map(label => bone_json(label, "rib", "left", 400, is_broken: true)))
}

test "a merge moves a skeleton's bones, deletes it and frees its name" {
  with_hind_and_fore((hind, fore) => {
    ann = add_excavator("ann")
    record(ann, [bone_json("H2", "humerus", "right", 1420)])
    expect assign(ann, fore, "H2").status() == 204
    before = ann.get("/bones/H1").body

    expect merge(ann, fore, into: hind).status() == 204
    expect ann.get(hind).text_at("name") == "Hind" and elements_of(hind) == ["F1", "H1", "H2"]
    expect not ann.get(hind).json_at("gaps").contains("humerus")
    expect ann.get("/bones/H1").body == before.replace(`"skeleton":2`, `"skeleton":1`)
    expect ann.get(fore).status() == 404
    expect ann.get("/skeletons").json_at("items") == `[{"id":1,"name":"Hind"}]`
    expect ann.post("/skeletons", `{"name":"Fore"}`).status() == 201
  })
}

test "after a merge, gaps, candidates and exclusions go by all of the bones" {
  with_limbs(() => {
    record_left("tibia", [1100])
    record_left("humerus", [1260])
    record_left("femur", [1692, 1693, 1800, 1801])
    (hind, fore) = (propose(lead(), "Hind", ["T1"]), propose(lead(), "Fore", ["H1"]))
    expect gap_lengths(hind, "femur") == (1693, 2000)
    expect labels_in(lead().get("{hind}/candidates")) == ["F2", "F3", "F4"]
    minimum = lead().get("/minimum")
    expect minimum.int_at("animals") == 4

    expect merge(lead(), fore, into: hind).status() == 204
    expect gap_lengths(hind, "femur") == (1693, 1800)
    expect labels_in(lead().get("{hind}/candidates")) == ["F2", "F3"]
    excluded = lead().get("{hind}/exclusions")
    expect labels_in(excluded) == ["F1", "F4"]
    expect excluded.text_at("items.1.reasons.0.code") == "too_long"
    expect excluded.json_at("items.1.reasons.0.bones") == `["H1"]`
    expect lead().get("/minimum").body == minimum.body
  })
}

test "a merge keeps each join, and makes no other" {
  with_limbs(() => {
    record_broken_ribs(["R1", "R2", "R3", "R4", "R5"])
    (hind, fore) = (propose(lead(), "Hind", ["R1"]), propose(lead(), "Fore", ["R3", "R5"]))
    expect assign(lead(), hind, "R2", joins: "R1").status() == 204
    expect assign(lead(), fore, "R4", joins: "R3").status() == 204

    expect merge(lead(), fore, into: hind).status() == 204
    expect elements_of(hind) == ["R1+R2", "R3+R4", "R5"]
    expect lead().get(hind).json_at("gaps").contains(`{"type":"rib","missing":17,`)
  })
}

test "a merge makes no join in a skeleton that has had bones taken out" {
  with_limbs(() => {
    record_broken_ribs(["R1", "R2", "R3", "R4", "R5"])
    hind = propose(lead(), "Hind", ["R1", "R5", "R2"])
    fore = propose(lead(), "Fore", ["R4", "R3"])
    expect lead().delete("{hind}/bones/R1").status() == 204

    expect merge(lead(), fore, into: hind).status() == 204
    expect elements_of(hind) == ["R5", "R2", "R4", "R3"]
  })
}

test "either skeleton of a merge may be empty" {
  with_limbs(() => {
    record_left("femur", [1800])
    (hind, fore) = (propose(lead(), "Hind", ["F1"]), propose(lead(), "Fore"))
    before = lead().get(hind).body
    expect merge(lead(), fore, into: hind).status() == 204
    expect lead().get(hind).body == before and lead().get(fore).status() == 404

    whole = propose(lead(), "Whole")
    expect merge(lead(), hind, into: whole).status() == 204
    expect elements_of(whole) == ["F1"] and lead().get(hind).status() == 404
  })
}

test "a merge needs two skeletons and a token" {
  with_hind_and_fore((hind, fore) => {
    before = [hind, fore].map(path => lead().get(path).body)
    missing = "/skeletons/9"
    expect is_bad_field(merge(lead(), hind, into: hind), "from")
    expect is_bad_field(merge(lead(), missing, into: hind), "from")
    for body in [`{}`, `{"from":null}`, `{"from":"Fore"}`, `{"from":99999999999999999999}`] {
      expect is_bad_field(lead().post("{hind}/merge", body), "from")
    }

    expect merge(lead(), fore, into: missing).status() == 404
    expect merge(lead(), missing, into: missing).status() == 404
    expect merge(anonymous(), fore, into: hind).status() == 401
    expect [hind, fore].map(path => lead().get(path).body) == before
  })
}

test "a merge isn't done twice under one key" {
  with_hind_and_fore((hind, fore) => {
    client = lead().with_header("idempotency-key", "k")
    for _ in 0..2 { expect merge(client, fore, into: hind).status() == 204 }
    expect is_bad_field(merge(lead(), fore, into: hind), "from")
    expect elements_of(hind) == ["F1", "H1"]
  })
}

test "a merge of skeletons that couldn't be one animal is refused, and changes nothing" {
  with_limbs(() => {
    record(lead(), [
      bone_json("F1", "femur", "left", 1800),
      bone_json("T1", "tibia", "left", 300, is_broken: true),
    ])

    (hind, fore) = (propose(lead(), "Hind", ["F1", "T1"]), propose(lead(), "Fore"))
    for (bone, code, cited) in [
      (bone_json("X", "femur", "left", 1800), "no_room", `["F1"]`),
      (bone_json("X", "tibia", "left", 300, is_broken: true), "no_room", `["T1"]`),
      (bone_json("X", "humerus", "left", 1400, layer: 2), "other_layer", `["F1","T1"]`),
      (
        bone_json("X", "humerus", "left", 1400, maturity: "juvenile"),
        "other_maturity",
        `["F1","T1"]`,
      ),
      (bone_json("X", "humerus", "left", 1259), "too_short", `["F1"]`),
      (bone_json("X", "humerus", "left", 1621), "too_long", `["F1"]`),
    ] {
      record(lead(), [bone])
      expect assign(lead(), fore, "X").status() == 204
      refusal = merge(lead(), fore, into: hind)
      expect is_conflict(refusal, "does_not_fit")
      expect refusal.int_at("skeleton") == 1 and refusal.text_at("bone") == "X"
      expect refusal.text_at("reasons.0.code") == code
      expect refusal.json_at("reasons.0.bones") == cited
      expect elements_of(hind) == ["F1", "T1"] and elements_of(fore) == ["X"]
      expect lead().delete("/bones/X").status() == 204
    }
  })
}

test "a merge has to meet every chain, while chaining is on" {
  with_chain(true, () => {
    record_left("tibia", [1100])
    record_left("scapula", [900])
    record_left("ulna", [710])
    (hind, fore) = (propose(lead(), "Hind", ["T1"]), propose(lead(), "Fore", ["S1", "U1"]))
    expect_misfit(merge(lead(), fore, into: hind), "U1", "too_short", "T1", `["humerus","femur"]`)
    expect_misfit(merge(lead(), hind, into: fore), "T1", "too_long", "U1", `["femur","humerus"]`)
    expect elements_of(hind) == ["T1"] and elements_of(fore) == ["S1", "U1"]

    expect set_chaining(false).status() == 204
    expect merge(lead(), fore, into: hind).status() == 204
  })
}

test "a merge loses no bone that's being assigned to either skeleton" {
  with_limbs(() => {
    record_broken_ribs(["R1", "R2", "R3", "R4"])
    (hind, fore) = (propose(lead(), "Hind", ["R1"]), propose(lead(), "Fore", ["R3"]))
    (ann, bo) = (add_excavator("ann"), add_excavator("bo"))
    statuses = simulate(only: [], () => tasks.map_index(3, i => match i {
      0 => merge(lead(), fore, into: hind).status()
      1 => assign(ann, hind, "R2").status()
      else => assign(bo, fore, "R4", joins: "R3").status()
    }))

    was_too_late = statuses == [204, 204, 404]
    expect was_too_late or statuses == [204, 204, 204]
    expect elements_of(hind).sorted() == ["R1", "R2", if was_too_late { "R3" } else { "R3+R4" }]
    expect lead().get(fore).status() == 404
  })
}

// The database's rules don't follow chains, so they wouldn't catch these.
test "of a merge and another write that would break a chain together, one is refused" {
  race = each(0..3)
  with_chain(race > 0, () => {
    record_left("tibia", [1100])
    record_left("ulna", [710])
    hind = propose(lead(), "Hind", if race == 1 { [] } else { ["T1"] })
    fore = propose(lead(), "Fore", if race == 2 { [] } else { ["U1"] })
    ann = add_excavator("ann")
    statuses = simulate(only: [], () => tasks.map_index(2, i => match (race, i) {
      (_, 0) => merge(ann, fore, into: hind).status()
      (0, _) => set_chaining(true).status()
      (1, _) => assign(lead(), hind, "T1").status()
      else => assign(lead(), fore, "U1").status()
    }))

    expect statuses == [409, 204] or statuses == [204, if race == 2 { 404 } else { 409 }]
    expect ann.get(hind).status() == 200
  })
}

test "of two skeletons that are merged into each other at once, one is left with every bone" {
  with_hind_and_fore((hind, fore) => {
    (paths, people) = ([hind, fore], [lead(), add_excavator("ann")])
    statuses = simulate(only: [], () => {
      tasks.map_index(2, i => merge(people[i], paths[1 - i], into: paths[i]).status())
    })

    expect statuses.sorted() == [204, 404]
    expect elements_of(if statuses[0] == 204 { hind } else { fore }).sorted() == ["F1", "H1"]
    expect lead().get("/skeletons").int_at("items.size") == 1
  })
}

test "whatever fails, a merge happens whole or not at all, and a retry finishes it" {
  with_hind_and_fore((hind, fore) => {
    client = lead().with_header("idempotency-key", "k")
    reply = simulate(() => merge(client, fore, into: hind))

    // A transaction whose connection has stalled holds its key until it has been idle this long.
    wait(longest_computation)
    if reply.end is :status(204) or lead().get(fore).status() == 404 {
      expect elements_of(hind) == ["F1", "H1"]
    } else {
      expect elements_of(hind) == ["F1"] and elements_of(fore) == ["H1"]
    }

    expect merge(client, fore, into: hind).status() == 204
    expect elements_of(hind) == ["F1", "H1"] and lead().get(fore).status() == 404
  })
}
