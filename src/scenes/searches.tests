// A skeleton's candidates and exclusions.
import keys { KeyChecks }
import server/scenarios
import ../main { fake_keys }
import ./helpers {
  assign, bone_json, labels_in, lead, propose, record, set_proportion, set_type, with_dig,
  with_limbs,
}

with scenarios
with Keys, KeyChecks = fake_keys()

test "each loose bone is a candidate, or excluded with a reason" {
  with_dig(ann => {
    expect set_proportion("humerus/femur", "0.7", "0.9").status() == 204
    record(ann, [
      bone_json("F1", "femur", "left", 1800),
      bone_json("F2", "femur", "left", 1800),
      bone_json("F3", "femur", "right", 1800),
      bone_json("H1", "humerus", "left", 1400),
      bone_json("H2", "humerus", "left", 600),
      bone_json("H3", "humerus", "left", 600, is_broken: true),
      bone_json("H4", "humerus", "left", 1400, layer: 2),
      bone_json("H5", "humerus", "left", 700, is_broken: true),
    ])

    skeleton = propose(ann, "A", ["F1"])
    _ = propose(ann, "B", ["F3"])
    expect labels_in(ann.get("{skeleton}/candidates")) == ["H1", "H3", "H5"]
    excluded = ann.get("{skeleton}/exclusions")
    expect labels_in(excluded) == ["F2", "H2", "H4"]
    expect [0, 1, 2].map(at => excluded.text_at("items.{at}.reasons.0.code"))
      == ["no_room", "too_short", "other_layer"]
    expect labels_in(ann.get("{skeleton}/exclusions?type=femur")) == ["F2"]

    // Now only another fragment has a place.
    expect assign(ann, skeleton, "H3").status() == 204
    left = ann.get("{skeleton}/candidates")
    expect labels_in(left) == ["H5"] and left.json_at("items.0.could_join") == `["H3"]`
    expect left.json_at("items.0.has_empty_place") == "false"

    expect ann.get("{skeleton}/candidates?type=wing").status() == 400
    expect ann.get("/skeletons/9/candidates").status() == 404
  })
}

test "candidates come a page at a time, and the last page says so" {
  with_dig(ann => {
    for at in 0..8 {
      record(ann, [bone_json("C{at}", "cervical", "midline", 600, layer: at % 2)])
    }

    skeleton = propose(ann, "A", ["C0"])
    first = ann.get("{skeleton}/candidates?limit=2")
    expect labels_in(first) == ["C2", "C4"]
    last = ann.get("{skeleton}/candidates?limit=1&after={first.text_at("next")}")
    expect labels_in(last) == ["C6"] and not last.body.contains("next")
  })
}

test "exclusions come a page at a time too" {
  with_dig(ann => {
    for at in 0..6 {
      record(ann, [bone_json("C{at}", "cervical", "midline", 600, layer: at % 2)])
    }

    skeleton = propose(ann, "A", ["C0"])
    first = ann.get("{skeleton}/exclusions?limit=2")
    expect labels_in(first) == ["C1", "C3"]
    last = ann.get("{skeleton}/exclusions?limit=2&after={first.text_at("next")}")
    expect labels_in(last) == ["C5"] and not last.body.contains("next")
  })
}

// ## What the messages say

test "bones of two types that rule out a length each get their own proportion" {
  with_limbs(() => {
    record(lead(), [
      bone_json("H1", "humerus", "left", 800, layer: 3),
      bone_json("T1", "tibia", "left", 600, layer: 3),
      bone_json("F1", "femur", "left", 2000, layer: 3),
    ])

    excluded = lead().get("{propose(lead(), "A", ["H1", "T1"])}/exclusions")
    expect labels_in(excluded) == ["F1"]
    expect excluded.json_at("items.0.reasons")
      == `[{"code":"too_long","message":"At 2000 mm, it's too long for H1, at 800 mm. `
        + `The length of humerus over femur has to be 0.7 to 0.9.","bones":["H1"]},`
        + `{"code":"too_long","message":"At 2000 mm, it's too long for T1, at 600 mm. `
        + `The length of tibia over femur has to be 0.55 to 0.65.","bones":["T1"]}]`
  })
}

test "an unpaired bone isn't said to be on each side" {
  with_limbs(() => {
    expect set_type("sacrum", false, 1).status() == 204
    record(lead(), ["S1", "S2"].map(label => bone_json(label, "sacrum", "midline", 900, layer: 3)))
    excluded = lead().get("{propose(lead(), "A", ["S1"])}/exclusions")
    expect labels_in(excluded) == ["S2"]
    expect excluded.json_at("items.0.reasons")
      == `[{"code":"no_room","message":"One animal has 1 of sacrum, and there's no room for another.",`
        + `"bones":["S1"]}]`
    expect lead().get("/minimum").text_at("evidence.0.message")
      == "Layer 3 has 2 of adult sacrum, and one animal has 1, so that takes 2 animals."
  })
}
