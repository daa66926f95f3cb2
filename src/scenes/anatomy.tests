// A lead says what one animal is made of.
import keys { KeyChecks }
import tasks
import server/scenarios
import ../main { fake_keys, with_server }
import ./helpers {
  add_excavator, bone_json, is_bad_field, is_conflict, lead, record, set_proportion, set_type,
  with_dig, with_limbs,
}

with scenarios
with Keys, KeyChecks = fake_keys()

// ## Bone types

test "only a lead says how many of each bone an animal has" {
  with_server(() => {
    ann = add_excavator("ann")
    expect set_type("cervical", false, 12).status() == 204
    expect set_type("cervical", false, 13).status() == 204
    expect set_type("Femur", true, 1).status() == 400
    expect set_type("femur", true, 0).status() == 400
    expect ann.put("/bone-types/femur", `{"is_paired":true,"count":1}`).status() == 403
    expect ann.delete("/bone-types/cervical").status() == 403
    expect ann.get("/bone-types").json_at("items")
      == `[{"name":"cervical","is_paired":false,"count":13}]`
    expect lead().delete("/bone-types/cervical").status() == 204
    expect lead().delete("/bone-types/cervical").status() == 404
  })
}

test "a type's name has at most 60 characters, and its count is at most 200" {
  with_server(() => {
    expect set_type("a".repeat(60), true, 200).status() == 204
    expect is_bad_field(set_type("rib", true, 201), "count")
    refusal = set_type("a".repeat(61), true, 200)
    expect is_bad_field(refusal, "name")
    expect refusal.text_at("error") == "name: must be 1 to 60 lower-case letters, digits or hyphens"
  })
}

test "a type that has bones can't be deleted, or lose its sides" {
  with_dig(ann => {
    record(ann, [bone_json("F1", "femur", "left", 1800)])
    expect lead().delete("/bone-types/femur").text_at("code") == "type_in_use"
    expect set_type("femur", false, 2).text_at("code") == "type_in_use"
    expect set_type("humerus", false, 2).status() == 204
  })
}

// ## Proportions

test "a pair of types has one proportion, which only a lead sets" {
  with_dig(ann => {
    expect set_proportion("femur/humerus", "1", "2").status() == 204
    expect set_proportion("humerus/femur", "0.7", "0.9").status() == 204
    expect ann.get("/proportions").json_at("items")
      == `[{"type":"humerus","to":"femur","min":0.700,"max":0.900}]`

    expect ann.put("/proportions/humerus/femur", `{"min":1,"max":2}`).status() == 403
    expect ann.delete("/proportions/humerus/femur").status() == 403
    expect lead().delete("/proportions/femur/humerus").status() == 204
    expect lead().delete("/proportions/humerus/femur").status() == 404
  })
}

test "a proportion that makes no sense is refused" {
  with_dig(_ => {
    expect set_proportion("wing/femur", "0.7", "0.9").status() == 404
    expect set_proportion("wing/femur", "2", "1").status() == 404
    for (min, max) in [("0.9", "0.7"), ("0", "1"), ("0.7", "1001"), ("0.7001", "0.9")] {
      expect set_proportion("humerus/femur", min, max).status() == 400
    }

    // Taken both ways round, this would only allow femora of exactly the same length.
    expect set_proportion("femur/femur", "1", "1.1").status() == 400
    expect set_proportion("femur/femur", "0.9", "1.1").status() == 204
  })
}

test "a type that's in a proportion can't be deleted, even if that's to itself" {
  with_limbs(() => {
    expect is_conflict(lead().delete("/bone-types/tibia"), "has_proportions")
    expect set_type("ulna", true, 1).status() == 204
    expect set_proportion("ulna/ulna", "0.9", "1.1").status() == 204
    expect is_conflict(lead().delete("/bone-types/ulna"), "has_proportions")
    expect lead().delete("/proportions/ulna/ulna").status() == 204
    expect lead().delete("/bone-types/ulna").status() == 204
    expect lead().delete("/bone-types/ulna").status() == 404
  })
}

test "of a proportion and the deletion of its type at once, one is refused" {
  with_dig(ann => {
    replies = simulate(only: [], () => {
      tasks.map_index(2, i => {
        if i == 0 { return set_proportion("humerus/femur", "0.7", "0.9") }
        lead().delete("/bone-types/femur")
      })
    })

    if ann.get("/proportions").int_at("items.size") == 1 {
      expect replies[0].status() == 204 and is_conflict(replies[1], "has_proportions")
    } else {
      expect replies.map(reply => reply.status()) == [404, 204]
    }
  })
}
