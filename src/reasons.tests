import ./compatibility { Proportion }
import ./samples { femur, humerus, whole }

// Returns the message that rules `bone` out beside `other`, if there is one.
fn message_for(proportions: Proportions, bone: Bone, other: Bone) -> Text? {
  var built = Skeleton(proportions)
  expect built.add(other, :empty)
  explain(proportions, bone, verdicts.exclusions(built, bone)).first()?.message
}

// 905 over 1000 is in range, but 1000 over 905 isn't.
test "a type's proportion to itself is said to hold both ways round" {
  (short, long) = (whole("F2", femur(), :right, 905), whole("F1", femur(), :left, 1000))
  expect message_for(samples.proportions(), short, long)
    == "At 905 mm, it's too short for F1, at 1000 mm. "
      + "The length of femur over femur, taken both ways round, has to be 0.9 to 1.1."
}

test "a reader who does the division that a reason describes finds it out of range" {
  kinds = [femur(), humerus()]
  (kind, to) = (kinds[each(0, 1)], kinds[each(0, 1)])
  range = Proportion { min: each(0.5, 0.9), max: each(1.1, 3) }
  proportions = Map.of_pairs([(each((kind.id, to.id), (to.id, kind.id)), range)])
  for length_mm in 100..4000 by 5 {
    bone = whole("A", kind, :left, length_mm)
    said = message_for(proportions, bone, whole("B", to, :right, 1000)) else continue
    expect said.ends_with(
      "has to be {F64(range.min.units) / 1000} to {F64(range.max.units) / 1000}."
    )

    var ratios = List<(Int, Int)>()
    is_bone_first = said.contains("{kind.name} over {to.name}")
    if is_bone_first { ratios.push((length_mm, 1000)) }
    if not is_bone_first or said.contains("both ways") { ratios.push((1000, length_mm)) }
    expect ratios.any(((a, b)) => not (range.min.units * b <= 1000 * a <= range.max.units * b))
  }
}
