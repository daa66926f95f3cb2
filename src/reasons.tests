import ./bones { Side }
import ./compatibility { Proportion, Ratio }
import ./model { Tenths }
import ./samples { Find, cervical, femur, humerus, rib, whole }
import ./wording { Said }

// Returns the message that rules `bone` out beside `other`, if there is one.
fn message_for(proportions: Proportions, bone: Bone, other: Bone) -> Text? {
  var built = Skeleton(proportions)
  expect built.add(other, :empty)
  explain(proportions, bone, verdicts.exclusions(built, bone)).first()?.message
}

// 905 over 1000 is in range, but 1000 over 905 isn't.
test "a type's proportion to itself is said to hold both ways round" {
  (short, long) = (whole("F2", femur(), :right, 905), whole("F1", femur(), :left, 1000))
  expect message_for(samples.proportions(), short, long)
    == "At 905 mm, it's too short for F1, at 1000 mm. "
      + "The length of femur over femur, taken both ways round, has to be 0.9 to 1.1."
}

test "a reader who does the division that a reason describes finds it out of range" {
  kinds = [femur(), humerus()]
  (kind, to) = (kinds[each(0, 1)], kinds[each(0, 1)])
  range = Proportion { min: each(0.5, 0.9), max: each(1.1, 3) }
  proportions = Map.of_pairs([(each((kind.id, to.id), (to.id, kind.id)), range)])
  for length_mm in 100..4000 by 5 {
    bone = whole("A", kind, :left, length_mm)
    said = message_for(proportions, bone, whole("B", to, :right, 1000)) else continue
    expect said.ends_with(
      "has to be {F64(range.min.units) / 1000} to {F64(range.max.units) / 1000}."
    )

    var ratios = List<(Int, Int)>()
    is_bone_first = said.contains("{kind.name} over {to.name}")
    if is_bone_first { ratios.push((length_mm, 1000)) }
    if not is_bone_first or said.contains("both ways") { ratios.push((1000, length_mm)) }
    expect ratios.any(((a, b)) => not (range.min.units * b <= 1000 * a <= range.max.units * b))
  }
}

// No two are alike, and a femur has one to each type, so it often clashes with several at once.
const tenths: List<Tenths> = [
  Tenths { kind: "femur", to: "femur", low: 9, high: 11 },
  Tenths { kind: "humerus", to: "femur", low: 7, high: 9 },
  Tenths { kind: "femur", to: "cervical", low: 11, high: 14 },
  Tenths { kind: "rib", to: "femur", low: 10, high: 13 },
]

fn empty_skeleton() -> Skeleton {
  ids = Map.of([femur(), humerus(), cervical(), rib()], kind => (copy kind.name, kind.id))
  tenth: Ratio = 0.1
  Skeleton(Map.of(tenths, each => {
    ((ids[each.kind], ids[each.to]), Proportion { min: tenth * each.low, max: tenth * each.high })
  }))
}

fn expect_true_reasons(built: Skeleton, bone: Bone, place: Place) {
  held = built.elements.flat_map(element => copy element.pieces)
  for reason in explain(built.proportions, bone, verdicts.objections(built, bone, place)) {
    cited = held.filter(other => reason.bones.has(other.label))
    wording.expect_true_reason(tenths, bone, Said {
      code: reason.code,
      message: reason.message,
      cited,
    })
  }
}

test "a reason about length is true of each bone that it cites, whichever two are in the way" {
  kinds = [femur(), humerus(), cervical(), rib()]
  bones = ["A", "B", "C"].map(label => {
    kind = kinds[each(0..4)]
    side: Side = if not kind.is_paired { :midline } else if label == "A" { :left } else { :right }
    whole(label, kind, side, each(800, 1000, 1100))
  })

  var built = empty_skeleton()
  if built.add(bones[0], :empty) and built.add(bones[1], :empty) {
    expect_true_reasons(built, bones[2], :empty)
  }
}

test "every reason is true of each bone that it cites" (finds: List<Find>) {
  bones = samples.bones_of(finds.first_items(20))
  var built = empty_skeleton()
  for bone in bones {
    expect_true_reasons(built, bone, :empty)
    for at in 0..built.elements.size { expect_true_reasons(built, bone, :joining(at)) }
    _ = built.add(bone, verdicts.places(built, bone).last() else :empty)
  }
}
