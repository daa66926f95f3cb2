import ./bones { Side }
import ./compatibility { Proportion }
import ./model { Tenths }
import ./samples { Find, cervical, femur, humerus, rib, whole }
import ./skeleton { Place, Skeleton }
import ./wording { Said }

// Returns the message that rules `bone` out beside `other`, if there is one.
fn message_for(proportions: Proportions, bone: Bone, other: Bone) -> Text? {
  var built = Skeleton(proportions)
  expect built.add(other, :empty)
  explain(proportions, bone, verdicts.exclusions(built, bone)).first()?.message
}

// 905 over 1000 is in range, but 1000 over 905 isn't.
test "a type's proportion to itself is said to hold both ways round" {
  (short, long) = (whole("F2", femur(), :right, 905), whole("F1", femur(), :left, 1000))
  expect message_for(samples.proportions(), short, long)
    == "At 905 mm, it's too short for F1, at 1000 mm. "
      + "The length of femur over femur, taken both ways round, has to be 0.9 to 1.1."
}

test "a reader who does the division that a reason describes finds it out of range" {
  kinds = [femur(), humerus()]
  (kind, to) = (kinds[each(0, 1)], kinds[each(0, 1)])
  range = Proportion { min: each(0.5, 0.9), max: each(1.1, 3) }
  proportions = Proportions {
    direct: Map.of_pairs([(each((kind.id, to.id), (to.id, kind.id)), range)]),
  }

  for length_mm in 100..4000 by 5 {
    bone = whole("A", kind, :left, length_mm)
    said = message_for(proportions, bone, whole("B", to, :right, 1000)) else continue
    expect said.ends_with(
      "has to be {F64(range.min.units) / 1000} to {F64(range.max.units) / 1000}."
    )

    var ratios = List<(Int, Int)>()
    is_bone_first = said.contains("{kind.name} over {to.name}")
    if is_bone_first { ratios.push((length_mm, 1000)) }
    if not is_bone_first or said.contains("both ways") { ratios.push((1000, length_mm)) }
    expect ratios.any(((a, b)) => not (range.min.units * b <= 1000 * a <= range.max.units * b))
  }
}

// No two are alike, and a femur has one to each type, so it often clashes with several at once.
const tenths: List<Tenths> = [
  Tenths { kind: "femur", to: "femur", low: 9, high: 11 },
  Tenths { kind: "humerus", to: "femur", low: 7, high: 9 },
  Tenths { kind: "femur", to: "cervical", low: 11, high: 14 },
  Tenths { kind: "rib", to: "femur", low: 10, high: 13 },
]

// Returns one with chaining off or on, and its proportions.
fn empty_skeleton() -> (Skeleton, List<Tenths>) {
  is_chaining = each(false, true)
  var rules = copy tenths

  // This makes a loop, so that two types have several chains.
  if is_chaining {
    rules.push(Tenths { kind: "rib", to: "humerus", low: 10, high: 14 })
  }

  (Skeleton(samples.proportions_of(rules, is_chaining)), rules)
}

fn expect_true_reasons(rules: [Tenths], built: Skeleton, bone: Bone, place: Place) {
  held = built.elements.flat_map(element => copy element.pieces)
  for reason in explain(built.proportions, bone, verdicts.objections(built, bone, place)) {
    cited = held.filter(other => reason.bones.has(other.label))
    wording.expect_true_reason(rules, bone, Said {
      code: reason.code,
      message: reason.message,
      cited,
      through: reason.through.map(names => names.map(name => "{name}")),
    })
  }
}

test "a reason about length is true of each bone that it cites, whichever two are in the way" {
  kinds = [femur(), humerus(), cervical(), rib()]
  bones = ["A", "B", "C"].map(label => {
    kind = kinds[each(0..4)]
    side: Side = if not kind.is_paired { :midline } else if label == "A" { :left } else { :right }
    whole(label, kind, side, each(800, 1000, 1100))
  })

  (empty, rules) = empty_skeleton()
  var built = empty
  if built.add(bones[0], :empty) and built.add(bones[1], :empty) {
    expect_true_reasons(rules, built, bones[2], :empty)
  }
}

test "every reason is true of each bone that it cites" (finds: List<Find>) {
  bones = samples.bones_of(finds.first_items(20))
  (empty, rules) = empty_skeleton()
  var built = empty
  for bone in bones {
    expect_true_reasons(rules, built, bone, :empty)
    for at in 0..built.elements.size { expect_true_reasons(rules, built, bone, :joining(at)) }
    _ = built.add(bone, verdicts.places(built, bone).last() else :empty)
  }
}

test "a reason has a chain unless the direct proportion rules out every bone that it cites" {
  loose = [
    Tenths { kind: "humerus", to: "femur", low: 7, high: 9 },
    Tenths { kind: "rib", to: "femur", low: 9, high: 10 },
    Tenths { kind: "humerus", to: "rib", low: 5, high: 20 },
  ]
  var built = Skeleton(samples.proportions_of(loose, is_chaining: true))
  expect built.add(whole("H1", humerus(), :left, 1000), :empty)
  expect built.add(whole("H2", humerus(), :right, 900), :empty)

  length_mm = each(449, 450, 499, 500)
  bone = whole("R", rib(), :left, length_mm)
  [reason] = explain(built.proportions, bone, verdicts.exclusions(built, bone))
    else panic("they're one group")
  expect reason.bones == ["H1", "H2"]
  expect if length_mm == 449 { reason.through is none } else { reason.through is some(["femur"]) }
}
