import ./samples { Find, bones_of, broken, femur, humerus, proportions, whole }

fn skeleton_of(bones: [Bone]) -> Skeleton {
  var skeleton = Skeleton(proportions())
  for bone in bones { expect skeleton.add(bone, :empty) }
  skeleton
}

fn cited(found: [Objection]) -> List<(Cause, Text)> {
  found.map(each => (each.cause, each.others.map(bone => copy bone.label).join(" ")))
}

test "every reason is given, with just the bones that it's about" {
  skeleton = skeleton_of([
    whole("L", femur(), :left),
    whole("R", femur(), :right, maturity: :unknown),
    whole("H", humerus(), :left, 800),
  ])

  expect cited(exclusions(skeleton, whole("X", femur(), :left))) == [(:no_room, "L")]
  expect cited(exclusions(skeleton, whole("X", femur(), :unknown))) == [(:no_room, "L R")]
  expect cited(exclusions(skeleton, whole("X", humerus(), :left, 500, :juvenile, layer: 2))) == [
    (:no_room, "H"),
    (:clash(:other_layer), "L R H"),
    (:clash(:other_maturity), "L H"),
    (:clash(:too_short), "L R"),
  ]
}

test "a fragment is a candidate for a taken place if it could be part of that bone" {
  skeleton = skeleton_of([whole("H", humerus(), :left, 800), broken("F", femur(), :left)])
  expect places(skeleton, broken("X", femur(), :left)) == [:joining(1)]
  expect places(skeleton, broken("X", femur(), :unknown)) == [:empty, :joining(1)]
  expect cited(exclusions(skeleton, broken("X", femur(), :left, 1200)))
    == [(:clash(:too_long), "H")]
  expect cited(objections(skeleton, broken("X", femur(), :right), :joining(1)))
    == [(:not_one_bone, "F")]
}

test "a bone is a candidate that can be added, or has a reason that cites a bone" (
  finds: List<Find>,
) {
  var skeleton = Skeleton(proportions())
  for bone in bones_of(finds) {
    reasons = exclusions(skeleton, bone)
    expect reasons.is_empty() == is_candidate(skeleton, bone)
    expect reasons.all(reason => not reason.others.is_empty())
    place = places(skeleton, bone).last() else :empty
    expect skeleton.add(bone, place) == reasons.is_empty()
  }
}
