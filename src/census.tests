import ./model
import ./samples { Find, bones_of, broken, cervical, femur, humerus, whole }

fn count(bones: [Bone]) -> Int { minimum(evidence(bones)) }

fn cited(bones: [Bone]) -> List<Text> {
  evidence(bones).map(repeat => repeat.bones.map(bone => copy bone.label).join(" "))
}

expect evidence([]).is_empty()

test "the most repeated bone gives the count" {
  bones = [
    whole("H", humerus(), :left),
    whole("A", femur(), :left),
    whole("B", femur(), :right),
    whole("C", femur(), :right),
  ]
  expect count(bones) == 2 and cited(bones) == ["B C"]
}

test "a count rounds up, where an animal has several" {
  n = each(1..=5)
  expect count(List.filled_by(n, at => whole("C{at}", cervical(), :midline)))
    == [1, 1, 2, 2, 3][n - 1]
  expect count(List.filled_by(n, at => whole("F{at}", femur(), :unknown))) == [1, 1, 2, 2, 3][n - 1]
}

test "layers and maturities add up, and an unknown maturity may be any" {
  (adult, young) = (whole("A", femur(), :left), whole("J", humerus(), :left, maturity: :juvenile))
  expect cited([adult, young, whole("D", femur(), :right, layer: 2)]) == ["J", "A", "D"]
  unsure = ["U", "V"].map(label => whole(label, femur(), :left, maturity: :unknown))
  expect count([adult, young, unsure[0]]) == 2
  expect cited([adult, young] + unsure) == ["A U V"]
}

test "fragments that could be one bone count once, but not as part of a whole bone" {
  pieces = [
    broken("A", femur(), :unknown, 1900, :unknown),
    broken("B", femur(), :left, 1900),
    broken("C", femur(), :left, 20, :unknown),
  ]
  expect count(pieces) == 1
  expect count(pieces + [broken("D", femur(), :right)]) == 1
  expect count(pieces + [whole("D", femur(), :left)]) == 2
  expect count(pieces + [broken("D", femur(), :left, maturity: :juvenile)]) == 2
}

test "a vague fragment doesn't hide two that are separate" {
  bones = [
    broken("A", femur(), :unknown),
    broken("B", femur(), :left),
    broken("C", femur(), :right),
    whole("D", femur(), :unknown),
  ]
  expect count(bones) == 2 and cited(bones) == ["D B C"]
}

test "no smaller herd could have left the bones" (finds: List<Find>) {
  bones = bones_of(finds.first_items(8))
  if not bones.is_empty() {
    expect not model.can_share_out(bones, List.filled(count(bones) - 1, []))
  }
}

test "the minimum is enough if every side and maturity is known" (finds: List<Find>) {
  bones =
    bones_of(finds).filter(bone => bone.side is not :unknown and bone.maturity is not :unknown)
  few = bones.first_items(8)
  expect model.can_share_out(few, List.filled(count(few), []))
}

test "another piece of each fragment never raises the count" (
  finds: List<Find>,
  vague: (Bool, Bool),
) {
  bones = bones_of(finds)
  pieces = bones.filter(bone => bone.is_broken).map(bone => Bone {
    ..copy bone,
    label: "{bone.label}-2",
    length_mm: 19_000,
    side: if vague.0 and bone.kind.is_paired { :unknown } else { bone.side },
    maturity: if vague.1 { :unknown } else { bone.maturity },
  })

  expect count(pieces + bones) == count(bones) and count(bones + pieces) == count(bones)
}

test "the order doesn't matter, and a new bone never lowers the count" (finds: List<Find>) {
  bones = bones_of(finds)
  expect count(bones.reversed()) == count(bones)
  if not bones.is_empty() { expect count(bones[1..]) <= count(bones) }
}
