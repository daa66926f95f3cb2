import ./samples { broken, cervical, femur, humerus, proportions, whole }

fn clashes(bone: Bone, other: Bone) -> List<Clash> {
  found = Clash.all.filter(clash => has_clash(clash, proportions(), bone, other))
  expect found.is_empty() == are_compatible(proportions(), bone, other)
  expect found.is_empty() == are_compatible(proportions(), other, bone)
  found
}

test "a proportion includes both of its ends" {
  thigh = whole("F", femur(), :left, 1000)
  expect clashes(whole("H", humerus(), :left, 699), thigh) == [:too_short]
  expect clashes(whole("H", humerus(), :left, 700), thigh) == []
  expect clashes(whole("H", humerus(), :left, 900), thigh) == []
  expect clashes(whole("H", humerus(), :left, 901), thigh) == [:too_long]
  expect clashes(thigh, whole("H", humerus(), :left, 699)) == [:too_long]
  expect clashes(thigh, whole("H", humerus(), :left, 901)) == [:too_short]
  expect clashes(thigh, whole("C", cervical(), :midline, 1)) == []
}

test "a type's proportion to itself holds both ways round" {
  thigh = whole("F", femur(), :left, 1000)
  expect clashes(whole("G", femur(), :right, 1100), thigh) == []
  expect clashes(whole("G", femur(), :right, 1101), thigh) == [:too_long]
  expect clashes(whole("G", femur(), :right, 909), thigh) == [:too_short]
}

test "a broken bone can be too long, but never too short" {
  thigh = whole("F", femur(), :left, 1000)
  expect clashes(broken("H", humerus(), :left, 1), thigh) == []
  expect clashes(broken("H", humerus(), :left, 900), thigh) == []
  expect clashes(broken("H", humerus(), :left, 901), thigh) == [:too_long]

  piece = broken("F", femur(), :left, 1000)
  expect clashes(whole("H", humerus(), :left, 699), piece) == [:too_short]
  expect clashes(whole("H", humerus(), :left, 20_000), piece) == []
  expect clashes(broken("H", humerus(), :left, each(1, 20_000)), piece) == []
}

test "layers and known maturities have to match" {
  thigh = whole("F", femur(), :left)
  expect clashes(whole("G", femur(), :right, maturity: :unknown), thigh) == []
  expect clashes(whole("G", femur(), :right, maturity: :subadult, layer: 2), thigh)
    == [:other_layer, :other_maturity]
}

test "fragments could be one bone unless something tells them apart" {
  piece = broken("A", femur(), :left)
  expect could_be_one_bone(piece, broken("B", femur(), each(:left, :unknown), 5))
  expect could_be_one_bone(piece, broken("B", femur(), :left, maturity: :unknown))
  for other in [
    whole("B", femur(), :left),
    broken("B", femur(), :right),
    broken("B", humerus(), :left),
    broken("B", femur(), :left, maturity: :juvenile),
    broken("B", femur(), :left, layer: 2),
  ] {
    expect not could_be_one_bone(piece, other) and not could_be_one_bone(other, piece)
  }
}
