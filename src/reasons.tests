import ./samples { femur, whole }

// Returns the message that rules `bone` out beside `other`, if there is one.
fn message_for(proportions: Proportions, bone: Bone, other: Bone) -> Text? {
  var built = Skeleton(proportions)
  expect built.add(other, :empty)
  explain(proportions, bone, verdicts.exclusions(built, bone)).first()?.message
}

// 905 over 1000 is in range, but 1000 over 905 isn't.
test "a type's proportion to itself is said to hold both ways round" {
  (short, long) = (whole("F2", femur(), :right, 905), whole("F1", femur(), :left, 1000))
  expect message_for(samples.proportions(), short, long)
    == "At 905 mm, it's too short for F1, at 1000 mm. "
      + "The length of femur over femur, taken both ways round, has to be 0.9 to 1.1."
}
