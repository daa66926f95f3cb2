import ./samples { Find }

test "a sieve passes just the bones that the skeleton would take" (finds: List<Find>) {
  bones = samples.bones_of(finds.first_items(30))
  var built = Skeleton(samples.proportions())
  for bone in bones {
    is_passed = Sieve(copy built, bones).is_candidate(bone)
    expect built.add(bone, verdicts.places(built, bone).last() else :empty) == is_passed
  }
}
