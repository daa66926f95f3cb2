// Why the census finds the best evidence that there is.
part of census

proof fn first_is_in_or_out(fragments: [Bone], others: [Bone], beside: Int, without: Int) {
  require not fragments.is_empty()
  require every other in fragments[1..] {
    could_be_one_bone(fragments[0], other) or others.has(other)
  }

  require tops_separate_fragments(beside, others), tops_separate_fragments(without, fragments[1..])
  claim tops_separate_fragments(max(beside + 1, without), fragments)

  first = fragments[0]
  prove every rival: List<Bone> {
    if are_separate(rival) and (every bone in rival { has_twin(fragments, bone) }) {
      rival.size <= max(beside + 1, without)
    }
  } by {
    rest = rival.filter(bone => not are_twins(first, bone))
    filter_stays_separate(rival, bone => not are_twins(first, bone))

    // A rival has one twin of `first` at most, and then the rest of it can stand beside `first`.
    prove if any bone in rival { are_twins(first, bone) } {
      every bone in rest {
        not could_be_one_bone(first, bone) and has_twin(others, bone)
      }
    }
  }
}

proof fn filter_stays_separate(bones: [Bone], is_kept: fn(Bone) -> Bool) {
  require are_separate(bones)
  claim are_separate(bones.filter(is_kept))

  if not bones.is_empty() { filter_stays_separate(bones[..bones.size - 1], is_kept) }
}

proof fn wholes_and_fragments_add_up(bones: [Bone], fragments: [Bone], most: Int) {
  require tops_separate_fragments(most, fragments)
  require every bone in bones { not bone.is_broken or has_twin(fragments, bone) }
  claim tops_separate_bones(bones.count(bone => not bone.is_broken) + most, bones)

  prove every rival: List<Bone> {
    if are_separate(rival) and (every bone in rival { bones.has(bone) }) {
      rival.size <= bones.count(bone => not bone.is_broken) + most
    }
  } by {
    pigeonhole(
      rival.filter(bone => not bone.is_broken),
      bone => bone,
      bones.filter(bone => not bone.is_broken),
    )
    prove rival.filter(bone => bone.is_broken).size <= most
  }
}

// Two repeats of one layer can only be apart by their maturities, which must then all be known.
proof fn together_or_apart(
  bones: [Bone],
  together: Int,
  juveniles: Int,
  subadults: Int,
  adults: Int,
) {
  require is_one_layer(bones), tops_every_repeat(together, bones)
  require tops_every_repeat(juveniles, bones.filter(bone => bone.maturity == :juvenile))
  require tops_every_repeat(subadults, bones.filter(bone => bone.maturity == :subadult))
  require tops_every_repeat(adults, bones.filter(bone => bone.maturity == :adult))
  claim tops_every_argument(max(together, juveniles + subadults + adults), bones)

  prove every rivals: List<Repeat> {
    if is_argument(rivals, bones) and rivals.size > 1 {
      total(rivals) <= juveniles + subadults + adults
    }
  } by {
    prove every i in 0..rivals.size {
      every bone in rivals[i].bones { bone.maturity != :unknown }
    } by {
      other = rivals[if i == 0 { 1 } else { 0 }]
      prove not could_be_one_carcass(bone, other.bones[0])
    }

    maturities_add_up(rivals)
    one_rival_has(:juvenile, rivals, bones, juveniles)
    one_rival_has(:subadult, rivals, bones, subadults)
    one_rival_has(:adult, rivals, bones, adults)
  }
}

spec fn share(repeat: Repeat, maturity: Maturity) -> Int {
  repeat.bones
    .count(bone => bone.maturity == maturity)
    .ceil_div(repeat.kind.per_animal(repeat.side))
}

proof fn maturities_add_up(rivals: [Repeat]) {
  require every rival in rivals {
    every bone in rival.bones { bone.maturity != :unknown }
  }

  claim total(rivals)
    <= rivals.sum(rival => share(rival, :juvenile))
      + rivals.sum(rival => share(rival, :subadult))
      + rivals.sum(rival => share(rival, :adult))

  last = rivals.last() else return
  maturities_add_up(rivals[..rivals.size - 1])
  prove last.bones.size
    == last.bones.count(bone => bone.maturity == :juvenile)
      + last.bones.count(bone => bone.maturity == :subadult)
      + last.bones.count(bone => bone.maturity == :adult)
  rounding_up_each(
    last.bones.count(bone => bone.maturity == :juvenile),
    last.bones.count(bone => bone.maturity == :subadult),
    last.bones.count(bone => bone.maturity == :adult),
    last.kind.per_animal(last.side),
  )
  prove last.animals() <= share(last, :juvenile) + share(last, :subadult) + share(last, :adult)
}

proof fn rounding_up_each(a: Int, b: Int, c: Int, unit: Int) {
  require a >= 0, b >= 0, c >= 0, unit > 0
  claim (a + b + c).ceil_div(unit) <= a.ceil_div(unit) + b.ceil_div(unit) + c.ceil_div(unit)
}

proof fn one_rival_has(maturity: Maturity, rivals: [Repeat], bones: [Bone], most: Int) {
  require is_one_layer(bones), is_argument(rivals, bones)
  require tops_every_repeat(most, bones.filter(bone => bone.maturity == maturity))
  claim rivals.sum(rival => share(rival, maturity)) <= most

  last = rivals.last() else return
  rest = rivals[..rivals.size - 1]
  if last.bones.any(bone => bone.maturity == maturity) {
    // The rivals are apart, so no other has a bone of this maturity.
    prove every rival in rest { share(rival, maturity) == 0 }
    filter_stays_separate(last.bones, bone => bone.maturity == maturity)
    part = Repeat { ..last, bones: last.bones.filter(bone => bone.maturity == maturity) }
    prove is_citable(part, bones.filter(bone => bone.maturity == maturity))
  } else {
    one_rival_has(maturity, rest, bones, most)
  }
}

proof fn layers_add_up(layer: Layer, others: [Bone], in_others: Int, bones: [Bone], in_layer: Int) {
  require tops_every_argument(in_others, others), every bone in others { bone.layer != layer }
  require tops_every_argument(in_layer, bones), every bone in bones { bone.layer == layer }
  claim tops_every_argument(in_others + in_layer, others + bones)

  prove every rivals: List<Repeat> {
    if is_argument(rivals, others + bones) { total(rivals) <= in_others + in_layer }
  } by {
    filter_stays_an_argument(rivals, others + bones, rival => is_from(layer, rival))
    filter_stays_an_argument(rivals, others + bones, rival => not is_from(layer, rival))
    prove is_argument(rivals.filter(rival => is_from(layer, rival)), bones)
    prove is_argument(rivals.filter(rival => not is_from(layer, rival)), others)
    filter_sum(rivals, rival => is_from(layer, rival), repeat => repeat.animals())
  }
}

spec fn is_from(layer: Layer, repeat: Repeat) -> Bool {
  any bone in repeat.bones { bone.layer == layer }
}

proof fn filter_stays_an_argument(rivals: [Repeat], bones: [Bone], is_kept: fn(Repeat) -> Bool) {
  require is_argument(rivals, bones)
  claim is_argument(rivals.filter(is_kept), bones)

  if not rivals.is_empty() {
    filter_stays_an_argument(rivals[..rivals.size - 1], bones, is_kept)
  }
}
