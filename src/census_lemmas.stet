// Why the census finds the best evidence that there is.
part of census

proof fn first_is_in_or_out(fragments: [Bone], others: [Bone], beside: Int, without: Int) {
  require not fragments.is_empty()
  require every other in fragments[1..] {
    could_be_one_bone(fragments[0], other) or others.has(other)
  }

  require tops_separate_fragments(beside, others), tops_separate_fragments(without, fragments[1..])
  claim tops_separate_fragments(max(beside + 1, without), fragments)

  first = fragments[0]
  prove every rival: List<Bone> {
    if are_separate(rival) and (every bone in rival { has_twin(fragments, bone) }) {
      rival.size <= max(beside + 1, without)
    }
  } by {
    rest = rival.filter(bone => not are_twins(first, bone))
    filter_stays_separate(rival, bone => not are_twins(first, bone))
    one_twin_at_most(rival, first)
    prove every bone in rest { has_twin(fragments[1..], bone) }
    prove if any bone in rival { are_twins(first, bone) } {
      every bone in rest {
        not could_be_one_bone(first, bone) and has_twin(others, bone)
      }
    }
  }
}

proof fn one_twin_at_most(bones: [Bone], first: Bone) {
  require are_separate(bones)
  claim bones.count(bone => not are_twins(first, bone)) >= bones.size - 1

  if not bones.is_empty() { one_twin_at_most(bones[..bones.size - 1], first) }
}

proof fn filter_stays_separate(bones: [Bone], is_kept: fn(Bone) -> Bool) {
  require are_separate(bones)
  claim are_separate(bones.filter(is_kept))

  if not bones.is_empty() { filter_stays_separate(bones[..bones.size - 1], is_kept) }
}

proof fn wholes_and_fragments_add_up(bones: [Bone], fragments: [Bone], most: Int) {
  require tops_separate_fragments(most, fragments)
  require every bone in bones { not bone.is_broken or has_twin(fragments, bone) }
  claim tops_separate_bones(bones.count(bone => not bone.is_broken) + most, bones)

  prove every rival: List<Bone> {
    if are_separate(rival) and (every bone in rival { bones.has(bone) }) {
      rival.size <= bones.count(bone => not bone.is_broken) + most
    }
  } by {
    filter_stays_separate(rival, bone => bone.is_broken)
    filter_stays_separate(rival, bone => not bone.is_broken)
    pigeonhole(
      rival.filter(bone => not bone.is_broken),
      bone => bone,
      bones.filter(bone => not bone.is_broken),
    )
    prove rival.filter(bone => bone.is_broken).size <= most
  }
}
