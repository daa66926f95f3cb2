// The minimum number of animals. It rests on repeated bones, layers and maturities, and never on
// proportions, which are only plausible.
import ./bones { Bone, BoneType, Maturity, Side }
import ./compatibility { could_be_one_bone, could_be_one_carcass }

// Bones of one type, no two of which could be one bone. They're all from `side`, if that's given.
pub data Repeat { kind: BoneType, side: Side?, bones: List<Bone> }

// It takes this many animals to have that many bones.
pub fn Repeat.animals(self) -> Int { @bones.size.ceil_div(@kind.per_animal(@side)) }

// No animal has bones in two of the repeats, so their numbers add up.
pub fn minimum(evidence: [Repeat]) -> Int { evidence.sum(repeat => repeat.animals()) }

// Returns the repeats that prove the most animals.
pub fn evidence(bones: [Bone]) -> List<Repeat> {
  claim if has_no_duplicates(bones) { is_evidence(result, bones) }

  var found = List<Repeat>()
  layers = bones.group_by(bone => bone.layer)
  for _, in_layer in layers {
    // What's been found is from earlier layers, so it shares no animal with this one.
    invariant if has_no_duplicates(bones) {
      every repeat in found {
        every bone in repeat.bones { not _rest.has(bone.layer) }
      }
    }

    prove if has_no_duplicates(bones) { has_no_duplicates(in_layer) }
    found += evidence_in_layer(in_layer)
  }

  found
}

// Counting each maturity apart leaves out the bones whose maturity is unknown, so it isn't always
// the better way.
fn evidence_in_layer(bones: [Bone]) -> List<Repeat> {
  claim if has_no_duplicates(bones) { is_evidence(result, bones) }

  together = best_repeat(bones)
  apart = of_maturity(bones, :juvenile) + of_maturity(bones, :subadult) + of_maturity(bones, :adult)
  if minimum(apart) > minimum(together) { apart } else { together }
}

fn of_maturity(bones: [Bone], maturity: Maturity) -> List<Repeat> {
  claim result.size <= 1
  claim if has_no_duplicates(bones) {
    every repeat in result {
      is_repeat(repeat, bones) and every bone in repeat.bones { bone.maturity == maturity }
    }
  }

  best_repeat(bones.filter(bone => bone.maturity == maturity))
}

// Returns the one repeat that proves the most animals, unless there are no bones.
fn best_repeat(bones: [Bone]) -> List<Repeat> {
  claim result.size <= 1
  claim if has_no_duplicates(bones) {
    every repeat in result { is_repeat(repeat, bones) }
  }

  var best = List<Repeat>()
  for kind, of_kind in bones.group_by(bone => copy bone.kind) {
    prove if has_no_duplicates(bones) { has_no_duplicates(of_kind) }
    for side in kind.known_sides() {
      invariant if has_no_duplicates(bones) {
        every repeat in best { is_repeat(repeat, bones) }
      }

      on_side = of_kind.filter(bone => bone.side == side)
      keep_better(edit best, Repeat { kind, side, bones: separate_bones(on_side) })
    }

    // Bones of unknown side only count when both sides are taken together.
    keep_better(edit best, Repeat { kind, side: none, bones: separate_bones(of_kind) })
  }

  best
}

fn keep_better(edit best: List<Repeat>, take repeat: Repeat) {
  if repeat.animals() > minimum(best) { best = [repeat] }
}

// Returns as many as it can of these bones of one type and layer, with no two that could be one.
fn separate_bones(bones: [Bone]) -> List<Bone> {
  claim every bone in result { bones.has(bone) }
  claim if has_no_duplicates(bones) { are_separate(result) }

  // Fragments with the same side and maturity could be one bone, so one stands for them all.
  var fragments = List<Bone>()
  for bone in bones {
    if bone.is_broken
        and not fragments.any(
          other => other.side == bone.side and other.maturity == bone.maturity
        ) {
      fragments.push(bone)
    }
  }

  bones.filter(bone => not bone.is_broken) + separate_fragments(fragments)
}

// This tries each fragment in and out, which is quick because there are at most twelve.
// allow(deep-input): there are at most twelve.
fn separate_fragments(fragments: [Bone]) -> List<Bone> {
  proved require every bone in fragments { bone.is_broken }
  claim terminates
  decreases fragments.size
  claim every bone in result { fragments.has(bone) }
  claim are_separate(result)

  first = fragments.first() else return []
  rest = fragments[1..]
  with_first =
    [first] + separate_fragments(rest.filter(other => not could_be_one_bone(first, other)))
  without = separate_fragments(rest)
  if with_first.size >= without.size { with_first } else { without }
}

// ## What counts as evidence

pub spec fn has_no_duplicates(bones: [Bone]) -> Bool { bones.all_distinct(bone => bone) }

pub spec fn are_separate(bones: [Bone]) -> Bool {
  every i in 0..bones.size {
    every j in 0..i {
      bones[i] != bones[j] and not could_be_one_bone(bones[i], bones[j])
    }
  }
}

pub spec fn is_repeat(repeat: Repeat, quarry: [Bone]) -> Bool {
  repeat.side is not some(:unknown) and are_separate(repeat.bones) and every bone in repeat.bones {
    quarry.has(bone)
      and bone.kind == repeat.kind
      and (repeat.side is none or repeat.side == some(bone.side))
  }
}

pub spec fn are_apart(first: Repeat, second: Repeat) -> Bool {
  every a in first.bones {
    every b in second.bones { not could_be_one_carcass(a, b) }
  }
}

pub spec fn is_evidence(repeats: [Repeat], quarry: [Bone]) -> Bool {
  (every repeat in repeats { is_repeat(repeat, quarry) }) and every i in 0..repeats.size {
    every j in 0..i { are_apart(repeats[i], repeats[j]) }
  }
}
