// The minimum number of animals. It rests on repeated bones, layers and maturities, and never on
// proportions, which are only plausible.
part census_lemmas

import ./bones { Bone, BoneType, Layer, Maturity, Side }
import ./compatibility { could_be_one_bone, could_be_one_carcass }

// Bones of one type, no two of which could be one bone. They're all from `side`, if that's given.
pub data Repeat { kind: BoneType, side: Side?, bones: List<Bone> }

// It takes this many animals to have that many bones.
pub fn Repeat.animals(self) -> Int {
  claim (result - 1) * @kind.per_animal(@side) < @bones.size <= result * @kind.per_animal(@side)

  @bones.size.ceil_div(@kind.per_animal(@side))
}

// No animal has bones in two of the repeats, so their numbers add up.
pub fn minimum(evidence: [Repeat]) -> Int {
  claim result == total(evidence)

  evidence.sum(repeat => repeat.animals())
}

// Returns the repeats that prove the most animals.
pub fn evidence(bones: [Bone]) -> List<Repeat> {
  claim if has_no_duplicates(bones) { is_argument(result, bones) }

  // No other repeats of these bones prove more.
  claim tops_every_argument(total(result), bones)

  var found = List<Repeat>()
  spec var done = List<Bone>()
  layers = bones.group_by(bone => bone.layer)
  for layer, in_layer in layers {
    // What's been found is from earlier layers, so it shares no animal with this one.
    invariant if has_no_duplicates(bones) {
      every repeat in found {
        every bone in repeat.bones { not _rest.has(bone.layer) }
      }
    }

    invariant every bone in done { not _rest.has(bone.layer) }
    invariant every bone in bones { _rest.has(bone.layer) or done.has(bone) }
    invariant tops_every_argument(total(found), done)

    prove if has_no_duplicates(bones) { has_no_duplicates(in_layer) }
    best = evidence_in_layer(in_layer)
    proof layers_add_up(layer, done, total(found), in_layer, total(best))
    spec done += in_layer
    found += best
  }

  found
}

// Counting each maturity apart leaves out the bones whose maturity is unknown, so it isn't always
// the better way.
fn evidence_in_layer(bones: [Bone]) -> List<Repeat> {
  proved require is_one_layer(bones)
  claim if has_no_duplicates(bones) { is_argument(result, bones) }
  claim tops_every_argument(total(result), bones)

  together = best_repeat(bones)
  juveniles = of_maturity(bones, :juvenile)
  subadults = of_maturity(bones, :subadult)
  adults = of_maturity(bones, :adult)
  proof together_or_apart(bones, total(together), total(juveniles), total(subadults), total(adults))
  apart = juveniles + subadults + adults
  if minimum(apart) > minimum(together) { apart } else { together }
}

fn of_maturity(bones: [Bone], maturity: Maturity) -> List<Repeat> {
  proved require is_one_layer(bones)
  claim result.size <= 1
  claim if has_no_duplicates(bones) {
    every repeat in result {
      is_citable(repeat, bones) and every bone in repeat.bones { bone.maturity == maturity }
    }
  }

  claim tops_every_repeat(total(result), bones.filter(bone => bone.maturity == maturity))

  best_repeat(bones.filter(bone => bone.maturity == maturity))
}

// Returns the one repeat that proves the most animals, unless there are no bones.
fn best_repeat(bones: [Bone]) -> List<Repeat> {
  proved require is_one_layer(bones)
  claim result.size <= 1
  claim if has_no_duplicates(bones) {
    every repeat in result { is_citable(repeat, bones) }
  }

  claim tops_every_repeat(total(result), bones)

  var best = List<Repeat>()
  kinds = bones.group_by(bone => copy bone.kind)
  for kind, of_kind in kinds {
    invariant every rival: Repeat {
      if is_citable(rival, bones) and not _rest.has(rival.kind) { rival.animals() <= total(best) }
    }

    prove if has_no_duplicates(bones) { has_no_duplicates(of_kind) }
    spec before = total(best)
    sides = kind.known_sides()
    for at, side in sides {
      invariant if has_no_duplicates(bones) {
        every repeat in best { is_citable(repeat, bones) }
      }

      invariant total(best) >= before
      invariant every rival: Repeat {
        if is_citable(rival, bones)
            and rival.kind == kind
            and rival.side is some(its)
            and sides[..at].has(its) {
          rival.animals() <= total(best)
        }
      }

      on_side = of_kind.filter(bone => bone.side == side)
      repeat = Repeat { kind, side, bones: separate_bones(on_side) }
      prove if has_no_duplicates(bones) { repeat.bones.is_empty() or is_citable(repeat, bones) }
      keep_better(edit best, repeat)
    }

    // Bones of unknown side only count when both sides are taken together.
    keep_better(edit best, Repeat { kind, side: none, bones: separate_bones(of_kind) })
  }

  best
}

fn keep_better(edit best: List<Repeat>, take repeat: Repeat) {
  claim best == old best or (best == [old repeat] and not (old repeat).bones.is_empty())
  claim total(best) == max(total(old best), (old repeat).animals())

  if repeat.animals() > minimum(best) { best = [repeat] }
}

// Returns as many as it can of these bones of one type and layer, with no two that could be one.
fn separate_bones(bones: [Bone]) -> List<Bone> {
  proved require is_one_layer(bones), every bone in bones { bone.kind == bones[0].kind }
  claim every bone in result { bones.has(bone) }
  claim if has_no_duplicates(bones) { are_separate(result) }
  claim tops_separate_bones(result.size, bones)

  // Fragments with the same side and maturity could be one bone, so one stands for them all.
  var fragments = List<Bone>()
  for bone in bones {
    invariant every fragment in fragments { fragment.is_broken and bones.has(fragment) }

    if bone.is_broken
        and not fragments.any(
          other => other.side == bone.side and other.maturity == bone.maturity
        ) {
      fragments.push(bone)
    }
  }

  chosen = separate_fragments(fragments)
  proof wholes_and_fragments_add_up(bones, fragments, chosen.size)
  bones.filter(bone => not bone.is_broken) + chosen
}

// This tries each fragment in and out, which is quick because there are at most twelve.
// allow(deep-input): there are at most twelve.
fn separate_fragments(fragments: [Bone]) -> List<Bone> {
  proved require every bone in fragments { bone.is_broken }
  claim terminates
  decreases fragments.size
  claim every bone in result { fragments.has(bone) }
  claim are_separate(result)
  claim tops_separate_fragments(result.size, fragments)

  first = fragments.first() else return []
  rest = fragments[1..]
  others = rest.filter(other => not could_be_one_bone(first, other))
  with_first = [first] + separate_fragments(others)
  without = separate_fragments(rest)
  proof first_is_in_or_out(fragments, others, with_first.size - 1, without.size)
  if with_first.size >= without.size { with_first } else { without }
}

// ## What counts as evidence

pub spec fn has_no_duplicates(bones: [Bone]) -> Bool { bones.all_distinct(bone => bone) }

pub spec fn are_separate(bones: [Bone]) -> Bool {
  every i in 0..bones.size {
    every j in 0..i {
      bones[i] != bones[j] and not could_be_one_bone(bones[i], bones[j])
    }
  }
}

pub spec fn is_repeat(repeat: Repeat, quarry: [Bone]) -> Bool {
  repeat.side is not some(:unknown) and are_separate(repeat.bones) and every bone in repeat.bones {
    quarry.has(bone)
      and bone.kind == repeat.kind
      and (repeat.side is none or repeat.side == some(bone.side))
  }
}

pub spec fn are_apart(first: Repeat, second: Repeat) -> Bool {
  every a in first.bones {
    every b in second.bones { not could_be_one_carcass(a, b) }
  }
}

pub spec fn is_evidence(repeats: [Repeat], quarry: [Bone]) -> Bool {
  (every repeat in repeats { is_repeat(repeat, quarry) }) and every i in 0..repeats.size {
    every j in 0..i { are_apart(repeats[i], repeats[j]) }
  }
}

// ## What counts as the most
// Each `tops_…` says that no other choice from these bones beats `most`.

spec fn is_one_layer(bones: [Bone]) -> Bool {
  every bone in bones { bone.layer == bones[0].layer }
}

pub spec fn total(repeats: [Repeat]) -> Int { repeats.sum(repeat => repeat.animals()) }

// A repeat that anyone could point to. It's from one layer, and from a side that its type has.
pub spec fn is_citable(repeat: Repeat, quarry: [Bone]) -> Bool {
  is_repeat(repeat, quarry)
    and not repeat.bones.is_empty()
    and is_one_layer(repeat.bones)
    and (repeat.side is not some(side) or repeat.kind.can_be_on(side))
}

// Repeats that anyone could add up, since no animal has bones in two of them.
pub spec fn is_argument(repeats: [Repeat], quarry: [Bone]) -> Bool {
  is_evidence(repeats, quarry) and every repeat in repeats { is_citable(repeat, quarry) }
}

spec fn tops_every_argument(most: Int, bones: [Bone]) -> Bool {
  every rivals: List<Repeat> {
    if is_argument(rivals, bones) { total(rivals) <= most }
  }
}

spec fn tops_every_repeat(most: Int, bones: [Bone]) -> Bool {
  most >= 0 and every rival: Repeat {
    if is_citable(rival, bones) { rival.animals() <= most }
  }
}

spec fn tops_separate_bones(most: Int, bones: [Bone]) -> Bool {
  every rival: List<Bone> {
    if are_separate(rival) and (every bone in rival { bones.has(bone) }) { rival.size <= most }
  }
}

spec fn tops_separate_fragments(most: Int, fragments: [Bone]) -> Bool {
  every rival: List<Bone> {
    if are_separate(rival) and (every bone in rival { has_twin(fragments, bone) }) {
      rival.size <= most
    }
  }
}

spec fn has_twin(fragments: [Bone], bone: Bone) -> Bool {
  any twin in fragments { are_twins(twin, bone) }
}

spec fn are_twins(a: Bone, b: Bone) -> Bool {
  a.is_broken
    and b.is_broken
    and a.kind == b.kind
    and a.layer == b.layer
    and a.side == b.side
    and a.maturity == b.maturity
}
