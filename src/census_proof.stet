// The minimum's two bounds, in terms of the quarry alone. That it's never too high is a counting
// argument: a skeleton holds only so many of a repeat's bones, and none holds bones of two repeats.
import ./bones { Bone, BoneType, Layer, Side }
import ./census { Repeat, are_separate, has_no_duplicates, is_evidence, is_repeat }
import ./skeleton { Element, Skeleton }

// However all of the bones are shared out among skeletons, under any proportions and with any
// fragments joined, it takes at least the minimum.
pub proof fn no_smaller_herd(quarry: [Bone], herd: [Skeleton]) {
  require quarry.all_distinct(bone => bone.label), every bone in quarry { is_in_herd(bone, herd) }
  claim census.minimum(census.evidence(quarry)) <= herd.size

  animals_add_up(census.evidence(quarry), quarry, herd)
}

// That many animals have room for all of a layer's whole bones of a type, whether they're counted
// on one side or on all together.
pub proof fn whole_bones_are_counted(quarry: [Bone], layer: Layer, kind: BoneType, side: Side?) {
  require quarry.all_distinct(bone => bone.label)
  require side is not some(known) or kind.known_sides().has(known)
  claim quarry.count(bone => is_whole(bone, layer, kind, side))
    <= census.minimum(census.evidence(quarry)) * kind.per_animal(side)

  repeat = Repeat { kind, side, bones: quarry.filter(bone => is_whole(bone, layer, kind, side)) }
  rivals = if repeat.bones.is_empty() { [] } else { [repeat] }
  prove census.is_argument(rivals, quarry)
}

// Even one fragment, of no known side or maturity, is from an animal.
pub proof fn any_bone_is_counted(quarry: [Bone]) {
  claim if not quarry.is_empty() { census.minimum(census.evidence(quarry)) >= 1 }

  bone = quarry.first() else return
  rivals = [Repeat { kind: bone.kind, side: none, bones: [bone] }]
  prove census.is_argument(rivals, quarry) and census.total(rivals) == 1
}

spec fn is_whole(bone: Bone, layer: Layer, kind: BoneType, side: Side?) -> Bool {
  not bone.is_broken
    and bone.layer == layer
    and bone.kind == kind
    and (side is none or side == some(bone.side))
}

spec fn is_in(bone: Bone, elements: [Element]) -> Bool {
  any element in elements { element.pieces.has(bone) }
}

spec fn is_in_herd(bone: Bone, herd: [Skeleton]) -> Bool {
  any animal in herd { is_in(bone, animal.elements) }
}

spec fn draws_on(animal: Skeleton, repeat: Repeat) -> Bool {
  any bone in repeat.bones { is_in(bone, animal.elements) }
}

spec fn draws_on_any(animal: Skeleton, repeats: [Repeat]) -> Bool {
  any repeat in repeats { draws_on(animal, repeat) }
}

proof fn animals_add_up(repeats: [Repeat], quarry: [Bone], herd: [Skeleton]) {
  require is_evidence(repeats, quarry), every bone in quarry { is_in_herd(bone, herd) }
  claim repeats.sum(repeat => repeat.animals())
    <= herd.count(animal => draws_on_any(animal, repeats))

  last = repeats.last() else return
  rest = repeats[..repeats.size - 1]
  animals_add_up(rest, quarry, herd)
  herd_holds_few(last, quarry, herd)
  prove last.bones.count(bone => is_in_herd(bone, herd)) == last.bones.size
  prove last.animals() <= herd.count(animal => draws_on(animal, last))
  prove every animal in herd { not (draws_on_any(animal, rest) and draws_on(animal, last)) }
  count_of_either(
    herd,
    animal => draws_on_any(animal, rest),
    animal => draws_on(animal, last),
    animal => draws_on_any(animal, repeats),
  )
}

proof fn herd_holds_few(repeat: Repeat, quarry: [Bone], herd: [Skeleton]) {
  require is_repeat(repeat, quarry)
  claim repeat.bones.count(bone => is_in_herd(bone, herd))
    <= repeat.kind.per_animal(repeat.side) * herd.count(animal => draws_on(animal, repeat))

  last = herd.last() else return
  rest = herd[..herd.size - 1]
  herd_holds_few(repeat, quarry, rest)
  elements_hold_one_each(repeat, quarry, last.elements)

  // This is where a skeleton's limit on each bone comes in.
  prove repeat.bones.count(bone => is_in(bone, last.elements))
    <= repeat.kind.per_animal(repeat.side)
  count_of_either(
    repeat.bones,
    bone => is_in_herd(bone, rest),
    bone => is_in(bone, last.elements),
    bone => is_in_herd(bone, herd),
  )
}

proof fn elements_hold_one_each(repeat: Repeat, quarry: [Bone], elements: [Element]) {
  require is_repeat(repeat, quarry)
  claim repeat.bones.count(bone => is_in(bone, elements)) <= match repeat.side {
    none => elements.count(each => each.kind == repeat.kind)
    some(side) => elements.count(each => each.kind == repeat.kind and each.side == side)
  }

  last = elements.last() else return
  rest = elements[..elements.size - 1]
  elements_hold_one_each(repeat, quarry, rest)
  element_holds_one(repeat.bones, last)
  count_of_either(
    repeat.bones,
    bone => is_in(bone, rest),
    bone => last.pieces.has(bone),
    bone => is_in(bone, elements),
  )
}

proof fn element_holds_one(bones: [Bone], element: Element) {
  require are_separate(bones)
  claim bones.count(bone => element.pieces.has(bone)) <= 1

  if not bones.is_empty() { element_holds_one(bones[..bones.size - 1], element) }
}

proof fn count_of_either<T: Exact>(
  items: [T],
  f: fn(T) -> Bool,
  g: fn(T) -> Bool,
  either: fn(T) -> Bool,
) {
  require every item in items { either(item) == (f(item) or g(item)) }
  claim items.count(either)
    == items.count(f) + items.count(g) - items.count(item => f(item) and g(item))

  if not items.is_empty() { count_of_either(items[..items.size - 1], f, g, either) }
}
