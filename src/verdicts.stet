// Where a loose bone could go in a skeleton, or else why it can't.
import ./bones { Bone }
import ./compatibility { Clash, Proportions, are_compatible, could_be_one_bone, has_clash }
import ./skeleton { Element, Place, Skeleton }

pub type Cause = clash(Clash) | no_room | not_one_bone

// `others` are the skeleton's bones that stand in the way.
pub data Objection { cause: Cause, others: List<Bone> }

pub fn is_candidate(skeleton: Skeleton, bone: Bone) -> Bool {
  claim result
    == (skeleton.is_compatible_with(bone) and any place: Place { skeleton.has_place(bone, place) })

  skeleton.is_compatible_with(bone) and not places(skeleton, bone).is_empty()
}

// The places that have room for a bone, whether or not it's compatible.
pub fn places(skeleton: Skeleton, bone: Bone) -> List<Place> {
  claim every place: Place { result.has(place) == skeleton.has_place(bone, place) }

  var found = List<Place>()
  if skeleton.has_place(bone, :empty) { found.push(:empty) }
  for at in 0..skeleton.elements.size {
    if skeleton.has_place(bone, :joining(at)) { found.push(:joining(at)) }
  }

  found
}

// Every reason why a bone isn't a candidate. Room is only one if there's none anywhere.
pub fn exclusions(skeleton: Skeleton, bone: Bone) -> List<Objection> {
  claim result.is_empty() == is_candidate(skeleton, bone)
  claim every objection in result { cites_truly(objection, skeleton, bone) }

  objections(skeleton, bone, places(skeleton, bone).first() else :empty)
}

// Every reason why a bone can't be put in one place.
pub fn objections(skeleton: Skeleton, bone: Bone, place: Place) -> List<Objection> {
  claim result.is_empty() == (skeleton.has_place(bone, place) and skeleton.is_compatible_with(bone))
  claim every objection in result { cites_truly(objection, skeleton, bone) }

  clashing = clashes(skeleton.proportions, bone, pieces_of(skeleton.elements))
  if skeleton.has_place(bone, place) { return clashing }
  [objection_to_place(skeleton, bone, place)] + clashing
}

fn clashes(proportions: Proportions, bone: Bone, held: [Bone]) -> List<Objection> {
  claim result.is_empty() == every other in held { are_compatible(proportions, bone, other) }
  claim every objection in result {
    objection.cause is :clash(clash)
      and not objection.others.is_empty()
      and every other in objection.others {
        held.has(other) and has_clash(clash, proportions, bone, other)
      }
  }

  Clash.all
    .filter(clash => held.any(other => has_clash(clash, proportions, bone, other)))
    .map(clash => Objection {
      cause: :clash(clash),
      others: held.filter(other => has_clash(clash, proportions, bone, other)),
    })
}

fn objection_to_place(skeleton: Skeleton, bone: Bone, place: Place) -> Objection {
  if place is :joining(at) and skeleton.elements.get(at) is some(element) {
    others = element.pieces.filter(piece => not could_be_one_bone(bone, piece))
    if not others.is_empty() { return Objection { cause: :not_one_bone, others } }
  }

  // If the bone's own side is full, the other side has nothing to do with it.
  of_kind = skeleton.elements.filter(each => each.kind == bone.kind)
  on_side = of_kind.filter(each => each.side == bone.side)
  is_side_full = bone.side is not :unknown and on_side.size >= bone.kind.per_animal(bone.side)
  Objection { cause: :no_room, others: pieces_of(if is_side_full { on_side } else { of_kind }) }
}

fn pieces_of(elements: [Element]) -> List<Bone> {
  claim every element in elements {
    every piece in element.pieces { result.has(piece) }
  }

  claim every piece in result {
    any element in elements { element.pieces.has(piece) }
  }

  elements.flat_map(element => copy element.pieces)
}

// A clash cites some of the skeleton's bones, and is true of each.
spec fn cites_truly(objection: Objection, skeleton: Skeleton, bone: Bone) -> Bool {
  :clash(clash) = objection.cause else return true
  not objection.others.is_empty() and every other in objection.others {
    has_clash(clash, skeleton.proportions, bone, other)
      and any element in skeleton.elements { element.pieces.has(other) }
  }
}
