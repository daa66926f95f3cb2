// Where a loose bone could go in a skeleton, or else why it can't.
import ./bones { Bone }
import ./compatibility { Clash, Proportions, are_compatible, could_be_one_bone, has_clash }
import ./skeleton { Element, Place, Skeleton }

pub type Cause = clash(Clash) | no_room | not_one_bone

// `others` are the skeleton's bones that stand in the way.
pub data Objection { cause: Cause, others: List<Bone> }

// The plain meaning of a candidate, for claims and tests. The routes call the faster
// `Sieve.is_candidate`, which is proved to agree with this, so keep the two apart.
pub fn is_candidate(skeleton: Skeleton, bone: Bone) -> Bool {
  claim result
    == (skeleton.is_compatible_with(bone) and any place: Place { skeleton.has_place(bone, place) })

  skeleton.is_compatible_with(bone) and not places(skeleton, bone).is_empty()
}

// The places that have room for a bone, whether or not it's compatible.
pub fn places(skeleton: Skeleton, bone: Bone) -> List<Place> {
  claim every place: Place { result.has(place) == skeleton.has_place(bone, place) }

  var found = List<Place>()
  if skeleton.has_place(bone, :empty) { found.push(:empty) }
  for at in skeleton.joinable(bone, skeleton.elements) { found.push(:joining(at)) }
  found
}

// Every reason why a bone isn't a candidate. Room is only one if there's none anywhere.
pub fn exclusions(skeleton: Skeleton, bone: Bone) -> List<Objection> {
  claim result.is_empty() == is_candidate(skeleton, bone)
  claim every objection in result {
    not objection.others.is_empty() and cites_truly(objection, skeleton, bone)
  }

  claim cites_every_clash(result, skeleton, bone)
  claim (any objection in result { objection.cause is :no_room })
    == every place: Place { not skeleton.has_place(bone, place) }

  // Its clashes are the same wherever it goes, and a place with room adds no objection, so the
  // first will do for all. If there's none, asking for an empty place gives `no_room`.
  objections(skeleton, bone, places(skeleton, bone).first() else :empty)
}

// Every reason why a bone can't be put in one place.
pub fn objections(skeleton: Skeleton, bone: Bone, place: Place) -> List<Objection> {
  claim result.is_empty() == (skeleton.has_place(bone, place) and skeleton.is_compatible_with(bone))
  claim every objection in result { cites_truly(objection, skeleton, bone) }
  claim cites_every_clash(result, skeleton, bone)
  claim if skeleton.has_place(bone, place) {
    every objection in result { objection.cause is :clash(_) }
  } else if place is :empty {
    result[0].cause is :no_room and every objection in result { not objection.others.is_empty() }
  }

  clashing = clashes(skeleton.proportions, bone, pieces_of(skeleton.elements))
  if skeleton.has_place(bone, place) { return clashing }
  [objection_to_place(skeleton, bone, place)] + clashing
}

fn clashes(proportions: Proportions, bone: Bone, held: [Bone]) -> List<Objection> {
  claim result.is_empty() == every other in held { are_compatible(proportions, bone, other) }
  claim every objection in result {
    objection.cause is :clash(clash)
      and not objection.others.is_empty()
      and every other in objection.others {
        held.has(other) and has_clash(clash, proportions, bone, other)
      }
  }

  claim every clash: Clash {
    every other in held {
      if has_clash(clash, proportions, bone, other) {
        any objection in result {
          objection.cause == :clash(clash) and objection.others.has(other)
        }
      }
    }
  }

  Clash.all
    .filter(clash => held.any(other => has_clash(clash, proportions, bone, other)))
    .map(clash => Objection {
      cause: :clash(clash),
      others: held.filter(other => has_clash(clash, proportions, bone, other)),
    })
}

fn objection_to_place(skeleton: Skeleton, bone: Bone, place: Place) -> Objection {
  claim result.cause is not :clash(_) and cites_truly(result, skeleton, bone)
  claim if place is :empty and not skeleton.has_place(bone, place) {
    result.cause is :no_room and not result.others.is_empty()
  }

  if place is :joining(at) and skeleton.elements.get(at) is some(element) {
    others = element.pieces.filter(piece => not could_be_one_bone(bone, piece))
    if not others.is_empty() { return Objection { cause: :not_one_bone, others } }
  }

  // If the bone's own side is full, the other side has nothing to do with it.
  of_kind = skeleton.elements.filter(each => each.kind == bone.kind)
  on_side = of_kind.filter(each => each.side == bone.side)
  is_side_full = bone.side is not :unknown and on_side.size >= bone.kind.per_animal(bone.side)
  Objection { cause: :no_room, others: pieces_of(if is_side_full { on_side } else { of_kind }) }
}

fn pieces_of(elements: [Element]) -> List<Bone> {
  claim every element in elements {
    every piece in element.pieces { result.has(piece) }
  }

  claim every piece in result {
    any element in elements { element.pieces.has(piece) }
  }

  elements.flat_map(element => copy element.pieces)
}

// It only cites the skeleton's bones, and is true of each. A clash cites at least one.
spec fn cites_truly(objection: Objection, skeleton: Skeleton, bone: Bone) -> Bool {
  if objection.cause is :clash(_) and objection.others.is_empty() { return false }
  every other in objection.others {
    (any element in skeleton.elements { element.pieces.has(other) }) and match objection.cause {
      :clash(clash) => has_clash(clash, skeleton.proportions, bone, other)
      :no_room => other.kind == bone.kind
      :not_one_bone => not could_be_one_bone(bone, other)
    }
  }
}

spec fn cites_every_clash(given: [Objection], skeleton: Skeleton, bone: Bone) -> Bool {
  every clash: Clash {
    every element in skeleton.elements {
      every other in element.pieces {
        if has_clash(clash, skeleton.proportions, bone, other) {
          any objection in given {
            objection.cause == :clash(clash) and objection.others.has(other)
          }
        }
      }
    }
  }
}
