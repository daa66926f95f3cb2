// The lengths at which a bone of some type would suit a skeleton.
import ./bones { Bone, max_length_mm }
import ./compatibility { Clash, Proportions, has_clash, longest_beside, shortest_beside }
import ./skeleton { Element, Skeleton }

// A whole bone is too short below `least`, and any bone is too long above `greatest`. If no whole
// bone would do, `least` is the larger.
pub data Lengths { least: Int, greatest: Int }

pub fn Lengths.of(skeleton: Skeleton, type_id: Int) -> Lengths {
  claim are_exact(result, skeleton, type_id)
  claim 1 <= result.least <= 20_001 and 0 <= result.greatest <= 20_000

  var least = 1, greatest = max_length_mm
  for at, element in skeleton.elements {
    invariant every bone: Bone {
      if bone.kind.id == type_id {
        clashes_with(skeleton.proportions, skeleton.elements[..at], :too_long, bone)
            == (bone.length_mm > greatest)
          and clashes_with(skeleton.proportions, skeleton.elements[..at], :too_short, bone)
            == (not bone.is_broken and bone.length_mm < least)
      }
    }

    beside = Lengths.beside(skeleton.proportions, type_id, element.pieces)
    least = max(least, beside.least)
    greatest = min(greatest, beside.greatest)
  }

  Lengths { least: min(least, max_length_mm + 1), greatest }
}

fn Lengths.beside(proportions: Proportions, type_id: Int, pieces: [Bone]) -> Lengths {
  claim 0 <= result.greatest
  claim are_exact_beside(result.least, result.greatest, proportions, type_id, pieces)

  var least = 1, greatest = max_length_mm
  for piece in pieces {
    least = max(least, shortest_beside(proportions, type_id, piece))
    greatest = min(greatest, longest_beside(proportions, type_id, piece))
  }

  Lengths { least, greatest }
}

// ## What's claimed

// A bone of that type clashes in length with one of the skeleton's exactly when they say so.
pub spec fn are_exact(lengths: Lengths, skeleton: Skeleton, type_id: Int) -> Bool {
  every bone: Bone {
    if bone.kind.id == type_id {
      clashes_with(skeleton.proportions, skeleton.elements, :too_long, bone)
          == (bone.length_mm > lengths.greatest)
        and clashes_with(skeleton.proportions, skeleton.elements, :too_short, bone)
          == (not bone.is_broken and bone.length_mm < lengths.least)
    }
  }
}

spec fn clashes_with(
  proportions: Proportions,
  elements: [Element],
  clash: Clash,
  bone: Bone,
) -> Bool {
  any element in elements {
    any piece in element.pieces { has_clash(clash, proportions, bone, piece) }
  }
}

spec fn are_exact_beside(
  least: Int,
  greatest: Int,
  proportions: Proportions,
  type_id: Int,
  pieces: [Bone],
) -> Bool {
  every bone: Bone {
    if bone.kind.id == type_id {
      (any piece in pieces { has_clash(:too_long, proportions, bone, piece) })
          == (bone.length_mm > greatest)
        and (any piece in pieces { has_clash(:too_short, proportions, bone, piece) })
          == (not bone.is_broken and bone.length_mm < least)
    }
  }
}
