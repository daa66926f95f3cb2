// The lengths at which a bone of some type would suit a skeleton.
import ./bones { Bone, max_length_mm }
import ./compatibility { Clash, has_clash, longest_beside, shortest_beside }
import ./skeleton { Skeleton }

// A whole bone is too short below `least`, and any bone is too long above `greatest`. If no whole
// bone would do, `least` is the larger.
pub data Lengths { least: Int, greatest: Int }

pub fn Lengths.of(skeleton: Skeleton, type_id: Int) -> Lengths {
  claim are_exact(result, skeleton, type_id)
  claim 1 <= result.least <= 20_001 and 0 <= result.greatest <= 20_000

  var least = 1, greatest = max_length_mm
  for element in skeleton.elements {
    for piece in element.pieces {
      least = max(least, shortest_beside(skeleton.proportions, type_id, piece))
      greatest = min(greatest, longest_beside(skeleton.proportions, type_id, piece))
    }
  }

  Lengths { least: min(least, max_length_mm + 1), greatest }
}

// A bone of that type clashes in length with one of the skeleton's exactly when they say so.
pub spec fn are_exact(lengths: Lengths, skeleton: Skeleton, type_id: Int) -> Bool {
  every bone: Bone {
    if bone.kind.id == type_id {
      clashes_with(skeleton, :too_long, bone) == (bone.length_mm > lengths.greatest)
        and clashes_with(skeleton, :too_short, bone)
          == (not bone.is_broken and bone.length_mm < lengths.least)
    }
  }
}

spec fn clashes_with(skeleton: Skeleton, clash: Clash, bone: Bone) -> Bool {
  any element in skeleton.elements {
    any piece in element.pieces { has_clash(clash, skeleton.proportions, bone, piece) }
  }
}
