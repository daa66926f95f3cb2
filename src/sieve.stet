// Tells a skeleton's candidates from its exclusions, for many bones at once. It works out the
// lengths for each type first, so no proportion is looked up for each pair of bones.
import ./bones { Bone }
import ./compatibility { could_be_one_carcass }
import ./lengths { Lengths, are_exact }
import ./skeleton { Skeleton }
import ./verdicts

pub type Sieve { pub readonly skeleton: Skeleton, by_type: Map<Int, Lengths> }
  claim every type_id, lengths in @by_type { are_exact(lengths, @skeleton, type_id) }

// It can be asked about any of these bones.
pub fn Sieve.new(take skeleton: Skeleton, bones: [Bone]) -> Sieve {
  claim identical(result.skeleton, skeleton)

  var by_type = Map<Int, Lengths>()
  for bone in bones {
    type_id = bone.kind.id
    if not by_type.has(type_id) { by_type[type_id] = Lengths.of(skeleton, type_id) }
  }

  Sieve { skeleton, by_type }
}

pub fn Sieve.is_candidate(self, bone: Bone) -> Bool {
  claim result == verdicts.is_candidate(@skeleton, bone)

  lengths = @by_type.get(bone.kind.id) else panic("the sieve was made for this bone")
  bone.length_mm <= lengths.greatest
    and (bone.is_broken or bone.length_mm >= lengths.least)
    and @skeleton.elements.all(each => each.pieces.all(piece => could_be_one_carcass(bone, piece)))
    and not verdicts.places(@skeleton, bone).is_empty()
}
