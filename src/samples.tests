// Bones for the tests of the rules.
import ./bones { Bone, BoneType, Maturity, Side }
import ./compatibility { Proportion, Proportions }

pub fn femur() -> BoneType { BoneType { id: 1, name: "femur", is_paired: true, count: 1 } }

pub fn humerus() -> BoneType {
  BoneType { id: 2, name: "humerus", is_paired: true, count: 1 }
}

pub fn cervical() -> BoneType {
  BoneType { id: 3, name: "cervical", is_paired: false, count: 2 }
}

pub fn rib() -> BoneType { BoneType { id: 4, name: "rib", is_paired: true, count: 2 } }

// A humerus is 0.7 to 0.9 of a femur, and the two femora are within a tenth of each other.
pub fn proportions() -> Proportions {
  Map.of_pairs([
    ((humerus().id, femur().id), Proportion { min: 0.7, max: 0.9 }),
    ((femur().id, femur().id), Proportion { min: 0.9, max: 1.1 }),
  ])
}

pub fn whole(
  label: Str,
  kind: BoneType,
  side: Side,
  length_mm: Int = 1000,
  maturity: Maturity = :adult,
  layer: Int = 1,
) -> Bone {
  Bone { label, kind, side, length_mm, is_broken: false, maturity, layer }
}

pub fn broken(
  label: Str,
  kind: BoneType,
  side: Side,
  length_mm: Int = 1000,
  maturity: Maturity = :adult,
  layer: Int = 1,
) -> Bone {
  Bone { label, kind, side, length_mm, is_broken: true, maturity, layer }
}
