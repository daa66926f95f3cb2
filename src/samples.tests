// Bones for the tests of the rules.
import ./bones { Bone, BoneType, Maturity, Side }
import ./chains { Chains }
import ./compatibility { Proportion, Proportions, Ratio }
import ./model { Tenths }

pub fn femur() -> BoneType { BoneType { id: 1, name: "femur", is_paired: true, count: 1 } }

pub fn humerus() -> BoneType {
  BoneType { id: 2, name: "humerus", is_paired: true, count: 1 }
}

pub fn cervical() -> BoneType {
  BoneType { id: 3, name: "cervical", is_paired: false, count: 2 }
}

pub fn rib() -> BoneType { BoneType { id: 4, name: "rib", is_paired: true, count: 2 } }

// A humerus is 0.7 to 0.9 of a femur, and the two femora are within a tenth of each other.
pub fn proportions() -> Proportions {
  direct = Map.of_pairs([
    ((humerus().id, femur().id), Proportion { min: 0.7, max: 0.9 }),
    ((femur().id, femur().id), Proportion { min: 0.9, max: 1.1 }),
  ])

  Proportions { direct }
}

pub fn proportions_of(tenths: [Tenths], is_chaining: Bool) -> Proportions {
  kinds = [femur(), humerus(), cervical(), rib()]
  ids = Map.of(kinds, kind => (copy kind.name, kind.id))
  tenth: Ratio = 0.1
  direct = Map.of(tenths, each => {
    ((ids[each.kind], ids[each.to]), Proportion { min: tenth * each.low, max: tenth * each.high })
  })

  if not is_chaining { return Proportions { direct } }
  Proportions {
    chains: Frozen.of(Chains.find(direct, Set.of(ids.values()))),
    direct,
    names: Map.of(kinds, kind => (kind.id, copy kind.name)),
  }
}

pub fn whole(
  label: Str,
  kind: BoneType,
  side: Side,
  length_mm: Int = 1000,
  maturity: Maturity = :adult,
  layer: Int = 1,
) -> Bone {
  Bone { label, kind, side, length_mm, is_broken: false, maturity, layer }
}

pub fn broken(
  label: Str,
  kind: BoneType,
  side: Side,
  length_mm: Int = 1000,
  maturity: Maturity = :adult,
  layer: Int = 1,
) -> Bone {
  Bone { label, kind, side, length_mm, is_broken: true, maturity, layer }
}

// ## Generated bones
// There are few values of each thing, so that generated bones often repeat and often clash.

pub type Kind = femur | humerus | cervical | rib
pub type Length = short | medium | long

pub data Find {
  kind: Kind,
  side: Side,
  length: Length,
  is_broken: Bool,
  maturity: Maturity,
  layer: u8,
}

pub fn bones_of(finds: [Find]) -> List<Bone> {
  List.filled_by(finds.size, at => {
    find = finds[at]
    kind = match find.kind {
      :femur => femur()
      :humerus => humerus()
      :cervical => cervical()
      :rib => rib()
    }

    paired_side: Side = if find.side is :midline { :left } else { find.side }
    Bone {
      label: "B{at}",
      kind,
      side: if kind.is_paired { paired_side } else { :midline },
      length_mm: match find.length {
        :short => 800
        :medium => 1000
        :long => 1100
      },
      is_broken: find.is_broken,
      maturity: find.maturity,
      layer: if find.layer % 8 == 7 { 2 } else { 1 },
    }
  })
}
