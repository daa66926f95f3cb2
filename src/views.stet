// The parts of requests and replies that several routes share.
import json { Json }
import sql { Row }
import server/owned
import ./bones { Bone, Label, Layer, Maturity, Millimeters, Side, TypeName }

// A list's `after` and `limit`.
pub type Paging = owned.Wanted<200>

// The name of an account or a skeleton.
pub type Name = Text where 1 <= it.char_count() <= 100

// The reply to adding one.
pub data Added is Json, Row { id: Int }

// A bone, as it's sent in and shown. No field has a default: to guess that a bone is whole, or an
// adult's, could raise the minimum.
pub data BoneRecord {
  label: Label,
  kind: TypeName,
  side: Side,
  length_mm: Millimeters,
  is_broken: Bool,
  maturity: Maturity,
  layer: Layer,
}

pub BoneRecord is Json { kind as "type" }

pub fn BoneRecord.of(bone: Bone) -> BoneRecord {
  BoneRecord {
    label: bone.label,
    kind: bone.kind.name,
    side: bone.side,
    length_mm: bone.length_mm,
    is_broken: bone.is_broken,
    maturity: bone.maturity,
    layer: bone.layer,
  }
}
