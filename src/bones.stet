// What the dig knows about a bone.
import json { Json }
import sql { Row }

// Names have one spelling, so that "Femur" can't become a second type beside "femur".
pub type TypeName = Text
  where 1 <= it.size <= 60 and it.bytes.all(c => c is 'a'..='z' | '0'..='9' | '-'),
    "must be 1 to 60 lower-case letters, digits or hyphens"

pub type Count = Int where 1 <= it <= 200

// One animal has `count` of these, on each side if they're paired.
pub data BoneType is Row { id: Int, name: TypeName, is_paired: Bool, count: Count }

// The number that's painted on a bone in the field. It has one spelling too.
pub type Label = Text
  where 1 <= it.size <= 40 and it.bytes.all(c => c is 'A'..='Z' | '0'..='9' | '-'),
    "must be 1 to 40 capital letters, digits or hyphens"

pub const max_length_mm = 20_000

pub type Millimeters = Int where 1 <= it <= max_length_mm
pub type Layer = Int where 0 <= it <= 999

pub type Side = left | right | midline | unknown
pub Side is Json
pub Side is Row

pub type Maturity = juvenile | subadult | adult | unknown
pub Maturity is Json
pub Maturity is Row

pub data Bone is Row {
  label: Label,
  kind: BoneType,
  side: Side,
  length_mm: Millimeters,  // If the bone is broken, it was at least this long.
  is_broken: Bool,
  maturity: Maturity,
  layer: Layer,
}

pub fn BoneType.known_sides(self) -> List<Side> {
  if @is_paired { [:left, :right] } else { [:midline] }
}

pub fn BoneType.can_be_on(self, side: Side) -> Bool { @is_paired == (side != :midline) }

// How many of these one animal has on a side, or on all sides together if `side` is none.
pub fn BoneType.per_animal(self, side: Side? = none) -> Int {
  claim result == if @is_paired and side is none { 2 * @count } else { @count }

  if side is none and @is_paired { @count * 2 } else { @count }
}
