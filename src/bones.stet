// What the dig knows about a bone.
import sql { Row }

// Names have one spelling, so that "Femur" can't become a second type beside "femur".
pub type TypeName = Text
  where 1 <= it.size <= 60 and it.bytes.all(c => c is 'a'..='z' | '0'..='9' | '-'),
    "must be 1 to 60 lower-case letters, digits or hyphens"

pub type Count = Int where 1 <= it <= 200

// One animal has `count` of these, on each side if they're paired.
pub data BoneType is Row { id: Int, name: TypeName, is_paired: Bool, count: Count }
