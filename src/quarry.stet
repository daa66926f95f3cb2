// Reads the quarry's rows as the values that the rules work on.
import sql { Row }
import server/db { Tx }
import ./access
import ./bones { Bone, BoneType }
import ./compatibility { Proportion, Proportions }

pub fn find_type(edit tx: Tx, name: Str) -> BoneType? {
  tx.one<BoneType>("select * from {access.bone_types()} where name = {name}")
}

// Every bone, beside its type's columns.
pub fn all_bones() -> sql.Rows<Bone> {
  """
    select bone.*, bone_type.*
    from {access.bones()} join {access.bone_types()} on bone_type.id = bone.type_id
    """
}

pub fn find_bone(edit tx: Tx, label: Str) -> Bone? {
  tx.one<Bone>("select * from {all_bones()} where label = {label}")
}

data ProportionRow is Row { type_id: Int, other_id: Int, proportion: Proportion }

pub fn proportions(edit tx: Tx) -> Proportions {
  rows = tx.all<ProportionRow>("select * from {access.proportions()}")
  Map.of(rows, each => ((each.type_id, each.other_id), each.proportion))
}
