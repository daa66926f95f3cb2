// Reads the quarry's rows as the values that the rules work on.
import sql
import server/db { Tx }
import ./access
import ./bones { Bone, BoneType }

pub fn find_type(edit tx: Tx, name: Str) -> BoneType? {
  tx.one<BoneType>("select * from {access.bone_types()} where name = {name}")
}

// Every bone, beside its type's columns.
pub fn all_bones() -> sql.Rows<Bone> {
  """
    select bone.*, bone_type.*
    from {access.bones()} join {access.bone_types()} on bone_type.id = bone.type_id
    """
}

pub fn find_bone(edit tx: Tx, label: Str) -> Bone? {
  tx.one<Bone>("select * from {all_bones()} where label = {label}")
}
