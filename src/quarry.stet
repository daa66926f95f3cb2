// Reads the quarry's rows as the values that the rules work on.
import error
import json { Json }
import sql { Row }
import server/db { Tx }
import ./access
import ./bones { Bone, BoneType }
import ./compatibility { Proportion, Proportions }

pub fn find_type(edit tx: Tx, name: Str) -> BoneType? {
  tx.one<BoneType>("select * from {access.bone_types()} where name = {name}")
}

// This is for a request's `type` field, and fails with 400 if no type has that name.
pub fn named_type(edit tx: Tx, name: Str) -> BoneType {
  error.check_field("type", find_type(edit tx, name), "isn't a bone type")
}

// A loose bone has no skeleton. A skeleton's bones that have one `element` are joined as one bone.
pub data Stored is Row { bone: Bone, skeleton_id: Int?, element: Int? }

// Every bone, beside its type's columns, so `id` is the type's.
pub fn all_bones() -> sql.Rows<Stored> {
  """
    select bone.*, bone_type.*
    from {access.bones()} join {access.bone_types()} on bone_type.id = bone.type_id
    """
}

pub fn find_bone(edit tx: Tx, label: Str) -> Stored? {
  tx.one<Stored>("select * from {all_bones()} where label = {label}")
}

pub fn all_types(edit tx: Tx) -> List<BoneType> {
  tx.all<BoneType>("select * from {access.bone_types()} order by name")
}

pub fn is_chaining(edit tx: Tx) -> Bool {
  tx.one<Bool>("select is_on from {access.chaining()}") else panic("a migration added its row")
}

data ProportionRow is Row { type_id: Int, other_id: Int, proportion: Proportion }

// These have no chains until they're passed to `assembly.chained`.
pub fn proportions(edit tx: Tx) -> Proportions {
  rows = tx.all<ProportionRow>("select * from {access.proportions()}")
  Proportions {
    direct: Map.of(rows, each => ((each.type_id, each.other_id), each.proportion)),
    names: Map.of(all_types(edit tx), kind => (kind.id, copy kind.name)),
  }
}

// A skeleton, without its bones.
pub data Proposal is Json, Row { id: Int, name: Text }

// This is for the id in a request's path, and fails with 404 if no skeleton has it.
pub fn require_skeleton(edit tx: Tx, id: Int) -> Proposal {
  error.found(tx.find<Proposal>(access.skeletons(), id))
}

// Returns a skeleton's bones, in order of element.
pub fn held_by(edit tx: Tx, id: Int) -> List<Stored> {
  tx.all<Stored>("select * from {all_bones()} where skeleton_id = {id} order by element, label")
}
