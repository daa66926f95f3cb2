// Reads the quarry's rows as the values that the rules work on.
import error
import sql { Row }
import server/db { Tx }
import ./access
import ./bones { Bone, BoneType }
import ./compatibility { Proportion, Proportions }
import ./reasons
import ./skeleton { Place, Skeleton }

pub fn find_type(edit tx: Tx, name: Str) -> BoneType? {
  tx.one<BoneType>("select * from {access.bone_types()} where name = {name}")
}

// This is for a request's `type` field, and fails with 400 if no type has that name.
pub fn named_type(edit tx: Tx, name: Str) -> BoneType {
  error.check_field("type", find_type(edit tx, name), "isn't a bone type")
}

// A loose bone has no skeleton. A skeleton's bones that have one `element` are joined as one bone.
pub data Stored is Row { bone: Bone, skeleton_id: Int?, element: Int? }

// Every bone, beside its type's columns, so `id` is the type's.
pub fn all_bones() -> sql.Rows<Stored> {
  """
    select bone.*, bone_type.*
    from {access.bones()} join {access.bone_types()} on bone_type.id = bone.type_id
    """
}

pub fn find_bone(edit tx: Tx, label: Str) -> Stored? {
  tx.one<Stored>("select * from {all_bones()} where label = {label}")
}

data ProportionRow is Row { type_id: Int, other_id: Int, proportion: Proportion }

pub fn proportions(edit tx: Tx) -> Proportions {
  rows = tx.all<ProportionRow>("select * from {access.proportions()}")
  Proportions { direct: Map.of(rows, each => ((each.type_id, each.other_id), each.proportion)) }
}

pub fn all_types(edit tx: Tx) -> List<BoneType> {
  tx.all<BoneType>("select * from {access.bone_types()} order by name")
}

pub fn load_skeleton(edit tx: Tx, id: Int, take known: Proportions) -> Skeleton {
  assemble(id, held_by(edit tx, id), known)
}

fn held_by(edit tx: Tx, id: Int) -> List<Stored> {
  tx.all<Stored>("select * from {all_bones()} where skeleton_id = {id} order by element, label")
}

// Adds the bones in turn, and fails with 409 at the first that doesn't fit. Each element's rows
// have to be together.
fn assemble(id: Int, rows: [Stored], take known: Proportions) -> Skeleton {
  var built = Skeleton(known)
  for at, pieces in rows.chunks_by(row => row.element) {
    for nth, piece in pieces {
      add_or_refuse(edit built, id, piece.bone, if nth == 0 { :empty } else { :joining(at) })
    }
  }

  built
}

pub fn add_or_refuse(edit built: Skeleton, id: Int, bone: Bone, place: Place) {
  if not built.add(bone, place) { fail reasons.misfit(built, id, bone, place) }
}

// Call this after correcting a bone of skeleton `id`. It fails with 409, and so undoes the write,
// if the bone no longer fits. That bone is added last, so that the reasons are about it.
pub fn recheck_bone(edit tx: Tx, id: Int, label: Str) {
  var rows = held_by(edit tx, id)
  at = rows.find_where(row => row.bone.label == label) else panic("the skeleton holds the bone")
  element = rows[at].element
  rows.sort_by(row => (row.element == element, row.bone.label == label))
  _ = assemble(id, rows, proportions(edit tx))
}

// Call this after setting a type's count, or a proportion between two. It fails with 409, and so
// undoes the write, if a skeleton's bones of those types no longer fit together.
pub fn recheck_types(edit tx: Tx, type_ids: [Int]) {
  ids = tx.all<Int>("""
    select distinct skeleton_id from {access.bones()}
    where skeleton_id is not null and type_id in ({type_ids}) order by skeleton_id
    """)
  if ids.is_empty() { return }

  var known = proportions(edit tx)
  known.direct.retain(((kind, other), _) => type_ids.has(kind) and type_ids.has(other))
  for id in ids {
    rows = held_by(edit tx, id).filter(row => type_ids.has(row.bone.kind.id))
    _ = assemble(id, rows, copy known)
  }
}
