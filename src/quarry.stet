// Reads the quarry's rows as the values that the rules work on.
import error
import sql { Row }
import server/db { Tx }
import ./access
import ./bones { Bone, BoneType, TypeName }
import ./chains { Chains }
import ./compatibility { Proportion, Proportions }
import ./refusals
import ./skeleton { Place, Skeleton }

pub fn find_type(edit tx: Tx, name: Str) -> BoneType? {
  tx.one<BoneType>("select * from {access.bone_types()} where name = {name}")
}

// This is for a request's `type` field, and fails with 400 if no type has that name.
pub fn named_type(edit tx: Tx, name: Str) -> BoneType {
  error.check_field("type", find_type(edit tx, name), "isn't a bone type")
}

// A loose bone has no skeleton. A skeleton's bones that have one `element` are joined as one bone.
pub data Stored is Row { bone: Bone, skeleton_id: Int?, element: Int? }

// Every bone, beside its type's columns, so `id` is the type's.
pub fn all_bones() -> sql.Rows<Stored> {
  """
    select bone.*, bone_type.*
    from {access.bones()} join {access.bone_types()} on bone_type.id = bone.type_id
    """
}

pub fn find_bone(edit tx: Tx, label: Str) -> Stored? {
  tx.one<Stored>("select * from {all_bones()} where label = {label}")
}

pub fn all_types(edit tx: Tx) -> List<BoneType> {
  tx.all<BoneType>("select * from {access.bone_types()} order by name")
}

pub fn is_chaining(edit tx: Tx) -> Bool {
  tx.one<Bool>("select is_on from {access.chaining()}") else panic("a migration added its row")
}

data ProportionRow is Row { type_id: Int, other_id: Int, proportion: Proportion }

// These have no chains until they're passed to `chained`.
fn proportions(edit tx: Tx) -> Proportions {
  rows = tx.all<ProportionRow>("select * from {access.proportions()}")
  Proportions {
    direct: Map.of(rows, each => ((each.type_id, each.other_id), each.proportion)),
    names: Map.of(all_types(edit tx), kind => (kind.id, copy kind.name)),
  }
}

// Adds the chains for any two bones of which at least one is of these types.
fn chained(take known: Proportions, type_ids: [Int]) -> Proportions {
  Proportions {
    chains: Frozen.of(Chains.find(known.direct, Set.of(type_ids))),
    direct: known.direct,
    names: known.names,
  }
}

// All that it takes to build a skeleton, so that a route can do that after its transaction.
pub type StoredSkeleton { id: Int, rows: List<Stored>, known: Proportions, is_chaining: Bool }

pub fn read_skeleton(edit tx: Tx, id: Int) -> StoredSkeleton {
  StoredSkeleton {
    id,
    rows: held_by(edit tx, id),
    known: proportions(edit tx),
    is_chaining: is_chaining(edit tx),
  }
}

// The result can judge one more bone of any type. In a full quarry, its chains may take seconds.
pub fn StoredSkeleton.build(self) -> Skeleton { @build_for(@rows.map(each => each.bone.kind.id)) }

// The result can only judge bones of these types.
pub fn StoredSkeleton.build_for(self, type_ids: [Int]) -> Skeleton {
  assemble(@id, @rows, if @is_chaining { chained(@known, type_ids) } else { @known })
}

// They're in order of element.
pub fn held_by(edit tx: Tx, id: Int) -> List<Stored> {
  tx.all<Stored>("select * from {all_bones()} where skeleton_id = {id} order by element, label")
}

// Adds the bones in turn, and fails with 409 at the first that doesn't fit. Each element's rows
// have to be together.
fn assemble(id: Int, rows: [Stored], take known: Proportions) -> Skeleton {
  var built = Skeleton(known)
  for at, pieces in rows.chunks_by(row => row.element) {
    for nth, piece in pieces {
      add_or_refuse(edit built, id, piece.bone, if nth == 0 { :empty } else { :joining(at) })
    }
  }

  built
}

pub fn add_or_refuse(edit built: Skeleton, id: Int, bone: Bone, place: Place) {
  if not built.add(bone, place) { fail refusals.misfit(built, id, bone, place) }
}

// Call this after correcting a bone of skeleton `id`. It fails with 409, and so undoes the write,
// if the bone no longer fits. That bone is added last, so that the reasons are about it.
pub fn recheck_bone(edit tx: Tx, id: Int, label: Str) {
  var stored = read_skeleton(edit tx, id)
  corrected = stored.rows.first_where(row => row.bone.label == label)
    else panic("the skeleton holds the bone")
  (element, type_id) = (corrected.element, corrected.bone.kind.id)
  stored.rows.sort_by(row => (row.element == element, row.bone.label == label))
  _ = stored.build_for([type_id])
}

// Call this after setting a type's count, or a proportion between two while chaining is off. It
// fails with 409, and so undoes the write, if a skeleton's bones of those types no longer fit
// together.
pub fn recheck_types(edit tx: Tx, type_ids: [Int]) {
  ids = tx.all<Int>("""
    select distinct skeleton_id from {access.bones()}
    where skeleton_id is not null and type_id in ({type_ids}) order by skeleton_id
    """)
  if ids.is_empty() { return }

  var known = proportions(edit tx)
  known.direct.retain(((kind, other), _) => type_ids.has(kind) and type_ids.has(other))
  for id in ids {
    rows = held_by(edit tx, id).filter(row => type_ids.has(row.bone.kind.id))
    _ = assemble(id, rows, copy known)
  }
}

// Call this after turning chaining on, or setting a proportion while it's on. It fails with 409,
// and so undoes the write, if the proportions contradict each other or any skeleton no longer fits.
pub fn recheck_chains(edit tx: Tx) {
  unchained = proportions(edit tx)
  if chains.contradiction(unchained.direct) is some(type_ids) {
    fail refusals.contradiction(type_ids.map(id => copy unchained.names[id]))
  }

  assigned = access.bones().where("skeleton_id is not null")
  held_types = tx.all<Int>("select distinct type_id from {assigned}")
  ids = tx.all<Int>("select id from {access.skeletons()} order by id")
  known = chained(unchained, held_types)
  for id in ids { _ = assemble(id, held_by(edit tx, id), copy known) }
}
