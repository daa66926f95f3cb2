// A write that could put a skeleton in the wrong calls one of these once it has changed the rows.
// Each fails with 409, and so undoes the write, at the first bone that no longer fits.
import server/db { Tx }
import ./access
import ./assembly
import ./chains
import ./quarry { Stored }
import ./refusals

// `label` is a bone of skeleton `id`.
pub fn after_correction(edit tx: Tx, id: Int, label: Str) {
  var stored = assembly.read_skeleton(edit tx, id)
  corrected = stored.move_to_end(label)
  _ = stored.build_for([corrected.kind.id])
}

// `moved` are the bones that skeleton `id` has gained.
pub fn after_merge(edit tx: Tx, id: Int, moved: [Stored]) {
  _ = assembly.read_skeleton(edit tx, id).build_for(moved.map(each => each.bone.kind.id))
}

pub fn after_setting_count(edit tx: Tx, type_id: Int) { recheck_types(edit tx, [type_id]) }

// A chain through this proportion may tie bones of any two types.
pub fn after_setting_proportion(edit tx: Tx, type_id: Int, other_id: Int) {
  if quarry.is_chaining(edit tx) {
    recheck_chains(edit tx)
  } else {
    recheck_types(edit tx, [type_id, other_id])
  }
}

pub fn after_turning_chaining_on(edit tx: Tx) { recheck_chains(edit tx) }

// Checks each skeleton's bones of these types against one another, and follows no chains.
fn recheck_types(edit tx: Tx, type_ids: [Int]) {
  ids = tx.all<Int>("""
    select distinct skeleton_id from {access.bones()}
    where skeleton_id is not null and type_id in ({type_ids}) order by skeleton_id
    """)
  if ids.is_empty() { return }

  var known = quarry.proportions(edit tx)
  known.direct.retain(((kind, other), _) => type_ids.has(kind) and type_ids.has(other))
  for id in ids {
    rows = quarry.held_by(edit tx, id).filter(row => type_ids.has(row.bone.kind.id))
    _ = assembly.assemble(id, rows, copy known)
  }
}

// Checks that the proportions don't contradict each other, and then every bone of every skeleton.
fn recheck_chains(edit tx: Tx) {
  unchained = quarry.proportions(edit tx)
  if chains.contradiction(unchained.direct) is some(type_ids) {
    fail refusals.contradiction(type_ids.map(id => copy unchained.names[id]))
  }

  assigned = access.bones().where("skeleton_id is not null")
  held_types = tx.all<Int>("select distinct type_id from {assigned}")
  ids = tx.all<Int>("select id from {access.skeletons()} order by id")
  known = assembly.chained(unchained, held_types)
  for id in ids {
    _ = assembly.assemble(id, quarry.held_by(edit tx, id), copy known)
  }
}
