// The routes for proposing a skeleton, assigning bones to it, and merging another into it.
import error
import json { Json }
import server/db { Page, Tx }
import server/http { Created }
import server/row
import server/verbs { Verbs }
import ./access { Member, Writer }
import ./assembly
import ./bones { BoneType, Label, Side, TypeName, max_length_mm }
import ./gate
import ./lengths { Lengths }
import ./quarry { Proposal }
import ./quotas
import ./recheck
import ./skeleton { Place, Skeleton }
import ./views { Added, BoneRecord, Name, Paging }

pub fn add_routes(edit router: access.Router) {
  router.read("GET /skeletons", list_skeletons)
  gate.change(edit router, "POST /skeletons", propose_skeleton)
  router.read("GET /skeletons/:id", show_skeleton)
  gate.change(edit router, "DELETE /skeletons/:id", delete_skeleton)
  gate.change(edit router, "POST /skeletons/:id/bones", assign_bone)
  gate.change(edit router, "DELETE /skeletons/:id/bones/:label", release_bone)
  gate.change(edit router, "POST /skeletons/:id/merge", merge_skeleton)
}

pub const terms = gate.Terms { query_names: [("GET /skeletons", gate.names_of<Paging>)] }

fn list_skeletons(_: Member, paging: Paging) -> Page<Proposal> {
  db.page<Proposal>(access.skeletons(), "id", paging.page())
}

data NewSkeleton is Json { name: Name }

fn propose_skeleton(_: Writer, edit tx: Tx, new: NewSkeleton) -> Created<Added> {
  added = tx.execute_one<Added>("""
    insert into {access.skeletons()} (name) values ({new.name})
    on conflict (name) do nothing returning id
    """)
    else fail error.conflict("another skeleton has that name", code: "name_taken")

  quotas.check_skeletons(edit tx)
  Created(added)
}

data ElementView { kind: TypeName, side: Side, pieces: List<BoneRecord> }
ElementView is Json { kind as "type" }

// `missing` more bones of this type would fit, from any of these sides. A limit on their length is
// left out if it rules nothing out.
data Gap {
  kind: TypeName,
  missing: Int,
  sides: List<Side>,
  min_length_mm: Int?,
  max_length_mm: Int?,
}

Gap is Json { kind as "type" }

data SkeletonView is Json { id: Int, name: Text, elements: List<ElementView>, gaps: List<Gap> }

fn show_skeleton(_: Member, request: http.Request, id: Int) -> SkeletonView {
  (proposal, stored, kinds) = db.snapshot(tx => {
    found = quarry.require_skeleton(edit tx, id)
    (found, assembly.read_skeleton(edit tx, id), quarry.all_types(edit tx))
  })

  request.compute(() => {
    built = stored.build()
    SkeletonView {
      id,
      name: proposal.name,
      elements: built.elements.map(each => {
        ElementView {
          kind: each.kind.name,
          side: each.side,
          pieces: each.pieces.map(BoneRecord.of),
        }
      }),
      gaps: kinds.filter_map(kind => gap(built, kind)),
    }
  })
}

fn gap(built: Skeleton, kind: BoneType) -> Gap? {
  missing = built.room(kind, none)
  if missing == 0 { return none }
  sides = kind.known_sides().filter(side => built.room(kind, side) > 0)
  Lengths { least, greatest } = Lengths.of(built, kind.id)
  Gap {
    kind: kind.name,
    missing,
    sides,
    min_length_mm: if least > 1 { least } else { none },
    max_length_mm: if greatest < max_length_mm { greatest } else { none },
  }
}

// Its bones become loose again.
fn delete_skeleton(_: Writer, edit tx: Tx, id: Int) {
  tx.execute(
    "update {access.bones()} set skeleton_id = null, element = null where skeleton_id = {id}"
  )
  tx.must_change("delete from {access.skeletons()} where id = {id}")
}

// `joins` is a fragment in the skeleton, if this is to be another piece of the same bone.
data Assignment is Json { label: Label, joins: Label? = none }

fn assign_bone(_: Writer, edit tx: Tx, id: Int, wanted: Assignment) {
  _ = quarry.require_skeleton(edit tx, id)
  stored = error.check_field("label", quarry.find_bone(edit tx, wanted.label), "isn't recorded")
  bone = stored.bone
  if stored.skeleton_id is some(holder) {
    fail error.conflict("that bone is already in skeleton {holder}", code: "not_loose")
  }

  var built = assembly.read_skeleton(edit tx, id).build_for([bone.kind.id])
  quotas.check_pieces(built.elements.sum(each => each.pieces.size) + 1)

  place = place_beside(built, wanted.joins)
  assembly.add_or_refuse(edit built, id, bone, place)

  element = row.required(tx.one<Int>("""
    select coalesce(max(element) filter (where label = {wanted.joins}), max(element) + 1, 1)
    from {access.bones()} where skeleton_id = {id}
    """))
  tx.must_change(
    "update {access.bones()} set skeleton_id = {id}, element = {element} where label = {bone.label}"
  )
}

fn place_beside(built: Skeleton, joins: Label?) -> Place {
  label = joins else return :empty
  at = built.elements.find_where(each => each.pieces.any(piece => piece.label == label))
  :joining(error.check_field("joins", at, "isn't a bone in this skeleton"))
}

fn release_bone(_: Writer, edit tx: Tx, id: Int, label: Str) {
  tx.must_change("""
    update {access.bones()} set skeleton_id = null, element = null
    where skeleton_id = {id} and label = {label}
    """)
}

data Merge is Json { from: Int }

fn merge_skeleton(_: Writer, edit tx: Tx, id: Int, wanted: Merge) {
  _ = quarry.require_skeleton(edit tx, id)
  others = access.skeletons().where("id <> {id}")
  from = error.check_field("from", tx.find<Proposal>(others, wanted.from), "isn't another skeleton")

  (own, moved) = (quarry.held_by(edit tx, id), quarry.held_by(edit tx, from.id))
  quotas.check_pieces(own.size + moved.size)

  // Each skeleton numbers its elements from 1, and pieces that came to share a number would be
  // joined. So the moved ones are numbered after this skeleton's last.
  last_element = own.last()?.element else 0
  tx.execute("""
    update {access.bones()} set skeleton_id = {id}, element = element + {last_element}
    where skeleton_id = {from.id}
    """)
  tx.must_change("delete from {access.skeletons()} where id = {from.id}")
  recheck.after_merge(edit tx, id, moved)
}
