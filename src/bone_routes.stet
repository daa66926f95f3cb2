// The routes by which excavators record bones.
import error
import format
import json { Json }
import sql { Row }
import server/db { Page, Tx }
import server/http { Created }
import server/row_ids { Id }
import server/verbs { Verbs }
import ./access { Bones, Lead, Member, Writer }
import ./bones { Bone, BoneType, Layer, TypeName }
import ./gate
import ./quarry { Stored }
import ./quotas
import ./recheck
import ./views { BoneRecord, Paging }

pub fn add_routes(edit router: access.Router) {
  router.query("GET /bones", list_bones)
  gate.change(edit router, "POST /bones", record_bone)
  router.query("GET /bones/:label", show_bone)
  gate.change(edit router, "PATCH /bones/:label", correct_bone)
  gate.change(edit router, "DELETE /bones/:label", delete_bone)
}

pub const terms = gate.Terms {
  for_leads: ["DELETE /bones/:label"],
  query_names: [("GET /bones", gate.names_of<Filter> + gate.names_of<Paging>)],
}

// A loose bone has no `skeleton`.
data BoneView is Json { record: format.Flat<BoneRecord>, skeleton: Int? }

fn BoneView.of(stored: Stored) -> BoneView {
  BoneView { record: format.Flat(BoneRecord.of(stored.bone)), skeleton: stored.skeleton_id }
}

data Filter { kind: TypeName? = none, layer: Layer? = none }
Filter is http.Query { kind as "type" }

fn list_bones(_: Member, edit tx: Tx, filter: Filter, paging: Paging) -> Page<BoneView> {
  var rows = quarry.all_bones()
  if filter.kind is some(name) {
    rows = rows.where("id = {quarry.named_type(edit tx, name).id}")
  }

  if filter.layer is some(layer) { rows = rows.where("layer = {layer}") }
  page = tx.page<Stored>(rows, "label", paging.page())
  Page { items: page.items.map(BoneView.of), next: page.next }
}

fn show_bone(_: Member, edit tx: Tx, label: Str) -> BoneView {
  BoneView.of(error.found(quarry.find_bone(edit tx, label)))
}

data Recorded is Json, Row { label: Id<Bones> }

fn record_bone(_: Writer, edit tx: Tx, new: BoneRecord) -> Created<Recorded> {
  kind = checked_type(edit tx, new)
  recorded = tx.execute_one<Recorded>("""
    insert into {access.bones()} (label, type_id, side, length_mm, is_broken, maturity, layer)
    values ({new.label}, {kind.id}, {new.side}, {new.length_mm}, {new.is_broken}, {new.maturity},
      {new.layer})
    on conflict (label) do nothing returning label
    """)
    else fail error.conflict("another bone has that label", code: "label_taken")

  quotas.check_bones(edit tx)
  Created(recorded)
}

fn correct_bone(_: Writer, edit tx: Tx, label: Str, patch: http.Patch<BoneRecord>) {
  stored = error.found(quarry.find_bone(edit tx, label))
  new = patch.applied_to(BoneRecord.of(stored.bone))
  if new.label != label {
    fail error.with_field(error.bad_request("can't be changed"), "label")
  }

  kind = checked_type(edit tx, new)
  tx.execute("""
    update {access.bones()}
    set type_id = {kind.id}, side = {new.side}, length_mm = {new.length_mm},
      is_broken = {new.is_broken}, maturity = {new.maturity}, layer = {new.layer}
    where label = {label}
    """)

  if stored.skeleton_id is some(id) { recheck.after_correction(edit tx, id, label) }
}

fn delete_bone(_: Lead, edit tx: Tx, label: Str) {
  tx.must_change("delete from {access.bones()} where label = {label}")
}

// Returns the record's type, or fails if there's none of that name, or the side doesn't suit it.
fn checked_type(edit tx: Tx, record: BoneRecord) -> BoneType {
  kind = quarry.named_type(edit tx, record.kind)
  if not kind.can_be_on(record.side) {
    reason = error.bad_request("must be midline if the type is unpaired, and only then")
    fail error.with_field(reason, "side")
  }

  kind
}
