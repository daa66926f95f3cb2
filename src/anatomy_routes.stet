// The routes by which a lead says what one animal is made of.
import error
import json { Json }
import sql { Row }
import server/db { Tx }
import server/row
import server/verbs { Verbs }
import ./access { Lead, Member }
import ./bones { BoneType, Count, TypeName }
import ./compatibility { Ratio }
import ./gate
import ./quarry
import ./quotas
import ./recheck

pub fn add_routes(edit router: access.Router) {
  router.read("GET /bone-types", list_bone_types)
  gate.change(edit router, "PUT /bone-types/:name", set_bone_type)
  gate.change(edit router, "DELETE /bone-types/:name", delete_bone_type)
  router.read("GET /proportions", list_proportions)
  gate.change(edit router, "PUT /proportions/:name/:to", set_proportion)
  gate.change(edit router, "DELETE /proportions/:name/:to", delete_proportion)
  router.query("GET /chaining", show_chaining)
  gate.change(edit router, "PUT /chaining", set_chaining)
}

pub const terms = gate.Terms {
  for_leads: [
    "PUT /bone-types/:name",
    "DELETE /bone-types/:name",
    "PUT /proportions/:name/:to",
    "DELETE /proportions/:name/:to",
    "PUT /chaining",
  ],
}

// ## Bone types

data BoneTypeView is Json, Row { name: TypeName, is_paired: Bool, count: Count }
data BoneTypeList is Json { items: List<BoneTypeView> }

fn list_bone_types(_: Member) -> BoneTypeList {
  BoneTypeList { items: db.all<BoneTypeView>("select * from {access.bone_types()} order by name") }
}

data NewBoneType is Json { is_paired: Bool, count: Count }

fn set_bone_type(lead: Lead, edit tx: Tx, name: Str, new: NewBoneType) {
  valid_name = checked_name(name)
  if quarry.find_type(edit tx, name) is some(before) and before.is_paired != new.is_paired {
    require_no_bones(edit tx, before)  // Their sides would no longer make sense.
  }

  id = row.required(tx.execute_one<Int>("""
    insert into {access.bone_types_for_lead(lead)} (name, is_paired, count)
    values ({valid_name}, {new.is_paired}, {new.count})
    on conflict (name) do update set is_paired = excluded.is_paired, count = excluded.count
    returning id
    """))

  quotas.check_bone_types(edit tx)
  recheck.after_setting_count(edit tx, id)
}

// A handler that took a TypeName from the path would give a bare 404 for a bad one. This gives a
// 400, and reads the name as JSON to get TypeName's own message.
fn checked_name(name: Str) -> TypeName {
  json.decode<TypeName>(json.quote(name)) catch e {
    fail error.with_field(error.new_with_cause(400, e.reason_as_sentence(), :invalid), "name")
  }
}

fn delete_bone_type(lead: Lead, edit tx: Tx, name: Str) {
  kind = error.found(quarry.find_type(edit tx, name))
  require_no_bones(edit tx, kind)
  its_proportions = access.proportions().where("{kind.id} in (type_id, other_id)")
  if tx.one<Int>("select type_id from {its_proportions} limit 1") is not none {
    fail error.conflict("this type is in a proportion", code: "has_proportions")
  }

  tx.execute("delete from {access.bone_types_for_lead(lead)} where id = {kind.id}")
}

fn require_no_bones(edit tx: Tx, kind: BoneType) {
  if tx.one<Text>("select label from {access.bones()} where type_id = {kind.id} limit 1")
      is not none {
    fail error.conflict("bones of this type have been recorded", code: "type_in_use")
  }
}

// ## Proportions

data ProportionView { kind: TypeName, to: TypeName, min: Ratio, max: Ratio }
ProportionView is Json { kind as "type" }
ProportionView is Row
data ProportionList is Json { items: List<ProportionView> }

fn list_proportions(_: Member) -> ProportionList {
  ProportionList {
    items: db.all<ProportionView>("""
      select kind.name as kind, other.name as to, proportion.min, proportion.max
      from {access.proportions()}
        join {access.bone_types()} kind on kind.id = proportion.type_id
        join {access.bone_types()} other on other.id = proportion.other_id
      order by kind.name, other.name
      """),
  }
}

data NewProportion is Json { min: Ratio, max: Ratio }

// A pair of types has one proportion, so this replaces one that was given the other way round.
fn set_proportion(lead: Lead, edit tx: Tx, name: Str, to: Str, new: NewProportion) {
  kind = error.found(quarry.find_type(edit tx, name))
  other = error.found(quarry.find_type(edit tx, to))
  error.check(new.min <= new.max, "min can't be more than max")
  if kind == other {
    error.check(new.min < 1 < new.max, "a type's proportion to itself needs min < 1 < max")
  }

  rows = access.proportions_for_lead(lead)
  tx.execute("delete from {rows} where type_id = {other.id} and other_id = {kind.id}")
  tx.execute("""
    insert into {rows} (type_id, other_id, min, max)
    values ({kind.id}, {other.id}, {new.min}, {new.max})
    on conflict (type_id, other_id) do update set min = excluded.min, max = excluded.max
    """)

  quotas.check_proportions(edit tx)
  recheck.after_setting_proportion(edit tx, kind.id, other.id)
}

fn delete_proportion(lead: Lead, edit tx: Tx, name: Str, to: Str) {
  kind = error.found(quarry.find_type(edit tx, name))
  other = error.found(quarry.find_type(edit tx, to))
  tx.must_change("""
    delete from {access.proportions_for_lead(lead)}
    where (type_id, other_id) in (({kind.id}, {other.id}), ({other.id}, {kind.id}))
    """)
}

// ## Chaining

data Chaining is Json { is_on: Bool }

fn show_chaining(_: Member, edit tx: Tx) -> Chaining {
  Chaining { is_on: quarry.is_chaining(edit tx) }
}

fn set_chaining(lead: Lead, edit tx: Tx, wanted: Chaining) {
  if quarry.is_chaining(edit tx) == wanted.is_on { return }
  tx.execute("update {access.chaining_for_lead(lead)} set is_on = {wanted.is_on} where id = 1")
  if wanted.is_on { recheck.after_turning_chaining_on(edit tx) }
}
