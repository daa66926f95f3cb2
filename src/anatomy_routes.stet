// The routes by which a lead says what one animal is made of.
import error
import json { Json }
import sql { Row }
import server/db { Tx }
import server/http
import server/row
import server/verbs { Verbs }
import ./access { Lead, Member }
import ./bones { BoneType, Count, TypeName }
import ./quarry

const max_bone_types = 500

pub fn add_routes(edit router: http.Router<Text>) {
  router.read("GET /bone-types", list_bone_types)
  router.change("PUT /bone-types/:name", set_bone_type)
  router.change("DELETE /bone-types/:name", delete_bone_type)
}

data BoneTypeView is Json, Row { name: TypeName, is_paired: Bool, count: Count }
data BoneTypeList is Json { items: List<BoneTypeView> }

fn list_bone_types(_: Member) -> BoneTypeList {
  BoneTypeList { items: db.all<BoneTypeView>("select * from {access.bone_types()} order by name") }
}

data NewBoneType is Json { is_paired: Bool, count: Count }

fn set_bone_type(lead: Lead, edit tx: Tx, name: Str, new: NewBoneType) {
  valid_name = error.check_field(
    "name",
    TypeName.of(name),
    "must be 1 to 60 lower-case letters, digits or hyphens",
  )
  if quarry.find_type(edit tx, name) is some(before) and before.is_paired != new.is_paired {
    require_no_bones(edit tx, before)  // Their sides would no longer make sense.
  }

  tx.execute("""
    insert into {access.bone_types_for_lead(lead)} (name, is_paired, count)
    values ({valid_name}, {new.is_paired}, {new.count})
    on conflict (name) do update set is_paired = excluded.is_paired, count = excluded.count
    """)

  if row.required(tx.one<Int>("select count(*) from {access.bone_types()}")) > max_bone_types {
    fail error.conflict("there can be at most {max_bone_types} bone types", code: "full")
  }
}

fn delete_bone_type(lead: Lead, edit tx: Tx, name: Str) {
  kind = error.found(quarry.find_type(edit tx, name))
  require_no_bones(edit tx, kind)
  tx.execute("delete from {access.bone_types_for_lead(lead)} where id = {kind.id}")
}

fn require_no_bones(edit tx: Tx, kind: BoneType) {
  if tx.one<Text>("select label from {access.bones()} where type_id = {kind.id} limit 1")
      is not none {
    fail error.conflict("bones of this type have been recorded", code: "type_in_use")
  }
}
