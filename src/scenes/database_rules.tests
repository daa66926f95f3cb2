// The database refuses a write that breaks a rule, even if no route has checked it.
import keys { KeyChecks }
import sql
import server/db
import server/scenarios
import server/test_db
import ../main { fake_keys, with_old_rows }
import ./helpers { assign, bone_json, lead, propose, record, set_proportion, with_dig, with_team }

with scenarios
with Keys, KeyChecks = fake_keys()

// Starts with a skeleton that's at each of its limits, and gives the scene the database.
fn with_tight_skeleton(scene: fn()) {
  with_dig(ann => {
    expect set_proportion("humerus/femur", "0.7", "0.9").status() == 204
    record(ann, [
      bone_json("C1", "cervical", "midline", 600),
      bone_json("C2", "cervical", "midline", 600, is_broken: true),
      bone_json("F1", "femur", "left", 1000),
      bone_json("F2", "femur", "right", 10, is_broken: true),
      bone_json("F3", "femur", "unknown", 10, is_broken: true, maturity: "unknown"),
      bone_json("H1", "humerus", "left", 700),
      bone_json("H2", "humerus", "right", 900, is_broken: true),
      bone_json("LOOSE", "cervical", "midline", 600),
    ])

    _ = propose(ann, "Empty")
    skeleton = propose(ann, "Tight", ["C1", "C2", "F1", "F2", "H1", "H2"])
    expect assign(ann, skeleton, "F3", joins: "F2").status() == 204
    scene()
    expect ann.get(skeleton).int_at("elements.size") == 6
  })
}

// Sends a write that no route has checked.
fn expect_broken(rule: Str, write: sql.Statement) {
  with db.Pool = db.new_pool(), db.Db = test_db.of_scene() {
    db.transaction(tx => tx.execute(write)) catch e {
      expect "{e.detail()}".contains(rule)
      return
    }
  }

  panic("the database let a write break {rule}")
}

test "the database refuses more of a bone than one animal has" {
  with_tight_skeleton(() => {
    rule = "skeleton_has_room_for_each_type"
    expect_broken(rule, "update bone set skeleton_id = 2, element = 9 where label = 'LOOSE'")
    expect_broken(rule, "insert into bone values ('N', 3, 'midline', 600, true, 'adult', 1, 2, 9)")
    expect_broken(rule, "update bone set element = 9 where label = 'F3'")
    expect_broken(rule, "update bone set side = 'left' where label = 'H2'")
    expect_broken(rule, "update bone set side = 'right' where label = 'H1'")
    expect_broken(rule, "update bone_type set count = 1 where name = 'cervical'")
  })
}

test "the database refuses pieces that couldn't be one bone" {
  with_tight_skeleton(() => {
    rule = "joined_pieces_could_be_one_bone"
    expect_broken(rule, "update bone set element = 1 where label = 'C2'")
    expect_broken(rule, "update bone set element = 4 where label = 'H2'")
    expect_broken(rule, """
      update bone set side = case label when 'F1' then 'unknown' else 'left' end
      where label in ('F1', 'F3')
      """)
  })
}

test "the database refuses bones that clash in a skeleton" {
  with_tight_skeleton(() => {
    expect_broken("skeleton_is_one_carcass", "update bone set layer = 2 where label = 'C1'")
    expect_broken(
      "skeleton_is_one_carcass",
      "update bone set maturity = 'juvenile' where label = 'F3'",
    )

    rule = "changed_bone_is_in_proportion"
    expect_broken(rule, "update bone set length_mm = 699 where label = 'H1'")
    expect_broken(rule, "update bone set length_mm = 901 where label = 'H2'")
    expect_broken(rule, "update bone set length_mm = 1001 where label = 'F3'")
    expect_broken(rule, "update bone set length_mm = 999 where label = 'F1'")
    expect_broken(
      "new_bone_is_in_proportion",
      "insert into bone values ('N', 1, 'right', 1001, true, 'adult', 1, 2, 4)",
    )
    expect_broken("changed_proportion_is_met", "update proportion set min = 0.701")
    expect_broken("changed_proportion_is_met", "update proportion set max = 0.899")
    expect_broken("new_proportion_is_met", "insert into proportion values (3, 1, 0.1, 0.5)")
  })
}

test "the database refuses a side that doesn't suit a bone's type" {
  with_tight_skeleton(() => {
    expect_broken("side_suits_type", "update bone set side = 'unknown' where label = 'LOOSE'")
    expect_broken("side_suits_type", "update bone set type_id = 1 where label = 'LOOSE'")
    expect_broken(
      "side_suits_type",
      "update bone_type set is_paired = true where name = 'cervical'",
    )
  })
}

test "the database refuses to let a closed account back in, or to unseat the first lead" {
  with_team((_, _) => {
    expect lead().delete("/accounts/2").status() == 204
    expect_broken("closing_is_for_good", "update account set is_closed = false where id = 2")

    rule = "closed_account_has_no_token"
    expect_broken(rule, "update account set token_hash = 'new' where id = 2")
    expect_broken(rule, "update account set is_closed = true where id = 3")
    expect_broken("only_a_token_has_an_issuer", "update account set token_hash = null where id = 3")
    expect_broken("admin_is_an_open_lead", "update account set is_closed = true where id = 1")
    expect_broken("admin_is_an_open_lead", "update account set role = 'excavator' where id = 1")
  })
}

test "the database refuses to delete a type that's in an older build's proportion" {
  rows: Sql = """
    insert into bone_type values (1, 'humerus', true, 1), (2, 'femur', true, 1);
    insert into proportion values (1, 2, 0.7, 0.9)
    """
  with_old_rows(migrations: 7, rows, () => {
    expect_broken("proportion_keeps_its_type", "delete from bone_type where id = 1")
    expect_broken("proportion_keeps_its_other", "delete from bone_type where id = 2")
    expect lead().get("/proportions").int_at("items.size") == 1
  })
}

test "a quarry from before the database had these rules gets them" {
  rows: Sql = """
    insert into bone_type values (1, 'femur', true, 1);
    insert into proportion values (1, 1, 0.9, 1.1);
    insert into skeleton values (1, 'A');
    insert into bone values
      ('F1', 1, 'left', 1000, false, 'adult', 1, 1, 1),
      ('F2', 1, 'right', 10, true, 'adult', 1, 1, 2),
      ('F3', 1, 'unknown', 1100, true, 'unknown', 1, 1, 2)
    """
  with_old_rows(migrations: 7, rows, () => {
    expect_broken(
      "skeleton_has_room_for_each_type",
      "update bone set element = 3 where label = 'F3'",
    )
    expect lead().get("/skeletons/1").int_at("elements.size") == 2
  })
}
