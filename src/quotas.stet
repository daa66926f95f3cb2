// How much one quarry may hold. Each of these fails with 409, and so undoes the write, if it has
// left too many.
import error
import sql
import server/db { Tx }
import server/row
import ./access

const max_bones = 50_000
const max_bone_types = 500
const max_proportions = 5000
const max_skeletons = 1000
const max_pieces = 1000

pub fn check_bones(edit tx: Tx) { check_rows(edit tx, access.bones(), max_bones, "bones") }

pub fn check_bone_types(edit tx: Tx) {
  check_rows(edit tx, access.bone_types(), max_bone_types, "bone types")
}

pub fn check_proportions(edit tx: Tx) {
  check_rows(edit tx, access.proportions(), max_proportions, "proportions")
}

pub fn check_skeletons(edit tx: Tx) {
  check_rows(edit tx, access.skeletons(), max_skeletons, "skeletons")
}

// `pieces` is how many one skeleton would have.
pub fn check_pieces(pieces: Int) {
  if pieces > max_pieces {
    fail error.conflict("a skeleton can have at most {max_pieces} pieces", code: "full")
  }
}

fn check_rows(edit tx: Tx, rows: any sql.Hole, most: Int, noun: Literal) {
  if row.required(tx.one<Int>("select count(*) from {rows}")) > most {
    fail error.conflict("there can be at most {most} {noun}", code: "full")
  }
}
