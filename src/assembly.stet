// Builds a skeleton from its stored rows, a bone at a time, so that the rules judge each one.
import server/db { Tx }
import ./bones { Bone }
import ./chains { Chains }
import ./compatibility { Proportions }
import ./quarry { Stored }
import ./refusals
import ./skeleton { Place, Skeleton }

// All that it takes to build a skeleton, so that a route can do that after its transaction.
pub type StoredSkeleton { id: Int, rows: List<Stored>, known: Proportions, is_chaining: Bool }

pub fn read_skeleton(edit tx: Tx, id: Int) -> StoredSkeleton {
  StoredSkeleton {
    id,
    rows: quarry.held_by(edit tx, id),
    known: quarry.proportions(edit tx),
    is_chaining: quarry.is_chaining(edit tx),
  }
}

// Has that bone added last, so that a refusal is about it, and returns the bone.
pub fn StoredSkeleton.move_to_end(edit self, label: Str) -> Bone {
  moved =
    @rows.first_where(row => row.bone.label == label) else panic("the skeleton holds the bone")
  (element, bone) = (moved.element, copy moved.bone)
  @rows.sort_by(row => (row.element == element, row.bone.label == label))
  bone
}

// The result can judge one more bone of any type. In a full quarry, its chains may take seconds.
pub fn StoredSkeleton.build(self) -> Skeleton { @build_for(@rows.map(each => each.bone.kind.id)) }

// The result can only judge bones of these types.
pub fn StoredSkeleton.build_for(self, type_ids: [Int]) -> Skeleton {
  assemble(@id, @rows, if @is_chaining { chained(@known, type_ids) } else { @known })
}

// Adds the chains for any two bones of which at least one is of these types.
pub fn chained(take known: Proportions, type_ids: [Int]) -> Proportions {
  Proportions {
    chains: Frozen.of(Chains.find(known.direct, Set.of(type_ids))),
    direct: known.direct,
    names: known.names,
  }
}

// Adds the bones in turn, and fails with 409 at the first that doesn't fit. Each element's rows
// have to be together.
pub fn assemble(id: Int, rows: [Stored], take known: Proportions) -> Skeleton {
  var built = Skeleton(known)
  for at, pieces in rows.chunks_by(row => row.element) {
    for nth, piece in pieces {
      add_or_refuse(edit built, id, piece.bone, if nth == 0 { :empty } else { :joining(at) })
    }
  }

  built
}

pub fn add_or_refuse(edit built: Skeleton, id: Int, bone: Bone, place: Place) {
  if not built.add(bone, place) { fail refusals.misfit(built, id, bone, place) }
}
