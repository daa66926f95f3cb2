// A proposed skeleton. It only grows by `add`, so there's no way to make one that breaks a rule.
import ./bones { Bone, BoneType, Side }
import ./compatibility { Proportions, are_compatible, could_be_one_bone }

// One of the animal's bones. It's a single find, or fragments that are taken to be one bone.
pub type Element {
  pub readonly kind: BoneType,
  pub readonly side: Side,  // It's unknown only if every piece's is.
  pub readonly pieces: List<Bone>,
}
  claim every piece in @pieces {
    piece.kind == @kind and (piece.side is :unknown or piece.side == @side)
  }
  claim any piece in @pieces { piece.side == @side }
  claim every a in @pieces {
    every b in @pieces { a == b or could_be_one_bone(a, b) }
  }

pub type Skeleton { pub readonly proportions: Proportions, pub readonly elements: List<Element> }
  // It never holds more of a bone than one animal has, in all or on one side.
  claim every kind: BoneType {
    @elements.count(each => each.kind == kind)
      <= if kind.is_paired { 2 * kind.count } else { kind.count }
  }
  claim every kind: BoneType, side: Side {
    side is :unknown
      or @elements.count(each => each.kind == kind and each.side == side) <= kind.count
  }
  // Each of its bones is compatible with every other.
  claim every first in @elements {
    every second in @elements {
      every a in first.pieces {
        every b in second.pieces { a == b or are_compatible(@proportions, a, b) }
      }
    }
  }

// Where a bone goes: in an empty place, or with the fragments of the element at an index.
pub type Place = empty | joining(Size)

pub fn Skeleton.new(proportions: Proportions) -> Skeleton { Skeleton { proportions, elements: [] } }

// How many more of a type it has room for on a known side, or in all if `side` is none.
pub fn Skeleton.room(self, kind: BoneType, side: Side?) -> Int {
  in_all = kind.per_animal() - @elements.count(each => each.kind == kind)
  wanted = side else return in_all
  min(in_all, @room_on_side(kind, wanted))
}

fn Skeleton.room_on_side(self, kind: BoneType, side: Side) -> Int {
  kind.per_animal(side) - @elements.count(each => each.kind == kind and each.side == side)
}

pub fn Skeleton.has_place(self, bone: Bone, place: Place) -> Bool {
  match place {
    :empty => @room(bone.kind, if bone.side is :unknown { none } else { bone.side }) > 0
    :joining(at) => {
      element = @elements.get(at) else return false

      // The new piece may be the first to show which side the bone is from.
      shows_side = element.side is :unknown and bone.side is not :unknown
      element.pieces.all(piece => could_be_one_bone(bone, piece))
        and (not shows_side or @room_on_side(bone.kind, bone.side) > 0)
    }
  }
}

pub fn Skeleton.is_compatible_with(self, bone: Bone) -> Bool {
  @elements.all(element => element.pieces.all(piece => are_compatible(@proportions, bone, piece)))
}

// Returns false, and changes nothing, if the bone doesn't fit there.
pub fn Skeleton.add(edit self, bone: Bone, place: Place) -> Bool {
  claim result == ((old self).has_place(bone, place) and (old self).is_compatible_with(bone))
  claim identical(@proportions, old @proportions)
  claim if not result { identical(self, old self) }
  claim if result {
    any element in @elements { element.pieces.has(bone) }
  }

  claim every at, element in old @elements {
    at < @elements.size and every piece in element.pieces { @elements[at].pieces.has(piece) }
  }

  if not (@has_place(bone, place) and @is_compatible_with(bone)) { return false }
  match place {
    :empty => @elements.push(Element { kind: bone.kind, side: bone.side, pieces: [bone] })
    :joining(at) => @elements[at] = @elements[at].joined_by(bone)
  }

  true
}

fn Element.joined_by(self, bone: Bone) -> Element {
  proved require every piece in @pieces { could_be_one_bone(bone, piece) }

  side = if @side is :unknown { bone.side } else { @side }
  Element { kind: @kind, side, pieces: @pieces + [bone] }
}
