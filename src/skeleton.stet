// A proposed skeleton. It only grows by `add`, so there's no way to make one that breaks a rule.
import ./bones { Bone, BoneType, Side }
import ./compatibility { Proportions, are_compatible, could_be_one_bone }

// One of the animal's bones. It's a single find, or fragments that are taken to be one bone.
pub type Element {
  pub readonly kind: BoneType,
  pub readonly side: Side,  // It's unknown only if every piece's is.
  pub readonly pieces: List<Bone>,
}
  claim every piece in @pieces {
    piece.kind == @kind and (piece.side is :unknown or piece.side == @side)
  }
  claim any piece in @pieces { piece.side == @side }
  claim every a in @pieces {
    every b in @pieces { a == b or could_be_one_bone(a, b) }
  }

pub type Skeleton { pub readonly proportions: Proportions, pub readonly elements: List<Element> }
  // It never holds more of a bone than one animal has, in all or on one side.
  claim every kind: BoneType {
    @elements.count(each => each.kind == kind)
      <= if kind.is_paired { 2 * kind.count } else { kind.count }
  }
  claim every kind: BoneType, side: Side {
    side is :unknown
      or @elements.count(each => each.kind == kind and each.side == side) <= kind.count
  }
  // Each of its bones is compatible with every other.
  claim every first in @elements {
    every second in @elements {
      every a in first.pieces {
        every b in second.pieces { a == b or are_compatible(@proportions, a, b) }
      }
    }
  }

// Where a bone goes: in an empty place, or with the fragments of the element at an index.
pub type Place = empty | joining(Size)

pub fn Skeleton.new(proportions: Proportions) -> Skeleton { Skeleton { proportions, elements: [] } }

// How many more of a type it has room for on a known side, or in all if `side` is none.
pub fn Skeleton.room(self, kind: BoneType, side: Side?) -> Int {
  claim result == match side {
    none => left_in_all(@elements, kind)
    some(known) => min(left_in_all(@elements, kind), left_on_side(@elements, kind, known))
  }

  in_all = kind.per_animal() - @elements.count(each => each.kind == kind)
  wanted = side else return in_all
  min(in_all, @room_on_side(kind, wanted))
}

fn Skeleton.room_on_side(self, kind: BoneType, side: Side) -> Int {
  kind.per_animal(side) - @elements.count(each => each.kind == kind and each.side == side)
}

pub fn Skeleton.has_place(self, bone: Bone, place: Place) -> Bool {
  claim result == match place {
    :empty => left_in_all(@elements, bone.kind) > 0
      and (bone.side is :unknown or left_on_side(@elements, bone.kind, bone.side) > 0)
    :joining(at) => at < @elements.size
      and (every piece in @elements[at].pieces { could_be_one_bone(bone, piece) })
      and (bone.side is :unknown
        or bone.side == @elements[at].side
        or left_on_side(@elements, bone.kind, bone.side) > 0)
  }

  match place {
    :empty => @room(bone.kind, if bone.side is :unknown { none } else { bone.side }) > 0
    :joining(at) => at < @elements.size and not @joinable(bone, @elements[at..=at]).is_empty()
  }
}

// Returns the indexes in `among`, some or all of its elements, that the bone could join.
pub fn Skeleton.joinable(self, bone: Bone, among: [Element]) -> List<Size> {
  claim every at: Size {
    result.has(at)
      == (at < among.size
        and (every piece in among[at].pieces { could_be_one_bone(bone, piece) })
        and (bone.side is :unknown
          or among[at].side is not :unknown
          or left_on_side(@elements, bone.kind, bone.side) > 0))
  }

  // The new piece may be the first to show which side a bone is from, which then needs room. That
  // goes through the whole skeleton, so it's counted once and not for each element.
  has_room = bone.side is :unknown or @room_on_side(bone.kind, bone.side) > 0
  var found = List<Size>()
  for at, element in among {
    if (has_room or element.side is not :unknown)
        and element.pieces.all(piece => could_be_one_bone(bone, piece)) {
      found.push(at)
    }
  }

  found
}

pub fn Skeleton.is_compatible_with(self, bone: Bone) -> Bool {
  claim result == every element in @elements {
    every piece in element.pieces { are_compatible(@proportions, bone, piece) }
  }

  @elements.all(element => element.pieces.all(piece => are_compatible(@proportions, bone, piece)))
}

// Returns false, and changes nothing, if the bone doesn't fit there.
pub fn Skeleton.add(edit self, bone: Bone, place: Place) -> Bool {
  claim result == ((old self).has_place(bone, place) and (old self).is_compatible_with(bone))
  claim identical(@proportions, old @proportions)
  claim if not result { identical(self, old self) }
  claim if result { is_placed(old @elements, bone, place, @elements) }
  claim if result {
    any element in @elements { element.pieces.has(bone) }
  }

  claim every at, element in old @elements {
    at < @elements.size and every piece in element.pieces { @elements[at].pieces.has(piece) }
  }

  if not (@has_place(bone, place) and @is_compatible_with(bone)) { return false }
  match place {
    :empty => @elements.push(Element { kind: bone.kind, side: bone.side, pieces: [bone] })
    :joining(at) => @elements[at] = @elements[at].joined_by(bone)
  }

  true
}

fn Element.joined_by(self, bone: Bone) -> Element {
  proved require every piece in @pieces { could_be_one_bone(bone, piece) }

  side = if @side is :unknown { bone.side } else { @side }
  Element { kind: @kind, side, pieces: @pieces + [bone] }
}

// ## What's claimed

spec fn left_in_all(elements: [Element], kind: BoneType) -> Int {
  (if kind.is_paired { 2 * kind.count } else { kind.count })
    - elements.count(each => each.kind == kind)
}

spec fn left_on_side(elements: [Element], kind: BoneType, side: Side) -> Int {
  kind.count - elements.count(each => each.kind == kind and each.side == side)
}

// The bone is in that place, and nothing else has changed.
pub spec fn is_placed(before: [Element], bone: Bone, place: Place, after: [Element]) -> Bool {
  match place {
    :empty => after.size == before.size + 1
      and after[..before.size] == before
      and after[before.size].pieces == [bone]
    :joining(at) => at < before.size
      and after.size == before.size
      and after == before.with_item_at(at, after[at])
      and after[at].pieces == before[at].pieces + [bone]
  }
}

// A bone that fits is never refused. `grown` stands for anything that keeps Skeleton's rules, and
// not only for what `add` would make.
pub proof fn never_refuses_what_fits(
  skeleton: Skeleton,
  bone: Bone,
  place: Place,
  grown: Skeleton,
) {
  require every element in skeleton.elements { not element.pieces.has(bone) }
  require is_placed(skeleton.elements, bone, place, grown.elements)
  require identical(grown.proportions, skeleton.proportions)
  claim skeleton.has_place(bone, place)
  claim skeleton.is_compatible_with(bone)
}
