// A slow, plain account of what one animal can be, from SPEC.md and NOTES.md. It calls none of the
// program's rules.
import ./bones { Bone, BoneType, Maturity, Side }

// Each inner list is the pieces of one bone.
pub fn is_one_animal(parts: [List<Bone>]) -> Bool {
  all = parts.flat_map(pieces => copy pieces)
  Set.of(all.map(bone => bone.layer)).size <= 1
    and Maturity.all.any(age => all.all(bone => bone.maturity == age or bone.maturity is :unknown))
    and parts.all(pieces => is_one_bone(pieces))
    and can_give_sides(parts)
}

fn is_one_bone(pieces: [Bone]) -> Bool {
  pieces.size == 1 or pieces.all(piece => piece.is_broken and piece.kind == pieces[0].kind)
}

// Tries each side for each bone in turn. `taken` has the type and side of those before.
pub fn can_give_sides(parts: [List<Bone>], taken: List<(Int, Side)> = []) -> Bool {
  pieces = parts.first() else return true
  kind = pieces[0].kind
  sides: List<Side> = if kind.is_paired { [:left, :right] } else { [:midline] }
  sides.any(side => {
    pieces.all(piece => piece.side == side or piece.side is :unknown)
      and taken.count(each => each == (kind.id, side)) < kind.count
      and can_give_sides(parts[1..], taken + [(kind.id, side)])
  })
}

// A bone of the type named `kind` is `low` to `high` tenths as long as one of `to`.
pub data Tenths { kind: Text, to: Text, low: Int, high: Int }

// This looks for full lengths that meet the proportions, for two bones at a time.
pub fn is_in_proportion(proportions: [Tenths], parts: [List<Bone>]) -> Bool {
  all = parts.flat_map(pieces => copy pieces)
  proportions.all(wanted => all.all(a => all.all(b => {
    if a.kind.name != wanted.kind or b.kind.name != wanted.to or a.label == b.label { return true }

    // If any will do, so will the recorded ones, or those with one grown to an end of the range.
    (x, y) = (a.length_mm, b.length_mm)
    wanted.low * y <= 10 * x <= wanted.high * y or [wanted.low, wanted.high].any(end => {
      (a.is_broken and end * y >= 10 * x) or (b.is_broken and 10 * x >= end * y)
    })
  })))
}

// ## Chains

// Every chain from the first of `so_far` to `to` that repeats no type on the way, with both ends.
pub fn chains(proportions: [Tenths], so_far: List<Text>, to: Str) -> List<List<Text>> {
  last = so_far[so_far.size - 1]
  var found = List<List<Text>>()
  for each in proportions {
    if each.kind != last and each.to != last { continue }
    next = if each.kind == last { each.to } else { each.kind }
    if next == to {
      found.push(so_far + [next])
    } else if not so_far.has(next) {
      found.append(chains(proportions, so_far + [next], to))
    }
  }

  found
}

pub fn is_between(proportion: Tenths, a: Str, b: Str) -> Bool {
  (proportion.kind == a and proportion.to == b) or (proportion.kind == b and proportion.to == a)
}

// Whether a chain rules out a length of `first` for its first type, as too long for one of `last`
// for its last. It's false if that isn't a chain.
pub fn exceeds(proportions: [Tenths], chain: [Text], first: Int, last: Int) -> Bool {
  var actual = first, allowed = last
  for at in 1..chain.size {
    step =
      proportions.first_where(each => is_between(each, chain[at - 1], chain[at])) else return false
    is_as_given = step.kind == chain[at - 1]
    actual *= if is_as_given { 10 } else { step.low }
    allowed *= if is_as_given { step.high } else { 10 }
  }

  actual > allowed
}

pub fn meets_every_chain(proportions: [Tenths], parts: [List<Bone>]) -> Bool {
  all = parts.flat_map(pieces => copy pieces)
  all.all(a => all.all(b => {
    if b.is_broken or a.label == b.label { return true }
    ways = chains(proportions, [a.kind.name], b.kind.name)
    not ways.any(chain => exceeds(proportions, chain, a.length_mm, b.length_mm))
  }))
}

// Whether some lengths for the missing and broken bones meet all of the proportions at once. It
// follows no chains. It starts each bone as short as it can be, and lengthens any that's too short
// for another, until none is or that's a whole one. The proportions mustn't contradict each other.
pub fn could_be_completed(proportions: [Tenths], kinds: [BoneType], parts: [List<Bone>]) -> Bool {
  var animal = parts.map(pieces => Guess {
    kind: pieces[0].kind.name,
    over: pieces.map(piece => piece.length_mm).max() else panic("a bone has a piece"),
    is_fixed: not pieces[0].is_broken,
  })

  for kind in kinds {
    while animal.count(each => each.kind == kind.name)
        < kind.count * if kind.is_paired { 2 } else { 1 } {
      animal.push(Guess { kind: kind.name, over: 0, is_fixed: false })
    }
  }

  while first_too_short(proportions, animal) is some((at, over, under)) {
    if animal[at].is_fixed { return false }
    animal[at].over = over / over.gcd(under)
    animal[at].under = under / over.gcd(under)
  }

  true
}

// Its length is `over` / `under`.
data Guess { kind: Text, over: Int, under: Int = 1, is_fixed: Bool }

// Returns its position, and the length that it needs.
fn first_too_short(proportions: [Tenths], animal: [Guess]) -> (Int, Int, Int)? {
  for rule in proportions {
    for i, a in animal {
      for j, b in animal {
        if a.kind != rule.kind or b.kind != rule.to { continue }
        (x, y) = (a.over * b.under, b.over * a.under)
        if 10 * x < rule.low * y { return (i, rule.low * b.over, 10 * b.under) }
        if 10 * x > rule.high * y { return (j, 10 * a.over, rule.high * a.under) }
      }
    }
  }

  none
}

// ## The minimum

// Tries every way to share the bones out, joining fragments or not, and ignores proportions.
pub fn can_share_out(bones: [Bone], herd: List<List<List<Bone>>>) -> Bool {
  bone = bones.first() else return true
  for which, parts in herd {
    for at in 0..=parts.size {
      var grown = copy herd
      if at < parts.size { grown[which][at].push(bone) } else { grown[which].push([bone]) }
      if is_one_animal(grown[which]) and can_share_out(bones[1..], grown) { return true }
    }

    if parts.is_empty() { break }  // The animals after this are empty too.
  }

  false
}
