// A slow, plain account of what one animal can be, from SPEC.md and NOTES.md. It calls none of the
// program's rules.
import ./bones { Bone, Maturity, Side }

// Each inner list is the pieces of one bone.
pub fn is_one_animal(parts: [List<Bone>]) -> Bool {
  all = parts.flat_map(pieces => copy pieces)
  Set.of(all.map(bone => bone.layer)).size <= 1
    and Maturity.all.any(age => all.all(bone => bone.maturity == age or bone.maturity is :unknown))
    and parts.all(pieces => is_one_bone(pieces))
    and can_give_sides(parts)
}

fn is_one_bone(pieces: [Bone]) -> Bool {
  pieces.size == 1 or pieces.all(piece => piece.is_broken and piece.kind == pieces[0].kind)
}

// Tries each side for each bone in turn. `taken` has the type and side of those before.
pub fn can_give_sides(parts: [List<Bone>], taken: List<(Int, Side)> = []) -> Bool {
  pieces = parts.first() else return true
  kind = pieces[0].kind
  sides: List<Side> = if kind.is_paired { [:left, :right] } else { [:midline] }
  sides.any(side => {
    pieces.all(piece => piece.side == side or piece.side is :unknown)
      and taken.count(each => each == (kind.id, side)) < kind.count
      and can_give_sides(parts[1..], taken + [(kind.id, side)])
  })
}

// A bone of the type named `kind` is `low` to `high` tenths as long as one of `to`.
pub data Tenths { kind: Text, to: Text, low: Int, high: Int }

// This looks for full lengths that meet the proportions, for two bones at a time.
pub fn is_in_proportion(proportions: [Tenths], parts: [List<Bone>]) -> Bool {
  all = parts.flat_map(pieces => copy pieces)
  proportions.all(wanted => all.all(a => all.all(b => {
    if a.kind.name != wanted.kind or b.kind.name != wanted.to or a.label == b.label { return true }

    // If any will do, so will the recorded ones, or those with one grown to an end of the range.
    (x, y) = (a.length_mm, b.length_mm)
    wanted.low * y <= 10 * x <= wanted.high * y or [wanted.low, wanted.high].any(end => {
      (a.is_broken and end * y >= 10 * x) or (b.is_broken and 10 * x >= end * y)
    })
  })))
}

// Tries every way to share the bones out, joining fragments or not, and ignores proportions.
pub fn can_share_out(bones: [Bone], herd: List<List<List<Bone>>>) -> Bool {
  bone = bones.first() else return true
  for which, parts in herd {
    for at in 0..=parts.size {
      var grown = copy herd
      if at < parts.size { grown[which][at].push(bone) } else { grown[which].push([bone]) }
      if is_one_animal(grown[which]) and can_share_out(bones[1..], grown) { return true }
    }

    if parts.is_empty() { break }  // The animals after this are empty too.
  }

  false
}
