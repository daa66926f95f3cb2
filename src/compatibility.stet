// Whether two bones could come from one animal, and whether two fragments could be one bone.
import sql { Row }
import ./bones { Bone, Maturity, Millimeters, Side, TypeName, max_length_mm }
import ./chains { Chains, Direct }

pub type Ratio = Decimal(3) where 0.001 <= it <= 1000

// In one animal, a bone of one type is `min` to `max` times as long as a bone of another.
pub data Proportion { min: Ratio, max: Ratio } where min <= max
pub Proportion is Row

// A pair of types that has no proportion or chain may have any lengths. While chaining is off,
// there are no chains.
pub data Proportions {
  direct: Direct,
  chains: Frozen<Chains> = Frozen.of(Chains.empty()),
  names: Map<Int, TypeName> = Map(),  // of the types that a chain may pass through
}

// A reason why one bone can't share an animal with another.
pub type Clash = other_layer | other_maturity | too_long | too_short

pub fn has_clash(clash: Clash, proportions: Proportions, bone: Bone, other: Bone) -> Bool {
  claim result == match clash {
    :other_layer => bone.layer != other.layer
    :other_maturity => bone.maturity != other.maturity
      and bone.maturity is not :unknown
      and other.maturity is not :unknown
    :too_long => is_over_max(proportions, bone, other)
      or is_under_min(proportions, other, bone)
      or is_over_chain(proportions, bone, other)
    :too_short => is_under_min(proportions, bone, other)
      or is_over_max(proportions, other, bone)
      or is_over_chain(proportions, other, bone)
  }

  match clash {
    :other_layer => bone.layer != other.layer
    :other_maturity => maturities_differ(bone.maturity, other.maturity)
    :too_long => is_too_long(proportions, bone, other)
    :too_short => is_too_long(proportions, other, bone)
  }
}

pub fn are_compatible(proportions: Proportions, a: Bone, b: Bone) -> Bool {
  claim result
    == (a.layer == b.layer
      and (a.maturity == b.maturity or a.maturity is :unknown or b.maturity is :unknown)
      and are_in_proportion(proportions, a, b)
      and are_in_proportion(proportions, b, a))

  could_be_one_carcass(a, b)
    and not is_too_long(proportions, a, b)
    and not is_too_long(proportions, b, a)
}

// The part of being compatible that doesn't depend on the lead's proportions.
pub fn could_be_one_carcass(a: Bone, b: Bone) -> Bool {
  claim result
    == (a.layer == b.layer
      and (a.maturity == b.maturity or a.maturity is :unknown or b.maturity is :unknown))

  a.layer == b.layer and not maturities_differ(a.maturity, b.maturity)
}

pub fn could_be_one_bone(a: Bone, b: Bone) -> Bool {
  claim result
    == (a.is_broken
      and b.is_broken
      and a.kind == b.kind
      and a.layer == b.layer
      and (a.side == b.side or a.side is :unknown or b.side is :unknown)
      and (a.maturity == b.maturity or a.maturity is :unknown or b.maturity is :unknown))

  a.is_broken
    and b.is_broken
    and a.kind == b.kind
    and not sides_differ(a.side, b.side)
    and could_be_one_carcass(a, b)
}

fn maturities_differ(a: Maturity, b: Maturity) -> Bool {
  a != b and a != :unknown and b != :unknown
}

fn sides_differ(a: Side, b: Side) -> Bool { a != b and a != :unknown and b != :unknown }

// If `bone` is broken it was longer still, so that's no excuse. If `other` is, it may have been as
// long as it needs to be. Ratios are compared exactly.
fn is_too_long(proportions: Proportions, bone: Bone, other: Bone) -> Bool {
  if other.is_broken { return false }
  if is_too_long_directly(proportions, bone, other) { return true }
  proportions.chains.limit(bone.kind.id, other.kind.id) is some(limit)
    and bone.length_mm * limit.under > limit.over * other.length_mm
}

// This goes by the proportion between their own two types, and by no chain.
pub fn is_too_long_directly(proportions: Proportions, bone: Bone, other: Bone) -> Bool {
  claim result == (is_over_max(proportions, bone, other) or is_under_min(proportions, other, bone))

  if other.is_broken { return false }
  if proportions.direct.get((bone.kind.id, other.kind.id)) is some(proportion)
      and bone.length_mm * 1000 > proportion.max.units * other.length_mm {
    return true
  }

  proportions.direct.get((other.kind.id, bone.kind.id)) is some(inverse)
    and other.length_mm * 1000 < inverse.min.units * bone.length_mm
}

// The greatest length at which a bone of that type isn't too long for `other`.
pub fn longest_beside(proportions: Proportions, type_id: Int, other: Bone) -> Int {
  claim 0 <= result <= 20_000
  claim every bone: Bone {
    if bone.kind.id == type_id {
      has_clash(:too_long, proportions, bone, other) == (bone.length_mm > result)
    }
  }

  var longest = max_length_mm
  if other.is_broken { return longest }
  if proportions.direct.get((type_id, other.kind.id)) is some(proportion) {
    longest = min(longest, proportion.max.units * other.length_mm / 1000)
  }

  if proportions.direct.get((other.kind.id, type_id)) is some(inverse) {
    longest = min(longest, other.length_mm * 1000 / inverse.min.units)
  }

  if proportions.chains.limit(type_id, other.kind.id) is some(limit) {
    longest = min(longest, limit.over * other.length_mm / limit.under)
  }

  longest
}

// The least length at which a whole bone of that type isn't too short for `other`.
pub fn shortest_beside(proportions: Proportions, type_id: Int, other: Bone) -> Int {
  claim every bone: Bone {
    if bone.kind.id == type_id {
      has_clash(:too_short, proportions, bone, other)
        == (not bone.is_broken and bone.length_mm < result)
    }
  }

  var shortest = 1
  if proportions.direct.get((type_id, other.kind.id)) is some(proportion) {
    shortest = max(shortest, (proportion.min.units * other.length_mm).ceil_div(1000))
  }

  if proportions.direct.get((other.kind.id, type_id)) is some(inverse) {
    shortest = max(shortest, (other.length_mm * 1000).ceil_div(inverse.max.units))
  }

  if proportions.chains.limit(other.kind.id, type_id) is some(limit) {
    if limit.over == 0 { return max_length_mm + 1 }
    shortest = max(shortest, (other.length_mm * limit.under).ceil_div(limit.over))
  }

  shortest
}

// ## What's claimed

spec fn are_in_proportion(proportions: Proportions, a: Bone, b: Bone) -> Bool {
  not is_under_min(proportions, a, b)
    and not is_over_max(proportions, a, b)
    and not is_over_chain(proportions, a, b)
}

spec fn is_under_min(proportions: Proportions, a: Bone, b: Bone) -> Bool {
  proportion = proportions.direct.get((a.kind.id, b.kind.id)) else return false
  not a.is_broken and 1000 * a.length_mm < proportion.min.units * b.length_mm
}

spec fn is_over_max(proportions: Proportions, a: Bone, b: Bone) -> Bool {
  proportion = proportions.direct.get((a.kind.id, b.kind.id)) else return false
  not b.is_broken and 1000 * a.length_mm > proportion.max.units * b.length_mm
}

spec fn is_over_chain(proportions: Proportions, a: Bone, b: Bone) -> Bool {
  limit = proportions.chains.limit(a.kind.id, b.kind.id) else return false
  not b.is_broken and limit.under * a.length_mm > limit.over * b.length_mm
}

// Two bones that belonged together still do after one is broken, however little is left of it.
pub proof fn breaking_never_separates(
  proportions: Proportions,
  a: Bone,
  b: Bone,
  left: Millimeters,
) {
  require are_compatible(proportions, a, b), left <= a.length_mm
  claim are_compatible(proportions, Bone { ..a, is_broken: true, length_mm: left }, b)
  claim are_compatible(proportions, b, Bone { ..a, is_broken: true, length_mm: left })
}

pub proof fn fragment_is_never_too_short(proportions: Proportions, bone: Bone, other: Bone) {
  claim if bone.is_broken { not has_clash(:too_short, proportions, bone, other) }
}

pub proof fn every_clash_has_a_reason(proportions: Proportions, bone: Bone, other: Bone) {
  claim are_compatible(proportions, bone, other)
    == Clash.all.all(clash => not has_clash(clash, proportions, bone, other))
}
