// Tests that a message is true of the bones that it cites. It calls none of the program's rules or
// wording.
import ./bones { Bone }
import ./model { Tenths }

pub data Said { code: Text, message: Text, cited: List<Bone> }

// A reason names one bone as an example. The rest of it has to be true of all that it cites.
pub fn expect_true_reason(proportions: [Tenths], bone: Bone, said: Said) {
  truths = said.cited.filter_map(named => true_reason(proportions, bone, named, said))
  expect truths.has(said.message)
}

// Returns what a reason with that code may say of `named`, unless it's false of a bone that's
// cited.
fn true_reason(proportions: [Tenths], bone: Bone, named: Bone, said: Said) -> Text? {
  (cited, kind) = (said.cited, bone.kind)
  (is_true, sentence) = match said.code {
    "no_room" => {
      has = if kind.is_paired { "{kind.name} on each side" } else { copy kind.name }
      (
        cited.all(other => other.kind == kind) and cited.size >= kind.count,
        "One animal has {kind.count} of {has}, and there's no room for another.",
      )
    }
    "not_one_bone" => (
      cited.all(other => not model.is_one_animal([[bone, other]])),
      "It and {named.label} can't be fragments of one bone.",
    )
    "other_layer" => (
      cited.all(other => other.layer == named.layer) and bone.layer != named.layer,
      "It's from layer {bone.layer}, and {named.label} is from layer {named.layer}.",
    )
    "other_maturity" => (
      cited.all(other => other.maturity == named.maturity)
        and Set.of([bone.maturity, named.maturity, :unknown]).size == 3,
      "It's {bone.maturity.name}, and {named.label} is {named.maturity.name}.",
    )
    else => {
      fault = try said.code.strip_prefix("too_")
      rule = try proportions.first_where(
        each => cited.all(other => fault_by(each, bone, other) == fault)
      )
      both_ways = if rule.kind == rule.to { ", taken both ways round," } else { "" }
      (
        true,
        "At {length(bone)}, it's too {fault} for {named.label}, at {length(named)}. The length of "
          + "{rule.kind} over {rule.to}{both_ways} has to be {F64(rule.low) / 10} to {F64(rule.high) / 10}.",
      )
    }
  }

  if is_true { sentence } else { none }
}

// Says whether this one proportion makes the bone too "short" or too "long" for the other.
fn fault_by(rule: Tenths, bone: Bone, other: Bone) -> Str {
  if model.is_in_proportion([rule], [[bone, other]]) { return "neither" }
  grown = Bone { ..copy bone, is_broken: true }
  if model.is_in_proportion([rule], [[grown, other]]) { "short" } else { "long" }
}

fn length(bone: Bone) -> Text {
  if bone.is_broken { "{bone.length_mm} mm or more" } else { "{bone.length_mm} mm" }
}
