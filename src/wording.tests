// Tests that a message is true of the bones that it cites. It calls none of the program's rules or
// wording.
import json { Json }
import ./bones { Bone, Side }
import ./model { Tenths }

// ## Reasons

pub data Said { code: Text, message: Text, cited: List<Bone>, through: List<Text>? }

// A reason names one bone as an example. The rest of it has to be true of all that it cites.
pub fn expect_true_reason(proportions: [Tenths], bone: Bone, said: Said) {
  truths = said.cited.filter_map(named => true_reason(proportions, bone, named, said))
  expect truths.has(said.message)
  expect said.through is none or said.code.starts_with("too_")
}

// Returns what a reason with that code may say of `named`, unless it's false of a bone that's
// cited.
fn true_reason(proportions: [Tenths], bone: Bone, named: Bone, said: Said) -> Text? {
  (cited, kind) = (said.cited, bone.kind)
  (is_true, sentence) = match said.code {
    "no_room" => {
      has = if kind.is_paired { "{kind.name} on each side" } else { copy kind.name }
      (
        cited.all(other => other.kind == kind) and cited.size >= kind.count,
        "One animal has {kind.count} of {has}, and there's no room for another.",
      )
    }
    "not_one_bone" => (
      cited.all(other => not model.is_one_animal([[bone, other]])),
      "It and {named.label} can't be fragments of one bone.",
    )
    "other_layer" => (
      cited.all(other => other.layer == named.layer) and bone.layer != named.layer,
      "It's from layer {bone.layer}, and {named.label} is from layer {named.layer}.",
    )
    "other_maturity" => (
      cited.all(other => other.maturity == named.maturity)
        and Set.of([bone.maturity, named.maturity, :unknown]).size == 3,
      "It's {bone.maturity.name}, and {named.label} is {named.maturity.name}.",
    )
    else => {
      fault = try said.code.strip_prefix("too_")
      direct = proportions.filter(each => cited.all(other => fault_by(each, bone, other) == fault))
      rules = if direct.is_empty() {
        try chain_of(proportions, bone, fault, said)
      } else {
        copy direct
      }

      (
        direct.is_empty() == (said.through is not none),
        "At {length(bone)}, it's too {fault} for {named.label}, at {length(named)}. "
          + rules.map(describe).join(" "),
      )
    }
  }

  if is_true { sentence } else { none }
}

// Returns the proportions on the chain that a reason gives, if it repeats no type, and rules out
// every bone that's cited.
fn chain_of(proportions: [Tenths], bone: Bone, fault: Str, said: Said) -> List<Tenths>? {
  through = try said.through
  ends: List<Text> = [bone.kind.name, said.cited[0].kind.name]
  if Set.of(through).size < through.size or ends.any(end => through.has(end)) { return none }

  chain = [ends[0]] + through + [ends[1]]
  for other in said.cited {
    is_ruled_out = if fault == "long" {
      not other.is_broken and model.exceeds(proportions, chain, bone.length_mm, other.length_mm)
    } else {
      not bone.is_broken
        and model.exceeds(proportions, chain.reversed(), other.length_mm, bone.length_mm)
    }

    if other.kind.name != ends[1] or not is_ruled_out { return none }
  }

  var rules = List<Tenths>()
  for at in 1..chain.size {
    rules.push_unique(
      try proportions.first_where(each => model.is_between(each, chain[at - 1], chain[at]))
    )
  }

  rules
}

fn describe(rule: Tenths) -> Text {
  both_ways = if rule.kind == rule.to { ", taken both ways round," } else { "" }
  "The length of {rule.kind} over {rule.to}{both_ways} has to be {F64(rule.low) / 10} to {F64(rule.high) / 10}."
}

// Says whether this one proportion makes the bone too "short" or too "long" for the other.
fn fault_by(rule: Tenths, bone: Bone, other: Bone) -> Str {
  if model.is_in_proportion([rule], [[bone, other]]) { return "neither" }
  grown = Bone { ..copy bone, is_broken: true }
  if model.is_in_proportion([rule], [[grown, other]]) { "short" } else { "long" }
}

fn length(bone: Bone) -> Text {
  if bone.is_broken { "{bone.length_mm} mm or more" } else { "{bone.length_mm} mm" }
}

// ## The minimum

// A group of evidence, as it's sent.
pub data Group {
  animals: Int,
  layer: Int,
  kind: Text,
  side: Side?,
  per_animal: Int,
  bones: List<Text>,
  message: Text,
}

pub Group is Json { kind as "type" }

// Its fields and its message have to be true of each of the bones that it cites.
pub fn expect_true_group(group: Group, quarry: [Bone]) {
  cited = quarry.filter(bone => group.bones.has(bone.label))
  expect cited.size == group.bones.size > 0
  for bone in cited {
    expect bone.layer == group.layer and bone.kind.name == group.kind
    expect group.side is none or (group.side == bone.side and bone.side is not :unknown)
  }

  kind = cited[0].kind
  is_both_sides = kind.is_paired and group.side is none
  expect group.per_animal == if is_both_sides { 2 * kind.count } else { kind.count }
  expect (group.animals - 1) * group.per_animal < cited.size <= group.animals * group.per_animal

  var words = List<Text>()
  maturities = Set.of(cited.map(bone => bone.maturity)).keys()
  if maturities is [shared] and shared is not :unknown { words.push(shared.name) }
  if group.side is some(side) and side is not :midline { words.push(side.name) }
  words.push(kind.name)
  expect group.message
    == "Layer {group.layer} has {cited.size} of {words.join(" ")}, and one animal has {group.per_animal}, "
      + "so that takes {group.animals} animal{if group.animals == 1 { "" } else { "s" }}."
}
