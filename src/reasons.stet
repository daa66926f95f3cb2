// Puts the objections to a bone into words.
import json { Json }
import ./bones { Bone, Label, TypeName }
import ./compatibility { Proportions, is_too_long_directly }
import ./verdicts { Cause, Objection }

// `bones` are the skeleton's bones that stand in the way. If it takes a chain of proportions to
// rule them all out, `through` has the types in between, in order from the refused bone's end.
pub data Reason is Json { code: Text, message: Text, bones: List<Label>, through: List<TypeName>? }

pub fn explain(proportions: Proportions, bone: Bone, objections: [Objection]) -> List<Reason> {
  // No bone that stands in the way is left out.
  claim every objection in objections {
    every other in objection.others {
      any reason in result {
        reason.code == code_of(objection.cause) and reason.bones.has(other.label)
      }
    }
  }

  // No reason is made up, or cites a bone that its objection doesn't.
  claim every reason in result {
    any objection in objections { is_reason_for(reason, objection) }
  }

  // A reason about length only cites bones of one type, so one proportion or chain rules them all
  // out.
  claim every reason in result {
    if reason.code == "too_long" or reason.code == "too_short" {
      any objection in objections {
        any example in objection.others { cites_only(reason, objection.others, example.kind.id) }
      }
    }
  }

  var reasons = List<Reason>()
  for objection in objections {
    // Each type has its own proportion, so lengths are explained a type at a time.
    is_length = objection.cause is :clash(:too_long | :too_short)
    for _, others in objection.others.group_by(other => if is_length { other.kind.id } else { 0 }) {
      through = chain_between(proportions, objection.cause, bone, others)
      reasons.push(Reason {
        code: code_of(objection.cause),
        message: message(proportions, objection.cause, bone, through, others[0]),
        bones: others.map(other => copy other.label),
        through: names_of(proportions, through),
      })

      prove if is_length {
        cites_only(reasons[reasons.size - 1], objection.others, others[0].kind.id)
      }
    }
  }

  reasons
}

spec fn is_reason_for(reason: Reason, objection: Objection) -> Bool {
  reason.code == code_of(objection.cause)
    and not reason.bones.is_empty()
    and every label in reason.bones {
      any other in objection.others { other.label == label }
    }
}

spec fn cites_only(reason: Reason, others: [Bone], type_id: Int) -> Bool {
  every label in reason.bones {
    any other in others { other.label == label and other.kind.id == type_id }
  }
}

fn code_of(cause: Cause) -> Text {
  match cause {
    :clash(clash) => clash.name
    :no_room => "no_room"
    :not_one_bone => "not_one_bone"
  }
}

// Returns the ids of the types in between, and no ids unless it takes a chain to rule `others` out.
// They're of one type, so the tightest chain rules out any that their direct proportion does.
fn chain_between(proportions: Proportions, cause: Cause, bone: Bone, others: [Bone]) -> List<Int> {
  (own, theirs) = (bone.kind.id, others[0].kind.id)
  match cause {
    :clash(:too_long) if not others.all(other => is_too_long_directly(proportions, bone, other)) =>
      proportions.chains.between(own, theirs)
    :clash(:too_short) if not others.all(other => is_too_long_directly(proportions, other, bone)) =>
      proportions.chains.between(theirs, own).reversed()
    else => []
  }
}

fn names_of(proportions: Proportions, type_ids: [Int]) -> List<TypeName>? {
  if type_ids.is_empty() { none } else { type_ids.map(id => copy proportions.names[id]) }
}

// `other` is an example of the bones that stand in the way.
fn message(
  proportions: Proportions,
  cause: Cause,
  bone: Bone,
  through: [Int],
  other: Bone,
) -> Text {
  match cause {
    :no_room => {
      each_side = if bone.kind.is_paired { " on each side" } else { "" }
      "One animal has {bone.kind.count} of {bone.kind.name}{each_side}, and there's no room for another."
    }
    :not_one_bone => "It and {other.label} can't be fragments of one bone."
    :clash(:other_layer) =>
      "It's from layer {bone.layer}, and {other.label} is from layer {other.layer}."
    :clash(:other_maturity) =>
      "It's {bone.maturity.name}, and {other.label} is {other.maturity.name}."
    :clash(:too_long) => length_message(proportions, "long", bone, through, other)
    :clash(:too_short) => length_message(proportions, "short", bone, through, other)
  }
}

type Named { id: Int, name: Str }

fn length_message(
  proportions: Proportions,
  fault: Str,
  bone: Bone,
  through: [Int],
  other: Bone,
) -> Text {
  var said = "At {length(bone)}, it's too {fault} for {other.label}, at {length(other)}."
  var from = Named { id: bone.kind.id, name: bone.kind.name }
  for id in through {
    to = Named { id, name: proportions.names[id] }
    said.add(" {describe_proportion(proportions, from, to)}")
    from = to
  }

  // A chain that goes out and back by one proportion has given it already.
  if through.size == 1 and bone.kind == other.kind { return said }
  "{said} {describe_proportion(proportions, from, Named { id: other.kind.id, name: other.kind.name })}"
}

// It's given the way round that the lead set it.
fn describe_proportion(proportions: Proportions, a: Named, b: Named) -> Text {
  (kind, to) = if proportions.direct.has((a.id, b.id)) { (a, b) } else { (b, a) }
  proportion =
    proportions.direct.get((kind.id, to.id)) else panic("only a proportion rules out a length")
  (low, high) = (proportion.min.text(), proportion.max.text())
  both_ways = if kind.id == to.id { ", taken both ways round," } else { "" }
  "The length of {kind.name} over {to.name}{both_ways} has to be "
    + "{low.without_trailing_zeros()} to {high.without_trailing_zeros()}."
}

fn length(bone: Bone) -> Text {
  "{bone.length_mm} mm{if bone.is_broken { " or more" } else { "" }}"
}
