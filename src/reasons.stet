// Puts the objections to a bone into words.
import error
import json { Json }
import server/http
import ./bones { Bone, Label }
import ./compatibility { Proportions }
import ./skeleton { Place, Skeleton }
import ./verdicts { Cause, Objection }

// `bones` are the skeleton's bones that stand in the way.
pub data Reason is Json { code: Text, message: Text, bones: List<Label> }

pub fn explain(proportions: Proportions, bone: Bone, objections: [Objection]) -> List<Reason> {
  // No bone that stands in the way is left out.
  claim every objection in objections {
    every other in objection.others {
      any reason in result {
        reason.code == code_of(objection.cause) and reason.bones.has(other.label)
      }
    }
  }

  // No reason is made up, or cites a bone that its objection doesn't.
  claim every reason in result {
    any objection in objections { is_reason_for(reason, objection) }
  }

  // A reason about length only cites bones of one type, so one proportion rules them all out.
  claim every reason in result {
    if reason.code == "too_long" or reason.code == "too_short" {
      any objection in objections {
        any example in objection.others { cites_only(reason, objection.others, example.kind.id) }
      }
    }
  }

  var reasons = List<Reason>()
  for objection in objections {
    // Each type has its own proportion, so lengths are explained a type at a time.
    is_length = objection.cause is :clash(:too_long | :too_short)
    for _, others in objection.others.group_by(other => if is_length { other.kind.id } else { 0 }) {
      reasons.push(Reason {
        code: code_of(objection.cause),
        message: message(proportions, objection.cause, bone, others[0]),
        bones: others.map(other => copy other.label),
      })

      prove if is_length {
        cites_only(reasons[reasons.size - 1], objection.others, others[0].kind.id)
      }
    }
  }

  reasons
}

spec fn is_reason_for(reason: Reason, objection: Objection) -> Bool {
  reason.code == code_of(objection.cause)
    and not reason.bones.is_empty()
    and every label in reason.bones {
      any other in objection.others { other.label == label }
    }
}

spec fn cites_only(reason: Reason, others: [Bone], type_id: Int) -> Bool {
  every label in reason.bones {
    any other in others { other.label == label and other.kind.id == type_id }
  }
}

fn code_of(cause: Cause) -> Text {
  match cause {
    :clash(clash) => clash.name
    :no_room => "no_room"
    :not_one_bone => "not_one_bone"
  }
}

// `other` is an example of the bones that stand in the way.
fn message(proportions: Proportions, cause: Cause, bone: Bone, other: Bone) -> Text {
  match cause {
    :no_room => {
      each_side = if bone.kind.is_paired { " on each side" } else { "" }
      "One animal has {bone.kind.count} of {bone.kind.name}{each_side}, and there's no room for another."
    }
    :not_one_bone => "It and {other.label} can't be fragments of one bone."
    :clash(:other_layer) =>
      "It's from layer {bone.layer}, and {other.label} is from layer {other.layer}."
    :clash(:other_maturity) =>
      "It's {bone.maturity.name}, and {other.label} is {other.maturity.name}."
    :clash(:too_long) => length_message(proportions, "long", bone, other)
    :clash(:too_short) => length_message(proportions, "short", bone, other)
  }
}

fn length_message(proportions: Proportions, fault: Str, bone: Bone, other: Bone) -> Text {
  is_as_given = proportions.has((bone.kind.id, other.kind.id))
  (kind, to) = if is_as_given { (bone.kind, other.kind) } else { (other.kind, bone.kind) }
  proportion = proportions.get((kind.id, to.id)) else panic("only a proportion rules out a length")
  (low, high) = (proportion.min.text(), proportion.max.text())
  both_ways = if kind == to { ", taken both ways round," } else { "" }
  "At {length(bone)}, it's too {fault} for {other.label}, at {length(other)}. "
    + "The length of {kind.name} over {to.name}{both_ways} has to be "
    + "{low.without_trailing_zeros()} to {high.without_trailing_zeros()}."
}

fn length(bone: Bone) -> Text {
  "{bone.length_mm} mm{if bone.is_broken { " or more" } else { "" }}"
}

// ## Refusals

data Misfit is Json { error: Text, code: Text, skeleton: Int, bone: Label, reasons: List<Reason> }

const misfit_code: Str = "does_not_fit"

// Returns the 409 for a bone that can't be in that place in the skeleton with this id.
pub fn misfit(built: Skeleton, id: Int, bone: Bone, place: Place) -> error.Error {
  body = json.encode(Misfit {
    error: "{bone.label} wouldn't fit skeleton {id}",
    code: misfit_code,
    skeleton: id,
    bone: bone.label,
    reasons: explain(built.proportions, bone, verdicts.objections(built, bone, place)),
  })

  error.with_attachment(error.conflict("a bone wouldn't fit"), misfit_code, body.into_bytes())
}

// The server's replies to failures. They're the usual ones, except that a misfit has its reasons.
pub fn respond(request: http.Request, failure: error.Error) -> http.Response {
  for (name, body) in failure.attachments() {
    if name == misfit_code {
      return http.json(409, body.utf8() else panic("it's our own JSON"))
    }
  }

  http.json_errors(request, failure)
}
