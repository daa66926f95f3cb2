// The server's replies to failures. Two kinds of 409 have bodies of their own, and the rest are the
// library's usual ones.
import error
import json { Json }
import server/http
import ./bones { Bone, Label, TypeName }
import ./reasons { Reason }
import ./skeleton { Place, Skeleton }
import ./verdicts

data Misfit is Json { error: Text, code: Text, skeleton: Int, bone: Label, reasons: List<Reason> }

// Returns the 409 for a bone that can't be in that place in the skeleton with this id.
pub fn misfit(built: Skeleton, id: Int, bone: Bone, place: Place) -> error.Error {
  conflict_with_body("a bone wouldn't fit", json.encode(Misfit {
    error: "{bone.label} wouldn't fit skeleton {id}",
    code: "does_not_fit",
    skeleton: id,
    bone: bone.label,
    reasons: reasons.explain(built.proportions, bone, verdicts.objections(built, bone, place)),
  }))
}

data Contradiction is Json { error: Text, code: Text, types: List<TypeName> }

// Returns the 409 for a loop of types whose proportions can't all be met.
pub fn contradiction(types: List<TypeName>) -> error.Error {
  conflict_with_body("the proportions contradict each other", json.encode(Contradiction {
    error: "no lengths could meet all of the proportions round these types",
    code: "contradictory_proportions",
    types,
  }))
}

// A failure has no body, so one is carried to `respond` as an attachment of this name.
const body_name: Str = "refusal"

fn conflict_with_body(for_log: error.Sentence, take body: Text) -> error.Error {
  error.with_attachment(error.conflict(for_log), body_name, body.into_bytes())
}

pub fn respond(request: http.Request, failure: error.Error) -> http.Response {
  for (name, body) in failure.attachments() {
    if name == body_name {
      return http.json(409, body.utf8() else panic("it's our own JSON"))
    }
  }

  http.json_errors(request, failure)
}
