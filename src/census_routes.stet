// The route that gives the minimum number of animals, and the bones that prove it.
import json { Json }
import server/db
import server/http
import server/verbs { Verbs }
import ./access { Member }
import ./bones { Bone, Label, Layer, Side, TypeName }
import ./census { Repeat }
import ./quarry

pub fn add_routes(edit router: access.Router) { router.read("GET /minimum", show_minimum) }

// There's no `side` if both sides were counted together.
data Citation {
  animals: Int,
  layer: Layer,
  kind: TypeName,
  side: Side?,
  per_animal: Int,
  bones: List<Label>,
  message: Text,
}

Citation is Json { kind as "type" }

data Minimum is Json { animals: Int, evidence: List<Citation> }

// Every bone counts, whether or not it's in a skeleton.
fn show_minimum(_: Member, request: http.Request) -> Minimum {
  found = db.all<Bone>("select * from {quarry.all_bones()} order by layer, label")
  request.compute(() => {
    evidence = census.evidence(found)
    Minimum { animals: census.minimum(evidence), evidence: evidence.map(cite) }
  })
}

fn cite(repeat: Repeat) -> Citation {
  first = repeat.bones.first() else panic("a repeat is only kept if it proves an animal")
  per_animal = repeat.kind.per_animal(repeat.side)
  is_one_maturity =
    first.maturity is not :unknown and repeat.bones.all(bone => bone.maturity == first.maturity)
  maturity = if is_one_maturity { "{first.maturity.name} " } else { "" }
  side = if repeat.kind.is_paired and repeat.side is some(known) { "{known.name} " } else { "" }
  Citation {
    animals: repeat.animals(),
    layer: first.layer,
    kind: repeat.kind.name,
    side: repeat.side,
    per_animal,
    bones: repeat.bones.map(bone => copy bone.label),
    message: "Layer {first.layer} has {repeat.bones.size} of {maturity}{side}{repeat.kind.name}, and one "
      + "animal has {per_animal}, so that takes {repeat.animals().with_noun("animal", "animals")}.",
  }
}
