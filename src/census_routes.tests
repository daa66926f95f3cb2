import ./bones { Maturity }
import ./samples { Find, cervical, femur, rib, whole }
import ./wording { Group }

fn expect_true_evidence(bones: [Bone]) {
  for repeat in census.evidence(bones) {
    wording.expect_true_group(json.decode<Group>(json.encode(cite(repeat))), bones)
  }
}

test "evidence is true of three bones of a type, whatever their sides and maturities" {
  kind = each(femur(), cervical(), rib())
  sides = Side.all.filter(side => kind.can_be_on(side))
  expect_true_evidence(["A", "B", "C"].map(label => {
    whole(label, kind, each(sides), maturity: each(Maturity.all))
  }))
}

test "evidence is true of each bone that it cites" (finds: List<Find>) {
  expect_true_evidence(samples.bones_of(finds))
}
