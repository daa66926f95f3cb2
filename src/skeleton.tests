import random { Rng }
import ./chains
import ./lengths { Lengths }
import ./model { Tenths }
import ./samples { Find, bones_of, broken, cervical, femur, humerus, proportions, whole }

test "each side has its own room, and a bone of unknown side takes up either" {
  var skeleton = Skeleton(proportions())
  expect skeleton.add(whole("A", femur(), :left), :empty)
  expect not skeleton.add(whole("B", femur(), :left), :empty)
  expect skeleton.add(whole("C", femur(), :unknown), :empty)
  expect not skeleton.add(whole("D", femur(), each(:right, :unknown)), :empty)
}

test "an animal has several of some bones" {
  var skeleton = Skeleton(proportions())
  expect ["A", "B", "C"].map(label => skeleton.add(whole(label, cervical(), :midline), :empty))
    == [true, true, false]
}

test "a bone has to suit every bone that's there, and not just one" {
  var skeleton = Skeleton(proportions())
  expect skeleton.add(whole("A", femur(), :left, 1000), :empty)
  expect skeleton.add(whole("B", femur(), :right, 1100), :empty)
  expect not skeleton.add(whole("C", humerus(), :left, each(769, 901)), :empty)
  expect skeleton.add(whole("D", humerus(), :left, 770), :empty)
}

test "fragments share a place only when they're joined" {
  var skeleton = Skeleton(proportions())
  expect skeleton.add(broken("A", femur(), :left), :empty)
  expect not skeleton.add(broken("B", femur(), :left), :empty)
  expect not skeleton.add(whole("C", femur(), :left), :joining(0))
  expect skeleton.add(broken("B", femur(), :left), :joining(0))
  expect skeleton.room(femur(), none) == 1
}

test "a join can't turn a fragment into a second left femur" {
  var skeleton = Skeleton(proportions())
  expect skeleton.add(broken("A", femur(), :unknown), :empty)
  expect skeleton.add(whole("B", femur(), :left), :empty)
  expect not skeleton.add(broken("C", femur(), :left), :joining(0))
  expect skeleton.add(broken("D", femur(), :right), :joining(0))
}

test "a bone is accepted exactly where the model allows it" (finds: List<Find>) {
  tenths = [
    Tenths { kind: "humerus", to: "femur", low: 7, high: 9 },
    Tenths { kind: "femur", to: "femur", low: 9, high: 11 },
  ]

  is_chaining = each(false, true)
  var skeleton = Skeleton(samples.proportions_of(tenths, is_chaining)), parts = List<List<Bone>>()
  for bone in bones_of(finds) {
    // Try to join each element, and then an empty place.
    for at in 0..=parts.size {
      is_joining = at < parts.size
      var grown = copy parts
      if is_joining { grown[at].push(bone) } else { grown.push([bone]) }

      is_allowed = model.is_one_animal(grown)
        and model.is_in_proportion(tenths, grown)
        and (not is_chaining or model.meets_every_chain(tenths, grown))
      expect skeleton.add(bone, if is_joining { :joining(at) } else { :empty }) == is_allowed
      if is_allowed {
        parts = grown
        break
      }
    }

    expect skeleton.elements.map(element => copy element.pieces) == parts
  }
}

// Draws some proportions that don't contradict each other.
fn draw_tenths(edit rng: Rng, kinds: [BoneType]) -> List<Tenths> {
  var tenths = List<Tenths>()
  for _ in 0..6 {
    (kind, to, low) = (kinds[rng.below(4)].name, kinds[rng.below(4)].name, 7 + rng.below(5))
    new = Tenths { kind, to, low, high: low + rng.below(4) }
    if tenths.any(each => model.is_between(each, kind, to)) { continue }
    if kind == to and not (new.low < 10 < new.high) { continue }
    direct = samples.proportions_of(tenths + [new], is_chaining: false).direct
    if chains.contradiction(direct) is none { tenths.push(new) }
  }

  tenths
}

test "with chaining, a bone fits its gap's lengths and the skeleton just if that could be completed" (
  seed: u64,
) {
  var rng = random.new(seed)
  kinds = [femur(), humerus(), cervical(), samples.rib()]
  tenths = draw_tenths(edit rng, kinds)
  var skeleton = Skeleton(samples.proportions_of(tenths, is_chaining: true))
  var parts = List<List<Bone>>()
  for at in 0..30 {
    kind = kinds[rng.below(4)]
    if skeleton.room(kind, none) == 0 { continue }

    // Most lengths are at the ends of the gap's, or just past them.
    Lengths { least, greatest } = Lengths.of(skeleton, kind.id)
    tried = [least - 1, least, greatest, greatest + 1, 500 + 10 * rng.below(100)].filter(
      each => 1 <= each <= 20_000
    )
    length_mm = tried[rng.below(tried.size)]
    bone = Bone {
      ..whole("B{at}", kind, if kind.is_paired { :unknown } else { :midline }, length_mm),
      is_broken: rng.below(3) == 0,
    }

    is_allowed = model.could_be_completed(tenths, kinds, parts + [[bone]])
    expect is_allowed == (length_mm <= greatest and (bone.is_broken or length_mm >= least))
    expect skeleton.add(bone, :empty) == is_allowed
    if is_allowed { parts.push([bone]) }
  }
}
