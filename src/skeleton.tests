import ./model { Tenths }
import ./samples { Find, bones_of, broken, cervical, femur, humerus, proportions, whole }

test "each side has its own room, and a bone of unknown side takes up either" {
  var skeleton = Skeleton(proportions())
  expect skeleton.add(whole("A", femur(), :left), :empty)
  expect not skeleton.add(whole("B", femur(), :left), :empty)
  expect skeleton.add(whole("C", femur(), :unknown), :empty)
  expect not skeleton.add(whole("D", femur(), each(:right, :unknown)), :empty)
}

test "an animal has several of some bones" {
  var skeleton = Skeleton(proportions())
  expect ["A", "B", "C"].map(label => skeleton.add(whole(label, cervical(), :midline), :empty))
    == [true, true, false]
}

test "a bone has to suit every bone that's there, and not just one" {
  var skeleton = Skeleton(proportions())
  expect skeleton.add(whole("A", femur(), :left, 1000), :empty)
  expect skeleton.add(whole("B", femur(), :right, 1100), :empty)
  expect not skeleton.add(whole("C", humerus(), :left, each(769, 901)), :empty)
  expect skeleton.add(whole("D", humerus(), :left, 770), :empty)
}

test "fragments share a place only when they're joined" {
  var skeleton = Skeleton(proportions())
  expect skeleton.add(broken("A", femur(), :left), :empty)
  expect not skeleton.add(broken("B", femur(), :left), :empty)
  expect not skeleton.add(whole("C", femur(), :left), :joining(0))
  expect skeleton.add(broken("B", femur(), :left), :joining(0))
  expect skeleton.room(femur(), none) == 1
}

test "a join can't turn a fragment into a second left femur" {
  var skeleton = Skeleton(proportions())
  expect skeleton.add(broken("A", femur(), :unknown), :empty)
  expect skeleton.add(whole("B", femur(), :left), :empty)
  expect not skeleton.add(broken("C", femur(), :left), :joining(0))
  expect skeleton.add(broken("D", femur(), :right), :joining(0))
}

test "a bone is accepted exactly where the model allows it" (finds: List<Find>) {
  tenths = [
    Tenths { kind: "humerus", to: "femur", low: 7, high: 9 },
    Tenths { kind: "femur", to: "femur", low: 9, high: 11 },
  ]

  is_chaining = each(false, true)
  var skeleton = Skeleton(samples.proportions_of(tenths, is_chaining)), parts = List<List<Bone>>()
  for bone in bones_of(finds) {
    // Try to join each element, and then an empty place.
    for at in 0..=parts.size {
      is_joining = at < parts.size
      var grown = copy parts
      if is_joining { grown[at].push(bone) } else { grown.push([bone]) }

      is_allowed = model.is_one_animal(grown)
        and model.is_in_proportion(tenths, grown)
        and (not is_chaining or model.meets_every_chain(tenths, grown))
      expect skeleton.add(bone, if is_joining { :joining(at) } else { :empty }) == is_allowed
      if is_allowed {
        parts = grown
        break
      }
    }

    expect skeleton.elements.map(element => copy element.pieces) == parts
  }
}
