import ./compatibility { Ratio }

// There are few types and few ratios, so that loops and ties are common.
type TypeId = Int where 0 <= it <= 5
type Slack = Int where 0 <= it <= 2
data Tie { kind: TypeId, to: TypeId, middle: Slack, below: Slack, above: Slack }

const ratios: List<Ratio> = [0.3, 0.5, 0.8, 1, 1.25, 2, 3]

fn direct_of(ties: [Tie]) -> Direct {
  var direct = Direct()
  for tie in ties {
    if tie.kind == tie.to or direct.has((tie.to, tie.kind)) { continue }
    at = 2 + tie.middle
    direct[(tie.kind, tie.to)] = Proportion {
      min: ratios[at - tie.below],
      max: ratios[at + tie.above],
    }
  }

  direct
}

data Exact { over: Int, under: Int }

// The most that the first type's length over the last's can be, by just the proportions on the way.
fn limit_along(direct: Direct, types: [Int]) -> Exact? {
  var over = 1, under = 1
  for at in 1..types.size {
    if direct.get((types[at - 1], types[at])) is some(proportion) {
      over *= proportion.max.units / 50
      under *= 20
    } else {
      over *= 20
      under *= (try direct.get((types[at], types[at - 1]))).min.units / 50
    }
  }

  Exact { over, under }
}

// The limit of each chain that goes on from `so_far` to `to`, and repeats no type on the way.
fn all_limits(direct: Direct, so_far: List<Int>, to: Int) -> List<Exact> {
  var limits = List<Exact>()
  for next in 0..=5 {
    limit = limit_along(direct, so_far + [next]) else continue
    if next == to {
      limits.push(limit)
    } else if not so_far.has(next) {
      limits.append(all_limits(direct, so_far + [next], to))
    }
  }

  limits
}

fn is_at_most(a: Exact, b: Exact) -> Bool { i128(a.over) * b.under <= i128(b.over) * a.under }

test "a contradiction is found whenever a loop can't be met, and is such a loop" (ties: List<Tie>) {
  direct = direct_of(ties)
  if contradiction(direct) is some(types) {
    expect Set.of(types).size == types.size
    round = types + [types[0]]
    expect [round, round.reversed()].any(
      way => limit_along(direct, way) is some(limit) and limit.over < limit.under
    )
  } else {
    for start in 0..=5 {
      expect all_limits(direct, [start], start).all(limit => limit.over >= limit.under)
    }
  }
}

test "the chain that's found is the tightest, whichever types are asked for" (
  ties: List<Tie>,
  ends: List<TypeId>,
) {
  var kept = List<Tie>()
  for tie in ties {
    if contradiction(direct_of(kept + [tie])) is none { kept.push(tie) }
  }

  direct = direct_of(kept)
  for count in 1..=min(ends.size, 5) {
    asked = ends[..count].map(end => Int(end))
    found = Chains.find(direct, Set.of(asked))
    for end in asked {
      for other in 0..=5 {
        expect_tightest(direct, found, end, other)
        expect_tightest(direct, found, other, end)
      }
    }
  }
}

fn expect_tightest(direct: Direct, found: Chains, from: Int, to: Int) {
  limits = all_limits(direct, [from], to)
  expect (found.limit(from, to) is none) == limits.is_empty()
  limit = found.limit(from, to) else return

  through = found.between(from, to)
  expect Set.of(through).size == through.size and not through.has(from) and not through.has(to)
  exact = limit_along(direct, [from] + through + [to]) else panic("that isn't a chain")
  expect limits.all(other => is_at_most(exact, other))
  for length_mm in [1, 7, 999, 1280, 19_999, 20_000] {
    expect min(length_mm * limit.over / limit.under, 20_000)
      == min(length_mm * exact.over / exact.under, 20_000)
  }
}

test "a type's proportion to itself is on no chain" {
  direct = Direct.of_pairs([((1, 1), Proportion { min: 0.9, max: 1.1 })])
  expect contradiction(direct) is none and Chains.find(direct, Set.of([1])).limit(1, 1) is none
}

test "a loop of 500 types is met exactly, or missed by one part in a million" {
  var direct = Direct()
  for at in 0..500 {
    ratio: Ratio = if at < 250 { 1000 } else { 0.001 }
    direct[((at + 1) % 500, at)] = Proportion { min: ratio, max: ratio }
  }

  expect contradiction(direct) is none
  expect Chains.find(direct, Set.of([100])).limit(400, 100) == Fraction { over: 1, under: 1 }
  direct[(1, 0)] = Proportion { min: 1, max: 999.999 }
  expect contradiction(direct)?.size == 500
}
