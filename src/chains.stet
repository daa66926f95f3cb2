// Follows the proportions from one type to another, through any others.
import ./bones { max_length_mm }
import ./compatibility { Proportion }
import ./fractions { Factor, Fraction, Product }

// The proportions as the lead set them. The keys are the ids of their two types.
pub type Direct = Map<(Int, Int), Proportion>

// The tightest chains between one type and each other, by that other's id. `previous` is the next
// type on the way back. The first type has an entry too, for the tightest chain that returns to it.
type Tree = Map<Int, Link>
type Link { limit: Fraction, previous: Int }

// A type's tree in `longest` limits its length over the others', and the one in `shortest` limits
// theirs over its own.
pub type Chains { longest: Map<Int, Tree>, shortest: Map<Int, Tree> }

pub fn Chains.empty() -> Chains { Chains { longest: Map(), shortest: Map() } }

// Finds the chains that have one of these types at either end. The proportions mustn't contradict
// each other.
pub fn Chains.find(direct: Direct, ends: Set<Int>) -> Chains {
  forward = Network(direct, is_inverted: false)
  starts = forward.all().filter(at => ends.has(forward.type_ids[at]))

  // One tree for every type covers every pair, which may be less work than two for each end.
  if 2 * starts.size >= forward.type_ids.size {
    return Chains { longest: forward.trees(forward.all()), shortest: Map() }
  }

  Chains {
    longest: forward.trees(starts),
    shortest: Network(direct, is_inverted: true).trees(starts),
  }
}

// The most that the length of a `from` over that of a `to` can be, if a chain ties them. It's exact
// for any two lengths that can be recorded.
pub fn Chains.limit(self, from: Int, to: Int) -> Fraction? {
  if @longest.get(from) is some(tree) { return tree.get(to)?.limit }
  (try @shortest.get(to)).get(from)?.limit
}

// The types in between, on the chain that sets that limit, in order from `from`.
pub fn Chains.between(self, from: Int, to: Int) -> List<Int> {
  if @longest.get(from) is some(tree) { return way_back(tree, to, from).reversed() }
  way_back(@shortest[to], from, to)
}

fn way_back(tree: Tree, leaf: Int, root: Int) -> List<Int> {
  var passed = List<Int>(), at = tree[leaf].previous
  while at != root {
    passed.push(at)
    at = tree[at].previous
  }

  passed
}

// If no lengths could meet all of the proportions, returns the types of a loop that can't be met,
// in order round it.
pub fn contradiction(direct: Direct) -> List<Int>? {
  network = Network(direct, is_inverted: false)
  _ = network.search(network.all()) catch found {
    return found.nodes.map(at => network.type_ids[at])
  }

  none
}

// ## The search

// Each type that has a proportion to another is a node, which is an index into both lists.
type Network { type_ids: List<Int>, steps: List<List<Step>> }

// A bone is at most `factor` times as long as one of `to`. If the network is inverted, it's the
// other way round.
type Step { to: Int, factor: Factor }

type Reached { product: Product, previous: Int? }
type Contradiction { nodes: List<Int> }

// A type's proportion to itself allows equal lengths, so it can't tighten a chain. The rest are
// sorted, so that a tie between chains doesn't depend on the order of the rows.
fn Network.new(direct: Direct, is_inverted: Bool) -> Network {
  pairs = direct.keys().filter(((kind, other)) => kind != other).sorted()
  type_ids = Set.of(pairs.map(pair => pair.0) + pairs.map(pair => pair.1)).keys()
  var nodes = Map<Int, Int>(), steps = List.filled(type_ids.size, List<Step>())
  for at, type_id in type_ids { nodes[type_id] = at }
  for (kind, other) in pairs {
    proportion = direct[(kind, other)]
    (from, to) = if is_inverted { (nodes[other], nodes[kind]) } else { (nodes[kind], nodes[other]) }
    steps[from].push(Step { to, factor: Factor(proportion.max.units, 1000) })
    steps[to].push(Step { to: from, factor: Factor(1000, proportion.min.units) })
  }

  Network { type_ids, steps }
}

fn Network.all(self) -> List<Int> { List.filled_by(@type_ids.size, at => at) }

fn Network.trees(self, starts: [Int]) -> Map<Int, Tree> {
  Map.of(starts, start => (@type_ids[start], @tree(start)))
}

fn Network.tree(self, start: Int) -> Tree {
  var best = @search([start]) catch _ { panic("chaining is never on with a contradiction") }
  best[start] = @tightest_return(best, start)

  var tree = Tree()
  for at, found in best {
    reached = found else continue
    previous = reached.previous else panic("every chain has a step")
    tree[@type_ids[at]] = Link {
      limit: reached.product.rounded_down(max_length_mm),
      previous: @type_ids[previous],
    }
  }

  tree
}

fn Network.tightest_return(self, best: [Reached?], start: Int) -> Reached? {
  var tightest: Reached? = none
  for out in @steps[start] {
    for back in @steps[out.to] {
      if back.to == start and tighter(best, out.to, back, tightest) is some(found) {
        tightest = found
      }
    }
  }

  tightest
}

// Finds the least product from any of `starts` to each node, by Bellman-Ford, or fails with a loop
// whose product is below 1.
fn Network.search(self, starts: [Int]) -> List<Reached?> {
  var best = List<Reached?>.filled(@steps.size, none)
  var queue = Deque<Int>(), is_queued = List.filled(@steps.size, false)
  for start in starts {
    best[start] = Reached { product: Product.one(), previous: none }
    is_queued[start] = true
    queue.push_back(start)
  }

  while queue.pop_front() is some(from) {
    is_queued[from] = false

    // If the chain to here has tightened further back, this node will be queued again.
    chain = chain_to(best, from)
    if chain.any(at => is_queued[at]) { continue }

    for step in @steps[from] {
      found = tighter(best, from, step, best[step.to]) else continue
      if chain.find(step.to) is some(at) { fail Contradiction { nodes: chain[..=at] } }
      best[step.to] = found
      if not replace(edit is_queued[step.to], true) { queue.push_back(step.to) }
    }
  }

  best
}

// Returns the chain to `from` with one more step, if that's tighter than `rival`.
fn tighter(best: [Reached?], from: Int, step: Step, rival: Reached?) -> Reached? {
  reached = best[from] else panic("a step is only taken from a node that was reached")
  if rival is some(known) and not reached.product.times_is_below(step.factor, known.product) {
    return none
  }

  Reached { product: reached.product.times(step.factor), previous: from }
}

// Its nodes are in order from `last` back to the start.
fn chain_to(best: [Reached?], last: Int) -> List<Int> {
  var chain: List<Int> = [last]
  while best[chain[chain.size - 1]]?.previous is some(previous) { chain.push(previous) }
  chain
}
