// Numbers a product's summed indices so that equal products come out identical.
//
// This is the canonical labeling of a graph, and is done as in McKay's nauty. Indices are colored
// by where they appear, until the colors stop splitting. If some still share a color, each of them
// is singled out in turn. Every branch ends in a numbering, and the least product of those wins.
// Two branches that end in the same product reveal a symmetry, which prunes the search.
import graph { Graph }
import ./factor { Factor }
import ./fraction { Sign }
import ./monomial { Monomial }
import ./ordering { Signed, ranks }

// Each summed index's color, which is the number of indices that sort before it. Once all the
// colors differ, they're a numbering.
type Colors = List<Size>

// The end of a branch. `path` has the indices that were singled out on the way.
data Leaf { path: List<Size>, numbering: Colors, sign: Sign }

// Each symmetry maps every index to the one that it can trade places with.
data Search { leaves: Map<Monomial, Leaf>, symmetries: List<List<Size>> }

type Vanishes {}

// Returns none if the product is zero, as it is when it equals its own negative.
pub fn canonical(take monomial: Monomial) -> Signed? {
  if monomial.sums.size <= 1 { return ordering.sorted(monomial) }

  var search = Search { leaves: Map(), symmetries: [] }
  _ = search.explore(monomial, first_colors(monomial), []) catch Vanishes(_) { return none }

  leaves = search.leaves.entry_list()
  least = leaves.min_by(leaf => leaf.key.factors.map(ordering.factor_key)) else {
    panic("the search ended without a numbering")
  }

  Signed { sign: least.value.sign, monomial: numbered_as_read(least.key) }
}

// This only makes the product easier to read, since it's canonical already.
fn numbered_as_read(monomial: Monomial) -> Monomial {
  var order = Set.of(monomial.factors.flat_map(summed_ids))
  for id in 0..monomial.sums.size { order.add(id) }
  monomial.with_sums(order.keys())
}

fn summed_ids(factor: Factor) -> List<Size> {
  factor.indices.filter_map(index => if index is :summed(id) { some(id) } else { none })
}

fn first_colors(monomial: Monomial) -> Colors {
  colors = refined(monomial, ranks(monomial.sums.map(range => range.id)))
  if first_shared(colors) is none { return colors }

  // Refining can't tell tr(M^2) from tr(M^3). Without the sizes, a product of such traces would
  // have every order of them tried.
  sizes = component_sizes(monomial)
  refined(monomial, ranks(List.filled_by(colors.size, id => (colors[id], sizes[id]))))
}

// For each summed index, how many others it's linked to through shared factors, including itself.
fn component_sizes(monomial: Monomial) -> List<Int> {
  var links = List<(Int, Int)>()
  for factor in monomial.factors {
    ids = summed_ids(factor)
    for id in ids { links.push((ids[0], id)) }
  }

  linked = Graph.from_edges(monomial.sums.size, links) else panic("an index has no sum")
  components = linked.connected_components()
  components.labels.map(label => components.members(label).size)
}

fn recolored(factors: [Factor], colors: [Size]) -> List<Factor> {
  factors.map(factor => {
    factor.renamed(index => if index is :summed(id) { :summed(colors[id]) } else { index })
  })
}

// Splits each color by the factors and slots in which its indices appear, until none splits.
fn refined(monomial: Monomial, take colors: Colors) -> Colors {
  while first_shared(colors) is not none {
    factor_ranks = ordering.rank_factors(recolored(monomial.factors, colors))
    var signatures = colors.map(color => (color, List<(Int, Int)>()))
    for at, factor in monomial.factors {
      for slot, index in factor.indices {
        :summed(id) = index else continue
        role = if factor.symbol.symmetry is :unsymmetric { slot } else { 0 }
        signatures[id].1.push((factor_ranks[at], role))
      }
    }

    for edit signature in signatures { signature.1.sort() }
    split = ranks(signatures)
    if split == colors { break }
    colors = split
  }

  colors
}

// The least color that several indices have.
fn first_shared(colors: [Size]) -> Size? {
  var counts = List.filled(colors.size, 0)
  for color in colors { counts[color] += 1 }
  counts.find_where(count => count > 1)
}

// Searches below `path`, and returns the depth at which the search should go on.
fn Search.explore(edit self, monomial: Monomial, colors: Colors, path: List<Size>) -> Int {
  shared = first_shared(colors) else return @add_leaf(monomial, colors, path)

  var tried = List<Size>()
  for chosen, color in colors {
    if color != shared or @images_of(tried, path).has(chosen) { continue }

    singled_out = ranks(List.filled_by(colors.size, id => (colors[id], id != chosen)))
    depth = @explore(monomial, refined(monomial, singled_out), copy path + [chosen])
    if depth < path.size { return depth }
    tried.push(chosen)
  }

  path.size
}

// The indices that `tried` can be turned into by known symmetries that leave `path` alone.
fn Search.images_of(self, tried: [Size], path: [Size]) -> Set<Size> {
  usable = @symmetries.filter(symmetry => path.all(id => symmetry[id] == id))
  graph.reachable(tried, id => usable.map(symmetry => symmetry[id]))
}

fn Search.add_leaf(edit self, monomial: Monomial, numbering: Colors, path: List<Size>) -> Int {
  var by_number = List<Size>.filled(numbering.size, 0)
  for id, number in numbering { by_number[number] = id }

  found = ordering.sorted(monomial.with_sums(by_number)) else fail Vanishes {}
  twin = @leaves.get(found.monomial) else {
    @leaves[found.monomial] = Leaf { path, numbering, sign: found.sign }
    return path.size
  }

  if twin.sign != found.sign { fail Vanishes {} }

  // From where the two paths part, this branch mirrors the twin's, which has been searched.
  @symmetries.push(twin.numbering.map(number => by_number[number]))
  var depth = 0
  while twin.path[depth] == path[depth] { depth += 1 }
  depth
}
