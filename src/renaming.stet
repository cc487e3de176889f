// Numbers a product's summed indices so that equal products come out identical.
//
// This is the canonical labeling of a graph, and is done as in McKay's nauty. Indices are colored
// by where they appear, until the colors stop splitting. If some still share a color, each of them
// is singled out in turn. Every branch ends in a numbering, and the least product of those wins.
// Two branches that end in the same product reveal a symmetry, which prunes the search.
part gammas

import graph { Graph }
import ./factor { Factor, Symbol, Symmetry, zones }
import ./fraction { Sign }
import ./monomial { Monomial, is_renumbered, is_tidying }
import ./ordering { Signed, ranks }
import ./shifting

// Each summed index's color, which is the number of indices that sort before it. Once all the
// colors differ, they're a numbering.
type Colors = List<Size>

// The end of a branch. `path` has the indices that were singled out on the way.
data Leaf { path: List<Size>, numbering: Colors, sign: Sign }

// Each symmetry maps every index to the one that it can trade places with.
data Exploration { leaves: Map<Monomial, Leaf>, symmetries: List<List<Size>> }

type Vanishes {}

// Returns none if the product is zero, as it is when it equals its own negative.
pub fn canonical(take monomial: Monomial) -> Signed? {
  claim if result is some(found) {
    is_equivalent(monomial, found.monomial, found.sign)
  } else {
    is_zero(monomial)
  }

  if monomial.sums.size <= 1 { return ordering.sorted(monomial) }

  (form, leaf) = try least_leaf(monomial)
  if has_gammas_to_sort(form) {
    found = try sorted_under(monomial, numbering_by_frame(monomial))
    return Signed { sign: found.sign, monomial: numbered_as_read(found.monomial) }
  }

  Signed { sign: leaf.sign, monomial: numbered_as_read(form) }
}

// The least of the sorted products that the search ends in. Returns none if the product is zero.
fn least_leaf(monomial: Monomial) -> (Monomial, Leaf)? {
  claim if result is some((form, leaf)) {
    sorts_to(monomial, form, leaf.sign)
  } else {
    is_zero(monomial)
  }

  var exploration = Exploration { leaves: Map(), symmetries: [] }
  _ = exploration.explore(monomial, first_colors(monomial), []) catch Vanishes(_) { return none }

  leaves = exploration.leaves.entry_list()
  least = leaves.min_by(leaf => leaf.key.factors.map(ordering.factor_key)) else {
    panic("the search ended without a numbering")
  }

  (least.key, least.value)
}

// This only makes the product easier to read, since it's canonical already.
pub fn numbered_as_read(monomial: Monomial) -> Monomial {
  claim is_renaming(monomial, result)

  kept = reading_order(monomial)
  renamed = monomial.with_sums(kept).with_tidy_steps()

  // Every id is there, none twice and none out of range, so that's all that there is.
  proof pigeonhole_in_range(kept, id => id, 0, monomial.sums.size)
  prove lists_each_once(kept, monomial.sums.size)
  renamed
}

// The sums, in the order that their indices first appear.
fn reading_order(monomial: Monomial) -> List<Size> {
  var order = Set.of(monomial.factors.flat_map(summed_ids))
  for id in 0..monomial.sums.size { order.add(id) }

  order.keys()
}

fn summed_ids(factor: Factor) -> List<Size> {
  factor.uses().filter_map(index => if index is :summed(id) { some(id) } else { none })
}

fn first_colors(monomial: Monomial) -> Colors {
  claim result.size == monomial.sums.size

  colors = refined(monomial, ranks(monomial.sums.map(range => range.id)))
  if first_shared(colors) is none { return colors }

  // Refining can't tell tr(M^2) from tr(M^3). Without the sizes, a product of such traces would
  // have every order of them tried.
  sizes = component_sizes(monomial)
  refined(monomial, ranks(List.filled_by(colors.size, id => (colors[id], sizes[id]))))
}

// For each summed index, how many others it's linked to through shared factors, including itself.
fn component_sizes(monomial: Monomial) -> List<Int> {
  var links = List<(Int, Int)>()
  for factor in monomial.factors {
    ids = summed_ids(factor)
    for id in ids { links.push((ids[0], id)) }
  }

  linked = Graph.from_edges(monomial.sums.size, links) else panic("an index has no sum")
  components = linked.connected_components()
  components.labels.map(label => components.members(label).size)
}

fn recolored(factors: [Factor], colors: [Size]) -> List<Factor> {
  factors.map(factor => {
    factor.renamed(index => if index is :summed(id) { :summed(colors[id]) } else { index })
  })
}

// Splits each color by the factors, slots and steps in which its indices appear, until none splits.
fn refined(monomial: Monomial, take colors: Colors) -> Colors {
  claim result.size == colors.size

  while first_shared(colors) is not none {
    colored = recolored(monomial.factors, colors)
    factor_ranks = ordering.rank_factors(colored)
    var signatures = colors.map(color => (color, List<(Int, Int)>()))
    for at, factor in monomial.factors {
      for slot, index in factor.indices {
        role = role_of(colored[at], slot)
        if index is :summed(id) { signatures[id].1.push((factor_ranks[at], role)) }

        for step in factor.steps_at(slot) {
          :summed(id) = step.direction else continue
          signatures[id].1.push((factor_ranks[at], role + step.count * factor.indices.size))
        }
      }
    }

    for edit signature in signatures { signature.1.sort() }
    split = ranks(signatures)
    if split == colors { break }
    colors = split
  }

  colors
}

// What tells a slot from the factor's others. With a symmetry, only steps can.
fn role_of(factor: Factor, slot: Size) -> Int {
  if factor.symbol.symmetry is :unsymmetric { return slot }
  if factor.has_steps() { ranks(factor.sites().map(ordering.flat_key))[slot] } else { 0 }
}

// The least color that several indices have.
fn first_shared(colors: [Size]) -> Size? {
  claim if result is none { colors.all_distinct(color => color) }

  var counts = List.filled(colors.size, 0)
  for at, color in colors {
    invariant every i in 0..at {
      every j in 0..i {
        if colors[i] == colors[j] { counts[colors[i]] > 1 }
      }
    }

    counts[color] += 1
  }

  counts.find_where(count => count > 1)
}

// Searches below `path`, and returns the depth at which the search should go on.
fn Exploration.explore(edit self, monomial: Monomial, colors: Colors, path: List<Size>) -> Int {
  proved require colors.size == monomial.sums.size, @has_only_forms_of(monomial)
  claim if succeeds { @has_only_forms_of(monomial) } else { is_zero(monomial) }

  shared = first_shared(colors) else return @add_leaf(monomial, colors, path)

  var tried = List<Size>()
  for chosen, color in colors {
    if color != shared or @images_of(tried, path).has(chosen) { continue }

    depth = @explore(monomial, singled_out(monomial, colors, chosen), copy path + [chosen])
    if depth < path.size { return depth }
    tried.push(chosen)
  }

  path.size
}

// Gives one index a color of its own, before the others that had its color.
fn singled_out(monomial: Monomial, colors: Colors, chosen: Size) -> Colors {
  claim result.size == colors.size

  refined(monomial, ranks(List.filled_by(colors.size, id => (colors[id], id != chosen))))
}

// The indices that `tried` can be turned into by known symmetries that leave `path` alone.
fn Exploration.images_of(self, tried: [Size], path: [Size]) -> Set<Size> {
  usable = @symmetries.filter(symmetry => path.all(id => symmetry[id] == id))
  graph.reachable(tried, id => usable.map(symmetry => symmetry[id]))
}

fn Exploration.add_leaf(edit self, monomial: Monomial, numbering: Colors, path: List<Size>) -> Int {
  proved require is_numbering(numbering, monomial), @has_only_forms_of(monomial)
  claim if succeeds { @has_only_forms_of(monomial) } else { is_zero(monomial) }

  found = sorted_under(monomial, numbering) else fail Vanishes {}
  earlier = @leaves.get(found.monomial) else {
    @leaves[found.monomial] = Leaf { path, numbering, sign: found.sign }
    return path.size
  }

  if earlier.sign != found.sign { fail Vanishes {} }

  // From where the two paths part, this branch mirrors the earlier one, which has been searched.
  by_number = inverse(numbering)
  @symmetries.push(earlier.numbering.map(number => by_number[number]))
  var depth = 0
  while earlier.path[depth] == path[depth] { depth += 1 }
  depth
}

// Renames the sums and sorts the product. Returns none if that shows it to be zero.
fn sorted_under(monomial: Monomial, numbering: Colors) -> Signed? {
  proved require is_numbering(numbering, monomial)
  claim if result is some(found) {
    sorts_to(monomial, found.monomial, found.sign)
  } else {
    is_zero(monomial)
  }

  by_number = inverse(numbering)
  prove lists_each_once(by_number, monomial.sums.size)
  ordering.sorted(monomial.with_sums(by_number).with_tidy_steps())
}

// The index that has each number.
fn inverse(numbering: Colors) -> List<Size> {
  var by_number = List<Size>.filled(numbering.size, 0)
  for id, number in numbering { by_number[number] = id }

  by_number
}

spec fn is_numbering(numbering: Colors, monomial: Monomial) -> Bool {
  numbering.size == monomial.sums.size and numbering.all_distinct(number => number)
}

// Says that `before` is `sign` times `after`: it's renamed, sorted at that cost, and renamed again.
pub spec fn is_equivalent(before: Monomial, after: Monomial, sign: Sign) -> Bool {
  any in_order: Monomial {
    sorts_to(before, in_order, sign) and is_renaming(in_order, after)
  }
}

// Says that under some names the product is plainly zero, or that it's both a product and that
// product's negative.
pub spec fn is_zero(monomial: Monomial) -> Bool {
  (any renamed: Monomial {
    is_renaming(monomial, renamed) and ordering.is_plainly_zero(renamed)
  })
    or any form: Monomial {
      sorts_to(monomial, form, :plus) and sorts_to(monomial, form, :minus)
    }
}

spec fn sorts_to(before: Monomial, after: Monomial, sign: Sign) -> Bool {
  any renamed: Monomial {
    is_renaming(before, renamed) and ordering.is_sorting(renamed, after, sign)
  }
}

pub spec fn is_renaming(before: Monomial, after: Monomial) -> Bool {
  after == before or any kept: List<Size> {
    lists_each_once(kept, before.sums.size) and any renumbered: Monomial {
      is_renumbered(before, kept, renumbered) and is_tidying(renumbered, after)
    }
  }
}

// With every id listed, there's no room for a repeat.
spec fn lists_each_once(ids: [Size], count: Int) -> Bool {
  ids.size <= count and every id in 0..count { ids.has(id) }
}

spec fn Exploration.has_only_forms_of(self, monomial: Monomial) -> Bool {
  every form, leaf in @leaves { sorts_to(monomial, form, leaf.sign) }
}
