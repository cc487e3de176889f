// Puts a product's factors, and the indices of its symmetric ones, into their standard order.
import ./factor { Factor, Index, IndexKey, SymbolKey, zones }
import ./fraction { Sign }
import ./monomial { Monomial }
import ./site { Site }
import ./swaps { Ranked }

pub data Signed { sign: Sign, monomial: Monomial }

// Sorts a product without renaming its summed indices. Returns none if that shows it to be zero.
pub fn sorted(take monomial: Monomial) -> Signed? {
  claim if result is some(found) {
    is_sorting(monomial, found.monomial, found.sign)
  } else {
    is_plainly_zero(monomial)
  }

  spec given = monomial.factors
  var sign = Sign.plus, factors = take monomial.factors
  for at, edit factor in factors {
    invariant sign == index_sign(given[..at])

    sign = sign.times(try sort_indices(edit factor))
  }

  spec tidied = factors
  prove have_indices_sorted(given, tidied)

  sign = sign.times(sort_factors(edit factors))

  // An anticommuting factor's square is zero.
  for at in 1..factors.size {
    if factors[at].anticommutes() and factors[at] == factors[at - 1] { return none }
  }

  Signed { sign, monomial: Monomial { powers: monomial.powers, sums: monomial.sums, factors } }
}

fn sort_factors(edit factors: List<Factor>) -> Sign {
  claim swaps.is_reordering(old factors, factors, result)

  factor_ranks = rank_factors(factors)
  if factor_ranks.is_sorted() { return :plus }

  var row = List<Ranked>()
  row.reserve(factors.size)
  for at, factor in take replace(edit factors, []) {
    row.push(Ranked { rank: factor_ranks[at], factor })
  }

  prove swaps.factors_of(row) == old factors
  sign = swaps.sort(edit row)
  factors = swaps.into_factors(row)
  sign
}

// Returns the sign that the sorting costs, or none if the factor is zero.
fn sort_indices(edit factor: Factor) -> Sign? {
  claim (result is none) == has_repeated_index(old factor)
  claim if result is some(sign) {
    has_indices_sorted(old factor, factor) and (sign is :plus) == (index_flips(old factor) % 2 == 0)
  }

  if factor.symbol.symmetry is :unsymmetric { return :plus }

  // Most factors have been sorted before, and needn't be taken apart.
  is_antisymmetric = factor.symbol.symmetry is :antisymmetric
  if not factor.has_steps() and are_in_order(factor.indices, may_repeat: not is_antisymmetric) {
    proof has_no_inversions(factor.sites())
    return :plus
  }

  var sites = factor.sites()
  sign = try sort_sites(edit sites, is_antisymmetric)
  factor = Factor.of_sites(factor.symbol, sites)
  sign
}

fn are_in_order(indices: [Index], may_repeat: Bool) -> Bool {
  claim if result {
    every i in 0..indices.size {
      every j in 0..i {
        indices[j].key() < indices[i].key() or (may_repeat and indices[j] == indices[i])
      }
    }
  }

  for slot in 1..indices.size {
    (left, right) = (indices[slot - 1], indices[slot])
    if left.key() >= right.key() and not (may_repeat and left == right) { return false }
  }

  true
}

fn sort_sites(edit sites: List<Site>, is_antisymmetric: Bool) -> Sign? {
  claim (result is none) == (is_antisymmetric and not (old sites).all_distinct(each => each))
  claim if result is some(sign) {
    is_permutation(sites, old sites)
      and is_ascending(sites)
      and (sign is :plus) == (not is_antisymmetric or index_inversions(old sites) % 2 == 0)
  }

  var sign = Sign.plus
  if is_antisymmetric {
    for slot, later in sites {
      invariant (sign is :plus) == (index_inversions(sites[..slot]) % 2 == 0)

      for at, earlier in sites[..slot] {
        invariant (sign is :plus)
          == ((index_inversions(sites[..slot]) + count_greater(sites[..at], later)) % 2 == 0)
        invariant every i in 0..at { sites[i] != later }

        if earlier == later { return none }
        if earlier.key() > later.key() { sign = sign.times(:minus) }
      }
    }
  }

  sites.sort_by(each => each.key())
  sign
}

// Ranks factors by zone, then symbol, then indices. The order of a symmetric or antisymmetric
// factor's indices makes no difference.
pub fn rank_factors(factors: [Factor]) -> List<Size> {
  factor_zones = zones(factors)
  ranks(List.filled_by(factors.size, at => {
    // An ordered factor has a zone to itself, so building its key would be wasted.
    factor = factors[at]
    (
      factor_zones[at],
      if factor.is_ordered() { (factor.symbol.key(), []) } else { factor_key(factor) },
    )
  }))
}

pub fn factor_key(factor: Factor) -> (SymbolKey, List<IndexKey>) {
  is_symmetric = factor.symbol.symmetry is not :unsymmetric
  if factor.has_steps() {
    var site_keys = factor.sites().map(flat_key)
    if is_symmetric { site_keys.sort() }
    return (factor.symbol.key(), site_keys.flat_map(key => key))
  }

  var keys = factor.indices.map(index => index.key())
  if is_symmetric { keys.sort() }
  (factor.symbol.key(), keys)
}

// A site's key in the same form as an index's, whatever order its steps are in. Each step sorts
// after any index, so the keys of a factor's sites can be joined.
pub fn flat_key(keyed: Site) -> List<IndexKey> {
  (index, steps) = keyed.key()
  var key: List<IndexKey> = [index]
  for ((kind, name, suffix), is_backward, count) in steps.sorted() {
    key.push((3 + kind, name, suffix))
    key.push((Int(is_backward), count, 0))
  }

  key
}

// Returns, for each key, how many of the keys are smaller.
pub fn ranks<K: Ordered>(keys: [K]) -> List<Size> {
  claim result.size == keys.size

  var order = List.filled_by(keys.size, at => at)
  order.sort_with((a, b) => keys[a] < keys[b])

  var found = List<Size>.filled(keys.size, 0)
  for place in 1..order.size {
    (previous, current) = (order[place - 1], order[place])
    found[current] = if keys[previous] == keys[current] { found[previous] } else { place }
  }

  found
}

// Says that `before` is `sign` times `after`, and that only the order of things has changed.
pub spec fn is_sorting(before: Monomial, after: Monomial, sign: Sign) -> Bool {
  opaque
  after.powers == before.powers
    and after.sums == before.sums
    and is_rearranged(before.factors, after.factors, sign)
}

// The indices are sorted, and then the factors are swapped. `sign` has the cost of each just once.
spec fn is_rearranged(before: [Factor], after: [Factor], sign: Sign) -> Bool {
  any tidied: List<Factor> {
    have_indices_sorted(before, tidied)
      and swaps.is_reordering(tidied, after, sign.times(index_sign(before)))
  }
}

// Says that an antisymmetric factor has an index twice, or that two equal anticommuting factors
// can be brought together.
pub spec fn is_plainly_zero(monomial: Monomial) -> Bool {
  opaque
  (any factor in monomial.factors { has_repeated_index(factor) }) or any after: List<Factor> {
    has_square(after) and any sign: Sign { is_rearranged(monomial.factors, after, sign) }
  }
}

spec fn has_square(factors: [Factor]) -> Bool {
  any at in 1..factors.size {
    factors[at].symbol.exchange is :anticommuting and factors[at] == factors[at - 1]
  }
}

spec fn has_repeated_index(factor: Factor) -> Bool {
  factor.symbol.symmetry is :antisymmetric and not factor.sites().all_distinct(each => each)
}

spec fn have_indices_sorted(before: [Factor], after: [Factor]) -> Bool {
  after.size == before.size and every i, factor in before { has_indices_sorted(factor, after[i]) }
}

// A factor that has no symmetry stays as it is.
spec fn has_indices_sorted(before: Factor, after: Factor) -> Bool {
  if before.symbol.symmetry is :unsymmetric { return after == before }
  after.symbol == before.symbol
    and is_permutation(after.sites(), before.sites())
    and is_ascending(after.sites())
}

spec fn is_ascending(sites: [Site]) -> Bool {
  every i in 1..sites.size { sites[i - 1].key() <= sites[i].key() }
}

// The product of the signs of the permutations that sort the antisymmetric factors' indices.
spec fn index_sign(factors: [Factor]) -> Sign {
  if factors.sum(factor => index_flips(factor)) % 2 == 0 { :plus } else { :minus }
}

spec fn index_flips(factor: Factor) -> Int {
  if factor.symbol.symmetry is :antisymmetric { index_inversions(factor.sites()) } else { 0 }
}

// The number of pairs of indices that are out of order, neighbors or not.
spec fn index_inversions(indices: [Site]) -> Int {
  claim result >= 0

  last = indices.last() else return 0
  before = indices[..indices.size - 1]
  index_inversions(before) + count_greater(before, last)
}

spec fn count_greater(indices: [Site], than: Site) -> Int {
  indices.count(index => index.key() > than.key())
}

proof fn has_no_inversions(sites: [Site]) {
  require every i in 0..sites.size {
    every j in 0..i { sites[j].key() <= sites[i].key() }
  }

  claim index_inversions(sites) == 0

  if sites.size > 0 { has_no_inversions(sites[..sites.size - 1]) }
}
