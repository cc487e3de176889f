// Puts a product's factors, and the indices of its symmetric ones, into their standard order.
import ./factor { Factor, IndexKey, SymbolKey, zones }
import ./fraction { Sign }
import ./monomial { Monomial }
import ./swaps { Ranked }

pub data Signed { sign: Sign, monomial: Monomial }

// Sorts a product without renaming its summed indices. Returns none if that shows it to be zero.
pub fn sorted(take monomial: Monomial) -> Signed? {
  var sign = Sign.plus, factors = take monomial.factors
  for edit factor in factors { sign = sign.times(try sort_indices(edit factor)) }

  factor_ranks = rank_factors(factors)
  var row = List<Ranked>()
  for at, factor in take factors { row.push(Ranked { rank: factor_ranks[at], factor }) }
  sign = sign.times(swaps.sort(edit row))

  // An anticommuting factor's square is zero.
  for at in 1..row.size {
    if row[at].factor.anticommutes() and row[at].factor == row[at - 1].factor { return none }
  }

  in_order = row.map(item => item.factor)
  Signed {
    sign,
    monomial: Monomial { powers: monomial.powers, sums: monomial.sums, factors: in_order },
  }
}

// Returns the sign that the sorting costs, or none if the factor is zero.
fn sort_indices(edit factor: Factor) -> Sign? {
  if factor.symbol.symmetry is :unsymmetric { return :plus }

  var sign = Sign.plus
  if factor.symbol.symmetry is :antisymmetric {
    for slot, later in factor.indices {
      for earlier in factor.indices[..slot] {
        if earlier == later { return none }
        if earlier.key() > later.key() { sign = sign.times(:minus) }
      }
    }
  }

  factor.indices.sort_by(index => index.key())
  sign
}

// Ranks factors by zone, then symbol, then indices. The order of a symmetric or antisymmetric
// factor's indices makes no difference.
pub fn rank_factors(factors: [Factor]) -> List<Size> {
  factor_zones = zones(factors)
  ranks(List.filled_by(factors.size, at => (factor_zones[at], factor_key(factors[at]))))
}

pub fn factor_key(factor: Factor) -> (SymbolKey, List<IndexKey>) {
  var keys = factor.indices.map(index => index.key())
  if factor.symbol.symmetry is not :unsymmetric { keys.sort() }
  (factor.symbol.key(), keys)
}

// Returns, for each key, how many of the keys are smaller.
pub fn ranks<K: Ordered>(keys: [K]) -> List<Size> {
  var order = List.filled_by(keys.size, at => at)
  order.sort_with((a, b) => keys[a] < keys[b])

  var found = List<Size>.filled(keys.size, 0)
  for place in 1..order.size {
    (previous, current) = (order[place - 1], order[place])
    found[current] = if keys[previous] == keys[current] { found[previous] } else { place }
  }

  found
}
