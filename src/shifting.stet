// The same steps can be added to all the uses of a summed site, since it covers the whole lattice,
// or to both sides of a Kronecker delta. This chooses one of all those ways to write a term.
import ./factor { Factor, Index, is_moved }
import ./monomial { Monomial }
import ./site { Site, Step, Steps }

// Shifts each summed site and each delta so that in every direction, the use that's furthest back
// takes no step. That depends on neither the order of the factors nor the names of the indices, so
// it can come before those are chosen. A direction that any shift could remove is removed.
pub fn to_corner(take monomial: Monomial) -> Monomial {
  claim is_shift(monomial, result)

  shifted(monomial, corner)
}

// Shifts each summed site and each delta so that its first use has no steps, as it's printed.
pub fn to_first_use(take monomial: Monomial) -> Monomial {
  claim is_shift(monomial, result)

  shifted(monomial, uses => uses.first()?.steps else [])
}

// `origin_of` is given the uses that move together, and returns the steps to take from each.
fn shifted(take monomial: Monomial, origin_of: fn([Site]) -> Steps) -> Monomial {
  claim is_shift(monomial, result)

  if not monomial.has_steps() { return monomial }

  origins = summed_uses(monomial).map(origin_of)
  factors = monomial.factors.map(factor => shifted_factor(factor, origins, origin_of))
  Monomial { ..monomial, factors }
}

// The uses of each summed index. A delta's don't count, since it's shifted again by itself.
fn summed_uses(monomial: Monomial) -> List<List<Site>> {
  var uses = List.filled(monomial.sums.size, List<Site>())
  for factor in monomial.factors {
    if factor.symbol.symmetry is :kronecker { continue }
    for each in take factor.sites() {
      if each.index is :summed(id) { uses[id].push(each) }
    }
  }

  uses
}

fn shifted_factor(factor: Factor, origins: [Steps], origin_of: fn([Site]) -> Steps) -> Factor {
  claim is_factor_shift(factor, result, origins)

  moved = with_origins(factor, origins)
  if factor.symbol.symmetry is not :kronecker { return moved }
  with_origin(moved, origin_of(moved.sites()))
}

// Takes each summed site's origin from its uses.
fn with_origins(factor: Factor, origins: [Steps]) -> Factor {
  claim is_moved(factor, result, (index, direction) => -origin_along(origins, index, direction))

  sites = factor.sites().map(each => {
    if each.index is :summed(id) { each.minus(origins[id]) } else { each.minus([]) }
  })

  Factor.of_sites(factor.symbol, sites)
}

fn with_origin(delta: Factor, origin: [Step]) -> Factor {
  claim is_moved(delta, result, (_, direction) => -site.distance(origin, direction))

  Factor.of_sites(delta.symbol, delta.sites().map(each => each.minus(origin)))
}

// In each direction, the least number of steps that any of the uses takes.
fn corner(uses: [Site]) -> Steps {
  var least = Steps()
  for each in uses {
    for step in each.steps {
      if least.any(known => known.direction == step.direction) { continue }

      var count = site.count_along(each.steps, step.direction)
      for other in uses {
        count = min(count, site.count_along(other.steps, step.direction))
      }

      least.push(Step { direction: step.direction, count })
    }
  }

  least
}

// Says that all the uses of each summed site have moved by the same steps, that both sides of each
// delta may have too, and that nothing else has changed.
pub spec fn is_shift(before: Monomial, after: Monomial) -> Bool {
  if not before.has_steps() { return after == before }
  after.powers == before.powers
    and after.sums == before.sums
    and after.factors.size == before.factors.size
    and any origins: List<Steps> {
      every i, factor in before.factors { is_factor_shift(factor, after.factors[i], origins) }
    }
}

spec fn is_factor_shift(before: Factor, after: Factor, origins: [Steps]) -> Bool {
  opaque
  if before.symbol.symmetry is not :kronecker {
    return is_moved(before, after, (index, direction) => -origin_along(origins, index, direction))
  }

  any common: Steps {
    is_moved(
      before,
      after,
      (index, direction) => -origin_along(origins, index, direction)
        - site.distance(common, direction),
    )
  }
}

spec fn origin_along(origins: [Steps], index: Index, direction: Index) -> Int {
  if index is :summed(id) and origins.get(id) is some(origin) {
    site.distance(origin, direction)
  } else {
    0
  }
}
