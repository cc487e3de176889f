// A summed site covers the whole lattice, so the same steps can be added to all its uses. So can
// they to both sides of a Kronecker delta. This chooses one of all those ways to write a term.
import ./factor { Factor }
import ./monomial { Monomial }
import ./site { Site, Step, Steps }

// Shifts each summed site and each delta so that in every direction, the use that's furthest back
// takes no step. That depends on neither the order of the factors nor the names of the indices, so
// it can come before those are chosen. A direction that any shift could remove is removed.
pub fn to_corner(take monomial: Monomial) -> Monomial { shifted(monomial, corner) }

// Shifts each summed site and each delta so that its first use has no steps, as it's printed.
pub fn to_first_use(take monomial: Monomial) -> Monomial {
  shifted(monomial, uses => uses.first()?.steps else [])
}

// `origin_of` is given the uses that move together, and returns the steps to take from each.
fn shifted(take monomial: Monomial, origin_of: fn([Site]) -> Steps) -> Monomial {
  if not monomial.has_steps() { return monomial }

  // A delta's uses don't count, since it's shifted again by itself.
  var uses = List.filled(monomial.sums.size, List<Site>())
  for factor in monomial.factors {
    if factor.symbol.symmetry is :kronecker { continue }
    for each in take factor.sites() {
      if each.index is :summed(id) { uses[id].push(each) }
    }
  }

  origins = uses.map(origin_of)
  factors = monomial.factors.map(factor => {
    moved = with_origins(factor, origins)
    if factor.symbol.symmetry is not :kronecker { return moved }
    with_origin(moved, origin_of(moved.sites()))
  })

  Monomial { ..monomial, factors }
}

// Takes each summed site's origin from its uses.
fn with_origins(factor: Factor, origins: [Steps]) -> Factor {
  sites = factor.sites().map(each => {
    if each.index is :summed(id) { each.minus(origins[id]) } else { each.minus([]) }
  })

  Factor.of_sites(factor.symbol, sites)
}

fn with_origin(delta: Factor, origin: [Step]) -> Factor {
  Factor.of_sites(delta.symbol, delta.sites().map(each => each.minus(origin)))
}

// In each direction, the least number of steps that any of the uses takes.
fn corner(uses: [Site]) -> Steps {
  var least = Steps()
  for each in uses {
    for step in each.steps {
      if least.any(known => known.direction == step.direction) { continue }

      var count = site.count_along(each.steps, step.direction)
      for other in uses {
        count = min(count, site.count_along(other.steps, step.direction))
      }

      least.push(Step { direction: step.direction, count })
    }
  }

  least
}
