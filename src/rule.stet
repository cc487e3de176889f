// Replacement rules, such as `rule square: gamma(mu) gamma(mu) -> 1`.
import ./expression
import ./factor { Symbol }
import ./fraction { Fraction }
import ./left_side { LeftSide }
import ./matching { Condition, Pattern }
import ./monomial { Monomial, Power, Term }
import ./normal
import ./refusal

// A rule that `does_nothing` only restates a contraction, so no stage tries it.
pub type Rule {
  pub readonly name: Text,
  pub readonly pattern: Pattern,
  pub readonly replacement: List<Term>,
  pub readonly does_nothing: Bool = false,
}
  // An ordered factor only goes into a term in place of a match that had one.
  claim every term in @replacement {
    every added in term.monomial.factors {
      if added.symbol.exchange is :ordered {
        any matched in @pattern.product.factors { matched.symbol.exchange is :ordered }
      }
    }
  }

pub fn Rule.new(name: Str, left: LeftSide, replacement: [Term], conditions: [Condition]) -> Rule {
  // A rule that only restates a contraction is kept as it's written. Contracted, it would turn a
  // term into itself.
  is_restatement = left.only_contracts_to(replacement)
  sought = if is_restatement {
    left.written
  } else {
    left.as_found_in_terms() else fail refusal.comes_to_a_number()
  }

  refusal.check_sought(left, sought, replacement)

  // One that comes to 0 can't get in the way, and may drop a term whose delta isn't settled.
  does_nothing = is_restatement and not replacement.is_empty()
  Rule { name, pattern: Pattern(sought, conditions), replacement, does_nothing }
}

// `N -> 3` also means `N^-1 -> 1/3`. This returns that second rule, if the pattern is a positive
// power of one scalar and the replacement has an inverse.
pub fn Rule.reciprocal(self) -> Rule? {
  if not (@pattern.product.powers is [power] and power.exponent > 0) { return none }

  pattern = try expression.inverse([Term { coefficient: Fraction(1), monomial: @pattern.product }])
  replacement = try expression.inverse(@replacement)
  Rule {
    name: @name,
    pattern: Pattern(pattern.monomial, @pattern.conditions),
    replacement: [replacement],
  }
}

// A term's delta gives the other factors whichever of its sites sorts first. Matching one for the
// other would bring in the delta's steps, so if any is summed, this returns the same rule with the
// other site. Thus `sum(mu) delta(x+mu, y) U(y, mu)` is also sought with `U(x+mu, mu)`.
pub fn Rule.mirrors(self) -> List<Rule> {
  product = @pattern.product
  var found = List<Rule>()
  for at, delta in product.factors {
    if delta.symbol.symmetry is not :kronecker
        or delta.indices.any(index => index is not :free(_)) {
      continue
    }

    if not delta.uses().any(index => index is :summed(_)) { continue }

    for slot, shared in delta.indices {
      lone = delta.indices[1 - slot]
      if product.uses_of(lone) > 1 or product.uses_of(shared) == 1 { continue }

      path = normal.path_to(shared, delta)
      var factors =
        product.factors.map(factor => factor.with_moved(shared, path).with_replaced(shared, lone))
      factors[at] = delta
      found.push(Rule {
        ..self,
        pattern: Pattern(Monomial { ..copy product, factors }, @pattern.conditions),
      })
    }
  }

  found
}

// Whether this is `m -> 0`, as opposed to `m^2 -> 0`, which only cuts a series.
pub fn Rule.zeroes(self, scalar: Symbol) -> Bool {
  @replacement.is_empty()
    and @pattern.product.factors.is_empty()
    and @pattern.product.powers is [power]
    and power.symbol.id == scalar.id
    and power.exponent == 1
}

// Whether this shifts a scalar, as `m -> m + g` does, and would have replaced this negative power
// of it if the replacement had an inverse.
pub fn Rule.misses(self, divisor: Power) -> Bool {
  @pattern.product.factors.is_empty()
    and @pattern.product.powers is [power]
    and power.symbol.id == divisor.symbol.id
    and power.exponent > 0
    and divisor.exponent <= -power.exponent
    and @replacement.any(
      term => term.monomial.powers.any(kept => kept.symbol.id == power.symbol.id)
    )
    and expression.inverse(@replacement) is none
}

// Marks or unmarks the pattern's factors and powers.
pub fn Rule.with_pending(self, is_pending: Bool) -> Rule {
  Rule { ..self, pattern: Pattern(@pattern.product.with_pending(is_pending), @pattern.conditions) }
}
