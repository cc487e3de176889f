// Stops a stage that would divide by a scalar that it zeroes, or mix an old and a new one that it
// shifts.
part of rule_set

// This comes before any rule is tried, since one of them could drop the term or keep its divisor.
fn RuleSet.check_divisors(self, terms: Polynomial) {
  claim fails == @divides_by_zero(terms)

  terms.each_term((monomial, coefficient) => {
    for power in monomial.powers {
      if power.exponent >= 0 { continue }
      zeroing = @versions.first_where(listed => listed.zeroes(power.symbol)) else continue
      term = Term { coefficient, monomial }
      fail StageError.divides_by_zero(zeroing.rule_name, power.symbol, term)
    }
  })
}

// This comes last, since another rule may replace such a power, and its terms may cancel.
fn RuleSet.check_old_divisors(self, finished: Polynomial) {
  claim fails == @has_old_divisor(finished)

  finished.each_term((monomial, coefficient) => {
    for power in monomial.powers {
      shift = @rule_that_misses(power) else continue
      term = Term { coefficient, monomial }
      fail StageError.leaves_old_divisor(shift.rule_name, power.symbol, term)
    }
  })
}

fn RuleSet.rule_that_misses(self, power: Power) -> read Version? {
  claim (result is not none) == @is_old_divisor(power)

  if not power.symbol.is_old or power.exponent >= 0 { return none }
  @versions.first_where(listed => listed.misses(power))
}

// A finished term loses its marks. Only an old divisor keeps one, so that it's never collected with
// a new power of the same scalar.
fn RuleSet.as_finished(self, monomial: Monomial) -> Monomial {
  claim every at, power in monomial.powers {
    result.powers.get(at)
      == Power { ..power, symbol: Symbol { ..power.symbol, is_old: @is_old_divisor(power) } }
  }

  claim result.powers.size == monomial.powers.size and result.sums == monomial.sums
  claim result.factors == monomial.with_marks(false).factors

  var unmarked = monomial.with_marks(false)
  for at, power in monomial.powers {
    if @rule_that_misses(power) is not none { unmarked.powers[at] = power }
  }

  unmarked
}

// Says that some term has a negative power of a scalar that one of the rules sets to 0.
pub spec fn RuleSet.divides_by_zero(self, terms: Polynomial) -> Bool {
  any monomial in terms.monomials() {
    any power in monomial.powers {
      power.exponent < 0 and any listed in @versions { is_zeroed_by(power.symbol, listed) }
    }
  }
}

spec fn is_zeroed_by(scalar: Symbol, listed: Version) -> Bool {
  product = listed.pattern.product
  listed.replacement.size == 0
    and product.factors.size == 0
    and product.powers.size == 1
    and every power in product.powers { power.symbol.id == scalar.id and power.exponent == 1 }
}

pub spec fn RuleSet.has_old_divisor(self, terms: Polynomial) -> Bool {
  any monomial in terms.monomials() {
    any power in monomial.powers { @is_old_divisor(power) }
  }
}

// Says that the stage was given this power, and shifts its scalar by a rule that's for no higher a
// power than it divides by.
spec fn RuleSet.is_old_divisor(self, divisor: Power) -> Bool {
  divisor.symbol.is_old and any listed in @versions {
    product = listed.pattern.product
    product.factors.size == 0
      and product.powers.size == 1
      and (every power in product.powers {
        power.symbol.id == divisor.symbol.id and 0 < power.exponent <= -divisor.exponent
      })
      and expression.inverse(listed.replacement) is none
      and any term in listed.replacement {
        any power in term.monomial.powers { power.symbol.id == divisor.symbol.id }
      }
  }
}
