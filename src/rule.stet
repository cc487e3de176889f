// Replacement rules, such as `rule square: gamma(mu) gamma(mu) -> 1`.
import ./expression
import ./factor { Symbol }
import ./fraction { Fraction }
import ./left_side { LeftSide }
import ./matching { Condition, Pattern }
import ./monomial { Monomial, Power, Term }
import ./normal
import ./refusal

// One pattern can't always find all that a rule applies to, so a stage tries each of its `versions`
// in turn: the one that was written, its mirrors, and its reciprocal. Most rules have just the
// first, and one that only restates a contraction may have none.
pub type Rule { pub readonly name: Text, pub readonly versions: List<Version> }

pub type Version {
  pub readonly rule_name: Text,
  pub readonly pattern: Pattern,
  pub readonly replacement: List<Term>,
}
  // An ordered factor only goes into a term in place of a match that had one.
  claim every term in @replacement {
    every added in term.monomial.factors {
      if added.symbol.exchange is :ordered {
        any matched in @pattern.product.factors { matched.symbol.exchange is :ordered }
      }
    }
  }

pub fn Rule.new(name: Str, left: LeftSide, replacement: [Term], conditions: [Condition]) -> Rule {
  // An ordered factor in the replacement needs one in the pattern, even if no version is left.
  claim if succeeds and any term in replacement { is_partly_ordered(term.monomial) } {
    is_partly_ordered(left.written) or (left.contracted is some(found) and is_partly_ordered(found))
  }

  // A rule that only restates a contraction is kept as it's written. Contracted, it would turn a
  // term into itself.
  is_restatement = left.only_contracts_to(replacement)
  sought = if is_restatement {
    left.written
  } else {
    left.as_found_in_terms() else fail refusal.comes_to_a_number()
  }

  refusal.check_sought(left, sought, replacement)

  // A restatement could only get in another rule's way. But one that comes to 0 can't, and may drop
  // a term whose delta isn't settled.
  if is_restatement and not replacement.is_empty() { return Rule { name, versions: [] } }

  written = Version { rule_name: name, pattern: Pattern(sought, conditions), replacement }
  var versions = [written] + written.mirrors()
  if written.reciprocal() is some(reciprocal) { versions.push(reciprocal) }
  Rule { name, versions }
}

// A term's delta gives the other factors whichever of its sites sorts first. Matching one for the
// other would bring in the delta's steps, so if any is summed, this returns the same rule with the
// other site. Thus `sum(mu) delta(x+mu, y) U(y, mu)` is also sought with `U(x+mu, mu)`.
fn Version.mirrors(self) -> List<Version> {
  product = @pattern.product
  var found = List<Version>()
  for at, delta in product.factors {
    if delta.symbol.symmetry is not :kronecker
        or delta.indices.any(index => index is not :free(_)) {
      continue
    }

    if not delta.uses().any(index => index is :summed(_)) { continue }

    for slot, shared in delta.indices {
      lone = delta.indices[1 - slot]
      if product.uses_of(lone) > 1 or product.uses_of(shared) == 1 { continue }

      path = normal.path_to(shared, delta)
      var factors =
        product.factors.map(factor => factor.with_moved(shared, path).with_replaced(shared, lone))
      factors[at] = delta
      found.push(Version {
        ..self,
        pattern: Pattern(Monomial { ..copy product, factors }, @pattern.conditions),
      })
    }
  }

  found
}

// `N -> 3` also means `N^-1 -> 1/3`. This returns that version, if the replacement has an inverse.
fn Version.reciprocal(self) -> Version? {
  if @replaced_power() is none { return none }

  pattern = try expression.inverse([Term { coefficient: Fraction(1), monomial: @pattern.product }])
  replacement = try expression.inverse(@replacement)
  Version {
    rule_name: @rule_name,
    pattern: Pattern(pattern.monomial, @pattern.conditions),
    replacement: [replacement],
  }
}

// Returns none unless this is a rule for one scalar, whose whole pattern is a positive power of it.
fn Version.replaced_power(self) -> Power? {
  product = @pattern.product
  if product.factors.is_empty() and product.powers is [power] and power.exponent > 0 {
    power
  } else {
    none
  }
}

// Whether this is `m -> 0`, as opposed to `m^2 -> 0`, which only cuts a series.
pub fn Version.zeroes(self, scalar: Symbol) -> Bool {
  @replacement.is_empty()
    and @replaced_power() is some(power)
    and power.symbol.id == scalar.id
    and power.exponent == 1
}

// Whether this shifts a scalar, as `m -> m + g` does, and would have replaced this negative power
// of it if the replacement had an inverse.
pub fn Version.misses(self, divisor: Power) -> Bool {
  @replaced_power() is some(power)
    and power.symbol.id == divisor.symbol.id
    and divisor.exponent <= -power.exponent
    and @replacement.any(
      term => term.monomial.powers.any(kept => kept.symbol.id == power.symbol.id)
    )
    and expression.inverse(@replacement) is none
}

// Marks the pattern's factors and powers as old, or unmarks them.
pub fn Version.with_marks(self, is_old: Bool) -> Version {
  Version { ..self, pattern: Pattern(@pattern.product.with_marks(is_old), @pattern.conditions) }
}

spec fn is_partly_ordered(product: Monomial) -> Bool {
  any factor in product.factors { factor.symbol.exchange is :ordered }
}
