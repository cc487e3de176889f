// Replacement rules, such as `rule square: gamma(mu) gamma(mu) -> 1`.
import scan { Scanner }
import ./declarations { Declarations }
import ./expression { Expression }
import ./factor { Factor, Symbol }
import ./fraction { Fraction }
import ./matching { Pattern }
import ./monomial { Monomial, Power, Term }
import ./normal
import ./notation
import ./ordering
import ./rule_reading
import ./tokens

// A rule that `does_nothing` only restates a contraction, so no stage tries it.
pub type Rule {
  pub readonly name: Text,
  pub readonly pattern: Pattern,
  pub readonly replacement: List<Term>,
  pub readonly does_nothing: Bool = false,
}
  // An ordered factor only goes into a term in place of a match that had one.
  claim every term in @replacement {
    every added in term.monomial.factors {
      if added.symbol.exchange is :ordered {
        any matched in @pattern.product.factors { matched.symbol.exchange is :ordered }
      }
    }
  }

// Reads what follows `rule NAME:`.
pub fn read(edit input: Scanner, name: Str, declared: Declarations) -> Rule {
  pattern_at = tokens.next_offset(edit input)
  product = read_pattern(edit input, declared)
  input.expect_token("->")

  at = tokens.next_offset(edit input)
  replacement = expression.read(edit input, declared).expanded().terms()
  if not replacement.is_empty() and why_zero(product) is some(reason) {
    fail input.error_at(pattern_at, "this pattern is 0, and its replacement isn't: {reason}")
  }

  for term in replacement {
    if mismatch(product, term.monomial, declared) is some(problem) {
      fail input.error_at(at, problem)
    }
  }

  conditions = rule_reading.read_conditions(edit input, product.free_names(), declared)
  is_restatement = restates_contraction(product, replacement)
  sought = as_found_in_terms(product, is_restatement) else fail input.error_at(
    pattern_at,
    "deltas are contracted before any rule is tried, and this pattern's come to a number",
  )

  // Steps commute and cancel, so they alone don't say which direction is meant.
  if product.has_direction_only_in_steps() or sought.has_direction_only_in_steps() {
    fail input.error_at(pattern_at, "this pattern names a direction only in steps")
  }

  // By the time that a rule is tried, the order in which unordered factors were written is gone.
  if not has_ordered_factor(sought) and replacement.any(term => has_ordered_factor(term.monomial)) {
    fail input.error_at(
      at,
      "the pattern has no ordered factor, so the replacement's could go anywhere: "
        + "declaring the replaced symbol `ordered` gives the replacement a place",
    )
  }

  // One that comes to 0 can't get in the way, and may drop a term whose delta isn't settled.
  does_nothing = is_restatement and not replacement.is_empty()
  Rule { name, pattern: Pattern(sought, conditions), replacement, does_nothing }
}

// Returns none unless the declarations make the pattern 0. A delta that's 0 is refused as a number.
fn why_zero(pattern: Monomial) -> Text? {
  contracted = (try normal.with_deltas_applied(pattern)).with_tidy_steps()
  if normal.of(Term { coefficient: Fraction(1), monomial: contracted }) is not none { return none }

  has_repeated_index = contracted.factors.any(factor => {
    factor.symbol.symmetry is :antisymmetric and Set.of(factor.sites()).size < factor.indices.size
  })

  if has_repeated_index { return "an antisymmetric factor has the same index twice" }
  if ordering.sorted(contracted) is not none { return "it equals its own negative" }
  "it has the square of an anticommuting factor, so declare that symbol `ordered` if its square "
    + "isn't 0"
}

fn has_ordered_factor(product: Monomial) -> Bool {
  product.factors.any(factor => factor.is_ordered())
}

// Whether the pattern has a delta to contract, and then comes to the replacement by itself.
fn restates_contraction(pattern: Monomial, replacement: [Term]) -> Bool {
  has_contraction = pattern.factors.any(factor => {
    factor.symbol.symmetry is :kronecker
      and (not can_survive_contraction(factor, pattern)
        or factor.indices.any(index => pattern.uses_of(index) > 1))
  })

  left_side = Expression.term(Term { coefficient: Fraction(1), monomial: pattern })
  has_contraction and left_side.expanded().terms() == replacement
}

// A term's deltas are contracted, so `sum(i, j) delta(i, j) M(i, j)` has to be looked for as
// `sum(i) M(i, i)`. Returns none if a term would keep no trace of some part of the pattern.
fn as_found_in_terms(pattern: Monomial, is_restatement: Bool) -> Monomial? {
  if pattern.factors.all(factor => can_survive_contraction(factor, pattern)) { return pattern }

  // A rule that only restates the contraction has nothing left to do. Contracted, it would turn a
  // term into itself.
  if is_restatement { return pattern }

  contracted = try normal.with_deltas_applied(pattern)
  has_lost_index = pattern.free_names().any(name => contracted.uses_of(:free(name)) == 0)
  if contracted == Monomial {} or has_idle_sum(contracted) or has_lost_index { return none }
  contracted
}

// A delta only stays in a term if it has no summed index, and a free one that's used nowhere else.
fn can_survive_contraction(factor: Factor, pattern: Monomial) -> Bool {
  if factor.symbol.symmetry is not :kronecker { return true }
  factor.indices.all(index => index is not :summed(_))
    and factor.indices.any(index => index is :free(_) and pattern.uses_of(index) == 1)
}

fn has_idle_sum(product: Monomial) -> Bool {
  for id in 0..product.sums.size {
    if product.uses_of(:summed(id)) == 0 { return true }
  }

  false
}

// `N -> 3` also means `N^-1 -> 1/3`. This returns that second rule, if the pattern is a positive
// power of one scalar and the replacement has an inverse.
pub fn Rule.reciprocal(self) -> Rule? {
  if not (@pattern.product.powers is [power] and power.exponent > 0) { return none }

  pattern = try expression.inverse([Term { coefficient: Fraction(1), monomial: @pattern.product }])
  replacement = try expression.inverse(@replacement)
  Rule {
    name: @name,
    pattern: Pattern(pattern.monomial, @pattern.conditions),
    replacement: [replacement],
  }
}

// A term's delta gives the other factors whichever of its sites sorts first. Matching one for the
// other would bring in the delta's steps, so if any is summed, this returns the same rule with the
// other site. Thus `sum(mu) delta(x+mu, y) U(y, mu)` is also sought with `U(x+mu, mu)`.
pub fn Rule.mirrors(self) -> List<Rule> {
  product = @pattern.product
  var found = List<Rule>()
  for at, delta in product.factors {
    if delta.symbol.symmetry is not :kronecker
        or delta.indices.any(index => index is not :free(_)) {
      continue
    }

    if not delta.uses().any(index => index is :summed(_)) { continue }

    for slot, shared in delta.indices {
      lone = delta.indices[1 - slot]
      if product.uses_of(lone) > 1 or product.uses_of(shared) == 1 { continue }

      path = normal.path_to(shared, delta)
      var factors =
        product.factors.map(factor => factor.with_moved(shared, path).with_replaced(shared, lone))
      factors[at] = delta
      found.push(Rule {
        ..self,
        pattern: Pattern(Monomial { ..copy product, factors }, @pattern.conditions),
      })
    }
  }

  found
}

// Whether this is `m -> 0`, as opposed to `m^2 -> 0`, which only cuts a series.
pub fn Rule.zeroes(self, scalar: Symbol) -> Bool {
  @replacement.is_empty()
    and @pattern.product.factors.is_empty()
    and @pattern.product.powers is [power]
    and power.symbol.id == scalar.id
    and power.exponent == 1
}

// Whether this shifts a scalar, as `m -> m + g` does, and would have replaced this negative power
// of it if the replacement had an inverse.
pub fn Rule.misses(self, divisor: Power) -> Bool {
  @pattern.product.factors.is_empty()
    and @pattern.product.powers is [power]
    and power.symbol.id == divisor.symbol.id
    and power.exponent > 0
    and divisor.exponent <= -power.exponent
    and @replacement.any(
      term => term.monomial.powers.any(kept => kept.symbol.id == power.symbol.id)
    )
    and expression.inverse(@replacement) is none
}

// Marks or unmarks the pattern's factors and powers.
pub fn Rule.with_pending(self, is_pending: Bool) -> Rule {
  Rule { ..self, pattern: Pattern(@pattern.product.with_pending(is_pending), @pattern.conditions) }
}

fn read_pattern(edit input: Scanner, declared: Declarations) -> Monomial {
  at = tokens.next_offset(edit input)
  var product = notation.read_monomial(edit input, declared)
  product.powers = normal.merged(product.powers)
  if product == Monomial {} {
    fail input.error_at(at, "this pattern is 1, and would match every term")
  }

  if has_idle_sum(product) {
    fail input.error_at(at, "this pattern sums over an index that it doesn't use")
  }

  product
}

// Says why `replacement` can't be a term of something that equals `pattern`.
fn mismatch(pattern: Monomial, replacement: Monomial, declared: Declarations) -> Text? {
  // Such an index could collide with a free index of the term.
  variables = pattern.free_names()
  if replacement.free_names().first_where(name => not variables.has(name)) is some(name) {
    return "the index {declared.index_text(name)} has to be summed here, or be free in the pattern"
  }

  if is_odd(pattern) is some(before) and is_odd(replacement) is some(after) and before != after {
    return "one side has an odd number of anticommuting factors and the other an even number, "
      + "so the sign would be arbitrary"
  }

  none
}

// Returns none if there's an ordered factor, which could be either.
fn is_odd(product: Monomial) -> Bool? {
  if has_ordered_factor(product) { return none }
  product.factors.count(factor => factor.anticommutes()) % 2 == 1
}
