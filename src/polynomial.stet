// A sum of terms in normal form, in which equal terms are collected as they arrive.
import ./factor { IndexName }
import ./fraction { Fraction }
import ./monomial { Monomial, Term }
import ./normal { Normal }
import ./ordering

pub type Polynomial { coefficients: Map<Monomial, Fraction> }
  // Terms that cancel are gone, so they're neither counted nor printed.
  claim every _, coefficient in @coefficients { coefficient.top() != 0 }

pub fn Polynomial.new() -> Polynomial { Polynomial { coefficients: Map() } }

pub fn Polynomial.collect(edit self, addend: Normal) {
  spec key = addend.term.monomial
  spec amount = addend.term.coefficient

  // The matching term's coefficient grows by exactly the amount, and no other term changes.
  claim match ((old @coefficients).get(key), @coefficients.get(key)) {
    (some(before), some(after)) => after.is_sum_of(before, amount)
    (some(before), none) => before.top() * amount.bottom() + amount.top() * before.bottom() == 0
    (none, some(after)) => after == amount
    (none, none) => amount.top() == 0
  }

  claim every other: Monomial {
    if other != key { @coefficients.get(other) == (old @coefficients).get(other) }
  }

  term = addend.term

  // Hashing a term is costly, so it's only looked up again if it cancels.
  edit total = @coefficients.get_or_insert(term.monomial, Fraction(0))
  total = if total.is_zero() { term.coefficient } else { total.plus(term.coefficient) }
  if total.is_zero() { _ = @coefficients.swap_remove(term.monomial) }
}

pub fn Polynomial.add(edit self, take term: Term) {
  if normal.of(term) is some(found) { @collect(found) }
}

pub fn Polynomial.term_count(self) -> Size { @coefficients.size }

pub spec fn Polynomial.monomials(self) -> [Monomial] { @coefficients.keys() }

pub fn Polynomial.free_names(self) -> Set<IndexName> {
  var names = Set<IndexName>()
  for monomial, _ in @coefficients { names.extend(monomial.free_names()) }
  names
}

// Whether the terms are the same, apart from their coefficients.
pub fn Polynomial.has_same_monomials(self, other: Polynomial) -> Bool {
  @term_count() == other.term_count()
    and @coefficients.all((monomial, _) => other.coefficients.has(monomial))
}

// Visits the terms in no particular order.
pub fn Polynomial.each_term<E>(self, visit: fn(Monomial, Fraction) fails E) {
  for monomial, coefficient in @coefficients { visit(monomial, coefficient) }
}

pub fn Polynomial.times(self, other: Polynomial) -> Polynomial {
  var product = Polynomial()
  for left, left_coefficient in @coefficients {
    for right, right_coefficient in other.coefficients {
      coefficient = left_coefficient.times(right_coefficient)
      product.add(Term { coefficient, monomial: left.times(right) })
    }
  }

  product
}

pub fn Polynomial.raised(self, exponent: Size) -> Polynomial {
  // Squaring only pays for a single term. Longer halves would have too many pairs to multiply.
  if @term_count() == 1 and exponent > 1 {
    even_part = @times(self).raised(exponent / 2)
    return if exponent % 2 == 0 { even_part } else { even_part.times(self) }
  }

  var power = Polynomial()
  power.add(Term { coefficient: Fraction(1), monomial: Monomial {} })
  for _ in 0..exponent {
    if power.term_count() == 0 { break }
    power = power.times(self)
  }

  power
}

// The terms in the order that they're printed, which doesn't depend on how they arose.
pub fn Polynomial.terms(self) -> List<Term> {
  var terms = @coefficients.map((monomial, coefficient) => Term { coefficient, monomial })
  terms.sort_by(
    term => (
      term.monomial.factors.size,
      term.monomial.factors.map(ordering.factor_key),
      term.monomial.powers.map(power => (power.symbol.id, power.exponent)),
    )
  )
  terms
}
