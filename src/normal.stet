// The normal form of a term, which is the same for all the terms that should be collected with it.
import ./factor { Index }
import ./fraction { Fraction, Sign }
import ./monomial { Monomial, Power, Term }
import ./renaming

// `swap_sign` is what reordering cost. It's already part of the term's coefficient.
pub type Normal { pub readonly term: Term, pub readonly swap_sign: Sign }

pub type ExponentTooLarge {}

// Returns none if the term is zero.
pub fn of(take term: Term) -> Normal? {
  if term.coefficient.is_zero() { return none }

  var monomial = try with_deltas_applied(take term.monomial)
  coefficient = term.coefficient.times(take_idle_sums(edit monomial))
  monomial.powers = merged(monomial.powers)

  found = try renaming.canonical(monomial)
  Normal {
    term: Term { coefficient: coefficient.times_sign(found.sign), monomial: found.monomial },
    swap_sign: found.sign,
  }
}

// A Kronecker delta makes its two indices equal, so the other factors get the lesser of them. The
// delta itself only stays if the greater is free. Returns none if a delta is zero.
fn with_deltas_applied(take monomial: Monomial) -> Monomial? {
  while find_active_delta(monomial) is some(at) {
    delta = monomial.factors[at]
    (lesser, greater) = in_order(delta.indices[0], delta.indices[1])
    if lesser != greater and greater is :number(_) { return none }

    others = monomial.factors[..at] + monomial.factors[at + 1..]
    var factors = others.map(factor => factor.with_replaced(greater, lesser))
    if lesser != greater and greater is :free(_) { factors.push(delta) }
    monomial = Monomial { ..monomial, factors }

    if lesser != greater and greater is :summed(id) { monomial = monomial.without_sums([id]) }
  }

  monomial
}

fn find_active_delta(monomial: Monomial) -> Size? {
  monomial.factors.find_where(factor => {
    if factor.symbol.symmetry is not :kronecker { return false }
    (_, greater) = in_order(factor.indices[0], factor.indices[1])
    greater is not :free(_) or monomial.uses_of(greater) > 1
  })
}

fn in_order(a: Index, b: Index) -> (Index, Index) {
  if a.key() <= b.key() { (a, b) } else { (b, a) }
}

// A sum whose index appears nowhere just multiplies by the size of its range. This removes those
// sums, adds symbolic sizes to the powers, and returns the product of the numeric ones.
fn take_idle_sums(edit monomial: Monomial) -> Fraction {
  var idle = List<Size>(), multiplier = Fraction(1)
  for id in 0..monomial.sums.size {
    if monomial.uses_of(:summed(id)) > 0 { continue }
    idle.push(id)
    range = monomial.sums[id]
    match range.last {
      :number(last) => multiplier = multiplier.times(Fraction(last - range.first + 1))
      :scalar(symbol) => monomial.powers.push(Power { symbol, exponent: 1 })
    }
  }

  if not idle.is_empty() { monomial = monomial.without_sums(idle) }
  multiplier
}

// Returns one power for each scalar, in order, and none whose exponent is 0.
pub fn merged(powers: [Power]) -> List<Power> {
  var totals = List<Power>()
  for power in powers.sorted_by(power => power.symbol.key()) {
    if edit totals.last() is some(total) and total.symbol == power.symbol {
      total.exponent = total.exponent.checked_add(power.exponent) else fail ExponentTooLarge {}
    } else {
      totals.push(power)
    }
  }

  totals.retain(total => total.exponent != 0)
  totals
}
