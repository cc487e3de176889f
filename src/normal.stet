// The normal form of a term, which is the same for all the terms that should be collected with it.
import ./factor { Factor, Index, Symbol, is_moved }
import ./fraction { Fraction, Sign }
import ./monomial { Monomial, Power, Term, is_renamed, is_renumbered, sums_left }
import ./renaming
import ./shifting
import ./site { Step, Steps }

// `swap_sign` is what reordering cost. It's already part of the term's coefficient.
pub type Normal { pub readonly term: Term, pub readonly swap_sign: Sign }

pub type ExponentTooLarge {}

// Returns none if the term is zero.
pub fn of(take term: Term) -> Normal? {
  // Once its deltas are applied and its sites are shifted, the term only loses its idle sums, is
  // renamed and sorted at the cost of `swap_sign`, and is shifted again for printing. It's only
  // dropped if that shows it to be zero.
  claim if succeeds
      and with_deltas_applied(term.monomial) returns some(contracted)
      and shifting.to_corner(contracted) returns shifted {
    if result is some(found) {
      any reduced: Monomial {
        is_reduction(shifted, reduced) and any standard: Monomial {
          renaming.is_equivalent(reduced, standard, found.swap_sign)
            and is_printed_form(standard, found.term.monomial)
        }
      }
    } else {
      term.coefficient.top() == 0
        or any reduced: Monomial { is_reduction(shifted, reduced) and renaming.is_zero(reduced) }
    }
  }

  // The coefficient is multiplied by that sign once, by the sizes of idle sums, and by nothing
  // else.
  claim if succeeds
      and result is some(found)
      and with_deltas_applied(term.monomial) returns some(contracted)
      and shifting.to_corner(contracted) returns shifted {
    size = idle_size(shifted, shifted.sums.size)
    found.term.coefficient.is_multiple_of(term.coefficient, found.swap_sign.value() * size)
  }

  if term.coefficient.is_zero() { return none }

  spec given = term.coefficient
  var monomial = try with_deltas_applied(take term.monomial)
  monomial = shifting.to_corner(monomial)
  spec shifted = monomial
  multiplier = take_idle_sums(edit monomial)
  coefficient = term.coefficient.times(multiplier)
  proof fraction.times_whole(coefficient, given, multiplier, idle_size(shifted, shifted.sums.size))
  monomial.powers = merged(monomial.powers)

  found = try renaming.canonical(monomial)
  Normal {
    term: Term {
      coefficient: coefficient.times_sign(found.sign),
      monomial: as_printed(found.monomial),
    },
    swap_sign: found.sign,
  }
}

// Shifting a site to its first use can change the order in which directions first appear.
fn as_printed(take monomial: Monomial) -> Monomial {
  claim is_printed_form(monomial, result)

  if not monomial.has_steps() { return monomial }
  renaming.numbered_as_read(shifting.to_first_use(monomial))
}

// A Kronecker delta makes its two indices equal, so the other factors get the lesser of them, with
// the steps that lead from it to the greater. The delta itself only stays if the greater is free,
// or if it joins a site to itself by steps that may cancel. Returns none if a delta is zero.
pub fn with_deltas_applied(take monomial: Monomial) -> Monomial? {
  // The other factors keep their order, so there's no sign, and a term without deltas is unchanged.
  claim if result is some(after) {
    after.powers == monomial.powers
      and other_symbols(after.factors) == other_symbols(monomial.factors)
  }

  claim if not monomial.factors.any(factor => factor.symbol.symmetry is :kronecker) {
    result == monomial
  }

  spec given = monomial
  while find_active_delta(monomial) is some(at) {
    invariant if not given.factors.any(factor => factor.symbol.symmetry is :kronecker) {
      monomial == given
    }

    monomial = try with_delta_applied(monomial, at)
  }

  monomial
}

fn with_delta_applied(take monomial: Monomial, at: Size) -> Monomial? {
  proved require monomial.factors.get(at) is some(factor) and factor.symbol.symmetry is :kronecker

  // A term is only lost to a delta between two different numbers, or to a loop that can't close.
  claim monomial.factors[at].indices is [left, right, ..]
    and if result is some(after) {
      is_contraction(monomial, at, 0, 1, after) or is_contraction(monomial, at, 1, 0, after)
    } else {
      (left is :number(_) and right is :number(_) and left != right)
        or (left == right
          and site.never_meet(monomial.factors[at].steps_at(0), monomial.factors[at].steps_at(1)))
    }

  claim if result is some(after) {
    after.powers == monomial.powers
      and other_symbols(after.factors) == other_symbols(monomial.factors)
  }

  delta = monomial.factors[at]
  (lesser, greater) = in_order(delta.indices[0], delta.indices[1])
  if lesser != greater and greater is :number(_) { return none }

  path = path_to(greater, delta)
  if lesser == greater and not path.is_empty() {
    if site.is_undecided(path) { panic("a delta that may hold was applied") }
    return none
  }

  var others = monomial.factors[..at] + monomial.factors[at + 1..]
  spec unmoved = others
  if not path.is_empty() {
    others = others.map(factor => factor.with_moved(greater, path))
  }

  spec (kept, gone) = if greater == delta.indices[1] { (0, 1) } else { (1, 0) }
  prove are_carried(unmoved, delta, kept, gone, others)
  prove symbols_of(others) == symbols_of(unmoved)
  prove symbols_of(unmoved)
    == symbols_of(monomial.factors)[..at] + symbols_of(monomial.factors)[at + 1..]
  prove symbols_of(monomial.factors)
    == symbols_of(monomial.factors)[..at] + [delta.symbol] + symbols_of(monomial.factors)[at + 1..]

  with_index_replaced(monomial, at, others, lesser, greater)
}

// Returns the term with `others` for all its factors but the delta at `at`, and one index replaced.
fn with_index_replaced(
  monomial: Monomial,
  at: Size,
  others: [Factor],
  lesser: Index,
  greater: Index,
) -> Monomial {
  proved require at < monomial.factors.size, lesser == greater or greater is not :number(_)
  claim is_replacement(monomial, at, others, lesser, greater, result)
  claim result.powers == monomial.powers
  claim symbols_of(result.factors) == symbols_of(others)
    or symbols_of(result.factors) == symbols_of(others) + [monomial.factors[at].symbol]

  var factors = others.map(factor => factor.with_replaced(greater, lesser))
  if lesser != greater and greater is :free(_) { factors.push(monomial.factors[at]) }

  var contracted = Monomial { ..monomial, factors }
  spec symbols = symbols_of(contracted.factors)
  if lesser != greater and greater is :summed(id) { contracted = contracted.without_sums([id]) }
  prove symbols_of(contracted.factors) == symbols
  contracted
}

fn find_active_delta(monomial: Monomial) -> Size? {
  monomial.factors.find_where(factor => {
    if factor.symbol.symmetry is not :kronecker { return false }
    (lesser, greater) = in_order(factor.indices[0], factor.indices[1])
    if lesser == greater { return not site.is_undecided(path_to(greater, factor)) }
    greater is not :free(_) or monomial.uses_of(greater) > 1
  })
}

// Where the delta holds, these steps lead to `end`, which is one of its indices, from the other.
pub fn path_to(end: Index, delta: Factor) -> Steps {
  require delta.indices.size >= 2
  spec to = Int(end == delta.indices[1])
  spec from = 1 - to
  claim every direction: Index {
    site.distance(result, direction) == gap_along(delta, from, to, direction)
  }

  claim site.net_count(result)
    == site.net_count(delta.steps_at(from)) - site.net_count(delta.steps_at(to))
  claim every step in result { site.distance(result, step.direction) != 0 }

  if not delta.has_steps() { return [] }

  (left, right) = (delta.steps_at(0), delta.steps_at(1))
  if end == delta.indices[1] { site.difference(left, right) } else { site.difference(right, left) }
}

fn in_order(a: Index, b: Index) -> (Index, Index) {
  if a.key() <= b.key() { (a, b) } else { (b, a) }
}

// A sum whose index appears nowhere just multiplies by the size of its range. This removes those
// sums, adds symbolic sizes to the powers, and returns the product of the numeric ones.
fn take_idle_sums(edit monomial: Monomial) -> Fraction {
  claim result.top() == idle_size(old monomial, (old monomial).sums.size) * result.bottom()
  claim is_reduction(old monomial, monomial)

  spec given = monomial
  var idle = List<Size>(), multiplier = Fraction(1)
  for id in 0..monomial.sums.size {
    invariant multiplier.top() == idle_size(given, id) * multiplier.bottom()
    invariant every other: Size { idle.has(other) == (other < id and is_idle(given, other)) }
    invariant every symbol: Symbol {
      exponent_of(symbol, monomial.powers)
        == exponent_of(symbol, given.powers) + idle_exponent(symbol, given, id)
    }

    if monomial.factors.any(factor => factor.uses_of(:summed(id)) > 0) { continue }
    idle.push(id)
    range = monomial.sums[id]
    match range.last {
      :number(last) => {
        spec before = multiplier
        spec size = last - range.first + 1
        multiplier = multiplier.times(Fraction(last - range.first + 1))
        prove idle_size(given, id + 1) == idle_size(given, id) * size
        proof fraction.cancels(
          multiplier.top(),
          idle_size(given, id) * size * multiplier.bottom(),
          before.bottom(),
        )
      }
      :scalar(symbol) => monomial.powers.push(Power { symbol, exponent: 1 })
    }
  }

  prove sums_left(given.sums.size, idle) == used_sums(given)
  prove if idle.is_empty() { used_sums(given) == range_list(0, given.sums.size) }
  if not idle.is_empty() { monomial = monomial.without_sums(idle) }
  multiplier
}

// Returns one power for each scalar, in order, and none whose exponent is 0.
pub fn merged(powers: [Power]) -> List<Power> {
  claim if succeeds {
    every symbol: Symbol { exponent_of(symbol, result) == exponent_of(symbol, powers) }
  }

  claim if succeeds {
    every power in result { power.exponent != 0 }
  }

  claim if succeeds and keys_tell_apart(powers) { is_strictly_sorted(result) }

  var totals = List<Power>()
  by_symbol = powers.sorted_by(power => power.symbol.key())
  for at, power in by_symbol {
    invariant every symbol: Symbol {
      exponent_of(symbol, totals) == exponent_of(symbol, by_symbol[..at])
    }

    invariant if at == 0 {
      totals.is_empty()
    } else {
      totals.last()?.symbol == by_symbol[at - 1].symbol
    }

    invariant if keys_tell_apart(powers) { is_strictly_sorted(totals) }

    if edit totals.last() is some(total) and total.symbol == power.symbol {
      total.exponent = total.exponent.checked_add(power.exponent) else fail ExponentTooLarge {}
    } else {
      totals.push(power)
    }
  }

  totals.retain(total => total.exponent != 0)
  totals
}

// This holds of declared symbols, since each has an id of its own.
spec fn keys_tell_apart(powers: [Power]) -> Bool {
  every one in powers {
    every other in powers {
      if one.symbol.key() == other.symbol.key() { one.symbol == other.symbol }
    }
  }
}

spec fn is_strictly_sorted(powers: [Power]) -> Bool {
  every i in 0..powers.size {
    every j in 0..i { powers[j].symbol.key() < powers[i].symbol.key() }
  }
}

spec fn is_printed_form(before: Monomial, after: Monomial) -> Bool {
  if not before.has_steps() { return after == before }
  any shifted: Monomial {
    shifting.is_shift(before, shifted) and renaming.is_renaming(shifted, after)
  }
}

// Says that around the delta at `at`, each use of the index in its slot `gone` becomes the site
// that the delta makes it equal to, which has the index in its slot `kept`.
spec fn is_contraction(
  before: Monomial,
  at: Size,
  kept: Size,
  gone: Size,
  after: Monomial,
) -> Bool {
  delta = before.factors.get(at) else return false
  kept < delta.indices.size and gone < delta.indices.size and any moved: List<Factor> {
    are_carried(before.factors[..at] + before.factors[at + 1..], delta, kept, gone, moved)
      and is_replacement(before, at, moved, delta.indices[kept], delta.indices[gone], after)
  }
}

// Says that each use of the index in the delta's slot `gone` trades that slot's steps for those of
// `kept`. If both slots have the same index, there must be nothing to trade.
spec fn are_carried(
  before: [Factor],
  delta: Factor,
  kept: Size,
  gone: Size,
  after: [Factor],
) -> Bool {
  if kept >= delta.indices.size or gone >= delta.indices.size { return false }
  if every direction: Index { gap_along(delta, kept, gone, direction) == 0 } {
    return after == before
  }

  delta.indices[kept] != delta.indices[gone]
    and after.size == before.size
    and every i, factor in before {
      is_moved(factor, after[i], (index, direction) => {
        if index == delta.indices[gone] { gap_along(delta, kept, gone, direction) } else { 0 }
      })
    }
}

// How much further one of a delta's slots steps in this direction than the other.
spec fn gap_along(delta: Factor, one: Size, other: Size, direction: Index) -> Int {
  if one >= delta.indices.size or other >= delta.indices.size { return 0 }
  site.distance(delta.steps_at(one), direction) - site.distance(delta.steps_at(other), direction)
}

// Says that `others` have `kept` in place of `gone`. The delta at `at` goes if those are the same,
// or together with the sum over `gone`, and otherwise it stays.
spec fn is_replacement(
  before: Monomial,
  at: Size,
  others: [Factor],
  kept: Index,
  gone: Index,
  after: Monomial,
) -> Bool {
  opaque
  delta = before.factors.get(at) else return false
  if kept != gone and gone is :summed(id) {
    return any substituted: Monomial {
      substituted.sums == before.sums
        and is_substituted(others, kept, gone, substituted.factors)
        and is_renumbered(substituted, sums_left(before.sums.size, [id]), after)
    }
  }

  after.sums == before.sums
    and after.factors.size == others.size + Int(kept != gone)
    and is_substituted(others, kept, gone, after.factors[..others.size])
    and (kept == gone or after.factors[others.size] == delta)
}

spec fn is_substituted(before: [Factor], kept: Index, gone: Index, after: [Factor]) -> Bool {
  is_renamed(before, after, (index, placed) => placed == if index == gone { kept } else { index })
}

spec fn symbols_of(factors: [Factor]) -> [Symbol] { factors.map(factor => factor.symbol) }

spec fn other_symbols(factors: [Factor]) -> [Symbol] {
  symbols_of(factors).filter(symbol => symbol.symmetry is not :kronecker)
}

// Says that the idle sums are gone, that each scalar has gained a power for each one that ran up to
// it, and that the rest is as it was.
spec fn is_reduction(before: Monomial, after: Monomial) -> Bool {
  is_renumbered(Monomial { ..before, powers: after.powers }, used_sums(before), after)
    and every symbol: Symbol {
      exponent_of(symbol, after.powers)
        == exponent_of(symbol, before.powers) + idle_exponent(symbol, before, before.sums.size)
    }
}

spec fn used_sums(monomial: Monomial) -> [Size] {
  range_list(0, monomial.sums.size).filter(id => not is_idle(monomial, id))
}

spec fn is_idle(monomial: Monomial, id: Size) -> Bool {
  every factor in monomial.factors { not factor.has_use_of(:summed(id)) }
}

// How many values the idle sums among the first `count` run over together, if they end at numbers.
spec fn idle_size(monomial: Monomial, count: Size) -> Int {
  if count == 0 or count > monomial.sums.size { return 1 }
  range = monomial.sums[count - 1]
  size = if is_idle(monomial, count - 1) and range.last is :number(last) {
    range_list(range.first, last + 1).size
  } else {
    1
  }

  idle_size(monomial, count - 1) * size
}

// How many of the first `count` sums are idle, and run up to this scalar.
spec fn idle_exponent(symbol: Symbol, monomial: Monomial, count: Size) -> Int {
  if count == 0 or count > monomial.sums.size { return 0 }
  idle_exponent(symbol, monomial, count - 1)
    + Int(is_idle(monomial, count - 1) and monomial.sums[count - 1].last == :scalar(symbol))
}

spec fn exponent_of(symbol: Symbol, powers: [Power]) -> Int {
  powers.sum(power => if power.symbol == symbol { power.exponent } else { 0 })
}
