// Applies a list of rules to every term, or writes out its sums over one range.
//
// A stage works in rounds. In each, every term has one match replaced, by the first rule that has
// one, and the new terms are collected before the next. A term that no rule matches is finished.
// Sums are written out in rounds too, one at a time, so that equal terms are collected early.
import ./expression
import ./factor { Symbol }
import ./fraction { Fraction }
import ./history { History }
import ./matching { Gap }
import ./monomial { Monomial, Power, Range, Term }
import ./normal { Normal }
import ./polynomial { Polynomial }
import ./round { Outcome, Round }
import ./rule { Rule, Version }

// In a stage that doesn't repeat, the factors that it starts with are marked as pending, and so are
// its patterns'. A replacement's factors aren't, so they're never matched.
pub type Stage {
  pub readonly name: Text,
  number: Size,
  repeats: Bool,
  versions: List<Version>,
  to_write_out: Range? = none,
}

pub type StageError =
  | loops(stage: Text)
  | too_many_rounds(stage: Text)
  | divides_by_zero(stage: Text, rule: Text, scalar: Symbol, term: Term)
  | leaves_old_divisor(stage: Text, rule: Text, scalar: Symbol, term: Term)

// Stages are numbered from 1.
pub fn Stage.new(name: Str, number: Size, repeats: Bool, rules: [Rule]) -> Stage {
  versions =
    rules.flat_map(listed => listed.versions.map(version => version.with_pending(not repeats)))
  Stage { name, number, repeats, versions }
}

pub fn Stage.writing_out(name: Str, number: Size, range: Range) -> Stage {
  require range.last is :number(_)

  Stage { name, number, repeats: true, versions: [], to_write_out: range }
}

pub fn Stage.apply(
  self,
  take terms: Polynomial,
  max_rounds: Size?,
  edit history: History,
) -> Polynomial {
  // A stage never finishes if it was given a term that's divided by a scalar that it zeroes.
  claim if succeeds { not @divides_by_zero(old terms) }

  // Nor does it finish with an old negative power of a scalar that it shifts.
  claim if succeeds { not @has_old_divisor(result) }

  var finished = Polynomial(), round = 0, checkpoint = Polynomial()
  while terms.term_count() > 0 {
    if @to_write_out is none and max_rounds is some(limit) and round > limit {
      fail StageError.too_many_rounds(@name)
    }

    // The same terms can only come back if one of them is rewritten into itself. Checkpoints at
    // powers of two catch a cycle of any length (Brent's method).
    if terms.has_same_monomials(checkpoint) { fail StageError.loops(@name) }
    if round.count_ones() == 1 { checkpoint = copy terms }

    if round == 0 or @repeats { @check_divisors(terms) }
    terms = @run_round(Round { stage: @number, number: round }, terms, edit finished, edit history)
    round += 1
  }

  @check_old_divisors(finished)
  finished
}

// This comes before any rule is tried, since one of them could drop the term or keep its divisor.
fn Stage.check_divisors(self, terms: Polynomial) {
  claim fails == @divides_by_zero(terms)

  terms.each_term((monomial, coefficient) => {
    for power in monomial.powers {
      if power.exponent >= 0 { continue }
      zeroing = @versions.first_where(listed => listed.zeroes(power.symbol)) else continue
      term = Term { coefficient, monomial }
      fail StageError.divides_by_zero(@name, zeroing.rule_name, power.symbol, term)
    }
  })
}

// This comes last, since another rule may replace such a power, and its terms may cancel.
fn Stage.check_old_divisors(self, finished: Polynomial) {
  claim fails == @has_old_divisor(finished)

  finished.each_term((monomial, coefficient) => {
    for power in monomial.powers {
      shift = @rule_that_misses(power) else continue
      term = Term { coefficient, monomial }
      fail StageError.leaves_old_divisor(@name, shift.rule_name, power.symbol, term)
    }
  })
}

fn Stage.rule_that_misses(self, power: Power) -> read Version? {
  claim (result is not none) == @is_old_divisor(power)

  if not power.symbol.is_pending or power.exponent >= 0 { return none }
  @versions.first_where(listed => listed.misses(power))
}

// A finished term loses its marks. Only an old divisor keeps one, so that it's never collected with
// a new power of the same scalar.
fn Stage.as_finished(self, monomial: Monomial) -> Monomial {
  claim every at, power in monomial.powers {
    result.powers.get(at)
      == Power { ..power, symbol: Symbol { ..power.symbol, is_pending: @is_old_divisor(power) } }
  }

  claim result.powers.size == monomial.powers.size and result.sums == monomial.sums
  claim result.factors == monomial.with_pending(false).factors

  var unmarked = monomial.with_pending(false)
  for at, power in monomial.powers {
    if @rule_that_misses(power) is not none { unmarked.powers[at] = power }
  }

  unmarked
}

// Returns the replacements of the terms that are rewritten, and adds the others to `finished`.
fn Stage.run_round(
  self,
  round: Round,
  terms: Polynomial,
  edit finished: Polynomial,
  edit history: History,
) -> Polynomial {
  // No term is kept or dropped while it's divided by zero, unless this stage brought the divisor in
  // and won't replace it.
  proved require if round.number == 0 or @repeats { not @divides_by_zero(terms) }

  round.run(terms, edit finished, edit history, (monomial, coefficient) => {
    if round.number > 0 { return @rewrite(coefficient, monomial) }
    @rewrite(coefficient, monomial.with_pending(not @repeats))
  })
}

fn Stage.rewrite(self, coefficient: Fraction, monomial: Monomial) -> Outcome {
  var parts = List<Normal>()
  if @to_write_out is some(range) and monomial.sums.find(range) is some(id) {
    for value in take monomial.written_out(id) {
      if normal.of(Term { coefficient: copy coefficient, monomial: value }) is some(part) {
        parts.push(part)
      }
    }

    return :replaced(:writing_out, :plus, parts)
  }

  for version in @versions {
    gap = version.pattern.cut_from(monomial) else continue
    for term in version.replacement {
      if normal.of(replaced(coefficient, gap, term)) is some(part) { parts.push(part) }
    }

    return :replaced(:rule(version.rule_name), gap.sign, parts)
  }

  :finished(normal.of(Term { coefficient, monomial: @as_finished(monomial) }))
}

fn replaced(coefficient: Fraction, gap: Gap, part: Term) -> Term {
  // The gap's sign reaches the coefficient once.
  claim result.coefficient.top() * (coefficient.bottom() * part.coefficient.bottom())
    == gap.sign.value() * coefficient.top() * part.coefficient.top() * result.coefficient.bottom()
  claim if gap.filled_with(part.monomial) returns filled { result.monomial == filled }

  Term {
    coefficient: coefficient.times(part.coefficient).times_sign(gap.sign),
    monomial: gap.filled_with(part.monomial),
  }
}

// Says that some term has a negative power of a scalar that one of the rules sets to 0.
spec fn Stage.divides_by_zero(self, terms: Polynomial) -> Bool {
  any monomial in terms.monomials() {
    any power in monomial.powers {
      power.exponent < 0 and any listed in @versions { is_zeroed_by(power.symbol, listed) }
    }
  }
}

spec fn is_zeroed_by(scalar: Symbol, listed: Version) -> Bool {
  product = listed.pattern.product
  listed.replacement.size == 0
    and product.factors.size == 0
    and product.powers.size == 1
    and every power in product.powers { power.symbol.id == scalar.id and power.exponent == 1 }
}

spec fn Stage.has_old_divisor(self, terms: Polynomial) -> Bool {
  any monomial in terms.monomials() {
    any power in monomial.powers { @is_old_divisor(power) }
  }
}

// Says that the stage was given this power, and shifts its scalar by a rule that's for no higher a
// power than it divides by.
spec fn Stage.is_old_divisor(self, divisor: Power) -> Bool {
  divisor.symbol.is_pending and any listed in @versions {
    product = listed.pattern.product
    product.factors.size == 0
      and product.powers.size == 1
      and (every power in product.powers {
        power.symbol.id == divisor.symbol.id and 0 < power.exponent <= -divisor.exponent
      })
      and expression.inverse(listed.replacement) is none
      and any term in listed.replacement {
        any power in term.monomial.powers { power.symbol.id == divisor.symbol.id }
      }
  }
}
