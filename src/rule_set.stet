// Applies a stage's rules. In each round, every term has one match replaced, by the first rule that
// has one. A term that no rule matches is finished.
part divisors

import ./expression
import ./factor { Symbol }
import ./fraction { Fraction }
import ./history { History }
import ./matching { Gap }
import ./monomial { Monomial, Power, Term }
import ./normal { Normal }
import ./polynomial { Polynomial }
import ./round { Outcome, Round }
import ./rule { Rule, Version }

// In a stage that doesn't repeat, the factors that it starts with are marked as old, and so are
// its patterns'. A replacement's factors aren't, so they're never matched.
pub type RuleSet { repeats: Bool, versions: List<Version> }

pub type StageError =
  | loops
  | too_many_rounds
  | divides_by_zero(rule: Text, scalar: Symbol, term: Term)
  | leaves_old_divisor(rule: Text, scalar: Symbol, term: Term)

pub fn RuleSet.new(rules: [Rule], repeats: Bool) -> RuleSet {
  var versions = List<Version>()
  for listed in rules {
    for version in listed.versions { versions.push(version.with_marks(not repeats)) }
  }

  RuleSet { repeats, versions }
}

pub fn RuleSet.apply(
  self,
  stage: Size,
  take terms: Polynomial,
  max_rounds: Size?,
  edit history: History,
) -> Polynomial {
  claim if succeeds {
    not @divides_by_zero(old terms) and not @has_old_divisor(result)
  }

  var finished = Polynomial(), round = Round { stage }, checkpoint = Polynomial()
  while terms.term_count() > 0 {
    if max_rounds is some(limit) and round.number > limit { fail StageError.too_many_rounds }

    // The same terms can only come back if one of them is rewritten into itself. Checkpoints at
    // powers of two catch a cycle of any length (Brent's method).
    if terms.has_same_monomials(checkpoint) { fail StageError.loops }
    if round.number.count_ones() == 1 { checkpoint = copy terms }

    if round.number == 0 or @repeats { @check_divisors(terms) }
    terms = @run_round(round, terms, edit finished, edit history)
    round.number += 1
  }

  @check_old_divisors(finished)
  finished
}

// Returns the replacements of the terms that are rewritten, and adds the others to `finished`.
fn RuleSet.run_round(
  self,
  round: Round,
  terms: Polynomial,
  edit finished: Polynomial,
  edit history: History,
) -> Polynomial {
  // No term is kept or dropped while it's divided by zero, unless this stage brought the divisor in
  // and won't replace it.
  proved require if round.number == 0 or @repeats { not @divides_by_zero(terms) }

  round.run(terms, edit finished, edit history, (monomial, coefficient) => {
    if round.number > 0 or @repeats { return @rewrite(monomial, coefficient) }
    @rewrite(monomial.with_marks(true), coefficient)
  })
}

fn RuleSet.rewrite(self, monomial: Monomial, coefficient: Fraction) -> Outcome {
  for version in @versions {
    gap = version.pattern.cut_from(monomial) else continue
    var parts = List<Normal>()
    parts.reserve(version.replacement.size)
    for term in version.replacement {
      if normal.of(replaced(coefficient, gap, term)) is some(part) { parts.push(part) }
    }

    return :replaced(:rule(version.rule_name), gap.sign, parts)
  }

  :finished(normal.of(Term { coefficient, monomial: @as_finished(monomial) }))
}

fn replaced(coefficient: Fraction, gap: Gap, part: Term) -> Term {
  // The gap's sign reaches the coefficient once.
  claim result.coefficient.top() * (coefficient.bottom() * part.coefficient.bottom())
    == gap.sign.value() * coefficient.top() * part.coefficient.top() * result.coefficient.bottom()
  claim if gap.filled_with(part.monomial) returns filled { result.monomial == filled }

  Term {
    coefficient: coefficient.times(part.coefficient).times_sign(gap.sign),
    monomial: gap.filled_with(part.monomial),
  }
}
