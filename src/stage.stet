// A stage applies a list of rules to every term, or writes out its sums over one range.
import ./fraction { Fraction }
import ./history { History }
import ./monomial { Monomial, Range, Term }
import ./normal { Normal }
import ./polynomial { Polynomial }
import ./round { Outcome, Round }
import ./rule_set { RuleSet }

// Stages are numbered from 1.
pub data Stage { name: Text, number: Size, work: Work }

pub type Work = apply_rules(RuleSet) | write_out(FiniteRange)

pub type FiniteRange = Range where it.last is :number(_)

pub fn Stage.apply(
  self,
  take terms: Polynomial,
  max_rounds: Size?,
  edit history: History,
) -> Polynomial {
  // A stage never finishes if it was given a term that's divided by a scalar that it zeroes.
  claim if succeeds and @work is :apply_rules(rules) { not rules.divides_by_zero(old terms) }

  // Nor does it finish with an old negative power of a scalar that it shifts.
  claim if succeeds and @work is :apply_rules(rules) { not rules.has_old_divisor(result) }

  match @work {
    :apply_rules(rules) => rules.apply(@number, terms, max_rounds, edit history)
    :write_out(range) => write_out(range, @number, terms, edit history)
  }
}

// A round only writes out one sum of each term, so that equal terms are collected early.
fn write_out(
  range: Range,
  stage: Size,
  take terms: Polynomial,
  edit history: History,
) -> Polynomial {
  var finished = Polynomial(), round = Round { stage }
  while terms.term_count() > 0 {
    terms = round.run(terms, edit finished, edit history, (monomial, coefficient) => {
      write_out_first_sum(range, monomial, coefficient)
    })

    round.number += 1
  }

  finished
}

fn write_out_first_sum(range: Range, monomial: Monomial, coefficient: Fraction) -> Outcome {
  id = monomial.sums.find(range) else return :finished(normal.of(Term { coefficient, monomial }))

  var parts = List<Normal>()
  for value in take monomial.written_out(id) {
    term = Term { coefficient: copy coefficient, monomial: value }
    if normal.of(term) is some(part) { parts.push(part) }
  }

  :replaced(:writing_out, :plus, parts)
}
