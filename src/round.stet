// A stage works in rounds. In each, every term is either replaced or finished, and the new terms
// are collected before the next.
import ./fraction { Fraction, Sign }
import ./history { Cause, History, Pool }
import ./monomial { Monomial }
import ./normal { Normal }
import ./polynomial { Polynomial }

// Stages are numbered from 1, and their rounds from 0.
pub data Round { stage: Size, number: Size = 0 }

// What becomes of one term. `sign` is what gathering a match cost, and is already in the parts. A
// finished term is none if it comes to zero.
pub type Outcome = replaced(cause: Cause, sign: Sign, parts: List<Normal>) | finished(Normal?)

// Returns the terms that are left for the next round, and adds the others to `finished`.
pub fn Round.run<E>(
  self,
  terms: Polynomial,
  edit finished: Polynomial,
  edit history: History,
  outcome_of: fn(Monomial, Fraction) -> Outcome fails E,
) -> Polynomial {
  var unfinished = Polynomial()
  terms.each_term((monomial, coefficient) => {
    outcome = outcome_of(monomial, coefficient)
    @record(monomial, outcome, edit history)
    match outcome {
      :replaced(_, _, parts) => for part in parts { unfinished.collect(part) }
      :finished(term) => if term is some(kept) { finished.collect(kept) }
    }
  })

  unfinished
}

fn Round.record(self, monomial: Monomial, outcome: Outcome, edit history: History) {
  source = if @number == 0 {
    Pool { stage: @stage - 1 }
  } else {
    Pool { stage: @stage, round: @number }
  }

  parent = history.find(source, monomial) else return
  match outcome {
    :replaced(cause, sign, parts) => {
      history.record_replaced(parent, cause)
      next = Pool { stage: @stage, round: @number + 1 }
      for part in parts {
        history.record(next, part, :derived(parent, cause, sign.times(part.swap_sign)))
      }
    }
    :finished(term) => if term is some(kept) {
      history.record(Pool { stage: @stage }, kept, :derived(parent, none, kept.swap_sign))
    }
  }
}
