// Applies a list of rules to every term.
//
// A stage works in rounds. In each, every term has one match replaced, by the first rule that has
// one, and the new terms are collected before the next. A term that no rule matches is finished.
import ./fraction { Fraction }
import ./matching { Gap, Pattern }
import ./monomial { Monomial, Term }
import ./polynomial { Polynomial }
import ./rule { Rule }

// In a stage that doesn't repeat, the factors that it starts with are marked as pending, and so are
// its patterns'. A replacement's factors aren't, so they're never matched.
pub type Stage { pub readonly name: Text, repeats: Bool, rules: List<Rule> }

pub type StageError = loops(stage: Text) | too_many_rounds(stage: Text)

pub fn Stage.new(name: Str, repeats: Bool, take rules: List<Rule>) -> Stage {
  for edit each_rule in rules {
    product = each_rule.pattern.product.with_pending(not repeats)
    each_rule.pattern = Pattern(product, each_rule.pattern.conditions)
  }

  Stage { name, repeats, rules }
}

pub fn Stage.apply(self, take terms: Polynomial, max_rounds: Size?) -> Polynomial {
  var finished = Polynomial(), round = 0, checkpoint = Polynomial()
  while terms.term_count() > 0 {
    // The same terms can only come back if one of them is rewritten into itself. Checkpoints at
    // powers of two catch a cycle of any length (Brent's method).
    if terms.has_same_monomials(checkpoint) { fail StageError.loops(@name) }
    if round.count_ones() == 1 { checkpoint = copy terms }

    var rewritten = Polynomial()
    terms.each_term((monomial, coefficient) => {
      subject = if round == 0 { monomial.with_pending(not @repeats) } else { monomial }
      (matched, gap) = @first_match(subject)
        else return finished.add(Term { coefficient, monomial: subject.with_pending(false) })

      if round == max_rounds { fail StageError.too_many_rounds(@name) }
      for part in @rules[matched].replacement { rewritten.add(replaced(coefficient, gap, part)) }
    })

    terms = rewritten
    round += 1
  }

  finished
}

// Returns the position of the first rule that matches, and the gap that it leaves.
fn Stage.first_match(self, monomial: Monomial) -> (Size, Gap)? {
  for at, candidate in @rules {
    if candidate.pattern.cut_from(monomial) is some(gap) { return (at, gap) }
  }

  none
}

fn replaced(coefficient: Fraction, gap: Gap, part: Term) -> Term {
  Term {
    coefficient: coefficient.times(part.coefficient).times_sign(gap.sign),
    monomial: gap.filled_with(part.monomial),
  }
}
