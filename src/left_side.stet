// The left side of a rule, and what contracting its deltas makes of it. A term's deltas are
// contracted before any rule is tried, so that decides what a rule has to look for.
import ./factor { Factor }
import ./fraction { Fraction }
import ./monomial { Monomial, Term }
import ./normal

// `written` has one power of each scalar. `contracted` is none if one of its deltas is 0.
pub type LeftSide { pub readonly written: Monomial, pub readonly contracted: Monomial? }

pub fn LeftSide.new(product: Monomial) -> LeftSide {
  written = Monomial { ..product, powers: normal.merged(product.powers) }
  LeftSide { written, contracted: normal.with_deltas_applied(written) }
}

// What the left side comes to as an expression: one term, or none if it's 0.
pub fn LeftSide.expanded(self) -> List<Term> {
  monomial = @contracted else return []
  found = normal.of(Term { coefficient: Fraction(1), monomial }) else return []
  [found.term]
}

// Whether there's a delta to contract, and the left side then comes to these terms by itself.
pub fn LeftSide.only_contracts_to(self, terms: [Term]) -> Bool {
  has_contraction = @written.factors.any(factor => {
    factor.symbol.symmetry is :kronecker
      and (not @can_survive_contraction(factor)
        or factor.indices.any(index => @written.uses_of(index) > 1))
  })

  has_contraction and @expanded() == terms
}

// `sum(i, j) delta(i, j) M(i, j)` has to be looked for as `sum(i) M(i, i)`. Returns none if a term
// would keep no trace of some part of the left side.
pub fn LeftSide.as_found_in_terms(self) -> Monomial? {
  if @written.factors.all(factor => @can_survive_contraction(factor)) { return @written }

  contracted = try @contracted
  has_lost_index = @written.free_names().any(name => contracted.uses_of(:free(name)) == 0)
  if contracted == Monomial {} or contracted.has_idle_sum() or has_lost_index { return none }
  contracted
}

// A delta only stays in a term if it has no summed index, and a free one that's used nowhere else.
fn LeftSide.can_survive_contraction(self, factor: Factor) -> Bool {
  if factor.symbol.symmetry is not :kronecker { return true }
  factor.indices.all(index => index is not :summed(_))
    and factor.indices.any(index => index is :free(_) and @written.uses_of(index) == 1)
}
