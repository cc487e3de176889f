// Finds a rule's pattern in a term, up to the swaps that the declarations allow, and cuts it out.
//
// This file has the pattern, and what's claimed of a match. The parts follow a match's course: the
// search, its conditions and the gap. Twins and the outlook only make the search quicker, and the
// specs and the lemmas on gathering are only for proofs.
part matching/search, matching/conditions, matching/gap
part matching/twins, matching/outlook
part matching/specs, matching/gathering

import graph { Graph, Network }
import ./factor { Factor, Index, zones }
import ./fraction { Sign }
import ./matching/budget { Budget }
import ./monomial { Bindings, Monomial, Power, is_renumbered, sums_left }
import ./placement { Fit, Placement, Use }
import ./site { Site }
import ./swaps { Ranked }

// Each free index of a pattern is a variable. Each summed one only matches an index that the term
// sums over, and uses nowhere else. `wildcards` are the variables that nothing restricts: they're
// used once, and in no condition. `twins` has the factor that each one is only matched after.
pub type Pattern {
  pub readonly product: Monomial,
  pub readonly conditions: List<Condition>,
  wildcards: List<Index>,
  twins: List<Size?>,
}

// `product` has at most one power of each scalar. Its commuting factors are matched last, since the
// others have fewer places to be.
pub fn Pattern.new(product: Monomial, take conditions: List<Condition>) -> Pattern {
  require conditions.all(condition => {
    condition.sides().all(side => side is :number(_) or product.uses_of(side) > 0)
  })

  require not product.has_direction_only_in_steps()

  wildcards = product.free_names().map(name => Index.free(name)).filter(index => {
    product.uses_of(index) == 1 and conditions.all(condition => not condition.sides().has(index))
  })

  factors = product.factors.sorted_by(factor => factor.commutes())
  twins = earlier_twins(factors, conditions)
  Pattern { product: Monomial { ..product, factors }, conditions, wildcards, twins }
}

// Cuts the leftmost match out of a term in normal form.
pub fn Pattern.cut_from(self, term: Monomial) -> Gap? {
  // What's cut out is the pattern, with the term's indices for its own. The gap's sign has the cost
  // of reordering those indices once, and that of the swaps that gather the match once.
  claim if result is some(gap) {
    any found: Search {
      found.pattern == self and found.term == term and any index_sign: Sign {
        found.is_whole_match(index_sign) and found.leaves(gap, index_sign)
      }
    }
  }

  // The sides of each `!=` are different, as the replacement gets them.
  claim if result is some(gap) {
    meets_inequalities(@conditions, gap.bindings, gap.matched_sums)
  }

  // The term has each of the pattern's scalars, and loses just those.
  claim if result is some(gap) {
    has_powers(term.powers, @product.powers)
      and is_quotient(gap.rest.powers, term.powers, @product.powers)
  }

  if not has_enough_of_each_symbol(term, @product) { return none }

  var search = Search.start(self, term, Budget(@product.factors.size, term.factors.size))
  search.gap(try search.match_factors())
}

fn has_enough_of_each_symbol(term: Monomial, wanted: Monomial) -> Bool {
  wanted.powers.all(power => term.powers.any(had => divides(power, had)))
    and wanted.factors.all(factor => {
      term.factors.count(other => other.symbol == factor.symbol)
        >= wanted.factors.count(other => other.symbol == factor.symbol)
    })
}

// N^2 is found in N^3, and N^-1 in N^-2, but N isn't found in N^-1.
fn divides(part: Power, whole: Power) -> Bool {
  part.symbol == whole.symbol
    and (0 < part.exponent <= whole.exponent or whole.exponent <= part.exponent < 0)
}
