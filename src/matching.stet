// Finds a rule's pattern in a term, up to the swaps that the declarations allow, and cuts it out.
import ./factor { Index, zones }
import ./fraction { Sign }
import ./monomial { Bindings, Monomial, Power }
import ./swaps { Ranked }

// Requires what one of the pattern's indices has matched to sort before what another has.
pub data Condition { lesser: Index, greater: Index }

// Each free index of a pattern is a variable. Each summed one only matches an index that the term
// sums over, and uses nowhere else.
pub type Pattern { pub readonly product: Monomial, pub readonly conditions: List<Condition> }

// `product` has at most one power of each scalar. Its commuting factors are matched last, since the
// others have fewer places to be.
pub fn Pattern.new(product: Monomial, take conditions: List<Condition>) -> Pattern {
  factors = product.factors.sorted_by(factor => factor.commutes())
  Pattern { product: Monomial { ..product, factors }, conditions }
}

// A term with a match cut out. The term equals `sign` times `rest` with the pattern put in at `at`.
// `matched_sums` are the sums of `rest` that belonged to the match.
pub type Gap {
  pub readonly sign: Sign,
  rest: Monomial,
  at: Size,
  bindings: Bindings,
  matched_sums: List<Size>,
}

pub fn Gap.filled_with(self, replacement: Monomial) -> Monomial {
  @rest.with_inserted(@at, replacement, @bindings).without_sums(@matched_sums)
}

// Cuts the leftmost match out of a term in normal form.
pub fn Pattern.cut_from(self, term: Monomial) -> Gap? {
  if not has_enough_of_each_symbol(term, @product) { return none }

  var search = Search {
    pattern: self,
    term,
    pattern_zones: zones(@product.factors),
    term_zones: zones(term.factors),
  }

  search.gap(try search.match_factors())
}

fn has_enough_of_each_symbol(term: Monomial, wanted: Monomial) -> Bool {
  wanted.powers.all(power => term.powers.any(had => divides(power, had)))
    and wanted.factors.all(factor => {
      term.factors.count(other => other.symbol == factor.symbol)
        >= wanted.factors.count(other => other.symbol == factor.symbol)
    })
}

// N^2 is found in N^3, and N^-1 in N^-2, but N isn't found in N^-1.
fn divides(part: Power, whole: Power) -> Bool {
  part.symbol == whole.symbol
    and (0 < part.exponent <= whole.exponent or whole.exponent <= part.exponent < 0)
}

// A search with backtracking. `positions` says where in the term each of the pattern's first few
// factors is, and `bound` pairs their indices with the term's.
type Search {
  pattern: read Pattern,
  term: read Monomial,
  pattern_zones: List<Int>,
  term_zones: List<Int>,
  positions: List<Size> = [],
  bound: List<(Index, Index)> = [],
}

// Matches the rest of the pattern, and returns the sign from reordering antisymmetric indices.
fn Search.match_factors(edit self) -> Sign? {
  if @positions.size == @pattern.product.factors.size {
    return if @meets_conditions() and not @is_interrupted() { :plus } else { none }
  }

  for at in 0..@term.factors.size {
    if not @can_be_next(at) { continue }
    @positions.push(at)
    if @match_indices([]) is some(sign) { return sign }
    _ = @positions.pop()
  }

  none
}

fn Search.can_be_next(self, at: Size) -> Bool {
  next = @positions.size
  candidate = @term.factors[at]
  if candidate.symbol != @pattern.product.factors[next].symbol or @positions.has(at) {
    return false
  }

  // Of several equal factors, it's enough to try the first that's unused.
  if candidate.commutes() {
    return at == 0 or @term.factors[at - 1] != candidate or @positions.has(at - 1)
  }

  next == 0
    or @term_zones[at] - @term_zones[@positions[0]] == @pattern_zones[next] - @pattern_zones[0]
}

// Matches the rest of the latest factor's indices, and then the rest of the pattern. `used` has the
// slots of the term's factor that are matched so far.
fn Search.match_indices(edit self, used: [Size]) -> Sign? {
  latest = @positions.size - 1
  wanted = @pattern.product.factors[latest]
  if used.size == wanted.indices.size { return @match_factors() }

  symmetry = wanted.symbol.symmetry
  bound_before = @bound.size
  for slot in 0..wanted.indices.size {
    if used.has(slot) or (symmetry is :unsymmetric and slot != used.size) { continue }

    index = @term.factors[@positions[latest]].indices[slot]
    if @bind(wanted.indices[used.size], index)
        and @match_indices(copy used + [slot]) is some(sign) {
      is_flipped = symmetry is :antisymmetric and used.count(other => other > slot) % 2 == 1
      return if is_flipped { sign.times(:minus) } else { sign }
    }

    @bound.truncate(bound_before)
  }

  none
}

fn Search.value_of(self, variable: Index) -> Index? {
  if variable is :number(_) { return variable }
  @bound.first_where(pair => pair.0 == variable).map(pair => pair.1)
}

fn Search.bind(edit self, variable: Index, index: Index) -> Bool {
  if @value_of(variable) is some(value) { return value == index }

  if variable is :summed(_) {
    is_whole_sum =
      index is :summed(_) and @term.uses_of(index) == @pattern.product.uses_of(variable)
    if not is_whole_sum { return false }
  }

  @bound.push((variable, index))
  true
}

fn Search.meets_conditions(self) -> Bool {
  @pattern.conditions.all(condition => {
    (some(lesser), some(greater)) = (
      @value_of(condition.lesser),
      @value_of(condition.greater),
    ) else {
      panic("a condition names an index that isn't in the pattern")
    }

    lesser.key() < greater.key()
  })
}

// Whether some other factor is trapped between those of the match.
fn Search.is_interrupted(self) -> Bool {
  spanned = @positions.filter(at => not @term.factors[at].commutes()).map(at => @term_zones[at])
  (some(first), some(last)) = (spanned.first(), spanned.last()) else return false
  for at, zone in @term_zones {
    if first < zone < last and not @positions.has(at) { return true }
  }

  false
}

// The position at which the match is gathered: its first ordered factor, which can't move, or else
// its first anticommuting one, or else the front.
fn Search.anchor(self) -> Size {
  ordered = @positions.filter(at => @term.factors[at].is_ordered())
  anticommuting = @positions.filter(at => @term.factors[at].anticommutes())
  ordered.min() else anticommuting.min() else 0
}

// Brings the matched factors together in the pattern's order, and removes them.
fn Search.gap(self, index_sign: Sign) -> Gap {
  anchor = @anchor()
  var row = List<Ranked>()
  for position, factor in @term.factors {
    side = if position < anchor { -1 } else { @positions.size }
    row.push(Ranked { rank: @positions.find(position) else side, factor })
  }

  sign = swaps.sort(edit row).times(index_sign)
  if not row.map(item => item.rank).is_sorted() { panic("a match can't be brought together") }

  at = row.count(item => item.rank < 0)
  row.remove_range(at, at + @positions.size)
  rest = Monomial {
    powers: @powers_left(),
    sums: @term.sums,
    factors: row.map(item => item.factor),
  }

  var bindings: Bindings = Map(), matched_sums = List<Size>()
  for (variable, index) in @bound {
    if variable is :free(name) { bindings[name] = index }
    if variable is :summed(_) and index is :summed(id) { matched_sums.push(id) }
  }

  Gap { sign, rest, at, bindings, matched_sums }
}

fn Search.powers_left(self) -> List<Power> {
  @term.powers.map(had => {
    matched =
      @pattern.product.powers.first_where(power => power.symbol == had.symbol) else return had
    Power { ..had, exponent: had.exponent - matched.exponent }
  })
}
