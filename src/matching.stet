// Finds a rule's pattern in a term, up to the swaps that the declarations allow, and cuts it out.
part outlook, twins, proofs/gathering

import graph { Graph, Network }
import ./factor { Factor, Index, zones }
import ./fraction { Sign }
import ./monomial { Bindings, Monomial, Power, is_renumbered, sums_left }
import ./placement { Fit, Placement, Use }
import ./site { Site }
import ./swaps { Ranked }

pub type Relation = sorts_before | differs

// Requires a relation between what two of the pattern's indices have matched. A number stands for
// itself.
pub data Condition { left: Index, relation: Relation, right: Index }

fn Condition.sides(self) -> [Index; 2] { [@left, @right] }

// Each free index of a pattern is a variable. Each summed one only matches an index that the term
// sums over, and uses nowhere else. `wildcards` are the variables that nothing restricts: they're
// used once, and in no condition. `twins` has the factor that each one is only matched after.
pub type Pattern {
  pub readonly product: Monomial,
  pub readonly conditions: List<Condition>,
  wildcards: List<Index>,
  twins: List<Size?>,
}

// `product` has at most one power of each scalar. Its commuting factors are matched last, since the
// others have fewer places to be.
pub fn Pattern.new(product: Monomial, take conditions: List<Condition>) -> Pattern {
  require conditions.all(condition => {
    condition.sides().all(side => side is :number(_) or product.uses_of(side) > 0)
  })

  require not product.has_direction_only_in_steps()

  wildcards = product.free_names().map(name => Index.free(name)).filter(index => {
    product.uses_of(index) == 1 and conditions.all(condition => not condition.sides().has(index))
  })

  factors = product.factors.sorted_by(factor => factor.commutes())
  twins = earlier_twins(factors, conditions)
  Pattern { product: Monomial { ..product, factors }, conditions, wildcards, twins }
}

// Two indices of a factor are alike if they differ only in their wildcards. They could trade what
// they match, so the search only tries them from left to right, and not in every order.
fn Pattern.are_indices_alike(self, factor: Factor, slot: Size, other_slot: Size) -> Bool {
  (left, right) = (factor.indices[slot], factor.indices[other_slot])
  (left == right or (@wildcards.has(left) and @wildcards.has(right)))
    and factor.steps_at(slot) == factor.steps_at(other_slot)
}

// A term with a match cut out. The term equals `sign` times `rest` with the pattern put in at `at`.
// `matched_sums` are the sums of `rest` that belonged to the match. A shift takes any steps along
// those out of `rest` and `bindings`.
pub type Gap {
  pub readonly sign: Sign,
  rest: Monomial,
  at: Size,
  bindings: Bindings,
  matched_sums: List<Size>,
}

pub fn Gap.filled_with(self, replacement: Monomial) -> Monomial {
  // The replacement goes where the match was, with its indices, and just the match's sums go, with
  // any steps along them.
  claim if @rest.with_inserted(@at, replacement, @bindings) returns inserted {
    if @matched_sums.is_empty() {
      result == inserted
    } else if inserted.without_steps_along(@matched_sums) returns shifted {
      is_renumbered(shifted, sums_left(inserted.sums.size, @matched_sums), result)
    }
  }

  filled = @rest.with_inserted(@at, replacement, @bindings)
  if @matched_sums.is_empty() { return filled }
  filled.without_steps_along(@matched_sums).without_sums(@matched_sums)
}

// Cuts the leftmost match out of a term in normal form.
pub fn Pattern.cut_from(self, term: Monomial) -> Gap? {
  // What's cut out is the pattern, with the term's indices for its own. The gap's sign has the cost
  // of reordering those indices once, and that of the swaps that gather the match once.
  claim if result is some(gap) {
    any found: Search {
      found.pattern == self and found.term == term and any index_sign: Sign {
        found.is_whole_match(index_sign) and found.leaves(gap, index_sign)
      }
    }
  }

  // The sides of each `!=` are different, as the replacement gets them.
  claim if result is some(gap) {
    meets_inequalities(@conditions, gap.bindings, gap.matched_sums)
  }

  // The term has each of the pattern's scalars, and loses just those.
  claim if result is some(gap) {
    has_powers(term.powers, @product.powers)
      and is_quotient(gap.rest.powers, term.powers, @product.powers)
  }

  if not has_enough_of_each_symbol(term, @product) { return none }

  var search = Search.start(self, term, patience: 4 * @product.factors.size * term.factors.size)
  search.gap(try search.match_factors())
}

fn has_enough_of_each_symbol(term: Monomial, wanted: Monomial) -> Bool {
  wanted.powers.all(power => term.powers.any(had => divides(power, had)))
    and wanted.factors.all(factor => {
      term.factors.count(other => other.symbol == factor.symbol)
        >= wanted.factors.count(other => other.symbol == factor.symbol)
    })
}

// N^2 is found in N^3, and N^-1 in N^-2, but N isn't found in N^-1.
fn divides(part: Power, whole: Power) -> Bool {
  part.symbol == whole.symbol
    and (0 < part.exponent <= whole.exponent or whole.exponent <= part.exponent < 0)
}

// A search with backtracking. `positions` says where in the term each of the pattern's first few
// factors is, and `bound` pairs their indices with the term's. If either has steps, `sites` has
// those of each matched factor, with its place in the pattern. Looking ahead only pays once the
// search has made more `tries` than its `patience`.
type Search {
  pattern: read Pattern,
  term: read Monomial,
  pattern_zones: List<Int>,
  term_zones: List<Int>,
  has_steps: Bool,
  patience: Int,
  tries: Int = 0,
  last_hopeful_try: Int = 0,
  positions: List<Size> = [],
  bound: List<(Index, Index)> = [],
  sites: List<(Size, List<Site>)> = [],
}

fn Search.start(pattern: Pattern, term: Monomial, patience: Int) -> Search {
  Search {
    pattern,
    term,
    pattern_zones: zones(pattern.product.factors),
    term_zones: zones(term.factors),
    has_steps: term.has_steps() or pattern.product.has_steps(),
    patience,
  }
}

// Matches the rest of the pattern, and returns the sign from reordering antisymmetric indices.
fn Search.match_factors(edit self) -> Sign? {
  proved require @is_consistent()
  claim @is_consistent() and @continues(old self)
  claim if result is not none { @meets_conditions() and @binds_different_sides() }
  claim if result is some(sign) {
    @positions.size == @pattern.product.factors.size and @matches_from((old @positions).size, sign)
  } else {
    @positions == old @positions and @bound == old @bound
  }

  if @breaks_a_condition() or @is_interrupted() { return none }
  if @positions.size == @pattern.product.factors.size {
    is_refused = @leaks_a_direction(@bound, @positions) or @breaks_an_inequality()
    return if is_refused { none } else { :plus }
  }

  @tries += 1
  if @has_broken_a_group() { return none }

  for at in 0..@term.factors.size {
    invariant @continues(old self) and @positions == old @positions and @bound == old @bound

    if not @can_be_next(at) { continue }
    if @has_lost_hope() { return none }

    @positions.push(at)
    if @match_indices([]) is some(sign) { return sign }
    _ = @positions.pop()
  }

  none
}

fn Search.can_be_next(self, at: Size) -> Bool {
  next = @positions.size
  candidate = @term.factors[at]
  wanted = @pattern.product.factors
  if candidate.symbol != wanted[next].symbol or @positions.has(at) { return false }
  if @pattern.twins[next] is some(twin) and @positions[twin] > at { return false }

  // Of several equal factors, it's enough to try the first that's unused.
  if candidate.commutes() {
    return at == 0 or @term.factors[at - 1] != candidate or @positions.has(at - 1)
  }

  @is_in_zone(next, at)
}

// Once the pattern's first factor is placed, that fixes the zones of all that don't commute.
fn Search.is_in_zone(self, k: Size, at: Size) -> Bool {
  @positions.is_empty()
    or @term.factors[at].commutes()
    or @term_zones[at] - @term_zones[@positions[0]] == @pattern_zones[k] - @pattern_zones[0]
}

// Matches the rest of the latest factor's indices, and then the rest of the pattern. `used` has the
// slots of the term's factor that are matched so far.
fn Search.match_indices(edit self, used: [Size]) -> Sign? {
  proved require @is_consistent(), @positions.size > 0, used.all_distinct(slot => slot)
  claim @is_consistent() and @continues(old self)
  claim if result is not none { @meets_conditions() and @binds_different_sides() }
  claim if result is some(sign) {
    @positions.size == @pattern.product.factors.size
      and any slots: List<Size> { @matches_by((old @positions).size - 1, used, slots, sign) }
  } else {
    @positions == old @positions and @bound == old @bound
  }

  latest = @positions.size - 1
  wanted = @pattern.product.factors[latest]
  if used.size == wanted.indices.size {
    if not @has_steps { return @match_factors() }

    @sites.push((latest, used.map(slot => @term.factors[@positions[latest]].site(slot))))
    if @do_steps_fit() and @match_factors() is some(sign) { return sign }
    _ = @sites.pop()
    return none
  }

  symmetry = wanted.symbol.symmetry
  bound_before = @bound.size
  for slot in 0..wanted.indices.size {
    if used.has(slot) or (symmetry is :unsymmetric and slot != used.size) { continue }
    if @pattern.is_left_of_alike_index(wanted, used, slot) { continue }
    if symmetry is not :unsymmetric and @has_lost_hope() { return none }

    index = @term.factors[@positions[latest]].indices[slot]
    if @bind(wanted.indices[used.size], index)
        and @match_indices(copy used + [slot]) is some(sign) {
      is_flipped = symmetry is :antisymmetric and used.count(other => other > slot) % 2 == 1
      spec longer = used + [slot]
      prove slot_inversions(longer) == slot_inversions(used) + used.count(other => other > slot)
      prove stands_for(@bound, wanted.indices[used.size], index)

      return if is_flipped { sign.times(:minus) } else { sign }
    }

    @bound.truncate(bound_before)
  }

  none
}

// Whether matching the next index of `wanted` at `slot` would put it before one that's like it.
fn Pattern.is_left_of_alike_index(self, wanted: Factor, used: [Size], slot: Size) -> Bool {
  for earlier, taken in used {
    if taken > slot and @are_indices_alike(wanted, earlier, used.size) { return true }
  }

  false
}

fn Search.value_of(self, variable: Index) -> Index? {
  if variable is :number(_) { return variable }
  @bound.first_where(pair => pair.0 == variable).map(pair => pair.1)
}

fn Search.bind(edit self, variable: Index, index: Index) -> Bool {
  proved require @is_consistent()
  claim @is_consistent() and @continues(old self) and @positions == old @positions
  claim if result { stands_for(@bound, variable, index) }

  if @value_of(variable) is some(value) { return value == index }

  if variable is :summed(_) {
    is_whole_sum =
      index is :summed(_) and @term.slots_with(index) == @pattern.product.slots_with(variable)
    if not is_whole_sum { return false }
  }

  @bound.push((variable, index))
  true
}

// A factor's steps are tested as soon as all of their directions are matched.
fn Search.fits(self) -> List<Fit> {
  var fits = List<Fit>()
  for (k, found) in @sites {
    wanted = @pattern.product.factors[k]
    if wanted.uses().any(index => @value_of(index) is none) { continue }

    meant = wanted.renamed(index => @value_of(index) else panic("an index isn't matched"))
    uses = List.filled_by(found.size, slot => {
      Use { variable: wanted.indices[slot], site: found[slot].minus(meant.steps_at(slot)) }
    })

    fits.push(Fit { is_delta: wanted.symbol.symmetry is :kronecker, uses })
  }

  fits
}

fn Search.do_steps_fit(self) -> Bool {
  placement.of(@fits()) is some(placed) and not @pattern.rules_out(placed)
}

fn Search.placement(self) -> Placement {
  placement.of(@fits()) else panic("the uses of a matched site disagree")
}

// Whether a direction that the pattern sums over, among those in `pairs`, would be left in steps
// outside the factors that are `taken`.
fn Search.leaks_a_direction(self, pairs: [(Index, Index)], taken: [Size]) -> Bool {
  if not @has_steps { return false }

  sums = pairs.filter_map(pair => if pair is (:summed(_), :summed(id)) { some(id) } else { none })
  var unmatched = List<Factor>()
  for at, factor in @term.factors {
    if not taken.has(at) { unmatched.push(factor) }
  }

  not @placement().can_drop_steps(sums, unmatched)
}

// A condition is tested as soon as both of its indices are matched, as far as it can be without
// their steps.
fn Search.breaks_a_condition(self) -> Bool {
  proved require @is_consistent()
  claim result or @meets_conditions()

  @pattern.conditions.any(condition => {
    @value_of(condition.left) is some(left)
      and @value_of(condition.right) is some(right)
      and match condition.relation {
        :sorts_before => left.key() >= right.key()
        :differs => not @can_tell_apart(left, right)
      }
  })
}

// Different names may have the same value, and one name only differs from itself by steps.
fn Search.can_tell_apart(self, left: Index, right: Index) -> Bool {
  if left is :number(_) {
    right is :number(_) and left != right
  } else {
    left == right and @has_steps
  }
}

// Whether the sites that are placed so far already break a `!=`. This only cuts the search short.
fn Pattern.rules_out(self, placed: Placement) -> Bool {
  @conditions.any(condition => {
    condition.relation is :differs and placed.may_meet(condition.left, condition.right)
  })
}

// Once the match is whole, each `!=` is tested on just what the replacement would get.
fn Search.breaks_an_inequality(self) -> Bool {
  proved require @is_consistent()
  claim result or @binds_different_sides()

  if @pattern.conditions.all(condition => condition.relation is not :differs) { return false }

  (bindings, matched_sums) = @bindings_and_sums()
  @pattern.conditions.any(condition => {
    condition.relation is :differs
      and not matched_site(condition.left, bindings, matched_sums)
        .differs_from(matched_site(condition.right, bindings, matched_sums))
  })
}

fn matched_site(side: Index, bindings: Bindings, matched_sums: [Size]) -> Site {
  :free(name) = side else return Site { index: side }
  bound = bindings[name]
  Site { index: bound.index, steps: bound.steps.filter(step => not step.is_along(matched_sums)) }
}

// Whether some other factor would be trapped between those of the match. That's known as soon as
// the first is placed.
fn Search.is_interrupted(self) -> Bool {
  [start] = @positions else return false
  first = @pattern_zones[0]
  last = @pattern_zones.max() else first
  offset = @term_zones[start] - first
  @term_zones.count(zone => first < zone - offset < last)
    > @pattern_zones.count(zone => first < zone < last)
}

// The position at which the match is gathered: its first ordered factor, which can't move, or else
// its first anticommuting one, or else the front.
fn Search.anchor(self) -> Size {
  ordered = @positions.filter(at => @term.factors[at].is_ordered())
  anticommuting = @positions.filter(at => @term.factors[at].anticommutes())
  ordered.min() else anticommuting.min() else 0
}

// Brings the matched factors together in the pattern's order, and removes them.
fn Search.gap(self, index_sign: Sign) -> Gap {
  proved require @is_consistent()
  claim @leaves(result, index_sign)
  claim @bindings_and_sums() == (result.bindings, result.matched_sums)
  claim is_quotient(result.rest.powers, @term.powers, @pattern.product.powers)

  anchor = @anchor()
  var row = List<Ranked>()
  row.reserve(@term.factors.size)
  for position, factor in @term.factors {
    invariant swaps.factors_of(row) == @term.factors[..position]
    invariant every i, item in row {
      if @positions.has(i) {
        @positions.get(item.rank) == i
      } else {
        item.rank < 0 or item.rank >= @positions.size
      }
    }

    side = if position < anchor { -1 } else { @positions.size }
    row.push(Ranked { rank: @positions.find(position) else side, factor })
  }

  spec unsorted = row
  sign = swaps.sort(edit row).times(index_sign)
  if not row.map(item => item.rank).is_sorted() { panic("a match can't be brought together") }

  at = row.count(item => item.rank < 0)
  spec gathered = row
  proof ranks_are_together(unsorted, gathered, @positions, at)
  prove swaps.factors_of(gathered)[at..at + @positions.size] == @matched_factors()
  row.remove_range(at, at + @positions.size)
  prove swaps.factors_of(row)[..at] == swaps.factors_of(gathered)[..at]
  prove swaps.factors_of(row)[at..] == swaps.factors_of(gathered)[at + @positions.size..]
  prove swaps.factors_of(row)[..at] + @matched_factors() + swaps.factors_of(row)[at..]
    == swaps.factors_of(gathered)
  rest = Monomial { powers: @powers_left(), sums: @term.sums, factors: swaps.into_factors(row) }

  (bindings, matched_sums) = @bindings_and_sums()
  Gap { sign, rest, at, bindings, matched_sums }
}

// What the pattern's free indices have matched, and the sums that its summed ones have.
fn Search.bindings_and_sums(self) -> (Bindings, List<Size>) {
  proved require @is_consistent()
  claim are_bindings_of(@bound, result.0, result.1)

  placed = if @has_steps { some(@placement()) } else { none }
  var bindings: Bindings = Map(), matched_sums = List<Size>()
  for (variable, index) in @bound {
    if variable is :free(name) {
      bindings[name] = Site { index, steps: placed.map(found => found.steps_of(variable)) else [] }
    }

    if variable is :summed(_) and index is :summed(id) { matched_sums.push(id) }
  }

  (bindings, matched_sums)
}

fn Search.powers_left(self) -> List<Power> {
  claim is_quotient(result, @term.powers, @pattern.product.powers)

  @term.powers.map(had => {
    matched =
      @pattern.product.powers.first_where(power => power.symbol == had.symbol) else return had
    Power { ..had, exponent: had.exponent - matched.exponent }
  })
}

// Says that each wanted scalar is there, with an exponent of the same sign that's at least as
// large.
spec fn has_powers(powers: [Power], wanted: [Power]) -> Bool {
  every part in wanted {
    any whole in powers {
      whole.symbol == part.symbol
        and if part.exponent > 0 {
          whole.exponent >= part.exponent
        } else {
          whole.exponent <= part.exponent
        }
    }
  }
}

// Says that `left` is `whole` over `divisor`, which has at most one power of each scalar.
spec fn is_quotient(left: [Power], whole: [Power], divisor: [Power]) -> Bool {
  left.size == whole.size and every i, had in whole {
    left[i].symbol == had.symbol
      and if divisor.any(part => part.symbol == had.symbol) {
        any part in divisor {
          part.symbol == had.symbol and left[i].exponent + part.exponent == had.exponent
        }
      } else {
        left[i].exponent == had.exponent
      }
  }
}

spec fn Search.is_whole_match(self, index_sign: Sign) -> Bool {
  @is_consistent()
    and @positions.size == @pattern.product.factors.size
    and @matches_from(0, index_sign)
    and @meets_conditions()
}

spec fn Search.meets_conditions(self) -> Bool {
  every condition in @pattern.conditions {
    every left in @bound {
      every right in @bound {
        if condition.relation is :sorts_before
            and left.0 == condition.left
            and right.0 == condition.right {
          left.1.key() < right.1.key()
        }
      }
    }
  }
}

spec fn Search.binds_different_sides(self) -> Bool {
  if @is_consistent() and @bindings_and_sums() returns (bindings, matched_sums) {
    meets_inequalities(@pattern.conditions, bindings, matched_sums)
  }
}

spec fn meets_inequalities(conditions: [Condition], bindings: Bindings, dropped: [Size]) -> Bool {
  every condition in conditions {
    if condition.relation is :differs {
      side_value(condition.left, bindings, dropped) is some(left)
        and side_value(condition.right, bindings, dropped) is some(right)
        and site.are_different(left, right)
    }
  }
}

// What a side stands for in a replacement, which loses any steps along the `dropped` sums.
spec fn side_value(side: Index, bindings: Bindings, dropped: [Size]) -> Site? {
  :free(name) = side else return Site { index: side }
  bindings.get(name)
    .map(bound => Site { ..bound, steps: bound.steps.filter(step => not step.is_along(dropped)) })
}

// Says that allowed swaps gather the matched factors at the gap, in the pattern's order, and leave
// the rest around it.
spec fn Search.leaves(self, gap: Gap, index_sign: Sign) -> Bool {
  rest = gap.rest.factors
  @is_consistent()
    and gap.at <= rest.size
    and swaps.is_reordering(
      @term.factors,
      rest[..gap.at] + @matched_factors() + rest[gap.at..],
      gap.sign.times(index_sign),
    )
    and gap.rest.sums == @term.sums
    and are_bindings_of(@bound, gap.bindings, gap.matched_sums)
}

spec fn Search.matched_factors(self) -> [Factor] {
  require every at in @positions { at < @term.factors.size }

  @positions.map(at => @term.factors[at])
}

spec fn are_bindings_of(bound: [(Index, Index)], bindings: Bindings, sums: [Size]) -> Bool {
  (every pair in bound {
    if pair.0 is :free(name) { bindings.get(name)?.index == pair.1 }
  })
    and every id: Size {
      sums.has(id) == any pair in bound { pair.0 is :summed(_) and pair.1 == :summed(id) }
    }
}

// No factor of the term is matched twice, and no index of the pattern stands for two. One that the
// pattern sums over stands for a summed one, which the term uses no more often than the pattern.
spec fn Search.is_consistent(self) -> Bool {
  @positions.size <= @pattern.product.factors.size
    and @positions.all_distinct(at => at)
    and (every k, at in @positions {
      at < @term.factors.size and @term.factors[at].symbol == @pattern.product.factors[k].symbol
    })
    and @bound.all_distinct(pair => pair.0)
    and every pair in @bound {
      pair.0 is not :number(_)
        and if pair.0 is :summed(_) {
          pair.1 is :summed(_) and @term.slot_count(pair.1) == @pattern.product.slot_count(pair.0)
        }
    }
}

spec fn Search.continues(self, earlier: Search) -> Bool {
  @pattern == earlier.pattern
    and @term == earlier.term
    and earlier.positions.is_prefix_of(@positions)
    and earlier.bound.is_prefix_of(@bound)
}

spec fn stands_for(bound: [(Index, Index)], variable: Index, index: Index) -> Bool {
  if variable is :number(_) { index == variable } else { bound.has((variable, index)) }
}

// Says that the pattern's factors from `first` on have the indices of the term's at `positions`,
// in orders that together cost `sign`.
spec fn Search.matches_from(self, first: Int, sign: Sign) -> Bool {
  decreases @positions.size - first

  if first < 0 or first >= @positions.size { return sign is :plus }
  any slots: List<Size> {
    @has_indices_at(first, slots, 0)
      and @matches_from(first + 1, sign.times(@slot_sign(first, slots)))
  }
}

// The same, partway through that first factor, whose `slots` begin with `used`.
spec fn Search.matches_by(self, first: Int, used: [Size], slots: [Size], sign: Sign) -> Bool {
  used.is_prefix_of(slots)
    and @has_indices_at(first, slots, used.size)
    and @matches_from(
      first + 1,
      sign.times(@slot_sign(first, slots)).times(@slot_sign(first, used)),
    )
}

// Says that the indices of the pattern's factor `k`, from `first` on, are in these slots of the
// term's. Only a symmetry lets them be out of order.
spec fn Search.has_indices_at(self, k: Int, slots: [Size], first: Int) -> Bool {
  wanted = @pattern.product.factors.get(k) else return false
  position = @positions.get(k) else return false
  found = @term.factors.get(position) else return false
  slots.size == wanted.indices.size
    and slots.all_distinct(slot => slot)
    and every i in max(first, 0)..slots.size {
      (slots[i] == i or wanted.symbol.symmetry is not :unsymmetric)
        and found.indices.get(slots[i]) is some(index)
        and stands_for(@bound, wanted.indices[i], index)
    }
}

spec fn Search.slot_sign(self, k: Int, slots: [Size]) -> Sign {
  is_antisymmetric =
    @pattern.product.factors.get(k) is some(wanted) and wanted.symbol.symmetry is :antisymmetric
  if is_antisymmetric and slot_inversions(slots) % 2 != 0 { :minus } else { :plus }
}

// The number of pairs of slots that are out of order.
spec fn slot_inversions(slots: [Size]) -> Int {
  last = slots.last() else return 0
  before = slots[..slots.size - 1]
  slot_inversions(before) + before.count(other => other > last)
}
