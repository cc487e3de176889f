// Pairs a pattern's factors with a term's, in the pattern's order, and backtracks when one doesn't
// fit.
part of matching

// A search with backtracking. `positions` says where in the term each of the pattern's first few
// factors is, and `bound` pairs their indices with the term's. If either has steps, `sites` has
// those of each matched factor, with its place in the pattern. `on_trial` has the positions of the
// further factors that the outlook is trying.
type Search {
  pattern: read Pattern,
  term: read Monomial,
  pattern_zones: List<Int>,
  term_zones: List<Int>,
  has_steps: Bool,
  budget: Budget,
  positions: List<Size> = [],
  bound: List<(Index, Index)> = [],
  sites: List<(Size, List<Site>)> = [],
  on_trial: List<Size> = [],
}

fn Search.start(pattern: Pattern, term: Monomial, budget: Budget) -> Search {
  Search {
    pattern,
    term,
    pattern_zones: zones(pattern.product.factors),
    term_zones: zones(term.factors),
    has_steps: term.has_steps() or pattern.product.has_steps(),
    budget,
  }
}

// Matches the rest of the pattern, and returns the sign from reordering antisymmetric indices.
fn Search.match_factors(edit self) -> Sign? {
  proved require @is_consistent(), @meets_conditions()
  claim @is_consistent() and @continues(old self)
  claim if result is not none { @meets_conditions() and @binds_different_sides() }
  claim if result is some(sign) {
    @positions.size == @pattern.product.factors.size and @matches_from((old @positions).size, sign)
  } else {
    @positions == old @positions and @bound == old @bound
  }

  if @is_interrupted() { return none }
  if @positions.size == @pattern.product.factors.size {
    return if @accepts_whole_match() { :plus } else { none }
  }

  @budget.count_try()
  if @has_broken_a_group() { return none }

  for at in 0..@term.factors.size {
    invariant @continues(old self) and @positions == old @positions and @bound == old @bound

    if not @can_be_next(at) { continue }
    if @has_lost_hope() { return none }

    @positions.push(at)
    if @match_indices(@positions.size - 1, at, [], :rest_of_pattern) is some(sign) { return sign }
    _ = @positions.pop()
  }

  none
}

// These are the tests that need all of the match.
fn Search.accepts_whole_match(self) -> Bool {
  proved require @is_consistent()
  claim if result { @binds_different_sides() }

  if @leaks_a_direction(@bound) { return false }
  if @pattern.conditions.all(condition => condition.relation is not :differs) { return true }

  (bindings, matched_sums) = @bindings_and_sums()
  not @breaks_an_inequality(:whole_match(bindings, matched_sums))
}

fn Search.can_be_next(self, at: Size) -> Bool {
  next = @positions.size
  candidate = @term.factors[at]
  wanted = @pattern.product.factors
  if candidate.symbol != wanted[next].symbol or @positions.has(at) { return false }
  if @pattern.twins[next] is some(twin) and @positions[twin] > at { return false }

  // Of several equal factors, it's enough to try the first that's unused.
  if candidate.commutes() {
    return at == 0 or @term.factors[at - 1] != candidate or @positions.has(at - 1)
  }

  @is_in_zone(next, at)
}

// Once the pattern's first factor is placed, that fixes the zones of all that don't commute.
fn Search.is_in_zone(self, k: Size, at: Size) -> Bool {
  @positions.is_empty()
    or @term.factors[at].commutes()
    or @term_zones[at] - @term_zones[@positions[0]] == @pattern_zones[k] - @pattern_zones[0]
}

// Whether some other factor would be trapped between those of the match. That's known as soon as
// the first is placed.
fn Search.is_interrupted(self) -> Bool {
  [start] = @positions else return false
  first = @pattern_zones[0]
  last = @pattern_zones.max() else first
  offset = @term_zones[start] - first
  @term_zones.count(zone => first < zone - offset < last)
    > @pattern_zones.count(zone => first < zone < last)
}

// What has to be found once a factor's indices are matched. The search goes on with the rest of the
// pattern, and a trial with just some of its factors.
type Sequel = rest_of_pattern | trial_of([Size])

// Matches the rest of the indices of the pattern's factor `k` with those of the term's at `at`, and
// then finds the sequel. `used` has the slots of the term's factor that are matched so far.
fn Search.match_indices(edit self, k: Size, at: Size, used: [Size], sequel: Sequel) -> Sign? {
  proved require @is_consistent(), used.all_distinct(slot => slot)
  proved require if sequel is :rest_of_pattern { @positions.size == k + 1 and @positions[k] == at }
  claim @is_consistent() and @continues(old self)
  claim if result is none { @is_back_at(old self) }
  claim if sequel is :trial_of(_) { @positions == old @positions }
  claim if sequel is :rest_of_pattern and result is some(sign) {
    @meets_conditions()
      and @binds_different_sides()
      and @positions.size == @pattern.product.factors.size
      and any slots: List<Size> { @matches_by(k, used, slots, sign) }
  }

  wanted = @pattern.product.factors[k]
  if used.size == wanted.indices.size {
    if @breaks_a_condition() { return none }
    if not @has_steps { return @find_sequel(sequel) }

    @sites.push((k, used.map(slot => @term.factors[at].site(slot))))
    if @do_steps_fit() and @find_sequel(sequel) is some(sign) { return sign }
    _ = @sites.pop()
    return none
  }

  symmetry = wanted.symbol.symmetry
  may_look_ahead = sequel is :rest_of_pattern and symmetry is not :unsymmetric
  bound_before = @bound.size
  for slot in 0..wanted.indices.size {
    if used.has(slot) or (symmetry is :unsymmetric and slot != used.size) { continue }
    if @pattern.is_left_of_alike_index(wanted, used, slot) { continue }
    if may_look_ahead and @has_lost_hope() { return none }

    index = @term.factors[at].indices[slot]
    if @bind(wanted.indices[used.size], index)
        and @match_indices(k, at, copy used + [slot], sequel) is some(sign) {
      is_flipped = symmetry is :antisymmetric and used.count(other => other > slot) % 2 == 1
      spec longer = used + [slot]
      prove slot_inversions(longer) == slot_inversions(used) + used.count(other => other > slot)
      prove stands_for(@bound, wanted.indices[used.size], index)

      return if is_flipped { sign.times(:minus) } else { sign }
    }

    @bound.truncate(bound_before)
  }

  none
}

fn Search.find_sequel(edit self, sequel: Sequel) -> Sign? {
  proved require @is_consistent(), @meets_conditions()
  claim @is_consistent() and @continues(old self)
  claim if result is none or sequel is :trial_of(_) { @is_back_at(old self) }
  claim if sequel is :rest_of_pattern and result is some(sign) {
    @meets_conditions()
      and @binds_different_sides()
      and @positions.size == @pattern.product.factors.size
      and @matches_from((old @positions).size, sign)
  }

  match sequel {
    :rest_of_pattern => @match_factors()
    :trial_of(others) => if @may_find(others) { :plus } else { none }
  }
}

// Whether matching the next index of `wanted` at `slot` would put it before one that's like it.
fn Pattern.is_left_of_alike_index(self, wanted: Factor, used: [Size], slot: Size) -> Bool {
  for earlier, taken in used {
    if taken > slot and @are_indices_alike(wanted, earlier, used.size) { return true }
  }

  false
}

// Two indices of a factor are alike if they differ only in their wildcards. They could trade what
// they match, so the search only tries them from left to right, and not in every order.
fn Pattern.are_indices_alike(self, factor: Factor, slot: Size, other_slot: Size) -> Bool {
  (left, right) = (factor.indices[slot], factor.indices[other_slot])
  (left == right or (@wildcards.has(left) and @wildcards.has(right)))
    and factor.steps_at(slot) == factor.steps_at(other_slot)
}

fn Search.value_of(self, variable: Index) -> Index? {
  if variable is :number(_) { return variable }
  @bound.first_where(pair => pair.0 == variable).map(pair => pair.1)
}

fn Search.bind(edit self, variable: Index, index: Index) -> Bool {
  proved require @is_consistent()
  claim @is_consistent() and @continues(old self) and @positions == old @positions
  claim if result { stands_for(@bound, variable, index) }

  if @value_of(variable) is some(value) { return value == index }

  if variable is :summed(_) {
    is_whole_sum =
      index is :summed(_) and @term.slots_with(index) == @pattern.product.slots_with(variable)
    if not is_whole_sum { return false }
  }

  @bound.push((variable, index))
  true
}

// A factor's steps are tested as soon as all of their directions are matched.
fn Search.fits(self) -> List<Fit> {
  var fits = List<Fit>()
  for (k, found) in @sites {
    wanted = @pattern.product.factors[k]
    if wanted.uses().any(index => @value_of(index) is none) { continue }

    meant = wanted.renamed(index => @value_of(index) else panic("an index isn't matched"))
    uses = List.filled_by(found.size, slot => {
      Use { variable: wanted.indices[slot], site: found[slot].minus(meant.steps_at(slot)) }
    })

    fits.push(Fit { is_delta: wanted.symbol.symmetry is :kronecker, uses })
  }

  fits
}

fn Search.do_steps_fit(self) -> Bool {
  placed = placement.of(@fits()) else return false
  not @breaks_an_inequality(:steps(placed))
}

fn Search.placement(self) -> Placement {
  placement.of(@fits()) else panic("the uses of a matched site disagree")
}

// Whether a direction that the pattern sums over, among those in `pairs`, would be left in steps
// outside the factors that are taken.
fn Search.leaks_a_direction(self, pairs: [(Index, Index)]) -> Bool {
  if not @has_steps { return false }

  sums = pairs.filter_map(pair => if pair is (:summed(_), :summed(id)) { some(id) } else { none })
  var unmatched = List<Factor>()
  for at, factor in @term.factors {
    if not @is_taken(at) { unmatched.push(factor) }
  }

  not @placement().can_drop_steps(sums, unmatched)
}

fn Search.is_taken(self, at: Size) -> Bool { @positions.has(at) or @on_trial.has(at) }
