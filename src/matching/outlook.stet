// Tells a search that's taking long when it can't succeed from where it is.
//
// The search goes by the pattern's order, so it can place many factors before it learns that an
// early one was wrong. This follows the indices instead. The factors that are left fall into
// groups that share no unmatched index, and each group is tried by itself, and not with every way
// of placing the others. It may hope in vain, but never rules out a match.
part of matching

// A symmetric factor with more indices has too many orders to try them all.
const max_indices_to_reorder = 4

// So few factors aren't split into groups, since a direction can only be judged with all its uses.
const max_factors_tried_together = 3

// A copy of a search, which places factors in any order. `taken` has their positions in the term.
// Once it has no tries left, it takes anything to be possible.
data Trial { search: Search, taken: List<Size> }

// Whether the groups that the latest factor has just tied down can't be found.
fn Search.has_broken_a_group(edit self) -> Bool {
  proved require @is_consistent()

  if not @budget.is_search_slow() { return false }

  wanted = @pattern.product.factors
  latest = wanted[..@positions.size].last() else return false
  earlier = wanted[..@positions.size - 1]
  fresh = latest.indices.filter(index => {
    index is not :number(_) and not earlier.any(factor => factor.indices.has(index))
  })

  tied = @factors_left().filter(k => fresh.any(index => wanted[k].uses_of(index) > 0))
  if tied.is_empty() { return false }
  groups = @groups(@factors_left()).filter(group => group.any(k => tied.has(k)))
  not @may_find(groups.flat_map(group => group))
}

// Looks at all that's left, now and then. Once there's no hope, it looks on every call, until the
// search has backed out.
fn Search.has_lost_hope(edit self) -> Bool {
  proved require @is_consistent()

  if not @budget.is_full_look_due() { return false }
  if not @may_find(@factors_left()) { return true }

  @budget.put_off_full_look()
  false
}

fn Search.factors_left(self) -> List<Size> {
  List.filled_by(@pattern.product.factors.size - @positions.size, k => @positions.size + k)
}

fn Search.may_find(edit self, wanted: [Size]) -> Bool {
  proved require @is_consistent()

  @budget.start_trial()
  var trial = Trial { search: copy self, taken: copy @positions }
  is_possible = trial.may_find(wanted)
  @budget = trial.search.budget
  @budget.end_trial()
  is_possible
}

// Splits some of the pattern's factors into groups that share no unmatched index.
fn Search.groups(self, wanted: [Size]) -> List<List<Size>> {
  var first_users = Map<Index, Int>(), links = List<(Int, Int)>()
  for at, k in wanted {
    for index in @pattern.product.factors[k].uses() {
      if @value_of(index) is none { links.push((first_users.get_or_insert(index, at), at)) }
    }
  }

  linked = Graph.from_edges(wanted.size, links) else panic("a link has no factor")
  linked.connected_components().to_lists().map(group => group.map(at => wanted[at]))
}

// Whether each factor can have a position of its own, among those where its group may be found.
fn Trial.has_room(edit self, groups: [List<Size>]) -> Bool {
  proved require @search.is_consistent()
  claim @search.is_consistent()

  term_size = @search.term.factors.size
  var edges = List<(Int, Int)>()
  for group in groups {
    // Only a group that may be repeated is worth trying again from each of its factors.
    is_lone = groups.count(other => other.size == group.size) == 1
    if is_lone and not @may_find(group) { return false }

    for k in group {
      others = if is_lone { [] } else { group.filter(other => other != k) }
      for at in 0..term_size {
        if @may_place(k, at, others) { edges.push((at, term_size + k)) }
      }
    }
  }

  network = Network.undirected(term_size + @search.pattern.product.factors.size, edges)
    else panic("an edge has no factor")
  partners = network.maximum_matching()
  groups.all(group => group.all(k => partners[term_size + k] is not none))
}

// Whether all of these factors may be found.
fn Trial.may_find(edit self, wanted: [Size]) -> Bool {
  proved require @search.is_consistent()
  claim @search.is_consistent()

  if wanted.size > max_factors_tried_together {
    groups = @search.groups(wanted)
    if groups.size > 1 { return @has_room(groups) }
  }

  // Following the index that was matched last leaves a factor the fewest places to be.
  next = wanted.max_by(k => {
    indices = @search.pattern.product.factors[k].indices
    @search.bound.find_last_where(pair => indices.has(pair.0)) else -1
  }) else return not @leaks_a_direction()

  others = wanted.filter(k => k != next)
  for at in 0..@search.term.factors.size {
    if @may_place(next, at, others) { return true }
  }

  false
}

// Whether the pattern's factor `k` may be the term's at `at`, and the others be found too.
fn Trial.may_place(edit self, k: Size, at: Size, others: [Size]) -> Bool {
  proved require @search.is_consistent()
  claim @search.is_consistent()

  (wanted, found) = (@search.pattern.product.factors[k], @search.term.factors[at])
  if found.symbol != wanted.symbol or @taken.has(at) or not @search.is_in_zone(k, at) {
    return false
  }

  if not @search.budget.take_trial_try() { return true }

  @taken.push(at)
  is_possible = if wanted.symbol.symmetry is :unsymmetric
      or wanted.indices.size <= max_indices_to_reorder {
    @may_bind(k, at, [], others)
  } else {
    wanted.indices
        .filter_map(index => @search.value_of(index))
        .all(index => found.indices.has(index))
      and @may_find(others)
  }

  _ = @taken.pop()
  is_possible
}

// The same, once the factor's first few indices are matched with the slots in `used`.
fn Trial.may_bind(edit self, k: Size, at: Size, used: [Size], others: [Size]) -> Bool {
  proved require @search.is_consistent()
  claim @search.is_consistent()

  (wanted, found) = (@search.pattern.product.factors[k], @search.term.factors[at])
  if used.size == wanted.indices.size {
    if @search.breaks_a_condition() { return false }
    if not @search.has_steps { return @may_find(others) }

    @search.sites.push((k, used.map(slot => found.site(slot))))
    is_possible = @search.do_steps_fit() and @may_find(others)
    _ = @search.sites.pop()
    return is_possible
  }

  bound_before = @search.bound.size
  for slot, index in found.indices {
    if used.has(slot) or (wanted.symbol.symmetry is :unsymmetric and slot != used.size) { continue }

    is_possible = @search.bind(wanted.indices[used.size], index)
      and @may_bind(k, at, copy used + [slot], others)
    @search.bound.truncate(bound_before)
    if is_possible { return true }
  }

  false
}

// A summed direction can only be judged once all of the factors that use it are placed.
fn Trial.leaks_a_direction(self) -> Bool {
  if not @search.has_steps { return false }

  product = @search.pattern.product
  finished = @search.bound.filter(((variable, _)) => {
    @search.sites.sum(((k, _)) => product.factors[k].uses_of(variable)) == product.uses_of(variable)
  })

  @search.leaks_a_direction(finished, @taken)
}
