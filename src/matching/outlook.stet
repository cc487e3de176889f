// Tells a search that's taking long when it can't succeed from where it is.
//
// The search goes by the pattern's order, so it can place many factors before it learns that an
// early one was wrong. This follows the indices instead. The factors that are left fall into
// groups that share no unmatched index, and each group is tried by itself, and not with every way
// of placing the others. It may hope in vain, but never rules out a match.
part of matching

// A symmetric factor with more indices has too many orders to try them all.
const max_indices_to_reorder = 4

// So few factors aren't split into groups, since a direction can only be judged with all its uses.
const max_factors_tried_together = 3

// Whether the groups that the latest factor has just tied down can't be found.
fn Search.has_broken_a_group(edit self) -> Bool {
  proved require @is_consistent()
  claim @is_back_at(old self)

  if not @budget.is_search_slow() { return false }

  wanted = @pattern.product.factors
  latest = wanted[..@positions.size].last() else return false
  earlier = wanted[..@positions.size - 1]
  fresh = latest.indices.filter(index => {
    index is not :number(_) and not earlier.any(factor => factor.indices.has(index))
  })

  tied = @factors_left().filter(k => fresh.any(index => wanted[k].uses_of(index) > 0))
  if tied.is_empty() { return false }
  groups = @groups(@factors_left()).filter(group => group.any(k => tied.has(k)))
  not @passes_trial(groups.flat_map(group => group))
}

// Looks at all that's left, now and then. Once there's no hope, it looks on every call, until the
// search has backed out.
fn Search.has_lost_hope(edit self) -> Bool {
  proved require @is_consistent()
  claim @is_back_at(old self)

  if not @budget.is_full_look_due() { return false }
  if not @passes_trial(@factors_left()) { return true }

  @budget.put_off_full_look()
  false
}

fn Search.factors_left(self) -> List<Size> {
  List.filled_by(@pattern.product.factors.size - @positions.size, k => @positions.size + k)
}

// A trial places some of the factors that are left, in any order, and takes them back. Once it's
// out of tries, it takes anything to be possible.
fn Search.passes_trial(edit self, wanted: [Size]) -> Bool {
  proved require @is_consistent()
  claim @is_back_at(old self)

  @budget.start_trial()
  is_possible = @may_find(wanted)
  @budget.end_trial()
  is_possible
}

// Splits some of the pattern's factors into groups that share no unmatched index.
fn Search.groups(self, wanted: [Size]) -> List<List<Size>> {
  var first_users = Map<Index, Int>(), links = List<(Int, Int)>()
  for at, k in wanted {
    for index in @pattern.product.factors[k].uses() {
      if @value_of(index) is none { links.push((first_users.get_or_insert(index, at), at)) }
    }
  }

  linked = Graph.from_edges(wanted.size, links) else panic("a link has no factor")
  linked.connected_components().to_lists().map(group => group.map(at => wanted[at]))
}

// Whether each factor can have a position of its own, among those where its group may be found.
fn Search.has_room(edit self, groups: [List<Size>]) -> Bool {
  proved require @is_consistent()
  claim @is_back_at(old self)

  term_size = @term.factors.size
  var edges = List<(Int, Int)>()
  for group in groups {
    // Only a group that may be repeated is worth trying again from each of its factors.
    is_lone = groups.count(other => other.size == group.size) == 1
    if is_lone and not @may_find(group) { return false }

    for k in group {
      others = if is_lone { [] } else { group.filter(other => other != k) }
      for at in 0..term_size {
        if @is_candidate(k, at) and @may_place(k, at, others) { edges.push((at, term_size + k)) }
      }
    }
  }

  network = Network.undirected(term_size + @pattern.product.factors.size, edges)
    else panic("an edge has no factor")
  partners = network.maximum_matching()
  groups.all(group => group.all(k => partners[term_size + k] is not none))
}

// Whether all of these factors may be found.
fn Search.may_find(edit self, wanted: [Size]) -> Bool {
  proved require @is_consistent()
  claim @is_back_at(old self)

  if wanted.size > max_factors_tried_together {
    groups = @groups(wanted)
    if groups.size > 1 { return @has_room(groups) }
  }

  // Following the index that was matched last leaves a factor the fewest places to be.
  next = wanted.max_by(k => {
    indices = @pattern.product.factors[k].indices
    @bound.find_last_where(pair => indices.has(pair.0)) else -1
  }) else return not @leaks_a_placed_direction()

  others = wanted.filter(k => k != next)
  for at in 0..@term.factors.size {
    if @is_candidate(next, at) and @may_place(next, at, others) { return true }
  }

  false
}

inline fn Search.is_candidate(self, k: Size, at: Size) -> Bool {
  @term.factors[at].symbol == @pattern.product.factors[k].symbol
    and not @is_taken(at)
    and @is_in_zone(k, at)
}

// Whether the pattern's factor `k` may be its candidate at `at`, and the others be found too.
fn Search.may_place(edit self, k: Size, at: Size, others: [Size]) -> Bool {
  proved require @is_consistent()
  claim @is_back_at(old self)

  if not @budget.take_trial_try() { return true }

  (wanted, found) = (@pattern.product.factors[k], @term.factors[at])
  (bound_before, sites_before) = (@bound.size, @sites.size)
  @on_trial.push(at)
  is_possible = if wanted.symbol.symmetry is :unsymmetric
      or wanted.indices.size <= max_indices_to_reorder {
    @match_indices(k, at, [], :trial_of(others)) is not none
  } else {
    wanted.indices.filter_map(index => @value_of(index)).all(index => found.indices.has(index))
      and @may_find(others)
  }

  _ = @on_trial.pop()
  @bound.truncate(bound_before)
  @sites.truncate(sites_before)
  is_possible
}

// A summed direction can only be judged once all of the factors that use it are placed.
fn Search.leaks_a_placed_direction(self) -> Bool {
  if not @has_steps { return false }

  product = @pattern.product
  finished = @bound.filter(((variable, _)) => {
    @sites.sum(((k, _)) => product.factors[k].uses_of(variable)) == product.uses_of(variable)
  })

  @leaks_a_direction(finished)
}
