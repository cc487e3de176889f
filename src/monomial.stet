// Products of factors under sums, and the ways to combine them without mixing up their indices.
import ./factor { Factor, Index, IndexName, Symbol, is_moved }
import ./fraction { Fraction }
import ./site { Site }

pub type UpperBound = number(Size) | scalar(Symbol)

// The values that an index runs over, such as 0..3 or 1..N. Both ends are included.
pub data Range { id: Size, first: Size, last: UpperBound }
  where not (last is :number(number) and number < first)

// A power of a scalar, which is a commuting symbol with no indices. The exponent may be negative.
pub data Power { symbol: Symbol, exponent: Int }

// A term without its coefficient. The index `:summed(k)` runs over `sums[k]`.
pub data Monomial { powers: List<Power> = [], sums: List<Range> = [], factors: List<Factor> = [] }
  where factors.all(factor => {
    factor.indices.all(index => is_in_scope(index, sums.size))
      and factor.step_lists()
        .all(steps => steps.all(step => is_in_scope(step.direction, sums.size)))
  })

fn is_in_scope(index: Index, sum_count: Int) -> Bool {
  if index is :summed(id) { id < sum_count } else { true }
}

pub data Term { coefficient: Fraction, monomial: Monomial }

// The indices that stand in for a rule's free ones, with any steps.
pub type Bindings = Map<IndexName, Site>

// Returns this product with `guest` put in before the factor at `at`. Multiplication and every
// replacement go through here, so this is what keeps their summed indices apart.
pub fn Monomial.with_inserted(self, at: Size, guest: Monomial, bindings: Bindings) -> Monomial {
  require at <= @factors.size
  require bindings.all((_, bound) => {
    is_in_scope(bound.index, @sums.size)
      and bound.steps.all(step => is_in_scope(step.direction, @sums.size))
  })

  // The term's own factors stay as they were, around the guest's.
  claim result.factors.size == @factors.size + guest.factors.size
  claim result.factors[..at] == @factors[..at]
  claim result.factors[at + guest.factors.size..] == @factors[at..]
  claim every i, factor in guest.factors {
    result.factors[at + i].symbol == factor.symbol
      and result.factors[at + i].indices.size == factor.indices.size
  }

  // Each index that the guest sums over gets a sum of its own, and is new to the term. No other
  // index of the guest's is caught by one of those sums.
  claim result.sums == @sums + guest.sums
  claim every i, factor in guest.factors {
    every slot, index in factor.indices {
      placed = result.factors[at + i].indices[slot]
      if index is :summed(id) {
        placed is :summed(new_id)
          and new_id == @sums.size + id
          and every own in @factors { not own.has_use_of(placed) }
      } else {
        not (placed is :summed(old_id) and old_id >= @sums.size)
      }
    }
  }

  // The guest's free indices become the ones that they're bound to, and its numbers stay.
  claim every i, factor in guest.factors {
    every slot, index in factor.indices {
      placed = result.factors[at + i].indices[slot]
      match index {
        :number(_) => placed == index
        :free(name) => placed == if bindings.has(name) { bindings[name].index } else { index }
        :summed(_) => true
      }
    }
  }

  // The directions of its steps are renamed likewise, and a site gains the steps of its binding.
  claim any renamed: List<Factor> {
    is_renamed(guest.factors, renamed, (index, placed) => match index {
      :number(_) => placed == index
      :free(name) => placed == if bindings.has(name) { bindings[name].index } else { index }
      :summed(id) => placed is :summed(new_id) and new_id == @sums.size + id
    })
      and every i, factor in guest.factors {
        has_bound_steps(renamed[i], result.factors[at + i], factor.indices, bindings)
      }
  }

  // The scalars of both are kept, with their exponents.
  claim result.powers == @powers + guest.powers

  var inserted = guest.factors.map(factor => factor.renamed(index => match index {
    :number(_) => index
    :free(name) => bindings.get(name)?.index else index
    :summed(id) => :summed(@sums.size + id)
  }))

  if bindings.any((_, bound) => not bound.steps.is_empty()) {
    inserted = List.filled_by(
      inserted.size,
      i => with_bound_steps(inserted[i], guest.factors[i].indices, bindings),
    )
  }

  Monomial {
    powers: copy @powers + guest.powers,
    sums: copy @sums + guest.sums,
    factors: @factors[..at] + inserted + @factors[at..],
  }
}

// Gives each site the steps that come with its binding. `names` are the indices before renaming.
fn with_bound_steps(factor: Factor, names: [Index], bindings: Bindings) -> Factor {
  require names.size == factor.indices.size
  claim has_bound_steps(factor, result, names, bindings)

  sites = List.filled_by(names.size, slot => {
    own = factor.site(slot)
    if names[slot] is :free(name) and bindings.get(name) is some(bound) {
      own.plus(bound.steps)
    } else {
      own
    }
  })

  Factor.of_sites(factor.symbol, sites)
}

pub fn Monomial.times(self, right: Monomial) -> Monomial {
  // The right side comes last, and only its summed indices change, to follow the left side's.
  claim result.powers == @powers + right.powers and result.sums == @sums + right.sums
  claim result.factors[..@factors.size] == @factors
  claim is_renamed(right.factors, result.factors[@factors.size..], (index, placed) => {
    if index is :summed(id) {
      placed is :summed(new_id) and new_id == @sums.size + id
    } else {
      placed == index
    }
  })

  @with_inserted(@factors.size, right, Map())
}

pub fn Monomial.summed_over(self, name: IndexName, range: Range) -> Monomial {
  // The new sum catches every use of the name, and nothing else.
  claim result.powers == @powers and result.sums == @sums + [range]
  claim is_renamed(@factors, result.factors, (index, placed) => {
    if index == :free(name) { placed == :summed(@sums.size) } else { placed == index }
  })

  claim keeps_indices_apart(@factors, result.factors)

  Monomial {
    powers: copy @powers,
    sums: copy @sums + [range],
    factors: @factors.map(factor => factor.with_replaced(:free(name), :summed(@sums.size))),
  }
}

// Keeps just the listed sums, renumbered in that order. No factor may use any other.
pub fn Monomial.with_sums(self, kept: [Size]) -> Monomial {
  claim is_renumbered(self, kept, result)
  claim keeps_indices_apart(@factors, result.factors)

  var new_ids = List<Size?>.filled(@sums.size, none)
  for new_id, id in kept {
    invariant every old_id, found in new_ids {
      if found is some(at) { at < new_id and kept[at] == old_id }
    }

    new_ids[id] = new_id
  }

  factors = @factors.map(factor => factor.renamed(index => {
    :summed(id) = index else return index
    :summed(new_ids[id] else panic("a sum was dropped while its index is in use"))
  }))

  Monomial { powers: copy @powers, sums: kept.map(id => @sums[id]), factors }
}

pub fn Monomial.without_sums(self, dropped: [Size]) -> Monomial {
  claim is_renumbered(self, sums_left(@sums.size, dropped), result)
  claim keeps_indices_apart(@factors, result.factors)

  ids = List<Size>.filled_by(@sums.size, id => id)
  kept = ids.filter(id => not dropped.has(id))
  prove kept == sums_left(@sums.size, dropped)
  @with_sums(kept)
}

// The terms of one sum, whose range ends at a number.
pub fn Monomial.written_out(self, id: Size) -> List<Monomial> {
  // There's one term for each value of the range, which has that value in place of the index.
  claim @sums[id].last is :number(end) and result.size == range_list(@sums[id].first, end + 1).size
  claim every at, term in result { has_value(self, id, @sums[id].first + at, term) }

  range = @sums[id]
  :number(last) = range.last else panic("a range that ends at a scalar can't be written out")
  List.filled_by(last - range.first + 1, at => @with_value(id, range.first + at))
}

fn Monomial.with_value(self, id: Size, value: Size) -> Monomial {
  claim has_value(self, id, value, result)

  factors = @factors.map(factor => factor.with_replaced(:summed(id), :number(value)))
  Monomial { ..self, factors }.without_sums([id])
}

// Marks every factor and power as old, or unmarks them.
pub fn Monomial.with_marks(self, is_old: Bool) -> Monomial {
  // Every term goes through here in every stage of rules, and nothing but the marks may change.
  claim result.sums == @sums
  claim result.powers
    == @powers.map(power => { Power { ..power, symbol: Symbol { ..power.symbol, is_old } } })

  claim result.factors == @factors.map(factor => {
    Factor { ..factor, symbol: Symbol { ..factor.symbol, is_old } }
  })

  var powers = @powers, factors = @factors
  for edit power in powers { power.symbol.is_old = is_old }
  for edit factor in factors { factor.symbol.is_old = is_old }
  Monomial { powers, sums: @sums, factors }
}

pub fn Monomial.has_steps(self) -> Bool { @factors.any(factor => factor.has_steps()) }

// Sorts each site's steps, and cancels opposite ones.
pub fn Monomial.with_tidy_steps(take self) -> Monomial {
  claim is_tidying(self, result)

  if not @has_steps() { return self }

  factors = @factors.map(factor => {
    Factor.of_sites(factor.symbol, factor.sites().map(each => each.tidied()))
  })

  // allow(slow-guard): this costs less than building the factors did.
  Monomial { ..self, factors }
}

// Leaves out the steps whose directions are these sums' indices.
pub fn Monomial.without_steps_along(take self, sums: [Size]) -> Monomial {
  claim result.powers == @powers and result.sums == @sums and result.factors.size == @factors.size
  claim every i, factor in @factors {
    after = result.factors[i]
    after.symbol == factor.symbol
      and after.indices == factor.indices
      and every slot in 0..factor.indices.size {
        after.steps_at(slot) == factor.steps_at(slot).filter(step => not step.is_along(sums))
      }
  }

  if not @has_steps() { return self }

  factors = @factors.map(factor => {
    sites = factor.sites()
      .map(each => Site { ..each, steps: each.steps.filter(step => not step.is_along(sums)) })
    Factor.of_sites(factor.symbol, sites)
  })

  // allow(slow-guard): this costs less than building the factors did.
  Monomial { ..self, factors }
}

// The number of times that an index appears, as a direction in a step or otherwise.
pub fn Monomial.uses_of(self, index: Index) -> Int {
  claim result >= 0 and (result > 0) == any factor in @factors { factor.has_use_of(index) }

  var count = 0
  for factor in @factors { count += factor.uses_of(index) }

  count
}

// The number of times that an index appears outside steps.
pub fn Monomial.slots_with(self, index: Index) -> Int {
  claim result == @slot_count(index)
  claim result >= 0 and (result > 0) == any factor in @factors { factor.indices.has(index) }

  @factors.sum(factor => factor.indices.count(other => other == index))
}

pub fn Monomial.has_ordered_factor(self) -> Bool { @factors.any(factor => factor.is_ordered()) }

pub fn Monomial.has_idle_sum(self) -> Bool {
  for id in 0..@sums.size {
    if @uses_of(:summed(id)) == 0 { return true }
  }

  false
}

pub fn Monomial.has_direction_only_in_steps(self) -> Bool {
  @factors
    .flat_map(factor => factor.uses())
    .any(index => index is not :number(_) and @slots_with(index) == 0)
}

pub fn Monomial.free_names(self) -> List<IndexName> {
  @factors.flat_map(factor => {
    factor.uses().filter_map(index => if index is :free(name) { some(name) } else { none })
  })
}

// The number of slots that have this index, which leaves out its uses in steps.
pub spec fn Monomial.slot_count(self, index: Index) -> Int {
  @factors.flat_map(factor => factor.indices).count(other => other == index)
}

// Says that the factors are the same, in the same order, except that each index of `before`, and
// each direction of a step, has become one that `becomes` allows.
pub spec fn is_renamed(
  before: [Factor],
  after: [Factor],
  becomes: fn(Index, Index) -> Bool,
) -> Bool {
  after.size == before.size and every i, factor in before {
    after[i].symbol == factor.symbol
      and after[i].indices.size == factor.indices.size
      and (every slot, index in factor.indices { becomes(index, after[i].indices[slot]) })
      and has_steps_renamed(factor, after[i], becomes)
  }
}

spec fn has_steps_renamed(
  before: Factor,
  after: Factor,
  becomes: fn(Index, Index) -> Bool,
) -> Bool {
  lists = after.step_lists()
  after.has_steps() == before.has_steps()
    and lists.size == before.step_lists().size
    and every slot, steps in before.step_lists() {
      lists[slot].size == steps.size and every k, step in steps {
        lists[slot][k].count == step.count and becomes(step.direction, lists[slot][k].direction)
      }
    }
}

// Says that each site has gained the steps that are bound to its name in `names`, and no others.
spec fn has_bound_steps(before: Factor, after: Factor, names: [Index], bindings: Bindings) -> Bool {
  after.symbol == before.symbol
    and after.indices == before.indices
    and names.size == before.indices.size
    and every slot, index in names {
      every direction: Index {
        gain = if index is :free(name) and bindings.get(name) is some(bound) {
          site.distance(bound.steps, direction)
        } else {
          0
        }

        site.distance(after.steps_at(slot), direction)
          == site.distance(before.steps_at(slot), direction) + gain
      }
    }
}

// Says that the steps are at most written another way, and lead to the same sites.
pub spec fn is_tidying(before: Monomial, after: Monomial) -> Bool {
  if not before.has_steps() { return after == before }
  after.powers == before.powers
    and after.sums == before.sums
    and after.factors.size == before.factors.size
    and every i, factor in before.factors { is_moved(factor, after.factors[i], (_, _) => 0) }
}

// Says that `after` has `value` in place of one summed index, and has lost just that sum.
spec fn has_value(before: Monomial, id: Size, value: Int, after: Monomial) -> Bool {
  any substituted: Monomial {
    substituted.powers == before.powers
      and substituted.sums == before.sums
      and is_renamed(before.factors, substituted.factors, (index, placed) => {
        if index == :summed(id) {
          placed is :number(number) and number == value
        } else {
          placed == index
        }
      })
      and is_renumbered(substituted, sums_left(before.sums.size, [id]), after)
  }
}

// Says that two slots have the same index afterward if, and only if, they did before.
pub spec fn keeps_indices_apart(before: [Factor], after: [Factor]) -> Bool {
  is_renamed(before, after, (index, placed) => {
    is_renamed(before, after, (other, other_placed) => (index == other) == (placed == other_placed))
  })
}

// Says that `after` has just the sums in `kept`, in that order, and that each index has followed
// its sum.
pub spec fn is_renumbered(before: Monomial, kept: [Size], after: Monomial) -> Bool {
  after.powers == before.powers
    and after.sums.size == kept.size
    and (every new_id, id in kept { before.sums.get(id) == after.sums[new_id] })
    and is_renamed(before.factors, after.factors, (index, placed) => {
      if index is :summed(id) {
        placed is :summed(new_id) and kept.get(new_id) == id
      } else {
        placed == index
      }
    })
}

pub spec fn sums_left(count: Size, dropped: [Size]) -> [Size] {
  range_list(0, count).filter(id => not dropped.has(id))
}
