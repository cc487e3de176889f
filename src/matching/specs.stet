// What it means to be a match. Only claims use these.
part of matching

// Says that each wanted scalar is there, with an exponent of the same sign that's at least as
// large.
spec fn has_powers(powers: [Power], wanted: [Power]) -> Bool {
  every part in wanted {
    any whole in powers {
      whole.symbol == part.symbol
        and if part.exponent > 0 {
          whole.exponent >= part.exponent
        } else {
          whole.exponent <= part.exponent
        }
    }
  }
}

// Says that `left` is `whole` over `divisor`, which has at most one power of each scalar.
spec fn is_quotient(left: [Power], whole: [Power], divisor: [Power]) -> Bool {
  left.size == whole.size and every i, had in whole {
    left[i].symbol == had.symbol
      and if divisor.any(part => part.symbol == had.symbol) {
        any part in divisor {
          part.symbol == had.symbol and left[i].exponent + part.exponent == had.exponent
        }
      } else {
        left[i].exponent == had.exponent
      }
  }
}

spec fn Search.is_whole_match(self, index_sign: Sign) -> Bool {
  @is_consistent()
    and @positions.size == @pattern.product.factors.size
    and @matches_from(0, index_sign)
    and @meets_conditions()
}

spec fn Search.meets_conditions(self) -> Bool {
  every condition in @pattern.conditions {
    every left in @bound {
      every right in @bound {
        if condition.relation is :sorts_before
            and left.0 == condition.left
            and right.0 == condition.right {
          left.1.key() < right.1.key()
        }
      }
    }
  }
}

spec fn Search.binds_different_sides(self) -> Bool {
  if @is_consistent() and @bindings_and_sums() returns (bindings, matched_sums) {
    meets_inequalities(@pattern.conditions, bindings, matched_sums)
  }
}

spec fn meets_inequalities(conditions: [Condition], bindings: Bindings, dropped: [Size]) -> Bool {
  every condition in conditions {
    if condition.relation is :differs {
      side_value(condition.left, bindings, dropped) is some(left)
        and side_value(condition.right, bindings, dropped) is some(right)
        and site.are_different(left, right)
    }
  }
}

// What a side stands for in a replacement, which loses any steps along the `dropped` sums.
spec fn side_value(side: Index, bindings: Bindings, dropped: [Size]) -> Site? {
  :free(name) = side else return Site { index: side }
  bindings.get(name)
    .map(bound => Site { ..bound, steps: bound.steps.filter(step => not step.is_along(dropped)) })
}

// Says that allowed swaps gather the matched factors at the gap, in the pattern's order, and leave
// the rest around it.
spec fn Search.leaves(self, gap: Gap, index_sign: Sign) -> Bool {
  rest = gap.rest.factors
  @is_consistent()
    and gap.at <= rest.size
    and swaps.is_reordering(
      @term.factors,
      rest[..gap.at] + @matched_factors() + rest[gap.at..],
      gap.sign.times(index_sign),
    )
    and gap.rest.sums == @term.sums
    and are_bindings_of(@bound, gap.bindings, gap.matched_sums)
}

spec fn Search.matched_factors(self) -> [Factor] {
  require every at in @positions { at < @term.factors.size }

  @positions.map(at => @term.factors[at])
}

spec fn are_bindings_of(bound: [(Index, Index)], bindings: Bindings, sums: [Size]) -> Bool {
  (every pair in bound {
    if pair.0 is :free(name) { bindings.get(name)?.index == pair.1 }
  })
    and every id: Size {
      sums.has(id) == any pair in bound { pair.0 is :summed(_) and pair.1 == :summed(id) }
    }
}

// No factor of the term is matched twice, and no index of the pattern stands for two. One that the
// pattern sums over stands for a summed one, which the term uses no more often than the pattern.
spec fn Search.is_consistent(self) -> Bool {
  @positions.size <= @pattern.product.factors.size
    and @positions.all_distinct(at => at)
    and (every k, at in @positions {
      at < @term.factors.size and @term.factors[at].symbol == @pattern.product.factors[k].symbol
    })
    and @bound.all_distinct(pair => pair.0)
    and every pair in @bound {
      pair.0 is not :number(_)
        and if pair.0 is :summed(_) {
          pair.1 is :summed(_) and @term.slot_count(pair.1) == @pattern.product.slot_count(pair.0)
        }
    }
}

spec fn Search.continues(self, earlier: Search) -> Bool {
  @pattern == earlier.pattern
    and @term == earlier.term
    and earlier.positions.is_prefix_of(@positions)
    and earlier.bound.is_prefix_of(@bound)
}

spec fn Search.is_back_at(self, earlier: Search) -> Bool {
  @pattern == earlier.pattern
    and @term == earlier.term
    and @positions == earlier.positions
    and @bound == earlier.bound
}

spec fn stands_for(bound: [(Index, Index)], variable: Index, index: Index) -> Bool {
  if variable is :number(_) { index == variable } else { bound.has((variable, index)) }
}

// Says that the pattern's factors from `first` on have the indices of the term's at `positions`,
// in orders that together cost `sign`.
spec fn Search.matches_from(self, first: Int, sign: Sign) -> Bool {
  decreases @positions.size - first

  if first < 0 or first >= @positions.size { return sign is :plus }
  any slots: List<Size> {
    @has_indices_at(first, slots, 0)
      and @matches_from(first + 1, sign.times(@slot_sign(first, slots)))
  }
}

// The same, partway through that first factor, whose `slots` begin with `used`.
spec fn Search.matches_by(self, first: Int, used: [Size], slots: [Size], sign: Sign) -> Bool {
  used.is_prefix_of(slots)
    and @has_indices_at(first, slots, used.size)
    and @matches_from(
      first + 1,
      sign.times(@slot_sign(first, slots)).times(@slot_sign(first, used)),
    )
}

// Says that the indices of the pattern's factor `k`, from `first` on, are in these slots of the
// term's. Only a symmetry lets them be out of order.
spec fn Search.has_indices_at(self, k: Int, slots: [Size], first: Int) -> Bool {
  wanted = @pattern.product.factors.get(k) else return false
  position = @positions.get(k) else return false
  found = @term.factors.get(position) else return false
  slots.size == wanted.indices.size
    and slots.all_distinct(slot => slot)
    and every i in max(first, 0)..slots.size {
      (slots[i] == i or wanted.symbol.symmetry is not :unsymmetric)
        and found.indices.get(slots[i]) is some(index)
        and stands_for(@bound, wanted.indices[i], index)
    }
}

spec fn Search.slot_sign(self, k: Int, slots: [Size]) -> Sign {
  is_antisymmetric =
    @pattern.product.factors.get(k) is some(wanted) and wanted.symbol.symmetry is :antisymmetric
  if is_antisymmetric and slot_inversions(slots) % 2 != 0 { :minus } else { :plus }
}

// The number of pairs of slots that are out of order.
spec fn slot_inversions(slots: [Size]) -> Int {
  last = slots.last() else return 0
  before = slots[..slots.size - 1]
  slot_inversions(before) + before.count(other => other > last)
}
