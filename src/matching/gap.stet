// Cuts a whole match out of its term, and puts a replacement in its place.
part of matching

// A term with a match cut out. The term equals `sign` times `rest` with the pattern put in at `at`.
// `matched_sums` are the sums of `rest` that belonged to the match. A shift takes any steps along
// those out of `rest` and `bindings`.
pub type Gap {
  pub readonly sign: Sign,
  rest: Monomial,
  at: Size,
  bindings: Bindings,
  matched_sums: List<Size>,
}

pub fn Gap.filled_with(self, replacement: Monomial) -> Monomial {
  // The replacement goes where the match was, with its indices, and just the match's sums go, with
  // any steps along them.
  claim if @rest.with_inserted(@at, replacement, @bindings) returns inserted {
    if @matched_sums.is_empty() {
      result == inserted
    } else if inserted.without_steps_along(@matched_sums) returns shifted {
      is_renumbered(shifted, sums_left(inserted.sums.size, @matched_sums), result)
    }
  }

  filled = @rest.with_inserted(@at, replacement, @bindings)
  if @matched_sums.is_empty() { return filled }
  filled.without_steps_along(@matched_sums).without_sums(@matched_sums)
}

// Brings the matched factors together in the pattern's order, and removes them.
fn Search.gap(self, index_sign: Sign) -> Gap {
  proved require @is_consistent()
  claim @leaves(result, index_sign)
  claim @bindings_and_sums() == (result.bindings, result.matched_sums)
  claim is_quotient(result.rest.powers, @term.powers, @pattern.product.powers)

  anchor = @anchor()
  var row = List<Ranked>()
  row.reserve(@term.factors.size)
  for position, factor in @term.factors {
    invariant swaps.factors_of(row) == @term.factors[..position]
    invariant every i, item in row {
      if @positions.has(i) {
        @positions.get(item.rank) == i
      } else {
        item.rank < 0 or item.rank >= @positions.size
      }
    }

    side = if position < anchor { -1 } else { @positions.size }
    row.push(Ranked { rank: @positions.find(position) else side, factor })
  }

  spec unsorted = row
  sign = swaps.sort(edit row).times(index_sign)
  if not row.map(item => item.rank).is_sorted() { panic("a match can't be brought together") }

  at = row.count(item => item.rank < 0)
  spec gathered = row
  proof ranks_are_together(unsorted, gathered, @positions, at)
  prove swaps.factors_of(gathered)[at..at + @positions.size] == @matched_factors()
  row.remove_range(at, at + @positions.size)
  prove swaps.factors_of(row)[..at] == swaps.factors_of(gathered)[..at]
  prove swaps.factors_of(row)[at..] == swaps.factors_of(gathered)[at + @positions.size..]
  prove swaps.factors_of(row)[..at] + @matched_factors() + swaps.factors_of(row)[at..]
    == swaps.factors_of(gathered)
  rest = Monomial { powers: @powers_left(), sums: @term.sums, factors: swaps.into_factors(row) }

  (bindings, matched_sums) = @bindings_and_sums()
  Gap { sign, rest, at, bindings, matched_sums }
}

// The position at which the match is gathered: its first ordered factor, which can't move, or else
// its first anticommuting one, or else the front.
fn Search.anchor(self) -> Size {
  ordered = @positions.filter(at => @term.factors[at].is_ordered())
  anticommuting = @positions.filter(at => @term.factors[at].anticommutes())
  ordered.min() else anticommuting.min() else 0
}

// What the pattern's free indices have matched, and the sums that its summed ones have.
fn Search.bindings_and_sums(self) -> (Bindings, List<Size>) {
  proved require @is_consistent()
  claim are_bindings_of(@bound, result.0, result.1)

  placed = if @has_steps { some(@placement()) } else { none }
  var bindings: Bindings = Map(), matched_sums = List<Size>()
  for (variable, index) in @bound {
    if variable is :free(name) {
      bindings[name] = Site { index, steps: placed.map(found => found.steps_of(variable)) else [] }
    }

    if variable is :summed(_) and index is :summed(id) { matched_sums.push(id) }
  }

  (bindings, matched_sums)
}

fn Search.powers_left(self) -> List<Power> {
  claim is_quotient(result, @term.powers, @pattern.product.powers)

  @term.powers.map(had => {
    matched =
      @pattern.product.powers.first_where(power => power.symbol == had.symbol) else return had
    Power { ..had, exponent: had.exponent - matched.exponent }
  })
}
