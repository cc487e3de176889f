// The one place where the factors of a term change places. Sorting a term and gathering the factors
// that a rule has matched both give each factor a rank, and leave the moves and the sign to this.
import ./factor { Exchange, Factor }
import ./fraction { Sign }

pub data Ranked { rank: Int, factor: Factor }

// The sign that swapping two neighbors costs, or none if they may not be swapped.
table swap_sign(left: Exchange, right: Exchange) -> Sign? {
  :commuting     | _              => :plus
  _              | :commuting     => :plus
  :anticommuting | :anticommuting => :minus
  _              | _              => none
}

// Sorts the row by rank, as far as allowed swaps of neighbors can, and returns the sign they cost.
pub fn sort(edit row: List<Ranked>) -> Sign {
  claim is_permutation(row, old row)
  claim is_reordering(factors_of(old row), factors_of(row), result)

  // Ordered factors keep their order, and no anticommuting factor passes one.
  claim row.filter(item => item.factor.is_ordered())
    == (old row).filter(item => item.factor.is_ordered())
  claim every chosen: Ranked { among_ordered(row, chosen) == among_ordered(old row, chosen) }

  // The sign is that of the permutation of the anticommuting factors, whichever swaps made it.
  claim (result is :plus) == ((inversions(old row) - inversions(row)) % 2 == 0)

  // Neighbors are only left out of order if they may not be swapped.
  claim every i in 1..row.size { is_settled(row[i - 1], row[i]) }

  var sign = Sign.plus, at = 1
  while at < row.size {
    invariant is_reordering(factors_of(old row), factors_of(row), sign)

    // This is an insertion sort: all before `at` is settled, and a factor that moves is followed
    // back.
    invariant every i in 1..min(at, row.size) { is_settled(row[i - 1], row[i]) }

    cost = swap_sign(row[at - 1].factor.symbol.exchange, row[at].factor.symbol.exchange)
    if row[at - 1].rank > row[at].rank and cost is some(flip) {
      proof swap_removes_inversion(row, at)
      proof swap_keeps_filter(row, at, item => item.factor.is_ordered())
      prove every chosen: Ranked {
        among_ordered(row.swapped(at - 1, at), chosen) == among_ordered(row, chosen)
      } by {
        swap_keeps_filter(row, at, item => is_tracked(item, chosen))
      }

      proof one_more_swap(factors_of(old row), factors_of(row), sign, at)

      row.swap(at - 1, at)
      sign = sign.times(flip)
      at = max(at - 1, 1)
    } else {
      at += 1
    }
  }

  sign
}

// Moves the factors out, where `map` would copy them.
pub fn into_factors(take row: List<Ranked>) -> List<Factor> {
  claim result == factors_of(old row)

  var factors = List<Factor>()
  factors.reserve(row.size)
  for item in take row { factors.push(item.factor) }

  factors
}

pub spec fn factors_of(row: [Ranked]) -> [Factor] { row.map(item => item.factor) }

// Says that allowed swaps of neighbors turn `before` into `after`, and that together they cost
// `sign`. Sorting and matching both state their signs with this.
pub spec fn is_reordering(before: [Factor], after: [Factor], sign: Sign) -> Bool {
  opaque
  any swaps: Swaps { leads_to(before, swaps.places, after, sign) }
}

// Each swap is of the factor at that place with the one before it.
spec data Swaps { places: List<Int> }

spec fn leads_to(before: [Factor], places: [Int], after: [Factor], sign: Sign) -> Bool {
  at = places.last() else return after == before and sign is :plus
  1 <= at < after.size
    and may_swap(after[at - 1], after[at])
    and leads_to(
      before,
      places[..places.size - 1],
      after.swapped(at - 1, at),
      sign.times(cost_of(after[at - 1], after[at])),
    )
}

spec fn may_swap(left: Factor, right: Factor) -> Bool {
  left.symbol.exchange is :commuting
    or right.symbol.exchange is :commuting
    or cost_of(left, right) is :minus
}

spec fn cost_of(left: Factor, right: Factor) -> Sign {
  if left.symbol.exchange is :anticommuting and right.symbol.exchange is :anticommuting {
    :minus
  } else {
    :plus
  }
}

proof fn one_more_swap(before: [Factor], after: [Factor], sign: Sign, at: Int) {
  require is_reordering(before, after, sign),
    1 <= at < after.size,
    may_swap(after[at - 1], after[at])
  claim is_reordering(
    before,
    after.swapped(at - 1, at),
    sign.times(cost_of(after[at - 1], after[at])),
  )

  (swapped, new_sign) = (after.swapped(at - 1, at), sign.times(cost_of(after[at - 1], after[at])))
  prove swapped.swapped(at - 1, at) == after
  prove every swaps: Swaps {
    if leads_to(before, swaps.places, after, sign) { is_reordering(before, swapped, new_sign) }
  } by {
    prove (swaps.places + [at])[..swaps.places.size] == swaps.places
    is_witness(before, Swaps { places: swaps.places + [at] }, swapped, new_sign)
  }
}

proof fn is_witness(before: [Factor], swaps: Swaps, after: [Factor], sign: Sign) {
  require leads_to(before, swaps.places, after, sign)
  claim is_reordering(before, after, sign)
}

spec fn is_settled(left: Ranked, right: Ranked) -> Bool {
  left.rank <= right.rank
    or (left.factor.is_ordered() and not right.factor.commutes())
    or (right.factor.is_ordered() and not left.factor.commutes())
}

spec fn is_tracked(item: Ranked, chosen: Ranked) -> Bool {
  item.factor.is_ordered() or (item.factor.anticommutes() and item == chosen)
}

// The ordered factors, with `chosen` in its place among them if it's anticommuting.
spec fn among_ordered(row: [Ranked], chosen: Ranked) -> [Ranked] {
  row.filter(item => is_tracked(item, chosen))
}

spec fn is_inversion(left: Ranked, right: Ranked) -> Bool {
  left.factor.anticommutes() and right.factor.anticommutes() and left.rank > right.rank
}

// The number of pairs of anticommuting factors that are out of order, neighbors or not.
spec fn inversions(row: [Ranked]) -> Int {
  last = row.last() else return 0
  before = row[..row.size - 1]
  inversions(before) + before.count(item => is_inversion(item, last))
}

proof fn swap_removes_inversion(row: [Ranked], at: Int) {
  require 1 <= at < row.size, row[at - 1].rank > row[at].rank
  claim inversions(row.swapped(at - 1, at))
    == inversions(row) - Int(is_inversion(row[at - 1], row[at]))

  end = row.size - 1
  if at < end { swap_removes_inversion(row[..end], at) }
}

proof fn swap_keeps_filter(row: [Ranked], at: Int, keeps: fn(Ranked) -> Bool) {
  require 1 <= at < row.size, not (keeps(row[at - 1]) and keeps(row[at]))
  claim row.swapped(at - 1, at).filter(keeps) == row.filter(keeps)

  prove row == row[..at - 1] + [row[at - 1]] + [row[at]] + row[at + 1..]
  prove row.swapped(at - 1, at) == row[..at - 1] + [row[at]] + [row[at - 1]] + row[at + 1..]
}
