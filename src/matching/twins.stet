// Finds the factors of a pattern that could trade what they match, along with the groups that their
// indices tie them to. The leftmost match has those from left to right, so no other order is tried.
part of matching

// For each factor, the nearest one before it that it could trade with.
fn earlier_twins(factors: [Factor], conditions: [Condition]) -> List<Size?> {
  factor_zones = zones(factors)
  List.filled_by(factors.size, second => {
    for first in reverse 0..second {
      if can_trade(factors, factor_zones, first, second, conditions) { return first }
    }

    none
  })
}

// Pairs of indices that trade names. One that keeps its name is paired with itself.
type Trades = Map<Index, Index>

// Whether trading names exchanges these two factors, leaves those before them alone, and gives the
// same pattern. Each factor is paired with the first that fits, so this may miss a way to do it.
fn can_trade(
  factors: [Factor],
  factor_zones: [Int],
  first: Size,
  second: Size,
  conditions: [Condition],
) -> Bool {
  if factor_zones[first] != factor_zones[second] { return false }
  var trades = with_traded(Map(), factors[first], factors[second]) else return false
  var unpaired = List<Size>.filled_by(factors.size, k => k).filter(k => k != first and k != second)
  while unpaired.find_where(k => is_changed(factors[k], trades)) is some(at) {
    changed = unpaired.remove(at)
    if changed < first { return false }

    partner = unpaired.find_where(k => {
      k > first
        and factor_zones[k] == factor_zones[changed]
        and with_traded(trades, factors[changed], factors[k]) is not none
    }) else return false

    trades = with_traded(trades, factors[changed], factors[unpaired.remove(partner)])
      else panic("a partner doesn't fit")
  }

  conditions.all(condition => {
    (left, right) = (traded(condition.left, trades), traded(condition.right, trades))
    conditions.has(Condition { ..condition, left, right })
      or (condition.relation is :differs
        and conditions.has(Condition { ..condition, left: right, right: left }))
  })
}

// Adds the trades that turn two factors into each other. Returns none if there's no way to.
fn with_traded(known: Trades, one: Factor, other: Factor) -> Trades? {
  if one.symbol != other.symbol { return none }
  (lefts, rights) = (one.uses(), other.uses())
  if lefts.size != rights.size { return none }

  var trades = copy known
  for at, left in lefts {
    right = rights[at]
    if left != right and (left, right) is not (:free(_), :free(_)) | (:summed(_), :summed(_)) {
      return none
    }

    if trades.get_or_insert(left, right) != right { return none }
    if trades.get_or_insert(right, left) != left { return none }
  }

  if one.renamed(index => traded(index, trades)) == other { trades } else { none }
}

fn traded(index: Index, trades: Trades) -> Index { trades.get(index) else index }

fn is_changed(factor: Factor, trades: Trades) -> Bool {
  factor.uses().any(index => traded(index, trades) != index)
}
