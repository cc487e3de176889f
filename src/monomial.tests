const three = Range { id: 0, first: 1, last: :number(3) }
const x = IndexName { id: 0 }
const y = IndexName { id: 1 }

fn link(from: Index, to: Index) -> Factor {
  Factor { symbol: Symbol { id: 0, exchange: :ordered }, indices: [from, to] }
}

// The sum over y of link(x, y).
fn hop() -> Monomial {
  Monomial { factors: [link(:free(x), :free(y))] }.summed_over(y, three)
}

test "a product keeps the sums of its two sides apart" {
  expect hop().times(hop()).factors == [link(:free(x), :summed(0)), link(:free(x), :summed(1))]
}

test "a guest's sum doesn't catch an index that the term hands it" {
  joined = hop().with_inserted(1, hop(), Map.of_pairs([(x, Site { index: :summed(0) })]))
  expect joined.factors == [link(:free(x), :summed(0)), link(:summed(0), :summed(1))]
  expect joined.uses_of(:summed(0)) == 2
  expect joined.free_names() == [x]
  expect joined.with_sums([1, 0]).factors
    == [link(:free(x), :summed(1)), link(:summed(1), :summed(0))]
}
