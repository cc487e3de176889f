import ./samples { once, product, text_of }

fn collected(products: [Text]) -> Polynomial {
  var total = Polynomial()
  for text in products { total.add(once(product(text))) }
  total
}

test "equal terms are collected, and opposite ones cancel" {
  total = collected(["sum(i) v(i) A(i)", "psi(1) theta", "m", "sum(k) A(k) v(k)", "theta psi(1)"])
  expect text_of(total.terms()) == "+ m + 2 sum(i) v(i) A(i)"
  expect total.term_count() == 2
}

test "a product keeps the order of its sides" {
  total = collected(["B", "theta"])
  expect text_of(total.times(total).terms()) == "+ theta B + B theta + B B"
}
