import random
import ./model
import ./samples { once, product, terms_of, text_of }

fn sorted_text(text: Text) -> Text { text_of(terms_of(sorted(product(text)))) }

test sorted_text {
  "chi(i) v(2) psi(j) v(1)"      => "- v(1) v(2) psi(j) chi(i)"
  "psi(j) psi(i) psi(1)"         => "- psi(1) psi(i) psi(j)"
  "theta psi(i) theta"           => "0"
  "theta B theta"                => "+ theta B theta"
  "B A(2) v(i) A(1)"             => "+ v(i) B A(2) A(1)"
  "theta chi(i) B theta psi(i)"  => "+ chi(i) theta B psi(i) theta"
  "eps(k, i, j) S(j, i) M(j, i)" => "+ eps(i, j, k) S(i, j) M(j, i)"
  "G(j, i)"                      => "- G(i, j)"
  "eps(i, j, i)"                 => "0"
}

expect ranks([30, 10, 30, 20, 40]) == [2, 0, 2, 1, 4]

test "sorting doesn't change a product's value" (seed: u32) {
  var rng = random.new(seed)
  for _ in 0..5 {
    given = model.random_product(edit rng, samples.all_names, 7)
    expect model.are_equal([once(given)], terms_of(sorted(given)))
  }
}
