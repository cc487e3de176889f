import random
import ./model
import ./normal
import ./ordering { Signed }
import ./samples { expansion, once, product, terms_of, text_of }

// Puts the ordered symbol B where the match was.
fn marked(pattern: Text, term: Text) -> Text {
  gap = Pattern(product(pattern), []).cut_from(expansion(term)[0].monomial) else return "no match"
  text_of(terms_of(Signed { sign: gap.sign, monomial: gap.filled_with(product("B")) }))
}

test marked {
  "A(i) A(i)", "A(1) A(2) A(2) A(2)"             => "+ A(1) B A(2)"
  "A(1) A(2)", "A(2) A(1)"                       => "no match"
  "A(1) A(2)", "A(1) A(3) A(2)"                  => "no match"
  "A(1) A(2)", "A(1) theta A(2)"                 => "no match"
  "A(1) psi(i) A(2)", "A(1) psi(1) theta A(2)"   => "no match"
  "v(i) A(i)", "v(1) v(2) A(3) A(2)"             => "+ v(1) A(3) B"
  "psi(i) chi(i)", "psi(1) psi(2) chi(1)"        => "- B psi(2)"
  "chi(i) psi(i)", "psi(1) psi(2) chi(1)"        => "+ B psi(2)"
  "psi(i) chi(i)", "psi(1) A(1) chi(1)"          => "no match"
  "psi(1) A(i)", "psi(1) psi(2) A(1) theta"      => "- psi(2) B theta"
  "F(i, j) v(i)", "F(1, 2) v(2)"                 => "- B"
  "S(i, j) v(i)", "S(1, 2) v(2)"                 => "+ B"
  "M(i, j) v(i)", "M(1, 2) v(2)"                 => "no match"
  "sum(i) A(i) A(i)", "sum(i, j) A(j) A(i) A(i)" => "+ sum(i) A(i) B"
  "sum(i) A(i) A(i)", "sum(i) v(i) A(i) A(i)"    => "no match"
  "sum(i) A(i) A(i)", "A(i) A(i)"                => "no match"
  "sum(i) M(i, j)", "sum(i) M(i, i)"             => "no match"
  "m^2 N^-1", "m^3 N^-3"                         => "+ N^-2 m B"
  "N", "N^-1"                                    => "no match"
}

test "putting the pattern back in its gap gives the term's value" (seed: u32) {
  var rng = random.new(seed)
  for names in ["psi chi", "psi A", "psi chi B v", "F eps G", "S M v"] {
    term = normal.of(once(model.random_product(edit rng, names, 7)))?.term.monomial else continue
    for _ in 0..5 {
      pattern = model.random_pattern(edit rng, names)
      gap = Pattern(pattern, []).cut_from(term) else continue
      restored = Signed { sign: gap.sign, monomial: gap.filled_with(pattern) }
      expect model.are_equal([once(term)], terms_of(restored))
    }
  }
}

test "a pattern is found wherever it's been multiplied in" (seed: u32) {
  var rng = random.new(seed)
  for names in ["psi chi theta eta", "psi chi A B v", "F eps G", "S M v U"] {
    pattern = model.random_pattern(edit rng, names)
    host = model.random_product(edit rng, names, 5)
    planted = host.with_inserted(rng.below(host.factors.size + 1), pattern, Map())
    term = normal.of(once(planted))?.term.monomial else continue
    expect Pattern(pattern, []).cut_from(term) is not none
  }
}
