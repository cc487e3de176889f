import random
import ./model
import ./samples { once, product, text_of }

fn normal_terms(monomial: Monomial) -> List<Term> {
  if of(once(monomial)) is some(found) { [found.term] } else { [] }
}

fn normal_text(text: Text) -> Text { text_of(normal_terms(product(text))) }

test normal_text {
  "m N m^2 N^-1"                      => "+ m^3"
  "sum(i, j, a) m"                    => "+ 9 N m"
  "sum(x) m"                          => "+ 3 m"
  "sum(s) m"                          => "+ 2 m"
  "sum(x, y, s) same(x, y)"           => "+ 6"
  "sum(x) same(x, 0) H(x, y)"         => "+ H(0, y)"
  "sum(j) delta(i, j) A(j) v(j)"      => "+ v(i) A(i)"
  "sum(i, j) delta(i, j) M(i, j)"     => "+ sum(i) M(i, i)"
  "sum(i, j) delta(i, j) delta(j, i)" => "+ 3"
  "sum(a) unit(a, a) N^-1"            => "+ 1"
  "delta(i, i)"                       => "+ 1"
  "delta(1, 2)"                       => "0"
  "delta(i, 1) delta(i, 2)"           => "0"
  "delta(j, i) delta(i, j) v(j)"      => "+ delta(i, j) v(i)"
  "delta(k, j) delta(k, i)"           => "+ delta(i, j) delta(i, k)"
  "delta(i, j) psi(i) psi(j)"         => "0"
  "f(w+nu-mu+2-nu+2)"                 => "+ f(w+2+2-mu)"
  "sum(nu) f(w+nu-nu)"                => "+ 2 f(w)"
  "sum(mu) f(w+mu-nu)"                => "+ sum(mu) f(w-nu+mu)"
  "sum(nu) d(nu, 2) f(w-2+nu)"        => "+ f(w)"
  "d(mu, nu) f(w+nu)"                 => "+ d(mu, nu) f(w+mu)"
  "q(w+mu-mu) q(w)"                   => "0"
  "q(w-1) q(w+1) q(w)"                => "- q(w) q(w+1) q(w-1)"
  "Q(w+1, w) P(z, w+2)"               => "- P(w+2, z) Q(w, w+1)"
  "Q(w+1+mu, w+mu+1)"                 => "0"
  "sum(mu, nu) q(w+mu) q(w+nu)"       => "0"
}

test "a delta between different sites carries its steps along" {
  expect normal_text("sum(z) at(w+mu, z-1) f(z)") == "+ f(w+1+mu)"
  expect normal_text("sum(w) at(w+mu, z-1) f(w+1)") == "+ f(z-mu)"
  expect normal_text("sum(w, z) at(w+mu, z) f(w) h(z)") == "+ sum(w) f(w) h(w+mu)"
  expect normal_text("sum(z, mu) at(w+mu, z)") == "+ 2"
  expect normal_text("at(z, w+mu) f(z)") == "+ at(w, z-mu) f(w+mu)"
  expect normal_text("at(w+mu, z) at(w+1, z+1-mu)") == "+ at(w, z-mu)"
  expect normal_text("at(w+1, z) at(w+2, z)") == "0"
}

test "a delta with one site on both sides goes by the steps that are left" {
  expect normal_text("sum(w) at(w+mu+1, w+1+mu)") == "+ V"
  expect normal_text(each("at(w+mu+nu, w+1)", "at(w+mu, w-nu)", "at(w+1+mu, w+2+mu)")) == "0"
  expect normal_text(each("at(w+mu, w+nu)", "at(w+1, w+nu+1-mu)")) == "+ at(w, w-mu+nu)"
  expect normal_text("at(w+mu+mu, w+1+2)") == "+ at(w, w-1-2+mu+mu)"
  expect normal_text("at(w+mu, w+nu) d(mu, nu)") == "+ d(mu, nu)"
  expect normal_text("sum(mu) at(w+mu, w+1) d(mu, 2)") == "0"
  expect normal_text("sum(w) at(w+mu+2, w+nu+2) f(w-1)") == "+ sum(w) at(w, w-mu+nu) f(w)"
}

test "deltas of sites keep a term's value" (seed: u32) {
  var rng = random.new(seed)
  for names in ["at", "at f", "at d q", "at L Q"] {
    given = model.random_product(edit rng, names, 4)
    found = normal_terms(given)
    expect model.are_equal([once(given)], found)
    for term in found { expect normal_terms(term.monomial) == [once(term.monomial)] }
  }
}

test "an exponent doesn't wrap around" {
  huge = Power { ..product("m").powers[0], exponent: Int.max_value() }
  expect merged([huge, huge]) fails ExponentTooLarge {}
}

test "the normal form has the term's value, and is its own normal form" (seed: u32) {
  var rng = random.new(seed)
  for names in [
    samples.all_names,
    "delta unit U psi A",
    "delta eps",
    samples.offset_range_names,
    samples.site_names,
  ] {
    given = model.random_product(edit rng, names, 6)
    found = normal_terms(given)
    expect model.are_equal([once(given)], found)
    for term in found { expect normal_terms(term.monomial) == [once(term.monomial)] }
  }
}

test "the order in which deltas are written makes no difference" (seed: u32) {
  var rng = random.new(seed)
  given = model.random_product(edit rng, "delta M", 7)
  var factors = given.factors
  rng.shuffle(edit factors)
  expect normal_terms(Monomial { ..given, factors }) == normal_terms(given)
}
