// Rules with `!=`.
import random
import ./model
import ./runs { applied, result_of }
import ./samples { expansion, once, pick, text_of }

test "`!=` leaves alone indices that may have the same value" {
  term = each("M(i, j)", "M(1, i)", "M(i, i)", "M(2, 2)", "sum(i, j) M(i, j)", "sum(i) M(i, 2)")
  expect applied("M(i, j) -> 0 if {each("i != j", "j != i")}", term) == "+ {term}"
  expect applied("v(i) -> 0 if i != 3", "v(1) + v(3) + v(j) + sum(k) v(k)")
    == "+ v(3) + v(j) + sum(i) v(i)"
}

test "`!=` tries a symmetric or antisymmetric factor's indices in either order" {
  expect applied("S(i, j) -> v(i) if i != 1", "S(1, 2)") == "+ v(2)"
  expect applied("F(i, j) -> v(i) if 1 != i", "F(1, 2)") == "- v(2)"
}

test "identities that are only true for different indices keep an expression's value" (seed: u32) {
  var rng = random.new(seed)
  rules = """
    rule swap: gamma(j) gamma(i) -> -gamma(i) gamma(j) if i != j, i < j
    rule last: v(i) -> v(i) - delta(i, 3) m if i != 3
    rule apart: M(i, j) -> M(i, j) + delta(i, j) if j != i
    """
  stages = "stage s: last, apart  stage t: repeat swap"
  for names in ["gamma", "gamma v M", "v M delta psi"] {
    given = [once(model.random_product(edit rng, names, 5))]
    for first in ["", "stage values: sum(i)"] {
      expect model.are_equal(given, result_of("{rules} expand {text_of(given)} {first} {stages}"))
    }
  }
}

fn is_off_site(sites: Text) -> Bool {
  applied("P(w, z) -> 0 if w != z", "sum(u, rho) P({sites})") == "0"
}

test is_off_site {
  "z, z+1"         => true
  "u-mu, u"        => true
  "z+rho, z-mu"    => true
  "u+mu+1, u+mu+2" => true
  "z+mu-mu, z"     => false
  "z+1+2, z+2+1"   => false
  "z+mu, z+nu"     => false
  "u+rho, u+1"     => false
  "w, z"           => false
  "w, z+1"         => false
  "u, z+1"         => false
}

test "`!=` compares what two sites stand for, without the pattern's own steps" {
  expect applied("f(w+1) h(z) -> 0 if w != z", "f(u+1) h(u)") == "+ f(u+1) h(u)"
  expect applied("f(w+1) h(z) -> Q(w, z) if w != z", "f(u) h(u)") == "- Q(u, u-1)"
  expect applied("f(w) h(z) -> m if w != z", "f(u) h(u) h(u+1)") == "+ m h(u)"
}

test "steps that a shift takes out of a match don't make two sites different" {
  rule_text = "sum(mu) at(w+mu, z) L(u, mu) -> Q(z, u) f(w) if w != u"
  expect applied(rule_text, "sum(mu) at(w+mu, z) L(w, mu)") == "+ sum(mu) at(w, z-mu) L(w, mu)"
  expect applied(rule_text, "sum(mu) at(w+mu, z) L(w+1, mu)") == "- f(w) Q(w+1, z)"
}

// A delta of the two sides is 0 wherever they're different, so each rule is true there, and only
// there.
test "identities that are only true for different sites keep an expression's value" (seed: u32) {
  var rng = random.new(seed)
  for (names, left) in [
    ("P", "P(w, z)"),
    ("f h", "f(w+1) h(z)"),
    ("q L", "q(w) L(z-mu, mu)"),
    ("at f", "at(w, u) f(z)"),
    ("at L", "sum(mu) at(w+mu, u) L(z, mu)"),
  ] {
    given = [once(model.random_product(edit rng, names, 4))]
    rule_text = "rule r: {left} -> (1 + m at(w, z)) {left} if w != z"
    expect model.are_equal(given, result_of("{rule_text} expand {text_of(given)} stage s: r"))
  }
}

test "two sites are different just where a delta between them is 0" (seed: u32) {
  var rng = random.new(seed)
  for _ in 0..10 {
    term = text_of([once(model.random_product(edit rng, "P", 1))])
    expect (applied("P(w, z) -> 0 if w != z", term) == "0")
      == expansion(term.replace("P", "at")).is_empty()
  }
}

test "two different sites are found among others, if there are any" (seed: u32) {
  var rng = random.new(seed), sites = List<Text>()
  for _ in 0..=rng.below(4) {
    sites.push(pick(edit rng, ["z", "z+1", "z+mu", "z+2", "u", "u+nu", "u+mu-nu", "w"]))
  }

  term = "sum(u, nu) {sites.map(place => "f({place})").join(" ")}"
  has_pair = sites.any(one => sites.any(other => expansion("at({one}, {other})").is_empty()))
  expect (applied("f(w) f(z) -> 0 if w != z", term) == "0") == has_pair
}
