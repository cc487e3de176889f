// Rules with `!=`.
import random
import server/scenarios
import ./main { history_of, printed, refused, run_source }
import ./model
import ./runs { applied, result_of }
import ./samples { expansion, once, pick, text_of }

test "`!=` leaves alone indices that may have the same value" {
  term = each("M(i, j)", "M(1, i)", "M(i, i)", "M(2, 2)", "sum(i, j) M(i, j)", "sum(i) M(i, 2)")
  expect applied("M(i, j) -> 0 if {each("i != j", "j != i")}", term) == "+ {term}"
  expect applied("v(i) -> 0 if i != 3", "v(1) + v(3) + v(j) + sum(k) v(k)")
    == "+ v(3) + v(j) + sum(i) v(i)"
}

test "`!=` tries a symmetric or antisymmetric factor's indices in either order" {
  expect applied("S(i, j) -> v(i) if i != 1", "S(1, 2)") == "+ v(2)"
  expect applied("F(i, j) -> v(i) if 1 != i", "F(1, 2)") == "- v(2)"
}

test "identities that are only true for different indices keep an expression's value" (seed: u32) {
  var rng = random.new(seed)
  rules = """
    rule swap: gamma(j) gamma(i) -> -gamma(i) gamma(j) if i != j, i < j
    rule last: v(i) -> v(i) - delta(i, 3) m if i != 3
    rule apart: M(i, j) -> M(i, j) + delta(i, j) if j != i
    """
  stages = "stage s: last, apart  stage t: repeat swap"
  for names in ["gamma", "gamma v M", "v M delta psi"] {
    given = [once(model.random_product(edit rng, names, 5))]
    for first in ["", "stage values: sum(i)"] {
      expect model.are_equal(given, result_of("{rules} expand {text_of(given)} {first} {stages}"))
    }
  }
}

fn is_off_site(sites: Text) -> Bool {
  applied("P(w, z) -> 0 if w != z", "sum(u, rho) P({sites})") == "0"
}

test is_off_site {
  "z, z+1"         => true
  "u-mu, u"        => true
  "z+rho, z-mu"    => true
  "u+mu+1, u+mu+2" => true
  "z+mu-mu, z"     => false
  "z+1+2, z+2+1"   => false
  "z+mu, z+nu"     => false
  "u+rho, u+1"     => false
  "w, z"           => false
  "w, z+1"         => false
  "u, z+1"         => false
}

test "`!=` compares what two sites stand for, without the pattern's own steps" {
  expect applied("f(w+1) h(z) -> 0 if w != z", "f(u+1) h(u)") == "+ f(u+1) h(u)"
  expect applied("f(w+1) h(z) -> Q(w, z) if w != z", "f(u) h(u)") == "- Q(u, u-1)"
  expect applied("f(w) h(z) -> m if w != z", "f(u) h(u) h(u+1)") == "+ m h(u)"
}

test "steps that a shift takes out of a match don't make two sites different" {
  rule_text = "sum(mu) at(w+mu, z) L(u, mu) -> Q(z, u) f(w) if w != u"
  expect applied(rule_text, "sum(mu) at(w+mu, z) L(w, mu)") == "+ sum(mu) at(w, z-mu) L(w, mu)"
  expect applied(rule_text, "sum(mu) at(w+mu, z) L(w+1, mu)") == "- f(w) Q(w+1, z)"
}

// A delta of the two sides is 0 wherever they're different, so each rule is true there, and only
// there.
test "identities that are only true for different sites keep an expression's value" (seed: u32) {
  var rng = random.new(seed)
  for (names, left) in [
    ("P", "P(w, z)"),
    ("f h", "f(w+1) h(z)"),
    ("q L", "q(w) L(z-mu, mu)"),
    ("at f", "at(w, u) f(z)"),
    ("at L", "sum(mu) at(w+mu, u) L(z, mu)"),
  ] {
    given = [once(model.random_product(edit rng, names, 4))]
    rule_text = "rule r: {left} -> (1 + m at(w, z)) {left} if w != z"
    expect model.are_equal(given, result_of("{rule_text} expand {text_of(given)} stage s: r"))
  }
}

test "two sites are different just where a delta between them is 0" (seed: u32) {
  var rng = random.new(seed)
  for _ in 0..10 {
    term = text_of([once(model.random_product(edit rng, "P", 1))])
    expect (applied("P(w, z) -> 0 if w != z", term) == "0")
      == expansion(term.replace("P", "at")).is_empty()
  }
}

test "two different sites are found among others, if there are any" (seed: u32) {
  var rng = random.new(seed), sites = List<Text>()
  for _ in 0..=rng.below(4) {
    sites.push(pick(edit rng, ["z", "z+1", "z+mu", "z+2", "u", "u+nu", "u+mu-nu", "w"]))
  }

  term = "sum(u, nu) {sites.map(place => "f({place})").join(" ")}"
  has_pair = sites.any(one => sites.any(other => expansion("at({one}, {other})").is_empty()))
  expect (applied("f(w) f(z) -> 0 if w != z", term) == "0") == has_pair
}

test "a plaquette needs two different directions" with scenarios {
  source = """
    commuting V, P
    indices mu, nu in 1..4
    indices x, y, z in 1..V along mu
    ordered U(x, mu), Ud(x, mu)
    rule plaquette: sum(x) U(x, mu) U(x+mu, nu) Ud(x+nu, mu) Ud(x, nu) -> V P if mu != nu
    rule out: U(x, mu) Ud(x, mu) -> 1
    expand sum(x, mu, nu) U(x, mu) U(x+mu, nu) Ud(x+nu, mu) Ud(x, nu)
    stage directions: sum(mu)
    stage plaquettes: plaquette
    stage unitarity: repeat out
    """
  expect run_source(source) == printed("""
    input: 1 term
    stage directions: 16 terms
    stage plaquettes: 5 terms
    stage unitarity: 2 terms

    result:
      [1] + 4 V
      [2] + 12 V P
    """)
}

test "a rule for different indices leaves equal ones alone" with scenarios {
  source = """
    indices mu, nu, rho in 1..4
    ordered gamma(mu), sigma(mu, nu) antisymmetric
    rule pair: gamma(mu) gamma(nu) -> sigma(mu, nu) if nu != mu
    expand gamma(1) gamma(2) + 3 gamma(2) gamma(1) + 5 gamma(3) gamma(3) + 7 gamma(rho) gamma(rho)
    stage s: pair
    """
  expect run_source(source) == printed("""
    input: 4 terms
    stage s: 3 terms

    result:
      [1] - 2 sigma(1, 2)
      [2] + 5 gamma(3) gamma(3)
      [3] + 7 gamma(rho) gamma(rho)
    """)
}

test "either side of `!=` may be a number" with scenarios {
  source = """
    indices mu, nu, rho in 1..4
    commuting p(mu), q(mu)
    ordered gamma(mu)
    rule rest: p(mu) -> 0 if mu != 4
    rule along_one: q(mu) -> 0 if 1 != mu
    expand sum(mu) (p(mu) - q(mu)) gamma(mu)
    stage directions: sum(mu)
    stage frame: rest, along_one
    """
  expect run_source(source) == printed("""
    input: 2 terms
    stage directions: 8 terms
    stage frame: 2 terms

    result:
      [1] + p(4) gamma(4)
      [2] - q(1) gamma(1)
    """)
}

test "`!=` can stand in a list of conditions" with scenarios {
  source = """
    indices mu, nu, rho in 1..4
    commuting m, u(mu), v(mu), w(mu)
    rule r: u(mu) v(nu) w(rho) -> m if mu != nu, nu < rho
    expand u(1) v(1) v(2) w(3) + 2 u(2) v(2) w(3) + 3 u(1) v(3) w(2) + 5 u(4) v(1) w(4)
    stage s: r
    """
  expect run_source(source) == printed("""
    input: 4 terms
    stage s: 4 terms

    result:
      [1] + 5 m
      [2] + m v(1)
      [3] + 3 u(1) v(3) w(2)
      [4] + 2 u(2) v(2) w(3)
    """)
}

test "where `!=` doesn't hold, another match is taken, with its sign and history" with scenarios {
  source = """
    indices mu, nu, rho in 1..4
    commuting m
    anticommuting psi(mu), chi(mu)
    rule r: psi(mu) chi(nu) -> m if mu != nu
    expand chi(2) psi(1) chi(1)
    stage s: r
    """
  expect run_source(source) == printed("""
    input: 1 term
    stage s: 1 term

    result:
      [1] - m chi(1)
    """)
  expect history_of("1", source).lines() == [
    "  input",
    "    (1) + psi(1) chi(1) chi(2)",
    "          +1 from line 5: chi(2) psi(1) chi(1)",
    "  stage s",
    "    (2) - m chi(1)",
    "          -1 from (1) by rule r, sign flipped by swaps",
    "  (2) is term 1 of the result.",
  ]
}

test "`!=` is refused between different kinds, or with a number that's out of range"
    with scenarios {
  expect run_source("""
    indices mu, nu, rho in 1..4
    indices i in 1..3
    commuting M(mu, i)
    rule r: M(mu, i) -> 0 if mu != i
    expand M(1, 2)
    stage s: r
    """)
    == refused(1, "<stdin>:4:32: expected an index of the same kind as mu")
  expect run_source("""
    indices mu, nu, rho in 1..4
    commuting p(mu)
    rule r: p(mu) -> 0 if mu != 5
    expand p(1)
    stage s: r
    """)
    == refused(1, "<stdin>:3:29: 5 is outside the range of mu")
}

test "`!=` counts the steps that two sites matched" with scenarios {
  source = """
    commuting V, P
    indices mu, nu in 1..4
    indices x, y, z in 1..V along mu
    commuting G(x, y)
    rule local: G(x, y) -> 0 if x != y
    expand G(z, z+1) + G(z+1, z+1) + sum(x) (G(x+1+2, x+2+1) + 2 G(x+1, x+2) + 3 G(x-4, x+4))
    stage s: local
    """
  expect run_source(source) == printed("""
    input: 5 terms
    stage s: 2 terms

    result:
      [1] + G(z+1, z+1)
      [2] + sum(x) G(x, x)
    """)
}
