import random
import server/scenarios
import ./main { on_lattice, printed, refused, run_source }
import ./model
import ./rule_reading { problem_with }
import ./samples { once, pick, product }

test problem_with {
  "psi(i) -> sum(j) M(i, j) chi(j)" => "accepted"
  "A(i) -> psi(i) + v(i) + B"       => "accepted"
  "psi(i) chi(j) -> M(i, j)"        => "accepted"
  "theta -> 0"                      => "accepted"
  "v(i) -> M(i, j)"                 => "9: the index j has to be summed here, or be free in the pattern"
  "sum(i) v(i) -> A(i)"             => "16: the index i has to be summed here, or be free in the pattern"
  "sum(j) v(i) -> 1"                => "1: this pattern sums over an index that it doesn't use"
  "m m^-1 -> 1"                     => "1: this pattern is 1, and would match every term"
  "2 m -> 1"                        => "1: expected a symbol"
  "v(i) -> 1 if i = i"              => "16: expected `<` or `>`"
  "v(i) -> 1 if i < j"              => "18: a condition can only compare indices that are free in the pattern"
  "f(w+1) L(w-mu, mu) -> 1"         => "accepted"
  "f(w) -> f(w+mu)"                 => "9: the index mu has to be summed here, or be free in the pattern"
  "f(w) f(z) -> 1 if w < z"         => "19: a condition can't compare sites"
  "L(w, mu) -> 1 if mu < w"         => "23: a condition can't compare sites"
}

expect problem_with("theta -> 1 + psi(1)").ends_with("the sign would be arbitrary")

expect problem_with("psi(i) -> sum(j) M(i, j) chi(j) + B")
  .ends_with("gives the replacement a place")

// No index is free, and every term without an ordered factor is even, so the only other mistake is
// a pattern that's 0.
test "a rule is refused just if it makes ordered factors out of unordered ones" (seed: u32) {
  var rng = random.new(seed)
  unordered = ["m", "N^-1", "v(1)", "psi(1) chi(1)", "theta psi(2)", "B^0 m"]
  ordered = ["B", "A(1)^2", "m B theta", "sum(k) A(k) v(k)", "delta(1, 1) B"]
  vanishing = ["(B - B)", "0 B", "theta theta B", "G(1, 1)", "delta(1, 2) B"]

  for _ in 0..10 {
    var left: Text = pick(edit rng, unordered), right: Text = pick(edit rng, unordered)
    has_place = rng.chance(0.5)
    if has_place {
      left = "{pick(edit rng, ordered)} v(2) {pick(edit rng, unordered)}"
    }

    needs_place = rng.chance(0.5)
    if needs_place { right += " + {pick(edit rng, ordered)}" }
    if rng.chance(0.5) { right = "{pick(edit rng, vanishing)} + {right}" }

    outcome = problem_with("{left} -> {right}")
    if model.are_equal([once(product(left))], []) {
      expect outcome.starts_with("1: this pattern is 0")
    } else if needs_place and not has_place {
      expect outcome.starts_with("{left.size + 5}: the pattern has no ordered factor")
    } else {
      expect outcome == "accepted"
    }
  }
}

test "a pattern whose deltas come to a number is refused" {
  rule_text = each(
    "sum(i) delta(i, i) -> m",
    "sum(a) unit(a, a) B -> 3 B",
    "delta(i, i) -> 3",
    "delta(i, i) B -> A(i)",
    "delta(1, 2) -> m",
  )
  expect problem_with(rule_text)
    == "1: deltas are contracted before any rule is tried, and this pattern's come to a number"
}

// The start of the reason that a pattern is refused as 0.
fn zero_reason(rule_text: Text) -> Text {
  outcome = problem_with(rule_text).trim_prefix("1: this pattern is 0, and its replacement isn't: ")
  outcome.cut(',').0
}

test zero_reason {
  "theta v(i) psi(1) theta -> 1"      => "it has the square of an anticommuting factor"
  "eta(a, b) eta(b, a) -> m"          => "it has the square of an anticommuting factor"
  "delta(i, j) psi(i) psi(j) -> m"    => "it has the square of an anticommuting factor"
  "q(w+1-1) q(w) -> m"                => "it has the square of an anticommuting factor"
  "G(i, i) -> B"                      => "an antisymmetric factor has the same index twice"
  "sum(j) delta(i, j) F(i, j) -> m"   => "an antisymmetric factor has the same index twice"
  "Q(w+1+2, w+2+1) -> m"              => "an antisymmetric factor has the same index twice"
  "sum(i, j) psi(i) psi(j) -> m"      => "it equals its own negative"
  "sum(w, z) Q(w+1, z) -> m"          => "it equals its own negative"
  "theta B theta -> m"                => "accepted"
  "psi(i) psi(j) -> S(i, j)"          => "accepted"
  "theta theta -> m - m"              => "accepted"
  "F(i, i) -> sum(j) S(i, j) F(j, j)" => "accepted"
}

test "a pattern that names a direction only in steps is refused" {
  pattern = each(
    "f(w+mu)",
    "sum(mu) f(w-mu) f(w)",
    "L(w+nu, mu)",
    "f(w+mu-mu)",
    "at(w+mu, z)",
    "sum(nu) d(mu, nu) f(w+nu)",
  )
  expect problem_with("{pattern} -> m") == "1: this pattern names a direction only in steps"
}

test "a rule that would give an ordered factor no place is refused, used or not" with scenarios {
  problem = "the pattern has no ordered factor, so the replacement's could go anywhere: "
    + "declaring the replaced symbol `ordered` gives the replacement a place"
  expect run_source("""
    commuting X, Y
    ordered A, B
    rule a: X -> A
    rule b: Y -> B
    expand X Y
    stage s: a, b
    """)
    == refused(1, "<stdin>:3:14: {problem}")
  expect run_source("""
    anticommuting w, x, y, z
    ordered A
    rule unused: x y -> 1 + A
    expand x y w z
    """)
    == refused(1, "<stdin>:3:21: {problem}")
}

test "a rule may have ordered factors in its pattern, or none once it's expanded" with scenarios {
  expect run_source("""
    commuting g, S
    anticommuting p, q
    ordered X, Y, A, B
    rule x: g X -> A
    rule y: Y -> B
    rule s: S -> q p + A - A
    expand X Y g + 2 S
    stage all: x, y, s
    """)
    == printed("input: 2 terms\nstage all: 2 terms\n\nresult:\n  [1] - 2 p q\n  [2] + A B")
}

test "a rule whose pattern is 0 by the declarations is refused, used or not" with scenarios {
  expect run_source("""
    indices mu in 1..4
    anticommuting gamma(mu)
    rule square: gamma(mu) gamma(mu) -> 1
    expand (gamma(1) + gamma(2))^2
    stage s: repeat square
    """)
    == refused(
      1,
      "<stdin>:3:14: this pattern is 0, and its replacement isn't: it has the square of an "
        + "anticommuting factor, so declare that symbol `ordered` if its square isn't 0",
    )
  expect run_source("""
    indices mu, nu in 1..4
    commuting m, p(mu), F(mu, nu) antisymmetric
    rule harmless: F(mu, mu) -> 0
    rule unused: sum(mu, nu) F(mu, nu) p(mu) p(nu) -> m
    expand m
    """)
    == refused(
      1,
      "<stdin>:4:14: this pattern is 0, and its replacement isn't: it equals its own negative",
    )
}

test "a direction that a pattern only names in steps is refused" with scenarios {
  source =
    on_lattice(4, "commuting phi(x)\nrule r: phi(x+mu) -> phi(x)\nexpand phi(y+1)\nstage s: r\n")
  expect run_source(source)
    == refused(1, "<stdin>:5:9: this pattern names a direction only in steps")
}
