import server/scenarios
import ./main { on_lattice, printed, run_source }
import ./runs { applied }

test "a free site matches any site, so long as its uses agree" {
  expect applied("f(w) -> sum(mu) n(mu) h(w+mu)", "f(z-mu)") == "+ sum(nu) h(z-mu+nu) n(nu)"
  expect applied("W(w, mu) W(w+mu, nu) -> f(w+nu)", "W(z-1, 1) W(z, 2)") == "+ f(z-1+2)"
  expect applied("W(w, mu) W(w+mu, nu) -> 0", "W(z, 1) W(z+2, 2)") == "+ W(z, 1) W(z+2, 2)"
  expect applied("f(w) h(w) -> 0", "f(z) h(z+1)") == "+ f(z) h(z+1)"
  expect applied("f(w+1) f(w) -> h(w)", "f(z) f(z+1)") == "+ h(z)"
  expect applied("Q(w+1, w) -> f(w)", "Q(z-1, z)") == "- f(z-1)"
}

test "a site that a pattern sums over matches at any shift" {
  rule_text = "sum(w) f(w+1) L(w+mu, mu) -> n(mu)"
  expect applied(rule_text, "sum(z, nu) f(z-nu) L(z-1, nu)") == "+ sum(mu) n(mu)"
  expect applied(rule_text, "sum(z) f(z) L(z, 2)") == "+ sum(w) f(w) L(w, 2)"
}

test "a direction that a pattern sums over can't be left in steps, unless a shift removes it" {
  rule_text = "sum(mu) L(w+mu, mu) -> h(w)"
  expect applied(rule_text, "sum(mu) L(z-nu+mu, mu)") == "+ h(z-nu)"
  expect applied(rule_text, "sum(z, mu) L(z+mu, mu) q(z)") == "+ sum(w) h(w) q(w)"
  expect applied(rule_text, "sum(z, mu) L(z, mu)") == "+ sum(w) h(w)"
  for term in [
    "sum(mu) L(z, mu)",
    "sum(mu) L(z+mu, mu) q(z+mu)",
    "sum(w, mu) L(w, mu) q(w)",
    "sum(mu) at(z, z-1+mu) L(z+mu, mu)",
  ] {
    expect applied(rule_text, term) == "+ {term}"
  }
}

test "a pattern's delta of sites matches at any shift" {
  expect applied("at(w, z) f(z) -> P(w, z)", "at(w+1, z) f(z)") == "+ P(w+1, z)"
  expect applied("sum(mu) at(w+mu, z) n(mu) -> Q(w, z)", "sum(mu) at(w+mu, z) n(mu)") == "+ Q(w, z)"
  expect applied(
    "at(w+mu, w+nu) R(mu, nu) -> d(mu, nu) R(mu, nu)",
    "sum(z, mu, nu) at(z+mu, z+nu) R(mu, nu) f(z+1)",
  ) == "+ sum(w, mu) f(w) R(mu, mu)"
}

test "a delta with a summed step is found whichever of its sites the other factors get" {
  rule_text = "sum(mu) at(w+mu, z) L({each("w", "z")}, mu) -> Q(w, z)"
  left = rule_text.cut_text(" ->").0
  expect applied(rule_text, left) == "+ Q(w, z)"
  expect applied(rule_text, left.replace("w", "u-1")) == "- Q(z, u-1)"
}

test "a direction that a pattern sums over isn't left in a free site's steps" with scenarios {
  source = on_lattice(4, """
    commuting F(x), U(x, mu)
    rule r: sum(mu) U(x+mu, mu) -> F(x)
    expand sum(mu) U(y-nu+mu, mu) + 5 sum(mu) U(y, mu)
    stage s: r
    """)
  expect run_source(source) == printed("""
    input: 2 terms
    stage s: 2 terms

    result:
      [1] + F(y-nu)
      [2] + 5 sum(mu) U(y, mu)
    """)
}
