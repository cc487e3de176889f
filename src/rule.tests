import random
import server/scenarios
import ./main { on_lattice, printed, refused, run_source }
import ./model
import ./runs { applied, result_of }
import ./samples { expansion, once, pick, product, product_text, text_of }

fn parsed(text: Str) -> Rule {
  var input = tokens.scanner(text)
  found = read(edit input, "test", samples.declared)
  input.expect_end()
  found
}

fn refusal(text: Str) -> Text {
  _ = parsed(text) catch scan.ParseError(e) { return "{e.column}: {e.message}" }
  "accepted"
}

test refusal {
  "psi(i) -> sum(j) M(i, j) chi(j)" => "accepted"
  "A(i) -> psi(i) + v(i) + B"       => "accepted"
  "psi(i) chi(j) -> M(i, j)"        => "accepted"
  "theta -> 0"                      => "accepted"
  "v(i) -> M(i, j)"                 => "9: the index j has to be summed here, or be free in the pattern"
  "sum(i) v(i) -> A(i)"             => "16: the index i has to be summed here, or be free in the pattern"
  "sum(j) v(i) -> 1"                => "1: this pattern sums over an index that it doesn't use"
  "m m^-1 -> 1"                     => "1: this pattern is 1, and would match every term"
  "2 m -> 1"                        => "1: expected a symbol"
  "v(i) -> 1 if i = i"              => "16: expected `<` or `>`"
  "v(i) -> 1 if i < j"              => "18: a condition can only compare indices that are free in the pattern"
  "f(w+1) L(w-mu, mu) -> 1"         => "accepted"
  "f(w) -> f(w+mu)"                 => "9: the index mu has to be summed here, or be free in the pattern"
  "f(w) f(z) -> 1 if w < z"         => "19: a condition can't compare sites"
  "L(w, mu) -> 1 if mu < w"         => "23: a condition can't compare sites"
}

fn condition_refusal(condition: Text) -> Text {
  refusal("sum(k) M(i, j) U(k, a) H(x, y) L(w, mu) f(z) -> 0 if\n{condition}")
}

test condition_refusal {
  "i!=j"                  => "accepted"
  "i != i"                => "accepted"
  "i < j, j != i, 3 != i" => "accepted"
  "0 != x, y != 2, x > y" => "accepted"
  "a != 1000"             => "accepted"
  "i != a"                => "6: expected an index of the same kind as i"
  "mu != w"               => "7: expected an index of the same kind as mu"
  "w != z"                => "accepted"
  "w != mu"               => "6: expected an index of the same kind as w"
  "w != 1"                => "6: a number can't stand as a site"
  "1 != w"                => "1: a number can't stand as a site"
  "w+mu-1 != z"           => "1: an index in a condition is written without steps"
  "w != z+1-1"            => "6: an index in a condition is written without steps"
  "w != z, w < z"         => "9: a condition can't compare sites"
  "1 != 2"                => "1: a condition can't compare two numbers"
  "i != 4"                => "6: 4 is outside the range of i"
  "0 != i"                => "1: 0 is outside the range of i"
  "a != 0"                => "6: 0 is outside the range of a"
  "i != k"                => "6: a condition can only compare indices that are free in the pattern"
  "l != 1"                => "1: a condition can only compare indices that are free in the pattern"
  "1 != e"                => "6: the index e isn't declared"
  "i+1 != j"              => "1: an index in a condition is written without steps"
  "i != j - 1"            => "6: an index in a condition is written without steps"
  "i != -1"               => "6: expected an index"
  "1 < i"                 => "1: expected an index"
  "i > 1"                 => "5: expected an index"
}

test "of several mistakes in a rule, the same one is always reported" {
  (rule_text, start) = each(
    ("sum(j) v(i) -> )", "1: this pattern sums over"),
    ("theta theta -> )", "16: expected a number"),
    ("theta theta -> v(i) if", "1: this pattern is 0"),
    ("v(i) -> v(j) if", "9: the index j has to be summed"),
    ("delta(i, i) -> B if i", "22: expected `<` or `>`"),
    ("delta(i, i) f(w+mu) -> B", "1: deltas are contracted"),
    ("f(w+mu) -> B", "1: this pattern names a direction"),
    ("v(i) -> 0 if 1+1 != 2", "15: expected `!=`"),
    ("v(i) -> 0 if 9 != e", "19: the index e isn't declared"),
    ("v(i) -> 0 if j+1 != e", "14: a condition can only compare"),
  )
  expect refusal(rule_text).starts_with(start)
}

expect refusal("theta -> 1 + psi(1)").ends_with("the sign would be arbitrary")
expect refusal("psi(i) -> sum(j) M(i, j) chi(j) + B").ends_with("gives the replacement a place")

// No index is free, and every term without an ordered factor is even, so the only other mistake is
// a pattern that's 0.
test "a rule is refused just if it makes ordered factors out of unordered ones" (seed: u32) {
  var rng = random.new(seed)
  unordered = ["m", "N^-1", "v(1)", "psi(1) chi(1)", "theta psi(2)", "B^0 m"]
  ordered = ["B", "A(1)^2", "m B theta", "sum(k) A(k) v(k)", "delta(1, 1) B"]
  vanishing = ["(B - B)", "0 B", "theta theta B", "G(1, 1)", "delta(1, 2) B"]

  for _ in 0..10 {
    var left: Text = pick(edit rng, unordered), right: Text = pick(edit rng, unordered)
    has_place = rng.chance(0.5)
    if has_place {
      left = "{pick(edit rng, ordered)} v(2) {pick(edit rng, unordered)}"
    }

    needs_place = rng.chance(0.5)
    if needs_place { right += " + {pick(edit rng, ordered)}" }
    if rng.chance(0.5) { right = "{pick(edit rng, vanishing)} + {right}" }

    outcome = refusal("{left} -> {right}")
    if model.are_equal([once(product(left))], []) {
      expect outcome.starts_with("1: this pattern is 0")
    } else if needs_place and not has_place {
      expect outcome.starts_with("{left.size + 5}: the pattern has no ordered factor")
    } else {
      expect outcome == "accepted"
    }
  }
}

test "a pattern whose deltas come to a number is refused" {
  rule_text = each(
    "sum(i) delta(i, i) -> m",
    "sum(a) unit(a, a) B -> 3 B",
    "delta(i, i) -> 3",
    "delta(i, i) B -> A(i)",
    "delta(1, 2) -> m",
  )
  expect refusal(rule_text)
    == "1: deltas are contracted before any rule is tried, and this pattern's come to a number"
}

// The start of the reason that a pattern is refused as 0.
fn zero_reason(rule_text: Text) -> Text {
  outcome = refusal(rule_text).trim_prefix("1: this pattern is 0, and its replacement isn't: ")
  outcome.cut(',').0
}

test zero_reason {
  "theta v(i) psi(1) theta -> 1"      => "it has the square of an anticommuting factor"
  "eta(a, b) eta(b, a) -> m"          => "it has the square of an anticommuting factor"
  "delta(i, j) psi(i) psi(j) -> m"    => "it has the square of an anticommuting factor"
  "q(w+1-1) q(w) -> m"                => "it has the square of an anticommuting factor"
  "G(i, i) -> B"                      => "an antisymmetric factor has the same index twice"
  "sum(j) delta(i, j) F(i, j) -> m"   => "an antisymmetric factor has the same index twice"
  "Q(w+1+2, w+2+1) -> m"              => "an antisymmetric factor has the same index twice"
  "sum(i, j) psi(i) psi(j) -> m"      => "it equals its own negative"
  "sum(w, z) Q(w+1, z) -> m"          => "it equals its own negative"
  "theta B theta -> m"                => "accepted"
  "psi(i) psi(j) -> S(i, j)"          => "accepted"
  "theta theta -> m - m"              => "accepted"
  "F(i, i) -> sum(j) S(i, j) F(j, j)" => "accepted"
}

test "a pattern that names a direction only in steps is refused" {
  pattern = each(
    "f(w+mu)",
    "sum(mu) f(w-mu) f(w)",
    "L(w+nu, mu)",
    "f(w+mu-mu)",
    "at(w+mu, z)",
    "sum(nu) d(mu, nu) f(w+nu)",
  )
  expect refusal("{pattern} -> m") == "1: this pattern names a direction only in steps"
}

test "a condition compares how indices sort: numbers, then free ones, then summed ones" {
  pattern = parsed(each("A(j) A(i) -> 0 if i < j", "A(j) A(i) -> 0 if j > i")).pattern
  for term in [
    "A(2) A(1)",
    "A(i) A(3)",
    "A(l) A(k)",
    "sum(i) A(i) A(l)",
    "sum(i, j) M(i, j) A(j) A(i)",
  ] {
    expect pattern.cut_from(expansion(term)[0].monomial) is not none
  }

  for term in ["A(1) A(2)", "A(i) A(i)", "sum(i, j) A(j) A(i)"] {
    expect pattern.cut_from(expansion(term)[0].monomial) is none
  }
}

test "a rule for a scalar gives one for its inverse" {
  reciprocal = parsed("N -> 3 m").reciprocal()
  expect reciprocal?.pattern.product == product("N^-1")
  expect reciprocal?.replacement == expansion("1/(3 m)")
  expect parsed(each("N -> 0", "N -> 1 + m", "N^-1 -> m", "N B -> 2")).reciprocal() is none
}

test "a pattern with a delta finds the term in which that delta has been contracted" {
  square = "sum(i, j) delta(i, j) v(i) v(j)"
  expect applied("{square} -> m^2", "B {square}") == "+ m^2 B"
  expect applied("same(x, y) H(x, y) -> m same(x, y)", "same(x, y) H(x, y)") == "+ m same(x, y)"
}

test "a rule that only restates a delta's contraction changes nothing" {
  restated = each("sum(j) delta(i, j) v(j) -> v(i)", "sum(i) delta(i, i) -> 3", "delta(1, 2) -> 0")
  rules = "rule r: {restated}  rule s: v(i) -> M(i, i)"
  expect result_of("{rules} expand v(1) stage s: {each("", "repeat")} r, s") == expansion("M(1, 1)")
}

test "a rule that turns its pattern into itself is still applied, if it contracts nothing" {
  left = each("v(1)", "delta(i, j)", "delta(i, j) v(k)")
  expect result_of("rule r: {left} -> {left}  expand {left}  stage s: repeat r") fails :loops("s")
  expect result_of("rule r: v(1) -> v(1)  rule s: v(i) -> m  expand v(1) v(2)  stage s: r, s")
    == expansion("m v(1)")
}

test "a pattern that contracts to 0 still drops a term whose delta isn't settled" {
  expect applied("at(w, z) Q(w, z) -> 0", "at(u+mu, u+nu) Q(u+mu, u+nu)") == "0"
}

// The right side is the left side's expansion, and another rule waits for each of their factors.
test "a stage does the same with a rule that restates a contraction as without it" (seed: u32) {
  var rng = random.new(seed)
  others = """
    rule v: v(i) -> S(i, i)  rule psi: psi(i) -> chi(i)  rule A: A(i) -> gamma(i)
    rule f: f(w) -> h(w)  rule L: L(w, mu) -> h(w) n(mu)  rule delta: delta(i, j) -> S(i, j)
    """
  for names in ["delta", "delta v", "delta psi A", "at f", "at L", "d L"] {
    pattern = model.random_pattern(edit rng, names)
    has_contraction = pattern.factors.any(factor => {
      factor.symbol.symmetry is :kronecker
        and factor.indices.any(index => pattern.uses_of(index) > 1)
    })

    left = product_text(pattern)
    if not has_contraction or expansion(left).is_empty() { continue }

    input = "{left} {text_of([once(model.random_product(edit rng, names, 4))])}"
    for repeat in ["", "repeat"] {
      rest = "{others} expand {input} stage s: {repeat}"
      found =
        result_of("rule r: {left} -> {text_of(expansion(left))} {rest} r, v, psi, A, f, L, delta")
      expect found == result_of("{rest} v, psi, A, f, L, delta")
    }
  }
}

// Applies a rule to its own left side. Returns none if the rule is refused for a good reason.
fn applied_to_itself(pattern: Monomial, right: Text) -> List<Term>? {
  left = product_text(pattern)
  some(result_of("rule r: {left} -> {right}  expand {left}  stage s: r")) catch scan.ParseError(e) {
    equates_zero_with_more = expansion(left).is_empty() and not expansion(right).is_empty()
    if e.message.starts_with("this pattern is 0") {
      expect equates_zero_with_more and model.are_equal([once(pattern)], [])
    } else if pattern.has_steps() or equates_zero_with_more {
      expect e.message.ends_with("come to a number") or e.message.ends_with("only in steps")
      expect pattern.factors.any(factor => factor.symbol.symmetry is :kronecker)
    } else {
      expect e.message.ends_with("come to a number") and has_detached_delta(pattern)
    }

    none
  }
}

// Whether a delta shares no named index with a factor of another kind.
fn has_detached_delta(product: Monomial) -> Bool {
  others = product.factors.filter(factor => factor.symbol.symmetry is not :kronecker)
  product.factors.filter(factor => factor.symbol.symmetry is :kronecker).any(delta => {
    delta.indices.all(index => {
      index is :number(_) or not others.any(other => other.indices.has(index))
    })
  })
}

test "a rule replaces its own left side, unless its deltas get it refused" (seed: u32) {
  var rng = random.new(seed)
  without_sites = [samples.all_names, "delta M v", "delta eps psi A", samples.offset_range_names]
  with_sites = [samples.site_names, "at f", "at L", "at d W", "Q q"]
  for names in without_sites[..] + with_sites {
    pattern = model.random_pattern(edit rng, names)
    right = "m {product_text(pattern)}"
    if applied_to_itself(pattern, right) is some(found) { expect found == expansion(right) }
  }
}

// Each right side is as odd or even as its pattern, and is never 0.
test "a rule that's accepted turns its left side into its right side" (seed: u32) {
  var rng = random.new(seed)
  for names in ["psi theta", "F S v", "eps psi", "delta psi F", "eta G", "q Q n", "at q", "d Q L"] {
    pattern = model.random_pattern(edit rng, names)
    is_odd = pattern.factors.count(factor => factor.anticommutes()) % 2 == 1
    right = if is_odd { "chi(1)" } else { "m" }
    found = applied_to_itself(pattern, right) else continue

    // `psi(j) psi(i) -> m` gives either sign, by which of its free indices stands for which.
    may_trade = Set.of(pattern.free_names()).size > 1
    expect found == expansion(right) or (may_trade and found == expansion("-{right}"))
  }
}

test "a rule that would give an ordered factor no place is refused, used or not" with scenarios {
  problem = "the pattern has no ordered factor, so the replacement's could go anywhere: "
    + "declaring the replaced symbol `ordered` gives the replacement a place"
  expect run_source("""
    commuting X, Y
    ordered A, B
    rule a: X -> A
    rule b: Y -> B
    expand X Y
    stage s: a, b
    """)
    == refused(1, "<stdin>:3:14: {problem}")
  expect run_source("""
    anticommuting w, x, y, z
    ordered A
    rule unused: x y -> 1 + A
    expand x y w z
    """)
    == refused(1, "<stdin>:3:21: {problem}")
}

test "a rule may have ordered factors in its pattern, or none once it's expanded" with scenarios {
  expect run_source("""
    commuting g, S
    anticommuting p, q
    ordered X, Y, A, B
    rule x: g X -> A
    rule y: Y -> B
    rule s: S -> q p + A - A
    expand X Y g + 2 S
    stage all: x, y, s
    """)
    == printed("input: 2 terms\nstage all: 2 terms\n\nresult:\n  [1] - 2 p q\n  [2] + A B")
}

test "a rule whose pattern is 0 by the declarations is refused, used or not" with scenarios {
  expect run_source("""
    indices mu in 1..4
    anticommuting gamma(mu)
    rule square: gamma(mu) gamma(mu) -> 1
    expand (gamma(1) + gamma(2))^2
    stage s: repeat square
    """)
    == refused(
      1,
      "<stdin>:3:14: this pattern is 0, and its replacement isn't: it has the square of an "
        + "anticommuting factor, so declare that symbol `ordered` if its square isn't 0",
    )
  expect run_source("""
    indices mu, nu in 1..4
    commuting m, p(mu), F(mu, nu) antisymmetric
    rule harmless: F(mu, mu) -> 0
    rule unused: sum(mu, nu) F(mu, nu) p(mu) p(nu) -> m
    expand m
    """)
    == refused(
      1,
      "<stdin>:4:14: this pattern is 0, and its replacement isn't: it equals its own negative",
    )
}

test "a direction that a pattern only names in steps is refused" with scenarios {
  source =
    on_lattice(4, "commuting phi(x)\nrule r: phi(x+mu) -> phi(x)\nexpand phi(y+1)\nstage s: r\n")
  expect run_source(source)
    == refused(1, "<stdin>:5:9: this pattern names a direction only in steps")
}

test "a rule that restates a contraction doesn't get in another's way" with scenarios {
  expect run_source("""
    indices i, j in 1..3
    commuting u(i), v(i), w(i), delta(i, j) kronecker
    rule contract: delta(i, j) v(j) -> delta(i, j) v(i)
    rule r: v(i) -> w(i)
    rule again: delta(i, j) w(j) -> delta(i, j) w(i)
    rule q: w(i) -> 2 u(i)
    expand delta(i, j) v(j)
    stage once: contract, r
    stage over: repeat again, q
    """)
    == printed("""
      input: 1 term
      stage once: 1 term
      stage over: 1 term

      result:
        [1] + 2 u(i) delta(i, j)
      """)
  expect run_source("""
    indices i, j, k in 1..3
    commuting delta(i, j) kronecker
    rule chain: delta(i, j) delta(j, k) -> delta(i, j) delta(i, k)
    expand delta(i, j) delta(j, k)
    stage s: repeat chain
    """)
    == printed("input: 1 term\nstage s: 1 term\n\nresult:\n  [1] + delta(i, j) delta(i, k)")
}
