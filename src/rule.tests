import random
import scan
import server/scenarios
import ./main { printed, run_source }
import ./model
import ./rule_reading { parsed }
import ./runs { applied, result_of }
import ./samples { expansion, once, product, product_text, text_of }

test "a condition compares how indices sort: numbers, then free ones, then summed ones" {
  pattern = parsed(each("A(j) A(i) -> 0 if i < j", "A(j) A(i) -> 0 if j > i")).versions[0].pattern
  for term in [
    "A(2) A(1)",
    "A(i) A(3)",
    "A(l) A(k)",
    "sum(i) A(i) A(l)",
    "sum(i, j) M(i, j) A(j) A(i)",
  ] {
    expect pattern.cut_from(expansion(term)[0].monomial) is not none
  }

  for term in ["A(1) A(2)", "A(i) A(i)", "sum(i, j) A(j) A(i)"] {
    expect pattern.cut_from(expansion(term)[0].monomial) is none
  }
}

test "a rule for a scalar has a version for its inverse" {
  [_, reciprocal] = parsed("N -> 3 m").versions else panic("expected two versions")
  expect reciprocal.pattern.product == product("N^-1")
  expect reciprocal.replacement == expansion("1/(3 m)")
  expect parsed(each("N -> 0", "N -> 1 + m", "N^-1 -> m", "N B -> 2")).versions.size == 1
}

test "a pattern with a delta finds the term in which that delta has been contracted" {
  square = "sum(i, j) delta(i, j) v(i) v(j)"
  expect applied("{square} -> m^2", "B {square}") == "+ m^2 B"
  expect applied("same(x, y) H(x, y) -> m same(x, y)", "same(x, y) H(x, y)") == "+ m same(x, y)"
}

test "a rule that only restates a delta's contraction changes nothing" {
  restated = each("sum(j) delta(i, j) v(j) -> v(i)", "sum(i) delta(i, i) -> 3", "delta(1, 2) -> 0")
  rules = "rule r: {restated}  rule s: v(i) -> M(i, i)"
  expect result_of("{rules} expand v(1) stage s: {each("", "repeat")} r, s") == expansion("M(1, 1)")
}

test "a rule that turns its pattern into itself is still applied, if it contracts nothing" {
  left = each("v(1)", "delta(i, j)", "delta(i, j) v(k)")
  expect result_of("rule r: {left} -> {left}  expand {left}  stage s: repeat r") fails :loops
  expect result_of("rule r: v(1) -> v(1)  rule s: v(i) -> m  expand v(1) v(2)  stage s: r, s")
    == expansion("m v(1)")
}

test "a pattern that contracts to 0 still drops a term whose delta isn't settled" {
  expect applied("at(w, z) Q(w, z) -> 0", "at(u+mu, u+nu) Q(u+mu, u+nu)") == "0"
}

// The right side is the left side's expansion, and another rule waits for each of their factors.
test "a stage does the same with a rule that restates a contraction as without it" (seed: u32) {
  var rng = random.new(seed)
  others = """
    rule v: v(i) -> S(i, i)  rule psi: psi(i) -> chi(i)  rule A: A(i) -> gamma(i)
    rule f: f(w) -> h(w)  rule L: L(w, mu) -> h(w) n(mu)  rule delta: delta(i, j) -> S(i, j)
    """
  for names in ["delta", "delta v", "delta psi A", "at f", "at L", "d L"] {
    pattern = model.random_pattern(edit rng, names)
    has_contraction = pattern.factors.any(factor => {
      factor.symbol.symmetry is :kronecker
        and factor.indices.any(index => pattern.uses_of(index) > 1)
    })

    left = product_text(pattern)
    if not has_contraction or expansion(left).is_empty() { continue }

    input = "{left} {text_of([once(model.random_product(edit rng, names, 4))])}"
    for repeat in ["", "repeat"] {
      rest = "{others} expand {input} stage s: {repeat}"
      found =
        result_of("rule r: {left} -> {text_of(expansion(left))} {rest} r, v, psi, A, f, L, delta")
      expect found == result_of("{rest} v, psi, A, f, L, delta")
    }
  }
}

// Applies a rule to its own left side. Returns none if the rule is refused for a good reason.
fn applied_to_itself(pattern: Monomial, right: Text) -> List<Term>? {
  left = product_text(pattern)
  some(result_of("rule r: {left} -> {right}  expand {left}  stage s: r")) catch scan.ParseError(e) {
    equates_zero_with_more = expansion(left).is_empty() and not expansion(right).is_empty()
    if e.message.starts_with("this pattern is 0") {
      expect equates_zero_with_more and model.are_equal([once(pattern)], [])
    } else if pattern.has_steps() or equates_zero_with_more {
      expect e.message.ends_with("come to a number") or e.message.ends_with("only in steps")
      expect pattern.factors.any(factor => factor.symbol.symmetry is :kronecker)
    } else {
      expect e.message.ends_with("come to a number") and has_detached_delta(pattern)
    }

    none
  }
}

// Whether a delta shares no named index with a factor of another kind.
fn has_detached_delta(product: Monomial) -> Bool {
  others = product.factors.filter(factor => factor.symbol.symmetry is not :kronecker)
  product.factors.filter(factor => factor.symbol.symmetry is :kronecker).any(delta => {
    delta.indices.all(index => {
      index is :number(_) or not others.any(other => other.indices.has(index))
    })
  })
}

test "a rule replaces its own left side, unless its deltas get it refused" (seed: u32) {
  var rng = random.new(seed)
  without_sites = [samples.all_names, "delta M v", "delta eps psi A", samples.offset_range_names]
  with_sites = [samples.site_names, "at f", "at L", "at d W", "Q q"]
  for names in without_sites[..] + with_sites {
    pattern = model.random_pattern(edit rng, names)
    right = "m {product_text(pattern)}"
    if applied_to_itself(pattern, right) is some(found) { expect found == expansion(right) }
  }
}

// Each right side is as odd or even as its pattern, and is never 0.
test "a rule that's accepted turns its left side into its right side" (seed: u32) {
  var rng = random.new(seed)
  for names in ["psi theta", "F S v", "eps psi", "delta psi F", "eta G", "q Q n", "at q", "d Q L"] {
    pattern = model.random_pattern(edit rng, names)
    is_odd = pattern.factors.count(factor => factor.anticommutes()) % 2 == 1
    right = if is_odd { "chi(1)" } else { "m" }
    found = applied_to_itself(pattern, right) else continue

    // `psi(j) psi(i) -> m` gives either sign, by which of its free indices stands for which.
    may_trade = Set.of(pattern.free_names()).size > 1
    expect found == expansion(right) or (may_trade and found == expansion("-{right}"))
  }
}

test "a rule that restates a contraction doesn't get in another's way" with scenarios {
  expect run_source("""
    indices i, j in 1..3
    commuting u(i), v(i), w(i), delta(i, j) kronecker
    rule contract: delta(i, j) v(j) -> delta(i, j) v(i)
    rule r: v(i) -> w(i)
    rule again: delta(i, j) w(j) -> delta(i, j) w(i)
    rule q: w(i) -> 2 u(i)
    expand delta(i, j) v(j)
    stage once: contract, r
    stage over: repeat again, q
    """)
    == printed("""
      input: 1 term
      stage once: 1 term
      stage over: 1 term

      result:
        [1] + 2 u(i) delta(i, j)
      """)
  expect run_source("""
    indices i, j, k in 1..3
    commuting delta(i, j) kronecker
    rule chain: delta(i, j) delta(j, k) -> delta(i, j) delta(i, k)
    expand delta(i, j) delta(j, k)
    stage s: repeat chain
    """)
    == printed("input: 1 term\nstage s: 1 term\n\nresult:\n  [1] + delta(i, j) delta(i, k)")
}
