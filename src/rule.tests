import random
import ./model
import ./samples { expansion, once, pick, product }

fn parsed(text: Str) -> Rule {
  var input = tokens.scanner(text)
  found = read(edit input, "test", samples.declared)
  input.expect_end()
  found
}

fn refusal(text: Str) -> Text {
  _ = parsed(text) catch scan.ParseError(e) { return "{e.column}: {e.message}" }
  "accepted"
}

test refusal {
  "psi(i) -> sum(j) M(i, j) chi(j)" => "accepted"
  "A(i) -> psi(i) + v(i) + B"       => "accepted"
  "psi(i) chi(j) -> M(i, j)"        => "accepted"
  "theta -> 0"                      => "accepted"
  "v(i) -> M(i, j)"                 => "9: the index j has to be summed here, or be free in the pattern"
  "sum(i) v(i) -> A(i)"             => "16: the index i has to be summed here, or be free in the pattern"
  "sum(j) v(i) -> 1"                => "1: this pattern sums over an index that it doesn't use"
  "m m^-1 -> 1"                     => "1: this pattern is 1, and would match every term"
  "2 m -> 1"                        => "1: expected a symbol"
  "v(i) -> 1 if i = i"              => "16: expected `<` or `>`"
  "v(i) -> 1 if i < j"              => "18: a condition can only compare indices that are free in the pattern"
  "f(w+1) L(w-mu, mu) -> 1"         => "accepted"
  "f(w) -> f(w+mu)"                 => "9: the index mu has to be summed here, or be free in the pattern"
  "f(w) f(z) -> 1 if w < z"         => "19: a condition can't compare sites"
  "L(w, mu) -> 1 if mu < w"         => "23: a condition can't compare sites"
}

fn condition_refusal(condition: Text) -> Text {
  refusal("sum(k) M(i, j) U(k, a) H(x, y) L(w, mu) f(z) -> 0 if\n{condition}")
}

test condition_refusal {
  "i!=j"                  => "accepted"
  "i != i"                => "accepted"
  "i < j, j != i, 3 != i" => "accepted"
  "0 != x, y != 2, x > y" => "accepted"
  "a != 1000"             => "accepted"
  "i != a"                => "6: expected an index of the same kind as i"
  "mu != w"               => "7: expected an index of the same kind as mu"
  "w != z"                => "accepted"
  "w != mu"               => "6: expected an index of the same kind as w"
  "w != 1"                => "6: a number can't stand as a site"
  "1 != w"                => "1: a number can't stand as a site"
  "w+mu-1 != z"           => "1: an index in a condition is written without steps"
  "w != z+1-1"            => "6: an index in a condition is written without steps"
  "w != z, w < z"         => "9: a condition can't compare sites"
  "1 != 2"                => "1: a condition can't compare two numbers"
  "i != 4"                => "6: 4 is outside the range of i"
  "0 != i"                => "1: 0 is outside the range of i"
  "a != 0"                => "6: 0 is outside the range of a"
  "i != k"                => "6: a condition can only compare indices that are free in the pattern"
  "l != 1"                => "1: a condition can only compare indices that are free in the pattern"
  "1 != e"                => "6: the index e isn't declared"
  "i+1 != j"              => "1: an index in a condition is written without steps"
  "i != j - 1"            => "6: an index in a condition is written without steps"
  "i != -1"               => "6: expected an index"
  "1 < i"                 => "1: expected an index"
  "i > 1"                 => "5: expected an index"
}

expect refusal("theta -> 1 + psi(1)").ends_with("the sign would be arbitrary")
expect refusal("psi(i) -> sum(j) M(i, j) chi(j) + B").ends_with("gives the replacement a place")

// No index is free, and every term without an ordered factor is even, so the only other mistake is
// a pattern that's 0.
test "a rule is refused just if it makes ordered factors out of unordered ones" (seed: u32) {
  var rng = random.new(seed)
  unordered = ["m", "N^-1", "v(1)", "psi(1) chi(1)", "theta psi(2)", "B^0 m"]
  ordered = ["B", "A(1)^2", "m B theta", "sum(k) A(k) v(k)", "delta(1, 1) B"]
  vanishing = ["(B - B)", "0 B", "theta theta B", "G(1, 1)", "delta(1, 2) B"]

  for _ in 0..10 {
    var left: Text = pick(edit rng, unordered), right: Text = pick(edit rng, unordered)
    has_place = rng.chance(0.5)
    if has_place {
      left = "{pick(edit rng, ordered)} v(2) {pick(edit rng, unordered)}"
    }

    needs_place = rng.chance(0.5)
    if needs_place { right += " + {pick(edit rng, ordered)}" }
    if rng.chance(0.5) { right = "{pick(edit rng, vanishing)} + {right}" }

    outcome = refusal("{left} -> {right}")
    if model.are_equal([once(product(left))], []) {
      expect outcome.starts_with("1: this pattern is 0")
    } else if needs_place and not has_place {
      expect outcome.starts_with("{left.size + 5}: the pattern has no ordered factor")
    } else {
      expect outcome == "accepted"
    }
  }
}

test "a pattern whose deltas come to a number is refused" {
  rule_text = each(
    "sum(i) delta(i, i) -> m",
    "sum(a) unit(a, a) B -> 3 B",
    "delta(i, i) -> 3",
    "delta(i, i) B -> A(i)",
    "delta(1, 2) -> m",
  )
  expect refusal(rule_text)
    == "1: deltas are contracted before any rule is tried, and this pattern's come to a number"
}

// The start of the reason that a pattern is refused as 0.
fn zero_reason(rule_text: Text) -> Text {
  outcome = refusal(rule_text).trim_prefix("1: this pattern is 0, and its replacement isn't: ")
  outcome.cut(',').0
}

test zero_reason {
  "theta v(i) psi(1) theta -> 1"      => "it has the square of an anticommuting factor"
  "eta(a, b) eta(b, a) -> m"          => "it has the square of an anticommuting factor"
  "delta(i, j) psi(i) psi(j) -> m"    => "it has the square of an anticommuting factor"
  "q(w+1-1) q(w) -> m"                => "it has the square of an anticommuting factor"
  "G(i, i) -> B"                      => "an antisymmetric factor has the same index twice"
  "sum(j) delta(i, j) F(i, j) -> m"   => "an antisymmetric factor has the same index twice"
  "Q(w+1+2, w+2+1) -> m"              => "an antisymmetric factor has the same index twice"
  "sum(i, j) psi(i) psi(j) -> m"      => "it equals its own negative"
  "sum(w, z) Q(w+1, z) -> m"          => "it equals its own negative"
  "theta B theta -> m"                => "accepted"
  "psi(i) psi(j) -> S(i, j)"          => "accepted"
  "theta theta -> m - m"              => "accepted"
  "F(i, i) -> sum(j) S(i, j) F(j, j)" => "accepted"
}

test "a pattern that names a direction only in steps is refused" {
  pattern = each(
    "f(w+mu)",
    "sum(mu) f(w-mu) f(w)",
    "L(w+nu, mu)",
    "f(w+mu-mu)",
    "at(w+mu, z)",
    "sum(nu) d(mu, nu) f(w+nu)",
  )
  expect refusal("{pattern} -> m") == "1: this pattern names a direction only in steps"
}

test "a condition compares how indices sort: numbers, then free ones, then summed ones" {
  pattern = parsed(each("A(j) A(i) -> 0 if i < j", "A(j) A(i) -> 0 if j > i")).pattern
  for term in [
    "A(2) A(1)",
    "A(i) A(3)",
    "A(l) A(k)",
    "sum(i) A(i) A(l)",
    "sum(i, j) M(i, j) A(j) A(i)",
  ] {
    expect pattern.cut_from(expansion(term)[0].monomial) is not none
  }

  for term in ["A(1) A(2)", "A(i) A(i)", "sum(i, j) A(j) A(i)"] {
    expect pattern.cut_from(expansion(term)[0].monomial) is none
  }
}

test "a rule for a scalar gives one for its inverse" {
  reciprocal = parsed("N -> 3 m").reciprocal()
  expect reciprocal?.pattern.product == product("N^-1")
  expect reciprocal?.replacement == expansion("1/(3 m)")
  expect parsed(each("N -> 0", "N -> 1 + m", "N^-1 -> m", "N B -> 2")).reciprocal() is none
}
