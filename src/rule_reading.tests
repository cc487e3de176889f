import ./samples

pub fn parsed(text: Str) -> Rule {
  var input = tokens.scanner(text)
  found = read(edit input, "test", samples.declared)
  input.expect_end()
  found
}

pub fn problem_with(text: Str) -> Text {
  _ = parsed(text) catch scan.ParseError(e) { return "{e.column}: {e.message}" }
  "accepted"
}

fn condition_refusal(condition: Text) -> Text {
  problem_with("sum(k) M(i, j) U(k, a) H(x, y) L(w, mu) f(z) -> 0 if\n{condition}")
}

test condition_refusal {
  "i!=j"                  => "accepted"
  "i != i"                => "accepted"
  "i < j, j != i, 3 != i" => "accepted"
  "0 != x, y != 2, x > y" => "accepted"
  "a != 1000"             => "accepted"
  "i != a"                => "6: expected an index of the same kind as i"
  "mu != w"               => "7: expected an index of the same kind as mu"
  "w != z"                => "accepted"
  "w != mu"               => "6: expected an index of the same kind as w"
  "w != 1"                => "6: a number can't stand as a site"
  "1 != w"                => "1: a number can't stand as a site"
  "w+mu-1 != z"           => "1: an index in a condition is written without steps"
  "w != z+1-1"            => "6: an index in a condition is written without steps"
  "w != z, w < z"         => "9: a condition can't compare sites"
  "1 != 2"                => "1: a condition can't compare two numbers"
  "i != 4"                => "6: 4 is outside the range of i"
  "0 != i"                => "1: 0 is outside the range of i"
  "a != 0"                => "6: 0 is outside the range of a"
  "i != k"                => "6: a condition can only compare indices that are free in the pattern"
  "l != 1"                => "1: a condition can only compare indices that are free in the pattern"
  "1 != e"                => "6: the index e isn't declared"
  "i+1 != j"              => "1: an index in a condition is written without steps"
  "i != j - 1"            => "6: an index in a condition is written without steps"
  "i != -1"               => "6: expected an index"
  "1 < i"                 => "1: expected an index"
  "i > 1"                 => "5: expected an index"
}

test "of several mistakes in a rule, the same one is always reported" {
  (rule_text, start) = each(
    ("sum(j) v(i) -> )", "1: this pattern sums over"),
    ("theta theta -> )", "16: expected a number"),
    ("theta theta -> v(i) if", "1: this pattern is 0"),
    ("v(i) -> v(j) if", "9: the index j has to be summed"),
    ("delta(i, i) -> B if i", "22: expected `<` or `>`"),
    ("delta(i, i) f(w+mu) -> B", "1: deltas are contracted"),
    ("f(w+mu) -> B", "1: this pattern names a direction"),
    ("v(i) -> 0 if 1+1 != 2", "15: expected `!=`"),
    ("v(i) -> 0 if 9 != e", "19: the index e isn't declared"),
    ("v(i) -> 0 if j+1 != e", "14: a condition can only compare"),
  )
  expect problem_with(rule_text).starts_with(start)
}
