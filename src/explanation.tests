import random
import ./model
import ./samples { once, text_of }

// The lines of each history, for all the terms of the result.
fn histories(source: Text) -> List<List<Text>> {
  given = program.parse(source)
  var history = History(true)
  var current = given.expanded_input(edit history)
  printer = Printer { declared: given.declared, free_names: current.free_names() }
  for next in given.stages { current = next.apply(current, 200, edit history) }

  terms = current.terms()
  run = Run { source, given, history, terms, printer }
  List.filled_by(terms.size, at => {
    run.explain(:numbered(at + 1)).lines().map(line => "{line.trim()}")
  })
}

test "a whole number of any length is never taken for a term that's written out" {
  text = "{each("", "+", "-")}{"7".repeat(each(1..=40))}"
  choice = parse_choice(text, program.parse("expand 1")) catch BadChoice(e) {
    expect text.size > 18 and e.message == "the result has no term {text}"
    return
  }

  expect choice is :numbered(number) and "{number}" == text.trim_prefix("+")
}

test "the swaps that gather a match are noted" {
  expect histories("commuting m anticommuting a, b rule r: b a -> m expand a b stage s: r") == [
    [
      "input",
      "(1) + a b",
      "+1 from line 1: a b",
      "stage s",
      "(2) - m",
      "-1 from (1) by rule r, sign flipped by swaps",
      "(2) is term 1 of the result.",
    ],
  ]
}

test "the swaps that end a stage that doesn't repeat are noted" {
  source = "indices i in 1..3 anticommuting psi(i) rule r: psi(1) -> psi(3) expand psi(1) psi(2)"
  expect histories("{source} stage s: r") == [
    [
      "input",
      "(1) + psi(1) psi(2)",
      "+1 from line 1: psi(1) psi(2)",
      "stage s",
      "(2) + psi(3) psi(2)",
      "+1 from (1) by rule r",
      "(3) - psi(2) psi(3)",
      "-1 from (2), sign flipped by swaps",
      "(3) is term 1 of the result.",
    ],
  ]
}

// The line for the one replacement that the rule makes.
fn step_by(rule_text: Text, input: Text) -> Text {
  [lines] = histories("{samples.prelude} rule r: {rule_text} expand {input} stage s: repeat r")
    else panic("expected one term")
  lines.first_where(line => line.contains("by rule")) else "no replacement"
}

test step_by {
  "theta -> -psi(1)", "theta"                            => "-1 from (1) by rule r, times -1"
  "theta -> -psi(1)", "chi(1) theta"                     => "+1 from (1) by rule r, times -1, sign flipped by swaps"
  "F(j, i) v(j) -> v(i)", "F(1, 2) v(2)"                 => "-1 from (1) by rule r, sign flipped by swaps"
  "M(i, j) -> F(i, j)", "M(2, 1)"                        => "-1 from (1) by rule r, sign flipped by swaps"
  "H(x, x) -> 2", "sum(x) H(x, x)"                       => "+6 from (1) by rule r, times 6"

  // One swap gathers the match, and another sorts what replaces it.
  "theta chi(i) -> psi(1) psi(i)", "psi(2) chi(3) theta" => "+1 from (1) by rule r"
}

// No sum falls away under these rules, so a step only multiplies by the rule's own coefficient.
const rules = """
  rule pair: chi(i) psi(j) -> 2 F(i, j)
  rule move: chi(i) -> -3 psi(i)
  rule rename: theta -> psi(2)
  rule turn: F(i, j) A(j) -> 5 G(i, j)
  """

fn coefficient_of(rule_name: Str) -> Int {
  match rule_name {
    "pair" => 2
    "move" => -3
    "turn" => 5
    else => 1
  }
}

fn number_in(word: Str) -> Int {
  word.trim_chars(ascii_set("(),")).to_int() else panic("no number")
}

// Reads the 2 of `(1) - 2 m`, with its sign.
fn shown_coefficient(words: [Str]) -> Int {
  magnitude = words[2].to_int() else 1
  if words[1] == "-" { -magnitude } else { magnitude }
}

// Checks a line such as `+6 from (1) by rule move, times -3, sign flipped by swaps`.
fn expect_step_adds_up(line: Str, coefficients: Map<Int, Int>) {
  words = line.words().list()
  multiplier = line.cut_text("times ").1.map(rest => number_in(rest.cut(',').0)) else 1
  expect multiplier
    == coefficient_of(line.cut_text("by rule ").1.map(rest => rest.cut(',').0) else "")

  sign = if line.ends_with("sign flipped by swaps") { -1 } else { 1 }
  expect number_in(words[0]) == coefficients[number_in(words[2])] * multiplier * sign
}

test "a reader can work out each coefficient from the printed history" (seed: u32) {
  var rng = random.new(seed), given = List<Term>()
  for _ in 0..4 {
    given.push(once(model.random_product(edit rng, "psi chi theta F A", 5)))
  }

  stages = "stage s: {each("", "repeat")} pair, rename, turn  stage t: move"
  for lines in histories("{samples.prelude} {rules} expand {text_of(given)} {stages}") {
    var coefficients = Map<Int, Int>(), received = Map<Int, Int>()
    for line in lines {
      words = line.words().list()
      if line.starts_with("(") and not line.ends_with(".") {
        coefficients[number_in(words[0])] = shown_coefficient(words)
      } else if line.contains(" from ") {
        received.get_or_insert(coefficients.size, 0) += number_in(words[0])
        if line.contains(" from (") { expect_step_adds_up(line, coefficients) }
      }
    }

    expect received == coefficients
  }
}
