// Stages that zero or shift a scalar, and the terms that are divided by it.
import random
import server/scenarios { CommandResult }
import ./main { printed, refused, run_source, run_tool }
import ./runs { result_of }
import ./samples { expansion, pick, text_of }

fn is_stopped(statements: Text) -> Bool {
  _ = result_of(statements) catch :divides_by_zero(_, _, _) { return true }
  false
}

// Each rule, with the scalar that it zeroes. None brings in a negative power.
const limits: List<(Text, Text)> = [
  ("m -> 0", "m"),
  ("N -> 0", "N"),
  ("m -> N - N", "m"),
  ("N^2 N^-1 -> theta theta", "N"),
  ("delta(1, 1) m -> 0", "m"),
  ("m^2 -> 0", ""),
  ("N^-1 -> 0", ""),
  ("m^-1 -> 0", ""),
  ("m N -> 0", ""),
  ("m B -> 0", ""),
  ("B -> 0", ""),
  ("N -> 1 + m", ""),
  ("m -> 2", ""),
]

test "a stage fails just if it zeroes a scalar that a term is divided by" (seed: u32) {
  var rng = random.new(seed), rules = "", names = List<Text>(), zeroed = List<Text>()
  for at in 0..=rng.below(4) {
    (rule_text, scalar) = pick(edit rng, limits)
    rules += " rule r{at}: {rule_text}"
    names.push("r{at}")
    zeroed.push(scalar)
  }

  var input = "0", has_pole = false
  for count in 0..=rng.below(3) {
    (of_m, of_n) = (rng.between(-2, 3), rng.between(-2, 3))
    term = "m^{of_m} N^{of_n} B^{count}"
    input += " + {term}"
    if rng.chance(0.2) {
      input += " - {term}"
    } else if (of_m < 0 and zeroed.has("m")) or (of_n < 0 and zeroed.has("N")) {
      has_pole = true
    }
  }

  for repeat in ["", "repeat"] {
    expect is_stopped("{rules} expand {input} stage s: {repeat} {names.join(", ")}") == has_pole
  }
}

test "a stage that repeats checks the collected terms after every round" {
  rules = "rule p: A(1) -> A(2)  rule q: A(2) -> A(3)  rule pole: A(3) -> B/m  rule zero: m -> 0"
  order = each("p, q, pole, drop, zero", "zero, drop, pole, q, p")
  start = "A({each(1..=3)})"
  stage = "stage s: repeat {order}"
  expect is_stopped("{rules} rule drop: v(1) -> 0 expand {start} {stage}")
  expect is_stopped("{rules} rule drop: B -> 0 expand {start} {stage}")
  expect not is_stopped("{rules} rule drop: B -> 0 expand {start} stage s: {order}")

  // These two divisions cancel as the round's terms are collected.
  expect not is_stopped("{rules} rule drop: gamma(1) -> B/m expand A(3) - gamma(1) {stage}")
}

// Each rule, with `#` for the m that it brings in. One that shifts m has the power that it's for.
const mass_rules: List<(Text, Int?)> = [
  ("m -> # + N", 1),
  ("m -> # v(1)", 1),
  ("m -> 1 + N/#", 1),
  ("m^2 -> #^2 + N", 2),
  ("delta(1, 1) m^4 m^-1 -> 1 - #", 3),
  ("m -> 1 + N + # - #", none),
  ("m^2 -> 2 #^2", none),
  ("m^-1 -> 1/# - N/#^2", none),
  ("m^-2 -> N", none),
  ("m N -> # + N", none),
  ("m B -> B + # B", none),
  ("m^-1 B -> 1", none),
  ("N -> 1/#", none),
  ("N -> #", none),
  ("B -> 0", none),
  ("B -> -1", none),
]

// With V for the new m, the result shows which of the old one's powers are left.
test "a stage that shifts m stops just if it would leave an old negative power" (seed: u32) {
  var rng = random.new(seed)
  for _ in 0..10 {
    var rules = "", names = List<Text>(), shifted = List<Int>(), input = "0"
    for at in 0..=rng.below(4) {
      (rule_text, exponent) = pick(edit rng, mass_rules)
      rules += " rule r{at}: {rule_text}"
      names.push("r{at}")
      if exponent is some(found) { shifted.push(found) }
    }

    for _ in 0..=rng.below(3) {
      input += " + m^{rng.between(-3, 3)} N^{rng.below(2)} {pick(edit rng, ["", "B", "(1 + B)"])}"
    }

    statements = "{rules} expand {input} stage s: {names.join(", ")}"
    apart = result_of(statements.replace("#", "V"))
    is_mixed = apart.flat_map(term => term.monomial.powers).any(power => {
      samples.declared.symbols[power.symbol.id].name == "m"
        and shifted.any(exponent => power.exponent <= -exponent)
    })

    found = some(result_of(statements.replace("#", "m"))) catch :leaves_old_divisor(_, _, _) {
      none
    }

    expect found == if is_mixed { none } else { some(expansion(text_of(apart).replace("V", "m"))) }
  }
}

test "old negative powers may cancel each other, but not a new one" {
  rules = "rule shift: m -> m + 1  rule r: A(1) -> A(2)  rule pole: N -> 1/m"
  stage = "stage s: shift, r, pole"
  expect result_of("{rules} expand A(1)/m - A(2)/m + N {stage}") == expansion("1/m")
  expect result_of("{rules} expand 1/m - N {stage}") fails :leaves_old_divisor("shift", _, _)
}

test "a stage that repeats leaves a negative power that it can't replace" {
  expect result_of("rule r: m -> m + 1  expand 1/m  stage s: repeat r") == expansion("1/m")
}

test "a stage that divides by zero is reported after the counts so far" with scenarios {
  expect run_tool("--history 1", input: """
    commuting m, N, g
    rule weak: g -> 2
    rule massless: m -> 0
    rule empty: N -> 0
    expand g m/N + 1
    stage first: weak
    stage limit: massless, empty
    """)
    == CommandResult {
      ..refused(1, "stage limit divides by zero: rule empty sets N to 0 in the term + 2 m N^-1"),
      stdout: "input: 2 terms\nstage first: 2 terms\n",
    }

  expect run_source("""
    commuting g, m
    rule pole: g -> 1/m
    rule massless: m -> 0
    expand g + m
    stage limit: repeat pole, massless
    """)
    == CommandResult {
      ..refused(1, "stage limit divides by zero: rule massless sets m to 0 in the term + m^-1"),
      stdout: "input: 2 terms\n",
    }
}

test "a stage that doesn't repeat leaves alone a divisor that it brings in" with scenarios {
  expect run_source("""
    commuting g, m
    rule pole: g -> 1/m
    rule massless: m -> 0
    expand g + m + 3 m/m + 1/m - 1/m
    stage limit: pole, massless
    """)
    == printed("input: 3 terms\nstage limit: 2 terms\n\nresult:\n  [1] + 3\n  [2] + m^-1")
}

test "cutting a series doesn't divide by zero" with scenarios {
  expect run_source("""
    commuting a, N
    rule cut: a^2 -> 0
    rule planar: N^-1 -> 0
    expand 1/a^2 N + a^3*N + 1/(a^2 N) + 1/N^2
    stage limit: cut, planar
    """)
    == printed("input: 4 terms\nstage limit: 1 term\n\nresult:\n  [1] + a^-2 N")
}

fn half_shifted(term: Str) -> CommandResult {
  refused(
    1,
    "stage renormalize would mix the old m with the new: "
      + "rule counterterm can't replace its negative power in the term {term}",
  )
}

test "a stage that shifts a scalar stops rather than leave its old negative power" with scenarios {
  expect run_source("""
    commuting m, g
    rule counterterm: m -> m + g
    expand m + 1/m
    stage renormalize: counterterm
    """)
    == CommandResult { ..half_shifted("+ m^-1"), stdout: "input: 2 terms\n" }

  expect run_source("""
    commuting m, g, a
    rule scale: a -> 2 a
    rule counterterm: m^2 -> m^2 + g
    expand a m^2 + 1/(a m^3)
    stage rescale: scale
    stage renormalize: counterterm
    """)
    == CommandResult {
      ..half_shifted("+ 1/2 m^-3 a^-1"),
      stdout: "input: 2 terms\nstage rescale: 2 terms\n",
    }
}

test "a negative power may be replaced by another rule, or stay if its scalar isn't shifted"
    with scenarios {
  expect run_source("""
    commuting m, g, D, e
    anticommuting c
    rule counterterm: m -> m + g
    rule series: m^-1 -> m^-1 - g m^-2
    rule dimension: D -> 4 - 2 e
    rule nil: c c -> 0
    expand m + 1/m + D + 1/D
    stage renormalize: counterterm, series, dimension, nil
    """)
    == printed("""
      input: 4 terms
      stage renormalize: 7 terms

      result:
        [1] + 4
        [2] - m^-2 g
        [3] + m^-1
        [4] + m
        [5] + g
        [6] + D^-1
        [7] - 2 e
      """)
}

test "a shift of m^2 leaves 1/m, and isn't stopped by powers that cancel" with scenarios {
  source = """
    commuting m, g
    ordered A, B
    rule shift: m^2 -> m^2 + g
    rule same: B -> A
    expand 1/m + m^3 + A/m^2 - B/m^2
    stage s: shift, same
    """
  expect run_source(source) == printed("""
    input: 4 terms
    stage s: 3 terms

    result:
      [1] + m^-1
      [2] + m g
      [3] + m^3
    """)
}
