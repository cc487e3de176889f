// These tests run the real main on a simulated machine.
import server/scenarios { CommandResult, run_command, start_command, write_file }

const square = "commuting m  ordered A, B  expand (A + m B)^2"

fn with_tool(scene: fn()) {
  scenarios.run(main, autostart: false, files: [("square", square)], scene)
}

fn printed(text: Str) -> CommandResult { CommandResult { stdout: "{text}\n" } }

fn refused(exit_code: u8, message: Str) -> CommandResult {
  CommandResult { exit_code, stderr: "reorder: {message}\n" }
}

test "an expression is expanded, from a file or standard input" with scenarios {
  with_tool(() => {
    expect run_command("square") == printed("""
      input: 4 terms

      result:
        [1] + A A
        [2] + m A B
        [3] + m B A
        [4] + m^2 B B
      """)
    expect run_command("", input: "expand 1 - 1") == printed("input: 0 terms\n\nresult:\n  0")
  })
}

test "an unused sum counts both ends of its range" with scenarios {
  with_tool(() => {
    (range, size) = each(("0..3", 4), ("0..0", 1), ("5..7", 3))
    expect run_command("", input: "indices mu in {range} expand sum(mu) 1")
      == printed("input: 1 term\n\nresult:\n  [1] + {size}")
  })
}

test "a mistake in the input exits with 1, and says where it is" with scenarios {
  with_tool(() => {
    expect run_command("", input: "commuting m\nexpand m n")
      == refused(1, "<stdin>:2:10: the symbol n isn't declared")
    expect run_command("", input: "")
      == refused(1, "<stdin>:1:1: expected `expand` and an expression")
    expect run_command("", input: "expand 1 000") == refused(
      1,
      "<stdin>:1:10: expected an operator, a declaration, `expand`, `rule` or `stage`",
    )
    expect run_command("", input: "stage s: r")
      == refused(1, "<stdin>:1:10: no rule above is named r")
    expect run_command("", input: "ordered A rule r: A -> 1 rule r: A -> 2")
      == refused(1, "<stdin>:1:31: there's already a rule named r")
    expect run_command("", input: "expand 1 expand 2")
      == refused(1, "<stdin>:1:10: there can only be one `expand`")
    expect run_command("", input: "expand " + "(".repeat(1001))
      == refused(1, "an expression is nested too deeply")
    expect run_command("", input: "commuting m expand {"(".repeat(20)}m{")^9".repeat(20)}")
      == refused(1, "an exponent doesn't fit in 64 bits")
  })
}

test "a name that touches an exponent is refused" with scenarios {
  problem = "expected a space or `*` after the number"
  with_tool(() => {
    expect run_command("", input: "commuting g, N\nexpand 1/g^2N\n")
      == refused(1, "<stdin>:2:13: {problem}")
    expect run_command("square --history m^2B*B") == refused(2, "--history: {problem}")
  })
}

test "a rule that would give an ordered factor no place is refused, used or not" with scenarios {
  problem = "the pattern has no ordered factor, so the replacement's could go anywhere: "
    + "declaring the replaced symbol `ordered` gives the replacement a place"
  with_tool(() => {
    expect run_command("", input: """
      commuting X, Y
      ordered A, B
      rule a: X -> A
      rule b: Y -> B
      expand X Y
      stage s: a, b
      """)
      == refused(1, "<stdin>:3:14: {problem}")
    expect run_command("", input: """
      anticommuting w, x, y, z
      ordered A
      rule unused: x y -> 1 + A
      expand x y w z
      """)
      == refused(1, "<stdin>:3:21: {problem}")
  })
}

test "a rule whose pattern is 0 by the declarations is refused, used or not" with scenarios {
  with_tool(() => {
    expect run_command("", input: """
      indices mu in 1..4
      anticommuting gamma(mu)
      rule square: gamma(mu) gamma(mu) -> 1
      expand (gamma(1) + gamma(2))^2
      stage s: repeat square
      """)
      == refused(
        1,
        "<stdin>:3:14: this pattern is 0, and its replacement isn't: it has the square of an "
          + "anticommuting factor, so declare that symbol `ordered` if its square isn't 0",
      )
    expect run_command("", input: """
      indices mu, nu in 1..4
      commuting m, p(mu), F(mu, nu) antisymmetric
      rule harmless: F(mu, mu) -> 0
      rule unused: sum(mu, nu) F(mu, nu) p(mu) p(nu) -> m
      expand m
      """)
      == refused(
        1,
        "<stdin>:4:14: this pattern is 0, and its replacement isn't: it equals its own negative",
      )
  })
}

test "a rule may have ordered factors in its pattern, or none once it's expanded" with scenarios {
  with_tool(() => {
    expect run_command("", input: """
      commuting g, S
      anticommuting p, q
      ordered X, Y, A, B
      rule x: g X -> A
      rule y: Y -> B
      rule s: S -> q p + A - A
      expand X Y g + 2 S
      stage all: x, y, s
      """)
      == printed("input: 2 terms\nstage all: 2 terms\n\nresult:\n  [1] - 2 p q\n  [2] + A B")
  })
}

test "a rule that restates a contraction doesn't get in another's way" with scenarios {
  with_tool(() => {
    expect run_command("", input: """
      indices i, j in 1..3
      commuting u(i), v(i), w(i), delta(i, j) kronecker
      rule contract: delta(i, j) v(j) -> delta(i, j) v(i)
      rule r: v(i) -> w(i)
      rule again: delta(i, j) w(j) -> delta(i, j) w(i)
      rule q: w(i) -> 2 u(i)
      expand delta(i, j) v(j)
      stage once: contract, r
      stage over: repeat again, q
      """)
      == printed("""
        input: 1 term
        stage once: 1 term
        stage over: 1 term

        result:
          [1] + 2 u(i) delta(i, j)
        """)
    expect run_command("", input: """
      indices i, j, k in 1..3
      commuting delta(i, j) kronecker
      rule chain: delta(i, j) delta(j, k) -> delta(i, j) delta(i, k)
      expand delta(i, j) delta(j, k)
      stage s: repeat chain
      """)
      == printed("input: 1 term\nstage s: 1 term\n\nresult:\n  [1] + delta(i, j) delta(i, k)")
  })
}

test "a stage that doesn't finish is reported after the counts so far" with scenarios {
  with_tool(() => {
    counts = "input: 4 terms\n"
    expect run_command("", input: "{square} rule r: A -> -A  stage s: repeat r") == CommandResult {
      ..refused(1, "stage s goes in circles: its rules turn a term back into itself"),
      stdout: counts,
    }

    expect run_command("--max-rounds 1", input: "{square} rule r: A -> B  stage s: r")
      == CommandResult {
        ..refused(1, "stage s needs more rounds than --max-rounds allows"),
        stdout: counts,
      }

    expect run_command("--max-rounds 2", input: "{square} rule r: A -> -m B  stage s: r")
      == printed("{counts}stage s: 0 terms\n\nresult:\n  0")
  })
}

test "a stage that divides by zero is reported after the counts so far" with scenarios {
  with_tool(() => {
    expect run_command("--history 1", input: """
      commuting m, N, g
      rule weak: g -> 2
      rule massless: m -> 0
      rule empty: N -> 0
      expand g m/N + 1
      stage first: weak
      stage limit: massless, empty
      """)
      == CommandResult {
        ..refused(1, "stage limit divides by zero: rule empty sets N to 0 in the term + 2 m N^-1"),
        stdout: "input: 2 terms\nstage first: 2 terms\n",
      }

    expect run_command("", input: """
      commuting g, m
      rule pole: g -> 1/m
      rule massless: m -> 0
      expand g + m
      stage limit: repeat pole, massless
      """)
      == CommandResult {
        ..refused(1, "stage limit divides by zero: rule massless sets m to 0 in the term + m^-1"),
        stdout: "input: 2 terms\n",
      }
  })
}

test "a stage that doesn't repeat leaves alone a divisor that it brings in" with scenarios {
  with_tool(() => {
    expect run_command("", input: """
      commuting g, m
      rule pole: g -> 1/m
      rule massless: m -> 0
      expand g + m + 3 m/m + 1/m - 1/m
      stage limit: pole, massless
      """)
      == printed("input: 3 terms\nstage limit: 2 terms\n\nresult:\n  [1] + 3\n  [2] + m^-1")
  })
}

test "cutting a series doesn't divide by zero" with scenarios {
  with_tool(() => {
    expect run_command("", input: """
      commuting a, N
      rule cut: a^2 -> 0
      rule planar: N^-1 -> 0
      expand 1/a^2 N + a^3*N + 1/(a^2 N) + 1/N^2
      stage limit: cut, planar
      """)
      == printed("input: 4 terms\nstage limit: 1 term\n\nresult:\n  [1] + a^-2 N")
  })
}

test "a stage that shifts a scalar stops rather than leave its old negative power" with scenarios {
  with_tool(() => {
    expect run_command("", input: """
      commuting m, g
      rule counterterm: m -> m + g
      expand m + 1/m
      stage renormalize: counterterm
      """)
      == CommandResult { ..half_shifted("+ m^-1"), stdout: "input: 2 terms\n" }

    expect run_command("", input: """
      commuting m, g, a
      rule scale: a -> 2 a
      rule counterterm: m^2 -> m^2 + g
      expand a m^2 + 1/(a m^3)
      stage rescale: scale
      stage renormalize: counterterm
      """)
      == CommandResult {
        ..half_shifted("+ 1/2 m^-3 a^-1"),
        stdout: "input: 2 terms\nstage rescale: 2 terms\n",
      }
  })
}

fn half_shifted(term: Str) -> CommandResult {
  refused(
    1,
    "stage renormalize would mix the old m with the new: "
      + "rule counterterm can't replace its negative power in the term {term}",
  )
}

test "a negative power may be replaced by another rule, or stay if its scalar isn't shifted"
    with scenarios {
  with_tool(() => {
    expect run_command("", input: """
      commuting m, g, D, e
      anticommuting c
      rule counterterm: m -> m + g
      rule series: m^-1 -> m^-1 - g m^-2
      rule dimension: D -> 4 - 2 e
      rule nil: c c -> 0
      expand m + 1/m + D + 1/D
      stage renormalize: counterterm, series, dimension, nil
      """)
      == printed("""
        input: 4 terms
        stage renormalize: 7 terms

        result:
          [1] + 4
          [2] - m^-2 g
          [3] + m^-1
          [4] + m
          [5] + g
          [6] + D^-1
          [7] - 2 e
        """)
  })
}

test "a file that can't be read exits with 2" with scenarios {
  with_tool(() => {
    expect run_command("x") == refused(2, "\"x\": no such file or folder")
    write_file("latin", [0xe9])
    expect run_command("latin") == refused(2, "latin isn't UTF-8")
  })
}

test "a reader that goes away ends the tool with 141" with scenarios {
  with_tool(() => {
    process = start_command("square")
    process.close_output()
    expect process.wait_for_exit(1m) == 141
  })
}

// What's printed below the heading of the history.
fn history_of(choice: Str, source: Str) -> Text {
  output = run_command("--history {choice}", input: source).stdout
  (output.cut_text("history of term {choice}:\n").1 else panic("no history was printed")).trim_end()
}

test "a history shows each rule and multiplier that led to a term" with scenarios {
  source = """
    commuting m  anticommuting a, b, c
    rule pair: c a -> 1/2 m
    rule mass: m -> 3
    expand 4 a  # a comment
      b c + b + c
    stage first: pair
    stage second: mass
    """
  with_tool(() => {
    expect history_of(each("1", "b"), source).starts_with("  input\n    (1) + 4 a b c\n")
    expect history_of("1", source).lines() == [
      "  input",
      "    (1) + 4 a b c",
      "          +4 from line 4: 4 a b c",
      "    (2) + b",
      "          +1 from line 5: + b",
      "  stage first",
      "    (3) + 2 m b",
      "          +2 from (1) by rule pair, times 1/2",
      "  stage second",
      "    (4) + 6 b",
      "          +6 from (3) by rule mass, times 3",
      "    (5) + 7 b",
      "          +1 from (2)",
      "          +6 from (4)",
      "  (5) is term 1 of the result.",
    ]
    expect history_of("b*m", source).ends_with("(2) is replaced by rule mass in stage second.")
    expect history_of("a", source) == "  It's neither in the expanded input, nor made by any rule."
  })
}

test "a term that canceled has a history too" with scenarios {
  with_tool(() => {
    expect history_of("b*a", "anticommuting a, b, c  rule r: c -> a  expand a b + b c  stage s: r")
        .lines()
      == [
        "  input",
        "    (1) + a b",
        "          +1 from line 1: a b",
        "    (2) + b c",
        "          +1 from line 1: + b c",
        "  stage s",
        "    (3) - a b",
        "          -1 from (2) by rule r, sign flipped by swaps",
        "    (4) + 0 a b",
        "          +1 from (1)",
        "          -1 from (3)",
        "  (4) cancels.",
      ]

    midway = "ordered A, B, C, X  rule p: A -> C  rule q: B -> C  expand (A - B) X  stage s: p, q"
    expect history_of("C*X", midway).ends_with("(3) cancels.")
  })
}

test "a term that's replaced partway through a stage names that stage" with scenarios {
  with_tool(() => {
    chain = "ordered A, B, C  rule p: A -> B  rule q: B -> C  expand A  stage s: repeat p, q"
    expect history_of("B", "{chain}  stage t: p").ends_with("(2) is replaced by rule q in stage s.")
  })
}

const vectors = "indices i, j, k in 1..3  commuting v(i)  ordered A(i)"

test "a summed index isn't printed with a name that's free in the input" with scenarios {
  with_tool(() => {
    expect run_command("", input: "{vectors} expand A(i) + A(j) sum(i) v(i)")
      == printed("input: 2 terms\n\nresult:\n  [1] + A(i)\n  [2] + sum(k) v(k) A(j)")
  })
}

test "a sum doesn't catch a free index of a term that canceled in the input" with scenarios {
  with_tool(() => {
    term = "sum(j)v(j)A(i)"
    expect history_of(term, "{vectors} expand {term} - {term}").lines()[1]
      == "    (1) + 0 sum(j) v(j) A(i)"
  })
}

test "a term that can't be chosen exits with 2" with scenarios {
  with_tool(() => {
    expect run_command("square --history C") == refused(2, "--history: the symbol C isn't declared")
    expect run_command("square --history A+B")
      == refused(2, "--history: A+B comes to 2 terms, and not one")

    number = each(0, 5)
    expect run_command("square --history {number}") == CommandResult {
      ..refused(2, "--history: the result has no term {number}"),
      stdout: run_command("square").stdout,
    }
  })
}

test "a choice that's too large to work out exits with 2" with scenarios {
  with_tool(() => {
    huge = "9".repeat(20)
    expect run_command("--history {huge}", input: "expand 1")
      == refused(2, "--history: the result has no term {huge}")
    expect run_command("square --history (m^72057594037927936)^128")
      == refused(2, "--history: an exponent doesn't fit in 64 bits")
    expect run_command("square --history {"(".repeat(1001)}")
      == refused(2, "--history: an expression is nested too deeply")
  })
}

test "a stage writes out sums in any number of rounds, and a history goes through it"
    with scenarios {
  source = """
    indices i, j in 1..2  commuting F(i, j) antisymmetric  ordered A(i)
    expand sum(i, j) F(i, j) A(i) A(j)
    stage values: sum(j)
    """
  with_tool(() => {
    expect run_command("--max-rounds 0", input: source) == printed("""
      input: 1 term
      stage values: 2 terms

      result:
        [1] + F(1, 2) A(1) A(2)
        [2] - F(1, 2) A(2) A(1)
      """)
    expect history_of("2", source).lines() == [
      "  input",
      "    (1) + sum(i, j) F(i, j) A(i) A(j)",
      "          +1 from line 2: sum(i, j) F(i, j) A(i) A(j)",
      "  stage values",
      "    (2) + sum(i) F(2, i) A(2) A(i)",
      "          +1 from (1) by writing out a sum",
      "    (3) - F(1, 2) A(2) A(1)",
      "          -1 from (2) by writing out a sum, sign flipped by swaps",
      "  (3) is term 2 of the result.",
    ]
    expect history_of("sum(i,j)F(i,j)A(i)A(j)", source)
      .ends_with("(1) is written out in stage values.")
  })
}

test "a stage that writes out takes one range that ends at a number, and nothing else"
    with scenarios {
  mixed = "a stage that writes out has one `sum`, and no rules or `repeat`"
  (work, problem) = each(
    ("sum(a)", "14: a range that ends at a scalar can't be written out"),
    ("sum(k)", "14: the index k isn't declared"),
    ("sum(i, j)", "15: expected `)`"),
    ("repeat sum(i)", "17: {mixed}"),
    ("sum(i), r", "16: {mixed}"),
    ("r, sum(i)", "13: {mixed}"),
  )
  start = "commuting N  indices i, j in 1..2  indices a in 1..N  rule r: N -> 3  expand N"
  with_tool(() => {
    expect run_command("", input: "{start}\nstage s: {work}") == refused(1, "<stdin>:2:{problem}")
  })
}

const gamma: [u8] = embed "../examples/gamma.ops"
const fierz: [u8] = embed "../examples/fierz.ops"
const determinant: [u8] = embed "../examples/determinant.ops"
const directions: [u8] = embed "../examples/directions.ops"

fn result_lines(source: [u8]) -> List<Text> {
  write_file("example", source)
  run_command("example").stdout
    .lines()
    .filter_map(line => line.cut_text("] ").1.map(term => "{term}"))
}

test "the examples give the textbook results" with scenarios {
  with_tool(() => {
    expect result_lines(gamma) == ["+ 4 m", "- 2 sum(mu) p(mu) gamma(mu)"]
    expect result_lines(fierz) == ["+ 1/4 N^-1", "- 1/4 N"]
    expect result_lines(determinant) == ["+ M(1, 1) M(2, 2)", "- M(1, 2) M(2, 1)"]
    expect result_lines(directions) == ["+ 4 V", "+ 12 V P"]
  })
}

fn on_lattice(direction_count: Int, statements: Str) -> Text {
  "commuting V\nindices mu, nu in 1..{direction_count}\nindices x, y, z, w in 1..V along mu\n{statements}"
}

test "steps commute, cancel and are contracted" with scenarios {
  source = on_lattice(4, """
    commuting phi(x), d(mu, nu) kronecker
    anticommuting psi(x)
    expand phi(x+nu-mu+2-nu+2) + sum(nu) d(nu, 2) phi(x + 2 - mu + nu) + psi(x+mu-mu) psi(x)
    """)
  with_tool(() => {
    expect run_command("", input: source) == printed("""
      input: 1 term

      result:
        [1] + 2 phi(x+2+2-mu)
      """)
  })
}

test "a replacement's direction doesn't collide with one in a step" with scenarios {
  source = on_lattice(4, """
    commuting phi(x), v(mu), S(x)
    rule smear: S(x) -> sum(mu) v(mu) phi(x+mu)
    expand S(y-mu)
    stage s: smear
    """)
  with_tool(() => {
    expect run_command("", input: source) == printed("""
      input: 1 term
      stage s: 1 term

      result:
        [1] + sum(nu) phi(y-mu+nu) v(nu)
      """)
  })
}

test "shifted terms are collected" with scenarios {
  source = on_lattice(4, """
    commuting phi(x), chi(x)
    anticommuting psi(x)
    expand sum(x) phi(x+mu) chi(x) + 2 sum(y) chi(y-mu+1) phi(y+1) + sum(x, nu) phi(x+nu)
      + sum(x) psi(x) psi(x+mu) + sum(x) psi(x) psi(x-mu)
    """)
  with_tool(() => {
    expect run_command("", input: source) == printed("""
      input: 2 terms

      result:
        [1] + 4 sum(x) phi(x)
        [2] + 3 sum(x) phi(x) chi(x-mu)
      """)
  })
}

test "deltas of sites are applied or settled" with scenarios {
  source = on_lattice(4, """
    commuting delta(x, y) kronecker, phi(x)
    expand sum(y) delta(x+mu, y-1) phi(y) + sum(z) delta(z+mu+1, z+1+mu)
      + delta(x+mu+nu, x+1) + delta(x+1, x+2) + delta(x+mu, y) - delta(y-mu, x)
    """)
  with_tool(() => {
    expect run_command("", input: source) == printed("""
      input: 2 terms

      result:
        [1] + V
        [2] + phi(x+1+mu)
      """)
  })
}

test "writing out directions settles a delta" with scenarios {
  source = on_lattice(2, """
    commuting delta(x, y) kronecker, M(mu, nu), F(mu, nu) antisymmetric
    anticommuting psi(mu)
    expand sum(mu, nu) (delta(x+mu, x+nu) M(mu, nu) + F(mu, nu) psi(mu) psi(nu))
    stage directions: sum(mu)
    """)
  with_tool(() => {
    expect run_command("", input: source) == printed("""
      input: 2 terms
      stage directions: 3 terms

      result:
        [1] + M(1, 1)
        [2] + M(2, 2)
        [3] + 2 F(1, 2) psi(1) psi(2)
      """)
  })
}

test "a direction that a pattern sums over isn't left in a free site's steps" with scenarios {
  source = on_lattice(4, """
    commuting F(x), U(x, mu)
    rule r: sum(mu) U(x+mu, mu) -> F(x)
    expand sum(mu) U(y-nu+mu, mu) + 5 sum(mu) U(y, mu)
    stage s: r
    """)
  with_tool(() => {
    expect run_command("", input: source) == printed("""
      input: 2 terms
      stage s: 2 terms

      result:
        [1] + F(y-nu)
        [2] + 5 sum(mu) U(y, mu)
      """)
  })
}

fn sorting_gammas(statements: Str) -> Text {
  on_lattice(4, """
    commuting phi(x), A(x, mu), delta(mu, nu) kronecker
    ordered gamma(mu)
    rule square: gamma(mu) gamma(mu) -> 1
    rule clifford: gamma(nu) gamma(mu) -> 2 delta(mu, nu) - gamma(mu) gamma(nu) if mu < nu
    {statements}
    """)
}

test "gamma matrices are sorted beside shifted fields" with scenarios {
  source = sorting_gammas("""
    rule flat: phi(x) -> 1
    rule both: sum(mu, nu) gamma(mu) gamma(nu) -> 4
    expand sum(x, mu, nu) phi(x) phi(x-mu) phi(x-nu) gamma(mu) gamma(nu)
    stage sort: repeat square, clifford
    stage constant: repeat flat, both
    """)
  with_tool(() => {
    expect run_command("", input: source) == printed("""
      input: 1 term
      stage sort: 1 term
      stage constant: 1 term

      result:
        [1] + 4 V
      """)
  })
}

test "sorting the gamma matrices in a power of a difference keeps its value" with scenarios {
  power = each(
    "expand sum(x) (sum(mu) gamma(mu) (phi(x+mu) - phi(x-mu)))^3",
    "expand sum(x) (sum(mu) gamma(mu) (A(x, mu) - A(x-mu, mu)))^2",
  )
  in_numbers = "stage directions: sum(mu)  stage numbers: repeat square, clifford"
  with_tool(() => {
    sorted = sorting_gammas("{power} stage sort: repeat square, clifford {in_numbers}")
    expect result_lines(sorted) == result_lines(sorting_gammas("{power} {in_numbers}"))
    expect not result_lines(sorted).is_empty()
  })
}

const plaquette: [u8] = embed "../examples/plaquette.ops"

test "tr H^4 closes into plaquettes" with scenarios {
  with_tool(() => {
    write_file("example", plaquette)
    expect run_command("example") == printed("""
      input: 1 term
      stage hops: 6 terms
      stage directions: 168 terms
      stage unitarity: 49 terms
      stage plaquettes: 2 terms

      result:
        [1] + 120 V
        [2] + 48 V P
      """)
  })
}

test "a direction that a pattern only names in steps is refused" with scenarios {
  source =
    on_lattice(4, "commuting phi(x)\nrule r: phi(x+mu) -> phi(x)\nexpand phi(y+1)\nstage s: r\n")
  with_tool(() => {
    expect run_command("", input: source)
      == refused(1, "<stdin>:5:9: this pattern names a direction only in steps")
  })
}

test "a history can be chosen at any shift, and a wrong step there exits with 2" with scenarios {
  source =
    on_lattice(4, "commuting phi(x), chi(x)  expand sum(x, mu) phi(x+mu) chi(x)  stage s: sum(mu)")
  with_tool(() => {
    expect history_of("sum(y)chi(y-1)phi(y+2-1)", source).lines() == [
      "  input",
      "    (1) + sum(x, mu) phi(x) chi(x-mu)",
      "          +1 from line 4: sum(x, mu) phi(x+mu) chi(x)",
      "  stage s",
      "    (2) + sum(x) phi(x) chi(x-2)",
      "          +1 from (1) by writing out a sum",
      "  (2) is term 2 of the result.",
    ]
    expect run_command("--history phi(x+5)", input: source)
      == refused(2, "--history: 5 is outside the range of mu")
  })
}

test "a file with no sites doesn't read a sign after an index as a step" with scenarios {
  with_tool(() => {
    expect run_command("", input: "{vectors}\nexpand v(i + 1)")
      == refused(1, "<stdin>:2:12: v takes 1 index in parentheses")
  })
}

test "a plaquette needs two different directions" with scenarios {
  source = """
    commuting V, P
    indices mu, nu in 1..4
    indices x, y, z in 1..V along mu
    ordered U(x, mu), Ud(x, mu)
    rule plaquette: sum(x) U(x, mu) U(x+mu, nu) Ud(x+nu, mu) Ud(x, nu) -> V P if mu != nu
    rule out: U(x, mu) Ud(x, mu) -> 1
    expand sum(x, mu, nu) U(x, mu) U(x+mu, nu) Ud(x+nu, mu) Ud(x, nu)
    stage directions: sum(mu)
    stage plaquettes: plaquette
    stage unitarity: repeat out
    """
  with_tool(() => {
    expect run_command("", input: source) == printed("""
      input: 1 term
      stage directions: 16 terms
      stage plaquettes: 5 terms
      stage unitarity: 2 terms

      result:
        [1] + 4 V
        [2] + 12 V P
      """)
  })
}

test "a rule for different indices leaves equal ones alone" with scenarios {
  source = """
    indices mu, nu, rho in 1..4
    ordered gamma(mu), sigma(mu, nu) antisymmetric
    rule pair: gamma(mu) gamma(nu) -> sigma(mu, nu) if nu != mu
    expand gamma(1) gamma(2) + 3 gamma(2) gamma(1) + 5 gamma(3) gamma(3) + 7 gamma(rho) gamma(rho)
    stage s: pair
    """
  with_tool(() => {
    expect run_command("", input: source) == printed("""
      input: 4 terms
      stage s: 3 terms

      result:
        [1] - 2 sigma(1, 2)
        [2] + 5 gamma(3) gamma(3)
        [3] + 7 gamma(rho) gamma(rho)
      """)
  })
}

test "either side of `!=` may be a number" with scenarios {
  source = """
    indices mu, nu, rho in 1..4
    commuting p(mu), q(mu)
    ordered gamma(mu)
    rule rest: p(mu) -> 0 if mu != 4
    rule along_one: q(mu) -> 0 if 1 != mu
    expand sum(mu) (p(mu) - q(mu)) gamma(mu)
    stage directions: sum(mu)
    stage frame: rest, along_one
    """
  with_tool(() => {
    expect run_command("", input: source) == printed("""
      input: 2 terms
      stage directions: 8 terms
      stage frame: 2 terms

      result:
        [1] + p(4) gamma(4)
        [2] - q(1) gamma(1)
      """)
  })
}

test "`!=` can stand in a list of conditions" with scenarios {
  source = """
    indices mu, nu, rho in 1..4
    commuting m, u(mu), v(mu), w(mu)
    rule r: u(mu) v(nu) w(rho) -> m if mu != nu, nu < rho
    expand u(1) v(1) v(2) w(3) + 2 u(2) v(2) w(3) + 3 u(1) v(3) w(2) + 5 u(4) v(1) w(4)
    stage s: r
    """
  with_tool(() => {
    expect run_command("", input: source) == printed("""
      input: 4 terms
      stage s: 4 terms

      result:
        [1] + 5 m
        [2] + m v(1)
        [3] + 3 u(1) v(3) w(2)
        [4] + 2 u(2) v(2) w(3)
      """)
  })
}

test "where `!=` doesn't hold, another match is taken, with its sign and history" with scenarios {
  source = """
    indices mu, nu, rho in 1..4
    commuting m
    anticommuting psi(mu), chi(mu)
    rule r: psi(mu) chi(nu) -> m if mu != nu
    expand chi(2) psi(1) chi(1)
    stage s: r
    """
  with_tool(() => {
    expect run_command("", input: source) == printed("""
      input: 1 term
      stage s: 1 term

      result:
        [1] - m chi(1)
      """)
    expect history_of("1", source).lines() == [
      "  input",
      "    (1) + psi(1) chi(1) chi(2)",
      "          +1 from line 5: chi(2) psi(1) chi(1)",
      "  stage s",
      "    (2) - m chi(1)",
      "          -1 from (1) by rule r, sign flipped by swaps",
      "  (2) is term 1 of the result.",
    ]
  })
}

test "`!=` is refused between different kinds, or with a number that's out of range"
    with scenarios {
  with_tool(() => {
    expect run_command("", input: """
      indices mu, nu, rho in 1..4
      indices i in 1..3
      commuting M(mu, i)
      rule r: M(mu, i) -> 0 if mu != i
      expand M(1, 2)
      stage s: r
      """)
      == refused(1, "<stdin>:4:32: expected an index of the same kind as mu")
    expect run_command("", input: """
      indices mu, nu, rho in 1..4
      commuting p(mu)
      rule r: p(mu) -> 0 if mu != 5
      expand p(1)
      stage s: r
      """)
      == refused(1, "<stdin>:3:29: 5 is outside the range of mu")
  })
}

test "`!=` counts the steps that two sites matched" with scenarios {
  source = """
    commuting V, P
    indices mu, nu in 1..4
    indices x, y, z in 1..V along mu
    commuting G(x, y)
    rule local: G(x, y) -> 0 if x != y
    expand G(z, z+1) + G(z+1, z+1) + sum(x) (G(x+1+2, x+2+1) + 2 G(x+1, x+2) + 3 G(x-4, x+4))
    stage s: local
    """
  with_tool(() => {
    expect run_command("", input: source) == printed("""
      input: 5 terms
      stage s: 2 terms

      result:
        [1] + G(z+1, z+1)
        [2] + sum(x) G(x, x)
      """)
  })
}

test "six fermion bilinears are found among eight, whatever the order of declaration"
    with scenarios {
  source = """
    indices i, j in 1..12
    commuting X, {each("M(i, j), K(i, j)", "K(i, j), M(i, j)")}
    anticommuting pb(i), p(i)
    rule r: sum(i1, j1, i2, j2, i3, j3, i4, j4, i5, j5, i6, j6)
      pb(i1) K(i1, j1) p(j1) pb(i2) K(i2, j2) p(j2) pb(i3) K(i3, j3) p(j3)
      pb(i4) K(i4, j4) p(j4) pb(i5) K(i5, j5) p(j5) pb(i6) K(i6, j6) p(j6) -> X
    expand (sum(i, j) pb(i) M(i, j) p(j))^2 (sum(i, j) pb(i) K(i, j) p(j))^6
    stage s: r
    """
  with_tool(() => {
    expect run_command("", input: source) == printed("""
      input: 1 term
      stage s: 1 term

      result:
        [1] - X sum(i, j, i1, i2) M(i, j) M(i1, i2) pb(i) pb(i1) p(j) p(i2)
      """)
  })
}
