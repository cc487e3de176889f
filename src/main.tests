// These tests run the real main on a simulated machine. The tests of each topic use the helpers at
// the top to do the same.
import server/scenarios { CommandResult, run_command, start_command, write_file }

pub const square = "commuting m  ordered A, B  expand (A + m B)^2"

pub const vectors = "indices i, j, k in 1..3  commuting v(i)  ordered A(i)"

pub fn on_lattice(direction_count: Int, statements: Str) -> Text {
  "commuting V\nindices mu, nu in 1..{direction_count}\nindices x, y, z, w in 1..V along mu\n{statements}"
}

fn with_tool(scene: fn()) {
  scenarios.run(main, autostart: false, files: [("square", square)], scene)
}

pub fn run_tool(arguments: Str, input: [u8] = []) -> CommandResult {
  var outcome = CommandResult {}
  with_tool(() => { outcome = run_command(arguments, input) })
  outcome
}

pub fn run_source(source: [u8]) -> CommandResult { run_tool("", input: source) }

fn run_file(source: [u8], options: Str = "") -> CommandResult {
  var outcome = CommandResult {}
  with_tool(() => {
    write_file("example", source)
    outcome = run_command("example {options}")
  })

  outcome
}

pub fn printed(text: Str) -> CommandResult { CommandResult { stdout: "{text}\n" } }

pub fn refused(exit_code: u8, message: Str) -> CommandResult {
  CommandResult { exit_code, stderr: "reorder: {message}\n" }
}

// What's printed below the heading of the history.
pub fn history_of(choice: Str, source: Str) -> Text {
  output = run_tool("--history {choice}", input: source).stdout
  (output.cut_text("history of term {choice}:\n").1 else panic("no history was printed")).trim_end()
}

pub fn result_lines(source: [u8]) -> List<Text> {
  run_file(source).stdout.lines().filter_map(line => line.cut_text("] ").1.map(term => "{term}"))
}

test "an expression is expanded, from a file or standard input" with scenarios {
  expect run_tool("square") == printed("""
    input: 4 terms

    result:
      [1] + A A
      [2] + m A B
      [3] + m B A
      [4] + m^2 B B
    """)
  expect run_source("expand 1 - 1") == printed("input: 0 terms\n\nresult:\n  0")
}

test "an unused sum counts both ends of its range" with scenarios {
  (range, size) = each(("0..3", 4), ("0..0", 1), ("5..7", 3))
  expect run_source("indices mu in {range} expand sum(mu) 1")
    == printed("input: 1 term\n\nresult:\n  [1] + {size}")
}

test "a mistake in the input exits with 1, and says where it is" with scenarios {
  expect run_source("commuting m\nexpand m n")
    == refused(1, "<stdin>:2:10: the symbol n isn't declared")
  expect run_source("") == refused(1, "<stdin>:1:1: expected `expand` and an expression")
  expect run_source("expand 1 000")
    == refused(1, "<stdin>:1:10: expected an operator, a declaration, `expand`, `rule` or `stage`")
  expect run_source("stage s: r") == refused(1, "<stdin>:1:10: no rule above is named r")
  expect run_source("ordered A rule r: A -> 1 rule r: A -> 2")
    == refused(1, "<stdin>:1:31: there's already a rule named r")
  expect run_source("expand 1 expand 2")
    == refused(1, "<stdin>:1:10: there can only be one `expand`")
  expect run_source("expand " + "(".repeat(1001))
    == refused(1, "an expression is nested too deeply")
  expect run_source("commuting m expand {"(".repeat(20)}m{")^9".repeat(20)}")
    == refused(1, "an exponent doesn't fit in 64 bits")
}

test "a name that touches an exponent is refused" with scenarios {
  problem = "expected a space or `*` after the number"
  expect run_source("commuting g, N\nexpand 1/g^2N\n") == refused(1, "<stdin>:2:13: {problem}")
  expect run_tool("square --history m^2B*B") == refused(2, "--history: {problem}")
}

test "a file that can't be read exits with 2" with scenarios {
  with_tool(() => {
    expect run_command("x") == refused(2, "\"x\": no such file or folder")
    write_file("latin", [0xe9])
    expect run_command("latin") == refused(2, "latin isn't UTF-8")
  })
}

test "a reader that goes away ends the tool with 141" with scenarios {
  with_tool(() => {
    process = start_command("square")
    process.close_output()
    expect process.wait_for_exit(1m) == 141
  })
}

test "a summed index isn't printed with a name that's free in the input" with scenarios {
  expect run_source("{vectors} expand A(i) + A(j) sum(i) v(i)")
    == printed("input: 2 terms\n\nresult:\n  [1] + A(i)\n  [2] + sum(k) v(k) A(j)")
}

const gamma: [u8] = embed "../examples/gamma.ops"
const fierz: [u8] = embed "../examples/fierz.ops"
const determinant: [u8] = embed "../examples/determinant.ops"
const directions: [u8] = embed "../examples/directions.ops"
const plaquette: [u8] = embed "../examples/plaquette.ops"

test "the examples give the textbook results" with scenarios {
  expect result_lines(gamma) == ["+ 4 m", "- 2 sum(mu) p(mu) gamma(mu)"]
  expect result_lines(fierz) == ["+ 1/4 N^-1", "- 1/4 N"]
  expect result_lines(determinant) == ["+ M(1, 1) M(2, 2)", "- M(1, 2) M(2, 1)"]
  expect result_lines(directions) == ["+ 4 V", "+ 12 V P"]
}

test "tr H^4 closes into plaquettes" with scenarios {
  expect run_file(plaquette) == printed("""
    input: 1 term
    stage hops: 6 terms
    stage directions: 168 terms
    stage unitarity: 49 terms
    stage plaquettes: 2 terms

    result:
      [1] + 120 V
      [2] + 48 V P
    """)
}

test "the first example in README.md runs as shown" with scenarios {
  expect run_file(gamma, "--history 1") == printed("""
    input: 1 term
    stage substitute: 2 terms
    stage contract: 2 terms

    result:
      [1] + 4 m
      [2] - 2 sum(mu) p(mu) gamma(mu)

    history of term 1:
      input
        (1) + sum(mu) gamma(mu) D gamma(mu)
              +1 from line 10: sum(mu) gamma(mu) D gamma(mu)
      stage substitute
        (2) + m sum(mu) gamma(mu) gamma(mu)
              +1 from (1) by rule dirac
      stage contract
        (3) + 4 m
              +4 from (2) by rule square, times 4
      (3) is term 1 of the result.
    """)
}

test "names may be Greek, and coefficients may outgrow 64 bits" with scenarios {
  source = """
    commuting λ
    anticommuting ψ, χ
    expand (2/3)^50 λ χ ψ + ψ χ λ/3^50
    """
  expect run_source(source) == printed("""
    input: 1 term

    result:
      [1] - 375299968947541/239299329230617529590083 λ ψ χ
    """)
}
