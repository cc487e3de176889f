import random
import server/scenarios { CommandResult }
import ./main { history_of, printed, refused, run_source, run_tool, square }
import ./model
import ./runs { applied, identities, result_of }
import ./samples { expansion, once, text_of }
import ./written { Written }

test applied {
  "m -> 1 + m", "m^2"                                 => "+ 1 + 2 m + m^2"
  "N -> 3", "(N^2 - 1) / (2 N)"                       => "+ 4/3"
  "B -> 1 + m B", "B A(1) B"                          => "+ A(1) + m A(1) B + m B A(1) + m^2 B A(1) B"
  "psi(i) chi(j) -> M(i, j)", "psi(1) psi(2) chi(3)"  => "- M(1, 3) psi(2)"
  "m -> psi(1) chi(1)", "B m - B psi(1) chi(1)"       => "+ psi(1) chi(1) B - B psi(1) chi(1)"
  "psi(i) -> chi(i)", "psi(2) chi(1)"                 => "- chi(1) chi(2)"
  "A(i) A(i) -> 1", "sum(i) A(i) A(i)"                => "+ 3"
  "H(x, x) -> 1", "sum(x, y) H(x, x) H(y, y)"         => "+ 9"
  "sum(i) A(i) A(i) -> m", "sum(i, j) A(i) A(i) v(j)" => "+ m sum(i) v(i)"
  "A(i) -> sum(j) M(i, j) A(j)", "A(j)"               => "+ sum(i) M(j, i) A(i)"
  "A(i) -> sum(j) M(i, j) A(j)", "sum(j) A(j) A(j)"   => "+ sum(i, j, k) M(i, j) M(i, k) A(j) A(k)"
}

test "a stage that doesn't repeat makes its replacements at the same time" {
  exchange = "rule p: psi(i) -> chi(i)  rule c: chi(i) -> psi(i)  expand psi(1) chi(1)"
  expect result_of("{exchange} stage both: p, c") == expansion("chi(1) psi(1)")
  expect result_of("{exchange} stage first: p  stage second: c") == []
}

test "a rule for N leaves the range 1..N alone, so it belongs in a last stage" {
  rules = "rule size: N -> 3  rule trace: U(1, a) -> 1  expand sum(a) U(1, a)"
  expect result_of("{rules} stage both: size, trace") == expansion("N")
  expect result_of("{rules} stage first: size  stage last: trace") == expansion("N")
  expect result_of("{rules} stage first: trace  stage last: size") == expansion("3")
}

test "the rule that a stage lists first wins" {
  rules = "rule pair: B B -> m  rule single: B -> N  expand B^3"
  expect result_of("{rules} stage s: pair, single") == expansion("m N")
  expect result_of("{rules} stage s: single, pair") == expansion("N^3")
}

test "a stage that repeats goes on until no rule matches" {
  commutator = "rule r: A(i) B -> B A(i) + 1  expand A(1) B^3"
  expect result_of("{commutator} stage s: r") == expansion("B A(1) B^2 + B^2")
  expect result_of("{commutator} stage s: repeat r") == expansion("B^3 A(1) + 3 B^2")
}

test "rules that never finish are stopped" {
  cycle = "rule p: A(1) -> A(2)  rule q: A(2) -> 2 A(3) + m  rule r: A(3) -> A(1)"
  expect result_of("{cycle} expand A(1) stage s: repeat p, q, r") fails :loops
  expect result_of("rule r: m -> m^2  expand m  stage s: repeat r") fails :too_many_rounds
}

test "true identities keep an expression's value" (seed: u32) {
  var rng = random.new(seed)
  for names in ["gamma", "gamma S F v", "eps gamma", "psi chi gamma delta"] {
    given = [once(model.random_product(edit rng, names, 6))]
    stages = "stage s: flip  stage t: repeat sandwich, square, clifford, epsilons"
    expect model.are_equal(given, result_of("{identities} expand {text_of(given)} {stages}"))
  }
}

test "an identity that brings in new sums keeps an expression's value" {
  input = each("F(k, i1)", "sum(k) F(k, 1) F(k, j)", "sum(i1, j1) F(i1, j1) psi(i1) psi(j1)")
  expect model.are_equal(expansion(input), result_of("{identities} expand {input} stage s: dual"))
  expect result_of(
    "{identities} expand {input} stage s: dual  stage t: repeat epsilons, determinant"
  ) == expansion(input)
}

// The definitions use the same names for their indices as the input does, and use each other.
test "random replacements give the value of the input with their definitions put in" (seed: u32) {
  var rng = random.new(seed), definitions: written.Definitions = Map(), rules = ""
  for (name, parts) in [("A", "A v psi delta"), ("v", "v M F delta"), ("psi", "v M delta")] {
    var body = written.random_expression(edit rng, parts, 2)
    if name == "psi" {
      body = :times(body, written.random_symbol(edit rng, "psi chi"))
    }

    definitions[name] = :sum([written.j], body)
    rules += " rule {name}: {name}(i) -> {definitions[name].text()}"
  }

  given = written.random_expression(edit rng, "A v psi chi", 4)
  found = result_of("{rules} expand {given.text()} stage s: A, v, psi")
  expect written.has_value(given, found, definitions)
}

test "a random replacement of a field gives the value of the input with it put in" (seed: u32) {
  var rng = random.new(seed)
  hop = Written.times(
    written.random_symbol(edit rng, "L P at"),
    written.random_symbol(edit rng, "f h"),
  )
  definition = written.summed("z mu nu", hop)
  given =
    Written.times(written.random_symbol(edit rng, "f"), written.random_symbol(edit rng, "L at q"))
  found = result_of(
    "rule r: f(w) -> {definition.text()} expand {given.text()} stage s: r stage t: sum(mu)"
  )
  expect written.has_value(given, found, Map.of_pairs([("f", definition)]))
}

fn written_out(index: Text, input: Text) -> Text {
  text_of(result_of("expand {input}  stage s: sum({index})"))
}

test written_out {
  "i", "sum(j) v(j) A(i)"                 => "+ v(1) A(i) + v(2) A(i) + v(3) A(i)"
  "k2", "sum(i, a) U(i, a) + m"           => "+ m + sum(a) U(1, a) + sum(a) U(2, a) + sum(a) U(3, a)"
  "i", "sum(i) F(2, i)"                   => "- F(1, 2) + F(2, 3)"
  "s", "sum(x, s, t) phi(x, s) phi(0, t)" => "- sum(x) phi(0, 2) phi(x, 2) - sum(x) phi(0, 2) phi(x, 3) - sum(x) phi(0, 3) phi(x, 2) - sum(x) phi(0, 3) phi(x, 3)"
  "x", "sum(x) H(x, x)"                   => "+ H(0, 0) + H(1, 1) + H(2, 2)"
}

test "writing out keeps an expression's value, and leaves no sum of that kind" (seed: u32) {
  var rng = random.new(seed)
  for (index, names) in [
    ("i", samples.all_names),
    ("x", samples.offset_range_names),
    ("mu", samples.site_names),
  ] {
    given = [once(model.random_product(edit rng, names, 5))]
    found = result_of("expand {text_of(given)} stage s: sum({index})")
    expect model.are_equal(given, found)

    range = samples.declared.range_of(samples.declared.find_index(index) else panic("no index"))
    expect found.all(term => not term.monomial.sums.has(range))
  }
}

test "sixteen equal sums aren't written out in 3^16 ways" {
  expect result_of("expand (sum(i) v(i))^16 stage s: sum(i)")
    == expansion("(v(1) + v(2) + v(3))^16")
}

test "a stage that doesn't finish is reported after the counts so far" with scenarios {
  counts = "input: 4 terms\n"
  expect run_source("{square} rule r: A -> -A  stage s: repeat r") == CommandResult {
    ..refused(1, "stage s goes in circles: its rules turn a term back into itself"),
    stdout: counts,
  }

  expect run_tool("--max-rounds 1", input: "{square} rule r: A -> B  stage s: r") == CommandResult {
    ..refused(1, "stage s needs more rounds than --max-rounds allows"),
    stdout: counts,
  }

  expect run_tool("--max-rounds 2", input: "{square} rule r: A -> -m B  stage s: r")
    == printed("{counts}stage s: 0 terms\n\nresult:\n  0")
}

test "a stage writes out sums in any number of rounds, and a history goes through it"
    with scenarios {
  source = """
    indices i, j in 1..2  commuting F(i, j) antisymmetric  ordered A(i)
    expand sum(i, j) F(i, j) A(i) A(j)
    stage values: sum(j)
    """
  expect run_tool("--max-rounds 0", input: source) == printed("""
    input: 1 term
    stage values: 2 terms

    result:
      [1] + F(1, 2) A(1) A(2)
      [2] - F(1, 2) A(2) A(1)
    """)
  expect history_of("2", source).lines() == [
    "  input",
    "    (1) + sum(i, j) F(i, j) A(i) A(j)",
    "          +1 from line 2: sum(i, j) F(i, j) A(i) A(j)",
    "  stage values",
    "    (2) + sum(i) F(2, i) A(2) A(i)",
    "          +1 from (1) by writing out a sum",
    "    (3) - F(1, 2) A(2) A(1)",
    "          -1 from (2) by writing out a sum, sign flipped by swaps",
    "  (3) is term 2 of the result.",
  ]
  expect history_of("sum(i,j)F(i,j)A(i)A(j)", source)
    .ends_with("(1) is written out in stage values.")
}

test "a stage that writes out takes one range that ends at a number, and nothing else"
    with scenarios {
  mixed = "a stage that writes out has one `sum`, and no rules or `repeat`"
  (work, problem) = each(
    ("sum(a)", "14: a range that ends at a scalar can't be written out"),
    ("sum(k)", "14: the index k isn't declared"),
    ("sum(i, j)", "15: expected `)`"),
    ("repeat sum(i)", "17: {mixed}"),
    ("sum(i), r", "16: {mixed}"),
    ("r, sum(i)", "13: {mixed}"),
  )
  start = "commuting N  indices i, j in 1..2  indices a in 1..N  rule r: N -> 3  expand N"
  expect run_source("{start}\nstage s: {work}") == refused(1, "<stdin>:2:{problem}")
}

test "a last stage puts in a number for the size of a range" with scenarios {
  source = """
    commuting N, gluons
    indices a, b, c, d in 1..N
    indices A, B in 1..gluons
    commuting T(A, a, b), delta(a, b) kronecker
    rule fierz: sum(A) T(A, a, b) T(A, c, d)
      -> 1/2 delta(a, d) delta(b, c) - 1/(2 N) delta(a, b) delta(c, d)
    rule three: N -> 3
    expand sum(A, B, a, b, c, d) T(A, a, b) T(B, b, c) T(A, c, d) T(B, d, a)
    stage color: repeat fierz
    stage su3: three
    """
  expect run_source(source) == printed("""
    input: 1 term
    stage color: 2 terms
    stage su3: 1 term

    result:
      [1] - 2/3
    """)
}

test "a commutator puts operators in normal order" with scenarios {
  source = """
    ordered a, ad
    rule ccr: a ad -> ad a + 1
    expand a^3 ad^3
    stage order: repeat ccr
    """
  expect run_source(source) == printed("""
    input: 1 term
    stage order: 4 terms

    result:
      [1] + 6
      [2] + 18 ad a
      [3] + 9 ad ad a a
      [4] + ad ad ad a a a
    """)
}

test "a stage that makes a term grow forever is stopped by --max-rounds" with scenarios {
  source = """
    commuting m
    rule grow: m -> m^2
    expand m
    stage once: grow
    stage forever: repeat grow
    """
  expect run_tool("--max-rounds 5", input: source) == CommandResult {
    ..refused(1, "stage forever needs more rounds than --max-rounds allows"),
    stdout: "input: 1 term\nstage once: 1 term\n",
  }
}
