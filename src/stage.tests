import random
import scan
import ./model
import ./program
import ./samples { expansion, once, pick, product_text, text_of }
import ./written { Written }

fn result_of(statements: Text) -> List<Term> {
  var history = History(false)
  recorded_result(statements, edit history)
}

fn recorded_result(statements: Text, edit history: History) -> List<Term> {
  given = program.parse("{samples.prelude}\n{statements}")
  var terms = given.expanded_input(edit history)
  for next in given.stages { terms = next.apply(terms, 200, edit history) }
  terms.terms()
}

fn applied(rule_text: Text, input: Text) -> Text {
  text_of(result_of("rule r: {rule_text}  expand {input}  stage s: r"))
}

test applied {
  "m -> 1 + m", "m^2"                                 => "+ 1 + 2 m + m^2"
  "N -> 3", "(N^2 - 1) / (2 N)"                       => "+ 4/3"
  "B -> 1 + m B", "B A(1) B"                          => "+ A(1) + m A(1) B + m B A(1) + m^2 B A(1) B"
  "psi(i) chi(j) -> M(i, j)", "psi(1) psi(2) chi(3)"  => "- M(1, 3) psi(2)"
  "m -> psi(1) chi(1)", "B m - B psi(1) chi(1)"       => "+ psi(1) chi(1) B - B psi(1) chi(1)"
  "psi(i) -> chi(i)", "psi(2) chi(1)"                 => "- chi(1) chi(2)"
  "A(i) A(i) -> 1", "sum(i) A(i) A(i)"                => "+ 3"
  "H(x, x) -> 1", "sum(x, y) H(x, x) H(y, y)"         => "+ 9"
  "sum(i) A(i) A(i) -> m", "sum(i, j) A(i) A(i) v(j)" => "+ m sum(i) v(i)"
  "A(i) -> sum(j) M(i, j) A(j)", "A(j)"               => "+ sum(i) M(j, i) A(i)"
  "A(i) -> sum(j) M(i, j) A(j)", "sum(j) A(j) A(j)"   => "+ sum(i, j, k) M(i, j) M(i, k) A(j) A(k)"
}

test "a pattern with a delta finds the term in which that delta has been contracted" {
  square = "sum(i, j) delta(i, j) v(i) v(j)"
  expect applied("{square} -> m^2", "B {square}") == "+ m^2 B"
  expect applied("same(x, y) H(x, y) -> m same(x, y)", "same(x, y) H(x, y)") == "+ m same(x, y)"
}

test "a rule that only restates a delta's contraction changes nothing" {
  restated = each("sum(j) delta(i, j) v(j) -> v(i)", "sum(i) delta(i, i) -> 3", "delta(1, 2) -> 0")
  rules = "rule r: {restated}  rule s: v(i) -> M(i, i)"
  expect result_of("{rules} expand v(1) stage s: {each("", "repeat")} r, s") == expansion("M(1, 1)")
}

test "a rule that turns its pattern into itself is still applied, if it contracts nothing" {
  left = each("v(1)", "delta(i, j)", "delta(i, j) v(k)")
  expect result_of("rule r: {left} -> {left}  expand {left}  stage s: repeat r") fails :loops("s")
  expect result_of("rule r: v(1) -> v(1)  rule s: v(i) -> m  expand v(1) v(2)  stage s: r, s")
    == expansion("m v(1)")
}

test "a pattern that contracts to 0 still drops a term whose delta isn't settled" {
  expect applied("at(w, z) Q(w, z) -> 0", "at(u+mu, u+nu) Q(u+mu, u+nu)") == "0"
}

// The right side is the left side's expansion, and another rule waits for each of their factors.
test "a stage does the same with a rule that restates a contraction as without it" (seed: u32) {
  var rng = random.new(seed)
  others = """
    rule v: v(i) -> S(i, i)  rule psi: psi(i) -> chi(i)  rule A: A(i) -> gamma(i)
    rule f: f(w) -> h(w)  rule L: L(w, mu) -> h(w) n(mu)  rule delta: delta(i, j) -> S(i, j)
    """
  for names in ["delta", "delta v", "delta psi A", "at f", "at L", "d L"] {
    pattern = model.random_pattern(edit rng, names)
    has_contraction = pattern.factors.any(factor => {
      factor.symbol.symmetry is :kronecker
        and factor.indices.any(index => pattern.uses_of(index) > 1)
    })

    left = product_text(pattern)
    if not has_contraction or expansion(left).is_empty() { continue }

    input = "{left} {text_of([once(model.random_product(edit rng, names, 4))])}"
    for repeat in ["", "repeat"] {
      rest = "{others} expand {input} stage s: {repeat}"
      found =
        result_of("rule r: {left} -> {text_of(expansion(left))} {rest} r, v, psi, A, f, L, delta")
      expect found == result_of("{rest} v, psi, A, f, L, delta")
    }
  }
}

test "a stage that doesn't repeat makes its replacements at the same time" {
  exchange = "rule p: psi(i) -> chi(i)  rule c: chi(i) -> psi(i)  expand psi(1) chi(1)"
  expect result_of("{exchange} stage both: p, c") == expansion("chi(1) psi(1)")
  expect result_of("{exchange} stage first: p  stage second: c") == []
}

test "a rule for N leaves the range 1..N alone, so it belongs in a last stage" {
  rules = "rule size: N -> 3  rule trace: U(1, a) -> 1  expand sum(a) U(1, a)"
  expect result_of("{rules} stage both: size, trace") == expansion("N")
  expect result_of("{rules} stage first: size  stage last: trace") == expansion("N")
  expect result_of("{rules} stage first: trace  stage last: size") == expansion("3")
}

test "the rule that a stage lists first wins" {
  rules = "rule pair: B B -> m  rule single: B -> N  expand B^3"
  expect result_of("{rules} stage s: pair, single") == expansion("m N")
  expect result_of("{rules} stage s: single, pair") == expansion("N^3")
}

test "a stage that repeats goes on until no rule matches" {
  commutator = "rule r: A(i) B -> B A(i) + 1  expand A(1) B^3"
  expect result_of("{commutator} stage s: r") == expansion("B A(1) B^2 + B^2")
  expect result_of("{commutator} stage s: repeat r") == expansion("B^3 A(1) + 3 B^2")
}

test "rules that never finish are stopped" {
  cycle = "rule p: A(1) -> A(2)  rule q: A(2) -> 2 A(3) + m  rule r: A(3) -> A(1)"
  expect result_of("{cycle} expand A(1) stage s: repeat p, q, r") fails StageError.loops("s")
  expect result_of(
    "rule r: m -> m^2  expand m  stage s: repeat r"
  ) fails StageError.too_many_rounds("s")
}

// Each rule, with the scalar that it zeroes. None brings in a negative power.
const limits: List<(Text, Text)> = [
  ("m -> 0", "m"),
  ("N -> 0", "N"),
  ("m -> N - N", "m"),
  ("N^2 N^-1 -> theta theta", "N"),
  ("delta(1, 1) m -> 0", "m"),
  ("m^2 -> 0", ""),
  ("N^-1 -> 0", ""),
  ("m^-1 -> 0", ""),
  ("m N -> 0", ""),
  ("m B -> 0", ""),
  ("B -> 0", ""),
  ("N -> 1 + m", ""),
  ("m -> 2", ""),
]

test "a stage fails just if it zeroes a scalar that a term is divided by" (seed: u32) {
  var rng = random.new(seed), rules = "", names = List<Text>(), zeroed = List<Text>()
  for at in 0..=rng.below(4) {
    (rule_text, scalar) = pick(edit rng, limits)
    rules += " rule r{at}: {rule_text}"
    names.push("r{at}")
    zeroed.push(scalar)
  }

  var input = "0", has_pole = false
  for count in 0..=rng.below(3) {
    (of_m, of_n) = (rng.between(-2, 3), rng.between(-2, 3))
    term = "m^{of_m} N^{of_n} B^{count}"
    input += " + {term}"
    if rng.chance(0.2) {
      input += " - {term}"
    } else if (of_m < 0 and zeroed.has("m")) or (of_n < 0 and zeroed.has("N")) {
      has_pole = true
    }
  }

  for repeat in ["", "repeat"] {
    expect is_stopped("{rules} expand {input} stage s: {repeat} {names.join(", ")}") == has_pole
  }
}

test "a stage that repeats checks the collected terms after every round" {
  rules = "rule p: A(1) -> A(2)  rule q: A(2) -> A(3)  rule pole: A(3) -> B/m  rule zero: m -> 0"
  order = each("p, q, pole, drop, zero", "zero, drop, pole, q, p")
  start = "A({each(1..=3)})"
  stage = "stage s: repeat {order}"
  expect is_stopped("{rules} rule drop: v(1) -> 0 expand {start} {stage}")
  expect is_stopped("{rules} rule drop: B -> 0 expand {start} {stage}")
  expect not is_stopped("{rules} rule drop: B -> 0 expand {start} stage s: {order}")

  // These two divisions cancel as the round's terms are collected.
  expect not is_stopped("{rules} rule drop: gamma(1) -> B/m expand A(3) - gamma(1) {stage}")
}

fn is_stopped(statements: Text) -> Bool {
  _ = result_of(statements) catch :divides_by_zero(_, _, _, _) { return true }
  false
}

// Each rule, with `#` for the m that it brings in. One that shifts m has the power that it's for.
const mass_rules: List<(Text, Int?)> = [
  ("m -> # + N", 1),
  ("m -> # v(1)", 1),
  ("m -> 1 + N/#", 1),
  ("m^2 -> #^2 + N", 2),
  ("delta(1, 1) m^4 m^-1 -> 1 - #", 3),
  ("m -> 1 + N + # - #", none),
  ("m^2 -> 2 #^2", none),
  ("m^-1 -> 1/# - N/#^2", none),
  ("m^-2 -> N", none),
  ("m N -> # + N", none),
  ("m B -> B + # B", none),
  ("m^-1 B -> 1", none),
  ("N -> 1/#", none),
  ("N -> #", none),
  ("B -> 0", none),
  ("B -> -1", none),
]

// With V for the new m, the result shows which of the old one's powers are left.
test "a stage that shifts m stops just if it would leave an old negative power" (seed: u32) {
  var rng = random.new(seed)
  for _ in 0..10 {
    var rules = "", names = List<Text>(), shifted = List<Int>(), input = "0"
    for at in 0..=rng.below(4) {
      (rule_text, exponent) = pick(edit rng, mass_rules)
      rules += " rule r{at}: {rule_text}"
      names.push("r{at}")
      if exponent is some(found) { shifted.push(found) }
    }

    for _ in 0..=rng.below(3) {
      input += " + m^{rng.between(-3, 3)} N^{rng.below(2)} {pick(edit rng, ["", "B", "(1 + B)"])}"
    }

    statements = "{rules} expand {input} stage s: {names.join(", ")}"
    apart = result_of(statements.replace("#", "V"))
    is_mixed = apart.flat_map(term => term.monomial.powers).any(power => {
      samples.declared.symbols[power.symbol.id].name == "m"
        and shifted.any(exponent => power.exponent <= -exponent)
    })

    found = some(result_of(statements.replace("#", "m"))) catch :leaves_old_divisor(_, _, _, _) {
      none
    }

    expect found == if is_mixed { none } else { some(expansion(text_of(apart).replace("V", "m"))) }
  }
}

test "old negative powers may cancel each other, but not a new one" {
  rules = "rule shift: m -> m + 1  rule r: A(1) -> A(2)  rule pole: N -> 1/m"
  stage = "stage s: shift, r, pole"
  expect result_of("{rules} expand A(1)/m - A(2)/m + N {stage}") == expansion("1/m")
  expect result_of("{rules} expand 1/m - N {stage}") fails :leaves_old_divisor("s", "shift", _, _)
}

test "a stage that repeats leaves a negative power that it can't replace" {
  expect result_of("rule r: m -> m + 1  expand 1/m  stage s: repeat r") == expansion("1/m")
}

// These hold in the model.
const identities = """
  rule square: gamma(i) gamma(i) -> 1
  rule sandwich: sum(i) gamma(i) gamma(j) gamma(i) -> -gamma(j)
  rule clifford: gamma(j) gamma(i) -> 2 delta(i, j) - gamma(i) gamma(j) if i < j
  rule epsilons: sum(i) eps(i, j, k) eps(i, j1, k1)
    -> delta(j, j1) delta(k, k1) - delta(j, k1) delta(k, j1)
  rule determinant: eps(i, j, k) eps(i1, j1, k1)
    -> delta(i, i1) (delta(j, j1) delta(k, k1) - delta(j, k1) delta(k, j1))
    - delta(i, j1) (delta(j, i1) delta(k, k1) - delta(j, k1) delta(k, i1))
    + delta(i, k1) (delta(j, i1) delta(k, j1) - delta(j, j1) delta(k, i1))
  rule dual: F(i, j) -> 1/2 sum(k, i1, j1) eps(k, i, j) eps(k, i1, j1) F(i1, j1)
  rule flip: chi(i) psi(j) -> -psi(j) chi(i)
  """

test "true identities keep an expression's value" (seed: u32) {
  var rng = random.new(seed)
  for names in ["gamma", "gamma S F v", "eps gamma", "psi chi gamma delta"] {
    given = [once(model.random_product(edit rng, names, 6))]
    stages = "stage s: flip  stage t: repeat sandwich, square, clifford, epsilons"
    expect model.are_equal(given, result_of("{identities} expand {text_of(given)} {stages}"))
  }
}

const sorting_sigmas = """
  rule square: sigma(mu) sigma(mu) -> 1
  rule clifford: sigma(nu) sigma(mu) -> 2 d(mu, nu) - sigma(mu) sigma(nu) if mu < nu
  """

// Fields that a shuffle of the directions turns into each other, around a sigma for each direction.
// Only the sigmas' order tells such directions apart.
fn sigmas_among_fields(edit rng: random.Rng, fields: [Str]) -> Text {
  count = 2 + rng.below(4)
  var next = List<Int>.filled_by(count, id => id), factors = List<Text>()
  rng.shuffle(edit next)
  for _ in 0..=rng.below(2) {
    field = pick(edit rng, fields)
    first = List<Int>.filled_by(3, _ => rng.below(count))
    var ids = first
    loop {
      factors.push(
        field.replace("#", "mu{ids[0]}").replace("%", "mu{ids[1]}").replace("&", "mu{ids[2]}")
      )
      ids = ids.map(id => next[id])
      if ids == first { break }
    }
  }

  names = List.filled_by(count, id => "mu{id}")
  var sigmas = names.map(name => "sigma({name})")
  if rng.chance(0.3) {
    sigmas.push(pick(edit rng, ["sigma(mu0)", "sigma(nu)", "sigma(1)"]))
  }

  rng.shuffle(edit sigmas)
  factors.insert(rng.below(factors.size + 1), sigmas.join(" "))
  "sum(w, {names.join(", ")}) {factors.join(" ")}"
}

test "gamma matrices beside any shifted fields end up in order, and keep their value" (seed: u32) {
  var rng = random.new(seed)
  for fields in [
    ["f(w-#)", "f(w+#)", "h(w) f(w+#-%)", "f(w-#-#)"],
    ["L(w-#, #)", "L(w+#, %)", "L(z+#-%, &)", "h(w) R(#, %)"],
    ["P(w, w-#)", "Q(w+#, w-%)", "Q(z+#, w+%-&)", "at(w+#, w+%)"],
    ["q(w-#)", "qbar(w+#+%)", "W(w-#, %)", "f(w-#)"],
  ] {
    given = sigmas_among_fields(edit rng, fields)
    found = result_of("{sorting_sigmas} expand {given} stage s: repeat square, clifford")
    expect model.value(found, 0) == model.value(expansion(given), 0)
    expect result_of("{sorting_sigmas} expand {text_of(found)} stage s: square, clifford") == found
  }
}

// Nothing tells the pair of directions from the three, until one is singled out.
test "gamma matrices are sorted, and collected, beside loops of lookalike directions" (seed: u32) {
  var rng = random.new(seed), sigmas = List.filled_by(5, id => "sigma(mu{id})")
  rng.shuffle(edit sigmas)
  fields = "f(w+mu0-mu1) f(w+mu1-mu0) f(w+mu2-mu3) f(w+mu3-mu4) f(w+mu4-mu2)"
  given = samples.product("sum(w, mu0, mu1, mu2, mu3, mu4) {fields} {sigmas.join(" ")}")
  text = text_of([once(given)])
  expect expansion(text) == expansion(text_of(samples.terms_of(model.disguised(edit rng, given))))

  found = result_of("{sorting_sigmas} expand {text} stage s: repeat square, clifford")
  expect model.value(found, 0) == model.value([once(given)], 0)
}

test "rules that really go in circles are still reported beside shifted fields" {
  back = "rule back: sigma(mu) sigma(nu) -> 2 d(mu, nu) - sigma(nu) sigma(mu) if mu < nu"
  term = "sum(w, mu, nu) f(w) f(w-mu) {each("f", "h")}(w-nu) sigma(mu) sigma(nu)"
  expect result_of(
    "{sorting_sigmas} {back} expand {term} stage s: repeat square, clifford, back"
  ) fails :loops("s")
}

test "an identity that brings in new sums keeps an expression's value" {
  input = each("F(k, i1)", "sum(k) F(k, 1) F(k, j)", "sum(i1, j1) F(i1, j1) psi(i1) psi(j1)")
  expect model.are_equal(expansion(input), result_of("{identities} expand {input} stage s: dual"))
  expect result_of(
    "{identities} expand {input} stage s: dual  stage t: repeat epsilons, determinant"
  ) == expansion(input)
}

// Applies a rule to its own left side. Returns none if the rule is refused for a good reason.
fn applied_to_itself(pattern: Monomial, right: Text) -> List<Term>? {
  left = product_text(pattern)
  some(result_of("rule r: {left} -> {right}  expand {left}  stage s: r")) catch scan.ParseError(e) {
    equates_zero_with_more = expansion(left).is_empty() and not expansion(right).is_empty()
    if e.message.starts_with("this pattern is 0") {
      expect equates_zero_with_more and model.are_equal([once(pattern)], [])
    } else if pattern.has_steps() or equates_zero_with_more {
      expect e.message.ends_with("come to a number") or e.message.ends_with("only in steps")
      expect pattern.factors.any(factor => factor.symbol.symmetry is :kronecker)
    } else {
      expect e.message.ends_with("come to a number") and has_detached_delta(pattern)
    }

    none
  }
}

// Whether a delta shares no named index with a factor of another kind.
fn has_detached_delta(product: Monomial) -> Bool {
  others = product.factors.filter(factor => factor.symbol.symmetry is not :kronecker)
  product.factors.filter(factor => factor.symbol.symmetry is :kronecker).any(delta => {
    delta.indices.all(index => {
      index is :number(_) or not others.any(other => other.indices.has(index))
    })
  })
}

test "a rule replaces its own left side, unless its deltas get it refused" (seed: u32) {
  var rng = random.new(seed)
  without_sites = [samples.all_names, "delta M v", "delta eps psi A", samples.offset_range_names]
  with_sites = [samples.site_names, "at f", "at L", "at d W", "Q q"]
  for names in without_sites[..] + with_sites {
    pattern = model.random_pattern(edit rng, names)
    right = "m {product_text(pattern)}"
    if applied_to_itself(pattern, right) is some(found) { expect found == expansion(right) }
  }
}

// Each right side is as odd or even as its pattern, and is never 0.
test "a rule that's accepted turns its left side into its right side" (seed: u32) {
  var rng = random.new(seed)
  for names in ["psi theta", "F S v", "eps psi", "delta psi F", "eta G", "q Q n", "at q", "d Q L"] {
    pattern = model.random_pattern(edit rng, names)
    is_odd = pattern.factors.count(factor => factor.anticommutes()) % 2 == 1
    right = if is_odd { "chi(1)" } else { "m" }
    found = applied_to_itself(pattern, right) else continue

    // `psi(j) psi(i) -> m` gives either sign, by which of its free indices stands for which.
    may_trade = Set.of(pattern.free_names()).size > 1
    expect found == expansion(right) or (may_trade and found == expansion("-{right}"))
  }
}

// The definitions use the same names for their indices as the input does, and use each other.
test "random replacements give the value of the input with their definitions put in" (seed: u32) {
  var rng = random.new(seed), definitions: written.Definitions = Map(), rules = ""
  for (name, parts) in [("A", "A v psi delta"), ("v", "v M F delta"), ("psi", "v M delta")] {
    var body = written.random_expression(edit rng, parts, 2)
    if name == "psi" {
      body = :times(body, written.random_symbol(edit rng, "psi chi"))
    }

    definitions[name] = :sum([written.j], body)
    rules += " rule {name}: {name}(i) -> {definitions[name].text()}"
  }

  given = written.random_expression(edit rng, "A v psi chi", 4)
  found = result_of("{rules} expand {given.text()} stage s: A, v, psi")
  expect written.has_value(given, found, definitions)
}

test "a random replacement of a field gives the value of the input with it put in" (seed: u32) {
  var rng = random.new(seed)
  hop = Written.times(
    written.random_symbol(edit rng, "L P at"),
    written.random_symbol(edit rng, "f h"),
  )
  definition = written.summed("z mu nu", hop)
  given =
    Written.times(written.random_symbol(edit rng, "f"), written.random_symbol(edit rng, "L at q"))
  found = result_of(
    "rule r: f(w) -> {definition.text()} expand {given.text()} stage s: r stage t: sum(mu)"
  )
  expect written.has_value(given, found, Map.of_pairs([("f", definition)]))
}

test "no terms are kept for a history unless one is asked for" {
  var history = History(false)
  _ = recorded_result("rule r: B -> m  expand B^2  stage s: r", edit history)
  expect history.entries.is_empty()
}

test "the history accounts for every coefficient" (seed: u32) {
  var rng = random.new(seed), history = History(true), given = List<Term>()
  for _ in 0..3 {
    given.push(once(model.random_product(edit rng, "psi chi gamma", 5)))
  }

  stages = "stage s: {each("flip", "sum(i)")}  stage t: repeat square, clifford"
  statements = "{identities} expand {text_of(given)} {stages}"
  found = recorded_result(statements, edit history)
  expect found == result_of(statements)

  // The last entries add up to the result.
  last = history.entries.filter(entry => entry.pool == Pool { stage: 2 }).map(entry => entry.term())
  expect Set.of(last.filter(term => not term.coefficient.is_zero())) == Set.of(found)

  // Every other entry equals what it passed on.
  var passed_on = List.filled(history.entries.size, List<Term>())
  for entry in history.entries {
    for contribution in entry.contributions {
      :derived(parent, _, _) = contribution.origin else continue
      passed_on[parent].push(Term { ..entry.term(), coefficient: contribution.amount })
    }
  }

  for id, entry in history.entries {
    if entry.pool != Pool { stage: 2 } { expect model.are_equal([entry.term()], passed_on[id]) }
  }
}

fn written_out(index: Text, input: Text) -> Text {
  text_of(result_of("expand {input}  stage s: sum({index})"))
}

test written_out {
  "i", "sum(j) v(j) A(i)"                 => "+ v(1) A(i) + v(2) A(i) + v(3) A(i)"
  "k2", "sum(i, a) U(i, a) + m"           => "+ m + sum(a) U(1, a) + sum(a) U(2, a) + sum(a) U(3, a)"
  "i", "sum(i) F(2, i)"                   => "- F(1, 2) + F(2, 3)"
  "s", "sum(x, s, t) phi(x, s) phi(0, t)" => "- sum(x) phi(0, 2) phi(x, 2) - sum(x) phi(0, 2) phi(x, 3) - sum(x) phi(0, 3) phi(x, 2) - sum(x) phi(0, 3) phi(x, 3)"
  "x", "sum(x) H(x, x)"                   => "+ H(0, 0) + H(1, 1) + H(2, 2)"
}

test "writing out keeps an expression's value, and leaves no sum of that kind" (seed: u32) {
  var rng = random.new(seed)
  for (index, names) in [
    ("i", samples.all_names),
    ("x", samples.offset_range_names),
    ("mu", samples.site_names),
  ] {
    given = [once(model.random_product(edit rng, names, 5))]
    found = result_of("expand {text_of(given)} stage s: sum({index})")
    expect model.are_equal(given, found)

    range = samples.declared.range_of(samples.declared.find_index(index) else panic("no index"))
    expect found.all(term => not term.monomial.sums.has(range))
  }
}

test "sixteen equal sums aren't written out in 3^16 ways" {
  expect result_of("expand (sum(i) v(i))^16 stage s: sum(i)")
    == expansion("(v(1) + v(2) + v(3))^16")
}

test "a free site matches any site, so long as its uses agree" {
  expect applied("f(w) -> sum(mu) n(mu) h(w+mu)", "f(z-mu)") == "+ sum(nu) h(z-mu+nu) n(nu)"
  expect applied("W(w, mu) W(w+mu, nu) -> f(w+nu)", "W(z-1, 1) W(z, 2)") == "+ f(z-1+2)"
  expect applied("W(w, mu) W(w+mu, nu) -> 0", "W(z, 1) W(z+2, 2)") == "+ W(z, 1) W(z+2, 2)"
  expect applied("f(w) h(w) -> 0", "f(z) h(z+1)") == "+ f(z) h(z+1)"
  expect applied("f(w+1) f(w) -> h(w)", "f(z) f(z+1)") == "+ h(z)"
  expect applied("Q(w+1, w) -> f(w)", "Q(z-1, z)") == "- f(z-1)"
}

test "a site that a pattern sums over matches at any shift" {
  rule_text = "sum(w) f(w+1) L(w+mu, mu) -> n(mu)"
  expect applied(rule_text, "sum(z, nu) f(z-nu) L(z-1, nu)") == "+ sum(mu) n(mu)"
  expect applied(rule_text, "sum(z) f(z) L(z, 2)") == "+ sum(w) f(w) L(w, 2)"
}

test "a direction that a pattern sums over can't be left in steps, unless a shift removes it" {
  rule_text = "sum(mu) L(w+mu, mu) -> h(w)"
  expect applied(rule_text, "sum(mu) L(z-nu+mu, mu)") == "+ h(z-nu)"
  expect applied(rule_text, "sum(z, mu) L(z+mu, mu) q(z)") == "+ sum(w) h(w) q(w)"
  expect applied(rule_text, "sum(z, mu) L(z, mu)") == "+ sum(w) h(w)"
  for term in [
    "sum(mu) L(z, mu)",
    "sum(mu) L(z+mu, mu) q(z+mu)",
    "sum(w, mu) L(w, mu) q(w)",
    "sum(mu) at(z, z-1+mu) L(z+mu, mu)",
  ] {
    expect applied(rule_text, term) == "+ {term}"
  }
}

test "a pattern's delta of sites matches at any shift" {
  expect applied("at(w, z) f(z) -> P(w, z)", "at(w+1, z) f(z)") == "+ P(w+1, z)"
  expect applied("sum(mu) at(w+mu, z) n(mu) -> Q(w, z)", "sum(mu) at(w+mu, z) n(mu)") == "+ Q(w, z)"
  expect applied(
    "at(w+mu, w+nu) R(mu, nu) -> d(mu, nu) R(mu, nu)",
    "sum(z, mu, nu) at(z+mu, z+nu) R(mu, nu) f(z+1)",
  ) == "+ sum(w, mu) f(w) R(mu, mu)"
}

test "a delta with a summed step is found whichever of its sites the other factors get" {
  rule_text = "sum(mu) at(w+mu, z) L({each("w", "z")}, mu) -> Q(w, z)"
  left = rule_text.cut_text(" ->").0
  expect applied(rule_text, left) == "+ Q(w, z)"
  expect applied(rule_text, left.replace("w", "u-1")) == "- Q(z, u-1)"
}

test "`!=` leaves alone indices that may have the same value" {
  term = each("M(i, j)", "M(1, i)", "M(i, i)", "M(2, 2)", "sum(i, j) M(i, j)", "sum(i) M(i, 2)")
  expect applied("M(i, j) -> 0 if {each("i != j", "j != i")}", term) == "+ {term}"
  expect applied("v(i) -> 0 if i != 3", "v(1) + v(3) + v(j) + sum(k) v(k)")
    == "+ v(3) + v(j) + sum(i) v(i)"
}

test "`!=` tries a symmetric or antisymmetric factor's indices in either order" {
  expect applied("S(i, j) -> v(i) if i != 1", "S(1, 2)") == "+ v(2)"
  expect applied("F(i, j) -> v(i) if 1 != i", "F(1, 2)") == "- v(2)"
}

test "identities that are only true for different indices keep an expression's value" (seed: u32) {
  var rng = random.new(seed)
  rules = """
    rule swap: gamma(j) gamma(i) -> -gamma(i) gamma(j) if i != j, i < j
    rule last: v(i) -> v(i) - delta(i, 3) m if i != 3
    rule apart: M(i, j) -> M(i, j) + delta(i, j) if j != i
    """
  stages = "stage s: last, apart  stage t: repeat swap"
  for names in ["gamma", "gamma v M", "v M delta psi"] {
    given = [once(model.random_product(edit rng, names, 5))]
    for first in ["", "stage values: sum(i)"] {
      expect model.are_equal(given, result_of("{rules} expand {text_of(given)} {first} {stages}"))
    }
  }
}

fn is_off_site(sites: Text) -> Bool {
  applied("P(w, z) -> 0 if w != z", "sum(u, rho) P({sites})") == "0"
}

test is_off_site {
  "z, z+1"         => true
  "u-mu, u"        => true
  "z+rho, z-mu"    => true
  "u+mu+1, u+mu+2" => true
  "z+mu-mu, z"     => false
  "z+1+2, z+2+1"   => false
  "z+mu, z+nu"     => false
  "u+rho, u+1"     => false
  "w, z"           => false
  "w, z+1"         => false
  "u, z+1"         => false
}

test "`!=` compares what two sites stand for, without the pattern's own steps" {
  expect applied("f(w+1) h(z) -> 0 if w != z", "f(u+1) h(u)") == "+ f(u+1) h(u)"
  expect applied("f(w+1) h(z) -> Q(w, z) if w != z", "f(u) h(u)") == "- Q(u, u-1)"
  expect applied("f(w) h(z) -> m if w != z", "f(u) h(u) h(u+1)") == "+ m h(u)"
}

test "steps that a shift takes out of a match don't make two sites different" {
  rule_text = "sum(mu) at(w+mu, z) L(u, mu) -> Q(z, u) f(w) if w != u"
  expect applied(rule_text, "sum(mu) at(w+mu, z) L(w, mu)") == "+ sum(mu) at(w, z-mu) L(w, mu)"
  expect applied(rule_text, "sum(mu) at(w+mu, z) L(w+1, mu)") == "- f(w) Q(w+1, z)"
}

// A delta of the two sides is 0 wherever they're different, so each rule is true there, and only
// there.
test "identities that are only true for different sites keep an expression's value" (seed: u32) {
  var rng = random.new(seed)
  for (names, left) in [
    ("P", "P(w, z)"),
    ("f h", "f(w+1) h(z)"),
    ("q L", "q(w) L(z-mu, mu)"),
    ("at f", "at(w, u) f(z)"),
    ("at L", "sum(mu) at(w+mu, u) L(z, mu)"),
  ] {
    given = [once(model.random_product(edit rng, names, 4))]
    rule_text = "rule r: {left} -> (1 + m at(w, z)) {left} if w != z"
    expect model.are_equal(given, result_of("{rule_text} expand {text_of(given)} stage s: r"))
  }
}

test "two sites are different just where a delta between them is 0" (seed: u32) {
  var rng = random.new(seed)
  for _ in 0..10 {
    term = text_of([once(model.random_product(edit rng, "P", 1))])
    expect (applied("P(w, z) -> 0 if w != z", term) == "0")
      == expansion(term.replace("P", "at")).is_empty()
  }
}

test "two different sites are found among others, if there are any" (seed: u32) {
  var rng = random.new(seed), sites = List<Text>()
  for _ in 0..=rng.below(4) {
    sites.push(pick(edit rng, ["z", "z+1", "z+mu", "z+2", "u", "u+nu", "u+mu-nu", "w"]))
  }

  term = "sum(u, nu) {sites.map(place => "f({place})").join(" ")}"
  has_pair = sites.any(one => sites.any(other => expansion("at({one}, {other})").is_empty()))
  expect (applied("f(w) f(z) -> 0 if w != z", term) == "0") == has_pair
}
