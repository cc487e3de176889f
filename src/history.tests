import random
import server/scenarios { CommandResult }
import ./main { history_of, on_lattice, printed, refused, run_tool, square, vectors }
import ./model
import ./runs { identities, recorded_result, result_of }
import ./samples { once, text_of }

test "no terms are kept for a history unless one is asked for" {
  var history = History(false)
  _ = recorded_result("rule r: B -> m  expand B^2  stage s: r", edit history)
  expect history.entries.is_empty()
}

test "the history accounts for every coefficient" (seed: u32) {
  var rng = random.new(seed), history = History(true), given = List<Term>()
  for _ in 0..3 {
    given.push(once(model.random_product(edit rng, "psi chi gamma", 5)))
  }

  stages = "stage s: {each("flip", "sum(i)")}  stage t: repeat square, clifford"
  statements = "{identities} expand {text_of(given)} {stages}"
  found = recorded_result(statements, edit history)
  expect found == result_of(statements)

  // The last entries add up to the result.
  last = history.entries.filter(entry => entry.pool == Pool { stage: 2 }).map(entry => entry.term())
  expect Set.of(last.filter(term => not term.coefficient.is_zero())) == Set.of(found)

  // Every other entry equals what it passed on.
  var passed_on = List.filled(history.entries.size, List<Term>())
  for entry in history.entries {
    for contribution in entry.contributions {
      :derived(parent, _, _) = contribution.origin else continue
      passed_on[parent].push(Term { ..entry.term(), coefficient: contribution.amount })
    }
  }

  for id, entry in history.entries {
    if entry.pool != Pool { stage: 2 } { expect model.are_equal([entry.term()], passed_on[id]) }
  }
}

test "a history shows each rule and multiplier that led to a term" with scenarios {
  source = """
    commuting m  anticommuting a, b, c
    rule pair: c a -> 1/2 m
    rule mass: m -> 3
    expand 4 a  # a comment
      b c + b + c
    stage first: pair
    stage second: mass
    """
  expect history_of(each("1", "b"), source).starts_with("  input\n    (1) + 4 a b c\n")
  expect history_of("1", source).lines() == [
    "  input",
    "    (1) + 4 a b c",
    "          +4 from line 4: 4 a b c",
    "    (2) + b",
    "          +1 from line 5: + b",
    "  stage first",
    "    (3) + 2 m b",
    "          +2 from (1) by rule pair, times 1/2",
    "  stage second",
    "    (4) + 6 b",
    "          +6 from (3) by rule mass, times 3",
    "    (5) + 7 b",
    "          +1 from (2)",
    "          +6 from (4)",
    "  (5) is term 1 of the result.",
  ]
  expect history_of("b*m", source).ends_with("(2) is replaced by rule mass in stage second.")
  expect history_of("a", source) == "  It's neither in the expanded input, nor made by any rule."
}

test "a term that canceled has a history too" with scenarios {
  expect history_of("b*a", "anticommuting a, b, c  rule r: c -> a  expand a b + b c  stage s: r")
      .lines()
    == [
      "  input",
      "    (1) + a b",
      "          +1 from line 1: a b",
      "    (2) + b c",
      "          +1 from line 1: + b c",
      "  stage s",
      "    (3) - a b",
      "          -1 from (2) by rule r, sign flipped by swaps",
      "    (4) + 0 a b",
      "          +1 from (1)",
      "          -1 from (3)",
      "  (4) cancels.",
    ]

  midway = "ordered A, B, C, X  rule p: A -> C  rule q: B -> C  expand (A - B) X  stage s: p, q"
  expect history_of("C*X", midway).ends_with("(3) cancels.")
}

test "a term that's replaced partway through a stage names that stage" with scenarios {
  chain = "ordered A, B, C  rule p: A -> B  rule q: B -> C  expand A  stage s: repeat p, q"
  expect history_of("B", "{chain}  stage t: p").ends_with("(2) is replaced by rule q in stage s.")
}

test "a sum doesn't catch a free index of a term that canceled in the input" with scenarios {
  term = "sum(j)v(j)A(i)"
  expect history_of(term, "{vectors} expand {term} - {term}").lines()[1]
    == "    (1) + 0 sum(j) v(j) A(i)"
}

test "a history can be chosen at any shift, and a wrong step there exits with 2" with scenarios {
  source =
    on_lattice(4, "commuting phi(x), chi(x)  expand sum(x, mu) phi(x+mu) chi(x)  stage s: sum(mu)")
  expect history_of("sum(y)chi(y-1)phi(y+2-1)", source).lines() == [
    "  input",
    "    (1) + sum(x, mu) phi(x) chi(x-mu)",
    "          +1 from line 4: sum(x, mu) phi(x+mu) chi(x)",
    "  stage s",
    "    (2) + sum(x) phi(x) chi(x-2)",
    "          +1 from (1) by writing out a sum",
    "  (2) is term 2 of the result.",
  ]
  expect run_tool("--history phi(x+5)", input: source)
    == refused(2, "--history: 5 is outside the range of mu")
}

test "a term that can't be chosen exits with 2" with scenarios {
  expect run_tool("square --history C") == refused(2, "--history: the symbol C isn't declared")
  expect run_tool("square --history A+B")
    == refused(2, "--history: A+B comes to 2 terms, and not one")

  number = each(0, 5)
  expect run_tool("square --history {number}") == CommandResult {
    ..refused(2, "--history: the result has no term {number}"),
    stdout: run_tool("square").stdout,
  }
}

test "a choice that's too large to work out exits with 2" with scenarios {
  huge = "9".repeat(20)
  expect run_tool("--history {huge}", input: "expand 1")
    == refused(2, "--history: the result has no term {huge}")
  expect run_tool("square --history (m^72057594037927936)^128")
    == refused(2, "--history: an exponent doesn't fit in 64 bits")
  expect run_tool("square --history {"(".repeat(1001)}")
    == refused(2, "--history: an expression is nested too deeply")
}

test "a term that's written out may have spaces, and any order" with scenarios {
  source = """
    anticommuting a, b, c
    rule r: c -> a
    expand 3 a b + 3 b c
    stage s: r
    """
  expect run_tool("--history 'b a'", input: source) == printed("""
    input: 2 terms
    stage s: 0 terms

    result:
      0

    history of term b a:
      input
        (1) + 3 a b
              +3 from line 3: 3 a b
        (2) + 3 b c
              +3 from line 3: + 3 b c
      stage s
        (3) - 3 a b
              -3 from (2) by rule r, sign flipped by swaps
        (4) + 0 a b
              +3 from (1)
              -3 from (3)
      (4) cancels.
    """)
}
