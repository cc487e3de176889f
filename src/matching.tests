import random
import server/scenarios
import ./factor { IndexName }
import ./main { printed, run_source }
import ./matching/budget { impatient, never_looking }
import ./model
import ./normal
import ./ordering { Signed }
import ./samples { expansion, once, pick, product, product_text, terms_of, text_of }

// Puts the ordered symbol B where the match was.
fn marked(pattern: Text, term: Text) -> Text {
  gap = Pattern(product(pattern), []).cut_from(expansion(term)[0].monomial) else return "no match"
  text_of(terms_of(Signed { sign: gap.sign, monomial: gap.filled_with(product("B")) }))
}

test marked {
  "A(i) A(i)", "A(1) A(2) A(2) A(2)"             => "+ A(1) B A(2)"
  "A(1) A(2)", "A(2) A(1)"                       => "no match"
  "A(1) A(2)", "A(1) A(3) A(2)"                  => "no match"
  "A(1) A(2)", "A(1) theta A(2)"                 => "no match"
  "A(1) psi(i) A(2)", "A(1) psi(1) theta A(2)"   => "no match"
  "v(i) A(i)", "v(1) v(2) A(3) A(2)"             => "+ v(1) A(3) B"
  "psi(i) chi(i)", "psi(1) psi(2) chi(1)"        => "- B psi(2)"
  "chi(i) psi(i)", "psi(1) psi(2) chi(1)"        => "+ B psi(2)"
  "psi(i) chi(i)", "psi(1) A(1) chi(1)"          => "no match"
  "psi(1) A(i)", "psi(1) psi(2) A(1) theta"      => "- psi(2) B theta"
  "F(i, j) v(i)", "F(1, 2) v(2)"                 => "- B"
  "S(i, j) v(i)", "S(1, 2) v(2)"                 => "+ B"
  "M(i, j) v(i)", "M(1, 2) v(2)"                 => "no match"
  "sum(i) A(i) A(i)", "sum(i, j) A(j) A(i) A(i)" => "+ sum(i) A(i) B"
  "sum(i) A(i) A(i)", "sum(i) v(i) A(i) A(i)"    => "no match"
  "sum(i) A(i) A(i)", "A(i) A(i)"                => "no match"
  "sum(i) M(i, j)", "sum(i) M(i, i)"             => "no match"
  "m^2 N^-1", "m^3 N^-3"                         => "+ N^-2 m B"
  "N", "N^-1"                                    => "no match"
}

test "putting the pattern back in its gap gives the term's value" (seed: u32) {
  var rng = random.new(seed)
  for names in ["psi chi", "psi A", "psi chi B v", "F eps G", "S M v"] {
    term = normal.of(once(model.random_product(edit rng, names, 7)))?.term.monomial else continue
    for _ in 0..5 {
      pattern = model.random_pattern(edit rng, names)
      gap = Pattern(pattern, []).cut_from(term) else continue
      restored = Signed { sign: gap.sign, monomial: gap.filled_with(pattern) }
      expect model.are_equal([once(term)], terms_of(restored))
    }
  }
}

test "a pattern is found wherever it's been multiplied in" (seed: u32) {
  var rng = random.new(seed)
  for names in ["psi chi theta eta", "psi chi A B v", "F eps G", "S M v U"] {
    pattern = model.random_pattern(edit rng, names)
    host = model.random_product(edit rng, names, 5)
    planted = host.with_inserted(rng.below(host.factors.size + 1), pattern, Map())
    term = normal.of(once(planted))?.term.monomial else continue
    expect Pattern(pattern, []).cut_from(term) is not none
  }
}

// The host, with the pattern multiplied in for some choice of its free sites and directions.
fn planted(edit rng: random.Rng, pattern: Monomial, host: Monomial) -> Monomial {
  examples = product("L(w, mu) L(z, 1) L(z+nu-2, 2)").factors + host.factors
  var bindings: Bindings = Map()
  for name in pattern.free_names() {
    var choices = List<Site>()
    for factor in examples {
      for slot, range in samples.declared.symbols[factor.symbol.id].slots {
        if range == samples.declared.range_of(name) { choices.push(factor.site(slot)) }
      }
    }

    bindings[name] = pick(edit rng, choices)
  }

  host.with_inserted(rng.below(host.factors.size + 1), pattern, bindings)
}

test "a pattern with sites is found wherever it's been put in, and putting it back changes nothing" (
  seed: u32,
) {
  var rng = random.new(seed)
  for names in ["f L", "L", "q qbar n", "P Q R", "W f", "W q"] {
    pattern = model.random_pattern(edit rng, names)
    given = planted(edit rng, pattern, model.random_product(edit rng, names, 3))
    term = normal.of(once(given))?.term.monomial else continue
    gap = Pattern(pattern, []).cut_from(term) else panic("the pattern isn't found")
    restored = terms_of(Signed { sign: gap.sign, monomial: gap.filled_with(pattern) })
    expect normal.of(restored[0])?.term == once(term)
  }
}

test "any match of a pattern with sites has the term's value" (seed: u32) {
  var rng = random.new(seed)
  for names in ["f", "L", "q n", "Q", "W", "at", "at L"] {
    term = normal.of(once(model.random_product(edit rng, names, 4)))?.term.monomial else continue
    for _ in 0..10 {
      pattern = model.random_pattern(edit rng, names)
      gap = Pattern(pattern, []).cut_from(term) else continue
      restored = Signed { sign: gap.sign, monomial: gap.filled_with(pattern) }
      expect model.are_equal([once(term)], terms_of(restored))
    }
  }
}

// The product of copies of the template, with their numbers in place of its #.
fn copies(template: Text, count: Int, first: Int = 1) -> Monomial {
  var all = Monomial {}
  for number in first..first + count { all = all.times(product(template.replace("#", "{number}"))) }
  all
}

// Trying 13! orders would pass the time limit.
test "lookalike factors and indices aren't tried in every order" {
  (alike, odd_one) = each(
    ("M(i, j#)", "M(k, l)"),
    ("F(j#, i)", "F(k, l)"),
    ("eta(a, b#)", "eta(b, c)"),
    ("psi(j#)", "B psi(k)"),
    ("L(w+1, mu#)", "L(w, mu)"),
  )
  pattern = product_text(copies(alike, 14))
  expect marked(pattern, "{product_text(copies(alike, 13))} {odd_one}") == "no match"
  expect marked(pattern, "{pattern} {odd_one}") != "no match"
}

// A group of a pattern, one that it's found in, and one that it nearly is. `#` numbers the copies.
const repeatable: List<(Text, Text, Text)> = [
  ("sum(i, j) psi(i) M(i, j) chi(j)", "", "sum(i, j) psi(i) M(j, i) chi(j)"),
  ("psi(i#) M(i#, j#) chi(j#)", "", "psi(i#) M(j#, i#) chi(j#)"),
  ("sum(i) v(i)", "", "sum(i) v(i) v(i)"),
  ("sum(i, j, k) M(i, j) M(j, k) M(k, i)", "", "sum(i, j, k, l) M(i, j) M(j, k) M(k, l) M(l, i)"),
  ("sum(i, j) S(i, j) v(i) v(j)", "", "sum(i, j) S(i, i) v(j) v(j)"),
  ("sum(i, j) F(i, j) psi(i) chi(j)", "", "sum(i) F(i, i#) psi(i) chi(i#)"),
  ("sum(i) psi(i) chi(i) U(i, a)", "", "sum(i) psi(i) chi(i) U(i, b)"),
  ("sum(w, mu) qbar(w) L(w, mu) q(w+mu)", "", "sum(w, mu) qbar(w) L(w, mu) q(w-mu)"),
  ("f(w#) h(w#+1)", "", "f(w#) h(w#+2)"),
  ("sum(mu) L(w#+mu, mu)", "", "sum(mu) L(w#, mu)"),
  ("v(i#) v(i#)", "v(i#)^3", "v(i#)"),
]

// Trying 12! orders, or every choice of twelve groups among more, would pass the time limit.
test "a repeated group is found quickly if there are enough, and missed quickly if not" (
  seed: u32,
) {
  var rng = random.new(seed)
  (group, host, near_miss) = pick(edit rng, repeatable)
  var pattern = copies(group, 12)
  if rng.chance(0.3) { pattern.factors.sort_by(factor => factor.symbol.id) }

  count = pick(edit rng, [11, 12, 18])
  var term = copies(near_miss, 1 + rng.below(4))
    .times(copies(if host.is_empty() { group } else { host }, count, first: 10))

  // The pattern's last factor may be the one that's missing.
  has_last = rng.chance(0.7)
  pattern = pattern.times(product("H(x, x)"))
  term = term.times(product(if has_last { "H(0, 0)" } else { "H(0, 1)" }))

  found = Pattern(pattern, []).cut_from(expansion(text_of([once(term)]))[0].monomial)
  expect (found is not none) == (count >= 12 and has_last)
}

// Where the pattern's factors are first found, what its indices stand for, and with what sign.
fn first_match(
  pattern: Pattern,
  term: Monomial,
  budget: Budget,
) -> (List<Size>, List<(Index, Index)>, Sign)? {
  var search = Search.start(pattern, term, budget)
  sign = try search.match_factors()
  (search.positions, search.bound, sign)
}

// A copy of the group. The indices with even ids are shared, and the others are its own.
fn renamed_copy(group: Monomial, number: Size) -> Monomial {
  Monomial {
    ..group,
    factors: group.factors.map(factor => factor.renamed(index => own_index(index, number))),
  }
}

fn own_index(index: Index, number: Size) -> Index {
  if index is :free(name) and name.id % 2 == 1 {
    :free(IndexName { ..name, suffix: number })
  } else {
    index
  }
}

test "looking ahead and keeping twins in order never change the match that's found" (seed: u32) {
  var rng = random.new(seed)
  for names in ["psi chi M", "S F v", "psi A v", "eps v", "f L", "q qbar Q", "at L", "W q n"] {
    group = model.random_pattern(edit rng, names)
    variables = group.free_names().map(name => Index.free(name))
    compared = (rng.choice(variables), rng.choice(variables))
    relation: Relation? = pick(edit rng, [none, none, some(Relation.differs), some(:sorts_before)])

    var wanted = Monomial {}, conditions = List<Condition>(), given = Monomial {}
    for number in 0..if group.factors.size > 2 { 2 } else { 3 } {
      wanted = wanted.times(renamed_copy(group, number))
      given = given.times(renamed_copy(group, rng.below(4)))
      if rng.chance(0.5) {
        given = given.times(model.random_product(edit rng, names, 2))
      }

      if (compared, relation) is ((some(left), some(right)), some(kind)) {
        conditions.push(Condition {
          left: own_index(left, number),
          relation: kind,
          right: own_index(right, number),
        })
      }
    }

    // A stray factor may use one of the sums, or take the place of another.
    if rng.chance(0.5) {
      extra = pick(edit rng, given.factors)
      given.factors[rng.below(given.factors.size)] = extra
    }

    term = normal.of(once(given))?.term.monomial else continue
    pattern = Pattern(wanted, conditions)
    plain = Pattern { ..pattern, twins: List.filled(wanted.factors.size, none) }
    expect first_match(pattern, term, impatient) == first_match(plain, term, never_looking)
  }
}

test "a chain of conditions isn't tried in every order" {
  lookalikes = copies(each("v(j#)", "psi(j#)"), 14)
  var indices = lookalikes.factors.map(factor => factor.indices[0])
  if each(false, true) { indices.reverse() }

  chain = List.filled_by(13, at => Condition {
    left: indices[at],
    relation: :sorts_before,
    right: indices[at + 1],
  })

  expect Pattern(lookalikes, chain).cut_from(lookalikes) is not none
}

test "a chain of `!=` isn't tried in every order" {
  (wanted, template, different) =
    each(("v(j#)", "v(j#)", "v(1) v(2)"), ("f(w#)", "f(w+mu#)", "f(w)"))
  lookalikes = copies(wanted, 14)
  indices = lookalikes.factors.map(factor => factor.indices[0])
  chain = List.filled_by(13, at => Condition {
    left: indices[at],
    relation: :differs,
    right: indices[at + 1],
  })

  term = expansion("{different} {product_text(copies(template, 14))}")[0].monomial
  expect Pattern(lookalikes, chain).cut_from(term) is none
}

test "a pattern is found if, and only if, some choice of its indices fits" (seed: u32) {
  var rng = random.new(seed)
  for names in ["S", "F v", "eps psi", "M", "psi chi", "eta"] {
    term = normal.of(once(model.random_product(edit rng, names, 5)))?.term.monomial else continue
    var wanted = model.random_pattern(edit rng, names)
    if rng.chance(0.6) { wanted = with_random_names(edit rng, wanted) }

    var conditions = List<Condition>()
    variables = wanted.free_names().map(name => Index.free(name))
    if (rng.choice(variables), rng.choice(variables)) is (some(left), some(right)) {
      if rng.chance(0.5) {
        conditions.push(Condition { left, relation: :sorts_before, right })
      }
    }

    pattern = Pattern(wanted, conditions)
    expect (pattern.cut_from(term) is not none) == fits_somehow(pattern, term, Map())
  }
}

test "a pattern with `!=` is found if, and only if, some choice of its indices fits" (seed: u32) {
  var rng = random.new(seed)
  for names in ["S", "F v", "eps psi", "M", "psi chi", "v"] {
    drawn = with_random_names(edit rng, model.random_product(edit rng, names, 6))
    numbered = drawn.factors.map(factor => factor.renamed(index => {
      if rng.chance(0.8) { :number(1 + rng.below(3)) } else { index }
    }))

    term = normal.of(once(Monomial { factors: numbered }))?.term.monomial else continue
    wanted = with_random_names(edit rng, model.random_product(edit rng, names, 2))
    variables = wanted.free_names().map(name => Index.free(name))

    var conditions = List<Condition>()
    for _ in 0..=rng.below(2) {
      var left = pick(edit rng, variables), right = pick(edit rng, variables)
      relation: Relation = if rng.chance(0.8) { :differs } else { :sorts_before }
      if relation is :differs and rng.chance(0.4) { right = :number(1 + rng.below(3)) }
      if rng.chance(0.5) { swap(edit left, edit right) }
      conditions.push(Condition { left, relation, right })
    }

    pattern = Pattern(wanted, conditions)
    expect (pattern.cut_from(term) is not none) == fits_somehow(pattern, term, Map())
  }
}

// Replaces every index with a free one, of which many are only used once.
fn with_random_names(edit rng: random.Rng, pattern: Monomial) -> Monomial {
  var factors = pattern.factors
  for edit factor in factors {
    factor.indices = samples.declared.symbols[factor.symbol.id].slots.map(range => {
      Index.free(IndexName { id: range.id, suffix: rng.below(7) })
    })
  }

  Monomial { factors }
}

fn indices_of(factors: [Factor]) -> Set<Index> {
  Set.of(factors.flat_map(factor => factor.indices))
}

// A slow model of the search, for terms with no ordered factor. It gives each of the pattern's
// indices each of the term's in turn, and then crosses off the factors.
fn fits_somehow(pattern: Pattern, term: Monomial, chosen: Map<Index, Index>) -> Bool {
  var left_over = term.factors
  for factor in pattern.product.factors {
    if factor.indices.first_where(index => index is not :number(_) and not chosen.has(index))
        is some(variable) {
      return indices_of(term.factors).any(index => {
        var more = copy chosen
        more[variable] = index
        fits_somehow(pattern, term, more)
      })
    }

    key = ordering.factor_key(factor.renamed(index => chosen.get(index) else index))
    at = left_over.find_where(other => ordering.factor_key(other) == key) else return false
    _ = left_over.remove(at)
  }

  are_sums_whole = chosen.all((variable, index) => {
    variable is not :summed(_)
      or (index is :summed(_)
        and not indices_of(left_over).has(index)
        and chosen.count((_, other) => other == index) == 1)
  })

  are_sums_whole and pattern.conditions.all(condition => {
    left = chosen.get(condition.left) else condition.left
    right = chosen.get(condition.right) else condition.right
    match condition.relation {
      :sorts_before => left.key() < right.key()
      :differs => not possible_values(left).any(value => possible_values(right).has(value))
    }
  })
}

fn possible_values(index: Index) -> List<Int> {
  if index is :number(value) { [value] } else { [1, 2, 3] }
}

test "six fermion bilinears are found among eight, whatever the order of declaration"
    with scenarios {
  source = """
    indices i, j in 1..12
    commuting X, {each("M(i, j), K(i, j)", "K(i, j), M(i, j)")}
    anticommuting pb(i), p(i)
    rule r: sum(i1, j1, i2, j2, i3, j3, i4, j4, i5, j5, i6, j6)
      pb(i1) K(i1, j1) p(j1) pb(i2) K(i2, j2) p(j2) pb(i3) K(i3, j3) p(j3)
      pb(i4) K(i4, j4) p(j4) pb(i5) K(i5, j5) p(j5) pb(i6) K(i6, j6) p(j6) -> X
    expand (sum(i, j) pb(i) M(i, j) p(j))^2 (sum(i, j) pb(i) K(i, j) p(j))^6
    stage s: r
    """
  expect run_source(source) == printed("""
    input: 1 term
    stage s: 1 term

    result:
      [1] - X sum(i, j, i1, i2) M(i, j) M(i1, i2) pb(i) pb(i1) p(j) p(i2)
    """)
}
