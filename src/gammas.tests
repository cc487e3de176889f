// Sorting gamma matrices beside fields with steps.
import random
import server/scenarios
import ./main { on_lattice, printed, result_lines, run_source }
import ./model
import ./runs { result_of }
import ./samples { expansion, once, pick, text_of }

const sorting_sigmas = """
  rule square: sigma(mu) sigma(mu) -> 1
  rule clifford: sigma(nu) sigma(mu) -> 2 d(mu, nu) - sigma(mu) sigma(nu) if mu < nu
  """

// Fields that a shuffle of the directions turns into each other, around a sigma for each direction.
// Only the sigmas' order tells such directions apart.
fn sigmas_among_fields(edit rng: random.Rng, fields: [Str]) -> Text {
  count = 2 + rng.below(4)
  var next = List<Int>.filled_by(count, id => id), factors = List<Text>()
  rng.shuffle(edit next)
  for _ in 0..=rng.below(2) {
    field = pick(edit rng, fields)
    first = List<Int>.filled_by(3, _ => rng.below(count))
    var ids = first
    loop {
      factors.push(
        field.replace("#", "mu{ids[0]}").replace("%", "mu{ids[1]}").replace("&", "mu{ids[2]}")
      )
      ids = ids.map(id => next[id])
      if ids == first { break }
    }
  }

  names = List.filled_by(count, id => "mu{id}")
  var sigmas = names.map(name => "sigma({name})")
  if rng.chance(0.3) {
    sigmas.push(pick(edit rng, ["sigma(mu0)", "sigma(nu)", "sigma(1)"]))
  }

  rng.shuffle(edit sigmas)
  factors.insert(rng.below(factors.size + 1), sigmas.join(" "))
  "sum(w, {names.join(", ")}) {factors.join(" ")}"
}

test "gamma matrices beside any shifted fields end up in order, and keep their value" (seed: u32) {
  var rng = random.new(seed)
  for fields in [
    ["f(w-#)", "f(w+#)", "h(w) f(w+#-%)", "f(w-#-#)"],
    ["L(w-#, #)", "L(w+#, %)", "L(z+#-%, &)", "h(w) R(#, %)"],
    ["P(w, w-#)", "Q(w+#, w-%)", "Q(z+#, w+%-&)", "at(w+#, w+%)"],
    ["q(w-#)", "qbar(w+#+%)", "W(w-#, %)", "f(w-#)"],
  ] {
    given = sigmas_among_fields(edit rng, fields)
    found = result_of("{sorting_sigmas} expand {given} stage s: repeat square, clifford")
    expect model.value(found, 0) == model.value(expansion(given), 0)
    expect result_of("{sorting_sigmas} expand {text_of(found)} stage s: square, clifford") == found
  }
}

// Nothing tells the pair of directions from the three, until one is singled out.
test "gamma matrices are sorted, and collected, beside loops of lookalike directions" (seed: u32) {
  var rng = random.new(seed), sigmas = List.filled_by(5, id => "sigma(mu{id})")
  rng.shuffle(edit sigmas)
  fields = "f(w+mu0-mu1) f(w+mu1-mu0) f(w+mu2-mu3) f(w+mu3-mu4) f(w+mu4-mu2)"
  given = samples.product("sum(w, mu0, mu1, mu2, mu3, mu4) {fields} {sigmas.join(" ")}")
  text = text_of([once(given)])
  expect expansion(text) == expansion(text_of(samples.terms_of(model.disguised(edit rng, given))))

  found = result_of("{sorting_sigmas} expand {text} stage s: repeat square, clifford")
  expect model.value(found, 0) == model.value([once(given)], 0)
}

test "rules that really go in circles are still reported beside shifted fields" {
  back = "rule back: sigma(mu) sigma(nu) -> 2 d(mu, nu) - sigma(nu) sigma(mu) if mu < nu"
  term = "sum(w, mu, nu) f(w) f(w-mu) {each("f", "h")}(w-nu) sigma(mu) sigma(nu)"
  expect result_of(
    "{sorting_sigmas} {back} expand {term} stage s: repeat square, clifford, back"
  ) fails :loops
}

fn sorting_gammas(statements: Str) -> Text {
  on_lattice(4, """
    commuting phi(x), A(x, mu), delta(mu, nu) kronecker
    ordered gamma(mu)
    rule square: gamma(mu) gamma(mu) -> 1
    rule clifford: gamma(nu) gamma(mu) -> 2 delta(mu, nu) - gamma(mu) gamma(nu) if mu < nu
    {statements}
    """)
}

test "gamma matrices are sorted beside shifted fields" with scenarios {
  source = sorting_gammas("""
    rule flat: phi(x) -> 1
    rule both: sum(mu, nu) gamma(mu) gamma(nu) -> 4
    expand sum(x, mu, nu) phi(x) phi(x-mu) phi(x-nu) gamma(mu) gamma(nu)
    stage sort: repeat square, clifford
    stage constant: repeat flat, both
    """)
  expect run_source(source) == printed("""
    input: 1 term
    stage sort: 1 term
    stage constant: 1 term

    result:
      [1] + 4 V
    """)
}

test "sorting the gamma matrices in a power of a difference keeps its value" with scenarios {
  power = each(
    "expand sum(x) (sum(mu) gamma(mu) (phi(x+mu) - phi(x-mu)))^3",
    "expand sum(x) (sum(mu) gamma(mu) (A(x, mu) - A(x-mu, mu)))^2",
  )
  in_numbers = "stage directions: sum(mu)  stage numbers: repeat square, clifford"
  sorted = sorting_gammas("{power} stage sort: repeat square, clifford {in_numbers}")
  expect result_lines(sorted) == result_lines(sorting_gammas("{power} {in_numbers}"))
  expect not result_lines(sorted).is_empty()
}

test "gamma matrices are sorted in the square of a difference of links" with scenarios {
  source = """
    commuting V
    indices mu, nu in 1..4
    indices x in 1..V along mu
    commuting A(x, mu), delta(mu, nu) kronecker
    ordered gamma(mu)
    rule square: gamma(mu) gamma(mu) -> 1
    rule clifford: gamma(nu) gamma(mu) -> 2 delta(mu, nu) - gamma(mu) gamma(nu) if mu < nu
    expand sum(x) (sum(mu) gamma(mu) (A(x, mu) - A(x-mu, mu)))^2
    stage sort: repeat square, clifford
    """
  expect run_source(source) == printed("""
    input: 4 terms
    stage sort: 3 terms

    result:
      [1] - 2 sum(x, mu) A(x, mu) A(x+mu, mu)
      [2] + sum(x, mu, nu) A(x, mu) A(x, nu) gamma(mu) gamma(nu)
      [3] + sum(x, mu, nu) A(x, mu) A(x+mu-nu, nu) gamma(mu) gamma(nu)
    """)
}
