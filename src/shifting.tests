import random
import ./factor { Index, IndexName }
import ./model
import ./monomial { Term }
import ./normal
import ./samples { expansion, once, pick, product, text_of }

fn expanded_text(text: Text) -> Text { text_of(expansion(text)) }

test expanded_text {
  "sum(w) f(w+mu) h(w) + sum(z) h(z-mu+1) f(z+1)" => "+ 2 sum(w) f(w) h(w-mu)"
  "sum(w, mu) f(w+mu)"                            => "+ 2 sum(w) f(w)"
  "sum(w) f(w+mu) h(z+mu)"                        => "+ sum(w) f(w) h(z+mu)"
  "f(w+mu) h(w) - f(w) h(w-mu)"                   => "- f(w) h(w-mu) + f(w+mu) h(w)"
  "sum(w) q(w) q(w+mu) + sum(w) q(w) q(w-mu)"     => "0"
  "sum(w, mu, nu) q(w+mu) q(w+nu+nu-nu)"          => "0"
  "sum(w) Q(w, w+1) + sum(w) Q(w, w-1)"           => "0"
  "sum(w, mu, nu) W(w+mu, nu) W(w, mu)"           => "+ sum(w, mu, nu) W(w, mu) W(w-nu, nu)"
}

// Adds a few random steps to every use of each summed site.
fn shifted_at_random(edit rng: random.Rng, monomial: Monomial) -> Monomial {
  mu = samples.declared.find_index("mu") else panic("mu isn't declared")
  var directions: List<Index> = [:number(1), :number(2), :free(mu)]
  for id, range in monomial.sums {
    if range == samples.declared.range_of(mu) { directions.push(:summed(id)) }
  }

  var factors = monomial.factors
  for id, range in monomial.sums {
    if samples.declared.directions_of(range) is none { continue }
    for _ in 0..rng.below(4) {
      step = Step { direction: pick(edit rng, directions), count: rng.between(-2, 2) }
      for edit factor in factors {
        var sites = factor.sites()
        for edit each in sites {
          if each.index == :summed(id) { each.steps.push(step) }
        }

        factor = Factor.of_sites(factor.symbol, sites)
      }
    }
  }

  Monomial { ..monomial, factors }
}

fn normal_term(term: Term) -> Term? { normal.of(term)?.term }

fn expect_recognized_when_shifted(edit rng: random.Rng, given: Monomial) {
  moved = shifted_at_random(edit rng, given)
  expect normal_term(once(moved)) == normal_term(once(given))
  model.expect_recognized(edit rng, moved, normal_term)
}

test "a term is recognized however it's shifted, swapped and named" (seed: u32) {
  var rng = random.new(seed)
  for names in [
    "d f h L n P Q R q qbar W",
    "f",
    "q",
    "q qbar n",
    "P Q",
    "L R",
    "W f",
    "sigma f",
    "sigma q L",
  ] {
    expect_recognized_when_shifted(edit rng, model.random_product(edit rng, names, 6))
  }
}

// If several deltas close a loop, the steps that other factors get depend on which is applied
// first.
test "so is one with deltas of sites, unless they close a loop together" (seed: u32) {
  var rng = random.new(seed)
  for names in ["at", "at f", "at d q", "at L Q"] {
    given = model.random_product(edit rng, names, 5)
    if not has_loop_of_deltas(given) { expect_recognized_when_shifted(edit rng, given) }
  }
}

fn has_loop_of_deltas(monomial: Monomial) -> Bool {
  delta = product("at(w, z)").factors[0].symbol
  var links = monomial.factors.filter(
    factor => factor.symbol == delta and factor.indices[0] != factor.indices[1]
  )
  while links.pop() is some(link) {
    if link.indices[0] == link.indices[1] { return true }
    links = links.map(other => other.with_replaced(link.indices[0], link.indices[1]))
  }

  false
}

test "a summed site is printed without steps where it first appears" (seed: u32) {
  var rng = random.new(seed)
  for names in [samples.site_names, "f", "P Q", "L q W"] {
    found = normal.of(once(model.random_product(edit rng, names, 6))) else continue
    var seen = Set<Index>()
    for each in found.term.monomial.factors.flat_map(factor => factor.sites()) {
      if each.index is :summed(_) and not seen.has(each.index) { expect each.steps.is_empty() }
      seen.add(each.index)
    }
  }
}
