import random
import ./factor { Index }
import ./model
import ./monomial { Term }
import ./samples { once, pick, product, terms_of, text_of }

fn canonical_text(text: Text) -> Text { text_of(terms_of(canonical(product(text)))) }

test canonical_text {
  "sum(l, k) v(l) M(k, l)"                       => "+ sum(i, j) M(i, j) v(j)"
  "sum(i, j) psi(j) psi(i) M(i, j)"              => "- sum(i, j) M(i, j) psi(i) psi(j)"
  "sum(i, j) psi(i) psi(j)"                      => "0"
  "sum(i, j) S(i, j) F(i, j)"                    => "0"
  "sum(i, j) S(i, j) psi(i) psi(j)"              => "0"
  "sum(i, j) S(i, j) A(j) A(i)"                  => "+ sum(i, j) S(i, j) A(i) A(j)"
  "sum(i, j, k) F(i, j) F(j, k) F(k, i)"         => "0"
  "sum(i, j, k) eps(k, j, i) v(i) psi(j) chi(k)" => "- sum(i, j, k) eps(i, j, k) v(i) psi(j) chi(k)"
}

test "renaming doesn't change a product's value" (seed: u32) {
  var rng = random.new(seed)
  for _ in 0..5 {
    given = model.random_product(edit rng, samples.all_names, 6)
    expect model.are_equal([once(given)], terms_of(canonical(given)))
  }
}

fn canonical_term(term: Term) -> Term? {
  found = try canonical(term.monomial.with_tidy_steps())
  Term { coefficient: term.coefficient.times_sign(found.sign), monomial: found.monomial }
}

test "a product is recognized however it's written" (seed: u32) {
  var rng = random.new(seed)
  for _ in 0..10 {
    model.expect_recognized(
      edit rng,
      model.random_product(edit rng, samples.all_names, 8),
      canonical_term,
    )
  }
}

test "a product with steps is recognized however it's written" (seed: u32) {
  var rng = random.new(seed)
  for names in [samples.site_names, "f", "q", "P Q", "L R"] {
    given = model.random_product(edit rng, names, 6).with_tidy_steps()
    model.expect_recognized(edit rng, given, canonical_term)
  }
}

// Each layer links every index to one other, so all the indices look alike until one is singled
// out.
fn network(edit rng: random.Rng, size: Size) -> Monomial {
  var factors = List<Factor>()
  for _ in 0..=rng.below(2) {
    link = product(pick(edit rng, ["M(i, j)", "S(i, j)", "F(i, j)"])).factors[0].symbol
    var targets = List<Size>.filled_by(size, id => id)
    rng.shuffle(edit targets)
    for id, target in targets {
      factors.push(Factor { symbol: link, indices: [:summed(id), :summed(target)] })
    }
  }

  if rng.chance(0.3) {
    psi = product("psi(i)").factors[0]
    for id in 0..size { factors.push(psi.renamed(_ => Index.summed(id))) }
  }

  Monomial { sums: List.filled(size, samples.declared.indices[0].range), factors }
}

test "a network of lookalike indices is recognized, and keeps its value" (seed: u32) {
  var rng = random.new(seed)
  for size in 2..=10 {
    model.expect_recognized(edit rng, network(edit rng, size), canonical_term)
  }

  small = network(edit rng, 2 + rng.below(3))
  expect model.are_equal([once(small)], terms_of(canonical(small)))
}

// Sixteen sites on a 4 by 4 torus, each linked to those that are one of these steps away.
fn torus(steps: [(Int, Int)]) -> Monomial {
  link = product("S(i, j)").factors[0].symbol
  var factors = List<Factor>()
  for site in 0..16 {
    for (across, down) in steps {
      neighbor = (site + across) % 4 + (site / 4 + down) % 4 * 4
      ends: List<Index> = [:summed(min(site, neighbor)), :summed(max(site, neighbor))]
      factors.push_unique(Factor { symbol: link, indices: ends })
    }
  }

  Monomial { sums: List.filled(16, samples.declared.indices[0].range), factors }
}

// These are the Shrikhande graph and the 4 by 4 rook's graph. Even once a site is singled out,
// others look alike that no symmetry exchanges.
test "a product of lookalike lattices is recognized however it's written" {
  var rng = random.new(1)
  lattices = torus([(1, 0), (0, 1), (1, 1)]).times(torus([(1, 0), (0, 1), (2, 0), (0, 2)]))
  for _ in 0..10 { model.expect_recognized(edit rng, lattices, canonical_term) }
}

test "a branch is only pruned by symmetries that leave the path to it alone" {
  exploration = Exploration {
    leaves: Map(),
    symmetries: [[0, 2, 1, 3], [3, 1, 2, 0], [1, 0, 2, 3]],
  }

  expect exploration.images_of([1], [0]) == Set<Size>.of([1, 2])
  expect exploration.images_of([1], []).size == 4
}

test "twenty equal sums don't need 20! numberings" {
  var power = Monomial {}
  for _ in 0..20 { power = power.times(product("sum(i) psi(i) chi(i)")) }
  expect canonical(power)?.monomial.sums.size == 20
}

test "twenty sums whose indices only differ by their steps don't need 2^20 numberings" {
  base = product(
    each("sum(mu, nu) P(w+mu, z+nu)", "sum(mu, nu) f(w+mu+mu+nu)", "sum(w, z) P(w, z+1) f(w) f(z)")
  ).with_tidy_steps()
  var power = Monomial {}
  for _ in 0..20 { power = power.times(base) }
  expect canonical(power)?.monomial.sums.size == 40
}
