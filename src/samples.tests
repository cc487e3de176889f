// The symbols and small helpers that the tests share.
import random
import ./declarations { Declarations, DeclaredSymbol }
import ./expression
import ./fraction { Fraction }
import ./monomial { Monomial, Term }
import ./notation { Printer }
import ./ordering { Signed }
import ./tokens

pub const prelude = """
  commuting N, m
  indices i, j, k, l in 1..3
  indices a, b, c in 1..N
  commuting delta(i, j) kronecker, unit(a, b) kronecker, eps(i, j, k) antisymmetric
  commuting S(i, j) symmetric, F(i, j) antisymmetric, M(i, j), v(i), U(i, a)
  anticommuting psi(i), chi(i), theta, eta(a, b) symmetric
  ordered A(i), B, G(i, j) antisymmetric, gamma(i)
  indices x, y in 0..2
  indices s, t in 2..3
  commuting same(x, y) kronecker, H(x, y)
  anticommuting phi(x, s)
  commuting V
  indices mu, nu, rho in 1..2
  indices w, z, u in 1..V along mu
  commuting d(mu, nu) kronecker, at(w, z) kronecker, f(w), h(w), L(w, mu), n(mu)
  commuting P(w, z) symmetric, Q(w, z) antisymmetric, R(mu, nu)
  anticommuting q(w), qbar(w)
  ordered W(w, mu), sigma(mu)
  """

pub const all_names = "delta unit eps S F M v U psi chi theta eta A B G"

// These symbols' indices have ranges that don't start at 1.
pub const offset_range_names = "same H phi"

pub const site_names = "d at f h L n P Q R q qbar W"

pub const declared = read_prelude()

fn read_prelude() -> Declarations {
  var input = tokens.scanner(prelude), found = Declarations()
  while (found.read_declaration(edit input) catch _ { panic("the prelude has a mistake") }) {}
  found
}

pub fn symbols_named(names: Text) -> List<DeclaredSymbol> {
  declared.symbols.filter(entry => names.words().has(entry.name))
}

// The product exactly as it's written.
pub fn product(text: Text) -> Monomial {
  var input = tokens.scanner(text)
  found = notation.read_monomial(edit input, declared)
  input.expect_end()
  found
}

pub fn expansion(text: Text) -> List<Term> {
  var input = tokens.scanner(text)
  found = expression.read(edit input, declared)
  input.expect_end()
  found.expanded().terms()
}

pub fn once(monomial: Monomial) -> Term { Term { coefficient: Fraction(1), monomial } }

pub fn terms_of(signed: Signed?) -> List<Term> {
  found = signed else return []
  [Term { coefficient: Fraction(1).times_sign(found.sign), monomial: found.monomial }]
}

pub fn text_of(terms: [Term]) -> Text {
  free_names = Set.of(terms.flat_map(term => term.monomial.free_names()))
  printer = Printer { declared: declared, free_names }
  if terms.is_empty() { "0" } else { terms.map(term => printer.term_text(term)).join(" ") }
}

// The product with no sign before it, as a rule's left side is written.
pub fn product_text(monomial: Monomial) -> Text { text_of([once(monomial)]).trim_prefix("+ ") }

pub fn pick<T: Copy>(edit rng: random.Rng, choices: [T]) -> T { choices[rng.below(choices.size)] }
