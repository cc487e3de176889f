import ./samples { once, product, text_of }

fn reprinted(text: Str) -> Text {
  text_of([once(product(text))]) catch e { "{e.column}: {e.message}" }
}

test reprinted {
  "chi(1) * psi(j2) m N^-2 B^2" => "+ m N^-2 chi(1) psi(j2) B B"
  "sum(k, c) U(k, c) v(i)"      => "+ sum(j, a) U(j, a) v(i)"
  "sum(a5, a6, a7) eta(a5, a6) eta(a7, a1) U(1, b)" => "+ sum(a, c, a2) eta(a, c) eta(a2, a1) U(1, b)"
  "sum(i, i) v(i)"              => "8: this index is listed twice"
  "M(i)"                        => "4: M takes 2 indices in parentheses"
  "v(i, j)"                     => "4: v takes 1 index in parentheses"
  "v(a)"                        => "3: expected an index of the same kind as i"
  "v(0)"                        => "3: 0 is outside the range of i"
  "v(4)"                        => "3: 4 is outside the range of i"
  "H(0, 2) phi(0, 2)"           => "+ H(0, 2) phi(0, 2)"
  "phi(0, 1)"                   => "8: 1 is outside the range of s"
  "sum(u) L(u, 2) f(w)"         => "+ sum(z) L(z, 2) f(w)"
  "f(1)"                        => "3: a number can't stand as a site"
  "L(w + mu - 2 - mu, 1)"       => "+ L(w+mu-2-mu, 1)"
  "sum(rho) f(w+mu+rho)"        => "+ sum(nu) f(w+mu+nu)"
  "f(w+3)"                      => "5: 3 is outside the range of mu"
  "f(w-i)"                      => "5: expected an index of the same kind as mu"
  "f(w+z)"                      => "5: expected an index of the same kind as mu"
  "f(w+)"                       => "5: expected an index"
  "L(w, mu -1)"                 => "9: only a site can take a step"
  "m B^0"                       => "+ m"
  "B^"                          => "3: expected a whole number"
  "B^-1"                        => "1: only a scalar can have a negative exponent"
}

test "no exponent in a pattern may touch the name after it" {
  power = each("m^2", "m^-2", "N ^ - 10", "B^0", "sum(i) A(i)^2")
  name = each("N", "B", "v(1)", "summand", "λ")
  expect reprinted("{power}{name}") == "{power.size + 1}: expected a space or `*` after the number"
}

test "a coefficient follows the sign, and 1 is only printed when it's alone" {
  expect text_of([Term { coefficient: Fraction(-3), monomial: product("m") }]) == "- 3 m"
  expect text_of([Term { coefficient: Fraction(-1), monomial: Monomial {} }]) == "- 1"
}
