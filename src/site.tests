import server/scenarios
import ./main { on_lattice, printed, refused, run_source, vectors }

test "steps commute, cancel and are contracted" with scenarios {
  source = on_lattice(4, """
    commuting phi(x), d(mu, nu) kronecker
    anticommuting psi(x)
    expand phi(x+nu-mu+2-nu+2) + sum(nu) d(nu, 2) phi(x + 2 - mu + nu) + psi(x+mu-mu) psi(x)
    """)
  expect run_source(source) == printed("""
    input: 1 term

    result:
      [1] + 2 phi(x+2+2-mu)
    """)
}

test "a replacement's direction doesn't collide with one in a step" with scenarios {
  source = on_lattice(4, """
    commuting phi(x), v(mu), S(x)
    rule smear: S(x) -> sum(mu) v(mu) phi(x+mu)
    expand S(y-mu)
    stage s: smear
    """)
  expect run_source(source) == printed("""
    input: 1 term
    stage s: 1 term

    result:
      [1] + sum(nu) phi(y-mu+nu) v(nu)
    """)
}

test "shifted terms are collected" with scenarios {
  source = on_lattice(4, """
    commuting phi(x), chi(x)
    anticommuting psi(x)
    expand sum(x) phi(x+mu) chi(x) + 2 sum(y) chi(y-mu+1) phi(y+1) + sum(x, nu) phi(x+nu)
      + sum(x) psi(x) psi(x+mu) + sum(x) psi(x) psi(x-mu)
    """)
  expect run_source(source) == printed("""
    input: 2 terms

    result:
      [1] + 4 sum(x) phi(x)
      [2] + 3 sum(x) phi(x) chi(x-mu)
    """)
}

test "deltas of sites are applied or settled" with scenarios {
  source = on_lattice(4, """
    commuting delta(x, y) kronecker, phi(x)
    expand sum(y) delta(x+mu, y-1) phi(y) + sum(z) delta(z+mu+1, z+1+mu)
      + delta(x+mu+nu, x+1) + delta(x+1, x+2) + delta(x+mu, y) - delta(y-mu, x)
    """)
  expect run_source(source) == printed("""
    input: 2 terms

    result:
      [1] + V
      [2] + phi(x+1+mu)
    """)
}

test "writing out directions settles a delta" with scenarios {
  source = on_lattice(2, """
    commuting delta(x, y) kronecker, M(mu, nu), F(mu, nu) antisymmetric
    anticommuting psi(mu)
    expand sum(mu, nu) (delta(x+mu, x+nu) M(mu, nu) + F(mu, nu) psi(mu) psi(nu))
    stage directions: sum(mu)
    """)
  expect run_source(source) == printed("""
    input: 2 terms
    stage directions: 3 terms

    result:
      [1] + M(1, 1)
      [2] + M(2, 2)
      [3] + 2 F(1, 2) psi(1) psi(2)
    """)
}

test "a file with no sites doesn't read a sign after an index as a step" with scenarios {
  expect run_source("{vectors}\nexpand v(i + 1)")
    == refused(1, "<stdin>:2:12: v takes 1 index in parentheses")
}
