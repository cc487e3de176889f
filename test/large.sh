#!/bin/sh
# Runs the built program, $PROGRAM, on long products whose answers are known.
set -eu

expect_lines() {
  found=$(grep -c -- "$2" out || true)
  [ "$found" = "$1" ] || { echo "expected $1 lines with '$2', but got $found"; exit 1; }
}

# Wick's theorem for seven fermions gives a determinant: 7! terms, half of them negative.
"$PROGRAM" --history 5040 > out <<'END'
indices i, j in 1..100
commuting delta(i, j) kronecker
ordered a(i), c(i), vacuum
rule anticommutator: a(i) c(j) -> delta(i, j) - c(j) a(i)
rule annihilate: a(i) vacuum -> 0
expand a(i7) a(i6) a(i5) a(i4) a(i3) a(i2) a(i1) c(j1) c(j2) c(j3) c(j4) c(j5) c(j6) c(j7) vacuum
stage wick: repeat annihilate, anticommutator
END
expect_lines 1 '^stage wick: 5040 terms$'
expect_lines 2520 '] - delta'
expect_lines 1 '\[1] + delta(i1, j1) delta(i2, j2) .* delta(i7, j7) vacuum$'
expect_lines 1 'is term 5040 of the result'

# No two words of ordered factors are collected, until a rule lets them commute.
"$PROGRAM" > out <<'END'
ordered A, B
rule commute: B A -> A B
expand (A + B)^12
stage sort: repeat commute
END
expect_lines 1 '^input: 4096 terms$'
expect_lines 1 '^stage sort: 13 terms$'
expect_lines 1 '] + 924 A A A A A A B B B B B B$'

# The middle coefficient is (100 choose 50) / 2^100.
echo 'commuting x  expand (1/2 + x/2)^100' | "$PROGRAM" > out
expect_lines 1 '] + 12611418068195524166851562157/158456325028528675187087900672 x^50$'

# A hopping expansion has one term for each order, here with up to 40 summed indices.
"$PROGRAM" > out <<'END'
indices x, y in 1..4096
commuting kappa, H(x, y)
anticommuting psibar(x), psi(x)
expand (1 + kappa sum(x, y) psibar(x) H(x, y) psi(y))^20
END
expect_lines 1 '^input: 21 terms$'
expect_lines 1 '] - 184756 kappa^10 sum'

# Traces of ten different lengths look alike index by index. Trying every order of them would take
# hours. The second product lists them the other way round, and has to be collected with the first.
trace() {
  sites=x1 links=
  for site in $(seq 2 "$1"); do
    sites="$sites, x$site" links="$links H(x$((site - 1)), x$site)"
  done
  printf '(sum(%s) %s H(x%s, x1)) ' "$sites" "$links" "$1"
}

{
  echo 'indices x in 0..15  commuting H(x, x)  expand'
  for length in $(seq 2 11); do trace "$length"; done
  echo +
  for length in $(seq 11 -1 2); do trace "$length"; done
} | timeout 60 "$PROGRAM" > out
expect_lines 1 '^input: 1 term$'
expect_lines 1 '] + 2 sum'

# Prints the format once for each number from 1 to the count.
for_each_number() { for number in $(seq "$1"); do printf "$2" "$number"; done; }

# A quark has twelve components, so thirteen on one site vanish. Seeing that twelve don't mustn't
# take a try for each of their orders.
timeout 20 "$PROGRAM" > out <<END
indices x, y in 1..4096  indices a in 1..12
anticommuting psi(x, a)
rule pauli: $(for_each_number 13 'psi(x, a%d) ') -> 0
expand $(for_each_number 12 'psi(x, a%d) ') (psi(x, a) + psi(y, a))
stage exclude: pauli
END
expect_lines 1 '^stage exclude: 1 term$'
expect_lines 1 'psi(x, a12) psi(y, a)$'

# Nor must seeing that two epsilons have no index in common.
timeout 20 "$PROGRAM" > out <<END
indices a, b in 1..8
commuting eps($(for_each_number 7 'a%d, ') a) antisymmetric
rule shared: eps($(for_each_number 7 'a%d, ') a) eps($(for_each_number 7 'b%d, ') a) -> 0
expand eps($(for_each_number 7 'a%d, ') a) eps($(for_each_number 7 'b%d, ') b)
stage contract: shared
END
expect_lines 1 '^stage contract: 1 term$'

# Twelve equal sums are in one term of thirteen, and mustn't be tried in every order in the rest.
timeout 10 "$PROGRAM" > out <<END
commuting V, X
indices x in 1..V
commuting phi(x)
rule r: sum($(for_each_number 11 'x%d, ') x12) $(for_each_number 12 'phi(x%d) ') -> X
expand (sum(x) phi(x) + sum(x) phi(x)^2)^12
stage s: r
END
expect_lines 1 '^stage s: 13 terms$'
expect_lines 1 'X'
expect_lines 1 '] + X$'

# tr H^6 in four directions. With every link 1, it counts the 5,120 closed walks of six steps. Of
# those, 2,192 only retrace themselves, as on a tree with eight branches at each site.
timeout 60 "$PROGRAM" > out <<'END'
commuting V
indices mu in 1..4
indices x, y in 1..V along mu
commuting delta(x, y) kronecker
ordered H(x, y), U(x, mu), Ud(x, mu)
rule hop: H(x, y) -> sum(mu) (U(x, mu) delta(x+mu, y) + Ud(x-mu, mu) delta(x-mu, y))
rule out: U(x, mu) Ud(x, mu) -> 1
rule back: Ud(x, mu) U(x, mu) -> 1
expand sum(x1, x2, x3, x4, x5, x6) H(x1, x2) H(x2, x3) H(x3, x4) H(x4, x5) H(x5, x6) H(x6, x1)
stage hops: hop
stage directions: sum(mu)
stage unitarity: repeat out, back
END
expect_lines 1 '^stage hops: 20 terms$'
expect_lines 1 '^stage directions: 5120 terms$'
expect_lines 1 '] + 2192 V$'

# Of the 4^7 paths of seven forward steps, 4 * 3^6 turn at every step.
timeout 60 "$PROGRAM" > out <<END
commuting zigzag
indices mu in 1..4
ordered U(mu)
rule turns: $(for_each_number 7 'U(mu%d) ') -> zigzag
  if mu1 != mu2, mu2 != mu3, mu3 != mu4, mu4 != mu5, mu5 != mu6, mu6 != mu7
expand (sum(mu) U(mu))^7
stage directions: sum(mu)
stage paths: turns
END
expect_lines 1 '^stage directions: 16384 terms$'
expect_lines 1 '] + 2916 zigzag$'
