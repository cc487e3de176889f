# Notes

## Rules that must always hold
1. My coefficients are exact fractions, however large they grow.
2. Each swap of two sign-changing factors flips the sign once, and no other swap of factors does.
3. Factors that I declared to keep their order move only through one of my rules, and no rule puts
   one into a term except in place of a match that had one.
4. An index that a replacement brings in never collides with one that's already in the term.
5. If my identities are true, the result equals the expression that I wrote. Collecting, shifting
   sites, contracting deltas and writing out sums never change its value on a large periodic
   lattice.
6. Terms that differ only by shifts of summed sites, allowed swaps and the names of summed indices
   are collected into one, with the right sign. Terms that are equal only because a delta with one
   site on both sides holds needn't be collected until it's settled, and nor need those whose deltas
   close a loop and leave one.
7. A term's history accounts for the whole of its coefficient.
8. A rule is applied only where all of its conditions hold. `!=` only holds if its sides are
   different for every value of the term's free and summed indices.
9. A stage that zeroes a scalar never silently keeps or drops a term that it was given divided by
   that scalar.
10. A stage that shifts m, and doesn't repeat, never mixes the new m with an old negative power that
    its rule would have replaced, given an inverse.

## Other rules

### Reading
- `0.5` and `1 000` are refused, and so is nesting more than 1,000 deep. Exponents and index values
  are written up to 2^56, and a computed exponent has to fit in 64 bits.
- A keyword isn't a name, so it may touch an exponent, as in `g^2sum(i) v(i)`.
- `B(2)` and `B(i)` are refused if B takes no indices. `B (2)` and `B(1 + m)` are products.
- A range that ends at a scalar starts at 1, and is taken to include any number used as its index,
  even after `N -> 3`.
- Each kind of index has at most one delta.

### Terms
- A delta between free indices stays, and gives the other factors the lesser one, with the steps
  that lead from it: `delta(i, j) v(j)` is `delta(i, j) v(i)`. Patterns are matched after that.
- Identities that depend on a range's size, such as Schouten's, take a rule.

### Rules that are refused
- A rule is refused if it turns an odd number of anticommuting factors into an even one, or back,
  with no ordered factor on either side.
- A pattern's deltas are contracted before it's judged, and its conditions play no part. So
  `delta(i, j) psi(i) psi(j)` is a square, and `delta(1, 1) m -> 0` zeroes m, as `m^2 m^-1 -> 0`
  does.
- A rule that only restates a delta's contraction is accepted, and does nothing, except that one
  that contracts to 0, as `delta(x, y) F(x, y) -> 0` does with F antisymmetric, still drops a term
  whose delta isn't settled. Any other rule is refused if contracting leaves its pattern 0 or 1,
  with an unused sum, or without one of its free indices.
- A pattern is refused for a direction that's only in steps even if they cancel, as in
  `phi(x+mu-mu)`, or if it's only left so by contracting the pattern's deltas. A numbered step needs
  no other use.

### Matching
- A replacement goes where the match's first ordered factor was, or else its first anticommuting
  one, or else at the front of the term.
- A match never depends on how a term's summed sites or deltas happen to be shifted. So
  `sum(mu) U(x+mu, mu)` finds `sum(y, mu) U(y, mu)`, which is `sum(y, mu) U(y+mu, mu)`.
- `z+mu+mu` and `z+1+2` aren't taken to differ until mu is written out, though no value makes them
  equal.
- `!=` compares the sites that the replacement would get. One that the pattern uses only in a delta
  gets the shift that the delta is printed with, less any steps that the pattern sums over.
- `if mu != mu` is accepted and never holds, like `if mu < mu`.

### Stages
- A shift's negative powers are looked for once the stage's terms are collected, so those that are
  dropped or cancel each other don't stop it. An old one never cancels a new one.
- If several rules zero a scalar, or miss its negative power, the error names the first one listed.
- `--max-rounds` doesn't limit a stage that writes out, and doesn't count a last round in which
  every term that's replaced comes to zero. A division by zero that's made in a round beyond it is
  reported as too many rounds.

### Printing
- Terms are printed with the fewest factors first, not counting scalars. Ties, and the factors that
  may move, go by the order of declaration.
- A summed index is printed with the first unused name of its kind that isn't free in the
  expanded input, or in its own term.
- Sites sort by name and then by their steps, with no steps first. Factors are sorted before a
  summed site is shifted for printing, so `sum(x) phi(x) chi(x-mu) chi(x)` is in order.
- If a term with steps would be printed with neighboring one-index ordered factors out of order, its
  other factors are written without regard to that order. Where they leave a choice of names, the
  earlier of those factors get the earlier names.
- A delta of sites is printed with no steps on its first site, as in `delta(x, y-mu)` and
  `delta(x, x-mu+nu)`.
- A history starts from each summand's net share, so `x y` has none in `(x + y)^2` if it cancels
  there. Partway through a stage that doesn't repeat, it shows new factors apart from those still to
  be replaced, as in `m m` for `m^2`.
