# Notes

## Open questions about the spec
- Should `m^2 -> m^2 + g` stop at `1/m`? I took it that it shouldn't, since it wouldn't replace that
  power even with an inverse. It leaves an old `m` too, as in `m^3`. Read strictly, rule 12 would
  stop it.
- May a term with no steps be spelled differently too? I took it that it may not, so the gamma rules
  still go in circles on a few of those, such as
  `sum(x, y, mu, nu) Y(x, x, mu) Y(y, y, nu) Y(x, y, nu)^2 Y(y, x, mu)^2 gamma(mu) gamma(nu)`.
  Numbering them as terms with steps are numbered would mend that, and change how others print.

## Rules that must always hold
1. My coefficients are exact fractions, however large they grow.
2. Each swap of two sign-changing factors flips the sign once, and no other swap of factors does.
3. Factors that I declared to keep their order move only through one of my rules.
4. An index that a replacement brings in never collides with one that's already in the term.
5. Terms that differ only by shifts of summed sites, allowed swaps and the names of summed indices
   are collected into one, with the right sign, and collecting never changes the value of my
   expression. Terms that are equal only because a delta with one site on both sides holds needn't
   be collected until it's settled, and nor need those whose deltas close a loop and leave one.
6. If my identities are true, the result equals the expression that I wrote.
7. A term's history accounts for the whole of its coefficient.
8. No rule puts an ordered factor into a term except in place of a match that had one.
9. A stage that zeroes a scalar never silently keeps or drops a term that it was given divided by
   that scalar.
10. Shifting, contracting, matching true identities and writing out never change my expression's
    value on a large periodic lattice.
11. A rule is applied only where all of its conditions hold. `!=` only holds if its sides are
    different for every value of the term's free and summed indices.
12. A stage that shifts m never mixes the new m with an old `1/m`.

## Other rules
- An anticommuting factor passes an ordered one only by a rule, since the ordered one may itself be
  fermionic.
- Only `sum(...)` sums, so `delta(i, i)` is 1, and not the size of the range.
- `N -> 3` doesn't change the range `1..N`, so the index 5 is still in it.
- A term that equals its own negative after renaming is dropped, such as `sum(i, j) psi(i) psi(j)`.
  Identities that depend on a range's size, such as Schouten's, take a rule.
- Terms are printed with the fewest factors first, not counting scalars. Ties, and the factors that
  may move, go by the order of declaration.
- A summed index is printed with the first unused name of its kind that isn't free in the
  expanded input, or in its own term.
- A delta between free indices stays, and gives the other factors the lesser one: `delta(i, j) v(j)`
  is `delta(i, j) v(i)`. Patterns are matched after that. Each kind of index has at most one delta.
- A rule that only restates a delta's contraction is accepted, and does nothing. Any other is refused
  if contracting leaves its pattern 0 or 1, with an unused sum, or without one of its free indices.
- A rule whose pattern contracts to 0, as in `delta(x, y) F(x, y) -> 0` with F antisymmetric, still
  drops a term whose delta isn't settled. One with nothing to contract, such as `v(1) -> v(1)`, is
  applied like any other.
- A pattern's deltas are contracted before it's judged to be 0, so `delta(i, j) psi(i) psi(j)` is a
  square. Its conditions play no part.
- A range that ends at a scalar starts at 1, and is taken to include any number used as its index.
- A replacement goes where the match's first ordered factor was, or else its first anticommuting
  one, or else at the front of the term.
- A rule is refused if it turns an odd number of anticommuting factors into an even one, or back,
  with no ordered factor on either side.
- A shift's negative powers are looked for once the stage's terms are collected, so those that are
  dropped or cancel each other don't stop it. An old one never cancels a new one. If several rules
  miss it, the error names the first one listed.
- A pattern is simplified before it's judged to zero a scalar, so `m^2 m^-1 -> 0` and
  `delta(1, 1) m -> 0` both zero m. If several rules zero it, the error names the first one listed.
- A division by zero that's made in a round beyond `--max-rounds` is reported as too many rounds.
- `1/2N`, `0.5` and `1 000` are refused, and so is nesting more than 1,000 deep. Exponents and index
  values are written up to 2^56, and a computed exponent has to fit in 64 bits.
- A keyword isn't a name, so it may touch an exponent, as in `g^2sum(i) v(i)`.
- `B(2)` and `B(i)` are refused if B takes no indices. `B (2)` and `B(1 + m)` are products.
- `--max-rounds` doesn't count a last round in which every term that's replaced comes to zero.
- A history starts from each summand's net share, so `x y` has none in `(x + y)^2` if it cancels
  there. Partway through a stage that doesn't repeat, it shows new factors apart from those still to
  be replaced, as in `m m` for `m^2`.
- Sites sort by name and then by their steps, with no steps first. Factors are sorted before a summed
  site is shifted for printing, so `sum(x) phi(x) chi(x-mu) chi(x)` is in order.
- If a term with steps would be printed with neighboring one-index ordered factors out of order, its
  other factors are written without regard to that order. Where they leave a choice of names, the
  earlier of those factors get the earlier names.
- A delta of sites is printed with no steps on its first site, as in `delta(x, y-mu)` and
  `delta(x, x-mu+nu)`.
- A match never depends on how a term's summed sites or deltas happen to be shifted. So
  `sum(mu) U(x+mu, mu)` finds `sum(y, mu) U(y, mu)`, which is `sum(y, mu) U(y+mu, mu)`.
- A delta between free sites passes its steps to the other factors before patterns are matched. So
  `sum(mu) delta(x+mu, y) U(y, mu)` isn't found beside `phi(y)`, which has become `phi(x+mu)`.
- A pattern is refused for a direction that's only in steps even if they cancel, as in
  `phi(x+mu-mu)`, or if it's only left so by contracting the pattern's deltas. A numbered step needs
  no other use. `<` and `>` are refused if either side is a site.
- A stage that writes out names one index, and `--max-rounds` doesn't limit it.
- A file with no sites refuses `v(i+1)` as a wrong number of indices, and not as a step.
- Two different names don't count as different for `!=`, and there's no way to declare them so.
- `!=` holds just where a Kronecker delta of its two sides would be 0. So `z+mu+mu` and `z+1+2` aren't
  taken to differ until mu is written out, though no value makes them equal.
- `!=` compares the sites that the replacement would get. One that the pattern uses only in a delta
  gets the shift that the delta is printed with, less any steps that the pattern sums over.
- `if mu != mu` is accepted and never holds, like `if mu < mu`.
- A condition with no comparison that's known, such as `if i = j`, is refused with "expected `<` or
  `>`", which doesn't mention `!=`.
