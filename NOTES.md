# Notes

## Open questions about the spec
- **May a sign-changing factor pass one that keeps its order?** The spec doesn't say. Here it may
  not, unless a rule moves it: the ordered factor may itself be fermionic, and a guess could lose a
  sign. A commuting factor passes everything.
- **Is a repeated index summed?** Here only `sum(...)` sums, since a lattice site often stands on
  one factor, or on three or more.

## Rules that must always hold
1. My coefficients are exact fractions, however large they grow.
2. Each swap of two sign-changing factors flips the sign once, and no other swap of factors does.
3. Factors that I declared to keep their order move only through one of my rules.
4. An index that a replacement brings in never collides with one that's already in the term.
5. Terms that differ only by allowed swaps and the names of summed indices are collected into one,
   and collecting never changes the value of my expression.
6. If my identities are true, the result equals the expression that I wrote.
7. A term's history accounts for the whole of its coefficient.
