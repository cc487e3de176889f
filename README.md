# reorder

Expands sums of products whose factors needn't commute, applies your identities in stages, renames
summed indices and collects equal terms, with exact fractions. It prints the number of terms after
each stage, the result, and the history of any term that you choose.

Build it with `stet release`, which writes the command to out/main. This is examples/gamma.ops:

    # Euclidean gamma matrices in four dimensions.
    indices mu, nu, rho in 1..4
    commuting m, p(mu), delta(mu, nu) kronecker
    ordered D, gamma(mu)

    rule dirac: D -> m + sum(mu) p(mu) gamma(mu)
    rule square: gamma(mu) gamma(mu) -> 1
    rule clifford: gamma(nu) gamma(mu) -> 2 delta(mu, nu) - gamma(mu) gamma(nu) if mu < nu

    expand sum(mu) gamma(mu) D gamma(mu)

    stage substitute: dirac
    stage contract: repeat square, clifford

`out/main examples/gamma.ops --history 1` prints:

    input: 1 term
    stage substitute: 2 terms
    stage contract: 2 terms

    result:
      [1] + 4 m
      [2] - 2 sum(mu) p(mu) gamma(mu)

    history of term 1:
      input
        (1) + sum(mu) gamma(mu) D gamma(mu)
              +1 from line 10: sum(mu) gamma(mu) D gamma(mu)
      stage substitute
        (2) + m sum(mu) gamma(mu) gamma(mu)
              +1 from (1) by rule dirac
      stage contract
        (3) + 4 m
              +4 from (2) by rule square, times 4
      (3) is term 1 of the result.

examples/ also has an SU(N) color factor and a Grassmann integral.

## The command
With no file, it reads standard input, so shared identities can be put in front with `cat`.

- `--history TERM` takes a term's number in the result, or the term itself, as in
  `--history 'sum(nu) p(nu) gamma(nu)'`. Writing it out also finds a term that was replaced or
  canceled on the way. The constant term is `'(1)'`. The option can be repeated.
- `--max-rounds N` gives up on a stage that needs more than N rounds.

It exits with 1 for a mistake in the file or a stage that can't finish, and with 2 for a wrong
command line or an unreadable file. All terms are held in memory, and with `--history` so are all
the intermediate ones. The 40,320 Wick contractions of eight fermion pairs take about 10 seconds and
300 MB, or 2 GB with a history.

## The language
Names are declared before they're used, and may be Greek. `#` starts a comment, and a statement may
span lines.

**Indices.** `indices mu, nu in 1..4` or `indices a, b in 1..N` declares one kind of index. Declaring
`x` also declares `x0`, `x1`, `x2` and so on. A number in the range can stand as an index too.

**Symbols** are declared with sample indices, which fix how many they take and of what kind.

| Declared as | When it's swapped with a neighbor |
|-|-|
| `commuting` | It passes anything. With no indices it's a *scalar*, which can be divided by. |
| `anticommuting` | It passes another anticommuting factor with a change of sign. Its square is 0. |
| `ordered` | Only commuting factors pass it. Any other move takes a rule. |

A field whose spinor or color index you leave implicit is a matrix, so declare it `ordered`.
After a symbol's indices you can write `symmetric`, `antisymmetric` or `kronecker`. A Kronecker delta
is contracted automatically.

**Expressions** have `+`, `-`, `*` (or a space), `/`, `^` and parentheses. A file has one `expand`.
`sum(mu, nu)` covers the rest of its product. **A repeated index isn't summed unless you write `sum`.**
A sum whose index no longer appears becomes the size of its range. Sums are never written out.

**Rules** are `rule NAME: PRODUCT -> EXPRESSION`. The product is found in any order that the
declarations allow, with the sign that it costs.
- A free index in the pattern matches any index, and a number only matches itself.
- An index under the pattern's own `sum(...)` only matches a summed index that appears nowhere else.
- Any other index in the replacement has to be summed there, and gets a fresh name each time.
- `if mu < nu, nu < rho` restricts a rule by how the matched indices *sort*, not by their values:
  numbers, then free indices as declared, then summed ones as they first appear in the term. Use it
  to aim an identity that holds for all values.

**Stages** run from top to bottom. `stage NAME: RULE, RULE` replaces every match, but leaves alone
the factors that it brings in, so `U -> 1 + a U` is safe. `stage NAME: repeat RULE, RULE` goes on
until nothing matches. Both work in *rounds*, which replace one match in each term, by the first
listed rule that has one. Rules that go in circles are reported. Rules that make terms grow forever
run until you stop them, or until `--max-rounds`.

## What's proved, and what's tested
Proved:
- Adding, multiplying, negating and inverting fractions is exact. (That canceling a common divisor
  leaves no remainder is checked on every call.)
- The sort that reorders a term's factors loses none, and returns the sign of the permutation of the
  anticommuting ones. It keeps ordered factors in order, and takes no anticommuting factor past one.
  Carrying that sign into the coefficient is only tested.
- When a replacement or a second product is put into a term, its summed indices are new to the term,
  and its sums catch no other index. (That each summed index has a sum is checked at run time.)
  Renumbering them afterwards is only tested.
- Collecting a term adds exactly its coefficient to the identical term, changes no other, and keeps
  no zero.

Only tested:
- Sorting, renaming, deltas, matching and stages keep an expression's value. Random terms are
  compared with a separate model that writes out every sum in numbers.
- Terms that differ only by allowed swaps and renaming come out identical, and patterns are found.
- Histories add up to the result, fractions are in lowest terms, and what's printed reads back.
- Reading the file, and the command itself.
