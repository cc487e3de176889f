# reorder

Expands sums of products whose factors needn't commute, applies your identities in stages, renames
summed indices and collects equal terms, with exact fractions. It prints the number of terms after
each stage, the result, and the history of any term that you choose.

Build it with `stet release`, which writes the command to out/main. This is examples/gamma.ops:

    # Euclidean gamma matrices in four dimensions.
    indices mu, nu, rho in 1..4
    commuting m, p(mu), delta(mu, nu) kronecker
    ordered D, gamma(mu)

    rule dirac: D -> m + sum(mu) p(mu) gamma(mu)
    rule square: gamma(mu) gamma(mu) -> 1
    rule clifford: gamma(nu) gamma(mu) -> 2 delta(mu, nu) - gamma(mu) gamma(nu) if mu < nu

    expand sum(mu) gamma(mu) D gamma(mu)

    stage substitute: dirac
    stage contract: repeat square, clifford

`out/main examples/gamma.ops --history 1` prints:

    input: 1 term
    stage substitute: 2 terms
    stage contract: 2 terms

    result:
      [1] + 4 m
      [2] - 2 sum(mu) p(mu) gamma(mu)

    history of term 1:
      input
        (1) + sum(mu) gamma(mu) D gamma(mu)
              +1 from line 10: sum(mu) gamma(mu) D gamma(mu)
      stage substitute
        (2) + m sum(mu) gamma(mu) gamma(mu)
              +1 from (1) by rule dirac
      stage contract
        (3) + 4 m
              +4 from (2) by rule square, times 4
      (3) is term 1 of the result.

examples/ also has an SU(N) color factor, a Grassmann integral and a lattice hopping expansion.

## The command
With no file, it reads standard input, so shared identities can be put in front with `cat`.

- `--history TERM` takes a term's number in the result, or the term itself, as in
  `--history 'sum(nu) p(nu) gamma(nu)'`. Writing it out also finds a term that was replaced or
  canceled on the way, unless it canceled inside one product of the input. The constant term is
  `'(1)'`. The option can be repeated.
- `--max-rounds N` gives up on a stage that needs more than N rounds of replacements.

It exits with 1 for a mistake in the file or a stage that can't finish, with 2 for a wrong command
line or an unreadable file, with 101 if its output can't be written and with 102 if memory runs out.

All terms are held in memory, and with `--history` so are all the intermediate ones. The 40,320 Wick
contractions of eight fermion pairs take about 10 seconds and 300 MB, or 2.4 GB with a history.

Repeating a group of factors doesn't make a pattern slow: twelve fermion bilinears are found, or
missed, in a few hundredths of a second. Two kinds of pattern can still take seconds or far longer
on each term that nearly matches:
- One that ties ten or more indices of one symmetric or antisymmetric factor to other factors.
- One that repeats a group with free indices a dozen times or more, where the term's candidates for
  it overlap and too few fit at once. Each `M(1, 2) M(2, 3) M(3, 4)` has `M(i, j) M(j, k)` in two
  ways, with room for one, and it takes 4 seconds to see that eleven of them don't hold twelve.

## The language
Names are declared before they're used, and may be Greek. `#` starts a comment, and a statement may
span lines.

**Indices.** `indices mu, nu in 1..4` or `indices a, b in 1..N` declares one kind of index. Declaring
`x` also declares `x0`, `x1`, `x2` and so on. A number in the range can stand as an index too.

**Symbols** are declared with sample indices, which fix how many they take and of what kind.

| Declared as | When it's swapped with a neighbor |
|-|-|
| `commuting` | It passes anything. With no indices it's a *scalar*, which can be divided by. |
| `anticommuting` | It passes another anticommuting factor with a change of sign. Its square is 0. |
| `ordered` | Only commuting factors pass it. Any other move takes a rule. |

A field whose spinor or color index you leave implicit is a matrix, so declare it `ordered`.
After a symbol's indices you can write `symmetric`, `antisymmetric` or `kronecker`. A Kronecker delta
is contracted automatically.

**Expressions** have `+`, `-`, `*` (or a space), `/`, `^` and parentheses. A file has one `expand`.
A name can't touch the digits before it, so `1/2N` and `1/g^2N` are refused: write `1/(g^2 N)`.
`sum(mu, nu)` covers the rest of its product. **A repeated index isn't summed unless you write `sum`.**
A sum whose index no longer appears becomes the size of its range. Only a stage that you ask
for writes sums out.

**Rules** are `rule NAME: PRODUCT -> EXPRESSION`. The product is found in any order that the
declarations allow, with the sign that it costs.
- A free index in the pattern matches any index, and a number only matches itself.
- An index under the pattern's own `sum(...)` only matches a summed index that appears nowhere else.
- A pattern's deltas are contracted as a term's are, so `sum(i, j) delta(i, j) M(i, j)` finds
  `sum(i) M(i, i)`. If they come to a number, as `sum(i) delta(i, i)` does, no rule can change it.
- Any other index in the replacement has to be summed there, and gets a fresh name each time.
- `if mu < nu, nu < rho` restricts a rule by how the matched indices *sort*, not by their values:
  numbers, then free indices as declared, then summed ones as they first appear in the term. Use it
  to aim an identity that holds for all values.
- `if mu != nu` is for an identity that only holds for different *values*. See "Different indices".
- If the expanded replacement has an ordered factor, the pattern needs one too, to give it a place.
  Otherwise the rule is refused, even if no stage uses it. Declare the replaced symbol `ordered`.
- A rule whose pattern is 0 by your declarations is refused, even if no stage uses it, unless its
  replacement is 0 too. That's an anticommuting square, a repeated antisymmetric index, or a product
  that equals its own negative. Gamma matrices don't square to 0, so declare them `ordered`.
- Anticommuting factors that replace a commuting one go to the front of the term, and don't pass an
  ordered factor from there. So with A ordered, `S -> p q` leaves `A S - A p q` as two terms.

**Stages** run from top to bottom. `stage NAME: RULE, RULE` replaces every match, but leaves alone
the factors that it brings in, so `U -> 1 + a U` is safe. `stage NAME: repeat RULE, RULE` goes on
until nothing matches. Both work in *rounds*, which replace one match in each term, by the first
listed rule that has one. Rules that go in circles are reported. Rules that make terms grow forever
run until you stop them, or until `--max-rounds`.

`stage NAME: sum(mu)` writes out every sum over mu's kind of index, and collects the terms. It takes
no rules and no `repeat`, and is refused if the range ends at a scalar. Histories go through it, one
sum at a time.

`N -> 3` doesn't change the range `1..N`, so a sum that falls away afterward brings N back. Put such
a rule in a last stage of its own.

A stage *zeroes* the scalar m if it has the rule `m -> 0`, or one for m that expands to that. It
then stops with an error if a term that it starts with has a negative power of m, whatever the order
of its rules. One that repeats also checks the collected terms after each round, and one that doesn't
leaves alone a `1/m` that it brings in itself. `m/m` and `1/m - 1/m` are worked out before any stage.
`a^2 -> 0` only cuts a series, and leaves `1/a^2` alone, as `N^-1 -> 0` does N.

`N -> 3` also replaces `1/N`, but a replacement such as `m + g` has no inverse to put there.
- `D -> 4 - 2 e` leaves `1/D` as it is. D still means what it did, so the result stays true.
- `m -> m + g` *shifts* m, since its expanded replacement has m too, and a `1/m` that was left would
  mix the old m with the new. So a stage that doesn't repeat stops with an error instead. It goes on
  if another of its rules replaces that power, as `m^-1 -> m^-1 - g m^-2` does, or if it brought the
  power in itself. `m^2 -> m^2 + g` stops at `1/m^2` and `1/m^3`, and leaves `1/m` as it does m.

## Lattices
This is examples/plaquette.ops:

    # tr H^4 for the hopping matrix H in four directions. P is the mean plaquette.
    commuting V, P
    indices mu, nu in 1..4
    indices x, y, z, w in 1..V along mu
    commuting delta(x, y) kronecker
    ordered H(x, y), U(x, mu), Ud(x, mu)

    rule hop: H(x, y) -> sum(mu) (U(x, mu) delta(x+mu, y) + Ud(x-mu, mu) delta(x-mu, y))
    rule out: U(x, mu) Ud(x, mu) -> 1
    rule back: Ud(x, mu) U(x, mu) -> 1
    rule p1: sum(x) U(x, mu) U(x+mu, nu) Ud(x+nu, mu) Ud(x, nu) -> V P
    rule p2: sum(x) U(x+mu, nu) Ud(x+nu, mu) Ud(x, nu) U(x, mu) -> V P
    rule p3: sum(x) Ud(x+nu, mu) Ud(x, nu) U(x, mu) U(x+mu, nu) -> V P
    rule p4: sum(x) Ud(x, nu) U(x, mu) U(x+mu, nu) Ud(x+nu, mu) -> V P

    expand sum(x, y, z, w) H(x, y) H(y, z) H(z, w) H(w, x)

    stage hops: hop
    stage directions: sum(mu)
    stage unitarity: repeat out, back
    stage plaquettes: p1, p2, p3, p4

It prints:

    input: 1 term
    stage hops: 6 terms
    stage directions: 168 terms
    stage unitarity: 49 terms
    stage plaquettes: 2 terms

    result:
      [1] + 120 V
      [2] + 48 V P

**Sites.** `indices x, y in 1..V along mu` declares sites whose directions are mu's kind of index.
The lattice is periodic, has V sites, and is so large that no path wraps around it. The range must
end at a scalar, directions can't be sites, and a number can't stand as a site. `along` can still be
used as a name.

**Steps** may follow a site in an expression, a rule or `--history`, as in `x+mu-nu`. A step is a
direction's name or a number in its range, so `x+2` is one step in direction 2. Any other step is
refused, and so is one on an index that isn't a site. Steps commute, and opposite ones cancel.
They're printed in the order that their directions sort, and a double step twice: `x+2+2-mu`. A
direction in a step is summed, renamed and contracted like any other use of its index.

**Shifts.** Adding the same steps to all the uses of a summed site gives the same term. So
`sum(x) phi(x+mu) chi(x)` is collected with `sum(x) phi(x) chi(x-mu)`, and in four directions
`sum(x, mu) phi(x+mu)` is `4 sum(x) phi(x)`. A summed site is printed without steps where it first
appears. A free site is never shifted. Of the ways to write a term with steps, one is chosen that
lets `square` and `clifford` from examples/gamma.ops finish, whatever fields are beside the gammas.

**Deltas** of sites are unchanged by the same steps on both sides, so `delta(x+mu, y)` is
`delta(x, y-mu)`. One between different sites is applied like any other, and carries its steps
along. With the same site on both sides, the steps that they share cancel, and then:
- It's 1 if no step is left.
- It's 0 if the forward and backward steps are unequal in number, or if all are numbered directions.
- Otherwise it stays, until contracting or writing out its directions settles it.

**Patterns.**
- A free site matches any site, with or without steps, so long as all its uses agree:
  `U(x, mu) U(x+mu, nu)` finds `U(y-1, 1) U(y, 2)`.
- A site that the pattern sums over matches at any shift, and so does a delta.
- A direction that the pattern sums over may not end up in the steps of what a free site matches.
  `sum(mu) U(x+mu, mu)` doesn't find `sum(mu) U(y, mu)`, unless y is summed too and can be shifted.
- A rule is refused if its pattern names a direction only in steps, or if `<` or `>` compares sites.

**Limits.**
- Terms that are equal only because an unsettled delta holds may not be collected, as with
  `delta(x+mu, x+nu) phi(x+mu)` and `delta(x+mu, x+nu) phi(x+nu)`. Which of those a closed loop of
  deltas leaves can depend on the order in which you wrote them, and on the names of its sites.
  Write out the directions before you compare such terms.
- The gamma rules can still go in circles on a rare term with no steps at all. In those that are
  known, fields with three or more indices mirror each other, as in
  `sum(x, y, mu, nu) Y(x, x, mu) Y(y, y, nu) Y(x, y, nu)^2 Y(y, x, mu)^2 gamma(mu) gamma(nu)`.
  Write out the directions first.
- Beside a delta of free sites, a match can depend on their names, since the delta passes its steps
  to the other factors first.
- Sorting the gammas in `sum(x) (sum(mu) gamma(mu) (phi(x+mu) - phi(x-mu)))^8` takes under a second,
  and in the twelfth power half a minute.
- Ordered factors aren't a trace, so each starting point of a loop takes its own rule, as above.
- Nothing is known about loops that wrap around a small lattice.
- Writing out n sums in four directions can make 4^n terms from one. tr H^6 takes about a second,
  and tr H^8 about a minute and a half and 3.3 GB.

## Different indices
A rule with `if mu != nu` applies only where the two matched indices are sure to be different. Where
they aren't, another match in the same term may still be taken. This is examples/directions.ops,
whose result is `4 V + 12 V P`:

    # A plaquette needs two different directions. The other four paths go out and back.
    commuting V, P
    indices mu, nu in 1..4
    indices x in 1..V along mu
    ordered U(x, mu), Ud(x, mu)

    rule plaquette: sum(x) U(x, mu) U(x+mu, nu) Ud(x+nu, mu) Ud(x, nu) -> V P if mu != nu
    rule out: U(x, mu) Ud(x, mu) -> 1

    expand sum(x, mu, nu) U(x, mu) U(x+mu, nu) Ud(x+nu, mu) Ud(x, nu)

    stage directions: sum(mu)
    stage plaquettes: plaquette
    stage unitarity: repeat out

- Two different numbers are different. **A free or summed index might equal another index or a
  number,** so `p(mu) -> 0 if mu != 4` removes `p(1)`, and leaves `p(4)`, `p(nu)` and
  `sum(nu) p(nu)`. Write out the sums first, as above.
- Two sites are different where a delta between them would be 0: they have the same name, and their
  steps can't meet. So `G(x, y) -> 0 if x != y` removes `G(z, z+1)`, `G(z, z+mu)` and `G(z+1, z+2)`.
  It leaves `G(z+1, z+1)`, and also `G(z+mu, z+nu)` and `G(z, w+1)`, whose sites might be the same.
- Each side is the name of an index that's free in the pattern, without steps, and both are of one
  kind. Either side may instead be a number in the other's range, unless that's a site. Anything
  else is refused.
- It can stand anywhere in a list of conditions, as in `if mu != nu, nu < rho`.

## What's proved, and what's tested
Each proof is about one step, and no proof joins the steps into a whole run. The proofs also start
from terms and rules that have already been read. So reading a rule, contracting its pattern's deltas
and handing it to a stage with all of its conditions are only tested.

Proved:
- **Fractions.** Adding, multiplying, negating and inverting them is exact, and so is their sign.
- **Standard form.** Before a term is collected, it's put in a standard form. That only applies its
  deltas, shifts its sites, sorts it, renames its summed indices and removes its unused sums. An
  unused sum multiplies the term by the size of its range, and nothing else changes a scalar's power.
  Unless a delta makes it zero, a term is only dropped if it has a zero coefficient, a repeated
  antisymmetric index or an anticommuting square, or equals its own negative.
- **Signs.** Sorting a term only moves its factors by allowed swaps of neighbors. Its coefficient
  changes sign once for each swap of two anticommuting factors, and once for each swap of an
  antisymmetric factor's indices. Ordered factors keep their order, and no anticommuting factor
  passes one.
- **Shifts.** Sorting and canceling steps keeps how far they go in each direction. When a term is put
  in its standard form, a shift moves all the uses of a summed site alike, or both sides of a delta,
  and nothing else.
- **Deltas.** Applying one delta puts one of its indices in place of the other in the remaining
  factors, with the steps that lie between them, and reorders none. The delta only goes if its two
  sides are the same, or together with the sum over the replaced index. It only gives zero if its
  sides are two different numbers, or one site with steps that can't meet. That all of a term's
  deltas are applied, and only in this way, is only tested.
- **Matches.** Steps aside, what a rule replaces is its pattern:
  - The factors are the pattern's, and each of its indices stands for one index of the term.
  - An index that the pattern sums over stands for a summed one, which the term uses just as often
    as the pattern does.
  - The matched indices meet the pattern's `<` and `>`, and the term loses just the pattern's
    scalars.
  - The factors are gathered by allowed swaps. The sign of those swaps, and that of reordering
    antisymmetric indices to fit, each multiply the new coefficient once.

  That a match is found whenever there is one is only tested. So is everything about a match's steps:
  that they agree with the pattern's, which ones each site gets, and the shift that removes a
  direction that the pattern sums over.
- **Different indices.** In a match, the two sides of each `!=` reach the replacement as two different
  numbers, or as one site with steps that can't meet. They stay different whatever value is put in
  for a free or summed index.
- **Ordered factors.** A rule whose replacement has one is only accepted if its pattern has one too.
  That no other rule is refused for this reason is only tested.
- **Indices.** When a replacement or a second product is put into a term, its summed indices are new
  to the term, and its sums catch no other index. A rule's free indices become the ones that they
  matched, with their steps, and both sides' scalars are kept. A `sum` catches every free use of its
  name and nothing else. Different indices stay different when summed ones are renamed, and get
  different names for printing. All of this covers the directions in steps too.
- **Writing out** one sum gives one product for each value of its range, with that value in place of
  the index. That a stage does so for every sum of the kind, and keeps the coefficient, is only
  tested.
- **Division by zero.** A stage that zeroes m never finishes if it's given a term with a negative
  power of m, and one that repeats starts no round with such a term. That no other stage is stopped
  is only tested, and so is what the message names.
- **Collecting** a term adds exactly its coefficient to the identical term, changes no other, and
  keeps no zero.

Checked at run time, on every call:
- Canceling a common divisor leaves no remainder.
- Each summed index has a sum, and no sum is dropped while its index is in use.
- A match's factors did come together.
- No delta is applied while its directions have yet to settle it.
- A stage's result has no old negative power of a scalar that it shifts. It's proved that this check
  stops at just the powers that are marked as old and that such a rule misses. That the marks follow
  the old powers through the stage is only tested.

Only tested:
- A whole run keeps an expression's value. A separate model writes out every sum in numbers, over
  ranges that start at 0, 1 or 2. It's compared with the program on random terms, on random written
  expressions with brackets, powers, division and nested sums, and on random replacement rules.
  For sites, it uses a periodic lattice of 25 sites in two directions. The counts for tr H^4 and
  tr H^6 are checked in four. It also checks rules that are only true where their `!=` holds.
- Terms that differ only by shifts, allowed swaps and renaming come out identical, unless several
  deltas close a loop.
- A rule replaces its own left side, and a pattern with no delta is found wherever it has been
  multiplied in. With no ordered factors or sites, it is found just where a slow search finds it. The
  shortcuts for repeated groups never change which match is found.
- A rule is refused if its pattern is 0 and its replacement isn't, and one that only restates a
  contraction does nothing.
- The gamma rules finish beside fields with steps, and keep the term's value.
- An exponent is only called too large if it doesn't fit.
- Stages apply their rules as described above, and circles are reported.
- Histories add up to the result, and their multipliers and notes about signs account for each step.
- Fractions are in lowest terms, and what's printed reads back.
- Reading the file, and the command itself.
