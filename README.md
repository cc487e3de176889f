# reorder

reorder expands long products of operators, applies your identities to them and collects equal
terms, with exact fractions and without losing a sign. It's for physicists, such as those in lattice
field theory, who would otherwise work through gamma matrices, color factors, Wick contractions or
hopping expansions by hand. You write a file that says which symbols commute, what to expand and
which rules to apply. It prints the result, and can show where any term came from.

## Running it
Build it with `stet release`, which writes the command to out/main. This is examples/gamma.ops:

    # Euclidean gamma matrices in four dimensions.
    indices mu, nu, rho in 1..4
    commuting m, p(mu), delta(mu, nu) kronecker
    ordered D, gamma(mu)

    rule dirac: D -> m + sum(mu) p(mu) gamma(mu)
    rule square: gamma(mu) gamma(mu) -> 1
    rule clifford: gamma(nu) gamma(mu) -> 2 delta(mu, nu) - gamma(mu) gamma(nu) if mu < nu

    expand sum(mu) gamma(mu) D gamma(mu)

    stage substitute: dirac
    stage contract: repeat square, clifford

`out/main examples/gamma.ops --history 1` prints:

    input: 1 term
    stage substitute: 2 terms
    stage contract: 2 terms

    result:
      [1] + 4 m
      [2] - 2 sum(mu) p(mu) gamma(mu)

    history of term 1:
      input
        (1) + sum(mu) gamma(mu) D gamma(mu)
              +1 from line 10: sum(mu) gamma(mu) D gamma(mu)
      stage substitute
        (2) + m sum(mu) gamma(mu) gamma(mu)
              +1 from (1) by rule dirac
      stage contract
        (3) + 4 m
              +4 from (2) by rule square, times 4
      (3) is term 1 of the result.

examples/ also has an SU(N) color factor, a Grassmann integral and two calculations on a lattice.
With no file, the command reads standard input, so you can put shared identities in front with
`cat`.

- `--history TERM` takes a term's number in the result, or the term itself, as in
  `--history 'sum(nu) p(nu) gamma(nu)'`. That also finds a term that was replaced or canceled on the
  way, unless it canceled inside one product of the input. The constant term is `'(1)'`. You can
  repeat the option.
- `--max-rounds N` gives up on a stage that needs more than N rounds of replacements.

It exits with 1 for a mistake in the file or a stage that can't finish, with 2 for a wrong command
line or an unreadable file, with 101 if its output can't be written and with 102 if memory runs out.

## The language
Names are declared before they're used, and may be Greek. `#` starts a comment, and a statement may
span lines. NOTES.md has the finer points.

### Indices and symbols
`indices mu, nu in 1..4` or `indices a, b in 1..N` declares one kind of index. Declaring `x` also
declares `x0`, `x1` and so on. A number in the range can stand as an index too.

A symbol is declared with sample indices, which fix how many it takes and of what kind.

| Declared as | When it's swapped with a neighbor |
|-|-|
| `commuting` | It passes anything. With no indices it's a *scalar*, which can be divided by. |
| `anticommuting` | It passes another anticommuting factor with a change of sign. Its square is 0. |
| `ordered` | Only commuting factors pass it. Any other move takes a rule. |

A field whose spinor or color index you leave implicit is a matrix, so declare it `ordered`, as you
would gamma matrices. After a symbol's indices you can write `symmetric`, `antisymmetric` or
`kronecker`. A Kronecker delta is contracted automatically.

### Expressions
A file has one `expand`. Its expression may use `+`, `-`, `*` (or a space), `/`, `^` and
parentheses. A name can't touch the digits before it, so `1/2N` and `1/g^2N` are refused.

`sum(mu, nu)` covers the rest of its product. **A repeated index isn't summed unless you write
`sum`,** so `delta(i, i)` is 1. A sum whose index no longer appears becomes the size of its range. A
term that equals its own negative, such as `sum(i, j) psi(i) psi(j)`, is dropped.

### Rules
A rule is written `rule NAME: PRODUCT -> EXPRESSION`. The product is its *pattern*, and is found in
any order that the declarations allow, with the sign that it costs.
- A free index in the pattern matches any index, and a number only matches itself. An index that the
  pattern sums over only matches a summed index that appears nowhere else.
- Any other index in the replacement has to be summed there, and gets a fresh name each time.
- A pattern's deltas are contracted as a term's are, so `sum(i, j) delta(i, j) M(i, j)` finds
  `sum(i) M(i, i)`. If they come to a number, as `sum(i) delta(i, i)` does, no rule can change it.
- Anticommuting factors that replace a commuting one go to the front of the term. So with A ordered,
  `S -> p q` leaves `A S - A p q` as two terms.

These rules are refused, even if no stage uses them:
- The expanded replacement has an ordered factor, and the pattern has none to give it a place.
- The pattern is 0 by your declarations, and the replacement isn't. That's an anticommuting square,
  a repeated antisymmetric index, or a product that equals its own negative.

A rule may end with conditions, as in `if mu != nu, nu < rho`. Where they don't hold, another match
in the same term may still be taken.
- `<` and `>` go by how the matched indices *sort*: numbers, then free indices as declared, then
  summed ones as they first appear. Use them to aim an identity that holds for all values.
- `!=` only holds where the two are sure to have different *values*. **A free or summed index might
  equal another index or a number,** so `p(mu) -> 0 if mu != 4` removes `p(1)`, and leaves `p(4)`,
  `p(nu)` and `sum(nu) p(nu)`. Write out the sums first, as examples/directions.ops does.
- Each side is an index that's free in the pattern, without steps. The sides of `!=` are of one
  kind, and one of them may instead be a number in its range. Anything else is refused.

### Stages
Stages run from top to bottom.
- `stage NAME: RULE, RULE` replaces every match, but leaves alone the factors that it brings in, so
  `U -> 1 + a U` is safe.
- `stage NAME: repeat RULE, RULE` goes on until nothing matches. Rules that go in circles are
  reported. Rules that make terms grow forever run until you stop them, or until `--max-rounds`.
- `stage NAME: sum(mu)` writes out every sum over mu's kind of index, one at a time, which nothing
  else does. It takes one index, whose range ends at a number, and no rules or `repeat`.

Rules are applied in *rounds*. Each replaces one match in each term, by the first listed rule that
has one.

### Rules for scalars
`N -> 3` also replaces `1/N`. It doesn't change the range `1..N`, so a sum that falls away afterward
brings N back. Put such a rule in a last stage of its own. A replacement such as `4 - 2 e` has no
inverse, so `D -> 4 - 2 e` leaves `1/D` as it is.

A stage *zeroes* m if it has a rule that comes to `m -> 0`. It then stops with an error if a term
that it starts with has a negative power of m, whatever the order of its rules. One that repeats
also checks the collected terms after each round, and one that doesn't leaves alone a `1/m` that it
brings in. `m/m` and `1/m - 1/m` are worked out before any stage. `a^2 -> 0` only cuts a series, and
leaves `1/a^2` alone, as `N^-1 -> 0` does N.

`m -> m + g` *shifts* m, since its expanded replacement has m too. A `1/m` that was left would mix
the old m with the new, so a stage that doesn't repeat stops with an error instead. It goes on if it
brought that power in, or if another of its rules replaces it, as `m^-1 -> m^-1 - g m^-2` does.
`m^2 -> m^2 + g` stops at `1/m^2` and `1/m^3`, and leaves `1/m` as it does m.

### Lattices
`indices x, y in 1..V along mu` declares *sites*, whose directions are mu's kind of index. The
lattice is periodic, has V sites, and is so large that no path wraps around it. The range must end
at a scalar, directions can't be sites, and a number can't stand as a site. `along` can still be a
name. examples/plaquette.ops expands tr H^4 to `120 V + 48 V P`, starting from this rule:

    rule hop: H(x, y) -> sum(mu) (U(x, mu) delta(x+mu, y) + Ud(x-mu, mu) delta(x-mu, y))

*Steps* may follow a site and no other index, as in `x+mu-nu`. A step is a direction's name or a
number in its range, so `x+2` is one step in direction 2. Steps commute, and opposite ones cancel.
They're printed in the order that their directions sort, and a double step twice, as in `x+2+2-mu`.
A direction in a step is summed, renamed and contracted like any other use of its index.

Adding the same steps to all the uses of a summed site gives the same term, so
`sum(x) phi(x+mu) chi(x)` is collected with `sum(x) phi(x) chi(x-mu)`. A summed site is printed
without steps where it first appears, and a free site is never shifted. A term with steps is written
in a way that lets `square` and `clifford` above finish, whatever fields are beside the gammas.

A delta is unchanged by the same steps on both sides. One between different sites is applied like
any other, and carries its steps along. With one site on both sides, it's 1 if its steps cancel.
Otherwise it's 0 if the steps that are left are all numbered, or unequal in number forward and
backward. Any other is *unsettled*, and stays until its directions are contracted or written out.

Sites in a rule work as follows:
- A free site matches any site, with or without steps, so long as all its uses agree:
  `U(x, mu) U(x+mu, nu)` finds `U(y-1, 1) U(y, 2)`.
- A site that the pattern sums over matches at any shift, and so does a delta.
- A direction that the pattern sums over may not end up in the steps of what a free site matches.
  `sum(mu) U(x+mu, mu)` doesn't find `sum(mu) U(y, mu)`, unless y is summed too.
- Two sites differ for `!=` where a delta between them would be 0. So `G(x, y) -> 0 if x != y`
  removes `G(z, z+mu)` and `G(z+1, z+2)`, and leaves `G(z+mu, z+nu)` and `G(z, w+1)`.
- A rule is refused if its pattern names a direction only in steps, or if `<` or `>` compares sites.

## Limits and times
These may surprise you:
- `g^2 N -> lam` leaves `1/(g^2 N)`, and `N^1/2` is read as `1/2 N`.
- With `g -> 1/m` and `m -> 0` in a repeating stage, their order decides whether `g m` is 1 or 0.
- Beside a delta of free sites, a match can depend on their names. The pattern
  `sum(mu) delta(x+mu, y) U(x, mu)` finds itself beside `phi(x)`, but not with x and y exchanged.
- An unsettled delta can hide a match, so `sum(x) phi(x)` isn't found in
  `sum(x, mu, nu) delta(x+mu, x+nu) phi(x)`. It can also keep equal terms apart, as in
  `delta(x+mu, x+nu) (phi(x+mu) - phi(x+nu))`. Which of those a closed loop of deltas leaves can
  depend on their order, and on the names of their sites. Writing out settles a delta whose
  directions are summed, but not one whose directions are free.
- The gamma rules go in circles on rare terms with no steps, unless you write out the directions
  first. In the known ones, fields with three or more indices mirror each other, as in
  `sum(x, y, mu, nu) Y(x, x, mu) Y(y, y, nu) Y(x, y, nu)^2 Y(y, x, mu)^2 gamma(mu) gamma(nu)`.
- Ordered factors aren't a trace, so each starting point of a loop takes its own rule.
- Nothing is known about loops that wrap around a small lattice.

All terms are held in memory, and with `--history` so are all the intermediate ones. A history also
quotes a long product in full for each term that comes from it, so it can be far larger than the
file.

| Job | What it takes, roughly |
|-|-|
| The 40,320 Wick contractions of eight fermion pairs | 10 seconds and 300 MB, or 2.4 GB with a history |
| Normal ordering `a^n ad^n` by `a ad -> ad a + 1` | Seconds at 20, and minutes at 40 |
| Writing out tr H^n, where n sums can make 4^n terms from one | A second at 6, and 90 seconds and 3.3 GB at 8 |
| Sorting the gammas in `sum(x) (sum(mu) gamma(mu) (phi(x+mu) - phi(x-mu)))^n` | Under a second at 8, and half a minute at 12 |
| Finding or missing twelve fermion bilinears | A few hundredths of a second |

Two kinds of pattern can take seconds or far longer on each term that nearly matches. One ties ten
or more indices of a symmetric or antisymmetric factor to other factors. The other repeats a group
with free indices a dozen times or more, where the term's candidates overlap. It takes 4 seconds to
see that eleven chains like `M(1, 2) M(2, 3) M(3, 4)` don't hold twelve of `M(i, j) M(j, k)`.

## What's proved, and what's tested
Each proof is about one step, and starts from terms and rules that have already been read. No proof
joins the steps into a whole run.

These are proved:
- **Fractions** are added, multiplied, negated and inverted exactly. Collecting a term adds just its
  coefficient to the identical term, and keeps no zero.
- **Putting a term in standard form** only applies its deltas, shifts its sites, sorts it, renames
  its summed indices and turns unused sums into their sizes. A term is only dropped for a zero
  coefficient or delta, a repeated antisymmetric index or an anticommuting square, or because it
  equals its own negative.
- **Sorting** only makes allowed swaps. The sign flips once for each swap of two anticommuting
  factors, and once for each swap of an antisymmetric factor's indices.
- **Steps** keep how far they go in each direction when they're sorted and canceled. A shift in the
  standard form moves all the uses of a summed site alike, or both sides of a delta.
- **Applying one delta** puts one of its indices in place of the other, with the steps between them.
  The delta only goes if its sides are the same, or with the sum over the replaced index. It only
  gives zero for sides that can't be equal. That a term's deltas are all applied, and only in this
  way, is only tested.
- **What a rule replaces** is its pattern, steps aside. The match is gathered by allowed swaps, and
  its sign reaches the new coefficient once. It meets the rule's `<` and `>`, and the sides of each
  `!=` differ whatever values their indices have. That a match is found whenever there is one is
  only tested, and so is all about how its steps fit.
- **Indices** never collide. A replacement's or a second product's summed indices are new to the
  term, and a rule's free ones become those that they matched. A `sum` catches just the free uses of
  its name, and different indices stay different when they're renamed or printed.
- **A rule with an ordered factor** in its replacement is only accepted if its pattern has one too.
- **Writing out one sum** gives one product for each value of its range. That a stage does so for
  every sum, and keeps the coefficient, is only tested.
- **A stage that zeroes m** never finishes if it's given a negative power of m, and one that repeats
  starts no round with one.

These are checked on every call:
- Canceling a common divisor leaves no remainder, no sum is dropped while its index is in use, a
  match's factors did come together, and no unsettled delta is applied.
- A stage's result has no old negative power that a shift has missed. That the old powers are told
  from the new all through the stage is only tested.

All the rest is only tested, including these:
- A whole run keeps an expression's value. It's compared with a separate model that writes out every
  sum in numbers, on random terms, expressions and rules, and on a lattice of 25 sites.
- Terms that differ only by shifts, allowed swaps and renaming are collected, unless several deltas
  close a loop.
- The file is read as described, a rule reaches its stage with all of its conditions, and rules are
  refused and stages stopped only for the reasons given.
- Stages apply their rules as described, circles are reported, and the gamma rules finish beside
  fields with steps.
- Histories add up to the result, fractions are in lowest terms, and what's printed reads back.
