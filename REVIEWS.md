# Reviews

## 2027-01-08, of 8a15d2f
Two bugs: one is slowness, and one is a harmless rule that stops a stage or blocks another rule. I
found no wrong sign or coefficient, and no panic.

### What I tried
- About 32,000 random terms and 46,000 random rules, with sites, steps, deltas, symmetries, all three
  kinds of factor and `!=`, against a model of my own in two directions. No value changed. Each term
  was also subtracted from a renamed, shifted and swapped copy, and each pattern was planted in a
  term. Those only fell short beside an unsettled delta (question 4).
- 47,000 random contractions of gamma matrices under the rules of examples/gamma.ops. All finished.
- 22 malformed `!=` conditions, a file cut at every byte, CR LF, a link, the same file twice, the
  program's output as its input, and a full output device. Each was read or refused as it should be.
- Size: 300,000 written terms take 3.5 s, writing out a million values 3 s, and 12th powers of
  lattice actions under a second.

### Bug 1: normal ordering takes minutes
    ordered a, ad
    rule ccr: a ad -> ad a + 1
    expand a^40 ad^40
    stage order: repeat ccr

**Right answer:** 41 terms, in seconds. Replacing the leftmost `a ad` each time meets only 22,140
different products that need it, and a short Python script that does just that takes 0.8 s.

**What it did:** printed 41 terms after 199 s. With 20 for 40 it takes 2.7 s, with 30 it takes 32 s,
and with 50 I stopped it at 400 s. With 30 and `--history 1` it takes 5.7 GB. The coefficients are
right (checked in full for 20). README.md's warnings about time don't cover this.

### Bug 2: a rule that restates a contraction doesn't always "do nothing"
    indices i, j in 1..3
    commuting v(i), w(i), delta(i, j) kronecker
    rule contract: delta(i, j) v(j) -> delta(i, j) v(i)
    rule r: v(i) -> w(i)
    expand delta(i, j) v(j)
    stage s: repeat contract, r

**Right answer:** `w(i) delta(i, j)`, as with `r` alone. NOTES.md gives this very contraction, and
says that a rule that only restates one "is accepted, and does nothing".

**What it did:** exited with 1, and "stage s goes in circles". Without `repeat` it exits with 0 and
prints `v(i) delta(i, j)`, so `r` is silently not applied. A repeating stage with just
`delta(i, j) delta(j, k) -> delta(i, j) delta(i, k)` also goes in circles on that left side.

### For the owner to decide
README.md or NOTES.md names each of these gaps. I tried them, and none gives a warning.
1. **Should a stage stop if it can't replace a negative power?** `m -> m + g` turns `m + 1/m` into
   `m^-1 + m + g`, which mixes the old m with the new. `N -> 1 + m` and `m -> -1` leave `1/N` as it
   is, though it divides by zero. Only NOTES.md says that such powers stay.
2. **Should the order of rules decide 0/0?** With `g -> 1/m` and `m -> 0` in one repeating stage,
   `g m` comes to 1 or to 0, by which is listed first. With `m^2 -> 0` listed before `g -> 1/m^2`,
   `g m^2` is dropped, though it's 1.
3. **Should a match depend on the names of free sites?** The rule
   `sum(mu) delta(x+mu, y) U(x, mu) -> G(x, y)` replaces `sum(mu) delta(x+mu, y) U(x, mu) phi(x)`,
   and misses the same term with x and y exchanged.
4. **Unsettled deltas.** `delta(x+mu, x+nu) (phi(x+mu) - phi(x+nu))` stays as two terms, as you've
   accepted. But README.md's advice to write out the directions does nothing when they're free, as
   here. Such a delta also hides matches: `sum(x) phi(x) -> P` misses
   `sum(x, mu, nu) delta(x+mu, x+nu) phi(x)`.
5. **Should `!=` say when it couldn't tell?** `p(mu) -> 0 if mu != 4` leaves `sum(nu) p(nu)` whole,
   so a forgotten stage that writes out looks like a finished result. See the open question in
   NOTES.md.
6. **Should `N -> 3` reach the range `1..N`?** In one stage with `v(a) -> 1`, it turns `sum(a) v(a)`
   into `N`. And `sum(a) delta(a, 5)` is still 1.
7. **Are twelve indices needed?** That's three colors by four spins. The pattern
   `sum(a0, …, a11) eps(a0, …, a11) psi(a0) … psi(a11)` takes 72 s on one term that has
   `v(a11) psi(1)` for its last factor. Ten indices take 0.6 s.
8. **Should a pair of fermions pass an ordered factor?** With A ordered, `S -> p q` turns
   `A S - A p q` into `p q A - A p q`, and not 0.

## 2027-01-08, second review, of 03ffc03
Two more bugs: the README's gamma rules can't finish on some lattice terms, and a pattern with twelve
fermions takes minutes. I found no wrong sign or coefficient, and no panic. The code hasn't changed
since the review above, so its two bugs are still open, and the numbers here go on from its own.

### What I tried
- 16,000 terms with gamma matrices, tensors and fields at shifted sites, under the rules of
  examples/gamma.ops. 61 went in circles (bug 3).
- 19,700 random stages that don't repeat, each followed by writing out, against the same
  substitution made in the text. All agreed. For one term of each nonzero result I asked for the
  history, by number and as printed, and checked every sum, multiplier and sign in it.
- 1,200 fully contracted products of up to 90 tensors, each less a renamed and swapped copy. All that
  finished came to 0. Twelve were stopped at 20 s, and none with fewer than 36 tensors took over 5 s.
- Odd values for `--history` and `--max-rounds`, a folder as the file, and columns after Greek names.
- Size: the 100th power of a sum takes 3 s, `(1/2 + m/3)^1000` 12 s, and 20,000 rules on as many
  terms 23 s.

### Bug 3: sorting gamma matrices goes in circles beside shifted fields
    commuting V
    indices mu, nu in 1..4
    indices x in 1..V along mu
    commuting phi(x), delta(mu, nu) kronecker
    ordered gamma(mu)
    rule square: gamma(mu) gamma(mu) -> 1
    rule clifford: gamma(nu) gamma(mu) -> 2 delta(mu, nu) - gamma(mu) gamma(nu) if mu < nu
    expand sum(x, mu, nu) phi(x) phi(x-mu) phi(x-nu) gamma(mu) gamma(nu)
    stage s: repeat square, clifford

**Right answer:** the stage finishes, with the term as it is or as
`sum(x, mu) phi(x) phi(x) phi(x+mu)`, which it equals. These are README.md's own rules, and `<` is its
way to aim an identity. The gammas are written in order, and the mirror image, with `x+mu` and
`x+nu`, does finish, with the term as it is.

**What it did:** exited with 1, and "stage s goes in circles", so the whole run has no result. With
no stage, the term is printed with its gammas out of order, as
`sum(x, mu, nu) phi(x) phi(x+mu) phi(x+mu-nu) gamma(nu) gamma(mu)`. These go in circles too:
- `sum(x) (sum(mu) gamma(mu) (phi(x+mu) - phi(x-mu)))^3`, and its fourth power.
- `sum(x) (sum(mu) gamma(mu) (A(x, mu) - A(x-mu, mu)))^2`, with A commuting.

Writing out the directions first gives the right value for the term above.

### Bug 4: finding six fermion bilinears among eight takes minutes
    indices i, j in 1..12
    commuting X, M(i, j), K(i, j)
    anticommuting pb(i), p(i)
    rule r: sum(i1, j1, i2, j2, i3, j3, i4, j4, i5, j5, i6, j6)
      pb(i1) K(i1, j1) p(j1) pb(i2) K(i2, j2) p(j2) pb(i3) K(i3, j3) p(j3)
      pb(i4) K(i4, j4) p(j4) pb(i5) K(i5, j5) p(j5) pb(i6) K(i6, j6) p(j6) -> X
    expand (sum(i, j) pb(i) M(i, j) p(j))^2 (sum(i, j) pb(i) K(i, j) p(j))^6
    stage s: r

**Right answer:** one term, at once. There's one term to search, and the pattern is a factor of it.
With K declared before M, the same answer takes 0.004 s.

**What it did:** printed that term after 98 s. With seven K's in the pattern and the term, I stopped
it at 480 s. README.md only warns of symmetric and antisymmetric factors, and this has none.
Commuting factors are slow too: `sum(x1, …, x12) phi(x1) … phi(x12) -> X` takes 60 s on the 13 terms
of `(sum(x) phi(x) + sum(x) phi(x)^2)^12`.

### For the owner to decide
None of these gives a warning.

9. **Should a rule that contradicts a declaration be refused?** Gamma matrices change sign when
   they're swapped, so it's natural to declare them `anticommuting`. Then
   `gamma(mu) gamma(mu) -> 1` is accepted, and `(gamma(1) + gamma(2))^2` comes to 0, and not 2.
   README.md does say that such a square is 0.
10. **Should a product of scalars be replaced in a divisor?** `g^2 N -> lam` turns
    `g^2 N + 1/(g^2 N)` into `g^-2 N^-1 + lam`, though `N -> 3` does replace `1/N`.
11. **Should `N^1/2` be refused, as `1/2N` is?** It's read as `1/2 N`, where a root may be meant.
12. **Should a history quote a long product in full each time?** For `1/2 (v(1) + … + v(10000))` with
    `v(i) -> 1`, a file of 99 KB, `--history 1` prints 990 MB. Without the brackets it prints 0.9 MB.
