# Reviews

## 2027-01-08, of 8a15d2f
Two bugs: one is slowness, and one is a harmless rule that stops a stage or blocks another rule. I
found no wrong sign or coefficient, and no panic.

### What I tried
- About 32,000 random terms and 46,000 random rules, with sites, steps, deltas, symmetries, all three
  kinds of factor and `!=`, against a model of my own in two directions. No value changed. Each term
  was also subtracted from a renamed, shifted and swapped copy, and each pattern was planted in a
  term. Those only fell short beside an unsettled delta (question 4).
- 47,000 random contractions of gamma matrices under the rules of examples/gamma.ops. All finished.
- 22 malformed `!=` conditions, a file cut at every byte, CR LF, a link, the same file twice, the
  program's output as its input, and a full output device. Each was read or refused as it should be.
- Size: 300,000 written terms take 3.5 s, writing out a million values 3 s, and 12th powers of
  lattice actions under a second.

### Bug 1: normal ordering takes minutes
    ordered a, ad
    rule ccr: a ad -> ad a + 1
    expand a^40 ad^40
    stage order: repeat ccr

**Right answer:** 41 terms, in seconds. Replacing the leftmost `a ad` each time meets only 22,140
different products that need it, and a short Python script that does just that takes 0.8 s.

**What it did:** printed 41 terms after 199 s. With 20 for 40 it takes 2.7 s, with 30 it takes 32 s,
and with 50 I stopped it at 400 s. With 30 and `--history 1` it takes 5.7 GB. The coefficients are
right (checked in full for 20). README.md's warnings about time don't cover this.

### Bug 2: a rule that restates a contraction doesn't always "do nothing"
    indices i, j in 1..3
    commuting v(i), w(i), delta(i, j) kronecker
    rule contract: delta(i, j) v(j) -> delta(i, j) v(i)
    rule r: v(i) -> w(i)
    expand delta(i, j) v(j)
    stage s: repeat contract, r

**Right answer:** `w(i) delta(i, j)`, as with `r` alone. NOTES.md gives this very contraction, and
says that a rule that only restates one "is accepted, and does nothing".

**What it did:** exited with 1, and "stage s goes in circles". Without `repeat` it exits with 0 and
prints `v(i) delta(i, j)`, so `r` is silently not applied. A repeating stage with just
`delta(i, j) delta(j, k) -> delta(i, j) delta(i, k)` also goes in circles on that left side.

### For the owner to decide
README.md or NOTES.md names each of these gaps. I tried them, and none gives a warning.
1. **Should a stage stop if it can't replace a negative power?** `m -> m + g` turns `m + 1/m` into
   `m^-1 + m + g`, which mixes the old m with the new. `N -> 1 + m` and `m -> -1` leave `1/N` as it
   is, though it divides by zero. Only NOTES.md says that such powers stay.
2. **Should the order of rules decide 0/0?** With `g -> 1/m` and `m -> 0` in one repeating stage,
   `g m` comes to 1 or to 0, by which is listed first. With `m^2 -> 0` listed before `g -> 1/m^2`,
   `g m^2` is dropped, though it's 1.
3. **Should a match depend on the names of free sites?** The rule
   `sum(mu) delta(x+mu, y) U(x, mu) -> G(x, y)` replaces `sum(mu) delta(x+mu, y) U(x, mu) phi(x)`,
   and misses the same term with x and y exchanged.
4. **Unsettled deltas.** `delta(x+mu, x+nu) (phi(x+mu) - phi(x+nu))` stays as two terms, as you've
   accepted. But README.md's advice to write out the directions does nothing when they're free, as
   here. Such a delta also hides matches: `sum(x) phi(x) -> P` misses
   `sum(x, mu, nu) delta(x+mu, x+nu) phi(x)`.
5. **Should `!=` say when it couldn't tell?** `p(mu) -> 0 if mu != 4` leaves `sum(nu) p(nu)` whole,
   so a forgotten stage that writes out looks like a finished result. See the open question in
   NOTES.md.
6. **Should `N -> 3` reach the range `1..N`?** In one stage with `v(a) -> 1`, it turns `sum(a) v(a)`
   into `N`. And `sum(a) delta(a, 5)` is still 1.
7. **Are twelve indices needed?** That's three colors by four spins. The pattern
   `sum(a0, …, a11) eps(a0, …, a11) psi(a0) … psi(a11)` takes 72 s on one term that has
   `v(a11) psi(1)` for its last factor. Ten indices take 0.6 s.
8. **Should a pair of fermions pass an ordered factor?** With A ordered, `S -> p q` turns
   `A S - A p q` into `p q A - A p q`, and not 0.
