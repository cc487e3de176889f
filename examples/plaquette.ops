# tr H^4 for the hopping matrix H in four directions. P is the mean plaquette.
commuting V, P
indices mu, nu in 1..4
indices x, y, z, w in 1..V along mu
commuting delta(x, y) kronecker
ordered H(x, y), U(x, mu), Ud(x, mu)

rule hop: H(x, y) -> sum(mu) (U(x, mu) delta(x+mu, y) + Ud(x-mu, mu) delta(x-mu, y))
rule out: U(x, mu) Ud(x, mu) -> 1
rule back: Ud(x, mu) U(x, mu) -> 1
rule p1: sum(x) U(x, mu) U(x+mu, nu) Ud(x+nu, mu) Ud(x, nu) -> V P
rule p2: sum(x) U(x+mu, nu) Ud(x+nu, mu) Ud(x, nu) U(x, mu) -> V P
rule p3: sum(x) Ud(x+nu, mu) Ud(x, nu) U(x, mu) U(x+mu, nu) -> V P
rule p4: sum(x) Ud(x, nu) U(x, mu) U(x+mu, nu) Ud(x+nu, mu) -> V P

expand sum(x, y, z, w) H(x, y) H(y, z) H(z, w) H(w, x)

stage hops: hop
stage directions: sum(mu)
stage unitarity: repeat out, back
stage plaquettes: p1, p2, p3, p4
