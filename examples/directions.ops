# A plaquette needs two different directions. The other four paths go out and back.
commuting V, P
indices mu, nu in 1..4
indices x in 1..V along mu
ordered U(x, mu), Ud(x, mu)

rule plaquette: sum(x) U(x, mu) U(x+mu, nu) Ud(x+nu, mu) Ud(x, nu) -> V P if mu != nu
rule out: U(x, mu) Ud(x, mu) -> 1

expand sum(x, mu, nu) U(x, mu) U(x+mu, nu) Ud(x+nu, mu) Ud(x, nu)

stage directions: sum(mu)
stage plaquettes: plaquette
stage unitarity: repeat out
