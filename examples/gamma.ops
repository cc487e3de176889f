# Euclidean gamma matrices in four dimensions.
indices mu, nu, rho in 1..4
commuting m, p(mu), delta(mu, nu) kronecker
ordered D, gamma(mu)

rule dirac: D -> m + sum(mu) p(mu) gamma(mu)
rule square: gamma(mu) gamma(mu) -> 1
rule clifford: gamma(nu) gamma(mu) -> 2 delta(mu, nu) - gamma(mu) gamma(nu) if mu < nu

expand sum(mu) gamma(mu) D gamma(mu)

stage substitute: dirac
stage contract: repeat square, clifford
