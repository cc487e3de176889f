# The Grassmann integral of exp(-psibar M psi) over two sites, which is det M.
indices x, y in 1..2
commuting S, M(x, y)
anticommuting psibar(x), psi(x)

rule action: S
  -> psibar(1) M(1, 1) psi(1) + psibar(1) M(1, 2) psi(2)
   + psibar(2) M(2, 1) psi(1) + psibar(2) M(2, 2) psi(2)
rule measure: psi(1) psibar(1) psi(2) psibar(2) -> 1

expand (-S)^2 / 2  # the only order that has every field once

stage fields: action
stage integrate: measure
