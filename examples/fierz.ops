# The color factor tr(T^A T^B T^A T^B) of SU(N), which is -(N^2 - 1) / (4 N).
commuting N, gluons
indices a, b, c, d in 1..N
indices A, B in 1..gluons
commuting T(A, a, b), delta(a, b) kronecker

rule fierz: sum(A) T(A, a, b) T(A, c, d)
  -> 1/2 delta(a, d) delta(b, c) - 1/(2 N) delta(a, b) delta(c, d)

expand sum(A, B, a, b, c, d) T(A, a, b) T(B, b, c) T(A, c, d) T(B, d, a)

stage color: repeat fierz
