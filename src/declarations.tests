fn declare(source: Str) -> Declarations {
  var input = tokens.scanner(source), declared = Declarations()
  while declared.read_declaration(edit input) {}
  input.expect_end()
  declared
}

test "declarations give each symbol its kind and the ranges of its indices" {
  declared = declare("commuting N, a  # sizes\n indices a, b in 1..N ordered ψ̄(a, b2) symmetric")
  color = Range { id: 0, first: 1, last: :scalar(Symbol { id: 0, exchange: :commuting }) }
  expect declared.symbols[2] == DeclaredSymbol {
    name: "ψ̄",
    symbol: Symbol { id: 2, exchange: :ordered, symmetry: :symmetric },
    slots: [color, color],
  }
}

fn refusal(source: Str) -> Text {
  _ = declare("indices i, j in 1..3 indices x in 0..7\n{source}") catch e {
    return "{e.column}: {e.message}"
  }

  "accepted"
}

test refusal {
  "commuting f(x0, x12)"                           => "accepted"
  "commuting f(x01)"                               => "13: the index x01 isn't declared"
  "commuting f(k)"                                 => "13: the index k isn't declared"
  "commuting sum"                                  => "11: expected a name"
  "commuting m ordered m"                          => "21: the symbol m is already declared"
  "indices i in 1..2"                              => "9: the index i is already declared"
  "indices k1 in 1..2"                             => "9: declare an index without digits: x also declares x1, x2, ..."
  "indices k"                                      => "10: expected a range, such as `in 1..4`"
  "indices k in 2..1"                              => "14: this range is empty"
  "indices k in 1..99999999999999999999"           => "17: this number is too large"
  "indices k in 1..N"                              => "17: the symbol N isn't declared"
  "commuting N indices k in 0..N"                  => "26: a range that ends at a symbol has to start at 1"
  "ordered N indices k in 1..N"                    => "24: a range ends at a number, or a commuting symbol with no indices"
  "commuting f(i, x) symmetric"                    => "11: a symmetry needs two or more indices, all of one kind"
  "ordered d(i, j) kronecker"                      => "9: a Kronecker delta commutes, and has two indices"
  "commuting d(i, j) kronecker, e(i, j) kronecker" => "30: these indices already have the Kronecker delta d"
}

test "sites end at a scalar, and their directions aren't sites" {
  expect refusal("commuting V indices y in 1..V along j2") == "accepted"
  expect refusal("indices y in 1..8 along i")
    == "19: a range of sites has to end at a scalar, as in `1..V`"
  expect refusal("commuting V indices y in 1..V along y") == "37: the index y isn't declared"
  expect refusal("commuting V indices y in 1..V along 4") == "37: expected an index"
  expect refusal("commuting V indices y in 1..V along i indices z in 1..V along y")
    == "63: directions can't be sites"
}

test "`along` is still a name" {
  declared = declare("commuting along  indices along in 1..2  indices x in 1..along along along")
  expect declared.indices.map(index => index.directions) == [none, some(declared.indices[0].range)]
}
