import ./factor { Symbol }

// Each letter is a factor: c commutes, a anticommutes and o is ordered. The digit is its rank.
fn sorted(row_text: Str) -> Text {
  var row = row_text.words().map(word => {
    exchange = Exchange.all.first_where(kind => kind.name[0] == word[0]) else panic("no such kind")
    Ranked { rank: word[1] - '0', factor: Factor { symbol: Symbol { id: 0, exchange } } }
  })

  sign = sort(edit row)
  words = row.map(item => "{item.factor.symbol.exchange.name.first_bytes(1)}{item.rank}")
  "{sign} {words.join(" ")}"
}

test sorted {
  ""               => "plus "
  "c2 c1"          => "plus c1 c2"
  "a2 a1"          => "minus a1 a2"
  "a1 a1"          => "plus a1 a1"
  "a3 a1 a2"       => "plus a1 a2 a3"
  "a3 c2 a1"       => "minus a1 c2 a3"
  "o3 o2 c1"       => "plus c1 o3 o2"
  "a5 a4 o3 a2 a1" => "plus a4 a5 o3 a1 a2"
}
