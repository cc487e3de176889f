// Reads and prints a single product, such as `sum(i) m^2 psi(i) M(i, 1)`.
import scan { Scanner }
import ./declarations { DeclaredSymbol, Declarations }
import ./factor { Factor, Index, IndexName }
import ./fraction { Fraction }
import ./monomial { Monomial, Power, Range, Term }
import ./site { Site, Step, Steps }
import ./tokens

// Reads the `(i, j)` after `sum`.
pub fn read_summed_names(edit input: Scanner, declared: Declarations) -> List<IndexName> {
  var names = List<IndexName>()
  input.expect_token("(")
  tokens.each_in_list(edit input, (edit item) => {
    at = tokens.next_offset(edit item)
    name = declared.read_index_name(edit item)
    if names.has(name) { fail item.error_at(at, "this index is listed twice") }
    names.push(name)
  })

  input.expect_token(")")
  names
}

// Reads the `^2` or `^-1` that may come next.
pub fn read_exponent(edit input: Scanner) -> Int? {
  if not input.eat_token("^") { return none }
  is_negative = input.eat_token("-")
  magnitude = tokens.read_count(edit input)

  // On paper 1/g^2N means 1/(g^2 N), and here it would mean N/g^2.
  if tokens.touches_word(input) and tokens.is_at_name(input) { fail tokens.missing_space(input) }
  if is_negative { -magnitude } else { magnitude }
}

// Reads one symbol with its indices.
pub fn read_factor(edit input: Scanner, declared: Declarations) -> Monomial {
  entry = declared.read_symbol(edit input)
  if entry.slots.is_empty() and is_at_indices(input, declared) {
    fail input.error("{entry.name} takes no indices: to multiply, write a space or `*`")
  }

  if entry.is_scalar() {
    return Monomial { powers: [Power { symbol: entry.symbol, exponent: 1 }] }
  }

  var sites = List<Site>()
  for slot, range in entry.slots {
    if not input.eat_token(if slot == 0 { "(" } else { "," }) { fail wrong_count(input, entry) }
    index = read_index(edit input, declared, range)
    sites.push(Site { index, steps: read_steps(edit input, declared, range) })
  }

  if not sites.is_empty() and not input.eat_token(")") { fail wrong_count(input, entry) }

  Monomial { factors: [Factor.of_sites(entry.symbol, sites)] }
}

// Whether `(2)` or `(i, j)` follows with no space, as opposed to a factor such as `(1 + m)`.
fn is_at_indices(input: Scanner, declared: Declarations) -> Bool {
  var ahead = input
  if not ahead.eat("(") { return false }

  _ = ahead.skip_to_token()
  word = ahead.eat_chars_while(tokens.continues_word)
  is_index = word.to_int() is not none or declared.find_index(word) is not none
  is_index and tokens.peek_byte(ahead) is some(',' | ')')
}

fn wrong_count(input: Scanner, entry: DeclaredSymbol) -> scan.ParseError {
  input.error("{entry.name} takes {entry.slots.size.with_noun("index", "indices")} in parentheses")
}

// Reads a name or a number of this range, with no steps.
pub fn read_index(edit input: Scanner, declared: Declarations, range: Range) -> Index {
  at = tokens.next_offset(edit input)
  example = declared.index_text(IndexName { id: range.id })
  if input.peek() is some(c) and c.is_digit() {
    if declared.directions_of(range) is not none {
      fail input.error_at(at, "a number can't stand as a site")
    }

    number = tokens.read_count(edit input)
    if number < range.first or (range.last is :number(last) and number > last) {
      fail input.error_at(at, "{number} is outside the range of {example}")
    }

    return :number(number)
  }

  name = declared.read_index_name(edit input)
  if declared.range_of(name) != range {
    fail input.error_at(at, "expected an index of the same kind as {example}")
  }

  :free(name)
}

// Reads the `+mu-nu` that may follow an index of this range, and keeps the steps as they're
// written.
fn read_steps(edit input: Scanner, declared: Declarations, range: Range) -> Steps {
  var steps = Steps()
  while declared.has_sites() and tokens.peek_byte(input) is some('+' | '-') {
    at = tokens.next_offset(edit input)
    directions =
      declared.directions_of(range) else fail input.error_at(at, "only a site can take a step")
    count = if input.eat_token("+") {
      1
    } else {
      input.expect_token("-")
      -1
    }

    steps.push(Step { direction: read_index(edit input, declared, directions), count })
  }

  steps
}

// Reads an optional `sum(…)` and then one or more factors, and keeps them in the order written.
pub fn read_monomial(edit input: Scanner, declared: Declarations) -> Monomial {
  var summed_names = List<IndexName>(), product = Monomial {}
  if tokens.eat_word(edit input, "sum") { summed_names = read_summed_names(edit input, declared) }
  loop {
    product = product.times(read_raised_factor(edit input, declared))
    if not input.eat_token("*") and not tokens.is_at_name(input) { break }
  }

  for name in summed_names { product = product.summed_over(name, declared.range_of(name)) }
  product
}

fn read_raised_factor(edit input: Scanner, declared: Declarations) -> Monomial {
  at = tokens.next_offset(edit input)
  base = read_factor(edit input, declared)
  exponent = read_exponent(edit input) else return base
  if base.powers is [power] { return Monomial { powers: [Power { ..power, exponent }] } }
  if exponent < 0 {
    fail input.error_at(at, "only a scalar can have a negative exponent")
  }

  // allow(slow-guard): this runs once, as a pattern is read.
  Monomial { factors: List.filled(exponent, base.factors[0]) }
}

// No summed index is printed with a name in `free_names`, or one that's free in its own term.
pub data Printer { declared: Declarations, free_names: Set<IndexName> }

// The text begins with its sign, as in `- 1/2 m sum(i) v(i)`, and can be read back.
pub fn Printer.term_text(self, term: Term) -> Text {
  sign = term.coefficient.sign()
  magnitude = term.coefficient.times_sign(sign)
  var words: List<Text> = [if sign is :minus { "-" } else { "+" }]
  if magnitude != Fraction(1) or term.monomial == Monomial {} { words.push("{magnitude}") }
  (words + @words_of(term.monomial)).join(" ")
}

fn Printer.words_of(self, monomial: Monomial) -> List<Text> {
  var words = monomial.powers.map(power => {
    name = @declared.symbols[power.symbol.id].name
    if power.exponent == 1 { "{name}" } else { "{name}^{power.exponent}" }
  })

  summed_names = @choose_names(monomial).map(name => @declared.index_text(name))
  if not summed_names.is_empty() { words.push("sum({summed_names.join(", ")})") }

  for factor in monomial.factors {
    name = @declared.symbols[factor.symbol.id].name
    indices = factor.sites().map(each => @site_text(each, summed_names))
    words.push(if indices.is_empty() { name } else { "{name}({indices.join(", ")})" })
  }

  words
}

fn Printer.site_text(self, shown: Site, summed_names: [Text]) -> Text {
  var text = @index_text(shown.index, summed_names)
  for step in shown.steps {
    sign = if step.count < 0 { "-" } else { "+" }
    text += "{sign}{@index_text(step.direction, summed_names)}".repeat(step.count.abs())
  }

  text
}

fn Printer.index_text(self, index: Index, summed_names: [Text]) -> Text {
  match index {
    :number(number) => "{number}"
    :free(name) => @declared.index_text(name)
    :summed(id) => summed_names[id]
  }
}

// Each sum gets the first unused name of its kind. After those come x1, x2 and so on.
fn Printer.choose_names(self, monomial: Monomial) -> List<IndexName> {
  // No two sums share a name, and none catches a free index.
  claim result.size == monomial.sums.size and result.all_distinct(name => name)
  claim every name in result {
    not @free_names.has(name)
      and every factor in monomial.factors { not factor.has_use_of(:free(name)) }
  }

  // A history also shows terms that canceled, whose names may be missing from `free_names`.
  var chosen = List<IndexName>()
  for range in monomial.sums {
    declared_count = @declared.indices.count(index => index.range == range)
    var name = IndexName { id: range.id }, tried = 0
    while chosen.has(name) or @free_names.has(name) or monomial.uses_of(:free(name)) > 0 {
      tried += 1
      name = if tried < declared_count {
        IndexName { id: range.id + tried }
      } else {
        IndexName { id: range.id, suffix: tried - declared_count + 1 }
      }
    }

    chosen.push(name)
  }

  chosen
}
