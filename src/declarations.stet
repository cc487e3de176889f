// The declared indices and symbols. They have separate names, so `a` can be both a lattice spacing
// and a color index.
import scan { Scanner }
import ./factor { Exchange, IndexName, Symbol, Symmetry }
import ./monomial { Range, UpperBound }
import ./tokens

// A site has `directions`, the range of the indices that it can step along.
pub data DeclaredIndex { name: Text, range: Range, directions: Range? = none }

// `slots` has the range of each of the symbol's indices.
pub data DeclaredSymbol { name: Text, symbol: Symbol, slots: List<Range> }

pub fn DeclaredSymbol.is_scalar(self) -> Bool {
  @symbol.exchange is :commuting and @slots.is_empty()
}

// The id of an IndexName or a Symbol is its position here.
pub type Declarations {
  pub readonly indices: List<DeclaredIndex>,
  pub readonly symbols: List<DeclaredSymbol>,
}

pub fn Declarations.new() -> Declarations { Declarations { indices: [], symbols: [] } }

pub fn Declarations.range_of(self, name: IndexName) -> Range { @indices[name.id].range }

// Returns none unless `range` is that of sites.
pub fn Declarations.directions_of(self, range: Range) -> Range? { @indices[range.id].directions }

pub fn Declarations.has_sites(self) -> Bool { @indices.any(index => index.directions is not none) }

pub fn Declarations.is_site(self, name: IndexName) -> Bool {
  @indices[name.id].directions is not none
}

pub fn Declarations.index_text(self, name: IndexName) -> Text {
  stem = @indices[name.id].name
  if name.suffix is some(suffix) { "{stem}{suffix}" } else { stem }
}

pub fn Declarations.read_symbol(self, edit input: Scanner) -> DeclaredSymbol {
  name = tokens.read_name(edit input, "a symbol")
  @symbols.first_where(declared => declared.name == name.text)
    else fail input.error_at(name.at, "the symbol {name.text} isn't declared")
}

pub fn Declarations.read_index_name(self, edit input: Scanner) -> IndexName {
  name = tokens.read_name(edit input, "an index")
  @find_index(name.text) else fail input.error_at(name.at, "the index {name.text} isn't declared")
}

// Declaring x also declares x0, x1, x2 and so on, but not x01.
pub fn Declarations.find_index(self, text: Str) -> IndexName? {
  stem_size = text.find_in(tokens.digits) else text.size
  id = try @indices.find_where(declared => declared.name == text[..stem_size])
  if stem_size == text.size { return IndexName { id } }

  name = IndexName { id, suffix: try Size.of(try text[stem_size..].to_int()) }
  if @index_text(name) == text { name } else { none }
}

// Reads a declaration if one comes next, and returns whether it did.
pub fn Declarations.read_declaration(edit self, edit input: Scanner) -> Bool {
  if tokens.eat_word(edit input, "indices") {
    @declare_indices(edit input)
    return true
  }

  for exchange in Exchange.all {
    if tokens.eat_word(edit input, exchange.name) {
      tokens.each_in_list(edit input, (edit item) => @declare_symbol(edit item, exchange))
      return true
    }
  }

  false
}

// Reads `mu, nu in 1..4` or `x, y in 1..V along mu`.
fn Declarations.declare_indices(edit self, edit input: Scanner) {
  var names = List<tokens.Name>()
  tokens.each_in_list(edit input, (edit item) => names.push(tokens.read_name(edit item, "a name")))
  if not tokens.eat_word(edit input, "in") {
    fail input.error("expected a range, such as `in 1..4`")
  }

  range = @read_range(edit input)
  directions = @read_directions(edit input, range)
  for name in names {
    if name.text.find_in(tokens.digits) is not none {
      fail input.error_at(name.at, "declare an index without digits: x also declares x1, x2, ...")
    }

    if @find_index(name.text) is not none {
      fail input.error_at(name.at, "the index {name.text} is already declared")
    }

    @indices.push(DeclaredIndex { name: name.text, range, directions })
  }
}

// A range's id is that of its first index.
fn Declarations.read_range(self, edit input: Scanner) -> Range {
  at = tokens.next_offset(edit input)
  first = tokens.read_count(edit input)
  input.expect_token("..")
  last: UpperBound = if tokens.is_at_name(input) {
    size = @read_symbol(edit input)
    if not size.is_scalar() {
      fail input.error_at(at, "a range ends at a number, or a commuting symbol with no indices")
    }

    if first != 1 {
      fail input.error_at(at, "a range that ends at a symbol has to start at 1")
    }

    :scalar(size.symbol)
  } else {
    number = tokens.read_count(edit input)
    if number < first { fail input.error_at(at, "this range is empty") }
    :number(number)
  }

  Range { id: @indices.size, first, last }
}

// Reads the `along mu` that may follow a range. It needn't be a keyword, since no statement starts
// with a name.
fn Declarations.read_directions(self, edit input: Scanner, sites: Range) -> Range? {
  along_at = tokens.next_offset(edit input)
  if not tokens.eat_word(edit input, "along") { return none }
  if sites.last is not :scalar(_) {
    fail input.error_at(along_at, "a range of sites has to end at a scalar, as in `1..V`")
  }

  at = tokens.next_offset(edit input)
  name = @read_index_name(edit input)
  if @is_site(name) { fail input.error_at(at, "directions can't be sites") }
  @range_of(name)
}

// Reads `m`, `psi(x)` or `F(mu, nu) antisymmetric`.
fn Declarations.declare_symbol(edit self, edit input: Scanner, exchange: Exchange) {
  name = tokens.read_name(edit input, "a name")
  if @symbols.any(declared => declared.name == name.text) {
    fail input.error_at(name.at, "the symbol {name.text} is already declared")
  }

  var slots = List<Range>()
  if input.eat_token("(") {
    tokens.each_in_list(
      edit input,
      (edit item) => slots.push(@range_of(@read_index_name(edit item))),
    )
    input.expect_token(")")
  }

  symbol = Symbol { id: @symbols.size, exchange, symmetry: read_symmetry(edit input) }
  declared = DeclaredSymbol { name: name.text, symbol, slots }
  if @symmetry_problem(declared) is some(problem) { fail input.error_at(name.at, problem) }
  @symbols.push(declared)
}

fn read_symmetry(edit input: Scanner) -> Symmetry {
  for symmetry in [Symmetry.symmetric, :antisymmetric, :kronecker] {
    if tokens.eat_word(edit input, symmetry.name) { return symmetry }
  }

  :unsymmetric
}

fn Declarations.symmetry_problem(self, declared: DeclaredSymbol) -> Text? {
  slots = declared.slots
  if declared.symbol.symmetry is :unsymmetric { return none }
  if slots.size < 2 or slots.any(range => range != slots[0]) {
    return "a symmetry needs two or more indices, all of one kind"
  }

  if declared.symbol.symmetry is not :kronecker { return none }
  if slots.size != 2 or declared.symbol.exchange is not :commuting {
    return "a Kronecker delta commutes, and has two indices"
  }

  // With two names for one delta, equal terms wouldn't be collected.
  existing =
    try @symbols.first_where(other => other.symbol.symmetry is :kronecker and other.slots == slots)
  "these indices already have the Kronecker delta {existing.name}"
}
