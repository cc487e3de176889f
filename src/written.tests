// What a written expression means. It's worked out in the model's numbers straight from its tree,
// without the program's parser or any expanding. A sum just gives its name each value in turn.
import random
import ./declarations { DeclaredSymbol }
import ./factor { IndexName }
import ./model { Value }
import ./monomial { Range, Term }
import ./samples { pick }

pub type Slot =
  | number(Int)
  | named(IndexName)
  | stepped(from: Slot, direction: Slot, is_forward: Bool)

pub type Written =
  | number(Int)
  | symbol(DeclaredSymbol, List<Slot>)
  | negated(Written)
  | plus(Written, Written)
  | minus(Written, Written)
  | times(Written, Written)
  | over(Written, Written)
  | power(Written, Int)
  | sum(List<IndexName>, Written)

// `bound` has the indices of the enclosing sums, and `choice` gives the others their values.
data Scope { choice: Int, bound: Map<IndexName, Int> = Map(), definitions: Definitions = Map() }

// What some symbols stand for, by name. Each takes one index, which its definition calls by the
// first name of its kind.
pub type Definitions = Map<Text, Written>

pub const j = IndexName { id: 1 }

pub fn summed(names: Text, take body: Written) -> Written {
  :sum(
    names.words().map(name => samples.declared.find_index(name) else panic("no such index")),
    body,
  )
}

pub fn has_value(given: Written, terms: [Term], definitions: Definitions = Map()) -> Bool {
  model.choices.all(
    choice => given.value(Scope { choice, definitions }) == model.value(terms, choice)
  )
}

fn Written.value(self, scope: Scope) -> Value {
  match self {
    :number(number) => model.constant(number)
    :symbol(entry, slots) => {
      values = slots.map(slot => slot.value(scope))
      definition = scope.definitions.get(entry.name) else return model.symbol_value(entry, values)
      bound = Map.of_pairs([(IndexName { id: entry.slots[0].id }, values[0])])
      definition.value(Scope { choice: scope.choice, bound })
    }
    :negated(operand) => model.times(model.constant(-1), operand.value(scope))
    :plus(left, right) => model.plus(left.value(scope), right.value(scope))
    :minus(left, right) => model.plus(left.value(scope), Written.negated(right).value(scope))
    :times(left, right) => model.times(left.value(scope), right.value(scope))
    :over(left, right) => model.times(left.value(scope), model.reciprocal(right.value(scope)))
    :power(base, exponent) => {
      factor = base.value(scope)
      var product = model.constant(1)
      for _ in 0..exponent.abs() { product = model.times(product, factor) }
      if exponent < 0 { model.reciprocal(product) } else { product }
    }
    :sum(names, body) => {
      name = names.first() else return body.value(scope)
      var total = model.constant(0), inner = scope
      for number in model.values_in(samples.declared.range_of(name)) {
        inner.bound[name] = number
        total = model.plus(total, Written.sum(copy names[1..], body).value(inner))
      }

      total
    }
  }
}

fn Slot.value(self, scope: Scope) -> Int {
  match self {
    :number(number) => number
    :named(name) => scope.bound.get(name) else model.free_value(name, scope.choice)
    :stepped(from, direction, is_forward) =>
      model.neighbor(from.value(scope), direction.value(scope), if is_forward { 1 } else { -1 })
  }
}

// The text has only the parentheses that it needs, so reading it tests the operators' precedence.
pub fn Written.text(self) -> Text {
  match self {
    :negated(operand) => "-{operand.product_text()}"
    :plus(left, right) => "{left.text()} + {right.product_text()}"
    :minus(left, right) => "{left.text()} - {right.product_text()}"
    else => @product_text()
  }
}

// A sum covers the rest of its product, so it needs parentheses unless it's last.
fn Written.product_text(self, is_last: Bool = true) -> Text {
  match self {
    :sum(names, body) if is_last =>
      "sum({names.map(name => samples.declared.index_text(name)).join(", ")}) {body.product_text()}"
    :times(left, right) => {
      rest = right.product_text(is_last)
      "{left.product_text(false)} {if rest[0].is_digit() { "* " } else { "" }}{rest}"
    }
    :over(left, right) => "{left.product_text(false)} / {right.power_text()}"
    else => @power_text()
  }
}

fn Written.power_text(self) -> Text {
  if self is :power(base, exponent) { "{base.atom_text()}^{exponent}" } else { @atom_text() }
}

fn Written.atom_text(self) -> Text {
  match self {
    :number(number) => "{number}"
    :symbol(entry, slots) if slots.is_empty() => entry.name
    :symbol(entry, slots) => "{entry.name}({slots.map(slot => slot.text()).join(", ")})"
    else => "({@text()})"
  }
}

fn Slot.text(self) -> Text {
  match self {
    :number(number) => "{number}"
    :named(name) => samples.declared.index_text(name)
    :stepped(from, direction, is_forward) =>
      "{from.text()}{if is_forward { "+" } else { "-" }}{direction.text()}"
  }
}

// An expression in the named symbols, which multiplies at most `size` factors and sums together.
// Each kind of index has just two names, so sums often reuse a name that's free or summed outside.
pub fn random_expression(edit rng: random.Rng, names: Text, size: Int) -> Written {
  if size <= 1 {
    return if rng.chance(0.1) { :number(rng.below(4)) } else { random_symbol(edit rng, names) }
  }

  part = rng.between(1, size - 1)
  ranges = samples.symbols_named(names).flat_map(entry => entry.slots)
  match rng.below(12) {
    0 => :negated(random_expression(edit rng, names, size))
    1 => :plus(
      random_expression(edit rng, names, size - 1),
      random_expression(edit rng, names, part),
    )
    2 => :minus(
      random_expression(edit rng, names, part),
      random_expression(edit rng, names, size - 1),
    )
    3 => :over(random_expression(edit rng, names, size - 1), random_divisor(edit rng))
    4 => {
      exponent = rng.below(min(size, 3) + 1)
      :power(random_expression(edit rng, names, size / max(exponent, 1)), exponent)
    }
    5..=8 if not ranges.is_empty() => {
      var summed = List<IndexName>()
      for _ in 0..min(part, 2) {
        summed.push_unique(random_name(edit rng, pick(edit rng, ranges)))
      }

      :sum(summed, random_expression(edit rng, names, size - summed.size))
    }
    else => :times(
      random_expression(edit rng, names, part),
      random_expression(edit rng, names, size - part),
    )
  }
}

pub fn random_symbol(edit rng: random.Rng, names: Text) -> Written {
  entry = pick(edit rng, samples.symbols_named(names))
  :symbol(entry, entry.slots.map(range => random_slot(edit rng, range)))
}

// Something that expands to one nonzero product of numbers and scalars.
fn random_divisor(edit rng: random.Rng) -> Written {
  match rng.below(9) {
    0 => :negated(random_divisor(edit rng))
    1 => :times(random_divisor(edit rng), random_divisor(edit rng))
    2 => :power(random_divisor(edit rng), rng.between(-2, 2))
    3 => :sum([IndexName { id: rng.below(samples.declared.indices.size) }], :number(1))
    4..=6 => :symbol(pick(edit rng, samples.symbols_named("N m")), [])
    else => :number(rng.between(1, 6))
  }
}

fn random_name(edit rng: random.Rng, range: Range) -> IndexName {
  IndexName { id: range.id + rng.below(2) }
}

fn random_slot(edit rng: random.Rng, range: Range) -> Slot {
  if samples.declared.directions_of(range) is some(directions) {
    from = Slot.named(random_name(edit rng, range))
    if rng.chance(0.3) { return from }
    return :stepped(from, random_slot(edit rng, directions), rng.chance(0.5))
  }

  if rng.chance(0.15) {
    :number(range.first + rng.below(2))
  } else {
    :named(random_name(edit rng, range))
  }
}
