import random
import ./model
import ./samples { expansion, pick, text_of }
import ./written { Written }

fn expanded_text(text: Text) -> Text {
  text_of(expansion(text)) catch scan.ParseError(e) { "{e.column}: {e.message}" }
}

test expanded_text {
  "1/2 + 1/3 - m + m"                     => "+ 5/6"
  "-2^2 + 2^-1"                           => "- 7/2"
  "(1 + m)^3"                             => "+ 1 + 3 m + 3 m^2 + m^3"
  "(A(i) + B) (A(i) - B)"                 => "+ A(i) A(i) - A(i) B + B A(i) - B B"
  "(psi(1) + psi(2))^2"                   => "0"
  "(psi(1) + psi(2)) * (psi(1) - psi(2))" => "- 2 psi(1) psi(2)"
  "1/2 m / (3 N) * N^-1 B^0"              => "+ 1/6 N^-2 m"
  "(sum(i) A(i))^2"                       => "+ sum(i, j) A(i) A(j)"
  "v(i) sum(i) A(i) + v(i)"               => "+ v(i) + sum(j) v(i) A(j)"
  "sum(i) v(i) sum(i) A(i)"               => "+ sum(i, j) v(i) A(j)"
  "sum(i) (1 + v(i))"                     => "+ 3 + sum(i) v(i)"
  "1/(m - m)"                             => "3: this divides by zero"
  "1/(1 + m)"                             => "3: only a product of numbers and scalars can be divided by"
  "B^-1"                                  => "1: only a product of numbers and scalars can be divided by"
  "0.5"                                   => "2: write a fraction, such as 3/2, and not a decimal"
  "1/2N"                                  => "4: expected a space or `*` after the number"
  "1/m^2 N + 1/m^2*N"                     => "+ 2 N m^-2"
  "m^2sum(i) v(i)"                        => "+ m^2 sum(i) v(i)"
  "m +"                                   => "4: expected a number, a symbol, `sum` or `(`"
}

test "an index on a symbol that takes none isn't read as a factor" {
  expect expanded_text("B(2) B(3)") == "2: B takes no indices: to multiply, write a space or `*`"
  expect expanded_text(each("B (2)", "B*(2)", "B(1 + 1)", "B(2 m)/m", "2 B(m)/m")) == "+ 2 B"
}

test "every symbol is refused with any number of indices but its own" {
  entry = samples.declared.symbols[each(0..samples.declared.symbols.size)]
  count = each(1..=4)
  are_named = each(false, true)
  indices = List.filled_by(count, slot => {
    index = samples.declared.indices[entry.slots.get(slot)?.id else 0]
    if are_named or index.directions is not none { index.name } else { "2" }
  })

  outcome = expanded_text("{entry.name}({indices.join(", ")})")
  expect outcome.contains("{entry.name} takes ") == (count != entry.slots.size)
}

test "no number in an expression may touch the name after it" (seed: u32) {
  var rng = random.new(seed)
  text = written.random_expression(edit rng, "m N v A B psi", 6).text()
  for at in 1..text.size - 1 {
    (before, after) = (text[..at], text[at + 1..])
    is_name_next = after[0].is_letter() and not after.starts_with("sum")
    if text[at - 1].is_digit() and text[at] == ' ' and is_name_next {
      expect expanded_text(before + after) == "{at + 1}: expected a space or `*` after the number"
    }
  }
}

expect expanded_text("(-m)^1000000000001 + (theta + psi(1))^1000000000000") == "- m^1000000000001"
expect expanded_text("(2 A(1) B)^3") == "+ 8 A(1) B A(1) B A(1) B"
expect expansion("1 000") fails scan.ParseError { column: 3, .. }
expect expansion("(".repeat(2000)) fails TooDeep {}
expect expansion("(".repeat(990) + "m" + ")".repeat(990)) == expansion("m")

test "what's printed reads back as the same terms" (seed: u32) {
  var rng = random.new(seed), total = Polynomial()
  for _ in 0..4 {
    monomial = model.random_product(edit rng, samples.all_names, 6)
    total.add(Term { coefficient: Fraction(rng.between(-3, 3)), monomial })
  }

  expect expansion(text_of(total.terms())) == total.terms()
}

test "printed steps read back as the same terms" (seed: u32) {
  var rng = random.new(seed), total = Polynomial()
  for _ in 0..4 {
    total.add(samples.once(model.random_product(edit rng, samples.site_names, 6)))
  }

  expect expansion(text_of(total.terms())) == total.terms()
}

test "how a product is bracketed makes no difference" (seed: u32) {
  var rng = random.new(seed), parts = List<Text>()
  for _ in 0..3 {
    monomial = model.random_product(edit rng, samples.all_names, 3)
    parts.push("(theta {text_of([samples.once(monomial)])})")
  }

  expect expansion("({parts[0]} {parts[1]}) {parts[2]}")
    == expansion("{parts[0]} ({parts[1]} {parts[2]})")
}

test "an expansion has the value of the expression as it's written" (seed: u32) {
  var rng = random.new(seed)
  for names in [
    "m N v A psi", "psi chi F delta", "N unit U eta B", "m same H phi", "gamma eps S G",
  ] {
    given = written.random_expression(edit rng, names, 6)
    expect written.has_value(given, expansion(given.text()))
  }
}

// Three factors have at most six steps, so no path wraps around the model's lattice.
test "an expansion with sites has the value of the expression as it's written" (seed: u32) {
  var rng = random.new(seed)
  for names in ["at f", "at d L", "q Q W"] {
    body = Written.times(
      written.random_expression(edit rng, names, 2),
      written.random_symbol(edit rng, names),
    )
    given = written.summed(pick(edit rng, ["w", "z mu", "w mu nu"]), body)
    expect written.has_value(given, expansion(given.text()))
  }
}
