// Expressions as they're written, and their expansion into a sum of products.
import scan { Scanner }
import ./declarations { Declarations }
import ./factor { IndexName }
import ./fraction { Fraction }
import ./monomial { Monomial, Power, Range, Term }
import ./notation
import ./polynomial { Polynomial }
import ./tokens

pub type Expression =
  | term(Term)
  | total(List<Expression>)
  | product(List<Expression>)
  | power(base: Expression, exponent: Size)
  | summed(indices: List<(IndexName, Range)>, body: Expression)

fn number(value: Fraction) -> Expression {
  :term(Term { coefficient: value, monomial: Monomial {} })
}

// Terms are collected after every multiplication, so (a + b)^50 never has 2^50 of them.
pub fn Expression.expanded(self) -> Polynomial {
  var found = Polynomial()
  match self {
    :term(term) => found.add(term)
    :total(summands) => for summand in summands {
      summand.expanded()
        .each_term((monomial, coefficient) => found.add(Term { coefficient, monomial }))
    }
    :product(operands) => {
      found = operands[0].expanded()
      for operand in operands[1..] { found = found.times(operand.expanded()) }
    }
    :power(base, exponent) => found = base.expanded().raised(exponent)
    :summed(indices, body) => body.expanded().each_term((summand, coefficient) => {
      var monomial = summand
      for (name, range) in indices { monomial = monomial.summed_over(name, range) }
      found.add(Term { coefficient, monomial })
    })
  }

  found
}

// Only a nonzero product of numbers and scalars has an inverse.
pub fn inverse(terms: [Term]) -> Term? {
  [term] = terms else return none
  if not term.monomial.factors.is_empty() { return none }

  var powers = List<Power>()
  for power in term.monomial.powers {
    powers.push(Power { ..power, exponent: try power.exponent.checked_mul(-1) })
  }

  Term { coefficient: try term.coefficient.inverse(), monomial: Monomial { powers } }
}

pub fn read(edit input: Scanner, declared: Declarations) -> Expression {
  var parts = List<Expression>()
  for summand in read_summands(edit input, declared) { parts.push(summand.expression) }
  :total(parts)
}

// A product with its sign, and the bytes of the source that it was read from.
pub data Summand { expression: Expression, start: Size, end: Size }

pub fn read_summands(edit input: Scanner, declared: Declarations) -> List<Summand> {
  var summands = List<Summand>()
  while summands.is_empty() or is_at_sign(input) {
    start = tokens.next_offset(edit input)
    expression = read_signed_product(edit input, declared)
    summands.push(Summand { expression, start, end: input.offset() })
  }

  summands
}

fn is_at_sign(input: Scanner) -> Bool { tokens.peek_byte(input) is some('+' | '-') }

fn read_signed_product(edit input: Scanner, declared: Declarations) -> Expression {
  if input.eat_token("-") {
    return :product([number(Fraction(-1)), read_product(edit input, declared)])
  }

  _ = input.eat_token("+")
  read_product(edit input, declared)
}

// The `*` is optional, except before a number, so that `1 000` isn't taken for 0.
fn read_product(edit input: Scanner, declared: Declarations) -> Expression {
  max_depth 1000  // This keeps the stack from overflowing.

  var operands: List<Expression> = [read_power(edit input, declared)]
  loop {
    if input.eat_token("/") {
      operands.push(read_divisor(edit input, declared))
    } else if input.eat_token("*") or is_at_operand(input) {
      operands.push(read_power(edit input, declared))
    } else {
      return :product(operands)
    }
  }
}

fn is_at_operand(input: Scanner) -> Bool {
  tokens.peek_byte(input) == '(' or tokens.is_at_name(input) or tokens.peek_word(input) == "sum"
}

fn read_divisor(edit input: Scanner, declared: Declarations) -> Expression {
  at = tokens.next_offset(edit input)
  inverted(read_power(edit input, declared), input, at)
}

fn inverted(expression: Expression, input: Scanner, at: Size) -> Expression {
  terms = expression.expanded().terms()
  if terms.is_empty() { fail input.error_at(at, "this divides by zero") }
  :term(
    inverse(terms)
      else fail input.error_at(at, "only a product of numbers and scalars can be divided by")
  )
}

fn read_power(edit input: Scanner, declared: Declarations) -> Expression {
  if tokens.eat_word(edit input, "sum") { return read_sum(edit input, declared) }

  at = tokens.next_offset(edit input)
  base = read_atom(edit input, declared)
  exponent = notation.read_exponent(edit input) else return base
  if exponent < 0 { :power(inverted(base, input, at), -exponent) } else { :power(base, exponent) }
}

// A sum covers the rest of its product.
fn read_sum(edit input: Scanner, declared: Declarations) -> Expression {
  names = notation.read_summed_names(edit input, declared)
  :summed(names.map(name => (name, declared.range_of(name))), read_product(edit input, declared))
}

fn read_atom(edit input: Scanner, declared: Declarations) -> Expression {
  if input.eat_token("(") {
    inner = read(edit input, declared)
    input.expect_token(")")
    return inner
  }

  if tokens.is_at_name(input) {
    monomial = notation.read_factor(edit input, declared)
    return :term(Term { coefficient: Fraction(1), monomial })
  }

  value = Fraction.from_digits(input.eat_word(tokens.digits))
    else fail input.error("expected a number, a symbol, `sum` or `(`")
  if input.peek() == '.' {
    fail input.error("write a fraction, such as 3/2, and not a decimal")
  }

  // On paper 1/2N means 1/(2 N), and here it would mean N/2.
  if tokens.touches_word(input) { fail tokens.missing_space(input) }
  number(value)
}
