// Reads a rule and its conditions.
import scan { Scanner }
import ./declarations { Declarations }
import ./expression
import ./factor { Index, IndexName }
import ./left_side { LeftSide }
import ./matching { Condition }
import ./monomial { Range }
import ./notation
import ./refusal { Refusal }
import ./rule { Rule }
import ./tokens

// Reads what follows `rule NAME:`. Each side is checked before what follows it is read, so that a
// later mistake doesn't hide its own.
pub fn read(edit input: Scanner, name: Str, declared: Declarations) -> Rule {
  pattern_at = tokens.next_offset(edit input)
  left = LeftSide(notation.read_monomial(edit input, declared))
  refusal.check_left_side(left) catch e { fail input.error_at(pattern_at, e.reason) }
  input.expect_token("->")

  replacement_at = tokens.next_offset(edit input)
  replacement = expression.read(edit input, declared).expanded().terms()
  {
    refusal.check_both_sides(left, replacement, declared)
    Rule(name, left, replacement, read_conditions(edit input, left.written.free_names(), declared))
  } catch Refusal(e) {
    fail input.error_at(if e.culprit is :pattern { pattern_at } else { replacement_at }, e.reason)
  }
}

// Reads the `if mu != nu, nu < rho` that may come next. `variables` are the pattern's free indices.
fn read_conditions(
  edit input: Scanner,
  variables: [IndexName],
  declared: Declarations,
) -> List<Condition> {
  var conditions = List<Condition>()
  if not tokens.eat_word(edit input, "if") { return conditions }

  tokens.each_in_list(edit input, (edit item) => {
    conditions.push(read_condition(edit item, variables, declared))
  })

  conditions
}

fn read_condition(
  edit input: Scanner,
  variables: [IndexName],
  declared: Declarations,
) -> Condition {
  comparison = next_comparison(input, declared)
  left = read_operand(edit input, comparison, variables, declared)
  operator = read_operator(edit input, comparison)
  right = read_operand(edit input, comparison, variables, declared)
  match operator {
    :unequal => Condition { left, relation: :differs, right }
    :less => Condition { left, relation: :sorts_before, right }
    :greater => Condition { left: right, relation: :sorts_before, right: left }
  }
}

// `<` and `>` compare any two names but those of sites. `!=` compares two indices of one range, and
// one of them may be a number.
type Comparison = of_order | of_values(Range)

// What an operand may be depends on what follows it, so this looks ahead. It looks past steps, so
// that they're refused as steps.
fn next_comparison(input: Scanner, declared: Declarations) -> Comparison {
  var left = input, right = input
  loop {
    _ = right.skip_to_token()
    _ = right.eat_chars_while(tokens.continues_word)
    if not right.eat_token("+") and not right.eat_token("-") { break }
  }

  if not right.eat_token("!=") { return :of_order }

  // The range is that of the first name.
  at = tokens.next_offset(edit left)
  if not left.eat_word(tokens.digits).is_empty() {
    left.expect_token("!=")
    if not right.eat_word(tokens.digits).is_empty() {
      fail input.error_at(at, "a condition can't compare two numbers")
    }
  }

  :of_values(declared.range_of(declared.read_index_name(edit left)))
}

fn read_operand(
  edit input: Scanner,
  comparison: Comparison,
  variables: [IndexName],
  declared: Declarations,
) -> Index {
  at = tokens.next_offset(edit input)
  operand: Index = match comparison {
    :of_values(range) => notation.read_index(edit input, declared, range)
    :of_order => {
      name = declared.read_index_name(edit input)
      if declared.is_site(name) { fail input.error_at(at, "a condition can't compare sites") }
      :free(name)
    }
  }

  if operand is :free(name) and not variables.has(name) {
    fail input.error_at(at, "a condition can only compare indices that are free in the pattern")
  }

  if comparison is :of_values(_) and tokens.peek_byte(input) is some('+' | '-') {
    fail input.error_at(at, "an index in a condition is written without steps")
  }

  operand
}

type Operator = unequal | less | greater

fn read_operator(edit input: Scanner, comparison: Comparison) -> Operator {
  if comparison is :of_values(_) {
    input.expect_token("!=")
    return :unequal
  }

  if input.eat_token("<") { return :less }
  if input.eat_token(">") { return :greater }
  fail input.error("expected `<` or `>`")
}
