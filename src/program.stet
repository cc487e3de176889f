// A whole input file.
import ./declarations { Declarations }
import ./expression { Expression }
import ./tokens

pub data Program { declared: Declarations, input: Expression }

pub fn parse(source: Str) -> Program {
  var input = tokens.scanner(source), declared = Declarations(), to_expand: Expression? = none
  while input.skip_to_token() is not none {
    at = input.offset()
    if tokens.eat_word(edit input, "expand") {
      if to_expand is not none { fail input.error_at(at, "there can only be one `expand`") }
      to_expand = expression.read(edit input, declared)
    } else if not declared.read_declaration(edit input) {
      fail input.error("expected an operator, a declaration, `expand`, `rule` or `stage`")
    }
  }

  Program {
    declared,
    input: to_expand else fail input.error("expected `expand` and an expression"),
  }
}
