// A whole input file. Each name has to be declared before it's used.
import scan { Scanner }
import ./declarations { Declarations }
import ./expression { Summand }
import ./history { History, Pool }
import ./monomial { Term }
import ./normal
import ./polynomial { Polynomial }
import ./rule { Rule }
import ./rule_reading
import ./rule_set { RuleSet }
import ./stage { FiniteRange, Stage, Work }
import ./tokens

pub data Program { declared: Declarations, input: List<Summand>, stages: List<Stage> }

pub fn Program.expanded_input(self, edit history: History) -> Polynomial {
  var total = Polynomial()
  for at, summand in @input {
    summand.expression.expanded().each_term((monomial, coefficient) => {
      added = normal.of(Term { coefficient, monomial }) else return
      total.collect(added)
      history.record(Pool { stage: 0 }, added, :written(at))
    })
  }

  total
}

pub fn parse(source: Str) -> Program {
  var input = tokens.scanner(source), draft = Draft { declared: Declarations() }
  while input.skip_to_token() is not none { draft.read_statement(edit input) }

  to_expand = draft.to_expand else fail input.error("expected `expand` and an expression")
  Program { declared: draft.declared, input: to_expand, stages: draft.stages }
}

// The statements that have been read so far.
data Draft {
  declared: Declarations,
  to_expand: List<Summand>? = none,
  rules: List<Rule> = [],
  stages: List<Stage> = [],
}

fn Draft.read_statement(edit self, edit input: Scanner) {
  at = input.offset()
  if tokens.eat_word(edit input, "expand") {
    if @to_expand is not none { fail input.error_at(at, "there can only be one `expand`") }
    @to_expand = expression.read_summands(edit input, @declared)
  } else if tokens.eat_word(edit input, "rule") {
    @read_rule(edit input)
  } else if tokens.eat_word(edit input, "stage") {
    @read_stage(edit input)
  } else if not @declared.read_declaration(edit input) {
    fail input.error("expected an operator, a declaration, `expand`, `rule` or `stage`")
  }
}

fn Draft.read_rule(edit self, edit input: Scanner) {
  name = read_label(edit input, "rule", @rules.map(known => known.name))
  @rules.push(rule_reading.read(edit input, name, @declared))
}

// Reads `NAME: [repeat] RULE, RULE, …` or `NAME: sum(mu)`.
fn Draft.read_stage(edit self, edit input: Scanner) {
  name = read_label(edit input, "stage", @stages.map(known => known.name))
  work: Work = if tokens.eat_word(edit input, "sum") {
    :write_out(read_range_to_write_out(edit input, @declared))
  } else {
    :apply_rules(@read_rule_set(edit input))
  }

  @stages.push(Stage { name, number: @stages.size + 1, work })
}

fn Draft.read_rule_set(self, edit input: Scanner) -> RuleSet {
  repeats = tokens.eat_word(edit input, "repeat")

  var chosen = List<Rule>()
  tokens.each_in_list(edit input, (edit item) => {
    if tokens.peek_word(item) == "sum" { fail mixed_stage(edit item) }
    wanted = tokens.read_name(edit item, "a rule's name")
    found = @rules.first_where(known => known.name == wanted.text)
      else fail item.error_at(wanted.at, "no rule above is named {wanted.text}")
    chosen.push(found)
  })

  RuleSet(chosen, repeats)
}

// Reads the `(mu)` after a stage's `sum`.
fn read_range_to_write_out(edit input: Scanner, declared: Declarations) -> FiniteRange {
  input.expect_token("(")
  at = tokens.next_offset(edit input)
  range = declared.range_of(declared.read_index_name(edit input))
  if range.last is :scalar(_) {
    fail input.error_at(at, "a range that ends at a scalar can't be written out")
  }

  input.expect_token(")")
  if tokens.peek_byte(input) == ',' { fail mixed_stage(edit input) }
  range
}

fn mixed_stage(edit input: Scanner) -> scan.ParseError {
  at = tokens.next_offset(edit input)
  input.error_at(at, "a stage that writes out has one `sum`, and no rules or `repeat`")
}

fn read_label(edit input: Scanner, kind: Str, taken: [Text]) -> Text {
  name = tokens.read_name(edit input, "a name for the {kind}")
  if taken.has(name.text) {
    fail input.error_at(name.at, "there's already a {kind} named {name.text}")
  }

  input.expect_token(":")
  name.text
}
