// Runs statements after the samples' declarations, without going through the command.
import ./history { History }
import ./monomial { Term }
import ./program
import ./samples { text_of }

pub fn result_of(statements: Text) -> List<Term> {
  var history = History(false)
  recorded_result(statements, edit history)
}

pub fn recorded_result(statements: Text, edit history: History) -> List<Term> {
  given = program.parse("{samples.prelude}\n{statements}")
  var terms = given.expanded_input(edit history)
  for next in given.stages { terms = next.apply(terms, 200, edit history) }
  terms.terms()
}

pub fn applied(rule_text: Text, input: Text) -> Text {
  text_of(result_of("rule r: {rule_text}  expand {input}  stage s: r"))
}

// These hold in the model.
pub const identities = """
  rule square: gamma(i) gamma(i) -> 1
  rule sandwich: sum(i) gamma(i) gamma(j) gamma(i) -> -gamma(j)
  rule clifford: gamma(j) gamma(i) -> 2 delta(i, j) - gamma(i) gamma(j) if i < j
  rule epsilons: sum(i) eps(i, j, k) eps(i, j1, k1)
    -> delta(j, j1) delta(k, k1) - delta(j, k1) delta(k, j1)
  rule determinant: eps(i, j, k) eps(i1, j1, k1)
    -> delta(i, i1) (delta(j, j1) delta(k, k1) - delta(j, k1) delta(k, j1))
    - delta(i, j1) (delta(j, i1) delta(k, k1) - delta(j, k1) delta(k, i1))
    + delta(i, k1) (delta(j, i1) delta(k, j1) - delta(j, j1) delta(k, i1))
  rule dual: F(i, j) -> 1/2 sum(k, i1, j1) eps(k, i, j) eps(k, i1, j1) F(i1, j1)
  rule flip: chi(i) psi(j) -> -psi(j) chi(i)
  """
