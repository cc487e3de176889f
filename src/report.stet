// The text of what the command prints.
import ./monomial { Term }
import ./notation { Printer }
import ./rule_set { StageError }

pub fn count_line(title: Str, term_count: Int) -> Text {
  "{title}: {term_count} {if term_count == 1 { "term" } else { "terms" }}"
}

pub fn stage_problem(name: Str, error: StageError, printer: Printer) -> Text {
  match error {
    :loops => "stage {name} goes in circles: its rules turn a term back into itself"
    :too_many_rounds => "stage {name} needs more rounds than --max-rounds allows"
    :divides_by_zero(rule, scalar, term) => {
      zeroed = printer.declared.symbols[scalar.id].name
      "stage {name} divides by zero: rule {rule} sets {zeroed} to 0 in the term "
        + printer.term_text(term)
    }
    :leaves_old_divisor(rule, scalar, term) => {
      shifted = printer.declared.symbols[scalar.id].name
      "stage {name} would mix the old {shifted} with the new: "
        + "rule {rule} can't replace its negative power in the term {printer.term_text(term)}"
    }
  }
}

// One line for each term, numbered from 1.
pub fn numbered_terms(terms: [Term], printer: Printer) -> Text {
  if terms.is_empty() { return "  0" }

  width = "[{terms.size}]".size
  lines = List.filled_by(terms.size, at => {
    "  {"[{at + 1}]".pad_start(width)} {printer.term_text(terms[at])}"
  })

  lines.join("\n")
}
