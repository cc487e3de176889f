// The text of what the command prints.
import ./monomial { Term }
import ./notation { Printer }

pub fn count_line(title: Str, term_count: Int) -> Text {
  "{title}: {term_count} {if term_count == 1 { "term" } else { "terms" }}"
}

// One line for each term, numbered from 1.
pub fn numbered_terms(terms: [Term], printer: Printer) -> Text {
  if terms.is_empty() { return "  0" }

  width = "[{terms.size}]".size
  lines = List.filled_by(terms.size, at => {
    "  {"[{at + 1}]".pad_start(width)} {printer.term_text(terms[at])}"
  })

  lines.join("\n")
}
