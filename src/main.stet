// The command. Only this module reads or prints.
import cli
import io
import scan
import ./explanation
import ./history { History }
import ./normal
import ./notation { Printer }
import ./program
import ./report
import ./rule_set { StageError }

// Expands a sum of products, applies identities to it in stages, and collects equal terms.
data Options {
  file: cli.File?,      // the declarations, expression and rules (default: standard input)
  history: List<Text>,  // explain a term, given by its number in the result or written out
  max_rounds: Size?,    // give up on a stage that needs more than N rounds of replacements
}

Options is cli.Cli { file as "FILE", history as "--history TERM" }

data UnfinishedStage { message: Text }

fn run(options: Options, source: Str) {
  given = program.parse(source)
  choices = options.history.map(text => explanation.parse_choice(text, given))

  var history = History(not choices.is_empty())
  var current = given.expanded_input(edit history)
  print_now(report.count_line("input", current.term_count()))

  printer = Printer { declared: given.declared, free_names: current.free_names() }
  for next in given.stages {
    current = next.apply(current, options.max_rounds, edit history) catch StageError(e) {
      fail UnfinishedStage { message: report.stage_problem(next.name, e, printer) }
    }

    print_now(report.count_line("stage {next.name}", current.term_count()))
  }

  terms = current.terms()
  print_now("\nresult:\n{report.numbered_terms(terms, printer)}")

  finished = explanation.Run { source, given, history, terms, printer }
  for at, choice in choices {
    print_now("\nhistory of term {options.history[at]}:\n{finished.explain(choice)}")
  }
}

// What comes next may run until it's killed, which would lose anything left in the buffer.
fn print_now(text: Str) {
  Console.print(text)
  _ = Stdout.flush()  // Output that was lost is reported when the program exits.
}

fn complain(exit_code: u8, message: Str) -> u8 {
  io.print_error("reorder: {message}")
  exit_code
}

fn main() -> u8 {
  options = cli.read<Options>("reorder") catch e { return cli.report(e) }
  file_name = options.file?.text() else "<stdin>"
  bytes = io.reader_or_stdin(options.file?.path()).read_all() catch e { return complain(2, "{e}") }
  source = bytes.utf8() else return complain(2, "{file_name} isn't UTF-8")

  run(options, source.trim_prefix("\u{feff}")) catch failure {
    return match failure {
      scan.ParseError(e) => complain(1, "{file_name}:{e.line}:{e.column}: {e.message}")
      explanation.BadChoice(e) => complain(2, "--history: {e.message}")
      TooDeep(_) => complain(1, "an expression is nested too deeply")
      normal.ExponentTooLarge(_) => complain(1, "an exponent doesn't fit in 64 bits")
      UnfinishedStage(e) => complain(1, e.message)
    }
  }

  0
}
