// Prints the history of a chosen term.
import scan { LineIndex }
import ./expression
import ./fraction { Fraction }
import ./history { Contribution, Entry, History, Pool }
import ./monomial { Monomial, Term }
import ./normal
import ./notation { Printer }
import ./program { Program }
import ./tokens

// A term is chosen by its number in the result, or by writing it, which also finds one that was
// replaced or canceled on the way.
pub type Choice = numbered(Int) | written(Monomial)

pub data BadChoice { message: Text }

pub fn parse_choice(text: Str, given: Program) -> Choice fails BadChoice {
  if is_whole_number(text) {
    return :numbered(text.to_int() else fail BadChoice { message: "the result has no term {text}" })
  }

  var input = tokens.scanner(text)
  terms = {
    written = expression.read(edit input, given.declared)
    input.expect_end()
    written.expanded().terms()
  } catch failure {
    message: Text = match failure {
      scan.ParseError(e) => e.message
      TooDeep(_) => "an expression is nested too deeply"
      normal.ExponentTooLarge(_) => "an exponent doesn't fit in 64 bits"
    }

    fail BadChoice { message }
  }

  [term] = terms else fail BadChoice { message: "{text} comes to {terms.size} terms, and not one" }
  :written(term.monomial)
}

fn is_whole_number(text: Str) -> Bool {
  digits = text.strip_prefix("+") else text.trim_prefix("-")
  not digits.is_empty() and digits.bytes.all(byte => byte.is_digit())
}

// A calculation that has finished. `terms` is its result, as it was numbered.
pub data Run {
  source: Str,
  given: read Program,
  history: read History,
  terms: [Term],
  printer: read Printer,
}

// The number under which each entry is shown.
type Labels = Map<Size, Int>

pub fn Run.explain(self, choice: Choice) -> Text {
  targets = @entries_for(choice)
  if targets.is_empty() {
    return "  It's neither in the expanded input, nor made by any rule."
  }

  source_lines = LineIndex(@source)
  var lines = List<Text>(), labels: Labels = Map(), shown = 0, shown_stage: Size? = none
  for id in @history.ancestry(targets) {
    entry = @history.entries[id]
    if @unchanged_parent(entry) is some(parent) {
      labels[id] = label_of(parent, labels)
      continue
    }

    if entry.pool.stage != shown_stage { lines.push("  {@stage_title(entry.pool.stage)}") }
    shown_stage = entry.pool.stage
    shown += 1
    labels[id] = shown
    lines.push("    ({shown}) {@printer.term_text(entry.term())}")
    for contribution in entry.contributions {
      sign = if contribution.amount.sign() is :plus { "+" } else { "" }
      origin = @origin_text(contribution, labels, source_lines)
      lines.push("          {sign}{contribution.amount} from {origin}")
    }
  }

  for id in targets.sorted_by(id => label_of(id, labels)) {
    if @fate(@history.entries[id]) is some(fate) {
      lines.push("  ({label_of(id, labels)}) {fate}.")
    }
  }

  lines.join("\n")
}

fn label_of(id: Size, labels: Labels) -> Int {
  labels.get(id) else panic("an entry has no label yet")
}

fn Run.result_pool(self) -> Pool { Pool { stage: @given.stages.size } }

fn Run.stage_title(self, stage: Size) -> Text {
  if stage == 0 { "input" } else { "stage {@given.stages[stage - 1].name}" }
}

fn Run.entries_for(self, choice: Choice) -> List<Size> {
  match choice {
    :numbered(number) => {
      if not (1 <= number <= @terms.size) {
        fail BadChoice { message: "the result has no term {number}" }
      }

      id = @history.find(@result_pool(), @terms[number - 1].monomial)
      [id else panic("a term of the result wasn't recorded")]
    }
    :written(monomial) => {
      ids = List<Size>.filled_by(@history.entries.size, id => id)
      ids.filter(id => is_same_product(@history.entries[id].monomial, monomial))
    }
  }
}

// Partway through a stage, old factors are sorted apart from the others.
fn is_same_product(recorded: Monomial, wanted: Monomial) -> Bool {
  unmarked = Term { coefficient: Fraction(1), monomial: recorded.with_marks(false) }
  normal.of(unmarked) is some(found) and found.term.monomial == wanted
}

// A term that merely passes through a stage isn't shown again.
fn Run.unchanged_parent(self, entry: Entry) -> Size? {
  [only] = entry.contributions else return none
  :derived(parent, none, _) = only.origin else return none
  before = @printer.term_text(@history.entries[parent].term())
  if before == @printer.term_text(entry.term()) { parent } else { none }
}

fn Run.origin_text(
  self,
  contribution: Contribution,
  labels: Labels,
  source_lines: LineIndex,
) -> Text {
  match contribution.origin {
    :written(at) => {
      summand = @given.input[at]
      "line {source_lines.line_at(summand.start)}: {on_one_line(@source[summand.start..summand.end])}"
    }
    :derived(parent, cause, swap_sign) => {
      var text = "({label_of(parent, labels)})"
      match cause {
        some(:rule(name)) => text += " by rule {name}"
        some(:writing_out) => text += " by writing out a sum"
        none => {}
      }

      // This is the rule's coefficient, times the size of any sum that fell away.
      share =
        @history.entries[parent].term().coefficient.inverse() else panic("a zero term has a child")
      multiplier = contribution.amount.times(share).times_sign(swap_sign)
      if multiplier != Fraction(1) { text += ", times {multiplier}" }
      if swap_sign is :minus { text += ", sign flipped by swaps" }
      text
    }
  }
}

fn on_one_line(source: Str) -> Text {
  source.lines().flat_map(line => line.cut('#').0.words().list()).join(" ")
}

// Returns none for an entry that was passed on as it was.
fn Run.fate(self, entry: Entry) -> Text? {
  term = entry.term()
  if term.coefficient.is_zero() { return "cancels" }
  if entry.replaced_by is some(cause) {
    stage = if entry.pool.round is none { entry.pool.stage + 1 } else { entry.pool.stage }
    return match cause {
      :rule(name) => "is replaced by rule {name} in {@stage_title(stage)}"
      :writing_out => "is written out in {@stage_title(stage)}"
    }
  }

  if entry.pool != @result_pool() { return none }
  at = @terms.find(term) else panic("the history doesn't add up to the result")
  "is term {at + 1} of the result"
}
