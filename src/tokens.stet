// The words and numbers of the language. Line breaks mean nothing: a statement ends where the next
// one's keyword begins.
import scan { Scanner }
import unicode

const keywords: List<Text> = [
  "indices", "commuting", "anticommuting", "ordered", "expand", "rule", "stage", "sum", "if",
  "repeat",
]

pub const digits = ascii_set("0123456789")

// `at` is the byte offset, for error messages.
pub data Name { text: Text, at: Size }

pub fn scanner(source: Str) -> Scanner { scan.new(source, scan.Comments { line: "#" }) }

// The offset of the next token.
pub fn next_offset(edit input: Scanner) -> Size {
  _ = input.skip_to_token()
  input.offset()
}

// The first byte of the next token.
pub fn peek_byte(input: Scanner) -> u8? {
  var ahead = input
  ahead.skip_to_token()
}

// Combining accents are allowed, for a barred or hatted letter.
pub fn continues_word(c: Char) -> Bool {
  unicode.is_letter(c) or c.is_digit() or c == '_' or 0x300 <= Int(c) <= 0x36f
}

// Returns the word that comes next, without consuming it.
pub fn peek_word(input: Scanner) -> Text? {
  var ahead = input
  _ = ahead.skip_to_token()
  if not unicode.is_letter(try ahead.peek()) { return none }
  ahead.eat_chars_while(continues_word)
}

pub fn eat_word(edit input: Scanner, word: Str) -> Bool {
  peek_word(input) is some(next) and next == word and input.eat_token(word)
}

pub fn is_at_name(input: Scanner) -> Bool {
  peek_word(input) is some(word) and not keywords.has(word)
}

// `what` completes the message "expected …".
pub fn read_name(edit input: Scanner, what: Str) -> Name {
  at = next_offset(edit input)
  if not is_at_name(input) { fail input.error("expected {what}") }
  Name { text: input.eat_chars_while(continues_word), at }
}

// Reads an index's value or an exponent. Coefficients, which have no limit, aren't read here.
pub fn read_count(edit input: Scanner) -> Size {
  at = next_offset(edit input)
  written = input.eat_while(digits)
  if written.is_empty() { fail input.error("expected a whole number") }
  if written.to_int() is some(number) and Size.of(number) is some(count) { return count }
  fail input.error_at(at, "this number is too large")
}

// Whether a word goes on from here, with no space before it.
pub fn touches_word(input: Scanner) -> Bool { input.peek() is some(c) and continues_word(c) }

pub fn missing_space(input: Scanner) -> scan.ParseError {
  input.error("expected a space or `*` after the number")
}

// Calls `read_item` for each item of a list that's separated by commas.
pub fn each_in_list<E>(edit input: Scanner, read_item: fn(edit Scanner) fails E) {
  read_item(edit input)
  while input.eat_token(",") { read_item(edit input) }
}
