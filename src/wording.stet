// The rules for a statement's text, apart from its grammar, which is in parser.stet.
//
// A statement's *source* is its text as it was typed, and is what the log keeps. Its *restated*
// text, which the parser makes from that, means the same if it's typed today, and is what's shown.
import scan
import unicode

// ## Every statement, typed or logged
// The log is parsed again whenever it's opened, so a new rule here could lock an older budget.

const not_one_line = "a statement must be on one line"

fn has_line_end(source: Str) -> Bool { source.has('\n') or source.has('\r') }

// Otherwise a comment could swallow a statement on its next line.
pub fn check_one_line(source: Str) {
  if has_line_end(source) { fail scan.new(source).error(not_one_line) }
}

// ## Only what's typed now, for `apply` or `--was`

// Returns the source in an argument or a file's line.
pub fn source_in(typed: Str) -> Str { typed.trim() }

// Returns the sources in a batch, leaving out those that are blank or only a comment.
pub fn sources_in(batch: [Text]) -> List<Str> {
  batch.map(typed => source_in(typed)).filter(source => not says_nothing(source))
}

// A comment with a second line is kept in its batch, so that it's refused.
fn says_nothing(source: Str) -> Bool {
  source.is_blank()
    or (source.starts_with("#") and not has_line_end(source) and not hides_a_line(source))
}

pub fn check_typed(source: Str) {
  input = scan.new(source)
  if hides_a_line(source) { fail input.error(not_one_line) }
  if before_comment(source).find_bytes("{stand_in}") is some(at) {
    fail input.error_at(at, "{stand_in} stands for a character that couldn't be shown")
  }
}

// A word processor's line breaks don't end a comment, so what follows one would be swallowed.
fn hides_a_line(source: Str) -> Bool {
  comment = unicode.trim(source[before_comment(source).size..])
  comment.chars.any(char => char is '\u{b}' | '\u{c}' | '\u{85}' | '\u{2028}' | '\u{2029}')
}

// Returns all that's before the first `#` that isn't in a quoted text.
fn before_comment(source: Str) -> Str {
  var is_quoted = false
  for at, byte in source.bytes {
    if byte == '#' and not is_quoted { return source[..at] }
    if byte == '\'' { is_quoted = not is_quoted }
  }

  source
}

// ## What's shown

// A character that's unsafe to print is shown as this one. `check_typed` refuses it, so that a text
// that's given back can't quietly mean something else.
const stand_in = '\u{fffd}'

// Tabs and direction marks are left alone, so that the text can be given back.
pub fn shown(statement: Str) -> Text {
  var text = ""
  for char in statement.chars {
    is_shown = not char.is_unsafe_to_print() or char is '\t' | '\u{200e}' | '\u{200f}' | '\u{61c}'
    text.push_char(if is_shown { char } else { stand_in })
  }

  text
}
