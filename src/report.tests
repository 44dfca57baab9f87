import unicode
import ./parser
import ./question { Question }
import ./replay
import ./samples
import ./statement { Statement }

// In what `log` or `apply` prints, each statement's text starts under the last heading.
const text_column = "statement  lines  ".size

pub fn texts_in(listing: Str) -> List<Text> {
  listing.lines()[1..].map(row => copy row[text_column..])
}

// Returns a statement's text as it's given in the log, both lines that head an answer, and the
// table of carriers. They all have to agree.
fn printed_text(past: History) -> Text {
  source = past.entries[0].restated
  found =
    replay.answer(past, Question { number: 1, replacement: Statement {} }, _ => copy past.opening)
  text = copy statements(past, [1]).split('\n').list()[1][text_column..]
  printed = answer(past, 1, source, found)
  expect printed.contains("  real:    {text}  [4 lines]\n  what if: {text}  [")
  expect printed.contains("carrier  text\n      1  {text}\n")
  text
}

fn check_printing(char: Char) {
  must_be_hidden = (unicode.category(char) is :control and char != '\t')
    or char is '\u{2028}'..='\u{202e}' | '\u{2066}'..='\u{2069}'
  for index, source in [
    "set dept = 'a{char}b'",
    "set dept = 'a' #{char}",
    "set dept = 'a'{char}where line > 0",
  ] {
    var past = samples.history_of([source]) catch _ {
      expect index > 0 or char is '\n' | '\r' | '\'' | '\u{fffd}'
      continue
    }

    text = printed_text(past)
    if must_be_hidden {
      expect not text.chars.has(char)
    } else if not char.is_unsafe_to_print() or char is '\t' | '\u{200e}' | '\u{200f}' | '\u{61c}' {
      expect text == source
    }

    reread = parser.parse(text, edit past.schema) catch _ { continue }
    expect reread == past.entries[0].statement
  }
}

test "with any control or format character, a printed statement is safe, and means the same or is refused" {
  ranges = unicode.category_ranges(each("Cc", "Cf", "Z")) else panic("Unicode has this category")
  for range in ranges.chunks(2) {
    for code in range[0]..=range[1] {
      check_printing(Char.of(u32(code)) else panic("it's a character"))
    }
  }
}

test "the same holds for any other character" (char: Char) { check_printing(char) }
