// What listings and curves have in common: lines of words, with comments and blank lines between.
import io

const byte_order_mark = "\u{feff}"

pub data Mistake { line_number: Int, message: Text }

Mistake is Shown {
  fn text(self) -> Text { "line {@line_number}: {@message}" }
}

// A line's end is only known by its newline, since a pipe looks finished even if its writer died.
pub fn read_whole_line(edit lines: io.Reader, kind_of_file: Str, line_number: Int) -> List<u8>? {
  start = lines.position()
  line = try lines.read_until('\n')
  has_newline = lines.position() - start > line.size
  if not has_newline { fail cut_short(kind_of_file, line_number) }
  line
}

// A comment has no words, like a blank line.
pub fn words_of(line: [u8], line_number: Int) -> List<Str> fails Mistake {
  text = line.utf8() else fail Mistake { line_number, message: "this isn't UTF-8" }
  content = if line_number == 1 { text.trim_prefix(byte_order_mark) } else { text }
  words = content.words().list()
  if words.first() is some(first) and first.starts_with("#") { [] } else { words }
}

pub fn not_a(expected: Str, word: Str, line_number: Int) -> Mistake {
  Mistake { line_number, message: "expected a {expected}, but found {word}" }
}

fn cut_short(kind_of_file: Str, line_number: Int) -> Mistake {
  Mistake {
    line_number,
    message: "this line doesn't end in a newline, so the {kind_of_file} may have been cut short",
  }
}
