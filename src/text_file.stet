// Reads the lines of a plan, a key or a file of sheets. They're all read alike, except that:
// - A plan is refused as a whole if it isn't UTF-8, so it arrives here as text. A key or a file of
//   sheets arrives as bytes, and is refused at the first line that isn't.
// - A plan keeps its comments, so it's given every line. The others are only given statements.
// - A file of sheets is searched for quizzes' codes before any of its lines can be refused.
import unicode

// `line` counts from 1, and is none if the mistake is something that the whole file lacks.
pub data Mistake { line: Int?, message: Text }

// A mistake in the line that's being read. `for_each_line` adds the line's number.
pub data BadLine { message: Text }

// A line, without the white space at its ends. A comment begins with its #.
pub type Line = blank | comment(Str) | statement(Str)

pub spec fn Line.is_read_from(self, padded: Str) -> Bool {
  line = unicode.trim(padded)
  match self {
    :blank => line.is_empty()
    :comment(text) => text == line and line.starts_with("#")
    :statement(text) => text == line and not line.starts_with("#")
  }
}

// `first_not_utf8` is a line's number.
pub type TextFile { text: Text, first_not_utf8: Int? }

// `lines` drops a byte order mark too, so a plan may begin with two. Dropping only one would refuse
// plans that have always opened.
pub fn from_text(text: Str) -> TextFile {
  TextFile { text: text.trim_prefix("\u{feff}"), first_not_utf8: none }
}

pub fn from_bytes(bytes: [u8]) -> TextFile {
  first_not_utf8 = bytes.find_invalid_utf8().map(at => bytes[..at].count(byte => byte == '\n') + 1)
  TextFile { text: bytes.utf8_lossy(), first_not_utf8 }
}

// Every line, untrimmed and unchecked, with U+FFFD for any bytes that aren't UTF-8.
pub fn TextFile.lines(self) -> List<Str> { @text.lines() }

pub fn TextFile.for_each_line(self, read_line: fn(Line) fails BadLine) {
  for index, padded in @lines() {
    number = index + 1
    if @first_not_utf8 == number {
      fail Mistake { line: number, message: "the line isn't UTF-8" }
    }

    read_line(parse_line(padded)) catch e { fail Mistake { line: number, message: e.message } }
  }
}

pub fn TextFile.for_each_statement(self, read_statement: fn(Str) fails BadLine) {
  @for_each_line(line => {
    if line is :statement(text) { read_statement(text) }
  })
}

fn parse_line(padded: Str) -> Line {
  claim if succeeds { result.is_read_from(padded) }

  line = unicode.trim(padded)
  if line.chars.any(is_line_break) {
    fail BadLine { message: "a line has to end with LF or CR LF" }
  }

  if line.is_empty() { return :blank }
  if line.starts_with("#") { :comment(line) } else { :statement(line) }
}

// An editor may start a new line at any of these, though `lines` doesn't.
fn is_line_break(c: Char) -> Bool {
  c is '\r' | '\u{b}' | '\u{c}' | '\u{85}' | '\u{2028}' | '\u{2029}'
}
