// Plans, keys and sheets are read alike, apart from the differences that are tested here.
import ./answers
import ./inns { Inn, calm }
import ./plan

const mark = "\u{feff}"
const not_utf8: List<u8> = [0xe2, 0x82]

fn key_in(file: [u8]) -> answers.Key { answers.read_key(file, Inn([calm("Snug")]).rooms) }

fn add_sheets(file: [u8]) {
  var pile = answers.Pile()
  pile.add_file(file, key_in("quiz: C0DE\n1. Snug"))
}

test "a file may begin with a byte order mark, but a later line may not" {
  expect key_in("{mark}1. Snug") succeeds
  expect key_in("\n{mark}1. Snug") fails Mistake { line: some(2), .. }
  expect plan.parse("bells: C5\n{mark}room Snug: calm") fails Mistake { line: some(2), .. }
}

test "only a plan may begin with two marks" {
  expect plan.parse("{mark}{mark}bells: C5\nroom Snug: calm") succeeds
  expect plan.parse("{mark}{mark}{mark}bells: C5") fails Mistake { line: some(1), .. }
  expect key_in("{mark}{mark}1. Snug") fails Mistake { line: some(1), .. }
  expect add_sheets("{mark}{mark}listener: Ann") fails Mistake { line: some(1), .. }
}

test "bytes that aren't UTF-8 are refused in their turn, even in a comment" {
  expect key_in(concat(["1. Snug\r\n\n# \r", not_utf8, "\n?\n", not_utf8])) fails Mistake {
    line: some(3),
    message: "the line isn't UTF-8",
  }

  expect key_in(concat(["1. Snug\n2.\n", not_utf8])) fails Mistake {
    line: some(2),
    message: "question 2 needs a room",
  }
}

test "U+FFFD isn't taken for bytes that aren't UTF-8" {
  expect key_in("# \u{fffd}\n1. Snug") succeeds
}

test "a sheet's code is found even if a line can't be read" {
  (file, code) = each(
    (concat([not_utf8, "\nquiz: F00D"]), "F00D"),
    (concat(["#\r#\nquiz: F00D"]), "F00D"),
    (concat(["\nquiz: F00D", not_utf8]), "F00D\u{fffd}"),
    (concat(["\nquiz: C0DE\r1."]), "C0DE\r1."),
  )

  add_sheets(file) catch e {
    expect e.line == 2 and e.message.starts_with("this sheet is for quiz {code},")
    return
  }

  expect false
}
