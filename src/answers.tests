import ./inns { Inn, calm }

fn key_of(file: [u8]) -> Key {
  read_key(file, Inn([calm("Snug"), calm("Blue room"), calm("Bar + Grill")]).rooms)
}

fn answers_of(pairs: [(Int, List<RoomNumber>)]) -> Answers {
  Map.of(pairs, ((number, rooms)) => (number, Set.of(rooms)))
}

test "a key is read however its lines end, and its names are spelled" {
  lines = [
    "\u{feff}{quiz.key_heading.trim()}",
    "",
    " # Monday",
    "7.BLUE\u{a0} ro\u{ad}om",
    "1. Snug + snug",
    ` 02. "bar + grill"+"Snug" `,
  ]
  expect key_of(lines.join(each("\n", "\r\n"))).rang
    == answers_of([(1, [1]), (2, [1, 3]), (7, [2])])
}

table BadAnswer | line: Str               | says: Str {
  unknown_room  | "2. Bleu room"          | "no room named \"Bleu room\""
  unquoted_plus | "2. Bar + Grill"        | "no room named \"Bar\""
  remark        | "2. Snug # unsure"      | "no room named \"Snug # unsure\""
  given_twice   | "1. Snug"               | "question 1 is given twice"
  no_number     | "Snug"                  | "expected "
  no_dot        | "2 Snug"                | "expected "
  signed        | "+2. Snug"              | "expected "
  huge          | "18446744073709551615." | "expected "
  no_second     | "2. Snug +"             | "name is missing"
  no_first      | "2. + Snug"             | "name is missing"
  empty_quotes  | `2. ""`                 | "name is missing"
  open_quote    | `2. "Snug""`            | "isn't closed"
  after_quote   | `2. "Snug" Snug`        | "after the closing quote"
  hidden_line   | "# Monday\r2. Snug"     | "LF or CR LF"
}

test "a mistake in a key is reported with its line" {
  bad = each(BadAnswer.all)
  _ = key_of("1. Snug\n\n{bad.line}") catch e {
    expect e.line == 3 and e.message.contains(bad.says)
    return
  }

  expect false
}

test "a key needs questions, each with a room, and has no listeners" {
  expect key_of(each("", "# Monday", quiz.key_heading)) fails Mistake { line: none, .. }
  expect key_of("1. Snug\n{each("2.", "listener: Ann")}") fails Mistake { line: some(2), .. }
}

test "a line that isn't UTF-8 is reported" {
  expect key_of(concat(["1. Snug\n2. Caf", [0xe9]])) fails Mistake { line: some(2), .. }
}

table Piece | text: Str {
  letter    | "A"
  space     | " "
  plus      | "+"
  quote     | `"`
  dot       | "."
  hash      | "#"
  colon     | ":"
  invisible | "\u{200b}"
}

test "a saved key reads back with any names" (first: List<Piece>, second: List<Piece>) {
  names = [first, second].map(pieces => pieces.map(piece => piece.text).join(""))
  rooms = (Inn([calm(names[0]), calm(names[1])]).plan().rooms) catch _ { return }
  asked: List<quiz.Question> = [
    quiz.Question { number: 1, rooms: [rooms[1]], calls: [] },
    quiz.Question { number: 2, rooms, calls: [] },
  ]
  key = read_key(quiz.answer_key(asked, "7F3A21C9"), rooms)
  expect key.rang == answers_of([(1, [2]), (2, [1, 2])]) and key.code == "7F3A21C9"
}

fn sheets_in(files: [Str]) -> List<Sheet> {
  var pile = Pile()
  for file in files { pile.add_file(file, key_of("1. Snug\n2. Snug + Blue room")) }
  pile.sheets
}

test "answers may be in any order, empty or absent" {
  first = "# Monday\nListener : Dr. Zoe: cook\n2. \"bar + grill\"\n1. Snug + SNUG\n\nlistener: Bob"
  expect sheets_in([first, "\u{feff}listener:Ann\r\n2.\r\n"]) == [
    Sheet { listener: "Dr. Zoe: cook", named: answers_of([(1, [1]), (2, [3])]) },
    Sheet { listener: "Bob", named: answers_of([]) },
    Sheet { listener: "Ann", named: answers_of([(2, [])]) },
  ]
}

fn expect_refused_in_sheet(line: Str, says: Str) {
  _ = sheets_in(["listener: Zoé", "listener: Ann\n1.\n{line}"]) catch e {
    expect e.line == 3 and e.message.contains(says)
    return
  }

  expect false
}

table BadSheet  | line: Str                             | says: Str {
  not_asked     | "3."                                  | "question 3 isn't in the key"
  too_many      | `2. Snug + Blue room + "Bar + Grill"` | "only 2 rooms rang in question 2"
  unnamed       | "listener:"                           | "needs a name"
  invisible     | "listener: \u{200b} \u{ad}"           | "needs a name"
  escape        | "listener: a\u{1b}b"                  | "control character"
  repeated      | "listener: ANN"                       | "already a listener named \"ANN\""
  in_other_file | "listener: zoe\u{301}"                | "already a listener"
}

test "a mistake in a sheet is reported with its line" {
  for bad in BadAnswer.all { expect_refused_in_sheet(bad.line, bad.says) }
  for bad in BadSheet.all { expect_refused_in_sheet(bad.line, bad.says) }
}

test "a key isn't taken for a sheet" { expect_refused_in_sheet(quiz.key_heading, "expected ") }

test "each file needs a listener of its own, before any answer" {
  expect sheets_in(["listener: Ann", each("", "# Monday")]) fails Mistake { line: none, .. }
  expect sheets_in(["listener: Ann", "\n1. Snug\nlistener: Bob"]) fails Mistake {
    line: some(2),
    ..,
  }
}

test "a damaged sheet is read, or refused at one of its lines" (position: u16, new_byte: u8?) {
  var file = copy "listener: Zoé\n1. Snug\n2. \"Bar + Grill\" + Snug\nlistener: Bob".bytes
  index = Int(position) % file.size
  if new_byte is some(byte) { file[index] = byte } else { file.truncate(index) }
  var pile = Pile()
  pile.add_file(file, key_of("1. Snug\n2. Snug + Blue room")) catch e {
    expect if e.line is some(line) { 1 <= line <= 5 } else { file.is_empty() }
  }
}

// The lines, with one more at this index.
fn with_line(lines: [Str], index: Int, line: Str) -> Text {
  var all = copy lines
  all.insert(index, line)
  all.join(each("\n", "\r\n"))
}

test "a key may name its quiz anywhere, in capitals or not" {
  line = each("quiz: 7F3A21C9", " QUIZ :7f3a21c9\u{a0}")
  key = key_of(with_line([quiz.key_heading.trim(), "1. Snug"], each(0..3), line))
  expect key.code == "7F3A21C9" and key.rang == answers_of([(1, [1])])
}

test "a key names one quiz at most" {
  expect key_of("# quiz: 7F3A21C9\n1. Snug").code is none
  expect key_of("1. Snug\nquiz:") fails Mistake { line: some(2), .. }
  again = each("7F3A21C9", "40B7E2D5")
  expect key_of("quiz: 7F3A21C9\n1. Snug\nquiz: {again}") fails Mistake { line: some(3), .. }
}

test "a sheet is read the same wherever it names the key's quiz, or if it doesn't" {
  lines = ["listener: Ann", "1. Snug", "# quiz: 40B7E2D5", "listener: quiz: Bob"]
  key = key_of("quiz: 7F3A21C9\n1. Snug")
  var named = Pile(), unnamed = Pile()
  named.add_file("\u{feff}" + with_line(lines, each(0..5), "Quiz : 7f3a21c9"), key)
  unnamed.add_file(lines.join("\n"), key)
  expect named.sheets.size == 2 and named.sheets == unnamed.sheets
}

test "a sheet for another quiz is refused at that line, whatever its answers are" {
  lines = ["listener: Ann", "quiz: 7F3A21C9", "1. Snug + Blue room", "listener: Bob", "9. Snug"]
  (index, code) = (each(0..6), each("40B7E2D5", "7F3A21C", "7F3A21C9 7F3A21C9", ""))
  var pile = Pile()
  sheet = "\u{feff}" + with_line(lines, index, "quiz: {code}")
  pile.add_file(sheet, key_of("quiz: 7F3A21C9\n1. Snug")) catch e {
    expect e.line == index + 1 and e.message.contains("quiz")
    return
  }

  expect false
}

test "a sheet that names its quiz is refused if the key doesn't" {
  expect_refused_in_sheet("quiz: 7F3A21C9", "the key doesn't name its quiz")
}
