fn rooms_named(names: [Str]) -> List<Room> {
  plan.parse("bells: C5\n" + names.map(name => "room {name}: calm\n").join("")).rooms
}

fn key_of(file: [u8]) -> Key {
  read_key(file, rooms_named(["Snug", "Blue room", "Bar + Grill"]))
}

fn answers_of(pairs: [(Int, List<Int>)]) -> Answers {
  Map.of(pairs, ((number, rooms)) => (number, Set.of(rooms)))
}

test "a key is read however its lines end, and its names are spelled" {
  lines = [
    "\u{feff}{quiz.key_heading.trim()}",
    "",
    " # Monday",
    "7.BLUE\u{a0} ro\u{ad}om",
    "1. Snug + snug",
    ` 02. "bar + grill"+"Snug" `,
  ]
  expect key_of(lines.join(each("\n", "\r\n"))).rang
    == answers_of([(1, [0]), (2, [0, 2]), (7, [1])])
}

table BadAnswer | line: Str               | says: Str {
  unknown_room  | "2. Bleu room"          | "no room named \"Bleu room\""
  unquoted_plus | "2. Bar + Grill"        | "no room named \"Bar\""
  remark        | "2. Snug # unsure"      | "no room named \"Snug # unsure\""
  given_twice   | "1. Snug"               | "question 1 is given twice"
  no_number     | "Snug"                  | "expected "
  no_dot        | "2 Snug"                | "expected "
  signed        | "+2. Snug"              | "expected "
  huge          | "18446744073709551615." | "expected "
  no_second     | "2. Snug +"             | "name is missing"
  no_first      | "2. + Snug"             | "name is missing"
  empty_quotes  | `2. ""`                 | "name is missing"
  open_quote    | `2. "Snug""`            | "isn't closed"
  after_quote   | `2. "Snug" Snug`        | "after the closing quote"
  hidden_line   | "# Monday\r2. Snug"     | "LF or CR LF"
}

test "a mistake in a key is reported with its line" {
  bad = each(BadAnswer.all)
  _ = key_of("1. Snug\n\n{bad.line}") catch e {
    expect e.line == 3 and e.message.contains(bad.says)
    return
  }

  expect false
}

test "a key needs questions, each with a room, and has no listeners" {
  expect key_of(each("", "# Monday", quiz.key_heading)) fails Mistake { line: none, .. }
  expect key_of("1. Snug\n{each("2.", "listener: Ann")}") fails Mistake { line: some(2), .. }
}

test "a line that isn't UTF-8 is reported" {
  expect key_of(concat(["1. Snug\n2. Caf", [0xe9]])) fails Mistake { line: some(2), .. }
}

table Piece | text: Str {
  letter    | "A"
  space     | " "
  plus      | "+"
  quote     | `"`
  dot       | "."
  hash      | "#"
  colon     | ":"
  invisible | "\u{200b}"
}

test "a saved key reads back with any names" (first: List<Piece>, second: List<Piece>) {
  names = [first, second].map(pieces => pieces.map(piece => piece.text).join(""))
  rooms = rooms_named([names[0], names[1]]) catch _ { return }
  asked: List<quiz.Question> = [
    quiz.Question { number: 1, rooms: [rooms[1]], calls: [] },
    quiz.Question { number: 2, rooms, calls: [] },
  ]
  expect read_key(quiz.answer_key(asked), rooms).rang == answers_of([(1, [1]), (2, [0, 1])])
}
