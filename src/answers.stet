// Reads a saved answer key, and the listeners' sheets that are marked against it. README.md and
// NOTES.md describe the files.
import unicode
import ./naming { name_key, split_names }
import ./plan { Room, RoomNumber }
import ./quiz
import ./text_file { BadLine, Mistake }

// The rooms that are given for each question's number.
pub type Answers = Map<Int, Set<RoomNumber>>

// `code` is none if the key doesn't name its quiz. `rooms` is looked up by a name's key.
pub type Key { pub readonly rang: Answers, code: Text?, rooms: Map<Text, RoomNumber> }

pub data Sheet { listener: Text, named: Answers }

// The sheets that have been read so far, from any number of files.
pub type Pile { pub readonly sheets: List<Sheet> = [], name_keys: Set<Text> = Set() }

pub fn read_key(file: [u8], rooms: [Room]) -> Key {
  by_name = Map.of(rooms, room => (name_key(room.name), room.number))
  var rang: Answers = Map(), code: Text? = none
  text_file.from_bytes(file).for_each_statement(line => {
    if line == quiz.key_heading.trim() { return }
    if code_in(line) is some(given) {
      if code is not none { fail BadLine { message: `"quiz" is given twice` } }
      if given.is_empty() { fail BadLine { message: "the quiz's code is missing" } }
      code = given
      return
    }

    (number, named) = read_answer(line, by_name)
      else fail BadLine { message: `expected an answer, such as "1. Snug"` }
    if named.is_empty() { fail BadLine { message: "question {number} needs a room" } }
    if rang.has(number) { fail given_twice(number) }
    rang[number] = named
  })

  if rang.is_empty() {
    fail Mistake { line: none, message: "there are no questions" }
  }

  Key { rang, code, rooms: by_name }
}

// What follows the colon, if the line has this label before it.
fn labeled(line: Str, label: Str) -> Str? {
  (word, value) = line.cut(':')
  if unicode.trim(word).equals_no_case_ascii(label) { unicode.trim(try value) } else { none }
}

// The code, in capitals, if the line names a quiz.
fn code_in(line: Str) -> Text? { labeled(line, "quiz")?.upper_ascii() }

pub fn Pile.new() -> Pile { Pile {} }

pub fn Pile.add_file(edit self, file: [u8], key: Key) {
  // A file that names a quiz, on any line, is only accepted with that quiz's key.
  claim if succeeds {
    every line in file.utf8_lossy().lines() { code_in(line) is none or code_in(line) == key.code }
  }

  typed = text_file.from_bytes(file)

  // This comes first, or a sheet for another quiz could be blamed for answers that don't fit.
  key.check_codes(typed.lines())
  earlier = @sheets.size
  typed.for_each_statement(line => {
    if code_in(line) is not none { return }
    if labeled(line, "listener") is some(name) {
      @add_listener(name)
      return
    }

    (number, named) = read_answer(line, key.rooms)
      else fail BadLine { message: `expected "listener: NAME", or an answer such as "1. Snug"` }

    // A file never carries on with the last listener of the file before it.
    if @sheets.size == earlier {
      fail BadLine { message: `an answer needs a "listener:" line above it` }
    }

    @sheets[@sheets.size - 1].add_answer(number, named, key)
  })

  if @sheets.size == earlier {
    fail Mistake { line: none, message: "there are no listeners" }
  }
}

fn Key.check_codes(self, lines: [Str]) {
  for index, line in lines {
    code = code_in(line) else continue
    if code == @code { continue }
    message = if code.is_empty() {
      "the quiz's code is missing"
    } else if @code is some(own) {
      "this sheet is for quiz {code}, but the key is for quiz {own}"
    } else {
      "this sheet is for quiz {code}, but the key doesn't name its quiz"
    }

    fail Mistake { line: index + 1, message }
  }
}

fn Pile.add_listener(edit self, name: Str) {
  if name.chars.any(c => c.is_unsafe_to_print()) {
    fail BadLine { message: "a listener's name can't have a control character" }
  }

  key = name_key(name)
  if key.is_empty() { fail BadLine { message: "a listener needs a name" } }
  if not @name_keys.add(key) {
    fail BadLine { message: "there's already a listener named \"{name}\"" }
  }

  @sheets.push(Sheet { listener: name, named: Map() })
}

fn Sheet.add_answer(edit self, number: Int, named: Set<RoomNumber>, key: Key) {
  rang = key.rang.get(number) else fail BadLine { message: "question {number} isn't in the key" }
  if @named.has(number) { fail given_twice(number) }
  if named.size > rang.size {
    fail BadLine {
      message: "only {rang.size.with_noun("room", "rooms")} rang in question {number}",
    }
  }

  @named[number] = named
}

fn given_twice(number: Int) -> BadLine { BadLine { message: "question {number} is given twice" } }

// Returns the question's number and its rooms, or none if the line doesn't begin as an answer does.
fn read_answer(line: Str, rooms: Map<Text, RoomNumber>) -> (Int, Set<RoomNumber>)? {
  (digits, some(written)) = line.cut('.') else return none
  number = try Int.of(try digits.parse_digits(10))
  var named = Set<RoomNumber>()
  for name in split_names(written) {
    room = rooms.get(name_key(name))
      else fail BadLine { message: "there's no room named \"{name}\" in the plan" }
    named.add(room)
  }

  (number, named)
}
