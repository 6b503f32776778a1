import ./inns { Closings, Inn, calm, normal }
import ./listening
import ./samples { FewTunes }

// Hall and Loft are most like each other, and so are Yard and Well.
const four_rooms: List<Room> = [
  calm("Hall", "C5 E5 G5"),
  calm("Loft", "E5 G5 - A5"),
  calm("Yard", "A5 - E5 - C5 - G5"),
  calm("Well", "A5 - E5 - C5 - C5"),
]

fn answers(all: [Question]) -> List<Text> {
  all.map(question => question.rooms.map(room => room.name).sorted().join(" "))
}

test "each room is asked alone, and then with the one that it's most like" (seed: Int) {
  all = questions(Inn(four_rooms).board(), seed)
  expect answers(all[..4]).sorted() == ["Hall", "Loft", "Well", "Yard"]
  expect answers(all[4..]).sorted() == ["Hall Loft", "Well Yard"]
  for index, question in all {
    expect question.number == index + 1
    expect question.rooms.map(room => room.in_use) == question.calls.map(call => some(call.chime))
    expect question.calls.all(call => call.start < question.calls[0].chime.steps.size)
  }
}

test "with an odd number of rooms, only one is in two pairs" (seed: Int) {
  all = questions(Inn(four_rooms + [calm("Porch", "G5")]).board(), seed)
  paired = all[5..].flat_map(question => question.rooms.map(room => room.name))
  expect paired.size == 6 and Set.of(paired).size == 5
}

test "the order depends on the seed" {
  board = Inn(four_rooms).board()
  expect Set.of(List.filled_by(300, seed => answers(questions(board, seed)[..4]))).size == 24
}

test "a lone room has no pair, and a room without a chime isn't asked" {
  board = Inn([calm("Hall", "C5"), calm("Loft")]).board()
  expect answers(questions(board, 1)) == ["Hall"]
}

test "a desk bell isn't hidden under a doorbell's last note" {
  board = Inn([normal("Desk", "C5"), normal("Front door", "E5 - C5")]).board()
  pair = questions(board, each(1..=12))[2]
  expect listening.transcribe(sound.wav(pair.calls, 180), 180) != "E5 - C5"
}

test "any chimes get their pairs, in which each adds a note" (tunes: FewTunes, seed: Int) {
  rooms = inns.without_clashes(tunes)
  pairs = questions(Inn(rooms).board(), seed)[rooms.size..]
  expect pairs.size == if rooms.size < 2 { 0 } else { rooms.size.ceil_div(2) }
  for pair in pairs {
    [first, second] = pair.calls.map(call => {
      Set.of(call.chime.notes().map(note => (call.start + note.step, note.pitch)))
    }) else panic("a pair has two calls")

    expect not first.has_all(second) and not second.has_all(first)
    expect pair.calls[1].start < pair.calls[0].chime.steps.size
  }
}

test "the quiz and its page are as if the closed rooms weren't there" (
  tunes: FewTunes,
  closings: Closings,
  seed: Int,
) {
  rooms = Inn(inns.without_clashes(tunes, closings)).rooms
  (whole, open) = (Board(rooms, 1), Board(rooms.filter(room => not room.is_closed), 1))
  all = questions(whole, seed)
  expect all == questions(open, seed) and page(whole, all, "C0DE") == page(open, all, "C0DE")
}

test "the odd room out isn't paired with a closed one that it's most like" (seed: Int) {
  inn = Inn(four_rooms).plan().closing(["Well"])
  asked = answers(questions(Board(inn.rooms, 1), seed))
  expect asked[..3].sorted() == ["Hall", "Loft", "Yard"]
  expect asked.size == 5 and not asked.any(answer => answer.contains("Well"))
}

test "the page plays every question, and escapes names" {
  board = Inn([calm("<b>'Hall", "C5"), calm("Loft", "E5")]).board()
  html = page(board, questions(board, 1), "C0DE")
  expect html.count("<audio") == 3 and html.count("<input list=") == 4
  expect html.count("<input") == 5 and html.count("<button") == 1
  expect html.contains(`src="./question-03.wav"`) and not html.contains("<b>")
}

test "but for its code, the page is the same whatever the answers are" {
  board = Inn(four_rooms).board()
  expect page(board, questions(board, 1), "C0DE") == page(board, questions(board, 2), "C0DE")
}

// A question about these rooms, which plays nothing.
fn about(names: [Str]) -> Question {
  Question { number: 1, rooms: names.map(name => calm(name)), calls: [] }
}

fn answer_for(names: [Str]) -> Text {
  answer_key([about(names)], "C0DE").trim_prefix("{key_heading}quiz: C0DE\n")
}

test "a room with a plus in its name isn't taken for two" {
  expect answer_for(["Bar", "Grill"]) == "1. Bar + Grill\n"
  expect answer_for(["Bar + Grill"]) == "1. \"Bar + Grill\"\n"
  expect answer_for(["Bar + Grill", "Snug"]) == "1. \"Bar + Grill\" + Snug\n"
}

test "the page's list of rooms shows where each name ends" {
  html = page(Inn([calm("Bar · Grill", "C5"), calm("Snug", "E5")]).board(), [], "C0DE")
  expect html.replace("&quot;", `"`).contains(`The rooms are: "Bar · Grill" · Snug.`)
}

// Every name of up to this many characters, from a letter and those that the key itself uses.
fn awkward_names(longest: Int) -> List<Text> {
  if longest == 0 { return [] }
  var names = List<Text>()
  for rest in awkward_names(longest - 1) + [""] {
    for first in ["A", " ", "+", `"`] { names.push("{first}{rest}") }
  }

  names
}

test "no two answers are written alike" {
  var written = Set.of(awkward_names(7).map(name => answer_for([name])))
  expect written.size == awkward_names(7).size
  for first in awkward_names(3) {
    for second in awkward_names(3) {
      answer = answer_for([first, second])
      expect not written.has(answer)
      written.add(answer)
    }
  }
}
