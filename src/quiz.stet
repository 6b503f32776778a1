// A listening quiz. Every open room is played once alone, and once together with another that it's
// much like, since such a pair is the hardest to tell apart.
import codec
import markup
import random
import sha256
import ./board { Board, Entry }
import ./naming { set_apart }
import ./overlap
import ./plan { Room }
import ./sound { Call }

// Each of `rooms` rings the call at the same position.
pub data Question { number: Int, rooms: List<Room>, calls: List<Call> }

// The name gives nothing away.
pub fn Question.wav_name(self) -> Text { "question-{@number.zero_pad(2)}.wav" }

// Each call is the chime that its room has on the board, and no room answers twice.
spec fn Question.plays_its_rooms(self, entries: [Entry]) -> Bool {
  has_one_or_two = @rooms.size == 1 or (@rooms.size == 2 and @rooms[0] != @rooms[1])
  has_one_or_two
    and @calls.size == @rooms.size
    and every index, room in @rooms { entries.has(Entry { room, chime: @calls[index].chime }) }
}

// The call strikes some bell at a step when the other doesn't.
spec fn is_heard_beside(call: Call, other: Call) -> Bool {
  not overlap.strikes_all(call.chime, other.chime, other.start - call.start)
}

spec fn Question.hides_no_call(self) -> Bool {
  if @calls is [first, second] {
    is_heard_beside(first, second) and is_heard_beside(second, first)
  }
}

// The questions are numbered in order, so each has a sound file and a line in the key of its own.
spec fn are_right(all: [Question], entries: [Entry]) -> Bool {
  every index, question in all {
    question.number == index + 1
      and question.plays_its_rooms(entries)
      and question.hides_no_call()
      and every room in question.rooms { not room.is_closed }
  }
}

// Each open room has a question to itself.
spec fn asks_alone(all: [Question], entries: [Entry]) -> Bool {
  every entry in entries {
    entry.room.is_closed or any question in all { question.rooms == [entry.room] }
  }
}

pub fn questions(board: Board, seed: Int) -> List<Question> {
  claim are_right(result, board.entries) and asks_alone(result, board.entries)

  var rng = random.new(seed), all = List<Question>()
  open = board.open_entries()
  var entries = copy open
  rng.shuffle(edit entries)
  for done, entry in entries {
    invariant are_right(all, board.entries) and asks_alone(all, entries[..done])

    calls: List<Call> = [Call { chime: entry.chime, start: 0 }]
    all.push(Question { number: all.size + 1, rooms: [entry.room], calls })
  }

  // Rooms are paired off, or else one plain chime would be in most of the answers.
  rng.shuffle(edit entries)
  while entries.pop() is some(entry) {
    invariant are_right(all, board.entries) and asks_alone(all, board.entries)
    invariant every waiting in entries { open.has(waiting) }

    other = entry.closest_among(if entries.is_empty() { open } else { entries }) else break
    entries.retain(waiting => waiting.room.number != other.room.number)
    all.push(together(all.size + 1, entry, other, edit rng))
  }

  all
}

// The second joins in at some point up to the first one's last note, where neither is hidden.
fn together(number: Int, first: Entry, second: Entry, edit rng: random.Rng) -> Question {
  claim result.number == number and result.rooms == [first.room, second.room]
  claim result.calls.size == 2 and result.hides_no_call()
  claim result.calls[0].chime == first.chime and result.calls[1].chime == second.chime

  starts = List.filled_by(first.chime.steps.size, step => step).filter(step => {
    overlap.first_missed(first.chime, second.chime, step) is not none
      and overlap.first_missed(second.chime, first.chime, -step) is not none
  })

  // If both have several notes, the last step will do. If one has only one, the first step will.
  if starts.is_empty() { panic("neither chime is the beginning of the other") }
  start = starts[rng.below(starts.size)]
  calls: List<Call> = [Call { chime: first.chime, start: 0 }, Call { chime: second.chime, start }]
  Question { number, rooms: [first.room, second.room], calls }
}

// A short name for a quiz, such as 7F3A21C9. It's made from the answers and from what's heard, and
// nothing else, so saving the same quiz again gives the same code.
pub fn code(all: [Question], step_ms: Int) -> Text {
  var hash = sha256.Sha256()
  for question in all {
    for room in question.rooms { hash.add("{room.name}\n") }
    for (start, bell) in sound.schedule(question.calls, step_ms) { hash.add("\t{start} {bell}\n") }
  }

  codec.hex(hash.digest()[..4]).upper_ascii()
}

pub const key_heading = "Answer key. Where two rooms ring together, either order is right.\n\n"

spec fn Question.answer(self) -> [u8] {
  names: [u8] = match @rooms {
    [alone] => set_apart(alone.name, "+")
    [first, second] => set_apart(first.name, "+") + " + " + set_apart(second.name, "+")
    else => ""
  }

  signed_decimal(@number) + ". " + names + "\n"
}

pub fn answer_key(all: [Question], quiz_code: Str) -> Text {
  proved require every question in all { 1 <= question.rooms.size <= 2 }
  claim result
    == key_heading + "quiz: " + quiz_code + "\n" + all.flat_map(question => question.answer())

  var key = "{key_heading}quiz: {quiz_code}\n"
  for question in all {
    names = question.rooms.map(room => set_apart(room.name, "+"))
    key += "{question.number}. {names.join(" + ")}\n"
  }

  key
}

// The names that a listener chooses among: every open room's, and no other.
fn offered(board: Board) -> List<Text> {
  claim every name: Text {
    result.has(name)
      == any entry in board.entries { entry.room.name == name and not entry.room.is_closed }
  }

  board.open_entries().map(entry => entry.room.name)
}

const script: Html = embed "quiz_script.html"

// A page that plays the questions from its own folder, and saves the listener's answers. It can
// also be printed as an answer sheet. With no questions, there's nothing that could be marked.
pub fn page(board: Board, all: [Question], quiz_code: Str) -> Text {
  var items = List<Html>()
  for question in all {
    prompt = if question.rooms.size == 1 { "Which room?" } else { "Which two rooms?" }
    var blanks = List<Html>()
    for _ in question.rooms { blanks.push("<input list='rooms' aria-label='Room'>") }
    items.push("""
      <li><span>{prompt}</span>
      <audio controls preload="none" src="./{question.wav_name()}"></audio>{blanks}</li>

      """)
  }

  names = offered(board)
  listed = names.map(name => set_apart(name, "·")).join(" · ")
  var choices = List<Html>()
  for name in names { choices.push("<option value='{name}'></option>") }
  html: Html = """
    <!doctype html>
    <html lang="en"><meta charset="utf-8"><meta name="viewport" content="width=device-width">
    <title>Who is calling?</title>
    <style>
      body \{ font: 17px Georgia, serif; color: #2b2620; max-width: 52em; margin: 2em auto; }
      li \{ padding: .5em; border-top: 1px solid #ddd5c6; }
      li span \{ display: inline-block; width: 9em; }
      audio \{ height: 2em; vertical-align: middle; }
      input \{ font: inherit; width: 9em; margin-left: .6em; }
      button \{ font: inherit; padding: .3em 1em; }
      @media print \{ audio, button \{ display: none; } }
    </style>
    <h1>Who is calling?</h1>
    <p>Quiz: <span id="code">{quiz_code}</span></p>
    <p>Play each call, and write down whose it is. The rooms are: {listed}.</p>
    <p><label>Your name: <input id="listener"></label></p>
    <datalist id="rooms">{choices}</datalist>
    <ol>
    {items}</ol>
    <p><button id="save" type="button" disabled={all.is_empty()}>Save my answers</button></p>
    {script}</html>

    """
  html.into_text()
}
