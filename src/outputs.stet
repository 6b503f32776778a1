// The files that a run saves. A sound is only described here, and is made as it's saved, so that a
// large inn's sounds are never all in memory at once.
import unicode
import ./board { Entry }
import ./chart
import ./chime { Chime }
import ./compose { Composition }
import ./plan { Plan, Room }
import ./quiz { Question }
import ./report
import ./sound { Call }

pub type Content = text(Text) | sound(List<Call>)

// `name` is relative to the output folder.
pub data File { name: Text, content: Content }

pub const folders: List<Text> = ["rooms", "quiz"]

// File systems allow 255 bytes, and the room's number keeps a shortened name unique.
const longest_slug = 80

spec fn names_differ(all: [File]) -> Bool {
  every j in 0..all.size {
    every i in 0..j { all[i].name != all[j].name }
  }
}

spec fn is_room_file(file: File, entry: Entry) -> Bool {
  is_named_for(file.name, entry.room.number)
    and file.content is :sound(calls)
    and calls.size == 1
    and calls[0] == Call { chime: entry.chime, start: 0 }
}

// The name is in rooms/, and its first word is this number.
spec fn is_named_for(name: [u8], number: Int) -> Bool {
  start = "rooms/" + zero_padded(number, 2)
  name.starts_with(start) and name.size > start.size and name[start.size] is '-' | '.'
}

spec fn is_question_file(file: File, question: Question) -> Bool {
  file.name == "quiz/question-" + zero_padded(question.number, 2) + ".wav"
    and file.content is :sound(calls)
    and calls == question.calls
}

spec fn plays(file: File, tune: Chime) -> Bool {
  file.content is :sound(calls) and any call in calls { call.chime == tune }
}

pub fn files(inn: Plan, composition: Composition, seed: Int) -> List<File> {
  proved require composition.is_for(inn)
  claim result.has(File { name: "plan.txt", content: :text(next_plan(inn, composition).written()) })

  // Each open room has a WAV of its own chime.
  claim every entry in composition.board.entries {
    entry.room.is_closed or any file in result { is_room_file(file, entry) }
  }

  // No WAV plays a closed room's chime, whether it's a room's or the quiz's.
  claim every entry in composition.board.entries {
    if entry.room.is_closed {
      every file in result { not plays(file, entry.chime) }
    }
  }

  // The key and the quiz's sounds are made from the same questions.
  spec asked = quiz.questions(composition.board, seed)
  spec asked_code = quiz.code(asked, inn.step_ms)
  claim result.has(File {
    name: "answer-key.txt",
    content: :text(quiz.answer_key(asked, asked_code)),
  })

  claim every question in asked {
    any file in result { is_question_file(file, question) }
  }

  // The page is given the key's code.
  claim result.has(File {
    name: "quiz/index.html",
    content: :text(quiz.page(composition.board, asked, asked_code)),
  })

  // No file is saved over another.
  claim names_differ(result)

  // The report is last, so a folder that has it is complete.
  claim result.last()
    == File { name: "report.txt", content: :text(report.text(composition, inn.step_ms)) }

  // The key is outside the quiz's folder, so that the folder can be handed to the staff.
  questions = quiz.questions(composition.board, seed)
  code = quiz.code(questions, inn.step_ms)
  entries = composition.board.open_entries()
  texts: List<File> = [
    File { name: "quiz/index.html", content: :text(quiz.page(composition.board, questions, code)) },
    File { name: "answer-key.txt", content: :text(quiz.answer_key(questions, code)) },
    File { name: "chart.svg", content: :text(chart.svg(entries)) },
    File { name: "plan.txt", content: :text(next_plan(inn, composition).written()) },
    File { name: "report.txt", content: :text(report.text(composition, inn.step_ms)) },
  ]
  room_sounds(entries) + quiz_sounds(questions) + texts
}

fn room_sounds(entries: [Entry]) -> List<File> {
  proved require every j in 0..entries.size {
    entries[j].room.number >= 1
      and every i in 0..j { entries[i].room.number != entries[j].room.number }
  }

  claim result.size == entries.size and every i, file in result { is_room_file(file, entries[i]) }

  // This keeps their names apart from the other files'.
  claim every file in result { file.name.starts_with("ro") }
  claim names_differ(result)

  entries.map(entry => {
    calls: List<Call> = [Call { chime: entry.chime, start: 0 }]
    File { name: "rooms/{wav_name(entry.room)}", content: :sound(calls) }
  })
}

fn quiz_sounds(questions: [Question]) -> List<File> {
  proved require every index, question in questions { question.number == index + 1 }
  claim result.size == questions.size
    and every i, file in result { is_question_file(file, questions[i]) }
  claim every file in result { file.name.starts_with("quiz/q") }
  claim names_differ(result)

  questions.map(question => File {
    name: "quiz/{question.wav_name()}",
    content: :sound(question.calls),
  })
}

// Each room that has an entry has that entry's chime, and nothing else has changed.
spec fn is_filled_in(next: Plan, inn: Plan, entries: [Entry]) -> Bool {
  next.bells == inn.bells
    and next.minimum == inn.minimum
    and next.step_ms == inn.step_ms
    and next.retired == inn.retired
    and next.comments == inn.comments
    and next.rooms.size == inn.rooms.size
    and every index, room in inn.rooms {
      (next.rooms[index] == room or any entry in entries { entry.room == room })
        and every entry in entries {
          if entry.room == room { next.rooms[index] == Room { ..room, in_use: entry.chime } }
        }
    }
}

// The plan with the new chimes marked as in use, so that rooms can be added later.
fn next_plan(inn: Plan, composition: Composition) -> Plan {
  proved require composition.is_for(inn)
  claim is_filled_in(result, inn, composition.board.entries)

  // The saved plan never loses or changes a chime that was in use, even a closed room's.
  claim every index, room in inn.rooms { room.in_use is none or result.rooms[index] == room }

  var next = inn
  for entry in composition.board.entries { next.put_in_use(entry.room.number, entry.chime) }
  next
}

fn wav_name(room: Room) -> Text {
  claim is_named_for("rooms/" + result, room.number)

  var letters = ""
  for c in unicode.lower(room.name).chars {
    letters.push_char(if unicode.is_letter(c) or c.is_digit() { c } else { ' ' })
  }

  var name = room.number.zero_pad(2)
  for word in letters.first_bytes(longest_slug).words() { name += "-{word}" }
  "{name}.wav"
}

pub fn Content.bytes(self, step_ms: Int) -> List<u8> {
  claim if succeeds and self is :text(text) { result == text }
  claim if succeeds and self is :sound(calls) {
    sound.wav(calls, step_ms) returns wav and result == wav
  }

  match self {
    :text(text) => copy text.bytes
    :sound(calls) => sound.wav(calls, step_ms)
  }
}
